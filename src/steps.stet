// Divides a move into steps that are short enough to draw with straight lines.
//
// A step's lengths are in cells.

import math { tau }
import ./body { Body, Rig, leg_in_cells, pose_in_cells }
import ./motion { Frame, Leg, Move, Point, Pose, Track }
import ./reach { OutOfReach, Reach, check_reach }

// No point of the robot or its load travels further than this in one step.
pub const max_travel = 0.5

// No point of either strays further than this from the straight line between a step's two ends.
pub const max_bulge = 1.0 / 512.0

// Each leg starts from the rounded end of the one before, so those errors add up. Rounding one
// end's place and angles moves no later point by more than this fraction of the reach.
const drift_per_leg = 1e-14

// A moment in a move, which is `fraction` of the way through the leg with that index.
pub data Moment { leg: Size, fraction: F64 } where 0.0 <= fraction <= 1.0

// A moment and the robot's pose then, as one flat record for callers. The pose is measured as the
// move's start is, and is in the move's own unit.
pub data Stop { leg: Size, fraction: F64, pose: Pose }

// A move's steps, with a run for each leg. `start` is the robot's pose before the first of them.
pub type Course {
  pub readonly start: Pose,
  pub readonly runs: List<Run>,
  pub readonly stops: Stops,
}
  claim @stops.has_legs() == (@runs.size > 0)

// Fails if the move goes out of reach.
pub fn divide(move: Move, rig: Rig, reach: Reach) -> Course {
  start = pose_in_cells(move.start, rig.cell_size)
  check_reach(rig.robot, rig.robot.frame(start), reach)
  if rig.load is some(load) { check_reach(load, load.frame(start), reach) }

  var runs = List<Run>(), stretches = List<Stretch>(), pose = move.start, first = 0
  stretches.reserve_exact(move.legs.size)
  for index, leg in move.legs {
    stretch = Stretch(index, Track(pose, leg), first, rig, reach)
    runs.push(Run(stretch, rig, reach))
    stretches.push(stretch)
    (pose, first) = (pose.after(leg), first + stretch.count)
  }

  Course { start, runs, stops: Stops { stretches } }
}

// Leaves only what a whole move does from a moment on. None of that is new, so its reach isn't
// checked again.
pub fn Course.cut(edit self, from: Moment, rig: Rig) {
  claim @stops.has_legs() and @runs.size > 0

  @stops.cut(from)
  @runs.remove_range(0, from.leg)
  @start = pose_in_cells(@stops.before(0).pose, rig.cell_size)

  under_way = @stops.stretches[0]
  @runs[0].steps = under_way.steps_left(rig.robot, rig.cell_size)
  if rig.load is some(load) {
    @runs[0].load_steps = under_way.steps_left(load, rig.cell_size)
  }
}

// Where each step of a move starts. The poses are worked out when they're asked for, since a list
// of them would be as large as the masks.
pub type Stops { stretches: List<Stretch> }

pub spec fn Stops.has_legs(self) -> Bool { @stretches.size > 0 }

pub fn Stops.before(self, step: Size) -> Stop {
  stretch = @stretches[@stretches[1..].partition_point(later => later.first <= step)]
  stretch.stop(step - stretch.first)
}

// Drops the legs that are over at a moment, and numbers the steps from the one that's under way.
fn Stops.cut(edit self, from: Moment) {
  @stretches.remove_range(0, from.leg)
  over = @stretches[0].first + @stretches[0].cut(from)
  for edit stretch in @stretches { stretch.first -= over }
}

// The first `lap` of a leg, divided into `count` equal steps. The robot starts it at `from`, which
// is the leg's start unless it's been cut. Its steps are numbered from `first`, so any that are
// over by then have numbers below 0.
data Stretch { from: Moment, track: Track, lap: F64, first: SignedSize, count: Size }

// The difference between two sizes.
type SignedSize = Int where -(1 << 56) <= it <= 1 << 56

// The leg with this index, whose steps follow `first` others.
fn Stretch.new(index: Size, track: Track, first: Size, rig: Rig, reach: Reach) -> Stretch {
  // A position can be few cells away, and yet too large a number in the move's own unit.
  if not track.stays_finite() { fail OutOfReach {} }

  lap = first_lap(track.leg, rig)
  count = step_count(leg_in_cells(track.leg.part(lap), rig.cell_size), rig, reach)
  Stretch { from: Moment { leg: index, fraction: 0.0 }, track, lap, first, count }
}

// The fraction of a leg that has to be drawn. One that turns more than once only goes over its
// first lap again, unless a load turns too.
fn first_lap(leg: Leg, rig: Rig) -> F64 {
  if rig.load is not none and leg.load_turn != 0.0 { 1.0 } else { min(1.0, tau / leg.turn.abs()) }
}

fn step_count(leg: Leg, rig: Rig, reach: Reach) -> Int {
  travel = greatest_travel(rig.robot, leg)

  // No circle within reach is this long. The test is written so that a NaN fails it.
  laps = max(1.0, leg.turn.abs() / tau)
  if not travel / laps <= 7.0 * F64(reach) { fail OutOfReach {} }
  count = steps_for(rig.robot, leg, travel)

  // The load starts within reach and goes with the robot, so its travel needs no such test.
  load = rig.load else return count
  max(count, steps_for(load, leg, greatest_travel(load, leg)))
}

fn greatest_travel(body: Body, leg: Leg) -> F64 {
  var greatest = 0.0
  for corner in body.corners { greatest = max(greatest, body.travel(leg, corner)) }
  greatest
}

// Twice as many steps have half the travel, and a quarter of the bulge.
fn steps_for(body: Body, leg: Leg, travel: F64) -> Int {
  count = max(travel / max_travel, (body.bulge(leg, travel) / max_bulge).sqrt())
  max(1, count.ceil().to_int() else panic("a leg within reach has a finite length"))
}

// Whether the leg goes over its first lap again. If so, the track starts at `from`, and not at the
// start of the leg.
fn Stretch.repeats(self) -> Bool { @lap < 1.0 }

// Where the robot is once some of the steps are done. That's never before `from`.
fn Stretch.stop(self, done: Int) -> Stop {
  along = @lap * (F64(done) / F64(@count))
  fraction = if @repeats() { @from.fraction + along } else { max(@from.fraction, along) }
  Stop { leg: @from.leg, fraction, pose: @track.pose_at(if @repeats() { along } else { fraction }) }
}

// Starts the stretch at a moment of its leg, and returns how many of its steps are over by then.
fn Stretch.cut(edit self, from: Moment) -> Size {
  @from = from

  // Keeping the whole move's steps keeps its stops too, to the last bit.
  if not @repeats() {
    return (from.fraction * F64(@count)).floor().to_int() else panic("a fraction is finite")
  }

  // The first lap may be long over, so this needs a new one. What's left is worked out from the
  // angle, as it was rounded, so that the leg ends where it should however far it turns.
  leg = @track.leg
  turn_left = (leg.turn - leg.part(from.fraction).turn).abs()
  @lap = min(@lap, turn_left / leg.turn.abs())
  @track = Track(@track.pose_at(from.fraction), leg)
  0
}

pub data Step { from: Frame, to: Frame }

// The steps of one leg, each of which makes the same motion, or some of it if the leg is under
// way. `load_steps` has the same steps as the load takes them, if there is one. Rounding in the
// legs before may have put them all as far as `drift` from where they should be.
pub data Run { motion: Leg, steps: List<Step>, load_steps: List<Step>, drift: F64 }

fn Run.new(stretch: Stretch, rig: Rig, reach: Reach) -> Run {
  lap = leg_in_cells(stretch.track.leg.part(stretch.lap), rig.cell_size)
  motion = lap.part(1.0 / F64(stretch.count))

  // Both take each step together, so a long leg is refused as soon as either is out of reach.
  var load_steps = List<Step>()
  steps = List.filled_by(stretch.count, done => {
    if rig.load is some(load) {
      load_step = stretch.step(done, load, rig.cell_size)
      check_reach(load, load_step.to, reach)
      load_steps.push(load_step)
    }

    step = stretch.full_robot_step(done, motion, rig.cell_size)
    check_reach(rig.robot, step.to, reach)
    step
  })

  Run { motion, steps, load_steps, drift: F64(stretch.from.leg) * drift_per_leg * F64(reach) }
}

// A body's steps in the stretch that's under way, from step 0 on.
fn Stretch.steps_left(self, body: Body, cell_size: F64) -> List<Step> {
  List.filled_by(@first + @count, step => @step(step - @first, body, cell_size))
}

// A body's step from one stop to the next.
fn Stretch.step(self, done: Int, body: Body, cell_size: F64) -> Step {
  Step { from: body.frame(@pose(done, cell_size)), to: body.frame(@pose(done + 1, cell_size)) }
}

// What `step` gives for the robot, if the step makes all of `motion`. It finds the end from the
// start, which is quicker: a line takes no sines at all. It also rounds differently, so swapping
// one for the other could change a cell that's only just within a margin.
fn Stretch.full_robot_step(self, done: Int, motion: Leg, cell_size: F64) -> Step {
  pose = @pose(done, cell_size)
  if @track.leg.turn != 0.0 {
    track = Track(pose, motion)
    return Step { from: track.start, to: track.pose_at(1.0).frame() }
  }

  // A line keeps its heading, and so its sine and cosine.
  from = Frame { ..@track.start, x: pose.x, y: pose.y }
  end = from.place(Point { x: motion.forward, y: motion.left })
  Step { from, to: Frame { ..from, x: end.x, y: end.y } }
}

fn Stretch.pose(self, done: Int, cell_size: F64) -> Pose {
  pose_in_cells(@stop(done).pose, cell_size)
}
