import ./plain { points }

test "an edge is hidden only if it's well inside another outline" {
  robot = Outline.rectangle(4.0, 4.0)
  expect Body([robot, Outline.rectangle(6.0, 6.0)], none, 1.0).edges.size == 4
  expect Body([robot, Outline.rectangle(6.0, 5.0)], none, 1.0).edges.size == 8
  expect Body([robot, robot], none, 1.0).edges.size == 8
  expect Body([robot, Outline(points([(9.0, 9.0)]))], none, 1.0).edges.size == 5

  // Both ends of the line are well inside the U, but its middle crosses the gap.
  u = [
    (-9.0, -9.0),
    (9.0, -9.0),
    (9.0, 9.0),
    (3.0, 9.0),
    (3.0, -3.0),
    (-3.0, -3.0),
    (-3.0, 9.0),
    (-9.0, 9.0),
  ]
  expect Body(
    [Outline(points(u)), Outline(points([(-6.0, 5.0), (6.0, 5.0)]))],
    none,
    1.0,
  ).edges.size == 10
}
