test "a load needs an outline and a finite axis" {
  (shelf, bad) = ([Outline.rectangle(2.0, 0.6)], each(F64.nan(), F64.infinity()))
  expect Load(shelf).axis == Point { x: 0.0, y: 0.0 }
  expect Load([]) fails :no_outlines
  expect Load(shelf, Point { x: bad, y: 0.0 }) fails :axis_not_finite
  expect Load(shelf, Point { x: 0.0, y: bad }) fails :axis_not_finite
}
