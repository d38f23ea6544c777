const straight = Paddle { blade: Point(14, 4), grip: 14 }

test "the handle needs three tiles from a pizza's center" {
  expect [11, 12, 14, 16, 17].map(x => straight.clears(Point(x, 11)))
    == [true, false, false, false, true]
}

test "a pizza beyond the blade isn't in the way until the blade is under it" {
  expect straight.clears(Point(14, 1)) and not straight.is_under(Point(14, 1))
  expect straight.is_under(Point(14, 2))
}

test "a slanted handle reaches around a pizza that a straight one would cross" {
  expect not straight.clears(Point(15, 11))
  expect Paddle { ..straight, grip: 7 }.clears(Point(15, 11))
}

test "the handle has to come through the mouth" {
  expect not Paddle { blade: Point(5, 12), grip: 5 }.fits_oven()
  expect Paddle { blade: Point(5, 12), grip: 17 }.fits_oven()
}

test "the handle can lie against either side of the mouth" {
  fitting =
    List.filled_by(27, x => x).filter(x => Paddle { blade: Point(x, 8), grip: x }.fits_oven())
  expect fitting == List.filled_by(13, x => 8 + x)
}

test "the blade stays out of the fire and the walls, and on the counter" {
  expect straight.fits_oven()
  expect not Paddle { blade: each(Point(3, 8), Point(14, 0), Point(14, 19)), grip: 16 }.fits_oven()
}
