const patch = Point(14, 8)

fn Stone.degrees(self, point: Point) -> Int { (@heat_at(point) else panic("not stone")) / 100 }

test "the stone is hottest by the fire" {
  stone = Stone.new()
  expect [4, 14, 25].map(x => stone.degrees(Point(x, 8))) == [449, 395, 367]
}

test "only stone has heat" {
  expect Stone.new().heat_at(each(Point(2, 8), Point(0, 0), Point(14, 18), Point(-1, 99))) is none
}

test "a covered tile goes cold, stays cold for a while, and then recovers" {
  var stone = Stone.new()
  for _ in 0..400 { stone.tick(:usual, point => point == patch) }
  expect stone.degrees(patch) == 286
  expect stone.heat_at(Point(15, 8)) == Stone.new().heat_at(Point(15, 8))

  for _ in 0..100 { stone.tick(:usual, _ => false) }
  expect stone.degrees(patch) == 317

  for _ in 0..1500 { stone.tick(:usual, _ => false) }
  expect stone == Stone.new()
}

test "whatever the fire's strength, stone cools alike and recovers to the same full heat" {
  strength = each(Strength.all)
  var stone = Stone.new()
  for _ in 0..400 { stone.tick(strength, point => point == patch) }
  expect stone.degrees(patch) == 286

  for _ in 0..4500 { stone.tick(strength, _ => false) }
  expect stone == Stone.new()
}
