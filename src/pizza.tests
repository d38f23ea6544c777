fn raw(x: Int, y: Int = 8) -> Pizza { Pizza { id: 0, recipe: :margherita, center: Point(x, y) } }

// Bakes on a stone that stays at its full heat.
fn after(take pizza: Pizza, ticks: Int, height: Height = :on_stone) -> Pizza {
  hot = Stone.new()
  for _ in 0..ticks { pizza.bake(hot, height, :usual) }
  pizza
}

test "the tops nearest the fire brown first" {
  expect after(raw(13), 1).slices.map(slice => slice.top)
    == [149, 130, 130, 149, 198, 230, 230, 198]
}

test "half a turn at half time evens the tops out" {
  var pizza = after(raw(13), 150)
  for _ in 0..4 { pizza.turn(:clockwise) }
  expect after(pizza, 150).slices.all(slice => 52_000 <= slice.top <= 54_000)
}

test "a turn carries each slice to its neighbor's place" {
  var pizza = raw(13)
  pizza.turn(:clockwise)
  expect pizza.position_of(0) == raw(13).position_of(1) and pizza.slice_at(0) == 7
  pizza.turn(:counterclockwise)
  expect pizza == raw(13)
}

test "a pizza covers the tile that each of its slices cooks on" {
  expect raw(13).covers(raw(13).position_of(each(0..slice_count)))
}

test "one cold tile holds back the bottom of the one slice on it" {
  var pizza = raw(13), patchy = Stone.new()
  for _ in 0..300 { patchy.tick(:usual, point => point == pizza.position_of(2)) }
  pizza.bake(patchy, :on_stone, :usual)

  for index, usual in after(raw(13), 1).slices {
    slice = pizza.slices[index]
    expect slice.top == usual.top
    expect if index == 2 { slice.bottom < usual.bottom } else { slice.bottom == usual.bottom }
  }
}

test "the paddle stops the bottom, and the dome hurries the top" {
  expect after(raw(13), 1, :on_stone).slices[0] == Slice { top: 149, bottom: 163 }
  expect after(raw(13), 1, :on_paddle).slices[0] == Slice { top: 149 }
  expect after(raw(13), 1, :in_dome).slices[0] == Slice { top: 369 }
}

test "mushrooms brown slowly" {
  expect after(Pizza { ..raw(13), recipe: :funghi }, 1).slices[0].top == 119
}

test "pepperoni browns quickly" {
  expect after(Pizza { ..raw(13), recipe: :pepperoni }, 1).slices[0].top == 171
}

test "tops brown more slowly toward the back and the mouth, away from the tallest flames" {
  expect [3, 7, 11, 12].map(row => after(raw(10, row), 1).slices[6].top) == [296, 369, 369, 363]
}

test "half way through the mouth, only the slices inside cook" {
  pizza = after(raw(14, floor.mouth_row), 10, :on_paddle)
  expect pizza.slices.map(slice => slice.top > 0)
    == [true, true, false, false, false, false, true, true]
}

test "a forgotten pizza ends as charcoal" {
  expect after(raw(22), 3000).slices
    .all(slice => slice == Slice { top: charcoal, bottom: charcoal })
}

test "the fire's strength scales what a top gains from the flames and the dome, and not a bottom" {
  (strength, from_flames, lifted) = each(
    (Strength.embers, 59, 147),
    (Strength.low, 104, 258),
    (Strength.usual, 149, 369),
    (Strength.roaring, 193, 479),
  )

  var resting = raw(13), in_dome = raw(13)
  resting.bake(Stone.new(), :on_stone, strength)
  in_dome.bake(Stone.new(), :in_dome, strength)
  expect resting.slices[0] == Slice { top: from_flames, bottom: 163 }
  expect in_dome.slices[0] == Slice { top: lifted }
}
