import random

// Moves the whole paddle in (negative) or out, and returns how many tiles it got.
fn Oven.push(edit self, tiles: Int) -> Int {
  for done in 0..tiles.abs() {
    if not @step_to(Paddle { ..@paddle, blade: @paddle.blade.plus(Point(0, tiles.sign())) }) {
      return done
    }
  }

  tiles.abs()
}

// The blade is left under the pizza.
fn oven_with_pizza(row: Int) -> Oven {
  var oven = Oven.new()
  _ = oven.load(:margherita)
  _ = oven.push(row - counter_row)
  oven.pick_up_or_set_down()
  oven
}

test "a pizza rides in on the paddle until it meets the back wall" {
  expect oven_with_pizza(0).pizzas[0].center == Point(14, 3)
}

test "a pizza on the paddle stops at another" {
  var oven = oven_with_pizza(5)
  _ = oven.load(:funghi)
  expect oven.push(-15) == 7
  expect oven.pizzas.map(pizza => pizza.center) == [Point(14, 5), Point(14, 11)]
}

test "the empty blade goes under a pizza, but not out of its far side" {
  var oven = oven_with_pizza(10)
  expect oven.push(8) == 8 and oven.touched() is none
  expect oven.push(-15) == 10 and oven.touched() == 0
  expect oven.pizzas[0].center == Point(14, 10)
}

test "a pizza that's picked up by its edge rides on the blade by that edge" {
  var oven = oven_with_pizza(8)
  _ = oven.push(2)
  oven.pick_up_or_set_down()
  expect oven.push(15) == 8
  expect oven.unload().center == Point(14, 16)
}

test "the paddle can't jump, even to where there's room" {
  var oven = Oven.new()
  far = Paddle { blade: Point(14, 16), grip: 14 }
  expect oven.has_room_for(far)
  expect not oven.step_to(far)
}

test "a pizza chills just the tiles beneath it" {
  var oven = oven_with_pizza(8)
  oven.tick()
  chilled = List.filled_by(
    7,
    y => List
      .filled_by(7, x => {
        point = Point(11 + x, 5 + y)
        if oven.stone.heat_at(point) == Stone.new().heat_at(point) { "." } else { "o" }
      })
      .join(""),
  )

  expect chilled == [".......", "..ooo..", ".ooooo.", ".ooooo.", ".ooooo.", "..ooo..", "......."]
}

test "a cold patch outlasts its pizza, and the next one's bottom is slower there" {
  var oven = oven_with_pizza(8), fresh = oven_with_pizza(8)
  for _ in 0..400 { oven.tick() }
  chilled = oven.stone

  oven.pick_up_or_set_down()
  _ = oven.push(10)
  _ = oven.unload()
  _ = oven.load(:margherita)
  _ = oven.push(-10)
  oven.pick_up_or_set_down()
  expect oven.stone == chilled

  oven.tick()
  fresh.tick()
  for index, usual in fresh.pizzas[0].slices {
    slice = oven.pizzas[0].slices[index]
    expect slice.top == usual.top and 0 < slice.bottom < usual.bottom * 60 / 100
  }
}

test "a lifted pizza browns on top, and leaves the stone alone" {
  var oven = oven_with_pizza(8)
  oven.lift_or_lower()
  oven.tick()
  expect oven.stone == Stone.new()
  expect oven.pizzas[0].slices.all(slice => slice.top > 300 and slice.bottom == 0)

  oven.lift_or_lower()
  expect height_of(0, oven.hold) is :on_paddle
}

test "there's nothing to turn, lift or pick up unless the blade is under it" {
  var oven = oven_with_pizza(8)
  _ = oven.push(3)
  expect oven.turn(:clockwise) fails :nothing_under
  expect oven.lift_or_lower() fails :nothing_under
  expect oven.pick_up_or_set_down() fails :nothing_under
  expect oven.unload() fails :nothing_held
}

test "a pizza is set down only on stone, and taken off only at the mouth" {
  var oven = Oven.new()
  id = oven.load(:pepperoni)
  expect oven.load(:funghi) fails :already_holding

  _ = oven.push(-5)
  expect oven.pick_up_or_set_down() fails :off_the_stone
  _ = oven.push(1)
  expect oven.unload() fails :still_inside
  _ = oven.push(1)
  expect oven.unload().id == id
  expect oven.pizzas.is_empty()
}

test "a log gives its heat to the last of its ticks" {
  var oven = Oven.new()
  for _ in 0..599 { oven.tick() }
  _ = oven.load(:margherita)
  _ = oven.push(-10)
  oven.tick()
  expect oven.fire.strength() is :low and oven.pizzas[0].slices[0].top == 130

  oven.tick()
  expect oven.pizzas[0].slices[0].top == 130 + 91
}

// The rest is for reach.tests. It's here since only this module can put a pizza or the paddle
// somewhere without steering it there.

pub fn with_paddle(oven: Oven, paddle: Paddle) -> Oven { Oven { ..oven, paddle } }

// Up to six pizzas, anywhere that they could lie, however they might have got there.
pub fn scattered_oven(seed: Int) -> Oven {
  var rng = random.new(seed), pizzas = List<Pizza>()
  for id in 0..60 {
    center = Point(rng.below(floor.columns), rng.below(last_baking_row + 1))
    pizza = Pizza { id, recipe: :funghi, center }
    if pizzas.size < capacity
        and is_clear_of_walls(pizza)
        and is_collision_free(paddle_at_counter, pizzas + [pizza]) {
      pizzas.push(pizza)
    }
  }

  Oven { ..Oven.new(), pizzas, next_id: 60 }
}

// The oven with the blade on each tile where setting a pizza down could leave it, and the handle in
// each gap that it could come through.
pub fn with_each_place_under_a_pizza(oven: Oven) -> List<Oven> {
  var ovens = List<Oven>()
  for pizza in oven.pizzas {
    for tile in 0..25 {
      blade = pizza.center.plus(Point(tile % 5 - 2, tile / 5 - 2))
      for grip in 0..floor.columns {
        paddle = Paddle { blade, grip }
        if oven.has_room_for(paddle) and not oven.has_room_for(Paddle { blade, grip: grip - 1 }) {
          ovens.push(with_paddle(oven, paddle))
        }
      }
    }
  }

  ovens
}
