import ./crowd { Guest }
import ./floor { Point }
import ./helpers { Cook, guests_for, night_of, two_rows }
import ./pizza { Recipe, Slice, slice_count }

test "the hints follow a pizza from its ticket until it's overdone" {
  var night = night_of([:margherita])
  expect hint(night).starts_with("A ticket is NEW")

  night.make(1)
  expect hint(night).starts_with("Push it into the oven")

  night.work(:slide(:right))
  night.slide_by(:inward, 8)
  expect hint(night).starts_with("Set it on hot stone")

  night.work(:pick_up_or_set_down)
  for _ in 0..210 { night.tick() }
  expect hint(night).starts_with("Turn the pale side")

  for _ in 0..4 { night.work(:turn(:clockwise)) }
  for _ in 0..210 { night.tick() }
  expect hint(night).starts_with("Just right! Pick it up")

  night.work(:pick_up_or_set_down)
  expect hint(night).starts_with("Just right! Bring it out")

  for _ in 0..100 { night.tick() }
  expect hint(night).starts_with("It's getting too dark")

  night.slide_by(:outward, 8)
  expect hint(night).starts_with("Press Enter to serve Ada")
}

test "the hints say to lift a pizza whose bottom is done, and when its guest has gone" {
  var night = night_of([:funghi])
  night.make(1)
  night.set_down_at(Point(21, 8))
  for _ in 0..470 { night.tick() }
  expect hint(night).starts_with("The bottom's done")

  night.work(:lift_or_lower)
  expect hint(night).starts_with("The top browns fast")

  for _ in 0..130 { night.tick() }
  expect hint(night).starts_with("This one is a spare")
}

test "with a ticket waiting and the oven full, the hint is to make room" {
  var night = night_of([Recipe.funghi, :pepperoni])
  for spot in two_rows {
    night.make(1)
    night.set_down_at(spot)
  }

  night.slide_by(:outward, 6)
  expect hint(night) == "A ticket is NEW, but the oven is full. Serve or bin a pizza first."
}

const keep_it = "This one is a spare. Bring it out and bin it, or keep it for a later ticket."
const bin_it = "This one is a spare, and too dark for any order. Bring it out and bin it."

test "a spare may be kept at 9.4, and is one to bin once any side of any slice is 9.5" {
  (browning, expected) = each((94_000, keep_it), (94_999, keep_it), (95_000, bin_it))
  var pizza = Pizza { id: 0, recipe: :funghi, center: Point(14, 8) }
  pizza.slices[each(0..slice_count)] = each(Slice { top: browning }, Slice { bottom: browning })
  expect spare_advice(pizza) == expected
}

test "the hint for a spare changes as it burns" {
  var guests = guests_for([:margherita])
  guests[0].patience = 1
  var night = Night(guests)
  night.make(1)
  night.set_down_at(Point(8, 8))
  night.tick()
  while night.oven.pizzas[0].slices.all(slice => slice.top < 95_000) {
    expect hint(night) == keep_it
    night.tick()
  }

  expect hint(night) == bin_it
}

test "the hints follow a log from the pile to the fire, and say what to do if that's full" {
  var night = night_of([:margherita])
  night.work(:fetch_log)
  expect hint(night).starts_with("Carry the log left to the fire")

  night.work(:bin)
  night.carry_log()
  expect hint(night) == "Press Space to put the log on the fire."

  night.work(:pick_up_or_set_down)
  expect hint(night).starts_with("A ticket is NEW")

  if each(false, true) { night.carry_log() } else { night.work(:fetch_log) }
  expect hint(night).starts_with("Three logs are burning")
}

test "over embers the hint is to press f, unless a pizza is over the blade or the pile is empty" {
  var night = Night(guests_for([:funghi]).map(guest => Guest { ..guest, patience: 9000 }))
  for _ in 0..899 { night.tick() }
  expect hint(night).starts_with("A ticket is NEW")

  night.tick()
  expect hint(night).contains("Press f")

  night.make(1)
  night.set_down_at(Point(20, 8))
  expect hint(night).starts_with("Turn the pale side")

  night.slide_by(:outward, 3)
  for _ in 0..6 {
    expect hint(night) == "The fire is down to embers. Press f to fetch a log."
    night.carry_log()
    night.work(:pick_up_or_set_down)
    for _ in 0..900 { night.tick() }
  }

  expect night.oven.fire.strength() is :embers and hint(night).starts_with("Blue stone is cold")
}
