import ./helpers { Cook, crammed, two_rows }
import ./oven { capacity, scattered_oven, with_each_place_under_a_pizza, with_paddle }
import ./paddle { counter_row }
import ./pizza { Recipe, Spin }

// Sets a pizza at each spot, and brings the paddle back to the counter.
fn oven_with(spots: [Point]) -> Oven {
  var oven = Oven.new()
  for spot in spots {
    _ = oven.load(:margherita)
    oven.set_down_at(spot)
  }

  if spots.size < capacity {
    _ = oven.load(:margherita)
    _ = oven.unload()
  }

  if oven.pizzas.map(pizza => pizza.center) != spots { panic("a spot couldn't be reached") }
  oven
}

test "six pizzas fit, and a seventh is refused" {
  var oven = oven_with(two_rows)
  expect oven.load(:funghi) fails :oven_full
}

test "the paddle reaches around a pizza to turn the one behind it" {
  var oven = oven_with([Point(14, 4), Point(14, 11)])
  oven.slide_by(:right, 3)
  oven.slide_by(:inward, 14)
  oven.slide_by(:left, 3)
  expect oven.paddle.blade == Point(14, 4) and oven.paddle.grip > 20

  oven.turn(:clockwise)
  expect oven.pizzas.map(pizza => pizza.facing) == [1, 0]
}

test "it can't go straight through to that one" {
  var oven = oven_with([Point(14, 4), Point(14, 11)])
  oven.slide_by(:inward, 14)
  expect oven.paddle.blade == Point(14, 9) and oven.touched() == 1
}

test "the handle can't swing through a pizza to its other side" {
  var oven = oven_with([Point(14, 11)])
  oven.slide_by(:right, 3)
  oven.slide_by(:inward, 14)
  oven.slide_by(:left, 12)
  expect oven.paddle.blade == Point(14, 4) and oven.paddle.grip > 20
}

test "the handle threads between two pizzas that sit side by side" {
  var oven = oven_with([Point(11, 11), Point(17, 11)])
  oven.slide_by(:inward, 15)
  expect oven.paddle == Paddle { blade: Point(14, 3), grip: 14 }
}

test "a pizza glances off the side of another" {
  var oven = oven_with([Point(12, 9)])
  _ = oven.load(:funghi)
  oven.slide_by(:right, 3)
  oven.slide_by(:inward, 14)
  expect oven.pizzas[1].center == Point(18, 4)
}

test "a pizza can be pushed up to the fire or the far wall, and no further" {
  (direction, column) = each((Direction.left, 6), (Direction.right, 23))
  var oven = oven_with([])
  _ = oven.load(:funghi)
  if each(false, true) { oven.lift_or_lower() }
  oven.slide_by(:inward, 10)
  oven.slide_by(direction, 15)
  expect oven.pizzas[0].center == Point(column, 8)
}

test "a log glances off nothing, and stops short of a pizza on any side" {
  (side, other_side) = each((Direction.left, Direction.right), (Direction.right, Direction.left))
  (aside, depth, back, stop) = each(
    (0, 15, 0, Point(14, 11)),
    (2, 15, 0, Point(14 + 2 * side.offset.x, 11)),
    (5, 10, 9, Point(14 + 3 * side.offset.x, 8)),
  )

  var oven = oven_with([Point(14, 8)])
  oven.fetch_log()
  oven.slide_by(side, aside)
  oven.slide_by(:inward, depth)
  oven.slide_by(other_side, back)
  expect oven.paddle.blade == stop and oven.pizzas[0].center == Point(14, 8)
}

type Tiles = Int where 1 <= it <= 9
type Crowding = Int where 0 <= it <= 6

type Step =
  | slide(Direction, Tiles)
  | grab
  | lift
  | turn(Spin)
  | load(Recipe)
  | unload
  | fetch_log
  | return_log
  | feed_fire

// Looks along the handle in real numbers, part way through a move as well as at its end.
fn sweeps_over(from: Paddle, to: Paddle, center: Point) -> Bool {
  for moment in 0..=4 {
    time = F64(moment) / 4.0
    grip = F64(from.grip) + F64(to.grip - from.grip) * time
    blade_x = F64(from.blade.x) + F64(to.blade.x - from.blade.x) * time
    blade_y = F64(from.blade.y) + F64(to.blade.y - from.blade.y) * time
    for part in 0..=40 {
      x = grip + (blade_x - grip) * F64(part) / 40.0 - F64(center.x)
      y = 24.0 + (blade_y - 24.0) * F64(part) / 40.0 - F64(center.y)
      if x * x + y * y < 2.75 * 2.75 { return true }
    }
  }

  false
}

// A move is a swing of the handle with the blade still, and then one step of both. Or else a
// trapped blade is drawn out along its handle.
fn passed_through(from: Paddle, to: Paddle, pizza: Pizza) -> Bool {
  if from.is_under(pizza.center) or to.is_under(pizza.center) { return false }
  if from.blade.squared_distance(to.blade) > 2 { return sweeps_over(from, from, pizza.center) }
  swung = Paddle { ..from, grip: to.grip - (to.grip - from.grip).sign() }
  sweeps_over(from, swung, pizza.center) or sweeps_over(swung, to, pizza.center)
}

test "no move sweeps the paddle over another pizza, or disturbs one" (
  crowding: Crowding,
  steps: List<Step>,
) {
  var oven = oven_with(two_rows[..crowding])
  for step in steps.first_items(30) {
    match step {
      :slide(direction, tiles) => for _ in 0..tiles {
        before = oven
        expect slide(edit oven, direction) == (oven.paddle != before.paddle)
        for index, pizza in before.pizzas {
          expect not passed_through(before.paddle, oven.paddle, pizza)
          expect oven.hold?.index == some(index) or oven.pizzas[index] == pizza
          expect not (oven.has_log and sweeps_over(oven.paddle, oven.paddle, pizza.center))
        }
      }
      // A refusal is as good a step as any.
      :grab => oven.pick_up_or_set_down() catch _ {}
      :lift => oven.lift_or_lower() catch _ {}
      :turn(spin) => oven.turn(spin) catch _ {}
      :load(recipe) => _ = oven.load(recipe) catch _ {}
      :unload => _ = oven.unload() catch _ {}
      :fetch_log => oven.fetch_log() catch _ {}
      :return_log => oven.return_log() catch _ {}
      :feed_fire => oven.feed_fire() catch _ {}
    }

    expect oven.has_room_for(oven.paddle)
  }
}

table opposite(direction: Direction) -> Direction {
  :inward  => :outward
  :outward => :inward
  :left    => :right
  :right   => :left
}

// A log can't be dropped in the oven, so a paddle that was stuck with one would be stuck all night.
test "a log can always go back the way it came" (
  crowding: Crowding,
  path: List<(Direction, Tiles)>,
) {
  var oven = oven_with(two_rows[..crowding]), way_back = List<Direction>()
  oven.fetch_log()
  for (direction, tiles) in [(Direction.inward, 4)] + path.first_items(20) {
    for _ in 0..tiles {
      if slide(edit oven, direction) { way_back.push(opposite(direction)) }
      expect oven.touched() is none
    }
  }

  for direction in reverse way_back { expect slide(edit oven, direction) }
  expect oven.return_log() succeeds
}

test "the blade finds its way around a pizza to the middle of the one behind it" {
  var oven = oven_with([Point(14, 4), Point(14, 11)])
  pizzas = oven.pizzas
  oven.slide_by(:inward, each(0, 7, 9))
  expect slide_under_first(edit oven, pizzas) == 0
  expect oven.paddle.blade == Point(14, 4) and oven.paddle.clears(Point(14, 11))

  expect slide_under_first(edit oven, pizzas[1..]) == 0
  expect oven.paddle == Paddle { blade: Point(14, 11), grip: 14 } and oven.pizzas == pizzas
}

test "where the handle can't get to a pizza's middle, the blade stops as near as it can" {
  var oven = oven_with([Point(7, 5), Point(10, 12)])
  expect slide_under_first(edit oven, oven.pizzas) == 0
  expect oven.paddle.blade == Point(8, 5) and oven.touched() == 0
}

test "a pizza that's walled in is passed over, and nothing moves if all of them are" {
  var oven = oven_with(two_rows)
  before = oven
  expect slide_under_first(edit oven, before.pizzas[..3]) is none
  expect oven == before

  expect slide_under_first(edit oven, before.pizzas) == 3
  expect oven.paddle.blade == two_rows[3]
}

// Every tile that the player can get the blade to with the arrows, by trying them all.
fn tiles_by_hand(oven: Oven) -> List<Point> {
  var untried: List<Oven> = [oven], seen = Set<(Point, Int?)>()
  while untried.pop() is some(from) {
    // The handle may come to one tile on either side of a pizza.
    place = (from.paddle.blade, reachable_grips(from).min())
    if seen.has(place) { continue }
    seen.add(place)
    for direction in Direction.all {
      var next = from
      if slide(edit next, direction) { untried.push(next) }
    }
  }

  seen.map(place => place.0)
}

fn expect_as_near_as_by_hand(start: Oven) {
  tiles = tiles_by_hand(start)
  for pizza in start.pizzas {
    var oven = copy start
    match tiles.map(tile => tile.squared_distance(pizza.center)).min() else panic("no tiles") {
      0 => {
        expect slide_under_first(edit oven, [pizza]) == 0
        expect oven.paddle.blade == pizza.center
      }
      nearest if nearest < 9 => {
        expect slide_under_first(edit oven, [pizza]) == 0
        expect oven.paddle.blade.squared_distance(pizza.center) == nearest
      }
      else => expect slide_under_first(edit oven, [pizza]) is none and oven == start
    }
  }
}

test "the blade gets just as near to each pizza's middle as the player could steer it" {
  expect_as_near_as_by_hand(crammed(:jumbled, each(0..20)).night.oven)
}

test "it does so too where a front row walls pizzas in" {
  expect_as_near_as_by_hand(crammed(:in_rows, each(0..20)).night.oven)
}

fn Oven.has_jumped_since(self, before: Oven) -> Bool {
  @paddle.blade.squared_distance(before.paddle.blade) > 1
}

// Tries every run of arrows, until one brings the blade right out.
fn Oven.has_way_out(self, may_jump: Bool) -> Bool {
  var untried: List<Oven> = [self], seen = Set<Paddle>()
  while untried.pop() is some(from) {
    if from.paddle.blade.y == counter_row { return true }
    for direction in [Direction.inward, :left, :right, :outward] {
      var next = from
      _ = slide(edit next, direction)
      expect next == with_paddle(self, next.paddle)
      if (may_jump or not next.has_jumped_since(from)) and seen.add(next.paddle) {
        untried.push(next)
      }
    }
  }

  false
}

test "wherever the pizzas lie, the arrows bring the empty blade out, and it jumps only if it must" {
  for oven in with_each_place_under_a_pizza(scattered_oven(each(0..12))) {
    expect oven.has_way_out(may_jump: true)
    for direction in Direction.all {
      var next = copy oven
      _ = slide(edit next, direction)
      if next.has_jumped_since(oven) { expect not oven.has_way_out(may_jump: false) }
    }
  }
}

// How near the blade gets to this pizza's middle, as a squared distance, if it gets under it.
fn Oven.nearest_to(self, pizza: Pizza) -> Int? {
  var oven = copy self
  if slide_under_first(edit oven, [pizza]) is none { return none }
  oven.paddle.blade.squared_distance(pizza.center)
}

test "a trapped blade finds its way to its own pizza, and to all that it could from the counter" {
  // These are the first seeds whose ovens have a trap.
  at_counter = scattered_oven(each(4, 6, 9, 10, 15, 20))
  trapped = with_each_place_under_a_pizza(at_counter)
      .first_where(oven => not oven.has_way_out(may_jump: false))
    else panic("there's no trap")

  for pizza in at_counter.pizzas {
    if trapped.paddle.is_under(pizza.center) { expect trapped.nearest_to(pizza) is not none }
    if at_counter.nearest_to(pizza) is some(distance) {
      expect trapped.nearest_to(pizza) is some(nearest) and nearest <= distance
    }
  }
}
