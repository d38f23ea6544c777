// The player steers only the blade. This finds a grip to go with it, and swings the handle aside
// when a pizza or the mouth is in its way. It can also find the whole way to a pizza. The oven
// checks each step that's proposed here.
import ./floor { Point }
import ./oven { Oven, paddle_at_counter }
import ./paddle { Paddle, is_within }
import ./pizza { Pizza }
import ./refusal { Refusal }

pub table Direction | x: Int | y: Int {
  inward            | 0      | -1
  outward           | 0      | 1
  left              | -1     | 0
  right             | 1      | 0
}

// The grips that the handle can swing to while the blade stays put, nearest first.
fn reachable_grips(oven: Oven) -> List<Int> {
  var grips: List<Int> = [oven.paddle.grip]
  for side in [-1, 1] {
    var grip = oven.paddle.grip + side
    while oven.has_room_for(Paddle { ..oven.paddle, grip }) {
      grips.push(grip)
      grip += side
    }
  }

  grips.sorted_by(grip => (grip - oven.paddle.grip).abs())
}

fn swing_to(edit oven: Oven, grip: Int) {
  claim oven.has_only_moved_since(old oven)

  while oven.paddle.grip != grip {
    next = Paddle { ..oven.paddle, grip: oven.paddle.grip + (grip - oven.paddle.grip).sign() }
    if not oven.step_to(next) { panic("the grip was found to be reachable") }
  }
}

fn move_blade_by(edit oven: Oven, offset: Point) -> Bool {
  claim oven.has_only_moved_since(old oven)

  blade = oven.paddle.blade.plus(offset)
  for grip in reachable_grips(oven) {
    // The handle straightens when it can.
    steps = [grip - 1, grip, grip + 1].map(next => Paddle { blade, grip: next })
    possible = steps.filter(step => oven.has_room_for(step))
    if possible.min_by(step => (step.grip - blade.x).abs()) is some(straightest) {
      swing_to(edit oven, grip)
      return oven.step_to(straightest)
    }
  }

  false
}

// Returns whether the blade is empty, and no run of steps would steer it out. A pizza that's been
// carried by its edge can be set down where it closes the way behind it.
fn is_trapped(oven: Oven) -> Bool {
  if oven.hold is not none or oven.has_log { return false }

  var untried: List<Oven> = [oven], seen = Set<Paddle>()
  while untried.pop() is some(from) {
    if from.paddle.blade.y >= floor.mouth_row { return false }

    // Outward comes last so that it's tried first, which keeps the search short.
    for way in [Direction.inward, :left, :right, :outward] {
      var next = from
      if move_blade_by(edit next, Point(way.x, way.y)) and seen.add(next.paddle) {
        untried.push(next)
      }
    }
  }

  true
}

// Moves the blade one tile, and returns false if it's blocked. A pizza that meets a curve or a
// corner glances off it, so that the player needn't line it up exactly. A trapped blade that can
// come no further out is drawn back to the counter.
pub fn slide(edit oven: Oven, direction: Direction) -> Bool {
  claim oven.has_only_moved_since(old oven)

  ahead = Point(direction.x, direction.y)
  if move_blade_by(edit oven, ahead) { return true }
  if direction is :outward and is_trapped(oven) {
    oven.draw_back()
    return true
  }

  if oven.hold is none { return false }

  aside = Point(direction.y, direction.x)
  move_blade_by(edit oven, ahead.plus(aside)) or move_blade_by(edit oven, ahead.minus(aside))
}

// One step of the empty paddle: the blade goes a tile in some direction, or the handle swings.
fn steps_from(from: Paddle) -> List<Paddle> {
  blades = [from.blade] + Direction.all.map(way => from.blade.plus(Point(way.x, way.y)))
  blades.flat_map(blade => [-1, 0, 1].map(swing => Paddle { blade, grip: from.grip + swing }))
}

// Each place that the empty paddle can be steered to, and the one that's a step before it.
fn explore(oven: Oven) -> Map<Paddle, Paddle> {
  var previous = Map.of_pairs([(oven.paddle, oven.paddle)]), explored = 0
  if is_trapped(oven) { previous[paddle_at_counter] = oven.paddle }
  while explored < previous.size {
    from = previous.key_at(explored)
    for to in steps_from(from) {
      if not previous.has(to) and oven.has_room_for(to) { previous[to] = from }
    }

    explored += 1
  }

  previous
}

// Of the places under a pizza, the one that's nearest its middle, with the straightest handle.
fn best_place_under(center: Point, places: [Paddle]) -> Paddle? {
  claim if result is some(place) { is_within(place.blade, center, 3) }

  places
    .filter(place => place.is_under(center))
    .min_by(place => (place.blade.squared_distance(center), (place.grip - place.blade.x).abs()))
}

fn steer_to(edit oven: Oven, goal: Paddle, previous: Map<Paddle, Paddle>) {
  require oven.hold is none and not oven.has_log
  claim oven.has_moved_only_the_paddle_since(old oven) and oven.paddle == goal

  var way_back = List<Paddle>(), place = goal
  while place != oven.paddle {
    invariant (way_back.first() else place) == goal

    way_back.push(place)
    place = previous[place]
  }

  for step in reverse way_back {
    if oven.step_to(step) { continue }
    if step != paddle_at_counter { panic("the place was found to be reachable") }
    oven.draw_back()
  }
}

// Steers the empty blade under the first of these pizzas that it can get to, around any others.
// Returns how many it passed over, which is all of them if it stayed put.
pub fn slide_under_first(edit oven: Oven, pizzas: [Pizza]) -> Size {
  claim oven.has_moved_only_the_paddle_since(old oven)
  claim if fails { oven == old oven }
  claim if succeeds {
    oven.hold is none and not oven.has_log and result <= pizzas.size
  }

  claim if succeeds {
    if pizzas.get(result) is some(stop) {
      is_within(oven.paddle.blade, stop.center, 3)
    } else {
      oven == old oven
    }
  }

  if oven.has_log { fail Refusal.holding_log }
  if oven.hold is not none { fail Refusal.holding_pizza }
  if pizzas.is_empty() { fail Refusal.no_other_pizza }

  previous = explore(oven)
  places = previous.keys()
  for passed, pizza in pizzas {
    goal = best_place_under(pizza.center, places) else continue
    steer_to(edit oven, goal, previous)
    return passed
  }

  pizzas.size
}
