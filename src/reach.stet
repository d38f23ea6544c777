// The player steers only the blade. This finds a grip to go with it, and swings the handle aside
// when a pizza or the mouth is in its way. It can also find the whole way to a pizza. The oven
// checks each step that's proposed here.
import ./floor { Point }
import ./oven { Oven, paddle_at_counter }
import ./paddle { Paddle, is_within }
import ./pizza { Pizza }
import ./refusal { Refusal }

pub table Direction | offset: Point {
  inward            | Point(0, -1)
  outward           | Point(0, 1)
  left              | Point(-1, 0)
  right             | Point(1, 0)
}

// The grips that the handle can swing to while the blade stays put, nearest first.
fn reachable_grips(oven: Oven) -> List<Int> {
  var grips: List<Int> = [oven.paddle.grip]
  for side in [-1, 1] {
    var grip = oven.paddle.grip + side
    while oven.has_room_for(Paddle { ..oven.paddle, grip }) {
      grips.push(grip)
      grip += side
    }
  }

  grips.sorted_by(grip => (grip - oven.paddle.grip).abs())
}

fn swing_to(edit oven: Oven, grip: Int) {
  claim oven.has_only_moved_since(old oven)

  while oven.paddle.grip != grip {
    next = Paddle { ..oven.paddle, grip: oven.paddle.grip + (grip - oven.paddle.grip).sign() }
    if not oven.step_to(next) { panic("the grip was found to be reachable") }
  }
}

fn move_blade_by(edit oven: Oven, offset: Point) -> Bool {
  claim oven.has_only_moved_since(old oven)

  blade = oven.paddle.blade.plus(offset)
  for grip in reachable_grips(oven) {
    // The handle straightens when it can.
    steps = [grip - 1, grip, grip + 1].map(next => Paddle { blade, grip: next })
    possible = steps.filter(step => oven.has_room_for(step))
    if possible.min_by(step => (step.grip - blade.x).abs()) is some(straightest) {
      swing_to(edit oven, grip)
      return oven.step_to(straightest)
    }
  }

  false
}

// Returns whether the blade is empty, and no run of arrows would steer it out. A pizza that's been
// carried by its edge can be set down where it closes the way behind it.
//
// This can't be left to `explore`, which may choose any grip, while an arrow takes the nearest that
// works. It also runs on each blocked step outward, so it stops at the first way out.
fn is_trapped(oven: Oven) -> Bool {
  if oven.hold is not none or oven.has_log { return false }

  var untried: List<Oven> = [oven], seen = Set<Paddle>()
  while untried.pop() is some(from) {
    if from.paddle.blade.y >= floor.mouth_row { return false }

    // Outward comes last so that it's tried first, which keeps the search short.
    for way in [Direction.inward, :left, :right, :outward] {
      var next = from
      if move_blade_by(edit next, way.offset) and seen.add(next.paddle) { untried.push(next) }
    }
  }

  true
}

// Moves the blade one tile, and returns false if it's blocked. A pizza that meets a curve or a
// corner glances off it, so that the player needn't line it up exactly. A trapped blade that can
// come no further out is drawn back to the counter.
pub fn slide(edit oven: Oven, direction: Direction) -> Bool {
  claim oven.has_only_moved_since(old oven)

  ahead = direction.offset
  if move_blade_by(edit oven, ahead) { return true }
  if direction is :outward and is_trapped(oven) {
    oven.draw_back()
    return true
  }

  if oven.hold is none { return false }

  aside = Point(ahead.y, ahead.x)
  move_blade_by(edit oven, ahead.plus(aside)) or move_blade_by(edit oven, ahead.minus(aside))
}

// One step of the empty paddle: the blade goes a tile in some direction, or the handle swings.
fn steps_from(from: Paddle) -> List<Paddle> {
  blades = [from.blade] + Direction.all.map(way => from.blade.plus(way.offset))
  blades.flat_map(blade => [-1, 0, 1].map(swing => Paddle { blade, grip: from.grip + swing }))
}

// How the empty paddle gets to a place.
type Arrival = already_there | drawn_back | step_from(Paddle)

// Each place that Tab can take the empty paddle to, and the last move on the way there. It tries
// every grip on every tile, so that Tab can choose the straightest handle.
fn explore(oven: Oven) -> Map<Paddle, Arrival> {
  claim has_true_starts(result, oven.paddle)

  var arrivals = Map<Paddle, Arrival>(), explored = 0
  arrivals[oven.paddle] = :already_there

  // The player could draw a trapped blade back and go in again, so Tab may too.
  if is_trapped(oven) { arrivals[paddle_at_counter] = :drawn_back }

  while explored < arrivals.size {
    from = arrivals.key_at(explored)
    for to in steps_from(from) {
      if not arrivals.has(to) and oven.has_room_for(to) { arrivals[to] = :step_from(from) }
    }

    explored += 1
  }

  arrivals
}

// Each way begins where the paddle is, or else at the counter once it's been drawn back.
spec fn has_true_starts(arrivals: Map<Paddle, Arrival>, paddle: Paddle) -> Bool {
  every place: Paddle {
    match arrivals.get(place) {
      some(:already_there) => place == paddle
      some(:drawn_back) => place == paddle_at_counter
      else => true
    }
  }
}

// Of the places under a pizza, the one that's nearest its middle, with the straightest handle.
fn best_place_under(center: Point, places: [Paddle]) -> Paddle? {
  claim if result is some(place) { is_within(place.blade, center, 3) }

  places
    .filter(place => place.is_under(center))
    .min_by(place => (place.blade.squared_distance(center), (place.grip - place.blade.x).abs()))
}

fn steer_to(edit oven: Oven, goal: Paddle, arrivals: Map<Paddle, Arrival>) {
  require oven.hold is none and not oven.has_log
  proved require has_true_starts(arrivals, oven.paddle)
  claim oven.has_moved_only_the_paddle_since(old oven) and oven.paddle == goal

  match arrivals[goal] {
    :already_there => {}
    :drawn_back => oven.draw_back()
    :step_from(before) => {
      steer_to(edit oven, before, arrivals)
      if not oven.step_to(goal) { panic("the place was found to be reachable") }
    }
  }
}

// Steers the empty blade under the first of these pizzas that it can get to, around any others.
// Returns that pizza's index, or none if it can get to none of them and has stayed put.
pub fn slide_under_first(edit oven: Oven, pizzas: [Pizza]) -> Size? {
  claim oven.has_moved_only_the_paddle_since(old oven)
  claim if fails { oven == old oven }
  claim if succeeds { oven.hold is none and not oven.has_log }
  claim if succeeds {
    if result is some(index) {
      index < pizzas.size and is_within(oven.paddle.blade, pizzas[index].center, 3)
    } else {
      oven == old oven
    }
  }

  if oven.has_log { fail Refusal.holding_log }
  if oven.hold is not none { fail Refusal.holding_pizza }
  if pizzas.is_empty() { fail Refusal.no_other_pizza }

  arrivals = explore(oven)
  places = arrivals.keys()
  for index, pizza in pizzas {
    goal = best_place_under(pizza.center, places) else continue
    steer_to(edit oven, goal, arrivals)
    return index
  }

  none
}
