// The player steers only the blade. This finds a grip to go with it, and swings the handle aside
// when a pizza or the mouth is in its way. The oven checks each step that's proposed here.
import ./floor { Point }
import ./oven { Oven }
import ./paddle { Paddle }

pub table Direction | x: Int | y: Int {
  inward            | 0      | -1
  outward           | 0      | 1
  left              | -1     | 0
  right             | 1      | 0
}

// The grips that the handle can swing to while the blade stays put, nearest first.
fn reachable_grips(oven: Oven) -> List<Int> {
  var grips: List<Int> = [oven.paddle.grip]
  for side in [-1, 1] {
    var grip = oven.paddle.grip + side
    while oven.has_room_for(Paddle { ..oven.paddle, grip }) {
      grips.push(grip)
      grip += side
    }
  }

  grips.sorted_by(grip => (grip - oven.paddle.grip).abs())
}

fn swing_to(edit oven: Oven, grip: Int) {
  claim oven.has_only_moved_since(old oven)

  while oven.paddle.grip != grip {
    next = Paddle { ..oven.paddle, grip: oven.paddle.grip + (grip - oven.paddle.grip).sign() }
    if not oven.step_to(next) { panic("the grip was found to be reachable") }
  }
}

fn move_blade_by(edit oven: Oven, offset: Point) -> Bool {
  claim oven.has_only_moved_since(old oven)

  blade = oven.paddle.blade.plus(offset)
  for grip in reachable_grips(oven) {
    // The handle straightens when it can.
    steps = [grip - 1, grip, grip + 1].map(next => Paddle { blade, grip: next })
    possible = steps.filter(step => oven.has_room_for(step))
    if possible.min_by(step => (step.grip - blade.x).abs()) is some(straightest) {
      swing_to(edit oven, grip)
      return oven.step_to(straightest)
    }
  }

  false
}

// Moves the blade one tile, and returns false if it's blocked. A pizza that meets a curve or a
// corner glances off it, so that the player needn't line it up exactly.
pub fn slide(edit oven: Oven, direction: Direction) -> Bool {
  claim oven.has_only_moved_since(old oven)

  ahead = Point(direction.x, direction.y)
  if move_blade_by(edit oven, ahead) { return true }
  if oven.hold is none { return false }

  aside = Point(direction.y, direction.x)
  move_blade_by(edit oven, ahead.plus(aside)) or move_blade_by(edit oven, ahead.minus(aside))
}
