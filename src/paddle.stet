// The paddle's shape: a straight handle that runs from the cook's grip, through the mouth, to the
// blade.
import ./floor { Point }

// The cook's hand moves along this row, which is below the picture.
pub const grip_row = 24

// The blade comes back no further than this row, where a pizza is wholly out of the oven.
pub const counter_row = 18

// The handle keeps three tiles from a pizza's center: the pizza's radius, and half its own width.
const squared_clearance = 9

pub data Paddle { blade: Point, grip: Int }

pub fn Paddle.hand(self) -> Point { Point(@grip, grip_row) }

pub fn Paddle.is_under(self, center: Point) -> Bool {
  claim result == is_within(@blade, center, 3)

  @blade.squared_distance(center) < squared_clearance
}

// Returns whether the whole handle, up to the blade, passes clear of a pizza with this center.
pub fn Paddle.clears(self, center: Point) -> Bool {
  claim result == passes_clear(self, center)

  handle = @blade.minus(@hand())
  to_center = center.minus(@hand())
  along = handle.x * to_center.x + handle.y * to_center.y
  if along <= 0 { return to_center.squared_length() >= squared_clearance }
  if along >= handle.squared_length() { return not @is_under(center) }

  across = handle.x * to_center.y - handle.y * to_center.x
  across * across >= squared_clearance * handle.squared_length()
}

// Returns whether the blade is off the walls and the fire, with the handle coming through the
// mouth.
pub fn Paddle.fits_oven(self) -> Bool {
  claim if result { comes_through_mouth(self) }

  if not floor.is_open(@blade) or @blade.y > counter_row { return false }
  if not (0 <= @grip < floor.columns) { return false }
  if @blade.y >= floor.mouth_row { return true }

  // This is the column where the handle crosses the front wall, times `depth`.
  depth = grip_row - @blade.y
  crossing = @grip * depth + (@blade.x - @grip) * (grip_row - floor.mouth_row)
  floor.mouth_left * depth <= crossing <= floor.mouth_right * depth
}

// Neither end moves more than one tile in a step, so no part of the paddle can jump a pizza.
pub fn Paddle.is_one_step_from(self, other: Paddle) -> Bool {
  -1 <= @blade.x - other.blade.x <= 1
    and -1 <= @blade.y - other.blade.y <= 1
    and -1 <= @grip - other.grip <= 1
}

pub spec fn is_within(a: Point, b: Point, tiles: Int) -> Bool {
  (a.x - b.x) * (a.x - b.x) + (a.y - b.y) * (a.y - b.y) < tiles * tiles
}

pub spec fn is_one_step(from: Paddle, to: Paddle) -> Bool {
  (to.blade.x - from.blade.x).abs() <= 1
    and (to.blade.y - from.blade.y).abs() <= 1
    and (to.grip - from.grip).abs() <= 1
}

// A handle that reaches the front wall's row has the mouth's end tiles on either side of it, or
// beneath it. The sign of a cross product says which side of the handle a tile is on.
pub spec fn comes_through_mouth(paddle: Paddle) -> Bool {
  (hx, hy) = (paddle.blade.x - paddle.grip, paddle.blade.y - grip_row)
  cy = floor.mouth_row - grip_row
  paddle.blade.y > floor.mouth_row
    or (hx * cy - hy * (floor.mouth_left - paddle.grip) <= 0
      and hx * cy - hy * (floor.mouth_right - paddle.grip) >= 0)
}

// The nearest point of the handle is the hand, the blade, or the foot of a perpendicular.
pub spec fn passes_clear(paddle: Paddle, center: Point) -> Bool {
  (hx, hy) = (paddle.blade.x - paddle.grip, paddle.blade.y - grip_row)
  (cx, cy) = (center.x - paddle.grip, center.y - grip_row)
  if hx * cx + hy * cy <= 0 { return cx * cx + cy * cy >= 9 }
  if hx * cx + hy * cy >= hx * hx + hy * hy { return not is_within(paddle.blade, center, 3) }
  (hx * cy - hy * cx) * (hx * cy - hy * cx) >= 9 * (hx * hx + hy * hy)
}

// From the center to the point that's `part / whole` of the way along the handle, times `whole`.
spec fn handle_point(paddle: Paddle, center: Point, part: Int, whole: Int) -> (Int, Int) {
  x = (paddle.blade.x - paddle.grip) * part - (center.x - paddle.grip) * whole
  y = (paddle.blade.y - grip_row) * part - (center.y - grip_row) * whole
  (x, y)
}

// That formula means what it should: the point that's any fraction `part / whole` of the way along
// a clear handle is at least three tiles from the center.
pub proof fn no_point_of_a_clear_handle_touches(
  paddle: Paddle,
  center: Point,
  part: Int,
  whole: Int,
) {
  require passes_clear(paddle, center), 0 <= part <= whole, whole > 0

  spec point = handle_point(paddle, center, part, whole)
  claim point.0 * point.0 + point.1 * point.1 >= 9 * whole * whole

  (hx, hy) = (paddle.blade.x - paddle.grip, paddle.blade.y - grip_row)
  (cx, cy) = (center.x - paddle.grip, center.y - grip_row)
  (hh, hc, cc) = (hx * hx + hy * hy, hx * cx + hy * cy, cx * cx + cy * cy)
  parabola_stays_above_nine(hh, hc, cc, part, whole)
}

// Between 0 and 1, a t² - 2 b t + c is least at one of the ends, or at its vertex.
proof fn parabola_stays_above_nine(a: Int, b: Int, c: Int, part: Int, whole: Int) {
  require a >= 0, 0 <= part <= whole
  require if b <= 0 { c >= 9 } else if b >= a { a - 2 * b + c >= 9 } else { a * c - b * b >= 9 * a }
  claim a * part * part - 2 * b * part * whole + c * whole * whole >= 9 * whole * whole

  // When the vertex lies between the ends, complete the square.
  if 0 < b < a {
    prove (a * part - b * whole) * (a * part - b * whole) >= 0
    prove (a * c - b * b - 9 * a) * whole * whole >= 0
  }
}

// Nor does the handle clip a pizza on its way from one clear place to the next. At any fraction
// `time / span` of a step, each of its points is more than a pizza's radius from the center.
pub proof fn no_step_sweeps_the_handle_over_a_pizza(
  from: Paddle,
  to: Paddle,
  center: Point,
  part: Int,
  whole: Int,
  time: Int,
  span: Int,
) {
  require passes_clear(from, center), passes_clear(to, center), is_one_step(from, to)
  require 0 <= part <= whole, whole > 0, 0 <= time <= span, span > 0

  spec start = handle_point(from, center, part, whole)
  spec end = handle_point(to, center, part, whole)
  spec x = start.0 * (span - time) + end.0 * time
  spec y = start.1 * (span - time) + end.1 * time
  claim 4 * 4 * (x * x + y * y) > 11 * 11 * (whole * whole) * (span * span)

  // The point starts three tiles away or more.
  no_point_of_a_clear_handle_touches(from, center, part, whole)

  // It ends as far away.
  no_point_of_a_clear_handle_touches(to, center, part, whole)

  // Since the ends move a tile at most each way, so does every point between them.
  (dx, dy) = (end.0 - start.0, end.1 - start.1)
  prove -whole <= dx <= whole and -whole <= dy <= whole

  (a, b, step) =
    (start.0 * start.0 + start.1 * start.1, end.0 * end.0 + end.1 * end.1, dx * dx + dy * dy)

  // Stewart's theorem gives the distance to a point between two others.
  prove x * x + y * y == span * (span - time) * a + span * time * b - time * (span - time) * step
  a_short_chord_stays_far_out(a, b, step, whole * whole, time, span)
}

// All but the times are squared lengths, and `tile` is that of one tile.
proof fn a_short_chord_stays_far_out(a: Int, b: Int, step: Int, tile: Int, time: Int, span: Int) {
  require tile > 0, a >= 9 * tile, b >= 9 * tile, step <= 2 * tile, 0 <= time <= span, span > 0
  claim 16 * (span * (span - time) * a + span * time * b - time * (span - time) * step)
    > 121 * tile * (span * span)

  // The chord is nearest at half time, where it has lost half a square tile at most.
  prove (span - 2 * time) * (span - 2 * time) * tile >= 0
}
