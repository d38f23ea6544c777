// The picture of the oven. Positions are in tiles, with whole numbers at the tiles' middles.
import extra/tui { Frame }
import ./fire { Strength }
import ./floor { Point }
import ./oven { Oven, height_of }
import ./paddle { Paddle }
import ./picture { Area, Look, Pixel, Rgb }
import ./pizza_art
import ./stone { Stone }

// Stone that's cooler than this is cold.
const cold_degrees = 350.0

// By degrees Celsius. The blues are strong, since in 256 colors a dull one comes out gray.
const stone_colors = [
  (240.0, Rgb(44, 110, 180)),
  (305.0, Rgb(44, 80, 124)),
  (cold_degrees, Rgb(36, 60, 120)),
  (365.0, Rgb(62, 52, 54)),
  (400.0, Rgb(86, 42, 36)),
  (420.0, Rgb(102, 28, 22)),
  (450.0, Rgb(138, 34, 16)),
]

const flame_colors = [
  (0.0, Rgb(70, 16, 10)),
  (0.35, Rgb(204, 48, 12)),
  (0.7, Rgb(255, 146, 20)),
  (1.0, Rgb(255, 238, 140)),
]

// How each strength is drawn: what its brightness is multiplied by, and its symbol.
table flames(strength: Strength) -> (F64, Char) {
  :embers  => (0.27, '_')
  :low     => (0.6, '~')
  :usual   => (1.0, '^')
  :roaring => (1.9, 'A')
}

const black = Rgb(0, 0, 0)
const navy = Rgb(0, 0, 80)
const steel = Rgb(190, 198, 208)
const wood = Rgb(204, 162, 104)
const bark = Rgb(122, 72, 34)

fn nearest_tile(x: F64, y: F64) -> Point {
  Point(x.round().to_int_clamped(-1, floor.columns), y.round().to_int_clamped(-1, floor.rows))
}

// Blends the heat of the four tiles around a position on the stone, so that a cold patch is round.
fn degrees_at(stone: Stone, x: F64, y: F64) -> F64 {
  corner = nearest_tile(x.floor(), y.floor())
  var total = 0.0, weights = 0.0
  for offset in [Point(0, 0), Point(1, 0), Point(0, 1), Point(1, 1)] {
    tile = corner.plus(offset)
    heat = stone.heat_at(tile) else continue
    weight = (1.0 - (x - F64(tile.x)).abs()) * (1.0 - (y - F64(tile.y)).abs())
    total += weight * F64(heat) / 100.0
    weights += weight
  }

  total / weights
}

// How bright the fire is at 100%, up to about 1. Its tongues lick a little way over hot stone.
fn flame_at(x: F64, y: F64, now: Int) -> F64 {
  time = F64(now)
  tongues = (y * 2.3 + time * 0.5).sin() * (y * 0.9 - time * 0.31).sin()
  flicker = (x * 3.1 - time * 1.3 + y * 1.7).sin()
  1.05 - (x - 0.5) * 0.2 - ((y - 8.3) / 7.5).powi(2) + 0.24 * tongues + 0.08 * flicker
}

fn floor_pixel(stone: Stone, strength: Strength, x: F64, y: F64, now: Int) -> Pixel {
  (brightness, flame_symbol) = flames(strength)
  tile = nearest_tile(x, y)
  match floor.tile_at(tile) {
    :wall => {
      brick = ((tile.x + tile.y % 2) / 2 * 5 + tile.y * 3).floor_mod(4)
      Pixel { color: Rgb(126, 92, 74).mix(Rgb(152, 113, 92), F64(brick) / 3.0), symbol: '#' }
    }
    :counter => Pixel { color: Rgb(36, 38, 42), symbol: ' ' }
    :fire => Pixel {
      color: picture.gradient(flame_colors, brightness * flame_at(x, y, now)),
      symbol: flame_symbol,
    }
    :stone => {
      // Steps of five degrees let neighbors share a color, so that less is sent to the terminal.
      degrees = (degrees_at(stone, x, y) / 5.0).round() * 5.0
      is_cold = degrees < cold_degrees
      flame = brightness * flame_at(x, y, now)
      Pixel {
        color: if flame > 0.28 and not is_cold {
          picture.gradient(flame_colors, flame)
        } else {
          picture.gradient(stone_colors, degrees)
        },
        symbol: if degrees < 310.0 { ':' } else if is_cold { '.' } else { ' ' },
      }
    }
  }
}

fn paddle_pixel(paddle: Paddle, x: F64, y: F64) -> Pixel? {
  (from_blade_x, from_blade_y) = (x - F64(paddle.blade.x), y - F64(paddle.blade.y))
  if from_blade_x.hypot(from_blade_y) < 1.35 { return Pixel { color: steel, symbol: '@' } }

  handle = paddle.hand().minus(paddle.blade)
  across = from_blade_x * F64(handle.y) - from_blade_y * F64(handle.x)
  is_on_handle = from_blade_y > 0.0 and across.abs() < 0.36 * F64(handle.squared_length()).sqrt()
  if is_on_handle { Pixel { color: wood, symbol: '|' } } else { none }
}

// The pixel at this offset from the middle of a log, or none if that's off the log.
fn log_pixel(along: F64, across: F64) -> Pixel? {
  if along.abs() > 1.4 or not (-0.5 <= across < 0.5) { return none }
  Pixel { color: if along > 0.9 { wood } else { bark }, symbol: '=' }
}

// The logs lie side by side on the left of the counter, with gaps so that they can be counted.
fn woodpile_pixel(logs: Size, x: F64, y: F64) -> Pixel? {
  for index in 0..logs {
    if log_pixel(y - 18.5, x - 1.0 - 1.5 * F64(index)) is some(pixel) { return pixel }
  }

  none
}

// Blue stays blue in a shadow, where black would turn it gray in 256 colors.
fn shaded(color: Rgb) -> Rgb {
  color.mix(if color.blue / 2 > color.red { navy } else { black }, 0.6)
}

fn oven_pixel(oven: Oven, x: F64, y: F64, now: Int) -> Pixel {
  // Between two pizzas the blade's rim is out of sight, but its log mustn't be.
  blade = oven.paddle.blade
  if oven.has_log and log_pixel(x - F64(blade.x), y - F64(blade.y)) is some(pixel) { return pixel }

  var is_in_shadow = false
  for index, pizza in oven.pizzas {
    (offset_x, offset_y) = (x - F64(pizza.center.x), y - F64(pizza.center.y))

    // A pizza that's off the stone casts a shadow, and looks larger when it's up in the dome.
    (size, shadow) = match height_of(index, oven.hold) {
      :on_stone => (1.0, 0.0)
      :on_paddle => (1.0, 0.5)
      :in_dome => (1.1, 1.2)
    }

    if pizza_art.pixel(pizza, :top, offset_x / size, offset_y / size) is some(pixel) {
      return pixel
    }

    if (offset_x - shadow).hypot(offset_y - shadow / 2.0) < pizza_art.radius { is_in_shadow = true }
  }

  beneath = paddle_pixel(oven.paddle, x, y)
    else woodpile_pixel(oven.woodpile, x, y)
    else floor_pixel(oven.stone, oven.fire.strength(), x, y, now)
  if is_in_shadow { Pixel { ..beneath, color: shaded(beneath.color) } } else { beneath }
}

// The cells that the picture takes when a tile is `scale` pixels wide.
pub fn size(scale: Int) -> (Int, Int) { (floor.columns * scale, floor.rows * scale / 2) }

// Draws the oven to fill an area of that size.
pub fn draw(edit frame: Frame, area: Area, look: Look, oven: Oven, now: Int) {
  scale = F64(area.width / floor.columns)
  picture.paint(
    edit frame,
    area,
    look,
    (x, y) => oven_pixel(oven, x / scale - 0.5, y / scale - 0.5, now),
  )
}

// The column and row at which a label two cells wide is centered on a tile.
pub fn cell_of(area: Area, tile: Point) -> (Int, Int) {
  scale = area.width / floor.columns
  (area.column + tile.x * scale + scale / 2 - 1, area.row + (tile.y * scale + scale / 2) / 2)
}
