// What a pizza looks like from above or below.
import math { tau }
import ./order { Shade, Side }
import ./picture { Pixel, Rgb }
import ./pizza { Pizza, Recipe, slice_count }

// Lengths are in tiles. The radius is a little over the real one, so that small pizzas look round.
pub const radius = 2.86
const crust_radius = 2.4
const sauce_radius = 2.1

const browns = [
  (0.0, Rgb(250, 246, 228)),
  (25.0, Rgb(250, 236, 156)),
  (40.0, Rgb(246, 208, 104)),
  (55.0, Rgb(226, 158, 40)),
  (70.0, Rgb(168, 96, 30)),
  (85.0, Rgb(88, 48, 22)),
  (99.0, Rgb(16, 14, 14)),
]

const sauce = Rgb(222, 70, 40)

pub table topping_color(recipe: Recipe) -> Rgb {
  :margherita => Rgb(70, 170, 60)
  :pepperoni  => Rgb(226, 48, 48)
  :funghi     => Rgb(150, 128, 150)
}

pub fn shade_color(shade: Shade) -> Rgb { picture.gradient(browns, F64(shade)) }

// The point at this distance from the center, on the line that halves the slice at a bearing.
pub fn along_slice(bearing: Int, distance: F64) -> (F64, F64) {
  angle = (F64(bearing) + 0.5) * tau / F64(slice_count)
  (distance * angle.sin(), -distance * angle.cos())
}

// The pixel at this offset from the pizza's center, or none if that's off the pizza.
pub fn pixel(pizza: Pizza, side: Side, x: F64, y: F64) -> Pixel? {
  distance = x.hypot(y)
  if distance > radius { return none }

  eighths = (x.atan2(-y) / tau * F64(slice_count)).floor().to_int_clamped(-slice_count, slice_count)
  bearing = eighths.floor_mod(slice_count)
  slice = pizza.slice_at(bearing)
  shade = side.shade(pizza.slices[slice])
  baked = Pixel { color: shade_color(shade), symbol: Char(u8('0' + shade / 10)) }
  if side is :bottom or distance > crust_radius { return baked }

  // Toppings fade as they burn, and lie at different distances so that a turn can be seen.
  freshness = 1.0 - (F64(shade) / 100.0).powi(4)
  (spot_x, spot_y) = along_slice(bearing, [1.5, 1.0, 1.6][slice % 3])
  if (x - spot_x).hypot(y - spot_y) < 0.33 {
    return Pixel { ..baked, color: baked.color.mix(topping_color(pizza.recipe), freshness) }
  }

  if distance < sauce_radius { return baked }
  Pixel { ..baked, color: baked.color.mix(sauce, 0.55 * freshness) }
}

test "a darker shade is always drawn darker" {
  brightness = List.filled_by(100, shade => {
    color = shade_color(shade)
    Int(color.red) + color.green + color.blue
  })

  expect every shade in 1..100 { brightness[shade] < brightness[shade - 1] }
}
