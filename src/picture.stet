// Pictures made of square pixels, two to a terminal cell.
import extra/tui { Color, Frame, Style }

pub data Rgb { red: u8, green: u8, blue: u8 }

pub fn Rgb.new(red: u8, green: u8, blue: u8) -> Rgb { Rgb { red, green, blue } }

pub fn Rgb.color(self) -> Color { :rgb(@red, @green, @blue) }

fn mix_channel(from: u8, to: u8, amount: F64) -> u8 {
  u8((F64(from) + (F64(to) - F64(from)) * amount).round().to_int_clamped(0, 255))
}

pub fn Rgb.mix(self, other: Rgb, amount: F64) -> Rgb {
  Rgb(
    mix_channel(@red, other.red, amount),
    mix_channel(@green, other.green, amount),
    mix_channel(@blue, other.blue, amount),
  )
}

// The color for a value, on a gradient whose stops are in rising order.
pub fn gradient(stops: [(F64, Rgb)], value: F64) -> Rgb {
  next = stops.find_where(stop => stop.0 > value) else return stops[stops.size - 1].1
  if next == 0 { return stops[0].1 }
  ((low, below), (high, above)) = (stops[next - 1], stops[next])
  below.mix(above, (value - low) / (high - low))
}

// A terminal with few colors can't show browning, so it gets a symbol in each cell instead.
pub type Look = colors | symbols

pub data Pixel { color: Rgb, symbol: Char }

// In cells.
pub data Area { column: Int, row: Int, width: Int, height: Int }

// Fills an area from a function of each pixel's middle, counted from the area's top left corner.
pub fn paint(edit frame: Frame, area: Area, look: Look, pixel_at: fn(F64, F64) -> Pixel) {
  for row in 0..area.height {
    for column in 0..area.width {
      (x, y) = (F64(column) + 0.5, F64(row) * 2.0 + 1.0)
      (symbol, style) = match look {
        :symbols => (pixel_at(x, y).symbol, Style {})
        :colors => half_blocks(pixel_at(x, y - 0.5).color, pixel_at(x, y + 0.5).color)
      }

      frame.put(area.column + column, area.row + row, "{symbol}", style)
    }
  }
}

fn half_blocks(upper: Rgb, lower: Rgb) -> (Char, Style) {
  if upper == lower { return (' ', Style { background: upper.color() }) }
  ('▀', Style { color: upper.color(), background: lower.color() })
}

test "a gradient blends between its stops, and stays at its ends" {
  stops = [(0.0, Rgb(0, 0, 200)), (10.0, Rgb(100, 0, 0))]
  expect [-5.0, 5.0, 15.0].map(value => gradient(stops, value))
    == [Rgb(0, 0, 200), Rgb(50, 0, 100), Rgb(100, 0, 0)]
}
