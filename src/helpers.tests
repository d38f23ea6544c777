import colors { ColorSupport }
import extra/tui { Color, Frame }
import ./app { App }
import ./crowd { Guest }
import ./floor { Point }
import ./night { Night }
import ./order { Order }
import ./pizza { Recipe }

const names = ["Ada", "Bea", "Carlo", "Dev", "Elsa", "Femi", "Gino"]

// Each guest orders a tick after the one before, and waits for a minute.
pub fn guests_for(recipes: [Recipe]) -> List<Guest> {
  List.filled_by(recipes.size, index => {
    order = Order { customer: names[index], recipe: recipes[index], top: :golden, bottom: :golden }

    Guest { order, patience: 600, gap: 1 }
  })
}

// A night in which as many of those guests have ordered as there are tickets for.
pub fn night_of(recipes: [Recipe]) -> Night {
  var night = Night.new(guests_for(recipes))
  for _ in 1..recipes.size { night.tick() }
  night
}

// A night for these guests, as the clock starts.
pub fn cooking_for(guests: [Guest]) -> App {
  var app = App(0)
  app.open_for(guests)
  app.resume()
  app
}

// Places for six pizzas, in an order in which they can be put there.
pub const two_rows = [
  Point(8, 4),
  Point(14, 4),
  Point(20, 4),
  Point(8, 11),
  Point(20, 11),
  Point(14, 12),
]

// Takes a pizza that's just been made to a spot on the stone, and leaves the blade under it.
pub fn set_down_at(edit night: Night, spot: Point) {
  for _ in 0..6 { night.work(:slide(:inward)) }
  across = spot.x - night.oven.paddle.blade.x
  for _ in 0..across.abs() {
    night.work(:slide(if across < 0 { :left } else { :right }))
  }

  depth = night.oven.paddle.blade.y - spot.y
  for _ in 0..depth { night.work(:slide(:inward)) }
  night.work(:pick_up_or_set_down)
}

// The numbers from 16 to 231 are a cube of these levels, and those above it are grays.
const cube_levels = [0, 95, 135, 175, 215, 255]

fn is_blue(color: Color) -> Bool {
  (red, green, blue) = match color {
    :rgb(r, g, b) => (Int(r), Int(g), Int(b))
    :numbered(number) if 16 <= number <= 231 => {
      place = Int(number) - 16
      (cube_levels[place / 36], cube_levels[place / 6 % 6], cube_levels[place % 6])
    }
    else => return false
  }

  blue > 2 * red and blue >= green + 30
}

// Sends a frame to a terminal that has these colors, and returns the cells with a blue half.
pub fn blue_cells(frame: Frame, palette: ColorSupport) -> Set<Point> {
  var display = tui.Display.new(tui.Modes { palette })
  var terminal = tui.Pane.new(frame.columns, frame.rows, 0), cells = Set<Point>()
  _ = terminal.push(display.draw(frame))
  for row, runs in terminal.frame(0).runs() {
    var column = 0
    for run in runs {
      for char in run.text.chars {
        if is_blue(run.style.background) or (char == '▀' and is_blue(run.style.color)) {
          cells.add(Point(column, row))
        }

        column += 1
      }
    }
  }

  cells
}
