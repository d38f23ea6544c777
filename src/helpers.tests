import colors { ColorSupport }
import random
import extra/tui { Color, Frame }
import ./app { App }
import ./crowd { Guest }
import ./floor { Point }
import ./night { Night }
import ./order { Order }
import ./oven { Oven }
import ./pizza { Recipe }
import ./reach { Direction }
import ./refusal { Refusal }

const names = ["Ada", "Bea", "Carlo", "Dev", "Elsa", "Femi", "Gino"]

// Each guest orders a tick after the one before, and waits for a minute.
pub fn guests_for(recipes: [Recipe]) -> List<Guest> {
  List.filled_by(recipes.size, index => {
    order = Order { customer: names[index], recipe: recipes[index], top: :golden, bottom: :golden }

    Guest { order, patience: 600, gap: 1 }
  })
}

// A night in which as many of those guests have ordered as there are tickets for.
pub fn night_of(recipes: [Recipe]) -> Night {
  var night = Night.new(guests_for(recipes))
  for _ in 1..recipes.size { night.tick() }
  night
}

// A night for these guests, as the clock starts.
pub fn cooking_for(guests: [Guest]) -> App {
  var app = App(0)
  app.open_for(guests)
  app.resume()
  app
}

// Places for six pizzas, in an order in which they can be put there.
pub const two_rows = [
  Point(8, 4),
  Point(14, 4),
  Point(20, 4),
  Point(8, 11),
  Point(20, 11),
  Point(14, 12),
]

// Whatever a test can work the paddle through, so that each route is written once.
pub trait Cook {
  blade(self) -> Point
  slide_once(edit self, direction: Direction)
  load_log(edit self) fails Refusal
  set_down(edit self) fails Refusal
}

Oven is Cook {
  fn blade(self) -> Point { @paddle.blade }
  fn slide_once(edit self, direction: Direction) { _ = reach.slide(edit self, direction) }
  fn load_log(edit self) { @fetch_log() }
  fn set_down(edit self) { @pick_up_or_set_down() }
}

Night is Cook {
  fn blade(self) -> Point { @oven.paddle.blade }

  fn slide_once(edit self, direction: Direction) {
    @work(:slide(direction)) catch _ { panic("a slide is never refused") }
  }

  fn load_log(edit self) { @work(:fetch_log) }
  fn set_down(edit self) { @work(:pick_up_or_set_down) }
}

App is Cook {
  fn blade(self) -> Point { @night.oven.paddle.blade }
  fn slide_once(edit self, direction: Direction) { @work(:slide(direction)) }
  fn load_log(edit self) { @work(:fetch_log) }
  fn set_down(edit self) { @work(:pick_up_or_set_down) }
}

pub fn Cook.slide_by(edit self, direction: Direction, tiles: Int) {
  for _ in 0..tiles { @slide_once(direction) }
}

pub fn Cook.slide_to_column(edit self, column: Int) {
  across = column - @blade().x
  @slide_by(if across < 0 { :left } else { :right }, across.abs())
}

// Goes left or right at random, by fewer tiles than this.
pub fn Cook.swerve(edit self, edit rng: random.Rng, limit: Int) {
  side: Direction = if rng.below(2) == 0 { :left } else { :right }
  @slide_by(side, rng.below(limit))
}

// Takes a pizza that's just been made to a spot on the stone, and leaves the blade under it.
pub fn Cook.set_down_at(edit self, spot: Point) {
  @slide_by(:inward, 6)
  @slide_to_column(spot.x)
  @slide_by(:inward, @blade().y - spot.y)
  @set_down()
}

// Fetches a log, and takes it straight to the fire.
pub fn Cook.carry_log(edit self) {
  @load_log()
  @slide_by(:inward, 8)
  @slide_by(:left, 9)
}

pub fn Cook.come_out(edit self) {
  @slide_by(:outward, 15)
  @slide_to_column(14)
  @slide_by(:outward, 15)
}

// Jumbled pizzas lie at any depth. In rows, the front ones wall in those at the back, and a ticket
// that's made twice leaves a spare.
pub table Packing | tries: Int {
  jumbled         | 6
  in_rows         | 8
}

// Pushes pizzas in at random for six tickets, and bins any that won't go. The blade is left
// wherever it ends up.
pub fn crammed(packing: Packing, seed: Int) -> App {
  var app = cooking_for(guests_for([Recipe.funghi; 6])), rng = random.new(seed)
  for _ in 0..5 { app.tick() }
  for tried in 0..packing.tries {
    if app.night.oven.pizzas.size == 6 { break }
    match packing {
      :jumbled => {
        app.use_ticket(1 + tried)
        for _ in 0..2 {
          app.slide_by(:inward, 4 + rng.below(6))
          app.swerve(edit rng, 8)
        }
      }
      :in_rows => {
        app.use_ticket(1 + rng.below(6))
        app.slide_by(:inward, 6)
        app.swerve(edit rng, 9)
        if tried < 3 { app.slide_by(:inward, 9) }
      }
    }

    app.work(:pick_up_or_set_down)
    if app.night.oven.hold is not none {
      app.come_out()
      app.work(:bin)
    }
  }

  app
}

// The numbers from 16 to 231 are a cube of these levels, and those above it are grays.
const cube_levels = [0, 95, 135, 175, 215, 255]

fn is_blue(color: Color) -> Bool {
  (red, green, blue) = match color {
    :rgb(r, g, b) => (Int(r), Int(g), Int(b))
    :numbered(number) if 16 <= number <= 231 => {
      place = Int(number) - 16
      (cube_levels[place / 36], cube_levels[place / 6 % 6], cube_levels[place % 6])
    }
    else => return false
  }

  blue > 2 * red and blue >= green + 30
}

// Sends a frame to a terminal that has these colors, and returns the cells with a blue half.
pub fn blue_cells(frame: Frame, palette: ColorSupport) -> Set<Point> {
  var display = tui.Display.new(tui.Modes { palette })
  var terminal = tui.Pane.new(frame.columns, frame.rows, 0), cells = Set<Point>()
  _ = terminal.push(display.draw(frame))
  for row, runs in terminal.frame(0).runs() {
    var column = 0
    for run in runs {
      for char in run.text.chars {
        if is_blue(run.style.background) or (char == '▀' and is_blue(run.style.color)) {
          cells.add(Point(column, row))
        }

        column += 1
      }
    }
  }

  cells
}
