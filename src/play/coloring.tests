// What the colors tell the player: cold stone, warnings, and which pizza is over the blade.
import colors { ColorSupport }
import ../floor { Point }
import ../helpers { blue_cells }
import ../labels
import ./game { Game, payday_friday, rainy_friday, rosas_card }

// The oven's tiles that have some blue on them. Each is two cells wide, below the top line.
fn Game.blue_tiles(edit self, palette: ColorSupport) -> Set<Point> {
  cells = blue_cells(@frame(:colors), palette)
  Set.of(cells.filter(cell => cell.x < 54).map(cell => Point(cell.x / 2, cell.y - 1)))
}

test "in 256 colors as in true color, the stone is blue just where a pizza lay" {
  var game = rainy_friday()
  game.press("\rdWW ")
  game.skip(25)
  pizza = game.app.night.oven.pizzas[0]
  game.press(" SSb")
  blue = game.blue_tiles(each(:ansi256, :true_color))
  expect blue.count(tile => pizza.covers(tile)) == 21

  // The patch is round, so it also takes in a corner of the four tiles that square it off.
  expect blue.all(tile => tile.squared_distance(pizza.center) <= 8)
  expect game.screen().lines()[9..14].map(line => line[26..36]) == [
    "  ......  ",
    "..........",
    "..........",
    "..........",
    "  ......  ",
  ]
}

test "the patch that README.md's first pizza leaves is blue after 15 seconds, and not after 60" {
  palette: ColorSupport = each(:ansi256, :true_color)
  var game = rosas_card()
  game.press(" ")
  game.skip(15)
  expect game.degrees_at(Point(15, 10)) == 324 and game.blue_tiles(palette).has(Point(15, 10))

  game.skip(45)
  expect game.degrees_at(Point(15, 10)) == 367 and game.blue_tiles(palette).is_empty()
}

test "the gauge turns to the warning color over embers, and a guest's time at 0:30" {
  var game = payday_friday()
  for (tick, text, style) in [
    (0, "pile 6", labels.plain),
    (899, "pile 6", labels.plain),
    (900, "pile 6", labels.warning),
    (999, "0:31", labels.plain),
    (1000, "0:30", labels.warning),
  ] {
    game.skip_to(tick)
    expect game.styles_of(text) == [style]
  }

  expect game.slip(1).starts_with("#1 Rosa  Margherita  0:30")
}

test "the pizza over the blade has its number highlighted, there and on the rail" {
  (highlighted, usual) = ([labels.active_badge; 2], [labels.badge; 2])
  var game = payday_friday()
  game.skip(10)
  game.press("1WWA 2WWD ")
  expect game.styles_of("#1") == usual and game.styles_of("#2") == highlighted

  game.press("\t")
  expect game.styles_of("#1") == highlighted and game.styles_of("#2") == usual
}
