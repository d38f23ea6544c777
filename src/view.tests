import colors { ColorSupport }
import ./floor { Point }
import ./helpers { blue_cells, guests_for, two_rows }
import ./labels
import ./oven { height_of }
import ./pizza { Recipe }
import ./play/game {
  Game, at_a_full_fire, game_for, long_night, payday_friday, rainy_friday, rosas_card,
  three_tickets, two_rows_keys,
}

test "arrows and letters move the paddle, and Shift moves it further" {
  var game = three_tickets()
  game.press(each("Wwwsadd", "\x1b[1;2A\x1b[A\x1b[A\x1b[B\x1b[D\x1b[C\x1b[C"))
  expect game.app.night.oven.paddle.blade == Point(15, 13)
}

test "keys make, turn, lift and bin a pizza" {
  var game = three_tickets()
  game.press("2WW Xxxz")
  expect game.app.night.oven.pizzas.map(pizza => (pizza.recipe, pizza.facing)) == [(:funghi, 5)]

  game.press("c")
  expect height_of(0, game.app.night.oven.hold) is :in_dome

  game.press("SSb")
  expect game.app.night.oven.pizzas.is_empty()
}

test "a lifted pizza is held high until it's more than half way in" {
  (keys, label) = each(
    ("", "Held high"),
    ("www", "Held high"),
    ("W", "Up in the dome"),
    ("WW", "Up in the dome"),
    ("WWSs", "Held high"),
    ("c", "On the paddle"),
  )

  var game = three_tickets()
  game.press("\rc{keys}")
  expect game.screen().contains(label)
}

test "Enter makes the oldest new ticket, and serves the one that the pizza is for" {
  var game = three_tickets()
  game.press("\rWWW \r")
  game.bake_briefly()
  game.press("\r")
  expect game.app.night.visits.map(visit => visit.status is :served(_)) == [false, true, false]
}

test "a refusal is explained for three seconds" {
  (keys, notice) = each(
    ("2", "#2 ordered a Funghi."),
    ("5", "Nobody is waiting on #5."),
    ("WW\r", "Bring it out through the mouth first."),
    ("b\r\r", "That's raw dough. Bake it on the stone first."),
    (" ", "Push it all the way onto the stone first."),
  )

  var game = three_tickets()
  game.press("1")
  game.bake_briefly()
  game.press(keys)
  game.wait(2900ms)
  expect game.screen().contains(notice)

  game.wait(100ms)
  expect not game.screen().contains(notice)
}

test "dough that has only been held up in the dome is still refused" {
  var game = three_tickets()
  game.press("1WWc")
  game.wait(1s)
  game.press("SS1")
  expect game.screen().contains("That's raw dough.")
}

test "the clock stops while the terminal is too small" {
  var game = three_tickets()
  start = game.app.night.now
  game.session.resize(each((79, 24), (80, 23)))
  expect game.screen().contains("Make the terminal at least 80 by 24")

  game.wait(1s)
  game.session.resize(each((80, 24), (107, 34), (200, 60)))
  expect game.screen().contains("p help")

  game.wait(1s)
  expect game.app.night.now == start + 10
}

test "keys 1 to 6 fill the oven, and the clock keeps its pace however full it is" {
  recipes = [Recipe.margherita, :pepperoni, :funghi, :funghi, :margherita, :pepperoni]
  var game = game_for(guests_for(recipes))
  game.skip(1)

  for index, keys in two_rows_keys {
    game.press("{index + 1}{keys}")
    start = game.app.night.now
    game.wait(1s)
    expect game.app.night.now == start + 10
  }

  expect game.app.night.oven.pizzas.map(pizza => pizza.recipe) == recipes
  expect game.app.night.oven.pizzas.map(pizza => pizza.center) == two_rows
}

test "p and Esc stop the clock and the paddle, and start them again" {
  key = each("p", "\x1b")
  var game = three_tickets()
  start = game.app.night
  game.press(key)
  game.press("w1")
  game.wait(1s)
  expect game.screen().contains("HOW TO COOK") and game.app.night == start

  game.press(key)
  game.wait(1s)
  expect game.app.night.now == start.now + 10
}

test "the menu opens the chosen night, by way of the help page" {
  var game = Game(App(0))
  game.press("wsssw")
  expect game.screen().contains("> A usual Friday")

  game.press("\r")
  expect game.screen().contains("HOW TO COOK")

  game.press("\r")
  expect game.screen().contains("13 to come")
}

test "during play, one q stops the clock and a second quits" {
  var game = three_tickets()
  game.press("q")
  game.wait(1s)
  expect game.app.night == three_tickets().app.night and not game.session.has_quit()

  game.press("q")
  expect game.session.has_quit()
}

test "no key moves the clock" {
  var game = three_tickets()
  start = game.app.night.now
  game.press("1WW{each("", " ", "c")}wasdWASDzxZXcb123456\r")
  expect game.app.night.now == start
}

test "the last pizza is shown before the takings, and the next night has new guests" {
  var game = Game(App(Int.max_value()))
  game.press("\r\r")
  for _ in 0..8 {
    game.wait(100ms)
    game.press("\r")
    game.bake_briefly()
    game.press("\r")
    expect game.screen().contains("Sent back")
    game.press(" ")
  }

  expect game.screen().contains("$0 in the till, and 0 of 24 stars")

  guests = game.app.night.visits.map(visit => visit.guest)
  game.press("n\r")
  expect game.app.night.now == 0 and game.app.night.visits.map(visit => visit.guest) != guests
}

test "the night closes when its last guest walks out" {
  var game = three_tickets()
  for _ in 0..600 { game.app.tick() }
  expect game.screen().contains("CLOSING TIME") and game.screen().count("walked out") == 3
}

test "whatever is pressed, there's a screen to show and a key to press" (choices: List<u8>) {
  var game = three_tickets()
  game.press("\rWWW \rW")
  for choice in choices.first_items(40) {
    events = game.session.active_events()
    expect not events.is_empty()
    game.session.send_event(events[choice % events.size])
    game.session.advance(100ms)
    expect not game.screen().is_blank()
  }
}

test "the help teaches the fire and its keys, and fits the smallest terminal" {
  var game = long_night()
  game.press("p")
  help = game.screen()
  for ending in [
    "It holds three, and each lasts 1:30.",
    "No log fits under a pizza.",
    "the time until it drops, and the woodpile.",
    "★☆☆ within 2.4",
    "Fetch a log. Space feeds it to the fire, from two tiles.",
    "or put a log back.",
    "Stop the clock, and show this page.",
    "Press Enter to cook, or q to quit.",
  ] {
    expect help.lines().any(line => line.ends_with(ending))
  }
}

test "a Tab that works clears the last refusal" {
  var game = rainy_friday()
  game.press("\rdWW SSx")
  expect game.message() == "Slide the blade under a pizza first."

  game.press("\t")
  expect game.message() == "Turn the pale side to the fire now and then."
}

test "the help names every key, and has a blank line above its last" {
  var game = rainy_friday()
  game.press("p\t")
  lines = game.screen().lines().map(line => "{line}")
  expect lines[12..22].map(line => "{line[..19].trim()}")
    == ["arrows, wasd", "Tab", "Space", "z x", "c", "Enter", "1 to 6", "f", "b", "p, Esc, q"]
  expect lines[13].ends_with("Slide the blade under the next pizza that it can reach.")
  expect lines[11].is_blank() and lines[22].is_blank()
  expect lines[23].trim() == "The clock has stopped. Press Enter to cook, or q to quit."
}

// The oven's tiles that have some blue on them. Each is two cells wide, below the top line.
fn Game.blue_tiles(edit self, palette: ColorSupport) -> Set<Point> {
  cells = blue_cells(@frame(:colors), palette)
  Set.of(cells.filter(cell => cell.x < 54).map(cell => Point(cell.x / 2, cell.y - 1)))
}

test "in 256 colors as in true color, the stone is blue just where a pizza lay" {
  var game = rainy_friday()
  game.press("\rdWW ")
  game.skip(25)
  pizza = game.app.night.oven.pizzas[0]
  game.press(" SSb")
  blue = game.blue_tiles(each(:ansi256, :true_color))
  expect blue.count(tile => pizza.covers(tile)) == 21

  // The patch is round, so it also takes in a corner of the four tiles that square it off.
  expect blue.all(tile => tile.squared_distance(pizza.center) <= 8)
  expect game.screen().lines()[9..14].map(line => line[26..36]) == [
    "  ......  ",
    "..........",
    "..........",
    "..........",
    "  ......  ",
  ]
}

test "the patch that README.md's first pizza leaves is blue after 15 seconds, and not after 60" {
  palette: ColorSupport = each(:ansi256, :true_color)
  var game = rosas_card()
  game.press(" ")
  game.skip(15)
  expect game.degrees_at(Point(15, 10)) == 324 and game.blue_tiles(palette).has(Point(15, 10))

  game.skip(45)
  expect game.degrees_at(Point(15, 10)) == 367 and game.blue_tiles(palette).is_empty()
}

// Rosa's pizza is left right beside the flames.
fn by_the_flames(seconds: Int) -> Game {
  var game = rainy_friday()
  game.press("\rWWAA ")
  game.skip(seconds)
  game
}

const too_dark = "Too dark to earn a star. Bring it out and bin it."

test "a ticket says BURNT once its pizza is too dark, and keeps that pizza until it's binned" {
  var game = by_the_flames(10)
  expect game.slip(1) == "#1 Rosa  Margherita  2:50\n   top 5.5 bottom 5.5"

  game.skip(5)
  expect game.app.night.oven.pizzas[0].slices.map(slice => slice.top / 1000).max() == 87
  expect game.slip(1) == "#1 Rosa  Margherita  2:45\n top 5.5 bottom 5.5 BURNT"
  expect game.message() == too_dark

  game.press("\r")
  expect game.message() == "Every ticket has its pizza already."

  game.press(" SSSSDDSS")
  expect game.blade().y == 18 and game.slip(1).ends_with("BURNT") and game.message() == too_dark

  game.press("b")
  expect game.slip(1) == "#1 Rosa  Margherita  2:45\n   top 5.5 bottom 5.5 NEW"
}

test "making a BURNT ticket another pizza clears the mark, and leaves the burnt one as a spare" {
  var game = by_the_flames(15)
  expect game.slip(1).ends_with("BURNT")

  game.press("1")
  expect game.slip(1) == "#1 Rosa  Margherita  2:45\n   top 5.5 bottom 5.5"
  expect game.screen().contains("--") and game.message() == "Push it into the oven with ↑."
}

test "a refusal gives way to the hint when a new ticket makes it false, and otherwise stays" {
  (key, refusal, is_about_pia) = each(
    ("\r", "Every ticket has its pizza already.", true),
    ("2", "Nobody is waiting on #2.", true),
    ("5", "Nobody is waiting on #5.", false),
  )

  var game = payday_friday()
  game.press("\rdWW ")
  game.skip(7)
  game.press(key)
  while game.app.night.now <= 100 {
    is_shown = if is_about_pia {
      not game.slip(2).contains("Pia")
    } else {
      game.app.night.now < 100
    }

    expect game.message()
      == if is_shown { refusal } else { "Turn the pale side to the fire now and then." }
    game.wait(100ms)
  }

  expect game.slip(2).starts_with("#2 Pia ")
}

test "the fire is no longer said to be full once a log has burned out" {
  var game = at_a_full_fire()
  game.skip_to(590)
  game.press(" ")
  game.skip_to(599)
  expect game.message() == "The fire is full."

  game.skip_to(600)
  expect game.message() == "Press Space to put the log on the fire."
}

test "the menu's oven has three pizzas, the paddle under the front one, and a full woodpile" {
  var game = Game(App(3))
  expect game.screen().lines()[1..22].map(line => line.first_bytes(54).trim_end()).join("\n") == """
    ######################################################
    ############                              ############
    ########                 55554444             ########
    ######^^                6665544333              ######
    ####^^^^               666666333333               ####
    ####^^^^                6665544333                ####
    ##^^^^^^                 55554444                   ##
    ##^^^^^^                               22222222     ##
    ##^^^^^^                              3332222222.   ##
    ##^^^^^^         66664444            333333222222   ##
    ##^^^^^^        7776644333            3332222222.   ##
    ##^^^^^^       777777333333            22222222     ##
    ####^^^^        6665544333                        ####
    ####^^^^         55554444                         ####
    ######^^            ||                          ######
    ################    ||                    ############
                        ||
                        ||
      == == == == == == ||
      == == == == == == ||
                        ||
    """
}

test "? shows the help, and one q quits while the terminal is too small" {
  var game = rainy_friday()
  game.press("?")
  expect game.screen().contains("HOW TO COOK")

  game.press("p")
  expect game.app.screen is :cooking

  game.session.resize((79, 24))
  expect game.screen().contains("press q to quit") and not game.session.has_quit()

  game.press("q")
  expect game.session.has_quit()
}

test "b is refused with nothing on the paddle, and a number with six pizzas in the oven" {
  var game = rainy_friday()
  game.press("b")
  expect game.message() == "There's no pizza on the paddle."

  game.fill_oven()
  game.press("1")
  expect game.message() == "The oven holds six pizzas. Serve or bin one first."
}

test "far from the fire, the hint says that the bottom's done, and then that it's too dark" {
  var game = rainy_friday()
  game.press("\rWWDD ")
  game.skip(50)
  expect game.message() == "The bottom's done. Lift it to finish the top."

  game.skip(20)
  expect game.message() == "The bottom's too dark. Keep it off the stone."
}

test "after a spell in the dome, the hint says that the top's done" {
  var game = rainy_friday()
  game.press("\rWWDDdc")
  game.skip(10)
  game.press("X")
  game.skip(10)
  game.press(" ")
  expect game.message() == "The top's done. Find hot stone far from the fire."
}

test "the gauge turns to the warning color over embers, and a guest's time at 0:30" {
  var game = payday_friday()
  for (tick, text, style) in [
    (0, "pile 6", labels.plain),
    (899, "pile 6", labels.plain),
    (900, "pile 6", labels.warning),
    (999, "0:31", labels.plain),
    (1000, "0:30", labels.warning),
  ] {
    game.skip_to(tick)
    expect game.styles_of(text) == [style]
  }

  expect game.slip(1).starts_with("#1 Rosa  Margherita  0:30")
}

test "the pizza over the blade has its number highlighted, there and on the rail" {
  (highlighted, usual) = ([labels.active_badge; 2], [labels.badge; 2])
  var game = payday_friday()
  game.skip(10)
  game.press("1WWA 2WWD ")
  expect game.styles_of("#1") == usual and game.styles_of("#2") == highlighted

  game.press("\t")
  expect game.styles_of("#1") == highlighted and game.styles_of("#2") == usual
}

test "the oven is drawn as large as the terminal has room for" {
  (size, width) = each(
    ((106, 34), 54),
    ((107, 33), 54),
    ((107, 34), 81),
    ((133, 45), 81),
    ((134, 44), 81),
    ((134, 45), 108),
  )

  var game = rainy_friday()
  game.session.resize(size)
  back_wall = game.screen().words().first_where(word => word.starts_with("##"))?.size
  expect back_wall == some(width)
}
