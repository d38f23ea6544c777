// The menu, the help and the takings, the terminal's size, and when the clock stops.
import ../app { App }
import ./game { Game, long_night, rainy_friday, three_tickets }

test "the menu's oven has three pizzas, the paddle under the front one, and a full woodpile" {
  var game = Game(App(3))
  expect game.screen().lines()[1..22].map(line => line.first_bytes(54).trim_end()).join("\n") == """
    ######################################################
    ############                              ############
    ########                 55554444             ########
    ######^^                6665544333              ######
    ####^^^^               666666333333               ####
    ####^^^^                6665544333                ####
    ##^^^^^^                 55554444                   ##
    ##^^^^^^                               22222222     ##
    ##^^^^^^                              3332222222.   ##
    ##^^^^^^         66664444            333333222222   ##
    ##^^^^^^        7776644333            3332222222.   ##
    ##^^^^^^       777777333333            22222222     ##
    ####^^^^        6665544333                        ####
    ####^^^^         55554444                         ####
    ######^^            ||                          ######
    ################    ||                    ############
                        ||
                        ||
      == == == == == == ||
      == == == == == == ||
                        ||
    """
}

test "the menu opens the chosen night, by way of the help page" {
  var game = Game(App(0))
  game.press("wsssw")
  expect game.screen().contains("> A usual Friday")

  game.press("\r")
  expect game.screen().contains("HOW TO COOK")

  game.press("\r")
  expect game.screen().contains("13 to come")
}

test "p and Esc stop the clock and the paddle, and start them again" {
  key = each("p", "\x1b")
  var game = three_tickets()
  start = game.app.night
  game.press(key)
  game.press("w1")
  game.wait(1s)
  expect game.screen().contains("HOW TO COOK") and game.app.night == start

  game.press(key)
  game.wait(1s)
  expect game.app.night.now == start.now + 10
}

test "during play, one q stops the clock and a second quits" {
  var game = three_tickets()
  game.press("q")
  game.wait(1s)
  expect game.app.night == three_tickets().app.night and not game.session.has_quit()

  game.press("q")
  expect game.session.has_quit()
}

test "? shows the help, and one q quits while the terminal is too small" {
  var game = rainy_friday()
  game.press("?")
  expect game.screen().contains("HOW TO COOK")

  game.press("p")
  expect game.app.screen is :cooking

  game.session.resize((79, 24))
  expect game.screen().contains("press q to quit") and not game.session.has_quit()

  game.press("q")
  expect game.session.has_quit()
}

test "the help names every key, and has a blank line above its last" {
  var game = rainy_friday()
  game.press("p\t")
  lines = game.screen().lines().map(line => "{line}")
  expect lines[12..22].map(line => "{line[..19].trim()}")
    == ["arrows, wasd", "Tab", "Space", "z x", "c", "Enter", "1 to 6", "f", "b", "p, Esc, q"]
  expect lines[13].ends_with("Slide the blade under the next pizza that it can reach.")
  expect lines[11].is_blank() and lines[22].is_blank()
  expect lines[23].trim() == "The clock has stopped. Press Enter to cook, or q to quit."
}

test "the help teaches the fire and its keys, and fits the smallest terminal" {
  var game = long_night()
  game.press("p")
  help = game.screen()
  for ending in [
    "It holds three, and each lasts 1:30.",
    "No log fits under a pizza.",
    "the time until it drops, and the woodpile.",
    "★☆☆ within 2.4",
    "Fetch a log. Space feeds it to the fire, from two tiles.",
    "or put a log back.",
    "Stop the clock, and show this page.",
    "Press Enter to cook, or q to quit.",
  ] {
    expect help.lines().any(line => line.ends_with(ending))
  }
}

test "the clock stops while the terminal is too small" {
  var game = three_tickets()
  start = game.app.night.now
  game.session.resize(each((79, 24), (80, 23)))
  expect game.screen().contains("Make the terminal at least 80 by 24")

  game.wait(1s)
  game.session.resize(each((80, 24), (107, 34), (200, 60)))
  expect game.screen().contains("p help")

  game.wait(1s)
  expect game.app.night.now == start + 10
}

test "the oven is drawn as large as the terminal has room for" {
  (size, width) = each(
    ((106, 34), 54),
    ((107, 33), 54),
    ((107, 34), 81),
    ((133, 45), 81),
    ((134, 44), 81),
    ((134, 45), 108),
  )

  var game = rainy_friday()
  game.session.resize(size)
  back_wall = game.screen().words().first_where(word => word.starts_with("##"))?.size
  expect back_wall == some(width)
}

test "the last pizza is shown before the takings, and the next night has new guests" {
  var game = Game(App(Int.max_value()))
  game.press("\r\r")
  for _ in 0..8 {
    game.wait(100ms)
    game.press("\r")
    game.bake_briefly()
    game.press("\r")
    expect game.screen().contains("Sent back")
    game.press(" ")
  }

  expect game.screen().contains("$0 in the till, and 0 of 24 stars")

  guests = game.app.night.visits.map(visit => visit.guest)
  game.press("n\r")
  expect game.app.night.now == 0 and game.app.night.visits.map(visit => visit.guest) != guests
}

test "the night closes when its last guest walks out" {
  var game = three_tickets()
  for _ in 0..600 { game.app.tick() }
  expect game.screen().contains("CLOSING TIME") and game.screen().count("walked out") == 3
}
