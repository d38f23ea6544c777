// Tab's round, the pizzas that it passes over, and freeing a trapped blade.
import ../floor { Point }
import ../helpers { guests_for, two_rows }
import ./game { Game, game_for, long_night, payday_friday, rainy_friday, three_tickets }

// Presses Tab this many times, and returns where the blade was after each.
fn Game.make_rounds(edit self, presses: Int) -> List<Point> {
  var stops = List<Point>()
  for _ in 0..presses {
    @press("\t")
    stops.push(@blade())
  }

  stops
}

// Pia's pizza is at the back, behind two spares and Rosa's, which is over the blade.
fn with_pia_walled_in() -> Game {
  var game = payday_friday()
  game.skip(10)
  game.press("2WWWW 1WwwDdd 1WwwAaa 1Www ")
  game
}

// Takes the back pizza by its edge, where Tab leaves the blade, and sets it down where it traps it.
fn with_a_trapped_blade() -> Game {
  var game = rainy_friday()
  game.press(each("1WWA 1WWW 1WWAa \t\t d ", "1WWdA 1WWW 1WWDAw \t\t wdsd "))
  expect game.app.night.oven.pizzas.size == 3 and game.app.night.oven.hold is none
  game
}

test "Tab is refused in an empty oven, and with a pizza on the paddle" {
  var game = rainy_friday()
  game.press("\t")
  expect game.message() == "No other pizza to go to." and game.blade() == Point(14, 18)

  game.press(each("\r", "\rWWc", "\rWWA 1"))
  holding = game.app.night
  game.press("\t")
  expect game.message() == "Set that pizza down first." and game.app.night == holding
  expect holding.oven.hold is not none
}

test "Tab is refused with a log on the paddle, and works once that's back on the pile" {
  var game = rainy_friday()
  game.press("\rdWW f\t")
  expect game.message() == "There's a log on the paddle." and game.gauge().ends_with("pile 5")

  game.press("b\t")
  expect game.blade() == Point(15, 10) and game.gauge().ends_with("pile 6")
}

test "Tab does nothing on the menu, the help, a card or the takings" {
  (seconds, keys, heading) = each(
    (0, "p", "HOW TO COOK"),
    (0, "\r", "Bea's Funghi"),
    (60, "", "CLOSING TIME"),
    (60, "n", "kind of night"),
  )

  // Ada's pizza is left in the oven, so that there's one to go to.
  var game = three_tickets()
  game.press("1WWW 2")
  game.bake_briefly()
  if keys != "\r" { game.press("b") }
  game.skip(seconds)
  game.press(keys)
  (screen, night) = (game.screen(), game.app.night)
  game.press("\t")
  expect screen.contains(heading) and game.screen() == screen and game.app.night == night
}

test "Tab slides the blade under the only pizza, and then has no other to go to" {
  var game = rainy_friday()
  game.press("\rdWW SS")
  expect game.screen().contains("Press Tab, or slide the")

  game.press("\t")
  expect game.blade() == Point(15, 10) and game.app.night.oven.hold is none
  expect game.screen().contains("On the stone") and game.screen().contains("0.0 0.0")

  game.press(each("", "ss"))
  under = game.app.night
  game.press("\t")
  expect game.message() == "No other pizza to go to." and game.app.night == under
}

test "Tab goes on from the pizza over the blade, or else starts with a ticket's and not a spare" {
  (spare, first) = (Point(10, 10), Point(20, 10))
  var game = rainy_friday()
  game.press("\rWWA 1WWD ")
  expect game.app.night.oven.pizzas.map(pizza => pizza.center) == [spare, first]
  expect game.make_rounds(2) == [spare, first]

  game.press("SS")
  expect game.make_rounds(1) == [first]
}

test "Tab goes by ticket number, and leaves the pizzas as they lay" {
  var game = payday_friday()
  game.skip(10)
  expect game.slip(2).starts_with("#2 Pia ")

  game.press("2WWA {each("", "x")}1WWD SS")
  pizzas = game.app.night.oven.pizzas
  expect game.make_rounds(3) == [pizzas[1].center, pizzas[0].center, pizzas[1].center]
  expect game.app.night.oven.pizzas == pizzas
}

test "Tab visits the spares after the tickets, oldest first" {
  var game = three_tickets()
  game.press("2WWDDw 2WWAAw 2WWdddWww 1WWaaaWww ")
  [old_spare, new_spare, second, first] =
    game.app.night.oven.pizzas.map(pizza => pizza.center) else panic("four were made")

  expect game.make_rounds(5) == [second, old_spare, new_spare, first, second]
}

test "a walkout's pizza goes with the spares, and a new guest's by their number" {
  var guests = guests_for([:funghi, :margherita, :pepperoni])
  (guests[0].patience, guests[1].gap) = (10, 50)
  var game = game_for(guests)
  game.skip_to(1)
  (adas, beas, carlos) = (Point(8, 10), Point(20, 10), Point(14, 10))
  game.press("1WWAaa 2WWDdd SS")
  game.skip(1)
  expect game.slip(1).contains("Ada walked out") and game.make_rounds(2) == [beas, adas]

  game.skip(5)
  game.press("1WW SS")
  expect game.slip(1).starts_with("#1 Carlo") and game.make_rounds(3) == [carlos, beas, adas]
}

test "a pizza that's turned and fetched by way of Tab earns three stars, and Tab leaves its card" {
  var game = rainy_friday()
  game.press("\rdWW SS")
  game.skip(21)
  game.press("\tXSS")
  game.skip(21)
  game.press("\t SS\r")
  card = game.screen()
  expect card.contains("Rosa's Margherita") and card.contains("★★★  Perfetto!  $20")

  game.press("\t")
  expect game.screen() == card
}

test "in a full oven, Tab goes round the front row and passes over the pizzas behind it" {
  var game = long_night()
  game.fill_oven()
  expect game.make_rounds(4) == two_rows[3..] + [two_rows[3]]
}

test "Tab names a ticket's pizza that it passes over, on just the press that does" {
  var game = with_pia_walled_in()
  [_, right, left, first] =
    game.app.night.oven.pizzas.map(pizza => pizza.center) else panic("four were made")

  for (stop, message) in [
    (right, "Walled in: #2."),
    (left, "This one is a spare. Bring it out and bin it, or keep it for a later ticket."),
    (first, "Turn the pale side to the fire now and then."),
  ] {
    game.press("\t")
    expect game.blade() == stop and game.message() == message
  }
}

test "Tab counts the spares that it passes over, for three seconds or until the next move" {
  var game = rainy_friday()
  game.press("1WWWWwwAaa 1WWDddWww 1WWWww 1WwwwAaa 1WwwwDdd 1Www \t")
  expect game.blade() == game.app.night.oven.pizzas[3].center
  game.wait(2900ms)
  expect game.message() == "Walled in: 3 spares."

  if each(false, true) { game.wait(100ms) } else { game.press("s") }
  expect game.message().starts_with("This one is a spare")
}

test "if every other pizza is walled in, Tab stays put and names them" {
  var game = rainy_friday()
  game.press("1WDddwdddww 1WwwD ")
  before = game.app.night
  game.press("\t")
  expect game.message() == "Walled in: 1 spare." and game.app.night == before
}

test "the arrows bring a trapped blade back to the counter, and move nothing else" {
  var game = with_a_trapped_blade()
  pizzas = game.app.night.oven.pizzas
  game.press("SSSS")
  expect game.blade().y == 18 and game.app.night.oven.pizzas == pizzas
  expect game.gauge().ends_with("pile 6")
}

test "Tab takes a trapped blade to the pizza that lies in the mouth" {
  var game = with_a_trapped_blade()
  pizzas = game.app.night.oven.pizzas
  game.press("\t")
  expect game.blade() == pizzas[2].center and game.app.night.oven.pizzas == pizzas
}
