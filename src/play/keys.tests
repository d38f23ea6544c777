// What the keys do at the oven.
import ../floor { Point }
import ../helpers { guests_for, two_rows }
import ../oven { height_of }
import ../pizza { Recipe }
import ./game { game_for, three_tickets, two_rows_keys }

test "arrows and letters move the paddle, and Shift moves it further" {
  var game = three_tickets()
  game.press(each("Wwwsadd", "\x1b[1;2A\x1b[A\x1b[A\x1b[B\x1b[D\x1b[C\x1b[C"))
  expect game.app.night.oven.paddle.blade == Point(15, 13)
}

test "keys make, turn, lift and bin a pizza" {
  var game = three_tickets()
  game.press("2WW Xxxz")
  expect game.app.night.oven.pizzas.map(pizza => (pizza.recipe, pizza.facing)) == [(:funghi, 5)]

  game.press("c")
  expect height_of(0, game.app.night.oven.hold) is :in_dome

  game.press("SSb")
  expect game.app.night.oven.pizzas.is_empty()
}

test "a lifted pizza is held high until it's more than half way in" {
  (keys, label) = each(
    ("", "Held high"),
    ("www", "Held high"),
    ("W", "Up in the dome"),
    ("WW", "Up in the dome"),
    ("WWSs", "Held high"),
    ("c", "On the paddle"),
  )

  var game = three_tickets()
  game.press("\rc{keys}")
  expect game.screen().contains(label)
}

test "Enter makes the oldest new ticket, and serves the one that the pizza is for" {
  var game = three_tickets()
  game.press("\rWWW \r")
  game.bake_briefly()
  game.press("\r")
  expect game.app.night.visits.map(visit => visit.status is :served(_)) == [false, true, false]
}

test "keys 1 to 6 fill the oven, and the clock keeps its pace however full it is" {
  recipes = [Recipe.margherita, :pepperoni, :funghi, :funghi, :margherita, :pepperoni]
  var game = game_for(guests_for(recipes))
  game.skip(1)

  for index, keys in two_rows_keys {
    game.press("{index + 1}{keys}")
    start = game.app.night.now
    game.wait(1s)
    expect game.app.night.now == start + 10
  }

  expect game.app.night.oven.pizzas.map(pizza => pizza.recipe) == recipes
  expect game.app.night.oven.pizzas.map(pizza => pizza.center) == two_rows
}

test "no key moves the clock" {
  var game = three_tickets()
  start = game.app.night.now
  game.press("1WW{each("", " ", "c")}wasdWASDzxZXcb123456\r")
  expect game.app.night.now == start
}

test "whatever is pressed, there's a screen to show and a key to press" (choices: List<u8>) {
  var game = three_tickets()
  game.press("\rWWW \rW")
  for choice in choices.first_items(40) {
    events = game.session.active_events()
    expect not events.is_empty()
    game.session.send_event(events[choice % events.size])
    game.session.advance(100ms)
    expect not game.screen().is_blank()
  }
}
