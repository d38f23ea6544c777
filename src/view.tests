// A Session runs the view with no terminal.
import ./floor { Point }
import ./helpers { night_of }
import ./oven { height_of }

type Game { app: App, session: ui.Session }

fn Game.new(take app: App) -> Game {
  var game = Game { app, session: ui.Session.new((80, 24)) }
  _ = game.screen()
  game
}

fn three_tickets() -> Game { Game(App(night_of([:margherita, :funghi, :margherita]))) }

fn Game.screen(edit self) -> Text {
  @session
    .render((edit provider) => with ui.View = edit provider { show(edit @app, :symbols) })
    .text()
}

fn Game.press(edit self, keys: Str) {
  @session.send_keys(keys)
  _ = @screen()
}

fn Game.wait(edit self, time: Duration) {
  for _ in 0..time.ms() / 100 {
    @session.advance(100ms)
    _ = @screen()
  }
}

test "arrows and letters move the paddle, and Shift moves it further" {
  var game = three_tickets()
  game.press(each("Wwwsadd", "\x1b[1;2A\x1b[A\x1b[A\x1b[B\x1b[D\x1b[C\x1b[C"))
  expect game.app.night.oven.paddle.blade == Point(15, 13)
}

test "keys make, turn, lift and bin a pizza" {
  var game = three_tickets()
  game.press("2WW Xxxz")
  expect game.app.night.oven.pizzas.map(pizza => (pizza.recipe, pizza.facing)) == [(:funghi, 5)]

  game.press("c")
  expect height_of(0, game.app.night.oven.hold) is :in_dome

  game.press("SSb")
  expect game.app.night.oven.pizzas.is_empty()
}

test "Enter makes the oldest new ticket, and serves the one that the pizza is for" {
  var game = three_tickets()
  game.press("\rWWW \r\r")
  expect game.app.night.visits.map(visit => visit.status is :served(_)) == [false, true, false]
}

test "a refusal is explained for three seconds" {
  (keys, notice) = each(
    ("12", "#2 ordered a Funghi."),
    ("5", "Nobody is waiting on #5."),
    ("1WW\r", "Bring it out through the mouth first."),
    ("1 ", "Push it all the way onto the stone first."),
  )

  var game = three_tickets()
  game.press(keys)
  game.wait(2900ms)
  expect game.screen().contains(notice)

  game.wait(100ms)
  expect not game.screen().contains(notice)
}

test "the clock stops while the terminal is too small" {
  var game = three_tickets()
  start = game.app.night.now
  game.session.resize(each((79, 24), (80, 23)))
  expect game.screen().contains("Make the terminal at least 80 by 24")

  game.wait(1s)
  game.session.resize(each((80, 24), (107, 34), (200, 60)))
  expect game.screen().contains("p help")

  game.wait(1s)
  expect game.app.night.now == start + 10
}

test "a pizza that's served is shown, and the oven waits until it's been read" {
  var game = three_tickets()
  game.press("\rdWW ")
  game.wait(21s)
  game.press("X")
  game.wait(21s)
  game.press(" SS\r")
  expect game.screen().contains("★★★  Perfetto!  $20")

  served = game.app.night
  game.press("w2")
  game.wait(1s)
  expect game.app.night == served

  game.press("\r")
  expect game.screen().contains("★ 3   $20")
}
