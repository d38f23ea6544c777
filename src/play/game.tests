// The helpers for this folder's tests, which play the game by its keys and read its screen. Each
// other file here has one subject, and starts with any helpers that only it needs.
import extra/term_ui as ui
import extra/tui { Frame, Style }
import ../app { App }
import ../crowd { Guest }
import ../floor { Point }
import ../helpers { cooking_for, guests_for }
import ../order { Order }
import ../picture { Look }
import ../view

// A Session runs the view with no terminal.
pub data Game { app: App, session: ui.Session }

pub fn Game.new(take app: App) -> Game {
  var game = Game { app, session: ui.Session.new((80, 24)) }
  _ = game.screen()
  game
}

// ## Reading the screen and the oven

pub fn Game.frame(edit self, look: Look = :symbols) -> Frame {
  @session.render((edit provider) => with ui.View = edit provider { view.show(edit @app, look) })
}

pub fn Game.screen(edit self) -> Text { @frame().text() }

// The hint, or the refusal that's in its place.
pub fn Game.message(edit self) -> Text { @screen().lines()[22] }

// What the top line says of the fire.
pub fn Game.gauge(edit self) -> Text { @screen().lines()[0][21..41].trim() }

// What the rail says at this ticket's place.
pub fn Game.slip(edit self, number: Int) -> Text {
  @screen()
    .lines()[number * 2 - 1..=number * 2]
    .map(line => line.char_list()[min(55, line.char_count())..].map(char => "{char}").join(""))
    .join("\n")
}

// The style of each place on the screen that has this text, from the top down.
pub fn Game.styles_of(edit self, text: Str) -> List<Style> {
  @frame().runs().flat_map(row => row.filter(run => run.text.contains(text))).map(run => run.style)
}

pub fn Game.blade(self) -> Point { @app.night.oven.paddle.blade }

pub fn Game.degrees_at(self, tile: Point) -> Int {
  (@app.night.oven.stone.heat_at(tile) else panic("not stone")) / 100
}

// ## Pressing keys and passing time

pub fn Game.press(edit self, keys: Str) {
  @session.send_keys(keys)
  _ = @screen()
}

// Lets the view's own timer run, which draws every tick.
pub fn Game.wait(edit self, time: Duration) {
  for _ in 0..time.ms() / 100 {
    @session.advance(100ms)
    _ = @screen()
  }
}

// Lets the oven cook without drawing every tick.
pub fn Game.skip(edit self, seconds: Int) { @skip_to(@app.night.now + seconds * 10) }

pub fn Game.skip_to(edit self, tick: Int) {
  while @app.night.now < tick { @app.tick() }
}

// ## Cooking

// Takes a log straight to the fire, through an empty oven.
pub const feeding_keys = "fWWAAa "

// Each of these sets a new pizza down at its place in `two_rows`.
pub const two_rows_keys = ["WwwAaaWW ", "WwwWW ", "WwwDddWW ", "WwwAaaw ", "WwwDddw ", "Www "]

// Makes six pizzas for #1, so that all but the last are spares.
pub fn Game.fill_oven(edit self) {
  for keys in two_rows_keys { @press("1{keys}") }
}

// Gives the pizza on the paddle one tick on the stone, and brings it out again.
pub fn Game.bake_briefly(edit self) {
  @press("Www ")
  @wait(100ms)
  @press(" S")
}

// Cooks the pizza on the paddle as README.md cooks its first, and brings it out again.
pub fn Game.bake_as_in_readme(edit self, uses_timer: Bool = false) {
  for keys in ["dWW ", "X"] {
    @press(keys)
    if uses_timer { @wait(21s) } else { @skip(21) }
  }

  @press(" SS")
}

// ## Games to start from

// With `--seed 3`, as it opens.
pub fn rainy_friday() -> Game {
  var game = Game(App(3))
  game.press("\r\r")
  game
}

// With `--seed 3`, as it opens.
pub fn payday_friday() -> Game {
  var game = Game(App(3))
  game.press("ss\r\r")
  game
}

// README.md's first pizza has just been served.
pub fn rosas_card() -> Game {
  var game = rainy_friday()
  game.press("\r")
  game.bake_as_in_readme()
  game.press("\r")
  game
}

pub fn game_for(guests: [Guest]) -> Game { Game(cooking_for(guests)) }

pub fn three_tickets() -> Game {
  var game = game_for(guests_for([:margherita, :funghi, :margherita]))
  game.skip_to(2)
  game
}

// They wait for ten minutes.
pub fn patient_guest(order: Order) -> Guest { Guest { order, patience: 6000, gap: 1 } }

// Two guests who wait so long that the night outlasts the woodpile.
pub fn long_night() -> Game {
  game_for(guests_for([:margherita, :funghi]).map(guest => patient_guest(guest.order)))
}

// The fire was fed at 10.0 s, and the blade is beside it with another log.
pub fn at_a_full_fire() -> Game {
  var game = long_night()
  game.skip(10)
  game.press(feeding_keys.repeat(2))
  game
}
