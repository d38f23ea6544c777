// Which screen is shown, and what each key does there.
import extra/term_ui as ui
import extra/tui { Frame, Key }
import ./app { App }
import ./card
import ./kitchen
import ./labels { min_columns, min_rows }
import ./night { Move }
import ./pages
import ./picture { Look }
import ./ticket { max_tickets }
import ./ticks { ticks_per_second }

// Shift repeats a move this many times, which for a turn is half way round.
const shifted_repeats = 4

data Binding { move: Move, letter: Char, capital: Char, arrow: Key? = none }

const repeatable = [
  Binding { move: :slide(:inward), letter: 'w', capital: 'W', arrow: :up },
  Binding { move: :slide(:left), letter: 'a', capital: 'A', arrow: :left },
  Binding { move: :slide(:outward), letter: 's', capital: 'S', arrow: :down },
  Binding { move: :slide(:right), letter: 'd', capital: 'D', arrow: :right },
  Binding { move: :turn(:counterclockwise), letter: 'z', capital: 'Z' },
  Binding { move: :turn(:clockwise), letter: 'x', capital: 'X' },
]

// How many of this move the key that was just pressed asks for.
fn Binding.repeats(self) -> Int {
  if ui.is_pressed(:char(@letter)) { return 1 }
  if ui.is_pressed(:char(@capital)) { return shifted_repeats }
  arrow = @arrow else return 0
  if ui.is_pressed(arrow) { return 1 }
  if ui.is_pressed(arrow, mods: :shift) { shifted_repeats } else { 0 }
}

fn is_any_pressed(keys: [Key]) -> Bool { keys.any(key => ui.is_pressed(key)) }

fn cook(edit app: App) {
  if ui.every("tick", 1s / ticks_per_second) { app.tick() }
  for binding in repeatable {
    for _ in 0..binding.repeats() { app.work(binding.move) }
  }

  if ui.is_pressed(:char(' ')) { app.work(:pick_up_or_set_down) }
  if ui.is_pressed(:char('c')) { app.work(:lift_or_lower) }
  if ui.is_pressed(:char('f')) { app.work(:fetch_log) }
  if ui.is_pressed(:char('b')) { app.work(:bin) }
  if ui.is_pressed(:tab) { app.go_to_next_pizza() }
  if ui.is_pressed(:enter) { app.use_next_ticket() }
  if is_any_pressed([:char('p'), :char('?'), :escape]) { app.pause() }
  for number in 1..=max_tickets {
    if ui.is_pressed(:char(Char(u8('0' + number)))) { app.use_ticket(number) }
  }
}

fn handle_events(edit app: App) {
  // Only Space closes a card. The help may cover it, and then leads back to it.
  spec was = old app.screen
  claim if was is :served(_, _) {
    app.screen == was or app.screen == :help(was) or ui.is_pressed(:char(' ')) returned true
  }

  claim if was is :help(covered) { app.screen == was or app.screen == covered }

  // q is beside the keys that move the paddle, so during play it takes two to quit.
  if ui.is_pressed(:char('q')) {
    if app.screen is :cooking | :served(_, _) { app.pause() } else { ui.quit() }
  }

  match app.screen {
    :menu => {
      if is_any_pressed([:up, :char('w')]) { app.choose_crowd(-1) }
      if is_any_pressed([:down, :char('s')]) { app.choose_crowd(1) }
      if ui.is_pressed(:enter) { app.open() }
    }
    :help(_) => if is_any_pressed([:enter, :char(' '), :char('p'), :escape]) { app.resume() }
    :cooking => cook(edit app)
    :served(_, _) => if ui.is_pressed(:char(' ')) { app.close_card() }
    :takings => if ui.is_pressed(:char('n')) { app.show_menu() }
  }
}

fn render(app: App, look: Look, columns: Int, rows: Int) -> Frame {
  match app.screen {
    :menu => pages.menu(app.crowd, look)
    :help(_) => pages.help()
    :cooking => kitchen.render(app.night, app.notice(), look, columns, rows)
    :served(order, pizza) => card.render(order, pizza, look)
    :takings => pages.takings(app.night)
  }
}

// This runs again after every key or timer, so the state changes only inside a handler.
pub fn show(edit app: App, look: Look) {
  ui.with_size((columns, rows) => {
    // The clock stops too, since the player can't see the oven.
    if columns < min_columns or rows < min_rows {
      ui.text("Paused. Make the terminal at least {min_columns} by {min_rows}, or press q to quit.")
      if ui.is_pressed(:char('q')) { ui.quit() }
      return
    }

    handle_events(edit app)
    ui.canvas((edit frame) => {
      screen = render(app, look, columns, rows)
      frame.put_frame((columns - screen.columns) / 2, (rows - screen.rows) / 2, screen)
    })
  })
}
