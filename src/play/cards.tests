// Serving a pizza, and the card that shows it.
import ../helpers { guests_for }
import ../order { Order }
import ../pizza { Recipe }
import ./game { Game, feeding_keys, game_for, patient_guest, rosas_card, three_tickets }

type Printable = u8 where 32 <= it <= 126
type Input = letter(Printable) | enter | tab | space | q | escape | arrow | wait | shrink

fn Game.give(edit self, input: Input) {
  match input {
    :letter(byte) => @press("{Char(byte)}")
    :enter => @press("\r")
    :tab => @press("\t")
    :space => @press(" ")
    :q => @press("q")
    :escape => @press("\x1b")
    :arrow => @press("\x1b[A")
    :wait => @wait(200ms)
    :shrink => for size in [(40, 10), (80, 24)] {
      @session.resize(size)
      _ = @screen()
    }
  }
}

test "README.md's first pizza earns three stars, and no slice is called the worst" {
  var game = rosas_card()
  card = game.screen()
  expect card.contains("★★★  Perfetto!  $20") and not card.contains("worst")
}

test "a pizza that's served is shown, and the oven waits until it's been read" {
  var game = three_tickets()
  game.press("\r")
  game.bake_as_in_readme(uses_timer: true)
  game.press("\r")
  expect game.screen().contains("★★★  Perfetto!  $20")

  served = game.app.night
  game.press("w2")
  game.wait(1s)
  expect game.app.night == served

  game.press(" ")
  expect game.screen().contains("★ 3   $20")
}

test "guests who are served out of turn each get their own card, and the till adds up" {
  var game = game_for([
    patient_guest(Order { customer: "Ada", recipe: :margherita, top: :light, bottom: :golden }),
    patient_guest(Order { customer: "Bea", recipe: :margherita, top: :golden, bottom: :golden }),
    patient_guest(Order { customer: "Carlo", recipe: :funghi, top: :golden, bottom: :golden }),
    patient_guest(Order { customer: "Dev", recipe: :funghi, top: :charred, bottom: :light }),
  ])
  game.skip(1)

  for (ticket, heading, verdict, ordered, score) in [
    ("2", "Bea's Margherita", "★★★  Perfetto!  $20", "golden 5.5", "★ 3   $20"),
    ("3", "Carlo's Funghi", "★★☆  Good  $14", "golden 5.5", "★ 5   $34"),
    ("1", "Ada's Margherita", "★☆☆  Passable  $8", "light 4.0", "★ 6   $42"),
    ("4", "Dev's Funghi", "☆☆☆  Sent back  $0", "charred 7.0", "★ 6   $42"),
  ] {
    game.press(ticket)
    game.bake_as_in_readme()
    game.press(ticket)
    lines = game.screen().lines().map(line => "{line.trim()}")
    expect lines[0] == heading and lines[1] == verdict
    expect lines[4].starts_with("TOP served        ordered {ordered}")

    game.press(" ")
    if ticket != "4" { expect game.screen().contains(score) }
    game.skip(90)  // The cold patch recovers, and the fire burns down.
    if ticket != "4" { game.press(feeding_keys.repeat(2)) }
  }

  takings = game.screen()
  expect takings.contains("$42 in the till, and 6 of 12 stars")
  expect takings.contains("The rent is paid, just.")
  expect takings.contains("Ada    Margherita  ★☆☆  $8          Carlo  Funghi      ★★☆  $14")
  expect takings.contains("Bea    Margherita  ★★★  $20         Dev    Funghi      ☆☆☆  $0")
}

test "Enter and the numbers do nothing on the card, and Space closes it" {
  var game = rosas_card()
  served = game.app.night
  for _ in 0..30 {
    game.press("\r")
    game.wait(100ms)
  }

  game.press("1")
  card = game.screen()
  expect card.contains("Rosa's Margherita") and card.contains("★★★  Perfetto!  $20")
  expect card.lines()[23].trim() == "The clock has stopped. Press Space to carry on."

  game.press(" ")
  expect game.app.screen is :cooking and game.app.night == served
}

test "leaving the help that q showed on a card returns to that card" {
  var game = rosas_card()
  card = game.screen()
  game.press("q")
  expect game.screen().contains("HOW TO COOK")

  game.press(each("\r", " ", "p", "\x1b"))
  expect game.screen() == card

  game.press(" ")
  expect game.screen().contains("★ 3   $20")
}

test "the paddle's keys leave the card up, and one q there doesn't quit" {
  var game = three_tickets()
  game.press("1")
  game.bake_briefly()
  game.press("1")
  game.press("wasdWASDzxZXcb123456\x1b[A\x1b[B\x1b[C\x1b[D")
  expect game.screen().contains("Ada's Margherita")

  game.press("q")
  expect game.screen().contains("HOW TO COOK") and not game.session.has_quit()
}

test "whatever is pressed, a card stays until Space closes it or the player quits" (
  is_last_guest: Bool,
  inputs: List<Input>,
) {
  var game = game_for(guests_for([Recipe.funghi, :funghi][..if is_last_guest { 1 } else { 2 }]))
  game.press("1")
  game.bake_briefly()
  game.press("1")
  (card, served) = (game.screen(), game.app.night)
  expect card.contains("Ada's Funghi")

  for input in inputs.first_items(12) {
    was_on_card = game.screen() == card
    game.give(input)
    if game.session.has_quit() { return }

    expect game.app.night == served
    if was_on_card and input is :space | :letter(' ') {
      expect game.screen().contains(if is_last_guest { "CLOSING TIME" } else { "p help" })
      return
    }

    expect game.screen() == card or game.screen().contains("HOW TO COOK")
  }
}
