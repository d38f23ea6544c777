// Guests who walk out, and what becomes of their numbers and their pizzas.
import ../crowd { Guest }
import ../helpers { guests_for }
import ./game { Game, game_for, payday_friday }

// Rosa's pizza goes in at once and is left there.
fn rosa_about_to_leave() -> Game {
  var game = payday_friday()
  game.press("\rdWW ")
  game.skip(129)
  game.wait(900ms)
  game
}

test "a walkout is shown for three seconds, and only then does a new guest get the number" {
  var game = rosa_about_to_leave()
  expect game.slip(1).starts_with("#1 Rosa  Margherita  0:01")

  game.wait(100ms)
  for _ in 0..30 {
    game.press("ad1")
    expect game.slip(1) == "#1 Rosa walked out\n"

    screen = game.screen()
    expect screen.contains("14 to come   1 walked out") and screen.contains("99--99")
    expect screen.contains("Nobody is waiting on #1.")
    game.wait(100ms)
  }

  expect game.app.night.now == 1330
  expect game.slip(1).starts_with("#1 Jo ") and game.slip(1).contains("2:10")
}

test "a ticket stays NEW when the only spare is charcoal" {
  var game = rosa_about_to_leave()
  game.wait(5100ms)
  expect game.slip(5).starts_with("#5 Mina ") and game.slip(5).ends_with("NEW")
  expect game.screen().contains("99--99")
}

test "a walkout's number says that nobody is waiting, whatever is on the paddle" {
  var game = rosa_about_to_leave()
  game.press(each("", " ", " SS", "2"))
  game.wait(100ms)
  game.press("1")
  expect game.screen().contains("Nobody is waiting on #1.")
}

test "the pizza that a guest left is a spare for three seconds, but can be served by number" {
  var guests = guests_for([:margherita, :margherita])
  guests[0].patience = 430
  var game = game_for(guests)
  game.press("\r")
  game.bake_as_in_readme()
  game.wait(2s)  // Ada walks out half way through.

  game.press("\r")
  expect game.screen().contains("That pizza is a spare.") and game.app.night.dollars() == 0

  if each(false, true) {
    game.press("2")
  } else {
    game.wait(1900ms)
    expect game.slip(2).ends_with("NEW")

    game.wait(100ms)
    expect not game.slip(2).ends_with("NEW")

    game.press("\r")
  }

  expect game.screen().contains("Bea's Margherita") and game.screen().contains("★★★  Perfetto!")
}

test "when the only waiting guest walks out, the next comes at once with another number" {
  var game = game_for(guests_for([:funghi, :funghi]).map(guest => Guest { ..guest, gap: 9000 }))
  game.skip(60)
  expect game.slip(1) == "#1 Ada walked out\n"
  expect game.slip(2).starts_with("#2 Bea   Funghi      1:00")

  // Nobody is left to come after Bea.
  game.skip(60)
  expect game.screen().contains("CLOSING TIME")
}
