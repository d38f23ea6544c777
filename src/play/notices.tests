// Refusals, and how long each is shown.
import ./game { at_a_full_fire, payday_friday, rainy_friday, three_tickets }

test "a refusal is explained for three seconds" {
  (keys, notice) = each(
    ("2", "#2 ordered a Funghi."),
    ("5", "Nobody is waiting on #5."),
    ("WW\r", "Bring it out through the mouth first."),
    ("b\r\r", "That's raw dough. Bake it on the stone first."),
    (" ", "Push it all the way onto the stone first."),
  )

  var game = three_tickets()
  game.press("1")
  game.bake_briefly()
  game.press(keys)
  game.wait(2900ms)
  expect game.screen().contains(notice)

  game.wait(100ms)
  expect not game.screen().contains(notice)
}

test "dough that has only been held up in the dome is still refused" {
  var game = three_tickets()
  game.press("1WWc")
  game.wait(1s)
  game.press("SS1")
  expect game.screen().contains("That's raw dough.")
}

test "b is refused with nothing on the paddle, and a number with six pizzas in the oven" {
  var game = rainy_friday()
  game.press("b")
  expect game.message() == "There's no pizza on the paddle."

  game.fill_oven()
  game.press("1")
  expect game.message() == "The oven holds six pizzas. Serve or bin one first."
}

test "a Tab that works clears the last refusal" {
  var game = rainy_friday()
  game.press("\rdWW SSx")
  expect game.message() == "Slide the blade under a pizza first."

  game.press("\t")
  expect game.message() == "Turn the pale side to the fire now and then."
}

test "a refusal gives way to the hint when a new ticket makes it false, and otherwise stays" {
  (key, refusal, is_about_pia) = each(
    ("\r", "Every ticket has its pizza already.", true),
    ("2", "Nobody is waiting on #2.", true),
    ("5", "Nobody is waiting on #5.", false),
  )

  var game = payday_friday()
  game.press("\rdWW ")
  game.skip(7)
  game.press(key)
  while game.app.night.now <= 100 {
    is_shown = if is_about_pia {
      not game.slip(2).contains("Pia")
    } else {
      game.app.night.now < 100
    }

    expect game.message()
      == if is_shown { refusal } else { "Turn the pale side to the fire now and then." }
    game.wait(100ms)
  }

  expect game.slip(2).starts_with("#2 Pia ")
}

test "the fire is no longer said to be full once a log has burned out" {
  var game = at_a_full_fire()
  game.skip_to(590)
  game.press(" ")
  game.skip_to(599)
  expect game.message() == "The fire is full."

  game.skip_to(600)
  expect game.message() == "Press Space to put the log on the fire."
}
