// What the hint and the rail say as a pizza browns, and then burns.
import ./game { Game, rainy_friday }

// Rosa's pizza is left right beside the flames.
fn by_the_flames(seconds: Int) -> Game {
  var game = rainy_friday()
  game.press("\rWWAA ")
  game.skip(seconds)
  game
}

const too_dark = "Too dark to earn a star. Bring it out and bin it."

test "far from the fire, the hint says that the bottom's done, and then that it's too dark" {
  var game = rainy_friday()
  game.press("\rWWDD ")
  game.skip(50)
  expect game.message() == "The bottom's done. Lift it to finish the top."

  game.skip(20)
  expect game.message() == "The bottom's too dark. Keep it off the stone."
}

test "after a spell in the dome, the hint says that the top's done" {
  var game = rainy_friday()
  game.press("\rWWDDdc")
  game.skip(10)
  game.press("X")
  game.skip(10)
  game.press(" ")
  expect game.message() == "The top's done. Find hot stone far from the fire."
}

test "a ticket says BURNT once its pizza is too dark, and keeps that pizza until it's binned" {
  var game = by_the_flames(10)
  expect game.slip(1) == "#1 Rosa  Margherita  2:50\n   top 5.5 bottom 5.5"

  game.skip(5)
  expect game.app.night.oven.pizzas[0].slices.map(slice => slice.top / 1000).max() == 87
  expect game.slip(1) == "#1 Rosa  Margherita  2:45\n top 5.5 bottom 5.5 BURNT"
  expect game.message() == too_dark

  game.press("\r")
  expect game.message() == "Every ticket has its pizza already."

  game.press(" SSSSDDSS")
  expect game.blade().y == 18 and game.slip(1).ends_with("BURNT") and game.message() == too_dark

  game.press("b")
  expect game.slip(1) == "#1 Rosa  Margherita  2:45\n   top 5.5 bottom 5.5 NEW"
}

test "making a BURNT ticket another pizza clears the mark, and leaves the burnt one as a spare" {
  var game = by_the_flames(15)
  expect game.slip(1).ends_with("BURNT")

  game.press("1")
  expect game.slip(1) == "#1 Rosa  Margherita  2:45\n   top 5.5 bottom 5.5"
  expect game.screen().contains("--") and game.message() == "Push it into the oven with ↑."
}
