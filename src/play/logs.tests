// The fire, the woodpile, and carrying a log from one to the other.
import ../floor { Point }
import ../night { Night }
import ./game { at_a_full_fire, feeding_keys, long_night, three_tickets }

// A model of the fire that shares no code with it: when each log burns out, and where the rest are.
type Woodshed { ends: List<Int> = [600, 900], pile: Int = 6, is_carrying: Bool = false }

fn Woodshed.burning(self, now: Int) -> List<Int> { @ends.filter(end => end > now) }

fn Woodshed.press(edit self, key: Char, before: Night) {
  blade = before.oven.paddle.blade
  is_near = (blade.x <= 5 and 3 <= blade.y <= 14) or blade == Point(4, 2)
  if key == 'f' and not @is_carrying and before.oven.hold is none and @pile > 0 {
    (@pile, @is_carrying) = (@pile - 1, true)
  } else if key == 'b' and @is_carrying and blade.y >= 15 {
    (@pile, @is_carrying) = (@pile + 1, false)
  } else if key == ' ' and @is_carrying and is_near and @burning(before.now).size < 3 {
    @ends.push(before.now + 900)
    @is_carrying = false
  }
}

fn Woodshed.gauge(self, now: Int) -> Text {
  next = @burning(now).min() else return "40% embers  pile {@pile}"
  seconds = (next - now + 9) / 10
  "{40 + 30 * @burning(now).size}% {seconds / 60}:{(seconds % 60).zero_pad(2)}  pile {@pile}"
}

table Chore | keys: Str    | ticks: Int {
  fetch     | "f"          | 0
  feed      | feeding_keys | 1
  space     | " "          | 0
  bring_out | "DDSSb"      | 1
  bake      | "1dWW "      | 1
  fumble    | "xc\rb"      | 0
  wait      | ""           | 299
}

test "a fire that's left alone burns down to embers, which never go out" {
  var game = long_night()
  for (tick, gauge) in [
    (0, "100% 1:00  pile 6"),
    (599, "100% 0:01  pile 6"),
    (600, "70% 0:30  pile 6"),
    (899, "70% 0:01  pile 6"),
    (900, "40% embers  pile 6"),
    (1700, "40% embers  pile 6"),
  ] {
    game.skip_to(tick)
    expect game.gauge() == gauge
  }
}

test "a minute on the help or on a card burns nothing" {
  var game = long_night()
  game.press("1")
  game.bake_briefly()
  fire = game.app.night.oven.fire
  game.press(each("p", "1"))
  game.session.advance(1m)
  expect game.screen().contains("The clock has stopped.")

  game.press(" ")
  expect game.app.screen is :cooking and game.app.night.oven.fire == fire
}

test "f fetches the paddle to the counter with a log, and b returns it from the mouth" {
  var game = long_night()
  game.press("WWAf")
  expect game.app.night.oven.paddle.blade == Point(14, 18) and game.gauge() == "100% 1:00  pile 5"

  game.press("Wb")
  expect game.message() == "Bring it out through the mouth first." and game.app.night.oven.has_log

  game.press(each("sb", "Sb"))
  expect game.gauge() == "100% 1:00  pile 6" and not game.app.night.oven.has_log
}

test "a log stops three tiles short of a pizza, and the pizzas' keys only say that it's there" {
  var game = long_night()
  game.skip(each(0, 1))  // After a second, there's a ticket for Enter to make.
  game.press("1dWW fdWWW")
  carrying = game.app.night
  expect carrying.oven.paddle.blade == Point(15, 13)
  expect carrying.oven.pizzas.map(pizza => pizza.center) == [Point(15, 10)]

  game.press(each("\r", "1", "2", "6", "z", "x", "Z", "X", "c", "f", "\t"))
  expect game.message() == "There's a log on the paddle." and game.app.night == carrying
}

test "f is refused with a pizza on the paddle" {
  var game = long_night()
  game.press(each("1", "1WW", "1WWc"))
  holding = game.app.night
  game.press("f")
  expect game.message() == "Set that pizza down first." and game.gauge().ends_with("pile 6")
  expect game.app.night == holding
}

test "f fetches a log though the oven is full" {
  var game = long_night()
  game.fill_oven()
  game.press("f")
  expect game.app.night.oven.pizzas.size == 6 and game.app.night.oven.has_log

  game.press("1")
  expect game.message() == "There's a log on the paddle."
}

test "a log goes on from two tiles away, and burns for 90 seconds from then" {
  var game = long_night()
  game.skip(10)
  game.press("fWWAA ")
  expect game.message() == "Take the log to the fire, on the left." and game.app.night.oven.has_log

  game.press("a ")
  oven = game.app.night.oven
  expect oven.paddle.blade == Point(5, 10) and not oven.has_log
  for (tick, gauge) in [
    (100, "130% 0:50  pile 5"),
    (599, "130% 0:01  pile 5"),
    (600, "100% 0:30  pile 5"),
    (899, "100% 0:01  pile 5"),
    (900, "70% 0:10  pile 5"),
    (999, "70% 0:01  pile 5"),
    (1000, "40% embers  pile 5"),
  ] {
    game.skip_to(tick)
    expect game.gauge() == gauge
  }
}

test "a full fire takes no log until one burns out, and the log doesn't burn while it waits" {
  var game = at_a_full_fire()
  expect game.message() == "The fire is full." and game.gauge() == "130% 0:50  pile 4"

  game.skip_to(599)
  game.press(" ")
  expect game.message() == "The fire is full."

  game.skip_to(600)
  game.press(" ")
  expect game.gauge() == "130% 0:30  pile 4"

  game.skip_to(1000)
  expect game.gauge() == "70% 0:50  pile 4"
}

test "a log that the fire has no room for can go back on the pile" {
  var game = at_a_full_fire()
  game.press("d ")
  expect game.message() == "Take the log to the fire, on the left."

  game.press("aDDdSSb")
  expect game.gauge() == "130% 0:50  pile 5" and not game.app.night.oven.has_log
}

test "a log can be taken around a pizza to the fire" {
  var game = long_night()
  game.press("1dWW fdWWWAAwwwaa ")
  expect game.gauge() == "130% 1:00  pile 5"
  expect game.app.night.oven.pizzas.map(pizza => pizza.center) == [Point(15, 10)]
}

test "a log can't be fed through the front wall" {
  var game = long_night()
  game.press("fwwAAaaa ")
  expect game.app.night.oven.paddle.blade == Point(3, 16)
  expect game.message() == "Take the log to the fire, on the left."
}

test "the woodpile keeps the fire at 100% for five and a half minutes, and then it's empty" {
  var game = long_night()
  for second in [60, 90, 150, 180, 240, 270] {
    game.skip_to(second * 10)
    game.press(feeding_keys)
    expect game.gauge().starts_with("100% ")
  }

  fed = game.app.night
  game.press("f")
  expect game.message() == "The woodpile is empty." and game.app.night == fed

  game.press("1f")
  expect game.message() == "Set that pizza down first."

  for (tick, strength) in [(3299, "100% "), (3300, "70% "), (3599, "70% "), (3600, "40% ")] {
    game.skip_to(tick)
    expect game.gauge().starts_with(strength) and game.gauge().ends_with("pile 0")
  }
}

test "the next night opens with a new fire and a full pile, though a log was held at closing" {
  var game = three_tickets()
  game.press("{feeding_keys}f")
  game.skip(60)
  expect game.screen().contains("CLOSING TIME") and game.app.night.oven.has_log

  game.press("n\r\r")
  expect game.gauge() == "100% 1:00  pile 6" and not game.app.night.oven.has_log
}

test "a stronger fire browns tops and warms cold stone faster, and leaves bottoms as they were" {
  (logs, percent, darkest_top, recovered) =
    each((0, 40, 13, 342), (1, 70, 23, 351), (2, 100, 34, 358), (3, 130, 44, 364))

  var game = long_night()
  game.skip(90)
  game.press("{feeding_keys.repeat(logs)}1dWW ")
  game.skip(20)
  slices = game.app.night.oven.pizzas[0].slices
  bottoms = slices.map(slice => slice.bottom / 1000)
  expect slices.map(slice => slice.top / 1000).max() == darkest_top
  expect bottoms.min() == 26 and bottoms.max() == 28 and game.degrees_at(Point(15, 10)) == 327

  game.press(" SSb")
  game.skip(20)
  expect game.degrees_at(Point(15, 10)) == recovered and game.gauge().starts_with("{percent}% ")
}

test "whatever the cook does, the fire and the pile agree with a plain count of the logs" (
  chores: List<Chore>,
) {
  var game = long_night(), shed = Woodshed {}
  for chore in chores.first_items(10) {
    for key in chore.keys.chars {
      shed.press(key, game.app.night)
      game.press("{key}")
    }

    if game.app.screen is :served(_, _) { return }
    game.skip_to(game.app.night.now + chore.ticks)
    expect game.gauge() == shed.gauge(game.app.night.now)
    expect game.app.night.oven.has_log == shed.is_carrying
  }
}
