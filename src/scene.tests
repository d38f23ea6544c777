import random
import ./helpers { Cook, blue_cells }
import ./reach { Direction }
import ./stone { full_heat }

fn drawn(oven: Oven, scale: Int, look: Look) -> Frame {
  (width, height) = size(scale)
  var frame = Frame.new((width, height))
  draw(edit frame, Area { column: 0, row: 0, width, height }, look, oven, 0)
  frame
}

fn symbols(oven: Oven, scale: Int = 2) -> Text { drawn(oven, scale, :symbols).text() }

test "a pizza that's moved shows its browned side, and leaves a cold patch behind" {
  var oven = Oven.new()
  _ = oven.load(:margherita)
  oven.slide_by(:inward, 12)
  oven.pick_up_or_set_down()
  for _ in 0..350 { oven.tick() }
  oven.pick_up_or_set_down()
  oven.slide_by(:right, 7)

  expect symbols(oven).lines()[3..11].join("\n") == """
    ######^^                                        ######
    ####^^^^                  .::::.       55554444   ####
    ####^^^^                .::::::::.    6665544333  ####
    ##^^^^^^                .::::::::.   666666333333   ##
    ##^^^^^^                .::::::::.    6665544333    ##
    ##^^^^^^                  .::::.       55554444     ##
    ##^^^^^^                                  |         ##
    ##^^^^^^                                 ||         ##
    """
}

test "in color, a cold patch is blue and the hot stone beside it is red" {
  var stone = Stone.new()
  for _ in 0..400 { stone.tick(:usual, tile => tile == Point(14, 8)) }
  (cold, hot) =
    (floor_pixel(stone, :usual, 14.0, 8.0, 0).color, floor_pixel(stone, :usual, 15.0, 8.0, 0).color)
  expect cold.blue / 2 > cold.red and hot.red > hot.blue
}

test "each strength has its own symbol for the flames, at every size" {
  var oven = Oven.new()
  for _ in 0..900 { oven.tick() }
  scale = each(2..=4)
  for symbol in ["_", "~", "^", "A"] {
    expect symbols(oven, scale)
      .lines()[4 * scale]
      .trim_chars("#")
      .starts_with(symbol.repeat(3 * scale))
    if symbol != "A" {
      oven.carry_log()
      oven.feed_fire()
    }
  }
}

// The average over the fire's tiles, out of 765.
fn fire_brightness(strength: Strength, now: Int) -> Int {
  stone = Stone.new()
  colors = List.filled_by(18, tile => {
    floor_pixel(stone, strength, F64(1 + tile % 3), F64(6 + tile / 3), now).color
  })

  colors.sum(color => Int(color.red) + color.green + color.blue) / colors.size
}

test "in color, each strength is much brighter than the one below, however it flickers" {
  levels = Strength.all.map(strength => List.filled_by(100, now => fire_brightness(strength, now)))
  for step in 1..levels.size {
    expect levels[step].all(brighter => levels[step - 1].all(dimmer => brighter > dimmer + 40))
  }
}

test "the woodpile shows each log that's left, at every size" {
  var oven = Oven.new()
  scale = each(2..=4)
  for logs in reverse 0..=6 {
    row = "{symbols(oven, scale).lines()[19 * scale / 2]}"
    expect row.split_in(ascii_set(" |")).count(part => part.starts_with("=")) == logs
    for index in 0..6 {
      is_log = oven_pixel(oven, 1.0 + 1.5 * F64(index), 18.0, 0).color == bark
      expect is_log == (index < logs)
    }

    for _ in 0..900 { oven.tick() }
    if logs > 0 {
      oven.carry_log()
      oven.feed_fire()
    }
  }
}

test "a carried log is drawn on the blade, even between two pizzas" {
  var oven = Oven.new()
  for side in [Direction.left, Direction.right] {
    _ = oven.load(:funghi)
    oven.slide_by(side, 3)
    oven.slide_by(:inward, 8)
    oven.pick_up_or_set_down()
  }

  oven.fetch_log()
  oven.slide_by(:inward, each(0, 8, 14))
  (scale, blade) = (each(2..=4), oven.paddle.blade)
  area = Area { column: 0, row: 0, width: size(scale).0, height: size(scale).1 }
  (column, row) = cell_of(area, blade)
  expect symbols(oven, scale).lines()[row][column - 1..column + 3] == "===="
  expect oven_pixel(oven, F64(blade.x), F64(blade.y), 0).color == bark
}

// A pizza bakes somewhere, and is then held a little way off, so that it may shade its patch.
fn oven_with_patch(edit rng: random.Rng) -> Oven {
  var oven = Oven.new()
  if rng.below(2) == 0 {
    oven.carry_log()
    oven.feed_fire()
  }

  _ = oven.load(:margherita)
  oven.slide_by(:inward, 6 + rng.below(10))
  oven.swerve(edit rng, 12)
  oven.pick_up_or_set_down()
  for _ in 0..rng.below(600) { oven.tick() }

  oven.lift_or_lower()
  oven.slide_by(Direction.all[rng.below(4)], 2 + rng.below(6))
  for _ in 0..rng.below(200) { oven.tick() }
  oven
}

// The cell is over a tile that, like all its neighbors, has lost no heat.
fn is_fully_hot(stone: Stone, cell: Point, scale: Int) -> Bool {
  middle = Point(cell.x / scale, cell.y * 2 / scale)
  every y in -1..=1 {
    every x in -1..=1 {
      tile = middle.plus(Point(x, y))
      stone.heat_at(tile) is none or stone.heat_at(tile) == full_heat(tile)
    }
  }
}

test "in any colors, stone is blue wherever it's marked cold without them, and never fully hot" {
  var rng = random.new(each(0..40))
  (oven, scale) = (oven_with_patch(edit rng), 2 + rng.below(3))
  blue = blue_cells(drawn(oven, scale, :colors), each(:ansi256, :true_color))
  expect blue.all(cell => not is_fully_hot(oven.stone, cell, scale))
  for row, line in symbols(oven, scale).lines() {
    for column, symbol in line.bytes {
      if symbol is '.' | ':' { expect blue.has(Point(column, row)) }
    }
  }
}
