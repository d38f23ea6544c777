import ./floor { Point }

test "the card sets each side of each slice against the order, and marks the worst" {
  order = Order { customer: "Rosa", recipe: :funghi, top: :golden, bottom: :light }
  var pizza = Pizza { id: 0, recipe: :funghi, center: Point(14, 18) }
  for index in 0..slice_count {
    pizza.slices[index] = Slice { top: 45_000 + 3000 * index, bottom: 40_000 + 1000 * index }
  }

  pizza.slices[2].bottom = 20_500
  screen = render(order, pizza, each(Look.all)).text()
  lines = screen.lines().map(line => line.trim())

  expect lines[..3].join("\n") == """
    Rosa's Funghi
    ★☆☆  Passable  $8
    "I'll eat it, but slice 3 is too soft underneath."
    """
  expect lines[4] == "TOP served        ordered golden 5.5    BOTTOM served     ordered light 4.0"
  expect lines[14..22].join("\n") == """
    1 ·········●═══······· 4.5 -1.0         1 ·······═●═·········· 4.0 +0.0
    2 ··········●══······· 4.8 -0.7         2 ·······═●═·········· 4.1 +0.1
    3 ··········●══······· 5.1 -0.4         3 ····●··═══·········· 2.0 -2.0 worst
    4 ··········═●═······· 5.4 -0.1         4 ·······══●·········· 4.3 +0.3
    5 ··········═●═······· 5.7 +0.2         5 ·······══●·········· 4.4 +0.4
    6 ··········══●······· 6.0 +0.5         6 ·······══●·········· 4.5 +0.5
    7 ··········═══●······ 6.3 +0.8         7 ·······══●·········· 4.6 +0.6
    8 ··········═══●······ 6.6 +1.1         8 ·······══●·········· 4.7 +0.7
    """
}

expect gauge(0, 70) == "●············═══····"
expect gauge(99, 70) == "·············═══···●"
