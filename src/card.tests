import ./floor { Point }
import ./order { Doneness }
import ./pizza { Bearing, Browning }

test "the card sets each side of each slice against the order, and marks the worst" {
  order = Order { customer: "Rosa", recipe: :funghi, top: :golden, bottom: :light }
  var pizza = Pizza { id: 0, recipe: :funghi, center: Point(14, 18) }
  for index in 0..slice_count {
    pizza.slices[index] = Slice { top: 45_000 + 3000 * index, bottom: 40_000 + 1000 * index }
  }

  pizza.slices[2].bottom = 20_500
  screen = render(order, pizza, each(Look.all)).text()
  lines = screen.lines().map(line => line.trim())

  expect lines[..3].join("\n") == """
    Rosa's Funghi
    ★☆☆  Passable  $8
    "I'll eat it, but slice 3 is too soft underneath."
    """
  expect lines[4] == "TOP served        ordered golden 5.5    BOTTOM served     ordered light 4.0"
  expect lines[14..22].join("\n") == """
    1 ·········●═══······· 4.5 -1.0         1 ·······═●═·········· 4.0 +0.0
    2 ··········●══······· 4.8 -0.7         2 ·······═●═·········· 4.1 +0.1
    3 ··········●══······· 5.1 -0.4         3 ····●··═══·········· 2.0 -2.0 worst
    4 ··········═●═······· 5.4 -0.1         4 ·······══●·········· 4.3 +0.3
    5 ··········═●═······· 5.7 +0.2         5 ·······══●·········· 4.4 +0.4
    6 ··········══●······· 6.0 +0.5         6 ·······══●·········· 4.5 +0.5
    7 ··········═══●······ 6.3 +0.8         7 ·······══●·········· 4.6 +0.6
    8 ··········═══●······ 6.6 +1.1         8 ·······══●·········· 4.7 +0.7
    """
}

expect gauge(0, 70) == "●············═══····"
expect gauge(99, 70) == "·············═══···●"

fn order_for(top: Doneness, bottom: Doneness) -> Order {
  Order { customer: "Rosa", recipe: :funghi, top, bottom }
}

// The tops run from 1.0 up to 8.0, and the bottoms from 9.5 down to 2.5.
fn uneven_pizza(facing: Bearing) -> Pizza {
  var pizza = Pizza { id: 0, recipe: :funghi, center: Point(14, 18), facing }
  for index in 0..slice_count {
    pizza.slices[index] = Slice { top: 10_000 + 10_000 * index, bottom: 95_000 - 10_000 * index }
  }

  pizza
}

test "the plates hold the top as served and as ordered, and then the bottom" {
  screen = render(order_for(:charred, :light), uneven_pizza(0), :symbols).text()
  expect screen.lines()[6..13].join("\n") == """
          8888811111        7777777777            2222299999        4444444444
        77788881111222    77777777777777        33322229999888    44444444444444
       7777778811222222  7777777777777777      3333332299888888  4444444444444444
       7777777733333333  7777777777777777      3333333377777777  4444444444444444
       6666665544333333  7777777777777777      4444445566777777  4444444444444444
        66655554444333    77777777777777        44455556666777    44444444444444
          5555544444        7777777777            5555566666        4444444444
    """
}

// Where the four plates begin, from left to right.
const plate_columns = [2, 20, 42, 60]

// Clockwise from the back of a plate: a pixel of each slice's crust, and the cell at its middle.
const crust_pixels = [(10, 1), (16, 7), (16, 10), (10, 16), (7, 16), (1, 10), (1, 7), (7, 1)]
const middle_cells = [(11, 1), (14, 3), (14, 5), (11, 7), (6, 7), (3, 5), (3, 3), (6, 1)]

data Cell { symbol: Char, style: Style }

fn cells_of(frame: Frame) -> List<List<Cell>> {
  frame.runs().map(runs => {
    runs.flat_map(run => run.text.char_list().map(symbol => Cell { symbol, style: run.style }))
  })
}

test "in color, each slice has its own shade and number, however the pizza was turned" {
  facing = each(0..slice_count)
  cells = cells_of(render(order_for(:charred, :light), uneven_pizza(facing), :colors))
  for index in 0..slice_count {
    bearing = (index + facing) % 8
    for plate, shade in [10 + 10 * index, 70, 95 - 10 * index, 40] {
      color = pizza_art.shade_color(shade).color()
      (x, y) = crust_pixels[bearing]
      crust = cells[5 + y / 2][plate_columns[plate] + x]
      is_foreground = y % 2 == 0 and crust.symbol == '▀'
      expect color == if is_foreground { crust.style.color } else { crust.style.background }

      (column, row) = middle_cells[bearing]
      middle = cells[5 + row][plate_columns[plate] + column]
      if plate is 0 | 2 {
        expect "{middle.symbol}" == "{index + 1}" and middle.style.background == color
      }
    }
  }
}

fn decimal(shade: Int) -> Text { (F64(shade) / 10.0).to_fixed(1) }

test "any pizza's plates and rows show each slice against any order" (
  top: Doneness,
  bottom: Doneness,
  facing: Bearing,
  slices: [Slice; slice_count],
) {
  pizza = Pizza { id: 0, recipe: :funghi, center: Point(14, 18), facing, slices }
  screen = render(order_for(top, bottom), pizza, :symbols).text()
  lines = screen.lines()
  var misses = List<Int>(), marked_worst = List<Int>()
  for index, slice in slices {
    (column, row) = middle_cells[(index + facing) % 8]
    for plate, shade in [slice.top / 1000, top.shade, slice.bottom / 1000, bottom.shade] {
      expect Int(lines[5 + row][plate_columns[plate] + column] - '0') == shade / 10
    }

    for (left, shade, wanted) in [
      (0, slice.top / 1000, top.shade),
      (40, slice.bottom / 1000, bottom.shade),
    ] {
      half =
        lines[14 + index].char_list()[left..].first_items(40).map(symbol => "{symbol}").join("")
      (sign, miss) = (if shade < wanted { "-" } else { "+" }, (shade - wanted).abs())
      expect half.trim().trim_suffix(" worst")
        == "{index + 1} {gauge(shade, wanted)} {decimal(shade)} {sign}{decimal(miss)}"
      misses.push(miss)
      if half.contains("worst") { marked_worst.push(miss) }
    }
  }

  largest = misses.max() else panic("a pizza has slices")
  expect marked_worst == if largest <= 7 { List<Int>() } else { [largest] }
}

test "a three-star card marks no slice as the worst, and any other marks one" {
  (miss, marks) = each((0, 0), (7, 0), (8, 1), (15, 1), (25, 1))
  order = order_for(:golden, :golden)
  var pizza = as_ordered(uneven_pizza(0), order)
  pizza.slices[4].bottom += each(-1000, 1000) * miss
  expect render(order, pizza, each(Look.all)).text().count("worst") == marks
}

// What's said of a golden pizza whose fifth slice came out like this.
fn remark_on(top: Browning, bottom: Browning) -> Text {
  order = order_for(:golden, :golden)
  var pizza = as_ordered(uneven_pizza(0), order)
  pizza.slices[4] = Slice { top, bottom }
  remark(order, pizza, order.judge(pizza))
}

test remark_on {
  50_000, 60_000 => "Every slice is just how I like it."
  65_000, 50_000 => "Lovely, though slice 5 is too dark on top."
  35_000, 65_000 => "I'll eat it, but slice 5 is too pale on top."
  45_000, 85_000 => "I'm not paying for that. Slice 5 is too dark underneath."
}
