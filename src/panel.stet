// The column beside the oven: the tickets, and a close look at the pizza over the blade.
import extra/tui { Frame, Style }
import ./labels { faint, plain, strong, tenths }
import ./night { Night }
import ./order { Order, Side }
import ./oven { height_of, is_out }
import ./pizza { Height, Pizza }
import ./pizza_art
import ./rail { Slip }
import ./ticket { max_tickets }
import ./ticks { ticks_per_second }

pub const width = 25
const height = 21
const hurry_ticks = 30 * ticks_per_second

// Where each bearing's number goes, so that the numbers lie as the slices do in the oven.
const ring = [(6, 0), (8, 1), (8, 2), (6, 3), (2, 3), (0, 2), (0, 1), (2, 0)]

table describe(place: Height, is_half_out: Bool) -> Str {
  :on_stone  | _     => "On the stone"
  :on_paddle | _     => "On the paddle"
  :in_dome   | false => "Up in the dome"
  :in_dome   | true  => "Held high"
}

fn draw_slip(edit frame: Frame, slip: Slip, is_touched: Bool) {
  row = (slip.number - 1) * 2
  order = slip.order
  frame.put(0, row, "#{slip.number}", if is_touched { labels.active_badge } else { labels.badge })
  frame.put(3, row, order.customer, strong)
  frame.put(9, row, order.recipe.title, Style {
    color: pizza_art.topping_color(order.recipe).color(),
  })

  frame.put(
    21,
    row,
    labels.countdown(slip.ticks_left),
    if slip.ticks_left <= hurry_ticks { labels.warning } else { plain },
  )

  // The order moves left to make room for the longer mark.
  wanted = "top {tenths(order.top.shade)} bottom {tenths(order.bottom.shade)}"
  frame.put(if slip.is_burnt { 1 } else { 3 }, row + 1, wanted, plain)
  if slip.is_burnt { frame.put(20, row + 1, "BURNT", labels.warning) }
  if slip.pizza_id is none { frame.put(22, row + 1, "NEW", labels.heading) }
}

fn draw_ring(edit frame: Frame, column: Int, row: Int, pizza: Pizza, side: Side, order: Order?) {
  frame.put(column + (12 - side.name.size) / 2, row, side.name, strong)
  for bearing, (x, y) in ring {
    slice = pizza.slices[pizza.slice_at(bearing)]
    style = order.map(wanted => labels.excess_style(wanted.excess(slice, side))) else plain
    frame.put(column + x, row + 1 + y, tenths(side.shade(slice)), style)
  }

  if order is some(wanted) {
    frame.put(column + 1, row + 5, "wants {tenths(wanted.wants(side).shade)}", plain)
  }
}

fn draw_close_look(edit frame: Frame, row: Int, night: Night, index: Size) {
  pizza = night.oven.pizzas[index]
  order = rail.slip_for(night, pizza.id)?.order
  frame.put(0, row, describe(height_of(index, night.oven.hold), is_out(pizza)), labels.heading)
  frame.put(
    17,
    row,
    order.map(wanted => "now {labels.stars(wanted.judge(pizza).grade)}") else "spare",
    plain,
  )
  draw_ring(edit frame, 0, row + 1, pizza, :top, order)
  draw_ring(edit frame, 13, row + 1, pizza, :bottom, order)
}

pub fn render(night: Night) -> Frame {
  var frame = Frame.new((width, height))
  oven = night.oven
  touched_id = oven.touched().map(index => oven.pizzas[index].id)
  for index in 0..max_tickets { frame.put(0, index * 2, "#{index + 1}", faint) }
  for slip in rail.slips(night) {
    draw_slip(edit frame, slip, touched_id is not none and slip.pizza_id == touched_id)
  }

  for walkout in rail.walkouts(night) {
    frame.put(3, (walkout.number - 1) * 2, "{walkout.customer} walked out", labels.warning)
  }

  divider = max_tickets * 2
  frame.put(0, divider, "─".repeat(width), faint)
  if oven.touched() is some(index) {
    draw_close_look(edit frame, divider + 1, night, index)
  } else {
    frame.put(0, divider + 3, "Press Tab, or slide the", faint)
    frame.put(0, divider + 4, "blade under a pizza,", faint)
    frame.put(0, divider + 5, "to check on it.", faint)
  }

  if oven.stone.heat_at(oven.paddle.blade) is some(heat) {
    frame.put(0, height - 1, "Stone at the blade: {heat / 100}°C", plain)
  }

  frame
}
