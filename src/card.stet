// The screen for a pizza that's just been served: each slice, top and bottom, against the order.
import extra/tui { Frame, Style }
import ./labels { plain, put_centered, strong, tenths }
import ./order { Order, Shade, Side, Verdict, grade_of }
import ./picture { Area, Look, Pixel, Rgb }
import ./pizza { Pizza, Slice, slice_count }
import ./pizza_art

const side_width = labels.min_columns / 2
const plate_row = 5
const plate_width = 18
const plate_height = 9
const pixels_per_tile = 2.8
const first_slice_row = plate_row + plate_height
const gauge_cells = 20
const shades_per_cell = 5
const tablecloth = Pixel { color: Rgb(52, 58, 70), symbol: ' ' }

table complaint(side: Side, is_too_dark: Bool) -> Str {
  :top    | true  => "too dark on top"
  :top    | false => "too pale on top"
  :bottom | true  => "too dark underneath"
  :bottom | false => "too soft underneath"
}

fn remark(order: Order, pizza: Pizza, verdict: Verdict) -> Text {
  worst = pizza.slices[verdict.worst_slice]
  side = order.worse_side(worst)
  fault = "{verdict.worst_slice + 1} is {complaint(side, order.excess(worst, side) > 0)}"
  match verdict.grade {
    :perfect => "Every slice is just how I like it."
    :good => "Lovely, though slice {fault}."
    :passable => "I'll eat it, but slice {fault}."
    :sent_back => "I'm not paying for that. Slice {fault}."
  }
}

fn as_ordered(pizza: Pizza, order: Order) -> Pizza {
  ideal = Slice { top: order.top.browning(), bottom: order.bottom.browning() }
  Pizza { ..pizza, slices: [ideal; slice_count] }
}

fn draw_plate(edit frame: Frame, column: Int, look: Look, pizza: Pizza, side: Side) {
  area = Area { column, row: plate_row, width: plate_width, height: plate_height }
  middle = F64(plate_width) / 2.0
  picture.paint(edit frame, area, look, (x, y) => {
    (across, down) = ((x - middle) / pixels_per_tile, (y - middle) / pixels_per_tile)
    pizza_art.pixel(pizza, side, across, down) else tablecloth
  })
}

fn number_slices(edit frame: Frame, column: Int, pizza: Pizza, side: Side) {
  middle = F64(plate_width) / 2.0
  for index, slice in pizza.slices {
    (x, y) = pizza_art.along_slice(pizza.bearing_of(index), 2.0 * pixels_per_tile)
    across = (middle + x).floor().to_int_clamped(0, plate_width)
    down = (middle + y).floor().to_int_clamped(0, plate_width) / 2
    shade = side.shade(slice)
    ink = if shade < 70 { Rgb(0, 0, 0) } else { Rgb(255, 255, 255) }
    style = Style { color: ink.color(), background: pizza_art.shade_color(shade).color() }
    frame.put(column + across, plate_row + down, "{index + 1}", style)
  }
}

// A scale from raw to charcoal, with the ordered band and this slice marked on it.
fn gauge(shade: Shade, wanted: Shade) -> Text {
  marked = min((shade + shades_per_cell / 2) / shades_per_cell, gauge_cells - 1)
  cells = List.filled_by(gauge_cells, cell => {
    is_wanted = grade_of((cell * shades_per_cell - wanted).abs()) is :perfect
    if cell == marked { "●" } else if is_wanted { "═" } else { "·" }
  })

  cells.join("")
}

fn draw_side(edit frame: Frame, column: Int, look: Look, order: Order, pizza: Pizza, side: Side) {
  wanted = order.wants(side)
  frame.put(column, plate_row - 1, "{side.name.upper_ascii()} served", strong)
  frame.put(
    column + plate_width,
    plate_row - 1,
    "ordered {wanted.name} {tenths(wanted.shade)}",
    plain,
  )
  draw_plate(edit frame, column, look, pizza, side)
  draw_plate(edit frame, column + plate_width, look, as_ordered(pizza, order), side)

  // Without colors a pizza is drawn in digits, which the slices' numbers would be lost among.
  if look is :colors { number_slices(edit frame, column, pizza, side) }

  verdict = order.judge(pizza)
  worst: Size? = if verdict.grade is :perfect { none } else { verdict.worst_slice }
  for index, slice in pizza.slices {
    (row, shade, excess) = (first_slice_row + index, side.shade(slice), order.excess(slice, side))
    sign = if excess < 0 { "-" } else { "+" }
    frame.put(column, row, "{index + 1} {gauge(shade, wanted.shade)} {tenths(shade)}", plain)
    frame.put(column + 27, row, "{sign}{tenths(excess.abs())}", labels.excess_style(excess))
    if some(index) == worst and side == order.worse_side(slice) {
      frame.put(column + 32, row, "worst", labels.warning)
    }
  }
}

pub fn render(order: Order, pizza: Pizza, look: Look) -> Frame {
  var frame = labels.blank_page()
  verdict = order.judge(pizza)
  grade = verdict.grade
  put_centered(edit frame, 0, "{order.customer}'s {order.recipe.title}", strong)
  put_centered(
    edit frame,
    1,
    "{labels.stars(grade)}  {grade.title}  ${grade.dollars}",
    labels.heading,
  )
  put_centered(edit frame, 2, "\"{remark(order, pizza, verdict)}\"", plain)
  draw_side(edit frame, 2, look, order, pizza, :top)
  draw_side(edit frame, 2 + side_width, look, order, pizza, :bottom)
  put_centered(edit frame, 23, "The clock has stopped. Press Space to carry on.", labels.faint)
  frame
}
