// The screen that's shown during play: the oven and its panel, with a line above and two below.
import extra/tui { Frame }
import ./hints { hint }
import ./labels { title }
import ./night { Night }
import ./oven { Oven }
import ./panel
import ./picture { Area, Look }
import ./rail
import ./scene

const pizza_key_help = "Space pick/set  z x turn  c lift  Enter make/serve  f log  b bin  p help"

const log_key_help = "←↑↓→ move  Space feed the fire  b put the log back  p help"

// At 80 columns, there's no room for Tab, and just one cell between the other keys.
fn key_line(oven: Oven, columns: Int) -> Text {
  if oven.has_log { return log_key_help }
  line = "←↑↓→ move  Tab next pizza  {pizza_key_help}"
  if line.char_count() <= columns { line } else { "←↑↓→ move  {pizza_key_help}".replace("  ", "│") }
}

// The most pixels to a tile that leave room for the rest.
fn largest_scale(columns: Int, rows: Int) -> Int {
  for scale in [4, 3] {
    (width, height) = scene.size(scale)
    if width + 1 + panel.width <= columns and height + 3 <= rows { return scale }
  }

  2
}

// Keep this to 19 characters. In the smallest terminal, that's all the room that there is between
// the title and a high score.
fn fire_gauge(oven: Oven) -> Text {
  time = oven.fire.ticks_until_weaker().map(ticks => labels.countdown(ticks)) else "embers"
  "{oven.fire.strength().percent}% {time}  pile {oven.woodpile}"
}

fn draw_header(edit frame: Frame, night: Night) {
  expected = night.visits.count(visit => visit.status is :expected)
  walked_out = night.visits.count(visit => visit.status is :walked_out(_))
  score = "{expected} to come   {walked_out} walked out   ★ {night.stars()}   ${night.dollars()}"
  gauge_style = if night.oven.fire.strength() is :embers { labels.warning } else { labels.plain }
  frame.put(0, 0, title, labels.heading)
  frame.put(title.size + 1, 0, fire_gauge(night.oven), gauge_style)
  frame.put(frame.columns - score.char_count(), 0, score, labels.strong)
}

fn draw_badges(edit frame: Frame, area: Area, night: Night) {
  for index, pizza in night.oven.pizzas {
    (column, row) = scene.cell_of(area, pizza.center)
    text = rail.slip_for(night, pizza.id).map(slip => "#{slip.number}") else "--"
    style = if night.oven.touched() == some(index) { labels.active_badge } else { labels.badge }
    frame.put(column, row, text, style)
  }
}

// Returns the screen at the largest size that fits in these columns and rows.
pub fn render(night: Night, notice: Text?, look: Look, columns: Int, rows: Int) -> Frame {
  (width, height) = scene.size(largest_scale(columns, rows))
  area = Area { column: 0, row: 1, width, height }
  var frame = Frame.new((width + 1 + panel.width, height + 3))
  draw_header(edit frame, night)
  scene.draw(edit frame, area, look, night.oven, night.now)
  draw_badges(edit frame, area, night)
  frame.put_frame(width + 1, 1, panel.render(night))
  frame.put(
    0,
    height + 1,
    notice else hint(night),
    if notice is none { labels.plain } else { labels.warning },
  )
  frame.put(0, height + 2, key_line(night.oven, frame.columns), labels.faint)
  frame
}
