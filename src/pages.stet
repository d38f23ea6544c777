// The screens around a night: the menu before it, the help during it and the takings after it.
import extra/tui { Frame }
import ./crowd { Crowd }
import ./labels { faint, heading, plain, put_centered, strong }
import ./night { Night }
import ./order { Grade }
import ./oven { Oven }
import ./picture { Area, Look }
import ./pizza { Recipe }
import ./reach
import ./scene

// An oven with one pizza of each kind part way through baking.
fn display_oven() -> Oven {
  var oven = Oven.new()
  for (recipe, across, depth) in [
    (Recipe.funghi, 7, 3),
    (Recipe.margherita, 0, 8),
    (Recipe.pepperoni, -4, 1),
  ] {
    _ = oven.load(recipe) catch _ { panic("the paddle is empty, and the oven has room") }
    for _ in 0..6 { _ = reach.slide(edit oven, :inward) }
    for _ in 0..across.abs() {
      _ = reach.slide(edit oven, if across < 0 { :left } else { :right })
    }

    for _ in 0..depth { _ = reach.slide(edit oven, :inward) }
    oven.pick_up_or_set_down() catch _ { panic("the pizza is over the stone") }
    for _ in 0..170 { oven.tick() }
  }

  oven
}

// This is baked during the build, so that the menu opens at once. The build warns if that takes too
// long, as it would with about a quarter more ticks.
const oven_on_display = display_oven()

pub fn menu(chosen: Crowd, look: Look) -> Frame {
  var frame = labels.blank_page()
  (width, height) = scene.size(2)
  scene.draw(edit frame, Area { column: 0, row: 1, width, height }, look, oven_on_display, 0)

  left = width + 2
  frame.put(left, 2, labels.title, heading)
  frame.put(left, 4, "The oven is hot. What", plain)
  frame.put(left, 5, "kind of night is it?", plain)
  for index, crowd in Crowd.all {
    (marker, style) = if crowd == chosen { ("> ", labels.badge) } else { ("  ", plain) }
    frame.put(left, 7 + index * 3, "{marker}{crowd.title} ", style)
    frame.put(left + 2, 8 + index * 3, "{crowd.guests} orders", faint)
  }

  frame.put(left, 17, "↑↓ choose   Enter open", faint)
  frame.put(left, 18, "q quit", faint)
  frame
}

const keys = [
  ("arrows, wasd", "Move the paddle. With Shift it goes four times as far."),
  ("Tab", "Slide the blade under the next pizza that it can reach."),
  ("Space", "Pick up the pizza over the blade, or set it down."),
  ("z x", "Turn it by a slice. With Shift it goes half way round."),
  ("c", "Lift it into the dome to brown the top, or lower it."),
  ("Enter", "Make the next pizza, or serve the one you've brought out."),
  ("1 to 6", "Do the same for the ticket that you choose."),
  ("f", "Fetch a log. Space feeds it to the fire, from two tiles."),
  ("b", "Bin the pizza that you've brought out, or put a log back."),
  ("p, Esc, q", "Stop the clock, and show this page."),
]

const advice = """
  Flames brown the tops that are nearest, so turn each pizza.
  The stone browns the bottoms and goes cold doing it. Blue stone is cold.
  The paddle can't pass through a pizza. Go around, or move it aside.
  The fire is 40%, plus 30 for each log. It holds three, and each lasts 1:30.
  A weak fire browns tops and warms stone slowly. No log fits under a pizza.
  The top line has its strength, the time until it drops, and the woodpile.
  Browning runs from 0.0 to 9.9, and never goes back.
  A pizza is only as good as its worst slice, top or bottom:
  ★★★ within 0.7 of the order    ★★☆ within 1.4    ★☆☆ within 2.4
  """

pub fn help() -> Frame {
  var frame = labels.blank_page()
  put_centered(edit frame, 0, "HOW TO COOK", heading)
  for index, line in advice.lines() { frame.put(4, 2 + index, line, plain) }
  for index, (key, action) in keys {
    frame.put(4, 12 + index, key, strong)
    frame.put(19, 12 + index, action, plain)
  }

  put_centered(edit frame, 23, "The clock has stopped. Press Enter to cook, or q to quit.", heading)
  frame
}

table review(percent_of_stars: Int) -> Str {
  90..=100 => "They'll be talking about this in Naples."
  65..=89  => "There'll be a queue next Friday."
  35..=64  => "The rent is paid, just."
  else     => "The fire won tonight."
}

pub fn takings(night: Night) -> Frame {
  var frame = labels.blank_page()
  possible = night.visits.size * Grade.perfect.stars
  put_centered(edit frame, 2, "CLOSING TIME", heading)
  put_centered(
    edit frame,
    4,
    "${night.dollars()} in the till, and {night.stars()} of {possible} stars",
    strong,
  )
  put_centered(edit frame, 5, review(night.stars() * 100 / possible), plain)

  rows = night.visits.size.ceil_div(2)
  for index, visit in night.visits {
    order = visit.guest.order
    outcome =
      visit.grade().map(grade => "{labels.stars(grade)}  ${grade.dollars}") else "walked out"
    line = "{order.customer.pad_end(7)}{order.recipe.title.pad_end(12)}{outcome}"
    frame.put(8 + index / rows * 36, 8 + index % rows, line, plain)
  }

  put_centered(edit frame, 21, "Press n for another Friday, or q to quit.", faint)
  frame
}
