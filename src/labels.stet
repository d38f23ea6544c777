// The size, wording and styles that several screens share.
import extra/tui { Frame, Style }
import ./order { Grade, grade_of }
import ./ticks { ticks_per_second }

// Every screen fits in this, and the game won't run in less.
pub const min_columns = 80
pub const min_rows = 24

pub const title = "SIX PIZZAS, ONE FIRE"

pub const plain = Style {}
pub const strong = Style { bold: true }
pub const faint = Style { dim: true }
pub const heading = Style { color: :numbered(208), bold: true }
pub const warning = Style { color: :numbered(203), bold: true }
pub const badge = Style { reverse: true, bold: true }
pub const active_badge = Style { color: :numbered(16), background: :numbered(51), bold: true }

pub fn tenths(amount: Size) -> Text { "{amount / 10}.{amount % 10}" }

pub fn countdown(ticks: Size) -> Text {
  seconds = ticks.ceil_div(ticks_per_second)
  "{seconds / 60}:{(seconds % 60).zero_pad(2)}"
}

pub fn stars(grade: Grade) -> Text {
  "★".repeat(grade.stars) + "☆".repeat(Grade.perfect.stars - grade.stars)
}

// Blue for too pale, green for just right and red for too dark.
pub fn excess_style(excess: Int) -> Style {
  background: u8 = match grade_of(excess.abs()) {
    :perfect => 77
    :good => if excess < 0 { 152 } else { 221 }
    :passable => if excess < 0 { 111 } else { 209 }
    :sent_back => if excess < 0 { 68 } else { 196 }
  }

  Style { color: :numbered(16), background: :numbered(background) }
}

// For the screens that stay the same size in a larger terminal.
pub fn blank_page() -> Frame { Frame.new((min_columns, min_rows)) }

pub fn put_centered(edit frame: Frame, row: Int, text: Str, style: Style) {
  frame.put((frame.columns - text.char_count()) / 2, row, text, style)
}

expect countdown(1) == "0:01" and countdown(1500) == "2:30"

test "a slice's label runs from blue through green to red" {
  expect [-25, -15, -8, -7, 7, 8, 15, 25].map(excess => excess_style(excess).background)
    == [68, 111, 152, 77, 77, 221, 209, 196].map(number => tui.Color.numbered(u8(number)))
}
