// What a customer asks for, and how they judge what they get.
import ./pizza { Browning, Pizza, Recipe, Slice, slice_count }

// Browning as the player reads it, in tenths from 0.0 to 9.9. Pizzas are graded on these same
// numbers, so a grade never hangs on a digit that isn't shown.
pub type Shade = Int where 0 <= it <= 99

const browning_per_shade = 1000

fn shade_of(browning: Browning) -> Shade { browning / browning_per_shade }

pub table Doneness | shade: Shade {
  light            | 40
  golden           | 55
  charred          | 70
}

pub fn Doneness.browning(self) -> Browning { @shade * browning_per_shade }

pub data Order { customer: Text, recipe: Recipe, top: Doneness, bottom: Doneness }

pub type Side = top | bottom

pub fn Side.shade(self, slice: Slice) -> Shade {
  shade_of(if self is :top { slice.top } else { slice.bottom })
}

pub fn Order.wants(self, side: Side) -> Doneness {
  if side is :top { @top } else { @bottom }
}

// How much darker than ordered this side of a slice is. It's negative if the side is too pale.
pub fn Order.excess(self, slice: Slice, side: Side) -> Int {
  side.shade(slice) - @wants(side).shade
}

pub fn Order.worse_side(self, slice: Slice) -> Side {
  if @excess(slice, :top).abs() >= @excess(slice, :bottom).abs() { :top } else { :bottom }
}

pub fn Order.miss(self, slice: Slice) -> Int { @excess(slice, @worse_side(slice)).abs() }

pub table Grade | stars: Int | dollars: Int | title: Str {
  perfect       | 3          | 20           | "Perfetto!"
  good          | 2          | 14           | "Good"
  passable      | 1          | 8            | "Passable"
  sent_back     | 0          | 0            | "Sent back"
}

pub fn grade_of(miss: Int) -> Grade {
  if miss <= 7 {
    :perfect
  } else if miss <= 14 {
    :good
  } else if miss <= 24 {
    :passable
  } else {
    :sent_back
  }
}

pub data Verdict { grade: Grade, worst_slice: Size }

// The stars that a slice would get if it were the whole pizza.
spec fn stars_for(order: Order, slice: Slice) -> Int {
  top = (slice.top / 1000 - order.top.shade).abs()
  bottom = (slice.bottom / 1000 - order.bottom.shade).abs()
  if top > 24 or bottom > 24 { return 0 }
  if top > 14 or bottom > 14 { return 1 }
  if top > 7 or bottom > 7 { 2 } else { 3 }
}

// The most stars that every slice deserves.
pub spec fn Order.stars_due(self, pizza: Pizza) -> Int {
  if every slice in pizza.slices { stars_for(self, slice) >= 3 } { return 3 }
  if every slice in pizza.slices { stars_for(self, slice) >= 2 } { return 2 }
  if every slice in pizza.slices { stars_for(self, slice) >= 1 } { 1 } else { 0 }
}

pub spec fn Order.dollars_due(self, pizza: Pizza) -> Int {
  match @stars_due(pizza) {
    3 => 20
    2 => 14
    1 => 8
    else => 0
  }
}

// It would earn a star if every side that's too pale were browned as ordered.
pub spec fn Order.may_yet_earn_a_star(self, pizza: Pizza) -> Bool {
  every slice in pizza.slices {
    top = max(slice.top, @top.browning())
    bottom = max(slice.bottom, @bottom.browning())
    stars_for(self, Slice { top, bottom }) >= 1
  }
}

// Browning never reverses, so nothing that the cook does could then earn a star.
pub fn Order.is_too_dark(self, pizza: Pizza) -> Bool {
  claim result == not @may_yet_earn_a_star(pizza)

  // Nobody is told to bin a pizza that would pay.
  claim if result { @dollars_due(pizza) == 0 }

  pizza.slices.any(
    slice => grade_of(max(@excess(slice, :top), @excess(slice, :bottom))) is :sent_back
  )
}

pub fn is_too_dark_for_anyone(pizza: Pizza) -> Bool {
  claim result == every order: Order { not order.may_yet_earn_a_star(pizza) }

  darkest = Order { customer: "", recipe: pizza.recipe, top: :charred, bottom: :charred }
  darkest.is_too_dark(pizza)
}

pub fn Order.judge(self, pizza: Pizza) -> Verdict {
  claim never panics
  claim result.grade.stars == @stars_due(pizza) and result.grade.dollars == @dollars_due(pizza)
  claim result.worst_slice < slice_count
  claim result.grade.stars == stars_for(self, pizza.slices[result.worst_slice])
  claim every slice in pizza.slices { result.grade.stars <= stars_for(self, slice) }

  // Nobody pays for a pizza that's raw or charcoal anywhere.
  claim every slice in pizza.slices {
    if min(slice.top, slice.bottom) <= 15_000 or max(slice.top, slice.bottom) >= 95_000 {
      result.grade.dollars == 0
    }
  }

  worst_slice = pizza.slices.find_max_by(slice => @miss(slice)) else panic("a pizza has slices")
  Verdict { grade: grade_of(@miss(pizza.slices[worst_slice])), worst_slice }
}
