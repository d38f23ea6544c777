// One line of advice on what to do next.
import ./floor
import ./night { Night }
import ./order { Order, Side, grade_of, is_too_dark_for_anyone }
import ./oven { capacity, height_of, is_out }
import ./pizza { Height, Pizza }
import ./rail

type Progress = too_pale | just_right | too_dark

// Too dark comes first, since it can't be mended.
fn progress(order: Order, pizza: Pizza, side: Side) -> Progress {
  excesses = pizza.slices.map(slice => order.excess(slice, side))
  faults = excesses.filter(excess => grade_of(excess.abs()) is not :perfect)
  if faults.any(excess => excess > 0) { return :too_dark }
  if faults.is_empty() { :just_right } else { :too_pale }
}

table advice(top: Progress, bottom: Progress, height: Height) -> Str {
  :just_right | :just_right | :on_stone => "Just right! Pick it up, and bring it out."
  :just_right | :just_right | _         => "Just right! Bring it out through the mouth."
  :too_dark   | _           | _         => "It's getting too dark. Turn it, or get it out."
  _           | :too_dark   | _         => "The bottom's too dark. Keep it off the stone."
  _           | :just_right | :in_dome  => "The top browns fast up here. Keep it turning."
  _           | :just_right | _         => "The bottom's done. Lift it to finish the top."
  :just_right | _           | :on_stone => "The top's done. Find hot stone far from the fire."
  _           | _           | :on_stone => "Turn the pale side to the fire now and then."
  _           | _           | _         => "Set it on hot stone with Space to cook the bottom."
}

table log_advice(is_by_the_fire: Bool, is_fire_full: Bool) -> Str {
  false | false => "Carry the log left to the fire, around any pizzas, and press Space."
  true  | false => "Press Space to put the log on the fire."
  _     | true  => "Three logs are burning. Wait for room, or bring this one out and press b."
}

fn spare_advice(pizza: Pizza) -> Text {
  if is_too_dark_for_anyone(pizza) {
    return "This one is a spare, and too dark for any order. Bring it out and bin it."
  }

  "This one is a spare. Bring it out and bin it, or keep it for a later ticket."
}

pub fn hint(night: Night) -> Text {
  strength = night.oven.fire.strength()
  if night.oven.has_log {
    return log_advice(floor.is_by_the_fire(night.oven.paddle.blade), strength is :roaring)
  }

  index = night.oven.touched() else {
    if strength is :embers and night.oven.woodpile > 0 {
      return "The fire is down to embers. Press f to fetch a log."
    }

    if rail.slips(night).any(slip => slip.pizza_id is none) {
      if night.oven.pizzas.size == capacity {
        return "A ticket is NEW, but the oven is full. Serve or bin a pizza first."
      }

      return "A ticket is NEW. Press Enter, or its number, to make that pizza."
    }

    return "Blue stone is cold, and cooks a bottom slowly until it recovers."
  }

  pizza = night.oven.pizzas[index]
  slip = rail.slip_for(night, pizza.id) else return spare_advice(pizza)
  if slip.is_burnt { return "Too dark to earn a star. Bring it out and bin it." }
  if is_out(pizza) {
    if pizza.is_dough() { return "Push it into the oven with ↑." }
    return "Press Enter to serve {slip.order.customer}, or b to bin it."
  }

  (top, bottom) = (progress(slip.order, pizza, :top), progress(slip.order, pizza, :bottom))
  advice(top, bottom, height_of(index, night.oven.hold))
}
