// How long a refusal stays on the screen: for three seconds, unless it stops being true.
import ./night { Night }
import ./rail
import ./refusal { Refusal }
import ./ticks { ticks_per_second }

const notice_ticks = 3 * ticks_per_second

pub type Notice { pub readonly refusal: Refusal, until: Int }

pub fn Notice.new(take refusal: Refusal, now: Int) -> Notice {
  Notice { refusal, until: now + notice_ticks }
}

pub fn Notice.has_lapsed(self, night: Night) -> Bool {
  night.now >= @until or not is_still_true(@refusal, night)
}

// Only time can have passed, since the player's next request clears any notice.
fn is_still_true(refusal: Refusal, night: Night) -> Bool {
  match refusal {
    :fire_full => night.oven.fire.strength() is :roaring
    :nobody_waiting(number) => night.find_ticket(number) is none
    :wrong_recipe(number, _) => night.find_ticket(number) is not none
    :spare => night.oven.held() is some(pizza) and rail.slip_for(night, pizza.id) is none
    :no_new_ticket => rail.slips(night).all(slip => slip.pizza_id is not none)
    :walled_in(pizzas, names) => rail.name_pizzas(night, pizzas) == names

    // Time moves no pizza or log, and doesn't bake dough on the paddle.
    :nothing_under | :nothing_held | :already_holding | :holding_pizza | :raw_dough => true
    :off_the_stone | :still_inside | :oven_full | :no_other_pizza => true
    :holding_log | :no_log | :empty_woodpile | :far_from_fire => true
  }
}
