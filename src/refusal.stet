// Every reason for which a key can be refused, and its wording. The code that finds the reason
// fails with it, and app catches it and tells the player.
import ./pizza { Pizza, Recipe }
import ./ticket { TicketNumber }

pub type Refusal =
  | nothing_under
  | nothing_held
  | already_holding
  | off_the_stone
  | still_inside
  | oven_full
  | holding_pizza
  | holding_log
  | no_log
  | empty_woodpile
  | far_from_fire
  | fire_full
  | nobody_waiting(TicketNumber)
  | wrong_recipe(TicketNumber, wanted: Recipe)
  | raw_dough
  | spare
  | no_new_ticket
  | no_other_pizza
  // Tab passed over these pizzas, and may have gone on to another. `names` is what the player read.
  // The pizzas are kept to tell when a walkout or an adoption has made those names wrong.
  | walled_in(pizzas: List<Pizza>, names: Text)

pub fn Refusal.message(self) -> Text {
  match self {
    :nothing_under => "Slide the blade under a pizza first."
    :nothing_held => "There's no pizza on the paddle."
    :already_holding => "There's a pizza on the paddle already."
    :off_the_stone => "Push it all the way onto the stone first."
    :still_inside => "Bring it out through the mouth first."
    :oven_full => "The oven holds six pizzas. Serve or bin one first."
    :holding_pizza => "Set that pizza down first."
    :holding_log => "There's a log on the paddle."
    :no_log => "There's no log on the paddle."
    :empty_woodpile => "The woodpile is empty."
    :far_from_fire => "Take the log to the fire, on the left."
    :fire_full => "The fire is full."
    :nobody_waiting(number) => "Nobody is waiting on #{number}."
    :wrong_recipe(number, wanted) => "#{number} ordered a {wanted.title}."
    :raw_dough => "That's raw dough. Bake it on the stone first."
    :spare => "That pizza is a spare. Serve it by a ticket's number, keep it, or bin it."
    :no_new_ticket => "Every ticket has its pizza already."
    :no_other_pizza => "No other pizza to go to."
    :walled_in(_, names) => "Walled in: {names}."
  }
}
