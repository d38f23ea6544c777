// What the player is told when a request is refused, or only partly met, and how long that's true.
import ./night { Night, TicketNumber }
import ./oven { Refusal }
import ./pizza { Pizza, Recipe }
import ./rail

pub type Notice =
  | refused(Refusal)
  | nobody_waiting(TicketNumber)
  | wrong_recipe(TicketNumber, Recipe)
  | raw_dough
  | spare
  | no_new_ticket
  | walled_in(List<Pizza>, names: Text)

pub fn Notice.text(self) -> Text {
  match self {
    :refused(refusal) => refusal.message
    :nobody_waiting(number) => "Nobody is waiting on #{number}."
    :wrong_recipe(number, wanted) => "#{number} ordered a {wanted.title}."
    :raw_dough => "That's raw dough. Bake it on the stone first."
    :spare => "That pizza is a spare. Serve it by a ticket's number, keep it, or bin it."
    :no_new_ticket => "Every ticket has its pizza already."
    :walled_in(_, names) => "Walled in: {names}."
  }
}

// Only time can have passed, since the player's next request clears any notice. Time moves no pizza
// or log, and doesn't bake dough on the paddle.
pub fn Notice.is_still_true(self, night: Night) -> Bool {
  match self {
    :refused(:fire_full) => night.oven.fire.strength() is :roaring
    :refused(_) | :raw_dough => true
    :nobody_waiting(number) => night.find_ticket(number) is none
    :wrong_recipe(number, _) => night.find_ticket(number) is not none
    :spare => night.oven.held() is some(pizza) and rail.slip_for(night, pizza.id) is none
    :no_new_ticket => rail.slips(night).all(slip => slip.pizza_id is not none)
    :walled_in(pizzas, names) => rail.name_pizzas(night, pizzas) == names
  }
}
