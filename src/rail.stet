// The rail of open tickets, and which pizza is meant for each. That's only advice to the player,
// who may serve a pizza to any ticket for its recipe.
import ./night { Night, TicketNumber }
import ./order { Order }

pub data Slip { number: TicketNumber, order: Order, ticks_left: Int, pizza_id: Size? }

// The open tickets, oldest first. One whose own pizza is gone, or isn't made yet, adopts a spare of
// the same recipe.
pub fn slips(night: Night) -> List<Slip> {
  var open = List<Slip>(), spares = copy night.oven.pizzas
  for visit in night.visits {
    :waiting(ticket) = visit.status else continue
    own = spares.find_where(pizza => some(pizza.id) == ticket.made)
    open.push(Slip {
      number: ticket.number,
      order: visit.guest.order,
      ticks_left: ticket.deadline - night.now,
      pizza_id: own.map(index => spares.remove(index).id),
    })
  }

  for edit slip in open {
    if slip.pizza_id is none
        and spares.find_where(pizza => pizza.recipe == slip.order.recipe) is some(index) {
      slip.pizza_id = spares.remove(index).id
    }
  }

  open
}

// Returns none for a pizza that nobody is waiting for.
pub fn slip_for(night: Night, pizza_id: Size) -> Slip? {
  slips(night).first_where(slip => slip.pizza_id == some(pizza_id))
}
