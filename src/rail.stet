// The rail of open tickets, and which pizza is meant for each.
import ./night { Night, TicketNumber }
import ./order { Order }

pub data Slip { number: TicketNumber, order: Order, ticks_left: Int, pizza_id: Size? }

// The open tickets, oldest first.
pub fn slips(night: Night) -> List<Slip> {
  night.visits.filter_map(visit => {
    :waiting(ticket) = visit.status else return none
    Slip {
      number: ticket.number,
      order: visit.guest.order,
      ticks_left: ticket.deadline - night.now,
      pizza_id: ticket.pizza_id,
    }
  })
}

// Returns none for a pizza that nobody is waiting for.
pub fn slip_for(night: Night, pizza_id: Size) -> Slip? {
  slips(night).first_where(slip => slip.pizza_id == some(pizza_id))
}
