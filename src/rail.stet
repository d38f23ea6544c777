// The rail of open tickets, and which pizza is meant for each.
import ./night { Night }
import ./order { Order }
import ./pizza { Pizza }
import ./ticket { TicketNumber, max_tickets }

pub data Slip {
  number: TicketNumber,
  order: Order,
  ticks_left: Int,
  pizza_id: Size?,
  is_burnt: Bool,
}

// The open tickets, oldest first.
pub fn slips(night: Night) -> List<Slip> {
  // A ticket is burnt just when its own pizza is too dark to earn it a star.
  claim every slip in result {
    slip.is_burnt == any pizza in night.oven.pizzas {
      slip.pizza_id == some(pizza.id) and not slip.order.may_yet_earn_a_star(pizza)
    }
  }

  night.visits.filter_map(visit => {
    :waiting(ticket) = visit.status else return none
    Slip {
      number: ticket.number,
      order: visit.guest.order,
      ticks_left: ticket.deadline - night.now,
      pizza_id: ticket.pizza_id,
      is_burnt: night.oven.pizzas.any(
        pizza => ticket.pizza_id == some(pizza.id) and visit.guest.order.is_too_dark(pizza)
      ),
    }
  })
}

pub data Walkout { number: TicketNumber, customer: Text }

// The guests who have only just walked out, and so still have a place on the rail.
pub fn walkouts(night: Night) -> List<Walkout> {
  night.visits.filter_map(visit => {
    if visit.status is not :walked_out(_) { return none }
    ticket = try visit.ticket_on_rail(night.now)
    Walkout { number: ticket.number, customer: visit.guest.order.customer }
  })
}

// Returns none for a pizza that nobody is waiting for.
pub fn slip_for(night: Night, pizza_id: Size) -> Slip? {
  slips(night).first_where(slip => slip.pizza_id == some(pizza_id))
}

// The round goes by ticket number, and then through the spares, oldest first. This is one lap of
// it, from just after the pizza that's over the blade, and without that one.
pub fn rest_of_round(night: Night) -> List<Pizza> {
  oven = night.oven
  round = oven.pizzas.sorted_by(pizza => {
    (slip_for(night, pizza.id).map(slip => Int(slip.number)) else max_tickets + 1, pizza.id)
  })

  here = round.find_where(pizza => oven.paddle.is_under(pizza.center)) else return round
  round[here + 1..] + round[..here]
}

// Names these pizzas by their tickets, lowest first, and then counts the spares: "#1, #4, 1 spare".
pub fn name_pizzas(night: Night, pizzas: [Pizza]) -> Text {
  numbers = pizzas.filter_map(pizza => slip_for(night, pizza.id)?.number).sorted()
  var names = numbers.map(number => "#{number}")
  spares = pizzas.size - numbers.size
  if spares > 0 { names.push(spares.with_noun("spare", "spares")) }
  names.join(", ")
}
