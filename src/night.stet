// One night's service: the guests, their tickets, and the oven that feeds them.
import ./crowd { Guest }
import ./floor
import ./order { Grade }
import ./oven { Oven }
import ./pizza { Pizza, Recipe, Spin }
import ./reach { Direction }
import ./refusal { Refusal }
import ./ticket { Ticket, TicketNumber, max_tickets }
import ./ticks { ticks_per_second }

// How long a ticket stays on the rail after its guest has walked out.
const walkout_ticks = 3 * ticks_per_second

pub type Status = expected | waiting(Ticket) | served(Pizza) | walked_out(Ticket)

pub data Visit { guest: Guest, status: Status = :expected }

pub fn Visit.grade(self) -> Grade? {
  if @status is :served(pizza) { @guest.order.judge(pizza).grade } else { none }
}

// While a ticket is on the rail, no other can take its number or adopt its pizza.
pub fn Visit.ticket_on_rail(self, now: Int) -> Ticket? {
  match @status {
    :waiting(ticket) => ticket
    :walked_out(ticket) if now < ticket.deadline + walkout_ticks => ticket
    else => none
  }
}

// With a log on the paddle, setting down feeds the fire, and binning returns the log to the pile.
pub type Move =
  | slide(Direction)
  | pick_up_or_set_down
  | lift_or_lower
  | turn(Spin)
  | bin
  | fetch_log

pub type Night {
  pub readonly oven: Oven,
  pub readonly visits: List<Visit>,
  pub readonly now: Int = 0,  // in ticks
  next_arrival: Int = 0,
}
  // One pizza fills at most one order: no two guests were served the same one, and a pizza that's
  // been served isn't there to serve again.
  claim every j in 0..@visits.size {
    every i in 0..j {
      served_id(@visits[i]) is none or served_id(@visits[i]) != served_id(@visits[j])
    }
  }
  claim every visit in @visits {
    if served_id(visit) is some(id) { @oven.is_rid_of(id) }
  }

  // No two guests have the same ticket number or the same pizza, so six wait at most. A guest still
  // has both for three seconds after walking out.
  claim every j in 0..@visits.size {
    every i in 0..j { share_nothing(@visits[i], @visits[j], @now) }
  }
  claim every visit in @visits {
    if recent_ticket(visit, @now)?.pizza_id is some(id) { id < @oven.next_id }
  }

  // An order that's been filled stays filled, by the same pizza.
  claim every method {
    @visits.size == old @visits.size and every i, visit in old @visits {
      if visit.status is :served(_) { @visits[i] == visit }
    }
  }

  // No guest or order ever changes, and nothing but serving fills an order.
  claim every method {
    every i, visit in old @visits { @visits.get(i)?.guest == visit.guest }
  }
  claim every method except [serve] {
    every i, visit in @visits {
      if visit.status is :served(_) { (old @visits).get(i) == visit }
    }
  }

  // A waiting guest keeps their pizza while it's in the oven, unless they're made another.
  claim every method except [make] {
    every i, visit in old @visits { keeps_pizza(@visits[i], visit, @oven.pizzas) }
  }

  // No ticket is given a pizza that's already too dark to earn it a star.
  claim every method {
    every i, visit in old @visits { gains_nothing_burnt(@visits[i], visit, @oven.pizzas) }
  }

  // Making, moving and serving pizzas take no time, and leave every slice and cold patch alone.
  claim every method except [tick] { @now == old @now and @oven.has_not_cooked_since(old @oven) }

  // Nor do they change the fire, unless a log is carried to it.
  claim every method except [tick] {
    @oven.fire == old @oven.fire or @oven.has_fed_fire_since(old @oven)
  }

spec fn served_id(visit: Visit) -> Int? {
  if visit.status is :served(pizza) { some(pizza.id) } else { none }
}

spec fn ticket_number(visit: Visit) -> Int? {
  if visit.status is :waiting(ticket) { some(ticket.number) } else { none }
}

spec fn recent_ticket(visit: Visit, now: Int) -> Ticket? {
  if visit.status is :walked_out(ticket) and now - ticket.deadline < 30 { return ticket }
  if visit.status is :waiting(ticket) { ticket } else { none }
}

spec fn share_nothing(a: Visit, b: Visit, now: Int) -> Bool {
  first = recent_ticket(a, now) else return true
  second = recent_ticket(b, now) else return true
  first.number != second.number and (first.pizza_id is none or first.pizza_id != second.pizza_id)
}

spec fn Visit.pizza_id(self) -> Size? {
  if @status is :waiting(ticket) { ticket.pizza_id } else { none }
}

// Nothing about the visit has changed, except perhaps which pizza is meant for it.
spec fn is_undisturbed(visit: Visit, before: Visit) -> Bool {
  if visit.status is :waiting(ticket) and before.status is :waiting(was) {
    return visit.guest == before.guest and ticket == Ticket { ..was, pizza_id: ticket.pizza_id }
  }

  visit == before
}

spec fn keeps_pizza(visit: Visit, before: Visit, pizzas: [Pizza]) -> Bool {
  visit.status is not :waiting(_) or every pizza in pizzas {
    if before.pizza_id() == some(pizza.id) { visit.pizza_id() == some(pizza.id) }
  }
}

spec fn gains_nothing_burnt(visit: Visit, before: Visit, pizzas: [Pizza]) -> Bool {
  visit.pizza_id() == before.pizza_id() or every pizza in pizzas {
    if visit.pizza_id() == some(pizza.id) { visit.guest.order.may_yet_earn_a_star(pizza) }
  }
}

// Each ticket that has no pizza in the oven, oldest first, adopts the oldest spare of its recipe
// that isn't too dark for it.
fn adopt_spares(edit visits: [Visit], pizzas: [Pizza], now: Int) {
  proved require every j, pizza in pizzas {
    every i in 0..j { pizzas[i].id < pizza.id }
  }

  claim every i, visit in old visits {
    is_undisturbed(visits[i], visit)
      and keeps_pizza(visits[i], visit, pizzas)
      and gains_nothing_burnt(visits[i], visit, pizzas)
  }

  for index in 0..visits.size {
    :waiting(ticket) = visits[index].status else continue
    if pizzas.any(pizza => some(pizza.id) == ticket.pizza_id) { continue }
    order = visits[index].guest.order
    spare = pizzas.first_where(pizza => {
      pizza.recipe == order.recipe
        and not order.is_too_dark(pizza)
        and not visits.any(visit => visit.ticket_on_rail(now)?.pizza_id == some(pizza.id))
    })

    visits[index].status = :waiting(Ticket { ..ticket, pizza_id: spare?.id })
  }
}

pub fn Night.new(guests: [Guest]) -> Night {
  claim result.now == 0 and result.visits.size == guests.size
  claim every i, guest in guests {
    result.visits[i].guest == guest and may_follow(result.visits[i].status, Visit { guest }, 0)
  }

  var night = Night { oven: Oven.new(), visits: guests.map(guest => Visit { guest }) }
  night.take_next_order()
  night
}

// The index of the visit that this ticket is for.
pub fn Night.find_ticket(self, number: TicketNumber) -> Size? {
  @visits.find_where(visit => visit.status is :waiting(ticket) and ticket.number == number)
}

fn Night.free_number(self) -> TicketNumber? {
  for number in 1..=max_tickets {
    if not @visits.any(visit => visit.ticket_on_rail(@now)?.number == some(number)) {
      return number
    }
  }

  none
}

// The next guest comes early if nobody is waiting, and late if every ticket is in use.
fn Night.take_next_order(edit self) {
  claim every i, visit in old @visits {
    @visits[i] == visit
      or (visit.status is :expected and may_follow(@visits[i].status, visit, @now))
  }

  if @now < @next_arrival and @visits.any(visit => visit.status is :waiting(_)) { return }
  index = @visits.find_where(visit => visit.status is :expected) else return
  number = @free_number() else return
  @visits[index].status =
    :waiting(Ticket { number, deadline: @now + @visits[index].guest.patience })
  @next_arrival = @now + @visits[index].guest.gap
}

// A guest's patience starts with their ticket. They walk out just when it ends, and don't come
// back.
spec fn may_follow(status: Status, before: Visit, now: Int) -> Bool {
  match before.status {
    :expected => status is :expected
      or (status is :waiting(ticket) and ticket.deadline == now + before.guest.patience)
    :waiting(ticket) => if now < ticket.deadline {
      is_undisturbed(Visit { ..before, status }, before)
    } else {
      status == :walked_out(ticket)
    }
    :served(_) | :walked_out(_) => status == before.status
  }
}

pub fn Night.tick(edit self) {
  claim @now == old @now + 1 and @oven.has_cooked_once_since(old @oven)
  claim every i, visit in old @visits { may_follow(@visits[i].status, visit, @now) }

  @now += 1
  @oven.tick()
  for edit visit in @visits {
    if visit.status is :waiting(ticket) and @now >= ticket.deadline {
      visit.status = :walked_out(ticket)
    }
  }

  @take_next_order()
  adopt_spares(edit @visits, @oven.pizzas, @now)
}

// A slide that's blocked isn't a failure. The paddle just stays where it is.
pub fn Night.work(edit self, move: Move) {
  claim every i, visit in old @visits { is_undisturbed(@visits[i], visit) }

  match move {
    :slide(direction) => _ = reach.slide(edit @oven, direction)
    :pick_up_or_set_down if @oven.has_log => @oven.feed_fire()
    :pick_up_or_set_down => @oven.pick_up_or_set_down()
    :lift_or_lower => @oven.lift_or_lower()
    :turn(spin) => @oven.turn(spin)
    :fetch_log => @oven.fetch_log()
    :bin if @oven.has_log => @oven.return_log()
    :bin => {
      _ = @oven.unload()
      adopt_spares(edit @visits, @oven.pizzas, @now)
    }
  }
}

pub fn Night.slide_under_first(edit self, pizzas: [Pizza]) -> Size? {
  claim @visits == old @visits and @oven.has_moved_only_the_paddle_since(old @oven)

  reach.slide_under_first(edit @oven, pizzas)
}

// Puts a raw pizza for this ticket on the paddle.
pub fn Night.make(edit self, number: TicketNumber) {
  claim succeeds
    == old (@find_ticket(number) is not none
      and @oven.hold is none
      and not @oven.has_log
      and @oven.pizzas.size < 6)
  claim if fails { self == old self }
  claim if succeeds and (old self).find_ticket(number) is some(index) {
    @oven.held()?.recipe == @visits[index].guest.order.recipe
  }

  // Nobody comes or goes, no ticket's time changes, and no other ticket loses its pizza.
  claim every i, visit in old @visits {
    is_undisturbed(@visits[i], visit)
      and (ticket_number(visit) == some(number) or keeps_pizza(@visits[i], visit, @oven.pizzas))
  }

  if @oven.has_log { fail Refusal.holding_log }
  index = @find_ticket(number) else fail Refusal.nobody_waiting(number)
  id = @oven.load(@visits[index].guest.order.recipe)
  if edit @visits[index].status is :waiting(ticket) { ticket.pizza_id = id }
  adopt_spares(edit @visits, @oven.pizzas, @now)
}

// Gives the pizza on the paddle to any ticket for its recipe. Returns the index of that visit.
pub fn Night.serve(edit self, number: TicketNumber) -> Size {
  claim succeeds
    == old (@oven.held() is some(pizza)
      and pizza.center.y >= floor.mouth_row
      and @find_ticket(number) is some(index)
      and @visits[index].guest.order.recipe == pizza.recipe)
  claim if fails { self == old self }
  claim if succeeds {
    (old @visits)[result].status is :waiting(ticket)
      and ticket.number == number
      and @visits[result].status is :served(pizza)
      and (old @oven).held() == some(pizza)
      and pizza.recipe == @visits[result].guest.order.recipe
  }

  claim if succeeds {
    every i, visit in old @visits { i == result or is_undisturbed(@visits[i], visit) }
  }

  index = @find_ticket(number) else fail Refusal.nobody_waiting(number)
  held = @oven.held() else fail Refusal.nothing_held
  wanted = @visits[index].guest.order.recipe
  if held.recipe != wanted { fail Refusal.wrong_recipe(number, wanted) }
  @visits[index].status = :served(@oven.unload())
  adopt_spares(edit @visits, @oven.pizzas, @now)
  index
}

pub fn Night.is_over(self) -> Bool {
  claim result == not any visit in @visits { visit.status is :expected | :waiting(_) }

  @visits.all(visit => visit.status is :served(_) | :walked_out(_))
}

spec fn Visit.dollars_due(self) -> Int {
  if @status is :served(pizza) { @guest.order.dollars_due(pizza) } else { 0 }
}

spec fn Visit.stars_due(self) -> Int {
  if @status is :served(pizza) { @guest.order.stars_due(pizza) } else { 0 }
}

pub fn Night.dollars(self) -> Int {
  claim result == @visits.sum(visit => visit.dollars_due())

  @visits.sum(visit => visit.grade()?.dollars else 0)
}

pub fn Night.stars(self) -> Int {
  claim result == @visits.sum(visit => visit.stars_due())

  @visits.sum(visit => visit.grade()?.stars else 0)
}
