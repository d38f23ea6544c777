import ./helpers { Cook, guests_for, night_of, two_rows }
import ./pizza { Recipe }

fn pairs(night: Night) -> List<(Int, Size?)> {
  slips(night).map(slip => (slip.number, slip.pizza_id))
}

test "a pizza is meant for the ticket that it was made for, even if an older one matches" {
  var night = night_of([:funghi, :funghi])
  night.make(2)
  expect pairs(night) == [(1, none), (2, some(0))]
}

test "serving one ticket with another's pizza swaps their pizzas" {
  var night = night_of([:funghi, :pepperoni, :funghi, :funghi])
  night.make(1)
  night.slide_by(:inward, 10)
  night.work(:pick_up_or_set_down)
  night.make(3)
  _ = night.serve(1)
  expect pairs(night) == [(2, none), (3, some(0)), (4, none)]
}

test "a ticket whose pizza was binned needs another" {
  var night = night_of([:funghi])
  night.make(1)
  night.work(:bin)
  expect pairs(night) == [(1, none)] and slip_for(night, 0) is none
}

test "a pizza whose guest is gone is a spare, and the oldest ticket for its recipe adopts it" {
  var guests =
    guests_for([:funghi, :pepperoni, :pepperoni, :pepperoni, :pepperoni, :funghi, :funghi])
  guests[0].patience = 100
  var night = Night(guests)
  night.make(1)
  for _ in 0..130 { night.tick() }

  // The newest guest has taken over number 1.
  expect pairs(night) == [(2, none), (3, none), (4, none), (5, none), (6, some(0)), (1, none)]
}

test "of two spares, a ticket adopts the older" {
  var night = Night(guests_for([:funghi, :funghi]))
  for spot in two_rows[..3] {
    night.make(1)
    night.set_down_at(spot)
  }

  night.tick()
  expect pairs(night) == [(1, some(2)), (2, some(0))]
}

type Patience = Int where 1 <= it <= 40
type Step = bake(TicketNumber) | bin(TicketNumber) | serve(TicketNumber, TicketNumber) | wait

fn Step.makes(self) -> TicketNumber? {
  if self is :bake(number) | :bin(number) | :serve(number, _) { number } else { none }
}

// The caller passes the time for a wait. Returns the night as it was between making the step's
// pizza and using it, or none if there was no such ticket or no room.
fn Step.play(self, edit night: Night) -> Night? {
  if @makes() is some(number) {
    night.make(number) catch _ { return none }
  }

  made = night
  match self {
    :bake(_) => night.set_down_at(two_rows[night.oven.pizzas.size - 1])
    :bin(_) => night.work(:bin)
    :serve(_, number) => _ = night.serve(number) catch _ { night.work(:bin) }
    :wait => {}
  }

  made
}

// Only making a ticket a new pizza takes the old one from it, while both are still there.
fn has_kept_pizzas(now: Night, before: Night, remade: TicketNumber? = none) -> Bool {
  slips(before).all(was => {
    slip = slips(now).first_where(open => open.order == was.order) else return true
    is_in_oven = now.oven.pizzas.any(pizza => some(pizza.id) == was.pizza_id)
    slip.pizza_id == was.pizza_id or not is_in_oven or remade == some(was.number)
  })
}

test "a ticket keeps its pizza, whatever happens to the other tickets and pizzas" (
  patience: [Patience; 7],
  steps: List<Step>,
) {
  var guests = guests_for([Recipe.funghi, :funghi, :pepperoni, :funghi, :funghi, :funghi, :funghi])
  for index, edit guest in guests { guest.patience = 5 + patience[index] }
  var night = Night(guests)
  for _ in 0..5 { night.tick() }

  for step in steps.first_items(30) {
    before = night
    made = step.play(edit night) else continue
    if step is :wait {
      for _ in 0..5 { night.tick() }
    }

    expect has_kept_pizzas(made, before, remade: step.makes()) and has_kept_pizzas(night, made)
  }
}

// A night, and a record of its walkouts that's kept by watching the rail from outside.
type Watch { night: Night, gone: List<(Slip, Int)> = [] }

fn Watch.just_gone(self) -> List<Slip> {
  @gone.filter(((_, time)) => @night.now - time < 30).map(((slip, _)) => slip)
}

fn Watch.has_passed_nothing_on(self) -> Bool {
  @just_gone().all(left => slips(@night).all(slip => {
    slip.number != left.number and (left.pizza_id is none or slip.pizza_id != left.pizza_id)
  }))
}

fn Watch.wait(edit self, ticks: Int) {
  for _ in 0..ticks {
    due = slips(@night).filter(slip => slip.ticks_left == 1)
    @night.tick()
    for slip in due { @gone.push((slip, @night.now)) }
    expect @has_passed_nothing_on()
    expect Set.of(walkouts(@night)) == Set.of(@just_gone()
      .map(slip => Walkout { number: slip.number, customer: slip.order.customer }))
  }
}

test "for three seconds after any walkout, no ticket gets its number or its pizza" (
  patience: [Patience; 7],
  steps: List<Step>,
) {
  var guests = guests_for([Recipe.funghi; 7])
  for index, edit guest in guests { guest.patience = 2 * patience[index] }
  var watch = Watch { night: Night(guests) }

  for step in steps.first_items(20) {
    watch.wait(if step is :wait { 10 } else { 1 })
    _ = step.play(edit watch.night)
    expect watch.has_passed_nothing_on()
  }

  while not watch.night.is_over() { watch.wait(1) }
}

test "pizzas are named by number, lowest first, and then the spares are counted" {
  var night = night_of([Recipe.funghi, :funghi, :funghi, :pepperoni])
  for index, number in [4, 4, 1] {
    night.make(number)
    night.set_down_at(two_rows[index])
  }

  expect name_pizzas(night, night.oven.pizzas) == "#1, #4, 1 spare"
}
