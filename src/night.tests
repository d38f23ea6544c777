import ./crowd { Crowd }
import ./floor { Point }
import ./helpers { Cook, guests_for, night_of, two_rows }
import ./order { Doneness, Order, Side }
import ./pizza { Slice, slice_count }

// A night that's over, in which these guests gave this many stars between them.
pub fn night_that_earned(stars: Int, guests: [Guest]) -> Night {
  var oven = Oven.new(), visits = List<Visit>()
  for index, guest in guests {
    _ = oven.load(guest.order.recipe)
    too_pale = [30_000, 20_000, 10_000, 0][(stars - 3 * index).clamp(0, 3)]
    slice = Slice {
      top: guest.order.top.browning() - too_pale,
      bottom: guest.order.bottom.browning(),
    }

    pizza = Pizza { ..oven.unload(), slices: [slice; slice_count] }
    visits.push(Visit { guest, status: :served(pizza) })
  }

  Night { oven, visits }
}

test "a pizza that's served can't be served again, nor its ticket filled again" {
  var night = night_of([:funghi, :funghi])
  night.make(1)
  expect night.serve(1) == 0
  expect night.serve(2) fails Refusal.nothing_held

  night.make(2)
  expect night.serve(1) fails Refusal.nobody_waiting(1)
}

test "a pizza can go to any ticket for its recipe, and to no other" {
  var night = night_of([:funghi, :pepperoni, :funghi])
  night.make(1)
  expect night.serve(2) fails Refusal.wrong_recipe(2, :pepperoni)
  expect night.serve(3) == 2
  expect night.find_ticket(1) == 0
}

// Bakes a margherita for 42 seconds, just right of the middle.
fn takings(turns_at_half_time: Int) -> Int {
  var night = night_of([:margherita])
  night.make(1)
  night.work(:slide(:right))
  night.slide_by(:inward, 8)
  night.work(:pick_up_or_set_down)
  for _ in 0..210 { night.tick() }
  for _ in 0..turns_at_half_time { night.work(:turn(:clockwise)) }
  for _ in 0..210 { night.tick() }
  night.work(:pick_up_or_set_down)
  night.slide_by(:outward, 8)
  _ = night.serve(1)
  night.dollars()
}

test "turning a pizza pays" {
  expect takings(turns_at_half_time: 4) == 20
  expect takings(turns_at_half_time: 0) == 8
}

test "each pizza in a crowded oven cooks just as it would alone" {
  recipes = [Recipe.margherita, :pepperoni, :funghi, :funghi, :margherita, :pepperoni]
  spots = two_rows[..each(2..=6)]
  var crowded = night_of(recipes)
  for index, spot in spots {
    crowded.make(index + 1)
    crowded.set_down_at(spot)
  }

  for _ in 0..30 { crowded.tick() }

  for index, spot in spots {
    var alone = night_of(recipes)
    alone.make(index + 1)
    alone.set_down_at(spot)
    for _ in 0..30 { alone.tick() }
    expect crowded.oven.pizzas[index].slices == alone.oven.pizzas[0].slices
    expect crowded.oven.stone.heat_at(spot) == alone.oven.stone.heat_at(spot)
    expect alone.oven.pizzas[0].slices.all(slice => slice.top > 0 and slice.bottom > 0)
  }
}

test "a guest walks out when their patience ends" {
  var night = night_of([:funghi])
  for _ in 0..599 { night.tick() }
  expect not night.is_over()

  night.tick()
  expect night.visits[0].status is :walked_out(_) and night.is_over() and night.dollars() == 0
}

test "a seventh guest waits for a free ticket, and loses no patience until then" {
  var night = night_of([Recipe.funghi; 7])
  for _ in 0..100 { night.tick() }
  expect night.visits[6].status is :expected

  night.make(4)
  _ = night.serve(4)
  night.tick()
  expect night.visits[6].status == :waiting(Ticket { number: 4, deadline: night.now + 600 })
}

test "a guest waits outside while every number shows a walkout, and loses no patience" {
  var night = night_of([Recipe.funghi; 7])
  while night.now < 629 { night.tick() }
  expect night.visits[6].status is :expected and not night.is_over()

  night.tick()
  expect night.visits[6].status == :waiting(Ticket { number: 1, deadline: 630 + 600 })
}

test "the pizza that a guest has just left can be binned" {
  var night = night_of([:funghi, :funghi])
  night.make(1)
  while night.now < 600 { night.tick() }
  night.work(:bin)
  expect night.oven.pizzas.is_empty()
}

test "the next guest comes at once if nobody is waiting" {
  var night = Night.new(guests_for([:funghi, :funghi]).map(guest => Guest { ..guest, gap: 500 }))
  night.tick()
  expect night.visits[1].status is :expected

  night.make(1)
  _ = night.serve(1)
  night.tick()
  expect night.find_ticket(1) == 1
}

test "while somebody is waiting, the next guest comes after their gap" {
  var night = Night.new(guests_for([:funghi, :funghi]).map(guest => Guest { ..guest, gap: 50 }))
  for _ in 0..49 { night.tick() }
  expect night.visits[1].status is :expected

  night.tick()
  expect night.find_ticket(2) == 1
}

test "orders pile up to a full rail, and a night ends even if nobody cooks" {
  var night = Night.new(each(Crowd.busy, Crowd.slammed).invite(1)), most_waiting = 0
  while not night.is_over() {
    expect night.now < 6000
    night.tick()
    most_waiting = max(most_waiting, night.visits.count(visit => visit.status is :waiting(_)))
  }

  expect most_waiting == 6
}

fn waiting_for_funghi(number: TicketNumber, top: Doneness, bottom: Doneness) -> Visit {
  order = Order { customer: "Ada", recipe: :funghi, top, bottom }
  Visit {
    guest: Guest { order, patience: 600, gap: 1 },
    status: :waiting(Ticket { number, deadline: 600 }),
  }
}

// A pale funghi, but for one slice.
fn funghi_with(id: Size, index: Size, slice: Slice) -> Pizza {
  var slices = [Slice { top: 20_000, bottom: 20_000 }; slice_count]
  slices[index] = slice
  Pizza { id, recipe: :funghi, center: Point(14, 8), slices }
}

fn has_pizza(visit: Visit, id: Size?) -> Bool {
  visit.status is :waiting(ticket) and ticket.pizza_id == id
}

test "a spare goes to the oldest ticket for which it isn't too dark" {
  (top, older, newer) = each(
    (79_000, some(0), none),
    (79_999, some(0), none),
    (80_000, none, some(0)),
    (94_999, none, some(0)),
    (95_000, none, none),
  )

  var visits = [waiting_for_funghi(2, :golden, :golden), waiting_for_funghi(1, :charred, :golden)]
  adopt_spares(edit visits, [funghi_with(0, 5, Slice { top, bottom: 20_000 })], 0)
  expect has_pizza(visits[0], older) and has_pizza(visits[1], newer)
}

test "a ticket passes over an older spare with one side of one slice too dark" {
  (index, ordered, side) = (each(0..slice_count), each(Doneness.all), each(Side.all))
  limit = ordered.browning() + 24_999
  (visit, too_dark, darkest) = match side {
    :top =>
      (waiting_for_funghi(1, ordered, :golden), Slice { top: limit + 1 }, Slice { top: limit })
    :bottom => (
      waiting_for_funghi(1, :golden, ordered),
      Slice { bottom: limit + 1 },
      Slice { bottom: limit },
    )
  }

  var visits = [visit]
  pizzas = [
    funghi_with(0, index, too_dark),
    funghi_with(1, index, darkest),
    funghi_with(2, index, Slice {}),
  ]
  adopt_spares(edit visits, pizzas, 0)
  expect has_pizza(visits[0], 1)
}

test "a ticket keeps a pizza that burns after it's adopted, and a burnt spare can be served" {
  var night = Night(guests_for([Recipe.funghi; 3]).map(guest => Guest { ..guest, patience: 6000 }))
  night.tick()
  night.make(1)
  night.set_down_at(Point(8, 8))
  night.make(1)
  night.set_down_at(Point(14, 10))
  for _ in 0..1500 { night.tick() }
  expect night.oven.pizzas.all(pizza => night.visits[1].guest.order.is_too_dark(pizza))
  expect has_pizza(night.visits[1], 0)

  // Ada is made another, so the pizza at the mouth becomes a spare.
  night.make(1)
  night.work(:bin)
  expect has_pizza(night.visits[0], none) and has_pizza(night.visits[2], none)

  night.slide_by(:inward, 8)
  night.work(:pick_up_or_set_down)
  night.slide_by(:outward, 8)
  expect night.serve(3) == 2 and night.visits[2].grade() == :sent_back
}

// Turns the only pizza once a second, until some slice has this side as ordered.
fn turn_until_done(edit night: Night, order: Order, side: Side) {
  while night.oven.pizzas[0].slices.all(slice => order.excess(slice, side) < 0) {
    night.work(:turn(:clockwise))
    for _ in 0..10 { night.tick() }
  }
}

// At five keys a second.
fn walk(edit night: Night, direction: Direction, tiles: Int) {
  for _ in 0..tiles {
    night.work(:slide(direction))
    for _ in 0..2 { night.tick() }
  }
}

// A night for each order that there is. From this tick, its guest waits no longer than on Payday.
fn night_of_each_order(start: Int) -> (Night, Order) {
  order = Order {
    customer: "Ada",
    recipe: each(Recipe.all),
    top: each(Doneness.all),
    bottom: each(Doneness.all),
  }

  var night = Night.new([Guest { order, patience: start + Crowd.slammed.patience * 10, gap: 0 }])
  for _ in 0..start { night.tick() }
  night.make(1)
  (night, order)
}

// Sets the pizza down until its bottom is done, and then lifts it until its top is.
fn finish_here(edit night: Night, order: Order) {
  night.work(:pick_up_or_set_down)
  turn_until_done(edit night, order, :bottom)
  night.work(:lift_or_lower)
  turn_until_done(edit night, order, :top)
  night.work(:lift_or_lower)
}

test "every order that a guest can give can be cooked perfectly, in time" {
  var (night, order) = night_of_each_order(start: 0)
  walk(edit night, :inward, 8)
  walk(edit night, :right, 9)
  night.work(:pick_up_or_set_down)

  // It's moved off its own cold patch part way, or a light top would be done before a dark bottom.
  turn_until_done(edit night, Order { ..order, bottom: :light }, :bottom)
  night.work(:pick_up_or_set_down)
  walk(edit night, :inward, 4)
  finish_here(edit night, order)

  walk(edit night, :outward, 6)
  walk(edit night, :left, 4)
  walk(edit night, :outward, 3)
  _ = night.serve(1)
  expect night.visits[0].grade() == :perfect
}

test "over embers too, every order can be cooked perfectly, in time" {
  var (night, order) = night_of_each_order(start: 900)
  expect night.oven.fire.strength() is :embers

  // Any nearer the fire, a light top would be too dark before a charred bottom was done.
  walk(edit night, :right, 4)
  walk(edit night, :inward, 10)
  finish_here(edit night, order)

  walk(edit night, :outward, 7)
  _ = night.serve(1)
  expect night.visits[0].grade() == :perfect
}
