import ./helpers { night_of }

fn pairs(night: Night) -> List<(Int, Size?)> {
  slips(night).map(slip => (slip.number, slip.pizza_id))
}

test "a pizza is meant for the ticket that it was made for, even if an older one matches" {
  var night = night_of([:funghi, :funghi])
  night.make(2)
  expect pairs(night) == [(1, none), (2, some(0))]
}

test "serving one ticket with another's pizza swaps their pizzas" {
  var night = night_of([:funghi, :pepperoni, :funghi, :funghi])
  night.make(1)
  for _ in 0..10 { night.work(:slide(:inward)) }
  night.work(:pick_up_or_set_down)
  night.make(3)
  _ = night.serve(1)
  expect pairs(night) == [(2, none), (3, some(0)), (4, none)]
}

test "a ticket whose pizza was binned needs another" {
  var night = night_of([:funghi])
  night.make(1)
  night.work(:bin)
  expect pairs(night) == [(1, none)] and slip_for(night, 0) is none
}

test "a pizza whose guest is gone is a spare, and the oldest ticket for its recipe adopts it" {
  var night = night_of([:funghi, :pepperoni, :pepperoni, :pepperoni, :pepperoni, :funghi, :funghi])
  night.make(1)
  while night.visits[0].status is not :walked_out { night.tick() }

  // The newest guest has taken over number 1.
  expect pairs(night) == [(2, none), (3, none), (4, none), (5, none), (6, some(0)), (1, none)]
}
