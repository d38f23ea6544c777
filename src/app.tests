import random
import ./helpers { Cook, Packing, cooking_for, crammed, guests_for, two_rows }
import ./hints
import ./pizza { Recipe }
import ./reach { Direction }

test "Enter makes no second pizza for a ticket, and gives a spare to nobody" {
  var app = cooking_for(guests_for([:funghi]))
  app.use_next_ticket()
  app.slide_by(:inward, 14)
  app.work(:pick_up_or_set_down)
  app.use_next_ticket()
  expect app.notice() == "Every ticket has its pizza already." and app.night.oven.pizzas.size == 1

  // Making another by number leaves the first as a spare.
  app.use_ticket(1)
  app.slide_by(:inward, 7)
  app.slide_by(:right, 6)
  app.work(:pick_up_or_set_down)
  app.tick()
  app.slide_by(:left, 6)
  app.slide_by(:inward, 7)
  app.work(:pick_up_or_set_down)
  app.slide_by(:outward, 14)
  app.use_next_ticket()
  expect app.notice() is some(notice) and notice.starts_with("That pizza is a spare")

  app.use_ticket(1)
  expect app.screen is :served(_, pizza) and pizza.id == 0
}

test "Enter serves an adopted pizza to its own guest, though an older one has become a spare" {
  var guests = guests_for([Recipe.funghi; 5])
  for index in 0..3 { guests[index].patience = [10, 20, 80][index] }
  var app = cooking_for(guests)
  for _ in 0..4 { app.tick() }
  for spot in two_rows[..2] {
    app.use_next_ticket()
    app.night.set_down_at(spot)
  }

  // Ada and Bea walk out, so Carlo adopts the first pizza, and Dev the one over the blade.
  while app.night.now < 60 { app.tick() }
  expect rail.slip_for(app.night, 1)?.order.customer == "Dev"

  // Carlo walks out too, while Dev's is being brought out.
  app.work(:pick_up_or_set_down)
  while app.night.now < 120 { app.tick() }
  app.slide_by(:outward, 14)
  app.use_next_ticket()
  expect app.screen is :served(order, _) and order.customer == "Dev"
}

test "Enter works whenever a hint says to press it, however full the oven and the rail are" {
  (pizzas, tickets, tiles_out) = (each(1..=6), each(1..=2), each(0, 2, 3, 15))
  var app = cooking_for(guests_for([Recipe.funghi, :pepperoni][..tickets]))
  for spot in two_rows[..pizzas] {
    app.use_ticket(1)
    app.night.set_down_at(spot)
  }

  if each(false, true) { app.tick() }
  if each(false, true) { app.work(:pick_up_or_set_down) }
  app.slide_by(:outward, tiles_out)

  if hints.hint(app.night).contains("Press Enter") {
    app.use_next_ticket()
    expect app.notice() is none
  }
}

// Takes the blade straight at a pizza, and tries to bring that out and serve it.
fn App.fetch(edit self, pizza: Pizza) {
  @come_out()
  @work(:bin)
  offset = pizza.center.minus(@night.oven.paddle.blade)
  @slide_by(if offset.x < 0 { :left } else { :right }, offset.x.abs())
  @slide_by(if offset.y < 0 { :inward } else { :outward }, offset.y.abs())
  if @night.oven.hold is none { @work(:pick_up_or_set_down) }
  @come_out()
  @use_next_ticket()

  // Enter serves no spare, so that takes a number.
  held = @night.oven.held() else return
  slip = rail.slips(@night).first_where(open => open.order.recipe == held.recipe) else return
  @use_ticket(slip.number)
}

fn App.blunder(edit self, edit rng: random.Rng) {
  match rng.below(10) {
    0 => @use_next_ticket()
    1 => @use_ticket(1 + rng.below(6))
    2 => if rng.choice(@night.oven.pizzas) is some(pizza) { @fetch(pizza) }
    3 => @work([Move.lift_or_lower, :turn(:clockwise), :bin][rng.below(3)])
    4 => @slide_by(Direction.all[rng.below(4)], rng.below(9))
    else => {
      @use_ticket(1 + rng.below(6))
      @slide_by(:inward, 6 + rng.below(10))
      @swerve(edit rng, 10)
      @work(:pick_up_or_set_down)
    }
  }
}

fn is_just_left(night: Night, pizza: Pizza) -> Bool {
  night.visits.any(visit => {
    visit.status is :walked_out(ticket)
      and ticket.pizza_id == some(pizza.id)
      and night.now - ticket.deadline < 30
  })
}

// A pizza is meant for one ticket at most, of its own recipe, and none is left spare while a ticket
// could use it, unless its guest has only just walked out.
fn has_sound_rail(night: Night) -> Bool {
  slips = rail.slips(night)
  pizzas = night.oven.pizzas
  for slip in slips {
    if slip.pizza_id is some(id)
        and not pizzas.any(pizza => pizza.id == id and pizza.recipe == slip.order.recipe) {
      return false
    }
  }

  pizzas.all(pizza => match slips.count(slip => slip.pizza_id == some(pizza.id)) {
    0 => is_just_left(night, pizza)
      or not slips.any(
        slip => slip.pizza_id is none
          and slip.order.recipe == pizza.recipe
          and not slip.order.is_too_dark(pizza)
      )
    1 => true
    else => false
  })
}

test "a blundering cook gets to closing time, and the rail is always sound" {
  (crowd, seed) = (each(Crowd.all), each(0..4))
  var app = cooking_for(crowd.invite(seed)), rng = random.new(seed)
  while app.screen is not :takings {
    expect app.night.now < 20_000
    app.blunder(edit rng)
    expect has_sound_rail(app.night)

    if app.screen is :served(_, _) { app.close_card() }
    for _ in 0..50 {
      if app.screen is :cooking { app.tick() }
    }
  }

  expect rail.slips(app.night).is_empty()
  expect app.night.visits.any(visit => visit.status is :served(_))
  expect not app.night.visits.any(visit => visit.status is :expected)
}

test "each Tab names just the pizzas between where it started and where it stopped" {
  var app = crammed(each(Packing.all), each(0..16))
  for _ in 0..3 {
    round = rail.rest_of_round(app.night)
    app.go_to_next_pizza()
    stop = round.find_where(pizza => app.night.oven.paddle.is_under(pizza.center)) else round.size

    var names = List<Text>()
    for slip in rail.slips(app.night).sorted_by(slip => slip.number) {
      if round[..stop].any(pizza => some(pizza.id) == slip.pizza_id) {
        names.push("#{slip.number}")
      }
    }

    match stop - names.size {
      0 => {}
      1 => names.push("1 spare")
      spares => names.push("{spares} spares")
    }

    expect app.notice() == if stop == 0 { none } else { some("Walled in: {names.join(", ")}.") }
  }
}

type Errand = idle | with_adas_pizza | with_beas_dough | at_a_full_fire | in_a_full_oven

// At 60 seconds a log burns out, Ada walks out, and Carlo comes for what she had ordered. He can
// adopt her pizza three seconds later. This is five seconds before all that.
fn before_much_happens(errand: Errand) -> App {
  var guests = guests_for([:funghi, :pepperoni, :funghi])
  (guests[1].patience, guests[1].gap) = (2000, 599)
  var app = cooking_for(guests)
  for _ in 0..549 { app.tick() }
  spots = if errand is :in_a_full_oven { two_rows[..] } else { two_rows[3..5] }
  for index, spot in spots {
    app.use_ticket(min(index + 1, 2))
    app.night.set_down_at(spot)
  }

  app.tick()
  match errand {
    :idle => {}
    :with_adas_pizza => {
      app.go_to_next_pizza()
      app.work(:pick_up_or_set_down)
      app.come_out()
    }
    :with_beas_dough => app.use_ticket(2)
    :at_a_full_fire => for _ in 0..2 {
      app.work(:fetch_log)
      app.slide_by(:inward, 11)
      app.slide_by(:left, 9)
      app.work(:pick_up_or_set_down)
    }
    :in_a_full_oven => app.come_out()
  }

  app
}

// Whether what the player reads is so. The other notices are about the paddle, which isn't moving.
fn is_so(notice: Str, night: Night) -> Bool {
  slips = rail.slips(night)
  if notice == "Every ticket has its pizza already." {
    slips.all(slip => slip.pizza_id is not none)
  } else if notice.starts_with("Nobody is waiting") {
    not slips.any(slip => notice.contains("#{slip.number}"))
  } else if notice.contains("#") {
    slips.any(slip => notice.contains("#{slip.number}"))
  } else if notice.starts_with("That pizza is a spare") {
    slips.all(slip => slip.pizza_id != night.oven.held()?.id)
  } else {
    notice != "The fire is full." or night.oven.fire.strength().percent == 130
  }
}

test "whatever is asked for, and whenever, a notice stays just while it's true, for three seconds" {
  var clock = before_much_happens(each(Errand.all))
  for start in [560, 571, 599, 600, 615, 630] {
    while clock.night.now < start { clock.tick() }
    for request in 0..8 {
      var app = copy clock
      match request {
        0 => app.use_next_ticket()
        1..=3 => app.use_ticket(request)
        4 => app.go_to_next_pizza()
        else => app.work([Move.pick_up_or_set_down, :fetch_log, :bin][request - 5])
      }

      notice = app.notice() else continue
      while app.night.now < start + 30 and is_so(notice, app.night) {
        expect app.notice() == notice
        app.tick()
      }

      expect app.night.now > start
      while app.night.now <= start + 30 {
        expect app.notice() is none
        app.tick()
      }
    }
  }
}
