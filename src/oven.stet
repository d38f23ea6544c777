// The pizzas in the oven, the stone under them, the fire beside them and the paddle among them.
// Only this module can move or cook a pizza that's in play.
import ./fire { Fire }
import ./floor { Point }
import ./paddle { Paddle, comes_through_mouth, counter_row, is_one_step, is_within, passes_clear }
import ./pizza {
  Height, Pizza, Recipe, Slice, Spin, is_baked_once, is_beneath, is_no_paler, slice_count,
}
import ./refusal { Refusal }
import ./stone { Stone }

pub const capacity = 6
pub const woodpile_size = 6

// Pizzas keep six tiles between their centers, which leaves just room for the handle.
const squared_spacing = 36

// A pizza covers this many tiles on each side of its center.
const reach = 2

// A pizza whose center is past this row hangs over the edge of the stone.
const last_baking_row = floor.mouth_row - 1 - reach

// Which of the oven's pizzas is on the paddle.
pub data Hold { index: Size, is_lifted: Bool = false }

pub type Oven {
  pub readonly pizzas: List<Pizza> = [],
  pub readonly paddle: Paddle,
  pub readonly hold: Hold? = none,
  pub readonly has_log: Bool = false,  // on the paddle
  pub readonly stone: Stone,
  pub readonly fire: Fire,
  pub readonly woodpile: Size = woodpile_size,
  pub readonly next_id: Size = 0,
}
  // No two pizzas overlap, and the paddle is clear of every pizza that its blade isn't under.
  claim nothing_collides(@paddle, @pizzas)

  // No pizza is over the fire or a wall, and nor is the middle of the blade.
  claim every pizza in @pizzas { has_floor_all_round(pizza.center) }
  claim floor.tile_at(@paddle.blade) is :stone | :counter

  // The handle never crosses the front wall.
  claim comes_through_mouth(@paddle)

  // A pizza that's been set down is wholly on the stone.
  claim every i, pizza in @pizzas { @hold?.index == some(i) or is_wholly_on_stone(pizza.center) }

  claim @pizzas.size <= 6

  // The held pizza is over the blade, and no other lies in the mouth.
  claim if @hold is some(hold) {
    hold.index < @pizzas.size and is_within(@paddle.blade, @pizzas[hold.index].center, 3)
  }
  claim every i, pizza in @pizzas { @hold?.index == some(i) or pizza.center.y <= last_baking_row }

  // No two pizzas have the same id.
  claim every j, pizza in @pizzas {
    pizza.id < @next_id and every i in 0..j { @pizzas[i].id < pizza.id }
  }

  // Each of the night's six logs is on the pile, on the paddle or has joined the fire's first two.
  claim @woodpile + (if @has_log { 1 } else { 0 }) + (@fire.logs.size - 2) == 6
  claim @fire.logs.size >= 2

  // A log is alone on the paddle, and is never under a pizza. Nor does it jump one.
  claim if @has_log {
    @hold is none and every pizza in @pizzas {
      not is_within(@paddle.blade, pizza.center, 3) and passes_clear(@paddle, pizza.center)
    }
  }
  claim every method {
    if old @has_log { is_one_step(old @paddle, @paddle) }
  }

  // Only time burns a log, and nothing but a log that's carried to the fire changes it otherwise.
  claim every method except [tick] { @fire == old @fire or @has_fed_fire_since(old self) }

  // The paddle never jumps, except when it's drawn out for a new pizza or a log, or to free it.
  claim every method except [load, fetch_log, draw_back] { is_one_step(old @paddle, @paddle) }

  // Browning never reverses.
  claim every method {
    every later in @pizzas {
      every earlier in old @pizzas {
        if later.id == earlier.id { is_no_paler(later, earlier) }
      }
    }
  }

  // Only time cooks. Nothing that the cook does browns a slice, or changes a cold patch.
  claim every method except [tick] { @has_not_cooked_since(old self) }

  // A pizza that has left never comes back.
  claim every method {
    @next_id >= old @next_id and every pizza in @pizzas {
      pizza.id >= old @next_id or any earlier in old @pizzas { earlier.id == pizza.id }
    }
  }

// This id was given to a pizza that has since left the oven.
pub spec fn Oven.is_rid_of(self, id: Int) -> Bool {
  id < @next_id and every pizza in @pizzas { pizza.id != id }
}

// The log that was on the paddle, beside the fire, has gone on it whole.
pub spec fn Oven.has_fed_fire_since(self, before: Oven) -> Bool {
  before.has_log
    and not @has_log
    and floor.is_within_reach_of_fire(before.paddle.blade)
    and @fire.logs == before.fire.logs + [900]
    and @paddle == before.paddle
}

// The stone and every slice are as they were, and any new pizza is raw.
pub spec fn Oven.has_not_cooked_since(self, before: Oven) -> Bool {
  @stone == before.stone and every later in @pizzas {
    (later.id < before.next_id or later.slices == [Slice {}; slice_count])
      and every earlier in before.pizzas {
        if later.id == earlier.id { later.slices == earlier.slices }
      }
  }
}

// Pizzas may have moved, but none has come, gone or browned, and the stone and the logs are as they
// were.
pub spec fn Oven.has_only_moved_since(self, before: Oven) -> Bool {
  @next_id == before.next_id
    and @stone == before.stone
    and @fire == before.fire
    and @has_log == before.has_log
    and @pizzas.size == before.pizzas.size
    and every i, pizza in @pizzas {
      pizza.id == before.pizzas[i].id and pizza.slices == before.pizzas[i].slices
    }
}

// No pizza has moved, turned, browned or been picked up, and the stone and the logs are as they
// were.
pub spec fn Oven.has_moved_only_the_paddle_since(self, before: Oven) -> Bool {
  @has_only_moved_since(before)
    and @pizzas == before.pizzas
    and @hold == before.hold
    and @woodpile == before.woodpile
}

spec fn nothing_collides(paddle: Paddle, pizzas: [Pizza]) -> Bool {
  every j in 0..pizzas.size {
    (is_within(paddle.blade, pizzas[j].center, 3) or passes_clear(paddle, pizzas[j].center))
      and every i in 0..j { not is_within(pizzas[i].center, pizzas[j].center, 6) }
  }
}

pub proof fn the_blade_is_under_one_pizza_at_most(blade: Point, a: Point, b: Point) {
  require not is_within(a, b, 6)
  claim not (is_within(blade, a, 3) and is_within(blade, b, 3))

  // The parallelogram law, on the two lines from the blade to the centers.
  (ax, ay, bx, by) = (blade.x - a.x, blade.y - a.y, blade.x - b.x, blade.y - b.y)
  prove (a.x - b.x) * (a.x - b.x) <= 2 * ax * ax + 2 * bx * bx
  prove (a.y - b.y) * (a.y - b.y) <= 2 * ay * ay + 2 * by * by
}

// A carried pizza doesn't clip another between two steps, even as it glances off. At any fraction
// `time / span` of a step, their centers are more than two radii apart.
pub proof fn no_step_carries_a_pizza_over_another(
  from: Point,
  to: Point,
  other: Point,
  time: Int,
  span: Int,
) {
  require not is_within(from, other, 6), not is_within(to, other, 6)
  require (to.x - from.x).abs() <= 1, (to.y - from.y).abs() <= 1, 0 <= time <= span, span > 0

  spec x = (from.x - other.x) * (span - time) + (to.x - other.x) * time
  spec y = (from.y - other.y) * (span - time) + (to.y - other.y) * time
  claim 2 * 2 * (x * x + y * y) > 11 * 11 * (span * span)

  a = (from.x - other.x) * (from.x - other.x) + (from.y - other.y) * (from.y - other.y)
  b = (to.x - other.x) * (to.x - other.x) + (to.y - other.y) * (to.y - other.y)
  step = (to.x - from.x) * (to.x - from.x) + (to.y - from.y) * (to.y - from.y)
  prove step <= 2

  // Stewart's theorem gives the distance to a point between two others.
  prove x * x + y * y == span * (span - time) * a + span * time * b - time * (span - time) * step
  prove span * time * (b - 36) >= 0

  // The step is nearest at half time, where it has lost half a square tile at most.
  prove (span - 2 * time) * (span - 2 * time) >= 0
}

fn is_collision_free(paddle: Paddle, pizzas: [Pizza]) -> Bool {
  claim result == nothing_collides(paddle, pizzas)

  for index, pizza in pizzas {
    if not (paddle.is_under(pizza.center) or paddle.clears(pizza.center)) { return false }
    if pizzas[..index].any(other => other.center.squared_distance(pizza.center) < squared_spacing) {
      return false
    }
  }

  true
}

spec fn has_floor_all_round(center: Point) -> Bool {
  every tile: Point {
    if is_beneath(tile, center) { floor.tile_at(tile) is :stone | :counter }
  }
}

spec fn is_wholly_on_stone(center: Point) -> Bool {
  every tile: Point {
    if is_beneath(tile, center) { floor.tile_at(tile) is :stone }
  }
}

fn is_clear_of_walls(pizza: Pizza) -> Bool {
  claim result == has_floor_all_round(pizza.center)

  every y in -reach..=reach {
    every x in -reach..=reach {
      point = pizza.center.plus(Point(x, y))
      floor.is_open(point) or not pizza.covers(point)
    }
  }
}

const middle = (floor.mouth_left + floor.mouth_right) / 2
pub const paddle_at_counter = Paddle { blade: Point(middle, counter_row), grip: middle }

pub fn Oven.new() -> Oven {
  Oven { paddle: paddle_at_counter, stone: Stone.new(), fire: Fire.new() }
}

// The index of the pizza that the blade is under, whether or not it's been picked up.
pub fn Oven.touched(self) -> Size? { @pizzas.find_where(pizza => @paddle.is_under(pizza.center)) }

pub fn Oven.held(self) -> Pizza? { @pizzas[(try @hold).index] }

pub fn height_of(index: Size, hold: Hold?) -> Height {
  claim (result is :on_stone) == (hold?.index != some(index))
  claim (result is :in_dome) == (hold == Hold { index, is_lifted: true })

  if hold is some(held) and held.index == index {
    return if held.is_lifted { :in_dome } else { :on_paddle }
  }

  :on_stone
}

// Where the pizzas would be if the paddle, and any pizza on it, moved.
fn Oven.pizzas_after(self, to: Paddle) -> List<Pizza> {
  var moved = @pizzas
  if @hold is some(hold) {
    moved[hold.index].center = moved[hold.index].center.plus(to.blade.minus(@paddle.blade))
  }

  moved
}

// Returns whether there's room for the paddle and its load there, however it would get there.
pub fn Oven.has_room_for(self, to: Paddle) -> Bool {
  if @has_log and @pizzas.any(pizza => to.is_under(pizza.center)) { return false }
  moved = @pizzas_after(to)
  to.fits_oven() and moved.all(pizza => is_clear_of_walls(pizza)) and is_collision_free(to, moved)
}

// Moves the paddle by one step. Returns false, and moves nothing, if that isn't possible.
pub fn Oven.step_to(edit self, to: Paddle) -> Bool {
  claim result == old (is_one_step(@paddle, to) and @has_room_for(to))
  claim @paddle == if result { to } else { old @paddle }
  claim (@paddle.grip - old @paddle.grip).abs() <= 1
    and is_within(@paddle.blade, old @paddle.blade, 2)
  claim @has_only_moved_since(old self)
  claim if @hold is none { @has_moved_only_the_paddle_since(old self) }
  claim every i, pizza in old @pizzas { @hold?.index == some(i) or @pizzas[i] == pizza }
  claim @hold == old @hold
    and if @hold is some(hold) {
      (was, now) = ((old @pizzas)[hold.index], @pizzas[hold.index])
      now == Pizza { ..was, center: now.center }
        and now.center.x - was.center.x == @paddle.blade.x - old @paddle.blade.x
        and now.center.y - was.center.y == @paddle.blade.y - old @paddle.blade.y
    }

  if not (to.is_one_step_from(@paddle) and @has_room_for(to)) { return false }
  @pizzas = @pizzas_after(to)
  @paddle = to
  true
}

// Draws the empty paddle out along its handle, which touches no pizza but the one over the blade.
pub fn Oven.draw_back(edit self) {
  require @hold is none and not @has_log
  claim @paddle == paddle_at_counter and @has_moved_only_the_paddle_since(old self)

  @paddle = paddle_at_counter
}

spec fn Oven.is_blade_under_a_pizza(self) -> Bool {
  any pizza in @pizzas { is_within(@paddle.blade, pizza.center, 3) }
}

pub fn Oven.pick_up_or_set_down(edit self) {
  claim @pizzas == old @pizzas
  claim if old @hold is none { succeeds == @is_blade_under_a_pizza() }
  claim if old @hold is some(hold) { succeeds == is_wholly_on_stone(@pizzas[hold.index].center) }
  claim if succeeds {
    if old @hold is none { @hold is some(hold) and not hold.is_lifted } else { @hold is none }
  }

  if @held() is some(pizza) {
    if pizza.center.y > last_baking_row {
      // Its front edge is off the stone.
      prove is_beneath(Point(pizza.center.x, pizza.center.y + reach), pizza.center)
      fail Refusal.off_the_stone
    }

    @hold = none
  } else {
    @hold = Hold { index: @touched() else fail Refusal.nothing_under }
  }
}

// Lifting picks the pizza up if need be, and lowering leaves it on the paddle.
pub fn Oven.lift_or_lower(edit self) {
  claim @pizzas == old @pizzas
  claim succeeds == @is_blade_under_a_pizza()
  claim if succeeds { @hold?.is_lifted == some(old @hold?.is_lifted != some(true)) }

  if @has_log { fail Refusal.holding_log }
  hold = @hold else Hold { index: @touched() else fail Refusal.nothing_under }
  @hold = Hold { ..hold, is_lifted: not hold.is_lifted }
}

pub fn Oven.turn(edit self, spin: Spin) {
  claim @hold == old @hold and @pizzas.size == old @pizzas.size
  claim every i, pizza in old @pizzas {
    @pizzas[i] == Pizza { ..pizza, facing: @pizzas[i].facing }
      and (@pizzas[i] == pizza or is_within(@paddle.blade, pizza.center, 3))
  }

  // The pizza over the blade turns by a slice, whether it's resting, held or lifted.
  claim succeeds == @is_blade_under_a_pizza()
  claim if succeeds {
    any i in 0..@pizzas.size {
      (@pizzas[i].facing - (old @pizzas)[i].facing).floor_mod(slice_count)
        == if spin is :clockwise { 1 } else { slice_count - 1 }
    }
  }

  if @has_log { fail Refusal.holding_log }
  index = @touched() else fail Refusal.nothing_under
  @pizzas[index].turn(spin)
}

// Draws the empty paddle out along its handle, and puts a raw pizza on it. Returns the pizza's id.
pub fn Oven.load(edit self, recipe: Recipe) -> Size {
  claim if succeeds { @held() is some(pizza) and @pizzas == old @pizzas + [pizza] }
  claim if fails { self == old self }

  if @has_log { fail Refusal.holding_log }
  if @hold is not none { fail Refusal.already_holding }
  if @pizzas.size >= capacity { fail Refusal.oven_full }

  id = @next_id
  @next_id += 1
  @paddle = paddle_at_counter
  @hold = Hold { index: @pizzas.size }
  @pizzas.push(Pizza { id, recipe, center: @paddle.blade })
  id
}

// Returns whether a pizza is far enough out for the cook to take it off the paddle.
pub fn is_out(pizza: Pizza) -> Bool { pizza.center.y >= floor.mouth_row }

// Takes the pizza off the paddle for good.
pub fn Oven.unload(edit self) -> Pizza {
  claim if succeeds {
    (old self).held() == some(result) and every pizza in @pizzas { pizza.id != result.id }
  }

  claim if succeeds and old @hold is some(hold) {
    @pizzas == (old @pizzas)[..hold.index] + (old @pizzas)[hold.index + 1..]
  }

  claim if fails { self == old self }

  hold = @hold else fail Refusal.nothing_held
  pizza = @pizzas[hold.index]
  if not is_out(pizza) { fail Refusal.still_inside }
  @hold = none
  @pizzas.remove(hold.index)
  pizza
}

// Draws the empty paddle out along its handle, and puts a log from the pile on it.
pub fn Oven.fetch_log(edit self) {
  claim succeeds == old (not @has_log and @hold is none and @woodpile > 0)
  claim if succeeds {
    @has_log and @paddle.blade.y == counter_row and @pizzas == old @pizzas
  }

  claim if fails { self == old self }

  if @has_log { fail Refusal.holding_log }
  if @hold is not none { fail Refusal.holding_pizza }
  if @woodpile == 0 { fail Refusal.empty_woodpile }

  @paddle = paddle_at_counter
  @woodpile -= 1
  @has_log = true
}

pub fn Oven.return_log(edit self) {
  claim succeeds == old (@has_log and floor.tile_at(@paddle.blade) is :counter)
  claim if succeeds { @woodpile == old @woodpile + 1 and @pizzas == old @pizzas }
  claim if fails { self == old self }

  if not @has_log { fail Refusal.no_log }
  if @paddle.blade.y < floor.mouth_row { fail Refusal.still_inside }

  @has_log = false
  @woodpile += 1
}

pub fn Oven.feed_fire(edit self) {
  claim succeeds
    == old (@has_log
      and floor.is_within_reach_of_fire(@paddle.blade)
      and @fire.strength().percent < 130)
  claim if succeeds {
    @has_fed_fire_since(old self)
      and @fire.strength().percent == old @fire.strength().percent + 30
      and @pizzas == old @pizzas
  }

  claim if fails { self == old self }

  if not @has_log { fail Refusal.no_log }
  if not floor.is_by_the_fire(@paddle.blade) { fail Refusal.far_from_fire }
  if not @fire.add_log() { fail Refusal.fire_full }
  @has_log = false
}

fn is_rested_on(point: Point, pizzas: [Pizza], hold: Hold?) -> Bool {
  claim result == any i in 0..pizzas.size {
    hold?.index != some(i) and is_beneath(point, pizzas[i].center)
  }

  any i in 0..pizzas.size { height_of(i, hold) is :on_stone and pizzas[i].covers(point) }
}

// Every pizza has baked for one tick where it was. The stone under a resting pizza has lost heat,
// and the rest has recovered a little. The fire has burned down by a tick.
pub spec fn Oven.has_cooked_once_since(self, before: Oven) -> Bool {
  @paddle == before.paddle
    and @hold == before.hold
    and @has_log == before.has_log
    and @fire.has_burned_once_since(before.fire)
    and @pizzas.size == before.pizzas.size
    and every i, pizza in before.pizzas {
      is_baked_once(@pizzas[i], pizza, before.stone, height_of(i, @hold), before.fire.strength())
    }
    and every tile: Point {
      if before.stone.heat_at(tile) is some(was) and @stone.heat_at(tile) is some(now) {
        stone.is_next_heat(
          now,
          was,
          tile,
          is_rested_on(tile, @pizzas, @hold),
          before.fire.strength(),
        )
      }
    }
}

pub fn Oven.tick(edit self) {
  claim never panics
  claim @has_cooked_once_since(old self)

  strength = @fire.strength()
  for index in 0..@pizzas.size {
    @pizzas[index].bake(@stone, height_of(index, @hold), strength)
  }

  @stone.tick(strength, point => is_rested_on(point, @pizzas, @hold))
  @fire.tick()
}
