// A pizza: its eight slices, where each of them lies, and how each one browns.
import ./fire { Strength }
import ./floor { Point }
import ./stone { Heat, Stone }

pub const slice_count = 8

// From raw dough to charcoal, which can't get any darker.
pub const charcoal = 99_000
pub type Browning = Int where 0 <= it <= charcoal

pub data Slice { top: Browning = 0, bottom: Browning = 0 }

// A wet topping holds the top back. `top_speed` is a percentage of a margherita's.
pub table Recipe | title: Str   | top_speed: Int {
  margherita     | "Margherita" | 100
  pepperoni      | "Pepperoni"  | 115
  funghi         | "Funghi"     | 80
}

// A direction from a pizza's center, in eighths of a turn, clockwise from the back of the oven.
pub type Bearing = Int where 0 <= it < slice_count

pub type Spin = clockwise | counterclockwise

// From a pizza's center to the middle of the slice at each bearing.
pub const slice_offsets = [
  Point(1, -2),
  Point(2, -1),
  Point(2, 1),
  Point(1, 2),
  Point(-1, 2),
  Point(-2, 1),
  Point(-2, -1),
  Point(-1, -2),
]

pub type Height = on_stone | on_paddle | in_dome

pub data Pizza {
  id: Size,
  recipe: Recipe,
  center: Point,
  facing: Bearing = 0,  // the bearing of the first slice
  slices: [Slice; slice_count] = [Slice {}; slice_count],
}

pub fn Pizza.bearing_of(self, slice: Size) -> Bearing { (slice + @facing) % slice_count }

pub fn Pizza.slice_at(self, bearing: Bearing) -> Size { (bearing - @facing).floor_mod(slice_count) }

// The tile beneath the middle of a slice.
pub fn Pizza.position_of(self, slice: Size) -> Point {
  @center.plus(slice_offsets[@bearing_of(slice)])
}

// A pizza's radius is two and three quarter tiles, which is eleven quarters.
pub spec fn is_beneath(tile: Point, center: Point) -> Bool {
  (x, y) = (center.x - tile.x, center.y - tile.y)
  4 * 4 * (x * x + y * y) <= 11 * 11
}

pub fn Pizza.covers(self, point: Point) -> Bool {
  claim result == is_beneath(point, @center)

  @center.squared_distance(point) <= 7
}

pub proof fn each_slice_has_its_own_tile_beneath_the_pizza(pizza: Pizza, slice: Size, other: Size) {
  require floor.is_open(pizza.center), slice < slice_count, other < slice_count
  claim is_beneath(pizza.position_of(slice), pizza.center)
  claim (pizza.position_of(slice) == pizza.position_of(other)) == (slice == other)
  claim pizza.slice_at(pizza.bearing_of(slice)) == slice
}

// Returns whether it has yet to spend a tick on the stone.
pub fn Pizza.is_dough(self) -> Bool { @slices.all(slice => slice.bottom == 0) }

pub fn Pizza.turn(edit self, spin: Spin) {
  @facing = (@facing + if spin is :clockwise { 1 } else { -1 }).floor_mod(slice_count)
}

// The browning that one tick adds.
type Gain = Int where 0 <= it <= 1300

// What the heat under the dome adds to that of the flames.
const dome_gain = 220

fn flame_gain(squared_distance: Size) -> Gain { 24_000 / (squared_distance + 40) }

fn top_gain(recipe: Recipe, position: Point, height: Height, strength: Strength) -> Gain {
  if floor.tile_at(position) is not :stone { return 0 }
  from_flames = flame_gain(floor.squared_distance_to_fire(position))
  from_dome = if height is :in_dome { dome_gain } else { 0 }
  usual = (from_flames + from_dome) * recipe.top_speed / 100
  usual * strength.percent / 100
}

// Stone that's no hotter than this browns nothing.
const browning_heat = 150_00

fn bottom_gain(heat: Heat?, height: Height) -> Gain {
  if height is :on_stone and heat is some(beneath) and beneath > browning_heat {
    return (beneath - browning_heat) / 150
  }

  0
}

pub proof fn nearer_tops_brown_no_slower(
  slice: Slice,
  recipe: Recipe,
  near: Point,
  far: Point,
  heats: (Heat?, Heat?),
  height: Height,
  strength: Strength,
) {
  require floor.tile_at(near) is :stone and floor.tile_at(far) is :stone
  require floor.squared_distance_to_fire(near) <= floor.squared_distance_to_fire(far)
  claim slice.baked(recipe, near, heats.0, height, strength).top
    >= slice.baked(recipe, far, heats.1, height, strength).top

  prove flame_gain(floor.squared_distance_to_fire(near))
    >= flame_gain(floor.squared_distance_to_fire(far))
}

pub proof fn hotter_stone_browns_no_slower(
  slice: Slice,
  recipe: Recipe,
  places: (Point, Point),
  hot: Heat,
  cold: Heat,
  strength: Strength,
) {
  require hot >= cold
  claim slice.baked(recipe, places.0, hot, :on_stone, strength).bottom
    >= slice.baked(recipe, places.1, cold, :on_stone, strength).bottom
}

pub proof fn pepperoni_browns_fastest_and_funghi_slowest(
  slice: Slice,
  position: Point,
  heat: Heat?,
  height: Height,
  strength: Strength,
) {
  require floor.tile_at(position) is :stone

  spec pepperoni = slice.baked(:pepperoni, position, heat, height, strength)
  spec margherita = slice.baked(:margherita, position, heat, height, strength)
  spec funghi = slice.baked(:funghi, position, heat, height, strength)
  claim pepperoni.top > margherita.top or pepperoni.top == charcoal
  claim margherita.top > funghi.top or margherita.top == charcoal
  claim pepperoni.bottom == margherita.bottom and margherita.bottom == funghi.bottom
}

pub proof fn lifting_hurries_the_top(
  slice: Slice,
  recipe: Recipe,
  position: Point,
  heat: Heat?,
  strength: Strength,
) {
  require floor.tile_at(position) is :stone

  spec lifted = slice.baked(recipe, position, heat, :in_dome, strength)
  spec held = slice.baked(recipe, position, heat, :on_paddle, strength)
  claim lifted.top > held.top or lifted.top == charcoal
  claim held.top == slice.baked(recipe, position, heat, :on_stone, strength).top
}

pub proof fn the_fire_scales_what_a_top_gains(
  slice: Slice,
  recipe: Recipe,
  position: Point,
  heat: Heat?,
  height: Height,
  strength: Strength,
) {
  spec usual_gain = Slice {}.baked(recipe, position, heat, height, :usual).top
  spec baked = slice.baked(recipe, position, heat, height, strength)
  claim baked.top == min(slice.top + usual_gain * strength.percent / 100, charcoal)
  claim baked.bottom == slice.baked(recipe, position, heat, height, :usual).bottom
}

// A slice after one tick. It's given only its own position, the heat there and the fire's strength,
// so that nothing else in the oven can affect it.
pub fn Slice.baked(
  self,
  recipe: Recipe,
  position: Point,
  heat: Heat?,
  height: Height,
  strength: Strength,
) -> Slice {
  claim result.top >= @top and result.bottom >= @bottom
  claim if height is not :on_stone { result.bottom == @bottom }

  // Until it's charcoal, a top browns anywhere in the oven, and a bottom on the coldest stone.
  claim (result.top > @top) == (floor.tile_at(position) is :stone and @top < charcoal)
  claim if height is :on_stone and heat is some(beneath) and beneath >= stone.coldest {
    result.bottom > @bottom or @bottom == charcoal
  }

  Slice {
    top: min(@top + top_gain(recipe, position, height, strength), charcoal),
    bottom: min(@bottom + bottom_gain(heat, height), charcoal),
  }
}

pub spec fn is_no_paler(later: Pizza, earlier: Pizza) -> Bool {
  every i in 0..slice_count {
    later.slices[i].top >= earlier.slices[i].top
      and later.slices[i].bottom >= earlier.slices[i].bottom
  }
}

// Each slice has baked by its own position and the heat there, and nothing else has changed.
pub spec fn is_baked_once(
  later: Pizza,
  earlier: Pizza,
  stone: Stone,
  height: Height,
  strength: Strength,
) -> Bool {
  later == Pizza { ..earlier, slices: later.slices } and every i in 0..slice_count {
    position = earlier.position_of(i)
    later.slices[i] == earlier.slices[i].baked(
      earlier.recipe,
      position,
      stone.heat_at(position),
      height,
      strength,
    )
  }
}

pub fn Pizza.bake(edit self, stone: Stone, height: Height, strength: Strength) {
  claim is_baked_once(self, old self, stone, height, strength)
  claim is_no_paler(self, old self)

  for slice in 0..slice_count {
    position = @position_of(slice)
    @slices[slice] =
      @slices[slice].baked(@recipe, position, stone.heat_at(position), height, strength)
  }
}
