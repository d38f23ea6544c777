// The heat that's stored in each tile of the oven's floor.
import ./fire { Strength }
import ./floor { Point }

// In hundredths of a degree Celsius.
pub type Heat = Int where 0 <= it <= 500_00

// Dough draws the stone beneath it toward this heat.
pub const coldest = 200_00

// In each tick, a tile closes one part in this many of the gap to the heat that it's drawn toward.
const cooling_ticks = 500
const warming_ticks = 300  // with the fire at 100%

// There's no stone from the mouth's row on, so a tick needn't visit those tiles.
const tile_count = floor.columns * floor.mouth_row

pub type Stone { heat: [Heat; tile_count] }
  claim every heat in @heat { heat >= 200_00 }

// The heat of a tile that no pizza has been on for a long while.
pub fn full_heat(point: Point) -> Heat {
  350_00 + 100_00 * 100 / (100 + floor.squared_distance_to_fire(point))
}

fn point_of(index: Int) -> Point { Point(index % floor.columns, index / floor.columns) }

pub fn Stone.new() -> Stone {
  var stone = Stone { heat: [coldest; tile_count] }
  for index in 0..stone.heat.size { stone.heat[index] = full_heat(point_of(index)) }
  stone
}

// Returns none where the floor isn't stone.
pub fn Stone.heat_at(self, point: Point) -> Heat? {
  claim (result is not none) == (floor.tile_at(point) is :stone)

  if floor.tile_at(point) is :stone { @heat[point.y * floor.columns + point.x] } else { none }
}

fn next_heat(heat: Heat, full: Heat, is_covered: Bool, strength: Strength) -> Heat {
  // A covered tile always loses heat, until it has none left to give.
  claim if is_covered and heat > coldest { coldest <= result < heat }

  // A bare tile never loses any, and recovers all the way.
  claim if not is_covered { result >= heat }
  claim if not is_covered and heat < full { heat < result <= full }

  if is_covered and heat > coldest { return heat - (heat - coldest).ceil_div(cooling_ticks) }
  if not is_covered and heat < full {
    return heat + ((full - heat) * strength.percent).ceil_div(warming_ticks * 100)
  }

  heat
}

// What one tick does to a tile. A bare one recovers, but by a degree at most when the fire is at
// 100%, and in proportion at other strengths, so that a cold patch lasts.
pub spec fn is_next_heat(
  now: Int,
  was: Int,
  tile: Point,
  is_covered: Bool,
  strength: Strength,
) -> Bool {
  if is_covered {
    return coldest <= now <= was and (now < was) == (was > coldest)
  }

  if was < full_heat(tile) {
    was < now <= min(was + strength.percent, full_heat(tile))
  } else {
    now == was
  }
}

// The covered tiles give up heat, and the fire warms the others.
pub fn Stone.tick(edit self, strength: Strength, is_covered: fn(Point) -> Bool) {
  claim every point: Point {
    if (old self).heat_at(point) is some(before) and @heat_at(point) is some(after) {
      is_next_heat(after, before, point, is_covered(point), strength)
    }
  }

  for index in 0..@heat.size {
    point = point_of(index)
    @heat[index] = next_heat(@heat[index], full_heat(point), is_covered(point), strength)
  }
}
