// The oven as it's seen from above, on a grid of square tiles. The fire is on the left, and the
// cook stands below the last row.

pub const columns = 27
pub const rows = 21

// The front wall fills this row, apart from the mouth. The rows below it are the counter.
pub const mouth_row = 15
pub const mouth_left = 8
pub const mouth_right = 20

// The fire covers the floor up to this column, and its flames are tallest between these rows.
pub const fire_column = 3
const fire_top = 6
const fire_bottom = 10

pub data Point { x: Int, y: Int }

pub fn Point.new(x: Int, y: Int) -> Point { Point { x, y } }

pub fn Point.plus(self, other: Point) -> Point { Point(@x + other.x, @y + other.y) }

pub fn Point.minus(self, other: Point) -> Point { Point(@x - other.x, @y - other.y) }

pub fn Point.squared_length(self) -> Int { @x * @x + @y * @y }

pub fn Point.squared_distance(self, other: Point) -> Int { @minus(other).squared_length() }

pub type Tile = stone | fire | wall | counter

pub fn tile_at(point: Point) -> Tile {
  if not (0 <= point.x < columns and 0 <= point.y < rows) { return :wall }
  if point.y > mouth_row { return :counter }
  if point.y == mouth_row {
    return if mouth_left <= point.x <= mouth_right { :counter } else { :wall }
  }

  // The dome is an oval: all that's within seven and a half tiles of a strip across the middle.
  nearest = Point(point.x.clamp(8, 18), point.y.clamp(8, 9))
  if point.squared_distance(nearest) > 56 { return :wall }
  if point.x <= fire_column { :fire } else { :stone }
}

// Returns whether a pizza or the blade may be over this tile.
pub fn is_open(point: Point) -> Bool { tile_at(point) is :stone | :counter }

// A log goes on the fire from this many tiles away.
const feeding_reach = 2

pub spec fn is_within_reach_of_fire(point: Point) -> Bool {
  tile_at(point) is :stone and any tile: Point {
    (x, y) = (tile.x - point.x, tile.y - point.y)
    tile_at(tile) is :fire and x * x + y * y <= 2 * 2
  }
}

// All of the fire counts here, and not only its tallest flames.
pub fn is_by_the_fire(point: Point) -> Bool {
  claim result == is_within_reach_of_fire(point)

  // One tile of the counter is as near, but the front wall is in the way.
  if tile_at(point) is not :stone { return false }

  any y in -feeding_reach..=feeding_reach {
    any x in -feeding_reach..=feeding_reach {
      offset = Point(x, y)
      offset.squared_length() <= feeding_reach * feeding_reach
        and tile_at(point.plus(offset)) is :fire
    }
  }
}

pub fn squared_distance_to_fire(point: Point) -> Int {
  point.squared_distance(Point(fire_column, point.y.clamp(fire_top, fire_bottom)))
}
