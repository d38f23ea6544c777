import ./crowd { Guest }
import ./floor { Point }
import ./night { Night }
import ./order { Order }
import ./pizza { Recipe }

const names = ["Ada", "Bea", "Carlo", "Dev", "Elsa", "Femi", "Gino"]

// Each guest orders a tick after the one before, and waits for a minute.
pub fn guests_for(recipes: [Recipe]) -> List<Guest> {
  List.filled_by(recipes.size, index => {
    order = Order { customer: names[index], recipe: recipes[index], top: :golden, bottom: :golden }

    Guest { order, patience: 600, gap: 1 }
  })
}

// A night in which as many of those guests have ordered as there are tickets for.
pub fn night_of(recipes: [Recipe]) -> Night {
  var night = Night.new(guests_for(recipes))
  for _ in 1..recipes.size { night.tick() }
  night
}

// Places for six pizzas, in an order in which they can be put there.
pub const two_rows = [
  Point(8, 4),
  Point(14, 4),
  Point(20, 4),
  Point(8, 11),
  Point(20, 11),
  Point(14, 12),
]

// Takes a pizza that's just been made to a spot on the stone, and leaves the blade under it.
pub fn set_down_at(edit night: Night, spot: Point) {
  for _ in 0..6 { night.work(:slide(:inward)) }
  across = spot.x - night.oven.paddle.blade.x
  for _ in 0..across.abs() {
    night.work(:slide(if across < 0 { :left } else { :right }))
  }

  depth = night.oven.paddle.blade.y - spot.y
  for _ in 0..depth { night.work(:slide(:inward)) }
  night.work(:pick_up_or_set_down)
}
