import ./crowd { Guest }
import ./night { Night }
import ./order { Order }
import ./pizza { Recipe }

const names = ["Ada", "Bea", "Carlo", "Dev", "Elsa", "Femi", "Gino"]

// Each guest orders a tick after the one before, and waits for a minute.
pub fn guests_for(recipes: [Recipe]) -> List<Guest> {
  List.filled_by(recipes.size, index => {
    order = Order { customer: names[index], recipe: recipes[index], top: :golden, bottom: :golden }

    Guest { order, patience: 600, gap: 1 }
  })
}

// A night in which as many of those guests have ordered as there are tickets for.
pub fn night_of(recipes: [Recipe]) -> Night {
  var night = Night.new(guests_for(recipes))
  for _ in 1..recipes.size { night.tick() }
  night
}
