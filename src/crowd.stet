// Who comes in on a night, when, and what they want.
import random
import ./order { Doneness, Order }
import ./pizza { Recipe }
import ./ticks { ticks_per_second }

// The gap between orders shrinks steadily from the first to the last. Times are in seconds.
pub table Crowd | title: Str       | guests: Int | first_gap: Int | last_gap: Int | patience: Int {
  quiet         | "A rainy Friday" | 8           | 30             | 16            | 180
  busy          | "A usual Friday" | 14          | 16             | 8             | 150
  slammed       | "Payday Friday"  | 20          | 8              | 5             | 130
}

const names = """
  Ada Bea Carlo Dev Elsa Femi Gino Hana Ivo Jo Kofi Luca
  Mina Nino Otto Pia Rosa Sal Tess Ugo Vera Wen Yusuf Zoe
  """

// `patience` is the ticks that they'll wait, and `gap` is the ticks until the next guest orders.
pub data Guest { order: Order, patience: Size, gap: Size }

// The same seed always gives the same guests.
pub fn Crowd.invite(self, seed: Int) -> List<Guest> {
  var rng = random.new(seed), guests = List<Guest>()
  for index, customer in rng.sample(names.words().list(), @guests) {
    // The first order is the one that the oven most nearly cooks by itself.
    order = if index == 0 {
      Order { customer, recipe: :margherita, top: :golden, bottom: :golden }
    } else {
      Order {
        customer,
        recipe: Recipe.all[rng.below(Recipe.all.size)],
        top: Doneness.all[rng.below(Doneness.all.size)],
        bottom: Doneness.all[rng.below(Doneness.all.size)],
      }
    }

    usual_gap = (@first_gap + (@last_gap - @first_gap) * index / (@guests - 1)) * ticks_per_second
    gap = rng.between(usual_gap / 2, usual_gap * 3 / 2)
    guests.push(Guest { order, patience: @patience * ticks_per_second, gap })
  }

  guests
}

test "a seed repeats its night, in which no two guests share a name" (crowd: Crowd, seed: Int) {
  guests = crowd.invite(seed)
  expect guests == crowd.invite(seed)
  expect Set.of(guests.map(guest => guest.order.customer)).size == crowd.guests
}

test "a night's first order is a golden margherita" (crowd: Crowd, seed: Int) {
  expect crowd.invite(seed)[0].order
    is Order { recipe: :margherita, top: :golden, bottom: :golden, .. }
}

test "guests ask for every recipe, with every top and every bottom" {
  guests = List.filled_by(20, seed => Crowd.slammed.invite(seed)).join([])
  expect Set.of(guests.map(guest => (guest.order.recipe, guest.order.top, guest.order.bottom))).size
    == 27
}

test "guests wait less on a busier night" {
  (crowd, seconds) = each((Crowd.quiet, 180), (Crowd.busy, 150), (Crowd.slammed, 130))
  expect crowd.invite(1).all(guest => guest.patience == seconds * 10)
}

expect Crowd.busy.invite(1) != Crowd.busy.invite(2)
