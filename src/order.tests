import ./floor { Point }

const rosa = Order { customer: "Rosa", recipe: :funghi, top: :golden, bottom: :light }
const as_ordered = Slice { top: 55_000, bottom: 40_000 }

fn all_as_ordered() -> Pizza {
  Pizza { id: 0, recipe: :funghi, center: Point(14, 18), slices: [as_ordered; slice_count] }
}

test "one burnt bottom spoils seven perfect slices" {
  var pizza = all_as_ordered()
  expect rosa.judge(pizza).grade is :perfect

  spoiled = each(0..slice_count)
  pizza.slices[spoiled].bottom = 80_000
  expect rosa.judge(pizza) == Verdict { grade: :sent_back, worst_slice: spoiled }
  expect rosa.worse_side(pizza.slices[spoiled]) is :bottom
}

test "a pale slice doesn't make up for a dark one, and the first of them is named" {
  var pizza = all_as_ordered()
  pizza.slices[2].top = 35_000
  pizza.slices[6].top = 75_000
  expect rosa.judge(pizza) == Verdict { grade: :passable, worst_slice: 2 }
}

test "each grade ends at the same distance on either side" {
  sign = each(-1, 1)
  stars = [7, 8, 14, 15, 24, 25].map(tenths => {
    var pizza = all_as_ordered()
    pizza.slices[3].top = 55_000 + sign * tenths * 1000
    rosa.judge(pizza).grade.stars
  })

  expect stars == [3, 2, 2, 1, 1, 0]
}

test "of two slices with the same stars, the one that's further off is the worst" {
  var pizza = all_as_ordered()
  pizza.slices[1].top = 64_000
  pizza.slices[5].bottom = 28_000
  expect rosa.judge(pizza) == Verdict { grade: :good, worst_slice: 5 }
}

expect Doneness.all.map(doneness => doneness.shade) == [40, 55, 70]
