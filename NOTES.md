# Notes

## Open questions about the spec
- **How does the paddle get under a pizza, if it can't pass through one?** "Another pizza" is read as
  any but the one that the blade is under. So the empty blade slips under one pizza, and can't come
  out of its far side, since the handle would then cross it.
- **What does "lift" do?** It's read as the pizzaiolo's move of holding a pizza up in the dome, where
  its top browns fast and its bottom not at all. A lifted pizza still can't pass over another.

## Rules that must always hold
1. **Each slice cooks by itself.** Its top browns by how near it is to the flames, and its bottom by
   the heat of the stone beneath it.
2. **Browning never reverses,** whatever I do with a pizza.
3. **A pizza leaves a cold patch.** The stone under it loses heat, and no other stone does.
4. **The paddle never passes through another pizza,** and no two pizzas overlap.
5. **One pizza fills at most one order,** and an order that's been filled stays filled.
6. **A pizza is graded by its worst slice,** top or bottom, against what the customer ordered.
