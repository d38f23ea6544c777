# Notes

## Open questions about the spec
- **Should "Walled in: #2." be reworded if #2 walks out while it shows?** The pizza is still walled in,
  but is now a spare. A refusal goes once it's no longer true, so this does too, and the next Tab that
  passes over that pizza counts it as a spare.
- **Should a trapped blade try a diagonal step before it's drawn back?** It may be drawn back "where nothing
  less would free the blade". That's taken to mean the steps that it already has, since an empty blade never
  glances. A diagonal would free it from many traps, but not from all.

## Rules that must always hold
1. **Each slice cooks by itself.** Its top browns by how near it is to the flames and how strong they
   are, and its bottom by the heat of the stone beneath it, however many pizzas are in the oven.
2. **Browning never reverses,** whatever I do with a pizza.
3. **A pizza leaves a cold patch.** The stone under it loses heat, and no other stone does. Only
   time warms it again, and nothing that I do.
4. **The paddle never passes through another pizza,** and no two pizzas overlap.
5. **One pizza fills at most one order,** and an order that's been filled stays filled.
6. **A pizza is graded by its worst slice,** top or bottom, against what the customer ordered.
7. **No pizza goes into the fire or a wall.**
8. **The till holds what each pizza served has earned,** at README.md's prices, and the night's
   stars add up in the same way.
9. **Each pizza served is shown slice by slice,** top and bottom, against the order of the guest who
   got it.
10. **The card for a pizza that I served stays** until I close it with Space, or quit.
11. **For three seconds after a guest walks out, neither their number nor their pizza passes to another
    guest,** unless I serve that pizza by another ticket's number.
12. **No ticket adopts a pizza that's already too dark to earn it a star.**
13. **The fire grows only by a log that I carry to it.** Each of the night's six logs is on the pile, on
    the paddle or has gone on the fire, once.
14. **A log never passes through a pizza.**
15. **Fetching or feeding a log changes no slice and warms no stone.** Only time does that.
16. **A log can't be fed through the front wall,** though one tile of the counter is two tiles from the fire.
17. **Tab moves and turns no pizza, and picks none up.**
18. **Tab takes no time on the game's clock, and changes no slice, stone, log or ticket.**
19. **Wherever I've set my pizzas down, the empty blade can get back to the counter,** without moving a
    pizza or passing through one.
20. **Tab never passes over a pizza without saying so.**
21. **A ticket says BURNT just when its pizza is too dark to earn it a star.**

## Other rules
- Stone is cold below 350°C, to the nearest five degrees. It's then blue in true color and in 256, even
  in a pizza's shadow, and no flames are drawn over it. Fully hot stone is never blue.
- The player steers the blade, and the handle swings by itself to get around what's in front.
- A pizza on the paddle glances off a curve or a corner, one tile aside for each one ahead.
- The empty blade may slip under one pizza, and slide beneath it from side to side, but can't come out
  of its far side.
- The empty blade is trapped if no run of its usual steps would bring it out. It still moves as far as it
  can, and a step outward that's blocked draws it back to the counter. Tab then reaches all that it could
  from the counter, as well as from where it is.
- The blade's rim doesn't count as the paddle, so it may brush beneath a crust without moving that pizza.
- Tab goes on from the pizza over the blade, even if that's only by its edge, and never to that same one.
  It leaves the handle as straight as it can. In its round, a walkout's pizza is a spare at once.
- Tab's "Walled in" names only the pizzas that this press passed over, and shows as a refusal does. "No
  other pizza to go to." is only for when there is none.
- Tab is refused, and nothing moves, with a pizza on the paddle ("Set that pizza down first."). It does
  nothing on any screen but the oven's.
- The line of keys is no wider than the oven and its panel, so it has Tab only from 107 by 34, where the
  oven is drawn larger. It never has Tab while a log is carried.
- Making a pizza fetches the paddle to the counter, and the pizza starts in the middle of the mouth.
- Lifting is holding a pizza up in the dome. A lifted pizza can't pass over another, but may go through
  the mouth. Once it's half way out, the panel says "Held high" in place of "Up in the dome".
- A pizza on the paddle browns on top only, and doesn't cool the stone.
- A pizza is set down only wholly on the stone, and served or binned only once it's half way out.
- A tick cooks at the strength that the fire had as it began, so a log gives its heat for all 90 seconds.
- Over embers, every order can still be cooked to three stars in an empty oven.
- `f` fetches the paddle to the counter, even when the oven is full. It's refused, and nothing moves,
  with a pizza on the paddle ("Set that pizza down first."), or else with none on the pile ("The
  woodpile is empty.").
- A paddle with a log moves as an empty one does, so it doesn't glance off anything, but the middle of
  its blade stays at least three tiles from every pizza's. The log's ends, like the blade's rim, don't
  count, and are drawn over a crust that they brush. A log doesn't burn on the paddle.
- With a log on the paddle, `f`, Tab, Enter, the numbers, `z`, `x` and `c` only say "There's a log on the
  paddle.", before any other refusal. `b` returns it to the pile from the mouth or the counter.
- Space feeds the fire when the middle of the blade is inside the oven and within two tiles, in a straight
  line, of any tile of the fire. The paddle stays there. Farther off it says "Take the log to the fire, on
  the left.", even if three are burning. Near enough with three burning, it says "The fire is full."
  Either way the log stays on the paddle.
- The woodpile is in nobody's way: the paddle and its pizza pass over it.
- While a log is carried, the hint says what to do with it. Over embers, with logs on the pile and no
  pizza over the blade, it says to press `f`, even if a ticket is NEW.
- There are at most six pizzas, counting one on the paddle, and at most six tickets.
- A guest who finds no free ticket waits outside, and their patience starts when they get one. If
  nobody is waiting, the next guest comes at once.
- A guest walks out when their time is up, and is counted at once. One who sends a pizza back doesn't
  wait for another.
- For three seconds of the game's clock after each walkout, its place on the rail says who left, in the
  warning color, and no key clears that. Its number isn't free, and pressing it says that nobody is
  waiting on it. Its pizza is a spare that no ticket adopts, but can be binned or served by number.
- A pizza may go to any ticket for its recipe. Another recipe is refused, and so is dough that has
  never been on the stone.
- A pizza with no ticket is a spare, marked `--`. Oldest first, each ticket that needs a pizza adopts
  the oldest spare of its recipe with no slice, top or bottom, more than 2.4 darker than ordered. Too
  pale is no bar, and a burnt spare can still be served by a ticket's number.
- The hint says to bin a spare that's too dark for any order: one with a top or a bottom of 9.5 or more.
- A ticket keeps its pizza, made or adopted, until that leaves the oven or the player makes it another,
  even if it burns. BURNT is in the warning color, and the hint for that pizza, in the oven or out, is to
  bin it. Enter still serves it, and makes that ticket no other.
- A refusal shows for three seconds, or until the next move, or until it's no longer true, and doesn't
  come back. "#2 ordered a Funghi." goes when #2 walks out, and "Walled in" when a walkout or an adoption
  changes what those pizzas are called.
- A pepperoni's top browns faster than a margherita's, and a funghi's more slowly.
- Each night's first order is a golden margherita. The night ends when every guest is served or gone.
- A card marks its worst slice, unless it has three stars.
- Enter and the numbers do nothing on the card. q shows the help there, and leaving it returns to the card.
- `?` shows the help too. While the terminal is too small, a single q quits.
- The clock stops on every screen but the oven's, and while the terminal is too small.
- Nothing is saved between runs.
