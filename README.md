# Six Pizzas, One Fire

This is a terminal game in which you work a wood oven on a Friday night, and try to give each guest the
pizza that they ordered before they walk out. You have one long paddle, and must reach around the pizzas in
front. The flames brown the nearest tops, and the stone browns the bottoms but goes cold doing it. Every
slice cooks by itself, and a pizza is only as good as its worst one.

## Cook your first pizza
You need Stet, and a terminal of at least 80 by 24. The seed gives you the same guests each time.

    stet build
    tmp/main --seed 3

1. Press Enter to choose a rainy Friday, and Enter again to leave the help.
2. Press Enter to make Rosa's margherita.
3. Press `d` and then `W` (with Shift) twice to push it in, and Space to set it down.
4. After 21 seconds, press `X` to turn its pale side to the fire.
5. After 21 more, press Space to pick it up, `S` twice to bring it out, and Enter to serve it.

Rosa gives it three stars and $20, and a card shows each slice against her order. Press Space to carry on,
or `q` twice to quit.

## How to play
| Key | What it does |
|-|-|
| arrows, or w a s d | Move the paddle. With Shift it goes four times as far. |
| Tab | Slide the empty blade under the next pizza. |
| Space | Pick up or set down a pizza, feed a log to the fire, or close a card. |
| z x | Turn the pizza over the blade by a slice. With Shift it goes half way round. |
| c | Lift that pizza into the dome, where only its top browns, or lower it. |
| Enter | Make the next pizza, or serve the one that you've brought out. |
| 1 to 6 | Do the same for the ticket that you choose. |
| f | Fetch a log from the woodpile. |
| b | Bin the pizza that you've brought out, or put a log back. |
| p, Esc or q | Stop the clock and show the help. There, q quits. |

Browning runs from 0.0 to 9.9. A pizza earns three stars and $20 if every slice is within 0.7 of the order
on both sides, two stars and $14 within 1.4, and one star and $8 within 2.4. Otherwise it's sent back. If a
ticket says BURNT, its pizza can't earn a star, so bin it or press that number to make another. Cold stone is
blue. Without color it's drawn as `.` or `:`, and each slice is a digit.

The fire burns down, and a weak one is slow to brown tops and to warm the stone. You have six logs on the
pile. To feed it one through an empty oven, press `f`, `W` twice, `A` twice, `a` and Space. A log can't slip
under a pizza, so keep a lane open.

Tab goes round the pizzas, and names any that it has to pass over, as in `Walled in: #1, 1 spare.` Those are
still cooking, so move what's in front. If you set a pizza down where it traps the blade, pull back with `s`.

A guest whose time runs out walks out. Their pizza becomes a spare, marked `--`, which a NEW ticket for the
same recipe can adopt. NOTES.md has the finer rules.

## What's proved, and what's only tested
`stet prove --thorough` checks the proofs, which cover every input, and `stet test --thorough --scripts` runs
the tests. Baking and grading are proved never to crash, but the rest of the game isn't.

### Cooking
It's proved that:
- Each slice browns by its own place and the stone beneath it, however many pizzas there are. It browns no
  slower nearer the tallest flames or on hotter stone, and a top browns faster when it's lifted.
- Browning never reverses, and only time browns a slice or changes the stone's heat.
- A resting pizza cools the stone beneath it and no other, and bare stone recovers gradually.

The oven's shape, the rates of cooking and cooling, and which tile each slice lies on are only tested. So is
the fact that every order can be cooked to three stars in an empty oven, even over embers.

### The paddle
The oven checks each step as the game runs, and refuses one that would hit something. It's proved that:
- The oven holds six pizzas at most, and none overlaps another, the fire or a wall.
- The handle comes in through the mouth, and the paddle touches no pizza but the one over its blade. A log
  never passes through one. The blade's rim and a log's ends don't count, and may brush a crust.
- The pizza over the blade can always be picked up, lifted and turned.
- Tab moves only the empty paddle, and takes no time.

It's only tested that the paddle can get where it should, and that the empty blade or a log can always come
out again. The same goes for where Tab stops, and for which pizzas it names.

### The fire
It's proved that:
- The fire's strength is 40%, plus 30 for each burning log. It holds three, and a new one lasts 90 seconds.
- It grows only by a log that's carried to within two tiles of it, and no log is lost or used twice.
- A top browns in proportion to that strength.

How much faster a stronger fire warms the stone is only tested.

### Guests and the till
It's proved that:
- One pizza fills at most one order, which is for its recipe and stays filled. Raw dough is never served.
- A pizza is graded by its worst slice, at the prices above, and the night's dollars and stars add up.
- Serving a guest brings up the card for their pizza and their order, and only Space closes it.
- A waiting ticket keeps its pizza while that's in the oven, unless you make it another. It counts as BURNT just
  when that pizza is too dark to earn a star, and never adopts one that already is.
- A guest who isn't served walks out just when their time ends. For three seconds, no other ticket has their
  number or their pizza.
- The clock ends the night just when nobody is waiting or still to come.

What guests order, when they come, which spare a ticket adopts and which ticket Enter picks are only tested.

### The screens
All that's drawn is only tested, including the card, the BURNT mark, the colors, the hints and the refusals.
So are the timer, and what each key does apart from closing a card.
