# Six Pizzas, One Fire

A terminal game. Orders pile up on a Friday night, and you have one long paddle and a wood oven with
a fire at the side. Flames brown the nearest tops. The stone browns the bottoms, and goes cold (blue)
doing it. Each pizza that you serve is shown slice by slice, top and bottom, against the order.

    stet build
    tmp/main              # or, for the same guests each time: tmp/main --seed 3

It needs a terminal of 80 by 24, and draws a larger oven on a larger one. With fewer than 256 colors,
or with NO_COLOR set, each slice is drawn as a digit for its browning.

| Key | What it does |
|-|-|
| arrows, or w a s d | Move the paddle. With Shift it goes four times as far |
| Space | Pick up the pizza over the blade, or set it down |
| z x | Turn that pizza by a slice. With Shift it goes half way round |
| c | Lift it into the dome, where only the top browns, or lower it |
| Enter | Make the next pizza, or serve the one that you've brought out |
| 1 to 6 | Do the same for the ticket that you choose |
| b | Bin the pizza that you've brought out |
| p, Esc or q | Stop the clock and show the help. There, q quits |

Browning runs from 0.0 to 9.9. A pizza earns three stars and $20 if its worst slice is within 0.7 of
the order on both sides, two and $14 within 1.4, and one and $8 within 2.4. Otherwise it's sent back.

Press Enter twice to get to the oven. For your first pizza, press Enter, `d`, `W` twice and Space.
After 21 seconds press `X`. After 21 more, press Space, `S` twice and Enter.

## What's proved
These hold for calls that return. It isn't proved that nothing panics.
- **Each slice cooks by itself.** In a tick, what it gains depends only on its own position, the heat
  of the stone there, the recipe and how high the pizza is held. A top that's nearer the fire browns
  no slower, nor does a bottom on hotter stone, and a bottom that's off the stone doesn't brown.
- **Nothing that the oven does makes a slice paler.**
- **A resting pizza takes heat from the tiles that it covers,** down to 200°C, and no other tile
  loses any.
- **No two pizzas overlap, and the paddle's handle, up to the middle of the blade, touches no pizza
  but the one that the blade is under.** A step moves each end by one tile at most, and moves no pizza
  but the one that's held.
- **No pizza is served to two guests,** and an order that's been filled stays filled. A guest gets the
  pizza that was on the paddle, and it has the recipe that they ordered.
- **A pizza's stars are those of its worst slice,** and its grade pays nothing if any slice is raw or
  charcoal.

## What's only tested
- The rates of cooking, where each slice lies, and which tiles a pizza covers.
- That the paddle can get where it should, and sweeps over no pizza between one step and the next.
  Walls and the fire are checked on every step as the game runs.
- That six pizzas fit, and that every possible order can be cooked to three stars in an empty oven.
- Guests' comings and goings, the night's totals, the keys and all that's drawn.
