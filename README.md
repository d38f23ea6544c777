# Six Pizzas, One Fire

A terminal game. Orders pile up on a Friday night, and you have one long paddle and a wood oven with
a fire at the side. Flames brown the nearest tops. The stone browns the bottoms, and goes cold (blue)
doing it. Each pizza that you serve is shown slice by slice, top and bottom, against the order.

    stet build
    tmp/main              # or, for the same guests each time: tmp/main --seed 3

It needs a terminal of 80 by 24, and draws a larger oven on a larger one. With fewer than 256 colors,
or with NO_COLOR set, each slice is drawn as a digit for its browning, and cold stone as `.` or `:`.

| Key | What it does |
|-|-|
| arrows, or w a s d | Move the paddle. With Shift it goes four times as far |
| Tab | Slide the empty blade under the middle of the next pizza |
| Space | Pick up the pizza over the blade, or set it down. With a log, feed the fire. On a served pizza's card, close it |
| z x | Turn that pizza by a slice. With Shift it goes half way round |
| c | Lift it into the dome, where only the top browns, or lower it |
| Enter | Make the next pizza, or serve the one that you've brought out |
| 1 to 6 | Do the same for the ticket that you choose |
| f | Fetch a log from the woodpile |
| b | Bin the pizza that you've brought out, or put a log back on the pile |
| p, Esc or q | Stop the clock and show the help. There, q quits |

Browning runs from 0.0 to 9.9. A pizza earns three stars and $20 if its worst slice is within 0.7 of
the order on both sides, two and $14 within 1.4, and one and $8 within 2.4. Otherwise it's sent back.

A ticket says BURNT while its pizza has a slice, top or bottom, more than 2.4 darker than ordered. That
pizza can't earn it a star. Bring it out and bin it, or press the ticket's number with the paddle empty to
start another.

Tab makes your rounds: by ticket number, then through the spares, oldest first, and round again. It goes
on from the pizza over the blade, or else starts at the beginning. It goes only where you could steer the
blade yourself. So if other pizzas are in the way, it stops as near the middle as it can, and it passes
over a pizza that's walled in. It then warns you of those that it passed over, as in
`Walled in: #1, #4, 1 spare.` They're still cooking, so move what's in front. If it can reach none of the
others, it stays put and names them all.

If you set a pizza down where it leaves the empty blade no way out, pull back with ↓ or `s`. The paddle
is then drawn straight back to the counter. Tab gets out of there too.

The fire burns down. Its strength is 40% for the embers, which never go out, plus 30 for each burning
log, and it holds three. A log burns for 90 seconds. Each night opens with two burning, which have 60
and 90 seconds left, and six more on the woodpile. The strength scales how fast tops brown and cold stone
recovers, but not how the stone browns a bottom. The top line has the strength, the time until the next
log burns out and the logs on the pile, as in `100% 1:00  pile 6`. Without color, the flames are `_`,
`~`, `^` or `A` from weakest to strongest, and a log is `=`.

To feed the fire, press `f`, carry the log in to within two tiles of the fire, and press Space. Through an
empty oven, that's `f`, `W` twice, `A` twice, `a` and Space. A log can't slip under a pizza, so keep a
lane open. Nor can it be fed through the front wall.

A guest whose time runs out walks out, and the rail says so for three seconds. Their pizza is a spare,
marked `--`. After those seconds, a NEW ticket for its recipe adopts it, unless it's too dark for them.

Press Enter twice to get to the oven. For your first pizza, press Enter, `d`, `W` twice and Space.
After 21 seconds press `X`. After 21 more, press Space, `S` twice and Enter.

## What's proved
The game's clock runs in ticks, ten to a second. These rules share three gaps:
- The timer, the drawing and which key does what are only tested, except that only Space closes a card.
- Cooking and grading are proved never to crash. The rest of the game isn't.
- It's proved where the paddle can't go, but not that it can get anywhere.

The rules:
- **Each slice cooks by itself.** Each tick of the game bakes every pizza once, however many there are.
  What a slice gains depends only on its own position, the heat of the stone there, the recipe, how
  high the pizza is held and the fire's strength. Until it's charcoal, a top that's over the stone always
  browns, and so does a bottom that's resting on it. A bottom that's off the stone doesn't.
- **What browns faster.** Of two like tops that are over the stone, the one nearer the tallest flames
  browns no slower, and nor does a bottom on hotter stone. In the same place, a pepperoni's top browns
  faster than a margherita's, and a funghi's more slowly. By how much is only tested.
- **The fire's strength is 40%, plus 30 for each burning log,** of three at most. A log goes on with 90
  seconds to burn, and each tick takes a tick off every burning log. A top browns in proportion to the
  strength, rounded down. On equally hot stone, a bottom browns the same at any strength.
- **The fire grows only by a log that's carried to it,** with the middle of the blade inside the oven and
  within two tiles of the fire. From there a log can always be fed, unless three are burning. Nothing else
  but time changes the fire. The logs on the pile, on the paddle and fed tonight always add up to six.
- **A log never passes through a pizza.** The middle of a blade that has one stays at least three tiles from
  every pizza's, and moves a step at a time. The log's ends don't count, and may brush a crust.
- **Browning never reverses.** A new pizza is raw, a tick makes no slice paler, and nothing else that
  the player does in a night changes a slice.
- **A pizza leaves a cold patch.** A resting pizza takes heat from the tiles within its radius, down to
  200°C. No other tile loses any. A bare, cold tile warms in each tick, but by no more than 1°C with the
  fire at 100%, 0.4°C at 40%, and so on. Making, moving, serving or binning a pizza changes no tile's
  heat, and nor does fetching, feeding or returning a log.
- **No two pizzas overlap, and the paddle touches no pizza but the one that its blade is under.** The
  blade's rim doesn't count, and may brush a crust. The paddle moves in steps of one tile, and moves no
  pizza but the one that it holds. Even part way through a step, neither the handle nor a carried pizza
  clips another pizza. The one jump is that making a pizza, fetching a log or freeing a trapped blade puts
  the empty paddle straight back on the counter.
- **Tab moves nothing but the empty paddle.** It moves, turns and picks up no pizza, takes no time, and
  changes no slice, stone, log or ticket. If the paddle moves, its blade ends up under a pizza. That it
  moves at all, to which pizza, and how near the middle, are only tested.
- **The handle comes in through the mouth,** as measured along the middle of the front wall.
- **The pizza over the blade can always be picked up, lifted, lowered and turned by a slice,** and a held
  one can be set down wherever it's wholly on the stone. Over the stone, lifting it browns its top faster.
- **No pizza covers a tile of the fire or a wall,** and the middle of the blade is never on one. A pizza
  that's been set down is wholly on the stone, and there are six pizzas at most.
- **No pizza is served to two guests,** and an order that's been filled stays filled. A guest gets the
  pizza that was on the paddle. It has the recipe that they ordered, and isn't raw dough.
- **A waiting guest's ticket keeps its pizza** while that's in the oven, unless you make them another.
  No two tickets share a pizza.
- **No ticket adopts a pizza that's already too dark to earn it a star.**
- **A ticket counts as BURNT just when its pizza is too dark to earn it a star.** Listing the tickets on the
  rail, drawing the mark and giving the hint are only tested.
- **For three seconds after a guest's time runs out, no other ticket has their number or their pizza.**
  You can still serve that pizza to another guest, by pressing that guest's number.
- **A pizza's stars are those of its worst slice,** and it pays the price above, which is nothing if any
  slice is raw or charcoal. The night's dollars and stars are the sums for the pizzas that were served.
- **Serving a guest brings up the card for their pizza and their order.** What the card draws from those
  is only tested.
- **No key but Space closes the card,** short of quitting. Leaving the help that covers it returns to it.
- **A guest's patience starts with their ticket,** whose number no other waiting guest has. Unless
  they're served, they walk out just when it ends. The clock never ends the night while a guest is waiting
  or still to come, and ends it once none is. That the last guest's card leads to the takings is only tested.

## What's checked as the game runs
The oven tests each step of the paddle, and refuses one that would hit something. That test is proved to
keep the rules above. Tab moves the paddle by those same steps, once it has freed a trapped blade.

## What's only tested
- The oven's shape, where its flames are tallest, how hot its stone gets, and the rates of cooking and
  cooling.
- How much faster a stronger fire warms cold stone, and the fire that a night opens with.
- Which tile each slice lies on, and that a turn moves it to its neighbor's.
- That the paddle can get where it should, and that a log can always go back the way it came.
- That the arrows can always bring the empty blade back, and that it jumps only when it's trapped.
- The order of Tab's round, that Tab gets as near each pizza's middle as the arrows could, and that it
  names each one that it passes over.
- That six pizzas fit, and that every possible order can be cooked to three stars in an empty oven, both
  as a night opens and over embers.
- What guests order, when they arrive and how patient they are.
- That a ticket adopts a spare when it can, and which one. That Enter serves a pizza to its own ticket,
  and a spare to nobody.
- That the rail says who walked out, and that their number and pizza are free after the three seconds.
- The card: each slice on its four plates, in color and in digits, and each slice's row against the order.
- That stone is blue, in true color and in 256, wherever it's marked as cold without color.
- The fire's gauge, how the flames and logs are drawn, the hints, which refusal is given, and that it
  goes once it's no longer true.
- The other screens, the rest of what the keys do, and when the clock runs.
