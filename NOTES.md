# Notes

## Rules that must always hold
1. **Each slice cooks by itself.** Its top browns by how near it is to the flames and how strong they
   are, and its bottom by the heat of the stone beneath it, however many pizzas are in the oven.
2. **Browning never reverses,** whatever I do with a pizza.
3. **A pizza leaves a cold patch, and only time cooks.** The stone under a pizza loses heat, and no other
   stone does. Nothing that I do, even with a log, browns a slice or warms the stone by itself.
4. **Nothing passes through a pizza:** not the paddle, a log or another pizza.
5. **No pizza goes into the fire or a wall.**
6. **Wherever I've set my pizzas down, the empty blade can get back to the counter,** without moving a
   pizza or passing through one.
7. **Tab moves only the empty paddle.** It takes no time on the game's clock, moves, turns and picks up no
   pizza, and changes no slice, stone, log or ticket.
8. **Tab never passes over a pizza without saying so.**
9. **The fire grows only by a log that I carry to it,** and never through the front wall. Each of the
   night's six logs is on the pile, on the paddle or has gone on the fire, once.
10. **One pizza fills at most one order,** and an order that's been filled stays filled.
11. **A pizza is graded by its worst slice,** top or bottom, against what the customer ordered.
12. **The till holds what each pizza served has earned,** at README.md's prices, and the night's
    stars add up in the same way.
13. **Each pizza served is shown slice by slice,** top and bottom, against the order of the guest who
    got it. That card stays until I close it with Space, or quit.
14. **For three seconds after a guest walks out, neither their number nor their pizza passes to another
    guest,** unless I serve that pizza by another ticket's number.
15. **A ticket says BURNT just when its pizza is too dark to earn it a star,** and never adopts one that
    already is.

## Other rules

### Cooking
- The game's clock runs in ticks, ten to a second.
- A pepperoni's top browns faster than a margherita's, and a funghi's more slowly.
- A top browns wherever it's over the stone, and a bottom only while it rests there. A pizza on the paddle
  doesn't cool the stone.
- A resting pizza cools the stone as far as 200°C. Bare stone regains 1°C a tick at most with the fire at
  100%, and in proportion at other strengths. On equally hot stone, a bottom browns the same at any strength.

### The paddle
- The player steers the blade, and the handle swings by itself to get around what's in front.
- A pizza on the paddle glances off a curve or a corner, one tile aside for each one ahead. An empty blade
  or a log doesn't.
- The empty blade may slip under one pizza, and slide beneath it from side to side, but can't come out
  of its far side.
- The blade's rim and a log's ends may brush a crust without moving that pizza. The log is drawn over it.
  The middle of a blade with a log stays at least three tiles from every pizza's.
- The empty blade is trapped if no run of arrows would bring it out, and it tries no diagonal step. It still
  moves as far as it can, and only a step outward that's blocked draws it back to the counter.
- Making a pizza or fetching a log brings the paddle to the counter, in line with the middle of the mouth.
- A lifted pizza can't pass over another, but may go through the mouth. Once it's half way out, the panel
  says "Held high" in place of "Up in the dome".
- A pizza is set down only wholly on the stone, and served or binned only once it's half way out.
- A pizza on the paddle counts as one of the oven's six.

### Tab
- Tab's round goes by ticket number, and then through the spares, oldest first. A walkout's pizza is a spare
  in it at once. Tab goes on from the pizza over the blade, even if that's only by its edge, and never to that
  same one. With none over the blade, it starts at the beginning.
- Tab goes only where the arrows could, and stops as near the pizza's middle as it can, with the handle as
  straight as it can be. If it can reach none of the others, it stays put and names them all.
- From a trap, Tab reaches all that it could from the counter, as well as from where it is.
- "Walled in" names only the pizzas that this press passed over. "No other pizza to go to." is only for
  when there is none.
- With a pizza on the paddle, Tab and `f` only say "Set that pizza down first."

### The fire
- Each night opens with two logs burning, which have 60 and 90 seconds left. The embers never go out.
- A tick cooks at the strength that the fire had as it began, so a log gives its heat for all 90 seconds.
  It doesn't burn on the paddle.
- `f` works even when the oven is full. With an empty paddle and no log on the pile, it only says "The
  woodpile is empty."
- With a log on the paddle, `f`, Tab, Enter, the numbers, `z`, `x` and `c` only say "There's a log on the
  paddle.", before any other refusal. `b` returns it to the pile from the mouth or the counter.
- The two tiles from which Space feeds the fire are in a straight line, from the middle of the blade to any
  tile of the fire. The paddle stays there. Farther off it says "Take the log to the fire, on the left.", even
  if three are burning. Near enough with three burning, it says "The fire is full." Either way the log stays
  on the paddle.
- The paddle and its pizza pass over the woodpile.

### Guests and tickets
- Each night's first order is a golden margherita.
- There are at most six tickets. A guest who finds none free waits outside, and their patience starts when
  they get one. If nobody is waiting, the next guest comes at once.
- A guest who sends a pizza back doesn't wait for another.
- A walkout is counted at once. The rail says who left for three seconds of the game's clock, and no key
  clears that. Meanwhile its number says that nobody is waiting on it, and its pizza can be binned.
- A pizza may go to any ticket for its recipe. Another recipe is refused, and so is dough that has
  never been on the stone.
- A ticket's number makes it a new pizza if the paddle is empty, which leaves any that it had as a spare.
- Any pizza with no ticket is a spare. Oldest first, each ticket that needs a pizza adopts the oldest spare
  of its recipe that isn't too dark for it. Too pale is no bar, and a burnt spare can be served by number.
- Enter makes the oldest NEW ticket's pizza, so it makes no other for a BURNT one. It serves a pizza to its
  own ticket, even if that's BURNT, and a spare to nobody.

### The screens
- A refusal, or "Walled in", shows for three seconds, or until the next move, or until it's no longer true,
  and doesn't come back. "#2 ordered a Funghi." goes when #2 walks out, and "Walled in" when a walkout or an
  adoption changes what those pizzas are called.
- The hint says to bin a BURNT ticket's pizza, in the oven or out, and a spare that's too dark for any
  order: one with a top or a bottom of 9.5 or more.
- While a log is carried, the hint says what to do with it. Over embers, with logs on the pile and no
  pizza over the blade, it says to press `f`, even if a ticket is NEW.
- Refusals, walkouts and BURNT are in the warning color. So are the fire's gauge over embers, and a
  ticket's time from 0:30.
- The top line has the fire's strength, the time until the next log burns out and the logs on the pile, as
  in `100% 1:00  pile 6`.
- With fewer than 256 colors, or with NO_COLOR set, the oven is drawn in symbols. The flames are then `_`,
  `~`, `^` or `A` from weakest to strongest, and a log is `=`.
- Stone is cold below 350°C, to the nearest five degrees. It's then blue in true color and in 256, even
  in a pizza's shadow, and no flames are drawn over it. Fully hot stone is never blue.
- The oven is drawn larger from 107 by 34, and again from 134 by 45. Only a larger one has room for Tab in
  the line of keys, which never has it while a log is carried.
- A card marks its worst slice, unless it has three stars. Only Space and `q` do anything there, and
  leaving the help returns to it.
- At the oven, `?` shows the help too. While the terminal is too small, a single `q` quits.
- The clock stops on every screen but the oven's, and while the terminal is too small.
- Nothing is saved between runs.
