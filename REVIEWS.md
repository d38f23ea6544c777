# Reviews

## 2027-01-08, second review, of the same code
One new bug, in the drawing. The stuck blade, in the review below, is still there.

### Bug: in 256 colors, a cold patch is gray like the hot stone around it
**Input.** Run `env -u COLORTERM TERM=xterm-256color tmp/main --seed 3`. Press Enter three times, `d`,
`W` twice and Space. After 25 seconds, press Space, `S` twice and `b`, and look at where the pizza lay.

**The right answer.** A blue patch. README.md says that the stone "goes cold (blue)", and the help and
the hint both tell the player to go by that. The stone there is 314°C, down from about 385. In 10 seconds
it browns the next pizza's bottom to 1.0, where fresh stone gives 1.5. The same keys do leave a blue patch
with `COLORTERM=truecolor`, and a patch of `.` with NO_COLOR.

**What it did.** Nothing on the floor is blue. The patch is dark gray (78, 78, 78), and the fully hot
stone on the oven's right is dark gray too (58, 58, 58). Stone is blue only below about 305°C. So the
patch that README.md's first pizza leaves loses its blue after about 8 seconds, though in true color it's
still blue after 24.

### For the owner to decide
- **Should the panel name a spare's recipe?** It says only "spare", and without color all three recipes
  look alike. Yet a spare can be served only to a ticket for its recipe.
- **Should a refusal go once it's no longer true?** Serve the only waiting guest, and press Enter within
  a tenth of a second of closing the card. For three seconds the game says "Every ticket has its pizza
  already.", while the rail's only ticket is NEW.
- **Two pizzas are enough for Tab to pass one over,** which bears on NOTES.md's open question. After
  `1WDddwdddww_ 1WwwD_` (`_` is Space), it says "No other pizza to go to." That's the only such layout
  of the 15,625 that two newly made pizzas can be put in.

### What I tried, and found right
- Traps that would last all night, in a scratch model of the paddle's moves. I searched every run of
  arrows with a log in 127,000 layouts of up to six pizzas, and with a pizza, held anywhere under it, in
  over 500,000. A log could always come out, and a pizza could always come out or be set down. The model
  found the stuck empty blade 36 times, each after a pizza was moved, and the blade could always get back
  under a pizza. I replayed one of those in the built program, and it agreed.
- A whole Payday Friday in real time, from the largest seed, and the start of the next night. The panel's
  stars, the cards and the takings agreed.
- A slice from raw to charcoal in 256 colors. It's never drawn paler.
- Ctrl-Z and `fg`, closing the terminal, piped output, TERM unset or `dumb`, `vt100` or `linux`, and sizes
  of 0 by 0, 1 by 1 and 1000 by 500. A terminal that can't keep up slows the game's clock.

## 2027-01-08, at "Prune an invariant that the proof doesn't need"
One bug, which is rare and loses no pizza.

### Bug: the empty blade gets stuck, and Tab says that there's no other pizza
**Input.** Run `tmp/main --seed 3` and press Enter twice. Then type these keys, with `_` for Space.
The timing doesn't matter.

    1WWdA_    1WWW_    1WWDAw_    Tab Tab    _wdsd_

That puts three pizzas in, takes the back one by its edge, where Tab left the blade, shifts it a
little and sets it down. Now press `S` four times, and then Tab.

**The right answer.** The empty paddle comes back to the counter, and Tab goes to #1, which lies just
inside the mouth with nothing in front of it. The ticket gives "No other pizza to go to." only for when
there is none, and README.md lets Tab pass over only a pizza that's walled in.

**What it did.** The blade stops at the edge of the pizza that it set down, and no run of arrows gets it
out (I searched them all). Tab says "No other pizza to go to.", and the hint doesn't say how to get free,
while both front pizzas cook on. Yet after `f` and `b`, which move no pizza, Tab visits all three.

In random play this followed 5 of about 1,700 moves of a pizza in an oven of three or four, and none of
57,000 first placings.

### For the owner to decide
- **Tab passes over a walled-in pizza without a word,** so it can burn while the player believes that
  they've made their round. This is NOTES.md's open question. To see it, fill the oven with
  `1WWWwwAaa_ 1WWDddWww_ 1WWWww_ 1WwwwAaa_ 1WwwwDdd_ 1Www_`. Tab then visits three of the six.
  Should it say that it skipped some?
- **A ticket keeps a pizza that has burnt, and the rail doesn't show it.** Press Enter and `WWAA_`, and
  wait a minute. #1 is charcoal, but its ticket isn't marked NEW, and Enter makes #2's pizza. NOTES.md
  has this as a rule. Should the rail warn that a ticket needs another pizza?

### What I tried, and found right
- The built program in a terminal, from 80 by 24 to 300 by 90, with and without color: README.md's first
  pizza, repeated keys on its card, the help over the card, a full oven, a full fire, remaking a ticket's
  pizza and binning the new one, stray keys, a paste and bad seeds.
- The clock. It keeps time under 15 seconds of rapid Tabs at three sizes, and doesn't jump after the
  terminal was too small or the process was stopped.
- 150 whole nights of random moves, with 365 pizzas served and screens drawn at random sizes. Nothing
  panicked.
- 30,000 random trips with a pizza or a log. Each one that began with a way out still had one.
