# Reviews

## 2027-01-08, at "Prune an invariant that the proof doesn't need"
One bug, which is rare and loses no pizza.

### Bug: the empty blade gets stuck, and Tab says that there's no other pizza
**Input.** Run `tmp/main --seed 3` and press Enter twice. Then type these keys, with `_` for Space.
The timing doesn't matter.

    1WWdA_    1WWW_    1WWDAw_    Tab Tab    _wdsd_

That puts three pizzas in, takes the back one by its edge, where Tab left the blade, shifts it a
little and sets it down. Now press `S` four times, and then Tab.

**The right answer.** The empty paddle comes back to the counter, and Tab goes to #1, which lies just
inside the mouth with nothing in front of it. The ticket gives "No other pizza to go to." only for when
there is none, and README.md lets Tab pass over only a pizza that's walled in.

**What it did.** The blade stops at the edge of the pizza that it set down, and no run of arrows gets it
out (I searched them all). Tab says "No other pizza to go to.", and the hint doesn't say how to get free,
while both front pizzas cook on. Yet after `f` and `b`, which move no pizza, Tab visits all three.

In random play this followed 5 of about 1,700 moves of a pizza in an oven of three or four, and none of
57,000 first placings.

### For the owner to decide
- **Tab passes over a walled-in pizza without a word,** so it can burn while the player believes that
  they've made their round. This is NOTES.md's open question. To see it, fill the oven with
  `1WWWwwAaa_ 1WWDddWww_ 1WWWww_ 1WwwwAaa_ 1WwwwDdd_ 1Www_`. Tab then visits three of the six.
  Should it say that it skipped some?
- **A ticket keeps a pizza that has burnt, and the rail doesn't show it.** Press Enter and `WWAA_`, and
  wait a minute. #1 is charcoal, but its ticket isn't marked NEW, and Enter makes #2's pizza. NOTES.md
  has this as a rule. Should the rail warn that a ticket needs another pizza?

### What I tried, and found right
- The built program in a terminal, from 80 by 24 to 300 by 90, with and without color: README.md's first
  pizza, repeated keys on its card, the help over the card, a full oven, a full fire, remaking a ticket's
  pizza and binning the new one, stray keys, a paste and bad seeds.
- The clock. It keeps time under 15 seconds of rapid Tabs at three sizes, and doesn't jump after the
  terminal was too small or the process was stopped.
- 150 whole nights of random moves, with 365 pizzas served and screens drawn at random sizes. Nothing
  panicked.
- 30,000 random trips with a pizza or a log. Each one that began with a way out still had one.
