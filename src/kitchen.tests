import random
import ./crowd { Crowd }
import ./floor { Point }
import ./helpers { Cook, guests_for }
import ./order { Doneness }
import ./pizza { Recipe }

// Ada has walked out, so her pepperoni is a spare. The blade is under Carlo's pizza.
fn busy_night() -> Night {
  var guests = guests_for([:pepperoni, :margherita, :funghi, :margherita, :funghi, :funghi])
  guests[0].patience = 200
  guests[2].order.top = :light
  guests[2].order.bottom = :charred
  guests[3].gap = 900

  var night = Night(guests)
  for index, spot in [Point(8, 5), Point(20, 11), Point(15, 4)] {
    night.make(index + 1)
    night.set_down_at(spot)
    for _ in 0..100 { night.tick() }
  }

  night
}

test "each pizza is drawn where it lies, with its ticket, and the close look has its own order" {
  expect render(busy_night(), none, :symbols, 80, 24).text().trim_end() == """
    SIX PIZZAS, ONE FIRE 100% 0:30  pile 6       2 to come   1 walked out   ★ 0   $0
    ###################################################### #1
    ############                              ############
    ########                 11110000             ######## #2 Bea   Margherita  0:31
    ######^^     99999999   1111100000              ######    top 5.5 bottom 5.5
    ####^^^^    9999999888 11111#300000               #### #3 Carlo Funghi      0:31
    ####^^^^   99999--99999 1111111000                ####    top 4.0 bottom 7.0
    ##^^^^^^    9999999999   11111111                   ## #4 Dev   Margherita  0:31
    ##^^^^^^     99999999       ||                      ##    top 5.5 bottom 5.5 NEW
    ##^^^^^^                    ||                      ## #5
    ##^^^^^^                    ||       11111111       ##
    ##^^^^^^                    ||      1111111111      ## #6
    ##^^^^^^                    ||     11111#211111     ##
    ####^^^^                    ||      1111111111    #### ─────────────────────────
    ####^^^^                    ||       11111111     #### On the stone     now ☆☆☆
    ######^^                    ||                  ######     top         bottom
    ################            ||            ############   1.2 0.9      1.5 1.4
                                ||                         1.4     0.8  1.5     1.4
                                ||                         1.5     0.9  1.5     1.4
      == == == == == ==         ||                           1.3 1.0      1.5 1.4
      == == == == == ==         ||                          wants 4.0    wants 7.0
                                ||                         Stone at the blade: 358°C
    Turn the pale side to the fire now and then.
    ←↑↓→ move│Space pick/set│z x turn│c lift│Enter make/serve│f log│b bin│p help
    """
}

test "the fire's gauge is on the top line at every size, with color or without" {
  ((columns, rows), look) = (each((80, 24), (107, 34), (200, 60)), each(Look.all))
  var night = Night(Crowd.slammed.invite(1))
  for (time, gauge) in [(0, "100% 1:00"), (600, "70% 0:30"), (900, "40% embers")] {
    while night.now < time { night.tick() }
    top_line = "{render(night, none, look, columns, rows).text().lines()[0]}"
    expect top_line.starts_with("SIX PIZZAS, ONE FIRE {gauge}  pile 6  ")
    expect top_line.ends_with(" to come   0 walked out   ★ 0   $0")
  }
}

test "the longest gauge fits between the title and the longest score" {
  var night = Night([])
  for _ in 0..900 { night.tick() }
  line = "{title} {fire_gauge(night.oven)} 10 to come   0 walked out   ★ 30   $200"
  expect line.char_count() <= 80
}

test "the line of keys has f, and then the keys for the log that's carried" {
  var night = busy_night()
  expect render(night, none, :symbols, 107, 34)
    .text()
    .trim_end()
    .ends_with("Enter make/serve  f log  b bin  p help")

  night.work(:fetch_log)
  expect render(night, none, :symbols, 80, 24)
    .text()
    .trim_end()
    .ends_with("Space feed the fire  b put the log back  p help")
}

test "the line of keys has Tab wherever the oven is drawn larger" {
  (columns, rows) = each((107, 34), (200, 60))
  expect render(busy_night(), none, :symbols, columns, rows)
    .text()
    .trim_end()
    .ends_with(
      "\n←↑↓→ move  Tab next pizza  Space pick/set  z x turn  c lift  Enter make/serve  "
        + "f log  b bin  p help"
    )
}

// Two guests with any orders. The first one's pizza is on the right. The second one's is over the
// blade, anywhere on the left, and may be up in the dome.
fn two_pizzas(seed: Int) -> Night {
  var rng = random.new(seed), guests = guests_for([Recipe.all[rng.below(3)]; 2])
  for edit guest in guests {
    guest.patience = 2000
    guest.order.top = Doneness.all[rng.below(3)]
    guest.order.bottom = Doneness.all[rng.below(3)]
  }

  var night = Night(guests)
  night.tick()
  for index, column in [21, 7 + rng.below(8)] {
    night.make(index + 1)
    night.set_down_at(Point(column, 5 + rng.below(7)))
  }

  if rng.below(3) == 0 { night.work(:lift_or_lower) }
  night
}

test "at every tick, the rail and the hint warn of just the pizzas that are over 2.4 too dark" {
  var night = two_pizzas(each(0..12))
  for _ in 0..1200 {
    night.tick()
    rows = panel.render(night).runs()
    for index, pizza in night.oven.pizzas {
      order = night.visits[index].guest.order
      is_ruined = pizza.slices.any(slice => {
        slice.top / 1000 > order.top.shade + 24 or slice.bottom / 1000 > order.bottom.shade + 24
      })

      marks = rows[2 * index + 1].filter(run => run.text.contains("BURNT"))
      expect marks.map(mark => mark.style) == if is_ruined { [labels.warning] } else { [] }
      if index == 1 {
        expect hint(night).starts_with("Too dark to earn a star.") == is_ruined
      }
    }
  }
}
