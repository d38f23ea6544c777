import ./floor { Point }
import ./helpers { Cook, guests_for, night_of }

test "the panel lists the tickets, and the slices as they lie in the oven" {
  var night = night_of([:margherita, :funghi])
  night.make(1)
  night.slide_by(:inward, 10)
  night.work(:pick_up_or_set_down)
  for _ in 0..200 { night.tick() }
  night.work(:turn(:clockwise))
  night.work(:turn(:clockwise))

  expect render(night).text().trim_end() == """
    #1 Ada   Margherita  0:40
       top 5.5 bottom 5.5
    #2 Bea   Funghi      0:40
       top 5.5 bottom 5.5 NEW
    #3

    #4

    #5

    #6

    ─────────────────────────
    On the stone     now ☆☆☆
        top         bottom
      3.9 3.9      2.9 2.9
    3.4     3.4  2.8     2.8
    2.6     2.6  2.7     2.7
      2.2 2.2      2.7 2.7
     wants 5.5    wants 5.5
    Stone at the blade: 329°C
    """
}

test "each walkout has its own three seconds on the rail, in the warning color" {
  var guests = guests_for([:funghi, :funghi, :funghi])
  (guests[0].patience, guests[2].patience) = (10, 18)
  (ticks, expected) = each(
    (9, List<Text>()),
    (10, ["Ada walked out"]),
    (20, ["Ada walked out", "Carlo walked out"]),
    (39, ["Ada walked out", "Carlo walked out"]),
    (40, ["Carlo walked out"]),
    (49, ["Carlo walked out"]),
    (50, []),
  )

  var night = Night(guests)
  for _ in 0..ticks { night.tick() }
  runs = render(night).runs().flat_map(row => row.filter(run => run.text.contains("walked out")))
  expect runs.map(run => run.text) == expected and runs.all(run => run.style == labels.warning)
}

// A golden margherita after 42 seconds in one position. Its bottom is right, and its top is uneven.
fn unevenly_baked(facing: Int) -> Night {
  var night = night_of([:margherita])
  night.make(1)
  night.set_down_at(Point(15, 10))
  for _ in 0..facing { night.work(:turn(:clockwise)) }
  for _ in 0..420 { night.tick() }
  night
}

test "the close look's stars are those of the worst slice, whichever that is" {
  expect render(unevenly_baked(each(0..8))).text().contains("now ★☆☆")
}

test "each number in the close look is colored by how far it is from the order" {
  rows = render(unevenly_baked(0)).runs()
  runs = rows[15..19].flat_map(row => row.filter(run => not run.text.is_blank()))
  expect runs.size == 16
  for run in runs {
    shade = run.text.replace(".", "").to_int() else panic("it's a number")
    expect run.style == labels.excess_style(shade - 55)
  }
}
