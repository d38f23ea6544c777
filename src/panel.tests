import ./helpers { night_of }

test "the panel lists the tickets, and the slices as they lie in the oven" {
  var night = night_of([:margherita, :funghi])
  night.make(1)
  for _ in 0..10 { night.work(:slide(:inward)) }
  night.work(:pick_up_or_set_down)
  for _ in 0..200 { night.tick() }
  night.work(:turn(:clockwise))
  night.work(:turn(:clockwise))

  expect render(night).text().trim_end() == """
    #1 Ada   Margherita  0:40
       top 5.5 bottom 5.5
    #2 Bea   Funghi      0:40
       top 5.5 bottom 5.5 NEW
    #3

    #4

    #5

    #6

    ─────────────────────────
    On the stone     now ☆☆☆
        top         bottom
      3.9 3.9      2.9 2.9
    3.4     3.4  2.8     2.8
    2.6     2.6  2.7     2.7
      2.2 2.2      2.7 2.7
     wants 5.5    wants 5.5
    Stone at the blade: 329°C
    """
}
