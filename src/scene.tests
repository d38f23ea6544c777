import ./reach

fn symbols(oven: Oven) -> Text {
  (width, height) = size(2)
  var frame = Frame.new((width, height))
  draw(edit frame, Area { column: 0, row: 0, width, height }, :symbols, oven, 0)
  frame.text()
}

test "a pizza that's moved shows its browned side, and leaves a cold patch behind" {
  var oven = Oven.new()
  _ = oven.load(:margherita)
  for _ in 0..12 { _ = reach.slide(edit oven, :inward) }
  oven.pick_up_or_set_down()
  for _ in 0..350 { oven.tick() }
  oven.pick_up_or_set_down()
  for _ in 0..7 { _ = reach.slide(edit oven, :right) }

  expect symbols(oven).lines()[3..11].join("\n") == """
    ######^^                                        ######
    ####^^^^                  .::::.       55554444   ####
    ####^^^^                .::::::::.    6665544333  ####
    ##^^^^^^                .::::::::.   666666333333   ##
    ##^^^^^^                .::::::::.    6665544333    ##
    ##^^^^^^                  .::::.       55554444     ##
    ##^^^^^^                                  |         ##
    ##^^^^^^                                 ||         ##
    """
}

test "in color, a cold patch is blue and the hot stone beside it is red" {
  var stone = Stone.new()
  for _ in 0..400 { stone.tick(:usual, tile => tile == Point(14, 8)) }
  (cold, hot) = (floor_pixel(stone, 14.0, 8.0, 0).color, floor_pixel(stone, 15.0, 8.0, 0).color)
  expect cold.blue / 2 > cold.red and hot.red > hot.blue
}
