table symbol(tile: Tile) -> Str {
  :stone   => "."
  :fire    => "^"
  :wall    => "#"
  :counter => "="
}

test "the oven is an oval with a fire at the side and a mouth at the front" {
  plan = List.filled_by(mouth_row + 2, y => {
    List.filled_by(columns, x => symbol(tile_at(Point(x, y)))).join("")
  })

  expect plan.join("\n") == """
    ###########################
    ######...............######
    ####...................####
    ###^....................###
    ##^^.....................##
    ##^^.....................##
    #^^^......................#
    #^^^......................#
    #^^^......................#
    #^^^......................#
    #^^^......................#
    #^^^......................#
    ##^^.....................##
    ##^^.....................##
    ###^....................###
    ########=============######
    ===========================
    """
}

test "all that's off the grid is wall" (point: Point) {
  if is_open(point) { expect 0 <= point.x < columns and 0 <= point.y < rows }
}

test "a log reaches the fire from within two tiles of any of it, but not through the wall" {
  plan = List.filled_by(mouth_row + 2, y => {
    List
      .filled_by(10, x => {
        point = Point(x, y)
        if is_by_the_fire(point) { "o" } else { symbol(tile_at(point)) }
      })
      .join("")
  })

  expect plan.join("\n") == """
    ##########
    ######....
    ####o.....
    ###^oo....
    ##^^oo....
    ##^^oo....
    #^^^oo....
    #^^^oo....
    #^^^oo....
    #^^^oo....
    #^^^oo....
    #^^^oo....
    ##^^oo....
    ##^^oo....
    ###^oo....
    ########==
    ==========
    """
}
