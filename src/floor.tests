table symbol(tile: Tile) -> Str {
  :stone   => "."
  :fire    => "^"
  :wall    => "#"
  :counter => "="
}

test "the oven is an oval with a fire at the side and a mouth at the front" {
  plan = List.filled_by(mouth_row + 2, y => {
    List.filled_by(columns, x => symbol(tile_at(Point(x, y)))).join("")
  })

  expect plan.join("\n") == """
    ###########################
    ######...............######
    ####...................####
    ###^....................###
    ##^^.....................##
    ##^^.....................##
    #^^^......................#
    #^^^......................#
    #^^^......................#
    #^^^......................#
    #^^^......................#
    #^^^......................#
    ##^^.....................##
    ##^^.....................##
    ###^....................###
    ########=============######
    ===========================
    """
}

test "all that's off the grid is wall" (point: Point) {
  if is_open(point) { expect 0 <= point.x < columns and 0 <= point.y < rows }
}
