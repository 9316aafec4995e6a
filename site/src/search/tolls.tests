import ../rules/fixtures { detour, strait }

test "keeping away closes just the squares that would cost a pair its separation" {
  var sea = strait()
  sea.approach_km = each(20, 80)
  laid = fixtures.laid(sea, detour(each(-30, 3, 29)))
  km = each(0, 10, 25, 60)
  offshore = laid.touched.keys().filter(it => separation.is_offshore(sea, it))
  tolls = keeping_away(sea, :offshore, laid.touched, u8(km))
  for square in grid.every_square() {
    is_too_close = separation.is_offshore(sea, square)
      and offshore.any(it => separation.clearance_km_squared(it, square) < km * km)
    expect (tolls[square.index()] == closed) == is_too_close
  }
}

test "keeping away all the way closes every square that's too close, even inside the circles" {
  laid = fixtures.laid(strait(), detour(3))
  km = each(0, 10, 25, 60)
  tolls = keeping_away(strait(), :all_the_way, laid.touched, u8(km))
  for square in grid.every_square() {
    expect (tolls[square.index()] == closed)
      == laid.touched.any(it => separation.clearance_km_squared(it, square) < km * km)
  }
}
