test "no valley can be climbed by heading straight for the summit" {
  valley = valleys[each(0..valleys.size)]
  climb = valley.summit_height() - valley.station_height
  expect climb > valley.station().distance(valley.summit) * valley.max_grade
}

test "the ground ends at the edges of the map" {
  valley = valleys[0]
  expect valley.ground_at(Square { column: 4, row: 0 }) == 9
  expect valley.ground_at(Square { column: each(-1, 5), row: 0 }) is none
  expect valley.ground_at(Square { column: 0, row: each(-1, 5) }) is none
}
