fn flat(rows: Size, columns: Size) -> List<List<Ground>> {
  List.filled(rows, List<Ground>.filled(columns, 0))
}

test "a map is no larger than the drawings can name" {
  expect HeightMap.of(flat(99, 26)) is not none
  expect HeightMap.of(each(flat(100, 26), flat(99, 27))) is none
}

test "every valley's station and summit are on its map" (valley: Valley) {
  expect valley.ground_at(valley.station().toward(:east)) is not none
  expect valley.ground_at(valley.summit) is not none
}
