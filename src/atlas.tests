import crc
import ./model
import ./samples { built, moves_of, pigtail_line }
import ./train

// A perfect line for each valley.
const solutions: [Str] = [
  pigtail_line,
  "s s l r s r t-1 t+1 l l s l s",
  "s s s s r r s l l l b+2 b+1 b+2 l",
  "s l s l l b+1 b+2 l s s t l s l",
  "r s b+2 l s l s s s r s t t+1 r r r s",
  "r s l s t+1 t+1 s s l r r s r s s r b+1 b+1 b l",
  "r s s b+1 l s l b+1 r s s t+1 r r t-1 l l l s s",
  "l s r b+2 b+2 s s r b+2 l r s t+2 t r r s r s r r s",
]

test "every valley can be won with the engine above its last car" {
  at = each(0..valleys.size)
  moves = moves_of(solutions[at])
  expect train.run(built(valleys[at], moves)).verdict is :won(_, car) and car == valleys[at].cars
}

test "the model agrees that those lines are perfect" {
  at = each(0..valleys.size)
  expect model.winning_car(valleys[at], model.line_of(valleys[at], solutions[at]))
    == valleys[at].cars
}

// A looser rule or one changed height still leaves a valley that can be won, but it's another
// puzzle. So change a row only on purpose. The station has its row and its height, the stock has
// straights, curves, bridges and tunnels, and the ground is a checksum of the height map.
const as_published = """
  Name             Station Summit Grade Clearance Cars Stock     Ground
  Pigtail Knoll    3,0     D4     1     3         4    4,4,1,0   eedffa39
  Mole's Meadow    2,0     E2     1     3         6    5,6,0,2   f3b89357
  Long Viaduct     3,0     D1     2     5         8    6,7,3,0   1defa503
  Shepherd's Wall  5,0     E4     2     4         6    5,6,2,1   dc09056d
  The Corkscrew    3,0     F2     2     6         4    7,8,2,2   3fc0cefe
  Ore Road         4,0     E3     1     4         10   8,9,3,2   ab78cc86
  Widow's Knot     2,0     F4     1     3         8    7,9,2,2   51c9dba6
  Eagle's Stair    3,0     G6     2     5         6    7,10,3,2  0affba5c
  """

test "each valley is the puzzle that was published" {
  rows = as_published.lines()[1..].map(row => row.words().list().join(" "))
  expect rows.size == valleys.size

  at = each(0..valleys.size)
  valley = valleys[at]
  stock = valley.stock
  heights = valley.ground.map(row => row.map(height => "{height}").join(" ")).join(" / ")
  expect rows[at]
    == "{valley.name} {valley.station_row + 1},{valley.station_height} {valley.summit.name()} "
      + "{valley.max_grade} {valley.clearance} {valley.cars} "
      + "{stock.straights},{stock.curves},{stock.bridges},{stock.tunnels} "
      + crc.crc32(0, heights).hex(8)
}

test "no valley can be climbed by heading straight for the summit" {
  valley = valleys[each(0..valleys.size)]
  climb = valley.summit_height() - valley.station_height
  expect climb > valley.station().distance(valley.summit) * valley.max_grade
}

test "the ground ends at the edges of the map" {
  valley = valleys[0]
  expect valley.ground_at(Square { column: 4, row: 0 }) == 9
  expect valley.ground_at(Square { column: each(-1, 5), row: 0 }) is none
  expect valley.ground_at(Square { column: 0, row: each(-1, 5) }) is none
}
