import ./command
import ./samples { built }
import ./train

// A perfect line for each valley.
const solutions: [Str] = [
  "s s l l l b+1 l s s",
  "s s l r s r t-1 t+1 l l s l s",
  "s s s s r r s l l l b+2 b+1 b+2 l",
  "s l s l l b+1 b+2 l s s t l s l",
  "r s b+2 l s l s s s r s t t+1 r r r s",
  "r s l s t+1 t+1 s s l r r s r s s r b+1 b+1 b l",
  "r s s b+1 l s l b+1 r s s t+1 r r t-1 l l l s s",
  "l s r b+2 b+2 s s r b+2 l r s t+2 t r r s r s r r s",
]

test "every valley can be won with the engine above its last car" {
  at = each(0..valleys.size)
  :lay(moves) = command.parse(solutions[at]) else panic("a solution is a list of pieces")
  expect train.run(built(valleys[at], moves)).verdict is :won(_, car) and car == valleys[at].cars
}

test "no valley can be climbed by heading straight for the summit" {
  valley = valleys[each(0..valleys.size)]
  climb = valley.summit_height() - valley.station_height
  expect climb > valley.station().distance(valley.summit) * valley.max_grade
}

test "the ground ends at the edges of the map" {
  valley = valleys[0]
  expect valley.ground_at(Square { column: 4, row: 0 }) == 9
  expect valley.ground_at(Square { column: each(-1, 5), row: 0 }) is none
  expect valley.ground_at(Square { column: 0, row: each(-1, 5) }) is none
}
