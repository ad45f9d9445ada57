import random
import ./atlas
import ./samples { built, valley_of }
import ./valley { Stock }

test "following the advice lays a perfect line in every valley" {
  valley = atlas.valleys[each(0..atlas.valleys.size)]
  var railway = Railway.new(valley)
  while advise(railway) is :lay(move) { railway.lay(move) }
  expect advise(railway) == :already_won
  expect train.run(railway).verdict is :won(_, car) and car == valley.cars
}

test "a wrong turn is taken up, and no more" {
  expect advise(built(atlas.valleys[0], [:straight, :straight, :straight])) == :take_up(1)
  expect advise(built(atlas.valleys[0], [:straight, :straight, :straight, :left])) == :take_up(2)
  expect advise(built(atlas.valleys[0], [:right])) == :take_up(1)
  expect advise(Railway.new(valley_of([[0, 0]]))) == :impossible
}

// Tries every line, with no short cuts.
fn can_win(railway: Railway) -> Bool {
  train.run(railway).verdict is :won(_, _) or railway.legal_moves().any(move => {
    var longer = copy railway
    longer.lay(move) catch _ { panic("a legal move can be laid") }
    can_win(longer)
  })
}

const first_line: [Move] = [
  :straight,
  :straight,
  :left,
  :left,
  :left,
  :bridge(1),
  :left,
  :straight,
  :straight,
]

// That line wins the first valley with all of its stock, at nearly the full grade. So with a
// little more or less stock and a few squares changed, the short cuts are tried at their edges.
test "the advice agrees with a search of every line" (seed: u32) {
  var rng = random.new(seed), valley = copy atlas.valleys[0]
  valley.stock = Stock {
    straights: 3 + rng.below(3),
    curves: 4 + rng.below(2),
    bridges: 1 + rng.below(2),
    tunnels: rng.below(2),
  }

  for _ in 0..rng.below(3) {
    (row, column) = (rng.below(5), rng.below(5))
    valley.ground[row][column] = rng.below(9)
  }

  // Follow that line for as long as it's allowed, or less, and then wander.
  var railway = Railway.new(valley)
  for move in first_line.first_items(rng.below(12)) {
    railway.lay(move) catch _ { break }
  }

  for _ in 0..rng.below(5) {
    if rng.choice(railway.legal_moves()) is some(move) { railway.lay(move) }
  }

  match advise(railway) {
    :already_won => expect train.run(railway).verdict is :won(_, _)
    :lay(move) => {
      railway.lay(move)
      expect can_win(railway)
    }
    :take_up(count) => {
      railway.take_up(count - 1)
      expect not can_win(railway)
      railway.take_up(1)
      expect can_win(railway)
    }
    :impossible => expect not can_win(Railway.new(valley))
  }
}
