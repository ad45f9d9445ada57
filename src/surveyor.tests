import random
import ./atlas
import ./command
import ./model
import ./samples { built, moves_of, pigtail_line, plain, valley_of }
import ./valley { Stock }

test "following the advice lays a perfect line in every valley" {
  valley = atlas.valleys[each(0..atlas.valleys.size)]
  var railway = Railway.new(valley)
  while advise(railway) is :lay(move) { railway.lay(move) }
  expect advise(railway) == :already_won
  expect train.run(railway).verdict is :won(_, car) and car == valley.cars
}

test "a wrong turn is taken up, and no more" {
  expect advise(built(atlas.valleys[0], [:straight, :straight, :straight])) == :take_up(1)
  expect advise(built(atlas.valleys[0], [:straight, :straight, :straight, :left])) == :take_up(2)
  expect advise(built(atlas.valleys[0], [:right])) == :take_up(1)
  expect advise(Railway.new(valley_of([[0, 0]]))) == :impossible
}

// A first curve to the left leaves only ordinary wins in Shepherd's Wall.
test "track is taken up until any win can be had, even if it isn't perfect" {
  valley = atlas.valleys[3]
  expect model.can_win(valley, model.line_of(valley, "l"))
  expect not model.can_win(valley, model.line_of(valley, "l"), least_car: valley.cars)
  expect not model.can_win(valley, model.line_of(valley, "l l"))
  expect advise(built(valley, [:left, :left])) == :take_up(1)
}

// The model searches with its own rules and its own list of moves.
fn expect_sound_advice(valley: Valley, moves: [Move], solution: Solution?) {
  line = model.line_of(valley, moves.map(move => command.spell(move)).join(" "))
  match advise(built(valley, moves), solution) {
    :already_won => expect model.winning_car(valley, line) > 0
    :lay(move) => {
      choice = model.choice_of(command.spell(move))
      next = model.next_piece(valley, line, choice) else panic("the surveyor's move is legal")
      aim = if model.can_win(valley, line, valley.cars) { Int(valley.cars) } else { 1 }
      expect model.can_win(valley, line + [next], aim)
    }
    :take_up(count) => {
      expect not model.can_win(valley, line[..line.size - count + 1])
      expect model.can_win(valley, line[..line.size - count])
    }
    :impossible => expect not model.can_win(valley, [])
    :unsettled => panic("a small valley is always settled")
  }
}

// The first valley's line wins with all of its stock, at nearly the full grade. So with a
// little more or less stock and a few squares changed, the short cuts are tried at their edges.
test "the advice agrees with a search of every line" (seed: u32) {
  var rng = random.new(seed), valley = copy atlas.valleys[0]
  valley.stock = Stock {
    straights: 3 + rng.below(3),
    curves: 4 + rng.below(2),
    bridges: 1 + rng.below(2),
    tunnels: rng.below(2),
  }

  for _ in 0..rng.below(3) {
    (row, column) = (rng.below(5), rng.below(5))
    valley.ground[row][column] = rng.below(9)
  }

  // With a fifth car, that line still wins, but isn't perfect.
  valley.cars += rng.below(2)

  // Follow that line for as long as it's allowed, or less, and then wander.
  first_line = moves_of(pigtail_line)
  var railway = Railway.new(valley), moves = List<Move>()
  for move in first_line.first_items(rng.below(12)) {
    railway.lay(move) catch _ { break }
    moves.push(move)
  }

  for _ in 0..rng.below(5) {
    move = rng.choice(railway.legal_moves()) else break
    railway.lay(move)
    moves.push(move)
  }

  expect has_perfect_line(valley) == model.can_win(valley, [], valley.cars)
  expect_sound_advice(valley, moves, none)
  if Solution.of(valley, first_line) is some(known) { expect_sound_advice(valley, moves, known) }
}

// No line passes above a car that the train doesn't have, so this search tries them all.
fn steps_to_try_all(take railway: Railway) -> Int {
  var trial = railway, work = Work { steps_left: work_limit }
  expect finish(edit trial, trial.valley.cars + 1, edit work) is none
  work_limit - work.steps_left
}

// A hint makes two searches, and one more for each piece that it takes up. At most two of them
// start at the station, and the rest stay among the lines that have the same first piece.
test "a built-in valley has so few lines that no hint can run out of work" {
  valley = atlas.valleys[each(0..atlas.valleys.size)]
  from_station = steps_to_try_all(Railway.new(valley))
  searches = 2 + Kind.all.sum(kind => valley.stock.of_kind(kind))
  for first in Railway.new(valley).legal_moves() {
    expect 2 * from_station + searches * steps_to_try_all(built(valley, [first])) <= work_limit
  }
}

// The lines need a perfect search, then an ordinary one, and then one for each piece taken up.
test "with too little work the surveyor can't tell, and never says something else" {
  (at, typed) = each((0, ""), (0, "s s l l s l"), (3, "s"), (3, "l"), (3, "l l"))
  railway = built(atlas.valleys[at], moves_of(typed))
  expect advise(railway, steps: 0) == :unsettled

  var steps = 100
  while advise(railway, steps: steps) == :unsettled { steps += steps / 4 }
  expect advise(railway, steps: steps) == advise(railway)
}

test "an ordinary win isn't offered while a perfect line is still in doubt" {
  // No loop has an odd length, but the surveyor can only learn that by trying them all.
  valley = Valley { ..plain(), cars: 5, summit: Square { column: 1, row: 3 } }
  var railway = built(valley, [:straight, :straight, :left, :left, :left, :bridge(2)])
  expect advise(railway, steps: 100_000) == :unsettled

  // A line that wins needs no search.
  railway.lay(:straight)
  expect advise(railway, steps: 0) == :already_won
}

test "while the track follows a solution, the hint is its next piece, with no search" {
  moves = moves_of("s t-2 l l l s s l s s l")
  solution = Solution.of(plain(), moves) else panic("the line is perfect")
  laid = each(0..=moves.size)
  expect advise(built(plain(), moves[..laid]), solution, steps: 0)
    == if moves.get(laid) is some(next) { Advice.lay(next) } else { Advice.already_won }
}

test "off a solution the surveyor searches, until taking up brings the track back to it" {
  valley = atlas.valleys[0]
  solution = Solution.of(valley, moves_of(pigtail_line))
  wrong_turn = built(valley, moves_of("s s s"))
  expect advise(wrong_turn, solution, steps: 0) == :unsettled

  // That's enough work to rule out the wrong turn, but not to find a win without the solution.
  var steps = 100
  while advise(wrong_turn, solution, steps) == :unsettled { steps += 100 }
  expect advise(wrong_turn, solution, steps) == :take_up(1)
  expect advise(wrong_turn, none, steps) == :unsettled
}
