// Searches for ways to finish a line, for hints. It lays and takes up real track, and runs the real
// train, so its code has no copy of the rules.
part proofs/surveyor

import ./grid { Square, is_left_turn }
import ./railway { Move, Piece, Railway, Rise, can_lay }
import ./solution { Solution }
import ./train { wins }
import ./valley { Kind, Valley }

pub type Advice =
  | already_won
  | lay(Move)
  | take_up(count: Size)  // The fewest pieces to take up before the line can be finished.
  | impossible
  | unsettled  // The work ran out first.

// The steps that one hint, or one valley's check, may take. README.md states this.
pub const work_limit = 1_000_000_000

type Work { steps_left: Int }
type OutOfWork {}

// Trying a piece, or running the train over one, looks at every piece of the line. So it costs more
// on a long line, which keeps a step's time about the same in any valley.
fn Work.spend(edit self, tries: Int, railway: Railway) {
  @steps_left -= tries * (railway.pieces.size + 30)
  if @steps_left < 0 { fail OutOfWork {} }
}

// The line begins with the pieces that were laid, in the same valley.
spec fn continues(line: Railway, valley: Valley, laid: [Piece]) -> Bool {
  line.valley == valley and laid.is_prefix_of(line.pieces)
}

spec fn goes_beyond(line: Railway, railway: Railway) -> Bool {
  continues(line, railway.valley, railway.pieces) and line.pieces.size > railway.pieces.size
}

// This ranges over all the lines that Railway's claims allow, whether or not a search finds them.
pub spec fn can_win(valley: Valley, laid: [Piece], least_car: Int) -> Bool {
  any line: Railway { continues(line, valley, laid) and wins(line, least_car) }
}

spec fn leads_to_win(railway: Railway, move: Move, least_car: Int) -> Bool {
  any piece: Piece {
    can_lay(railway, move, piece) and can_win(railway.valley, railway.pieces + [piece], least_car)
  }
}

// True if the rest of the stock couldn't cover the distance or the climb, even on perfect ground.
fn is_out_of_reach(railway: Railway) -> Bool {
  claim if result {
    every line: Railway {
      if goes_beyond(line, railway) { not line.reaches_summit() }
    }
  }

  valley = railway.valley
  end = railway.end()
  pieces_left = Kind.all.sum(kind => railway.in_stock(kind))
  proof stock_adds_up(railway)
  too_far = end.ahead().distance(valley.summit) >= pieces_left
    or valley.summit_height() - end.height > pieces_left * valley.max_grade
  prove every line: Railway {
    if goes_beyond(line, railway) and line.reaches_summit() { not too_far }
  } by {
    stock_covers_the_way(railway, line)
    next_piece_is_legal(railway, line)
  }

  too_far
}

// Returns the moves of a winning finish that passes above car `least_car` or a later one. If the
// work runs out, it fails, and leaves the railway with the track that it was trying.
fn finish(edit railway: Railway, least_car: Int, edit work: Work) -> List<Move>? {
  claim if succeeds { railway == old railway }
  claim if succeeds {
    (result is not none) == can_win(railway.valley, railway.pieces, least_car)
  }

  claim if succeeds and result is some(moves) {
    if moves.first() is some(move) {
      leads_to_win(railway, move, least_car)
    } else {
      wins(railway, least_car)
    }
  }

  if railway.reaches_summit() {
    work.spend(railway.pieces.size, railway)
    return if train.run(railway).verdict is :won(_, car) and car >= least_car { [] } else { none }
  }

  // Laying the last piece and counting the stock take about as long as five tries.
  work.spend(5, railway)
  if is_out_of_reach(railway) { return none }

  // There are three moves on the ground, and a bridge and a tunnel at each slope.
  work.spend(3 + 2 * (2 * railway.valley.max_grade + 1), railway)
  moves_that_fit = railway.legal_moves()
  for at, move in moves_that_fit {
    invariant railway == old railway
    invariant every tried in moves_that_fit[..at] {
      not leads_to_win(old railway, tried, least_car)
    }

    railway.lay(move) catch _ { panic("a legal move can be laid") }
    proof one_piece_for_a_move(old railway, move, railway.end())
    rest = finish(edit railway, least_car, edit work)
    railway.take_up(1)
    if rest is some(moves) { return [move] + moves }
  }

  proof win_has_a_next_move(railway, least_car)
  none
}

// Returns none if the work runs out first.
pub fn has_perfect_line(valley: Valley, steps: Size = work_limit) -> Bool? {
  claim if result is some(answer) { answer == can_win(valley, [], valley.cars) }

  var trial = Railway.new(valley), work = Work { steps_left: steps }
  moves = finish(edit trial, valley.cars, edit work) catch OutOfWork(_) { return none }
  moves is not none
}

// Advises a perfect line if one can still be had from here, and otherwise any that wins.
pub fn advise(railway: Railway, solution: Solution? = none, steps: Size = work_limit) -> Advice {
  claim (result is :already_won) == wins(railway, 1)
  claim if result is not :unsettled {
    (result is :impossible) == not can_win(railway.valley, [], 1)
  }

  // The piece that it names is legal, and keeps a win in reach, and a perfect line if one is.
  claim if result is :lay(move) { leads_to_win(railway, move, 1) }
  claim if result is :lay(move) and can_win(railway.valley, railway.pieces, railway.valley.cars) {
    leads_to_win(railway, move, railway.valley.cars)
  }

  // While the track follows a solution, the hint is its next piece, however little work is allowed.
  claim if solution is some(known) and goes_beyond(known.line, railway) {
    result is :lay(move) and can_lay(railway, move, known.line.pieces[railway.pieces.size])
  }

  // Taking up that many pieces is enough for a win, and no fewer would do.
  claim if result is :take_up(count) {
    1 <= count <= railway.pieces.size
      and can_win(railway.valley, railway.pieces[..railway.pieces.size - count], 1)
      and every fewer in 0..count {
        not can_win(railway.valley, railway.pieces[..railway.pieces.size - fewer], 1)
      }
  }

  if train.run(railway).verdict is :won(_, _) { return :already_won }
  if solution is some(known) and known.is_followed_by(railway) {
    return :lay(known.line.moves()[railway.pieces.size])
  }

  // One search that's left open leaves the whole hint open, since each relies on those before it.
  var trial = copy railway, work = Work { steps_left: steps }
  best = {
    finish(edit trial, railway.valley.cars, edit work) else finish(edit trial, 1, edit work)
  } catch OutOfWork(_) {
    return :unsettled
  }

  if best is some(moves) {
    return :lay(moves.first() else panic("the line doesn't win yet"))
  }

  for count in 1..=railway.pieces.size {
    invariant trial.pieces == railway.pieces[..railway.pieces.size - (count - 1)]

    // Each smaller count was ruled out by a search that finished.
    invariant every fewer in 0..count {
      not can_win(railway.valley, railway.pieces[..railway.pieces.size - fewer], 1)
    }

    trial.take_up(1)
    if solution is some(known) and known.is_followed_by(trial) { return :take_up(count) }
    rest = finish(edit trial, 1, edit work) catch OutOfWork(_) { return :unsettled }
    if rest is not none { return :take_up(count) }
  }

  :impossible
}
