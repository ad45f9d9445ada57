// Searches for ways to finish a line, for hints. It lays and takes up real track, and runs the real
// train, so it has no copy of the rules.
import ./railway { Move, Railway }
import ./train
import ./valley { Kind }

pub type Advice =
  | already_won
  | lay(Move)
  | take_up(count: Size)  // The fewest pieces to take up before the line can be finished.
  | impossible

// True if the rest of the stock couldn't cover the distance or the climb, even on perfect ground.
fn is_out_of_reach(railway: Railway) -> Bool {
  valley = railway.valley
  end = railway.end()
  pieces_left = Kind.all.sum(kind => railway.in_stock(kind))
  end.ahead().distance(valley.summit) >= pieces_left
    or valley.summit_height() - end.height > pieces_left * valley.max_grade
}

// Returns the moves of a winning finish that passes above car `least_car` or a later one.
fn finish(edit railway: Railway, least_car: Int) -> List<Move>? {
  if railway.reaches_summit() {
    return if train.run(railway).verdict is :won(_, car) and car >= least_car { [] } else { none }
  }

  if is_out_of_reach(railway) { return none }
  for move in railway.legal_moves() {
    railway.lay(move) catch _ { panic("a legal move can be laid") }
    rest = finish(edit railway, least_car)
    railway.take_up(1)
    if rest is some(moves) { return [move] + moves }
  }

  none
}

// Advises a perfect line if one can still be had from here, and otherwise any that wins.
pub fn advise(railway: Railway) -> Advice {
  var trial = copy railway
  best = finish(edit trial, railway.valley.cars) else finish(edit trial, 1)
  if best is some(moves) {
    return if moves.first() is some(move) { :lay(move) } else { :already_won }
  }

  for count in 1..=railway.pieces.size {
    trial.take_up(1)
    if finish(edit trial, 1) is not none { return :take_up(count) }
  }

  :impossible
}
