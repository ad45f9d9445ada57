// Why the surveyor's search overlooks no line.
part of surveyor

// The move that lays a piece. No piece of a real line rises by more than a Rise.
spec fn move_for(before: Piece, piece: Piece) -> Move {
  rise = Rise.of(max(-9, min(piece.height - before.height, 9))) else 0
  match piece.kind {
    :straight => :straight
    :curve => if is_left_turn(piece.enters, piece.leaves) { :left } else { :right }
    :bridge => :bridge(rise)
    :tunnel => :tunnel(rise)
  }
}

// Any longer line that keeps the rules goes on with a legal move.
proof fn next_piece_is_legal(railway: Railway, line: Railway) {
  require goes_beyond(line, railway)

  spec next = line.pieces[railway.pieces.size]
  claim can_lay(railway, move_for(railway.end(), next), next)
}

// Short of the summit, a line that can be won has a legal move that keeps it so.
proof fn win_has_a_next_move(railway: Railway, least_car: Int) {
  require not railway.reaches_summit()
  claim if can_win(railway.valley, railway.pieces, least_car) {
    any move: Move { leads_to_win(railway, move, least_car) }
  }

  prove every line: Railway {
    if continues(line, railway.valley, railway.pieces) and wins(line, least_car) {
      any move: Move { leads_to_win(railway, move, least_car) }
    }
  } by {
    next_piece_is_legal(railway, line)

    // It's the move that lays the winning line's own next piece.
    prove leads_to_win(
      railway,
      move_for(railway.end(), line.pieces[railway.pieces.size]),
      least_car,
    )
  }
}

// A move stands for just one piece, so trying it once is enough.
proof fn one_piece_for_a_move(railway: Railway, move: Move, laid: Piece) {
  require can_lay(railway, move, laid)
  claim every piece: Piece {
    if can_lay(railway, move, piece) { piece == laid }
  }
}

spec fn steps_between(a: Square, b: Square) -> Int {
  (a.column - b.column).abs() + (a.row - b.row).abs()
}

// Each piece takes the line one square further, and up by the grade at most.
proof fn goes_step_by_step(line: Railway, from: Int, to: Int) {
  require 0 <= from <= to < line.pieces.size
  claim steps_between(line.pieces[from].square, line.pieces[to].square) <= to - from
  claim line.pieces[to].height - line.pieces[from].height <= (to - from) * line.valley.max_grade
  decreases to - from

  if from < to { goes_step_by_step(line, from, to - 1) }
}

spec fn whole_stock(valley: Valley) -> Int {
  valley.stock.straights + valley.stock.curves + valley.stock.bridges + valley.stock.tunnels
}

proof fn stock_adds_up(line: Railway) {
  claim Kind.all.sum(kind => line.in_stock(kind)) == whole_stock(line.valley) - line.pieces.size
  claim line.pieces.size <= whole_stock(line.valley)
}

// A line that gets to the summit has covered the distance and the climb with the rest of the stock.
proof fn stock_covers_the_way(railway: Railway, line: Railway) {
  require goes_beyond(line, railway), line.reaches_summit()

  spec valley = railway.valley
  spec pieces_left = whole_stock(valley) - railway.pieces.size
  claim steps_between(line.pieces[railway.pieces.size].square, valley.summit) < pieces_left
  claim valley.summit_height() - railway.end().height <= pieces_left * valley.max_grade

  stock_adds_up(line)
  goes_step_by_step(line, railway.pieces.size, line.pieces.size - 1)
}
