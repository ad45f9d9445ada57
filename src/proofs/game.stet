// What each command may change, in the terms that Game's claims use.
part of game

// No valley's rules or solution have changed, and nor has the track in any but the one that was
// being played.
spec fn keeps_the_rest(before: Game, after: Game) -> Bool {
  after.puzzles.size == before.puzzles.size and every at, puzzle in before.puzzles {
    after.puzzles[at].railway.valley == puzzle.railway.valley
      and after.puzzles[at].solution == puzzle.solution
      and (at == before.current or after.puzzles[at].railway.pieces == puzzle.railway.pieces)
  }
}

// The line has grown by the pieces that the moves ask for, up to the first that breaks a rule.
spec fn has_laid(before: Railway, after: Railway, moves: [Move]) -> Bool {
  count = after.pieces.size - before.pieces.size
  0 <= count <= moves.size
    and has_added(before, after, moves[..count])
    and (count == moves.size or not is_legal(after, moves[count]))
}

spec fn has_added(before: Railway, after: Railway, moves: [Move]) -> Bool {
  start = before.pieces.size
  after.pieces.size == start + moves.size
    and before.pieces.is_prefix_of(after.pieces)
    and every at in start..after.pieces.size {
      is_meant_by(moves[at - start], piece_before(after.valley, after.pieces, at), after.pieces[at])
    }
}

spec fn has_taken_up(before: Railway, after: Railway, count: Int) -> Bool {
  after.pieces.is_prefix_of(before.pieces)
    and after.pieces.size == max(before.pieces.size - count, 0)
}

// The piece has moved, unless there's none or it would break a rule.
spec fn has_shifted(before: Railway, after: Railway, square: Square, shift: Shift) -> Bool {
  is_shifted(before, after, square, shift)
    or (after.pieces == before.pieces and not can_shift(before, square, shift))
}

// Only laying, taking up, raising and lowering change the track, and just as asked.
spec fn has_obeyed(before: Railway, after: Railway, wanted: Command) -> Bool {
  match wanted {
    :lay(moves) => has_laid(before, after, moves)
    :undo(count) => has_taken_up(before, after, count)
    :clear => after.pieces.is_empty()
    :shift(square, shift) => has_shifted(before, after, square, shift)
    else => after.pieces == before.pieces
  }
}

// The player changes valley only by asking for one that exists.
spec fn valley_after(game: Game, wanted: Command) -> Int {
  match wanted {
    :valley(number) if 1 <= number <= game.puzzles.size => number - 1
    :next if game.current + 1 < game.puzzles.size => game.current + 1
    else => game.current
  }
}

// A file becomes known only when the player names it, and is told that it's loaded, saved or there.
spec fn learns_only(before: KnownFiles, after: KnownFiles, file: Str, answer: Str) -> Bool {
  every known in after.names {
    before.names.has(known)
      or (known == file
        and (answer.starts_with("Loaded ")
          or answer.starts_with("Saved ")
          or answer == wording.save_warning(file)))
  }
}
