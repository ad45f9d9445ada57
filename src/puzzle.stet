// A valley as the game lists it, and the checks that one from a file has to pass first.
import ./atlas
import ./railway { Railway, RefusedPiece, is_laid_by, replay }
import ./solution { Solution }
import ./surveyor { can_win }
import ./valley { Valley }
import ./valley_file { Entry }

pub data Puzzle { railway: Railway, solution: Solution? = none }

// In the order that they're looked for.
pub type Fault =
  | differs_from_built_in
  | head_on
  | bad_solution
  | no_perfect_line
  | needs_solution
  | bad_track(RefusedPiece)

// The station is one column west of the map.
spec fn is_head_on(valley: Valley) -> Bool {
  climb = valley.ground[valley.summit.row][valley.summit.column] - valley.station_height
  columns = valley.summit.column + 1
  rows = (valley.summit.row - valley.station_row).abs()
  climb <= valley.max_grade * (columns + rows)
}

pub spec fn is_fit_to_play(valley: Valley) -> Bool {
  can_win(valley, [], valley.cars) and not is_head_on(valley)
}

// The puzzle has the entry's valley and its solution.
pub spec fn is_from(puzzle: Puzzle, entry: Entry) -> Bool {
  puzzle.railway.valley == entry.valley and match (puzzle.solution, entry.solution) {
    (some(known), some(moves)) =>
      known.line.valley == entry.valley and is_laid_by(known.line, moves)
    (none, none) => true
    else => false
  }
}

pub spec fn has_track_of(railway: Railway, entry: Entry) -> Bool {
  if entry.track is some(moves) { is_laid_by(railway, moves) } else { railway.pieces.is_empty() }
}

// It always has a track, so that loading it also takes up any that was laid since.
pub fn Puzzle.entry(self) -> Entry {
  claim result.valley == @railway.valley
  claim result.track is some(moves) and is_laid_by(@railway, moves)
  claim (result.solution is none) == (@solution is none)
  claim if @solution is some(known) and result.solution is some(moves) {
    is_laid_by(known.line, moves)
  }

  Entry {
    valley: @railway.valley,
    solution: @solution.map(known => known.line.moves()),
    track: @railway.moves(),
  }
}

// The surveyor starts from the station, with work of its own for each valley. So its answer depends
// on the valley alone, and one that has loaded once will load again when it's saved.
pub fn vet(entry: Entry, steps: Size = surveyor.work_limit) -> Puzzle {
  claim if succeeds {
    is_from(result, entry) and has_track_of(result.railway, entry)
  }

  claim if succeeds { is_fit_to_play(entry.valley) }
  claim if succeeds {
    every built_in in atlas.valleys {
      if built_in.name == entry.valley.name { built_in == entry.valley }
    }
  }

  // These verdicts are never guesses.
  claim if fails Fault.head_on { is_head_on(entry.valley) }
  claim if fails Fault.no_perfect_line { not can_win(entry.valley, [], entry.valley.cars) }

  valley = entry.valley
  if atlas.valleys.any(built_in => built_in.name == valley.name and built_in != valley) {
    fail Fault.differs_from_built_in
  }

  climb = valley.summit_height() - valley.station_height
  if climb <= valley.max_grade * valley.station().distance(valley.summit) { fail Fault.head_on }

  var solution: Solution? = none
  if entry.solution is some(moves) {
    solution = Solution.of(valley, moves) else fail Fault.bad_solution
  } else if not (surveyor.has_perfect_line(valley, steps) else fail Fault.needs_solution) {
    fail Fault.no_perfect_line
  }

  railway = replay(valley, entry.track else []) catch piece { fail Fault.bad_track(piece) }
  Puzzle { railway, solution }
}

pub data FaultyValley { valley: Valley, fault: Fault }
