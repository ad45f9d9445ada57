// Merges a file's valleys into the game's list.
import ./puzzle { FaultyValley, Puzzle, is_fit_to_play, vet }
import ./train { standing }
import ./valley_file { Entry }

pub const max_valleys = 99

pub data TooManyValleys { count: Int }

// Each name keeps its number, and any valley that's new or has changed is fit to play.
pub spec fn has_listed_soundly(before: [Puzzle], after: [Puzzle]) -> Bool {
  before.size <= after.size
    and (every at, puzzle in before { after[at].railway.valley.name == puzzle.railway.valley.name })
    and every at, puzzle in after {
      (at < before.size and puzzle == before[at]) or is_fit_to_play(puzzle.railway.valley)
    }
}

// A valley that the entries don't name is left as it was, with its track.
spec fn keeps_the_unnamed(before: [Puzzle], after: [Puzzle], entries: [Entry]) -> Bool {
  before.size <= after.size and every at, puzzle in before {
    after[at] == puzzle or any entry in entries { entry.valley.name == puzzle.railway.valley.name }
  }
}

fn position_of(puzzles: [Puzzle], name: Str) -> Size? {
  puzzles.find_where(puzzle => puzzle.railway.valley.name == name)
}

// Lists a puzzle under the number that its name has, or else last, and returns its position.
fn put_puzzle(edit puzzles: List<Puzzle>, take puzzle: Puzzle, has_track_line: Bool) -> Size {
  spec before = old puzzles
  claim result <= before.size and puzzles.size == max(before.size, result + 1)
  claim every at, listed in before {
    if at < result { listed.railway.valley.name != puzzle.railway.valley.name }
  }

  claim if result < before.size {
    before[result].railway.valley.name == puzzle.railway.valley.name
  }

  claim every at, listed in before { at == result or puzzles[at] == listed }

  // The old track stays only if there's no track line, and the valley is unchanged.
  claim puzzles[result]
    == if result < before.size
        and not has_track_line
        and before[result].railway.valley == puzzle.railway.valley {
          Puzzle { ..puzzle, railway: before[result].railway }
        } else {
          puzzle
        }

  at = position_of(puzzles, puzzle.railway.valley.name) else {
    puzzles.push(puzzle)
    return puzzles.size - 1
  }

  edit listed = puzzles[at]
  listed.solution = puzzle.solution
  if has_track_line or listed.railway.valley != puzzle.railway.valley {
    listed.railway = puzzle.railway
  }

  at
}

// Lists all of a file's valleys, or none. Returns the position of the first of them that's
// unsolved, or else of the first.
pub fn merge_valleys(edit puzzles: List<Puzzle>, entries: [Entry]) -> Size {
  require not entries.is_empty()
  claim if succeeds { result < puzzles.size }
  claim if fails { puzzles == old puzzles }
  claim has_listed_soundly(old puzzles, puzzles)
  claim keeps_the_unnamed(old puzzles, puzzles, entries)

  count = puzzles.size + entries.count(entry => position_of(puzzles, entry.valley.name) is none)
  if count > max_valleys { fail TooManyValleys { count } }

  // Every valley is checked before any is listed.
  var vetted = List<Puzzle>()
  for at, entry in entries {
    invariant vetted.size == at and every earlier, puzzle in vetted {
      puzzle.railway.valley == entries[earlier].valley and is_fit_to_play(puzzle.railway.valley)
    }

    vetted.push(vet(entry) catch fault { fail FaultyValley { valley: entry.valley, fault } })
  }

  var positions = List<Size>()
  for at, puzzle in vetted {
    positions.push(put_puzzle(edit puzzles, puzzle, entries[at].track is not none))
  }

  positions.first_where(at => standing(puzzles[at].railway) == :unsolved) else positions[0]
}
