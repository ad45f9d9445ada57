// A perfect line that came with a valley. Only this module can make one, and it runs the train
// first.
import ./railway { Move, Railway, is_laid_by, replay }
import ./train { wins }
import ./valley { Valley }

pub type Solution { pub readonly line: Railway }
  claim wins(@line, @line.valley.cars)

// Returns none unless every move can be laid, and the line is then perfect.
pub fn Solution.of(valley: Valley, moves: [Move]) -> Solution? {
  claim if result is some(solution) {
    solution.line.valley == valley and is_laid_by(solution.line, moves)
  }

  claim every meant: Railway {
    if meant.valley == valley and is_laid_by(meant, moves) and wins(meant, valley.cars) {
      result is not none
    }
  }

  line = replay(valley, moves) catch _ { return none }
  if train.standing(line) == :perfect { Solution { line } } else { none }
}

// True if the track is the start of this solution, or all of it.
pub fn Solution.is_followed_by(self, railway: Railway) -> Bool {
  claim result == (@line.valley == railway.valley and railway.pieces.is_prefix_of(@line.pieces))

  @line.pieces.first_items(railway.pieces.size) == railway.pieces and @line.valley == railway.valley
}
