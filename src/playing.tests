// Plays at random in every valley, against the plain model.
import random
import ./atlas
import ./command
import ./game { Game }
import ./model { Choice, Laid }
import ./railway { Railway }
import ./surveyor
import ./valley { Valley }

// The surveyor's line, so that play often gets as far as a crossing and the summit.
fn good_line(valley: Valley) -> List<Text> {
  var railway = Railway.new(valley), words = List<Text>()
  while surveyor.advise(railway) is :lay(move) {
    railway.lay(move) catch _ { panic("the surveyor's moves are legal") }
    words.push(command.spell(move))
  }

  words
}

test "the game agrees with the model on every refusal, position and verdict" {
  at = each(0..atlas.valleys.size)
  words = good_line(atlas.valleys[at])
  var rng = random.new(at), valley = copy atlas.valleys[at]
  valley.cars += each(-1, 0, 1)

  for _ in 0..12 {
    var game = Game.new([valley]), line = List<Laid>()
    for step in 0..80 {
      is_guided = step < words.size and rng.below(20) > 0
      letter = if is_guided { words[step][..1] } else { ["s", "l", "r", "b", "t"][rng.below(5)] }
      rise = if is_guided { words[step][1..].to_int() else 0 } else { rng.below(7) - 3 }
      typed = if letter is "b" | "t" { "{letter}{rise}" } else { Text(letter) }
      answer = game.answer(typed) else panic("only quit ends the game")

      piece = model.next_piece(valley, line, Choice { letter, rise })
      expect answer.starts_with("Can't lay") == (piece is none)
      if piece is some(laid) {
        line.push(laid)
        expect answer.contains("At height {laid.height},") != model.is_at_summit(valley, line)
        expect answer.contains("SOLVED") == (model.winning_car(valley, line) > 0)
      } else if rng.below(4) == 0 {
        _ = game.answer("run")  // Whatever the line is like, it can be drawn and run.
        _ = game.answer("undo")
        _ = line.pop()
      }
    }
  }
}
