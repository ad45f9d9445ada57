// A sitting at the game: it takes the player's lines, and returns what to print.
import ./command
import ./plan
import ./profile
import ./railway { Move, Railway }
import ./valley { Valley }
import ./wording

// Each valley keeps its track while the player is in another.
pub type Game { railways: List<Railway>, current: Size } where current < railways.size

pub fn Game.new(valleys: [Valley]) -> Game {
  require not valleys.is_empty()

  Game { railways: valleys.map(valley => Railway.new(valley)), current: 0 }
}

fn Game.railway(self) -> read Railway { @railways[@current] }

fn Game.view(self) -> Text { "{plan.draw(@railway())}\n\n{wording.status(@railway())}" }

pub fn Game.opening(self) -> Text {
  "{wording.briefing(@current + 1, @railway().valley)}\n\n{@view()}"
}

// Pieces are laid up to the first one that's refused.
fn Game.lay(edit self, moves: [Move]) -> Text {
  for laid, move in moves {
    @railways[@current].lay(move) catch reason {
      refusal = "Can't lay {command.spell(move)}: {wording.refusal(reason, @railway().valley)}."
      if laid == 0 { return refusal }
      return "{@view()}\n\nLaid {laid} of {wording.pieces(moves.size)}. {refusal}"
    }
  }

  @view()
}

fn Game.take_up(edit self, wanted: Int) -> Text {
  count = min(wanted, @railway().pieces.size)
  if count == 0 { return "There's no track to take up." }

  @railways[@current].take_up(count)
  "Took up {wording.pieces(count)}.\n\n{@view()}"
}

fn Game.go_to(edit self, number: Int) -> Text {
  if not (1 <= number <= @railways.size) {
    return "There's no valley {number}. The last is {@railways.size}."
  }

  @current = number - 1
  @opening()
}

fn Game.valley_list(self) -> Text {
  var lines = List<Text>()
  for at, railway in @railways {
    lines.push("{if at == @current { ">" } else { " " }} {at + 1}. {railway.valley.name}")
  }

  lines.join("\n")
}

// Returns none when the player quits.
pub fn Game.answer(edit self, line: Str) -> Text? {
  wanted = command.parse(line) catch mistake { return wording.typo(mistake) }
  match wanted {
    :lay(moves) => @lay(moves)
    :undo(count) => @take_up(count)
    :clear => @take_up(@railway().pieces.size)
    :plan => @opening()
    :profile => profile.draw(@railway())
    :valley(number) => @go_to(number)
    :valleys => @valley_list()
    :next => @go_to(@current + 2)
    :help => wording.help
    :quit => none
  }
}
