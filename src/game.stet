// A sitting at the game: it takes the player's lines, and returns what to print.
import ./command
import ./logbook
import ./plan
import ./profile
import ./railway { Move, Railway }
import ./surveyor
import ./train { wins }
import ./valley { Valley }
import ./wording

// Each valley keeps its track while the player is in another.
pub type Game { railways: List<Railway>, current: Size } where current < railways.size

pub fn Game.new(valleys: [Valley]) -> Game {
  require not valleys.is_empty()
  claim result.railways.size == valleys.size
  claim every at, railway in result.railways {
    railway.valley == valleys[at] and railway.pieces.is_empty()
  }

  Game { railways: valleys.map(valley => Railway.new(valley)), current: 0 }
}

// No valley's rules have changed, and nor has the track in any but the one that was being played.
spec fn keeps_the_rest(before: Game, after: Game) -> Bool {
  after.railways.size == before.railways.size and every at, railway in before.railways {
    after.railways[at].valley == railway.valley
      and (at == before.current or after.railways[at].pieces == railway.pieces)
  }
}

fn Game.railway(self) -> read Railway { @railways[@current] }

fn Game.view(self) -> Text { "{plan.draw(@railway())}\n\n{wording.status(@railway())}" }

pub fn Game.opening(self) -> Text {
  "{wording.briefing(@current + 1, @railway().valley)}\n\n{@view()}"
}

// Prints the plan and the profile, and then runs the train.
fn Game.inspection(self) -> Text {
  railway = @railway()
  if railway.pieces.is_empty() { return "There's no track to run on." }

  journey = train.run(railway)
  var report = "{@view()}\n\n{profile.draw(railway)}\n\n{logbook.tell(railway, journey)}"
  if journey.verdict is :won(_, _) { report += "\n{@farewell()}" }
  report
}

type Standing = unsolved | solved | perfect

fn standing(railway: Railway) -> Standing {
  // Reaching the summit isn't enough, and only passing above the last car is perfect.
  claim (result != :unsolved) == wins(railway, 1)
  claim (result == :perfect) == wins(railway, railway.valley.cars)

  match train.run(railway).verdict {
    :won(_, car) => if car == railway.valley.cars { :perfect } else { :solved }
    :short_of_summit | :no_tail_crossing => :unsolved
  }
}

fn Game.farewell(self) -> Text {
  if @railways.all(railway => standing(railway) != :unsolved) {
    return "Every valley has its railway. Well done!"
  }

  if @current + 1 < @railways.size { return "Type next for the next valley." }
  "Type valleys to see which are left."
}

// A line that has just reached the summit is inspected without being asked.
fn Game.progress(self) -> Text {
  if @railway().reaches_summit() { @inspection() } else { @view() }
}

// Pieces are laid up to the first one that's refused.
fn Game.lay(edit self, moves: [Move]) -> Text {
  claim keeps_the_rest(old self, self)

  for laid, move in moves {
    @railways[@current].lay(move) catch reason {
      refusal = "Can't lay {command.spell(move)}: {wording.refusal(reason, @railway().valley)}."
      if laid == 0 { return refusal }
      return "{@progress()}\n\nLaid {laid} of {wording.pieces(moves.size)}. {refusal}"
    }
  }

  @progress()
}

fn Game.take_up(edit self, wanted: Int) -> Text {
  claim keeps_the_rest(old self, self)

  count = min(wanted, @railway().pieces.size)
  if count == 0 { return "There's no track to take up." }

  @railways[@current].take_up(count)
  "Took up {wording.pieces(count)}.\n\n{@view()}"
}

fn Game.go_to(edit self, number: Int) -> Text {
  if not (1 <= number <= @railways.size) {
    return "There's no valley {number}. The last is {@railways.size}."
  }

  @current = number - 1
  @opening()
}

table badge(standing: Standing) -> Str {
  :unsolved => ""
  :solved   => " (solved)"
  :perfect  => " (perfect)"
}

fn Game.valley_list(self) -> Text {
  var lines = List<Text>()
  for at, railway in @railways {
    marker = if at == @current { ">" } else { " " }
    lines.push("{marker} {at + 1}. {railway.valley.name}{badge(standing(railway))}")
  }

  lines.join("\n")
}

// Returns none when the player quits.
pub fn Game.answer(edit self, line: Str) -> Text? {
  claim keeps_the_rest(old self, self)

  wanted = command.parse(line) catch mistake { return wording.typo(mistake) }
  match wanted {
    :lay(moves) => @lay(moves)
    :undo(count) => @take_up(count)
    :clear => @take_up(@railway().pieces.size)
    :plan => @opening()
    :profile => profile.draw(@railway())
    :run => @inspection()
    :hint => wording.hint(surveyor.advise(@railway()))
    :valley(number) => @go_to(number)
    :valleys => @valley_list()
    :next => @go_to(@current + 2)
    :help => wording.help
    :quit => none
  }
}
