// A sitting at the game: it takes the player's lines, and returns what to print.
part proofs/game

import io
import ./command { Command }
import ./disk
import ./grid { Square }
import ./known_files { KnownFiles }
import ./listing { TooManyValleys, has_listed_soundly }
import ./logbook
import ./plan
import ./profile
import ./puzzle { FaultyValley, Puzzle }
import ./railway {
  Move, Railway, Shift, can_shift, is_legal, is_meant_by, is_shifted, piece_before,
}
import ./surveyor
import ./train
import ./valley { Valley }
import ./valley_file { Malformed }
import ./wording

// Each valley keeps its track while the player is in another.
pub type Game {
  pub readonly puzzles: List<Puzzle>,
  pub readonly current: Size,
  known_files: KnownFiles = KnownFiles.new(),
} where current < puzzles.size

pub fn Game.new(valleys: [Valley]) -> Game {
  require not valleys.is_empty()
  claim result.puzzles.size == valleys.size and result.known_files.names.is_empty()
  claim every at, puzzle in result.puzzles {
    puzzle.railway.valley == valleys[at]
      and puzzle.railway.pieces.is_empty()
      and puzzle.solution is none
  }

  Game { puzzles: valleys.map(valley => Puzzle { railway: Railway.new(valley) }), current: 0 }
}

fn Game.railway(self) -> read Railway { @puzzles[@current].railway }

fn Game.view(self) -> Text { "{plan.draw(@railway())}\n\n{wording.status(@railway())}" }

pub fn Game.opening(self) -> Text {
  "{wording.briefing(@current + 1, @railway().valley)}\n\n{@view()}"
}

// Prints the plan and the profile, and then runs the train.
fn Game.inspection(self) -> Text {
  railway = @railway()
  if railway.pieces.is_empty() { return wording.nothing_to_run }

  journey = train.run(railway)
  var report = "{@view()}\n\n{profile.draw(railway)}\n\n{logbook.tell(railway, journey)}"
  if journey.verdict is :won(_, _) { report += "\n{wording.farewell(@puzzles, @current)}" }
  report
}

// A line that has just reached the summit is inspected without being asked.
fn Game.progress(self) -> Text {
  if @railway().reaches_summit() { @inspection() } else { @view() }
}

// Pieces are laid up to the first one that's refused.
fn Game.lay(edit self, moves: [Move]) -> Text {
  claim keeps_the_rest(old self, self) and @current == old @current
  claim has_laid((old self).railway(), @railway(), moves)

  for laid, move in moves {
    invariant has_added((old self).railway(), @railway(), moves[..laid])

    @puzzles[@current].railway.lay(move) catch reason {
      refusal = wording.cannot_lay(move, reason, @railway().valley)
      if laid == 0 { return refusal }
      return "{@progress()}\n\n{wording.laid_some(laid, moves.size)} {refusal}"
    }
  }

  @progress()
}

fn Game.take_up(edit self, wanted: Int) -> Text {
  require wanted >= 0
  claim keeps_the_rest(old self, self) and @current == old @current
  claim has_taken_up((old self).railway(), @railway(), wanted)

  count = min(wanted, @railway().pieces.size)
  if count == 0 { return wording.nothing_to_take_up }

  @puzzles[@current].railway.take_up(count)
  "{wording.took_up(count)}\n\n{@view()}"
}

fn Game.shift(edit self, square: Square, shift: Shift) -> Text {
  claim keeps_the_rest(old self, self) and @current == old @current
  claim has_shifted((old self).railway(), @railway(), square, shift)

  piece = @puzzles[@current].railway.shift(square, shift) catch reason {
    return wording.cannot_shift(square, shift, reason, @railway().valley)
  }

  "{wording.shifted(piece, shift)}\n\n{@progress()}"
}

fn Game.go_to(edit self, number: Int) -> Text {
  if not (1 <= number <= @puzzles.size) { return wording.no_valley(number, @puzzles.size) }

  @current = number - 1
  @opening()
}

fn Game.load(edit self, file: Str) -> Text {
  claim has_listed_soundly(old @puzzles, @puzzles)
  claim self == old self or result.starts_with("Loaded ")
  claim learns_only(old @known_files, @known_files, file, result)

  {
    entries = valley_file.parse(disk.read(file))
    @current = listing.merge_valleys(edit @puzzles, entries)
    @known_files.note_loaded(file)
    "{wording.loaded(entries.size, file)}\n\n{@opening()}"
  } catch refusal {
    why: Text = match refusal {
      io.Error(error) => wording.file_trouble(:load, error.reason)
      Malformed(mistake) => wording.malformed(mistake)
      TooManyValleys(excess) => wording.too_many(excess)
      FaultyValley(found) => wording.faulty(found)
    }

    wording.cannot_use(:load, file, why)
  }
}

fn Game.save(edit self, file: Str) -> Text {
  claim @puzzles == old @puzzles and @current == old @current
  claim learns_only(old @known_files, @known_files, file, result)
  claim before io.save(_, _, _) { (old @known_files).names.has(file) }

  text = valley_file.write(@puzzles.map(puzzle => puzzle.entry()))
  outcome = @known_files.save(file, text) catch error {
    return wording.cannot_use(:save, file, wording.file_trouble(:save, error.reason))
  }

  match outcome {
    :saved => wording.saved(@puzzles.size, file)
    :already_exists => wording.save_warning(file)
  }
}

// Returns none when the player quits.
pub fn Game.answer(edit self, line: Str) -> Text? {
  claim if command.parse(line) fails _ { self == old self and result is not none }
  claim if command.parse(line) returns wanted and wanted is not :load(_) {
    keeps_the_rest(old self, self)
      and has_obeyed((old @puzzles)[old @current].railway, @puzzles[old @current].railway, wanted)
      and @current == valley_after(old self, wanted)
  }

  claim if command.parse(line) returns :load(_) {
    has_listed_soundly(old @puzzles, @puzzles)
      and (self == old self or (result is some(text) and text.starts_with("Loaded ")))
  }

  claim if command.parse(line) returns wanted { (result is none) == (wanted is :quit) }

  // io.save is the only way to replace a file, and it's used only to save to a known name.
  claim never uses files except [files.read, io.save, io.save_new]
  claim before io.save(_, _, _) {
    command.parse(line) returns :save(file) and (old @known_files).names.has(file)
  }

  claim if command.parse(line) returns wanted {
    match wanted {
      :load(file) | :save(file) =>
        result is some(text) and learns_only(old @known_files, @known_files, file, text)
      else => @known_files == old @known_files
    }
  }

  wanted = command.parse(line) catch mistake { return wording.typo(mistake) }
  match wanted {
    :lay(moves) => @lay(moves)
    :undo(count) => @take_up(count)
    :clear => @take_up(@railway().pieces.size)
    :shift(square, shift) => @shift(square, shift)
    :plan => @opening()
    :profile => profile.draw(@railway())
    :run => @inspection()
    :hint => wording.hint(surveyor.advise(@railway(), @puzzles[@current].solution))
    :valley(number) => @go_to(number)
    :valleys => wording.valley_list(@puzzles, @current)
    :next => @go_to(@current + 2)
    :load(file) => @load(file)
    :save(file) => @save(file)
    :help => wording.help
    :quit => none
  }
}
