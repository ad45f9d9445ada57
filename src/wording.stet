// What the game says about its valleys, their track, files and the player's mistakes.
import printf
import system { FsError }
import ./command { Access, Typo }
import ./disk
import ./grid { Square }
import ./listing { TooManyValleys, max_valleys }
import ./puzzle { FaultyValley, Puzzle }
import ./railway { Move, Piece, Railway, Refusal, Shift }
import ./surveyor { Advice }
import ./train { Standing, standing }
import ./valley { Kind, Valley }
import ./valley_file { Malformed }

pub const help = """
  Lay pieces one after another, as many to a line as you like: s s l b+1
    s          a straight, on the ground
    l, r       a curve to the train's left or right, on the ground
    b          a level bridge, above the ground. b+1 or b+2 rises, and b-1 falls
    t          a level tunnel, below the ground. It takes a slope in the same way
  Track may cross track at a right angle, but not on a curve.
  End the line with s, l or r on the summit.

    undo [N]   take up the last piece, or the last N
    clear      take up all the track
    raise SQUARE, lower SQUARE
               move the bridge or tunnel there up or down by 1, as in: raise C2
    plan       show the valley's rules, and the line from above
    profile    show the line from the side, where x marks the other track
    run        show both, and run the train
    hint       ask the surveyor what to do next
    valleys    list the valleys. Go to one with: valley N, or next
    load FILE  add the valleys in a file, with their track
    save FILE  write every valley and its track to a file. If the file exists, and
               this game hasn't loaded or saved it, you get a warning first.
               Save again to replace it
    quit       stop playing

  On the plan, an empty square shows the height of its ground. The height of
  track is written above it, to the right. ═══ is a bridge, and ┄┄┄ a tunnel.

  In a file, a line that starts with # is a remark, and is skipped.
  A file has one or more valleys, each with these lines, in this order:
    valley Goat Pass
    story Mind the goats.
    grade 1
    clearance 3
    cars 4
    # straights, curves, bridges, tunnels
    stock 4 5 1 0
    # row, height
    station 2 0
    summit D2
    # a line for each row, north first
    ground 1 2 2 5
    ground 0 0 1 5
    ground 1 3 3 4
    # optional: a perfect line
    solution s s l l l b+1 l s l s
    # optional: the pieces laid so far
    track s s
  """

pub fn pieces(count: Int) -> Text { count.with_noun("piece", "pieces") }

fn valleys(count: Int) -> Text { count.with_noun("valley", "valleys") }

pub fn briefing(number: Int, valley: Valley) -> Text {
  summit = "{valley.summit.name()}, at height {valley.summit_height()}"
  cars = valley.cars.with_noun("car", "cars")
  """
    == Valley {number}: {valley.name} ==
    {valley.story}

    Climb from the station S, at height {valley.station_height}, to the summit ▲ on {summit}.
    Each piece may rise or fall by {valley.max_grade} at most. Crossings need a clearance of {valley.clearance}.
    The train is an engine and {cars}, each one piece long. To pass above its
    own tail, it needs a loop of at most {pieces(valley.cars)}.
    """
}

table badge(standing: Standing) -> Str {
  :unsolved => ""
  :solved   => " (solved)"
  :perfect  => " (perfect)"
}

pub fn valley_list(puzzles: [Puzzle], current: Size) -> Text {
  var lines = List<Text>()
  for at, puzzle in puzzles {
    railway = puzzle.railway
    marker = if at == current { ">" } else { " " }
    lines.push("{marker} {at + 1}. {railway.valley.name}{badge(standing(railway))}")
  }

  lines.join("\n")
}

pub fn no_valley(number: Int, last: Int) -> Text {
  "There's no valley {number}. The last is {last}."
}

// What to do next, after winning the current valley.
pub fn farewell(puzzles: [Puzzle], current: Size) -> Text {
  if puzzles.all(puzzle => standing(puzzle.railway) != :unsolved) {
    return "Every valley has its railway. Well done!"
  }

  if current + 1 < puzzles.size { return "Type next for the next valley." }
  "Type valleys to see which are left."
}

fn stock(railway: Railway) -> Text {
  counts = Kind.all.map(kind => railway.in_stock(kind).with_noun(kind.name, "{kind.name}s"))
  "In stock: {counts.join(", ")}."
}

// What's left to lay, and what could go next.
pub fn status(railway: Railway) -> Text {
  if railway.reaches_summit() { return stock(railway) }

  end = railway.end()
  ahead = if railway.valley.ground_at(end.ahead()) is some(ground) {
    "into {end.ahead().name()} (ground {ground})"
  } else {
    "out of the valley"
  }

  moves = railway.legal_moves().map(move => command.spell(move))
  choices = if moves.is_empty() { "Nothing fits: try undo." } else { "Fits: {moves.join(" ")}" }
  "{stock(railway)}\nAt height {end.height}, heading {end.leaves.name} {ahead}. {choices}"
}

fn steepness(rise: Int, valley: Valley) -> Text {
  direction = if rise > 0 { "rise" } else { "fall" }
  "{direction} by {rise.abs()}, and the limit is {valley.max_grade}"
}

fn refusal(reason: Refusal, valley: Valley) -> Text {
  match reason {
    :finished => "the line already ends at the summit"
    :outside_valley => "it would be outside the valley"
    :none_left(kind) => "there are no {kind.name}s in stock"
    :too_steep(rise) => "it would {steepness(rise, valley)}"
    :not_above_ground(height, ground) => "a bridge at {height} isn't above the ground, at {ground}"
    :not_below_ground(height, ground) => "a tunnel at {height} isn't below the ground, at {ground}"
    :not_straight_across => "tracks can only cross at a right angle, and not on a curve"
    :too_close(gap) => "the crossing would clear by {gap}, and it needs {valley.clearance}"
    :nothing_to_shift => "there's no bridge or tunnel there"
    :next_too_steep(rise) => "the next piece would {steepness(rise, valley)}"
  }
}

pub fn cannot_lay(move: Move, reason: Refusal, valley: Valley) -> Text {
  "Can't lay {command.spell(move)}: {refusal(reason, valley)}."
}

pub fn laid_some(laid: Int, typed: Int) -> Text { "Laid {laid} of {pieces(typed)}." }

pub fn took_up(count: Int) -> Text { "Took up {pieces(count)}." }

pub const nothing_to_take_up = "There's no track to take up."
pub const nothing_to_run = "There's no track to run on."

pub fn cannot_shift(square: Square, shift: Shift, reason: Refusal, valley: Valley) -> Text {
  "Can't {shift.name} {square.name()}: {refusal(reason, valley)}."
}

pub fn shifted(piece: Piece, shift: Shift) -> Text {
  verb = if shift == :raise { "Raised" } else { "Lowered" }
  "{verb} the {piece.kind.name} on {piece.square.name()} to {piece.height}."
}

pub fn hint(advice: Advice) -> Text {
  match advice {
    :already_won => "The surveyor has nothing to add: this line wins."
    :lay(move) => "The surveyor would lay: {command.spell(move)}"
    :take_up(count) => "The surveyor sees no way to win from here. Try: undo {count}"
    :impossible => "The surveyor finds that this valley can't be won."
    :unsettled => "The surveyor can't tell from here."
  }
}

fn quoted(word: Str) -> Text { "\"{printf.replace_control_chars(word)}\"" }

pub fn typo(mistake: Typo) -> Text {
  match mistake {
    :unknown(word) => "I don't understand {quoted(word)} here. Type help for the commands."
    :bad_rise(word) => "I can't read the slope in {quoted(word)}. Use one digit, as in b+1 or t-2."
    :rise_on_ground(word) => "{quoted(word)} can't have a slope: it follows the ground."
    :bad_count => "Say how many pieces to take up, as in: undo 3"
    :no_square(shift) => "Say which square, as in: {shift.name} C2"
    :no_file(access) => "Say which file, as in: {access.name} valleys.txt"
  }
}

fn file_name(file: Str) -> Text { printf.replace_control_chars(file) }

pub fn loaded(count: Int, file: Str) -> Text { "Loaded {valleys(count)} from {file_name(file)}." }

pub fn saved(count: Int, file: Str) -> Text { "Saved {valleys(count)} to {file_name(file)}." }

pub fn save_warning(file: Str) -> Text {
  "Can't save {file_name(file)}: it already exists. Save again to replace it."
}

// `why` is one of the reasons below.
pub fn cannot_use(access: Access, file: Str, why: Str) -> Text {
  "Can't {access.name} {file_name(file)}: {why}."
}

pub table file_trouble(access: Access, reason: FsError) -> Text {
  _     | :missing or :not_folder => "there's no such file or folder"
  _     | :denied or :read_only   => "permission is denied"
  _     | :is_folder              => "it's a folder"
  _     | :not_file               => "it isn't an ordinary file"
  _     | :link                   => "it's a link that can't be followed"
  _     | :invalid                => "that isn't a name that a file can have"
  _     | :not_utf8               => "its name has a character that can't be read"
  _     | :full                   => "the disk is full"
  _     | :busy or :changed       => "another program is using it"
  :load | :too_large              => "it's larger than {disk.max_file_megabytes} MB"
  :save | :too_large              => "the system won't allow a file that large"
  _     | _                       => "the system reported an error"
}

pub fn malformed(mistake: Malformed) -> Text {
  "line {mistake.line_number}: expected {mistake.expected}"
}

pub fn too_many(excess: TooManyValleys) -> Text {
  "the game would have {valleys(excess.count)}, and the limit is {max_valleys}"
}

pub fn faulty(found: FaultyValley) -> Text {
  why: Text = match found.fault {
    :differs_from_built_in => "differs from the built-in valley"
    :head_on => "can be climbed head on"
    :bad_solution => "has a solution that isn't a perfect line"
    :no_perfect_line => "has no perfect line"
    :needs_solution => "needs a solution: the surveyor can't tell"
    :bad_track(piece) =>
      "has track that fails at piece {piece.number}: {refusal(piece.reason, found.valley)}"
  }

  "{found.valley.name} {why}"
}
