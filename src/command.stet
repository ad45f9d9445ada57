// Reads a line that the player typed.
import ./grid { Square }
import ./railway { Move, Rise, Shift }
import ./valley { Positive }

pub type Command =
  | lay(List<Move>)
  | undo(Positive)
  | clear
  | shift(Square, Shift)
  | plan
  | profile
  | run
  | hint
  | valley(Int)
  | valleys
  | next
  | load(file: Text)
  | save(file: Text)
  | help
  | quit

pub type Typo =
  | unknown(word: Text)
  | bad_rise(word: Text)
  | rise_on_ground(word: Text)
  | bad_count
  | no_square(Shift)
  | no_file(command: Text)

// A sign alone means one, and no sign means level.
fn parse_rise(text: Str) -> Rise? {
  match text {
    "" => 0
    "+" => 1
    "-" => -1
    else => Rise.of(try text.to_int())
  }
}

fn parse_move(word: Str) -> Move {
  name_size = word.bytes.find_where(byte => byte is '+' | '-' | '0'..='9') else word.size
  suffix = word[name_size..]
  move: Move = match word[..name_size] {
    "s" | "straight" => :straight
    "l" | "left" => :left
    "r" | "right" => :right
    "b" | "bridge" => return :bridge(parse_rise(suffix) else fail Typo.bad_rise(word))
    "t" | "tunnel" => return :tunnel(parse_rise(suffix) else fail Typo.bad_rise(word))
    else => fail Typo.unknown(word)
  }

  if not suffix.is_empty() { fail Typo.rise_on_ground(word) }
  move
}

pub fn parse_moves(line: Str) -> List<Move> {
  lowered = line.lower_ascii()
  lowered.words().map(word => parse_move(word))
}

// Returns the first word of a line, in lower case, and the rest, trimmed and in the case typed.
pub fn cut_keyword(line: Str) -> (Text, Str) {
  trimmed = line.trim()
  word = trimmed.words().first() else ""
  (word.lower_ascii(), trimmed[word.size..].trim())
}

fn parse_shift(shift: Shift, line: Str) -> Command {
  :shift(Square.from_name(cut_keyword(line).1) else fail Typo.no_square(shift), shift)
}

// The command is complete, so any word that's left over doesn't belong.
fn complete(take wanted: Command, left_over: [Str]) -> Command {
  if left_over.first() is some(word) { fail Typo.unknown(word) }
  wanted
}

// A blank line lays no pieces.
pub fn parse(line: Str) -> Command {
  lowered = line.lower_ascii()
  words = lowered.words().list()
  match words {
    ["undo" | "u"] => :undo(1)
    ["undo" | "u", count] =>
      :undo(Positive.of(count.to_int() else fail Typo.bad_count) else fail Typo.bad_count)
    ["undo" | "u", ..] => fail Typo.bad_count
    ["clear", ..] => complete(:clear, words[1..])
    ["raise", ..] => parse_shift(:raise, line)
    ["lower", ..] => parse_shift(:lower, line)
    ["plan" | "map", ..] => complete(:plan, words[1..])
    ["profile", ..] => complete(:profile, words[1..])
    ["run", ..] => complete(:run, words[1..])
    ["hint", ..] => complete(:hint, words[1..])
    ["valley", number, ..] =>
      complete(:valley(number.to_int() else fail Typo.unknown(number)), words[2..])
    ["valleys" | "valley", ..] => complete(:valleys, words[1..])
    ["next", ..] => complete(:next, words[1..])
    ["load" | "save"] => fail Typo.no_file(words[0])
    ["load", ..] => :load(cut_keyword(line).1)
    ["save", ..] => :save(cut_keyword(line).1)
    ["help" | "?", ..] => complete(:help, words[1..])
    ["quit" | "q" | "exit", ..] => complete(:quit, words[1..])
    else => :lay(parse_moves(line))
  }
}

fn spell_rise(rise: Rise) -> Text {
  if rise > 0 { "+{rise}" } else if rise < 0 { "{rise}" } else { "" }
}

// A move as the player would type it.
pub fn spell(move: Move) -> Text {
  match move {
    :straight => "s"
    :left => "l"
    :right => "r"
    :bridge(rise) => "b{spell_rise(rise)}"
    :tunnel(rise) => "t{spell_rise(rise)}"
  }
}
