// Reads a line that the player typed.
import ./grid { Square }
import ./railway { Move, Rise, Shift }
import ./valley { Positive }

pub type Command =
  | lay(List<Move>)
  | undo(Positive)
  | clear
  | shift(Square, Shift)
  | plan
  | profile
  | run
  | hint
  | valley(Int)
  | valleys
  | next
  | load(file: Text)
  | save(file: Text)
  | help
  | quit

// What a command does with its file.
pub type Access = load | save

pub type Typo =
  | unknown(word: Text)
  | bad_rise(word: Text)
  | rise_on_ground(word: Text)
  | bad_count
  | no_square(Shift)
  | no_file(Access)

// A sign alone means one, and no sign means level.
fn parse_rise(text: Str) -> Rise? {
  match text {
    "" => 0
    "+" => 1
    "-" => -1
    else => Rise.of(try text.to_int())
  }
}

fn parse_move(word: Str) -> Move {
  name_size = word.bytes.find_where(byte => byte is '+' | '-' | '0'..='9') else word.size
  suffix = word[name_size..]
  move: Move = match word[..name_size] {
    "s" | "straight" => :straight
    "l" | "left" => :left
    "r" | "right" => :right
    "b" | "bridge" => return :bridge(parse_rise(suffix) else fail Typo.bad_rise(word))
    "t" | "tunnel" => return :tunnel(parse_rise(suffix) else fail Typo.bad_rise(word))
    else => fail Typo.unknown(word)
  }

  if not suffix.is_empty() { fail Typo.rise_on_ground(word) }
  move
}

pub fn parse_moves(line: Str) -> List<Move> {
  lowered = line.lower_ascii()
  lowered.words().map(word => parse_move(word))
}

// Returns the first word of a line, in lower case, and the rest, trimmed and in the case typed.
pub fn cut_keyword(line: Str) -> (Text, Str) {
  trimmed = line.trim()
  word = trimmed.words().first() else ""
  (word.lower_ascii(), trimmed[word.size..].trim())
}

// The commands that take nothing after them.
table lone_command(keyword: Str) -> Command? {
  "clear"                 => :clear
  "plan" or "map"         => :plan
  "profile"               => :profile
  "run"                   => :run
  "hint"                  => :hint
  "valleys" or "valley"   => :valleys
  "next"                  => :next
  "help" or "?"           => :help
  "quit" or "q" or "exit" => :quit
  else                    => none
}

// Fails at the first word that's left over after a whole command.
fn check_end(left_over: Str) {
  if not left_over.is_empty() { fail Typo.unknown(cut_keyword(left_over).0) }
}

// No count means one.
fn parse_count(text: Str) -> Positive? {
  if text.is_empty() { 1 } else { Positive.of(try text.to_int()) }
}

fn parse_valley_number(text: Str) -> Int {
  (word, left_over) = cut_keyword(text)
  number = word.to_int() else fail Typo.unknown(word)
  check_end(left_over)
  number
}

fn parse_shift(shift: Shift, text: Str) -> Command {
  :shift(Square.from_name(text) else fail Typo.no_square(shift), shift)
}

fn parse_file(access: Access, text: Str) -> Text {
  if text.is_empty() { fail Typo.no_file(access) }
  text
}

// A line that doesn't begin with a command is a list of pieces, which is empty if it's blank.
pub fn parse(line: Str) -> Command {
  (keyword, rest) = cut_keyword(line)
  match keyword {
    "undo" | "u" => :undo(parse_count(rest) else fail Typo.bad_count)
    "raise" => parse_shift(:raise, rest)
    "lower" => parse_shift(:lower, rest)
    "valley" if not rest.is_empty() => :valley(parse_valley_number(rest))
    "load" => :load(parse_file(:load, rest))
    "save" => :save(parse_file(:save, rest))
    else => {
      wanted = lone_command(keyword) else return :lay(parse_moves(line))
      check_end(rest)
      wanted
    }
  }
}

fn spell_rise(rise: Rise) -> Text {
  if rise > 0 { "+{rise}" } else if rise < 0 { "{rise}" } else { "" }
}

// A move as the player would type it.
pub fn spell(move: Move) -> Text {
  match move {
    :straight => "s"
    :left => "l"
    :right => "r"
    :bridge(rise) => "b{spell_rise(rise)}"
    :tunnel(rise) => "t{spell_rise(rise)}"
  }
}
