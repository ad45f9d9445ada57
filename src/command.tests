import ./wording

expect parse("s l r b t") == :lay([:straight, :left, :right, :bridge(0), :tunnel(0)])
expect parse(" Straight\tLEFT right ") == :lay([:straight, :left, :right])
expect parse("b+ bridge-2 t- tunnel2") == :lay([:bridge(1), :bridge(-2), :tunnel(-1), :tunnel(2)])
expect parse("") == :lay([])
expect parse("undo") == :undo(1) and parse("u 3") == :undo(3)
expect parse("valley 2") == :valley(2) and parse("valley") == :valleys
expect parse(" LOAD \t My  Goats.txt ") == :load("My  Goats.txt")
expect parse("Save s l") == :save("s l")
expect parse("load ") fails :no_file(:load)
expect parse("SAVE") fails :no_file(:save)
expect parse("loadx") fails :unknown("loadx")

test "a short or other name means the same as the one in the help" {
  (other, name) =
    each(("u", "undo"), ("map", "plan"), ("?", "help"), ("q", "quit"), ("exit", "quit"))
  expect parse(other) == parse(name)
}

expect parse("s x l") fails :unknown("x")
expect parse("é+") fails :unknown("é+")
expect parse("l+1") fails :rise_on_ground("l+1")

test "numbers that are out of range are typos" {
  word = each("b+10", "t-10", "b++", "b+99999999999999999999")
  expect parse(word) fails :bad_rise(_)
  expect parse(each("undo 0", "undo -1", "undo x", "undo 99999999999999999999")) fails :bad_count
}

expect parse(" RAISE \t b3 ") == :shift(Square { column: 1, row: 2 }, :raise)
expect parse("lower Z99") == :shift(Square { column: 25, row: 98 }, :lower)
expect parse("raise a01") == parse("raise A1")
expect parse("raiseb3") fails :unknown("raiseb3")
expect parse("s raise b3") fails :unknown("raise")

test "raise and lower take just one square from A1 to Z99" {
  shift = each(Shift.all)
  rest = each("", "3", "B", "A0", "A100", "AA1", "B+3", "B-3", "B 3", "B3 2", "B3 B3", "é3", "[3")
  expect parse("{shift.name} {rest}") fails :no_square(said) and said == shift
}

expect parse("raise A99999999999999999999") fails :no_square(:raise)

test "moves read back as they're spelled" (moves: List<Move>) {
  expect parse(moves.map(move => spell(move)).join(" ")) == :lay(moves)
}

test "a long line keeps all of its pieces" {
  expect parse("s b+1 ".repeat(500)) is :lay(moves) and moves.size == 1000
}

test "any line is a command or a typo" (line: Text) {
  _ = parse(line) catch _ {}
}

// Any word in the help is tried as a command, so that new ones are covered too.
fn commands_in_help() -> List<Text> {
  var commands = List<Text>()
  for word in wording.help.words() {
    name = word.trim_chars(ascii_set(",.:")).lower_ascii()
    wanted = parse(name) catch _ { continue }
    if wanted is not :lay(_) { commands.push_unique(name) }
  }

  commands
}

expect commands_in_help().has("clear") and commands_in_help().has("next")

test "a command is never blamed for the words after it" {
  name = each(commands_in_help() + ["u", "map", "?", "q", "exit"])
  operand = each("", " 1", " 99")
  extra = each("2", "now", "s", "b+10", "quit")
  whole = name + operand
  wanted = parse(whole) catch _ { return }
  if extra == "2" and whole is "undo" | "u" | "valley" { return }  // Here a number belongs.

  line = "{whole} {extra}{each("", " more")}"
  if wanted is :undo(_) {
    expect parse(line) fails :bad_count
  } else {
    expect parse(line) fails :unknown(blamed) and blamed == extra
  }
}
