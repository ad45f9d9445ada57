// The form of a file of valleys. Whether they're fit to play is decided elsewhere.
import ./command
import ./grid { Square }
import ./railway { Move }
import ./valley { Grade, Ground, HeightMap, Stock, Valley }

// A solution or a track is none if the file has no such line.
pub data Entry { valley: Valley, solution: List<Move>? = none, track: List<Move>? = none }

pub data Malformed { line_number: Int, expected: Text }

table Keyword | takes: Str {
  valley      | "a name of 1 to 200 characters, none a control character"
  story       | "1 to 200 characters, none a control character"
  grade       | "a number from 1 to 9"
  clearance   | "a number from 1 to 99"
  cars        | "a number from 1 to 99"
  stock       | "the straights, curves, bridges and tunnels, each from 0 to 99"
  station     | "a row from 1 to 99 and a height from 0 to 99"
  summit      | "a square from A1 to Z99"
  ground      | "1 to 26 heights from 0 to 99"
  solution    | "pieces as typed in play, such as s l r b+1 t-2"
  track       | "pieces as typed in play, such as s l r b+1 t-2"
}

fn Keyword.form(self) -> Text { "{@name}, then {@takes}" }

// What follows the keyword on a line.
type Field { line_number: Int, keyword: Keyword, text: Text }

fn Field.mistake(self) -> Malformed {
  Malformed { line_number: @line_number, expected: @keyword.form() }
}

fn Field.mistake_of(self, expected: Str) -> Malformed {
  Malformed { line_number: @line_number, expected }
}

fn Field.words(self) -> Text {
  if not (1 <= @text.char_count() <= 200) or @text.has_controls() { fail @mistake() }
  @text
}

// Every number in a file is from 0 to 99.
fn Field.numbers(self) -> List<Ground> {
  @text.words()
    .map(word => Ground.of(word.parse_digits(10) else fail @mistake()) else fail @mistake())
}

fn Field.number(self, most: Int) -> Int {
  [number] = @numbers() else fail @mistake()
  if not (1 <= number <= most) { fail @mistake() }
  number
}

fn Field.square(self) -> Square { Square.from_name(@text) else fail @mistake() }

fn Field.moves(self) -> List<Move> {
  command.parse_moves(@text) catch _ { fail @mistake() }
}

// `at` counts the lines that have been read or skipped.
type Reader { lines: List<[u8]>, at: Size = 0 }

// Moves on to the next line that counts, and returns it without reading it.
fn Reader.peek(edit self) -> Text? {
  while @lines.get(@at) is some(line) {
    trimmed = line.trim()
    if not trimmed.is_empty() and not trimmed.starts_with("#") {
      return Text(trimmed.utf8() else fail @mistake("text in UTF-8"))
    }

    @at += 1
  }

  none
}

fn Reader.mistake(self, expected: Str) -> Malformed { Malformed { line_number: @at + 1, expected } }

fn Reader.optional(edit self, keyword: Keyword) -> Field? {
  line = try @peek()
  (word, text) = command.cut_keyword(line)
  if word != keyword.name { return none }
  @at += 1
  Field { line_number: @at, keyword, text }
}

fn Reader.required(edit self, keyword: Keyword) -> Field {
  @optional(keyword) else fail @mistake(keyword.form())
}

// The next line has to be one of these, unless the file ends.
fn Reader.allow(edit self, keywords: [Keyword]) {
  line = @peek() else return
  names = keywords.map(keyword => keyword.name)
  if not names.has(command.cut_keyword(line).0) {
    fail @mistake("{names.join(", ")} or the end of the file")
  }
}

fn Reader.ground(edit self) -> HeightMap {
  first = @required(:ground)
  var rows: List<List<Ground>> = [first.numbers()]
  width = rows[0].size
  if not (1 <= width <= 26) { fail first.mistake() }

  while @optional(:ground) is some(field) {
    if rows.size == 99 { fail field.mistake_of("no more than 99 rows of ground") }
    row = field.numbers() catch _ { [] }
    if row.size != width {
      fail field.mistake_of("ground, then {width.with_noun("height", "heights")} from 0 to 99")
    }

    rows.push(row)
  }

  // A stray line here would cut the ground short, so it's reported before the station or summit.
  @allow([:ground, :solution, :track, :valley])
  HeightMap(rows)
}

// Reads the lines after the name, down to the ground.
fn Reader.valley(edit self, name: Str) -> Valley {
  story = @required(:story).words()
  max_grade = Grade(@required(:grade).number(9))
  clearance = @required(:clearance).number(99)
  cars = @required(:cars).number(99)

  stock = @required(:stock)
  [straights, curves, bridges, tunnels] = stock.numbers() else fail stock.mistake()

  station = @required(:station)
  [row, station_height] = station.numbers() else fail station.mistake()
  if row == 0 { fail station.mistake() }

  top = @required(:summit)
  summit = top.square()

  ground = @ground()
  corner = Square { column: ground[0].size - 1, row: ground.size - 1 }
  if row > ground.size {
    fail station.mistake_of("a station beside the ground, in a row from 1 to {ground.size}")
  }

  if summit.column > corner.column or summit.row > corner.row {
    fail top.mistake_of("a summit on the ground, from A1 to {corner.name()}")
  }

  Valley {
    name,
    story,
    ground,
    station_row: row - 1,
    station_height,
    summit,
    max_grade,
    clearance,
    cars,
    stock: Stock { straights, curves, bridges, tunnels },
  }
}

fn Reader.entry(edit self, name: Str) -> Entry {
  var entry = Entry { valley: @valley(name) }
  if @optional(:solution) is some(field) { entry.solution = field.moves() }
  @allow([:track, :valley])
  if @optional(:track) is some(field) { entry.track = field.moves() }
  @allow([:valley])
  entry
}

// Returns the file's valleys in order, or fails at the first line that's out of form.
pub fn parse(contents: [u8]) -> List<Entry> {
  claim if succeeds { not result.is_empty() }

  text = contents.strip_prefix("\u{feff}") else contents
  var reader = Reader { lines: text.split('\n').list() }
  if reader.lines.last() is some(last) and last.is_empty() { _ = reader.lines.pop() }

  var entries = List<Entry>(), names = Set<Text>()
  while entries.is_empty() or reader.peek() is not none {
    heading = reader.required(:valley)
    name = heading.words()
    if names.has(name) {
      fail heading.mistake_of("a name that the file hasn't used yet")
    }

    names.add(name)
    entries.push(reader.entry(name))
  }

  entries
}

fn pieces_line(keyword: Keyword, moves: [Move]) -> Text {
  keyword.name + moves.map(move => " {command.spell(move)}").join("")
}

fn Entry.text(self) -> Text {
  valley = @valley
  stock = valley.stock
  var lines: List<Text> = [
    "valley {valley.name}",
    "story {valley.story}",
    "grade {valley.max_grade}",
    "clearance {valley.clearance}",
    "cars {valley.cars}",
    "stock {stock.straights} {stock.curves} {stock.bridges} {stock.tunnels}",
    "station {valley.station_row + 1} {valley.station_height}",
    "summit {valley.summit.name()}",
  ]

  for row in valley.ground {
    lines.push("ground" + row.map(height => " {height}").join(""))
  }

  if @solution is some(moves) { lines.push(pieces_line(:solution, moves)) }
  if @track is some(moves) { lines.push(pieces_line(:track, moves)) }
  lines.join("\n") + "\n"
}

// A blank line goes between valleys.
pub fn write(entries: [Entry]) -> Text { entries.map(entry => entry.text()).join("\n") }
