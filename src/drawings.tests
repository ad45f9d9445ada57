// Reads the plan and the profile back, as a player would, and compares them with the track.
import random
import ./atlas
import ./grid { Heading, Square }
import ./plan
import ./profile
import ./railway { Move, Piece, Railway }
import ./samples { built, valley_of }
import ./valley { Grade, Ground, Kind, Valley }

type Sheet { rows: List<List<Char>> }

fn Sheet.new(text: Str) -> Sheet { Sheet { rows: text.lines().map(line => line.char_list()) } }

// The paper is blank beyond the ends of the lines.
fn Sheet.text_at(self, x: Int, y: Int, width: Int = 1) -> Text {
  List.filled_by(width, offset => "{@rows.get(y)?.get(x + offset) else ' '}").join("")
}

// The heights that are written from here on, such as 12/7.
fn Sheet.label_at(self, x: Int, y: Int) -> Text {
  var width = 0
  while "-/0123456789".contains(@text_at(x + width, y)) { width += 1 }
  @text_at(x, y, width)
}

fn rail(kind: Kind, heading: Heading) -> Str {
  (level, upright) = match kind {
    :straight | :curve => ("─", "│")
    :bridge => ("═", "║")
    :tunnel => ("┄", "┆")
  }

  if heading.rows == 0 { level } else { upright }
}

// The sides of its square that a character of track joins.
table sides(character: Str) -> Str {
  "╭"               => "east south"
  "╮"               => "south west"
  "╰"               => "north east"
  "╯"               => "north west"
  "─" or "═" or "┄" => "east west"
  "│" or "║" or "┆" => "north south"
  else              => "none"
}

const station_x = 4

// On the plan, the letter A is one square east of the station.
fn Sheet.square_width(self) -> Int {
  (@rows[0].find('A') else panic("a plan names its columns")) - station_x
}

// The middle of a square on the plan. The margins are checked against this.
fn Sheet.middle_of(self, square: Square) -> (Int, Int) {
  (station_x + @square_width() * (square.column + 1), 2 + 2 * square.row)
}

// How many characters it is from the middle of a square to the middle of the next.
fn Sheet.span(self, heading: Heading) -> Int {
  if heading.rows == 0 { @square_width() } else { 2 }
}

fn expect_true_square(sheet: Sheet, railway: Railway, square: Square) {
  valley = railway.valley
  (x, y) = sheet.middle_of(square)
  expect sheet.text_at(x, 0) == "ABCDEFGHIJKLMNOPQRSTUVWXYZ"[square.column..square.column + 1]
  expect sheet.text_at(0, y, 2).trim() == "{square.row + 1}"

  here = railway.pieces.filter(piece => piece.square == square).sorted_by(piece => -piece.height)
  expect sheet.label_at(x + 1, y - 1) == here.map(piece => "{piece.height}").join("/")

  top = here.first() else {
    ground = valley.ground[square.row][square.column]
    mark = if square == valley.summit { "▲" } else { "" }
    expect sheet.text_at(x - 2, y, 5).trim() == "{mark}{ground}"
    return
  }

  if square == valley.summit and railway.reaches_summit() {
    expect sheet.text_at(x, y) == "▲"
    beyond = railway.end().leaves
    expect sheet.text_at(x + beyond.columns, y + beyond.rows) == " "
    return
  }

  joined = Heading.all.filter(side => side == top.leaves or side == top.enters.opposite())
  expect sides(sheet.text_at(x, y)) == joined.map(side => side.name).join(" ")
  if top.kind != :curve { expect sheet.text_at(x, y) == rail(top.kind, top.enters) }
  if square == valley.summit {
    room = sheet.square_width() - 1
    is_crowded = sheet.label_at(x - room, y - 1).size == room
    expect sheet.text_at(x - 1, if is_crowded { y } else { y - 1 }) == "▲"
  }
}

// Rails run unbroken from the middle of each piece to the next, and each half is of its own kind.
fn expect_true_rails(sheet: Sheet, railway: Railway) {
  track = [railway.start()] + railway.pieces
  for at, piece in railway.pieces {
    (before, heading) = (track[at], piece.enters)
    (x, y) = sheet.middle_of(before.square)
    span = sheet.span(heading)
    for steps in 1..span {
      drawn = sheet.text_at(x + steps * heading.columns, y + steps * heading.rows)
      expect drawn == "▲"  // The summit's mark has its own checks.
        or (2 * steps <= span and drawn == rail(before.kind, heading))
        or (2 * steps >= span and drawn == rail(piece.kind, heading))
    }
  }
}

fn expect_true_plan(railway: Railway) {
  valley = railway.valley
  drawing = plan.draw(railway)
  sheet = Sheet(drawing)
  for row, heights in valley.ground {
    for column in 0..heights.size { expect_true_square(sheet, railway, Square { column, row }) }
  }

  (x, y) = sheet.middle_of(Square { column: -1, row: valley.station_row })
  expect sheet.text_at(x, y) == "S" and sheet.label_at(x + 1, y - 1) == "{valley.station_height}"
  expect drawing.count("▲") == 1
  expect_true_rails(sheet, railway)

  if railway.reaches_summit() { return }
  end = railway.end()
  (end_x, end_y) = sheet.middle_of(end.square)
  edge = sheet.span(end.leaves) / 2
  expect sheet.text_at(end_x + edge * end.leaves.columns, end_y + edge * end.leaves.rows)
    == match end.leaves {
      :north => "^"
      :east => ">"
      :south => "v"
      :west => "<"
    }
}

// The three characters of the profile that show a piece's square, at one height.
fn expected_cell(track: [Piece], at: Int, ground: Int, height: Int) -> Text {
  piece = track[at]
  from = track[max(at - 1, 0)].height
  fill = if height == piece.height {
    rail(piece.kind, :east)
  } else if height < ground {
    "░"
  } else {
    " "
  }

  slope = if from == piece.height
      or height < min(from, piece.height)
      or height > max(from, piece.height) {
    fill
  } else if height == from {
    if from < piece.height { "╯" } else { "╮" }
  } else if height == piece.height {
    if from < piece.height { "╭" } else { "╰" }
  } else {
    "│"
  }

  is_crossed = height != piece.height
    and track.any(other => other.square == piece.square and other.height == height)
  middle = if is_crossed { "x" } else if ground <= height < piece.height { "╎" } else { fill }
  "{slope}{middle}{fill}"
}

fn expect_true_profile(railway: Railway) {
  valley = railway.valley
  sheet = Sheet(profile.draw(railway))
  track = [railway.start()] + railway.pieces
  grounds = [Int(valley.station_height)]
    + railway.pieces.map(piece => Int(valley.ground[piece.square.row][piece.square.column]))
  summit = valley.ground[valley.summit.row][valley.summit.column]

  // The scale runs down from the highest thing to the lowest. Then come a row of ground, and names.
  heights = track.map(piece => piece.height) + grounds + [Int(summit)]
  (top, lowest) = (heights.max() else 0, heights.min() else 0)
  expect sheet.rows.size == top - lowest + 3
  for y in 0..sheet.rows.size - 1 {
    height = top - y
    expect sheet.text_at(0, y, 4).trim() == if height < lowest { "" } else { "{height}" }
    for at, ground in grounds {
      expect sheet.text_at(4 + 3 * at, y, 3) == expected_cell(track, at, ground, height)
    }

    expect sheet.text_at(4 + 3 * track.size, y, 9).trim() == if height == summit { "▲" } else { "" }
  }

  for at, piece in track {
    name = if at == 0 { "S" } else { piece.square.name() }
    expect sheet.text_at(5 + 3 * at, sheet.rows.size - 1, 3).trim() == name
  }
}

fn visit_every_line(edit railway: Railway, visit: fn(Railway)) {
  visit(railway)
  for move in railway.legal_moves() {
    railway.lay(move) catch _ { panic("a legal move can be laid") }
    visit_every_line(edit railway, visit)
    railway.take_up(1)
  }
}

fn has_crossing(line: Railway) -> Bool {
  line.pieces.any(piece => line.pieces.count(other => other.square == piece.square) > 1)
}

fn raised(take valley: Valley, lift: Int) -> Valley {
  for edit row in valley.ground {
    for edit height in row { height += lift }
  }

  valley.station_height += lift
  valley
}

// The valleys hold some 470,000 lines, which take minutes to draw. Marks and labels are most
// crowded where a line has both a crossing and a piece at the summit, so none of those lines is
// skipped. Raising a valley gives all of its heights two digits.
test "the drawings show the true heights, in every valley and at any altitude" {
  set_time_limit(120s)
  valley = raised(atlas.valleys[each(0..atlas.valleys.size)], each(0, 60))
  var railway = Railway.new(valley), visited = 0
  visit_every_line(edit railway, line => {
    is_crowded = line.pieces.any(piece => piece.square == valley.summit) and has_crossing(line)
    if is_crowded or visited % 500 == 0 or line.pieces.size <= 2 {
      expect_true_plan(line)
      expect_true_profile(line)
    }

    visited += 1
  })
}

// A small valley, so that track often crosses, on ground that's near `level`.
fn rolling_valley(edit rng: random.Rng, level: Ground, max_grade: Grade) -> Valley {
  (rows, columns) = (3 + rng.below(3), 3 + rng.below(3))
  ground = List.filled_by(rows, _ => {
    List.filled_by(columns, _ => Ground((level + rng.below(3) - 1).clamp(0, 99)))
  })

  summit = Square { column: rng.below(columns), row: rng.below(rows) }
  Valley { ..valley_of(ground), station_row: rng.below(rows), summit, max_grade, clearance: 1 }
}

// Lays a piece that fits, or else takes up a few. Half of its tries are curves, to make loops.
fn wander(edit railway: Railway, edit rng: random.Rng) {
  kind = [Kind.straight, :curve, :curve, :curve, :bridge, :tunnel][rng.below(6)]
  if rng.choice(railway.legal_moves().filter(move => move.kind() == kind)) is some(move) {
    railway.lay(move) catch _ { panic("a legal move can be laid") }
  } else if railway.legal_moves().is_empty() {
    railway.take_up(min(1 + rng.below(3), railway.pieces.size))
  }
}

// Bridges go above the highest ground, and tunnels below the lowest, so heights can be any length.
test "the drawings show the true heights, in valleys that aren't in the atlas" (
  level: Ground,
  max_grade: Grade,
  seed: u32,
) {
  var rng = random.new(seed)
  var railway = Railway.new(rolling_valley(edit rng, level, max_grade))
  for _ in 0..100 {
    wander(edit railway, edit rng)
    if has_crossing(railway) { expect_true_plan(railway) }
  }

  expect_true_plan(railway)
  expect_true_profile(railway)
}

test "the drawings hold the largest map, and its highest and deepest track" {
  (level, slope) = each((Ground(99), Move.bridge(9)), (Ground(0), Move.tunnel(-9)))
  var valley = valley_of(List.filled(99, List.filled(26, level)))
  valley.station_row = 0
  valley.max_grade = 9
  valley.stock.bridges = 98
  valley.stock.tunnels = 98
  railway = built(valley, [Move.right] + List.filled(98, slope))
  expect_true_plan(railway)
  expect_true_profile(railway)
}
