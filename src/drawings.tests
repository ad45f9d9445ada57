// Reads the plan and the profile back, as a player would, and compares them with the track.
import ./atlas
import ./grid { Heading, Square }
import ./plan
import ./profile
import ./railway { Piece, Railway }
import ./valley { Kind, Valley }

type Sheet { rows: List<List<Char>> }

fn Sheet.new(text: Str) -> Sheet { Sheet { rows: text.lines().map(line => line.char_list()) } }

// The paper is blank beyond the ends of the lines.
fn Sheet.text_at(self, x: Int, y: Int, width: Int = 1) -> Text {
  List.filled_by(width, offset => "{@rows.get(y)?.get(x + offset) else ' '}").join("")
}

// The heights that are written from here on, such as 12/7.
fn Sheet.label_at(self, x: Int, y: Int) -> Text {
  var width = 0
  while "-/0123456789".contains(@text_at(x + width, y)) { width += 1 }
  @text_at(x, y, width)
}

fn rail(kind: Kind, heading: Heading) -> Str {
  (level, upright) = match kind {
    :straight | :curve => ("─", "│")
    :bridge => ("═", "║")
    :tunnel => ("┄", "┆")
  }

  if heading.rows == 0 { level } else { upright }
}

// The sides of its square that a character of track joins.
table sides(character: Str) -> Str {
  "╭"               => "east south"
  "╮"               => "south west"
  "╰"               => "north east"
  "╯"               => "north west"
  "─" or "═" or "┄" => "east west"
  "│" or "║" or "┆" => "north south"
  else              => "none"
}

// The middle of a square on the plan. The margins are checked against this.
fn middle_of(square: Square) -> (Int, Int) { (10 + 6 * square.column, 2 + 2 * square.row) }

fn expect_true_square(sheet: Sheet, railway: Railway, square: Square) {
  valley = railway.valley
  (x, y) = middle_of(square)
  expect sheet.text_at(x, 0) == "ABCDEFGH"[square.column..square.column + 1]
  expect sheet.text_at(0, y, 2).trim() == "{square.row + 1}"

  here = railway.pieces.filter(piece => piece.square == square).sorted_by(piece => -piece.height)
  expect sheet.label_at(x + 1, y - 1) == here.map(piece => "{piece.height}").join("/")

  top = here.first() else {
    ground = valley.ground[square.row][square.column]
    mark = if square == valley.summit { "▲" } else { "" }
    expect sheet.text_at(x - 2, y, 5).trim() == "{mark}{ground}"
    return
  }

  if square == valley.summit and railway.reaches_summit() {
    expect sheet.text_at(x, y) == "▲"
    return
  }

  joined = Heading.all.filter(side => side == top.leaves or side == top.enters.opposite())
  expect sides(sheet.text_at(x, y)) == joined.map(side => side.name).join(" ")
  if top.kind != :curve { expect sheet.text_at(x, y) == rail(top.kind, top.enters) }
  if square == valley.summit {
    is_crowded = sheet.label_at(x - 5, y - 1).size == 5
    expect sheet.text_at(x - 1, if is_crowded { y } else { y - 1 }) == "▲"
  }
}

// Rails run unbroken from the middle of each piece to the next, and each half is of its own kind.
fn expect_true_rails(sheet: Sheet, railway: Railway) {
  track = [railway.start()] + railway.pieces
  for at, piece in railway.pieces {
    (before, heading) = (track[at], piece.enters)
    (x, y) = middle_of(before.square)
    span = if heading.rows == 0 { 6 } else { 2 }
    for steps in 1..span {
      drawn = sheet.text_at(x + steps * heading.columns, y + steps * heading.rows)
      expect drawn == "▲"  // The summit's mark has its own checks.
        or (2 * steps <= span and drawn == rail(before.kind, heading))
        or (2 * steps >= span and drawn == rail(piece.kind, heading))
    }
  }
}

fn expect_true_plan(railway: Railway) {
  valley = railway.valley
  drawing = plan.draw(railway)
  sheet = Sheet(drawing)
  for row, heights in valley.ground {
    for column in 0..heights.size { expect_true_square(sheet, railway, Square { column, row }) }
  }

  (x, y) = middle_of(Square { column: -1, row: valley.station_row })
  expect sheet.text_at(x, y) == "S" and sheet.label_at(x + 1, y - 1) == "{valley.station_height}"
  expect drawing.count("▲") == 1
  expect_true_rails(sheet, railway)

  if railway.reaches_summit() { return }
  end = railway.end()
  (end_x, end_y) = middle_of(end.square)
  expect sheet.text_at(end_x + 3 * end.leaves.columns, end_y + end.leaves.rows)
    == match end.leaves {
      :north => "^"
      :east => ">"
      :south => "v"
      :west => "<"
    }
}

// The three characters of the profile that show a piece's square, at one height.
fn expected_cell(track: [Piece], at: Int, ground: Int, height: Int) -> Text {
  piece = track[at]
  from = track[max(at - 1, 0)].height
  fill = if height == piece.height {
    rail(piece.kind, :east)
  } else if height < ground {
    "░"
  } else {
    " "
  }

  slope = if from == piece.height
      or height < min(from, piece.height)
      or height > max(from, piece.height) {
    fill
  } else if height == from {
    if from < piece.height { "╯" } else { "╮" }
  } else if height == piece.height {
    if from < piece.height { "╭" } else { "╰" }
  } else {
    "│"
  }

  is_crossed = height != piece.height
    and track.any(other => other.square == piece.square and other.height == height)
  middle = if is_crossed { "x" } else if ground <= height < piece.height { "╎" } else { fill }
  "{slope}{middle}{fill}"
}

fn expect_true_profile(railway: Railway) {
  valley = railway.valley
  sheet = Sheet(profile.draw(railway))
  track = [railway.start()] + railway.pieces
  grounds = [Int(valley.station_height)]
    + railway.pieces.map(piece => Int(valley.ground[piece.square.row][piece.square.column]))
  summit = valley.ground[valley.summit.row][valley.summit.column]

  // The scale runs down from the highest thing to the lowest. Then come a row of ground, and names.
  heights = track.map(piece => piece.height) + grounds + [Int(summit)]
  (top, lowest) = (heights.max() else 0, heights.min() else 0)
  expect sheet.rows.size == top - lowest + 3
  for y in 0..sheet.rows.size - 1 {
    height = top - y
    expect sheet.text_at(0, y, 4).trim() == if height < lowest { "" } else { "{height}" }
    for at, ground in grounds {
      expect sheet.text_at(4 + 3 * at, y, 3) == expected_cell(track, at, ground, height)
    }

    expect sheet.text_at(4 + 3 * track.size, y, 9).trim() == if height == summit { "▲" } else { "" }
  }

  for at, piece in track {
    name = if at == 0 { "S" } else { piece.square.name() }
    expect sheet.text_at(5 + 3 * at, sheet.rows.size - 1, 2).trim() == name
  }
}

fn visit_every_line(edit railway: Railway, visit: fn(Railway)) {
  visit(railway)
  for move in railway.legal_moves() {
    railway.lay(move) catch _ { panic("a legal move can be laid") }
    visit_every_line(edit railway, visit)
    railway.take_up(1)
  }
}

fn has_crossing(line: Railway) -> Bool {
  line.pieces.any(piece => line.pieces.count(other => other.square == piece.square) > 1)
}

fn raised(take valley: Valley, lift: Int) -> Valley {
  for edit row in valley.ground {
    for edit height in row { height += lift }
  }

  valley.station_height += lift
  valley
}

// The valleys hold some 470,000 lines, which take minutes to draw. Marks and labels are most
// crowded where a line has both a crossing and a piece at the summit, so none of those lines is
// skipped. Raising a valley gives all of its heights two digits.
test "the drawings show the true heights, in every valley and at any altitude" {
  set_time_limit(120s)
  valley = raised(atlas.valleys[each(0..atlas.valleys.size)], each(0, 60))
  var railway = Railway.new(valley), visited = 0
  visit_every_line(edit railway, line => {
    is_crowded = line.pieces.any(piece => piece.square == valley.summit) and has_crossing(line)
    if is_crowded or visited % 500 == 0 or line.pieces.size <= 2 {
      expect_true_plan(line)
      expect_true_profile(line)
    }

    visited += 1
  })
}
