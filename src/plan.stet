// Draws the valley from above. An empty square shows the height of its ground. A square with track
// shows the track, with its height above and to the right.
import ./canvas { Canvas }
import ./grid { Heading, Square, column_letter }
import ./railway { Piece, Railway }
import ./valley { Kind, Valley }

const square_width = 6

pub table rail(kind: Kind, heading: Heading) -> Str {
  :straight or :curve | :east or :west => "─"
  :straight or :curve | _              => "│"
  :bridge             | :east or :west => "═"
  :bridge             | _              => "║"
  :tunnel             | :east or :west => "┄"
  :tunnel             | _              => "┆"
}

fn middle(piece: Piece) -> Str {
  match (piece.enters, piece.leaves) {
    (:east, :north) | (:south, :west) => "╯"
    (:east, :south) | (:north, :west) => "╮"
    (:west, :north) | (:south, :east) => "╰"
    (:west, :south) | (:north, :east) => "╭"
    else => rail(piece.kind, piece.enters)
  }
}

table arrow(heading: Heading) -> Str {
  :north => "^"
  :east  => ">"
  :south => "v"
  :west  => "<"
}

// Where the middle of a square is. There's room on the left for the row numbers and the station.
fn place(square: Square) -> (Int, Int) {
  (4 + square_width * (square.column + 1), 2 + 2 * square.row)
}

// How many characters lie between the middle of a square and its edge, counting the edge.
fn reach(heading: Heading) -> Int {
  if heading is :east | :west { square_width / 2 } else { 1 }
}

fn write_toward(edit canvas: Canvas, square: Square, heading: Heading, steps: Int, text: Str) {
  (x, y) = place(square)
  canvas.write(x + steps * heading.columns, y + steps * heading.rows, text)
}

fn draw_ground(edit canvas: Canvas, railway: Railway) {
  valley = railway.valley
  for column in 0..valley.columns() {
    canvas.write(place(Square { column, row: 0 }).0, 0, "{column_letter(column)}")
  }

  for row, heights in valley.ground {
    canvas.write(0, place(Square { column: 0, row }).1, "{row + 1}".pad_start(2))
    for column, height in heights {
      square = Square { column, row }
      if railway.pieces.any(piece => piece.square == square) { continue }
      (x, y) = place(square)
      label = if square == valley.summit { "▲{height}" } else { "{height}" }
      canvas.write(x - 2, y, label.pad_start(3))
    }
  }
}

fn draw_piece(edit canvas: Canvas, piece: Piece) {
  (x, y) = place(piece.square)
  canvas.write(x, y, middle(piece))
  for side in [piece.enters.opposite(), piece.leaves] {
    for steps in 1..=reach(side) {
      write_toward(edit canvas, piece.square, side, steps, rail(piece.kind, side))
    }
  }
}

// A crossing's label has both heights, with the upper one first.
fn draw_label(edit canvas: Canvas, square: Square, track: [Piece]) {
  heights = track.filter(piece => piece.square == square).map(piece => piece.height).sorted()
  (x, y) = place(square)
  canvas.write(x + 1, y - 1, heights.reversed().map(height => "{height}").join("/"))
}

fn draw_track(edit canvas: Canvas, railway: Railway) {
  track = [railway.start()] + railway.pieces

  // Lower track is drawn first, so that upper track covers it, at a crossing or a shared edge.
  for piece in railway.pieces.sorted_by(piece => piece.height) { draw_piece(edit canvas, piece) }
  for piece in track { draw_label(edit canvas, piece.square, track) }

  (x, y) = place(railway.valley.station())
  canvas.write(x, y, "S──")
}

// The summit stays marked when there's track on its square.
fn draw_summit(edit canvas: Canvas, railway: Railway) {
  valley = railway.valley
  (x, y) = place(valley.summit)
  if railway.reaches_summit() {
    canvas.write(x, y, "▲")
    for steps in 1..=reach(railway.end().leaves) {
      write_toward(edit canvas, valley.summit, railway.end().leaves, steps, " ")
    }
  } else if railway.pieces.any(piece => piece.square == valley.summit) {
    // The heights of a crossing just to the west, such as 20/14, can fill the usual place.
    canvas.write(x - 1, if canvas.is_blank(x - 1, y - 1) { y - 1 } else { y }, "▲")
  }
}

fn canvas_of(railway: Railway) -> Canvas {
  var canvas = Canvas.new()
  draw_ground(edit canvas, railway)
  draw_track(edit canvas, railway)
  draw_summit(edit canvas, railway)
  if not railway.reaches_summit() {
    end = railway.end()
    write_toward(edit canvas, end.square, end.leaves, reach(end.leaves), arrow(end.leaves))
  }

  canvas
}

pub fn draw(railway: Railway) -> Text { canvas_of(railway).text() }

// The plan with the train on it, and its engine on piece `at`.
pub fn draw_with_train(railway: Railway, at: Size) -> Text {
  require at < railway.pieces.size

  var canvas = canvas_of(railway)
  for index in max(at - railway.valley.cars, 0)..=at {
    (x, y) = place(railway.pieces[index].square)
    canvas.write(x, y, if index == at { "@" } else { "o" })
  }

  canvas.text()
}
