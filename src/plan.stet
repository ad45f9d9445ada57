// Draws the valley from above. An empty square shows the height of its ground. A square with track
// shows the track, with its height above and to the right.
import ./canvas { Canvas }
import ./grid { Heading, Square, column_letter }
import ./railway { Piece, Railway }
import ./valley { Kind, Valley }

const least_square_width = 6

pub table rail(kind: Kind, heading: Heading) -> Str {
  :straight or :curve | :east or :west => "─"
  :straight or :curve | _              => "│"
  :bridge             | :east or :west => "═"
  :bridge             | _              => "║"
  :tunnel             | :east or :west => "┄"
  :tunnel             | _              => "┆"
}

fn middle(piece: Piece) -> Str {
  match (piece.enters, piece.leaves) {
    (:east, :north) | (:south, :west) => "╯"
    (:east, :south) | (:north, :west) => "╮"
    (:west, :north) | (:south, :east) => "╰"
    (:west, :south) | (:north, :east) => "╭"
    else => rail(piece.kind, piece.enters)
  }
}

table arrow(heading: Heading) -> Str {
  :north => "^"
  :east  => ">"
  :south => "v"
  :west  => "<"
}

// The heights of the track on a square. A crossing has both, with the upper one first.
fn track_label(track: [Piece], square: Square) -> Text {
  heights = track.filter(piece => piece.square == square).map(piece => piece.height).sorted()
  heights.reversed().map(height => "{height}").join("/")
}

// A canvas that's divided into squares.
type Plan { canvas: Canvas, square_width: Int }

// A label lies between the middles of two squares, so a long one widens them all. The width is
// even, so that the edge is halfway.
fn Plan.new(track: [Piece]) -> Plan {
  var width = least_square_width
  for piece in track {
    width = max(width, track_label(track, piece.square).size + 1)
  }

  Plan { canvas: Canvas.new(), square_width: width.round_up(2) }
}

// Where the middle of a square is. There's room on the left for the row numbers and the station.
fn Plan.place(self, square: Square) -> (Int, Int) {
  (4 + @square_width * (square.column + 1), 2 + 2 * square.row)
}

// How many characters lie between the middle of a square and its edge, counting the edge.
fn Plan.reach(self, heading: Heading) -> Int {
  if heading is :east | :west { @square_width / 2 } else { 1 }
}

fn Plan.write_toward(edit self, square: Square, heading: Heading, steps: Int, text: Str) {
  (x, y) = @place(square)
  @canvas.write(x + steps * heading.columns, y + steps * heading.rows, text)
}

fn Plan.fill_to_edge(edit self, square: Square, heading: Heading, text: Str) {
  for steps in 1..=@reach(heading) { @write_toward(square, heading, steps, text) }
}

fn Plan.mark(edit self, square: Square, text: Str) {
  (x, y) = @place(square)
  @canvas.write(x, y, text)
}

fn Plan.draw_ground(edit self, railway: Railway) {
  valley = railway.valley
  for column in 0..valley.columns() {
    @canvas.write(@place(Square { column, row: 0 }).0, 0, "{column_letter(column)}")
  }

  for row, heights in valley.ground {
    @canvas.write(0, @place(Square { column: 0, row }).1, "{row + 1}".pad_start(2))
    for column, height in heights {
      square = Square { column, row }
      if railway.pieces.any(piece => piece.square == square) { continue }
      (x, y) = @place(square)
      label = if square == valley.summit { "▲{height}" } else { "{height}" }
      @canvas.write(x - 2, y, label.pad_start(3))
    }
  }
}

fn Plan.draw_piece(edit self, piece: Piece) {
  @mark(piece.square, middle(piece))
  for side in [piece.enters.opposite(), piece.leaves] {
    @fill_to_edge(piece.square, side, rail(piece.kind, side))
  }
}

fn Plan.draw_track(edit self, railway: Railway) {
  @mark(railway.valley.station(), "S{"─".repeat(@reach(:east) - 1)}")

  // Lower track is drawn first, so that upper track covers it, at a crossing or a shared edge.
  for piece in railway.pieces.sorted_by(piece => piece.height) { @draw_piece(piece) }
}

fn Plan.draw_labels(edit self, track: [Piece]) {
  for piece in track {
    (x, y) = @place(piece.square)
    @canvas.write(x + 1, y - 1, track_label(track, piece.square))
  }
}

// The summit stays marked when there's track on its square.
fn Plan.draw_summit(edit self, railway: Railway) {
  summit = railway.valley.summit
  if railway.reaches_summit() {
    @mark(summit, "▲")
    @fill_to_edge(summit, railway.end().leaves, " ")
  } else if railway.pieces.any(piece => piece.square == summit) {
    // The heights of a crossing just to the west, such as 20/14, can fill the usual place.
    (x, y) = @place(summit)
    @canvas.write(x - 1, if @canvas.is_blank(x - 1, y - 1) { y - 1 } else { y }, "▲")
  }
}

fn plan_of(railway: Railway) -> Plan {
  track = railway.with_station()
  var plan = Plan.new(track)
  plan.draw_ground(railway)
  plan.draw_track(railway)
  plan.draw_labels(track)
  plan.draw_summit(railway)
  if not railway.reaches_summit() {
    end = railway.end()
    plan.write_toward(end.square, end.leaves, plan.reach(end.leaves), arrow(end.leaves))
  }

  plan
}

pub fn draw(railway: Railway) -> Text { plan_of(railway).canvas.text() }

// The plan with the train on it, and its engine on piece `at`.
pub fn draw_with_train(railway: Railway, at: Size) -> Text {
  require at < railway.pieces.size

  var plan = plan_of(railway)
  for index in max(at - railway.valley.cars, 0)..=at {
    plan.mark(railway.pieces[index].square, if index == at { "@" } else { "o" })
  }

  plan.canvas.text()
}
