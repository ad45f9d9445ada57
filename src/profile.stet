// Draws the line from the side, unrolled from the station on the left, above the ground that it
// passes over.
import ./canvas { Canvas }
import ./plan
import ./railway { Piece, Railway }

const margin = 4
const piece_width = 3

// A canvas whose rows are heights.
type Chart { canvas: Canvas, top: Int, bottom: Int }

fn Chart.write(edit self, x: Int, height: Int, text: Str) { @canvas.write(x, @top - height, text) }

fn Chart.new(heights: [Int]) -> Chart {
  top = heights.max() else panic("a chart has at least the station's height")
  lowest = heights.min() else panic("a chart has at least the station's height")
  var chart = Chart { canvas: Canvas.new(), top, bottom: lowest - 1 }
  for height in lowest..=top { chart.write(0, height, "{height}".pad_start(margin - 1)) }
  chart
}

// Track that's on the ground lies in the row above the shading.
fn Chart.draw_ground(edit self, x: Int, ground: Int) {
  for height in @bottom..ground { @write(x, height, "░".repeat(piece_width)) }
}

fn Chart.draw_piece(edit self, x: Int, piece: Piece, ground: Int) {
  @write(x, piece.height, plan.rail(piece.kind, :east).repeat(piece_width))
  for height in ground..piece.height { @write(x + 1, height, "╎") }
}

fn Chart.draw_slope(edit self, x: Int, from: Int, to: Int) {
  if from == to { return }
  for height in min(from, to)..max(from, to) { @write(x, height, "│") }
  @write(x, from, if to > from { "╯" } else { "╮" })
  @write(x, to, if to > from { "╭" } else { "╰" })
}

fn ground_under(railway: Railway, piece: Piece) -> Int {
  if piece == railway.start() { return piece.height }
  railway.valley.ground_at(piece.square) else panic("track stays inside the valley")
}

pub fn draw(railway: Railway) -> Text {
  track = railway.with_station()
  summit = railway.valley.summit_height()
  heights = track.flat_map(piece => [piece.height, ground_under(railway, piece)])
  var chart = Chart.new(heights + [Int(summit)])

  for at, piece in track {
    x = margin + at * piece_width
    ground = ground_under(railway, piece)
    chart.draw_ground(x, ground)
    chart.draw_piece(x, piece, ground)
    if at > 0 { chart.draw_slope(x, track[at - 1].height, piece.height) }
    chart.write(x + 1, chart.bottom - 1, if at == 0 { "S" } else { piece.square.name() })

    for other in track {
      if other.square == piece.square and other != piece { chart.write(x + 1, other.height, "x") }
    }
  }

  // Until the line gets there, the summit stands a little way off.
  end = margin + track.size * piece_width
  chart.write(if railway.reaches_summit() { end } else { end + piece_width }, summit, "▲")
  chart.canvas.text()
}
