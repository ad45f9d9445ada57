import ./samples { built, moves_of, plain, valley_of }
import ./valley { Stock }

// On the plain, this circles to the left and stops just north of B3, facing its own second piece.
const circle: [Move] = [:straight, :straight, :left, :left, :left]

test "each move lays its own piece, on the square ahead" {
  railway = built(plain(), [:straight, :left, :bridge(2), :right, :tunnel(-1)])
  expect railway.pieces.map(piece => "{piece.square.name()} {piece.kind.name} {piece.height}")
    == ["A3 straight 5", "B3 curve 5", "B2 bridge 7", "B1 curve 5", "C1 tunnel 4"]
  expect railway.pieces.map(piece => piece.leaves) == [:east, :north, :north, :east, :east]
}

test "the grade may equal the limit, but not exceed it" {
  expect built(valley_of([[5, 7, 5, 0]]), [:straight, :straight, :straight]).end().height == 5
  expect built(valley_of([[5, 8, 0]]), [:straight, :straight]) fails :too_steep(3)
  expect built(valley_of([[5, 2, 0]]), [:straight, :left]) fails :too_steep(-3)
  expect built(plain(), [:bridge(3)]) fails :too_steep(3)
  expect built(plain(), [:bridge(2), :bridge(1), :straight]) fails :too_steep(-3)
}

test "bridges are above the ground, and tunnels are below it" {
  expect built(plain(), [:bridge(0)]) fails :not_above_ground(5, 5)
  expect built(plain(), [:tunnel(0)]) fails :not_below_ground(5, 5)
  expect built(plain(), [:tunnel(1)]) fails :not_below_ground(6, 5)
}

test "a crossing needs its clearance, above or below" {
  expect built(plain(), circle + [each(Move.bridge(2), Move.tunnel(-2))]).pieces.size == 6
  expect built(plain(), circle + [each(Move.bridge(1), Move.tunnel(-1))]) fails :too_close(1)
  expect built(plain(), circle + [:straight]) fails :too_close(0)
}

test "a curve neither crosses nor is crossed" {
  expect built(plain(), [
    :straight,
    :tunnel(-2),
    :left,
    :left,
    :left,
    :left,
  ]) fails :not_straight_across
  expect built(plain(), [
    :straight,
    :right,
    :left,
    :left,
    :left,
    :bridge(2),
  ]) fails :not_straight_across
}

test "track stays in the valley, and ends at the summit" {
  expect built(valley_of([[5, 5]]), [:left, :straight]) fails :outside_valley
  expect built(valley_of([[5, 5]]), [:straight, :left]).reaches_summit()
  expect built(valley_of([[5, 5]]), [:straight, :left, :left]) fails :finished
  expect not built(valley_of([[5, 5]]), [:straight, each(Move.bridge(1), Move.tunnel(-1))])
    .reaches_summit()
}

test "the stock runs out, and what's taken up goes back to it" {
  stock = Stock { straights: 1, curves: 2, bridges: 1, tunnels: 0 }
  var railway = built(Valley { ..plain(), stock }, [:straight, :left, :right, :bridge(1)])
  expect railway.lay(:straight) fails :none_left(:straight)
  expect railway.lay(:left) fails :none_left(:curve)
  expect railway.lay(:bridge(0)) fails :none_left(:bridge)
  expect railway.lay(:tunnel(-2)) fails :none_left(:tunnel)
  expect railway.legal_moves() == []

  railway.take_up(2)
  expect Kind.all.map(kind => railway.in_stock(kind)) == [0, 1, 1, 0]
  expect railway.legal_moves() == [:left, :right, :bridge(2), :bridge(1)]
}

test "a line gives back the moves that laid it" (tried: List<Move>) {
  var railway = Railway.new(Valley { ..plain(), max_grade: 9 }), laid = List<Move>()
  for move in tried {
    railway.lay(move) catch _ { continue }
    laid.push(move)
  }

  expect railway.moves() == laid
  expect replay(railway.valley, laid) == railway
}

expect replay(plain(), circle + [:straight, :bridge(9)]) fails RefusedPiece {
  number: 6,
  reason: :too_close(0),
}

const a3 = Square { column: 0, row: 2 }
const b3 = Square { column: 1, row: 2 }

// Shifts a piece of a line on the plain, and returns what would now lay that line.
fn shifted(typed: Str, square: Square, shift: Shift) -> List<Move> {
  var railway = replay(plain(), moves_of(typed)) catch _ { panic("the line is legal") }
  _ = railway.shift(square, shift)
  railway.moves()
}

test "a shifted piece moves by 1, and those after it stay where they are" {
  expect shifted("s b+1 b b s", b3, :raise) == moves_of("s b+2 b-1 b s")
  expect shifted("t-1 t t s", a3, :lower) == moves_of("t-2 t+1 t s")
}

test "only a bridge or a tunnel is shifted, and of two the later" {
  expect shifted(
    "s l",
    each(a3, b3, Square { column: 25, row: 98 }),
    each(Shift.all),
  ) fails :nothing_to_shift
  expect shifted("s t-1 l l l b+1", b3, :raise) == moves_of("s t-1 l l l b+2")
  expect shifted("s b+1 l l l t-1", b3, :lower) == moves_of("s b+1 l l l t-2")

  // The tunnel could be raised, but it isn't the later.
  expect shifted("s t-2 l l l b+2", b3, :raise) fails :too_steep(3)

  // A straight doesn't count, though it was laid later.
  expect shifted("t-1 t-1 t+1 l l s l s", b3, :lower) == moves_of("t-1 t-2 t+2 l l s l s")
}

test "a shift keeps to the grade on both sides" {
  expect shifted("b+2", a3, :raise) fails :too_steep(3)
  expect shifted("s t-2", b3, :lower) fails :too_steep(-3)
  expect shifted("b+1 b+1 s", b3, :raise) fails :next_too_steep(-3)
  expect shifted("t-1 t-1 s", b3, :lower) fails :next_too_steep(3)
}

test "a shift keeps a bridge above the ground, and a tunnel below it" {
  expect shifted("b+1", a3, :lower) fails :not_above_ground(5, 5)
  expect shifted("t-1", a3, :raise) fails :not_below_ground(5, 5)
}

test "a shift keeps its clearance from track that was laid earlier or later" {
  expect shifted("s s l l l b+2", b3, :lower) fails :too_close(1)
  expect shifted("s s l l l t-2", b3, :raise) fails :too_close(1)
  expect shifted("s b+2 l l l s", b3, :lower) fails :too_close(1)
  expect shifted("s t-2 l l l s", b3, :raise) fails :too_close(1)
}
