// The track that has been laid in a valley. Only this module can change it, so the claims on
// Railway hold for all the track that the game ever shows or runs a train on.
import ./grid { Heading, Square, is_left_turn }
import ./valley { Grade, Kind, Valley }

// No valley allows a grade above 9.
pub type Rise = Int where -9 <= it <= 9

// What the player asks for. Straights and curves take their height from the ground.
pub type Move = straight | left | right | bridge(Rise) | tunnel(Rise)

pub table Move.kind(self) -> Kind {
  :straight       => :straight
  :left or :right => :curve
  :bridge(_)      => :bridge
  :tunnel(_)      => :tunnel
}

// A piece fills one square. Its height is taken at the middle, which is where tracks cross.
pub data Piece { kind: Kind, square: Square, enters: Heading, leaves: Heading, height: Int }

pub fn Piece.ahead(self) -> Square { @square.toward(@leaves) }

// Moving a bridge or a tunnel up or down, where it stands.
pub table Shift | step: Int {
  raise         | 1
  lower         | -1
}

pub type Refusal =
  | finished
  | outside_valley
  | none_left(Kind)
  | too_steep(rise: Int)
  | not_above_ground(height: Int, ground: Int)
  | not_below_ground(height: Int, ground: Int)
  | not_straight_across
  | too_close(gap: Int)
  | nothing_to_shift
  | next_too_steep(rise: Int)

// The station's platform, which the first piece joins. It doesn't come from the stock.
fn platform(valley: Valley) -> Piece {
  claim result.square == valley.station() and result.leaves == :east
  claim result.height == valley.station_height

  Piece {
    kind: :straight,
    square: valley.station(),
    enters: :east,
    leaves: :east,
    height: valley.station_height,
  }
}

// The rules, for the claims below. The code has its own tests of them, which also say why not.

pub spec fn piece_before(valley: Valley, pieces: [Piece], at: Int) -> Piece {
  if 1 <= at <= pieces.size { pieces[at - 1] } else { platform(valley) }
}

spec fn joins(before: Piece, piece: Piece) -> Bool {
  piece.enters == before.leaves
    and piece.square.column == before.square.column + before.leaves.columns
    and piece.square.row == before.square.row + before.leaves.rows
    and piece.leaves != piece.enters.opposite()
    and (piece.leaves != piece.enters) == (piece.kind == :curve)
}

spec fn is_gentle(valley: Valley, before: Piece, piece: Piece) -> Bool {
  -valley.max_grade <= piece.height - before.height <= valley.max_grade
}

spec fn suits_ground(valley: Valley, piece: Piece) -> Bool {
  valley.ground_at(piece.square) is some(ground) and match piece.kind {
    :straight | :curve => piece.height == ground
    :bridge => piece.height > ground
    :tunnel => piece.height < ground
  }
}

spec fn keeps_clear(valley: Valley, a: Piece, b: Piece) -> Bool {
  if a.square == b.square {
    a.kind != :curve
      and b.kind != :curve
      and a.enters != b.enters
      and a.enters != b.enters.opposite()
      and (a.height - b.height >= valley.clearance or b.height - a.height >= valley.clearance)
  }
}

// A piece that's on the summit's square, and neither above its ground nor below.
pub spec fn is_on_summit(valley: Valley, piece: Piece) -> Bool {
  piece.square == valley.summit and valley.ground_at(valley.summit) == piece.height
}

// What the player means by a move. The other rules settle the piece's square, and the height of
// one that's on the ground.
pub spec fn is_meant_by(move: Move, before: Piece, piece: Piece) -> Bool {
  match move {
    :straight => piece.kind == :straight
    :left => piece.kind == :curve and is_left_turn(piece.enters, piece.leaves)
    :right => piece.kind == :curve and is_left_turn(piece.leaves, piece.enters)
    :bridge(rise) => piece.kind == :bridge and piece.height - before.height == rise
    :tunnel(rise) => piece.kind == :tunnel and piece.height - before.height == rise
  }
}

// The move asks for this piece, and the piece breaks no rule as the next one of the line.
pub spec fn can_lay(railway: Railway, move: Move, piece: Piece) -> Bool {
  valley = railway.valley
  before = piece_before(valley, railway.pieces, railway.pieces.size)
  is_meant_by(move, before, piece)
    and not is_on_summit(valley, before)
    and joins(before, piece)
    and suits_ground(valley, piece)
    and is_gentle(valley, before, piece)
    and (every other in railway.pieces { keeps_clear(valley, other, piece) })
    and railway.pieces.count(other => other.kind == piece.kind) < valley.stock.of_kind(piece.kind)
}

pub spec fn is_legal(railway: Railway, move: Move) -> Bool {
  any piece: Piece { can_lay(railway, move, piece) }
}

pub type Railway { pub readonly valley: Valley, pub readonly pieces: List<Piece> }
  // The track is one unbroken line from the station, inside the valley.
  claim every at, piece in @pieces { joins(piece_before(@valley, @pieces, at), piece) }
  claim every piece in @pieces { suits_ground(@valley, piece) }

  // It goes no further once it's on the summit.
  claim every at in 1..@pieces.size { not is_on_summit(@valley, @pieces[at - 1]) }

  // It never climbs or falls faster than the limit.
  claim every at, piece in @pieces {
    is_gentle(@valley, piece_before(@valley, @pieces, at), piece)
  }

  // Pieces that share a square cross at right angles, with the required clearance.
  claim every later in 0..@pieces.size {
    every earlier in 0..later { keeps_clear(@valley, @pieces[earlier], @pieces[later]) }
  }

  // The pieces used never exceed the stock.
  claim every kind in Kind.all {
    @pieces.count(piece => piece.kind == kind) <= @valley.stock.of_kind(kind)
  }

pub fn Railway.new(take valley: Valley) -> Railway {
  claim result.valley == valley and result.pieces.is_empty()

  Railway { valley, pieces: [] }
}

pub fn Railway.start(self) -> Piece { platform(@valley) }

// All the track that's drawn: the station's platform, and then the pieces.
pub fn Railway.with_station(self) -> List<Piece> { [@start()] + @pieces }

// The piece that piece `at` joins. The first joins the station's platform.
fn Railway.leading_to(self, at: Size) -> Piece {
  require at < @pieces.size

  if at == 0 { @start() } else { @pieces[at - 1] }
}

// The piece that the next one has to join.
pub fn Railway.end(self) -> Piece {
  claim result == piece_before(@valley, @pieces, @pieces.size)

  @pieces.last() else @start()
}

pub fn Railway.in_stock(self, kind: Kind) -> Int {
  // Each piece is either in the line or in stock, so what's taken up comes back.
  claim result >= 0
  claim result + @pieces.count(piece => piece.kind == kind) == @valley.stock.of_kind(kind)

  @valley.stock.of_kind(kind) - @pieces.count(piece => piece.kind == kind)
}

// A bridge over the summit, or a tunnel under it, doesn't stop there.
pub fn Railway.reaches_summit(self) -> Bool {
  claim result == (@pieces.last() is some(last) and is_on_summit(@valley, last))

  @end().square == @valley.summit and @end().kind is :straight | :curve
}

// The piece that a move would add, whether or not the rules allow it. It's none outside the valley.
fn Railway.piece_for(self, move: Move) -> Piece? {
  end = @end()
  square = end.ahead()
  ground = try @valley.ground_at(square)
  (leaves, height) = match move {
    :straight => (end.leaves, Int(ground))
    :left => (end.leaves.left(), Int(ground))
    :right => (end.leaves.right(), Int(ground))
    :bridge(rise) | :tunnel(rise) => (end.leaves, end.height + rise)
  }

  Piece { kind: move.kind(), square, enters: end.leaves, leaves, height }
}

fn is_straight_across(a: Piece, b: Piece) -> Bool {
  a.kind != :curve
    and b.kind != :curve
    and (a.enters == b.enters.left() or a.enters == b.enters.right())
}

// Returns the rise from one piece to the next, if it's steeper than the valley allows.
fn too_steep_rise(valley: Valley, from: Piece, to: Piece) -> Int? {
  rise = to.height - from.height
  if rise.abs() > valley.max_grade { rise } else { none }
}

// Fails if the piece is too far above or below the one before, or on the wrong side of the ground.
fn check_height(valley: Valley, before: Piece, piece: Piece) {
  if too_steep_rise(valley, before, piece) is some(rise) { fail Refusal.too_steep(rise) }

  ground = valley.ground_at(piece.square) else panic("the piece is inside the valley")
  if piece.kind == :bridge and piece.height <= ground {
    fail Refusal.not_above_ground(piece.height, ground)
  }

  if piece.kind == :tunnel and piece.height >= ground {
    fail Refusal.not_below_ground(piece.height, ground)
  }
}

// Fails if the pieces share a square, and can't cross there.
fn check_crossing(valley: Valley, other: Piece, piece: Piece) {
  if other.square != piece.square { return }
  if not is_straight_across(other, piece) { fail Refusal.not_straight_across }
  gap = (piece.height - other.height).abs()
  if gap < valley.clearance { fail Refusal.too_close(gap) }
}

// Returns the piece that a move would add, or fails with the first rule that it would break.
fn Railway.survey(self, move: Move) -> Piece {
  claim if succeeds { can_lay(self, move, result) }
  claim if fails { not is_legal(self, move) }

  if @reaches_summit() { fail Refusal.finished }
  piece = @piece_for(move) else fail Refusal.outside_valley
  if @in_stock(piece.kind) <= 0 { fail Refusal.none_left(piece.kind) }

  check_height(@valley, @end(), piece)
  for other in @pieces { check_crossing(@valley, other, piece) }
  piece
}

pub fn Railway.lay(edit self, move: Move) {
  // A move adds the piece that it asks for, and is refused only if that would break a rule.
  claim if succeeds {
    @pieces.last() is some(piece)
      and can_lay(old self, move, piece)
      and @pieces == old @pieces + [piece]
  }

  claim if fails { not is_legal(old self, move) }
  claim if fails { @pieces == old @pieces }
  claim @valley == old @valley

  @pieces.push(@survey(move))
}

// Returns the last pieces to the stock.
pub fn Railway.take_up(edit self, count: Size) {
  require count <= @pieces.size
  claim @pieces == (old @pieces)[..(old @pieces).size - count]
  claim @valley == old @valley

  @pieces.truncate(@pieces.size - count)
}

spec fn is_shiftable(piece: Piece, square: Square) -> Bool {
  piece.square == square and (piece.kind == :bridge or piece.kind == :tunnel)
}

// Piece `at` is the bridge or tunnel on the square, or the later of two.
pub spec fn is_named(line: Railway, square: Square, at: Int) -> Bool {
  0 <= at < line.pieces.size
    and is_shiftable(line.pieces[at], square)
    and every later in at + 1..line.pieces.size { not is_shiftable(line.pieces[later], square) }
}

// The lines differ only in the height of piece `at`, which is 1 more if it's raised, or else 1
// less.
spec fn has_moved(before: Railway, after: Railway, at: Int, shift: Shift) -> Bool {
  after.valley == before.valley
    and after.pieces.size == before.pieces.size
    and every index, piece in before.pieces {
      if index == at {
        Piece { ..after.pieces[index], height: piece.height } == piece
          and after.pieces[index].height - piece.height == if shift == :raise { 1 } else { -1 }
      } else {
        after.pieces[index] == piece
      }
    }
}

pub spec fn is_shifted(before: Railway, after: Railway, square: Square, shift: Shift) -> Bool {
  any at in 0..before.pieces.size {
    is_named(before, square, at) and has_moved(before, after, at, shift)
  }
}

// This ranges over all the lines that Railway's claims allow.
pub spec fn can_shift(line: Railway, square: Square, shift: Shift) -> Bool {
  any after: Railway { is_shifted(line, after, square, shift) }
}

// Moves the bridge or tunnel that was laid last on a square, and returns it as it now stands.
pub fn Railway.shift(edit self, square: Square, shift: Shift) -> Piece {
  // It moves just the piece that's named, and is refused only if that would break a rule.
  claim if succeeds { is_shifted(old self, self, square, shift) }
  claim if succeeds {
    any at, piece in @pieces { is_named(self, square, at) and piece == result }
  }

  claim if fails { not can_shift(old self, square, shift) }
  claim if fails { self == old self }
  claim every kind in Kind.all { @in_stock(kind) == (old self).in_stock(kind) }

  at = @pieces.find_last_where(piece => piece.square == square and piece.kind is :bridge | :tunnel)
    else fail Refusal.nothing_to_shift
  moved = Piece { ..@pieces[at], height: @pieces[at].height + shift.step }

  check_height(@valley, @leading_to(at), moved)
  for index, other in @pieces {
    if index != at { check_crossing(@valley, other, moved) }
  }

  if @pieces.get(at + 1) is some(next) and too_steep_rise(@valley, moved, next) is some(rise) {
    fail Refusal.next_too_steep(rise)
  }

  @pieces[at] = moved
  moved
}

// The opposite of a shift is never refused, and gives back the line that there was.
pub proof fn shift_can_be_undone(
  before: Railway,
  after: Railway,
  square: Square,
  shift: Shift,
  opposite: Shift,
) {
  require is_shifted(before, after, square, shift), opposite != shift
  claim can_shift(after, square, opposite)
  claim every back: Railway {
    if is_shifted(after, back, square, opposite) { back == before }
  }
}

spec fn is_within(move: Move, max_grade: Int) -> Bool {
  if move is :bridge(rise) | :tunnel(rise) { -max_grade <= rise <= max_grade }
}

// The moves that are worth trying, in the order that the player sees them.
fn moves_within(max_grade: Grade) -> List<Move> {
  claim every move: Move {
    if is_within(move, max_grade) { result.has(move) }
  }

  var moves: List<Move> = [:straight, :left, :right]
  for rise in reverse -max_grade..=max_grade {
    invariant every move: Move {
      if is_within(move, max_grade) and move is not :tunnel(_) {
        moves.has(move) or (move is :bridge(later) and later <= rise)
      }
    }

    moves.push(:bridge(rise))
  }

  for rise in reverse -max_grade..=max_grade {
    invariant every move: Move {
      if is_within(move, max_grade) {
        moves.has(move) or (move is :tunnel(later) and later <= rise)
      }
    }

    moves.push(:tunnel(rise))
  }

  moves
}

// Every move that the rules allow next.
pub fn Railway.legal_moves(self) -> List<Move> {
  claim every move in result { is_legal(self, move) }
  claim every move: Move {
    if is_legal(self, move) { result.has(move) }
  }

  moves_within(@valley.max_grade).filter(move => @allows(move))
}

fn Railway.allows(self, move: Move) -> Bool {
  claim result == is_legal(self, move)

  _ = @survey(move) catch _ { return false }
  true
}

// The moves ask for the line's pieces, one for one.
pub spec fn is_laid_by(line: Railway, moves: [Move]) -> Bool {
  line.pieces.size == moves.size and every at, piece in line.pieces {
    is_meant_by(moves[at], piece_before(line.valley, line.pieces, at), piece)
  }
}

// The start of a line can always be given that line's next piece.
proof fn goes_on_legally(start: Railway, line: Railway, move: Move) {
  require start.valley == line.valley, start.pieces.is_prefix_of(line.pieces)
  require start.pieces.size < line.pieces.size
  require is_meant_by(move, start.end(), line.pieces[start.pieces.size])
  claim can_lay(start, move, line.pieces[start.pieces.size])
}

// Pieces are numbered from 1.
pub data RefusedPiece { number: Int, reason: Refusal }

// Lays a whole line from the station, or fails at the first piece that's refused.
pub fn replay(valley: Valley, moves: [Move]) -> Railway {
  claim if succeeds { result.valley == valley and is_laid_by(result, moves) }

  // A line's own moves are never refused, and lay just that line again.
  claim every meant: Railway {
    if meant.valley == valley and is_laid_by(meant, moves) { succeeds and result == meant }
  }

  var line = Railway.new(valley)
  for at, move in moves {
    invariant line.valley == valley and is_laid_by(line, moves[..at])
    invariant every meant: Railway {
      if meant.valley == valley and is_laid_by(meant, moves) {
        line.pieces.is_prefix_of(meant.pieces)
      }
    }

    prove every meant: Railway {
      if meant.valley == valley and is_laid_by(meant, moves) {
        can_lay(line, move, meant.pieces[at])
      }
    } by {
      goes_on_legally(line, meant, move)
    }

    line.lay(move) catch reason { fail RefusedPiece { number: at + 1, reason } }
  }

  line
}

fn move_between(before: Piece, piece: Piece) -> Move {
  match piece.kind {
    :straight => :straight
    :curve => if piece.leaves == piece.enters.left() { :left } else { :right }
    :bridge => :bridge(Rise(piece.height - before.height))
    :tunnel => :tunnel(Rise(piece.height - before.height))
  }
}

// What to type to lay this line again.
pub fn Railway.moves(self) -> List<Move> {
  claim is_laid_by(self, result)

  List.filled_by(@pieces.size, at => move_between(@leading_to(at), @pieces[at]))
}
