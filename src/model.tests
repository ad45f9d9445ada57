// A plain model of the game, written from the words of the spec, for the other tests to compare
// with. It reads a valley's fields, and calls none of the game's code.
import ./valley { Valley }

// A piece, by the letter that lays it. It leaves its square in the direction (dx, dy).
pub data Laid { letter: Text, x: Int, y: Int, dx: Int, dy: Int, height: Int }

// A move, and how the game writes it.
pub data Choice { letter: Text, rise: Int = 0 }

pub fn Choice.word(self) -> Text {
  if @rise == 0 { @letter } else if @rise > 0 { "{@letter}+{@rise}" } else { "{@letter}{@rise}" }
}

pub fn choice_of(word: Str) -> Choice {
  Choice { letter: word[..1], rise: word[1..].to_int() else 0 }
}

pub fn end_of(valley: Valley, line: [Laid]) -> Laid {
  line.last() else Laid {
    letter: "s",
    x: -1,
    y: valley.station_row,
    dx: 1,
    dy: 0,
    height: valley.station_height,
  }
}

pub fn is_inside(valley: Valley, x: Int, y: Int) -> Bool {
  0 <= y < valley.ground.size and 0 <= x < valley.ground[0].size
}

pub table kind_of(letter: Str) -> Str {
  "s"  => "straight"
  "b"  => "bridge"
  "t"  => "tunnel"
  else => "curve"
}

pub fn left_in_stock(valley: Valley, line: [Laid], kind: Str) -> Int {
  stock = match kind {
    "straight" => valley.stock.straights
    "bridge" => valley.stock.bridges
    "tunnel" => valley.stock.tunnels
    else => valley.stock.curves
  }

  stock - line.count(laid => kind_of(laid.letter) == kind)
}

// Returns the piece that a choice lays, or none if a rule forbids it.
pub fn next_piece(valley: Valley, line: [Laid], choice: Choice) -> Laid? {
  if is_at_summit(valley, line) { return none }
  last = end_of(valley, line)
  (x, y) = (last.x + last.dx, last.y + last.dy)
  if not is_inside(valley, x, y) { return none }

  letter = choice.letter
  ground = valley.ground[y][x]
  height = if letter is "b" | "t" { last.height + choice.rise } else { Int(ground) }
  if letter == "b" and height <= ground { return none }
  if letter == "t" and height >= ground { return none }
  if (height - last.height).abs() > valley.max_grade { return none }
  if left_in_stock(valley, line, kind_of(letter)) == 0 { return none }

  for laid in line {
    if (laid.x, laid.y) != (x, y) { continue }
    if letter is "l" | "r" or laid.letter is "l" | "r" { return none }
    if laid.dx * last.dx + laid.dy * last.dy != 0 { return none }
    if (laid.height - height).abs() < valley.clearance { return none }
  }

  (dx, dy) = match letter {
    "l" => (last.dy, -last.dx)
    "r" => (-last.dy, last.dx)
    else => (last.dx, last.dy)
  }

  Laid { letter, x, y, dx, dy, height }
}

fn all_choices() -> List<Choice> {
  var all = ["s", "l", "r"].map(letter => Choice { letter })
  for letter in ["b", "t"] {
    for rise in reverse -9..=9 { all.push(Choice { letter, rise }) }
  }

  all
}

// All that a player can type for a piece, whatever the valley's limit.
pub const choices: List<Choice> = all_choices()

pub fn fitting(valley: Valley, line: [Laid]) -> List<Choice> {
  choices.filter(choice => next_piece(valley, line, choice) is not none)
}

// The position of the bridge or tunnel on a square, or of the later if it has two.
pub fn piece_to_shift(line: [Laid], x: Int, y: Int) -> Int? {
  var found: Int? = none
  for at, laid in line {
    if (laid.x, laid.y) == (x, y) and laid.letter is "b" | "t" { found = at }
  }

  found
}

// Takes up the whole line, and lays it again with one piece higher by `step`. Returns none if a
// rule forbids that.
pub fn shifted(valley: Valley, line: [Laid], moved: Int, step: Int) -> List<Laid>? {
  var again = List<Laid>()
  for at, laid in line {
    height = if at == moved { laid.height + step } else { laid.height }
    choice = Choice { letter: laid.letter, rise: height - end_of(valley, again).height }
    again.push(try next_piece(valley, again, choice))
  }

  again
}

pub fn is_at_summit(valley: Valley, line: [Laid]) -> Bool {
  last = line.last() else return false
  (last.x, last.y) == (valley.summit.column, valley.summit.row)
    and last.height == valley.ground[last.y][last.x]
}

// Moves a whole train along a finished line, and looks under its engine. Returns the furthest car
// that's seen there, counting from 1, or 0 if the line doesn't win.
pub fn winning_car(valley: Valley, line: [Laid]) -> Int {
  if not is_at_summit(valley, line) { return 0 }
  var cars = List<Laid>(), furthest = 0
  for engine in line {
    for at, car in cars {
      if (car.x, car.y) == (engine.x, engine.y) and car.height < engine.height {
        furthest = max(furthest, at + 1)
      }
    }

    cars.insert(0, engine)
    cars.truncate(valley.cars)
  }

  furthest
}

// Tries every line, with no short cuts, for a win above car `least_car` or a later one.
pub fn can_win(valley: Valley, line: [Laid], least_car: Int = 1) -> Bool {
  winning_car(valley, line) >= least_car or choices.any(choice => {
    next_piece(valley, line, choice) is some(laid) and can_win(valley, line + [laid], least_car)
  })
}

pub fn line_of(valley: Valley, words: Str) -> List<Laid> {
  var line = List<Laid>()
  for word in words.words() {
    line.push(next_piece(valley, line, choice_of(word)) else panic("the model refuses {word}"))
  }

  line
}
