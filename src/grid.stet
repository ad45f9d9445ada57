// Squares of the map, and the four ways that track can run between them.

// Column 0 is the west edge, and row 0 is the north edge. A square may lie outside the map.
pub data Square { column: Int, row: Int }

pub table Heading | columns: Int | rows: Int {
  north           | 0            | -1
  east            | 1            | 0
  south           | 0            | 1
  west            | -1           | 0
}

// The compass agrees with the map, which has north at the top and east on the right.
claim every heading: Heading {
  heading.columns.abs() + heading.rows.abs() == 1
    and (heading.rows < 0) == (heading == :north)
    and (heading.rows > 0) == (heading == :south)
    and (heading.columns > 0) == (heading == :east)
}

// A quarter turn against the clock, as seen on the map.
pub spec fn is_left_turn(from: Heading, to: Heading) -> Bool {
  to.columns == from.rows and to.rows == -from.columns
}

claim every heading: Heading { is_left_turn(heading, heading.left()) }

pub table Heading.left(self) -> Heading {
  :north => :west
  :west  => :south
  :south => :east
  :east  => :north
}

pub fn Heading.opposite(self) -> Heading {
  claim result.columns == -@columns and result.rows == -@rows

  @left().left()
}

pub fn Heading.right(self) -> Heading {
  claim is_left_turn(result, self)

  @opposite().left()
}

pub fn Square.toward(self, heading: Heading) -> Square {
  Square { column: @column + heading.columns, row: @row + heading.rows }
}

// The fewest steps from one square to the other.
pub fn Square.distance(self, other: Square) -> Int {
  (@column - other.column).abs() + (@row - other.row).abs()
}

pub fn column_letter(column: Int) -> Char { Char(u8(Int('A') + column)) }

// The name of a square inside the map, such as B4.
pub fn Square.name(self) -> Text { "{column_letter(@column)}{@row + 1}" }

// Reads a name from A1 to Z99, in either case.
pub fn Square.from_name(name: Str) -> Square? {
  letter = try name.get(0)?.lower_ascii()
  if letter is not 'a'..='z' { return none }
  row = try name[1..].parse_digits(10)
  if not (1 <= row <= 99) { return none }
  Square { column: Int(letter) - Int('a'), row: row - 1 }
}

expect Square.from_name("B4") == Square { column: 1, row: 3 }
expect Square.from_name("z99") == Square { column: 25, row: 98 }
expect Square { column: 1, row: 3 }.name() == "B4"
expect Square { column: 1, row: 3 }.toward(:north) == Square { column: 1, row: 2 }
expect Square { column: 1, row: 3 }.distance(Square { column: -1, row: 4 }) == 3
expect Heading.all.map(heading => heading.right()) == [:east, :south, :west, :north]
