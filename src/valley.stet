// One puzzle: the ground, the rules of its railway, the train and the stock of pieces.
import ./grid { Heading, Square }

// The plan has room for two digits.
pub type Ground = Int where 0 <= it <= 99

// The drawings have room for a square's name of one letter and two digits.
pub type HeightMap = List<List<Ground>>
  where 1 <= it.size <= 99 and it.all(row => row.size == it[0].size and 1 <= row.size <= 26)

pub type Kind = straight | curve | bridge | tunnel
pub data Stock { straights: Size, curves: Size, bridges: Size, tunnels: Size }

pub fn Stock.of_kind(self, kind: Kind) -> Size {
  claim if kind == :straight { result == @straights }
  claim if kind == :curve { result == @curves }
  claim if kind == :bridge { result == @bridges }
  claim if kind == :tunnel { result == @tunnels }

  match kind {
    :straight => @straights
    :curve => @curves
    :bridge => @bridges
    :tunnel => @tunnels
  }
}

// The most that the height may change from one piece to the next.
pub type Grade = Int where 1 <= it <= 9
pub type Positive = Int where it >= 1

pub data Valley {
  name: Text,
  story: Text,
  ground: HeightMap,
  station_row: Size,  // The station is just off the west edge, and faces east.
  station_height: Ground,
  summit: Square,
  max_grade: Grade,
  clearance: Positive,
  cars: Positive,  // These follow the engine. Each is one piece long, and so is the engine.
  stock: Stock,
}
  where station_row < ground.size
    and 0 <= summit.row < ground.size
    and 0 <= summit.column < ground[0].size

pub fn Valley.rows(self) -> Size { @ground.size }

pub fn Valley.columns(self) -> Size { @ground[0].size }

pub fn Valley.station(self) -> Square {
  // One step east of the station is the first square of its row.
  claim result.column + Heading.east.columns == 0 and result.row == @station_row

  Square { column: -1, row: @station_row }
}

// Returns none outside the valley.
pub fn Valley.ground_at(self, square: Square) -> Ground? {
  claim (result is not none)
    == (0 <= square.row < @ground.size and 0 <= square.column < @ground[0].size)
  claim if result is some(height) { height == @ground[square.row][square.column] }

  row = try @ground.get(square.row)
  try row.get(square.column)
}

pub fn Valley.summit_height(self) -> Ground {
  claim result == @ground[@summit.row][@summit.column]

  @ground_at(@summit) else panic("the summit is on the map")
}
