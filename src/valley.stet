// One puzzle: the ground, the rules of its railway, the train and the stock of pieces.
import ./grid { Square }

// The plan has room for two digits, and a letter for each column.
pub type Ground = Int where 0 <= it <= 99

pub type HeightMap = List<List<Ground>>
  where it.size > 0 and it.all(row => row.size == it[0].size and 1 <= row.size <= 26)

pub type Kind = straight | curve | bridge | tunnel
pub data Stock { straights: Size, curves: Size, bridges: Size, tunnels: Size }

pub fn Stock.of_kind(self, kind: Kind) -> Size {
  match kind {
    :straight => @straights
    :curve => @curves
    :bridge => @bridges
    :tunnel => @tunnels
  }
}

// The most that the height may change from one piece to the next.
pub type Grade = Int where 1 <= it <= 9
pub type Positive = Int where it >= 1

pub data Valley {
  name: Text,
  story: Text,
  ground: HeightMap,
  station_row: Size,  // The station is just off the west edge, and faces east.
  station_height: Ground,
  summit: Square,
  max_grade: Grade,
  clearance: Positive,
  cars: Positive,  // These follow the engine. Each is one piece long, and so is the engine.
  stock: Stock,
}

pub fn Valley.rows(self) -> Size { @ground.size }

pub fn Valley.columns(self) -> Size { @ground[0].size }

pub fn Valley.station(self) -> Square { Square { column: -1, row: @station_row } }

// Returns none outside the valley.
pub fn Valley.ground_at(self, square: Square) -> Ground? {
  row = try @ground.get(square.row)
  try row.get(square.column)
}

pub fn Valley.summit_height(self) -> Ground {
  @ground_at(@summit) else panic("the summit is on the map")
}
