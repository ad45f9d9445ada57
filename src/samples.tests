// Valleys and track that the tests share.
import ./command
import ./grid { Square }
import ./railway { Move, Railway }
import ./valley { Ground, HeightMap, Stock, Valley }

// A valley with plenty of every piece. The station is in the middle row, at the height of the
// square ahead, and the summit is in the south-east corner.
pub fn valley_of(take ground: HeightMap) -> Valley {
  station_row = ground.size / 2
  Valley {
    name: "Test Valley",
    story: "",
    station_row,
    station_height: ground[station_row][0],
    summit: Square { column: ground[0].size - 1, row: ground.size - 1 },
    ground,
    max_grade: 2,
    clearance: 2,
    cars: 4,
    stock: Stock { straights: 20, curves: 20, bridges: 20, tunnels: 20 },
  }
}

// Five squares by five, all at height 5.
pub fn plain() -> Valley { valley_of(List.filled(5, List<Ground>.filled(5, 5))) }

pub fn built(take valley: Valley, moves: [Move]) -> Railway {
  var railway = Railway.new(valley)
  for move in moves { railway.lay(move) }
  railway
}

pub fn moves_of(typed: Str) -> List<Move> {
  :lay(moves) = command.parse(typed) else panic("a line is a list of pieces")
  moves
}
