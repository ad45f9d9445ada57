// The valleys, lines and helpers that the tests share.
import ./command
import ./game { Game }
import ./grid { Square }
import ./railway { Move, Railway }
import ./valley { Ground, HeightMap, Stock, Valley }

// A valley with plenty of every piece. The station is in the middle row, at the height of the
// square ahead, and the summit is in the south-east corner.
pub fn valley_of(take ground: HeightMap) -> Valley {
  station_row = ground.size / 2
  Valley {
    name: "Test Valley",
    story: "",
    station_row,
    station_height: ground[station_row][0],
    summit: Square { column: ground[0].size - 1, row: ground.size - 1 },
    ground,
    max_grade: 2,
    clearance: 2,
    cars: 4,
    stock: Stock { straights: 20, curves: 20, bridges: 20, tunnels: 20 },
  }
}

// Five squares by five, all at height 5.
pub fn plain() -> Valley { valley_of(List.filled(5, List<Ground>.filled(5, 5))) }

pub const plain_line = "s s l l l b+2 s l s s s"  // A perfect line on the plain.
pub const pigtail_line = "s s l l l b+1 l s s"    // A perfect line in valley 1, Pigtail Knoll.

pub fn built(take valley: Valley, moves: [Move]) -> Railway {
  var railway = Railway.new(valley)
  for move in moves { railway.lay(move) }
  railway
}

pub fn moves_of(typed: Str) -> List<Move> {
  command.parse_moves(typed) catch _ { panic("a line is a list of pieces") }
}

pub fn ask(edit game: Game, typed: Str) -> Text {
  game.answer(typed) else panic("only quit ends the game")
}

// Two valleys that aren't built in, as a file has them, down to the ground. Goat Pass is the one in
// the help.
pub const goat_pass = """
  valley Goat Pass
  story Mind the goats.
  grade 1
  clearance 3
  cars 4
  stock 4 5 1 0
  station 2 0
  summit D2
  ground 1 2 2 5
  ground 0 0 1 5
  ground 1 3 3 4

  """

pub const goat_line = "s s l l l b+1 l s l s"

pub const old_quarry = """
  valley Old Quarry
  story The stone is gone, but the view remains.
  grade 2
  clearance 4
  cars 6
  stock 4 6 1 1
  station 3 10
  summit D3
  ground 16 14 15 19 25
  ground 13 15 13 16 21
  ground 10 14 12 19 19
  ground 11 13 15 17 20

  """

pub const readme: Str = embed "../README.md"
