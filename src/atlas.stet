// The valleys of the game, from the easiest to the hardest.
import ./grid { Square }
import ./valley { Ground, HeightMap, Stock, Valley }

fn height_map(text: Str) -> HeightMap {
  text.lines().map(line => line.words().map(word => {
    Ground(word.to_int() else panic("a height map holds only numbers"))
  }))
}

pub const valleys: List<Valley> = [
  Valley {
    name: "Pigtail Knoll",
    story: "Wind once around the knoll, and bridge your own track.",
    ground: height_map("""
      7 6 6 7 9
      4 4 3 5 7
      0 1 2 3 6
      3 6 7 8 7
      6 7 7 7 6
      """),
    station_row: 2,
    station_height: 0,
    summit: Square { column: 3, row: 3 },
    max_grade: 1,
    clearance: 3,
    cars: 4,
    stock: Stock { straights: 4, curves: 4, bridges: 1, tunnels: 0 },
  },
]
