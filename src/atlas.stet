// The valleys of the game, from the easiest to the hardest.
import ./grid { Square }
import ./valley { Ground, HeightMap, Stock, Valley }

fn height_map(text: Str) -> HeightMap {
  text.lines().map(line => line.words().map(word => {
    Ground(word.to_int() else panic("a height map holds only numbers"))
  }))
}

pub const valleys: List<Valley> = [
  Valley {
    name: "Pigtail Knoll",
    story: "Wind once around the knoll, and bridge your own track.",
    ground: height_map("""
      7 6 6 7 9
      4 4 3 5 7
      0 1 2 3 6
      3 6 7 8 7
      6 7 7 7 6
      """),
    station_row: 2,
    station_height: 0,
    summit: Square { column: 3, row: 3 },
    max_grade: 1,
    clearance: 3,
    cars: 4,
    stock: Stock { straights: 4, curves: 4, bridges: 1, tunnels: 0 },
  },
  Valley {
    name: "Mole's Meadow",
    story: "There's no timber for bridges here. Dig first, and pass over the tunnel later.",
    ground: height_map("""
      1 2 3 3 3 5
      0 1 2 4 6 5
      0 1 2 4 5 5
      1 1 1 3 4 5
      2 1 2 3 5 6
      """),
    station_row: 1,
    station_height: 0,
    summit: Square { column: 4, row: 1 },
    max_grade: 1,
    clearance: 3,
    cars: 6,
    stock: Stock { straights: 5, curves: 6, bridges: 0, tunnels: 2 },
  },
  Valley {
    name: "Long Viaduct",
    story: "The river has cut a deep gorge, and the summit is on the wrong side of it.",
    ground: height_map("""
       6  7  9 13 11 12 14
       4  6  7  6  6  8 13
       0  2  3  3  2  7 11
       1  2  3  1  2  6 10
       4  6  5  6  6  9 10
       6  8  8 10 10 11 12
      """),
    station_row: 2,
    station_height: 0,
    summit: Square { column: 3, row: 0 },
    max_grade: 2,
    clearance: 5,
    cars: 8,
    stock: Stock { straights: 6, curves: 7, bridges: 3, tunnels: 0 },
  },
  Valley {
    name: "Shepherd's Wall",
    story: "The valley ends in a wall. Gain your height before you meet it.",
    ground: height_map("""
       9  9  9 10 13 15
       5  6  8 10 12 15
       4  3  7 11 14 17
       0  1  7 12 16 17
       0  2  8 11 14 16
       6  8 10 13 12 15
      """),
    station_row: 4,
    station_height: 0,
    summit: Square { column: 4, row: 3 },
    max_grade: 2,
    clearance: 4,
    cars: 6,
    stock: Stock { straights: 5, curves: 6, bridges: 2, tunnels: 1 },
  },
  Valley {
    name: "The Corkscrew",
    story: "A short train and a tall chimney: find the one slope that suits them both.",
    ground: height_map("""
       9 11 14 16 19 22 21
       7 10 14 15 19 22 18
       0  8 12 16 18 20 18
       0  6 10 12 15 19 20
       0  5  8 11 14 17 19
       4  6  8 12 16 18 20
      """),
    station_row: 2,
    station_height: 0,
    summit: Square { column: 5, row: 1 },
    max_grade: 2,
    clearance: 6,
    cars: 4,
    stock: Stock { straights: 7, curves: 8, bridges: 2, tunnels: 2 },
  },
  Valley {
    name: "Ore Road",
    story: "A heavy train needs a gentle grade. At least its tail is long.",
    ground: height_map("""
       6  6  8  9 10 11 13 14
       5  5  7  9 11 11 13 14
       3  4  6  9 13 11 12 13
       0  3  5  8 10 11 10 12
       1  3  5  7  9  9  9 10
       2  3  6  8  6  7  8  9
       4  6  7  9 10  9  9 10
      """),
    station_row: 3,
    station_height: 0,
    summit: Square { column: 4, row: 2 },
    max_grade: 1,
    clearance: 4,
    cars: 10,
    stock: Stock { straights: 8, curves: 9, bridges: 3, tunnels: 2 },
  },
  Valley {
    name: "Widow's Knot",
    story: "One loop won't be enough, and there isn't a piece to spare.",
    ground: height_map("""
       1  3  5  7  8  9 10
       0  2  6  7  8  9 11
       1  3  6  7  9 10 11
       0  3  6  7  8 13 10
       0  3  3  7 10 12 10
       2  3  4  8 11 11 12
      """),
    station_row: 1,
    station_height: 0,
    summit: Square { column: 5, row: 3 },
    max_grade: 1,
    clearance: 3,
    cars: 8,
    stock: Stock { straights: 7, curves: 9, bridges: 2, tunnels: 2 },
  },
  Valley {
    name: "Eagle's Stair",
    story: "Three surveyors have called it impossible. The owner has printed the tickets.",
    ground: height_map("""
       1  0  2  7  9 11 17 19
       2  5  7  8 11 10 17 19
       0  7  9 11 13 15 17 22
       8  9 11 14 18 20 19 25
      12 12 14 16 20 26 26 28
      13 13 15 18 22 27 32 30
      14 15 19 21 24 25 23 28
      """),
    station_row: 2,
    station_height: 0,
    summit: Square { column: 6, row: 5 },
    max_grade: 2,
    clearance: 5,
    cars: 6,
    stock: Stock { straights: 7, curves: 10, bridges: 3, tunnels: 2 },
  },
]
