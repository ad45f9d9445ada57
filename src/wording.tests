import ./samples { valley_of }
import ./valley { Grade, Ground }

type Small = Int where 2 <= it <= 999

test "the briefing gives the numbers that the rules use" (
  station_height: Ground,
  top: Ground,
  max_grade: Grade,
  clearance: Small,
  cars: Small,
) {
  valley = Valley {
    ..valley_of([[1, 2, 3], [4, 5, 6], [7, top, 9], [10, 11, 12]]),
    story: "A story.",
    summit: Square { column: 1, row: 2 },
    station_height,
    max_grade,
    clearance,
    cars,
  }

  expect briefing(7, valley) == """
    == Valley 7: Test Valley ==
    A story.

    Climb from the station S, at height {station_height}, to the summit ▲ on B3, at height {top}.
    Each piece may rise or fall by {max_grade} at most. Crossings need a clearance of {clearance}.
    The train is an engine and {cars} cars, each one piece long. To pass above its
    own tail, it needs a loop of at most {cars} pieces.
    """
}

expect hint(:unsettled) == "The surveyor can't tell from here."
