import ./samples { goat_line, goat_pass, moves_of, old_quarry }

fn goats() -> Valley {
  Valley {
    name: "Goat Pass",
    story: "Mind the goats.",
    ground: [[1, 2, 2, 5], [0, 0, 1, 5], [1, 3, 3, 4]],
    station_row: 1,
    station_height: 0,
    summit: Square { column: 3, row: 1 },
    max_grade: 1,
    clearance: 3,
    cars: 4,
    stock: Stock { straights: 4, curves: 5, bridges: 1, tunnels: 0 },
  }
}

// Goat Pass, with one of its eleven lines replaced.
fn with_line(number: Int, line: Str) -> Text {
  var lines = goat_pass.lines()
  lines[number - 1] = line
  lines.join("\n")
}

fn mistake_in(contents: [u8]) -> Text {
  _ = parse(contents) catch e { return "{e.line_number}: {e.expected}" }
  "none"
}

test "a solution and a track are optional, and may be empty" {
  expect parse(goat_pass) == [Entry { valley: goats() }]
  expect parse("{goat_pass}track") == [Entry { valley: goats(), track: moves_of("") }]
  expect parse("{goat_pass}solution {goat_line}\ntrack straight T+ left\n")
    == [Entry { valley: goats(), solution: moves_of(goat_line), track: moves_of("s t+1 l") }]
}

test "comments, blank lines, spaces, line endings and the case of keywords don't matter" {
  loose = goat_pass.replace("\n", " \r\n\r\n # a note\n\t").replace("summit D", "SUMMIT \t d")
  expect parse(concat(["\u{feff}#", [255], "\n", loose])) == parse(goat_pass)
}

test "a file holds several valleys, whose names differ" {
  expect parse(goat_pass + with_line(1, "valley goat  pass #2")).map(entry => entry.valley.name)
    == ["Goat Pass", "goat  pass #2"]
  expect mistake_in(goat_pass + goat_pass) == "12: a name that the file hasn't used yet"
}

test "a name is taken as written, even if it's a built-in valley's heading" {
  name =
    each("Valley 6: Ore Road", "Valley 7: Ore Road", "Valley 9: Goat Pass", "Valley 6: Ore Road 2")
  expect parse(with_line(1, "valley {name}"))[0].valley.name == name
}

test "each line may go up to its limits" {
  (number, line) = each(
    (1, "valley {"é".repeat(200)}"),
    (1, "valley x"),
    (2, "story {"山".repeat(200)}"),
    (3, "grade 9"),
    (4, "clearance 1"),
    (4, "clearance 99"),
    (5, "cars 1"),
    (5, "cars 99"),
    (6, "stock 0 0 0 0"),
    (6, "stock 99 99 99 99"),
    (7, "station 1 99"),
    (7, "station 3 0"),
    (8, "summit A1"),
    (8, "summit D3"),
    (11, "ground 0 99 0 99"),
  )

  expect parse(with_line(number, line)) succeeds
}

test "a line that's out of form is refused by its number, with what's allowed there" {
  (number, lines, allowed) = each(
    (
      1,
      "valley|valley {"é".repeat(201)}|valley a\tb|valley a\u{85}b|valleys",
      "valley, then a name of",
    ),
    (2, "story|story {"x".repeat(201)}|story \u{1b}[2J|grade 1", "story, then 1 to 200 characters"),
    (3, "grade|grade 0|grade 10|grade 1 1|grade +1|grade1", "grade, then a number from 1 to 9"),
    (4, "clearance 0|clearance 100|cars 4", "clearance, then a number from 1 to 99"),
    (5, "cars 0|cars 100|cars 99999999999999999999", "cars, then a number from 1 to 99"),
    (6, "stock 1 1 1|stock 1 1 1 1 1|stock 1 1 1 100|stock -1 1 1 1", "stock, then the straights"),
    (7, "station 2|station 0 0|station 2 100", "station, then a row from 1 to 99 and a height"),
    (7, "station 4 0", "a station beside the ground, in a row from 1 to 3"),
    (8, "summit|summit D|summit D0|summit 22|summit é2|summit D 2", "summit, then a square"),
    (8, "summit E1|summit A4", "a summit on the ground, from A1 to D3"),
    (9, "ground|ground 1 2 2 100|ground{" 1".repeat(27)}|track", "ground, then 1 to 26 heights"),
    (
      10,
      "ground|ground 1 2 3|ground 1 2 3 4 5|ground 1 2 3 x",
      "ground, then 4 heights from 0 to 99",
    ),
    (10, "grund 0 0 1 5|cars 4", "ground, solution, track, valley or the end of the file"),
    (11, "solution s x|solution undo", "solution, then pieces as typed in play"),
    (11, "track b+10|track l+1", "track, then pieces as typed in play"),
  )

  for line in lines.split('|') {
    expect mistake_in(with_line(number, line)).starts_with("{number}: {allowed}")
  }
}

test "the optional lines come once each, in order" {
  expect mistake_in("{goat_pass}solution\n{each("solution", "ground 1 1 1 1")}")
    == "13: track, valley or the end of the file"
  expect mistake_in("{goat_pass}track\n{each("track", "solution")}")
    == "13: valley or the end of the file"
}

test "skipped lines are counted, and a file can't end too soon" {
  expect mistake_in("").starts_with("1: valley, then")
  expect mistake_in("# Nothing yet\n\n").starts_with("3: valley, then")
  expect mistake_in("\n# One\nvalley A{each("", "\n")}").starts_with("4: story, then")
  expect mistake_in(concat(["valley A\nstory caf", [233]])) == "2: text in UTF-8"
}

test "the ground may have 26 columns and 99 rows" {
  head = goat_pass.lines()[..8].join("\n").replace("D2", "Z99")
  row = "\nground{" 99".repeat(26)}"
  expect parse(head + row.repeat(99)) is [entry] and entry.valley.summit.name() == "Z99"
  expect mistake_in(head + row.repeat(100)) == "108: no more than 99 rows of ground"
}

test "any line is read or refused" (line: Text, at: u8) {
  _ = parse(with_line(Int(at) % 11 + 1, line)) catch _ {}
}

test "valleys are written in the form that's read, with a blank line between them" {
  first = "{goat_pass}solution {goat_line}\ntrack\n"
  second = "{old_quarry}track s t+1 l b t-2\n"
  expect write(parse(first + second)) == "{first}\n{second}"
}

// A generated valley is brought within the limits of a file, as every listed valley is.
test "what's written reads back the same" (entry: Entry, words: Text) {
  name = "#{words.char_list().first_items(198).map(char => "{char}").filter(char => not char.has_controls()).join("")}."
  stock = entry.valley.stock
  valley = Valley {
    ..entry.valley,
    name,
    story: name,
    clearance: min(entry.valley.clearance, 99),
    cars: min(entry.valley.cars, 99),
    stock: Stock {
      straights: stock.straights % 100,
      curves: stock.curves % 100,
      bridges: stock.bridges % 100,
      tunnels: stock.tunnels % 100,
    },
  }

  entries = [Entry { ..entry, valley }, Entry { valley: goats() }]
  expect parse(write(entries)) == entries
}
