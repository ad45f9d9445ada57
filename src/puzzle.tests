import ./samples { built, goat_line, goat_pass, moves_of, old_quarry }

fn entry_of(text: Str) -> Entry { valley_file.parse(text)[0] }

test "a sound valley gets its track and its solution" {
  entry = entry_of("{goat_pass}solution {goat_line}\ntrack s s")
  puzzle = vet(entry)
  expect puzzle.railway == built(entry.valley, moves_of("s s"))
  expect puzzle.solution is some(known) and known.line.moves() == moves_of(goat_line)
  expect vet(entry_of(goat_pass)) == Puzzle { railway: Railway.new(entry.valley) }
}

test "a built-in valley passes as it is, and with no change" {
  valley = atlas.valleys[each(0..atlas.valleys.size)]
  expect vet(Entry { valley }) succeeds

  var reshaped = copy valley
  reshaped.ground[0][0] += 1
  for changed in [reshaped, Valley { ..valley, story: "Another." }, Valley { ..valley, cars: 99 }] {
    expect vet(Entry { valley: changed }) fails :differs_from_built_in
  }

  expect vet(Entry { valley: Valley { ..reshaped, name: "Mine" } }, steps: 0) fails :needs_solution
}

test "a valley can be climbed head on up to the grade times the distance" {
  // D1 and D3 are five steps from the station, at a grade of 2, and D2 is four.
  (row, most) = each((0, 10), (1, 8), (2, 10))
  var valley = Valley { ..entry_of(goat_pass).valley, max_grade: 2, station_height: 20 }
  valley.summit.row = row
  valley.ground[row][3] = each(0, 20 + most)
  expect vet(Entry { valley }, steps: 0) fails :head_on
  valley.ground[row][3] = 21 + most
  expect vet(Entry { valley }, steps: 0) fails :needs_solution
}

test "a solution has to be perfect, even if the valley has another that is" {
  expect vet(entry_of(old_quarry)) succeeds
  expect vet(
    entry_of("{old_quarry}solution {each("", "s t+1 l l l b l s l s")}")
  ) fails :bad_solution
}

test "without a solution, the surveyor has to find a perfect line" {
  expect vet(entry_of(goat_pass.replace("cars 4", each("cars 2", "cars 6")))) fails :no_perfect_line
  expect vet(entry_of(goat_pass), steps: 100) fails :needs_solution
  expect vet(entry_of("{goat_pass}solution {goat_line}"), steps: 0) succeeds

  // Winning track doesn't stand in for one, as it could be taken up and the valley saved without
  // it.
  expect vet(entry_of("{goat_pass}track {goat_line}"), steps: 100) fails :needs_solution
}

test "track is refused at its first bad piece" {
  expect vet(entry_of("{goat_pass}track s s s s b+9")) fails :bad_track(RefusedPiece {
    number: 4,
    reason: :too_steep(4),
  })

  expect vet(entry_of("{goat_pass}track {goat_line} s")) fails :bad_track(RefusedPiece {
    number: 11,
    reason: :finished,
  })
}

test "of several faults, the one that README.md lists first is given" {
  faulty = "{goat_pass}solution s\ntrack t"
  low = faulty.replace("grade 1", "grade 2")
  expect vet(entry_of(low.replace("Goat Pass", "Ore Road"))) fails :differs_from_built_in
  expect vet(entry_of(low)) fails :head_on
  expect vet(entry_of(faulty)) fails :bad_solution
  expect vet(entry_of("{goat_pass.replace("cars 4", "cars 2")}track t")) fails :no_perfect_line
}
