import ./grid { Square }
import ./railway { Move }
import ./samples { built, plain }

// A loop of four pieces from B3 back to B3, and then on to a summit at B4.
fn pigtail(first: Move, second: Move, cars: Int) -> Railway {
  valley = Valley { ..plain(), cars, summit: Square { column: 1, row: 3 } }
  built(valley, [:straight, first, :left, :left, :left, second, :straight])
}

test "a train that just spans the loop passes above its last car" {
  journey = run(each(pigtail(:straight, :bridge(2), 4), pigtail(:tunnel(-2), :straight, 4)))
  expect journey.verdict == :won(5, 4)
  expect journey.sights
    == [:nothing, :nothing, :nothing, :nothing, :nothing, :car_below(4, 2), :nothing]
}

test "a longer train wins too" {
  expect run(pigtail(:straight, :bridge(2), each(5, 6, 1000))).verdict == :won(5, 4)
}

test "a train that's one car too short has left the lower level" {
  journey = run(pigtail(:straight, :bridge(2), 3))
  expect journey.verdict == :no_tail_crossing and journey.sights[5] == :empty_track(4)
}

test "passing under the tail doesn't count" {
  journey = run(each(pigtail(:bridge(2), :straight, 4), pigtail(:straight, :tunnel(-2), 4)))
  expect journey.verdict == :no_tail_crossing and journey.sights[5] == :car_above(4, 2)
}

test "a tail crossing doesn't win without the summit" {
  var railway = pigtail(:straight, :bridge(2), 4)
  railway.take_up(each(1, 7))
  expect run(railway).verdict == :short_of_summit
}

test "a win is perfect only above the last car" {
  expect [3, 4, 5].map(cars => standing(pigtail(:straight, :bridge(2), cars)))
    == [:unsolved, :perfect, :solved]
}

test "of two tail crossings, the one nearest the last car is named" {
  valley = Valley { ..plain(), cars: 10, summit: Square { column: 1, row: 1 } }
  over_d3: [Move] = [:straight, :straight, :straight, :straight, :left, :left, :left, :bridge(2)]
  over_b3: [Move] = [:right, :straight, :right, :bridge(2), :straight]
  journey = run(built(valley, over_d3 + over_b3))
  expect journey.sights[7] == :car_below(4, 2)
  expect journey.verdict == :won(11, 10)
}
