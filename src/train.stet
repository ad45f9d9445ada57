// Runs the train along the track, one piece at a time, and judges what the owner sees.
//
// The engine is vehicle 0, and each car is one piece behind the one before. So with the engine on
// piece `at`, car `n` is on piece `at - n`, or still in the station if that's negative.
import ./railway { Piece, Railway }
import ./valley { Valley }

// What's in the engine's own square, on the other level.
pub type Sight =
  | nothing
  | car_below(car: Int, gap: Int)
  | car_above(car: Int, gap: Int)
  | empty_track(loop_length: Int)  // The train has already left the other level.

pub type Verdict =
  | short_of_summit
  | no_tail_crossing
  | won(at: Size, car: Int)  // With the engine on piece `at`, this car is below it.

pub data Journey { sights: List<Sight>, verdict: Verdict }

// The spec's tail crossing: the track passes above itself, after a loop that the train can span.
pub spec fn is_tail_crossing(railway: Railway, lower: Int, upper: Int) -> Bool {
  0 <= lower < upper < railway.pieces.size
    and railway.pieces[upper].square == railway.pieces[lower].square
    and railway.pieces[upper].height > railway.pieces[lower].height
    and upper - lower <= railway.valley.cars
}

// The line reaches the summit, and the engine passes above car `least_car` or a later one.
pub spec fn wins(line: Railway, least_car: Int) -> Bool {
  line.reaches_summit() and any upper in 0..line.pieces.size {
    any lower in 0..upper {
      is_tail_crossing(line, lower, upper) and upper - lower >= least_car
    }
  }
}

// Piece `at` is `rise` above the piece that's `behind` places before it, on the same square.
spec fn is_crossing(railway: Railway, at: Int, behind: Int, rise: Int) -> Bool {
  1 <= behind <= at < railway.pieces.size
    and railway.pieces[at].square == railway.pieces[at - behind].square
    and railway.pieces[at].height - railway.pieces[at - behind].height == rise
}

pub fn sight_from(railway: Railway, at: Size) -> Sight {
  require at < railway.pieces.size
  claim if result is :car_below(car, _) { is_tail_crossing(railway, at - car, at) }
  claim every lower in 0..at {
    if is_tail_crossing(railway, lower, at) { result is :car_below(car, _) and car == at - lower }
  }

  // The numbers that the log reports are the real ones.
  claim (result is :nothing)
    == every earlier in 0..at { railway.pieces[earlier].square != railway.pieces[at].square }
  claim if result is :car_below(car, gap) {
    car <= railway.valley.cars and is_crossing(railway, at, car, gap)
  }

  claim if result is :car_above(car, gap) {
    car <= railway.valley.cars and gap > 0 and is_crossing(railway, at, car, -gap)
  }

  claim if result is :empty_track(length) {
    railway.valley.cars < length <= at
      and railway.pieces[at - length].square == railway.pieces[at].square
  }

  engine = railway.pieces[at]
  other =
    railway.pieces[..at].find_where(piece => piece.square == engine.square) else return :nothing
  behind = at - other
  gap = engine.height - railway.pieces[other].height
  if behind > railway.valley.cars {
    :empty_track(behind)
  } else if gap > 0 {
    :car_below(behind, gap)
  } else {
    :car_above(behind, -gap)
  }
}

// Of several tail crossings, the verdict names the one that's nearest the end of the train.
pub fn run(railway: Railway) -> Journey {
  claim (result.verdict is :short_of_summit) == not railway.reaches_summit()
  claim if result.verdict is :won(at, car) { is_tail_crossing(railway, at - car, at) }
  claim if railway.reaches_summit() {
    every upper in 0..railway.pieces.size {
      every lower in 0..upper {
        if is_tail_crossing(railway, lower, upper) {
          result.verdict is :won(_, car) and car >= upper - lower
        }
      }
    }
  }

  // Nobody wins unless one of their cars is right below the engine, with room to spare.
  claim if result.verdict is :won(at, car) {
    1 <= car <= railway.valley.cars
      and railway.pieces[at].height - railway.pieces[at - car].height >= railway.valley.clearance
  }

  // The log gets what the engine meets on every piece, in order.
  claim result.sights.size == railway.pieces.size
  claim every at, sight in result.sights { sight == sight_from(railway, at) }

  var sights = List<Sight>(), verdict = Verdict.no_tail_crossing
  for at in 0..railway.pieces.size {
    sight = sight_from(railway, at)
    if sight is :car_below(car, _) and not (verdict is :won(_, best) and best >= car) {
      verdict = :won(at, car)
    }

    sights.push(sight)
  }

  Journey { sights, verdict: if railway.reaches_summit() { verdict } else { :short_of_summit } }
}

pub type Standing = unsolved | solved | perfect

pub fn Verdict.standing(self, valley: Valley) -> Standing {
  match self {
    :won(_, car) => if car == valley.cars { :perfect } else { :solved }
    :short_of_summit | :no_tail_crossing => :unsolved
  }
}

// Runs the train, and rates the line.
pub fn standing(railway: Railway) -> Standing {
  // Reaching the summit isn't enough, and only passing above the last car is perfect.
  claim (result != :unsolved) == wins(railway, 1)
  claim (result == :perfect) == wins(railway, railway.valley.cars)

  run(railway).verdict.standing(railway.valley)
}
