// Tells the story of a run: a line for each piece that the engine reaches, and the owner's verdict.
import ./plan
import ./railway { Railway }
import ./train { Journey, Sight }
import ./valley { Valley }
import ./wording

// The line unrolled, with the engine on piece `at`.
fn strip(railway: Railway, at: Size) -> Text {
  marks = List.filled_by(railway.pieces.size, index => {
    if index == at { "@" } else if 0 < at - index <= railway.valley.cars { "o" } else { "." }
  })

  marks.join("")
}

fn car_name(car: Int, valley: Valley) -> Text {
  if car == valley.cars { "its last car" } else { "car {car} of {valley.cars}" }
}

fn remark(sight: Sight, valley: Valley) -> Text {
  match sight {
    :nothing => ""
    :car_below(car, gap) => "passes {gap} above {car_name(car, valley)}!"
    :car_above(car, gap) => "passes {gap} below {car_name(car, valley)}"
    :empty_track(length) => "crosses empty track: a loop of {length}"
  }
}

fn entries(railway: Railway, journey: Journey) -> Text {
  var lines: List<Text> = ["The train sets off (@ is the engine, o a car)."]
  for at, piece in railway.pieces {
    place = "{piece.square.name().pad_start(4)} {piece.kind.name.pad_end(8)}"
    height = "{piece.height}".pad_start(2)
    line = "{place} {height}  {strip(railway, at)}  {remark(journey.sights[at], railway.valley)}"
    lines.push(line.trim_end())
  }

  lines.join("\n")
}

fn photograph(railway: Railway, at: Size) -> Text {
  square = railway.pieces[at].square
  "The owner's photograph, taken over {square.name()}:\n\n{plan.draw_with_train(railway, at)}"
}

fn verdict(railway: Railway, journey: Journey) -> Text {
  valley = railway.valley
  match journey.verdict {
    :short_of_summit => "NOT YET: the track ends before the summit."
    :no_tail_crossing => """
      NOT YET: the train reaches the summit, but never passes above its own tail.
      The line has to cross over itself after a loop of at most {wording.pieces(valley.cars)}.
      """
    :won(at, car) => {
      praise = if journey.verdict.standing(valley) == :perfect {
        "SOLVED, with a perfect line: the engine passes above its own last car."
      } else {
        "SOLVED: the engine passes above {car_name(car, valley)}.\n"
          + "For a perfect line, make a loop of exactly {wording.pieces(valley.cars)}."
      }

      "{photograph(railway, at)}\n\n{praise}"
    }
  }
}

pub fn tell(railway: Railway, journey: Journey) -> Text {
  require journey.sights.size == railway.pieces.size

  "{entries(railway, journey)}\n\n{verdict(railway, journey)}"
}
