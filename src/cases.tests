// Plays the owner's cases with the real main, and compares all that it prints.
//
// A case is a folder in test/cases, under its topic. It has a file named `transcript`, and any
// files that are on the disk when it begins. In a transcript, `>>> ` marks a line that the player
// types, and the game's answer follows. Every game first prints opening.txt, so transcripts leave
// that out.
import server/scenarios { run_command, write_file }
import ./main { with_game }

const case_files: [(Str, [u8])] = embed "../test/cases/"
const opening: Str = embed "../test/cases/opening.txt"
const prompt = ">>> "

// The game after this line starts afresh, with the files that the one before it left.
const new_game = "=== a new game ===\n"

const case_folders: List<Text> =
  case_files.filter_map(((path, _)) => path.strip_suffix("transcript").map(folder => Text(folder)))

fn expect_game(transcript: Str) {
  var typed = "", printed = Text(opening)
  for line in transcript.lines() {
    if line.strip_prefix(prompt) is some(words) {
      typed += "{words}\n"
    } else {
      printed += "{line}\n"
    }
  }

  outcome = run_command("", input: typed)
  expect outcome.stdout == printed
  expect outcome.exit_code == 0 and outcome.stderr == ""
}

test "the game prints just what each case's transcript has" with scenarios {
  folder = each(case_folders)
  with_game(() => {
    var transcript = ""
    for (path, contents) in case_files {
      name = path.strip_prefix(folder) else continue
      if name == "transcript" {
        transcript = contents.utf8_lossy()
      } else {
        write_file(name, contents)
      }
    }

    for game in transcript.split_text(new_game) { expect_game(game) }
  })
}
