// These tests run the real main on a simulated machine.
import file_details
import io
import sim
import system
import server/scenarios { check_concurrent, read_file, run_command, write_file }
import ./plan
import ./railway { Railway }
import ./samples { goat_pass }
import ./wording

pub fn with_game(scene: fn()) { scenarios.run(main, autostart: false, scene) }

test "the game opens with the first valley, and ends with its input" with scenarios {
  with_game(() => {
    outcome = run_command("", input: "s\r\ns")
    expect outcome.exit_code == 0 and outcome.stderr == ""
    expect outcome.stdout.contains("== Valley 1: Pigtail Knoll ==")
    expect outcome.stdout.ends_with("heading east into C3 (ground 2). Fits: s l r\n\n")
  })
}

test "each valley is played just as the atlas has it" with scenarios {
  with_game(() => {
    for at, valley in atlas.valleys {
      empty = Railway.new(valley)
      expect run_command("", input: "valley {at + 1}\n").stdout.ends_with(
        "{wording.briefing(at + 1, valley)}\n\n{plan.draw(empty)}\n\n{wording.status(empty)}\n\n"
      )
    }
  })
}

test "nothing is answered after quit" with scenarios {
  with_game(() => {
    expect run_command("", input: "quit\nhelp\n") == run_command("")
  })
}

test "the command line takes only --help" with scenarios {
  with_game(() => {
    expect run_command("--help").stdout.contains("usage")
    expect run_command("x").exit_code == 2
  })
}

test "when two games save to a new name at once, one of them is warned" with scenarios {
  with_game(() => check_concurrent("", "", first_input: "s\nsave w\n", second_input: "save w\n"))
}

test "a file that appears in the middle of a first save isn't replaced" with scenarios {
  with_game(() => {
    name = each("w", "link")
    file_details.make_symlink("w", "link")
    operation = each(1..=30)
    (outcome, was_first) = sim.pause_at_file_operation(
      operation,
      1m,
      () => run_command("", input: "save {name}\n"),
      _ => {
        is_free = read_file("w") is none
        if is_free { write_file("w", "Buy more track.\n") }
        is_free
      },
    )

    if operation == 30 { expect was_first is none }  // So no operation was left out.
    if was_first == true {
      expect read_file("w") == "Buy more track.\n"
      expect outcome.stdout.ends_with("it already exists. Save again to replace it.\n\n")
    } else {
      expect outcome.stdout.ends_with("Saved 8 valleys to {name}.\n\n")
    }
  })
}

test "names that aren't UTF-8 are refused, and can't be taken for each other" with scenarios {
  with_game(() => {
    typed = concat(["save caf", [u8(0xe9)], "\nsave caf", [u8(0xe8)], "\nload caf", [u8(0xe9)]])
    why = "caf\u{fffd}: its name has a character that can't be read.\n\n"
    expect run_command("", input: typed).stdout
      .ends_with("Can't save {why}Can't save {why}Can't load {why}")
    expect read_file("caf\u{fffd}") is none
  })
}

type HighByte = u8 where it >= 0x80
type NameChar = Char where it is not '\0' | '\n' | '/'

// In a Path, a few private-use characters stand in for the bytes that aren't UTF-8.
type NamePart = character(NameChar) | byte(HighByte) | stand_in(HighByte)
type NameParts = List<NamePart> where it.size <= 8

fn NamePart.bytes(self) -> List<u8> {
  match self {
    :character(character) => concat(["{character}"])
    :byte(byte) => [byte]
    :stand_in(byte) => concat([system.decode_file_name([byte])])
  }
}

test "whatever bytes are typed, load and save use the file of just that name, or refuse it" (
  parts: NameParts,
) with scenarios {
  set_time_limit(120s)
  with_game(() => {
    name = concat(["<", parts.flat_map(part => part.bytes()), ">"])
    is_readable = name.utf8() is some(text) and not text.contains("\u{fffd}")
    refusal = "its name has a character that can't be read.\n\n"
    io.make_folders("saves")
    saved = run_command("", input: concat(["save saves/", name])).stdout
    written = io.list_names("saves").map(listed => system.raw_name_bytes(listed))
    expect if is_readable { written == [name] } else { written == [] and saved.ends_with(refusal) }

    io.make_folders("loads")
    io.save("loads/{system.decode_file_name(name)}", goat_pass)
    loaded = run_command("", input: concat(["load loads/", name])).stdout
    expect if is_readable { loaded.contains("Loaded 1 valley") } else { loaded.ends_with(refusal) }
  })
}
