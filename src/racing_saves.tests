// Runs the real main while something else is making the file that it saves.
import file_details
import sim
import server/scenarios { check_concurrent, read_file, run_command, write_file }
import ./main { with_game }

test "when two games save to a new name at once, one of them is warned" with scenarios {
  with_game(() => check_concurrent("", "", first_input: "s\nsave w\n", second_input: "save w\n"))
}

test "a file that appears in the middle of a first save isn't replaced" with scenarios {
  with_game(() => {
    name = each("w", "link")
    file_details.make_symlink("w", "link")
    operation = each(1..=30)
    (outcome, was_first) = sim.pause_at_file_operation(
      operation,
      1m,
      () => run_command("", input: "save {name}\n"),
      _ => {
        is_free = read_file("w") is none
        if is_free { write_file("w", "Buy more track.\n") }
        is_free
      },
    )

    if operation == 30 { expect was_first is none }  // So no operation was left out.
    if was_first == true {
      expect read_file("w") == "Buy more track.\n"
      expect outcome.stdout.ends_with("it already exists. Save again to replace it.\n\n")
    } else {
      expect outcome.stdout.ends_with("Saved 8 valleys to {name}.\n\n")
    }
  })
}
