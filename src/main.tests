// These tests run the real main on a simulated machine.
import server/scenarios { run_command }
import ./plan
import ./railway { Railway }
import ./samples { readme }
import ./wording

pub fn with_game(scene: fn()) { scenarios.run(main, autostart: false, scene) }

test "the game opens with the first valley, and ends with its input" with scenarios {
  with_game(() => {
    outcome = run_command("", input: "s\r\ns")
    expect outcome.exit_code == 0 and outcome.stderr == ""
    expect outcome.stdout.contains("== Valley 1: Pigtail Knoll ==")
    expect outcome.stdout.ends_with("heading east into C3 (ground 2). Fits: s l r\n\n")
  })
}

test "each valley is played just as the atlas has it" with scenarios {
  with_game(() => {
    for at, valley in atlas.valleys {
      empty = Railway.new(valley)
      expect run_command("", input: "valley {at + 1}\n").stdout.ends_with(
        "{wording.briefing(at + 1, valley)}\n\n{plan.draw(empty)}\n\n{wording.status(empty)}\n\n"
      )
    }
  })
}

test "nothing is answered after quit" with scenarios {
  with_game(() => {
    expect run_command("", input: "quit\nhelp\n") == run_command("")
  })
}

test "the command line takes only --help" with scenarios {
  with_game(() => {
    expect run_command("--help").stdout.contains("usage")
    expect run_command("x").exit_code == 2
  })
}

test "the README's example runs as it's shown" with scenarios {
  (_, some(example)) = readme.cut_text("    echo '") else panic("the README has an example")
  (typed, some(rest)) = example.cut_text("' | tmp/main\n") else panic("it's piped to the game")

  // The output is the indented text that follows.
  blocks = rest.cut_text("\n## ").0.split_text("\n\n").filter(block => block.starts_with("    "))
  shown = blocks.join("\n\n").lines().map(line => line.trim_prefix("    ")).join("\n")
  with_game(() => {
    expect run_command("", input: typed).stdout.ends_with("\n\n{shown}\n\n")
  })
}
