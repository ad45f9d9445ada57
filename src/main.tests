// These tests run the real main on a simulated machine.
import server/scenarios { run_command }

test "the game opens with the first valley" with scenarios {
  scenarios.run(main, autostart: false, () => {
    expect run_command("").stdout.starts_with("Pigtail Knoll\n          A     B")
  })
}
