// These tests run the real main on a simulated machine.
import server/scenarios { run_command }

fn with_game(scene: fn()) { scenarios.run(main, autostart: false, scene) }

test "a seed repeats a game" with scenarios {
  with_game(() => { expect run_command("--seed 7") == run_command("--seed 7") })
}

test "a wrong option exits with 2" with scenarios {
  with_game(() => { expect run_command("--seed many").exit_code == 2 })
}
