// These tests run the real main on a simulated machine.
import server/scenarios { run_command }

fn with_game(scene: fn()) { scenarios.run(main, autostart: false, scene) }

test "the game ends at quit, or at the end of its input" with scenarios {
  with_game(() => {
    stopped = run_command("--seed 1", input: "add p1\r\nquit\nsample\n")
    expect stopped.exit_code == 0 and stopped.stdout.ends_with("Nothing happens, so far.\n\n")

    ended = run_command("", input: "sample")
    expect ended.exit_code == 0 and ended.stdout.contains("Your letter, in")
  })
}

test "a seed has to be a number" with scenarios {
  with_game(() => {
    refused = run_command("--seed soon")
    expect refused.exit_code == 2 and refused.stdout.is_empty() and refused.stderr.contains("seed")
  })
}
