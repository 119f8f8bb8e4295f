// These tests run the real main on a simulated machine.
import server/scenarios { CommandResult, read_file, run_command }

fn with_tool(scene: fn()) { scenarios.run(main, autostart: false, scene) }

test "a seed gives the same book, printed or saved, and another seed a different one"
    with scenarios {
  set_time_limit(120s)
  with_tool(() => {
    printed = run_command("--seed 7")
    expect printed.exit_code == 0 and printed.stdout.contains("The Tenth Year")
    expect run_command("--seed 7 -o annals.txt") == CommandResult {}
    expect read_file("annals.txt") == printed.stdout
    expect run_command("--seed 8").stdout != printed.stdout
  })
}

test "a bad option is refused" with scenarios {
  with_tool(() => {
    expect run_command(each("--seed x", "--seed -1", "--window")).exit_code == 2
    expect run_command("--help").stdout.contains("--seed")
  })
}
