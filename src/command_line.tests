// These run the real main as a command, on a simulated machine with no terminal.
import server/scenarios { CommandResult, run_command }
import ./main

with scenarios

test "--help says what the game is" {
  scenarios.run(main.main, autostart: false, () => {
    help = run_command("--help")
    expect help.exit_code == 0 and help.stderr == ""
    expect help.stdout.lines()[..2] == [
      "usage: ants",
      "Lay scent trails through a thorn tree, so that its ants drive off a giraffe.",
    ]
  })
}

test "an unknown option is refused" {
  scenarios.run(main.main, autostart: false, () => {
    expect run_command("--fast")
      == CommandResult { exit_code: 2, stderr: "ants: unknown option --fast (see --help)\n" }
  })
}
