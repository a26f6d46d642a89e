// These tests run the real main on a simulated machine.
import server/scenarios { CommandResult, run_command }

test "a mistake in the file is reported with its line" with scenarios {
  scenarios.run(main, autostart: false, files: [("queries", "5 count\n7\n")], () => {
    expect run_command("queries")
      == CommandResult { exit_code: 2, stderr: "paced: line 2: the cost has no query after it\n" }
  })
}
