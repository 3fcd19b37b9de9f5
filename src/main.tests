// These tests run the real main on a simulated machine.
import server/scenarios { CommandResult, run_command }

test "a catalog that can't be read ends the run with 2" with scenarios {
  scenarios.run(main, autostart: false, files: [("empty", `{"databases": []}`)], () => {
    expect run_command("empty") == CommandResult {}
    expect run_command("x")
      == CommandResult { exit_code: 2, stderr: "restorable: \"x\": no such file or folder\n" }
  })
}
