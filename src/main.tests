// These tests run the real main on a simulated machine.
import server/scenarios { CommandResult, run_command }

const log = """
  gcc -c a.c
  a.c:1:5: error: ‘n’ undeclared
  """

fn with_tool(scene: fn()) {
  scenarios.run(main, autostart: false, files: [("log", log)], scene)
}

test "lists the groups" with scenarios {
  with_tool(() => {
    expect run_command("log") == CommandResult { stdout: "1 a.c:1:5: error: ‘n’ undeclared\n" }
  })
}

test "a missing log is reported" with scenarios {
  with_tool(() => {
    expect run_command("x")
      == CommandResult { exit_code: 2, stderr: "triage: \"x\": no such file or folder\n" }
  })
}
