// These tests run the real main on a simulated machine.
import server/scenarios { CommandResult, run_command }

const field = "0 0\n40 0\n40 30\n0 30\n"

fn with_tool(scene: fn()) {
  scenarios.run(main, autostart: false, files: [("field", field)], scene)
}

fn refusal(message: Str) -> CommandResult {
  CommandResult { exit_code: 1, stderr: "plat: {message}\n" }
}

test "reads the outline from a file or from standard input" with scenarios {
  with_tool(() => {
    expect run_command("field") == CommandResult { stdout: "1200\n" }
    expect run_command("-", input: field) == run_command("field")
  })
}

test "says what's wrong with an outline" with scenarios {
  with_tool(() => {
    expect run_command("lost") == refusal("\"lost\": no such file or folder")
    expect run_command("-", input: "0 0\n4 0\n4 3\n1 3")
      == refusal("the side from (1, 3) to (0, 0) slants, but each side has to follow a grid line")
  })
}
