// These tests run the real main, and the real Go module, on a simulated machine.
import server/scenarios { CommandResult, run_command, start_command }

const styles: Str = embed "../examples/styles.json"
const styles_agenda: Str = embed "../examples/styles.txt"

fn with_tool(scene: fn()) {
  scenarios.run(main, autostart: false, files: [("styles.json", styles)], scene)
}

test "the example's agenda, from a file or from standard input" with scenarios {
  with_tool(() => {
    expect run_command("styles.json") == CommandResult { stdout: styles_agenda }
    expect run_command("", input: styles) == CommandResult { stdout: styles_agenda }
  })
}

test "a meeting that's too short for any issue has no agenda" with scenarios {
  with_tool(() => {
    expect run_command("", input: styles.replace("11:30", "09:10"))
      == CommandResult { stdout: "No issue was selected for this meeting.\n" }
  })
}

test "input that's missing or wrong ends with 2" with scenarios {
  with_tool(() => {
    expect run_command("x")
      == CommandResult { exit_code: 2, stderr: "agenda: \"x\": no such file or folder\n" }
    expect run_command("", input: styles.replace(`"id": 20`, `"id": 19`))
      == CommandResult { exit_code: 2, stderr: "agenda: two issues are numbered 19\n" }
  })
}

test "a title can't send control codes to the terminal" with scenarios {
  with_tool(() => {
    printed = run_command("", input: styles.replace("Ruby ", `Ruby\u001b\n`)).stdout
    expect printed.contains("Ruby\u{fffd}\u{fffd}overhang")
  })
}

test "a reader that goes away ends the tool with 141" with scenarios {
  with_tool(() => {
    process = start_command("styles.json")
    process.close_output()
    expect process.wait_for_exit(1m) == 141
  })
}
