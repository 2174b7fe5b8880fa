// These tests run the real main on a simulated machine. The scripts in test/ ask the real kernel.
import exec { Script }
import server/scenarios { CommandResult, run_command }

fn with_tool(scene: fn()) { scenarios.run(main, autostart: false, scene) }

test "a command that started keeps its exit code, and is never called missing" with scenarios {
  code = each(1, 2, 125, 126, 127, 255)
  with_tool(() => {
    Exec.register("./job", Script { code })
    expect run_command("./job -x --help") == CommandResult {
      exit_code: code,
      stderr: "whystart: ./job started, and then exited with code {code}\n",
    }

    expect Exec.calls.last() == ["./job", "-x", "--help"]
  })
}

test "nothing is added to a command that succeeds" with scenarios {
  with_tool(() => {
    Exec.register("./job", Script {})
    expect run_command("./job") == CommandResult {}
  })
}

test "a mistake in the launcher's own arguments exits with 125" with scenarios {
  with_tool(() => {
    expect run_command(each("", "--nonsense ./job")).exit_code == 125
  })
}

test "an error that the trace can't explain is called unknown" with scenarios {
  with_tool(() => {
    Exec.register("./job", Script { runnable: false })
    result = run_command("./job")
    expect result.exit_code == 126
    expect result.stderr.contains("\ncause: unknown.")
  })
}
