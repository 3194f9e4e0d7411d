// These tests run the real main on a simulated machine.
import server/scenarios { CommandResult, run_command }

const small_rules = "water 0 to 2 by 1\nwall 0\ncool 1200\nelement MgO wt% 10 0 0.1"

fn with_tool(scene: fn()) {
  scenarios.run(main, autostart: false, files: [("rules", small_rules), ("bad", "\nmelt")], scene)
}

test "each exit code" with scenarios {
  with_tool(() => {
    expect run_command("rules") == CommandResult { stdout: "3 candidates\n" }
    expect run_command("bad")
      == CommandResult { exit_code: 1, stderr: "magmas: bad:2: no rule begins with 'melt'\n" }
    expect run_command("x")
      == CommandResult { exit_code: 2, stderr: "magmas: \"x\": no such file or folder\n" }
    expect run_command("--help").stdout.contains("usage")
  })
}
