// These tests run the real main on a simulated machine.
import server/scenarios { CommandResult, run_command, start_command }
import ./samples { small_plan }

fn with_tool(scene: fn()) {
  scenarios.run(main, autostart: false, files: [("plan.json", small_plan)], scene)
}

const small_report = """
  From 2027-01-01 to 2027-01-01, when the last grant expires.
  A minute is slow if its backlog would take over 3 seconds to clear. A rule is responsive
  if it has at most 0 slow minutes.

  Rule  Slow minutes  Responsive  Real money from  Real money  Credits used  Cycles
  one              0  yes         2027-01-02                0            72       0

  This rule keeps the site responsive on credits alone through 2027-01-01: one.

  one
    - Ran at most 1 micro server, and added 0 in all.
    - gift paid 72, and nothing was left.

  """

test "a plan is read from a file or from standard input" with scenarios {
  with_tool(() => {
    expect run_command("plan.json") == CommandResult { stdout: small_report }
    expect run_command("-", input: small_plan) == CommandResult { stdout: small_report }
  })
}

test "bad input exits with 2, and prints no report" with scenarios {
  with_tool(() => {
    expect run_command("x")
      == CommandResult { exit_code: 2, stderr: "stretch: \"x\": no such file or folder\n" }
    expect run_command("-", input: small_plan.replace(`"one"`, `""`))
      == CommandResult { exit_code: 2, stderr: "stretch: a rule has a blank name\n" }
    expect run_command("").exit_code == 2
    expect run_command("--help").stdout.contains("usage")
  })
}

test "a reader that goes away ends the tool with 141" with scenarios {
  with_tool(() => {
    process = start_command("plan.json")
    process.close_output()
    expect process.wait_for_exit(1m) == 141
  })
}
