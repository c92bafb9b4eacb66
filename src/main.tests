// These tests run the real main on a simulated machine.
import server/scenarios { CommandResult, run_command, start_command }
import ./samples { small_plan }

fn with_tool(scene: fn()) {
  scenarios.run(main, autostart: false, files: [("plan.json", small_plan)], scene)
}

const small_report = """
  From 2027-01-01 to 2027-01-01, when the last grant expires.
  A minute is slow if its backlog would take over 3 seconds to clear. A rule is responsive
  if it has at most 0 slow minutes.

  Rule  Slow minutes  Responsive  Real money from  Real money  Credits used  Cycles
  one              0  yes         2027-01-02                0            72       0

  This rule keeps the site responsive on credits alone through 2027-01-01: one.

  one
    - Ran at most 1 micro server, and added 0 in all.
    - gift paid 72, and nothing was left.

  """

test "a plan is read from a file or from standard input" with scenarios {
  with_tool(() => {
    expect run_command("plan.json") == CommandResult { stdout: small_report }
    expect run_command("-", input: small_plan) == CommandResult { stdout: small_report }
  })
}

test "bad input exits with 2, and prints no report" with scenarios {
  with_tool(() => {
    expect run_command("x")
      == CommandResult { exit_code: 2, stderr: "stretch: \"x\": no such file or folder\n" }
    expect run_command("-", input: small_plan.replace(`"one"`, `""`))
      == CommandResult { exit_code: 2, stderr: "stretch: a rule has a blank name\n" }
    expect run_command("").exit_code == 2
    expect run_command("--help").stdout.contains("usage")
  })
}

test "a trace has a row for each minute, of the plan or of one day" with scenarios {
  two_days =
    small_plan.replace(`"expires": "2027-01-01"`, `"expires": "2027-01-02"`).replace("[10]", "[7]")
  with_tool(() => {
    whole = run_command("- --trace one", input: two_days).stdout
    expect whole.lines().size == 1 + 2 * 1440
    expect whole.lines()[..3] == [
      "minute,servers,running,arrived,served,backlog,allowance,reading,slow,charged,real_money",
      "2027-01-01 00:00,1,1,7,7,0,3,,0,3,0",
      "2027-01-01 00:01,1,1,7,7,0,6,,0,0,0",
    ]

    second = run_command("- --trace one --day 2027-01-02", input: two_days).stdout
    expect second.lines()[1] == "2027-01-02 00:00,1,1,7,7,0,100,,0,3,3"
    expect second.lines()[1..] == whole.lines()[1441..]
  })
}

test "a trace needs one of the plan's rules and days" with scenarios {
  with_tool(() => {
    expect run_command("plan.json --trace two") == CommandResult {
      exit_code: 2,
      stderr: "stretch: no rule is named \"two\". The plan has: one\n",
    }

    expect run_command("plan.json --trace one --day {each("2026-12-31", "2027-01-02")}")
      == CommandResult {
        exit_code: 2,
        stderr: "stretch: --day must be from 2027-01-01 to 2027-01-01\n",
      }

    expect run_command("plan.json --day 2027-01-01").exit_code == 2
  })
}

test "a reader that goes away ends the tool with 141" with scenarios {
  with_tool(() => {
    process = start_command("plan.json")
    process.close_output()
    expect process.wait_for_exit(1m) == 141
  })
}
