import ./samples { small_plan }

// Returns the report with its line breaks and padding taken out.
fn report_on(text: Str) -> Text {
  given = plan.parse(text)
  write(given, outcome.compare(given)).words().list().join(" ")
}

test "a responsive rule that runs out of credits doesn't pass" {
  report = report_on(small_plan.replace(": 72", ": 70"))
  expect report.contains("one 0 yes 2027-01-01 2 70")
  expect report.contains("No rule keeps")
    and report.contains("one lasts longest, and needs real money from 2027-01-01.")
}

test "a slow rule doesn't pass, unless that many slow minutes are allowed" {
  busy = small_plan.replace("[10]", "[11]")
  report = report_on(busy)
  expect report.contains("None is responsive, and one comes closest, with 1,440 slow minutes.")
  expect report.contains("The longest spell was 1,440 minutes, from 2027-01-01 00:00.")
  expect report.contains("It ended with 1,440 requests still waiting.")
  expect report_on(busy.replace(`"start"`, `"slow_minutes_allowed": 1439, "start"`))
    .contains("No rule keeps")
  expect report_on(busy.replace(`"start"`, `"slow_minutes_allowed": 1440, "start"`))
    .contains("This rule keeps")
}

test "a backlog can't be cleared with an allowance that's already spent" {
  // Each hour's first minute takes all 40 of the allowance, and leaves 2 requests waiting. They
  // would take 2.4 seconds at the peak, but take 12 at the baseline.
  rates = [52] + List.filled(59, 0)
  report = report_on(
    small_plan
      .replace("[10]", "{rates}, \"step_minutes\": 1")
      .replace(": 100", `: 40, "launch_burst_requests": 40`)
  )

  expect report.contains("None is responsive, and one comes closest, with 24 slow minutes.")
}

test "slow minutes are traced to allowances, startup and a rule that can't see them" {
  scaling = `"scaling": {"watch": "cpu", "add_at": 70, "retire_below": 30, "max_servers": 9}`
  cold = small_plan.replace(`"start"`, `"cold_start": true, "start"`).replace("[10]", "[11]")
  report = report_on(cold.replace(`"servers": 1`, `"servers": 1, ` + scaling))
  expect report.contains("In 2, a server was still starting.")
  expect report.contains("In 1,438, a server had run out of burst allowance.")
  expect report.contains("In 1,438, the rule's reading was below add_at")
}

test "a rule's details have its servers, slow minutes, backlog, grants and cycles, in that order" {
  // A second server works in only one minute of four, so 50 of every 60 requests are served.
  scaling = `"scaling": {"watch": "traffic", "add_at": 100, "retire_below": 80, "max_servers": 2}`
  text = small_plan.replace("[10]", "[15]").replace(`"servers": 1`, `"servers": 1, ` + scaling)
  given = plan.parse(
    text.replace(`"grants": [`, `"grants": [{"name": "old", "amount": 5, "expires": "2026-01-01"},`)
  )
  expect details(given, outcome.run(given, given.rules[0])).lines()[..10] == [
    "one",
    "  - Ran at most 2 micro servers, and added 360 in all.",
    "  - 1,440 slow minutes. The longest spell was 1,440 minutes, from 2027-01-01 00:00.",
    "      * In 1,440, a server had run out of burst allowance.",
    "      * In 720, a server was still starting.",
    "      * In 360, the rule's reading was below add_at, so it saw no need to add.",
    "  - It ended with 3,600 requests still waiting.",
    "  - old paid 0, and 5 expired unused after 2026-01-01.",
    "  - gift paid 72, and nothing was left.",
    "  - 359 start-stop cycles, of 4 minutes on average: the two thresholds are too close.",
  ]
}

test "a circumstance that never arose isn't mentioned" {
  expect report_on(small_plan.replace("[10]", "[11]"))
    .contains("00:00. * In 1,440, a server had run out of burst allowance. - It ended")
}

test "unspent credit has expired, or is left if the plan ends first" {
  rich = small_plan.replace(": 72", ": 100")
  expect report_on(rich).contains("gift paid 72, and 28 expired unused after 2027-01-01.")
  early = rich
    .replace(`"expires": "2027`, `"expires": "2028`)
    .replace(`"start"`, `"end": "2027-01-01", "start"`)
  expect report_on(early).contains("gift paid 72, and 28 is left.")
  expect report_on(early).contains("not by 2027-01-01")
}

test "a name can't send control characters to the terminal" {
  expect not report_on(small_plan.replace(`"one"`, `"o\u001b[2Jne"`)).has('\u{1b}')
}
