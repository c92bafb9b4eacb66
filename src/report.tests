import ./controller { Rule }
import ./draws { Draw }
import ./fleet { ServerType }
import ./model
import ./samples { PlanText, appeal_at, sample_plan }
import ./traffic { Appeal }

// Returns the report with its line breaks and padding taken out.
fn report_on(text: PlanText) -> Text {
  given = text.plan()
  write(given, outcome.compare(given)).words().list().join(" ")
}

// Its one server falls behind by a request in every minute.
fn busy_plan() -> PlanText { sample_plan.set("traffic.requests_per_minute", [11]) }

test "a responsive rule that runs out of credits doesn't pass" {
  report = report_on(sample_plan.set("grants[0].amount", 70))
  expect report.contains("one 0 yes 2027-01-01 2 70")
  expect report.contains("No rule keeps")
    and report.contains("one lasts longest, and needs real money from 2027-01-01.")
}

// Returns the verdict on a day with 100 in credits. Each rule has one server, which is given as
// its baseline and its price for an hour. It takes a baseline of 10 to be responsive.
fn verdict_on(servers: [(Int, Int)]) -> Text {
  sample = sample_plan.set("grants[0].amount", 100).plan()
  server_types = List.filled_by(servers.size, i => ServerType {
    ..sample.server_types[0],
    name: "r{i}",
    baseline_per_minute: servers[i].0,
    price: servers[i].1,
  })

  rules = server_types.map(it => Rule { name: it.name, server_type: it.name, servers: 1 })
  given = Plan { ..sample, server_types, rules }
  verdict(given, outcome.compare(given))
}

test "a rule lasts longest only if it outlasts every other responsive one, by a minute or more" {
  // The credits pay for 3 hours at 30 or 33, but for only 2 at 34.
  choices = [(10, 30), (10, 33), (10, 34), (9, 30), (9, 5)]
  servers = [choices[each(0..3)], choices[each(0..5)], choices[each(0..5)]]
  prices = servers.filter(it => it.0 == 10).map(it => it.1).sorted()
  tied = prices.count(price => 100 / price == 100 / prices[0])
  best = servers.find((10, prices[0])) else panic("that's one of the servers")
  ending = if tied == 1 {
    "r{best} lasts longest, and needs real money from 2027-01-01."
  } else {
    "{tied} tie for lasting longest. The best of those is r{best}, "
      + "which needs {24 * prices[0] - 100} in real money from 2027-01-01."
  }

  expect verdict_on(servers).ends_with("Of the responsive ones, {ending}")
}

test "a tie's numbers have commas" {
  expect verdict_on(List.filled(1000, (10, 50)))
    .contains("1,000 tie for lasting longest. The best of those is r0, which needs 1,100 in real")
}

test "a slow rule doesn't pass, unless that many slow minutes are allowed" {
  report = report_on(busy_plan())
  expect report.contains("None is responsive, and one comes closest, with 1,440 slow minutes.")
  expect report.contains("The longest spell was 1,440 minutes, from 2027-01-01 00:00.")
  expect report.contains("It ended with 1,440 requests still waiting.")
  expect report_on(busy_plan().set("slow_minutes_allowed", 1439)).contains("No rule keeps")
  expect report_on(busy_plan().set("slow_minutes_allowed", 1440)).contains("This rule keeps")
}

test "a rule that's only too slow still has its abandoned requests in the verdict" {
  report = report_on(
    busy_plan().set("abandon_after_seconds", 86_400).set("abandoned_allowed", 1_000_000_000_000)
  )

  expect report.contains(
    "at most 1,000,000,000,000 abandoned requests. Visitors wait 86,400 seconds."
  )
  expect report.contains("comes closest, with 0 abandoned requests and 1,440 slow minutes.")
  expect report.contains("burst allowance. - It ended with 1,440 requests still waiting.")
}

test "a backlog can't be cleared with an allowance that's already spent" {
  // Each hour's first minute takes all 40 of the allowance, and leaves 2 requests waiting. They
  // would take 2.4 seconds at the peak, but take 12 at the baseline.
  report = report_on(
    sample_plan
      .set("traffic.requests_per_minute", [52] + List.filled(59, 0))
      .set("traffic.step_minutes", 1)
      .set("server_types[0].burst_requests", 40)
      .set("server_types[0].launch_burst_requests", 40)
  )

  expect report.contains("None is responsive, and one comes closest, with 24 slow minutes.")
}

test "slow minutes are traced to allowances, startup and a rule that can't see them" {
  scaling = `{"watch": "cpu", "add_at": 70, "retire_below": 30, "max_servers": 9}`
  report = report_on(busy_plan().set("cold_start", true).set_json("rules[0].scaling", scaling))
  expect report.contains("In 2, a server was still starting.")
  expect report.contains("In 1,438, a server had run out of burst allowance.")
  expect report.contains("In 1,438, the rule's reading was below add_at")
}

test "a rule's details have its servers, slow minutes, backlog, grants and cycles, in that order" {
  // A second server works in only one minute of four, so 50 of every 60 requests are served.
  scaling = `{"watch": "traffic", "add_at": 100, "retire_below": 80, "max_servers": 2}`
  expired = Grant { name: "old", amount: 5, expires: samples.date("2026-01-01") }
  given = sample_plan
    .set("traffic.requests_per_minute", [15])
    .set("grants", [expired, sample_plan.plan().grants[0]])
    .set_json("rules[0].scaling", scaling)
    .plan()
  expect details(given, outcome.run(given, given.rules[0])).lines()[..10] == [
    "one",
    "  - Ran at most 2 micro servers, and added 360 in all.",
    "  - 1,440 slow minutes. The longest spell was 1,440 minutes, from 2027-01-01 00:00.",
    "      * In 1,440, a server had run out of burst allowance.",
    "      * In 720, a server was still starting.",
    "      * In 360, the rule's reading was below add_at, so it saw no need to add.",
    "  - It ended with 3,600 requests still waiting.",
    "  - old paid 0, and 5 expired unused after 2026-01-01.",
    "  - gift paid 72, and nothing was left.",
    "  - 359 start-stop cycles, of 4 minutes on average: the two thresholds are too close.",
  ]
}

test "a rule's lines on abandoned requests agree with the model" (draw: Draw) {
  set_time_limit(120s)
  given = draw.plan()
  drawn = Plan {
    ..given,
    abandon_after_seconds: given.abandon_after_seconds else given.slow_after_seconds,
  }

  expected = model.summarize(drawn, drawn.rules[0])
  (total, outside) = (expected.abandoned(), expected.abandoned_during(none))
  var lines = List<Text>()
  if total > 0 {
    lines.push(
      "  - {total.with_commas()} abandoned request{if total > 1 { "s" } else { "" }}, "
        + "of {expected.minutes.sum(it => it.arrived).with_commas()} that arrived."
    )
  }

  // A drawn plan has too few appeals for any to be left off the list.
  var losses = List<(Int, Text)>()
  for i, it in drawn.appeals {
    began = "{it.date} {(it.at?.hour else 0).zero_pad(2)}:{(it.at?.minute else 0).zero_pad(2)}"
    if expected.abandoned_during(i) > 0 { losses.push((-expected.abandoned_during(i), began)) }
  }

  for (negated, began) in losses.sorted() {
    lines.push("      * {(-negated).with_commas()} during the appeal that began at {began}.")
  }

  if outside > 0 {
    lines.push("      * {outside.with_commas()} outside any appeal.")
  }

  printed = details(drawn, outcome.run(drawn, drawn.rules[0]))
  expect printed.contains(lines.join("\n"))
  expect printed.lines().count(line => {
    line.contains("abandoned") or line.contains(" during ") or line.contains(" outside ")
  }) == lines.size
}

test "a circumstance that never arose isn't mentioned" {
  expect report_on(busy_plan())
    .contains("00:00. * In 1,440, a server had run out of burst allowance. - It ended")
}

test "unspent credit has expired, or is left if the plan ends first" {
  rich = sample_plan.set("grants[0].amount", 100)
  expect report_on(rich).contains("gift paid 72, and 28 expired unused after 2027-01-01.")
  early = rich.set("grants[0].expires", "2028-01-01").set("end", "2027-01-01")
  expect report_on(early).contains("gift paid 72, and 28 is left.")
  expect report_on(early).contains("not by 2027-01-01")
}

// Returns the lines about the appeals that a plan of one day leaves out. Its grant lasts far
// longer.
fn warning_about(appeals: List<Appeal>) -> List<Text> {
  given = sample_plan.set("grants[0].expires", "9999-12-31").set("end", "2027-01-01").plan()
  warning = untested_appeals(Plan { ..given, appeals }) else return []
  warning.lines().map(line => "{line}")
}

test "an appeal is left out if it's on any other day, unless it runs into the plan" {
  date = each("0000-01-01", "2026-01-02", "2026-12-31", "2027-01-02", "9999-12-31")
  expect warning_about([appeal_at("{date} 09:00"), appeal_at("2027-01-01 09:00")])
    == ["1 appeal is outside the plan's dates, so no rule was tested on it:", "  - {date} 09:00"]

  expect warning_about([appeal_at("2026-12-31 09:00", minutes: 4320)]).is_empty()
}

test "the earliest ten appeals that are left out are listed, and the rest are counted" {
  months = [11, 10, 9, 8, 7, 6, 5, 4, 3, 2, 1, 1]
  appeals = months.map(month => appeal_at("2027-{month.zero_pad(2)}-10 09:00"))
  earliest = ["01", "01", "02", "03", "04", "05", "06", "07", "08", "09"].map(
    month => "  - 2027-{month}-10 09:00"
  )
  heading = "appeals are outside the plan's dates, so no rule was tested on them:"
  for (more, first_line, last_lines) in [
    (0, "10 {heading}", ""),
    (1, "11 {heading}", "  - and 1 more"),
    (2, "12 {heading}", "  - and 2 more"),
    (1000, "1,010 {heading}", "  - and 1,000 more"),
  ] {
    later = List.filled_by(more, i => appeals[i % 2])
    lines = warning_about(later + appeals[2..])
    expect lines[0] == first_line and lines[1..11] == earliest
    expect lines[11..].join("\n") == last_lines
  }
}

test "a name can't send control characters to the terminal" {
  expect not report_on(sample_plan.set("rules[0].name", "o\u{1b}[2Jne")).has('\u{1b}')
}
