// Whole reports on appeals that are outside a plan, or at its edges.
import server/scenarios
import ../controller { Preparation, Rule }
import ../grants { Grant }
import ../main { introduction, report_for, sample_report }
import ../samples { appeal_at, date, sample_plan, steady_server }

test "appeals in the wrong year are named after the verdict, and change nothing else"
    with scenarios {
  given = sample_plan.set("appeals", [appeal_at("2026-05-09 19:30"), appeal_at("2026-03-15 09:00")])
  warning = """
    2 appeals are outside the plan's dates, so no rule was tested on them:
      - 2026-03-15 09:00
      - 2026-05-09 19:30
    """
  expect report_for(given) == sample_report.replace("one.\n", "one.\n\n{warning}\n")
  expect report_for(given, "--trace one") == report_for(sample_plan, "--trace one")
}

test "one minute in the plan is enough, and a rule still prepares for an appeal just after it"
    with scenarios {
  // A server keeps up with the traffic, but needs the help of a second for an appeal.
  one = Rule { name: "one", server_type: "micro", servers: 1 }
  ready = Rule { ..one, name: "ready", appeals: Preparation { servers: 2, lead_minutes: 30 } }
  just_after = appeal_at("2027-01-03 00:00")
  given = sample_plan
    .set("server_types", [steady_server("micro", per_minute: 20, price: 1, startup_minutes: 5)])
    .set("grants", [Grant { name: "gift", amount: 1000, expires: date("2027-01-02") }])
    .set("rules", [one, ready])
    .set("appeals", [
      just_after,
      appeal_at("2027-01-02 23:59"),
      appeal_at("2026-12-31 23:01"),
      appeal_at("2026-12-31 23:00"),
    ])

  expect report_for(given) == """
    {introduction("2027-01-01", "2027-01-02")}

    Rule   Slow minutes  Responsive  Real money from  Real money  Credits used  Cycles
    ready             0  yes         2027-01-03                0            50       0
    one               2  no          2027-01-03                0            48       0

    This rule keeps the site responsive on credits alone through 2027-01-02: ready.

    2 appeals are outside the plan's dates, so no rule was tested on them:
      - 2026-12-31 23:00
      - 2027-01-03 00:00

    ready
      - Ran at most 2 micro servers, and added 1 in all.
      - gift paid 50, and 950 expired unused after 2027-01-02.

    one
      - Ran at most 1 micro server, and added 0 in all.
      - 2 slow minutes. The longest spell was 1 minute, from 2027-01-01 00:00.
      - It ended with 10 requests still waiting.
      - gift paid 48, and 952 expired unused after 2027-01-02.

    """

  only_after = report_for(given.set("appeals", [just_after]))
  expect only_after.contains("on it:\n  - 2027-01-03 00:00\n\none\n")
  expect only_after.contains("ready\n  - Ran at most 2 micro servers, and added 1 in all.")
}

// One appeal ends as the plan begins. The rules' lead times for the other begin a minute into the
// plan, 3 minutes before it and 4 minutes before it, and a server takes 4 minutes to start.
const early_appeal_plan = sample_plan
  .set("start", "2027-02-01")
  .set("traffic.requests_per_minute", [50])
  .set("appeals", [
    appeal_at("2027-02-01 00:01", minutes: 30, extra: 200),
    appeal_at("2027-01-31 23:00", minutes: 60, extra: 200),
  ])
  .set("server_types", [steady_server("m", per_minute: 100, price: 2, startup_minutes: 4)])
  .set("grants", [Grant { name: "g", amount: 1000, expires: date("2027-02-01") }])
  .set("rules", [0, 4, 5].map(lead_minutes => Rule {
    name: "lead-{lead_minutes}",
    server_type: "m",
    servers: 1,
    appeals: Preparation { servers: 3, lead_minutes },
  }))

test "a running site begins ready for an appeal, if its servers had time to start" with scenarios {
  expect report_for(early_appeal_plan) == """
    {introduction("2027-02-01", "2027-02-01")}

    Rule    Slow minutes  Responsive  Real money from  Real money  Credits used  Cycles
    lead-5             0  yes         2027-02-02                0            52       0
    lead-4            11  no          2027-02-02                0            52       0
    lead-0            15  no          2027-02-02                0            52       0

    This rule keeps the site responsive on credits alone through 2027-02-01: lead-5.

    1 appeal is outside the plan's dates, so no rule was tested on it:
      - 2027-01-31 23:00

    lead-5
      - Ran at most 3 m servers, and added 0 in all.
      - g paid 52, and 948 expired unused after 2027-02-01.

    lead-4
      - Ran at most 3 m servers, and added 2 in all.
      - 11 slow minutes. The longest spell was 11 minutes, from 2027-02-01 00:01.
          * In 3, a server was still starting.
      - g paid 52, and 948 expired unused after 2027-02-01.

    lead-0
      - Ran at most 3 m servers, and added 2 in all.
      - 15 slow minutes. The longest spell was 15 minutes, from 2027-02-01 00:01.
          * In 4, a server was still starting.
      - g paid 52, and 948 expired unused after 2027-02-01.

    """
}

test "a cold start is never ready for an appeal" with scenarios {
  expect report_for(early_appeal_plan.set("cold_start", true)) == """
    {introduction("2027-02-01", "2027-02-01")}

    Rule    Slow minutes  Responsive  Real money from  Real money  Credits used  Cycles
    lead-4            19  no          2027-02-02                0            52       0
    lead-5            19  no          2027-02-02                0            52       0
    lead-0            23  no          2027-02-02                0            52       0

    No rule keeps the site responsive on credits alone through 2027-02-01. None is
    responsive, and lead-4 comes closest, with 19 slow minutes.

    1 appeal is outside the plan's dates, so no rule was tested on it:
      - 2027-01-31 23:00

    lead-4
      - Ran at most 3 m servers, and added 2 in all.
      - 19 slow minutes. The longest spell was 19 minutes, from 2027-02-01 00:00.
          * In 4, a server was still starting.
      - g paid 52, and 948 expired unused after 2027-02-01.

    lead-5
      - Ran at most 3 m servers, and added 2 in all.
      - 19 slow minutes. The longest spell was 19 minutes, from 2027-02-01 00:00.
          * In 4, a server was still starting.
      - g paid 52, and 948 expired unused after 2027-02-01.

    lead-0
      - Ran at most 3 m servers, and added 2 in all.
      - 23 slow minutes. The longest spell was 23 minutes, from 2027-02-01 00:00.
          * In 5, a server was still starting.
      - g paid 52, and 948 expired unused after 2027-02-01.

    """
}
