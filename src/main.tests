// These tests run the real main on a simulated machine.
import json
import server/scenarios { CommandResult, run_command, start_command }
import ./draws { Draw }
import ./model
import ./samples { small_plan }

fn with_tool(scene: fn()) {
  scenarios.run(main, autostart: false, files: [("plan.json", small_plan)], scene)
}

const small_report = """
  From 2027-01-01 to 2027-01-01, when the last grant expires.
  A minute is slow if its backlog would take over 3 seconds to clear. A rule is responsive
  if it has at most 0 slow minutes.

  Rule  Slow minutes  Responsive  Real money from  Real money  Credits used  Cycles
  one              0  yes         2027-01-02                0            72       0

  This rule keeps the site responsive on credits alone through 2027-01-01: one.

  one
    - Ran at most 1 micro server, and added 0 in all.
    - gift paid 72, and nothing was left.

  """

test "a plan is read from a file or from standard input" with scenarios {
  with_tool(() => {
    expect run_command("plan.json") == CommandResult { stdout: small_report }
    expect run_command("-", input: small_plan) == CommandResult { stdout: small_report }
  })
}

test "bad input exits with 2, and prints no report" with scenarios {
  with_tool(() => {
    expect run_command("x")
      == CommandResult { exit_code: 2, stderr: "stretch: \"x\": no such file or folder\n" }
    expect run_command("-", input: small_plan.replace(`"one"`, `""`))
      == CommandResult { exit_code: 2, stderr: "stretch: a rule has a blank name\n" }
    expect run_command("").exit_code == 2
    expect run_command("--help").stdout.contains("usage")
  })
}

// Returns an appeal of an hour, as JSON.
fn appeal_at(date: Str, at: Str) -> Text {
  "\{\"date\": \"{date}\", \"at\": \"{at}\", \"minutes\": 60, \"extra_requests_per_minute\": 20}"
}

fn with_appeals(text: Str, appeals: [Text]) -> Text {
  text.replace(`"start"`, "\"appeals\": [{appeals.join(", ")}], \"start\"")
}

test "appeals in the wrong year are named after the verdict, and change nothing else"
    with scenarios {
  appeals = [appeal_at("2026-05-09", "19:30"), appeal_at("2026-03-15", "09:00")]
  warning = """
    2 appeals are outside the plan's dates, so no rule was tested on them:
      - 2026-03-15 09:00
      - 2026-05-09 19:30
    """
  with_tool(() => {
    expect run_command("-", input: with_appeals(small_plan, appeals))
      == CommandResult { stdout: small_report.replace("one.\n", "one.\n\n{warning}\n") }
    expect run_command("- --trace one", input: with_appeals(small_plan, appeals))
      == run_command("plan.json --trace one")
  })
}

// A server keeps up with the traffic, but needs the help of a second for an appeal.
const two_days_plan = """
  \{
    "start": "2027-01-01",
    "traffic": \{"requests_per_minute": [10]},
    "server_types": [\{
      "name": "micro", "baseline_per_minute": 20, "peak_per_minute": 20, "burst_requests": 0,
      "startup_minutes": 5, "billing_minutes": 60, "price": 1
    }],
    "grants": [\{"name": "gift", "amount": 1000, "expires": "2027-01-02"}],
    "rules": [
      \{"name": "one", "server_type": "micro", "servers": 1},
      \{"name": "ready", "server_type": "micro", "servers": 1,
        "appeals": \{"servers": 2, "lead_minutes": 30}}
    ]
  }
  """

test "one minute in the plan is enough, and a rule still prepares for an appeal just after it"
    with scenarios {
  appeals = [
    appeal_at("2027-01-03", "00:00"),
    appeal_at("2027-01-02", "23:59"),
    appeal_at("2026-12-31", "23:01"),
    appeal_at("2026-12-31", "23:00"),
  ]
  expected = """
    From 2027-01-01 to 2027-01-02, when the last grant expires.
    A minute is slow if its backlog would take over 3 seconds to clear. A rule is responsive
    if it has at most 0 slow minutes.

    Rule   Slow minutes  Responsive  Real money from  Real money  Credits used  Cycles
    ready             1  no          2027-01-03                0            50       1
    one               2  no          2027-01-03                0            48       0

    No rule keeps the site responsive on credits alone through 2027-01-02. None is
    responsive, and ready comes closest, with 1 slow minute.

    2 appeals are outside the plan's dates, so no rule was tested on them:
      - 2026-12-31 23:00
      - 2027-01-03 00:00

    ready
      - Ran at most 2 micro servers, and added 2 in all.
      - 1 slow minute. The longest spell was 1 minute, from 2027-01-01 00:00.
          * In 1, a server was still starting.
      - gift paid 50, and 950 expired unused after 2027-01-02.
      - 1 start-stop cycle, of 2,849 minutes: planned, to be ready for an appeal.
          * In all: 1 server added, 1 slow minute, and 59 paid minutes thrown away.

    one
      - Ran at most 1 micro server, and added 0 in all.
      - 2 slow minutes. The longest spell was 1 minute, from 2027-01-01 00:00.
      - It ended with 10 requests still waiting.
      - gift paid 48, and 952 expired unused after 2027-01-02.

    """
  with_tool(() => {
    expect run_command("-", input: with_appeals(two_days_plan, appeals))
      == CommandResult { stdout: expected }

    only_after = run_command("-", input: with_appeals(two_days_plan, appeals[..1])).stdout
    expect only_after.contains("on it:\n  - 2027-01-03 00:00\n\none\n")
    expect only_after.contains("ready\n  - Ran at most 2 micro servers, and added 1 in all.")
  })
}

test "a trace has a row for each minute, of the plan or of one day" with scenarios {
  two_days =
    small_plan.replace(`"expires": "2027-01-01"`, `"expires": "2027-01-02"`).replace("[10]", "[7]")
  with_tool(() => {
    whole = run_command("- --trace one", input: two_days).stdout
    expect whole.lines().size == 1 + 2 * 1440
    expect whole.lines()[..3] == [
      "minute,servers,running,arrived,served,backlog,allowance,reading,slow,charged,real_money",
      "2027-01-01 00:00,1,1,7,7,0,3,,0,3,0",
      "2027-01-01 00:01,1,1,7,7,0,6,,0,0,0",
    ]

    second = run_command("- --trace one --day 2027-01-02", input: two_days).stdout
    expect second.lines()[1] == "2027-01-02 00:00,1,1,7,7,0,100,,0,3,3"
    expect second.lines()[1..] == whole.lines()[1441..]
  })
}

test "a trace ends with those who left, and its backlog and reading are of those who stayed"
    with scenarios {
  text = """
    \{
      "start": "2027-01-01", "cold_start": true, "abandon_after_seconds": 20,
      "traffic": \{"requests_per_minute": [10]},
      "appeals": [
        \{"date": "2027-01-01", "at": "00:02", "minutes": 3, "extra_requests_per_minute": 90}
      ],
      "server_types": [\{
        "name": "micro", "baseline_per_minute": 7, "peak_per_minute": 40, "burst_requests": 50,
        "launch_burst_requests": 50, "startup_minutes": 2, "billing_minutes": 60, "price": 1
      }],
      "grants": [\{"name": "gift", "amount": 1000, "expires": "2027-01-01"}],
      "rules": [\{
        "name": "two", "server_type": "micro", "servers": 2,
        "scaling": \{"watch": "backlog", "add_at": 100, "retire_below": 0, "max_servers": 3}
      }]
    }
    """
  with_tool(() => {
    printed = run_command("- --trace two", input: text).stdout
    rows = printed.lines()
    expect rows[..8] == [
      "minute,servers,running,arrived,served,backlog,allowance,reading,slow,charged,real_money,abandoned",
      "2027-01-01 00:00,2,0,10,0,0,0,,1,2,0,10",
      "2027-01-01 00:01,2,0,10,0,0,0,,1,0,0,10",
      "2027-01-01 00:02,2,2,100,80,20,34,10,1,0,0,0",
      "2027-01-01 00:03,2,2,100,48,4,0,2,1,0,0,68",
      "2027-01-01 00:04,2,2,100,14,4,0,2,1,0,0,86",
      "2027-01-01 00:05,2,2,10,14,0,0,0,0,0,0,0",
      "2027-01-01 00:06,2,2,10,10,0,4,0,0,0,0,0",
    ]

    expect rows[1440..] == ["2027-01-01 23:59,2,2,10,10,0,100,0,0,0,0,0"]
  })
}

// Returns the date of a minute that's counted from the start of a drawn plan.
fn date_in(drawn: Plan, minute: Int) -> time.Date {
  drawn.start.plus_days(minute / 1440) else panic("a drawn plan is far from the calendar's end")
}

test "the printed table and verdict agree with the model" (draw: Draw) with scenarios {
  set_time_limit(120s)
  drawn = draw.plan()
  last_day = date_in(drawn, draws.length_of(drawn) - 1)
  ranked = model.ranking(drawn)
  can_abandon = drawn.abandon_after_seconds is not none
  rows = ranked.map(
    it => [
      it.name,
      it.slow_minutes().with_commas()
        + if can_abandon { " {it.abandoned().with_commas()}" } else { "" },
      if it.is_responsive(drawn) { "yes" } else { "no" },
      if it.first_real_money is some(minute) {
        "{date_in(drawn, minute)}"
      } else {
        "not by {last_day}"
      },
      it.real_money().with_commas(),
      (it.charged() - it.real_money()).with_commas(),
      it.cycle_count().with_commas(),
    ].join(" ")
  )

  goal = "the site responsive on credits alone through {last_day}"
  winners = ranked.filter(it => it.is_responsive(drawn) and it.real_money() == 0)
  verdict = match winners.size {
    0 if ranked[0].is_responsive(drawn) =>
      "No rule keeps {goal}. Of the responsive ones, {ranked[0].name} lasts longest,"
    0 => "No rule keeps {goal}. None is responsive, and {ranked[0].name} comes closest,"
    1 => "This rule keeps {goal}: {winners[0].name}."
    else => "These rules keep {goal}: {winners.map(it => it.name).join(", ")}."
  }

  with_tool(() => {
    printed = run_command("-", input: json.encode(drawn))
    expect printed.exit_code == 0
    expect printed.stdout.words().list().join(" ").contains("Cycles {rows.join(" ")} {verdict} ")
  })
}

test "an appeal is listed under the verdict exactly when it was never tried" (draw: Draw)
    with scenarios {
  set_time_limit(120s)
  drawn = draw.plan()
  items = model.untried_appeals(drawn)
    .map(
      it => "  - {it.date} {(it.at?.hour else 0).zero_pad(2)}:{(it.at?.minute else 0).zero_pad(2)}"
    )
    .sorted()
    .join("\n")
  warnings: List<Text> = match items.lines().size {
    0 => []
    1 => ["1 appeal is outside the plan's dates, so no rule was tested on it:\n{items}"]
    count => [
      "{count} appeals are outside the plan's dates, so no rule was tested on them:\n{items}",
    ]
  }

  with_tool(() => {
    printed = run_command("-", input: json.encode(drawn)).stdout
    sections = printed.split_text("\n\n").map(it => "{it}")

    // The introduction, the table and the verdict come before, and each rule's details after.
    expect sections[3..sections.size - drawn.rules.size] == warnings
  })
}

test "each column of a trace agrees with the model" (draw: Draw) with scenarios {
  set_time_limit(120s)
  drawn = draw.plan()
  rule = drawn.rules[drawn.rules.size - 1]
  minutes = model.summarize(drawn, rule).minutes
  with_tool(() => {
    printed =
      run_command("- --trace {rule.name} --day {drawn.start}", input: json.encode(drawn)).stdout
    rows = printed.lines()
    expect rows.size == 1 + 1440
    for i, it in minutes[..1440] {
      reading = if it.reading is some(level) { "{level}" } else { "" }
      abandoned = if drawn.abandon_after_seconds is none { "" } else { ",{it.abandoned}" }
      expect rows[1 + i]
        == "{drawn.start} {(i / 60).zero_pad(2)}:{(i % 60).zero_pad(2)},"
          + "{it.servers},{it.running},{it.arrived},{it.served},{it.backlog},{it.allowance},"
          + "{reading},{if it.is_slow { 1 } else { 0 }},{it.charged},{it.real_money}{abandoned}"
    }
  })
}

test "a trace needs one of the plan's rules and days" with scenarios {
  with_tool(() => {
    expect run_command("plan.json --trace two") == CommandResult {
      exit_code: 2,
      stderr: "stretch: no rule is named \"two\". The plan has: one\n",
    }

    expect run_command("plan.json --trace one --day {each("2026-12-31", "2027-01-02")}")
      == CommandResult {
        exit_code: 2,
        stderr: "stretch: --day must be from 2027-01-01 to 2027-01-01\n",
      }

    expect run_command("plan.json --day 2027-01-01").exit_code == 2
  })
}

test "a plan of more than twenty years is refused, even for a trace of one day" with scenarios {
  options = each("", " --trace one", " --trace one --day 2027-01-01")
  with_tool(() => {
    for (expires, days) in [
      ("2047-01-01", "7,306"),
      ("2207-06-30", "65,924"),
      ("9999-12-31", "2,912,078"),
    ] {
      text = small_plan.replace(`"expires": "2027-01-01"`, "\"expires\": \"{expires}\"")
      expect run_command("-{options}", input: text) == CommandResult {
        exit_code: 2,
        stderr: "stretch: the plan covers {days} days, from 2027-01-01 to {expires}, "
          + "and the most is 7,305. Check the dates, or set end\n",
      }
    }
  })
}

test "a reader that goes away ends the tool with 141" with scenarios {
  with_tool(() => {
    process = start_command("plan.json")
    process.close_output()
    expect process.wait_for_exit(1m) == 141
  })
}
