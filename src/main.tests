// These tests run the real main on a simulated machine. Whole reports are in cases/, by subject.
import json
import server/scenarios { CommandResult, run_command, start_command }
import ./draws { Draw }
import ./model
import ./samples { PlanText, sample_plan }

fn with_tool(scene: fn()) {
  scenarios.run(main, autostart: false, files: [("plan.json", sample_plan.text)], scene)
}

// Runs the command, with the plan on its standard input.
pub fn run_on(given: PlanText, options: Str = "") -> CommandResult {
  var printed = CommandResult {}
  with_tool(() => { printed = run_command("- {options}", input: given.text) })
  printed
}

// Returns all that the command prints, and expects it to succeed with no complaint.
pub fn report_for(given: PlanText, options: Str = "") -> Text {
  printed = run_on(given, options)
  expect printed.exit_code == 0 and printed.stderr == ""
  printed.stdout
}

// Returns the lines that every report begins with.
pub fn introduction(
  first_day: Str,
  last_day: Str,
  ending: Str = ", when the last grant expires",
  slow_after: Str = "3 seconds",
  slow_allowed: Int = 0,
) -> Text {
  """
    From {first_day} to {last_day}{ending}.
    A minute is slow if its backlog would take over {slow_after} to clear. A rule is responsive
    if it has at most {slow_allowed} slow minutes.
    """
}

pub const sample_report = """
  {introduction("2027-01-01", "2027-01-01")}

  Rule  Slow minutes  Responsive  Real money from  Real money  Credits used  Cycles
  one              0  yes         2027-01-02                0            72       0

  This rule keeps the site responsive on credits alone through 2027-01-01: one.

  one
    - Ran at most 1 micro server, and added 0 in all.
    - gift paid 72, and nothing was left.

  """

test "a plan is read from a file or from standard input" with scenarios {
  with_tool(() => {
    expect run_command("plan.json") == CommandResult { stdout: sample_report }
    expect run_command("-", input: sample_plan.text) == CommandResult { stdout: sample_report }
  })
}

test "bad input exits with 2, and prints no report" with scenarios {
  with_tool(() => {
    expect run_command("x")
      == CommandResult { exit_code: 2, stderr: "stretch: \"x\": no such file or folder\n" }
    expect run_command("-", input: sample_plan.set("rules[0].name", "").text)
      == CommandResult { exit_code: 2, stderr: "stretch: a rule has a blank name\n" }
    expect run_command("").exit_code == 2
    expect run_command("--help").stdout.contains("usage")
  })
}

test "a trace has a row for each minute, of the plan or of one day" with scenarios {
  two_days =
    sample_plan.set("grants[0].expires", "2027-01-02").set("traffic.requests_per_minute", [7])
  whole = report_for(two_days, "--trace one")
  expect whole.lines().size == 1 + 2 * 1440
  expect whole.lines()[..3] == [
    "minute,servers,running,arrived,served,backlog,allowance,reading,slow,charged,real_money",
    "2027-01-01 00:00,1,1,7,7,0,3,,0,3,0",
    "2027-01-01 00:01,1,1,7,7,0,6,,0,0,0",
  ]

  second = report_for(two_days, "--trace one --day 2027-01-02")
  expect second.lines()[1] == "2027-01-02 00:00,1,1,7,7,0,100,,0,3,3"
  expect second.lines()[1..] == whole.lines()[1441..]
}

// Returns the date of a minute that's counted from the start of a drawn plan.
fn date_in(drawn: Plan, minute: Int) -> time.Date {
  drawn.start.plus_days(minute / 1440) else panic("a drawn plan is far from the calendar's end")
}

test "the printed table and verdict agree with the model" (draw: Draw) with scenarios {
  set_time_limit(120s)
  drawn = draw.plan()
  last_day = date_in(drawn, draws.length_of(drawn) - 1)
  ranked = model.ranking(drawn)
  can_abandon = drawn.abandon_after_seconds is not none
  rows = ranked.map(
    it => [
      it.name,
      it.slow_minutes().with_commas()
        + if can_abandon { " {it.abandoned().with_commas()}" } else { "" },
      if it.is_responsive(drawn) { "yes" } else { "no" },
      if it.first_real_money is some(minute) {
        "{date_in(drawn, minute)}"
      } else {
        "not by {last_day}"
      },
      it.real_money().with_commas(),
      (it.charged() - it.real_money()).with_commas(),
      it.cycle_count().with_commas(),
    ].join(" ")
  )

  goal = "the site responsive on credits alone through {last_day}"
  winners = ranked.filter(it => it.is_responsive(drawn) and it.real_money() == 0)
  responsive = ranked.filter(it => it.is_responsive(drawn))
  latest = responsive.filter_map(it => it.first_real_money).max()
  lasting = responsive.filter(it => it.first_real_money == latest)
  verdict = match winners.size {
    0 if latest is some(minute) and lasting.size == 1 =>
      "No rule keeps {goal}. Of the responsive ones, {lasting[0].name} lasts longest, "
        + "and needs real money from {date_in(drawn, minute)}."
    0 if latest is some(minute) =>
      "No rule keeps {goal}. Of the responsive ones, {lasting.size} tie for lasting longest. "
        + "The best of those is {lasting[0].name}, which needs "
        + "{lasting[0].real_money().with_commas()} in real money from {date_in(drawn, minute)}."
    0 => "No rule keeps {goal}. None is responsive, and {ranked[0].name} comes closest,"
    1 => "This rule keeps {goal}: {winners[0].name}."
    else => "These rules keep {goal}: {winners.map(it => it.name).join(", ")}."
  }

  with_tool(() => {
    printed = run_command("-", input: json.encode(drawn))
    expect printed.exit_code == 0
    expect printed.stdout.words().list().join(" ").contains("Cycles {rows.join(" ")} {verdict} ")
  })
}

test "an appeal is listed under the verdict exactly when it was never tried" (draw: Draw)
    with scenarios {
  set_time_limit(120s)
  drawn = draw.plan()
  items = model.untried_appeals(drawn)
    .map(
      it => "  - {it.date} {(it.at?.hour else 0).zero_pad(2)}:{(it.at?.minute else 0).zero_pad(2)}"
    )
    .sorted()
    .join("\n")
  warnings: List<Text> = match items.lines().size {
    0 => []
    1 => ["1 appeal is outside the plan's dates, so no rule was tested on it:\n{items}"]
    count => [
      "{count} appeals are outside the plan's dates, so no rule was tested on them:\n{items}",
    ]
  }

  with_tool(() => {
    printed = run_command("-", input: json.encode(drawn)).stdout
    sections = printed.split_text("\n\n").map(it => "{it}")

    // The introduction, the table and the verdict come before, and each rule's details after.
    expect sections[3..sections.size - drawn.rules.size] == warnings
  })
}

test "each column of a trace agrees with the model" (draw: Draw) with scenarios {
  set_time_limit(120s)
  drawn = draw.plan()
  rule = drawn.rules[drawn.rules.size - 1]
  minutes = model.summarize(drawn, rule).minutes
  with_tool(() => {
    printed =
      run_command("- --trace {rule.name} --day {drawn.start}", input: json.encode(drawn)).stdout
    rows = printed.lines()
    expect rows.size == 1 + 1440
    for i, it in minutes[..1440] {
      reading = if it.reading is some(level) { "{level}" } else { "" }
      abandoned = if drawn.abandon_after_seconds is none { "" } else { ",{it.abandoned}" }
      expect rows[1 + i]
        == "{drawn.start} {(i / 60).zero_pad(2)}:{(i % 60).zero_pad(2)},"
          + "{it.servers},{it.running},{it.arrived},{it.served},{it.backlog},{it.allowance},"
          + "{reading},{if it.is_slow { 1 } else { 0 }},{it.charged},{it.real_money}{abandoned}"
    }
  })
}

test "a trace needs one of the plan's rules and days" with scenarios {
  with_tool(() => {
    expect run_command("plan.json --trace two") == CommandResult {
      exit_code: 2,
      stderr: "stretch: no rule is named \"two\". The plan has: one\n",
    }

    expect run_command("plan.json --trace one --day {each("2026-12-31", "2027-01-02")}")
      == CommandResult {
        exit_code: 2,
        stderr: "stretch: --day must be from 2027-01-01 to 2027-01-01\n",
      }

    expect run_command("plan.json --day 2027-01-01").exit_code == 2
  })
}

test "a plan on standard input has to have the rule that's traced" with scenarios {
  expect run_on(sample_plan, "--trace two") == CommandResult {
    exit_code: 2,
    stderr: "stretch: no rule is named \"two\". The plan has: one\n",
  }
}

test "a plan of more than twenty years is refused, even for a trace of one day" with scenarios {
  options = each("", "--trace one", "--trace one --day 2027-01-01")
  for (expires, days) in [
    ("2047-01-01", "7,306"),
    ("2207-06-30", "65,924"),
    ("9999-12-31", "2,912,078"),
  ] {
    expect run_on(sample_plan.set("grants[0].expires", expires), options) == CommandResult {
      exit_code: 2,
      stderr: "stretch: the plan covers {days} days, from 2027-01-01 to {expires}, "
        + "and the most is 7,305. Check the dates, or set end\n",
    }
  }
}

test "a reader that goes away ends the tool with 141" with scenarios {
  with_tool(() => {
    process = start_command("plan.json")
    process.close_output()
    expect process.wait_for_exit(1m) == 141
  })
}
