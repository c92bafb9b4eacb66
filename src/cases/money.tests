// Whole reports on grants, other costs and real money.
import server/scenarios { CommandResult }
import ../controller { Rule }
import ../fleet { ServerType }
import ../grants { Grant }
import ../main { introduction, report_for, run_on }
import ../samples { date, sample_plan, steady_server }

const small = steady_server("small", per_minute: 100, price: 10, startup_minutes: 2)
const donated = ServerType { ..small, name: "donated", price: 0 }

// Two days with other costs, on which one server easily keeps up.
const costly_plan = sample_plan
  .set("start", "2027-03-01")
  .set("other_costs_per_day", 100)
  .set("traffic.requests_per_minute", [50])
  .set("server_types", [small])
  .set("grants", [Grant { name: "Gift", amount: 450, expires: date("2027-03-02") }])
  .set("rules[0].server_type", "small")

test "every rule has the same other costs, however many servers it runs" with scenarios {
  given = costly_plan
    .set("other_costs_per_day", 1500)
    .set("grants[0].amount", 5220)
    .set("grants[0].expires", "2027-03-03")
    .set("rules", [
      Rule { name: "three", server_type: "small", servers: 3 },
      Rule { name: "one", server_type: "small", servers: 1 },
    ])

  expect report_for(given) == """
    {introduction("2027-03-01", "2027-03-03")}
    Other costs are 1,500 a day, and 4,500 in all.

    Rule   Slow minutes  Responsive  Real money from  Real money  Credits used  Cycles
    one               0  yes         2027-03-04                0         5,220       0
    three             0  yes         2027-03-03            1,440         5,220       0

    This rule keeps the site responsive on credits alone through 2027-03-03: one.

    one
      - Ran at most 1 small server, and added 0 in all.
      - Gift paid 5,220, and nothing was left.

    three
      - Ran at most 3 small servers, and added 0 in all.
      - Gift paid 5,220, and nothing was left.

    """
}

test "other costs are split among the grants that are in date, soonest first" with scenarios {
  given = costly_plan
    .set("server_types", [donated])
    .set("grants", [
      Grant { name: "Late", amount: 1000, starts: date("2027-03-05"), expires: date("2027-03-05") },
      Grant { name: "Main", amount: 500, expires: date("2027-03-03") },
      Grant { name: "Early", amount: 130, expires: date("2027-03-02") },
    ])
    .set("rules", [Rule { name: "free", server_type: "donated", servers: 2 }])

  expect report_for(given) == """
    {introduction("2027-03-01", "2027-03-05")}
    Other costs are 100 a day, and 500 in all.

    Rule  Slow minutes  Responsive  Real money from  Real money  Credits used  Cycles
    free             0  yes         2027-03-04              100           400       0

    No rule keeps the site responsive on credits alone through 2027-03-05. Of the responsive
    ones, free lasts longest, and needs real money from 2027-03-04.

    free
      - Ran at most 2 donated servers, and added 0 in all.
      - Early paid 130, and nothing was left.
      - Main paid 170, and 330 expired unused after 2027-03-03.
      - Late paid 100, and 900 expired unused after 2027-03-05.

    """
}

// Neither rule's servers are billed on the day after the grant expires.
const paid_ahead_plan = sample_plan
  .set("start", "2027-03-01")
  .set("traffic.requests_per_minute", [50])
  .set("server_types", [
    ServerType { ..small, name: "reserved", billing_minutes: 525_600, price: 900 },
    donated,
  ])
  .set("grants", [Grant { name: "Gift", amount: 1000, expires: date("2027-03-02") }])
  .set("rules", [
    Rule { name: "yearly", server_type: "reserved", servers: 1 },
    Rule { name: "free", server_type: "donated", servers: 1 },
  ])

test "other costs bring the date of real money forward to the day after expiry" with scenarios {
  expect report_for(paid_ahead_plan.set("other_costs_per_day", 7)) == """
    {introduction("2027-03-01", "2027-03-02")}
    Other costs are 7 a day, and 14 in all.

    Rule    Slow minutes  Responsive  Real money from  Real money  Credits used  Cycles
    free               0  yes         2027-03-03                0            14       0
    yearly             0  yes         2027-03-03                0           914       0

    These rules keep the site responsive on credits alone through 2027-03-02: free, yearly.

    free
      - Ran at most 1 donated server, and added 0 in all.
      - Gift paid 14, and 986 expired unused after 2027-03-02.

    yearly
      - Ran at most 1 reserved server, and added 0 in all.
      - Gift paid 914, and 86 expired unused after 2027-03-02.

    """
}

test "other costs of 0 are the same as none" with scenarios {
  given = each(paid_ahead_plan.set("other_costs_per_day", 0), paid_ahead_plan)

  expect report_for(given) == """
    {introduction("2027-03-01", "2027-03-02")}

    Rule    Slow minutes  Responsive  Real money from    Real money  Credits used  Cycles
    free               0  yes         not by 2027-03-02           0             0       0
    yearly             0  yes         2028-02-29                  0           900       0

    These rules keep the site responsive on credits alone through 2027-03-02: free, yearly.

    free
      - Ran at most 1 donated server, and added 0 in all.
      - Gift paid 0, and 1,000 expired unused after 2027-03-02.

    yearly
      - Ran at most 1 reserved server, and added 0 in all.
      - Gift paid 900, and 100 expired unused after 2027-03-02.

    """
}

test "other costs end the introduction, and are counted only until the plan's end" with scenarios {
  given = costly_plan
    .set("end", "2027-03-01")
    .set("cold_start", true)
    .set("slow_minutes_allowed", 2)
    .set("abandon_after_seconds", 30)
    .set("abandoned_allowed", 100)
    .set("other_costs_per_day", 1)
    .set("grants[0].amount", 1000)
    .set("grants[0].expires", "2027-03-31")

  expect report_for(given) == """
    {introduction("2027-03-01", "2027-03-01", ending: "", slow_allowed: 2)}
    It must also have at most 100 abandoned requests. Visitors wait 30 seconds.
    Other costs are 1 a day, and 1 in all.

    Rule  Slow minutes  Abandoned  Responsive  Real money from    Real money  Credits used  Cycles
    one              2        100  yes         not by 2027-03-01           0           241       0

    This rule keeps the site responsive on credits alone through 2027-03-01: one.

    one
      - Ran at most 1 small server, and added 0 in all.
      - 2 slow minutes. The longest spell was 2 minutes, from 2027-03-01 00:00.
          * In 2, a server was still starting.
      - 100 abandoned requests, of 72,000 that arrived.
          * 100 outside any appeal.
      - Gift paid 241, and 759 is left.

    """
}

test "a trace has the other costs in the charge for 00:00" with scenarios {
  var expected =
    "minute,servers,running,arrived,served,backlog,allowance,reading,slow,charged,real_money\n"
  for i in 0..1440 {
    money = if i == 0 { "110,0" } else if i % 60 == 0 { "10,10" } else { "0,0" }
    expected += "2027-03-02 {(i / 60).zero_pad(2)}:{(i % 60).zero_pad(2)},1,1,50,50,0,0,,0,{money}\n"
  }

  expect report_for(costly_plan, "--trace one --day 2027-03-02") == expected
}

test "other costs can be as large as any amount" with scenarios {
  given = costly_plan
    .set("other_costs_per_day", 1_000_000_000_000)
    .set("grants[0].amount", 1_000_000_000_000)

  expect report_for(given) == """
    {introduction("2027-03-01", "2027-03-02")}
    Other costs are 1,000,000,000,000 a day, and 2,000,000,000,000 in all.

    Rule  Slow minutes  Responsive  Real money from         Real money       Credits used  Cycles
    one              0  yes         2027-03-01       1,000,000,000,480  1,000,000,000,000       0

    No rule keeps the site responsive on credits alone through 2027-03-02. Of the responsive
    ones, one lasts longest, and needs real money from 2027-03-01.

    one
      - Ran at most 1 small server, and added 0 in all.
      - Gift paid 1,000,000,000,000, and nothing was left.

    """
}

test "other costs below 0 are refused by name" with scenarios {
  expect run_on(costly_plan.set("other_costs_per_day", -1)) == CommandResult {
    exit_code: 2,
    stderr: "stretch: line 2: \"other_costs_per_day\": must be 0 to 1000000000000\n",
  }
}

test "of rules that last equally long, the one that needs least real money leads" with scenarios {
  given = sample_plan
    .set("start", "2027-02-01")
    .set("traffic.requests_per_minute", [150])
    .set("server_types", [
      steady_server("plain", per_minute: 100, price: 2, startup_minutes: 4),
      steady_server("donated", per_minute: 100, price: 5, startup_minutes: 4),
    ])
    .set("grants", [Grant { name: "g", amount: 5000, expires: date("2027-02-05") }])
    .set("grants[0].starts", "2027-02-02")
    .set("grants[0].only_for", ["donated"])
    .set("rules", [
      Rule { name: "one-plain", server_type: "plain", servers: 1 },
      Rule { name: "one-donated", server_type: "donated", servers: 1 },
      Rule { name: "two-plain", server_type: "plain", servers: 2 },
      Rule { name: "two-donated", server_type: "donated", servers: 2 },
    ])

  expect report_for(given) == """
    {introduction("2027-02-01", "2027-02-05")}

    Rule         Slow minutes  Responsive  Real money from  Real money  Credits used  Cycles
    two-donated             0  yes         2027-02-01              240           960       0
    two-plain               0  yes         2027-02-01              480             0       0
    one-donated         7,200  no          2027-02-01              120           480       0
    one-plain           7,200  no          2027-02-01              240             0       0

    No rule keeps the site responsive on credits alone through 2027-02-05. Of the responsive
    ones, 2 tie for lasting longest. The best of those is two-donated, which needs 240 in
    real money from 2027-02-01.

    two-donated
      - Ran at most 2 donated servers, and added 0 in all.
      - g paid 960, and 4,040 expired unused after 2027-02-05.

    two-plain
      - Ran at most 2 plain servers, and added 0 in all.
      - g paid 0, and 5,000 expired unused after 2027-02-05.

    one-donated
      - Ran at most 1 donated server, and added 0 in all.
      - 7,200 slow minutes. The longest spell was 7,200 minutes, from 2027-02-01 00:00.
      - It ended with 360,000 requests still waiting.
      - g paid 480, and 4,520 expired unused after 2027-02-05.

    one-plain
      - Ran at most 1 plain server, and added 0 in all.
      - 7,200 slow minutes. The longest spell was 7,200 minutes, from 2027-02-01 00:00.
      - It ended with 360,000 requests still waiting.
      - g paid 0, and 5,000 expired unused after 2027-02-05.

    """
}

const quiet_plan = sample_plan
  .set("start", "2027-04-01")
  .set("traffic.requests_per_minute", [5])
  .set("server_types[0].startup_minutes", 0)

test "other costs need real money while a grant that's only for servers has credit left"
    with scenarios {
  given = quiet_plan.set("other_costs_per_day", 10).set("server_types[0].price", 1).set("grants", [
    Grant { name: "Servers only", amount: 100, expires: date("2027-04-03"), only_for: ["micro"] },
    Grant { name: "Open", amount: 15, expires: date("2027-04-02") },
  ])

  expect report_for(given) == """
    {introduction("2027-04-01", "2027-04-03")}
    Other costs are 10 a day, and 30 in all.

    Rule  Slow minutes  Responsive  Real money from  Real money  Credits used  Cycles
    one              0  yes         2027-04-02               20            82       0

    No rule keeps the site responsive on credits alone through 2027-04-03. Of the responsive
    ones, one lasts longest, and needs real money from 2027-04-02.

    one
      - Ran at most 1 micro server, and added 0 in all.
      - Open paid 15, and nothing was left.
      - Servers only paid 67, and 33 expired unused after 2027-04-03.

    """
}

test "an increment is charged whole to the grants that expire soonest, the first listed first"
    with scenarios {
  given = quiet_plan
    .set("server_types[0].billing_minutes", 2880)
    .set("server_types[0].price", 40)
    .set("grants", [
      Grant { name: "Late", amount: 50, expires: date("2027-04-04") },
      Grant { name: "Zebra", amount: 30, expires: date("2027-04-01") },
      Grant { name: "Apple", amount: 30, expires: date("2027-04-01") },
      Grant { name: "Stale", amount: 500, expires: date("2027-03-31") },
    ])

  expect report_for(given) == """
    {introduction("2027-04-01", "2027-04-04")}

    Rule  Slow minutes  Responsive  Real money from  Real money  Credits used  Cycles
    one              0  yes         2027-04-05                0            80       0

    This rule keeps the site responsive on credits alone through 2027-04-04: one.

    one
      - Ran at most 1 micro server, and added 0 in all.
      - Stale paid 0, and 500 expired unused after 2027-03-31.
      - Zebra paid 30, and nothing was left.
      - Apple paid 10, and 20 expired unused after 2027-04-01.
      - Late paid 40, and 10 expired unused after 2027-04-04.

    """
}

test "a rule can last longest by an hour of the same day, and two nulls count as left out"
    with scenarios {
  micro = ServerType { ..sample_plan.plan().server_types[0], startup_minutes: 0, price: 10 }
  given = quiet_plan
    .set_json("end", "null")
    .set_json("abandon_after_seconds", "null")
    .set("server_types", [micro, ServerType { ..micro, name: "dear", price: 11 }])
    .set("grants", [Grant { name: "Gift", amount: 100, expires: date("2027-04-01") }])
    .set("rules", [
      Rule { name: "dear", server_type: "dear", servers: 1 },
      Rule { name: "cheap", server_type: "micro", servers: 1 },
    ])

  expect report_for(given) == """
    {introduction("2027-04-01", "2027-04-01")}

    Rule   Slow minutes  Responsive  Real money from  Real money  Credits used  Cycles
    cheap             0  yes         2027-04-01              140           100       0
    dear              0  yes         2027-04-01              164           100       0

    No rule keeps the site responsive on credits alone through 2027-04-01. Of the responsive
    ones, cheap lasts longest, and needs real money from 2027-04-01.

    cheap
      - Ran at most 1 micro server, and added 0 in all.
      - Gift paid 100, and nothing was left.

    dear
      - Ran at most 1 dear server, and added 0 in all.
      - Gift paid 100, and nothing was left.

    """
}

test "a misspelt field for other costs is refused, and not skipped" with scenarios {
  expect run_on(sample_plan.set("other_cost_per_day", 10)) == CommandResult {
    exit_code: 2,
    stderr: "stretch: line 2: other_cost_per_day isn't allowed here. "
      + "Did you mean other_costs_per_day?\n",
  }
}
