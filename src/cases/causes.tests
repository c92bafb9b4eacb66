// Whole reports on cycles, and the cause that each is given.
import server/scenarios
import ../controller { Rule, Scaling }
import ../fleet { ServerType }
import ../grants { Grant }
import ../main { introduction, report_for }
import ../samples { PlanText, appeal_at, date, sample_plan }

const micro = ServerType {
  name: "micro",
  baseline_per_minute: 120,
  peak_per_minute: 600,
  burst_requests: 20_000,
  startup_minutes: 4,
  billing_minutes: 60,
  price: 2,
}

// Returns a day with plenty of credit, and a rule that scales up from one server.
fn scaling_plan(kind: ServerType, scaling: Scaling) -> PlanText {
  sample_plan
    .set("start", "2027-02-01")
    .set("server_types", [kind])
    .set("grants", [Grant { name: "g", amount: 1000, expires: date("2027-02-01") }])
    .set("rules", [Rule { name: "r", server_type: kind.name, servers: 1, scaling }])
}

test "a rule that only retires its own overshoot didn't chase a dip" with scenarios {
  scaling = Scaling { watch: :traffic, add_at: 120, retire_below: 55, max_servers: 12 }
  given = scaling_plan(ServerType { ..micro, launch_burst_requests: 3000 }, scaling)
    .set("traffic.requests_per_minute", [150] + List.filled(23, 400))

  expect report_for(given) == """
    {introduction("2027-02-01", "2027-02-01")}

    Rule  Slow minutes  Responsive  Real money from  Real money  Credits used  Cycles
    r                0  yes         2027-02-02                0           290       1

    This rule keeps the site responsive on credits alone through 2027-02-01: r.

    r
      - Ran at most 7 micro servers, and added 10 in all.
      - g paid 290, and 710 expired unused after 2027-02-01.
      - 1 start-stop cycle, of 60 minutes: it followed the traffic.
          * The first began at 2027-02-01 00:01. At 2027-02-01 00:10 the rule read 41% of
            baseline and went from 3 to 2 servers, and 51 minutes later it read 166% of
            baseline and went from 2 to 3 servers.
          * Traffic rose from 150 to 400 requests a minute in that time.
          * In all: 5 servers added, 0 slow minutes, and 220 paid minutes thrown away.
          * It added 4 of those while others were still starting. A cooldown_minutes of 5 or
            more would wait for them.

    """
}

test "a rush after two quiet hours isn't the rule's fault, however big it is" with scenarios {
  instant = ServerType {
    name: "m",
    baseline_per_minute: 100,
    peak_per_minute: 300,
    burst_requests: 1000,
    launch_burst_requests: 1000,
    startup_minutes: 0,
    billing_minutes: 60,
    price: 1,
  }

  scaling = Scaling { watch: :backlog, add_at: 20, retire_below: 1, max_servers: 2 }
  given = scaling_plan(instant, scaling).set("traffic.requests_per_minute", [10]).set("appeals", [
    appeal_at("2027-02-01 00:00", minutes: 1, extra: 390),
    appeal_at("2027-02-01 00:01", minutes: 2, extra: 140),
    appeal_at("2027-02-01 02:03", minutes: 1, extra: 20_000),
  ])

  expect report_for(given) == """
    {introduction("2027-02-01", "2027-02-01")}

    Rule  Slow minutes  Responsive  Real money from  Real money  Credits used  Cycles
    r               96  no          2027-02-02                0            27       1

    No rule keeps the site responsive on credits alone through 2027-02-01. None is
    responsive, and r comes closest, with 96 slow minutes.

    r
      - Ran at most 2 m servers, and added 2 in all.
      - 96 slow minutes. The longest spell was 95 minutes, from 2027-02-01 02:03.
          * In 90, a server had run out of burst allowance.
      - g paid 27, and 973 expired unused after 2027-02-01.
      - 1 start-stop cycle, of 123 minutes: it followed the traffic.
          * The first began at 2027-02-01 00:01. At 2027-02-01 00:02 the rule read 0 waiting
            per server and went from 2 to 1 server, and 122 minutes later it read 19,710
            waiting per server and went from 1 to 2 servers.
          * Traffic rose from 10 to 20,010 requests a minute in that time.
          * In all: 1 server added, 1 slow minute, and 59 paid minutes thrown away.

    """

  expect report_for(given.set("appeals[2].extra_requests_per_minute", 1000))
    .contains("1 start-stop cycle, of 123 minutes: it followed the traffic.")
}

test "fewer servers aren't blamed for a reading that more servers raised" with scenarios {
  scaling = Scaling { watch: :burst_spent, add_at: 50, retire_below: 10, max_servers: 4 }
  given = scaling_plan(ServerType { ..micro, startup_minutes: 10 }, scaling)
    .set("traffic.requests_per_minute", [30])
    .set("appeals", [appeal_at("2027-02-01 12:00", minutes: 10, extra: 50)])
    .set_json("rules[0].appeals", `{"servers": 4, "lead_minutes": 0}`)

  expect report_for(given) == """
    {introduction("2027-02-01", "2027-02-01")}

    Rule  Slow minutes  Responsive  Real money from  Real money  Credits used  Cycles
    r                0  yes         2027-02-02                0            86       2

    This rule keeps the site responsive on credits alone through 2027-02-01: r.

    r
      - Ran at most 4 micro servers, and added 7 in all.
      - g paid 86, and 914 expired unused after 2027-02-01.
      - 1 start-stop cycle, of 719 minutes: planned, to be ready for an appeal.
          * In all: 3 servers added, 0 slow minutes, and 33 paid minutes thrown away.
          * It added 2 of those while others were still starting. A cooldown_minutes of 11
            or more would wait for them.
      - 1 start-stop cycle, of 11 minutes: the rule acted faster than servers start.
          * The first began at 2027-02-01 12:00. At 2027-02-01 12:10 the rule read 0% of
            burst spent and went from 4 to 3 servers, and 1 minute later it read 66% of
            burst spent and went from 3 to 4 servers.
          * Servers take 10 minutes to start, and the reading didn't yet show the ones on
            their way. Try a cooldown_minutes that's longer than that.
          * In all: 3 servers added, 0 slow minutes, and 50 paid minutes thrown away.

    """
}

// Its servers start at once, and can burst for a few minutes.
const april_plan = sample_plan
  .set("start", "2027-04-01")
  .set("server_types[0].launch_burst_requests", 60)
  .set("server_types[0].startup_minutes", 0)
  .set("server_types[0].price", 1)
  .set("grants", [Grant { name: "Gift", amount: 1000, expires: date("2027-04-01") }])

test "exhausted servers look idle to a rule that watches CPU, while visitors leave" with scenarios {
  scaling = `{"watch": "cpu", "add_at": 60, "retire_below": 25, "max_servers": 2}`
  given = april_plan
    .set("abandon_after_seconds", 30)
    .set("traffic.requests_per_minute", [35, 0])
    .set("traffic.step_minutes", 360)
    .set("rules[0].name", "by-cpu")
    .set_json("rules[0].scaling", scaling)

  expect report_for(given) == """
    {introduction("2027-04-01", "2027-04-01")}
    It must also have at most 0 abandoned requests. Visitors wait 30 seconds.

    Rule    Slow minutes  Abandoned  Responsive  Real money from  Real money  Credits used  Cycles
    by-cpu           703     17,530  no          2027-04-02                0            26       1

    No rule keeps the site responsive on credits alone through 2027-04-01. None is
    responsive, and by-cpu comes closest, with 17,530 abandoned requests and 703 slow
    minutes.

    by-cpu
      - Ran at most 2 micro servers, and added 2 in all.
      - 703 slow minutes. The longest spell was 353 minutes, from 2027-04-01 00:07.
          * In 703, a server had run out of burst allowance.
          * In 703, the rule's reading was below add_at, so it saw no need to add.
      - 17,530 abandoned requests, of 25,200 that arrived.
          * 17,530 outside any appeal.
      - Gift paid 26, and 974 expired unused after 2027-04-01.
      - 1 start-stop cycle, of 720 minutes: exhausted servers looked idle.
          * The first began at 2027-04-01 00:01. At 2027-04-01 00:09 the rule read 20% CPU
            and went from 2 to 1 server, and 712 minutes later it read 70% CPU and went from
            1 to 2 servers.
          * A server with no burst allowance is held to 20% CPU, so the reading was low with
            25 requests waiting. Try watching traffic instead.
          * In all: 1 server added, 353 slow minutes, and 52 paid minutes thrown away.

    """
}

test "a rule that chases dips two servers at a time throws away the paid time of both"
    with scenarios {
  scaling = `{"watch": "traffic", "add_at": 100, "retire_below": 30, "max_servers": 3, "step": 2}`
  given = april_plan
    .set("traffic.requests_per_minute", [15, 1])
    .set("traffic.step_minutes", 30)
    .set("rules[0].name", "jumpy")
    .set_json("rules[0].scaling", scaling)

  expect report_for(given) == """
    {introduction("2027-04-01", "2027-04-01")}

    Rule   Slow minutes  Responsive  Real money from  Real money  Credits used  Cycles
    jumpy             0  yes         2027-04-02                0            72      23

    This rule keeps the site responsive on credits alone through 2027-04-01: jumpy.

    jumpy
      - Ran at most 3 micro servers, and added 48 in all.
      - Gift paid 72, and 928 expired unused after 2027-04-01.
      - 23 start-stop cycles, of 60 minutes on average: it chased short dips in traffic.
          * The first began at 2027-04-01 00:01. At 2027-04-01 00:31 the rule read 3% of
            baseline and went from 3 to 1 server, and 30 minutes later it read 150% of
            baseline and went from 1 to 3 servers.
          * Traffic rose from 1 to 15 requests a minute in that time. Try a longer
            for_minutes or cooldown_minutes, to sit out the dips.
          * In all: 46 servers added, 0 slow minutes, and 1,380 paid minutes thrown away.

    """
}
