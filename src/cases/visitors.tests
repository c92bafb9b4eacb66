// Whole reports on visitors who give up.
import server/scenarios { CommandResult }
import ../controller { Preparation, Rule, Scaling }
import ../fleet { ServerType }
import ../main { introduction, report_for, run_on }
import ../samples { appeal_at, sample_plan, steady_server }

// A day with plenty of credit, and one server that handles a request a second.
const impatient_plan = sample_plan
  .set("abandon_after_seconds", 30)
  .set("server_types", [steady_server("micro", per_minute: 60, price: 1, startup_minutes: 5)])
  .set("grants[0].amount", 1000)

test "a rule that drives visitors away isn't responsive, even with few enough slow minutes"
    with scenarios {
  one = Rule { name: "one", server_type: "micro", servers: 1 }
  ready = Rule { ..one, name: "ready", appeals: Preparation { servers: 3, lead_minutes: 10 } }
  given = impatient_plan
    .set("slow_minutes_allowed", 100)
    .set("traffic.requests_per_minute", [40])
    .set("appeals", [appeal_at("2027-01-01 09:00", minutes: 60, extra: 100)])
    .set("rules", [one, ready])

  expect report_for(given) == """
    {introduction("2027-01-01", "2027-01-01", slow_allowed: 100)}
    It must also have at most 0 abandoned requests. Visitors wait 30 seconds.

    Rule   Slow minutes  Abandoned  Responsive  Real money from  Real money  Credits used  Cycles
    ready             0          0  yes         2027-01-02                0            28       0
    one              61      4,770  no          2027-01-02                0            24       0

    This rule keeps the site responsive on credits alone through 2027-01-01: ready.

    ready
      - Ran at most 3 micro servers, and added 2 in all.
      - gift paid 28, and 972 expired unused after 2027-01-01.

    one
      - Ran at most 1 micro server, and added 0 in all.
      - 61 slow minutes. The longest spell was 61 minutes, from 2027-01-01 09:00.
      - 4,770 abandoned requests, of 63,600 that arrived.
          * 4,770 during the appeal that began at 2027-01-01 09:00.
      - gift paid 24, and 976 expired unused after 2027-01-01.

    """
}

test "if no rule is responsive, the one that loses fewest comes closest" with scenarios {
  steady = steady_server("steady", per_minute: 100, price: 1, startup_minutes: 5)
  bursty = ServerType {
    ..steady,
    name: "bursty",
    baseline_per_minute: 10,
    peak_per_minute: 200,
    burst_requests: 900,
    launch_burst_requests: 900,
  }

  given = impatient_plan
    .set("abandon_after_seconds", 60)
    .set("traffic.requests_per_minute", [0])
    .set("appeals", [appeal_at("2027-01-01 12:00", minutes: 10, extra: 120)])
    .set("server_types", [steady, bursty])
    .set("rules", ["bursty", "steady"].map(name => Rule { name, server_type: name, servers: 1 }))

  expect report_for(given) == """
    {introduction("2027-01-01", "2027-01-01")}
    It must also have at most 0 abandoned requests. Visitors wait 60 seconds.

    Rule    Slow minutes  Abandoned  Responsive  Real money from  Real money  Credits used  Cycles
    steady            10        100  no          2027-01-02                0            24       0
    bursty             2        190  no          2027-01-02                0            24       0

    No rule keeps the site responsive on credits alone through 2027-01-01. None is
    responsive, and steady comes closest, with 100 abandoned requests and 10 slow minutes.

    steady
      - Ran at most 1 steady server, and added 0 in all.
      - 10 slow minutes. The longest spell was 10 minutes, from 2027-01-01 12:00.
      - 100 abandoned requests, of 1,200 that arrived.
          * 100 during the appeal that began at 2027-01-01 12:00.
      - gift paid 24, and 976 expired unused after 2027-01-01.

    bursty
      - Ran at most 1 bursty server, and added 0 in all.
      - 2 slow minutes. The longest spell was 2 minutes, from 2027-01-01 12:08.
          * In 2, a server had run out of burst allowance.
      - 190 abandoned requests, of 1,200 that arrived.
          * 190 during the appeal that began at 2027-01-01 12:00.
      - gift paid 24, and 976 expired unused after 2027-01-01.

    """
}

test "a rule can be at its allowance, and lasting longer counts for more than losing fewer"
    with scenarios {
  given = impatient_plan
    .set("slow_after_seconds", 1)
    .set("slow_minutes_allowed", 5)
    .set("abandon_after_seconds", 1)
    .set("abandoned_allowed", 1)
    .set("traffic.requests_per_minute", [0])
    .set("appeals", [appeal_at("2027-01-01 10:00", minutes: 1, extra: 62)])
    .set("server_types", [
      steady_server("a", per_minute: 60, price: 1, startup_minutes: 5),
      steady_server("b", per_minute: 61, price: 2, startup_minutes: 5),
      steady_server("c", per_minute: 59, price: 1, startup_minutes: 5),
      steady_server("d", per_minute: 200, price: 50, startup_minutes: 5),
    ])
    .set("rules", [
      Rule { name: "over", server_type: "c", servers: 1 },
      Rule { name: "at-limit", server_type: "a", servers: 1 },
      Rule { name: "under", server_type: "b", servers: 1 },
      Rule { name: "dear", server_type: "d", servers: 1 },
    ])

  expect report_for(given) == """
    {introduction("2027-01-01", "2027-01-01", slow_after: "1 second", slow_allowed: 5)}
    It must also have at most 1 abandoned request. Visitors wait 1 second.

    Rule      Slow minutes  Abandoned  Responsive  Real money from  Real money  Credits used  Cycles
    under                0          0  yes         2027-01-02                0            48       0
    at-limit             1          1  yes         2027-01-02                0            24       0
    dear                 0          0  yes         2027-01-01              200         1,000       0
    over                 1          3  no          2027-01-02                0            24       0

    These rules keep the site responsive on credits alone through 2027-01-01: under,
    at-limit.

    under
      - Ran at most 1 b server, and added 0 in all.
      - gift paid 48, and 952 expired unused after 2027-01-01.

    at-limit
      - Ran at most 1 a server, and added 0 in all.
      - 1 slow minute. The longest spell was 1 minute, from 2027-01-01 10:00.
      - 1 abandoned request, of 62 that arrived.
          * 1 during the appeal that began at 2027-01-01 10:00.
      - gift paid 24, and 976 expired unused after 2027-01-01.

    dear
      - Ran at most 1 d server, and added 0 in all.
      - gift paid 1,000, and nothing was left.

    over
      - Ran at most 1 c server, and added 0 in all.
      - 1 slow minute. The longest spell was 1 minute, from 2027-01-01 10:00.
      - 3 abandoned requests, of 62 that arrived.
          * 3 during the appeal that began at 2027-01-01 10:00.
      - gift paid 24, and 976 expired unused after 2027-01-01.

    """
}

test "the five worst appeals are named, however they overlap, and only those who stayed still wait"
    with scenarios {
  given = impatient_plan
    .set("abandon_after_seconds", 10)
    .set("traffic.requests_per_minute", List.filled(23, 10) + [62])
    .set("appeals", [
      appeal_at("2027-01-01 08:00", minutes: 1, extra: 90),
      appeal_at("2027-01-01 06:00", minutes: 1, extra: 90),
      appeal_at("2027-01-01 10:00", minutes: 10, extra: 60),
      appeal_at("2027-01-01 10:05", minutes: 2, extra: 100),
      appeal_at("2027-01-01 12:00", minutes: 1, extra: 100),
      appeal_at("2027-01-01 12:00", minutes: 3, extra: 70),
      appeal_at("2027-01-01 14:00", minutes: 1, extra: 65),
      appeal_at("2027-01-01 15:00", minutes: 1, extra: 67),
      appeal_at("2027-01-01 16:00", minutes: 1, extra: 60),
      appeal_at("2026-12-31 23:59", minutes: 2, extra: 100),
      appeal_at("2027-01-02 00:00", minutes: 5, extra: 500),
    ])

  expect report_for(given) == """
    {introduction("2027-01-01", "2027-01-01")}
    It must also have at most 0 abandoned requests. Visitors wait 10 seconds.

    Rule  Slow minutes  Abandoned  Responsive  Real money from  Real money  Credits used  Cycles
    one             78        662  no          2027-01-02                0            24       0

    No rule keeps the site responsive on credits alone through 2027-01-01. None is
    responsive, and one comes closest, with 662 abandoned requests and 78 slow minutes.

    1 appeal is outside the plan's dates, so no rule was tested on it:
      - 2027-01-02 00:00

    one
      - Ran at most 1 micro server, and added 0 in all.
      - 78 slow minutes. The longest spell was 59 minutes, from 2027-01-01 23:01.
      - 662 abandoned requests, of 19,102 that arrived.
          * 220 during the appeal that began at 2027-01-01 10:05.
          * 110 during the appeal that began at 2027-01-01 12:00.
          * 70 during the appeal that began at 2027-01-01 10:00.
          * 40 during the appeal that began at 2026-12-31 23:59.
          * 40 during the appeal that began at 2027-01-01 12:00.
          * 72 during other appeals.
          * 110 outside any appeal.
      - It ended with 10 requests still waiting.
      - gift paid 24, and 976 expired unused after 2027-01-01.

    """
}

test "a backlog reading sees only those who stayed, and a traffic reading sees every arrival"
    with scenarios {
  by_backlog = Scaling { watch: :backlog, add_at: 30, retire_below: 0, max_servers: 2 }
  backlog = Rule { name: "backlog", server_type: "micro", servers: 1, scaling: by_backlog }
  given = impatient_plan
    .set("slow_minutes_allowed", 10)
    .set("abandoned_allowed", 150)
    .set("traffic.requests_per_minute", [50])
    .set("appeals", [appeal_at("2027-01-01 09:00", minutes: 30, extra: 40)])
    .set("rules", [
      Rule { ..backlog, name: "blind", scaling: Scaling { ..by_backlog, add_at: 31 } },
      backlog,
      Rule {
        ..backlog,
        name: "traffic",
        scaling: Scaling { ..by_backlog, watch: :traffic, add_at: 150 },
      },
    ])

  expect report_for(given) == """
    {introduction("2027-01-01", "2027-01-01", slow_allowed: 10)}
    It must also have at most 150 abandoned requests. Visitors wait 30 seconds.

    Rule     Slow minutes  Abandoned  Responsive  Real money from  Real money  Credits used  Cycles
    backlog             6        150  yes         2027-01-02                0            39       0
    traffic             6        150  yes         2027-01-02                0            39       0
    blind              32        870  no          2027-01-02                0            24       0

    These rules keep the site responsive on credits alone through 2027-01-01: backlog,
    traffic.

    backlog
      - Ran at most 2 micro servers, and added 1 in all.
      - 6 slow minutes. The longest spell was 6 minutes, from 2027-01-01 09:00.
          * In 5, a server was still starting.
      - 150 abandoned requests, of 73,200 that arrived.
          * 150 during the appeal that began at 2027-01-01 09:00.
      - gift paid 39, and 961 expired unused after 2027-01-01.

    traffic
      - Ran at most 2 micro servers, and added 1 in all.
      - 6 slow minutes. The longest spell was 6 minutes, from 2027-01-01 09:00.
          * In 5, a server was still starting.
      - 150 abandoned requests, of 73,200 that arrived.
          * 150 during the appeal that began at 2027-01-01 09:00.
      - gift paid 39, and 961 expired unused after 2027-01-01.

    blind
      - Ran at most 1 micro server, and added 0 in all.
      - 32 slow minutes. The longest spell was 32 minutes, from 2027-01-01 09:00.
          * In 32, the rule's reading was below add_at, so it saw no need to add.
      - 870 abandoned requests, of 73,200 that arrived.
          * 870 during the appeal that began at 2027-01-01 09:00.
      - gift paid 24, and 976 expired unused after 2027-01-01.

    """
}

test "a trace ends with those who left, and its backlog and reading are of those who stayed"
    with scenarios {
  bursty = ServerType {
    ..steady_server("micro", per_minute: 7, price: 1, startup_minutes: 2),
    peak_per_minute: 40,
    burst_requests: 50,
    launch_burst_requests: 50,
  }

  scaling = Scaling { watch: :backlog, add_at: 100, retire_below: 0, max_servers: 3 }
  given = impatient_plan
    .set("cold_start", true)
    .set("abandon_after_seconds", 20)
    .set("traffic.requests_per_minute", [10])
    .set("appeals", [appeal_at("2027-01-01 00:02", minutes: 3, extra: 90)])
    .set("server_types", [bursty])
    .set("rules", [Rule { name: "two", server_type: "micro", servers: 2, scaling }])

  printed = report_for(given, "--trace two")
  rows = printed.lines()
  expect rows[..8] == [
    "minute,servers,running,arrived,served,backlog,allowance,reading,slow,charged,real_money,abandoned",
    "2027-01-01 00:00,2,0,10,0,0,0,,1,2,0,10",
    "2027-01-01 00:01,2,0,10,0,0,0,,1,0,0,10",
    "2027-01-01 00:02,2,2,100,80,20,34,10,1,0,0,0",
    "2027-01-01 00:03,2,2,100,48,4,0,2,1,0,0,68",
    "2027-01-01 00:04,2,2,100,14,4,0,2,1,0,0,86",
    "2027-01-01 00:05,2,2,10,14,0,0,0,0,0,0,0",
    "2027-01-01 00:06,2,2,10,10,0,4,0,0,0,0,0",
  ]

  expect rows[1440..] == ["2027-01-01 23:59,2,2,10,10,0,100,0,0,0,0,0"]
}

test "patience that's too short, or an allowance without any, is refused by name" with scenarios {
  (given, message) = each(
    (
      impatient_plan.set("slow_after_seconds", 31),
      "abandon_after_seconds is below slow_after_seconds",
    ),
    (sample_plan.set("abandoned_allowed", 0), "abandoned_allowed needs abandon_after_seconds"),
  )
  expect run_on(given) == CommandResult { exit_code: 2, stderr: "stretch: line 1: {message}\n" }
}

test "a null for abandoned_allowed is refused, and not taken as 0" with scenarios {
  expect run_on(impatient_plan.set_json("abandoned_allowed", "null"))
    == CommandResult { exit_code: 2, stderr: "stretch: line 1: abandoned_allowed is null\n" }
}
