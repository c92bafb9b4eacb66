import ./draws { Draw }
import ./outcome
import ./plan { Plan }
import ./samples { small_plan }

fn explanations(given: Plan) -> Text {
  rule = given.rules[0]
  groups = outcome.run(given, rule).cycles
  groups.map(group => explain(group, rule, given.server_type(rule.server_type))).join("")
}

test "a cycle is explained with its own times and readings" {
  scaling = `"scaling": {"watch": "traffic", "add_at": 100, "retire_below": 80, "max_servers": 2}`
  text = small_plan.replace(`"servers": 1`, `"servers": 1, ` + scaling)

  // Each added server lives for 3 of its 60 paid minutes, and 359 * 57 is 20,463.
  expect explanations(plan.parse(text)).lines() == [
    "  - 359 start-stop cycles, of 4 minutes on average: the two thresholds are too close.",
    "      * The first began at 2027-01-01 00:01. At 2027-01-01 00:04 the rule read 50% of",
    "        baseline and went from 2 to 1 server, and 1 minute later it read 100% of",
    "        baseline and went from 1 to 2 servers.",
    "      * The same traffic on fewer servers was enough to reach add_at. Try a lower",
    "        retire_below, or a higher add_at.",
    "      * In all: 359 servers added, 0 slow minutes, and 20,463 paid minutes thrown away.",
  ]
}

// Explains a day of a rule with at most 3 servers, and takes out the line breaks.
fn explained(rates: Str, step_minutes: Int, startup: Int, scaling: Str, fields: Str = "") -> Text {
  text = small_plan
    .replace(`"start"`, fields + `"start"`)
    .replace(`[10]`, rates + `, "step_minutes": ` + "{step_minutes}")
    .replace(
      `"startup_minutes": 2`,
      "\"launch_burst_requests\": 60, \"startup_minutes\": {startup}",
    )
    .replace(`"servers": 1`, `"servers": 1, "scaling": {"max_servers": 3, ` + scaling + "}")
  explanations(plan.parse(text)).words().list().join(" ")
}

const by_traffic = `"watch": "traffic", "add_at": 100, "retire_below": 30`

test "servers with no allowance are explained by the CPU that they're held to" {
  text = explained("[35, 0, 0, 0]", 60, 2, `"watch": "cpu", "add_at": 60, "retire_below": 25`)
  expect text.contains(": exhausted servers looked idle.")
  expect text.contains("is held to 20% CPU, so the reading was low with")
}

test "exhausted servers looked idle even if all who waited then left, and they count as waiting" {
  // Two servers with no allowance leave 15 of each minute's 35 requests. They clear none in 2
  // seconds, and 10 in 30, so those 10 are still there from the minute before.
  (seconds, waiting) = each((0, 15), (2, 15), (30, 25))
  by_cpu = `"watch": "cpu", "add_at": 60, "retire_below": 25`
  fields = "\"slow_after_seconds\": 0, \"abandon_after_seconds\": {seconds}, "
  text = explained("[35, 0, 0, 0]", 60, 0, by_cpu, fields)
  expect text.contains(": exhausted servers looked idle.")
  expect text.contains("so the reading was low with {waiting} requests waiting.")
}

test "a slow startup is explained, along with the servers that were added in haste" {
  text = explained("[15, 15, 1]", 1, 5000, by_traffic)
  expect text.contains(": the rule acted faster than servers start.")
  expect text.contains("Servers take 5,000 minutes to start")
  expect text.contains("paid minutes thrown away. * It added")
  expect text.ends_with("A cooldown_minutes of 5001 or more would wait for them.")
}

test "too small a baseline is explained by the traffic that was left to it" {
  text = explained("[15]", 60, 2, `"watch": "backlog", "add_at": 5, "retire_below": 1`)
  expect text.contains(": it retired servers that the traffic still needed.")
  expect text.contains("That left a baseline of 10 for 15 requests a minute")
}

test "a rise in traffic is explained by its rates, with advice only if the dip was short" {
  rise = "Traffic rose from 1 to 15 requests a minute in that time."
  short = explained("[15, 1]", 20, 0, by_traffic)
  expect short.contains(": it chased short dips in traffic.")
    and short.contains("{rise} Try a longer")
  long = explained("[15, 1]", 180, 0, by_traffic)
  expect long.contains(": it followed the traffic.") and long.contains("{rise} * In all:")
}

test "any run's cycles can be explained" (draw: Draw) {
  set_time_limit(120s)
  expect explanations(draw.plan()).lines().all(line => line.size <= 88)
}

test "the suggested cooldown stops a rule from adding while servers are starting" (draw: Draw) {
  set_time_limit(120s)
  drawn = draw.plan()
  scaling = drawn.rules[0].scaling else return
  startup = drawn.server_type(drawn.rules[0].server_type).startup_minutes
  patient = Scaling { ..scaling, cooldown_minutes: startup + 1 }
  rule = Rule { ..drawn.rules[0], scaling: patient }
  expect outcome.run(drawn, rule).cycles.all(group => group.cost.hasty_launches == 0)
}
