import ./draws { Draw }
import ./outcome
import ./plan { Plan }
import ./samples { PlanText, sample_plan }

fn explanations(given: Plan) -> Text {
  rule = given.rules[0]
  groups = outcome.run(given, rule).cycles
  groups.map(group => explain(group, rule, given.server_type(rule.server_type))).join("")
}

test "a cycle is explained with its own times and readings" {
  scaling = `{"watch": "traffic", "add_at": 100, "retire_below": 80, "max_servers": 2}`
  given = sample_plan.set_json("rules[0].scaling", scaling).plan()

  // Each added server lives for 3 of its 60 paid minutes, and 359 * 57 is 20,463.
  expect explanations(given).lines() == [
    "  - 359 start-stop cycles, of 4 minutes on average: the two thresholds are too close.",
    "      * The first began at 2027-01-01 00:01. At 2027-01-01 00:04 the rule read 50% of",
    "        baseline and went from 2 to 1 server, and 1 minute later it read 100% of",
    "        baseline and went from 1 to 2 servers.",
    "      * The same traffic on fewer servers was enough to reach add_at. Try a lower",
    "        retire_below, or a higher add_at.",
    "      * In all: 359 servers added, 0 slow minutes, and 20,463 paid minutes thrown away.",
  ]
}

const by_cpu = Scaling { watch: :cpu, add_at: 60, retire_below: 25, max_servers: 3 }
const by_traffic = Scaling { watch: :traffic, add_at: 100, retire_below: 30, max_servers: 3 }
const by_backlog = Scaling { watch: :backlog, add_at: 5, retire_below: 1, max_servers: 3 }

fn day(scaling: Scaling, rates: List<Int>, step_minutes: Int, startup_minutes: Int) -> PlanText {
  sample_plan
    .set("traffic.requests_per_minute", rates)
    .set("traffic.step_minutes", step_minutes)
    .set("server_types[0].launch_burst_requests", 60)
    .set("server_types[0].startup_minutes", startup_minutes)
    .set("rules[0]", Rule { name: "one", server_type: "micro", servers: 1, scaling })
}

// Explains the cycles, and takes out the line breaks.
fn PlanText.explained(self) -> Text { explanations(@plan()).words().list().join(" ") }

test "servers with no allowance are explained by the CPU that they're held to" {
  text = day(by_cpu, [35, 0, 0, 0], step_minutes: 60, startup_minutes: 2).explained()
  expect text.contains(": exhausted servers looked idle.")
  expect text.contains("is held to 20% CPU, so the reading was low with")
}

test "exhausted servers looked idle even if all who waited then left, and they count as waiting" {
  // Two servers with no allowance leave 15 of each minute's 35 requests. They clear none in 2
  // seconds, and 10 in 30, so those 10 are still there from the minute before.
  (seconds, waiting) = each((0, 15), (2, 15), (30, 25))
  text = day(by_cpu, [35, 0, 0, 0], step_minutes: 60, startup_minutes: 0)
    .set("slow_after_seconds", 0)
    .set("abandon_after_seconds", seconds)
    .explained()
  expect text.contains(": exhausted servers looked idle.")
  expect text.contains("so the reading was low with {waiting} requests waiting.")
}

test "a slow startup is explained, along with the servers that were added in haste" {
  text = day(by_traffic, [15, 15, 1], step_minutes: 1, startup_minutes: 5000).explained()
  expect text.contains(": the rule acted faster than servers start.")
  expect text.contains("Servers take 5,000 minutes to start")
  expect text.contains("paid minutes thrown away. * It added")
  expect text.ends_with("A cooldown_minutes of 5001 or more would wait for them.")
}

test "too small a baseline is explained by the traffic that was left to it" {
  text = day(by_backlog, [15], step_minutes: 60, startup_minutes: 2).explained()
  expect text.contains(": it retired servers that the traffic still needed.")
  expect text.contains("That left a baseline of 10 for 15 requests a minute")
}

test "a rise in traffic is explained by its rates, with advice only if the dip was short" {
  rise = "Traffic rose from 1 to 15 requests a minute in that time."
  short = day(by_traffic, [15, 1], step_minutes: 20, startup_minutes: 0).explained()
  expect short.contains(": it chased short dips in traffic.")
    and short.contains("{rise} Try a longer")
  long = day(by_traffic, [15, 1], step_minutes: 180, startup_minutes: 0).explained()
  expect long.contains(": it followed the traffic.") and long.contains("{rise} * In all:")
}

test "any run's cycles can be explained" (draw: Draw) {
  set_time_limit(120s)
  expect explanations(draw.plan()).lines().all(line => line.size <= 88)
}

test "the suggested cooldown stops a rule from adding while servers are starting" (draw: Draw) {
  set_time_limit(120s)
  drawn = draw.plan()
  scaling = drawn.rules[0].scaling else return
  startup = drawn.server_type(drawn.rules[0].server_type).startup_minutes
  patient = Scaling { ..scaling, cooldown_minutes: startup + 1 }
  rule = Rule { ..drawn.rules[0], scaling: patient }
  expect outcome.run(drawn, rule).cycles.all(group => group.cost.hasty_launches == 0)
}
