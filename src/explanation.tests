import ./draws { Draw }
import ./outcome
import ./plan { Plan }
import ./samples { small_plan }

fn explanations(given: Plan) -> Text {
  rule = given.rules[0]
  groups = outcome.run(given, rule).cycles
  groups.map(group => explain(group, rule, given.server_type(rule.server_type))).join("")
}

test "a cycle is explained with its own times and readings" {
  scaling = `"scaling": {"watch": "traffic", "add_at": 100, "retire_below": 80, "max_servers": 2}`
  text = small_plan.replace(`"servers": 1`, `"servers": 1, ` + scaling)

  // Each added server lives for 3 of its 60 paid minutes, and 359 * 57 is 20,463.
  expect explanations(plan.parse(text)).lines() == [
    "  - 359 start-stop cycles, of 4 minutes on average: the two thresholds are too close.",
    "      * The first began at 2027-01-01 00:01. At 2027-01-01 00:04 the rule read 50% of",
    "        baseline and went from 2 to 1 server, and 1 minute later it read 100% of",
    "        baseline and went from 1 to 2 servers.",
    "      * The same traffic on fewer servers was enough to reach add_at. Try a lower",
    "        retire_below, or a higher add_at.",
    "      * In all: 359 servers added, 0 slow minutes, and 20,463 paid minutes thrown away.",
  ]
}

test "any run's cycles can be explained" (draw: Draw) {
  set_time_limit(120s)
  expect explanations(draw.plan()).lines().all(line => line.size <= 88)
}

test "the suggested cooldown stops a rule from adding while servers are starting" (draw: Draw) {
  set_time_limit(120s)
  drawn = draw.plan()
  scaling = drawn.rules[0].scaling else return
  startup = drawn.server_type(drawn.rules[0].server_type).startup_minutes
  patient = Scaling { ..scaling, cooldown_minutes: startup + 1 }
  rule = Rule { ..drawn.rules[0], scaling: patient }
  expect outcome.run(drawn, rule).cycles.all(group => group.cost.hasty_launches == 0)
}
