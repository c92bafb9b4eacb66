import time
import ./controller { Preparation, Rule }
import ./draws { Draw }
import ./model
import ./outcome
import ./plan { Plan }
import ./samples { january, micro, small_plan }
import ./traffic { Appeal, Pattern }

// Makes a day's plan for `micro` servers, whose baseline is 10 and whose peak is 50.
fn day(step_minutes: Int, rates: [Int], scaling: Scaling?) -> Plan {
  Plan {
    ..plan.parse(small_plan),
    traffic: Pattern { step_minutes, requests_per_minute: rates.map(rate => rate) },
    server_types: [micro()],
    rules: [Rule { name: "rule", server_type: "micro", servers: 1, scaling }],
  }
}

fn groups_in(given: Plan) -> List<Group> { outcome.run(given, given.rules[0]).cycles }

fn causes_in(given: Plan) -> List<Cause> { groups_in(given).map(group => group.cause) }

const by_traffic = Scaling { watch: :traffic, add_at: 100, retire_below: 30, max_servers: 2 }

test "adding servers and keeping them isn't a cycle, and nor is one start and stop" {
  expect causes_in(day(60, [15], by_traffic)) == []
  expect causes_in(day(720, [15, 1], by_traffic)) == []
}

test "close thresholds cycle on steady traffic" {
  // One server reads 150% and two read 75%. The second starts after 2 minutes, and goes after 3.
  [group] =
    groups_in(day(60, [15], Scaling { ..by_traffic, retire_below: 80 })) else panic("one cause")
  expect group.cause == :rebound and group.first.minutes() == 4
  expect group.count == 359 and group.minutes == 359 * 4
  expect group.cost.launches == 359 and group.cost.lost_paid_minutes == 359 * 2
}

test "a little noise in the traffic doesn't excuse close thresholds" {
  expect causes_in(day(1, [14, 15, 13], Scaling { ..by_traffic, retire_below: 80 })) == [:rebound]
}

test "real changes in traffic are told apart by the length of the lull" {
  expect causes_in(day(20, [15, 1], by_traffic)) == [:spikes]
  expect causes_in(day(180, [15, 1], by_traffic)) == [:traffic]
  expect groups_in(day(180, [15, 1], by_traffic))[0].first.lull.biggest_rise
    == Rise { from: 1, to: 15 }
}

test "an empty backlog hides that one server can't sustain the traffic" {
  by_backlog = Scaling { watch: :backlog, add_at: 5, retire_below: 1, max_servers: 4 }
  [group] = groups_in(day(60, [15], by_backlog)) else panic("one cause")
  expect group.cause == :drained and group.cost.hasty_launches > 0 and group.cost.slow_minutes > 0
}

test "servers with no allowance look idle" {
  by_cpu = Scaling { watch: :cpu, add_at: 60, retire_below: 25, max_servers: 2 }
  expect causes_in(day(60, [35, 0, 0, 0], by_cpu)) == [:throttled]
}

test "a rule can turn around twice before its servers have started" {
  hasty = day(1, [15, 15, 1], Scaling { ..by_traffic, max_servers: 3 })
  slow = Plan { ..hasty, server_types: [ServerType { ..micro(), startup_minutes: 5000 }] }
  expect causes_in(slow) == [:startup]
}

test "preparing for one appeal after another is a planned cycle" {
  quiet = day(60, [1], none)
  appeals = [0, 5, 9].map(hour => Appeal {
    date: january(1),
    at: time.TimeOfDay.of(hour, 0, 0),
    minutes: 30,
    extra_requests_per_minute: 9,
  })

  rule = Rule { ..quiet.rules[0], appeals: Preparation { servers: 3, lead_minutes: 10 } }
  expect groups_in(Plan { ..quiet, appeals, rules: [rule] }).map(it => (it.cause, it.count))
    == [(:appeal, 2)]
}

test "every fall and rise in the model's servers is counted once" (draw: Draw) {
  set_time_limit(120s)
  drawn = draw.plan()
  expect groups_in(drawn).sum(group => group.count)
    == model.summarize(drawn, drawn.rules[0]).cycle_count()
}

test "steady traffic is never blamed" (draw: Draw) {
  set_time_limit(120s)
  steady = Plan {
    ..draw.plan(),
    appeals: [],
    traffic: Pattern { requests_per_minute: [draw.rates.0] },
  }

  expect not causes_in(steady).any(cause => cause is :spikes | :traffic | :appeal)
}
