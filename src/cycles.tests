import ./controller { Preparation, Rule, Watch }
import ./draws { Draw, RestlessDraw }
import ./model
import ./outcome
import ./plan { Plan }
import ./samples { appeal_at, micro, sample_plan }
import ./simulation { Simulation }
import ./traffic { Pattern }

// Makes a day's plan for `micro` servers, whose baseline is 10 and whose peak is 50.
fn day(step_minutes: Int, rates: [Int], scaling: Scaling?) -> Plan {
  Plan {
    ..sample_plan.plan(),
    traffic: Pattern { step_minutes, requests_per_minute: rates.map(rate => rate) },
    server_types: [micro()],
    rules: [Rule { name: "rule", server_type: "micro", servers: 1, scaling }],
  }
}

fn groups_in(given: Plan) -> List<Group> { outcome.run(given, given.rules[0]).cycles }

fn causes_in(given: Plan) -> List<Cause> { groups_in(given).map(group => group.cause) }

const by_traffic = Scaling { watch: :traffic, add_at: 100, retire_below: 30, max_servers: 2 }

test "adding servers and keeping them isn't a cycle, and nor is one start and stop" {
  expect causes_in(day(60, [15], by_traffic)) == []
  expect causes_in(day(720, [15, 1], by_traffic)) == []
}

test "close thresholds cycle on steady traffic" {
  // One server reads 150% and two read 75%. The second starts after 2 minutes, and goes after 3.
  [group] =
    groups_in(day(60, [15], Scaling { ..by_traffic, retire_below: 80 })) else panic("one cause")
  expect group.cause == :rebound and group.first.minutes() == 4
  expect group.count == 359 and group.minutes == 359 * 4
  expect group.cost.launches == 359 and group.cost.lost_paid_minutes == 359 * 2
}

test "a little noise in the traffic doesn't excuse close thresholds" {
  expect causes_in(day(1, [14, 15, 13], Scaling { ..by_traffic, retire_below: 80 })) == [:rebound]
}

test "noise in the traffic doesn't excuse retiring the only server that had any allowance" {
  // An appeal takes the first server's whole allowance, and then it can just keep up. It reads
  // nearly 100% when it's alone, and nearly 50% beside a new one.
  by_spent = Scaling {
    watch: :burst_spent,
    add_at: 80,
    retire_below: 60,
    max_servers: 2,
    for_minutes: 3,
  }

  given = Plan {
    ..day(1, each([10], [10, 9, 10, 10]), by_spent),
    appeals: [appeal_at("2027-01-01 00:00", minutes: 1, extra: 50_000)],
    server_types: [
      ServerType {
        ..micro(),
        peak_per_minute: 60_000,
        burst_requests: 50_000,
        launch_burst_requests: 50_000,
      },
    ],
  }

  expect causes_in(given) == [:rebound]
}

test "real changes in traffic are told apart by the length of the lull" {
  expect causes_in(day(20, [15, 1], by_traffic)) == [:spikes]
  expect causes_in(day(180, [15, 1], by_traffic)) == [:traffic]
  expect groups_in(day(180, [15, 1], by_traffic))[0].first.lull.biggest_rise
    == Rise { from: 1, to: 15 }
}

// Makes a lull in which traffic fell to the first rate, a rule went down to one server, and then it
// saw the rest.
fn lull_of(rates: [Int]) -> Lull {
  steady = day(60, [rates[0]], none)
  var simulation = Simulation(steady, Rule { ..steady.rules[0], servers: 2 })
  stop = Turn { minute: 1, servers_after: 1, before: simulation.step() }
  rested = ServerType { ..micro(), launch_burst_requests: micro().burst_requests }
  kept = Fleet(rested, 1, is_inherited: true)
  var lull = Lull(stop, busiest_rate: rates[0] + 1, kept: kept, abandon_after_seconds: none)
  for rate in rates[1..] { lull.note_traffic(rate) }
  lull
}

test "a lull's biggest rise is from any earlier low, and is the first of equal ones" {
  expect lull_of([9, 5, 20, 12, 14]).biggest_rise == Rise { from: 5, to: 20 }
  expect lull_of([9, 5, 20, 1, 16]).biggest_rise == Rise { from: 5, to: 20 }
  expect lull_of([9, 5, 20, 1, 17]).biggest_rise == Rise { from: 1, to: 17 }
}

test "a dip is short if the restart is within an hour" {
  expect causes_in(day(60, [15, 1], by_traffic)) == [:spikes]
  expect causes_in(day(61, [15, 1], by_traffic)) == [:traffic]
}

test "a dip is looked for from the minute before the cycle began, up to its last retirement" {
  // Each rate lasts a minute. Servers are added for an appeal after the second minute, retired
  // after the fourth, and added again once the traffic is 30.
  cases: List<(List<Int>, Cause)> = [
    ([2, 2, 2, 2], :traffic),
    ([3, 2, 2, 2], :traffic),
    ([2, 3, 2, 2], :spikes),
    ([2, 2, 3, 2], :spikes),
    ([2, 2, 2, 3], :traffic),
    ([2, 2, 2, 2, 3, 1], :traffic),
  ]
  appeal = appeal_at("2027-01-01 00:02", minutes: 2, extra: 0)
  for (rates, cause) in cases {
    given = day(1, rates + List.filled(1440, 30), Scaling { ..by_traffic, retire_below: 40 })
    rule = Rule { ..given.rules[0], appeals: Preparation { servers: 2, lead_minutes: 0 } }
    expect causes_in(Plan { ..given, appeals: [appeal], rules: [rule] }) == [cause]
  }
}

fn cause_after(watch: Watch, add_at: Int, rates: [Int]) -> Cause {
  lull = lull_of(rates)
  restart = Turn { ..lull.stop, minute: rates.size, servers_after: 2 }
  Cycle { began: 0, lull, restart, is_for_appeal: false }.cause(
    Scaling { ..by_traffic, watch, add_at, retire_below: 0 },
    micro(),
  )
}

test "a rule is blamed only if the traffic that it stopped on was too much for what it kept" {
  // One server's baseline is 10 requests, which is 20% CPU.
  expect cause_after(:traffic, 100, [10, 30]) == :rebound
  expect cause_after(:traffic, 100, [9, 30]) == :spikes
  expect cause_after(:cpu, 20, [10, 30]) == :rebound
  expect cause_after(:cpu, 20, [9, 30]) == :spikes
  for watch in [Watch.backlog, :burst_spent] {
    expect cause_after(watch, 5, [11, 30]) == :drained
    expect cause_after(watch, 5, [10, 30]) == :spikes
  }
}

test "a rule isn't blamed if the traffic that it stopped on eased off, on average, before it rose" {
  // The rush counts as 15, and the average is rounded down.
  expect cause_after(:traffic, 100, [15, 0, 15, 30]) == :rebound
  expect cause_after(:traffic, 100, [15, 0, 14, 30]) == :spikes
  expect cause_after(:traffic, 100, [15, 0, 0, each(29, 30)]) == :spikes
  expect cause_after(:backlog, 5, [15, 3, 15, 30]) == :drained
  expect cause_after(:backlog, 5, [15, 2, 15, 30]) == :spikes
}

test "traffic that never rose again is judged by the rate that the rule stopped on" {
  expect cause_after(:traffic, 100, [15, 1, 0]) == :rebound
  expect cause_after(:backlog, 5, [15, 1, 0]) == :drained
}

test "visitors also leave in judging what would have happened without a rise" {
  // A server with no allowance leaves 5 of 15 requests, and then has two minutes of 2. It earns 16
  // if those 5 leave, but only 11 if they wait, and so reads 89% spent.
  stop = lull_of([15]).stop
  spent = Fleet(ServerType { ..micro(), launch_burst_requests: 0 }, 1, is_inherited: true)
  by_spent = Scaling { watch: :burst_spent, add_at: 89, retire_below: 60, max_servers: 2 }
  cases: List<(Seconds?, Cause)> = [(none, :rebound), (30, :rebound), (29, :spikes), (3, :spikes)]
  for (abandon_after_seconds, expected) in cases {
    var lull = Lull(stop, 16, spent, abandon_after_seconds)
    for rate in [15, 2, 13] { lull.note_traffic(rate) }
    restart = Turn { ..stop, minute: 4, servers_after: 2 }
    expect Cycle { began: 0, lull, restart, is_for_appeal: false }.cause(by_spent, micro())
      == expected
  }
}

test "a run's lulls are replayed with the plan's own patience" {
  // Each lull is one minute, in which a server with no allowance leaves 5 of 15 requests.
  steady = Plan {
    ..day(60, [15], Scaling { ..by_traffic, retire_below: 80 }),
    server_types: [ServerType { ..micro(), launch_burst_requests: 0, burst_requests: 0 }],
    abandon_after_seconds: 12,
  }

  expect groups_in(steady).map(group => group.first.lull.without_rise.load.backlog) == [2]
}

test "an empty backlog hides that one server can't sustain the traffic" {
  by_backlog = Scaling { watch: :backlog, add_at: 5, retire_below: 1, max_servers: 4 }
  [group] = groups_in(day(60, [15], by_backlog)) else panic("one cause")
  expect group.cause == :drained and group.cost.hasty_launches > 0 and group.cost.slow_minutes > 0
}

test "too few servers are blamed even if visitors would leave before the backlog reached add_at" {
  // With no allowance a server keeps only 5 waiting, so it takes the rush to read 20.
  by_backlog = Scaling { watch: :backlog, add_at: 20, retire_below: 1, max_servers: 2 }
  kind = ServerType {
    ..micro(),
    burst_requests: 1000,
    launch_burst_requests: 1000,
    startup_minutes: 0,
  }

  rushed = day(1, List.filled(9, 15) + [99], by_backlog)
  expect causes_in(Plan { ..rushed, server_types: [kind], abandon_after_seconds: 30 }) == [:drained]
}

test "servers with no allowance look idle" {
  by_cpu = Scaling { watch: :cpu, add_at: 60, retire_below: 25, max_servers: 2 }
  expect causes_in(day(60, [35, 0, 0, 0], by_cpu)) == [:throttled]
}

test "a rule can turn around twice before its servers have started" {
  hasty = day(1, [15, 15, 1], Scaling { ..by_traffic, max_servers: 3 })
  slow = Plan { ..hasty, server_types: [ServerType { ..micro(), startup_minutes: 5000 }] }
  expect causes_in(slow) == [:startup]
}

test "thresholds are blamed only if a retirement left fewer servers than were running" {
  // Two servers were running, and a third was starting.
  lull = lull_of([30, 30])
  restart = Turn { ..lull.stop, minute: 2, servers_after: 3 }
  (servers_after, cause) = each((1, Cause.rebound), (2, :startup))
  stop = Turn { ..lull.stop, servers_after, before: Step { ..lull.stop.before, servers: 3 } }
  cycle = Cycle { began: 0, lull: Lull { ..lull, stop }, restart, is_for_appeal: false }
  expect cycle.cause(by_traffic, micro()) == cause
}

test "preparing for one appeal after another is a planned cycle" {
  quiet = day(60, [1], none)
  appeals =
    ["00:00", "05:00", "09:00"].map(at => appeal_at("2027-01-01 {at}", minutes: 30, extra: 9))
  rule = Rule { ..quiet.rules[0], appeals: Preparation { servers: 3, lead_minutes: 10 } }

  // A running site already has its servers for the first appeal, so they begin no cycle.
  (cold_start, count) = each((true, 2), (false, 1))
  groups = groups_in(Plan { ..quiet, cold_start, appeals, rules: [rule] })
  expect groups.map(it => (it.cause, it.count)) == [(:appeal, count)]
}

test "every rise, fall and rise in the model's servers is counted once" (draw: Draw) {
  set_time_limit(120s)
  drawn = draw.plan()
  expect groups_in(drawn).sum(group => group.count)
    == model.summarize(drawn, drawn.rules[0]).cycle_count()
}

fn span_of(cycle: Cycle, drawn: Plan) -> model.Span {
  zero = drawn.first_minute()
  model.Span {
    began: cycle.began - zero,
    stop: cycle.lull.stop.minute - zero,
    restart: cycle.restart.minute - zero,
  }
}

test "the cycles' times, costs and lulls agree with the model" (draw: Draw) {
  set_time_limit(120s)
  drawn = draw.plan()
  expected = model.summarize(drawn, drawn.rules[0])
  (spans, groups) = (expected.spans(), groups_in(drawn))
  expect groups.map(group => -group.count).is_sorted()

  // Each cycle begins where the last one ended.
  (began, ended) = (spans.first()?.began else 0, spans.last()?.restart else 0)
  minutes = expected.minutes[began..ended]
  var launches = 0
  for minute in began..ended { launches += max(expected.change_at(minute), 0) }
  expect groups.sum(group => group.minutes) == minutes.size
  expect groups.sum(group => group.cost.launches) == launches
  expect groups.sum(group => group.cost.slow_minutes) == minutes.count(it => it.is_slow)
  expect groups.sum(group => group.cost.lost_paid_minutes)
    == minutes.sum(it => it.lost_paid_minutes)

  for group in groups {
    lull = group.first.lull
    span = span_of(group.first, drawn)
    expect spans.has(span)

    // The rates begin with the one that the rule stopped on.
    rates = expected.minutes[span.stop - 1..span.restart].map(it => it.arrived)
    var rise = 0
    for i, rate in rates { rise = max(rise, rate - (rates[..i].min() else rate)) }
    expect lull.capped_arrivals == rates[1..].sum(rate => min(rate, rates[0]))
    expect lull.biggest_rise.to - lull.biggest_rise.from == rise
  }
}

test "steady traffic is never blamed" (draw: Draw) {
  set_time_limit(120s)
  steady = Plan {
    ..draw.plan(),
    appeals: [],
    traffic: Pattern { requests_per_minute: [draw.rates.0] },
  }

  expect not causes_in(steady).any(cause => cause is :spikes | :traffic | :appeal)
}

test "a rise in traffic is never blamed for a reading that was high without it" (draw: Draw) {
  set_time_limit(120s)
  drawn = draw.plan()
  for rule in drawn.rules {
    given = rule.scaling else continue
    for watch in Watch.all {
      watching = Rule { ..rule, scaling: Scaling { ..given, watch } }
      for group in outcome.run(drawn, watching).cycles {
        reading = model.reading_without_rise(drawn, watching, span_of(group.first, drawn))
        replayed = group.first.lull.without_rise.load
        expect watch.reading(replayed, drawn.server_type(rule.server_type)) == reading

        was_high = reading is some(level) and level >= given.add_at
        if group.cause is :spikes | :traffic { expect not was_high }

        // The other two readings are also judged by the lull's average, which can be higher.
        if group.cause is :rebound and watch is :backlog | :burst_spent { expect was_high }
      }
    }
  }
}

// A cycle's cause, with its minutes as the model has them.
data Judged { cause: Cause, rule: Rule, span: model.Span, minutes: Frozen<List<model.Minute>> }

// Returns the minute that the rule acted on when it last retired servers.
fn Judged.at_stop(self) -> model.Minute { @minutes[@span.stop - 1] }

// Returns every cycle that the drawn rule makes, whichever reading it watches. A run keeps only the
// first of each cause, so this takes each one from the detector as it's found.
fn judge_cycles(draw: RestlessDraw) -> List<Judged> {
  drawn = draw.plan()
  given = drawn.rules[0]
  var judged = List<Judged>()
  for watch in Watch.all {
    rule = Rule { ..given, scaling: given.scaling.map(it => Scaling { ..it, watch }) }
    minutes = Frozen.of(model.summarize(drawn, rule).minutes)
    var simulation = Simulation(drawn, rule)
    var detector = Detector(rule.scaling, simulation.fleet.kind, drawn.abandon_after_seconds)
    for _ in 0..minutes.size {
      detector.observe(simulation.step())
      for cause, group in detector.groups {
        judged.push(Judged { cause, rule, span: span_of(group.first, drawn), minutes })
      }

      detector.groups.clear()
    }
  }

  judged
}

test "a short dip is blamed only if traffic fell before the retirement" (draw: RestlessDraw) {
  set_time_limit(120s)
  for cycle in judge_cycles(draw) {
    if cycle.cause is not :spikes | :traffic { continue }
    span = cycle.span
    earlier = cycle.minutes[max(span.began - 1, 0)..span.stop - 1]
    has_dipped = earlier.any(minute => minute.arrived > cycle.at_stop().arrived)
    expect (cycle.cause is :spikes) == (has_dipped and span.restart - span.stop <= 60)
  }
}

type Rate = Int where 0 <= it <= 30
type LullRates = List<Rate> where 2 <= it.size <= 12

test "how far traffic rose above the retirement's never changes the cause" (rates: LullRates) {
  (watch, add_at) = each((Watch.traffic, 100), (:cpu, 20), (:backlog, 5), (:burst_spent, 5))
  causes = [1, 1000].map(rush => {
    cause_after(watch, add_at, rates.map(rate => if rate > rates[0] { rate + rush } else { rate }))
  })

  expect causes[0] == causes[1]
}

test "a rule is blamed for too few servers only if the traffic stayed up" (draw: RestlessDraw) {
  set_time_limit(120s)
  for cycle in judge_cycles(draw) {
    scaling = cycle.rule.scaling else panic("the rule scales")
    if cycle.cause is :throttled | :startup { continue }

    // The rates begin with the one that the rule stopped on.
    rates = cycle.minutes[cycle.span.stop - 1..cycle.span.restart].map(minute => minute.arrived)
    never_rose = rates.reversed().is_sorted()
    average = rates[1..].sum(rate => min(rate, rates[0])) / (rates.size - 1)
    lasting = if never_rose { rates[0] } else { average }
    baseline = cycle.minutes[cycle.span.stop].servers * micro().baseline_per_minute
    expect (cycle.cause is :drained)
      == (scaling.watch is :backlog | :burst_spent and lasting > baseline)
    if scaling.watch is :traffic {
      expect (cycle.cause is :rebound) == (100 * lasting / baseline >= scaling.add_at)
    }
  }
}

test "fewer servers, or ones that were starting, are blamed only if so" (draw: RestlessDraw) {
  set_time_limit(120s)
  for cycle in judge_cycles(draw) {
    span = cycle.span
    has_fewer = cycle.minutes[span.stop].servers < cycle.at_stop().running
    at_restart = cycle.minutes[span.restart - 1]
    if cycle.cause is :rebound { expect has_fewer }
    if cycle.cause is :startup {
      expect at_restart.running < at_restart.servers or not has_fewer
    }
  }
}
