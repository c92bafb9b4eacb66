import ./controller { Preparation }
import ./draws { Draw }
import ./model { Minute, Model }
import ./samples { appeal_at, january, micro, sample_plan }

test "a cold start leaves a backlog, which is slow until it's served" {
  cold = sample_plan.set("cold_start", true).set("traffic.requests_per_minute", [6]).plan()
  var simulation = Simulation(cold, cold.rules[0]), steps = List<Step>()
  for _ in 0..5 { steps.push(simulation.step()) }
  expect steps.map(step => step.charged) == [3, 0, 0, 0, 0]
  expect steps.map(step => step.load.served) == [0, 0, 10, 10, 10]
  expect steps.map(step => step.load.backlog) == [6, 12, 8, 4, 0]
  expect steps.map(step => step.is_slow) == [true, true, true, true, false]
}

test "with no started server everyone leaves, however long they would wait" {
  cold = sample_plan
    .set("cold_start", true)
    .set("abandon_after_seconds", 86_400)
    .set("traffic.requests_per_minute", [6])
    .plan()
  var simulation = Simulation(cold, cold.rules[0])
  steps = List.filled_by(3, _ => simulation.step())
  expect steps.map(step => (step.abandoned, step.load.backlog, step.is_slow))
    == [(6, 0, true), (6, 0, true), (0, 0, false)]
}

test "a server's allowance counts toward a reading only from the first minute that it works" {
  cold = sample_plan.set("cold_start", true).set("server_types[0].launch_burst_requests", 60).plan()
  var simulation = Simulation(cold, cold.rules[0])
  expect List.filled_by(3, _ => simulation.step().load.allowance) == [0, 0, 40]
}

test "a site meets an appeal with as many running servers as if its plan began a day earlier" {
  (offset, lead_minutes, startup_minutes) = (each(-4..=4), each(0..=4), each(0..=3))
  begins = calendar.describe(calendar.first_minute(january(2)) + offset)
  earlier = Plan {
    ..sample_plan.plan(),
    appeals: [appeal_at(begins, minutes: 3, extra: 0)],
    server_types: [ServerType { ..micro(), startup_minutes }],
  }

  rule = Rule { ..earlier.rules[0], appeals: Preparation { servers: 3, lead_minutes } }
  var expected = Simulation(earlier, rule)
  for _ in 0..1440 { _ = expected.step() }
  var simulation = Simulation(Plan { ..earlier, start: january(2) }, rule)
  first = simulation.step()
  expect first.load.running == expected.step().load.running

  // Servers count as added unless they were both launched and started before the plan.
  was_ready = offset - lead_minutes < 0 and first.load.running == 3
  expect first.change.launched == if was_ready { 0 } else { first.servers - 1 }
}

test "servers that are ready for an appeal are billed at once, and start no cooldown" {
  given = Plan {
    ..sample_plan.set("traffic.requests_per_minute", [0]).plan(),
    start: january(2),
    appeals: [appeal_at("2027-01-01 23:55", minutes: 7, extra: 0)],
    server_types: [micro()],
  }

  rule = Rule {
    ..given.rules[0],
    appeals: Preparation { servers: 3, lead_minutes: 0 },
    scaling: controller.Scaling {
      watch: :traffic,
      add_at: 100,
      retire_below: 50,
      max_servers: 3,
      cooldown_minutes: 9,
    },
  }

  // Each begins with an allowance of 60, and earns 10 in an idle minute.
  var simulation = Simulation(given, rule)
  steps = List.filled_by(4, _ => simulation.step())
  expect steps.map(step => (step.load.running, step.charged, step.load.allowance))
    == [(3, 9, 210), (3, 0, 240), (2, 0, 180), (2, 0, 200)]
}

test "every minute agrees with the model, to beyond the plan's end" (draw: Draw) {
  set_time_limit(120s)
  drawn = draw.plan()
  var simulation = Simulation(drawn, drawn.rules[0]), expected = Model(drawn, drawn.rules[0])
  for _ in 0..draws.length_of(drawn) + 160 {
    step = simulation.step()
    expect expected.step() == Minute {
      servers: step.servers,
      lost_paid_minutes: step.change.lost_paid_minutes,
      running: step.load.running,
      arrived: step.load.arrived,
      capacity: step.capacity,
      served: step.load.served,
      backlog: step.load.backlog,
      abandoned: step.abandoned,
      appeal: step.appeal?.position,
      allowance: step.load.allowance,
      reading: step.reading,
      charged: step.charged,
      real_money: step.real_money,
      is_slow: step.is_slow,
    }
  }

  for i, grant in simulation.ledger.grants {
    expect expected.balances.get(grant.name) == simulation.ledger.balances[i]
  }
}
