import ./draws { Draw }
import ./model { Minute, Model }
import ./samples { small_plan }

test "a cold start leaves a backlog, which is slow until it's served" {
  cold =
    plan.parse(small_plan.replace(`"start"`, `"cold_start": true, "start"`).replace("[10]", "[6]"))
  var simulation = Simulation(cold, cold.rules[0]), steps = List<Step>()
  for _ in 0..5 { steps.push(simulation.step()) }
  expect steps.map(step => step.charged) == [3, 0, 0, 0, 0]
  expect steps.map(step => step.load.served) == [0, 0, 10, 10, 10]
  expect steps.map(step => step.load.backlog) == [6, 12, 8, 4, 0]
  expect steps.map(step => step.is_slow) == [true, true, true, true, false]
}

test "with no started server everyone leaves, however long they would wait" {
  fields = `"cold_start": true, "abandon_after_seconds": 86400, "start"`
  cold = plan.parse(small_plan.replace(`"start"`, fields).replace("[10]", "[6]"))
  var simulation = Simulation(cold, cold.rules[0])
  steps = List.filled_by(3, _ => simulation.step())
  expect steps.map(step => (step.abandoned, step.load.backlog, step.is_slow))
    == [(6, 0, true), (6, 0, true), (0, 0, false)]
}

test "a server's allowance counts toward a reading only from the first minute that it works" {
  text = small_plan.replace(`"start"`, `"cold_start": true, "start"`)
  cold = plan.parse(text.replace(`"price"`, `"launch_burst_requests": 60, "price"`))
  var simulation = Simulation(cold, cold.rules[0])
  expect List.filled_by(3, _ => simulation.step().load.allowance) == [0, 0, 40]
}

test "every minute agrees with the model, to beyond the plan's end" (draw: Draw) {
  set_time_limit(120s)
  drawn = draw.plan()
  var simulation = Simulation(drawn, drawn.rules[0]), expected = Model(drawn, drawn.rules[0])
  for _ in 0..draws.length_of(drawn) + 160 {
    step = simulation.step()
    expect expected.step() == Minute {
      servers: step.servers,
      lost_paid_minutes: step.change.lost_paid_minutes,
      running: step.load.running,
      arrived: step.load.arrived,
      capacity: step.capacity,
      served: step.load.served,
      backlog: step.load.backlog,
      abandoned: step.abandoned,
      appeal: step.appeal?.position,
      allowance: step.load.allowance,
      reading: step.reading,
      charged: step.charged,
      real_money: step.real_money,
      is_slow: step.is_slow,
    }
  }

  for i, grant in simulation.ledger.grants {
    expect expected.balances.get(grant.name) == simulation.ledger.balances[i]
  }
}
