// One rule's run as CSV, with a row for each minute, to check a result or to draw it.
import time
import ./calendar
import ./controller { Rule }
import ./plan { Plan }
import ./simulation { Simulation, Step }

const header =
  "minute,servers,running,arrived,served,backlog,allowance,reading,slow,charged,real_money"

// Passes on the rows for one day, or for the whole plan if there's none.
pub fn write<E>(plan: Plan, rule: Rule, day: time.Date?, add: fn([u8]) fails E) {
  require if day is some(date) { plan.start <= date <= plan.last_day() }

  first = calendar.first_minute(day else plan.start)
  end = calendar.minute_after(day else plan.last_day())
  can_abandon = plan.abandon_after_seconds is not none
  add(if can_abandon { "{header},abandoned\n" } else { "{header}\n" })
  var simulation = Simulation(plan, rule)
  while simulation.minute < end {
    step = simulation.step()
    if step.minute >= first { add(row(step, can_abandon)) }
  }
}

fn row(step: Step, can_abandon: Bool) -> Text {
  load = step.load
  reading = if step.reading is some(level) { "{level}" } else { "" }
  var text = "{calendar.describe(step.minute)},{step.servers},{load.running},"
    + "{load.arrived},{load.served},{load.backlog},{load.allowance},{reading},"
    + "{if step.is_slow { 1 } else { 0 }},{step.charged},{step.real_money}"
  if can_abandon { text.add(",{step.abandoned}") }
  text.push('\n')
  text
}
