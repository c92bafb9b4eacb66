// What became of one rule over a whole plan, and how it compares with the others.
import ./abandonment { Breakdown, Tally }
import ./calendar
import ./controller { Rule }
import ./cycles { Detector, Group }
import ./fleet { ServerType }
import ./grants { Ledger }
import ./minute_spec { may_pay }
import ./plan { Plan }
import ./simulation { Simulation, Step }

// Slow minutes in a row.
pub data Spell { begins: Int = 0, minutes: Int = 0 }

pub data Totals {
  arrived: Int = 0,
  served: Int = 0,
  slow_minutes: Int = 0,
  slow_while_throttled: Int = 0,  // A server had too little allowance to reach its peak.
  slow_while_starting: Int = 0,
  slow_unnoticed: Int = 0,  // The rule's reading was too low for it to add servers.
  latest_spell: Spell = Spell {},
  longest_spell: Spell = Spell {},
  charged: Int = 0,
  real_money: Int = 0,
  launches: Int = 0,
  most_servers: Int = 0,
  first_real_money: Int? = none,  // This is a minute, and may be after the plan's end.
}

fn Totals.add(edit self, step: Step, rule: Rule, kind: ServerType) {
  @arrived += step.load.arrived
  @served += step.load.served
  @charged += step.charged
  @real_money += step.real_money
  @launches += step.change.launched
  @most_servers = max(@most_servers, step.servers)
  if step.real_money > 0 and @first_real_money is none { @first_real_money = step.minute }
  if not step.is_slow { return }

  @slow_minutes += 1
  if step.capacity < step.load.running * kind.peak_per_minute { @slow_while_throttled += 1 }
  if step.has_starting_server() { @slow_while_starting += 1 }
  if rule.scaling is some(scaling)
      and step.reading is not none
      and not scaling.reaches_add_at(step.reading) {
    @slow_unnoticed += 1
  }

  if @latest_spell.begins + @latest_spell.minutes != step.minute {
    @latest_spell = Spell { begins: step.minute }
  }

  @latest_spell.minutes += 1
  if @latest_spell.minutes > @longest_spell.minutes { @longest_spell = @latest_spell }
}

pub data Outcome {
  rule: Rule,
  totals: Totals,
  abandoned: Breakdown,
  ledger: Ledger,
  final_backlog: Int,
  cycles: List<Group>,
}

pub fn run(plan: Plan, rule: Rule) -> Outcome {
  claim result.rule == rule

  // Every request that arrived was served, was abandoned or is still waiting, and only one of
  // these.
  claim result.totals.arrived
    == result.totals.served + result.abandoned.total + result.final_backlog
  claim result.abandoned.total >= 0 and result.final_backlog >= 0
  claim if plan.abandon_after_seconds is none { result.abandoned.total == 0 }

  // A rule that drives visitors away can't seem never to be slow.
  claim if result.abandoned.total > 0 { result.totals.slow_minutes > 0 }

  // Its lines by appeal add up to its total.
  claim result.abandoned.sum_of_lines() == result.abandoned.total

  // What the grants have lost and the real money add up to what was charged.
  claim is_permutation(result.ledger.grants, plan.grants)
  claim result.totals.charged - result.totals.real_money
    == plan.grants.sum(grant => grant.amount) - result.ledger.balances.sum()

  // A grant that's good for none of the plan's minutes, on these servers, keeps all that it had.
  claim every i, grant in result.ledger.grants {
    if every minute in plan.first_minute()..plan.end_minute() {
      not may_pay(grant, minute, rule.server_type)
    } {
      result.ledger.balances[i] == grant.amount
    }
  }

  // No day's other costs are left out, and a site on free servers is charged for nothing else.
  claim if plan.server_type(rule.server_type) returns kind and plan.start <= plan.last_day() {
    other_costs = plan.other_costs_per_day * ((plan.end_minute() - plan.first_minute()) / (24 * 60))
    result.totals.charged >= other_costs
      and (kind.price > 0 or result.totals.charged == other_costs)
  }

  // The date of real money is within the plan exactly when some had to be paid.
  claim (result.totals.real_money > 0)
    == (result.totals.first_real_money is some(minute) and minute < plan.end_minute())
  claim result.totals.real_money >= 0

  // Nobody is told that servers with a price can outlast the grants for more than one increment.
  claim if plan.server_type(rule.server_type) returns kind {
    deadline = plan.end_minute() + kind.billing_minutes
    if plan.start <= plan.last_day() == plan.last_expiry()
        and kind.price > 0
        and deadline <= calendar.end_of_time {
      result.totals.first_real_money is some(minute) and minute < deadline
    }
  }

  // Nor that the other costs can outlast them at all, whatever the servers cost.
  claim if plan.start <= plan.last_day() == plan.last_expiry()
      and plan.other_costs_per_day > 0
      and plan.end_minute() < calendar.end_of_time {
    result.totals.first_real_money is some(minute) and minute <= plan.end_minute()
  }

  var simulation = Simulation(plan, rule), totals = Totals {}, abandoned = Tally()
  var detector = Detector(rule.scaling, simulation.fleet.kind, plan.abandon_after_seconds)
  for now in plan.first_minute()..plan.end_minute() {
    invariant simulation.minute == now and simulation.controller.rule == rule
    invariant simulation.fleet.kind == plan.server_type(rule.server_type)
    invariant is_permutation(simulation.ledger.grants, plan.grants)
    invariant totals.charged - totals.real_money
      == plan.grants.sum(grant => grant.amount) - simulation.ledger.balances.sum()
    invariant every i, grant in simulation.ledger.grants {
      if every minute in plan.first_minute()..now { not may_pay(grant, minute, rule.server_type) } {
        simulation.ledger.balances[i] == grant.amount
      }
    }

    invariant simulation.other_costs_per_day == plan.other_costs_per_day
    invariant {
      other_costs = plan.other_costs_per_day * (now - plan.first_minute()).ceil_div(24 * 60)
      totals.charged >= other_costs
        and (simulation.fleet.kind.price > 0 or totals.charged == other_costs)
    }

    invariant simulation.abandon_after_seconds == plan.abandon_after_seconds
    invariant totals.arrived == totals.served + abandoned.total + simulation.backlog
    invariant abandoned.total >= 0 and simulation.backlog >= 0 and totals.slow_minutes >= 0
    invariant if abandoned.total > 0 {
      plan.abandon_after_seconds is not none and totals.slow_minutes > 0
    }

    invariant totals.real_money >= 0
    invariant if totals.first_real_money is some(minute) {
      minute < now and totals.real_money > 0
    } else {
      totals.real_money == 0
    }

    step = simulation.step()
    totals.add(step, rule, simulation.fleet.kind)
    abandoned.add(step.abandoned, step.appeal)
    detector.observe(step)
  }

  if totals.first_real_money is none and plan.last_day() == plan.last_expiry() {
    // By now, every grant has expired.
    prove if plan.start <= plan.last_day() {
      simulation.minute == plan.end_minute() and every grant in simulation.ledger.grants {
        calendar.minute_after(grant.expires) <= simulation.minute
      }
    }

    totals.first_real_money = next_real_money(simulation)
  }

  Outcome {
    rule,
    totals,
    abandoned: abandoned.breakdown(),
    ledger: simulation.ledger,
    final_backlog: simulation.backlog,
    cycles: detector.by_cause(),
  }
}

// Finds the first bill after the credits have expired, which is at most one increment away.
fn next_real_money(take simulation: Simulation) -> Int? {
  spec began = (old simulation).minute
  spec kind = (old simulation).fleet.kind
  spec grants = (old simulation).ledger.grants
  spec have_expired = every grant in grants { calendar.minute_after(grant.expires) <= began }
  claim if result is some(minute) { began <= minute < began + kind.billing_minutes }
  claim if have_expired
      and kind.price > 0
      and began + kind.billing_minutes <= calendar.end_of_time {
    result is not none
  }

  spec are_other_costs_due =
    (old simulation).other_costs_per_day > 0 and began.floor_mod(24 * 60) == 0
  claim if have_expired and are_other_costs_due and began < calendar.end_of_time { result == began }

  end = min(simulation.minute + simulation.fleet.kind.billing_minutes, calendar.end_of_time)
  spec due = began + simulation.fleet.servers[0].paid_minutes_left(kind)
  while simulation.minute < end {
    invariant simulation.minute >= began
      and simulation.fleet.kind == kind
      and simulation.ledger.grants == grants

    invariant if have_expired and are_other_costs_due {
      simulation.minute == began and simulation.other_costs_per_day > 0
    }

    // The oldest server is never retired, so its next bill draws nearer each minute.
    invariant if have_expired and kind.price > 0 {
      simulation.minute + simulation.fleet.servers[0].paid_minutes_left(kind) == due
    }

    step = simulation.step()
    prove if have_expired { step.real_money == step.charged }
    if step.real_money > 0 { return step.minute }
  }

  none
}

pub fn Outcome.is_responsive(self, plan: Plan) -> Bool {
  claim result == is_within_allowances(self, plan)

  @totals.slow_minutes <= plan.slow_minutes_allowed and @abandoned.total <= plan.most_abandoned()
}

pub fn Outcome.is_covered_by_credits(self) -> Bool { @totals.real_money == 0 }

// Returns the minute in which the credits fall short. All that reach the plan's end last equally
// long.
pub fn Outcome.covered_until(self, plan: Plan) -> Int {
  end = plan.end_minute()
  min(@totals.first_real_money else end, end)
}

// Returns the first minute of the plan that needs real money, or the minute after the plan.
spec fn credits_last_until(outcome: Outcome, plan: Plan) -> Int {
  end = plan.end_minute()
  if outcome.totals.first_real_money is some(minute) and minute < end { minute } else { end }
}

spec fn is_within_allowances(outcome: Outcome, plan: Plan) -> Bool {
  allowed = plan.abandoned_allowed else 0
  outcome.totals.slow_minutes <= plan.slow_minutes_allowed and outcome.abandoned.total <= allowed
}

// Responsive rules lead, by how long their credits last, then by least real money, then by fewest
// abandoned, and then by slow minutes. The others follow by fewest abandoned, then by slow minutes,
// then by how long their credits last, and then by least real money. Ties go to the cheaper.
spec fn is_better(one: Outcome, other: Outcome, plan: Plan) -> Bool {
  (slow, other_slow) = (one.totals.slow_minutes, other.totals.slow_minutes)
  (lasts, other_lasts) = (credits_last_until(one, plan), credits_last_until(other, plan))
  (money, other_money) = (one.totals.real_money, other.totals.real_money)
  (lost, other_lost) = (one.abandoned.total, other.abandoned.total)
  is_responsive = is_within_allowances(one, plan)
  if is_responsive != is_within_allowances(other, plan) { return is_responsive }
  if is_responsive and lasts != other_lasts { return lasts > other_lasts }
  if is_responsive and money != other_money { return money < other_money }
  if lost != other_lost { return lost < other_lost }
  if slow != other_slow { return slow < other_slow }
  if lasts != other_lasts { return lasts > other_lasts }
  if money != other_money { return money < other_money }
  one.totals.charged < other.totals.charged
}

// Runs every rule, and puts the best first. Of rules that tie, the first listed leads.
pub fn compare(plan: Plan) -> List<Outcome> {
  claim is_permutation(result.map(outcome => outcome.rule), plan.rules)
  claim every outcome in result { outcome == run(plan, outcome.rule) }
  claim every i in 0..result.size {
    every j in i..result.size { not is_better(result[j], result[i], plan) }
  }

  // Nobody is steered to a site that's slow or drives visitors away, when some rule would have kept
  // it responsive.
  claim every outcome in result {
    if is_within_allowances(outcome, plan) { is_within_allowances(result[0], plan) }
  }

  // Nor to a rule that needs more real money than a responsive one whose credits last as long.
  claim every i, higher in result {
    every lower in result[i..] {
      if is_within_allowances(lower, plan)
          and credits_last_until(lower, plan) >= credits_last_until(higher, plan) {
        higher.totals.real_money <= lower.totals.real_money
      }
    }
  }

  plan.rules.map(rule => run(plan, rule)).sorted_by(outcome => {
    totals = outcome.totals
    covered_until = outcome.covered_until(plan)
    abandoned = outcome.abandoned.total
    if outcome.is_responsive(plan) {
      (0, -covered_until, totals.real_money, abandoned, totals.slow_minutes, totals.charged)
    } else {
      (1, abandoned, totals.slow_minutes, -covered_until, totals.real_money, totals.charged)
    }
  })
}
