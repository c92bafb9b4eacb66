// Steps one scaling rule through a plan, a minute at a time.
import ./calendar
import ./controller { Controller, Load, Rule }
import ./fleet { Fleet, ServerType }
import ./grants { Amount, Ledger }
import ./minute_spec { other_costs_due, sixtieths_cleared }
import ./plan { Plan, Seconds }
import ./traffic { AppealId, Traffic }

// What the controller did at the start of a minute.
pub data Change {
  launched: Int = 0,
  is_for_appeal: Bool = false,
  retired: Int = 0,
  lost_paid_minutes: Int = 0,
  kept: Fleet? = none,  // These are the servers that a retirement left, before they worked again.
}

// Everything that happened in one minute.
pub data Step {
  minute: Int,
  change: Change,
  servers: Int,  // This includes those that are starting.
  charged: Int,  // This includes the day's other costs, at 00:00.
  real_money: Int,
  capacity: Int,
  load: Load,  // Its backlog is of those who stayed.
  abandoned: Int,
  appeal: AppealId?,  // The abandoned requests count toward this one.
  reading: Int?,
  is_slow: Bool,
  handled: ProofOnly<List<Int>>,  // This has each server's share of the requests that were served.
  after_other_costs: ProofOnly<List<Int>>,  // These are the balances that the servers' bill found.
}

// Returns the requests that the minute's work left waiting, counting those that then gave up.
pub fn Step.waiting(self) -> Int { @load.backlog + @abandoned }

pub fn Step.has_starting_server(self) -> Bool { @load.running < @servers }

pub type Simulation {
  pub readonly minute: Int,  // This is the next one to be stepped.
  pub readonly backlog: Int = 0,
  pub readonly fleet: Fleet,
  pub readonly ledger: Ledger,
  pub readonly controller: Controller,
  traffic: Traffic,
  pub readonly slow_after_seconds: Seconds,
  pub readonly abandon_after_seconds: Seconds?,
  pub readonly other_costs_per_day: Amount,
}
  claim @controller.rule.servers <= @fleet.servers.size <= @controller.rule.most_servers()
  claim @fleet.kind.name == @controller.rule.server_type
  claim if @abandon_after_seconds is some(seconds) { seconds >= @slow_after_seconds }

// Returns true if a site that was already running would have launched servers for an appeal before
// the plan, in time for them to have started, and would still be keeping them for it.
spec fn had_time_to_prepare(plan: Plan, lead_minutes: Int, kind: ServerType) -> Bool {
  not plan.cold_start and any appeal in plan.appeals {
    launched = appeal.first_minute() - lead_minutes
    launched < plan.first_minute() < appeal.first_minute() + appeal.minutes
      and launched + kind.startup_minutes <= plan.first_minute()
  }
}

pub fn Simulation.new(plan: Plan, rule: Rule) -> Simulation {
  claim result.minute == plan.start.day_number() * 24 * 60 and result.backlog == 0
  claim result.slow_after_seconds == plan.slow_after_seconds
  claim result.abandon_after_seconds == plan.abandon_after_seconds
  claim result.other_costs_per_day == plan.other_costs_per_day
  claim result.controller.rule == rule and plan.server_types.has(result.fleet.kind)
  claim result.fleet.kind == plan.server_type(rule.server_type)

  // It has all of the plan's grants, untouched.
  claim is_permutation(result.ledger.grants, plan.grants)
  claim every i, grant in result.ledger.grants { result.ledger.balances[i] == grant.amount }

  // Only a warm start has servers that skip their startup.
  claim every server in result.fleet.servers {
    server.age == 0 and server.is_inherited == not plan.cold_start
  }

  // It's ready for any appeal that it had time to prepare for, and otherwise gets no head start.
  claim if rule.appeals is some(preparation)
      and had_time_to_prepare(plan, preparation.lead_minutes, result.fleet.kind) {
    result.fleet.servers.size == preparation.servers
  } else {
    result.fleet.servers.size == rule.servers
  }

  claim every server in result.fleet.servers {
    server.allowance == result.fleet.kind.launch_burst_requests
  }

  kind = plan.server_type(rule.server_type)
  count = rule.fewest_servers(is_appeal_near: begins_prepared(plan, rule, kind))
  Simulation {
    minute: plan.first_minute(),
    fleet: Fleet(kind, count, is_inherited: not plan.cold_start),
    ledger: Ledger(plan.grants),
    controller: Controller(rule),
    traffic: Traffic(plan.start, plan.traffic, plan.appeals),
    slow_after_seconds: plan.slow_after_seconds,
    abandon_after_seconds: plan.abandon_after_seconds,
    other_costs_per_day: plan.other_costs_per_day,
  }
}

// Returns true if the rule's servers for appeals are already running in the plan's first minute.
fn begins_prepared(plan: Plan, rule: Rule, kind: ServerType) -> Bool {
  if plan.cold_start { return false }

  preparation = rule.appeals else return false
  plan.appeals.any(appeal => {
    elapsed = plan.first_minute() - appeal.first_minute()

    // A lead time that begins in the first minute is within the plan, even with no startup.
    elapsed < appeal.minutes and elapsed + preparation.lead_minutes >= max(kind.startup_minutes, 1)
  })
}

// Launches or retires servers, charges any other costs, bills the servers, serves requests, lets
// visitors give up, and lets the controller take a reading.
pub fn Simulation.step(edit self) -> Step {
  claim result.minute == old @minute and @minute == old @minute + 1
  claim @controller.rule == (old @controller).rule and @fleet.kind == (old @fleet).kind
  claim @slow_after_seconds == old @slow_after_seconds
  claim @abandon_after_seconds == old @abandon_after_seconds
  claim @other_costs_per_day == old @other_costs_per_day

  // SPEC.md: Charges are whole units and draw first on the eligible grant that expires soonest.
  claim @ledger.grants == (old @ledger).grants
  claim minute_spec.pays_other_costs_in_order(old self, result)
  claim minute_spec.pays_for_servers_in_order(old self, self, result)
  claim result.charged == (old @ledger).balances.sum() - @ledger.balances.sum() + result.real_money

  // SPEC.md: An expired grant never pays for anything. This follows from the order of payment, and
  // stays so that a slip in `may_pay` can't hide the harm.
  claim every i, grant in @ledger.grants {
    if result.minute >= (grant.expires.day_number() + 1) * 24 * 60 {
      @ledger.balances[i] == (old @ledger).balances[i]
    }
  }

  // SPEC.md: A server handles no work until it has started. Nor does it go beyond its peak or its
  // allowance, and all that's served is handled by some server.
  claim minute_spec.works_within_limits(old @fleet, result)
  claim result.handled.size == result.servers and result.handled.sum() == result.load.served
  claim result.capacity == minute_spec.total_work_limit(old @fleet, result.servers)
  claim minute_spec.settles_allowances(old @fleet, @fleet, result)

  // SPEC.md: A server is billed from launch. So no launch is free, even if it's retired before it
  // starts.
  claim result.servers == @fleet.servers.size
  claim result.servers == (old @fleet).servers.size + result.change.launched - result.change.retired
  claim minute_spec.ages_every_server(old @fleet, @fleet)
  claim result.charged == other_costs_due(old self) + minute_spec.servers_bill(@fleet)
  claim result.charged >= other_costs_due(old self) + @fleet.kind.price * result.change.launched

  // Each request is served, abandoned or still waiting.
  claim result.load.backlog == @backlog
  claim old @backlog + result.load.arrived == result.load.served + result.abandoned + @backlog
  claim @backlog >= 0 and result.abandoned >= 0

  // A minute is slow if it would take too long to clear what's waiting, before anyone leaves.
  claim result.is_slow
    == ((@backlog + result.abandoned) * 60 > sixtieths_cleared(@fleet, @slow_after_seconds))

  // Those who stay could be cleared in time. If any left, one more couldn't have been.
  claim if @abandon_after_seconds is some(seconds) {
    limit = sixtieths_cleared(@fleet, seconds)
    @backlog * 60 <= limit and (result.abandoned == 0 or (@backlog + 1) * 60 > limit)
  } else {
    result.abandoned == 0
  }

  // Nobody is driven away in a minute that passes as fine, or waits on a site that served no one if
  // they can give up. These follow from the two above, and stay so that a slip in
  // `sixtieths_cleared` can't hide either harm.
  claim if result.abandoned > 0 { result.is_slow }
  claim if @abandon_after_seconds is not none and result.load.served == 0 { @backlog == 0 }

  minute = @minute
  @traffic.advance_to(minute)
  lead_minutes = @controller.rule.appeals?.lead_minutes else 0
  change = resize(edit @fleet, edit @controller, @traffic.is_appeal_near(lead_minutes))

  // Most minutes have no charge, and working out the date is slow.
  other_costs = if calendar.is_midnight(minute) { @other_costs_per_day } else { 0 }
  var real_money = 0
  if other_costs > 0 {
    real_money += @ledger.pay(other_costs, calendar.date_of(minute), server_type: none)
  }

  spec after_other_costs = @ledger.balances

  // The servers that were just launched are those that have no age.
  prove @fleet.servers.count(server => server.age == 0) >= change.launched
  server_costs = @fleet.charge()
  if server_costs > 0 {
    real_money += @ledger.pay(server_costs, calendar.date_of(minute), @fleet.kind.name)
  }

  capacity = @fleet.capacity()
  Service { load, abandoned, handled } =
    serve(edit @fleet, @backlog, @traffic.requests(), @abandon_after_seconds)
  @backlog = load.backlog

  // Those who have just left were still waiting when the minute's work ended.
  is_slow = not @fleet.can_clear(load.backlog + abandoned, @slow_after_seconds)

  // Visitors wait at least slow_after_seconds, and more time never clears fewer requests.
  prove if @abandon_after_seconds is some(seconds) {
    sixtieths_cleared(@fleet, @slow_after_seconds) <= sixtieths_cleared(@fleet, seconds)
  }

  // If requests waited and none was served, then no server had started.
  prove if @abandon_after_seconds is some(seconds)
      and load.served == 0
      and load.backlog + abandoned > 0 {
    sixtieths_cleared(@fleet, seconds) == 0
  }

  reading = @controller.observe(load, @fleet.kind)
  @minute += 1
  Step {
    minute,
    change,
    servers: @fleet.servers.size,
    charged: other_costs + server_costs,
    real_money,
    capacity,
    load,
    abandoned,
    appeal: @traffic.latest_appeal(),
    reading,
    is_slow,
    handled,
    after_other_costs: proof_only(after_other_costs),
  }
}

// What became of one minute's requests. The fields are as in a Step.
pub data Service { load: Load, abandoned: Int, handled: ProofOnly<List<Int>> }

// Works for one minute on the backlog and the new arrivals, and then lets visitors give up. It's
// inline because the call would add 6% to a run's time.
pub inline fn serve(
  edit fleet: Fleet,
  backlog: Int,
  arrived: Int,
  abandon_after_seconds: Seconds?,
) -> Service {
  running = fleet.running()
  shares = fleet.work(backlog + arrived)
  served = shares.sum()
  waiting = backlog + arrived - served
  abandoned = fleet.abandoned(waiting, abandon_after_seconds)

  // This leaves out a server that has only just finished starting.
  allowance = fleet.allowance_of(running)
  Service {
    load: Load { running, arrived, served, backlog: waiting - abandoned, allowance },
    abandoned,
    handled: proof_only(shares),
  }
}

// Returns true if two simulations are the same apart from their grants and their other costs.
spec fn differ_only_in_money(one: Simulation, other: Simulation) -> Bool {
  one.minute == other.minute
    and one.backlog == other.backlog
    and one.fleet == other.fleet
    and one.controller == other.controller
    and identical(one.traffic, other.traffic)
    and one.slow_after_seconds == other.slow_after_seconds
    and one.abandon_after_seconds == other.abandon_after_seconds
}

// Nothing calls this. It proves that other costs change only money, in this minute or later.
pub fn money_steers_nothing(take one: Simulation, take other: Simulation) -> ProofOnly<Bool> {
  proved require differ_only_in_money(one, other)
  claim result

  step = one.step()
  other_step = other.step()
  proof_only(
    differ_only_in_money(one, other) and identical(step, Step {
      ..other_step,
      charged: step.charged,
      real_money: step.real_money,
      after_other_costs: step.after_other_costs,
    })
  )
}

fn resize(edit fleet: Fleet, edit controller: Controller, is_appeal_near: Bool) -> Change {
  count = fleet.servers.size
  wanted = controller.wanted_servers(fleet, is_appeal_near)
  if wanted == count { return Change {} }

  controller.note_change()
  if wanted < count {
    lost_paid_minutes = fleet.retire(count - wanted)
    return Change { retired: count - wanted, lost_paid_minutes, kept: fleet }
  }

  fleet.launch(wanted - count)
  Change {
    launched: wanted - count,
    is_for_appeal: count < controller.rule.fewest_servers(is_appeal_near),
  }
}
