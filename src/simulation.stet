// Steps one scaling rule through a plan, a minute at a time.
import ./calendar
import ./controller { Controller, Load, Rule }
import ./fleet { Fleet }
import ./grants { Ledger }
import ./plan { Plan, Seconds }
import ./traffic { Traffic }

// What the controller did at the start of a minute.
pub data Change {
  launched: Int = 0,
  is_for_appeal: Bool = false,
  retired: Int = 0,
  lost_paid_minutes: Int = 0,
}

// Everything that happened in one minute.
pub data Step {
  minute: Int,
  change: Change,
  servers: Int,  // This includes those that are starting.
  charged: Int,
  real_money: Int,
  capacity: Int,
  load: Load,
  reading: Int?,
  is_slow: Bool,
}

pub type Simulation {
  pub readonly minute: Int,  // This is the next one to be stepped.
  pub readonly backlog: Int = 0,
  pub readonly fleet: Fleet,
  pub readonly ledger: Ledger,
  pub readonly controller: Controller,
  traffic: Traffic,
  slow_after_seconds: Seconds,
}
  claim @controller.rule.servers <= @fleet.servers.size <= @controller.rule.most_servers()

pub fn Simulation.new(plan: Plan, rule: Rule) -> Simulation {
  // Only a warm start has servers that skip their startup.
  claim every server in result.fleet.servers {
    server.age == 0 and server.is_inherited == not plan.cold_start
  }

  Simulation {
    minute: plan.first_minute(),
    fleet: Fleet(
      plan.server_type(rule.server_type),
      rule.servers,
      is_inherited: not plan.cold_start,
    ),
    ledger: Ledger(plan.grants),
    controller: Controller(rule),
    traffic: Traffic(plan.start, plan.traffic, plan.appeals),
    slow_after_seconds: plan.slow_after_seconds,
  }
}

// Launches or retires servers, bills them, serves requests, and lets the controller take a reading.
pub fn Simulation.step(edit self) -> Step {
  claim result.minute == old @minute and @minute == old @minute + 1

  // No request is lost or invented, and none waits while a server could take it.
  claim result.load.backlog == @backlog == old @backlog + result.load.arrived - result.load.served
  claim @backlog >= 0
  claim @backlog == 0 or result.load.served == result.capacity

  // Each unit that's charged is paid once, by a grant or with real money.
  claim result.charged == (old @ledger).balances.sum() - @ledger.balances.sum() + result.real_money

  // A grant pays nothing once the midnight that ends its last day has come.
  claim @ledger.grants == (old @ledger).grants
  claim every i, grant in @ledger.grants {
    if result.minute >= (grant.expires.day_number() + 1) * 24 * 60 {
      @ledger.balances[i] == (old @ledger).balances[i]
    }
  }

  minute = @minute
  lead_minutes = @controller.rule.appeals?.lead_minutes else 0
  change = resize(edit @fleet, edit @controller, @traffic.is_appeal_near(minute, lead_minutes))

  charged = @fleet.charge()
  real_money = @ledger.pay(charged, calendar.date_of(minute), @fleet.kind.name)

  arrived = @traffic.requests_at(minute)
  running = @fleet.running()
  capacity = @fleet.capacity()
  served = @fleet.work(@backlog + arrived).sum()
  @backlog += arrived - served

  // This leaves out a server that has only just finished starting.
  allowance = @fleet.allowance_of(running)
  load = Load { running, arrived, served, backlog: @backlog, allowance }
  reading = @controller.observe(load, @fleet.kind)
  is_slow = @backlog * 60 > capacity * @slow_after_seconds
  @minute += 1
  Step {
    minute,
    change,
    servers: @fleet.servers.size,
    charged,
    real_money,
    capacity,
    load,
    reading,
    is_slow,
  }
}

fn resize(edit fleet: Fleet, edit controller: Controller, is_appeal_near: Bool) -> Change {
  count = fleet.servers.size
  wanted = controller.wanted_servers(fleet, is_appeal_near)
  if wanted == count { return Change {} }

  controller.note_change()
  if wanted < count {
    return Change { retired: count - wanted, lost_paid_minutes: fleet.retire(count - wanted) }
  }

  fleet.launch(wanted - count)
  Change {
    launched: wanted - count,
    is_for_appeal: count < controller.rule.fewest_servers(is_appeal_near),
  }
}
