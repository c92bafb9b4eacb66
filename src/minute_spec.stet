// The terms in which `Simulation.step` claims a minute's rules. They're worded apart from the code
// that they check, and mustn't be merged with it.
import ./fleet { Fleet, Server, ServerType }
import ./grants { Grant }
import ./simulation { Simulation, Step }

// A grant is good from the midnight that begins its first day to the one that ends its last, for
// the server types that it names. Other costs have no type, so one that names any isn't good for
// them. This is worded without the calendar's and the ledger's code.
pub spec fn may_pay(grant: Grant, minute: Int, server_type: Str?) -> Bool {
  minute < (grant.expires.day_number() + 1) * 24 * 60
    and (if grant.starts is some(first_day) { first_day.day_number() * 24 * 60 <= minute })
    and (if grant.only_for is some(names) {
      any name in names { name == server_type }
    })
}

// Returns true if one charge could take the grants from these balances to those. Only a grant that
// may pay loses any, and while it has credit left, neither a later one nor real money is touched.
spec fn is_paid_in_order(
  charge: Int,
  minute: Int,
  server_type: Str?,
  grants: [Grant],
  before: [Int],
  after: [Int],
) -> Bool {
  paid = before.sum() - after.sum()
  before.size == grants.size == after.size and paid <= charge and every i, grant in grants {
    if not may_pay(grant, minute, server_type) {
      after[i] == before[i]
    } else {
      0 <= after[i] <= before[i]
        and if after[i] > 0 {
          paid == charge and every j, later in grants {
            if later.expires > grant.expires { after[j] == before[j] }
          }
        }
    }
  }
}

pub spec fn other_costs_due(before: Simulation) -> Int {
  if before.minute.floor_mod(24 * 60) == 0 { before.other_costs_per_day } else { 0 }
}

// The other costs are a charge for no server, and find the grants as the minute began.
pub spec fn pays_other_costs_in_order(before: Simulation, step: Step) -> Bool {
  is_paid_in_order(
    other_costs_due(before),
    step.minute,
    none,
    before.ledger.grants,
    before.ledger.balances,
    step.after_other_costs,
  )
}

// The servers' bill finds the grants as the other costs left them.
pub spec fn pays_for_servers_in_order(before: Simulation, after: Simulation, step: Step) -> Bool {
  is_paid_in_order(
    step.charged - other_costs_due(before),
    step.minute,
    after.controller.rule.server_type,
    after.ledger.grants,
    step.after_other_costs,
    after.ledger.balances,
  )
}

// Returns the price of every increment that a server's life entered in the last minute, whether or
// not it had started.
pub spec fn servers_bill(after: Fleet) -> Int {
  increment = after.kind.billing_minutes
  after.kind.price * after.servers.sum(server => {
    server.age.ceil_div(increment) - (server.age - 1).ceil_div(increment)
  })
}

// Returns a server as a minute's work finds it: one that was there before, or else a new one.
spec fn server_at(before: Fleet, position: Int) -> Server {
  before.servers.get(position)
    else Server { age: 0, allowance: before.kind.launch_burst_requests, is_inherited: false }
}

// Each server's age counts its minutes since launch, and none comes to skip its startup.
pub spec fn ages_every_server(before: Fleet, after: Fleet) -> Bool {
  every i, server in after.servers {
    was = server_at(before, i)
    server.age == was.age + 1 and server.is_inherited == was.is_inherited
  }
}

spec fn is_starting(server: Server, kind: ServerType) -> Bool {
  not server.is_inherited and server.age < kind.startup_minutes
}

// Returns the most requests that a server may handle in a minute.
spec fn work_limit(server: Server, kind: ServerType) -> Int {
  if is_starting(server, kind) { return 0 }
  min(kind.peak_per_minute, kind.baseline_per_minute + server.allowance)
}

pub spec fn total_work_limit(before: Fleet, servers: Int) -> Int {
  range_list(0, servers).sum(i => work_limit(server_at(before, i), before.kind))
}

// No server is over its limit, and requests wait only when every one is at it.
pub spec fn works_within_limits(before: Fleet, step: Step) -> Bool {
  every i, handled in step.handled {
    limit = work_limit(server_at(before, i), before.kind)
    0 <= handled <= limit and (step.load.backlog + step.abandoned == 0 or handled == limit)
  }
}

// Work above the baseline is paid for from the allowance, and only a started server earns any.
pub spec fn settles_allowances(before: Fleet, after: Fleet, step: Step) -> Bool {
  kind = after.kind
  every i, handled in step.handled {
    was = server_at(before, i)
    after.servers[i].allowance
      == if is_starting(was, kind) {
        was.allowance
      } else {
        min(was.allowance + kind.baseline_per_minute - handled, kind.burst_requests)
      }
  }
}

// Returns the sixtieths of a request that the servers which worked in the last minute could handle
// in this time, each at its peak until its allowance runs out, and then at its baseline.
pub spec fn sixtieths_cleared(after: Fleet, seconds: Int) -> Int {
  kind = after.kind
  after.servers.sum(server => {
    if is_starting(Server { ..server, age: server.age - 1 }, kind) {
      0
    } else {
      kind.baseline_per_minute * seconds
        + min((kind.peak_per_minute - kind.baseline_per_minute) * seconds, server.allowance * 60)
    }
  })
}
