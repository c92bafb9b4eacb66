import ./samples { micro }

const by_backlog = Scaling { watch: :backlog, add_at: 10, retire_below: 5, max_servers: 4 }

fn rule_with(scaling: Scaling?) -> Rule {
  Rule { name: "rule", server_type: "micro", servers: 1, scaling }
}

// Gives the controller one reading a minute, and returns the number of servers after each.
fn sizes_after(rule: Rule, readings: [Int]) -> List<Int> {
  var controller = Controller(rule), servers = Fleet(micro(), 1, is_inherited: true)
  var sizes = List<Int>()
  for backlog in readings {
    _ = servers.work(0)
    _ = controller.observe(
      Load { running: 1, arrived: 0, served: 0, backlog, allowance: 0 },
      micro(),
    )
    change = controller.wanted_servers(servers, is_appeal_near: false) - servers.servers.size
    if change > 0 { servers.launch(change) } else { _ = servers.retire(-change) }
    if change != 0 { controller.note_change() }
    sizes.push(servers.servers.size)
  }

  sizes
}

test "each kind of reading" {
  load = Load { running: 2, arrived: 30, served: 45, backlog: 7, allowance: 50 }
  expect Watch.all.map(watch => watch.reading(load, micro()) else -1) == [45, 150, 3, 75]
  expect each(Watch.all).reading(Load { ..load, running: 0 }, micro()) is none
}

test "it adds at one threshold and retires below the other, within its limits" {
  expect sizes_after(rule_with(by_backlog), [0, 9, 10, 5, 4, 4]) == [1, 1, 2, 2, 1, 1]
  expect sizes_after(rule_with(Scaling { ..by_backlog, step: 2 }), [10, 10, 10, 0, 0])
    == [3, 4, 4, 2, 1]
}

test "readings have to agree for long enough, and start again after a change" {
  rule = rule_with(Scaling { ..by_backlog, for_minutes: 2 })
  expect sizes_after(rule, [10, 9, 10, 10, 10, 10]) == [1, 1, 1, 2, 2, 3]
}

test "changes are a cooldown apart" {
  rule = rule_with(Scaling { ..by_backlog, cooldown_minutes: 3 })
  expect sizes_after(rule, [10, 10, 10, 10, 0, 0, 0]) == [2, 2, 2, 3, 3, 3, 2]
}

test "a server can be kept until its paid time is used" {
  rule = rule_with(Scaling { ..by_backlog, use_paid_time: true })
  expect sizes_after(rule, [10, 0, 0, 0, 0, 0]) == [2, 2, 2, 2, 2, 1]
}

test "a rule that doesn't scale still prepares for an appeal" {
  rule = Rule { ..rule_with(none), appeals: Preparation { servers: 3, lead_minutes: 0 } }
  expect Controller(rule).wanted_servers(Fleet(micro(), 1, true), is_appeal_near: true) == 3
  expect Controller(rule).wanted_servers(Fleet(micro(), 3, true), is_appeal_near: false) == 1
}
