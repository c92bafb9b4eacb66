import ./samples { january }

fn grant(name: Str, amount: Amount, last_day: Int) -> Grant {
  Grant { name, amount, expires: january(last_day) }
}

test "a charge draws on the soonest grant, then the next, then real money" {
  var ledger = Ledger([grant("late", 10, 20), grant("soon", 5, 10)])
  expect ledger.grants.map(it => it.name) == ["soon", "late"]
  expect ledger.pay(3, january(1), "micro") == 0 and ledger.balances == [2, 10]
  expect ledger.pay(3, january(1), "micro") == 0 and ledger.balances == [0, 9]
  expect ledger.pay(12, january(1), "micro") == 3 and ledger.balances == [0, 0]
}

test "a grant pays from its first day to its last, and on no other" {
  var ledger = Ledger([Grant { ..grant("a", 10, 10), starts: january(5) }])
  expect [4, 5, 10, 11].map(day => ledger.pay(1, january(day), "micro")) == [1, 0, 0, 1]
}

test "a grant for other servers is passed over" {
  var ledger = Ledger([Grant { ..grant("a", 9, 10), only_for: ["small"] }, grant("b", 9, 20)])
  expect ledger.pay(1, january(1), "micro") == 0 and ledger.balances == [9, 8]
  expect ledger.pay(1, january(1), "small") == 0 and ledger.balances == [8, 8]
}

test "a charge that belongs to no server passes over a grant that's limited to servers" {
  var ledger = Ledger([Grant { ..grant("a", 9, 10), only_for: ["micro"] }, grant("b", 5, 20)])
  expect ledger.pay(3, january(1), none) == 0 and ledger.balances == [9, 2]
  expect ledger.pay(3, january(1), none) == 1 and ledger.balances == [9, 0]
}

test "of grants that expire together, the first listed pays first" {
  var ledger = Ledger([grant("z", 9, 10), grant("a", 5, 10)])
  expect ledger.pay(1, january(1), "micro") == 0 and ledger.balances == [8, 5]
}

test "with no grants, everything takes real money" {
  var ledger = Ledger([])
  expect ledger.pay(7, january(1), "micro") == 7
}
