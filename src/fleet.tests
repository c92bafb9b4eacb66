import ./samples { micro }

// Returns what the fleet handles in each of these minutes.
fn Fleet.work_through(edit self, minutes: [Int]) -> List<Int> {
  var handled = List<Int>()
  for requests in minutes { handled.push(@work(requests).sum()) }
  handled
}

test "a new server is billed at once, but neither works nor earns until it has started" {
  var fleet = Fleet(micro(), 1, is_inherited: false)
  expect fleet.charge() == 3
  expect fleet.work_through([7, 7]) == [0, 0] and fleet.allowance_of(1) == 60
  expect fleet.work(7) == [7]
}

test "a server bursts until its allowance is gone, and earns it back up to the limit" {
  var fleet = Fleet(micro(), 1, is_inherited: true)
  expect fleet.work_through([99, 99, 99]) == [50, 30, 10]
  expect fleet.work_through([4, 99]) == [4, 16]
  _ = fleet.work_through([0; 20])
  expect fleet.allowance_of(1) == 100
}

test "each server is billed in whole increments from its own launch" {
  var fleet = Fleet(micro(), 1, is_inherited: true), charges = List<Int>()
  for minute in 0..8 {
    if minute == 2 { fleet.launch(2) }
    charges.push(fleet.charge())
    _ = fleet.work(0)
  }

  expect charges == [3, 0, 6, 0, 0, 3, 0, 6]
}

test "the newest server is retired, and its paid time is lost" {
  var fleet = Fleet(micro(), 1, is_inherited: true)
  _ = fleet.work(0)
  fleet.launch(1)
  _ = fleet.work(0)
  expect fleet.retire(1) == 4
  expect fleet.servers.map(server => server.age) == [2]
}

test "those who stay are the most whole requests that the servers could clear together" {
  // In 9 seconds, a server with no allowance handles 1.5 requests, and one at its peak 7.5.
  var fleet = Fleet(micro(), 3, is_inherited: true)
  expect [0, 22, 23, 100].map(waiting => fleet.abandoned(waiting, 9)) == [0, 0, 1, 78]
  _ = fleet.work_through([999, 999])
  expect [4, 5].map(waiting => fleet.abandoned(waiting, 9)) == [0, 1]
  expect fleet.abandoned(5, 0) == 5 and fleet.abandoned(999, none) == 0
}
