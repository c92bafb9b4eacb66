// Spreads a minute's requests over the servers, as a load balancer would.

// Returns each server's share. Shares are as even as the capacities allow, and the earliest servers
// get any odd requests.
pub fn share_out(requests: Int, capacities: [Int]) -> List<Int> {
  require requests >= 0, every capacity in capacities { capacity >= 0 }
  claim result.size == capacities.size
  claim every i in 0..capacities.size { 0 <= result[i] <= capacities[i] }

  // No request is invented, and none waits while a server could take it.
  claim result.sum() == min(requests, capacities.sum())

  if capacities.sum() <= requests { return copy capacities }

  level = highest_level(requests, capacities)
  var shares = capacities.map(capacity => min(capacity, level))
  var odd = requests - shares.sum()
  for i, capacity in capacities {
    invariant shares.size == capacities.size and shares.sum() + odd == requests

    // Enough of the servers that are left have room for the odd requests.
    invariant 0
      <= odd
      <= capacities[i..].sum(it => min(it, level + 1)) - capacities[i..].sum(it => min(it, level))

    if odd > 0 and capacity > level {
      shares[i] += 1
      odd -= 1
    }
  }

  shares
}

// Returns the most that every server can be offered without running out of requests.
fn highest_level(requests: Int, capacities: [Int]) -> Int {
  require 0 <= requests < capacities.sum(), every capacity in capacities { capacity >= 0 }
  claim result >= 0
  claim capacities.sum(capacity => min(capacity, result)) <= requests
  claim capacities.sum(capacity => min(capacity, result + 1)) > requests

  var low = 0, high = capacities.max() else panic("the capacities add up to more than 0")
  while high - low > 1 {
    middle = low + (high - low) / 2
    taken = capacities.sum(capacity => min(capacity, middle))
    if taken <= requests { low = middle } else { high = middle }
  }

  low
}

expect share_out(10, [9, 9, 9]) == [4, 3, 3]
expect share_out(10, [1, 0, 9, 9]) == [1, 0, 5, 4]
expect share_out(99, [1, 2]) == [1, 2]
expect share_out(5, []) == []

test "is the same as dealing the requests out one at a time" (requests: u8, limits: List<u8>) {
  var dealt = List.filled(limits.size, 0), left = Int(requests)
  for _round in 0..256 {
    for i, limit in limits {
      if left > 0 and dealt[i] < limit {
        dealt[i] += 1
        left -= 1
      }
    }
  }

  expect share_out(requests, limits.map(limit => Int(limit))) == dealt
}
