// The servers that one rule runs: their startup, their burst allowances and their bills.
import json { Json }
import ./balancer
import ./calendar { Minutes, PositiveMinutes }
import ./grants { Amount }
import ./minute_spec { sixtieths_cleared }
import ./traffic { Requests }

// A server can always handle its baseline. Each request above that spends one from its allowance,
// and each one that it falls short puts one back, up to `burst_requests`.
pub data ServerType {
  name: Text,
  baseline_per_minute: Requests,
  peak_per_minute: Requests,
  burst_requests: Requests,
  launch_burst_requests: Requests = 0,  // This is a new server's allowance.
  startup_minutes: Minutes,
  billing_minutes: PositiveMinutes,
  price: Amount,  // This is charged for each billing increment.
}
  where baseline_per_minute >= 1, "baseline_per_minute must be at least 1",
    baseline_per_minute <= peak_per_minute, "baseline_per_minute is above peak_per_minute",
    launch_burst_requests <= burst_requests, "launch_burst_requests is above burst_requests"

ServerType is Json

pub data Server {
  age: Int,  // This counts the minutes since launch.
  allowance: Int,
  is_inherited: Bool,  // It was already running when the plan began.
}

// Returns true if it can work in the coming minute.
pub fn Server.has_started(self, kind: ServerType) -> Bool {
  @is_inherited or @age >= kind.startup_minutes
}

// Returns true if it had started before the minute that has just been worked. `Fleet.work` has aged
// it since, so this has `>` where `has_started` has `>=`. The two differ for a server that has only
// just finished starting.
fn Server.worked_last_minute(self, kind: ServerType) -> Bool {
  @is_inherited or @age > kind.startup_minutes
}

// Returns the most requests that it could handle in the coming minute.
pub fn Server.capacity(self, kind: ServerType) -> Int {
  // Once it has started, only its peak or its allowance holds a server back.
  claim if @is_inherited or @age >= kind.startup_minutes {
    result == kind.peak_per_minute or result == kind.baseline_per_minute + @allowance
  }

  if not @has_started(kind) { return 0 }
  min(kind.peak_per_minute, kind.baseline_per_minute + @allowance)
}

// Returns the time that has been paid for and not yet used.
pub fn Server.paid_minutes_left(self, kind: ServerType) -> Int {
  (-@age).floor_mod(kind.billing_minutes)
}

pub type Fleet {
  pub readonly kind: ServerType,
  pub readonly servers: List<Server>,  // The oldest comes first.
}
  claim every server in @servers { 0 <= server.allowance <= @kind.burst_requests }
  claim every server in @servers { server.age >= 0 }

pub fn Fleet.new(kind: ServerType, count: Size, is_inherited: Bool) -> Fleet {
  server = Server { age: 0, allowance: kind.launch_burst_requests, is_inherited }
  Fleet { kind, servers: List.filled(count, server) }
}

pub fn Fleet.launch(edit self, count: Size) {
  claim @servers.size == (old @servers).size + count
  claim @servers[..(old @servers).size] == old @servers
  claim every server in @servers[(old @servers).size..] {
    server.age == 0 and not server.is_inherited and server.allowance == @kind.launch_burst_requests
  }

  @servers.grow_by(count, Server {
    age: 0,
    allowance: @kind.launch_burst_requests,
    is_inherited: false,
  })
}

// Retires the newest servers, and returns the paid minutes that this throws away.
pub fn Fleet.retire(edit self, count: Size) -> Int {
  require count <= @servers.size
  claim @servers == (old @servers)[..(old @servers).size - count]

  retired = @servers.split_off(@servers.size - count)
  retired.sum(server => server.paid_minutes_left(@kind))
}

// Returns the charge for the billing increments that begin in the coming minute.
pub fn Fleet.charge(self) -> Int {
  // Whether or not it has started, a server is billed for each increment that its life touches.
  claim result
    == @kind.price * @servers.sum(server => {
      (server.age + 1).ceil_div(@kind.billing_minutes) - server.age.ceil_div(@kind.billing_minutes)
    })

  // That includes a server's first increment.
  claim result >= @kind.price * @servers.count(server => server.age == 0)

  @kind.price * @servers.count(server => server.paid_minutes_left(@kind) == 0)
}

pub fn Fleet.running(self) -> Int { @servers.count(server => server.has_started(@kind)) }

pub fn Fleet.capacity(self) -> Int { @servers.sum(server => server.capacity(@kind)) }

// Returns true if the servers that worked in the last minute could handle this many more requests
// in time.
pub fn Fleet.can_clear(self, requests: Int, seconds: Size) -> Bool {
  claim if requests == 0 { result }

  // Only a server that worked counts, and working has aged it by a minute since it started.
  claim if result and requests > 0 {
    any server in @servers { server.is_inherited or server.age > @kind.startup_minutes }
  }

  claim if result and seconds <= 60 { requests <= @capacity() }

  requests == 0 or requests <= @most_cleared(seconds)
}

// Returns how many of the waiting requests give up, because they can't be cleared in time. If
// there's no time limit, none do.
pub fn Fleet.abandoned(self, waiting: Int, after_seconds: Size?) -> Int {
  seconds = after_seconds else return 0
  if waiting == 0 { 0 } else { max(waiting - @most_cleared(seconds), 0) }
}

// Returns the most whole requests that the servers which worked in the last minute could handle in
// this time. Each can keep up its peak only for as long as its allowance lasts.
fn Fleet.most_cleared(self, seconds: Size) -> Int {
  claim 0 <= result and result * 60 <= sixtieths_cleared(self, seconds) < (result + 1) * 60

  sixtieths = @servers.sum(server => {
    if server.worked_last_minute(@kind) {
      min(
        @kind.peak_per_minute * seconds,
        @kind.baseline_per_minute * seconds + server.allowance * 60,
      )
    } else {
      0
    }
  })

  sixtieths / 60
}

// Returns the total allowance of the oldest servers, which are the first to have started.
pub fn Fleet.allowance_of(self, oldest: Size) -> Int {
  @servers[..oldest].sum(server => server.allowance)
}

// Works for one minute, which ages every server, and returns the requests that each one handled.
pub fn Fleet.work(edit self, requests: Int) -> List<Int> {
  require requests >= 0
  claim @kind == old @kind and result.size == @servers.size == (old @servers).size
  claim result.sum() == min(requests, (old self).capacity())
  claim every i, was in old @servers {
    @servers[i].age == was.age + 1 and @servers[i].is_inherited == was.is_inherited
  }

  // A server handles no work until it has started.
  claim every i, was in old @servers {
    if not was.is_inherited and was.age < @kind.startup_minutes { result[i] == 0 }
  }

  // It stays within its peak, and pays from its allowance for all that's above its baseline.
  claim every i, was in old @servers {
    0 <= result[i] <= @kind.peak_per_minute
      and @servers[i].allowance <= was.allowance + @kind.baseline_per_minute - result[i]
  }

  // If any request is left waiting, every server has done all that it could.
  claim if result.sum() < requests {
    every i, was in old @servers { result[i] == was.capacity(@kind) }
  }

  // It earns what it leaves of its baseline, up to its full allowance, but not while it's starting.
  claim every i, was in old @servers {
    @servers[i].allowance
      == if was.is_inherited or was.age >= @kind.startup_minutes {
        min(was.allowance + @kind.baseline_per_minute - result[i], @kind.burst_requests)
      } else {
        was.allowance
      }
  }

  shares = balancer.share_out(requests, @servers.map(server => server.capacity(@kind)))
  for i, share in shares {
    edit server = @servers[i]
    if server.has_started(@kind) {
      server.allowance =
        min(server.allowance + @kind.baseline_per_minute - share, @kind.burst_requests)
    }

    server.age += 1
  }

  shares
}
