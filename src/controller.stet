// Scaling rules, and the controller that follows one to decide how many servers to run.
import json { Json }
import ./calendar { Minutes, PositiveMinutes }
import ./fleet { Fleet, ServerType }

// The limit only keeps totals countable.
pub type ServerCount = Int where 1 <= it <= 10_000
pub type Threshold = Int where 0 <= it <= 1_000_000_000

// What a rule can watch. A higher reading always means that the servers are under more pressure.
pub table Watch | unit: Str {
  cpu           | "% CPU"
  traffic       | "% of baseline"
  backlog       | " waiting per server"
  burst_spent   | "% of burst spent"
}

pub data Scaling {
  watch: Watch,
  add_at: Threshold,
  retire_below: Threshold,
  max_servers: ServerCount,
  step: ServerCount = 1,             // This many servers are added or retired at a time.
  for_minutes: PositiveMinutes = 1,  // This many readings in a row have to agree.
  cooldown_minutes: Minutes = 0,
  use_paid_time: Bool = false,  // A server is only retired as its billing increment ends.
} where retire_below <= add_at, "retire_below is above add_at"

pub fn Scaling.reaches_add_at(self, reading: Int?) -> Bool {
  reading is some(level) and level >= @add_at
}

pub data Preparation { servers: ServerCount, lead_minutes: Minutes }

pub data Rule {
  name: Text,
  server_type: Text,
  servers: ServerCount,  // It never has fewer, and usually begins with this many.
  scaling: Scaling? = none,
  appeals: Preparation? = none,
}
  where if scaling is some(limits) { limits.max_servers >= servers },
    "max_servers is below servers",
    if appeals is some(preparation) { preparation.servers >= servers },
    "appeals.servers is below servers",
    if scaling is some(limits) and appeals is some(preparation) {
      limits.max_servers >= preparation.servers
    }, "max_servers is below appeals.servers"

Rule is Json

pub fn Rule.fewest_servers(self, is_appeal_near: Bool) -> Int {
  if is_appeal_near and @appeals is some(preparation) { preparation.servers } else { @servers }
}

pub fn Rule.most_servers(self) -> Int {
  claim if @scaling is some(scaling) { result == scaling.max_servers }
  claim if @scaling is none { result == (@appeals?.servers else @servers) }

  if @scaling is some(scaling) {
    scaling.max_servers
  } else {
    @fewest_servers(is_appeal_near: true)
  }
}

// What the servers that had started saw in one minute.
pub data Load { running: Int, arrived: Int, served: Int, backlog: Int, allowance: Int }

// Returns the reading, rounded down, or none if there's nothing to measure.
pub fn Watch.reading(self, load: Load, kind: ServerType) -> Int? {
  full_allowance = load.running * kind.burst_requests
  match self {
    :cpu => cpu_reading(load.served, load.running, kind)
    :traffic => traffic_reading(load.arrived, load.running, kind)
    :backlog => ratio(load.backlog, load.running)
    :burst_spent => ratio(100 * (full_allowance - load.allowance), full_allowance)
  }
}

pub fn cpu_reading(served: Int, running: Int, kind: ServerType) -> Int? {
  ratio(100 * served, running * kind.peak_per_minute)
}

pub fn traffic_reading(arrived: Int, running: Int, kind: ServerType) -> Int? {
  ratio(100 * arrived, running * kind.baseline_per_minute)
}

fn ratio(amount: Int, per: Int) -> Int? {
  if per == 0 { none } else { amount / per }
}

pub type Controller {
  pub readonly rule: Rule,
  high_readings: Int = 0,
  low_readings: Int = 0,
  cooldown_left: Int = 0,
}

pub fn Controller.new(rule: Rule) -> Controller { Controller { rule } }

// Returns the number of servers to have in the coming minute, counting those that are starting.
pub fn Controller.wanted_servers(self, fleet: Fleet, is_appeal_near: Bool) -> Int {
  claim result >= @rule.servers
  claim if is_appeal_near and @rule.appeals is some(preparation) { result >= preparation.servers }
  claim if fleet.servers.size <= @rule.most_servers() { result <= @rule.most_servers() }

  count = fleet.servers.size
  fewest = @rule.fewest_servers(is_appeal_near)
  scaling = @rule.scaling else return fewest
  if count < fewest { return fewest }
  if @cooldown_left > 0 { return count }
  if @high_readings >= scaling.for_minutes {
    return max(count, min(count + scaling.step, scaling.max_servers))
  }

  if @low_readings < scaling.for_minutes { return count }

  unpaid = if scaling.use_paid_time { newest_unpaid(fleet) } else { count }
  max(count - min(scaling.step, unpaid), fewest)
}

// Counts the servers, from the newest, that could be retired without losing any paid time.
fn newest_unpaid(fleet: Fleet) -> Size {
  paid = fleet.servers.find_last_where(server => server.paid_minutes_left(fleet.kind) > 0)
  if paid is some(at) { fleet.servers.size - at - 1 } else { fleet.servers.size }
}

// Starts the cooldown, and forgets the readings, which were of another number of servers.
pub fn Controller.note_change(edit self) {
  @high_readings = 0
  @low_readings = 0
  @cooldown_left = @rule.scaling?.cooldown_minutes else 0
}

// Ends a minute, and returns the reading that the rule took in it.
pub fn Controller.observe(edit self, load: Load, kind: ServerType) -> Int? {
  scaling = try @rule.scaling
  reading = scaling.watch.reading(load, kind)
  is_high = scaling.reaches_add_at(reading)
  is_low = reading is some(level) and level < scaling.retire_below
  @high_readings = if is_high { @high_readings + 1 } else { 0 }
  @low_readings = if is_low { @low_readings + 1 } else { 0 }
  if @cooldown_left > 0 { @cooldown_left -= 1 }
  reading
}
