// A slow and obvious version of the simulation, which moves one request and one unit of money at a
// time. It must call none of the program's logic.
import ./controller { Rule }
import ./draws
import ./fleet { ServerType }
import ./plan { Plan }
import ./traffic { Appeal }

pub data Minute {
  servers: Int,
  lost_paid_minutes: Int,
  running: Int,
  arrived: Int,
  capacity: Int,
  served: Int,
  backlog: Int,
  abandoned: Int,
  appeal: Int?,  // This is a position in the plan's list.
  allowance: Int,
  reading: Int?,
  charged: Int,
  real_money: Int,
  is_slow: Bool,
}

type Machine { ready_at: Int, paid_until: Int, allowance: Int, handled: Int = 0 }

pub type Model {
  plan: Plan,
  rule: Rule,
  kind: ServerType,
  now: Int = 0,
  machines: List<Machine>,
  pub balances: Map<Text, Int>,
  backlog: Int = 0,
  readings: List<Int?> = [],  // These are the ones since the last change.
  changed_at: Int? = none,
}

pub fn Model.new(plan: Plan, rule: Rule) -> Model {
  kind = plan.server_types.filter(it => it.name == rule.server_type)[0]
  first = Machine {
    ready_at: if plan.cold_start { kind.startup_minutes } else { 0 },
    paid_until: 0,
    allowance: kind.launch_burst_requests,
  }

  var model = Model {
    plan,
    rule,
    kind,
    machines: List.filled(rule.servers, first),
    balances: Map.of(plan.grants, grant => (grant.name, Int(grant.amount))),
  }

  if not plan.cold_start and rule.appeals is some(it) {
    for appeal in plan.appeals {
      has_ended = model.minutes_into(appeal) >= appeal.minutes
      head_start = model.minutes_into(appeal) + it.lead_minutes
      if not has_ended and head_start > 0 and head_start >= kind.startup_minutes {
        model.machines = List.filled(it.servers, first)
      }
    }
  }

  model
}

fn Model.minutes_into(self, appeal: Appeal) -> Int {
  days = appeal.date.day - @plan.start.day
  @now - days * 1440 - (appeal.at?.hour else 0) * 60 - (appeal.at?.minute else 0)
}

fn Model.arrivals(self) -> Int {
  rates = @plan.traffic.requests_per_minute
  var arrived: Int = rates[@now / @plan.traffic.step_minutes % rates.size]
  for appeal in @plan.appeals {
    elapsed = @minutes_into(appeal)
    if elapsed < 0 or elapsed >= appeal.minutes { continue }
    faded = if appeal.fades { elapsed } else { 0 }
    arrived += appeal.extra_requests_per_minute * (appeal.minutes - faded) / appeal.minutes
  }

  arrived
}

fn Model.youngest_appeal(self) -> Int? {
  var youngest: Int? = none, least = Int.max_value()
  for position, appeal in @plan.appeals {
    elapsed = @minutes_into(appeal)
    if 0 <= elapsed < appeal.minutes and elapsed < least {
      youngest = position
      least = elapsed
    }
  }

  youngest
}

fn Model.control(edit self) {
  rule = @rule
  kind = @kind
  before = @machines.size
  fresh = Machine {
    ready_at: @now + kind.startup_minutes,
    paid_until: @now,
    allowance: kind.launch_burst_requests,
  }

  var fewest: Int = rule.servers
  if rule.appeals is some(it)
      and @plan.appeals.any(appeal => -it.lead_minutes <= @minutes_into(appeal) < appeal.minutes) {
    fewest = it.servers
  }

  if before < fewest {
    while @machines.size < fewest { @machines.push(fresh) }
  } else if rule.scaling is some(scaling) {
    recent = @readings.last_items(scaling.for_minutes).filter_map(reading => reading)
    is_cooling = @changed_at is some(then) and @now < then + scaling.cooldown_minutes
    if is_cooling or recent.size < scaling.for_minutes { return }
    for _ in 0..scaling.step {
      is_paid_for = scaling.use_paid_time and @machines[@machines.size - 1].paid_until > @now
      if recent.all(it => it >= scaling.add_at) and @machines.size < scaling.max_servers {
        @machines.push(fresh)
      }

      if recent.all(it => it < scaling.retire_below)
          and @machines.size > fewest
          and not is_paid_for {
        _ = @machines.pop()
      }
    }
  } else {
    @machines.truncate(fewest)
  }

  if @machines.size != before {
    @changed_at = @now
    @readings.clear()
  }
}

// Returns false if the unit takes real money.
fn Model.pay_one_unit(edit self, is_for_server: Bool) -> Bool {
  today = @plan.start.day + @now / 1440
  usable = @plan.grants.filter(grant => {
    (grant.starts?.day else 1) <= today <= grant.expires.day
      and (grant.only_for is none
        or is_for_server and grant.only_for is some(names) and names.has(@rule.server_type))
      and @balances.get(grant.name) != 0
  })

  soonest = usable.min_by(grant => grant.expires.day) else return false
  @balances.get_or_insert(soonest.name, 0) -= 1
  true
}

// Works off the backlog a second at a time, with the servers that are up. It counts sixtieths of a
// request, so that a rate for a minute is also one for a second. It returns the number of requests
// that aren't finished in time.
fn Model.left_after(self, seconds: Int) -> Int {
  var waiting = @backlog * 60
  for machine in @machines {
    if machine.ready_at > @now { continue }
    var allowance = machine.allowance * 60
    for _ in 0..seconds {
      if waiting <= 0 { return 0 }
      burst = min(allowance, @kind.peak_per_minute - @kind.baseline_per_minute)
      allowance -= burst
      waiting -= @kind.baseline_per_minute + burst
    }
  }

  max(waiting, 0).ceil_div(60)
}

pub fn Model.step(edit self) -> Minute {
  paid_until = @machines.map(machine => machine.paid_until)
  @control()
  lost_paid_minutes = paid_until[min(@machines.size, paid_until.size)..].sum(end => end - @now)
  @bill_and_work(@arrivals(), lost_paid_minutes)
}

fn Model.bill_and_work(edit self, arrived: Int, lost_paid_minutes: Int) -> Minute {
  kind = copy @kind
  var charged = 0, real_money = 0
  for edit machine in @machines {
    machine.handled = 0
    if machine.paid_until == @now {
      machine.paid_until += kind.billing_minutes
      charged += kind.price
    }
  }

  // The day's other costs are paid before the servers are.
  other_costs = if @now % 1440 == 0 { @plan.other_costs_per_day } else { 0 }
  charged += other_costs
  for unit in 0..charged {
    if not @pay_one_unit(is_for_server: unit >= other_costs) { real_money += 1 }
  }

  @backlog += arrived
  var served = 0, capacity = 0
  for round in 0..kind.peak_per_minute {
    for edit machine in @machines {
      if machine.ready_at > @now or round >= kind.baseline_per_minute + machine.allowance {
        continue
      }

      capacity += 1
      if @backlog > 0 {
        @backlog -= 1
        machine.handled += 1
        served += 1
      }
    }
  }

  var running = 0, spent = 0
  for edit machine in @machines {
    if machine.ready_at > @now { continue }
    machine.allowance += kind.baseline_per_minute - machine.handled
    if machine.allowance > kind.burst_requests { machine.allowance = kind.burst_requests }
    running += 1
    spent += kind.burst_requests - machine.allowance
  }

  is_slow = @left_after(@plan.slow_after_seconds) > 0
  abandoned = if @plan.abandon_after_seconds is some(seconds) { @left_after(seconds) } else { 0 }
  @backlog -= abandoned
  appeal = @youngest_appeal()

  @readings.push(
    if running > 0 and @rule.scaling is some(scaling) {
      match scaling.watch {
        :cpu => 100 * served / running / kind.peak_per_minute
        :traffic => 100 * arrived / running / kind.baseline_per_minute
        :backlog => @backlog / running
        :burst_spent => 100 * spent / running / kind.burst_requests
      }
    } else {
      none
    }
  )

  @now += 1
  Minute {
    servers: @machines.size,
    lost_paid_minutes,
    running,
    arrived,
    capacity,
    served,
    backlog: @backlog,
    abandoned,
    appeal,
    allowance: running * kind.burst_requests - spent,
    reading: @readings[@readings.size - 1],
    charged,
    real_money,
    is_slow,
  }
}

// Returns the appeals that are under way in none of the minutes that a plan steps through.
pub fn untried_appeals(plan: Plan) -> List<Appeal> {
  var model = Model(plan, plan.rules[0]), untried = copy plan.appeals
  for now in 0..draws.length_of(plan) {
    model.now = now
    untried.retain(appeal => not 0 <= model.minutes_into(appeal) < appeal.minutes)
  }

  untried
}

// What one rule comes to over a whole plan.
pub data Summary {
  name: Text,
  first_servers: Int,
  minutes: List<Minute>,
  balances: Map<Text, Int>,
  first_real_money: Int?,  // This counts minutes from the start.
}

pub fn summarize(plan: Plan, rule: Rule) -> Summary {
  var model = Model(plan, rule)
  first_servers = model.machines.size
  minutes = List.filled_by(draws.length_of(plan), _ => model.step())
  balances = copy model.balances
  var first_real_money = minutes.find_where(minute => minute.real_money > 0)

  // Once every grant has expired, other costs or a server's price are sure to need real money.
  has_costs = plan.other_costs_per_day > 0 or model.kind.price > 0
  ends_early = plan.end is some(end) and plan.grants.any(grant => grant.expires > end)
  while first_real_money is none and not ends_early and has_costs {
    if model.step().real_money > 0 { first_real_money = model.now - 1 }
  }

  Summary { name: rule.name, first_servers, minutes, balances, first_real_money }
}

pub fn Summary.slow_minutes(self) -> Int { @minutes.count(minute => minute.is_slow) }

pub fn Summary.abandoned(self) -> Int { @minutes.sum(minute => minute.abandoned) }

pub fn Summary.abandoned_during(self, appeal: Int?) -> Int {
  @minutes.sum(minute => if minute.appeal == appeal { minute.abandoned } else { 0 })
}

pub fn Summary.charged(self) -> Int { @minutes.sum(minute => minute.charged) }

pub fn Summary.real_money(self) -> Int { @minutes.sum(minute => minute.real_money) }

pub fn Summary.is_responsive(self, plan: Plan) -> Bool {
  if @slow_minutes() > plan.slow_minutes_allowed { return false }
  if plan.abandoned_allowed is some(allowed) { @abandoned() <= allowed } else { @abandoned() == 0 }
}

// After the first rise in the number of servers, each fall that's followed by a rise ends a cycle.
pub fn Summary.cycle_count(self) -> Int {
  var turns = "", servers = @first_servers
  for minute in @minutes {
    if minute.servers != servers {
      turns += if minute.servers > servers { "+" } else { "-" }
    }

    servers = minute.servers
  }

  (turns.cut('+').1 else "").count("-+")
}

// A cycle's minutes: its first launch, its last retirement, and the launch that ends it.
pub data Span { began: Int, stop: Int, restart: Int }

pub fn Summary.change_at(self, minute: Int) -> Int {
  @minutes[minute].servers - if minute == 0 { @first_servers } else { @minutes[minute - 1].servers }
}

pub fn Summary.spans(self) -> List<Span> {
  changes =
    List.filled_by(@minutes.size, minute => minute).filter(minute => @change_at(minute) != 0)
  first_launch = changes.find_where(minute => @change_at(minute) > 0) else return []
  var spans = List<Span>()
  for i in first_launch + 1..changes.size {
    (stop, restart) = (changes[i - 1], changes[i])
    if @change_at(stop) < 0 and @change_at(restart) > 0 {
      spans.push(Span { began: spans.last()?.restart else changes[first_launch], stop, restart })
    }
  }

  spans
}

// Returns the reading that a cycle would have restarted on, had traffic only fallen since the stop.
pub fn reading_without_rise(plan: Plan, rule: Rule, span: Span) -> Int? {
  var model = Model(plan, rule), rate = 0
  for _ in 0..span.stop { rate = model.step().arrived }
  model.control()
  var reading: Int? = none
  for _ in span.stop..span.restart {
    rate = min(rate, model.arrivals())
    reading = model.bill_and_work(rate, lost_paid_minutes: 0).reading
  }

  reading
}

// Returns true if the first rule has to be ranked above the second.
fn beats(one: Summary, other: Summary, plan: Plan) -> Bool {
  if one.is_responsive(plan) != other.is_responsive(plan) { return one.is_responsive(plan) }

  paid_minutes = [one, other].map(
    it => it.minutes.find_where(minute => minute.real_money > 0) else it.minutes.size
  )
  longer_lasting = paid_minutes[0] - paid_minutes[1]
  less_real_money = other.real_money() - one.real_money()
  less_slow = other.slow_minutes() - one.slow_minutes()
  cheaper = other.charged() - one.charged()
  fewer_abandoned = other.abandoned() - one.abandoned()
  leads = if one.is_responsive(plan) {
    [longer_lasting, less_real_money, fewer_abandoned, less_slow, cheaper]
  } else {
    [fewer_abandoned, less_slow, longer_lasting, less_real_money, cheaper]
  }

  leads.first_where(lead => lead != 0) is some(lead) and lead > 0
}

// Each rule goes in below all the earlier ones that it doesn't beat.
pub fn ranking(plan: Plan) -> List<Summary> {
  var ranked = List<Summary>()
  for rule in plan.rules {
    summary = summarize(plan, rule)
    place = ranked.count(earlier => not beats(summary, earlier, plan))
    ranked.insert(place, summary)
  }

  ranked
}
