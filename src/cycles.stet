// Finds the cycles in a run, and works out what caused each. A cycle begins when servers are added,
// has at least one retirement, and ends when servers are next added, which begins the next cycle.
import ./controller { Load, Scaling, cpu_reading, traffic_reading }
import ./fleet { Fleet, ServerType }
import ./plan { Seconds }
import ./simulation { Step, serve }

// A restart that comes this soon after a retirement suggests that the lull was too short to act on.
const short_lull_minutes = 60

// If several causes fit a cycle, it gets the first that `Cycle.cause` tries.
pub type Cause =
  | appeal     // The restart was planned for an appeal.
  | throttled  // Servers with no allowance left looked idle, though requests were waiting.
  | startup    // Servers were still starting at the restart, or raised the reading as they started.
  | drained    // The remaining servers' baseline was too little for the traffic.
  | rebound    // The retirement itself took the reading back up.
  | spikes     // Traffic fell, and rose again after a short lull.
  | traffic    // Traffic rose after a long lull, or without having fallen.

// A change in the number of servers, with the minute before it, which the controller acted on.
pub data Turn { minute: Int, servers_after: Int, before: Step }

pub data Rise { from: Int, to: Int }

// A copy of some servers that's given other traffic, and the load of its latest minute.
pub data Replay { fleet: Fleet, load: Load, abandon_after_seconds: Seconds? }

fn Replay.work(edit self, arrived: Int) {
  @load = serve(edit @fleet, @load.backlog, arrived, @abandon_after_seconds).load
}

// The time since a cycle's latest retirement.
pub data Lull {
  stop: Turn,
  is_dip: Bool,  // The traffic that the rule stopped on was below the cycle's busiest until then.
  capped_arrivals: Int = 0,  // No minute counts as busier than the one that the rule stopped on.
  quietest_rate: Int,
  biggest_rise: Rise = Rise { from: 0, to: 0 },
  without_rise: Replay,  // This shows how the servers would have done if traffic had only fallen.
}

fn Lull.new(stop: Turn, busiest_rate: Int, kept: Fleet, abandon_after_seconds: Seconds?) -> Lull {
  load = stop.before.load
  without_rise = Replay { fleet: kept, load, abandon_after_seconds }
  Lull { stop, is_dip: load.arrived < busiest_rate, quietest_rate: load.arrived, without_rise }
}

fn Lull.note_traffic(edit self, rate: Int) {
  @capped_arrivals += min(rate, @stop.before.load.arrived)
  @quietest_rate = min(@quietest_rate, rate)
  @without_rise.work(@quietest_rate)
  if rate - @quietest_rate > @biggest_rise.to - @biggest_rise.from {
    @biggest_rise = Rise { from: @quietest_rate, to: rate }
  }
}

// Returns true if the retirement took a server that was running, and not only ones that were
// starting.
fn Lull.has_fewer_running(self) -> Bool { @stop.servers_after < @stop.before.load.running }

pub data Cycle { began: Int, lull: Lull, restart: Turn, is_for_appeal: Bool }

pub fn Cycle.minutes(self) -> Int { @restart.minute - @began }

pub fn Cycle.lull_minutes(self) -> Int { @restart.minute - @lull.stop.minute }

fn Cycle.cause(self, scaling: Scaling?, kind: ServerType) -> Cause {
  // The volunteer is told of "fewer servers" only if fewer were left than had been running.
  claim if result is :rebound { @lull.stop.servers_after < @lull.stop.before.load.running }

  if @is_for_appeal { return :appeal }

  limits = scaling else panic("a rule that doesn't scale only adds servers for appeals")
  if limits.watch is :cpu and @lull.stop.before.waiting() > 0 { return :throttled }
  if @restart.before.has_starting_server() { return :startup }
  if limits.watch is :backlog | :burst_spent and @kept_too_little_baseline(kind) { return :drained }
  if @is_high_on_lasting_traffic(limits, kind) or @is_high_without_rise(limits, kind) {
    // A retirement that took only servers that were starting can't have raised the reading.
    return if @lull.has_fewer_running() { :rebound } else { :startup }
  }

  if @lull.is_dip and @lull_minutes() <= short_lull_minutes { return :spikes }
  :traffic
}

// Returns the traffic that a retirement is judged by: what the rule stopped on, less however much
// that eased off, on average, before it rose again. A later rush can't make up for quiet minutes.
fn Cycle.lasting_rate(self) -> Int {
  has_risen = @lull.biggest_rise.to > @lull.biggest_rise.from
  if has_risen { @lull.capped_arrivals / @lull_minutes() } else { @lull.stop.before.load.arrived }
}

// This goes by the traffic, since visitors may leave before a backlog reaches add_at.
fn Cycle.kept_too_little_baseline(self, kind: ServerType) -> Bool {
  @lasting_rate() > @lull.stop.servers_after * kind.baseline_per_minute
}

// Returns true if the traffic that lasted would reach add_at on the servers that were kept.
fn Cycle.is_high_on_lasting_traffic(self, scaling: Scaling, kind: ServerType) -> Bool {
  kept = @lull.stop.servers_after
  match scaling.watch {
    :cpu => scaling.reaches_add_at(cpu_reading(@lasting_rate(), kept, kind))
    :traffic => scaling.reaches_add_at(traffic_reading(@lasting_rate(), kept, kind))
    :backlog | :burst_spent => false  // These build up over time, so a rate gives no reading.
  }
}

// Returns true if the reading would have reached add_at with no rise in traffic at all.
fn Cycle.is_high_without_rise(self, scaling: Scaling, kind: ServerType) -> Bool {
  scaling.reaches_add_at(scaling.watch.reading(@lull.without_rise.load, kind))
}

// What one or more cycles cost.
pub data Cost {
  launches: Int = 0,
  hasty_launches: Int = 0,  // These reacted to a reading taken while others were still starting.
  lost_paid_minutes: Int = 0,
  slow_minutes: Int = 0,
}

fn Cost.add(edit self, other: Cost) {
  @launches += other.launches
  @hasty_launches += other.hasty_launches
  @lost_paid_minutes += other.lost_paid_minutes
  @slow_minutes += other.slow_minutes
}

// All of a run's cycles that had one cause.
pub data Group {
  cause: Cause,
  first: Cycle,
  count: Int = 0,
  minutes: Int = 0,
  cost: Cost = Cost {},
}

type OpenCycle {
  began: Int,
  busiest_rate: Int = 0,  // This looks back as far as the minute before it began.
  lull: Lull? = none,
  cost: Cost = Cost {},
}

// It keeps totals and not cycles, since a restless rule can make one every few minutes for years.
pub type Detector {
  scaling: Scaling?,
  kind: ServerType,
  abandon_after_seconds: Seconds?,
  previous: Step? = none,
  open: OpenCycle? = none,
  groups: Map<Cause, Group> = Map(),
}

pub fn Detector.new(
  scaling: Scaling?,
  kind: ServerType,
  abandon_after_seconds: Seconds?,
) -> Detector {
  Detector { scaling, kind, abandon_after_seconds }
}

pub fn Detector.observe(edit self, step: Step) {
  change = step.change
  previous = replace(edit @previous, step)
  turn = previous.map(before => Turn { minute: step.minute, servers_after: step.servers, before })
  if change.launched > 0 {
    if @open is none {
      @open = OpenCycle { began: step.minute }
    } else if turn is some(restart) {
      @close_if_stopped(restart, change.is_for_appeal)
    }
  }

  edit open = @open else return
  if previous is some(before) {
    open.busiest_rate = max(open.busiest_rate, before.load.arrived)
  }

  if change.kept is some(kept) {
    stop = turn else panic("nothing is retired in the first minute")
    open.lull = Lull(stop, open.busiest_rate, kept, @abandon_after_seconds)
  }

  if edit open.lull is some(lull) { lull.note_traffic(step.load.arrived) }

  is_hasty = not change.is_for_appeal and previous is some(before) and before.has_starting_server()
  open.cost.add(Cost {
    launches: change.launched,
    hasty_launches: if is_hasty { change.launched } else { 0 },
    lost_paid_minutes: change.lost_paid_minutes,
    slow_minutes: if step.is_slow { 1 } else { 0 },
  })
}

fn Detector.close_if_stopped(edit self, restart: Turn, is_for_appeal: Bool) {
  open = @open else return
  lull = open.lull else return
  cycle = Cycle { began: open.began, lull, restart, is_for_appeal }
  cause = cycle.cause(@scaling, @kind)
  edit group = @groups.get_or_insert(cause, Group { cause, first: cycle })
  group.count += 1
  group.minutes += cycle.minutes()
  group.cost.add(open.cost)
  @open = OpenCycle { began: restart.minute }
}

// Returns the cycles so far, with the commonest cause first.
pub fn Detector.by_cause(self) -> List<Group> { @groups.values().sorted_by(group => -group.count) }
