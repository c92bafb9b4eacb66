// Finds the cycles in a run, and works out what caused each. A cycle begins when servers are added,
// has at least one retirement, and ends when servers are next added, which begins the next cycle.
import ./controller { Load, Scaling }
import ./fleet { Fleet, ServerType }
import ./plan { Seconds }
import ./simulation { Step, serve }

// A restart that comes this soon after a retirement suggests that the lull was too short to act on.
const short_lull_minutes = 60

// If several causes fit a cycle, it gets the first.
pub type Cause =
  | appeal     // The restart was planned for an appeal.
  | throttled  // Servers with no allowance left looked idle, though requests were waiting.
  | startup    // Servers were still starting at the restart, or raised the reading as they started.
  | drained    // The remaining servers' baseline was too little for the traffic.
  | rebound    // The retirement itself took the reading back up.
  | spikes     // Traffic fell, and rose again after a short lull.
  | traffic    // Traffic rose after a long lull, or without having fallen.

// A change in the number of servers, with the minute before it, which the controller acted on.
pub data Turn { minute: Int, servers_after: Int, before: Step }

pub data Rise { from: Int, to: Int }

// A copy of some servers that's given other traffic, and the load of its latest minute.
pub data Replay { fleet: Fleet, load: Load, abandon_after_seconds: Seconds? }

fn Replay.work(edit self, arrived: Int) {
  @load = serve(edit @fleet, @load.backlog, arrived, @abandon_after_seconds).load
}

// The time since a cycle's latest retirement.
pub data Lull {
  stop: Turn,
  is_dip: Bool,  // The traffic that the rule stopped on was below the cycle's busiest until then.
  capped_arrivals: Int = 0,  // No minute counts as busier than the one that the rule stopped on.
  quietest_rate: Int,
  biggest_rise: Rise = Rise { from: 0, to: 0 },
  without_rise: Replay,  // This shows how the servers would have done if traffic had only fallen.
}

fn Lull.new(stop: Turn, busiest_rate: Int, kept: Fleet, abandon_after_seconds: Seconds?) -> Lull {
  load = stop.before.load
  without_rise = Replay { fleet: kept, load, abandon_after_seconds }
  Lull { stop, is_dip: load.arrived < busiest_rate, quietest_rate: load.arrived, without_rise }
}

fn Lull.note_traffic(edit self, rate: Int) {
  @capped_arrivals += min(rate, @stop.before.load.arrived)
  @quietest_rate = min(@quietest_rate, rate)
  @without_rise.work(@quietest_rate)
  if rate - @quietest_rate > @biggest_rise.to - @biggest_rise.from {
    @biggest_rise = Rise { from: @quietest_rate, to: rate }
  }
}

pub data Cycle { began: Int, lull: Lull, restart: Turn, is_for_appeal: Bool }

pub fn Cycle.minutes(self) -> Int { @restart.minute - @began }

fn Cycle.cause(self, scaling: Scaling?, kind: ServerType) -> Cause {
  // The volunteer is told of "fewer servers" only if fewer were left than had been running.
  claim if result is :rebound { @lull.stop.servers_after < @lull.stop.before.load.running }

  if @is_for_appeal { return :appeal }

  limits = scaling else panic("a rule that doesn't scale only adds servers for appeals")
  stop = @lull.stop
  if limits.watch is :cpu and stop.before.waiting() > 0 { return :throttled }
  if @restart.before.has_starting_server() { return :startup }

  // A retirement that took only servers that were starting can't have raised the reading.
  rebound: Cause = if stop.servers_after < stop.before.load.running { :rebound } else { :startup }

  // The rule is to blame if the traffic that it had when it stopped was too much for what it kept,
  // and didn't ease off, on average, during the lull. A later rush can't make up for quiet minutes.
  // It's to blame even if visitors would have left before a backlog reached add_at.
  lull_minutes = @restart.minute - stop.minute
  has_risen = @lull.biggest_rise.to > @lull.biggest_rise.from
  rate = if has_risen { @lull.capped_arrivals / lull_minutes } else { stop.before.load.arrived }
  match limits.watch {
    :backlog | :burst_spent => {
      if rate > stop.servers_after * kind.baseline_per_minute { return :drained }
    }
    :cpu | :traffic => {
      load = Load {
        running: stop.servers_after,
        arrived: rate,
        served: rate,
        backlog: 0,
        allowance: 0,
      }

      if limits.reaches_add_at(limits.watch.reading(load, kind)) { return rebound }
    }
  }

  // It's also to blame if its reading would have been high with no rise in traffic at all.
  if limits.reaches_add_at(limits.watch.reading(@lull.without_rise.load, kind)) {
    rebound
  } else if @lull.is_dip and lull_minutes <= short_lull_minutes {
    :spikes
  } else {
    :traffic
  }
}

// What one or more cycles cost.
pub data Cost {
  launches: Int = 0,
  hasty_launches: Int = 0,  // These reacted to a reading taken while others were still starting.
  lost_paid_minutes: Int = 0,
  slow_minutes: Int = 0,
}

fn Cost.add(edit self, other: Cost) {
  @launches += other.launches
  @hasty_launches += other.hasty_launches
  @lost_paid_minutes += other.lost_paid_minutes
  @slow_minutes += other.slow_minutes
}

// All of a run's cycles that had one cause.
pub data Group {
  cause: Cause,
  first: Cycle,
  count: Int = 0,
  minutes: Int = 0,
  cost: Cost = Cost {},
}

type OpenCycle {
  began: Int,
  busiest_rate: Int = 0,  // This looks back as far as the minute before it began.
  lull: Lull? = none,
  cost: Cost = Cost {},
}

// It keeps totals and not cycles, since a restless rule can make one every few minutes for years.
pub type Detector {
  scaling: Scaling?,
  kind: ServerType,
  abandon_after_seconds: Seconds?,
  previous: Step? = none,
  open: OpenCycle? = none,
  groups: Map<Cause, Group> = Map(),
}

pub fn Detector.new(
  scaling: Scaling?,
  kind: ServerType,
  abandon_after_seconds: Seconds?,
) -> Detector {
  Detector { scaling, kind, abandon_after_seconds }
}

pub fn Detector.observe(edit self, step: Step) {
  change = step.change
  previous = replace(edit @previous, step)
  turn = previous.map(before => Turn { minute: step.minute, servers_after: step.servers, before })
  if change.launched > 0 {
    if @open is none {
      @open = OpenCycle { began: step.minute }
    } else if turn is some(restart) {
      @close_if_stopped(restart, change.is_for_appeal)
    }
  }

  edit open = @open else return
  if previous is some(before) {
    open.busiest_rate = max(open.busiest_rate, before.load.arrived)
  }

  if change.kept is some(kept) {
    stop = turn else panic("nothing is retired in the first minute")
    open.lull = Lull(stop, open.busiest_rate, kept, @abandon_after_seconds)
  }

  if edit open.lull is some(lull) { lull.note_traffic(step.load.arrived) }

  is_hasty = not change.is_for_appeal and previous is some(before) and before.has_starting_server()
  open.cost.add(Cost {
    launches: change.launched,
    hasty_launches: if is_hasty { change.launched } else { 0 },
    lost_paid_minutes: change.lost_paid_minutes,
    slow_minutes: if step.is_slow { 1 } else { 0 },
  })
}

fn Detector.close_if_stopped(edit self, restart: Turn, is_for_appeal: Bool) {
  open = @open else return
  lull = open.lull else return
  cycle = Cycle { began: open.began, lull, restart, is_for_appeal }
  cause = cycle.cause(@scaling, @kind)
  edit group = @groups.get_or_insert(cause, Group { cause, first: cycle })
  group.count += 1
  group.minutes += cycle.minutes()
  group.cost.add(open.cost)
  @open = OpenCycle { began: restart.minute }
}

// Returns the cycles so far, with the commonest cause first.
pub fn Detector.by_cause(self) -> List<Group> { @groups.values().sorted_by(group => -group.count) }
