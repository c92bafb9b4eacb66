// Explains a group of cycles: why they happened, what they cost and what to try.
import ./calendar
import ./controller { Rule, Scaling }
import ./cycles { Cause, Cost, Cycle, Group, Rise, Turn }
import ./fleet { ServerType }
import ./prose { bullet, counted, sub_bullet }

table summary(cause: Cause) -> Str {
  :appeal    => "planned, to be ready for an appeal"
  :throttled => "exhausted servers looked idle"
  :startup   => "the rule acted faster than servers start"
  :drained   => "it retired servers that the traffic still needed"
  :rebound   => "the two thresholds are too close"
  :spikes    => "it chased short dips in traffic"
  :traffic   => "it followed the traffic"
}

pub fn explain(group: Group, rule: Rule, kind: ServerType) -> Text {
  average = if group.count == 1 { "" } else { " on average" }
  length = counted(group.minutes / group.count, "minute")
  var text = bullet(
    "{counted(group.count, "start-stop cycle")}, of {length}{average}: {summary(group.cause)}."
  )
  if group.cause is not :appeal {
    scaling = rule.scaling else panic("a rule that doesn't scale only cycles for appeals")
    text += sub_bullet(story(group.first, scaling))
    text += sub_bullet(reason(group.cause, group.first, kind))
  }

  text += sub_bullet(cost(group.cost))
  if group.cost.hasty_launches > 0 { text += sub_bullet(overshoot(group.cost, kind)) }
  text
}

fn story(cycle: Cycle, scaling: Scaling) -> Text {
  stop = cycle.lull.stop
  lull = counted(cycle.lull_minutes(), "minute")
  "The first began at {calendar.describe(cycle.began)}. "
    + "At {calendar.describe(stop.minute)} the rule {action(stop, scaling)}, "
    + "and {lull} later it {action(cycle.restart, scaling)}."
}

fn action(turn: Turn, scaling: Scaling) -> Text {
  reading = turn.before.reading else panic("a rule only scales on a reading")
  "read {reading.with_commas()}{scaling.watch.unit} "
    + "and went from {turn.before.servers} to {counted(turn.servers_after, "server")}"
}

fn reason(cause: Cause, cycle: Cycle, kind: ServerType) -> Text {
  stop = cycle.lull.stop
  match cause {
    :appeal => panic("a planned cycle has no readings to explain")
    :throttled => {
      ceiling = 100 * kind.baseline_per_minute / kind.peak_per_minute
      "A server with no burst allowance is held to {ceiling}% CPU, so the reading was low with "
        + "{counted(stop.before.waiting(), "request")} waiting. Try watching traffic instead."
    }
    :startup => "Servers take {counted(kind.startup_minutes, "minute")} to start, and the reading "
      + "didn't yet show the ones on their way. Try a cooldown_minutes that's longer than that."
    :drained => {
      baseline = stop.servers_after * kind.baseline_per_minute
      "That left a baseline of {baseline.with_commas()} "
        + "for {counted(stop.before.load.arrived, "request")} a minute, "
        + "so the pressure was bound to return. Try more servers, or watch traffic instead."
    }
    :rebound => "The same traffic on fewer servers was enough to reach add_at. "
      + "Try a lower retire_below, or a higher add_at."
    :spikes => "{growth(cycle.lull.biggest_rise)} "
      + "Try a longer for_minutes or cooldown_minutes, to sit out the dips."
    :traffic => growth(cycle.lull.biggest_rise)
  }
}

fn growth(rise: Rise) -> Text {
  "Traffic rose from {rise.from.with_commas()} "
    + "to {counted(rise.to, "request")} a minute in that time."
}

fn cost(total: Cost) -> Text {
  "In all: {counted(total.launches, "server")} added, "
    + "{counted(total.slow_minutes, "slow minute")}, "
    + "and {counted(total.lost_paid_minutes, "paid minute")} thrown away."
}

fn overshoot(total: Cost, kind: ServerType) -> Text {
  "It added {total.hasty_launches.with_commas()} of those while others were still starting. "
    + "A cooldown_minutes of {kind.startup_minutes + 1} or more would wait for them."
}
