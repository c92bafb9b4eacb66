// Generated plans. Their numbers are small, so that grants run out and servers fall behind.
import time
import ./controller { Preparation, Rule, Scaling, Watch }
import ./fleet { ServerType }
import ./grants { Grant }
import ./plan { Plan }
import ./samples { january, micro }
import ./traffic { Appeal, Pattern }

type Few = Int where 0 <= it <= 4
type Many = Int where 0 <= it <= 120

// A day of January. Every plan starts on the 2nd, so the 1st is in its past.
type Day = Int where 1 <= it <= 4

const first_day = 2

type Scope = all | micro | other | both

data GrantDraw { amount: Many, starts: Day?, expires: Day, scope: Scope }

// It begins up to four hours before or after a midnight, so it may run into the plan from the day
// before, begin after the plan's end, or overlap another.
data AppealDraw {
  day: Day,
  from_midnight: Many?,
  is_before: Bool,
  minutes: Many,
  extra: Many,
  fades: Bool,
}

type AppealDraws = List<AppealDraw> where it.size <= 4

data ScalingDraw {
  watch: Watch,
  low: Many,
  gap: Many,
  step: Few,
  wait: Few,
  cooldown: Few,
  use_paid_time: Bool,
}

// Any short increment, or one that can outlast the plan.
type Billing = short(Many) | shorter(Few) | daily | monthly

data ServerDraw {
  baseline: Many,
  boost: Many,
  burst: Many,
  launch_burst: Many,
  startup: Few,
  billing: Billing,
  price: Few,
}

data RuleDraw { uses_other: Bool, servers: Few, appeal_servers: Few?, scaling: ScalingDraw? }

type RuleDraws = List<RuleDraw> where it.size <= 3

// Visitors wait this much longer than it takes to make a minute slow.
data PatienceDraw { extra_seconds: Many, allowed: Many? }

// Small numbers from which a valid plan is made.
pub data Draw {
  rates: (Many, Many, Many),
  step_minutes: Many,
  appeals: AppealDraws,
  servers: (ServerDraw, ServerDraw),
  grants: (GrantDraw, GrantDraw, GrantDraw),
  end: Day?,
  first_rule: RuleDraw,
  more_rules: RuleDraws,
  slow_after_seconds: Many,
  slow_minutes_allowed: Many,
  cold_start: Bool,
  patience: PatienceDraw?,
  other_costs: Many?,
}

fn GrantDraw.grant(self, name: Str) -> Grant {
  Grant {
    name,
    amount: @amount * 5,
    starts: @starts.map(day => january(min(day, @expires))),
    expires: january(@expires),
    only_for: match @scope {
      :all => none
      :micro => ["micro"]
      :other => ["other"]
      :both => ["other", "micro"]
    },
  }
}

fn AppealDraw.appeal(self) -> Appeal {
  minute = @from_midnight.map(it => if @is_before { 1439 - it * 2 } else { it * 2 })
  Appeal {
    date: january(@day),
    at: if minute is some(it) { time.TimeOfDay.of(it / 60, it % 60, @extra % 60) } else { none },
    minutes: 1 + @minutes * 3,
    extra_requests_per_minute: @extra,
    fades: @fades,
  }
}

fn ServerDraw.server_type(self, name: Str) -> ServerType {
  ServerType {
    name,
    baseline_per_minute: 1 + @baseline / 4,
    peak_per_minute: 1 + @baseline / 4 + @boost / 2,
    burst_requests: 1 + @burst * 3,
    launch_burst_requests: min(@burst * 3, @launch_burst),
    startup_minutes: @startup,
    billing_minutes: match @billing {
      :short(minutes) => 1 + minutes
      :shorter(minutes) => 1 + minutes
      :daily => 1440
      :monthly => 31 * 1440
    },
    price: @price,
  }
}

fn RuleDraw.rule(self, name: Str) -> Rule {
  Rule {
    name,
    server_type: if @uses_other { "other" } else { "micro" },
    servers: 1 + @servers / 3,
    appeals: @appeal_servers.map(count => Preparation {
      servers: 2 + count,
      lead_minutes: count * 3,
    }),
    scaling: @scaling.map(it => Scaling {
      watch: it.watch,
      add_at: it.low + it.gap,
      retire_below: it.low,
      max_servers: 6,
      step: 1 + it.step,
      for_minutes: 1 + it.wait,
      cooldown_minutes: it.cooldown * 2,
      use_paid_time: it.use_paid_time,
    }),
  }
}

pub fn Draw.plan(self) -> Plan {
  // One grant has to be good on the first day or later.
  lasting = GrantDraw { ..@grants.1, expires: max(@grants.1.expires, first_day) }
  last_expiry = max(lasting.expires, max(@grants.0.expires, @grants.2.expires))

  // The rules' names aren't in order, so a tie that's settled by name shows up.
  var rules: List<Rule> = [@first_rule.rule("m")]
  for i, rule in @more_rules { rules.push(rule.rule(["z", "a", "other"][i])) }

  Plan {
    start: january(first_day),
    end: @end.map(day => january(day.clamp(first_day, last_expiry))),
    cold_start: @cold_start,
    slow_after_seconds: @slow_after_seconds,
    slow_minutes_allowed: @slow_minutes_allowed * @slow_minutes_allowed / 4,
    abandon_after_seconds: @patience.map(it => @slow_after_seconds + it.extra_seconds),
    abandoned_allowed: @patience?.allowed.map(root => root * root * root),
    other_costs_per_day: (@other_costs else 0) * 3,
    traffic: Pattern {
      step_minutes: 1 + @step_minutes,
      requests_per_minute: [@rates.0, @rates.1 / 4, @rates.2 / 8],
    },
    appeals: @appeals.map(it => it.appeal()),
    server_types: [@servers.0.server_type("other"), @servers.1.server_type("micro")],
    grants: [@grants.0.grant("a"), lasting.grant("b"), @grants.2.grant("c")],
    rules,
  }
}

type Rate = Int where 0 <= it <= 40
type ShortPattern = List<Rate> where 2 <= it.size <= 12

// A day on which traffic changes every few minutes, around what a few `micro` servers can take. Its
// rule makes far more cycles than a `Draw`'s do.
pub data RestlessDraw {
  rates: ShortPattern,
  step_minutes: Few,
  startup: Few,
  launch_burst: Few,
  scaling: ScalingDraw,
}

pub fn RestlessDraw.plan(self) -> Plan {
  rule = RuleDraw { uses_other: false, servers: 0, appeal_servers: none, scaling: @scaling }
  Plan {
    start: january(first_day),
    traffic: Pattern {
      step_minutes: 1 + @step_minutes * 2,
      requests_per_minute: @rates.map(rate => rate),
    },
    server_types: [
      ServerType {
        ..micro(),
        startup_minutes: @startup * 2,
        launch_burst_requests: @launch_burst * 25,
      },
    ],
    grants: [Grant { name: "a", amount: 0, expires: january(first_day) }],
    rules: [rule.rule("m")],
  }
}

// Returns the number of minutes in a drawn plan.
pub fn length_of(drawn: Plan) -> Int {
  last =
    drawn.end?.day else drawn.grants.map(grant => grant.expires.day).max() else panic("no grant")
  (last + 1 - first_day) * 1440
}
