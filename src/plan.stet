// The volunteer's plan, and the checks that its parts fit together.
import json { Json }
import time
import ./calendar
import ./controller { Rule }
import ./fleet { ServerType }
import ./grants { Amount, Grant }
import ./traffic { Appeal, Pattern }

const most_days = 7305  // This is twenty years.

pub type Seconds = Int where 0 <= it <= 86_400
pub type AbandonedCount = Int where 0 <= it <= 1_000_000_000_000
pub type Grants = List<Grant> where it.size > 0, "needs at least one grant"
pub type Rules = List<Rule> where it.size > 0, "needs at least one rule"

pub data Plan {
  start: time.Date,
  end: time.Date? = none,
  cold_start: Bool = false,
  slow_after_seconds: Seconds = 3,
  slow_minutes_allowed: Size = 0,
  abandon_after_seconds: Seconds? = none,     // Without this, visitors wait for ever.
  abandoned_allowed: AbandonedCount? = none,  // Without this, none are allowed.
  other_costs_per_day: Amount = 0,            // These belong to no server.
  traffic: Pattern,
  appeals: List<Appeal> = [],
  server_types: List<ServerType>,
  grants: Grants,
  rules: Rules,
}
  where if abandon_after_seconds is some(seconds) { seconds >= slow_after_seconds },
    "abandon_after_seconds is below slow_after_seconds",
    abandoned_allowed is none or abandon_after_seconds is not none,
    "abandoned_allowed needs abandon_after_seconds"

Plan is Json

// A Plan reads a null as if the field were left out, but a null abandoned_allowed has to be
// refused. So the source is also read as this, in which the inner none is a null.
data NullCheck { abandoned_allowed: AbandonedCount?? = none }
  where abandoned_allowed is not some(none), "abandoned_allowed is null"

NullCheck is Json

pub data InvalidPlan { message: Text }

pub fn parse(source: [u8]) -> Plan {
  claim if succeeds {
    result.end_minute() - result.first_minute() <= most_days * 24 * 60
  }

  plan = decode(source) catch e { fail InvalidPlan { message: locate(e, source) } }
  plan.check_dates()
  plan.check_names()
  for grant in plan.grants { plan.check_only_for(grant) }
  for rule in plan.rules { plan.check_servers_of(rule) }
  plan.check_totals()
  plan
}

fn decode(source: [u8]) -> Plan {
  plan = json.decode_strict<Plan>(source)

  // Few plans have a null, and searching for one is much faster than reading a long plan again.
  if source.contains("null") { _ = json.decode<NullCheck>(source) }
  plan
}

// Adds the line number to an error's message, unless its reason has one already.
fn locate(problem: json.Error, source: [u8]) -> Text {
  offset = problem.offset else return "{problem}"
  line = "line {source[..offset].count(byte => byte == '\n') + 1}"
  if "{problem.reason}".contains(line) { "{problem}" } else { "{line}: {problem}" }
}

pub fn Plan.last_expiry(self) -> time.Date {
  claim every grant in @grants { grant.expires <= result }
  claim any grant in @grants { grant.expires == result }

  @grants.map(grant => grant.expires).max() else panic("a plan has a grant")
}

pub fn Plan.last_day(self) -> time.Date { @end else @last_expiry() }

// Counts the plan's days, including its first and its last.
pub fn Plan.days(self) -> Int { @last_day().day_number() - @start.day_number() + 1 }

// Returns the most abandoned requests that a responsive rule may have.
pub fn Plan.most_abandoned(self) -> Int { @abandoned_allowed else 0 }

pub fn Plan.first_minute(self) -> Int {
  claim result == @start.day_number() * 24 * 60

  calendar.first_minute(@start)
}

// Returns the first minute that's not part of the plan.
pub fn Plan.end_minute(self) -> Int {
  claim result == ((@end else @last_expiry()).day_number() + 1) * 24 * 60

  calendar.minute_after(@last_day())
}

spec fn Plan.has_a_minute_of(self, appeal: Appeal) -> Bool {
  any minute in @first_minute()..@end_minute() {
    appeal.first_minute() <= minute < appeal.first_minute() + appeal.minutes
  }
}

// Returns the appeals that no rule is tested on, with the earliest first.
pub fn Plan.appeals_outside(self) -> List<Appeal> {
  claim is_permutation(result, @appeals.filter(appeal => not @has_a_minute_of(appeal)))
  claim every i in 1..result.size { result[i - 1].first_minute() <= result[i].first_minute() }

  // Every appeal either has a minute in the plan or is counted here, and never both.
  claim @appeals.count(appeal => @has_a_minute_of(appeal)) + result.size == @appeals.size

  (first, end) = (@first_minute(), @end_minute())
  outside = @appeals.filter(appeal => {
    max(appeal.first_minute(), first) >= min(appeal.first_minute() + appeal.minutes, end)
  })

  outside.sorted_by(appeal => appeal.first_minute())
}

pub fn Plan.server_type(self, name: Str) -> ServerType {
  @server_types.first_where(kind => kind.name == name) else panic("`parse` has checked the name")
}

fn Plan.check_dates(self) {
  for grant in @grants {
    if grant.starts is some(first_day) and first_day > grant.expires {
      fail InvalidPlan { message: "grant \"{grant.name}\" expires before it starts" }
    }
  }

  if @last_expiry() < @start {
    fail InvalidPlan { message: "every grant expires before the start" }
  }

  if @last_day() < @start { fail InvalidPlan { message: "the end is before the start" } }
  if @last_day() > @last_expiry() {
    fail InvalidPlan { message: "the end is after the last grant expires, on {@last_expiry()}" }
  }

  days = @days()
  if days > most_days {
    fail InvalidPlan {
      message: "the plan covers {days.with_commas()} days, from {@start} to {@last_day()}, "
        + "and the most is {most_days.with_commas()}. Check the dates, or set end",
    }
  }
}

fn Plan.check_names(self) {
  check_distinct("server type", @server_types.map(kind => kind.name))
  check_distinct("grant", @grants.map(grant => grant.name))
  check_distinct("rule", @rules.map(rule => rule.name))
}

fn check_distinct(what: Str, names: [Text]) {
  var seen = Set<Text>()
  for name in names {
    if name.is_blank() { fail InvalidPlan { message: "a {what} has a blank name" } }
    if seen.has(name) {
      fail InvalidPlan { message: "there's more than one {what} named \"{name}\"" }
    }

    seen.add(name)
  }
}

fn Plan.check_only_for(self, grant: Grant) {
  names = grant.only_for else return
  if names.is_empty() {
    fail InvalidPlan { message: "grant \"{grant.name}\" has an empty only_for" }
  }

  for name in names { @check_server_type("grant \"{grant.name}\"", name) }
}

// Refuses a rule whose server type is unknown, or has no allowance for it to watch.
fn Plan.check_servers_of(self, rule: Rule) {
  @check_server_type("rule \"{rule.name}\"", rule.server_type)
  if rule.scaling?.watch == :burst_spent and @server_type(rule.server_type).burst_requests == 0 {
    fail InvalidPlan {
      message: "rule \"{rule.name}\" watches burst_spent, but its servers can't burst",
    }
  }
}

fn Plan.check_server_type(self, owner: Str, name: Str) {
  if not @server_types.any(kind => kind.name == name) {
    fail InvalidPlan { message: "{owner} names the unknown server type \"{name}\"" }
  }
}

// Refuses a plan whose requests or money could add up to more than the simulation can count.
// Other costs need no check. `check_dates` allows only 7,305 days, of at most 10^12 each, which is
// under a tenth of this limit. So they still fit in an Int on top of the dearest servers' bill.
fn Plan.check_totals(self) {
  limit = i128(Int.max_value() / 100)  // This leaves room to turn a total into seconds or percent.
  minutes = i128(@end_minute() - @first_minute())

  busiest_rate = @traffic.requests_per_minute.max() else panic("a pattern has a rate")
  surges = @appeals.sum(appeal => i128(appeal.extra_requests_per_minute * appeal.minutes))
  if minutes * busiest_rate + surges > limit {
    fail InvalidPlan { message: "there are too many requests to count" }
  }

  if @grants.sum(grant => i128(grant.amount)) > limit {
    fail InvalidPlan { message: "the grants are too large to count" }
  }

  for rule in @rules {
    if minutes * rule.most_servers() * @server_type(rule.server_type).price > limit {
      fail InvalidPlan { message: "rule \"{rule.name}\" could cost too much to count" }
    }
  }
}
