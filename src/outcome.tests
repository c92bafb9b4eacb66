import ./explanation
import ./grants { Amount, Grant }
import ./draws { Draw }
import ./model
import ./plan { AbandonedCount }
import ./samples { PlanText, appeal_at, date, january, micro, sample_plan }

fn PlanText.outcome(self) -> Outcome { compare(@plan())[0] }

fn PlanText.first_bill(self) -> Text {
  calendar.describe(@outcome().totals.first_real_money else return "none")
}

// Returns the sample plan with its one day moved to another date.
fn plan_on(day: Str) -> PlanText { sample_plan.set("start", day).set("grants[0].expires", day) }

fn billed_every(minutes: Int) -> PlanText {
  sample_plan.set("server_types[0].billing_minutes", minutes)
}

test "real money is needed from the first charge that the grants can't wholly pay" {
  short = sample_plan.set("grants[0].amount", 71)
  expect short.first_bill() == "2027-01-01 23:00" and short.outcome().totals.real_money == 1
  expect not short.outcome().is_covered_by_credits()
}

test "if the credits last, real money is needed at the first charge after they expire" {
  expect sample_plan.first_bill() == "2027-01-02 00:00"
  expect sample_plan.outcome().is_covered_by_credits()
    and sample_plan.outcome().totals.charged == 72
  expect billed_every(10_000).first_bill() == "2027-01-07 22:40"
}

test "a month's increment, or the longest allowed, is waited out" {
  expect billed_every(44_640).first_bill() == "2027-02-01 00:00"
  expect billed_every(1_000_000).first_bill() == "2028-11-25 10:40"
}

test "the last minute of an increment is looked at too" {
  expect billed_every(1439).first_bill() == "2027-01-02 23:58"
  expect billed_every(1).set("grants[0].amount", 4320).first_bill() == "2027-01-02 00:00"
}

test "there's no date for free servers, for a plan that ends early, or beyond the calendar" {
  expect sample_plan.set("server_types[0].price", 0).first_bill() == "none"
  ends_early = sample_plan.set("grants[0].expires", "9999-01-01").set("end", "2027-01-01")
  expect ends_early.first_bill() == "none"
  expect plan_on("9999-12-31").first_bill() == "none"
}

test "a grant that's limited to server types pays by the type's name, and not the rule's" {
  // The rule is named "one", as a second server type is here.
  namesake = ServerType { ..micro(), name: "one", price: 0 }
  two_types = sample_plan.set("server_types", [namesake, sample_plan.plan().server_types[0]])
  expect two_types.set("grants[0].only_for", ["micro"]).outcome().totals.real_money == 0
  expect two_types.set("grants[0].only_for", ["one"]).outcome().totals.real_money == 72
}

test "other costs need real money the day after the last expiry, whatever the servers cost" {
  rich = sample_plan.set("grants[0].amount", 999).set("other_costs_per_day", 5)
  expect rich.set("server_types[0].price", 0).first_bill() == "2027-01-02 00:00"
  yearly = rich.set("server_types[0].billing_minutes", 525_600)
  expect yearly.first_bill() == "2027-01-02 00:00"
  expect yearly.outcome().totals.charged == 5 + 3 and yearly.outcome().is_covered_by_credits()
}

test "other costs give no date for a plan that ends early, or beyond the calendar" {
  rich = sample_plan.set("grants[0].amount", 999).set("other_costs_per_day", 5)
  ending = rich.set("end", "2027-01-01")
  expect ending.first_bill() == "2027-01-02 00:00"
  expect ending.set("grants[0].expires", "2027-01-02").first_bill() == "none"
  expect rich.set("start", "9999-12-31").set("grants[0].expires", "9999-12-31").first_bill()
    == "none"
}

test "other costs are charged from the first midnight, in any year" {
  given = plan_on(each("0000-01-01", "1969-12-31", "9999-12-31")).set("other_costs_per_day", 5)
  expect given.outcome().totals.charged == 5 + 72
}

test "a grant that's limited to server types pays no other costs, even with credit to spare" {
  given = sample_plan
    .set("grants[0].amount", 999)
    .set("grants[0].only_for", ["micro"])
    .set("other_costs_per_day", 5)
  expect given.outcome().totals.real_money == 5 and given.outcome().ledger.balances == [999 - 72]
  expect given.first_bill() == "2027-01-01 00:00"
}

test "other costs are paid before the servers are" {
  // If the server came first, it would take 3 of the 5 that only "open" can pay.
  open = Grant { name: "open", amount: 5, expires: january(1) }
  limited = Grant { name: "gift", amount: 72, expires: january(1), only_for: ["micro"] }
  outcome = sample_plan.set("grants", [open, limited]).set("other_costs_per_day", 5).outcome()
  expect outcome.totals.real_money == 0 and outcome.ledger.balances == [0, 0]
}

test "a grant that expired before the start pays nothing" {
  stale = Grant { name: "stale", amount: 500, expires: date("2026-12-31") }
  gift = Grant { name: "gift", amount: 70, expires: january(1) }
  outcome = sample_plan.set("grants", [stale, gift]).outcome()
  expect outcome.ledger.balances == [500, 0] and outcome.totals.real_money == 2
}

test "the longest slow spell is found among several" {
  // With no allowance, each busy hour takes one or two idle hours to clear.
  given = sample_plan
    .set("traffic.requests_per_minute", [20, 0, 0, 30, 0, 0, 0, 0])
    .set("server_types[0].burst_requests", 0)
  totals = given.outcome().totals
  expect totals.slow_minutes == 3 * (119 + 179)
  expect totals.longest_spell.minutes == 179
  expect calendar.describe(totals.longest_spell.begins) == "2027-01-01 03:00"
}

test "responsive rules come first, by how long the credits last" {
  rules = [4, 1, 3, 2].map(servers => Rule { name: "{servers}", server_type: "micro", servers })
  given = sample_plan.set("rules", rules)
  expect compare(given.set("traffic.requests_per_minute", [25, 5]).plan()).map(it => it.rule.name)
    == ["3", "4", "2", "1"]
  expect compare(given.set("grants[0].amount", 999).plan()).map(it => it.rule.name)
    == ["1", "2", "3", "4"]
}

// Ranks rules of one server each, over a day that starts cold. A rule is given as its name, its
// slow minutes, which are its server's startup, and its price for an hour.
fn ranked(credits: Int, allowed: Int, rules: [(Str, Int, Int)]) -> List<Text> {
  sample = sample_plan.set("traffic.requests_per_minute", [1]).plan()
  given = Plan {
    ..sample,
    cold_start: true,
    slow_minutes_allowed: allowed,
    grants: [Grant { name: "gift", amount: credits, expires: january(1) }],
    server_types: rules.map(((name, slow, price)) => ServerType {
      ..micro(),
      name,
      startup_minutes: slow,
      billing_minutes: 60,
      price,
    }),
    rules: rules.map(((name, _, _)) => Rule { name, server_type: name, servers: 1 }),
  }

  outcomes = compare(given)
  expect outcomes.map(it => it.totals.slow_minutes).sorted() == rules.map(it => it.1).sorted()
  outcomes.map(it => it.rule.name)
}

test "of responsive rules, lasting longer counts for more than being less slow" {
  expect ranked(24, 5, [("brief", 0, 2), ("lasting", 5, 1)]) == ["lasting", "brief"]
  expect ranked(24, 4, [("lasting", 5, 1), ("brief", 0, 2)]) == ["brief", "lasting"]
}

test "of slow rules, being less slow counts for more than lasting longer" {
  expect ranked(24, 0, [("lasting", 5, 1), ("brief", 4, 2)]) == ["brief", "lasting"]
  expect ranked(24, 0, [("brief", 5, 2), ("lasting", 5, 1)]) == ["lasting", "brief"]
}

test "of rules that last as long, the less slow leads, then the cheaper, then the first listed" {
  rules: List<(Str, Int, Int)> = [("slower", 2, 1), ("dear", 1, 3), ("z", 1, 2), ("a", 1, 2)]
  expect ranked(999, each(0, 1, 5), rules) == ["z", "a", "dear", "slower"]
  expect ranked(0, each(0, 1), rules) == ["z", "a", "dear", "slower"]

  // But among responsive rules, needing less real money comes before any of those.
  expect ranked(0, 5, rules) == ["slower", "z", "a", "dear"]
}

test "a rule gains nothing by a first bill that comes later after the plan, or never" {
  // The free server has no date at all.
  expect ranked(999, 5, [("free", 2, 0), ("paid", 1, 1)]) == ["paid", "free"]
}

// Ranks two rules over a day with one rush of 200 requests, and gives each with its slow minutes
// and its abandoned requests. "late" takes 5 minutes to start, and "weak" can't take the rush.
fn ranked_with_patience(
  slow_allowed: Int,
  abandoned_allowed: AbandonedCount,
  weak_price: Int,
) -> List<(Text, Int, Int)> {
  steady = ServerType {
    ..micro(),
    burst_requests: 0,
    launch_burst_requests: 0,
    billing_minutes: 60,
  }

  given = Plan {
    ..sample_plan.set("traffic.requests_per_minute", [1]).plan(),
    cold_start: true,
    abandon_after_seconds: 3,
    slow_minutes_allowed: slow_allowed,
    abandoned_allowed,
    appeals: [appeal_at("2027-01-01 09:00", minutes: 1, extra: 199)],
    server_types: [
      ServerType { ..steady, name: "weak", startup_minutes: 0, price: weak_price },
      ServerType {
        ..steady,
        name: "late",
        startup_minutes: 5,
        price: 4,
        baseline_per_minute: 200,
        peak_per_minute: 200,
      },
    ],
    grants: [Grant { name: "gift", amount: 48, expires: january(1) }],
    rules: ["weak", "late"].map(name => Rule { name, server_type: name, servers: 1 }),
  }

  compare(given).map(it => (it.rule.name, it.totals.slow_minutes, it.abandoned.total))
}

test "fewest abandoned counts for more than slow minutes, and for less than being responsive" {
  (weak, late): ((Text, Int, Int), (Text, Int, Int)) = (("weak", 1, 190), ("late", 5, 5))

  // If both are responsive, lasting longer comes first.
  expect ranked_with_patience(5, 190, weak_price: 4) == [late, weak]
  expect ranked_with_patience(5, 190, weak_price: 1) == [weak, late]

  // One that's over either allowance comes last.
  expect ranked_with_patience(5, 189, weak_price: 1) == [late, weak]
  expect ranked_with_patience(4, 190, weak_price: 9) == [weak, late]

  // If neither is responsive, it doesn't matter which allowance each is over.
  expect ranked_with_patience(each(0, 4), each(0, 189), weak_price: 1) == [late, weak]
}

test "the ranking agrees with the model" (draw: Draw) {
  set_time_limit(120s)
  drawn = draw.plan()
  expect compare(drawn).map(it => it.rule.name) == model.ranking(drawn).map(it => it.name)
}

test "each rule's totals and date agree with the model" (draw: Draw) {
  set_time_limit(120s)
  drawn = draw.plan()
  for rule in drawn.rules {
    expected = model.summarize(drawn, rule)
    outcome = run(drawn, rule)
    totals = outcome.totals
    expect totals.slow_minutes == expected.slow_minutes()
    expect totals.arrived == expected.minutes.sum(minute => minute.arrived)
    expect totals.served == expected.minutes.sum(minute => minute.served)
    expect outcome.abandoned.total == expected.abandoned()
    expect totals.charged == expected.charged()
    expect totals.real_money == expected.real_money()
    expect totals.first_real_money.map(minute => minute - drawn.first_minute())
      == expected.first_real_money

    // Looking past the end for that date changes nothing else.
    expect outcome.final_backlog == expected.minutes.last()?.backlog
    for i, grant in outcome.ledger.grants {
      expect expected.balances.get(grant.name) == outcome.ledger.balances[i]
    }
  }
}

test "other costs are charged once a day, and change only money" (draw: Draw, per_day: Amount) {
  set_time_limit(120s)
  drawn = draw.plan()
  days = draws.length_of(drawn) / 1440
  for rule in drawn.rules {
    plain = run(Plan { ..drawn, other_costs_per_day: 0 }, rule)
    costly = run(Plan { ..drawn, other_costs_per_day: per_day }, rule)
    expect costly.totals == Totals {
      ..plain.totals,
      charged: plain.totals.charged + per_day * days,
      real_money: costly.totals.real_money,
      first_real_money: costly.totals.first_real_money,
    }

    expect costly.abandoned == plain.abandoned and costly.final_backlog == plain.final_backlog
    expect costly.explained_cycles(drawn) == plain.explained_cycles(drawn)

    // They never make the outlook more hopeful.
    expect costly.totals.real_money >= plain.totals.real_money
    if plain.totals.first_real_money is some(latest) {
      expect costly.totals.first_real_money is some(minute) and minute <= latest
    }
  }
}

fn Outcome.explained_cycles(self, given: Plan) -> List<Text> {
  @cycles.map(group => explanation.explain(group, @rule, given.server_type(@rule.server_type)))
}

test "the details of a rule's servers and slow minutes agree with the model" (draw: Draw) {
  set_time_limit(120s)
  drawn = draw.plan()
  rule = drawn.rules[0]
  expected = model.summarize(drawn, rule)
  minutes = expected.minutes
  totals = run(drawn, rule).totals

  sizes = [expected.first_servers] + minutes.map(it => it.servers)
  expect totals.most_servers == sizes.max()
  var launches = 0
  for i in 1..sizes.size { launches += max(sizes[i] - sizes[i - 1], 0) }
  expect totals.launches == launches

  slow = minutes.filter(it => it.is_slow)
  peak = drawn.server_type(rule.server_type).peak_per_minute
  expect totals.slow_while_throttled == slow.count(it => it.capacity != it.running * peak)
  expect totals.slow_while_starting == slow.count(it => it.running != it.servers)
  expect totals.slow_unnoticed
    == slow.count(it => it.reading is some(level) and level < (rule.scaling?.add_at else 0))

  // Of spells that are as long, it gives the first.
  marks = minutes.map(it => if it.is_slow { "s" } else { " " }).join("")
  longest = marks.words().map(spell => spell.size).max() else 0
  expect totals.longest_spell.minutes == longest
  if longest > 0 {
    expect totals.longest_spell.begins - drawn.first_minute()
      == marks.find_bytes("s".repeat(longest))
  }
}
