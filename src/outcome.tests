import time
import ./explanation
import ./grants { Amount }
import ./draws { Draw }
import ./model
import ./plan { AbandonedCount }
import ./samples { january, micro, small_plan }
import ./traffic { Appeal }

fn outcome_of(text: Str) -> Outcome { compare(plan.parse(text))[0] }

fn first_bill(text: Str) -> Text {
  calendar.describe(outcome_of(text).totals.first_real_money else return "none")
}

test "real money is needed from the first charge that the grants can't wholly pay" {
  short = small_plan.replace(": 72", ": 71")
  expect first_bill(short) == "2027-01-01 23:00" and outcome_of(short).totals.real_money == 1
  expect not outcome_of(short).is_covered_by_credits()
}

test "if the credits last, it's needed at the first charge after they expire" {
  expect first_bill(small_plan) == "2027-01-02 00:00"
  expect outcome_of(small_plan).is_covered_by_credits()
    and outcome_of(small_plan).totals.charged == 72
  expect first_bill(small_plan.replace(": 60", ": 10000")) == "2027-01-07 22:40"
}

test "a month's increment, or the longest allowed, is waited out" {
  expect first_bill(small_plan.replace(": 60", ": 44640")) == "2027-02-01 00:00"
  expect first_bill(small_plan.replace(": 60", ": 1000000")) == "2028-11-25 10:40"
}

test "the last minute of an increment is looked at too" {
  expect first_bill(small_plan.replace(": 60", ": 1439")) == "2027-01-02 23:58"
  expect first_bill(small_plan.replace(": 60", ": 1").replace(": 72", ": 4320"))
    == "2027-01-02 00:00"
}

test "there's no date for free servers, for a plan that ends early, or beyond the calendar" {
  expect first_bill(small_plan.replace(`"price": 3`, `"price": 0`)) == "none"
  expect first_bill(
    small_plan
      .replace(`"expires": "2027`, `"expires": "9999`)
      .replace(`"start"`, `"end": "2027-01-01", "start"`)
  ) == "none"
  expect first_bill(small_plan.replace("2027-01-01", "9999-12-31")) == "none"
}

test "a grant that's limited to server types pays by the type's name, and not the rule's" {
  // The rule is named "one", as a second server type is here.
  two_types = small_plan.replace(
    `"server_types": [`,
    `"server_types": [{"name": "one", "baseline_per_minute": 1, "peak_per_minute": 1, `
      + `"burst_requests": 0, "startup_minutes": 0, "billing_minutes": 1, "price": 0},`,
  )

  expect outcome_of(
    two_types.replace(`"expires"`, `"only_for": ["micro"], "expires"`)
  ).totals.real_money == 0
  expect outcome_of(
    two_types.replace(`"expires"`, `"only_for": ["one"], "expires"`)
  ).totals.real_money == 72
}

fn with_other_costs(text: Str, per_day: Int) -> Text {
  text.replace(`"start"`, "\"other_costs_per_day\": {per_day}, \"start\"")
}

test "other costs need real money the day after the last expiry, whatever the servers cost" {
  text = with_other_costs(small_plan.replace(": 72", ": 999"), 5)
  expect first_bill(text.replace(`"price": 3`, `"price": 0`)) == "2027-01-02 00:00"
  yearly = text.replace(": 60", ": 525600")
  expect first_bill(yearly) == "2027-01-02 00:00"
  expect outcome_of(yearly).totals.charged == 5 + 3 and outcome_of(yearly).is_covered_by_credits()
}

test "other costs give no date for a plan that ends early, or beyond the calendar" {
  text = with_other_costs(small_plan.replace(": 72", ": 999"), 5)
  ending = text.replace(`"start"`, `"end": "2027-01-01", "start"`)
  expect first_bill(ending) == "2027-01-02 00:00"
  expect first_bill(ending.replace(`"expires": "2027-01-01`, `"expires": "2027-01-02`)) == "none"
  expect first_bill(text.replace("2027-01-01", "9999-12-31")) == "none"
}

test "other costs are charged from the first midnight, in any year" {
  text = small_plan.replace("2027-01-01", each("0000-01-01", "1969-12-31", "9999-12-31"))
  expect outcome_of(with_other_costs(text, 5)).totals.charged == 5 + 72
}

test "a grant that's limited to server types pays no other costs, even with credit to spare" {
  text =
    small_plan.replace(": 72", ": 999").replace(`"expires"`, `"only_for": ["micro"], "expires"`)
  outcome = outcome_of(with_other_costs(text, 5))
  expect outcome.totals.real_money == 5 and outcome.ledger.balances == [999 - 72]
  expect first_bill(with_other_costs(text, 5)) == "2027-01-01 00:00"
}

test "other costs are paid before the servers are" {
  // If the server came first, it would take 3 of the 5 that only "open" can pay.
  open = `{"name": "open", "amount": 5, "expires": "2027-01-01"},`
  text = small_plan
    .replace(`"expires"`, `"only_for": ["micro"], "expires"`)
    .replace(`"grants": [`, `"grants": [` + open)
  outcome = outcome_of(with_other_costs(text, 5))
  expect outcome.totals.real_money == 0 and outcome.ledger.balances == [0, 0]
}

test "a grant that expired before the start pays nothing" {
  stale = `{"name": "stale", "amount": 500, "expires": "2026-12-31"},`
  outcome =
    outcome_of(small_plan.replace(": 72", ": 70").replace(`"grants": [`, `"grants": [` + stale))
  expect outcome.ledger.balances == [500, 0] and outcome.totals.real_money == 2
}

test "the longest slow spell is found among several" {
  // With no allowance, each busy hour takes one or two idle hours to clear.
  rates = "[20, 0, 0, 30, 0, 0, 0, 0]"
  totals = outcome_of(small_plan.replace("[10]", rates).replace(": 100", ": 0")).totals
  expect totals.slow_minutes == 3 * (119 + 179)
  expect totals.longest_spell.minutes == 179
  expect calendar.describe(totals.longest_spell.begins) == "2027-01-01 03:00"
}

test "responsive rules come first, by how long the credits last" {
  rules =
    [4, 1, 3, 2].map(n => `{"name": "` + "{n}" + `", "server_type": "micro", "servers": ` + "{n}}")
  text =
    small_plan.replace(`{"name": "one", "server_type": "micro", "servers": 1}`, rules.join(","))
  expect compare(plan.parse(text.replace("[10]", "[25, 5]"))).map(it => it.rule.name)
    == ["3", "4", "2", "1"]
  expect compare(plan.parse(text.replace(": 72", ": 999"))).map(it => it.rule.name)
    == ["1", "2", "3", "4"]
}

// Ranks rules of one server each, over a day that starts cold. A rule is given as its name, its
// slow minutes, which are its server's startup, and its price for an hour.
fn ranked(credits: Int, allowed: Int, rules: [(Str, Int, Int)]) -> List<Text> {
  sample = plan.parse(small_plan.replace("[10]", "[1]"))
  given = Plan {
    ..sample,
    cold_start: true,
    slow_minutes_allowed: allowed,
    grants: [grants.Grant { name: "gift", amount: credits, expires: january(1) }],
    server_types: rules.map(((name, slow, price)) => ServerType {
      ..micro(),
      name,
      startup_minutes: slow,
      billing_minutes: 60,
      price,
    }),
    rules: rules.map(((name, _, _)) => Rule { name, server_type: name, servers: 1 }),
  }

  outcomes = compare(given)
  expect outcomes.map(it => it.totals.slow_minutes).sorted() == rules.map(it => it.1).sorted()
  outcomes.map(it => it.rule.name)
}

test "of responsive rules, lasting longer counts for more than being less slow" {
  expect ranked(24, 5, [("brief", 0, 2), ("lasting", 5, 1)]) == ["lasting", "brief"]
  expect ranked(24, 4, [("lasting", 5, 1), ("brief", 0, 2)]) == ["brief", "lasting"]
}

test "of slow rules, being less slow counts for more than lasting longer" {
  expect ranked(24, 0, [("lasting", 5, 1), ("brief", 4, 2)]) == ["brief", "lasting"]
  expect ranked(24, 0, [("brief", 5, 2), ("lasting", 5, 1)]) == ["lasting", "brief"]
}

test "of rules that last as long, the less slow leads, then the cheaper, then the first listed" {
  rules: List<(Str, Int, Int)> = [("slower", 2, 1), ("dear", 1, 3), ("z", 1, 2), ("a", 1, 2)]
  expect ranked(999, each(0, 1, 5), rules) == ["z", "a", "dear", "slower"]
  expect ranked(0, each(0, 1), rules) == ["z", "a", "dear", "slower"]

  // But among responsive rules, needing less real money comes before any of those.
  expect ranked(0, 5, rules) == ["slower", "z", "a", "dear"]
}

test "a rule gains nothing by a first bill that comes later after the plan, or never" {
  // The free server has no date at all.
  expect ranked(999, 5, [("free", 2, 0), ("paid", 1, 1)]) == ["paid", "free"]
}

// Ranks two rules over a day with one rush of 200 requests, and gives each with its slow minutes
// and its abandoned requests. "late" takes 5 minutes to start, and "weak" can't take the rush.
fn ranked_with_patience(
  slow_allowed: Int,
  abandoned_allowed: AbandonedCount,
  weak_price: Int,
) -> List<(Text, Int, Int)> {
  steady = ServerType {
    ..micro(),
    burst_requests: 0,
    launch_burst_requests: 0,
    billing_minutes: 60,
  }

  given = Plan {
    ..plan.parse(small_plan.replace("[10]", "[1]")),
    cold_start: true,
    abandon_after_seconds: 3,
    slow_minutes_allowed: slow_allowed,
    abandoned_allowed: some(abandoned_allowed),
    appeals: [
      Appeal {
        date: january(1),
        at: time.TimeOfDay.of(9, 0, 0),
        minutes: 1,
        extra_requests_per_minute: 199,
      },
    ],
    server_types: [
      ServerType { ..steady, name: "weak", startup_minutes: 0, price: weak_price },
      ServerType {
        ..steady,
        name: "late",
        startup_minutes: 5,
        price: 4,
        baseline_per_minute: 200,
        peak_per_minute: 200,
      },
    ],
    grants: [grants.Grant { name: "gift", amount: 48, expires: january(1) }],
    rules: ["weak", "late"].map(name => Rule { name, server_type: name, servers: 1 }),
  }

  compare(given).map(it => (it.rule.name, it.totals.slow_minutes, it.abandoned.total))
}

test "fewest abandoned counts for more than slow minutes, and for less than being responsive" {
  (weak, late): ((Text, Int, Int), (Text, Int, Int)) = (("weak", 1, 190), ("late", 5, 5))

  // If both are responsive, lasting longer comes first.
  expect ranked_with_patience(5, 190, weak_price: 4) == [late, weak]
  expect ranked_with_patience(5, 190, weak_price: 1) == [weak, late]

  // One that's over either allowance comes last.
  expect ranked_with_patience(5, 189, weak_price: 1) == [late, weak]
  expect ranked_with_patience(4, 190, weak_price: 9) == [weak, late]

  // If neither is responsive, it doesn't matter which allowance each is over.
  expect ranked_with_patience(each(0, 4), each(0, 189), weak_price: 1) == [late, weak]
}

test "the ranking agrees with the model" (draw: Draw) {
  set_time_limit(120s)
  drawn = draw.plan()
  expect compare(drawn).map(it => it.rule.name) == model.ranking(drawn).map(it => it.name)
}

test "each rule's totals and date agree with the model" (draw: Draw) {
  set_time_limit(120s)
  drawn = draw.plan()
  for rule in drawn.rules {
    expected = model.summarize(drawn, rule)
    outcome = run(drawn, rule)
    totals = outcome.totals
    expect totals.slow_minutes == expected.slow_minutes()
    expect totals.arrived == expected.minutes.sum(minute => minute.arrived)
    expect totals.served == expected.minutes.sum(minute => minute.served)
    expect outcome.abandoned.total == expected.abandoned()
    expect totals.charged == expected.charged()
    expect totals.real_money == expected.real_money()
    expect totals.first_real_money.map(minute => minute - drawn.first_minute())
      == expected.first_real_money

    // Looking past the end for that date changes nothing else.
    expect outcome.final_backlog == expected.minutes.last()?.backlog
    for i, grant in outcome.ledger.grants {
      expect expected.balances.get(grant.name) == outcome.ledger.balances[i]
    }
  }
}

test "other costs are charged once a day, and change only money" (draw: Draw, per_day: Amount) {
  set_time_limit(120s)
  drawn = draw.plan()
  days = draws.length_of(drawn) / 1440
  for rule in drawn.rules {
    plain = run(Plan { ..drawn, other_costs_per_day: 0 }, rule)
    costly = run(Plan { ..drawn, other_costs_per_day: per_day }, rule)
    expect costly.totals == Totals {
      ..plain.totals,
      charged: plain.totals.charged + per_day * days,
      real_money: costly.totals.real_money,
      first_real_money: costly.totals.first_real_money,
    }

    expect costly.abandoned == plain.abandoned and costly.final_backlog == plain.final_backlog
    expect costly.explained_cycles(drawn) == plain.explained_cycles(drawn)

    // They never make the outlook more hopeful.
    expect costly.totals.real_money >= plain.totals.real_money
    if plain.totals.first_real_money is some(latest) {
      expect costly.totals.first_real_money is some(minute) and minute <= latest
    }
  }
}

fn Outcome.explained_cycles(self, given: Plan) -> List<Text> {
  @cycles.map(group => explanation.explain(group, @rule, given.server_type(@rule.server_type)))
}

test "the details of a rule's servers and slow minutes agree with the model" (draw: Draw) {
  set_time_limit(120s)
  drawn = draw.plan()
  rule = drawn.rules[0]
  expected = model.summarize(drawn, rule)
  minutes = expected.minutes
  totals = run(drawn, rule).totals

  sizes = [expected.first_servers] + minutes.map(it => it.servers)
  expect totals.most_servers == sizes.max()
  var launches = 0
  for i in 1..sizes.size { launches += max(sizes[i] - sizes[i - 1], 0) }
  expect totals.launches == launches

  slow = minutes.filter(it => it.is_slow)
  peak = drawn.server_type(rule.server_type).peak_per_minute
  expect totals.slow_while_throttled == slow.count(it => it.capacity != it.running * peak)
  expect totals.slow_while_starting == slow.count(it => it.running != it.servers)
  expect totals.slow_unnoticed
    == slow.count(it => it.reading is some(level) and level < (rule.scaling?.add_at else 0))

  // Of spells that are as long, it gives the first.
  marks = minutes.map(it => if it.is_slow { "s" } else { " " }).join("")
  longest = marks.words().map(spell => spell.size).max() else 0
  expect totals.longest_spell.minutes == longest
  if longest > 0 {
    expect totals.longest_spell.begins - drawn.first_minute()
      == marks.find_bytes("s".repeat(longest))
  }
}
