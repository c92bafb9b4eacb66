import ./controller { Scaling }
import ./draws { Draw }
import ./samples { PlanText, january, sample_plan }

fn complaint_about(text: Str) -> Text {
  _ = parse(text) catch e { return e.message }
  "accepted"
}

fn PlanText.complaint(self) -> Text { complaint_about(@text) }

test "a plan runs until its last grant expires, unless it ends sooner" {
  later = Grant { name: "b", amount: 1, expires: january(9) }
  given = sample_plan.set("grants", [later, sample_plan.plan().grants[0]])
  plan = given.plan()
  expect plan.last_day() == january(9) and plan.end_minute() - plan.first_minute() == 9 * 1440
  expect given.set("end", "2027-01-03").plan().last_day() == january(3)
}

test "a valid plan is accepted, and read as it was written" (draw: Draw) {
  drawn = draw.plan()
  expect parse(json.encode(drawn)) == drawn
}

test "a bad value is refused with its place" {
  // These edit the text itself, so that it keeps its lines.
  text = sample_plan.text
  expect complaint_about(text.replace(`"price": 3`, `"price": 1.5`))
    == `line 6: "server_types[0].price": must be a whole number`
  expect complaint_about(text.replace(`"price": 3`, `"price": -1`))
    == `line 6: "server_types[0].price": must be 0 to 1000000000000`
  expect complaint_about(text.replace(`"price"`, `"prise"`))
    == `"server_types[0]": line 6: prise isn't allowed here. Did you mean price?`
  expect complaint_about(text.replace(`"requests_per_minute": [10]`, `"requests_per_minute": []`))
    == `line 3: "traffic.requests_per_minute": needs at least one number`
  expect complaint_about(text.replace(`"peak_per_minute": 50`, `"peak_per_minute": 5`))
    == `line 4: "server_types[0]": baseline_per_minute is above peak_per_minute`

  too_few = `"servers": 2, "appeals": {"servers": 1, "lead_minutes": 0}`
  expect complaint_about(text.replace(`"servers": 1`, too_few))
    == `line 9: "rules[0]": appeals.servers is below servers`
}

test "dates have to be in order" {
  expect sample_plan.set("start", "2027-01-02").complaint()
    == "every grant expires before the start"
  expect sample_plan.set("end", "2026-12-31").complaint() == "the end is before the start"
  expect sample_plan.set("end", "2027-01-02").complaint()
    == "the end is after the last grant expires, on 2027-01-01"
  expect sample_plan.set("grants[0].starts", "2027-01-02").complaint()
    == `grant "gift" expires before it starts`
}

test "a plan can cover 7,305 days and no more, whichever date sets its length" (shift: u16) {
  start = january(1).plus_days(Int(shift) - 30_000) else panic("that's a date")
  days = each(1, 7305, 7306, 65_924)
  last_day = start.plus_days(days - 1) else panic("that's a date")
  sample = Plan { ..sample_plan.plan(), start }
  lasting = Grant { name: "lasting", amount: 0, expires: last_day }
  brief = Grant { ..sample.grants[0], expires: start }
  forever = Grant { ..lasting, expires: time.Date.of(9999, 12, 31) else panic("that's a date") }
  for given in [
    Plan { ..sample, grants: [brief, lasting] },
    Plan { ..sample, grants: [forever, brief], end: last_day },
  ] {
    if days <= 7305 {
      expect parse(json.encode(given)) == given
    } else {
      expect parse(json.encode(given)) fails InvalidPlan {
        message: "the plan covers {days.with_commas()} days, from {start} to {last_day}, "
          + "and the most is 7,305. Check the dates, or set end",
      }
    }
  }
}

test "names have to be distinct, and to refer to something" {
  rule = sample_plan.plan().rules[0]
  expect sample_plan.set("rules[0].name", " ").complaint() == "a rule has a blank name"
  expect sample_plan.set("rules", [Rule { ..rule, servers: 2 }, rule]).complaint()
    == `there's more than one rule named "one"`
  expect sample_plan.set("rules[0].server_type", "mini").complaint()
    == `rule "one" names the unknown server type "mini"`
  expect sample_plan.set("grants[0].only_for", ["mini"]).complaint()
    == `grant "gift" names the unknown server type "mini"`
  expect sample_plan.set_json("grants[0].only_for", "[]").complaint()
    == `grant "gift" has an empty only_for`
}

test "grants are checked before rules, and each wholly before the next" {
  gift = sample_plan.plan().grants[0]
  by_spent = Scaling { watch: :burst_spent, add_at: 9, retire_below: 1, max_servers: 2 }
  bad_rules = sample_plan.set("server_types[0].burst_requests", 0).set("rules", [
    Rule { name: "a", server_type: "micro", servers: 1, scaling: by_spent },
    Rule { name: "b", server_type: "mini", servers: 1 },
  ])
  expect bad_rules.complaint() == `rule "a" watches burst_spent, but its servers can't burst`

  bad_grants = [Grant { ..gift, name: "a", only_for: [] }, Grant { ..gift, only_for: ["mini"] }]
  expect bad_rules.set("grants", bad_grants).complaint() == `grant "a" has an empty only_for`
}

test "a rule can't watch an allowance that its servers don't have" {
  scaling = `{"watch": "burst_spent", "add_at": 9, "retire_below": 1, "max_servers": 2}`
  given = sample_plan.set_json("rules[0].scaling", scaling).set("server_types[0].burst_requests", 0)
  expect given.complaint() == `rule "one" watches burst_spent, but its servers can't burst`
}

// Returns appeals of a billion requests a minute, which last this long in all.
fn huge_appeals(minutes: Int) -> List<Appeal> {
  lengths = List.filled(minutes / 1_000_000, 1_000_000) + [minutes % 1_000_000]
  lengths.map(length => Appeal {
    date: january(1),
    minutes: length,
    extra_requests_per_minute: 1_000_000_000,
  })
}

const too_many_requests = "there are too many requests to count"

test "totals that couldn't be counted are refused" {
  long = sample_plan.set("grants[0].expires", "2046-12-31")
  busy = long.set("traffic.requests_per_minute", [1_000_000_000])
  expect busy.set("appeals", huge_appeals(82_000_001)).complaint() == too_many_requests
  expect long.set("server_types[0].price", 1_000_000_000_000).complaint()
    == `rule "one" could cost too much to count`
}

test "a number can be at its limit, and no further" {
  for (field, limit) in [
    ("rules[0].servers", 10_000),
    ("server_types[0].startup_minutes", 1_000_000),
    ("server_types[0].billing_minutes", 1_000_000),
    ("server_types[0].burst_requests", 1_000_000_000),
    ("grants[0].amount", 1_000_000_000_000),
    ("slow_after_seconds", 86_400),
  ] {
    expect sample_plan.set(field, limit).complaint() == "accepted"
    expect sample_plan.set(field, limit + 1).complaint().ends_with(" to {limit}")
  }

  expect sample_plan.set("rules[0].servers", 0).complaint().ends_with("must be 1 to 10000")
  expect sample_plan.set("server_types[0].billing_minutes", 0)
    .complaint()
    .ends_with("must be 1 to 1000000")
}

test "visitors wait from slow_after_seconds up to a day" {
  field = "abandon_after_seconds"
  too_soon = "line 1: abandon_after_seconds is below slow_after_seconds"
  expect sample_plan.set_json(field, each("3", "86400", "null")).complaint() == "accepted"
  expect sample_plan.set(field, 0).set("slow_after_seconds", 0).complaint() == "accepted"
  expect sample_plan.set(field, 2).complaint() == too_soon
  expect sample_plan.set(field, 30).set("slow_after_seconds", 31).complaint() == too_soon
  for value in ["-1", "86401", "3.5", `"30"`, "true"] {
    expect sample_plan.set_json(field, value).complaint().starts_with("line 2: \"{field}\": ")
  }
}

test "abandoned_allowed is from 0 to 10^12, and needs abandon_after_seconds" {
  field = "abandoned_allowed"
  impatient = sample_plan.set("abandon_after_seconds", 30)
  expect impatient.set(field, each(0, 1_000_000_000_000)).complaint() == "accepted"
  expect impatient.set_json(field, "null").complaint() == "line 1: abandoned_allowed is null"
  for value in ["-1", "1000000000001", "0.5", `"1"`] {
    expect impatient.set_json(field, value).complaint().starts_with("line 2: \"{field}\": ")
  }

  for alone in [
    sample_plan.set(field, 0),
    sample_plan.set(field, 5),
    sample_plan.set(field, 5).set_json("abandon_after_seconds", "null"),
  ] {
    expect alone.complaint() == "line 1: abandoned_allowed needs abandon_after_seconds"
  }
}

test "other_costs_per_day is a whole number from 0 to 10^12, and is 0 if it's left out" {
  field = "other_costs_per_day"
  expect sample_plan.plan().other_costs_per_day == 0
  for amount in [0, 1500, 1_000_000_000_000] {
    expect sample_plan.set(field, amount).plan().other_costs_per_day == amount
  }

  for value in [
    "-1",
    "1000000000001",
    "99999999999999999999",
    "0.5",
    `"1"`,
    "null",
    "true",
    "[1]",
  ] {
    expect sample_plan.set_json(field, value).complaint().starts_with("line 2: \"{field}\": ")
  }
}

test "a server type's numbers have to fit together" {
  expect sample_plan.set("server_types[0].peak_per_minute", 10).complaint() == "accepted"
  expect sample_plan.set("server_types[0].baseline_per_minute", 0)
    .complaint()
    .ends_with("baseline_per_minute must be at least 1")
  expect sample_plan.set("server_types[0].launch_burst_requests", 100).complaint() == "accepted"
  expect sample_plan.set("server_types[0].launch_burst_requests", 101)
    .complaint()
    .ends_with("launch_burst_requests is above burst_requests")
}

test "a rule's limits can meet, but not cross" {
  scaling = `{"watch": "cpu", "retire_below": 9, "add_at": 9, "max_servers": 2}`
  meeting = sample_plan.set("rules[0].servers", 2)
    .set_json("rules[0].scaling", scaling)
    .set_json("rules[0].appeals", `{"servers": 2, "lead_minutes": 0}`)
  expect meeting.set("rules[0].scaling.add_at", each(9, 1_000_000_000)).complaint() == "accepted"
  for (field, value, ending) in [
    ("scaling.add_at", 8, "retire_below is above add_at"),
    ("scaling.add_at", 1_000_000_001, "must be 0 to 1000000000"),
    ("scaling.max_servers", 1, "max_servers is below servers"),
    ("appeals.servers", 3, "max_servers is below appeals.servers"),
  ] {
    expect meeting.set("rules[0].{field}", value).complaint().ends_with(ending)
  }
}

test "requests are counted at the busiest rate, with the appeals, and only until the end" {
  // The limit is 92,233,720 minutes at this rate, and there are 10,517,760 through 2046-12-30.
  spare = 92_233_720 - 10_517_760
  full = sample_plan
    .set("traffic.requests_per_minute", [0, 1_000_000_000])
    .set("grants[0].expires", "9999-01-01")
    .set("end", "2046-12-30")
    .set("appeals", huge_appeals(spare))
  expect full.complaint() == "accepted"
  expect full.set("end", "2046-12-31").complaint() == too_many_requests
  expect full.set("appeals", huge_appeals(spare + 1)).complaint() == too_many_requests
}

test "grants that couldn't be added up are refused" {
  largest = Grant { name: "gift", amount: 1_000_000_000_000, expires: january(1) }
  sample = sample_plan.plan()
  expect Plan { ..sample, grants: List.filled(92_233, largest) }.check_totals() succeeds
  expect Plan { ..sample, grants: List.filled(92_234, largest) }.check_totals() fails InvalidPlan {
    message: "the grants are too large to count",
  }
}

test "a damaged plan is read or refused, and never crashes" (position: u16, new_byte: u8?) {
  var source = copy sample_plan.text.bytes
  index = Int(position) % source.size
  if new_byte is some(byte) { source[index] = byte } else { source.truncate(index) }
  _ = parse(source) catch e {
    expect not e.message.is_blank()
    return
  }
}
