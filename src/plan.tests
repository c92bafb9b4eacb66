import ./draws { Draw }
import ./samples { january, small_plan }

// Returns the complaint about the sample plan once one piece of it has been replaced.
fn complaint(piece: Str, replacement: Str) -> Text {
  _ = parse(small_plan.replace(piece, replacement)) catch e { return e.message }
  "accepted"
}

test "a plan runs until its last grant expires, unless it ends sooner" {
  text = small_plan.replace(
    `"grants": [`,
    `"grants": [{"name": "b", "amount": 1, "expires": "2027-01-09"},`,
  )
  plan = parse(text)
  expect plan.last_day() == january(9) and plan.end_minute() - plan.first_minute() == 9 * 1440
  expect parse(text.replace(`"start"`, `"end": "2027-01-03", "start"`)).last_day() == january(3)
}

test "a valid plan is accepted, and read as it was written" (draw: Draw) {
  drawn = draw.plan()
  expect parse(json.encode(drawn)) == drawn
}

test "a bad value is refused with its place" {
  expect complaint(`"price": 3`, `"price": 1.5`)
    == `line 6: "server_types[0].price": must be a whole number`
  expect complaint(`"price": 3`, `"price": -1`)
    == `line 6: "server_types[0].price": must be 0 to 1000000000000`
  expect complaint(`"price"`, `"prise"`)
    == `"server_types[0]": line 6: prise isn't allowed here. Did you mean price?`
  expect complaint(`[10]`, `[]`)
    == `line 3: "traffic.requests_per_minute": needs at least one number`
  expect complaint(`: 50`, `: 5`)
    == `line 4: "server_types[0]": baseline_per_minute is above peak_per_minute`
  expect complaint(`"servers": 1`, `"servers": 2, "appeals": {"servers": 1, "lead_minutes": 0}`)
    == `line 9: "rules[0]": appeals.servers is below servers`
}

test "dates have to be in order" {
  expect complaint(`"start": "2027-01-01"`, `"start": "2027-01-02"`)
    == "every grant expires before the start"
  expect complaint(`"start"`, `"end": "2026-12-31", "start"`) == "the end is before the start"
  expect complaint(`"start"`, `"end": "2027-01-02", "start"`)
    == "the end is after the last grant expires, on 2027-01-01"
  expect complaint(`"expires"`, `"starts": "2027-01-02", "expires"`)
    == `grant "gift" expires before it starts`
}

test "a plan can cover 7,305 days and no more, whichever date sets its length" (shift: u16) {
  start = january(1).plus_days(Int(shift) - 30_000) else panic("that's a date")
  days = each(1, 7305, 7306, 65_924)
  last_day = start.plus_days(days - 1) else panic("that's a date")
  sample = Plan { ..parse(small_plan), start }
  lasting = Grant { name: "lasting", amount: 0, expires: last_day }
  brief = Grant { ..sample.grants[0], expires: start }
  forever = Grant { ..lasting, expires: time.Date.of(9999, 12, 31) else panic("that's a date") }
  for given in [
    Plan { ..sample, grants: [brief, lasting] },
    Plan { ..sample, grants: [forever, brief], end: last_day },
  ] {
    if days <= 7305 {
      expect parse(json.encode(given)) == given
    } else {
      expect parse(json.encode(given)) fails InvalidPlan {
        message: "the plan covers {days.with_commas()} days, from {start} to {last_day}, "
          + "and the most is 7,305. Check the dates, or set end",
      }
    }
  }
}

test "names have to be distinct, and to refer to something" {
  expect complaint(`"one"`, `" "`) == "a rule has a blank name"
  expect complaint(`"rules": [`, `"rules": [{"name": "one", "server_type": "micro", "servers": 2},`)
    == `there's more than one rule named "one"`
  expect complaint(`"server_type": "micro"`, `"server_type": "mini"`)
    == `rule "one" names the unknown server type "mini"`
  expect complaint(`"expires"`, `"only_for": ["mini"], "expires"`)
    == `grant "gift" names the unknown server type "mini"`
  expect complaint(`"expires"`, `"only_for": [], "expires"`) == `grant "gift" has an empty only_for`
}

test "a rule can't watch an allowance that its servers don't have" {
  scaling = `"scaling": {"watch": "burst_spent", "add_at": 9, "retire_below": 1, "max_servers": 2}`
  text = small_plan.replace(`"servers": 1`, `"servers": 1, ` + scaling).replace(": 100", ": 0")
  expect parse(text) fails InvalidPlan {
    message: `rule "one" watches burst_spent, but its servers can't burst`,
  }
}

// Adds appeals of a billion requests a minute, which last this long in all.
fn with_huge_appeals(text: Str, minutes: Int) -> Text {
  lengths = List.filled(minutes / 1_000_000, 1_000_000) + [minutes % 1_000_000]
  appeals = lengths.map(length => Appeal {
    date: january(1),
    minutes: length,
    extra_requests_per_minute: 1_000_000_000,
  })

  text.replace(`"start"`, "\"appeals\": {json.encode(appeals)}, \"start\"")
}

test "totals that couldn't be counted are refused" {
  long = small_plan.replace(`"expires": "2027-01-01"`, `"expires": "2046-12-31"`)
  expect parse(
    with_huge_appeals(long.replace("[10]", "[1000000000]"), 82_000_001)
  ) fails InvalidPlan { message: "there are too many requests to count" }

  expect parse(long.replace(`"price": 3`, `"price": 1000000000000`)) fails InvalidPlan {
    message: `rule "one" could cost too much to count`,
  }
}

test "a number can be at its limit, and no further" {
  for (piece, name, limit) in [
    (`"servers": 1`, "servers", 10_000),
    (`"startup_minutes": 2`, "startup_minutes", 1_000_000),
    (`"billing_minutes": 60`, "billing_minutes", 1_000_000),
    (`"burst_requests": 100`, "burst_requests", 1_000_000_000),
    (`"amount": 72`, "amount", 1_000_000_000_000),
  ] {
    expect complaint(piece, "\"{name}\": {limit}") == "accepted"
    expect complaint(piece, "\"{name}\": {limit + 1}").ends_with(" to {limit}")
  }

  expect complaint(`"start"`, `"slow_after_seconds": 86400, "start"`) == "accepted"
  expect complaint(`"start"`, `"slow_after_seconds": 86401, "start"`).ends_with(" to 86400")
  expect complaint(`"servers": 1`, `"servers": 0`).ends_with("must be 1 to 10000")
  expect complaint(`: 60`, `: 0`).ends_with("must be 1 to 1000000")
}

// Returns the complaint about the sample plan with these fields added.
fn complaint_with(fields: Str) -> Text { complaint(`"start"`, "{fields}, \"start\"") }

test "visitors wait from slow_after_seconds up to a day" {
  field = `"abandon_after_seconds":`
  too_soon = "line 1: abandon_after_seconds is below slow_after_seconds"
  expect complaint_with("{field} {each("3", "86400", "null")}") == "accepted"
  expect complaint_with("{field} 0, \"slow_after_seconds\": 0") == "accepted"
  expect complaint_with("{field} 2") == too_soon
  expect complaint_with("{field} 30, \"slow_after_seconds\": 31") == too_soon
  for value in ["-1", "86401", "3.5", `"30"`, "true"] {
    expect complaint_with("{field} {value}").starts_with(`line 2: "abandon_after_seconds": `)
  }
}

test "abandoned_allowed is from 0 to 10^12, and needs abandon_after_seconds" {
  fields = `"abandon_after_seconds": 30, "abandoned_allowed":`
  expect complaint_with("{fields} {each(0, 1_000_000_000_000)}") == "accepted"
  expect complaint_with("{fields} null") == "line 1: abandoned_allowed is null"
  for value in ["-1", "1000000000001", "0.5", `"1"`] {
    expect complaint_with("{fields} {value}").starts_with(`line 2: "abandoned_allowed": `)
  }

  for alone in [
    `"abandoned_allowed": 0`,
    `"abandoned_allowed": 5`,
    `"abandoned_allowed": 5, "abandon_after_seconds": null`,
  ] {
    expect complaint_with(alone) == "line 1: abandoned_allowed needs abandon_after_seconds"
  }
}

test "other_costs_per_day is a whole number from 0 to 10^12, and is 0 if it's left out" {
  field = `"other_costs_per_day":`
  expect parse(small_plan).other_costs_per_day == 0
  for amount in [0, 1500, 1_000_000_000_000] {
    text = small_plan.replace(`"start"`, "{field} {amount}, \"start\"")
    expect parse(text).other_costs_per_day == amount
  }

  for value in [
    "-1",
    "1000000000001",
    "99999999999999999999",
    "0.5",
    `"1"`,
    "null",
    "true",
    "[1]",
  ] {
    expect complaint_with("{field} {value}").starts_with(`line 2: "other_costs_per_day": `)
  }
}

test "a server type's numbers have to fit together" {
  expect complaint(`: 50`, `: 10`) == "accepted"
  expect complaint(`minute": 10`, `minute": 0`).ends_with("baseline_per_minute must be at least 1")
  expect complaint(`"price"`, `"launch_burst_requests": 100, "price"`) == "accepted"
  expect complaint(`"price"`, `"launch_burst_requests": 101, "price"`)
    .ends_with("launch_burst_requests is above burst_requests")
}

// Returns the complaint about a rule of 2 servers that scales, and prepares for appeals.
fn rule_complaint(add_at: Int, max_servers: Int, for_appeals: Int) -> Text {
  complaint(
    `"servers": 1`,
    `"servers": 2, "scaling": {"watch": "cpu", "retire_below": 9, "add_at": `
      + "{add_at}"
      + `, "max_servers": `
      + "{max_servers}"
      + `}, "appeals": {"lead_minutes": 0, "servers": `
      + "{for_appeals}}",
  )
}

test "a rule's limits can meet, but not cross" {
  expect rule_complaint(each(9, 1_000_000_000), 2, 2) == "accepted"
  expect rule_complaint(8, 2, 2).ends_with("retire_below is above add_at")
  expect rule_complaint(1_000_000_001, 2, 2).ends_with("must be 0 to 1000000000")
  expect rule_complaint(9, 1, 2).ends_with("max_servers is below servers")
  expect rule_complaint(9, 2, 3).ends_with("max_servers is below appeals.servers")
}

test "requests are counted at the busiest rate, with the appeals, and only until the end" {
  // The limit is 92,233,720 minutes at this rate, and there are 10,517,760 through 2046-12-30.
  spare = 92_233_720 - 10_517_760
  busy =
    small_plan.replace("[10]", "[0, 1000000000]").replace(`"expires": "2027`, `"expires": "9999`)
  ending = busy.replace(`"start"`, `"end": "2046-12-30", "start"`)
  expect parse(with_huge_appeals(ending, spare)) succeeds
  expect parse(
    with_huge_appeals(ending.replace("2046-12-30", "2046-12-31"), spare)
  ) fails InvalidPlan { message: "there are too many requests to count" }

  expect parse(with_huge_appeals(ending, spare + 1)) fails InvalidPlan {
    message: "there are too many requests to count",
  }
}

test "grants that couldn't be added up are refused" {
  largest = Grant { name: "gift", amount: 1_000_000_000_000, expires: january(1) }
  sample = parse(small_plan)
  expect Plan { ..sample, grants: List.filled(92_233, largest) }.check_totals() succeeds
  expect Plan { ..sample, grants: List.filled(92_234, largest) }.check_totals() fails InvalidPlan {
    message: "the grants are too large to count",
  }
}

test "a damaged plan is read or refused, and never crashes" (position: u16, new_byte: u8?) {
  var source = copy small_plan.bytes
  index = Int(position) % source.size
  if new_byte is some(byte) { source[index] = byte } else { source.truncate(index) }
  _ = parse(source) catch e {
    expect not e.message.is_blank()
    return
  }
}
