import ./draws { Draw }
import ./samples { january, small_plan }

// Returns the complaint about the sample plan once one piece of it has been replaced.
fn complaint(piece: Str, replacement: Str) -> Text {
  _ = parse(small_plan.replace(piece, replacement)) catch e { return e.message }
  "accepted"
}

test "a plan runs until its last grant expires, unless it ends sooner" {
  text = small_plan.replace(
    `"grants": [`,
    `"grants": [{"name": "b", "amount": 1, "expires": "2027-01-09"},`,
  )
  plan = parse(text)
  expect plan.last_day() == january(9) and plan.end_minute() - plan.first_minute() == 9 * 1440
  expect parse(text.replace(`"start"`, `"end": "2027-01-03", "start"`)).last_day() == january(3)
}

test "a valid plan is accepted, and read as it was written" (draw: Draw) {
  drawn = draw.plan()
  expect parse(json.encode(drawn)) == drawn
}

test "a bad value is refused with its place" {
  expect complaint(`"price": 3`, `"price": 1.5`)
    == `line 6: "server_types[0].price": must be a whole number`
  expect complaint(`"price": 3`, `"price": -1`)
    == `line 6: "server_types[0].price": must be 0 to 1000000000000`
  expect complaint(`"price"`, `"prise"`)
    == `"server_types[0]": line 6: prise isn't allowed here. Did you mean price?`
  expect complaint(`[10]`, `[]`)
    == `line 3: "traffic.requests_per_minute": needs at least one number`
  expect complaint(`: 50`, `: 5`)
    == `line 4: "server_types[0]": baseline_per_minute is above peak_per_minute`
  expect complaint(`"servers": 1`, `"servers": 2, "appeals": {"servers": 1, "lead_minutes": 0}`)
    == `line 9: "rules[0]": appeals.servers is below servers`
}

test "dates have to be in order" {
  expect complaint(`"start": "2027-01-01"`, `"start": "2027-01-02"`)
    == "every grant expires before the start"
  expect complaint(`"start"`, `"end": "2026-12-31", "start"`) == "the end is before the start"
  expect complaint(`"start"`, `"end": "2027-01-02", "start"`)
    == "the end is after the last grant expires, on 2027-01-01"
  expect complaint(`"expires"`, `"starts": "2027-01-02", "expires"`)
    == `grant "gift" expires before it starts`
}

test "names have to be distinct, and to refer to something" {
  expect complaint(`"one"`, `" "`) == "a rule has a blank name"
  expect complaint(`"rules": [`, `"rules": [{"name": "one", "server_type": "micro", "servers": 2},`)
    == `there's more than one rule named "one"`
  expect complaint(`"server_type": "micro"`, `"server_type": "mini"`)
    == `rule "one" names the unknown server type "mini"`
  expect complaint(`"expires"`, `"only_for": ["mini"], "expires"`)
    == `grant "gift" names the unknown server type "mini"`
  expect complaint(`"expires"`, `"only_for": [], "expires"`) == `grant "gift" has an empty only_for`
}

test "a rule can't watch an allowance that its servers don't have" {
  scaling = `"scaling": {"watch": "burst_spent", "add_at": 9, "retire_below": 1, "max_servers": 2}`
  text = small_plan.replace(`"servers": 1`, `"servers": 1, ` + scaling).replace(": 100", ": 0")
  expect parse(text) fails InvalidPlan {
    message: `rule "one" watches burst_spent, but its servers can't burst`,
  }
}

test "totals that couldn't be counted are refused" {
  long = small_plan.replace(`"expires": "2027-01-01"`, `"expires": "9999-12-31"`)
  expect parse(long.replace("[10]", "[1000000000]")) fails InvalidPlan {
    message: "there are too many requests to count",
  }

  expect parse(long.replace(`"price": 3`, `"price": 1000000000000`)) fails InvalidPlan {
    message: `rule "one" could cost too much to count`,
  }
}

test "a damaged plan is read or refused, and never crashes" (position: u16, new_byte: u8?) {
  var source = copy small_plan.bytes
  index = Int(position) % source.size
  if new_byte is some(byte) { source[index] = byte } else { source.truncate(index) }
  _ = parse(source) catch e {
    expect not e.message.is_blank()
    return
  }
}
