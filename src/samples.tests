// Values that the tests of several modules share.
import json { Json }
import time
import ./fleet { ServerType }
import ./plan { Plan }
import ./traffic { Appeal }

pub fn january(day: Int) -> time.Date {
  time.Date.of(2027, 1, day) else panic("January has that day")
}

pub fn date(text: Str) -> time.Date { time.Date.parse(text) else panic("that's a date") }

// Returns an appeal that begins at a time such as "2027-01-01 09:00".
pub fn appeal_at(begins: Str, minutes: Int = 60, extra: Int = 20) -> Appeal {
  (day, some(clock)) = begins.cut(' ') else panic("that's a date and a time")
  at = time.TimeOfDay.parse(clock) else panic("that's a time")
  Appeal { date: date(day), at, minutes, extra_requests_per_minute: extra }
}

pub fn micro() -> ServerType {
  ServerType {
    name: "micro",
    baseline_per_minute: 10,
    peak_per_minute: 50,
    burst_requests: 100,
    launch_burst_requests: 60,
    startup_minutes: 2,
    billing_minutes: 5,
    price: 3,
  }
}

// Returns a type of server that can't burst, and is billed by the hour.
pub fn steady_server(name: Str, per_minute: Int, price: Int, startup_minutes: Int) -> ServerType {
  ServerType {
    name,
    baseline_per_minute: per_minute,
    peak_per_minute: per_minute,
    burst_requests: 0,
    startup_minutes,
    billing_minutes: 60,
    price,
  }
}

// A plan as a volunteer would write it, which may not be valid.
pub data PlanText { text: Text }

// Replaces or adds one field. Its path is written as in a refusal, such as "grants[0].amount".
pub fn PlanText.set<T: Json>(self, path: Str, value: T) -> PlanText {
  @set_json(path, json.encode(value))
}

// Does the same with a value that's already written as JSON.
pub fn PlanText.set_json(self, path: Str, value: Str) -> PlanText {
  dotted = path.replace("[", ".").replace("]", "")
  var tree = tree_of(@text)
  if not tree.put_at(dotted.split('.').list(), tree_of(value)) { panic("the plan has that place") }

  // So a refusal of the whole plan names line 1, and a refusal of one field names line 2.
  PlanText { text: "\{\n{tree.json()[1..]}" }
}

fn tree_of(text: Str) -> json.Tree { json.Tree.read_json(text) else panic("that's JSON") }

pub fn PlanText.plan(self) -> Plan { plan.parse(@text) }

// One day on which a server can just keep up, and the grant can just pay for it.
const sample_text = """
  \{
    "start": "2027-01-01",
    "traffic": \{"requests_per_minute": [10]},
    "server_types": [\{
      "name": "micro", "baseline_per_minute": 10, "peak_per_minute": 50, "burst_requests": 100,
      "startup_minutes": 2, "billing_minutes": 60, "price": 3
    }],
    "grants": [\{"name": "gift", "amount": 72, "expires": "2027-01-01"}],
    "rules": [\{"name": "one", "server_type": "micro", "servers": 1}]
  }
  """

pub const sample_plan = PlanText { text: sample_text }
