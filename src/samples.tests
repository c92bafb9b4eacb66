// Values that the tests of several modules share.
import time
import ./fleet { ServerType }

pub fn january(day: Int) -> time.Date {
  time.Date.of(2027, 1, day) else panic("January has that day")
}

pub fn micro() -> ServerType {
  ServerType {
    name: "micro",
    baseline_per_minute: 10,
    peak_per_minute: 50,
    burst_requests: 100,
    launch_burst_requests: 60,
    startup_minutes: 2,
    billing_minutes: 5,
    price: 3,
  }
}

// One day on which a server can just keep up, and the grant can just pay for it.
pub const small_plan = """
  \{
    "start": "2027-01-01",
    "traffic": \{"requests_per_minute": [10]},
    "server_types": [\{
      "name": "micro", "baseline_per_minute": 10, "peak_per_minute": 50, "burst_requests": 100,
      "startup_minutes": 2, "billing_minutes": 60, "price": 3
    }],
    "grants": [\{"name": "gift", "amount": 72, "expires": "2027-01-01"}],
    "rules": [\{"name": "one", "server_type": "micro", "servers": 1}]
  }
  """
