{
  "start": "2027-02-01",
  "slow_minutes_allowed": 30,
  "traffic": {
    "step_minutes": 60,
    "requests_per_minute": [
      30, 20, 20, 20, 20, 30, 60, 110, 160, 190, 200, 210,
      260, 250, 200, 190, 190, 210, 260, 300, 280, 200, 120, 60
    ]
  },
  "appeals": [
    {"date": "2027-03-15", "at": "09:00", "minutes": 480, "extra_requests_per_minute": 1500, "fades": true},
    {"date": "2027-05-09", "at": "19:30", "minutes": 120, "extra_requests_per_minute": 900}
  ],
  "server_types": [
    {
      "name": "micro",
      "baseline_per_minute": 120, "peak_per_minute": 600,
      "burst_requests": 20000, "launch_burst_requests": 3000,
      "startup_minutes": 4, "billing_minutes": 60, "price": 2
    },
    {
      "name": "large",
      "baseline_per_minute": 2000, "peak_per_minute": 2000, "burst_requests": 0,
      "startup_minutes": 6, "billing_minutes": 60, "price": 12
    }
  ],
  "grants": [
    {"name": "Nonprofit programme", "amount": 11000, "expires": "2027-06-30"},
    {"name": "Spring gift", "amount": 6000, "expires": "2027-03-31", "only_for": ["micro"]}
  ],
  "rules": [
    {"name": "one-large", "server_type": "large", "servers": 1},
    {"name": "two-micros", "server_type": "micro", "servers": 2},
    {
      "name": "follow-cpu", "server_type": "micro", "servers": 1,
      "scaling": {"watch": "cpu", "add_at": 70, "retire_below": 30, "max_servers": 12, "for_minutes": 3}
    },
    {
      "name": "tight-cpu", "server_type": "micro", "servers": 1,
      "scaling": {"watch": "cpu", "add_at": 19, "retire_below": 16, "max_servers": 12, "for_minutes": 5}
    },
    {
      "name": "follow-backlog", "server_type": "micro", "servers": 1,
      "scaling": {"watch": "backlog", "add_at": 20, "retire_below": 1, "max_servers": 12, "for_minutes": 2}
    },
    {
      "name": "plan-ahead", "server_type": "micro", "servers": 1,
      "scaling": {
        "watch": "traffic", "add_at": 120, "retire_below": 55, "max_servers": 12,
        "for_minutes": 3, "cooldown_minutes": 10, "use_paid_time": true
      },
      "appeals": {"servers": 10, "lead_minutes": 60}
    }
  ]
}
