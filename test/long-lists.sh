#!/bin/sh
# A long plan's time mustn't be its minutes multiplied by the length of one of its lists.
set -eu

# Ten years of 24 appeals a day, each of which the rule prepares for.
awk 'BEGIN {
  printf "{\"appeals\": ["
  for (i = 0; i < 80640; i++)
    printf "%s{\"date\": \"%d-%02d-%02d\", \"at\": \"%02d:30\", \"minutes\": 10, \"extra_requests_per_minute\": 10}",
      (i ? "," : ""), 2027 + i / 8064, 1 + i / 672 % 12, 1 + i / 24 % 28, i % 24
  print "],"
}' > appeals.json
cat >> appeals.json <<'END'
"start": "2027-01-01", "traffic": {"requests_per_minute": [10]},
"server_types": [{"name": "micro", "baseline_per_minute": 10, "peak_per_minute": 10,
  "burst_requests": 0, "startup_minutes": 4, "billing_minutes": 60, "price": 1}],
"grants": [{"name": "gift", "amount": 1000000, "expires": "2036-12-28"}],
"rules": [{"name": "ready", "server_type": "micro", "servers": 1,
  "appeals": {"servers": 2, "lead_minutes": 4}}]}
END
timeout 30 "$PROGRAM" appeals.json > out
# The first server is billed for 3,650 days of 24 hours, and a second for an hour at each appeal.
grep -Eq '^ready +0 +yes +2036-12-29 +0 +168,240 +80,639$' out
