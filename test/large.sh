#!/bin/sh
# Runs the built program on long plans, and on one with every number at its limit.
set -eu

# Ten years, with a year of traffic by the minute, an appeal each month and a grant each quarter.
awk 'BEGIN {
  printf "{\"start\": \"2027-01-01\", \"traffic\": {\"step_minutes\": 1, \"requests_per_minute\": [0"
  for (i = 1; i < 525600; i++) printf ",%d", 50 + i % 1440 / 4 + i * 7919 % 61
  printf "]}, \"appeals\": ["
  for (i = 0; i < 120; i++)
    printf "%s{\"date\": \"%d-%02d-10\", \"minutes\": 300, \"extra_requests_per_minute\": 900}",
      (i ? "," : ""), 2027 + i / 12, 1 + i % 12
  printf "], \"grants\": ["
  for (i = 0; i < 40; i++)
    printf "%s{\"name\": \"g%d\", \"amount\": 100000, \"expires\": \"%d-%02d-28\"}",
      (i ? "," : ""), i, 2027 + i / 4, 3 + i % 4 * 3
  print "],"
}' > long.json
cat >> long.json <<'END'
"server_types": [{"name": "micro", "baseline_per_minute": 120, "peak_per_minute": 600,
  "burst_requests": 20000, "startup_minutes": 4, "billing_minutes": 60, "price": 2}],
"rules": [
  {"name": "twelve", "server_type": "micro", "servers": 12},
  {"name": "restless", "server_type": "micro", "servers": 1,
    "scaling": {"watch": "backlog", "add_at": 1, "retire_below": 1, "max_servers": 20}}]}
END
"$PROGRAM" long.json > out
# 3,650 days of 24 hours, for 12 servers at 2 units each.
grep -Eq '^twelve +0 +yes +2036-12-29 +0 +2,102,400 +0$' out
grep -q 'it retired servers that' out

# The longest plan that's allowed, of 7,305 days.
cat > longest.json <<'END'
{"start": "2027-01-01", "traffic": {"requests_per_minute": [10]},
"server_types": [{"name": "micro", "baseline_per_minute": 20, "peak_per_minute": 20,
  "burst_requests": 0, "startup_minutes": 5, "billing_minutes": 60, "price": 1}],
"grants": [{"name": "gift", "amount": 200000, "expires": "2046-12-31"}],
"rules": [{"name": "one", "server_type": "micro", "servers": 1}]}
END
"$PROGRAM" longest.json > out
grep -Eq '^one +0 +yes +2047-01-01 +0 +175,320 +0$' out
grep -q 'gift paid 175,320, and 24,680 expired unused after 2046-12-31' out

# With 30 requests a minute, visitors who wait 30 seconds leave 10 waiting, and then 10 give up in
# each of the other 10,519,199 minutes.
sed 's/\[10\]}/[30]}, "abandon_after_seconds": 30/' longest.json | "$PROGRAM" - > out
grep -q '105,191,990 abandoned requests, of 315,576,000 that arrived' out
grep -q 'It ended with 10 requests still waiting' out

# The most in other costs, on each of the 7,305 days.
sed '1s/^{/{"other_costs_per_day": 1000000000000, /' longest.json > costly.json
"$PROGRAM" costly.json > out
grep -q '^Other costs are 1,000,000,000,000 a day, and 7,305,000,000,000,000 in all.$' out
grep -Eq '^one +0 +yes +2027-01-01 +7,304,999,999,975,320 +200,000 +0$' out
"$PROGRAM" costly.json --trace one --day 2046-12-31 > out
grep -q '^2046-12-31 00:00,.*,1000000000001,1000000000001$' out

# They can still be counted on top of nearly the most that a rule's servers may cost.
sed 's/60, "price": 1}/1, "price": 8768000000}/' costly.json | "$PROGRAM" - > out
grep -Eq '^one +0 +yes +2027-01-01 +99,537,345,599,800,000 +200,000 +0$' out

cat > limits.json <<'END'
{"start": "2027-01-01", "slow_after_seconds": 86400,
"traffic": {"step_minutes": 1000000, "requests_per_minute": [1000000000]},
"appeals": [{"date": "2027-01-01", "minutes": 1000000, "extra_requests_per_minute": 1000000000,
  "fades": true}],
"server_types": [{"name": "huge", "baseline_per_minute": 1000000000, "peak_per_minute": 1000000000,
  "burst_requests": 1000000000, "startup_minutes": 1000000, "billing_minutes": 1000000,
  "price": 1000000000}],
"grants": [{"name": "all", "amount": 1000000000000, "expires": "2027-01-01"}],
"rules": [{"name": "most", "server_type": "huge", "servers": 10000,
  "scaling": {"watch": "burst_spent", "add_at": 1000000000, "retire_below": 0, "max_servers": 10000}}]}
END
"$PROGRAM" limits.json > out
grep -Eq '^most +0 +yes +2027-01-01 +9,000,000,000,000 +1,000,000,000,000 +0$' out

sed '1s/$/ "abandon_after_seconds": 86400, "abandoned_allowed": 1000000000000,/' limits.json |
  "$PROGRAM" - > out
grep -Eq '^most +0 +0 +yes +2027-01-01 +9,000,000,000,000 +1,000,000,000,000 +0$' out

# Nearly the most requests that a plan may have, all waiting on a server that starts too late.
awk 'BEGIN {
  printf "{\"appeals\": ["
  for (i = 0; i < 92; i++)
    printf "%s{\"date\": \"2027-01-01\", \"minutes\": 1000000, \"extra_requests_per_minute\": 1000000000}",
      (i ? "," : "")
  print "],"
}' > backlog.json
cat >> backlog.json <<'END'
"start": "2027-01-01", "cold_start": true, "traffic": {"requests_per_minute": [0]},
"server_types": [{"name": "late", "baseline_per_minute": 1, "peak_per_minute": 1,
  "burst_requests": 0, "startup_minutes": 1000000, "billing_minutes": 1000000, "price": 1}],
"grants": [{"name": "gift", "amount": 2, "expires": "2028-11-25"}],
"rules": [{"name": "swamped", "server_type": "late", "servers": 1}]}
END
"$PROGRAM" backlog.json > out
# The plan has 1,000,800 minutes, and the server handles a request in each of the last 800.
grep -Eq '^swamped +1,000,800 +no +2030-10-20 +0 +2 +0$' out
grep -q 'It ended with 91,999,999,999,999,200 requests still waiting' out

# If they can give up, they all do before it starts, and count toward the first of the 92 appeals.
sed '1s/^{/{"abandon_after_seconds": 86400, /' backlog.json | "$PROGRAM" - > out
grep -Eq '^swamped +1,000,000 +92,000,000,000,000,000 +no ' out
grep -q '92,000,000,000,000,000 during the appeal that began at 2027-01-01 00:00' out
