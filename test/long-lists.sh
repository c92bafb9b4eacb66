#!/bin/sh
# A long plan's time mustn't be its minutes multiplied by the length of one of its lists. Each plan
# here covers ten years and takes about a second, but would take minutes if it were.
set -eu

# Prints a list's items, so many for each of the first 28 days of every month. The item is an awk
# expression, in which `hour` counts the day's items, and `i` counts them all. Its < and > are
# printed as quotation marks.
items() {
  awk -v daily="$1" 'BEGIN {
    for (i = 0; i < daily * 3360; i++) {
      day = int(i / daily)
      date = sprintf("%d-%02d-%02d", 2027 + day / 336, 1 + day / 28 % 12, 1 + day % 28)
      hour = sprintf("%02d", i % daily)
      print '"$2"' ","
    }
  }' | tr '<>' '""'
}

# Runs a plan that has more of these items, and checks its rule's row.
check() {
  what=$1 rates=$2 appeals=$3 grants=$4 types=$5 row=$6 fields=${7-}
  cat > plan.json <<END
{$fields "start": "2027-01-01",
"traffic": {"step_minutes": 1, "requests_per_minute": [$rates 10]},
"appeals": [$appeals {"date": "2026-01-01", "minutes": 1, "extra_requests_per_minute": 0}],
"server_types": [$types {"name": "micro", "baseline_per_minute": 10, "peak_per_minute": 10,
  "burst_requests": 0, "startup_minutes": 4, "billing_minutes": 60, "price": 1}],
"grants": [$grants {"name": "gift", "amount": 1000000, "expires": "2036-12-28"}],
"rules": [{"name": "ready", "server_type": "micro", "servers": 1,
  "appeals": {"servers": 2, "lead_minutes": 4}}]}
END
  timeout 30 "$PROGRAM" plan.json > out || { echo "many $what: exit code $?"; return 1; }
  grep -Eq "^ready +$row\$" out || { echo "many $what:"; head out; return 1; }
}

appeal='"{<date>: <" date ">, <at>: <" hour ":30>, <minutes>: 10, <extra_requests_per_minute>: 10}"'
grant='"{<name>: <" i ">, <amount>: 1, <starts>: <2027-01-01>, <expires>: <" date ">}"'
type='"{<name>: <" i ">, <baseline_per_minute>: 1, <peak_per_minute>: 1, <burst_requests>: 0,'
type="$type"' <startup_minutes>: 0, <billing_minutes>: 1, <price>: 0}"'

# The first server is billed for 3,650 days of 24 hours, and a second for an hour at each appeal.
failed=0
fine='0 +yes +2036-12-29 +0'
check rates "$(items 24 10)" "" "" "" "$fine +87,600 +0" || failed=1
check appeals "" "$(items 24 "$appeal")" "" "" "$fine +168,240 +80,639" || failed=1
check grants "" "" "$(items 6 "$grant")" "" "$fine +87,600 +0" || failed=1
check "server types" "" "" "" "$(items 6 "$type")" "$fine +87,600 +0" || failed=1

# Two servers leave 10 requests in each minute of these 80,640 appeals, and nobody will wait.
rush=$(echo "$appeal" | sed 's/minute>: 10/minute>: 20/')
check "appeals that lose visitors" "" "$(items 24 "$rush")" "" "" \
  '806,400 +8,064,000 +no +2036-12-29 +0 +168,240 +80,639' \
  '"slow_after_seconds": 0, "abandon_after_seconds": 0,' || failed=1
grep -q '8,063,500 during other appeals' out || failed=1
exit $failed
