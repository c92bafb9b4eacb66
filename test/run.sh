#!/bin/sh
# Tests the output and exit codes of the built program, $PROGRAM. It runs in an empty folder.
set -eu

examples=$(dirname "$0")/../examples

# Runs a command, saves what it prints in the files out and err, and checks its exit code.
expect_exit() {
  expected_code=$1
  shift
  code=0
  "$@" > out 2> err || code=$?
  if [ "$code" != "$expected_code" ]; then
    echo "$*: expected exit code $expected_code, but got $code: $(cat err)"
    exit 1
  fi
}

expect_text() {
  grep -qF -- "$2" "$1" || { echo "expected '$2' in $1, but got: $(cat "$1")"; exit 1; }
}

expect_exit 0 "$PROGRAM" "$examples/food-bank.json"
expect_text out 'responsive on credits alone through 2027-06-30: plan-ahead.'

# README.md shows this plan's table and verdict.
sed -n '/^    Rule  /,/^$/s/^    //p' "$examples/../README.md" > shown
sed -n '/^Rule  /,/^$/{/./p;}' out > printed
[ -s shown ]
diff shown printed
sed -n 's/^    This rule keeps/This rule keeps/p' "$examples/../README.md" > shown
grep '^This rule keeps' out | diff shown -

# Its trace runs as it's shown, and prints a heading and one day's minutes.
options=$(sed -n 's|^    tmp/stretch examples/food-bank.json --|--|p' "$examples/../README.md")
expect_exit 0 "$PROGRAM" "$examples/food-bank.json" $options
[ "$(wc -l < out)" -eq 1441 ]

# It also shows the fields for visitors who give up, and some lines that they lead to.
{ echo '{'; grep '^    "abandon' "$examples/../README.md"; sed 1d "$examples/food-bank.json"; } > plan
expect_exit 0 "$PROGRAM" plan
sed -n '/^      - .* abandoned/,/^$/s/^    //p' "$examples/../README.md" > shown
sed -n '/^two-micros$/,/^$/p' out | grep -A 3 abandoned | diff shown -

# And it shows the field for other costs, with the line and the date that it leads to.
{ echo '{'; grep '^    "other_costs' "$examples/../README.md"; sed 1d "$examples/food-bank.json"; } > plan
expect_exit 0 "$PROGRAM" plan
sed -n 's/^    Other costs are/Other costs are/p' "$examples/../README.md" > shown
sed -n 4p out | diff shown -
expect_text out 'plan-ahead lasts longest, and needs real money from 2027-06-08.'

# If the grants start a day late, every rule needs real money from the first minute.
sed 's/"expires"/"starts": "2027-02-02", &/; s/"lead_minutes": 60/"lead_minutes": 0/' \
  "$examples/food-bank.json" > plan
expect_exit 0 "$PROGRAM" plan
sed -n 5,15p out > printed
diff - printed <<'END'
Rule            Slow minutes  Responsive  Real money from  Real money  Credits used  Cycles
plan-ahead                 4  yes         2027-02-01               84        12,832     149
one-large                  0  yes         2027-02-01           32,200        11,000       0
tight-cpu                 54  no          2027-02-01            5,610        17,000   5,676
two-micros             4,408  no          2027-02-01               96        14,304       0
follow-backlog        42,118  no          2027-02-01           29,974        17,000   6,305
follow-cpu           215,258  no          2027-02-01               48         7,152       0

No rule keeps the site responsive on credits alone through 2027-06-30. Of the responsive
ones, 2 tie for lasting longest. The best of those is plan-ahead, which needs 84 in real
money from 2027-02-01.
END

# With one appeal, in the first minute, and no slow minutes allowed, plan-ahead still wins.
appeal='{"date": "2027-02-01", "minutes": 120, "extra_requests_per_minute": 1500}'
sed "/2027-03-15/d; s/{.*2027-05-09.*/$appeal/; /slow_minutes_allowed/s/30/0/" \
  "$examples/food-bank.json" > plan
expect_exit 0 "$PROGRAM" plan
sed -n 5,16p out > printed
diff - printed <<'END'
Rule            Slow minutes  Responsive  Real money from  Real money  Credits used  Cycles
plan-ahead                 0  yes         2027-07-01                0        12,724     150
one-large                  0  yes         2027-03-11           32,200        11,000       0
tight-cpu                133  no          2027-05-24            5,560        17,000   5,700
two-micros             1,641  no          2027-07-01                0        14,400       0
follow-backlog        42,086  no          2027-03-27           29,882        17,000   6,307
follow-cpu           216,000  no          2027-07-01                0         7,206       0

This rule keeps the site responsive on credits alone through 2027-06-30: plan-ahead.

plan-ahead
  - Ran at most 11 micro servers, and added 300 in all.
END

expect_exit 2 "$PROGRAM" missing
expect_text err 'no such file or folder'

expect_exit 0 "$PROGRAM" --help
expect_text out usage
