# Reviews

## 2027-01-09, at 47e26ba

One minor bug, in the cause that's given for a cycle. No wrong money, date, slow minute or ranking
was found, and no crash.

### What was tried

- 1,500 random plans against a separate model: every row of every trace, the table and its order,
  and what each grant paid. They mixed other costs, visitors who give up, cold starts, overlapping
  appeals, and grants that tie, start late or have `only_for`. All agreed.
- On the same plans, changing the other costs changed no cycle. The cooldown that's advised did stop
  launches while others were starting, in all 365 plans that gave that advice.
- The 23 given cases, and README.md's figures for the example.
- Bad numbers, dates and times, repeated fields, a plan cut at every byte, a plan given twice, a
  byte-order mark, UTF-16, control characters and wide text in names, and the years 0000 and 9999.
- A link, a pipe, the report piped back in, and a full disk.
- Size: the example over 7,305 days (9 s), 500 servers for a year (3 s), 10,000 for a day, and a year
  of rates by the minute.

### Bug (minor): a cycle doesn't get the cause that NOTES.md and the ticket give it

    {"start": "2027-02-01", "traffic": {"requests_per_minute": [10]},
     "appeals": [
      {"date": "2027-02-01", "minutes": 1, "extra_requests_per_minute": 390},
      {"date": "2027-02-01", "at": "00:01", "minutes": 2, "extra_requests_per_minute": 140},
      {"date": "2027-02-01", "at": "02:03", "minutes": 1, "extra_requests_per_minute": 1000}],
     "server_types": [{"name": "m", "baseline_per_minute": 100, "peak_per_minute": 300,
      "burst_requests": 1000, "launch_burst_requests": 1000,
      "startup_minutes": 0, "billing_minutes": 60, "price": 1}],
     "grants": [{"name": "g", "amount": 1000, "expires": "2027-02-01"}],
     "rules": [{"name": "r", "server_type": "m", "servers": 1,
      "scaling": {"watch": "backlog", "add_at": 20, "retire_below": 1, "max_servers": 2}}]}

- **The right answer, as written.** At 00:02 the rule retires down to a baseline of 100, with 150
  requests a minute arriving. NOTES.md and the ticket both say that if the traffic at a retirement
  was already above the baseline that was left, the cause is "it retired servers that the traffic
  still needed". Neither gives an exception.
- **What the program did.** It said "it followed the traffic". Raise the last appeal from 1000 to
  20000, and the same retirement becomes "it retired servers that the traffic still needed", with
  "the pressure was bound to return. Try more servers". So a bigger rush, two hours later, moves the
  blame from the traffic to the rule.
- **It may be the written rule that's too wide.** The ticket also says "settled as built". And the
  pressure wasn't bound to return here: with that appeal at 0, there's no restart at all. Either way,
  one of the two runs has the wrong cause. The table and the verdict aren't affected.

### For the owner to decide

1. **May a grant with `only_for` pay other costs?** This is NOTES.md's open question, and it changes
   the main answer. Take the example with `"other_costs_per_day": 40`, and give both grants
   `"only_for": ["micro", "large"]`. Every rule then needs real money from 2027-02-01, the first day,
   though plan-ahead leaves 4,052 unspent. With no `only_for`, plan-ahead lasts until 2027-06-15. The
   ticket says only "the grants that are in date".
2. **Should a site that's already running be ready for an appeal at the very start?** Give the
   example one appeal of 1,500 extra for 120 minutes at 00:00, and allow no slow minutes. On
   2027-02-02, plan-ahead passes and wins. On 2027-02-01, the first day, its `lead_minutes` fall before
   the plan, so it has 4 slow minutes and fails. The verdict then names one-large, which costs 32,200
   in real money. Nothing says that the rule had no time to prepare.

Two gaps that README.md warns of, and that the owner has already settled, can still mislead, since the
report doesn't mention them:
- With yearly billing, a grant that expires on the first day buys the whole year, and real money is
  said to be needed only a year later.
- An empty grant that expires on 2027-12-31, added to the example, lengthens the plan and turns its
  verdict into "No rule keeps the site responsive on credits alone".

Two more need plans that a charity is unlikely to have:
- A grant for each day, each of which runs out, with billing by the minute, takes 13 s for one server
  over ten years, and 47 s over twenty. If they don't run out, twenty years take 1 s.
- One fixed server at 10^12 a year, for one year, is refused because it "could cost too much to
  count". Its bill would be 10^12, far below the limit that NOTES.md gives.

## 2027-01-09, at 4a81368 (second review)

This one looked at the report's sentences, where the first looked at the trace and the table. It found
two minor bugs, both in the explanation of a cycle, and no wrong figure or crash. The first question
for the owner matters more than either.

### What was tried

- 3,000 random plans like the example, of two to seven days, with the details worked out again from
  the trace: servers added, slow spells, abandoned requests by appeal, and the cycles' number, times,
  readings and slow minutes. All agreed. Then the causes given in those and 6,000 more were set
  beside what the traffic and the servers did, which found the bugs.
- 300 plans moved across a leap day and across 1970, with their rules reversed, and cut by `end` and
  by `--day`. Some also had their grant split in two. Nothing changed that shouldn't.
- Options that are missing, repeated or misspelt, odd forms of `at`, `watch` and numbers, blank names,
  and JSON nested a million deep.
- Size: 200 rules (3 s), 200 servers billed yearly (1 s), and ten years with 520 long appeals (1 s).

### Bug 1 (minor): "it chased short dips in traffic", when the traffic never dips

    {"start": "2027-02-01", "traffic": {"requests_per_minute": [150, 400, 400, 400, 400, 400,
      400, 400, 400, 400, 400, 400, 400, 400, 400, 400, 400, 400, 400, 400, 400, 400, 400, 400]},
     "server_types": [{"name": "micro", "baseline_per_minute": 120, "peak_per_minute": 600,
      "burst_requests": 20000, "launch_burst_requests": 3000,
      "startup_minutes": 4, "billing_minutes": 60, "price": 2}],
     "grants": [{"name": "g", "amount": 1000, "expires": "2027-02-01"}],
     "rules": [{"name": "r", "server_type": "micro", "servers": 1,
      "scaling": {"watch": "traffic", "add_at": 120, "retire_below": 55, "max_servers": 12}}]}

- **The right answer.** Not a dip, since the traffic never falls. The rule went up to 6 servers while
  they were starting, and retired the 4 that it didn't need, all at a steady 150 a minute. It added
  again when the traffic rose at 01:00.
- **What the program did.** It said "it chased short dips in traffic", and "Try a longer for_minutes
  or cooldown_minutes, to sit out the dips". It mentions the servers added in haste only as a last line.
- NOTES.md says when a dip is short, but not that there needn't be one. About 100 of the 3,000 plans
  told of such a cycle, in which traffic never fell below the rate at which it began.

### Bug 2 (minor): "fewer servers" are blamed for a reading that more servers raised

    {"start": "2027-02-01", "traffic": {"requests_per_minute": [30]},
     "appeals": [{"date": "2027-02-01", "at": "12:00", "minutes": 10, "extra_requests_per_minute": 50}],
     "server_types": [{"name": "micro", "baseline_per_minute": 120, "peak_per_minute": 600,
      "burst_requests": 20000, "startup_minutes": 10, "billing_minutes": 60, "price": 2}],
     "grants": [{"name": "g", "amount": 1000, "expires": "2027-02-01"}],
     "rules": [{"name": "r", "server_type": "micro", "servers": 1,
      "appeals": {"servers": 4, "lead_minutes": 0},
      "scaling": {"watch": "burst_spent", "add_at": 50, "retire_below": 10, "max_servers": 4}}]}

- **The right answer.** The cycle that begins at 12:00 comes from new servers that start with no
  allowance. At 12:10 the started servers go from 1 to 3, and that takes the reading from 0% to 66%.
  The retirement in that minute lowered it: make the appeal 11 minutes, so that all 4 are kept, and
  it's 74%.
- **What the program did.** It said "the two thresholds are too close", and "The same traffic on fewer
  servers was enough to reach add_at". This is rare: 2 of the 6,000 plans.

### For the owner to decide

1. **Should the verdict say that a rule "lasts longest" when it only ties?** If the grants start after
   the plan does, every rule needs real money from the first minute. The tie is then broken as NOTES.md
   says, by slow minutes and then by the whole bill, and never by real money. So the verdict can name
   much the dearer rule, for a reason that isn't so.
   - In the example, give both grants `"starts": "2027-02-02"`, and plan-ahead `"lead_minutes": 0`. The
     verdict is "one-large lasts longest". It needs 32,200 in real money, while plan-ahead is also
     responsive and needs 84.
   - Or replace the example's grants with one of 50,000, from 2027-02-02 to 2027-06-30, that's
     `only_for` large. Now "plan-ahead lasts longest", though no grant ever pays for it. It needs
     12,948, and one-large needs 288.
2. **Should the report say when a rule is slow only because of the allowance that it began with?**
   README.md warns that running servers begin with only `launch_burst_requests`. That's settled, but
   it can change the verdict. Take the example's first two rules, with no appeals, its last five rates
   moved to the front, and micro's `launch_burst_requests` at its default of 0. Then two-micros has 209
   slow minutes, all on the first day, and the verdict names one-large, at 32,200. With a full
   allowance, two-micros is never slow and needs no real money.
