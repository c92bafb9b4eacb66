# Reviews

## 2027-01-09, at 47e26ba

One minor bug, in the cause that's given for a cycle. No wrong money, date, slow minute or ranking
was found, and no crash.

### What was tried

- 1,500 random plans against a separate model: every row of every trace, the table and its order,
  and what each grant paid. They mixed other costs, visitors who give up, cold starts, overlapping
  appeals, and grants that tie, start late or have `only_for`. All agreed.
- On the same plans, changing the other costs changed no cycle. The cooldown that's advised did stop
  launches while others were starting, in all 365 plans that gave that advice.
- The 23 given cases, and README.md's figures for the example.
- Bad numbers, dates and times, repeated fields, a plan cut at every byte, a plan given twice, a
  byte-order mark, UTF-16, control characters and wide text in names, and the years 0000 and 9999.
- A link, a pipe, the report piped back in, and a full disk.
- Size: the example over 7,305 days (9 s), 500 servers for a year (3 s), 10,000 for a day, and a year
  of rates by the minute.

### Bug (minor): a cycle doesn't get the cause that NOTES.md and the ticket give it

    {"start": "2027-02-01", "traffic": {"requests_per_minute": [10]},
     "appeals": [
      {"date": "2027-02-01", "minutes": 1, "extra_requests_per_minute": 390},
      {"date": "2027-02-01", "at": "00:01", "minutes": 2, "extra_requests_per_minute": 140},
      {"date": "2027-02-01", "at": "02:03", "minutes": 1, "extra_requests_per_minute": 1000}],
     "server_types": [{"name": "m", "baseline_per_minute": 100, "peak_per_minute": 300,
      "burst_requests": 1000, "launch_burst_requests": 1000,
      "startup_minutes": 0, "billing_minutes": 60, "price": 1}],
     "grants": [{"name": "g", "amount": 1000, "expires": "2027-02-01"}],
     "rules": [{"name": "r", "server_type": "m", "servers": 1,
      "scaling": {"watch": "backlog", "add_at": 20, "retire_below": 1, "max_servers": 2}}]}

- **The right answer, as written.** At 00:02 the rule retires down to a baseline of 100, with 150
  requests a minute arriving. NOTES.md and the ticket both say that if the traffic at a retirement
  was already above the baseline that was left, the cause is "it retired servers that the traffic
  still needed". Neither gives an exception.
- **What the program did.** It said "it followed the traffic". Raise the last appeal from 1000 to
  20000, and the same retirement becomes "it retired servers that the traffic still needed", with
  "the pressure was bound to return. Try more servers". So a bigger rush, two hours later, moves the
  blame from the traffic to the rule.
- **It may be the written rule that's too wide.** The ticket also says "settled as built". And the
  pressure wasn't bound to return here: with that appeal at 0, there's no restart at all. Either way,
  one of the two runs has the wrong cause. The table and the verdict aren't affected.

### For the owner to decide

1. **May a grant with `only_for` pay other costs?** This is NOTES.md's open question, and it changes
   the main answer. Take the example with `"other_costs_per_day": 40`, and give both grants
   `"only_for": ["micro", "large"]`. Every rule then needs real money from 2027-02-01, the first day,
   though plan-ahead leaves 4,052 unspent. With no `only_for`, plan-ahead lasts until 2027-06-15. The
   ticket says only "the grants that are in date".
2. **Should a site that's already running be ready for an appeal at the very start?** Give the
   example one appeal of 1,500 extra for 120 minutes at 00:00, and allow no slow minutes. On
   2027-02-02, plan-ahead passes and wins. On 2027-02-01, the first day, its `lead_minutes` fall before
   the plan, so it has 4 slow minutes and fails. The verdict then names one-large, which costs 32,200
   in real money. Nothing says that the rule had no time to prepare.

Two gaps that README.md warns of, and that the owner has already settled, can still mislead, since the
report doesn't mention them:
- With yearly billing, a grant that expires on the first day buys the whole year, and real money is
  said to be needed only a year later.
- An empty grant that expires on 2027-12-31, added to the example, lengthens the plan and turns its
  verdict into "No rule keeps the site responsive on credits alone".

Two more need plans that a charity is unlikely to have:
- A grant for each day, each of which runs out, with billing by the minute, takes 13 s for one server
  over ten years, and 47 s over twenty. If they don't run out, twenty years take 1 s.
- One fixed server at 10^12 a year, for one year, is refused because it "could cost too much to
  count". Its bill would be 10^12, far below the limit that NOTES.md gives.
