# Notes

## Rules that must always hold

1. An expired grant never pays for anything, and nor does one that's not eligible in another way.
2. A charge draws first on the eligible grant that expires soonest, and real money is needed only
   when every eligible grant is empty.
3. Every whole unit that's charged is paid exactly once, and no grant is overdrawn.
4. A server handles no work until it has started, but is billed from launch, in whole increments. One
   that's launched during the plan never skips its startup.
5. A server never works harder than its peak or its burst allowance lets it.
6. A rule never runs fewer servers than its minimum, or more than its maximum.
7. Every request that arrives is served, abandoned or still waiting at the end, and only one of
   these. None is invented, and none waits while a server could take it.
8. A request is abandoned only in a slow minute, and only if the started servers couldn't clear it in
   time. A rule's abandoned requests by appeal add up to its total.
9. Each day's other costs are charged exactly once under every rule, however many servers it runs,
   and never change its servers, slow minutes, abandoned requests or cycles.
10. Of two responsive rules whose credits last equally long, the one that needs more real money never
    ranks higher, and neither "lasts longest".
11. Every appeal either has a minute in the plan or is counted under the verdict, and never both.
12. No rule is run on a plan of more than 7,305 days, counting its first and its last.

## Other rules that a user would notice

### Minutes and servers

- In each minute the controller acts on earlier readings, then the charges are paid, and then the
  servers work.
- Time has no zones or clock changes, and an appeal's seconds are ignored. Overlapping appeals add up.
- Work is shared evenly among started servers, as far as each can take it. Odd requests go to the oldest.
- A server that's about to start doesn't count toward clearing a backlog. If visitors wait for ever, an
  overload is slow until its backlog is worked off.
- If they give up, the backlog is cut to whole requests, timed as for a slow minute. Nothing after the
  plan's end is counted. Of appeals that lose equally many, the earlier is listed first.
- Readings cover started servers only, are rounded down, and are forgotten after each change.
- Servers that are starting count toward a rule's limits. The newest is retired first, with no refund.
- Preparing for an appeal doesn't wait for a cooldown. Afterward, a rule without `scaling` retires the
  extra servers at once, and one with it retires them by its readings.
- A rule still prepares for an appeal that begins just after the plan ends, though that appeal is
  listed as outside the plan.
- To begin ready for an appeal, a rule needs one appeal that meets both of README.md's conditions by
  itself. Even with a `startup_minutes` of 0, its lead time has to begin before the first minute.

### Money and ranking

- Servers that are already running are billed from the plan's first minute, as if just launched.
- Grants that expire on the same day pay in the order listed. A charge can be split among grants and
  real money, and the site carries on with real money until the plan ends.
- If the credits last, the date of real money is that of the first charge after they expire. That
  charge isn't in the totals. No date is given if `end` comes first, if the servers are free and there
  are no other costs, or after the year 9999.
- Responsive rules that tie on how long their credits last and on real money rank by fewest abandoned,
  then by slow minutes. The rest rank by fewest abandoned, then by slow minutes, then by how long their
  credits last, then by least real money. Ties go to the cheaper and then the first listed. All
  credits that reach the plan's end count as lasting equally long.

### The causes of cycles

Here, "the retirement" is a cycle's last, and what's "at" it is of the minute before it.

- A cycle gets the first cause that fits, in the order of `Cycle.cause` in src/cycles.stet. The cause
  is that of the restart, but the costs are those of the cycle before it, so the servers that are
  added for an appeal count toward the next cycle.
- Exhausted servers "looked idle" even if everyone waiting then left, and that explanation counts
  those who left as waiting.
- A rule is judged by the traffic that lasted. That's the average from the retirement to the restart,
  rounded down, with no minute counted as higher than the traffic at the retirement. If traffic never
  rose in that time, it's the traffic at the retirement.
- With `backlog` or `burst_spent`, if the traffic that lasted was above the baseline that was left, the
  cause is "it retired servers that the traffic still needed", even if leaving visitors held a
  `backlog` reading below `add_at` until traffic rose.
- "The two thresholds are too close" if the reading would have reached `add_at` without any rise in
  traffic, with visitors leaving as usual. With `cpu` or `traffic`, they also are if the traffic that
  lasted would reach `add_at` on the servers that were left. But if the retirement left no fewer
  servers than were running at it, such a cycle gets "the rule acted faster than servers start".
- Short dips are blamed only if the restart is at most 60 minutes after the retirement, and traffic at
  the retirement was lower than in some earlier minute of the plan, looking back as far as the minute
  before the cycle began. Otherwise the cycle "followed the traffic".

### Refusals

- A plan is refused if it has an unknown field, a repeated name, an `end` after the last expiry, or an
  `abandoned_allowed`, even of 0, without `abandon_after_seconds`.
- A null `end` or `abandon_after_seconds` counts as left out. A null `slow_minutes_allowed`,
  `abandoned_allowed` or `other_costs_per_day` is refused.
