# stretch

`stretch` is a command for a volunteer who runs a charity's website on donated server credits. It
shows which ways of adding and retiring servers would keep the site responsive until those credits
expire, and when each would begin to need real money.

You give it a *plan*, which is a JSON file of your traffic, fundraising appeals, server types, grants
of credit, and the scaling *rules* that you want to compare. It steps each rule through the plan a
minute at a time, allowing for servers that are slow to start and can work hard only in short bursts.

## Comparing rules

From the top of this project, build the command and run it on the example plan:

    stet build -o tmp/stretch
    tmp/stretch examples/food-bank.json

After a short introduction, it prints a table with the best rule first, and then a verdict:

    Rule            Slow minutes  Responsive  Real money from  Real money  Credits used  Cycles
    plan-ahead                 0  yes         2027-07-01                0        12,948     149
    one-large                  0  yes         2027-03-11           32,200        11,000       0
    tight-cpu                 54  no          2027-05-24            5,610        17,000   5,676
    two-micros             4,408  no          2027-07-01                0        14,400       0
    follow-backlog        42,118  no          2027-03-26           29,974        17,000   6,305
    follow-cpu           215,258  no          2027-07-01                0         7,200       0

    This rule keeps the site responsive on credits alone through 2027-06-30: plan-ahead.

A minute is *slow* if the requests that it leaves waiting would take too long to clear, and a rule is
*responsive* if it has few enough slow minutes. You set both limits in the plan. A *cycle* runs from
adding servers, through retiring some, to adding again. The rest of the report takes each rule in
turn, and tells of its slow spells, what each grant paid, and what caused its cycles.

Responsive rules come first, ranked by how long their credits last and then by least real money. If
no rule gets by on credits alone, the verdict names the responsive one whose credits last longest. If
several tie, to the minute, it says how many, and names the one that needs least real money.

To see one rule's minutes as CSV, name it with `--trace`. Without `--day`, you get every day's.

    tmp/stretch examples/food-bank.json --trace follow-backlog --day 2027-02-01

To read the plan from standard input, give `-` in place of its file. The exit code is 0 whatever the
verdict, 2 for a bad plan or option, and 3 if the output couldn't be written.

## Writing a plan

Start from a copy of [examples/food-bank.json](examples/food-bank.json). Every number is whole, so
give money in a small unit, such as cents. A field is required unless it has a default in brackets.

| Field | Meaning |
|-|-|
| `start` | The first day |
| `end` [the last expiry] | The last day, if you want to stop sooner |
| `cold_start` [false] | Launch the first servers at the start, and don't take them as already running |
| `slow_after_seconds` [3] | A minute is slow if the backlog that it leaves would take longer to clear |
| `slow_minutes_allowed` [0] | The most slow minutes that a responsive rule may have |
| `abandon_after_seconds` [for ever] | How long visitors wait, from `slow_after_seconds` to 86,400 |
| `abandoned_allowed` [0] | The most abandoned requests that a responsive rule may have, up to 10^12. It needs `abandon_after_seconds` |
| `other_costs_per_day` [0] | What the site costs each day apart from its servers, up to 10^12 |
| **`traffic`** | |
| `requests_per_minute` | A list of rates, which begins at midnight on the first day and repeats |
| `step_minutes` [60] | How long each rate lasts |
| **`appeals`** [none] | |
| `date`, `at` [00:00], `minutes` | When it begins, and how long it lasts |
| `extra_requests_per_minute` | What it adds to the traffic |
| `fades` [false] | The extra falls in a straight line to nothing |
| **`server_types`** | |
| `name` | |
| `baseline_per_minute`, `peak_per_minute` | The requests that it can handle all day, and in a burst |
| `burst_requests` | Its full allowance. Each request above the baseline spends one, and each below earns one |
| `launch_burst_requests` [0] | The allowance that it begins with |
| `startup_minutes` | The time from launch until it works |
| `billing_minutes`, `price` | The billing increment, and what each one costs |
| **`grants`** | |
| `name`, `amount` | |
| `starts` [any time], `expires` | The first and last days on which it pays |
| `only_for` [all] | A list of the server types that it pays for. With one, it pays no other costs |
| **`rules`** | |
| `name`, `server_type` | |
| `servers` | It never has fewer, and begins with this many unless it's ready for an appeal (see below) |
| `appeals` [none] | Have at least `servers` from `lead_minutes` before each appeal until it ends |
| `scaling` [none] | Add and retire servers by the fields below |
| **A rule's `scaling`** | |
| `watch` | `cpu` (work as a percentage of peak), `traffic` (arrivals as a percentage of baseline), `backlog` (waiting requests per server) or `burst_spent` (a percentage of the full allowance) |
| `add_at`, `retire_below` | The readings at which it adds, and below which it retires |
| `max_servers` | It never has more |
| `step` [1] | How many it adds or retires at a time |
| `for_minutes` [1] | How many readings in a row have to agree |
| `cooldown_minutes` [0] | The least time after one change before it scales again |
| `use_paid_time` [false] | Retire a server only as its billing increment ends |

### What may surprise you

- A billing increment is charged whole as it begins, to the grants that are good then, even if it runs
  past their expiry. With yearly billing, a grant that expires tomorrow can buy the whole year. If
  your donor doesn't allow that, you'll need real money sooner than the table says.
- The first servers are already running, unless you set `cold_start`. They begin with only
  `launch_burst_requests`, though a server that had really been running might have more.
- Without `cold_start`, a rule's first servers are its full number for `appeals` if some appeal hasn't
  ended by the plan's first minute, and its lead time began before that minute by at least
  `startup_minutes`. If the lead time began any later, even just before the plan, the extra servers
  are launched within the plan and take their whole startup. So an appeal in the first few minutes
  can still be slower than it would be on a later day.
- All rules are judged over one period, to `end` or else the last expiry of any grant, even one
  that's empty or for other servers.
- An appeal is outside the plan if none of its minutes falls from 00:00 on the first day through 23:59
  on the last. The plan still runs, but the verdict is followed by a count of such appeals, and when
  the earliest ten begin. If you didn't expect one there, check its year.

### Limits

A plan can cover at most 7,305 days (twenty years), counting its first day and its last. A longer one
is refused, even with `--trace` and `--day`. For a grant that never expires, give a far-off date and
set `end`. Ten years take a second or two for each rule of a dozen servers.

So that its totals can be counted, a plan is also limited to 10,000 servers for a rule, 10^6 minutes
in a length of time, 10^9 in a request count or a threshold, 10^12 in an amount and 86,400 in
`slow_after_seconds`. One whose requests, grants or servers' bills could add up to over about
9 × 10^16 is refused.

### Visitors who give up

Visitors wait for ever unless the plan says otherwise, as it would with these beside `start`:

    "abandon_after_seconds": 30,
    "abandoned_allowed": 100,

Each minute, the servers work and the minute is judged slow or not. Then the backlog is cut to what
the started servers could clear in that time, and the rest are abandoned and never return. With no
started server, all are abandoned, even if one is about to start, so a `cold_start` loses everyone
who comes before then. A rule takes its reading last: `backlog` sees only those who stayed, and so
may never reach a high `add_at`, while `traffic` sees every arrival.

A responsive rule must then be within both allowances, and rules that aren't responsive are ranked
first by fewest abandoned. The report mentions abandoned requests only if visitors can give up. The
table then gains an `Abandoned` column, and the trace a last one, `abandoned`. With those two fields,
the example's two-micros has these lines:

      - 385,900 abandoned requests, of 32,778,540 that arrived.
          * 307,002 during the appeal that began at 2027-03-15 09:00.
          * 73,880 during the appeal that began at 2027-05-09 19:30.
          * 5,018 outside any appeal.

A request counts toward the appeal that's under way as it's abandoned. If several are, that's the one
that began latest, or of those the first listed. The five worst are named, and any others added up.

### Other costs

Storage, a database and a load balancer belong to no server, but use up the credits too. Give their
daily total beside `start`:

    "other_costs_per_day": 40,

Every rule is charged that at 00:00 on each day, just before its servers are billed. It comes out of
the grants that are in date, soonest expiry first, and real money pays what they can't. **A grant
with `only_for` pays none of it,** even if it names every server type, since that grant is only for
servers. So if all your grants have `only_for`, real money is needed from the first day.

Other costs count in the table's money and dates, in what each grant paid, and in the trace's
`charged` and `real_money`. If the credits last, real money is needed from the day after the last
expiry, even for servers that are free or paid for well ahead. The report mentions other costs only
if they're above 0. With the field above, plan-ahead needs real money from 2027-06-08, and the
example's introduction ends with this line:

    Other costs are 40 a day, and 6,000 in all.

## What's proved

`stet prove` checks that these hold for any plan. It doesn't rule out a crash.

**Grants.** A grant pays nothing once it has expired, before it starts, or for servers that it's not
for, and one with `only_for` pays no other costs. A charge draws first on the eligible grant that
expires soonest, and takes real money only when the eligible grants are empty. Each unit is paid
once, no grant is overdrawn, and the credits used equal what the grants have lost.

**Servers.** Each server is billed once for every increment from its launch, but handles no work until
it has started. None exceeds its peak or overspends its allowance, and only a started one earns any.
A rule never has fewer than its `servers`, or more than its `max_servers`. Without `scaling`, its most
is the number for appeals, or else `servers`. It begins with its number for appeals in just the case
that's given above, and otherwise with its `servers`, all with only the launch allowance.

**Requests.** Every request that arrives is served, abandoned or still waiting, and only one of these.
None waits or is abandoned while a server could take it. A minute is slow exactly when the servers that
worked in it, with the allowance that they have left, would take longer than `slow_after_seconds` to
clear its backlog, before anyone leaves. Visitors stay if those servers could clear them in
`abandon_after_seconds`, and the rest leave. Without that field nobody leaves. Every minute in which a
request is abandoned is slow, and a rule's counts by appeal add up to its abandoned requests.

**Other costs.** They're charged once on each of the plan's days, at 00:00, however many servers there
are, and are paid before the servers are. They don't change a minute's servers, work or reading,
whether it's slow, or who leaves.

**The date of real money.** It falls within the plan exactly when the real money is above 0. If the
plan runs to the last expiry, a rule that costs anything gets a date, unless that could fall after the
year 9999. At the latest, it's one billing increment after the expiry, or the next day if there are
other costs.

**The ranking.** Every rule is ranked once, by its own totals, in the order that NOTES.md gives in
full. No rule ranks above a responsive one whose credits last as long and that needs less real money.

**Cycles.** Given a cycle's last retirement, the thresholds are said to be too close only if it left
fewer servers than were running.

**The plan's dates.** The appeals that are found to be outside the plan are exactly those with no
minute in it, earliest first. No rule is run on a plan of more than 7,305 days, whatever the options.

## What's only tested

`stet test --scripts` tries everything else, including all that's printed. These are compared with a
slow model, on generated plans of up to three days and four rules:

- The traffic, how evenly work is shared, the controller's readings, and when it acts or prepares for
  an appeal.
- That a rule's totals count each minute exactly once, that its date is the first day on which real
  money is needed, and which appeal each abandoned request counts toward.
- That grants which expire together pay in the order listed, and the order of rules that tie on
  everything.
- The cycles' number, times, retirements and costs, and the details of slow minutes. Servers that
  were ready for an appeal from the start don't count as added, and start no cycle or cooldown.
- That a rise in traffic isn't blamed for a reading that would have been high without it, and that
  short dips are blamed only if traffic fell.
- The printed table, the verdict and its ties, the appeals listed under it, and the trace.

Other generated tests check that a valid plan is accepted, that other costs change no cycle, and that
the size of a later rush changes no cause. Refusing a bad plan, the other causes of cycles, the cut at
the five worst appeals and the rest of the report's words are tested mostly by examples. At run time,
a plan's ranges are checked as it's read, and arithmetic is guarded against overflow.
