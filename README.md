# lottery
Reruns a court's weighted assignment of cases thousands of times, to see whether each judge's actual
share is really unusual. Workload, leave and related cases can make honest totals uneven, so each
replay follows the court's own rules through the whole year.

    stet build -o tmp/lottery
    tmp/lottery example/rules.json example/log.csv

The example is made up, and its draw was rigged to send corruption cases to J4:

    Cases: 600. Replays: 10000, with seed 1.
      505  drawn by lot, and used as evidence
       93  related to an earlier case, and set aside
        2  given to no eligible judge, and set aside

    Unusual shares: 4 of 23, at level 0.05
      J4  all types      76, fewer than the 94.3 expected  adjusted p = 0.0433
      J4  appeal         10, fewer than the 29.5 expected  adjusted p = 0.0007
      J4  habeas-corpus  10, fewer than the 29.4 expected  adjusted p = 0.0114
      J4  corruption     56, more than the 35.3 expected   adjusted p = 0.0001

    Rule breaches: 2
      26-216  2026-05-11  appeal         went to J2, who was on leave
      26-590  2026-12-25  habeas-corpus  went to J6, but had to follow its earlier case to J3

    Cases with no eligible judge: 1
      26-591  2026-12-25  corruption  went to nobody

A table of every judge's share follows, for all types together and then for each.

| Option | |
|-|-|
| `--replays N` | How many times to replay the year, 10,000 by default |
| `--seed N` | The same seed gives the same replays on any machine. It's 1 by default |
| `--level P` | The accepted chance of calling any share of an honest court unusual, 0.05 by default |
| `--counts` | Print the log's and every replay's counts as CSV, in place of the report. A row with no type has the cases that were set aside |
| `--plain` | Use the slow, plain version in place of the vector one |

It exits with 0 if it found nothing, 1 for an unusual share or a breach, 2 for bad input, and 3 if
it couldn't write the output.

## Reading the report
*Expected* is the replays' mean. *p alone* is how often a replay has so odd a count, high or low, for
that judge and type. With many judges and types, some of those are small by luck, so go by
*p adjusted*, which is how often a replay has so odd a count for any of them (Westfall and Young's
method). Choose the seed and the level before you look.

An unusual share means that the rules, as you wrote them, don't explain the log. It doesn't say why.
One skew often shows several times, as J4's does, since extra cases of one type displace others. A
clean report doesn't show that no single case was steered.

## The rules
They're JSON, as in [example/rules.json](example/rules.json). Points go from 0 to 1,000,000, with up
to two decimal places.

| Field | Meaning | If it's left out |
|-|-|-|
| `case_types[].name` | | required |
| `case_types[].weight` | The points that a case adds to its judge's balance | 1 |
| `case_types[].pool` | A judge has a separate balance for each pool | `"main"` |
| `judges[].code` | One word | required |
| `judges[].share` | The percentage of a full load, from 1 to 100 | 100 |
| `judges[].hears` | A list of case types | all of them |
| `judges[].leave` | A list of `from` and `to`, both included. With `"make_up": true`, the judge has to catch up afterward | none |
| `judges[].opening_balances` | Points by pool | 0 |
| `workload` | `slow_after` and `stop_after`, in points | balances don't matter |
| `related_cases_add_workload` | | `true` |

List a judge who joined or left during the year as on leave for the rest of it, and one who left
before it with `"hears": []`.

## The log
It's CSV in UTF-8, with commas or semicolons, and has the cases in the order that they were assigned.
Other columns are ignored.

| Column | Meaning |
|-|-|
| `case` | Its number, which no other row has |
| `date` | As in 2026-05-11 |
| `type` | One of the rules' types |
| `judge` | Who got it, or empty if nobody did |
| `follows` | The earlier case that it has to follow, or empty |
| `earlier_judge` | That case's judge, only if that case isn't in the log. This column may be left out |
| `recused` | The judges who can't hear it, with spaces between them, or empty |

## How a case is assigned
1. A judge is *eligible* if they hear its type, aren't on leave and aren't recused. If nobody is, the
   case has no judge.
2. A related case goes to whoever got the earlier case in this replay, if they're eligible.
3. Any other case is drawn among the eligible. A judge's *lead* is their balance less the lowest
   eligible balance. They hold `share × (stop_after + 0.01 − max(lead, slow_after))` tickets, or
   none if their lead is over `stop_after`. With no `workload`, they hold `share` tickets.
4. Its judge's balance goes up by `weight × 100 / share`, rounded down to a hundredth.
5. A judge who missed it only by being on a leave that needn't be made up is credited, on their
   return, with `weight × 100 / the sum of the eligible judges' shares`. The total is rounded down.

A *breach* is an assignment in the log that these steps couldn't have made.

## Speed
Each vector lane replays the year, on every core. For the court in test/large_court.py, which has 33
judges, 30 types and 500,000 cases, 20,000 replays take this long on four cores with AVX-512:

| Version | Used when | Time |
|-|-|-|
| 128 lanes of 16 bits | The court's numbers fit, as this one's do | 2.2 s, or 5 s with only AVX2 |
| 32 lanes of 32 bits | They don't | 6.3 s |
| Plain | You pass `--plain`, or a balance could pass 42 million points, or a draw could have 21 million tickets. The program says so in those two cases | 4 minutes |

The 16-bit lanes take up to 63 judges. `stop_after` and the most that a case can add to a balance
must come to under 655 points. So must `stop_after - slow_after` times the largest share, once the
shares are divided by their common factor. Shares of 100, 75 and 50 count as 4, 3 and 2, so they
leave far more room than 100 and 33 do. All three versions give the same counts.

The vector versions need about 32 MB for that court. Each replay keeps about a byte for each judge
and each type that they hear, and each core keeps 128 bytes for each case that's waiting for a
related one.

## What's proved, and what's tested
Proved, for any rules and cases once they've been read, in any run that finishes:
- In the plain version, every case goes to exactly one eligible judge in each replay, and to none
  only if nobody is eligible. A related case goes to its earlier case's judge whenever they're
  eligible.
- No related case is counted as evidence, in the log or in a plain replay. Each count is exactly the
  independent cases of its type that went to its judge, of those that the log gave to someone
  eligible.
- Every case that the log gives to an ineligible judge is among the breaches that are found.

Checked on every run: each vector replay hands out the right number of cases of each type.

Only tested:
- The vector versions' counts equal the plain version's, and they equal those of a separate model in
  Python. That also covers tickets, balances and credit for leave.
- Honest courts are accused no more often than the level says, and a rigged draw is found.
- The other kinds of breach are found, and a year that followed the rules has none.
- Reading the files, packing the counts, turning them into p-values, and printing the report. The
  quick log reader and the statistics are each compared with a plain version.
