# lottery
Reruns a court's weighted assignment of cases thousands of times, to see whether each judge's actual
share is really unusual. Workload, leave and related cases can make honest totals uneven, so each
replay follows the court's own rules through the whole year.

    stet build -o tmp/lottery
    tmp/lottery example/rules.json example/log.csv

The example is made up, and its draw was rigged to send corruption cases to J4:

    Cases: 600. Replays: 10000, with seed 1.
      505  drawn by lot, and used as evidence
       93  related to an earlier case, and set aside
        2  given to no eligible judge, and set aside

    Unusual shares: 4 of 23, at level 0.05
      J4  all types      76, fewer than the 94.4 expected  adjusted p = 0.0473
      J4  appeal         10, fewer than the 29.6 expected  adjusted p = 0.0008
      J4  habeas-corpus  10, fewer than the 29.5 expected  adjusted p = 0.0101
      J4  corruption     56, more than the 35.3 expected   adjusted p = 0.0001

    Rule breaches: 2
      26-216  2026-05-11  appeal         went to J2, who was on leave
      26-590  2026-12-25  habeas-corpus  went to J6, but had to follow its earlier case to J3

    Cases with no eligible judge: 1
      26-591  2026-12-25  corruption  went to nobody

    Related cases and recusals, taken on trust
      judge  related  with a recusal  recused
      J1          11               3        7
      J2           5               6        6
      J3          16               4       10
      J4          19               4       12
      J5          23               7        8
      J6          19               8        8

A table of every judge's share follows, for all types together and then for each.

| Option | |
|-|-|
| `--replays N` | How many times to replay the year. By default it's twice the number of shares compared, divided by the level and rounded up, but at least 10,000 and at most 200,000 |
| `--seed N` | The same seed gives the same replays on any machine. It's 1 by default |
| `--level P` | The accepted chance of calling any share of an honest court unusual, 0.05 by default |
| `--by NAME` | Also compare shares within [groups](#groups) of cases. It may be given several times |
| `--min-cases N` | Compare only the groups that have at least this many drawn cases, 5 by default |
| `--redrawn` | Also use the related cases that were [redrawn](#redrawn-cases) as evidence. Choose it before you look |
| `--counts` | Print the log's and every replay's counts as CSV, in place of the report. A row with no type has the cases that were set aside, and each group's row follows it |
| `--plain` | Use the slow, plain version in place of the vector one |

It exits with 0 if it found nothing, 1 for an unusual share or a breach, 2 for bad input, 3 if it
couldn't write the output, and 4 if it found nothing but left a share undecided.

## Reading the report
*Expected* is the replays' mean. *p alone* is how often a replay has so odd a count, high or low, for
that judge and type. With many judges and types, some of those are small by luck, so go by
*p adjusted*, which is how often a replay has so odd a count for any of them (Westfall and Young's
method). Choose the seed, the level and the number of replays before you look.

Among many equal shares, the replays' luck makes a rare count look rarer in some than in others. So
before a share is named, the program counts the runs, the log included, in which any compared share has
that very count, at least 95% as many standard deviations from its own mean. The means and deviations
are over all runs. If that fraction of the runs is over the level, the share is cleared, and the
fraction is its *p adjusted*. Otherwise nothing changes, so equal shares that are cleared can still
have different p-values. A count that's beyond every replay's is never cleared in this way. So the seed
can still decide a verdict for such a count, which more replays make rarer, or for a p near the level.

A share is *undecided* if its count is above every replay's, or below, and yet isn't unusual. There
were too few replays for so many shares, and it may be luck or a gross skew. The report then says
how many are enough, which is 40 for each share at level 0.05. Run that many, and go by that report.
The default is already enough, unless that would take over 200,000.

An unusual share means that the rules, as you wrote them, don't explain the log. It doesn't say why.
One skew often shows several times, as J4's does, since extra cases of one type displace others. A
clean report doesn't show that no single case was steered.

The replays put a breach's workload where the log did, and [anchor](#anchored-cases) its related cases
to the log's judge, so it doesn't make later fair draws look odd. A breach for too large a lead is the
exception, since it's evidence.

The log's recusals and related cases are taken on trust, so steering by false ones changes no verdict.
If it has any, a table shows whose to check. *related* is the related cases that the log gives a
judge, *with a recusal* is the cases that it gives them in which anyone is recused, and *recused* is
the cases in which they are. Breaches count too, and a case can be in several columns.

## Groups
A year's totals can hide steering that's confined to one party or one month. `--by NAME` also compares
the shares within each *group* of cases that have the same NAME. That's a column of the log, or
`month`, or several of these joined by `+`, as in `--by party --by month+type`. `month` is always the
date's first seven characters, even if a column has that name.

    tmp/lottery example/rules.json example/log.csv --by month --by month+type --min-cases 12

After the summary, it prints this:

    Groups of 12 or more drawn cases
      by          groups  cases  left out
      month           12    505         0
      month+type      27    416        89

Values are compared exactly, without the spaces around them, so `Acme` and `ACME` are two groups. Only
evidence is in groups, and a case with an empty value is in none for that `--by`. *left out* is the
evidence that's in no group, or in one that's too small.

A group has a label, such as `month:2026-10 type:appeal`, and a share for each judge who's eligible
for any of its cases. Its table follows the types', in the order of the options and then of the
values' bytes. These are shares like any other, under the same adjustment. So each `--by` raises the
bar for all of them, and may raise the default number of replays. It changes no draw.

- **Choose the groups before you look.** The adjustment only allows for the groups of one run. If you
  try one `--by` or `--min-cases` after another, or add a column to fit what you saw, you'll accuse
  an honest court more often than the level says.
- **Don't group by a column that depends on who got the case,** such as a chamber or a ruling. That
  makes the verdicts meaningless, and the program can't detect it. It only refuses `judge` itself.

It also refuses a name that isn't a column, the same `--by` twice, and more than 10,000 shares of
groups in all. For fewer shares, raise `--min-cases`.

## Anchored cases
A related case is *anchored* if its earlier case is in the log, and either of these is true:
- The log's judge for that case is recused from this one.
- That case is a breach, other than for too large a lead, even if nobody was eligible for it.

Every run treats it as if it followed a case from before the log, with the log's judge for that case
as `earlier_judge`. So a review that the court had to draw is drawn in every replay, whoever got the
earlier case there. If the log gave a breach to nobody, a case that follows it is drawn in every
replay, and is never evidence. Recusals stay as the log lists them, and anchoring changes no breach.

**Anchoring guesses at a recusal's reason,** since a log can't give it. A wrong guess can make fair
shares look unusual:
- The earlier case's judge is taken to be recused for having had it. If they'd have been recused
  anyway, the replays draw more cases than the court would. In made-up courts with a workload rule,
  where a judge was recused from all 5 to 20 cases that followed some case, whoever got it, up to 10%
  of honest years were accused at level 0.05.
- Any other recusal is taken to have nothing to do with the draws. That's wrong if a judge is recused
  for having had a case that the row doesn't name.

## Redrawn cases
A related case is *redrawn* if its earlier case's judge isn't eligible for it, as when they've left the
court, or are away or recused. It then goes to the lot, and with `--redrawn` it's evidence like any
other drawn case: in its type, in all types and in its groups, toward `--min-cases`, and in `--counts`.
The option changes no draw and no breach, and the summary gets one more row:

    505  drawn by lot, and used as evidence
     10  related, but redrawn, and used as evidence
     83  related to an earlier case, and set aside
      2  given to no eligible judge, and set aside

A related case is still set aside if the log gave it to nobody, if it's a breach other than too large
a lead, or if its earlier case has no judge. If its earlier case is in the log and it isn't anchored,
it's also set aside if anyone is recused from it. A redrawn case is still related for
`related_cases_add_workload`, and in the table of what's taken on trust.

- **Choose `--redrawn` before you look.** If you run with it and without, and go by the worse report,
  you'll accuse an honest court more often than the level says.
- **List everyone who's recused,** and not just the judge that the case would have followed. Otherwise
  the log redraws more cases than the replays do, and fair shares can look too large.
- **Workload rules can hide the excess,** since a judge who's sent extra cases then draws fewer others.
  To compare the redrawn cases by themselves, add a column that has one value for every related case
  and is empty for the rest, and name it in `--by`.

If the earlier case is in the log, a replay may give it to another judge, which matters unless the
case is anchored. So each run counts the candidates that it redrew itself, and never one that had to
follow there. A replay's totals can then differ from the log's, and the expected shares, which are of
the log's total, needn't add up to 100%.

A *candidate* is a case that could be evidence, in the log or in some replay, going by who's eligible
for it and for its earlier case, and by the limit on [families](#families). A type with any candidate,
or a group with `--min-cases` of them, is compared, and a group has the judges who are eligible for any
of its candidates. But it's only shown, in the report or as a group in `--counts`, if the log has that
much evidence for it. The hidden shares get no verdict, and still count in the adjustment, the default
replays and the limit of 10,000. Otherwise the log's luck would pick what's compared, and honest courts
would be accused too often.

## Families
A case is a *head* if it's independent, is anchored, or follows one from before the log. Every other
case is in the *family* of the first head that you reach by going back through its earlier cases.

One draw can decide whether a whole family is redrawn. If all of a large one counted, huge counts would
be common in the replays, and would hide steering. So only a family's first ten candidates, in the
log's order, stay candidates, and the head isn't one of the ten. The rest are set aside in every run.
They're still assigned, and add workload.

- **Steering of a family's later cases isn't seen,** even if the log redrew them.
- **A large family's workload can hide steering, even without `--redrawn`.** Each replay gives the
  family to whoever drew its head, who then draws far fewer other cases, so a wide range of counts looks
  usual. With 150 related cases at the favored judge, steering showed in 1 of 60 made-up years, against
  all 60 without them.

## The rules
They're JSON, as in [example/rules.json](example/rules.json). Points go from 0 to 1,000,000, with up
to two decimal places.

| Field | Meaning | If it's left out |
|-|-|-|
| `case_types[].name` | | required |
| `case_types[].weight` | The points that a case adds to its judge's balance | 1 |
| `case_types[].pool` | A judge has a separate balance for each pool | `"main"` |
| `judges[].code` | One word | required |
| `judges[].share` | The percentage of a full load, from 1 to 100 | 100 |
| `judges[].hears` | A list of case types | all of them |
| `judges[].leave` | A list of `from` and `to`, both included. With `"make_up": true`, the judge has to catch up afterward | none |
| `judges[].opening_balances` | Points by pool | 0 |
| `workload` | `slow_after` and `stop_after`, in points | balances don't matter |
| `related_cases_add_workload` | | `true` |

List a judge who joined or left during the year as on leave for the rest of it, and one who left
before it with `"hears": []`.

## The log
It's CSV in UTF-8, with commas or semicolons, and has the cases in the order that they were assigned.
Other columns are ignored unless `--by` names them, but no two columns may have the same name.

| Column | Meaning |
|-|-|
| `case` | Its number, which no other row has |
| `date` | As in 2026-05-11 |
| `type` | One of the rules' types |
| `judge` | Who got it, or empty if nobody did |
| `follows` | The earlier case that it has to follow, or empty |
| `earlier_judge` | That case's judge, only if that case isn't in the log. Rows that follow the same case must agree on it. This column may be left out |
| `recused` | The judges who can't hear it, with spaces between them, or empty |

## How a case is assigned
1. A judge is *eligible* if they hear its type, aren't on leave and aren't recused. If nobody is, the
   case has no judge.
2. A related case goes to whoever got the earlier case, if they're eligible. That's this replay's
   judge for it, or the log's if the case is [anchored](#anchored-cases).
3. Any other case is drawn among the eligible. A judge's *lead* is their balance less the lowest
   eligible balance. They hold `share × (stop_after + 0.01 − max(lead, slow_after))` tickets, or
   none if their lead is over `stop_after`. With no `workload`, they hold `share` tickets.
4. Its judge's balance goes up by `weight × 100 / share`, rounded down to a hundredth.
5. A judge who would be eligible but for a leave that needn't be made up is credited, on their
   return, with `weight × 100 / the sum of the eligible judges' shares`, even if the case had to
   follow another judge. The total is rounded down.

A *breach* is an assignment in the log that these steps couldn't have made. A replay assigns such a case
like any other, but in step 4 it's the log's judge whose balance goes up, by that judge's share, or
nobody's if the log gave it to nobody. That holds even if nobody was eligible. The case is counted as
set aside under the replay's judge, and its related cases are anchored to the log's. The exception is a
breach for too large a lead, which is replayed by the steps alone.

## Speed
Each vector lane replays the year, on every core. For the court in test/large_court.py, which has 33
judges, 30 types and 500,000 cases, 20,000 replays take this long on four cores with AVX-512:

| Version | Used when | Time |
|-|-|-|
| 128 lanes of 16 bits | The court's numbers fit, as this one's do | 2.2 s, or 5 s with only AVX2 |
| 32 lanes of 32 bits | They don't | 6.3 s |
| Plain | You pass `--plain`, or a balance could pass 42 million points, or a draw could have 21 million tickets. The program says so in those two cases | 4 minutes |

The 16-bit lanes take up to 63 judges. `stop_after` and the most that a case can add to a balance
must come to under 655 points. So must `stop_after - slow_after` times the largest share, once the
shares are divided by their common factor. Shares of 100, 75 and 50 count as 4, 3 and 2, so they
leave far more room than 100 and 33 do. All three versions give the same counts.

The vector versions need about 32 MB for that court. Each replay keeps about a byte for each judge
and each type that they hear, and about 80 more for the statistics. Each core keeps 128 bytes for
each case that's waiting for a related one.

`--by month+type` adds 4,224 shares to that court's 385. The same replays take up to a third longer,
and keep about a byte more for each of those shares. But the default becomes 184,360 replays, which
take about 40 s and 760 MB. Near the limit of 10,000 shares, the default needs 1.6 GB.

## What's proved, and what's tested
The proofs cover any rules and cases once they've been read, whenever the program finishes. They stop
at the numbers and lists that are handed to the report or to `--counts`. Below, a *run* is the log or
one replay.

They hold the code to a *model*, which restates how a case is assigned, what's evidence and what a
group is. To judge it, read [src/model.stet](src/model.stet) and the ends of
[src/docket.stet](src/docket.stet), [src/leave.stet](src/leave.stet), [src/tally.stet](src/tally.stet)
and [src/groups.stet](src/groups.stet). The longer proofs are in src/proofs/.

It isn't proved that a verdict is fair to a real court. It can be wrong both ways:
- **Fair draws can be called unusual** if the log couldn't have been one of the replays. Recusals
  whose reason anchoring guesses wrong can be enough.
- **Steering can be missed.** The workload of one case's many related ones can hide it.

Proved, of the replays:
- In the model, every case goes to exactly one eligible judge, and to none only if nobody is
  eligible. A related case goes to its earlier case's judge whenever they're eligible, going by the
  log's judge for that case if this one is anchored. The cases that are listed as having no judge are
  exactly those that nobody is eligible for.
- All three versions give exactly the model's counts for the seed, and so each other's. That covers
  every balance, each judge's tickets and who holds the winning one, and packing and unpacking the
  counts.
- A replay takes a case's workload from the log just if it's a listed breach, other than for too large
  a lead. Whoever it gives those breaches to, for as long as it agrees with the log on every other
  case, it has the log's balances, and sends the next case where the court would with the same roll.
- Each credit for leave comes to what step 5 says, and is paid by the judge's first day back that
  has a case.
- The vector versions accept a court just if its tickets and its highest possible balance fit in their
  lanes. `--plain` never runs them.
- A given `--replays` is used as it is, and the default is from 10,000 to 200,000.
- Without `--redrawn`, no related case is counted as evidence, in the log or in a replay. Each count is
  exactly the independent cases of its type that went to its judge, of those that the log gave to
  someone eligible.
- With it, each run also counts the related cases that it redrew itself, except for those that
  [Redrawn cases](#redrawn-cases) and [Families](#families) set aside. A case is never evidence in a
  run where it had to follow. The option changes no draw and no breach.
- No family has more than ten candidates, and a head is evidence in every run or in none.
- A case that the log's judge of its earlier case is recused from is redrawn in every replay. A case
  with any recusal is evidence in every run or in none.
- In a log with no breach, which cases are candidates for evidence doesn't depend on who got any case,
  as long as the recusals stay the same, and the same cases are anchored.

Proved, of groups, once it's known which cases have the same values:
- Such cases form a group just if at least `--min-cases` of them are candidates, which without
  `--redrawn` are just the evidence. It has exactly those, and the judges who are eligible for any of
  them. The program never goes on with more than 10,000 shares of groups.
- A group's counts are exactly its cases that are evidence and went to each judge, in the log and in
  each replay, in all three versions.
- Forming groups changes no draw, and no count of a type or of the cases that are set aside.
- Their shares are compared with the others, so what follows about shares holds for them too.

Proved, of the findings:
- A case is listed as a breach just if the steps above rule it out, by the log's own balances. It's
  listed once, with a true reason, and the first that applies. A log that's some replay's year has
  no breach.
- Each judge's counts of related cases and recusals are the log's.
- A share is shown just if the log has evidence for it: `--min-cases` cases for a group, and one
  otherwise. Every share that's shown or hidden is compared, using its own count in each run.
- *p alone* counts the runs that are at least as odd as the log in that share, and *p adjusted* those
  that are in any share. Within one share, a count is odder if fewer runs are as far out on its side.
  How the counts of different shares rank against each other is only tested.
- The exception is a share that this would name, though more than the level's share of the runs have
  its count in some share, at least 95% as far out. Those runs are its *p adjusted*, unless its count
  is beyond every replay's. A count's distance from its mean, in deviations, is only tested.
- A shown share is unusual just if its adjusted p is within the level. If it isn't, it's undecided just
  if its count is beyond every replay's. A hidden share gets no verdict, however odd its count is.
- If each run in turn were taken for the log, no more than the level's share of them would have an
  unusual share, however many shares are compared. So an honest court is accused no more often than
  that, provided that its year is like one more replay. That proviso isn't proved. It needs fair dice,
  a court that draws as its rules say, and recusals that don't depend on who got an earlier case.
  With anchored cases it can only hold roughly, since every replay keeps some of the log's luck.

Proved, of reading: once a row is split into cells, its case gets that row's date, type, judge and
recusals, and is related just if the row says so. The tables of names that it goes by, finding the
case that it follows, and keeping its number for the report, are only tested.

Checked every time the program is used:
- What the readers made is well formed: its positions are in range, its dates are in order, and a
  case only follows an earlier one. The proofs rely on that.
- Each vector replay hands out the right number of cases of each type and each group. Where that
  depends on which cases are redrawn, it's checked to be within its range, and to add up in all.

Only tested:
- That the model is the lottery that this page describes. The counts are compared with a separate
  model's, in Python.
- The dice, which the model shares with the code. They give their reference versions' numbers.
- That made-up honest courts are accused no more often than the level says, also with groups or
  `--redrawn`, and where judges are recused from reviewing their own cases. The same goes for fair draws
  in a log with breaches, whether or not other cases follow them.
- That steering is found in made-up years: of one type, of one party, in one month, and of the redrawn
  cases of one type. So is that of a departed judge's cases beside large families, with no workload
  rule.
- Reading the columns for `--by`, and so which cases have the same values. So are the groups' labels
  and order, and that `--by` leaves the rest of what's read, the breaches and the other shares'
  *p alone* as they were.
- That equal judges who each got the same count of one party's cases are all named where that's rare,
  and that where it's common, none is unless the count is beyond every replay's.
- How a tie between two equally odd counts is broken, and a share's expected count and 95% range.
  They're compared with a plain version's.
- That the number of replays which the report asks for leaves no share undecided, and that it's the
  default within those limits.
- Reading the rules, splitting the log into cells, and refusing mistakes in either or in `--by`.
  The quick log reader is compared with a plain one.
- Printing the report and the CSV, which sections and groups they have, the report's totals and
  percentages, and the exit code.
- That valid input gets an answer, with no panic, and that the usual courts get the 16-bit lanes.
