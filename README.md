# lottery
This command helps an auditor check whether a court really assigns its cases by lot. Honest totals can
be uneven, because the court allows for workload, leave and related cases. So the program takes the
court's rules and its log of cases, and assigns the whole year again thousands of times by those rules.
It then says whether any judge's actual share of the cases is unusual, and lists the assignments that
the rules forbid.

Before you rely on a report, read the [limits](#limits), and
[what's proved and what's only tested](#whats-proved-and-whats-only-tested).

## The words used here
- A *replay* is the year assigned once more, with new draws. A *run* is the log or one replay.
- A *related* case has to go to the judge of an earlier case, if that judge can take it. Any other case
  is *independent*.
- A judge is *recused* from a case if they're barred from hearing that one.
- A *breach* is an assignment in the log that the rules couldn't have made, such as one to a judge who
  was on leave.
- *Evidence* is the cases that show how the lot fell. Those are the independent cases that the log gave
  to a judge who could take them, and the report calls them *drawn*. The others are *set aside*: each
  replay still assigns them and counts their workload, but they aren't compared.
- A judge's *share* is how much they got of the evidence, of one type of case or of all types together.
  The field `share` in the rules is something else: how much of a full load they should carry.
- The *level* is the accepted chance of calling any share of an honest court unusual.

## Running an audit
You need two files: [the court's rules](#the-rules), and [its log](#the-log). The folder example/ has a
made-up pair, whose draw was rigged to send corruption cases to the judge J4. To build the program and
audit that court, run these commands from the top of this project:

    stet build -o tmp/lottery
    tmp/lottery example/rules.json example/log.csv

The report starts like this:

    Cases: 600. Replays: 10000, with seed 1.
      505  drawn by lot, and used as evidence
       93  related to an earlier case, and set aside
        2  given to no eligible judge, and set aside

    Unusual shares: 4 of 23, at level 0.05
      J4  all types      76, fewer than the 94.4 expected  adjusted p = 0.0473
      J4  appeal         10, fewer than the 29.6 expected  adjusted p = 0.0008
      J4  habeas-corpus  10, fewer than the 29.5 expected  adjusted p = 0.0101
      J4  corruption     56, more than the 35.3 expected   adjusted p = 0.0001

    Rule breaches: 2
      26-216  2026-05-11  appeal         went to J2, who was on leave
      26-590  2026-12-25  habeas-corpus  went to J6, but had to follow its earlier case to J3

    Cases with no eligible judge: 1
      26-591  2026-12-25  corruption  went to nobody

    Related cases and recusals, taken on trust
      judge  related  with a recusal  recused
      J1          11               3        7
      J2           5               6        6
      J3          16               4       10
      J4          19               4       12
      J5          23               7        8
      J6          19               8        8

A table of every judge's share follows, for all types together and then for each.
[Reading the report](#reading-the-report) explains the numbers.

The program exits with 0 if it found nothing, and with 1 for an unusual share or a breach, as it does
here. It exits with 2 for bad input, 3 if it couldn't write the output, and 4 if it found nothing but
had too few replays to decide on some share.

### The rules
The rules are in JSON, as in [example/rules.json](example/rules.json). Workload is measured in *points*,
which go from 0 to 1,000,000, with up to two decimal places. A judge's *balance* is the points that they
have so far.

| Field | Meaning | If it's left out |
|-|-|-|
| `case_types[].name` | What the log calls the type | required |
| `case_types[].weight` | The points that a case adds to its judge's balance | 1 |
| `case_types[].pool` | A judge has a separate balance for each pool | `"main"` |
| `judges[].code` | What the log calls the judge, in one word | required |
| `judges[].share` | The percentage of a full load, from 1 to 100 | 100 |
| `judges[].hears` | A list of case types | all of them |
| `judges[].leave` | A list of `from` and `to`, both included. With `"make_up": true`, the judge has to catch up afterward | none |
| `judges[].opening_balances` | The points that they start with, by pool | 0 |
| `workload` | A judge gets fewer cases once they're `slow_after` points ahead, and none past `stop_after` | balances don't matter |
| `related_cases_add_workload` | Whether a related case adds to its judge's balance | `true` |

List a judge who joined or left during the year as on leave for the rest of it, and one who left
before it with `"hears": []`.

### The log
The log is CSV in UTF-8, with commas or semicolons, and has the cases in the order that they were
assigned. [example/log.csv](example/log.csv) starts like this:

    case,date,type,judge,follows,earlier_judge,recused
    26-1,2026-01-01,corruption,J6,,,
    26-2,2026-01-01,corruption,J4,,,
    26-3,2026-01-02,corruption,J6,26-1,,

| Column | Meaning |
|-|-|
| `case` | Its number, which no other row has |
| `date` | As in 2026-05-11 |
| `type` | One of the rules' types |
| `judge` | Who got it, or empty if nobody did |
| `follows` | The earlier case that it has to follow, or empty |
| `earlier_judge` | That case's judge, only if that case isn't in the log. Rows that follow the same case must agree on it. This column may be left out |
| `recused` | The judges who can't hear it, with spaces between them, or empty |

Other columns are ignored unless `--by` names them, but no two columns may have the same name.

### The options
Choose them before you look at any report.

| Option | Meaning |
|-|-|
| `--replays N` | How many times to replay the year. By default it's twice the number of shares compared, divided by the level and rounded up, but at least 10,000 and at most 200,000 |
| `--seed N` | The same seed gives the same replays on any machine. It's 1 by default |
| `--level P` | The level, which is 0.05 by default |
| `--by NAME` | Also compare shares within [groups](#groups) of cases. It may be given several times |
| `--min-cases N` | Compare only the groups that have at least this many drawn cases, 5 by default |
| `--redrawn` | Also use the related cases that were [redrawn](#redrawn-cases) as evidence. Choose it before you look |
| `--counts` | Print the log's and every replay's counts as CSV, in place of the report. A row with no type has the cases that were set aside, and each group's row follows it |
| `--plain` | Use the slow, plain version in place of the [fast ones](#speed) |

## How a case is assigned
Each replay takes the cases in the log's order, and follows these steps.

1. A judge is *eligible* if they hear its type, aren't on leave and aren't recused. If nobody is, the
   case has no judge.
2. A related case goes to whoever got the earlier case, if they're eligible. That's this replay's
   judge for it, or the log's if the case is [anchored](#anchored-cases).
3. Any other case is drawn among the eligible. A judge's *lead* is their balance less the lowest
   eligible balance. They hold `share × (stop_after + 0.01 − max(lead, slow_after))` tickets, or
   none if their lead is over `stop_after`. With no `workload`, they hold `share` tickets.
4. Its judge's balance goes up by `weight × 100 / share`, rounded down to a hundredth.
5. A judge who would be eligible but for a leave that needn't be made up is credited, on their
   return, with `weight × 100 / the sum of the eligible judges' shares`, even if the case had to
   follow another judge. The total is rounded down.

A breach is an assignment in the log that these steps couldn't have made, going by the log's own
balances, which include the earlier breaches. A replay assigns such a case like any other, but in step 4
it's the log's judge whose balance goes up, by that judge's share, or nobody's if the log gave it to
nobody. That holds even if nobody was eligible. The case is counted as set aside under the replay's
judge, and its related cases are anchored to the log's. So a breach doesn't make later fair draws look
odd.

The exception is a breach for too large a lead, which is replayed by the steps alone. It still counts as
evidence, since leaving it out would hide the very excess that the audit looks for.

## Reading the report
*Expected* is the replays' mean. *p alone* is how often a replay has so odd a count, high or low, for
that judge and type. With many judges and types, some of those are small by luck, so go by
*p adjusted*, which is how often a replay has so odd a count for any of them (Westfall and Young's
method).

A share is *unusual* if its *p adjusted* is within the level. One skew often shows several times, as
J4's does, since extra cases of one type displace others.

Among many equal shares, the replays' luck makes a rare count look rarer in some than in others. So
before a share is named, the program counts the runs, the log included, in which any compared share has
that very count, at least 95% as many standard deviations from its own mean. The means and deviations
are over all runs. If that fraction of the runs is over the level, the share is cleared, and the
fraction is its *p adjusted*. Otherwise nothing changes, so equal shares that are cleared can still
have different p-values. A count that's beyond every replay's is never cleared in this way.

A share is *undecided* if its count is above every replay's, or below, and yet isn't unusual. There
were too few replays for so many shares, and it may be luck or a gross skew. The report then says
how many are enough, which is 40 for each share at level 0.05. Run that many, and go by that report.
The default is already enough, unless that would take over 200,000.

The log's recusals and related cases are taken on trust. If it has any, a table shows whose to check.
*related* is the related cases that the log gives a judge, *with a recusal* is the cases that it gives
them in which anyone is recused, and *recused* is the cases in which they are. Breaches count too, and
a case can be in several columns.

## Groups
A year's totals can hide steering that's confined to one party or one month. `--by NAME` also compares
the shares within each *group* of cases that have the same NAME. That's a column of the log, or
`month`, or several of these joined by `+`, as in `--by party --by month+type`. `month` is always the
date's first seven characters, even if a column has that name.

    tmp/lottery example/rules.json example/log.csv --by month --by month+type --min-cases 12

After the summary, it prints this:

    Groups of 12 or more drawn cases
      by          groups  cases  left out
      month           12    505         0
      month+type      27    416        89

Values are compared exactly, without the spaces around them, so `Acme` and `ACME` are two groups. Only
evidence is in groups, and a case with an empty value is in none for that `--by`. *left out* is the
evidence that's in no group, or in one that's too small.

A group has a label, such as `month:2026-10 type:appeal`, and a share for each judge who's eligible
for any of its cases. Its table follows the types', in the order of the options and then of the
values' bytes. These are shares like any other, under the same adjustment. So each `--by` raises the
bar for all of them, and may raise the default number of replays. It changes no draw.

The program refuses `judge`, a name that isn't a column, the same `--by` twice, and more than 10,000
shares of groups in all. For fewer shares, raise `--min-cases`.

## Anchored cases
In a replay, a related case usually follows whoever got its earlier case in that replay. That would be
unfair to the court where the log's own judge decided what came next. A related case is *anchored* if
its earlier case is in the log, and either of these is true:
- The log's judge for that case is recused from this one.
- That case is a breach, other than for too large a lead, even if nobody was eligible for it.

Every run treats it as if it followed a case from before the log, with the log's judge for that case
as `earlier_judge`. So a review that the court had to draw is drawn in every replay, whoever got the
earlier case there. If the log gave a breach to nobody, a case that follows it is drawn in every
replay, and is never evidence. Recusals stay as the log lists them, and anchoring changes no breach.

## Redrawn cases
A related case is *redrawn* if its earlier case's judge isn't eligible for it, as when they've left the
court, or are away or recused. It then goes to the lot, and with `--redrawn` it's evidence like any
other drawn case: in its type, in all types and in its groups, toward `--min-cases`, and in `--counts`.
The option changes no draw and no breach, and the summary gets one more row:

    505  drawn by lot, and used as evidence
     10  related, but redrawn, and used as evidence
     83  related to an earlier case, and set aside
      2  given to no eligible judge, and set aside

A related case is still set aside if the log gave it to nobody, if it's a breach other than too large
a lead, or if its earlier case has no judge. If its earlier case is in the log and it isn't anchored,
it's also set aside if anyone is recused from it. A redrawn case is still related for
`related_cases_add_workload`, and in the table of what's taken on trust.

If the earlier case is in the log, a replay may give it to another judge, which matters unless the
case is anchored. So each run counts the cases that it redrew itself, and never one that had to
follow there. A replay's totals can then differ from the log's, and the expected shares, which are of
the log's total, needn't add up to 100%.

A *candidate* is a case that could be evidence, in the log or in some replay, going by who's eligible
for it and for its earlier case, and by the limit on [families](#families). A type with any candidate,
or a group with `--min-cases` of them, is compared, and a group has the judges who are eligible for any
of its candidates. But it's only shown, in the report or as a group in `--counts`, if the log has that
much evidence for it. The hidden shares get no verdict, and still count in the adjustment, the default
replays and the limit of 10,000. Otherwise the log's luck would pick what's compared, and honest courts
would be accused too often.

## Families
A case is a *head* if it's independent, is anchored, or follows one from before the log. That holds for each
of them, even if several are anchored to one case, or follow the same one from before the log. Every
other case is in the *family* of the first head that you reach by going back through its earlier cases.

One draw can decide whether a whole family is redrawn. If all of a large one counted, huge counts would
be common in the replays, and would hide steering. So only a family's first ten candidates, in the
log's order, stay candidates, and the head isn't one of the ten. The rest are set aside in every run.
They're still assigned, and add workload.

## Limits
### What a report means
- An unusual share means that the rules, as you wrote them, don't explain the log. It doesn't say why.
- A clean report doesn't show that no single case was steered.
- The seed can decide a verdict if the p is near the level, or if the count is beyond every replay's.
  More replays make the second rarer.

### How an honest court can be accused
- **Choose the seed, the level, the replays, the groups and `--redrawn` before you look.** The
  adjustment only allows for the shares of one report. If you try one `--by` or `--min-cases` after
  another, add a column to fit what you saw, or run with `--redrawn` and without and go by the worse
  report, you'll accuse an honest court more often than the level says.
- **Don't group by a column that depends on who got the case,** such as a chamber or a ruling. That
  makes the verdicts meaningless, and the program can't detect it. It only refuses `judge` itself.
- **List everyone who's recused,** and not just the judge that the case would have followed. Otherwise
  the log redraws more cases than the replays do, and fair shares can look too large.
- **Anchoring guesses at a recusal's reason,** since a log can't give it. The earlier case's judge is
  taken to be recused for having had it. If they'd have been recused anyway, the replays draw more
  cases than the court would, and fair shares can look unusual. In made-up courts with a workload rule,
  where a judge was recused from all 5 to 20 cases that followed some case, whoever got it, up to 10%
  of honest years were accused at level 0.05. It can cost more than that. With 3 judges, a workload
  rule, 600 draws, and six families of 10 that each had one judge recused throughout, 50 of 400 honest
  years were accused.
- **Any other recusal is taken to have nothing to do with the draws.** That's wrong if a judge is
  recused for having had a case that the row doesn't name.

### How steering can be missed
- **False recusals and false related cases change no verdict.** A log that gives one judge every case,
  and calls the others recused, exits with 0. Use the report's table of them to choose whose to check.
- **A workload rule can hide the steering of redrawn cases,** since a judge who's sent extra cases then
  draws fewer others. With such a rule, `--redrawn` alone named the judge who got all 30 redrawn cases
  in 0 of 60 made-up years. With `--by` on a column that marks them, it did in all 60. So add a column
  that has one value for every related case and is empty for the rest, and name it in `--by`.
- **Steering of a family's later cases isn't seen,** even if the log redrew them, since only its first
  ten candidates count.
- **A large family's workload can hide steering, even without `--redrawn`.** Each replay gives the
  family to whoever drew its head, who then draws far fewer other cases, so a wide range of counts looks
  usual. With 150 related cases at the favored judge, steering showed in 1 of 60 made-up years, against
  all 60 without them.
- **A hidden share gets no verdict,** even if its count is beyond every replay's. With `--redrawn`, a
  type or a group of which the log redrew too few is left out of the report with no warning, and the
  exit code can be 0.

### The input
- Convert an export to UTF-8, with dates as in 2026-05-11 and no time of day. Otherwise it's refused.
- Check that the export is whole. A log that's cut off between rows loses cases unnoticed, and one
  that's cut in its last cell can lose a recusal.
- Let the export finish before you start. A log that's being overwritten in place can, rarely, give a
  report of neither version.
- The program guesses between commas and semicolons from the first rows. If those and the header all
  hold more of the other one, the log is refused as having no `case` column.

### Time and memory
- The program prints no progress while it runs. If there are too many replays for the memory, it ends
  with "stopped: Memory" and exit code 102.
- A court of 2,000 judges in 500 districts takes minutes and about 8 GB. You can audit separate
  districts apart, with the level divided among them.
- If the points are too large for the fast version, the program says so and uses the plain one, which
  takes far longer. Dividing all the points by one factor may avoid the delay.

## Speed
The fast versions use the processor's vector instructions, in which each *lane* replays the year, on
every core. For the court in test/large_court.py, which has 33 judges, 30 types and 500,000 cases,
20,000 replays take this long on four cores with AVX-512:

| Version | Used when | Time |
|-|-|-|
| 128 lanes of 16 bits | The court's numbers fit, as this one's do | 2.2 s, or 5 s with only AVX2 |
| 32 lanes of 32 bits | They don't | 6.3 s |
| Plain | You pass `--plain`, or a balance could pass 42 million points, or a draw could have 21 million tickets. The program says so in those two cases | 4 minutes |

The 16-bit lanes take up to 63 judges. `stop_after` and the most that a case can add to a balance
must come to under 655 points. So must `stop_after - slow_after` times the largest share, once the
shares are divided by their common factor. Shares of 100, 75 and 50 count as 4, 3 and 2, so they
leave far more room than 100 and 33 do. All three versions give the same counts.

The vector versions need about 32 MB for that court. Each replay keeps about a byte for each judge
and each type that they hear, and about 80 more for the statistics. Each core keeps 128 bytes for
each case that's waiting for a related one.

`--by month+type` adds 4,224 shares to that court's 385. The same replays take up to a third longer,
and keep about a byte more for each of those shares. But the default becomes 184,360 replays, which
take about 40 s and 760 MB. Near the limit of 10,000 shares, the default needs 1.6 GB.

## What's proved, and what's only tested
The program is written in Stet, whose compiler proves *claims* about the code for every input. A test
only tries some inputs. `stet prove --thorough` checks the proofs, and `stet test --thorough --scripts`
runs the tests.

The proofs cover any rules and cases once they've been read, whenever the program finishes. They stop
at the numbers and lists that are handed to the report or to `--counts`.

They hold the code to a *model*, which restates how a case is assigned, what's evidence and what a
group is. To judge it, read [src/model.stet](src/model.stet), and the `spec` functions at the ends of
[eligibility.stet](src/eligibility.stet), [misassignment.stet](src/misassignment.stet),
[anchoring.stet](src/anchoring.stet), [candidates.stet](src/candidates.stet),
[leave.stet](src/leave.stet), [tally.stet](src/tally.stet) and [groups.stet](src/groups.stet). The
longer proofs are in src/proofs/.

It isn't proved that a verdict is fair to a real court. It can be wrong both ways, as the
[limits](#limits) say.

### Proved of the replays
- In the model, every case goes to exactly one eligible judge, and to none only if nobody is
  eligible. A related case goes to its earlier case's judge whenever they're eligible, going by the
  log's judge for that case if this one is anchored. The cases that are listed as having no judge are
  exactly those that nobody is eligible for.
- All three versions give exactly the model's counts for the seed, and so each other's. That covers
  every balance, each judge's tickets and who holds the winning one, and packing and unpacking the
  counts.
- A replay takes a case's workload from the log just if it's a listed breach, other than for too large
  a lead. Whoever it gives those breaches to, for as long as it agrees with the log on every other
  case, it has the log's balances, and sends the next case where the court would with the same roll.
- Each credit for leave comes to what step 5 says, and is paid by the judge's first day back that
  has a case.
- The vector versions accept a court just if its tickets and its highest possible balance fit in their
  lanes. `--plain` never runs them.
- A given `--replays` is used as it is, and the default is from 10,000 to 200,000.
- Without `--redrawn`, no related case is counted as evidence, in the log or in a replay. Each count is
  exactly the independent cases of its type that went to its judge, of those that the log gave to
  someone eligible.
- With it, each run also counts the related cases that it redrew itself, except for those that
  [Redrawn cases](#redrawn-cases) and [Families](#families) set aside. A case is never evidence in a
  run where it had to follow. The option changes no draw and no breach.
- No family has more than ten candidates, and a head is evidence in every run or in none.
- A case that the log's judge of its earlier case is recused from is redrawn in every replay. A case
  with any recusal is evidence in every run or in none.
- In a log with no breach, which cases are candidates for evidence doesn't depend on who got any case,
  as long as the recusals stay the same, and the same cases are anchored.

### Proved of groups
These hold once it's known which cases have the same values.

- Such cases form a group just if at least `--min-cases` of them are candidates, which without
  `--redrawn` are just the evidence. It has exactly those, and the judges who are eligible for any of
  them. The program never goes on with more than 10,000 shares of groups.
- A group's counts are exactly its cases that are evidence and went to each judge, in the log and in
  each replay, in all three versions.
- Forming groups changes no draw, and no count of a type or of the cases that are set aside.
- Their shares are compared with the others, so what follows about shares holds for them too.

### Proved of the findings
- A case is listed as a breach just if the [five steps](#how-a-case-is-assigned) rule it out, by the
  log's own balances. It's listed once, with a true reason, and the first that applies. A log that's
  some replay's year has no breach.
- Each judge's counts of related cases and recusals are the log's.
- A share is shown just if the log has evidence for it: `--min-cases` cases for a group, and one
  otherwise. Every share that's shown or hidden is compared, using its own count in each run.
- *p alone* counts the runs that are at least as odd as the log in that share, and *p adjusted* those
  that are in any share. Within one share, a count is odder if fewer runs are as far out on its side.
  How the counts of different shares rank against each other is only tested.
- The exception is a share that this would name, though more than the level's share of the runs have
  its count in some share, at least 95% as far out. Those runs are its *p adjusted*, unless its count
  is beyond every replay's. A count's distance from its mean, in deviations, is only tested.
- A shown share is unusual just if its adjusted p is within the level. If it isn't, it's undecided just
  if its count is beyond every replay's. A hidden share gets no verdict, however odd its count is.
- If each run in turn were taken for the log, no more than the level's share of them would have an
  unusual share, however many shares are compared. So an honest court is accused no more often than
  that, provided that its year is like one more replay. That proviso isn't proved. It needs fair dice,
  a court that draws as its rules say, and recusals that don't depend on who got an earlier case.
  With anchored cases it can only hold roughly, since every replay keeps some of the log's luck.

### Proved of reading
Once a row is split into cells, its case gets that row's date, type, judge and
recusals, and is related just if the row says so. The tables of names that it goes by, finding the
case that it follows, and keeping its number for the report, are only tested.

### Checked every time the program is used
- What the readers made is well formed: its positions are in range, its dates are in order, and a
  case only follows an earlier one. The proofs rely on that.
- Each vector replay hands out the right number of cases of each type and each group. Where that
  depends on which cases are redrawn, it's checked to be within its range, and to add up in all.

### Only tested
- The model is the lottery that this page describes. The counts are compared with those of a separate
  model, in Python.
- The dice, which the model shares with the code, give their reference versions' numbers.
- Made-up honest courts are accused no more often than the level says, also with groups or `--redrawn`,
  and where judges are recused from reviewing their own cases. The same goes for fair draws in a log
  with breaches, whether or not other cases follow them.
- Steering is found in made-up years: of one type, of one party, in one month, and of the redrawn cases
  of one type. So is that of a departed judge's cases beside large families, with no workload rule.
- The columns for `--by` are read rightly, which decides which cases have the same values. The groups
  have the right labels and order, and `--by` leaves the rest of what's read, the breaches and the other
  shares' *p alone* as they were.
- Equal judges who each got the same count of one party's cases are all named where that's rare. Where
  it's common, none is unless the count is beyond every replay's.
- A tie between two equally odd counts is broken as a plain version breaks it, and a share's expected
  count and 95% range are that version's too.
- The number of replays that the report asks for leaves no share undecided, and it's the default if it's
  from 10,000 to 200,000.
- The rules are read rightly, the log is split into the right cells, and mistakes in either or in `--by`
  are refused. The quick log reader is compared with a plain one.
- The report and the CSV have the right sections, groups, totals and percentages, and the exit code is
  right.
- Valid input gets an answer, with no crash, and the usual courts get the 16-bit lanes.
