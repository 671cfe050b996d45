# Notes

## Open questions
- **Which formula does the court use?** SPEC.md gives none. Here a judge's chance is their share,
  and it falls to nothing as their workload pulls ahead of the least loaded eligible judge's. A
  court with another formula needs a change to the program, and not just to its rules file.
- **Does a related case follow a judge who is on leave?** SPEC.md says that every case goes to an
  eligible judge, so here it doesn't. It's drawn among the others, and still isn't evidence. A court
  that lets it follow will see those cases listed as breaches.
- **Should a breach also count toward a judge's share?** A case that went to an ineligible judge, or
  to nobody, is left out of the shares on both sides. One that went to an eligible judge who was too
  far ahead is counted, since leaving it out would hide the very excess that's being looked for.
- **Does a judge on leave earn credit for a case that had to follow someone else?** Here they do, if
  it adds workload, so they come back level with the others' average. If the court credits only the
  cases that were drawn, a case that they get on their return can be listed as a breach wrongly.
- **Can a case from before the log change judges during the year?** Here it can't, so rows that give
  it different `earlier_judge`s are refused. Allowing it would let a log hide a case that didn't
  follow.
- **Should the default number of replays grow with the court?** It's 10,000, which at level 0.05
  always decides up to 250 shares. A larger court may get an undecided share, and exit code 4. The
  longer run that's then asked for is a second look, which adds a little to the chance in rule 4.
- **Should the report show who gains from recusals and related cases?** They're taken on trust, and
  only `--counts` shows who got the related ones. A log that sends every case to one judge, and calls
  the others recused, gets a clean report.

## Rules that must always hold
1. In each replay, every case goes to exactly one eligible judge, or is reported as having none.
2. A case that must follow an earlier one is never treated as random evidence.
3. The counts match the plain version's exactly for the same seed.
4. An honest court is rarely accused: however many shares are compared, the chance that any of them
   is called unusual is no more than the stated level.
5. Every outright breach is listed, and nothing that the rules allow is listed as one.
6. A mistake in the rules or the log is refused, and never guessed at.
7. A share whose count is beyond every replay's is never cleared. It's unusual or undecided.
8. In every replay, the workload of a breach goes where it went in the log, so that it doesn't change
   the odds of later draws. The exception is a breach for too large a lead.

## Other rules
- The log's dates can't go backward, it needs at least one case, and a judge or a type that isn't in
  the rules is an error and not a breach. So is an unknown field in the rules.
- A related case follows the case that it names, and not the first of their family. If that case had
  no judge, it's drawn, and still isn't evidence.
- A case is listed as one breach at most. Recusal comes first, then leave, then type, then not
  following, and then too large a lead.
- A breach is judged by the log's own balances, which include the earlier breaches. A case that's set
  aside is still assigned in each replay, and adds workload there, subject to rule 8.
- A case with no eligible judge is listed, but is a breach only if the log gave it to someone.
- Each case's part of a credit for leave is rounded down to a millionth of a point before they're
  added up. A case that adds no workload, or has no eligible judge, earns no credit.
- Where leaves overlap, a day is credited if any of them needn't be made up.
- A share is compared only if the judge hears that type and some case of it is evidence. The shares
  of all types together are compared too, unless there's only one type.
- A p-value counts the actual year as one of the replays, and is rounded up, so it's never 0.
- Replays so few that no p-value could reach the level are refused, except with `--counts`, which
  gives no verdict and exits with 0.
- Replays are numbered from 0, and asking for more doesn't change the earlier ones. Reordering the
  judges in the rules gives different replays.
