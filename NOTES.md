# Notes

## Rules that must always hold
1. In each replay, every case goes to exactly one eligible judge, or is reported as having none.
2. A case that must follow an earlier one is never treated as random evidence, in the log or in any
   replay. In every run, an anchored case goes by the log's judge for its earlier case.
3. The counts match the plain version's exactly for the same seed.
4. An honest court is rarely accused: however many shares and groups are compared, the chance that
   any of them is called unusual is no more than the stated level. The exception is a court where
   anchoring guesses a recusal's reason wrong. A log has no column for the reason, so its cases are
   anchored all the same.
5. Every outright breach is listed, and nothing that the rules allow is listed as one.
6. A mistake in the rules or the log is refused, and never guessed at.
7. A share that's shown is never cleared if its count is beyond every replay's. It's unusual or
   undecided. A hidden share gets no verdict.
8. In every replay, the workload of a breach goes where it went in the log, even if nobody was
   eligible. The exception is a breach for too large a lead.
9. `--by` and `--redrawn` only count, and neither changes a draw or a breach. A group's counts are
   exactly those of its cases that are evidence. For the same seed and replays, the counts by type and
   their *p alone* values are the same with any `--by` as without.

## Other rules
- The log's dates can't go backward, it needs at least one case, and a judge or a type that isn't in
  the rules is an error and not a breach. So is an unknown field in the rules.
- A related case follows the case that it names, and not the first of their family. If that case had
  no judge, it's drawn.
- With `--redrawn`, a related case is no candidate if its earlier case's judge is sure to be eligible
  for it. If that case is in the log and this one isn't anchored, that means everyone who's eligible
  for that case.
- A case is listed as one breach at most. Recusal comes first, then leave, then type, then not
  following, and then too large a lead.
- A case with no eligible judge is a breach only if the log gave it to someone.
- Each case's part of a credit for leave is rounded down to a millionth of a point before they're
  added up. A case that adds no workload, or has no eligible judge, earns no credit.
- Where leaves overlap, a day is credited if any of them needn't be made up.
- A judge has a share of a type only if they hear it. There are no shares of all types together if
  there's only one type.
- Only the same text is the same `--by`, so `type+month` and `month+type` are both compared.
- A name in `--by` is matched exactly, with the header's names less the spaces and tabs around them.
  An empty name is refused, and so is one that two columns have. A `+` always joins two names.
- Groups go by their values, so two whose labels happen to read the same are still compared apart.
- `--min-cases` does nothing without `--by`.
- A p-value counts the actual year as one of the replays, and is rounded up, so it's never 0.
- When the runs that have a share's count are counted, hidden shares take part, and so does a share
  in which that count is on the other side of the mean. A count that never varies is 0 deviations out.
- Replays so few that no p-value could reach the level are refused, except with `--counts`.
- `--counts` gives no verdict, and exits with 0. It has the report's default number of replays, and
  its limit of 10,000 shares of groups.
- Replays are numbered from 0, and asking for more doesn't change the earlier ones. Reordering the
  judges in the rules gives different replays.
