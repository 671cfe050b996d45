# Reviews

## 2027-01-09, at 41c2477
Two bugs, both with `--redrawn`. This Python writes their inputs:

```python
import json
def save(name, types, judges, rows):
    json.dump({"case_types": [{"name": t} for t in types], "judges": judges}, open(name + ".json", "w"))
    open(name + ".csv", "w").write("case,date,type,judge,follows,earlier_judge,recused,kind\n" + "\n".join(rows) + "\n")
judges = [{"code": f"J{n}"} for n in range(11)]
save("one", ["writ", "review"], judges,
     [f"w{n},2026-01-05,writ,J{n % 11},,,," for n in range(55)]
     + [f"r{n},2026-06-01,review,J{(n + 1) % 11},w{n},,J{n % 11}," for n in range(55)])
judges[0]["leave"] = [{"from": "2026-12-01", "to": "2026-12-31"}]
save("two", ["writ"], judges + [{"code": "Old", "hears": []}],
     [f"w{n},2026-01-05,writ,J{n % 11},,,," for n in range(2970)]
     + [f"r{n},2026-06-01,writ,J4,25-{n},Old,,related" for n in range(30)]
     + [f"f{n},2026-12-10,writ,J1,w1,,,related" for n in range(300)])
```

### Bug 1: an honest court is accused if judges are recused for having had the earlier case
- **Input:** `lottery one.json one.csv --redrawn`. Each of 11 judges gets 5 writs, is recused from the
  reviews of those, and gets 5 other reviews. Nobody else is recused.
- **Right answer:** no unusual share. The counts couldn't be more even, recusal is one of the ticket's
  reasons for a redraw, and rule 4 in NOTES.md says that an honest court is rarely accused.
- **What it did:** it named all 11 judges, as in `J2  review  5, more than the 0.4 expected  adjusted
  p = 0.0001`, and exited with 1.

In fairly drawn years of 3,000 cases, it accused 76 of 100 with 10 such reviews, and all 100 with 30.
Without the option it accused 3 and 8. With 30 that have the writs' own type, it accused 9, but all 100
with the `--by` that README.md recommends. README.md's warning, to list everyone who's recused, doesn't
help, since these logs do.

### Bug 2: a judge who got 30 of 30 redrawn cases is cleared, because of a family that wasn't redrawn
- **Input:** `lottery two.json two.csv --redrawn --by kind`. It's the ticket's example, with the `--by`
  that README.md recommends, and 300 more cases that rightly follow one case to J1 while J0 is away.
- **Right answer:** J4's share of `kind:related` is unusual. J4 won all 30 draws among 11 judges, which
  is what the ticket wants found. Without the last 300 rows, none of which is evidence in the log, the
  program says so, with p = 0.0001.
- **What it did:** `Unusual shares: 0 of 22`, no warning, and exit code 0. J4's row has 30 cases,
  100.0%, a 95% range of 0-36 and an adjusted p of 0.8539. Seeds 2 to 4 clear J4 too.

In drawn years, J4 was found in 100 of 100 with a family of 100, and in 14 with one of 200. A family
hides steering of ordinary cases too. With 55 of 1,100 sent to J4 and a family of 1,000, J4 was found
in 99 of 100 years without `--redrawn`, and in 11 with it. See the open question in NOTES.md.

### For the owner to decide
README.md or NOTES.md names each of these gaps. I tried them, and each could hurt a user.
1. **One breach with a few related cases makes fair shares unusual.** README.md says that it takes many.
   I used 3 judges, 600 fair draws, workload limits of 2 and 10, and one case given to a recused judge.
   With 0, 3, 5 and 10 cases following it, 4, 17, 51 and 100 of 100 years had an unusual share. With 20
   such breaches and one follower each, all 100 did, and judges who did nothing were said to get too
   many. Should the report itself warn when a case follows a breach?
2. **`--redrawn` alone seldom finds the ticket's own example.** With all 30 redrawn cases of 3,000 sent
   to one judge, it said "more" in 7 of 60 years with no workload rule, and in none with one. `--by` on
   a column that marks the related cases found all 60, but runs into both bugs above. Should the
   redrawn cases have a share of their own?
3. **A hidden share can be beyond every replay, and the exit code still be 0,** though rule 7 says that
   such a share is never cleared. I gave 150 of 2,970 writs 40 appeals each, filed while J0 was away.
   With one of those writs at J0, `--redrawn` called 10 shares unusual. With none, which is odder
   still, the report was clean, and didn't say that appeals were left out.
4. **A case that nobody is eligible for shields its related cases.** The log gave one to a judge who had
   left, and sent its 30 followers to J0. Even with `--redrawn`, only the one breach is reported.
5. **Two gaps that earlier tickets accepted are still there.** A log that gives J0 all 100 cases, and
   calls the others recused, exits with 0. `--by` on a column that mirrors the judge calls 9 of an even
   court's 12 shares unusual.

### Tried, with no bug found
- 833 random courts of 1 to 130 judges, with points at the lanes' limits, breaches, groups and
  `--redrawn`. The vector counts matched `--plain`'s and test/model.py's, the summary added up, no option
  changed a breach, and nothing panicked. Two were refused for having too many shares.
- 150 logs of 30,000 rows, from a file and from a pipe, with either separator and line ending, shuffled
  columns, blank lines, a byte-order mark, and cells that hold quotes or look like rows. Each gave the
  same report as its plain form, and a planted mistake was refused with the right line.
- Some 60 odd rules, logs and options: repeated fields and columns, nulls, other forms of date, UTF-16,
  control characters, a log twice over, and a court with no judges. Also a link, a named pipe, and the
  program's own output as its log.
- A log that's replaced during the run, which was never mixed with the old one. One that was being
  overwritten in place gave a report of neither version once in 100 runs, which I take to be a read in
  the middle of a write.
- 200,000 replays of 100,000 cases (3 s), and 360 judges with 9,715 shares (42 s and 1.8 GB).
