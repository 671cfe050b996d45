# Reviews

## 2027-01-09, at 41c2477
Two bugs, both with `--redrawn`. This Python writes their inputs:

```python
import json
def save(name, types, judges, rows):
    json.dump({"case_types": [{"name": t} for t in types], "judges": judges}, open(name + ".json", "w"))
    open(name + ".csv", "w").write("case,date,type,judge,follows,earlier_judge,recused,kind\n" + "\n".join(rows) + "\n")
judges = [{"code": f"J{n}"} for n in range(11)]
save("one", ["writ", "review"], judges,
     [f"w{n},2026-01-05,writ,J{n % 11},,,," for n in range(55)]
     + [f"r{n},2026-06-01,review,J{(n + 1) % 11},w{n},,J{n % 11}," for n in range(55)])
judges[0]["leave"] = [{"from": "2026-12-01", "to": "2026-12-31"}]
save("two", ["writ"], judges + [{"code": "Old", "hears": []}],
     [f"w{n},2026-01-05,writ,J{n % 11},,,," for n in range(2970)]
     + [f"r{n},2026-06-01,writ,J4,25-{n},Old,,related" for n in range(30)]
     + [f"f{n},2026-12-10,writ,J1,w1,,,related" for n in range(300)])
```

### Bug 1: an honest court is accused if judges are recused for having had the earlier case
- **Input:** `lottery one.json one.csv --redrawn`. Each of 11 judges gets 5 writs, is recused from the
  reviews of those, and gets 5 other reviews. Nobody else is recused.
- **Right answer:** no unusual share. The counts couldn't be more even, recusal is one of the ticket's
  reasons for a redraw, and rule 4 in NOTES.md says that an honest court is rarely accused.
- **What it did:** it named all 11 judges, as in `J2  review  5, more than the 0.4 expected  adjusted
  p = 0.0001`, and exited with 1.

In fairly drawn years of 3,000 cases, it accused 76 of 100 with 10 such reviews, and all 100 with 30.
Without the option it accused 3 and 8. With 30 that have the writs' own type, it accused 9, but all 100
with the `--by` that README.md recommends. README.md's warning, to list everyone who's recused, doesn't
help, since these logs do.

### Bug 2: a judge who got 30 of 30 redrawn cases is cleared, because of a family that wasn't redrawn
- **Input:** `lottery two.json two.csv --redrawn --by kind`. It's the ticket's example, with the `--by`
  that README.md recommends, and 300 more cases that rightly follow one case to J1 while J0 is away.
- **Right answer:** J4's share of `kind:related` is unusual. J4 won all 30 draws among 11 judges, which
  is what the ticket wants found. Without the last 300 rows, none of which is evidence in the log, the
  program says so, with p = 0.0001.
- **What it did:** `Unusual shares: 0 of 22`, no warning, and exit code 0. J4's row has 30 cases,
  100.0%, a 95% range of 0-36 and an adjusted p of 0.8539. Seeds 2 to 4 clear J4 too.

In drawn years, J4 was found in 100 of 100 with a family of 100, and in 14 with one of 200. A family
hides steering of ordinary cases too. With 55 of 1,100 sent to J4 and a family of 1,000, J4 was found
in 99 of 100 years without `--redrawn`, and in 11 with it. See the open question in NOTES.md.

### For the owner to decide
README.md or NOTES.md names each of these gaps. I tried them, and each could hurt a user.
1. **One breach with a few related cases makes fair shares unusual.** README.md says that it takes many.
   I used 3 judges, 600 fair draws, workload limits of 2 and 10, and one case given to a recused judge.
   With 0, 3, 5 and 10 cases following it, 4, 17, 51 and 100 of 100 years had an unusual share. With 20
   such breaches and one follower each, all 100 did, and judges who did nothing were said to get too
   many. Should the report itself warn when a case follows a breach?
2. **`--redrawn` alone seldom finds the ticket's own example.** With all 30 redrawn cases of 3,000 sent
   to one judge, it said "more" in 7 of 60 years with no workload rule, and in none with one. `--by` on
   a column that marks the related cases found all 60, but runs into both bugs above. Should the
   redrawn cases have a share of their own?
3. **A hidden share can be beyond every replay, and the exit code still be 0,** though rule 7 says that
   such a share is never cleared. I gave 150 of 2,970 writs 40 appeals each, filed while J0 was away.
   With one of those writs at J0, `--redrawn` called 10 shares unusual. With none, which is odder
   still, the report was clean, and didn't say that appeals were left out.
4. **A case that nobody is eligible for shields its related cases.** The log gave one to a judge who had
   left, and sent its 30 followers to J0. Even with `--redrawn`, only the one breach is reported.
5. **Two gaps that earlier tickets accepted are still there.** A log that gives J0 all 100 cases, and
   calls the others recused, exits with 0. `--by` on a column that mirrors the judge calls 9 of an even
   court's 12 shares unusual.

### Tried, with no bug found
- 833 random courts of 1 to 130 judges, with points at the lanes' limits, breaches, groups and
  `--redrawn`. The vector counts matched `--plain`'s and test/model.py's, the summary added up, no option
  changed a breach, and nothing panicked. Two were refused for having too many shares.
- 150 logs of 30,000 rows, from a file and from a pipe, with either separator and line ending, shuffled
  columns, blank lines, a byte-order mark, and cells that hold quotes or look like rows. Each gave the
  same report as its plain form, and a planted mistake was refused with the right line.
- Some 60 odd rules, logs and options: repeated fields and columns, nulls, other forms of date, UTF-16,
  control characters, a log twice over, and a court with no judges. Also a link, a named pipe, and the
  program's own output as its log.
- A log that's replaced during the run, which was never mixed with the old one. One that was being
  overwritten in place gave a report of neither version once in 100 runs, which I take to be a read in
  the middle of a write.
- 200,000 replays of 100,000 cases (3 s), and 360 judges with 9,715 shares (42 s and 1.8 GB).

## 2027-01-09, a second review, at 0d238fa
Three more bugs, none of which needs `--redrawn`. I didn't try the first review's again. This Python
writes the inputs:

```python
import json, random
def save(name, types, judges, rows, **rest):
    json.dump({"case_types": [{"name": t} for t in types], "judges": judges, **rest}, open(name + ".json", "w"))
    open(name + ".csv", "w").write("case,type,judge,follows,recused,party,date\n" + "".join(r + ",2026-01-05\n" for r in rows))
judges = [{"code": f"J{n}"} for n in range(11)]
rng, load, rows = random.Random(1), [0] * 11, []
def draw(eligible):  # Steps 3 and 4 in README.md
    low = min(load[j] for j in eligible)
    [winner] = rng.choices(eligible, [max(0, 1001 - max(200, load[j] - low)) for j in eligible])
    load[winner] += 100
    return winner
for n in range(3000):
    first = draw(range(11))
    second = draw([j for j in range(11) if j != first])
    rows += [f"w{n},writ,J{first},,,", f"r{n},review,J{second},w{n},J{first},"]
save("three", ["writ", "review"], judges, rows, workload={"slow_after": 2, "stop_after": 10})
save("four", ["writ"], judges,
     [f"w{n},writ,J{(n // 5 + (n % 5 == 0) if n < 55 else n) % 11},,,p{n // 5}" for n in range(550)])
save("five", [f"t{t}" for t in range(5000)],
     [{"code": f"J{j}", "hears": [f"t{j // 4 * 10 + k}" for k in range(10)]} for j in range(2000)],
     [f"c{n},t{n // 20},J{n // 200 * 4 + n % 4},,," for n in range(100_000)])
```

### Bug 3: with no options, an honest court is accused if judges are recused for having had the earlier case
- **Input:** `lottery three.json three.csv`. A court of 11 judges with a workload rule draws 3,000 writs
  fairly. Each has a review, from which the writ's judge is recused, and which is drawn fairly too.
- **Right answer:** an unusual share in no more than 5 of 100 such years, by rule 4 in NOTES.md. Every
  draw follows README.md's steps, and the log lists everyone who's recused.
- **What it did:** it named 6 judges, as in `J7  writ  295, more than the 273.9 expected  adjusted
  p = 0.0001`, and exited with 1. It accused 99 of 100 such years.

It accused 46 of 100 when every second writ had a review, and 11 when every fifth did. With the same
draws and recusals but an empty `follows` column, it accused 2. This is the kind of court in bug 1,
which was only seen with `--redrawn`, so a fix for that should be tried on this too. README.md's example
of the harm names only `--redrawn`, though its proviso on recusals covers both.

### Bug 4: the same evidence accuses one judge and clears another, and more replays don't settle it
- **Input:** `lottery four.json four.csv --by party`. There are 11 judges with equal shares, no workload
  rule, and 110 parties with 5 cases each. Each judge got exactly 4 of one party's 5.
- **Right answer:** the same verdict for all 11, with an adjusted p near 0.32. README.md says that it's
  "how often a replay has so odd a count for any of them". In 15,528 of the program's own 48,840
  replays, by `--counts`, some judge gets 4 or more of some party's 5. The exact chance is 0.319.
- **What it did:** it named J3, J7 and J8, and cleared the other eight. Their rows have the same count,
  share and range, but the adjusted p is 0.0167 for J8 and 0.2374 for J4. `--seed 2` names J6, J9 and
  J10 in their place. With `--replays 2000000`, the adjusted p still goes from 0.0158 to 0.3112.

With just one such party in the log, its adjusted p went from 0.013 to 0.32 over 40 seeds, and from
0.025 to 0.32 with a million replays. With parties of uneven sizes, it went from 0.11 to 0.19. Rule 4
isn't broken, and README.md says to choose the seed first. But nothing says that the seed can decide
who's named however many replays are run, and a second auditor with another seed will name other judges.

### Bug 5: a court with many small districts takes minutes and 8 GB
- **Input:** `lottery five.json five.csv`. It has 100,000 cases, and 500 districts that each have 4 judges
  and 10 types of their own, as a large state's trial courts might. That's 22,000 shares.
- **Right answer:** the same report in some 20 s. A court with 15 such districts and 366 types in each has
  as many cases, shares and replays, and the same 4 judges in each draw. It takes 22 s and 2.9 GB.
- **What it did:** it took 130 s and 8.0 GB on four cores, with no warning. By README.md's byte for each
  judge and type that they hear, it would need 4.4 GB. With 300 districts it took 66 s and 3.7 GB.

### For the owner to decide
README.md names each of these gaps in part. The numbers go on from the first review's.

6. **The unit of the points can make a run 80 times as slow.** I multiplied every weight and limit of
   test/large_court.py's court by 100, which is all but the same lottery. It fell back to the plain
   version, and took 126 s in place of 1.6 s, though no judge's cases come to 3 million of the 42 million
   points allowed. The program warns of the delay, but doesn't say that smaller numbers would avoid it.
7. **A large family can hide steering without `--redrawn` too.** In 3,000 cases with a workload rule, J4 had
   three times the tickets for one type. That was found in 100 of 100 years, but in 93 when J4 also had a
   family of 100 related cases, and in 85 with one of 150. README.md only warns of this with the option.

### Tried, with no bug found
- 3,000 rows with stray spaces, quotes, line breaks and control characters, each put early and late in a
  long log. The two readers gave the same counts, or both refused it.
- A log cut at each of its first 3,000 bytes. It was refused unless its last row still had every cell.
  One that's cut in its last cell loses a recusal unnoticed, as one that's cut between rows loses cases.
- Judges named `NA`, `null`, `=A` or `Sà`, columns such as `Judge`, `number` and `case_type` beside the real
  ones, and cells full of the other separator. A header with more of the other separator than of its
  own is refused, as having no `case` column.
- Some 20 odd numbers, dates and leaves in the rules, and 40 command lines, such as `--replays 10.000`,
  `--level 0,05`, the largest seed, and the files swapped. Also a closed output, and a full one.
