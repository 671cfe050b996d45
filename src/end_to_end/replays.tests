// How many replays are run, and by which version.
import server/scenarios { CommandResult, run_command }
import /src/main { refusal, with_tool, workload, write_log, write_numbered_court, write_rules }

test "the default is the number of replays that the report would ask for" with scenarios {
  with_tool(() => {
    write_numbered_court(3, 1, List.filled_by(6, n => (0, n % 3)))
    (level, replays) = each(("0.05", 10_000), ("0.0005", 12_000))
    result = run_command("rules log --level {level}")
    expect result.stdout.starts_with("Cases: 6. Replays: {replays}, with seed 1.\n")
    expect result == run_command("rules log --level {level} --replays {replays}")

    counts = run_command("rules log --level {level} --counts").stdout
    expect counts.lines().size == 1 + 2 * (1 + replays)
  })
}

test "the default stops at 200,000 replays" with scenarios {
  with_tool(() => {
    write_numbered_court(11, 1, [(0, 0), (0, 1)])
    result = run_command("rules log --level 0.0001")
    expect result.exit_code == 0 and result.stdout.starts_with("Cases: 2. Replays: 200000,")
    expect result.stdout.lines()[13..15] == [
      "  J0          1  50.0%       0.2   9.2%        0-1   0.1750      1.0000",
      "  J1          1  50.0%       0.2   9.1%        0-1   0.1734      0.8331",
    ]
  })
}

test "too few replays to find anything are refused" with scenarios {
  with_tool(() => {
    expect run_command("rules log --replays 18")
      == refusal("with so few replays, no share could be unusual at this level (see --help)")
  })
}

const too_large =
  "lottery: the points are too large for the fast version, so this will take longer\n"

test "a court that's too large for the lanes gets the plain counts, and is told" with scenarios {
  with_tool(() => {
    write_rules(["writ"], ["A", "B"], [workload(0, 200_000)])
    asked = run_command("rules log --counts --replays 9 --plain")
    expect asked.exit_code == 0 and asked.stderr.is_empty()

    expect run_command("rules log --counts --replays 9")
      == CommandResult { stdout: asked.stdout, stderr: too_large }
  })
}

test "the plain version goes by the seed when it stands in for the lanes" with scenarios {
  with_tool(() => {
    write_rules(["writ"], ["A", "B"], [workload(0, 200_000)])
    write_log("""
      1,2026-01-05,writ,A,,,
      2,2026-01-05,writ,B,,,
      3,2026-01-05,writ,B,,,
      4,2026-01-05,writ,A,,,
      5,2026-01-05,writ,B,,,
      """)

    counts = """
      replay,type,A,B
      actual,writ,2,3
      actual,,0,0
      0,writ,1,4
      0,,0,0
      1,writ,2,3
      1,,0,0
      2,writ,0,5
      2,,0,0

      """

    expect run_command("rules log --replays 3 --seed 4 --counts")
      == CommandResult { stdout: counts, stderr: too_large }
  })
}
