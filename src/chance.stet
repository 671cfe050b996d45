// P-values, and the level that they're held to.

// The accepted chance of calling any share of an honest court unusual.
pub type Level = Decimal(4) where 0 < it < 1

// A p-value: `as_odd` of the runs are at least as odd as the actual year, counting that year too.
pub data Chance { as_odd: Int, runs: Int }

pub fn Chance.is_within(self, level: Level) -> Bool { @as_odd * 10_000 <= level.units * @runs }
