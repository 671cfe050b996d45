// What the lanes have to hold at each step, by the model. None of it is compiled.
part proofs/years

import ./case_log { Position }
import ./counts
import ./dice { roll_of }
import ./docket { Docket }
import ./model { has_case, has_judge, paid_by, panel_of, pool_of }
import ./script {
  Filing, Script, StepSlots, are_sizes_of, in_lanes, is_day_of, is_listed, no_balance_is_worse,
  paid_before, reads_its_judge, size_of_bucket, start_of,
}
import ./tally { bucket_count, count_of, group_bucket }

// The replays from `first` on. Each of the methods below is about the one in lane `k`.
pub spec data Years { docket: Docket, seed: u64, first: Int }

// The most lanes that any version has.
const lanes = 128

pub spec fn Years.are_of(self, script: Script) -> Bool {
  identical(script.docket, @docket) and script.is_faithful()
}

spec fn Years.year(self, k: Int) -> [Position?] { model.replayed(@docket, @seed, @first + k) }

// Who gets a case, or -1 for nobody.
pub spec fn Years.judge(self, k: Int, step: Int) -> Int {
  opaque
  model.judge_of(@year(k), step)
}

// Who got the case that it follows, or -1.
pub spec fn Years.earlier(self, k: Int, step: Int) -> Int {
  opaque

  claim result >= -1

  model.earlier_judge(@docket, @year(k), step)
}

// A balance, once `paid` credits and `end` cases have been added to it.
pub spec fn Years.balance(self, k: Int, paid: Int, end: Int, pool: Int, judge: Int) -> Int {
  opaque
  in_lanes(@docket.rules, model.balance(@docket, @year(k), paid, end, pool, judge))
}

// The balance that a step's draw goes by.
pub spec fn Years.standing(self, k: Int, step: Int, judge: Int) -> Int {
  @balance(k, paid_by(@docket, step), step, pool_of(@docket, step), judge)
}

spec fn Years.balances(self, k: Int, step: Int) -> [Int] {
  model.balances_at(@docket, @year(k), step)
}

pub spec fn Years.least_loaded(self, k: Int, step: Int) -> Int {
  opaque
  model.least_loaded(@docket, step, @balances(k, step), @docket.rules.judges.size)
}

pub spec fn Years.tickets(self, k: Int, step: Int, judge: Int) -> Int {
  opaque

  claim result >= 0

  model.tickets_of(@docket, step, @balances(k, step), judge)
}

pub spec fn Years.tickets_before(self, k: Int, step: Int, judge: Int) -> Int {
  opaque

  claim result >= 0

  model.tickets_before(@docket, step, @balances(k, step), judge)
}

pub spec fn Years.all_tickets(self, k: Int, step: Int) -> Int {
  @tickets_before(k, step, @docket.rules.judges.size)
}

pub spec fn Years.roll(self, k: Int, step: Int) -> u32 { roll_of(@seed, @first + k, step) }

// Who would get a case if it were drawn, or -1.
pub spec fn Years.drawn(self, k: Int, step: Int) -> Int {
  opaque
  model.drawn(@docket, step, @balances(k, step), @roll(k, step))
}

// The judge that a case has to go to, or -1.
pub spec fn Years.bound(self, k: Int, step: Int) -> Int {
  earlier = @earlier(k, step)
  if @docket.is_open_to(step, earlier) { earlier } else { -1 }
}

// Who gets a case by lot, or -1 if it isn't drawn.
pub spec fn Years.winner(self, k: Int, step: Int) -> Int {
  if @docket.is_open_to(step, @earlier(k, step)) { -1 } else { @judge(k, step) }
}

pub spec fn Years.count(self, k: Int, end: Int, bucket: Int, judge: Int) -> Int {
  opaque

  claim 0 <= result <= max(end, 0)

  count_of(@docket, @year(k), end, bucket, judge)
}

// The same, partway through a step: its case has been counted in its own bucket, and in its groups
// for the first `by` options.
pub spec fn Years.count_within(self, k: Int, step: Int, by: Int, bucket: Int, judge: Int) -> Int {
  group = @docket.groups.list.get(bucket - group_bucket(@docket, 0))
  @count(k, if group is some(it) and it.by >= by { step } else { step + 1 }, bucket, judge)
}

// The judge that a slot holds before a step, or -1 for nobody.
pub spec fn Years.in_slot(self, steps: [StepSlots], k: Int, step: Int, slot: Int) -> Int {
  if step <= 0 or step > steps.size {
    return if has_judge(@docket, slot) { slot } else { -1 }
  }

  if steps[step - 1].written == slot { return @judge(k, step - 1) }
  @in_slot(steps, k, step - 1, slot)
}

// The cells have the whole year's counts, as the script lays them out.
pub spec fn Years.are_counted<width>(self, script: Script, cells: [[u32; width]]) -> Bool {
  every id in 0..script.layout.buckets.size { @bucket_is_counted(script, cells, id) }
}

pub spec fn Years.bucket_is_counted<width>(
  self,
  script: Script,
  cells: [[u32; width]],
  id: Int,
) -> Bool {
  bucket = script.layout.buckets.get(id) else return false
  bucket.first_cell + bucket.judges.size <= cells.size and every seat, judge in bucket.judges {
    every k in 0..width {
      cells[bucket.first_cell + seat][k] == @count(k, @docket.log.cases.size, id, judge)
    }
  }
}
