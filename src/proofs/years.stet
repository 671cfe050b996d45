part of years

pub proof fn Years.start(self, script: Script) {
  require @are_of(script)
  claim script.has_the_court() and @docket.rules.judges.size < 1 << 32
  claim start_of(script.days, script.days.size) == @docket.log.cases.size
  claim script.slots_by_step.size == @docket.log.cases.size + 1
  claim script.slots_by_step[0].first_use == 0
  claim every k in 0..lanes {
    every pool, row in script.opening_balances {
      every judge, amount in row { @balance(k, 0, 0, pool, judge) == amount }
    }
  }
}

pub proof fn Years.balance_fits(
  self,
  script: Script,
  k: Int,
  paid: Int,
  end: Int,
  pool: Int,
  judge: Int,
) {
  require @are_of(script), 0 <= paid <= @docket.credits.size, 0 <= end <= @docket.log.cases.size
  require 0 <= pool < @docket.rules.pools.size, has_judge(@docket, judge)
  claim 0 <= @balance(k, paid, end, pool, judge) < (1 << 32) - script.cutoff

  no_balance_is_worse(@docket, @seed, @first + k, paid, end, pool, judge)
}

pub proof fn Years.balances_fit(self, script: Script, paid: Int, end: Int) {
  require @are_of(script), 0 <= paid <= @docket.credits.size, 0 <= end <= @docket.log.cases.size
  claim every k in 0..lanes {
    every pool in 0..@docket.rules.pools.size {
      every judge in 0..@docket.rules.judges.size {
        0 <= @balance(k, paid, end, pool, judge) < (1 << 32) - script.cutoff
      }
    }
  } by {
    @balance_fits(script, k, paid, end, pool, judge)
  }
}

pub proof fn Years.start_day(self, script: Script, at: Int) {
  require @are_of(script), 0 <= at < script.days.size

  spec day = script.days[at]
  spec paid = paid_before(@docket, day.first_step) + day.credits.size
  claim day.first_step == start_of(script.days, at)
  claim day.first_step < day.end_step <= @docket.log.cases.size and paid <= @docket.credits.size
  claim every step in day.first_step..day.end_step { paid_by(@docket, step) == paid }
  claim paid_before(@docket, day.end_step) == paid
  claim is_day_of(@docket, day)
}

// What one of a day's credits does to the balances.
pub proof fn Years.pay(self, script: Script, at: Int, i: Int) {
  require @are_of(script), 0 <= at < script.days.size, 0 <= i < script.days[at].credits.size

  spec (step, credit) = (script.days[at].first_step, script.days[at].credits[i])
  spec paid = paid_before(@docket, step) + i
  claim credit.pool < @docket.rules.pools.size and credit.judge < @docket.rules.judges.size
  claim every k in 0..lanes {
    every pool in 0..@docket.rules.pools.size {
      every judge in 0..@docket.rules.judges.size {
        @balance(k, paid + 1, step, pool, judge)
          == @balance(k, paid, step, pool, judge)
            + if pool == credit.pool and judge == credit.judge { Int(credit.amount) } else { 0 }
      }
    }
  }
}

pub spec fn filing_at(script: Script, step: Int) -> Filing {
  none_at_all = Filing { panel: 0, case_type: 0, related_kind: 0 }
  id = script.filing_ids.get(step) else return none_at_all
  script.filings.get(id) else none_at_all
}

pub spec fn kind_at(script: Script, step: Int) -> Int {
  role = script.roles.get(step) else return 0
  filing_at(script, step).kind_for(role)
}

// What a step adds to a judge's balance if they get it.
pub spec fn charge_at(script: Script, step: Int, judge: Int) -> Int {
  claim result >= 0

  kind = script.kinds.get(kind_at(script, step)) else return 0
  kind.charges.get(judge) else 0
}

// What the script says of a step is what the docket does.
pub proof fn Years.look_up(self, script: Script, step: Int) {
  require @are_of(script), has_case(@docket, step)

  spec (filing, kind) = (filing_at(script, step), kind_at(script, step))
  claim step < script.roles.size and step + 1 < script.slots_by_step.size
  claim filing.panel < script.panels.size and script.panels[filing.panel] == panel_of(@docket, step)
  claim kind < script.kinds.size and script.kinds[kind].pool == pool_of(@docket, step)
  claim script.kinds[kind].charges.size == @docket.rules.judges.size
  claim script.bucket_sizes.size > 0
  claim script.bucket_of(filing, script.roles[step]) == tally.bucket_of(@docket, step)
  claim script.roles[step].is_related == (@docket.log.cases[step].follows is not none)
  claim is_listed(
    @docket,
    script.roles[step],
    script.slot_uses,
    script.slots_by_step[step],
    script.slots_by_step[step + 1],
  )
}

proof fn Years.charge_is_right(self, script: Script, step: Int, judge: Int) {
  require @are_of(script), has_case(@docket, step), has_judge(@docket, judge)
  claim charge_at(script, step, judge)
    == min(in_lanes(@docket.rules, model.charge_of(@docket, step, judge)), (1 << 32) - 1)
}

// Who gets a step's case in each lane.
pub proof fn Years.outcome(self, step: Int) {
  require has_case(@docket, step)
  claim every k in 0..lanes {
    @judge(k, step)
        == (if @docket.is_open_to(step, @earlier(k, step)) {
          @earlier(k, step)
        } else {
          @drawn(k, step)
        })
      and (@docket.log.cases[step].follows is not none or @earlier(k, step) == -1)
      and if panel_of(@docket, step).is_empty() {
        @drawn(k, step) == -1
      } else {
        @docket.is_open_to(step, @drawn(k, step))
      }
  } by {
    model.replayed_case(@docket, @seed, @first + k, step)
    model.draw_finds_judge(@docket, step, @balances(k, step), @roll(k, step))
    model.panel_is_open(@docket, step)
  }
}

pub spec fn is_misassigned_at(script: Script, step: Int) -> Bool {
  script.roles.get(step) is some(role) and role.is_misassigned
}

// Whose balance a step adds to in one lane, or -1 for nobody's.
pub spec fn Years.bearer(self, script: Script, k: Int, step: Size) -> Int {
  if not is_misassigned_at(script, step) { return @judge(k, step) }
  script.bearers.get(step) else -1
}

pub proof fn Years.bearer_is_right(self, script: Script, k: Int, step: Int) {
  require @are_of(script), has_case(@docket, step)
  claim @bearer(script, k, step) == model.bearer_of(@docket, @year(k), step)
  claim if script.bearers.get(step) is some(judge) { has_judge(@docket, judge) }
}

// What it does to the balances.
pub proof fn Years.charge(self, script: Script, step: Int) {
  require @are_of(script), has_case(@docket, step)

  spec paid = paid_by(@docket, step)
  claim every k in 0..lanes {
    every pool in 0..@docket.rules.pools.size {
      every judge in 0..@docket.rules.judges.size {
        @balance(k, paid, step + 1, pool, judge)
          == @balance(k, paid, step, pool, judge)
            + if pool == pool_of(@docket, step) and judge == @bearer(script, k, step) {
              charge_at(script, step, judge)
            } else {
              0
            }
      }
    }
  } by {
    @charge_is_right(script, step, judge)
    @bearer_is_right(script, k, step)
    @balance_fits(script, k, paid, step + 1, pool, judge)
  }
}

// And to the counts. It's set aside wherever it has to follow.
pub proof fn Years.count_case(self, step: Int) {
  require has_case(@docket, step)
  claim every k in 0..lanes {
    every bucket in 0..bucket_count(@docket) {
      every judge in 0..@docket.rules.judges.size {
        @count(k, step + 1, bucket, judge)
          == @count(k, step, bucket, judge)
            + Int(bucket == tally.set_aside_bucket(@docket) and judge == @bound(k, step))
            + Int(tally.is_in_if_drawn(@docket, step, bucket) and judge == @winner(k, step))
      }
    }
  } by {
    @outcome(step)
    tally.drawn_candidates_are_evidence(@docket, @seed, @first + k, step)
  }
}

// And to those of its group for one `--by`, if it's in one.
pub proof fn Years.count_in_group(self, script: Script, step: Int, by: Int) {
  require @are_of(script), has_case(@docket, step), 0 <= by < script.group_ids.size

  claim step < script.group_ids[by].size
  claim script.layout.buckets.size == bucket_count(@docket)
  claim if script.group_ids[by][step] is some(group) {
    bucket = group_bucket(@docket, group)
    script.layout.type_count == @docket.rules.case_types.size
      and bucket < bucket_count(@docket)
      and every k in 0..lanes {
        @winner(k, step) == -1
          or any judge in script.layout.buckets[bucket].judges { judge == @winner(k, step) }
      }
  }

  claim every k in 0..lanes {
    every bucket in 0..bucket_count(@docket) {
      every judge in 0..@docket.rules.judges.size {
        is_own =
          script.group_ids[by][step] is some(group) and bucket == group_bucket(@docket, group)
        after = @count_within(k, step, by + 1, bucket, judge)
        after
            == @count_within(k, step, by, bucket, judge) + Int(is_own and judge == @winner(k, step))
          and (not is_own or after == @count(k, step + 1, bucket, judge))
      }
    }
  }

  @start(script)
  @count_case(step)
  @outcome(step)
  model.panel_is_open(@docket, step)
}

// No count is more than the script says that its bucket has.
pub proof fn Years.counts_fit(self, script: Script, end: Int) {
  require @are_of(script), 0 <= end <= @docket.log.cases.size
  claim script.bucket_sizes.size == bucket_count(@docket)
  claim every bucket, size in script.bucket_sizes {
    size.most < 1 << 32 and every judge in 0..@docket.rules.judges.size {
      every k in 0..lanes { @count(k, end, bucket, judge) <= size.most }
    }
  }

  prove every bucket in 0..script.bucket_sizes.size {
    every judge in 0..@docket.rules.judges.size {
      every k in 0..lanes {
        @count(k, end, bucket, judge) <= script.bucket_sizes[bucket].most
      }
    }
  } by {
    @count_fits(k, end, @docket.log.cases.size, bucket, judge)
  }
}

proof fn Years.count_fits(self, k: Int, end: Int, later: Int, bucket: Int, judge: Int) {
  require 0 <= end <= later <= @docket.log.cases.size, 0 <= judge
  decreases later
  claim count_of(@docket, @year(k), end, bucket, judge) <= size_of_bucket(@docket, later, bucket)

  if later > 0 {
    model.case_goes_to_eligible_judge(@docket, @seed, @first + k, later - 1)
    @count_fits(k, min(end, later - 1), later - 1, bucket, judge)
  }
}

pub proof fn Years.read_slot(self, script: Script, step: Int) {
  require @are_of(script), has_case(@docket, step), @docket.log.cases[step].follows is not none

  spec steps = script.slots_by_step
  claim step < steps.size
  claim every k in 0..lanes {
    @in_slot(steps, k, step, steps[step].read) == @earlier(k, step)
      and @earlier(k, step) < @docket.rules.judges.size
  } by {
    @slot_has_earlier_judge(script, k, step)
  }
}

proof fn Years.slot_has_earlier_judge(self, script: Script, k: Int, step: Int) {
  require @are_of(script), has_case(@docket, step), @docket.log.cases[step].follows is not none

  spec steps = script.slots_by_step
  claim step < steps.size and @in_slot(steps, k, step, steps[step].read) == @earlier(k, step)
  claim @earlier(k, step) < @docket.rules.judges.size

  if @docket.log.cases[step].follows is some(:in_log(earlier)) and not @docket.anchored[step] {
    @slot_is_kept(steps, k, earlier + 1, step, steps[step].read)
    model.replayed_case(@docket, @seed, @first + k, earlier)
  } else {
    @slot_is_kept(steps, k, 0, step, steps[step].read)
  }
}

proof fn Years.slot_is_kept(self, steps: [StepSlots], k: Int, from: Int, to: Int, slot: Int) {
  require 0 <= from <= to <= steps.size, every i in from..to { steps[i].written != slot }
  decreases to
  claim @in_slot(steps, k, to, slot) == @in_slot(steps, k, from, slot)

  if from < to { @slot_is_kept(steps, k, from, to - 1, slot) }
}

// How many tickets a judge holds for each point of their share.
pub spec fn margin(script: Script, lead: Int) -> Int {
  min(max(script.cutoff - lead, 0), script.plateau)
}

// The lanes' curve and balances give the model's tickets.
pub proof fn Years.deal_one(self, script: Script, k: Int, step: Int, judge: Int) {
  require @are_of(script), @docket.is_open_to(step, judge)

  spec least = @least_loaded(k, step)
  spec lead = @standing(k, step, judge) - @standing(k, step, least)
  claim @docket.is_open_to(step, least) and lead >= 0 and judge < script.shares.size
  claim @tickets(k, step, judge) == script.shares[judge] * margin(script, lead)

  (rules, balances) = (@docket.rules, @balances(k, step))
  real_lead = model.lead_of(@docket, step, balances, judge)
  prove script.has_the_court()

  prove @tickets(k, step, judge)
    == model.tickets_for(rules.workload, script.shares[judge], real_lead)
}

// Where the tickets of a seat of the panel begin, or where they all end.
pub spec fn Years.seat_start(self, k: Int, step: Int, seat: Int) -> Int {
  opaque

  claim result >= 0

  @tickets_before(k, step, panel_of(@docket, step).get(seat) else @docket.rules.judges.size)
}

pub spec fn Years.ticket(self, k: Int, step: Int) -> Int {
  model.ticket_at(@all_tickets(k, step), @roll(k, step))
}

pub proof fn Years.ends_of_panel(self, k: Int, step: Int) {
  spec panel = panel_of(@docket, step)
  claim @seat_start(k, step, 0) == 0 and @seat_start(k, step, panel.size) == @all_tickets(k, step)

  held = panel.map(judge => model.tickets_of(@docket, step, @balances(k, step), judge))
  model.tickets_by_seat(@docket, step, @balances(k, step), held, 0)
}

// A seat wins just if the ticket is among its own.
pub proof fn Years.next_seat(self, k: Int, step: Int, seat: Int) {
  spec panel = panel_of(@docket, step)

  require 0 <= seat < panel.size

  spec (start, end) = (@seat_start(k, step, seat), @seat_start(k, step, seat + 1))
  claim end == start + @tickets(k, step, panel[seat]) and end <= @all_tickets(k, step)
  claim (@drawn(k, step) == panel[seat]) == (start <= @ticket(k, step) < end)

  (balances, judge) = (@balances(k, step), panel[seat])
  held = panel.map(other => model.tickets_of(@docket, step, balances, other))
  model.tickets_by_seat(@docket, step, balances, held, seat)
  model.tickets_by_seat(@docket, step, balances, held, seat + 1)
  @holder_wins(k, step, judge)
}

pub proof fn Years.holder_wins(self, k: Int, step: Int, judge: Int) {
  require has_judge(@docket, judge)
  claim (@drawn(k, step) == judge)
    == (@tickets_before(k, step, judge) <= @ticket(k, step) < @tickets_before(k, step, judge + 1))

  (balances, roll) = (@balances(k, step), @roll(k, step))
  model.draw_finds_judge(@docket, step, balances, roll)
  if model.holds(@docket, step, balances, judge, @ticket(k, step)) {
    model.holder_is_drawn(@docket, step, balances, roll, judge)
  }
}

// Packed, those cells are these replays' tallies.
pub proof fn Years.cells_are_tallies<width>(
  self,
  script: Script,
  cells: [[u32; width]],
  replays: Int,
) {
  require @are_of(script), @are_counted(script, cells), 0 <= @first

  spec tallies = tally.replayed_tallies(@docket, @seed, replays)
  claim every id in 0..script.layout.buckets.size {
    counts.has_bucket(script.layout, cells, tallies, @first, id)
  }

  prove every k in 0..width {
    every bucket in 0..bucket_count(@docket) {
      every judge in 0..@docket.rules.judges.size {
        if @first + k < tallies.size {
          tallies[@first + k].count(bucket, judge)
            == @count(k, @docket.log.cases.size, bucket, judge)
        }
      }
    }
  }
}
