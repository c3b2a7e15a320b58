// Compares the board with the plain one in plain_board.tests, call for call and event for event.

import random { Rng }
import ./plain_board { PlainBoard }
import ./tests/tempers { Temper }

// Only this module can make an Effect, and the plain board has to give out the same ones.
pub fn make_effect(slot: Size, serial: Int) -> Effect { Effect { slot, serial } }

// Both of a board's closures write here, so that the order of their calls is compared too.
port Diary {
  write(entry: Note)
}

type Note = asked(Job) | told(Event)
type Notebook { notes: List<Note> = [] }

Notebook is Diary {
  fn write(edit self, entry: Note) { @notes.push(entry) }
}

data Tenant { effect: Effect, budget: Int, temper: Temper }

// A session only has the first so many of these.
const played_tempers = [Temper.exact, :busy, :spiky, :lumpy, :wild_runaway, :stuck]

// The two boards, which are given the same calls and have to give the same answers.
type Twins { tuned: Board, plain: PlainBoard, tenants: Map<Int, Tenant> = Map() }

fn Twins.new(capacity: Size, lends_slack: Bool) -> Twins {
  Twins { tuned: Board.new(capacity, lends_slack), plain: PlainBoard.new(capacity, lends_slack) }
}

fn Twins.admit(edit self, budget: Int, period: Int, temper: Temper, is_live: Bool) {
  effect = @plain.admit(budget, period, is_live) catch refusal {
    _ = @tuned.admit(budget, period, is_live) catch same {
      expect same == refusal
      return
    }

    panic("only the plain board refused")
  }

  expect @tuned.admit(budget, period, is_live) == effect
  @tenants[effect.slot] = Tenant { effect, budget, temper }
}

fn Twins.set_budget(edit self, slot: Int, budget: Int) {
  edit tenant = @tenants.get(slot) else return
  @plain.set_budget(tenant.effect, budget) catch refusal {
    @tuned.set_budget(tenant.effect, budget) catch same {
      expect same == refusal
      return
    }

    panic("only the plain board refused")
  }

  @tuned.set_budget(tenant.effect, budget)
  tenant.budget = budget
}

// Returns when the slot is free.
fn Twins.remove(edit self, slot: Int) -> Int? {
  effect = try @tenants.get(slot)?.effect
  departure = @plain.remove(effect)
  expect @tuned.remove(effect) == departure
  departure?.free_at
}

fn Twins.run_until(edit self, end: Int) {
  var tuned = Notebook {}, plain = Notebook {}
  var tuned_rng = random.new(end), plain_rng = random.new(end)
  with Diary = edit tuned {
    @tuned.run_until(end, job => ask(@tenants, job, edit tuned_rng), e => Diary.write(:told(e)))
  }

  with Diary = edit plain {
    @plain.run_until(end, job => ask(@tenants, job, edit plain_rng), e => Diary.write(:told(e)))
  }

  expect tuned.notes == plain.notes and @tuned.now == @plain.now
  for _, tenant in @tenants {
    expect @tuned.stats(tenant.effect) == @plain.stats(tenant.effect)
    if @plain.stats(tenant.effect) is not none {
      expect @tuned.scheduler.pedals[tenant.effect.slot].holding() == @plain.holding(tenant.effect)
    }
  }
}

fn ask(tenants: Map<Int, Tenant>, job: Job, edit rng: Rng) -> Int {
  Diary.write(:asked(job))
  tenant = tenants.get(job.effect.slot) else panic("it was admitted")
  tenant.temper.work(tenant.budget, edit rng)
}

test "the boards agree on a stretch of a set, in nanoseconds" {
  var twins = Twins.new(48, lends_slack: true), rng = random.new(1)
  live_slots = each(0, 24, 48)
  for round in 0..30 {
    for slot in twins.tenants.size..48 {
      admit_for_set(edit twins, slot, slot < live_slots, edit rng)
    }

    twins.run_until(twins.plain.now + 10_000_000)
    if round % 3 == 0 { continue }
    slot = rng.below(48)
    twins.run_until(twins.remove(slot) else panic("the board is full"))
    admit_for_set(edit twins, slot, slot < live_slots, edit rng)
  }
}

fn admit_for_set(edit twins: Twins, slot: Int, is_live: Bool, edit rng: Rng) {
  block = (32 << rng.below(4)) * 1_000_000_000 / 48_000
  period = if slot % 2 == 0 { rng.between(500_000, 6_000_000) } else { block }
  temper = if slot == 0 {
    :wild_runaway
  } else {
    [Temper.busy, :busy, :exact, :spiky][slot / 2 % 4]
  }

  twins.admit(period / 48, period, temper, is_live)
}

test "the boards agree on generated sessions" (seed: u32) { play_twins(seed, live_chance: 0.0) }

test "the boards agree on generated sessions with live effects" (seed: u32) {
  play_twins(seed, live_chance: [0.2, 0.6, 1.0][seed % 3])
}

test "the boards agree on generated sessions in which budgets change" (seed: u32) {
  play_twins(seed, live_chance: [0.0, 0.3][seed % 2], turns_knobs: true)
}

fn play_twins(seed: u32, live_chance: F64, turns_knobs: Bool = false) {
  var rng = random.new(seed)
  capacity = [1, 2, 3, 8, 9, 17, 33, 48, 63, 64, 65, 70, 130][rng.below(13)]
  var twins = Twins.new(capacity, lends_slack: rng.chance(0.8))

  // Short periods make ties common, and long ones reach the end of the clock.
  longest = [capacity * 4, capacity * 12, 5_000_000, 1 << 40, max_time / 8, max_time][rng.below(6)]
  is_harmonic = rng.chance(0.4)
  temper_count = rng.between(1, played_tempers.size)
  if rng.chance(0.2) { twins.run_until(max_time - min(longest * 3, max_time)) }

  for _ in 0..20 {
    for _ in 0..rng.between(0, capacity / 2 + 1) {
      period = if is_harmonic { longest >> rng.below(3) } else { rng.between(longest / 4, longest) }
      fair = max(period / capacity, 1)
      budget = if rng.chance(0.8) { fair } else { rng.between(fair / 4 + 1, 2 * fair) }
      twins.admit(budget, period, played_tempers[rng.below(temper_count)], rng.chance(live_chance))
    }

    for _ in 0..rng.below(3) { _ = twins.remove(rng.below(capacity)) }
    if turns_knobs {
      for _ in 0..rng.below(capacity + 2) {
        twins.set_budget(
          rng.below(capacity),
          rng.between(0, 2 * longest / capacity) >> rng.below(3),
        )
      }
    }

    if rng.chance(0.1) { continue }

    twins.run_until(min(twins.plain.now + rng.between(0, longest / 2), max_time))
  }
}
