// Audits long sessions on large boards, with large ticks and periods that differ a thousandfold.

import pedalboard { Board, Effect, Event, Job, max_time }
import random { Rng }
import ./auditor { Auditor }
import ./tempers { Temper }

// Both of the board's closures have to reach the auditor.
port Stage {
  ask(job: Job) -> Int
  observe(event: Event)
}

const played_tempers = [Temper.exact, :light, :very_spiky, :runaway, :stuck]

data Player { effect: Effect, period: Int, temper: Temper }

type Band { auditor: Auditor, rng: Rng, players: Map<Int, Player> = Map() }

Band is Stage {
  fn ask(edit self, job: Job) -> Int {
    Player { temper, .. } = @players.get(job.effect.slot) else panic("it has gone")
    work = temper.work(@auditor.budget_of(job), edit @rng)
    @auditor.ask(job, work)
    work
  }

  fn observe(edit self, event: Event) { @auditor.observe(event) }
}

// Periods go from `shortest` to about `shortest << octaves`. A session lasts for about `laps` of
// the longest, and only has the first so many tempers, so that some sessions go idle.
data Shape {
  capacity: Size,
  shortest: Int,
  octaves: Int,
  laps: Int,
  temper_count: Int,
  live_chance: F64,
  turns_knobs: Bool,
}

type Marathon { shape: Shape, board: Board, band: Band }

fn play_marathon(shape: Shape, edit rng: Rng) {
  lends_slack = rng.chance(0.8)
  band = Band { auditor: Auditor.new(lends_slack), rng: random.new(rng.below(1 << 32)) }
  var marathon = Marathon { shape, board: Board.new(shape.capacity, lends_slack), band }

  length = shape.laps * (shape.shortest << shape.octaves)
  end = if rng.chance(0.3) { max_time } else { length }
  marathon.play_until(end - length)
  while marathon.board.now < end {
    while marathon.try_to_admit(edit rng) {}
    marathon.play_until(min(marathon.board.now + (rng.between(0, length / 8) >> rng.below(8)), end))
    for _ in 0..rng.below(3) { marathon.remove(rng.below(shape.capacity)) }
    if shape.turns_knobs {
      for _ in 0..rng.below(8) { marathon.turn_knob(rng.below(shape.capacity), edit rng) }
    }
  }

  for slot in 0..shape.capacity { marathon.remove(slot) }
}

// Shares what's free among the free slots, so the last one fills the processor to the tick.
fn Marathon.try_to_admit(edit self, edit rng: Rng) -> Bool {
  low = @shape.shortest << rng.below(@shape.octaves)
  period = if rng.chance(0.5) { low } else { rng.between(low, 2 * low) }
  free_slots = @shape.capacity - @band.auditor.slots_held()
  if free_slots == 0 {
    expect @board.admit(1, period) fails :no_free_slot
    return false
  }

  room = @band.auditor.room_in(period)
  if room.most < period {
    expect @board.admit(room.most + 1, period) fails :overcommitted
  }

  if room.most == 0 { return false }

  budget = room.most.ceil_div(free_slots)
  if @shape.turns_knobs and @is_sliver(budget, period) { return false }
  is_live = rng.chance(@shape.live_chance)
  effect = @board.admit(budget, period, is_live) catch :overcommitted {
    expect budget > room.least
    return false
  }

  @band.auditor.admit(effect, budget, period, is_live)
  temper = played_tempers[rng.below(@shape.temper_count)]
  @band.players[effect.slot] = Player { effect, period, temper }
  true
}

// Gives an effect all the room that there is, or just a part of it, which is usually a cut.
fn Marathon.turn_knob(edit self, slot: Int, edit rng: Rng) {
  Player { effect, period, .. } = @band.players.get(slot) else return
  room = @band.auditor.room_in(period, apart_from: effect)
  if room.most < period {
    expect @board.set_budget(effect, room.most + 1) fails :overcommitted
  }

  budget = if rng.chance(0.5) { room.most } else { room.most.ceil_div(rng.between(2, 8)) }
  if @is_sliver(budget, period) { return }
  @board.set_budget(effect, budget) catch :overcommitted {
    expect budget > room.least
    return
  }

  @band.auditor.set_budget(effect, budget)
}

// A raise can leave room for just a tick or two. A runaway makes events for each budget that it
// exhausts, so with one of those and a period of 10^15 it would take years to play.
fn Marathon.is_sliver(self, budget: Int, period: Int) -> Bool {
  budget < period / (8 * @shape.capacity)
}

fn Marathon.remove(edit self, slot: Int) {
  player = @band.players.swap_remove(slot) else return
  departure = @board.remove(player.effect) else panic("it was playing")
  @band.auditor.remove(player.effect, departure)
}

fn Marathon.play_until(edit self, end: Int) {
  with Stage = edit @band {
    @board.run_until(end, job => Stage.ask(job), event => Stage.observe(event))
  }

  @band.auditor.reach(end)
}

fn play_any_scale(
  capacities: [Size],
  octaves: Int,
  laps: Int,
  seed: u32,
  live_chance: F64 = 0.0,
  turns_knobs: Bool = false,
) {
  var rng = random.new(seed)
  capacity = capacities[rng.below(capacities.size)]

  // The lineup's keys reach 2^25 ticks ahead, and the middle two put periods on both sides of that.
  scales = [2 * capacity, (1 << 26) >> octaves, 1 << 24, (max_time / laps) >> octaves]
  shortest = scales[rng.below(scales.size)]
  temper_count = rng.between(3, played_tempers.size)
  play_marathon(
    Shape { capacity, shortest, octaves, laps, temper_count, live_chance, turns_knobs },
    edit rng,
  )
}

test "a crowded board keeps the rules" (seed: u32) {
  play_any_scale([30, 48, 64, 65, 130], octaves: 4, laps: 12, seed: seed)
}

test "a board whose periods differ a thousandfold keeps the rules" (seed: u32) {
  play_any_scale([3, 12, 36, 70], octaves: 10, laps: 3, seed: seed)
}

test "a board keeps the rules for hundreds of its longest periods" (seed: u32) {
  play_any_scale([2, 5, 12, 24], octaves: 2, laps: 400, seed: seed)
}

test "a crowded board with live effects keeps the rules" (seed: u32) {
  play_any_scale([30, 64, 65, 130], octaves: 4, laps: 12, seed: seed, live_chance: 0.5)
}

test "live effects whose periods differ a thousandfold keep the rules" (seed: u32) {
  play_any_scale([3, 12, 36], octaves: 10, laps: 3, seed: seed, live_chance: 0.8)
}

test "a crowded board whose budgets change keeps the rules" (seed: u32) {
  play_any_scale(
    [30, 65, 80],
    octaves: 3,
    laps: 12,
    seed: seed,
    live_chance: 0.3,
    turns_knobs: true,
  )
}

test "a small board whose budgets change keeps the rules for a long time" (seed: u32) {
  play_any_scale([2, 3, 6], octaves: 4, laps: 100, seed: seed, live_chance: 0.2, turns_knobs: true)
}
