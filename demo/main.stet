// A minute on stage. The reverb has slow blocks, the granular pedal has run away, and halfway
// through it's swapped for a looper. A tick is a microsecond.

import pedalboard { Board, Effect, Stats }
import random { Rng }
import unicode
import ./workload { Habit }

const second = 1_000_000

table Pedal | budget: Int | period: Int | habit: Habit {
  gate      | 50          | 1000        | :light
  fuzz      | 150         | 1000        | :steady
  chorus    | 300         | 2000        | :light
  cabinet   | 750         | 3000        | :light
  reverb    | 1500        | 5000        | :spiky
  granular  | 400         | 4000        | :runaway
  looper    | 800         | 8000        | :steady
}

// Each pedal has its own generator, so that its jobs are the same however they're scheduled.
type OnStage { pedal: Pedal, effect: Effect, rng: Rng }

type Gig {
  board: Board,
  is_live: Bool,                       // This goes for every pedal.
  plugged: Map<Int, OnStage> = Map(),  // The key is the effect's slot.
  results: Map<Pedal, Stats> = Map(),
  diary: List<Text> = [],
}

fn Gig.note(edit self, what: Str) {
  seconds = F64(@board.now) / F64(second)
  @diary.push("{seconds.to_fixed(4).pad_start(7)}s  {what}")
}

fn Gig.plug_in(edit self, pedal: Pedal) {
  effect = @board.admit(pedal.budget, pedal.period, @is_live) catch refusal {
    @note("{pedal.name} is turned away: {refusal}")
    return
  }

  @plugged[effect.slot] = OnStage { pedal, effect, rng: random.stream(1, Int(pedal)) }
  @note("{pedal.name} is admitted with {100 * pedal.budget / pedal.period}% of the processor")
}

// Returns the time when the pedal's share is free.
fn Gig.unplug(edit self, pedal: Pedal) -> Int {
  effect = @plugged.values().first_where(each => each.pedal == pedal)?.effect
    else panic("it was plugged in")
  departure = @board.remove(effect) else panic("it's only unplugged once")
  @results[pedal] = departure.stats
  departure.free_at
}

fn Gig.play_until(edit self, end: Int) {
  @board.run_until(
    end,
    job => {
      edit plugged = @plugged.get(job.effect.slot) else panic("it was plugged in")
      plugged.pedal.habit.work(plugged.pedal.budget, edit plugged.rng)
    },
    _ => {},
  )
}

fn play_gig(lends_slack: Bool, is_live: Bool = false) -> Gig {
  var gig = Gig { board: Board.new(8, lends_slack), is_live }
  for pedal in Pedal.all {
    if pedal != :looper { gig.plug_in(pedal) }
  }

  gig.play_until(30 * second + 2500)
  free_at = gig.unplug(:granular)
  gig.note("granular is removed")
  gig.plug_in(:looper)  // This is too soon.
  gig.play_until(free_at)
  gig.plug_in(:looper)
  gig.play_until(60 * second)

  for pedal in Pedal.all {
    if pedal != :granular { _ = gig.unplug(pedal) }
  }

  gig
}

fn main() {
  gig = play_gig(lends_slack: true)
  without_lending = play_gig(lends_slack: false)
  all_live = play_gig(lends_slack: true, is_live: true)
  for line in gig.diary { Console.print(line) }

  var rows: List<List<Text>> = [
    [
      "effect",
      "habit",
      "finished",
      "ms borrowed",
      "missed",
      "missed with no lending",
      "missed if all live",
    ],
  ]
  for pedal in Pedal.all {
    stats = gig.results.get(pedal) else panic("every pedal was played")
    unlent = without_lending.results.get(pedal) else panic("every pedal was played")
    live = all_live.results.get(pedal) else panic("every pedal was played")
    ms_borrowed = stats.ticks_borrowed / 1000
    figures: List<Int> = [stats.finished, ms_borrowed, stats.missed, unlent.missed, live.missed]
    var row: List<Text> = [pedal.name, pedal.habit.name]
    row.append(figures.map(figure => figure.with_commas()))
    rows.push(row)
  }

  Console.print("")
  Console.print(
    unicode.format_table(rows, [:left, :left, :right, :right, :right, :right, :right]).trim_end()
  )
}
