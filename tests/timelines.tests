// Plays a board on jobs that are listed by hand, and shows what happened.

import pedalboard { Board, Effect, Event, Run }

pub const endless = Int.max_value()

// Plays until `end`, and draws a letter for each tick: A for slot 0, B for slot 1, and a dot for
// none. `works` lists the work of each slot's jobs, and the last one in a list repeats.
pub fn timeline(edit board: Board, end: Int, works: [List<Int>]) -> Text {
  start = board.now
  draw(events(edit board, end, works), start, end)
}

pub fn draw(seen: [Event], start: Int, end: Int) -> Text {
  var line = ""
  for event in seen {
    :ran(run) = event else continue
    line.add(".".repeat(run.start - start - line.size))
    line.add("ABC"[run.job.effect.slot..run.job.effect.slot + 1].repeat(run.ticks))
  }

  line.pad_end(end - start, '.')
}

pub fn events(edit board: Board, end: Int, works: [List<Int>]) -> List<Event> {
  var seen = List<Event>()
  board.run_until(end, job => work_at(works[job.effect.slot], job.number), e => seen.push(e))
  seen
}

fn work_at(works: [Int], number: Int) -> Int { works[min(number, works.size - 1)] }

// Returns when each of the matching runs started and ended.
pub fn spans(seen: [Event], matches: fn(Run) -> Bool) -> List<(Int, Int)> {
  seen.filter_map(event => {
    :ran(run) = event else return none
    if matches(run) { some((Int(run.start), run.start + run.ticks)) } else { none }
  })
}

// Returns (effect, when, new deadline) for each postponement. The event has no time of its own, so
// it's given the end of the run before it.
pub fn postponements(seen: [Event]) -> List<(Effect, Int, Int)> {
  var found = List<(Effect, Int, Int)>(), now = 0
  for event in seen {
    if event is :ran(run) { now = run.start + run.ticks }
    if event is :postponed(effect, deadline) { found.push((effect, now, deadline)) }
  }

  found
}

pub fn missed_deadlines(seen: [Event]) -> List<Int> {
  seen.filter_map(event => if event is :missed(job) { some(job.deadline) } else { none })
}

// Returns the numbers of the effect's jobs that were dropped.
pub fn dropped_jobs(seen: [Event], effect: Effect) -> List<Int> {
  seen.filter_map(event => {
    if event is :dropped(job, _) and job.effect == effect { some(job.number) } else { none }
  })
}
