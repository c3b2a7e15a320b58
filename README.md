# pedalboard

This Stet package schedules guitar effects on one simulated processor, earliest deadline first. Use it to find out whether a set of effects would get its audio out on time. Each effect gets a protected share of the processor, and what it doesn't use is lent to the others. An effect that keeps to its budget never misses a deadline, however long the rest run.

## A first run

Set `PEDALBOARD` to the path of this folder. Then, in an empty folder, make a project and add the package:

```sh
stet new . tool empty
stet add "$PEDALBOARD" audio/pedalboard
```

Replace src/main.stet with this program:

```stet
import audio/pedalboard { Board, Event }

fn print_miss(event: Event) {
  if event is :missed(job) {
    Console.print("slot {job.effect.slot} missed its deadline at {job.deadline}")
  }
}

fn main() {
  var board = Board.new(8)   // There's room for eight effects.
  fuzz = board.admit(2, 5)   // It's guaranteed 2 ticks in every 5.
  _ = board.admit(6, 10)     // A reverb takes the rest of the processor.

  // The reverb asks for 7, 8 and then 9 ticks. What the fuzz leaves covers all but the last.
  board.run_until(30, job => if job.effect == fuzz { 1 } else { 7 + job.number }, print_miss)
}
```

```sh
stet run
```

That prints `slot 1 missed its deadline at 30`.

## How it schedules

Time is counted in whole ticks of any length you like, up to 10^18. An effect is guaranteed a **budget** of ticks in every **period**, and that fraction of the processor is its **share**. Each period releases one **job**, which is due when the period ends. A job that's unfinished then is reported as missed.

The effect whose budget has the earliest deadline runs first. One that exhausts its budget with work left is **postponed**, which means that it gets another budget, due one period later. What happens next depends on its kind, and a board can mix both kinds.

- An **ordinary** effect plays every job, however late, as a recorder must. It uses the new budget early, and that's a **debt**, which comes out of its later periods. The debt is **forgiven** by any tick in which no effect has a budget that it could use or lend.
- A **live** effect drops a job that misses, since late audio is useless. It can't use the new budget early, so it's **spent** until its next period. It never has a debt, so any job that fits its budget is on time.

What an early finisher leaves of its budget is **slack**, which is lent out until its period ends. It goes to the first job in **the line**. That ranks the jobs that can still be on time by their deadlines, and then the late effects by how few jobs they're behind. A late effect can't borrow. A spent job that's first in line may also **run free**, on nobody's budget, in time that no other effect is owed.

An ordinary effect is one job behind for each that's overdue, and a live one for each that it has dropped since it last finished one. But after 1, 2, 4, 8 or any other power of two drops in a row, its next job gets **another chance**, and lines up as if none had been dropped. [NOTES.md](NOTES.md) has the finer rules.

## The calls

| Call | What it does |
|-|-|
| `Board.new(capacity)` | It makes a board with that many slots. Add `lends_slack: false` to compare with no lending. |
| `admit(budget, period)` | It returns an `Effect`, or fails with `invalid_reservation`, `no_free_slot` or `overcommitted`, in that order. Add `is_live: true` for a live effect. |
| `run_until(end, work_of, observe)` | It moves `board.now` to `end`, which mustn't be in the past. It asks `work_of` what each job needs, and tells `observe` each event: `ran`, `postponed`, `missed`, `dropped` or `finished`. |
| `set_budget(effect, budget)` | It raises or cuts the budget from the effect's next job, or fails with `removed`, `invalid_budget` or `overcommitted`, in that order. |
| `stats(effect)` | It returns the effect's counts of jobs, misses, drops and ticks, and its worst lateness. |
| `remove(effect)` | It stops the effect, and returns its last figures and `free_at`, which is when its share and slot can be used again. |

## Warnings

- Use an `Effect` only with the board that admitted it, since a board can mistake another board's effect for its own.
- One long stall can make many of an ordinary effect's later jobs late. On a busy board its debt may never be forgiven.
- A live effect may lose a mildly slow job that an ordinary one would have saved.
- After a run of drops, a live effect that's over its budget may wait almost as long again for a chance. Five stalls in a row can cost eight jobs.
- A chance isn't a guarantee, since the spare time may not be there, or may go to a job that's ahead in the line. An effect can lose every chance to a stuck live one in a lower slot, if they have the same period and began dropping together.
- A stuck live effect takes slack during its own chances, which can cost another effect a job that's over its budget.
- Lending can add misses for an effect that runs over, though never for one that keeps to its budget.
- A raise doesn't clear a debt, so an ordinary effect that has run over can still miss with jobs that fit its new budget.
- A raise takes its share at once, but a cut's share is only free from the effect's next job, or later if it's in debt. So if you cut one effect to make room for another, play on, and try again while you're told `overcommitted`.

## Demos and speed

Run these from this folder. The first plays a minute on stage, and compares its misses with no lending and with every effect live. The other two are benchmarks.

    stet build demo/main.stet -o tmp/demo && tmp/demo
    stet build demo/bench.stet -o tmp/bench && tmp/bench
    stet build demo/set.stet -o tmp/set && tmp/set

The set is twenty minutes of 48 effects, which make 35 million jobs. In January 2027 it took from 2.1 to 3.4 seconds with AVX-512, on a machine whose speed varies, and about 10% longer with AVX2. The whole program used 0.4 to 0.6 MB of memory.

A board is fastest with up to 64 effects that are on schedule. For any others, an event takes time that's logarithmic in the capacity. Admitting, raising or removing an effect takes linear time, or quadratic if the shares total exactly or very nearly 100%.

Each budget that's exhausted makes two events, so an ordinary effect that never finishes is slow to play if its budget is tiny. With a budget of 1, it took over 6 seconds to play 500 million ticks.

## What's proved

These are proved of the real code, for any number of effects and any order of calls. A job's budget is the one in force at its release.

- An effect that has never asked for more than its budget never misses. One that has run over is protected again from its first period after its debt is forgiven.
- A live job that fits its budget never misses. A live effect starts every period with a whole budget and no work left over, and pays for at most one budget in it. Only a live job is dropped, and only after its miss is reported.
- The jobs that an effect has released begin in order, and none is skipped. Each gets exactly the ticks that it asked for, unless it's dropped. When a period ends, one miss is reported if its job is unfinished, and none otherwise.
- The reserved shares never total more than the processor. A valid effect is admitted exactly when there's a free slot and its share fits. A removed effect's whole share is held until `free_at`, which is just when NOTES.md says.
- A valid change of budget is accepted exactly when its share fits, so a cut always is. It applies from the next release, and the call leaves all jobs, figures and other effects alone. Only an ordinary effect that has run over can hold more share than its budget or its next one needs.
- Slack is only lent by an effect that's on the board and has no job, and only inside its period. What it has run and lent from its own budget in that period comes to at most one budget.
- A live effect gets another chance before its count of drops has doubled, and the count at least doubles between chances.
- Given the budgets' deadlines and the counts of overdue and dropped jobs, the rules decide which job runs, who lends to it and whether it runs free. The processor never idles while a job waits.
- No call after `Board.new` panics, hangs or allocates, unless `end` is in the past or a board has had 2^63 - 1 admissions. That doesn't cover your own closures, or how long a call takes.

## What's only tested

- Every period releases a job, and an effect's first period starts at once.
- An ordinary effect that has ever run over gives back the share of a cut, and does so on time.
- Borrowed ticks don't also come out of the borrower's own budget.
- The work and the events in the proofs are just what `work_of` answers and `observe` hears. The proofs use stand-ins for those two, which can play any workload.
- A `missed` event names the right job, runs are cut into events at the right places, and the other events and the figures in `Stats` are right.
- A live effect's count of drops goes up with each drop, and is only cleared by a job that finishes. Its chances bring it back when the others leave it enough time.
- An `Effect` is never taken for a later one in its slot.

The tests compare random sessions with a plain, slower board event by event, and with a model tick by tick. An auditor checks long sessions of up to 130 slots against the rules, and two more tests try to steal time by swapping effects and passing a share between them.
