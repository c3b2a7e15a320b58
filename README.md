# pedalboard

A Stet package that schedules guitar effects on one simulated processor, earliest deadline first. Each effect gets a protected share of the processor, and what it doesn't use is lent to the others. An effect that keeps to its budget never misses a deadline, however long the rest run.

## Using it

Add it to your project with `stet add PATH_TO_THIS_FOLDER audio/pedalboard`. Time is in whole ticks of any length you like, up to 10^18.

```stet
import audio/pedalboard { Board, Event }

fn print_miss(event: Event) {
  if event is :missed(job) {
    Console.print("slot {job.effect.slot} missed its deadline at {job.deadline}")
  }
}

fn main() {
  var board = Board.new(8)   // There's room for eight effects.
  fuzz = board.admit(2, 5)   // It's guaranteed 2 ticks in every 5.
  _ = board.admit(6, 10)     // A reverb takes the rest of the processor.

  // The reverb asks for 7, 8 and then 9 ticks. The fuzz's slack covers all but the last.
  board.run_until(30, job => if job.effect == fuzz { 1 } else { 7 + job.number }, print_miss)
}
```

That prints `slot 1 missed its deadline at 30`.

| Call | What it does |
|-|-|
| `Board.new(capacity)` | Sizes every table. Add `lends_slack: false` to compare with no lending. |
| `admit(budget, period)` | Returns an `Effect`, or fails with `invalid_reservation`, `no_free_slot` or `overcommitted`. Add `is_live: true` for one that drops its late jobs. |
| `run_until(end, work_of, observe)` | Moves `board.now` to `end`, which mustn't be in the past. It asks `work_of` what each job needs, and tells `observe` each event: `ran`, `postponed`, `missed`, `dropped` or `finished`. |
| `set_budget(effect, budget)` | Gives it a new budget from its next job, or fails with `removed`, `invalid_budget` or `overcommitted`, in that order. |
| `stats(effect)` | Returns its counts of jobs, misses and drops, its worst lateness, and the ticks that it has run, including those that were borrowed, free or wasted. |
| `remove(effect)` | Stops it, and returns its last figures and `free_at`, when its share and slot can be used again. |

Use an `Effect` only with the board that admitted it, since a board can mistake another board's effect for its own.

### Ordinary or live?

An ordinary effect plays every job, however late, and pays for an overrun out of its later budgets. So one long stall can make many later jobs late. Choose it when every job has to be done, as for a recorder.

A live effect drops a job that's unfinished at its deadline, and starts every period with a whole budget. So any job that fits the budget is on time, and if the later jobs fit, a stall only costs the block that stalled. Choose it when late audio is useless. The price is that it can't draw on its later budgets, so it may lose a mildly slow block that an ordinary effect would have saved. A board can mix both kinds.

A live job that's over its budget needs spare time, and a run of drops sends its effect down the line for that. But after 1, 2, 4, 8 or any other power of two drops in a row, the next job gets **another chance**, and lines up as if none had been dropped. So the block after a single drop keeps its place. There are three limits:
- After a run of drops, an effect that's over its budget may wait almost as long again for a chance. Five stalls in a row can cost eight blocks.
- A chance isn't a guarantee, since the spare time may not be there, or may go to a job that's ahead in the line. An effect can lose every chance to a stuck live one in a lower slot, if they have the same period and began dropping together.
- A stuck live effect takes slack during its own chances, which can cost another effect a block that's over its budget. Those chances grow ever rarer.

### Turning a knob

`set_budget` changes a playing effect's budget without cutting its sound. It keeps its `Effect`, period, kind, jobs and figures. The new budget applies from the release of its next job, which is its first if the board hasn't been played since it was admitted. The period under way goes on with the old one. A second change replaces one that hasn't applied yet, and one that's refused changes nothing.

A raise takes its extra share at the call, and is accepted exactly when that fits. It doesn't clear a debt, so an ordinary effect that has run over can still miss with jobs that fit its new budget. A cut is always accepted, but its share is only free for others from the release where it applies. An ordinary effect that's in debt then keeps it for longer, as "Cuts" says below. So if you cut one effect to make room for another, play on, and try again while you're told `overcommitted`.

### Demos

There's a demo of a minute on stage, which also shows the misses with no lending and with every effect live, and there are two benchmarks:

    stet build demo/main.stet -o tmp/demo && tmp/demo
    stet build demo/bench.stet -o tmp/bench && tmp/bench
    stet build demo/set.stet -o tmp/set && tmp/set

## Speed

The set is twenty minutes of 48 effects, played 10 ms at a time, with one swapped every second. Its 35 million jobs take about 1.6 seconds with AVX-512, and 10 to 20% longer with AVX2. The whole program needs about half a megabyte, of which the board is 15 KB.

A board is fastest with up to 64 effects, whatever its capacity. A run or a new period then takes constant time for an effect that's on schedule. For one that's late, postponed or spent, and for effects beyond the 64th, it takes time logarithmic in the capacity. Admitting, raising or removing an effect is linear, except that a total at or extremely near 100% takes quadratic time to settle. A cut takes constant time, and one linear step later if the effect is in debt.

Each budget that's exhausted is a `ran` and a `postponed` event, so an ordinary runaway is slower to play the smaller its budget is. One that has a budget of 1 and gets 500 million spare ticks makes a billion events, which take about 10 seconds. A live one is postponed at most once a period, so its budget makes no difference.

package.counts is a profile of the set, which saves about 5%. After changing the scheduling code, take it again:

    stet build demo/set.stet -o tmp/set --profile --for-package -- tmp/set

## How it schedules

- **Jobs.** An effect has one job a period, which is due when the period ends. A job that's unfinished then is reported as missed at that moment. It keeps running, and later jobs queue behind it. But a live job is dropped straight after its miss, and the ticks that it had run count as wasted.
- **Budgets.** Each effect has a constant-bandwidth server, and the server with the earliest deadline goes first. One that exhausts its budget with work left gets another, with a deadline one period later. That comes out of its later periods, until the debt is repaid or forgiven. It's forgiven by any time with no slack in which only spent effects have jobs, if any do.
- **Spent effects.** A live effect that exhausts its budget with work left is postponed once, and can't touch the new budget until its next period. Until then it's spent: its server takes no turns and has no slack.
- **The line.** Jobs that can still be on time come first, by deadline, and then late effects, by fewest jobs behind. A live effect that has had n jobs dropped since it last finished one counts as late, and n behind, unless n is a power of two. Then its job has another chance, and isn't late for that whole period. A chance doesn't reset the count, and any job that finishes does.
- **Slack.** What an early finisher leaves of this period's budget keeps its place in the queue. When its turn comes, it pays for the first job in line, whether that's spent, running over or has yet to. If that one's late, or there's none, the slack runs out as time passes, and a late effect uses that time on its own budget. It expires when its period ends or its effect is removed. Lending can add misses for an effect that runs over, though never for one that keeps to its budget.
- **Free time.** A spent job that's first in line runs on nobody's budget if every server that wants a turn has been postponed beyond its own period, even with lending off. It also does if it's late and the turn belongs to slack. Such a run has `is_free` set, and no lender.
- **Cuts.** An effect that's in debt when a cut applies has had time early, so it keeps its old share to pay that back with. It gives the difference up at its first release after the debt is forgiven or paid, or after the periods that were under way have ended. That's at most the board's longest period plus its own, or twice that if an earlier cut was still waiting. What's left of a budget that it drew early is cut to one new budget.
- **Leaving.** A removed effect's share stays reserved until it has paid for the budget that the effect used, or until every period under way has ended, if that's sooner. If its debt had been forgiven when it was removed, it's free by the end of its own period. Idle time after the removal doesn't move `free_at`.

## What's proved and what isn't

These are proved of the real code, for any number of effects and any order of calls. They hold while budgets change too, where a job's budget is the one in force at its release.
- **No misses.** An effect that has never asked for more than its budget never misses. One that has run over is protected again from its first period after its debt is forgiven, which may never happen on a busy board.
- **Live effects.** A live job that needs no more than its budget never misses, whatever came before it. A live effect starts every period with a whole budget and no work left over, and pays for at most one budget in it. Only a live job is dropped, and only after its miss is reported.
- **Jobs.** The jobs that an effect has released begin in order, and none is skipped. Each gets exactly the ticks that it asked for before the next begins, unless it's dropped. When a period ends, one miss is reported if its job is unfinished, and none otherwise.
- **Shares.** The shares that are reserved never total more than the processor. A valid effect is admitted exactly when there's a free slot and its share fits, with no rounding. A removed effect's whole share is held until `free_at` and freed then, which is just when "Leaving" says above. So it's only held beyond its own period for a debt that hadn't been forgiven.
- **Changes.** A valid change is accepted exactly when its share fits, so a cut always is. The call leaves the effect's jobs and figures alone, and every other effect too. If it's refused, no effect changes. The new budget is in force from the next release. An effect holds the share of its budget or of its next one, whichever is larger, and only holds more if it's ordinary and has run over at some time.
- **Slack.** A lender is still on the board and has no job, and the loan is inside its period. What it has run and lent from its budget in that period comes to at most one budget.
- **Chances.** Whatever a live effect's count of drops, it lines up by its deadline before that count has doubled. From one such chance to the next, the count at least doubles. Keeping the count is only tested.
- **Turns.** Given the servers' deadlines and each effect's count of overdue or dropped jobs, the rules above decide which job runs, who lends to it and whether it runs free. The processor never idles while a job waits.
- **No panics, hangs or allocation** in admitting, changing a budget, removing, running or reading figures, unless `end` is in the past or a board has had 2^63 - 1 admissions. That doesn't cover what your own closures do, or how long a call takes.

These are only tested:
- **Releases.** That every period releases a job, so that a change of budget never loses one, and that an effect's first period starts at once.
- **Cuts.** That an ordinary effect that has ever run over gives back the share of a cut at all, and how soon.
- **Borrowing.** That borrowed ticks don't also come out of the borrower's own budget.
- **Your closures.** That the work and the events in the proofs are just what `work_of` answers and `observe` hears. The proofs use stand-ins for those two, in proved.stet, which can play any workload.
- **Reports.** Which job a `missed` event names, the `finished`, `postponed` and `dropped` events, where a run is cut into events, and the figures in `Stats`.
- **The line.** That a live effect's count of drops goes up by one with each drop, and is only cleared by a job that finishes. Also that its chances bring it back when the others leave it enough time.
- **Reused slots.** That an `Effect` is never taken for a later one in its slot.

Tests check that the board gives exactly the events of a plain, slower one, on generated sessions with up to 130 slots, with and without live effects and changes of budget.

Tests also audit random sessions on tightly packed boards against the rules, with both kinds of effect and with budgets that change. Small ones are compared tick by tick with a plain scheduler. Large ones have up to 130 slots, ticks up to the end of the clock, periods that differ a thousandfold, or 400 of their longest periods, and their auditor shares no scheduling code with the board. Two more tests try to steal time, by swapping runaway effects in and out and by passing a share between them.
