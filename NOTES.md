# Notes

## Open questions
- **Can an effect's jobs arrive at any time?** SPEC.md speaks of what an effect asks for "each period". We take it that an effect has one job a period, its next block of audio, which is released when the period starts and due when it ends. So an effect misbehaves by running long, even for ever, and not by sending extra jobs. If it could send a second job in a period, it wouldn't be safe to lend what the first one left.
- **Is an effect protected again after it has run over?** SPEC.md only promises something to one that never does. An overrun that slack doesn't cover comes out of the effect's later budgets, so its next jobs can be late even if they're small. The debt is forgiven once the processor has had no job and no slack, and from its next period the effect is fully protected. But that never happens while another effect is stuck, so one long overrun can then cost misses for ever, even on a board that isn't full. The alternative is to forgive debts whenever only postponed effects have work, which would forgive the stuck one too.
- **Should a runaway with a tiny budget be quick to play?** Every postponement is an event, so a stuck effect costs a step for each budget of spare time that it gets, and not for each job. The alternative is to report a string of postponements as one, which would change what `observe` hears.

## Rules that must always hold
1. An admitted effect that asks for no more than its budget each period never misses a deadline, however badly the others behave.
2. Reserved shares never total more than the processor, even as effects come and go, and no effect is told that its share doesn't fit when it does.
3. Slack is never spent twice, or after it expires.
4. The processor is never idle while a job is waiting.
5. Every missed deadline is reported, once, and no job disappears uncounted.
6. Nothing is allocated after the board is set up.

## Other rules
- Of two equal deadlines, the one in the lower slot goes first. A new effect gets the lowest free slot. Switching between jobs takes no time.
- A job that finishes exactly at its deadline is on time.
- A job that needs no time finishes as soon as its effect's earlier jobs have, without waiting for the processor.
- Removing an effect drops its unfinished jobs. They're the difference between `released` and `finished` in its last figures, and one that wasn't due yet isn't a miss.
- If there's neither a slot nor a share for an effect, the refusal is `no_free_slot`.
- Time that no job can borrow goes to the late effect that's fewest jobs behind.
- A server's deadline stops being pushed back at 2 * 10^18 + 1, which is after the end of every possible period.
