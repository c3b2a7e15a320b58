# Notes

## Rules that must always hold
1. An admitted effect that asks for no more than its budget each period never misses a deadline, however badly the others behave.
2. A live effect's job that needs no more than its budget is always on time, whatever its earlier jobs and the other effects did.
3. Reserved shares never total more than the processor, even as effects come and go, and no effect is told that its share doesn't fit when it does.
4. Slack is never spent twice, or after it expires.
5. The processor is never idle while a job is waiting, even a spent one.
6. Every missed deadline is reported, once, and no job disappears uncounted.
7. Nothing is allocated after the board is set up.
8. A change of budget never loses or repeats a job, or moves its release or deadline. One that's refused changes nothing.
9. A live effect that keeps dropping jobs always gets another chance, and a stuck one's chances grow ever rarer. A chance is a place in the line, and not a promise that the job will finish.

## Other rules
- Of two equal deadlines, or two effects that are equally far behind, the one in the lower slot goes first. That includes two live effects whose chances coincide. A new effect gets the lowest free slot. Switching between jobs takes no time.
- A job that finishes exactly at its deadline is on time.
- A job that needs no time finishes as soon as its effect's earlier jobs have finished or been dropped, without waiting for the processor.
- Removing an effect abandons its unfinished jobs. They're `released` less `finished` and `dropped` in its last figures. They aren't counted as dropped or wasted, and one that wasn't due yet isn't a miss.
- If there's neither a slot nor a share for an effect, the refusal is `no_free_slot`.
- Time that no job can borrow goes to the late effect that's fewest jobs behind. An ordinary effect is as many behind as it has overdue jobs. A live one is as many behind as it has had dropped since it last finished one, unless that's a power of two, when it isn't late for that whole period.
- A live job that's unfinished at its deadline is reported as missed, and straight afterwards as dropped. It counts as missed, isn't finished and adds no lateness. All that it had run is wasted.
- A live effect that exhausts its budget with work left is postponed once, to the end of its next period, even if this period is just ending. It's spent until that period starts.
- A spent job that's first in line runs free if every server that wants a turn is postponed, or if it's late and the turn belongs to slack. Free ticks are in `ticks_run` and not in `ticks_borrowed`, and don't delay `free_at`.
- An ordinary effect's debt is forgiven by time in which there's no slack, and only spent effects have jobs, if any do. So beside a stuck ordinary effect, a debt can last for ever.
- A job's budget is the one that's in force from its release. A live effect that was spent starts that period with a whole budget of the new size. A budget that an ordinary effect drew early is trimmed by a cut, and isn't topped up by a raise.
- An effect holds the share of its largest budget: the one in force, the one that's waiting to apply, or an earlier one that it's still paying for. A raise only has to find room for what it needs beyond that.
- A budget that never applied gives its share back as soon as it's replaced. So does the one that an effect was admitted with, if it's changed before its first job.
- An ordinary effect that's in debt when a cut applies keeps its old share for now. That goes back at its first release by which the debt is forgiven, its server's deadline has come, or every period has ended, taking the deadline and the periods as they were when the cut applied.
- A further cut that applies during that wait doesn't lengthen it. Its own wait starts when that one ends.
- A removed effect holds all the share that it had until `free_at`. A raise that hadn't applied doesn't delay `free_at`. If its debt was forgiven before it was removed, `free_at` is no later than the end of its current period.
- A server's deadline stops being pushed back at 2 * 10^18 + 1, which is after the end of every possible period.
