# Notes

README.md explains the words that are used here.

## Rules that must always hold
1. An admitted effect that asks for no more than its budget each period never misses a deadline, however badly the others behave.
2. A live effect's job that needs no more than its budget is always on time, whatever its earlier jobs and the other effects did.
3. Reserved shares never total more than the processor, even as effects come and go, and no effect is told that its share doesn't fit when it does.
4. Slack is never spent twice, or after it expires.
5. The processor is never idle while a job is waiting, even a spent one.
6. Every missed deadline is reported, once, and no job disappears uncounted.
7. Nothing is allocated after the board is set up.
8. A change of budget never loses or repeats a job, or moves its release or deadline. One that's refused changes nothing.
9. A live effect that keeps dropping jobs always gets another chance, and a stuck one's chances grow ever rarer. A chance is a place in the line, and not a promise that the job will finish.

## Other rules
- **Ties.** The lower slot wins any tie, even between two live effects whose chances coincide. A new effect gets the lowest free slot.
- **Timing.** Switching between jobs takes no time, and a job that finishes exactly at its deadline is on time. One that needs no time finishes as soon as its effect's earlier jobs have finished or been dropped.
- **Drops.** A drop is reported straight after its miss. The job adds no lateness, and all that it had run counts as wasted. A chance lasts for its whole period, and doesn't clear the count of drops.
- **Postponing.** A live effect is postponed once, to the end of its next period, even if this period is just ending. No deadline is pushed back beyond 2 * 10^18 + 1.
- **Slack.** Only this period's budget can be slack, and it keeps that budget's turn. It pays for the first job in line, whether or not that has run over yet. If that job is late, or there's none, the slack runs out as time passes, and a late ordinary effect uses that time on its own budget.
- **Free time.** A spent job that's first in line runs free if every effect that wants a turn is postponed, even with lending off, or if it's late and the turn belongs to slack. Free ticks count as run and not as borrowed, and don't delay `free_at`.
- **Changes.** A change replaces one that hasn't applied, and applies to the first job if the board hasn't been played since the effect was admitted. A budget that an ordinary effect drew early is trimmed to one new budget by a cut, and isn't topped up by a raise.
- **Shares.** An effect holds the share of its largest budget: the one in force, the next one, or an earlier one that it's still paying for. A raise only needs room beyond that, and a budget that never applied gives its share back as soon as it's replaced.
- **Cuts.** An effect that's in debt when a cut applies keeps its old share. That goes back at its first release by which the debt is forgiven, its budget's deadline has come, or every period has ended, taking the deadline and the periods as they were when the cut applied. A further cut doesn't lengthen that wait, and starts its own afterwards. So each wait lasts for at most the board's longest period plus the effect's own.
- **Leaving.** A removed effect's slack goes with it, and its unfinished jobs are abandoned. They don't count as finished, dropped or wasted, and one that wasn't due yet isn't a miss.
- **`free_at`.** A removed effect holds all its share until that has paid for the budget that it used, or until every period under way has ended, if that's sooner. If its debt had been forgiven, it's free by the end of its own period. Neither a raise that hadn't applied nor later idle time moves `free_at`.
