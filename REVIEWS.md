# Reviews

## 2027-01-07, at 50c2ed9
**No bug found.**

### What I tried
- I ran 10,000 random sessions through a program that imports the package, and compared them with a separate model of the rules in README.md and NOTES.md. Every event, question to `work_of`, refusal, figure and `free_at` agreed, once adjacent runs were joined. The sessions had 0 to 140 slots, full boards, ties, both kinds of effect, lending on and off, empty and endless jobs, repeated changes of budget, stale `Effect`s, periods around 2^25 and the end of the clock.
- Shares that total exactly 100%, and a hair over and under (1/2 + 1/3 + 1/7 + 1/43 and so on), were all settled rightly.
- Full boards of 48 to 10,000 effects each played 10 million jobs in under 4 seconds. A million slots with three effects, and a knob turned every period for 100,000 periods, each took under a second.

### For the owner to decide
These all follow README.md, NOTES.md or a comment on the API, but could hurt a user. "2/10" is a budget of 2 and a period of 10, and an effect's last need repeats. Effects are ordinary and admitted at 0 in the order given, with lending on, unless it says otherwise.

1. **One overrun can make an effect late for ever.** A is 1/10, alone, and needs 10, then 1. Its first job is on time and delays nobody. At 10, B is admitted with 9/10 and never finishes. By 10,000, A has missed all 999 of its later deadlines, by up to 72 ticks, though each of those jobs fits its budget. If A is live, it misses none. One tick can be enough: with B at 5/10 needing 5, and A at 5/10 needing 6, then 5, A misses all 1,000 deadlines. Should an effect that has gone back to keeping its budget be sure to recover?
2. **A raise can make a small debt large.** This is NOTES.md's second open question. B is 500/1,000 and never finishes. A is 100/1,000, and needs 101, then 490. At 999, A is raised to 500. It has run over by one tick, but gets only 100 of its new 500 at that period's priority. It misses 11 deadlines, by up to 101 ticks. If its first job needs 100, it misses none.
3. **Turning a stuck effect right down all but stops the simulation.** A is 500,000/1,000,000, alone, and never finishes. Playing to 10^9, which is one second of nanoseconds, takes a millisecond. If A is cut to 1 at 1,000,000, it takes 17 seconds, since every tick is two events.
4. **A share can be slow to come back.** B is 1/1,000,000 and needs 0. A is 5/10 and never finishes. At 500,000, A is cut to 1. A new 5/10 is still refused at 999,990, some 50,000 of A's periods later, and is admitted at 1,000,010. Nothing tells the caller how long to wait, as `free_at` does for a removal.
5. **A leaver pays a debt that has been forgiven.** Lending is off. B is 1/1,000 and needs 0. A is 1/10 and needs 8. The processor is idle from 8 to 9, which forgives A's debt, but removing A at 9 gives a `free_at` of 80.
6. **One board accepts another's `Effect`.** Admit one effect to each of two new boards, and pass the first's to the second's `remove`. It removes the second's own effect, with no warning. The comment on `Effect` says so, but README.md doesn't.

### What's called proved
I made three deliberate slips in a scratch copy, and `stet prove proved.stet` still proved all 229 claims. So README.md now lists these as only tested. The tests failed on the copy with the first two slips, and on the copy with the third.
- A period in which a change of budget applied released no job. No claim says that every period has one.
- An effect that stayed in debt never gave back the share of a cut.
- A job that borrowed slack was charged to its own budget as well.

## 2027-01-07, a second look, at 216ec0f
**One bug: README.md makes a promise about live effects that the board doesn't keep.** The last review checked the board against its detailed rules. This one checked it against README.md's advice, against itself and against its earlier versions. Cases are written as above.

### The bug
**One stall can cost a live effect every later block.**
- **Input.** A is live, 2/10, and needs 11, then 3. B is 1/1,000 and never finishes. Play to 100,000.
- **Right answer.** A drops one job. "Ordinary or live?" in README.md says that for a live effect "a stall only costs the block that stalled". The later jobs are over the budget, but there's time for them: if the first needs 3 too, all 10,000 are on time.
- **What it did.** A dropped all 10,000 jobs and finished none, while B ran for 80% of the time. If A is ordinary, it misses just once. So a user who fears stalls and follows that section's advice gets silence.
- **It doesn't take a stuck effect.** A is live, 2/10, and needs 11, then 4. B is 3/10 and needs 1. C is 500/1,000 and needs 500. By 10,000, A has dropped 71 jobs. If its first job needs 4, it drops none.

These answers do follow "The line" in README.md, which the owner's ticket on live effects asked for (1f71d00, rule 3). So the promise and that rule can't both stand, and it may be the promise that's wrong. Jobs that fit their budget are still on time.

### For the owner to decide
1. **The order of admission can silence a live effect that never stalls.** B is 1/1,000 and never finishes. A is admitted second, is live, 2/10, and always needs 3. It drops the job that's due at 1,000, when the two deadlines tie, and every job after that: 9,901 of 10,000. If A is admitted first, it drops none. Should a live effect's count of drops be able to keep it behind a stuck effect for ever?
2. **Lending can make misses go on for ever that stop without it.** A is 1/5 and always needs 2. B is 4/10, and needs 13, then 4. C is 2/20 and needs 1. That's 85% of the processor. By 100,000, A has missed 5,005 deadlines and borrowed 2 ticks. With lending off, it misses 9. Of 29,313 small random boards that weren't overloaded, lending gave more misses on 534 and fewer on 532. README.md doesn't say that it can hurt.

The same ticket settled two of the last review's cases: an ordinary effect keeps its debt (1), and the warning about another board's `Effect` is enough (6).

### What else I tried, and found right
- 4,000 random sessions gave the same events and figures, once adjacent runs were joined, when played a tick at a time, when started just short of 2^25, 2^32, 2^53 or the end of the clock, and when changes of budget were made and undone between calls. With lending off, they also did when moved to slots across and beyond the 64th.
- 2,000 sessions, some with huge ticks or high slots, gave identical output from the default, `--no-avx512`, `--dev`, `--min`, JavaScript and Wasm builds.
- In 14,387 sessions of repeated changes on full or nearly full boards with overruns, a cut's share was always back by the longest wait that "Cuts" gives.
- The set and the benchmark are as fast as before changes of budget (2f78803) and before live effects (6989c42), and the set's counts are the same. It takes 1.9 to 2.2 seconds here in all three.
- The quadratic case that README.md warns of only shows on very large boards. A raise to exactly 100% takes about 14 microseconds with 48 effects, and 0.6 seconds with 10,000.
- The demo runs, and slow/importer.sh passes.
