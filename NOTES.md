# Notes

## Rules that must always hold
1. Only one thread holds the lock, even when waiters time out during a handoff.
2. A group never exceeds its limit of consecutive turns while any thread outside it waits.
3. Nobody is forgotten: the lock is never left idle while a thread waits, and a thread on the passive
   list is rotated back in. While a thread waits, its neighbors take at most `--rotate` + 1 turns for
   each thread in the line that it found, and a sibling passes its group at most once between that
   group's turns.
4. The reports add up. Transfer costs match the recorded order of reads and writes exactly, and the kinds'
   turns, timeouts and costs add up to the totals. With `--seeds`, each sum is exactly what separate runs,
   one for each seed, add up to.
5. A recommended setting met every kind's target in each one of its trials, and no tried setting that
   did so cost less. Without `kinds`, all threads are one kind.
6. The results repeat. The same description and flags always give the same report and trace from `run` and
   from `tune`. Running any row of `tune` with the same `--seeds` gives the very cost, turns and waits that
   `tune` showed for it. `run` takes no `--percentile`, and at one that it doesn't print, the row's wait is
   the one that `run`'s traces of those seeds give.

## Other rules
### The lock
- A thread waits from when it has finished joining the queues until it starts to give up. One that joins
  while a handoff is under way may miss that handoff, but no later one. One that's handed the lock as it
  times out takes its turn.
- A group with nobody waiting outside it goes on past its limit. Those turns still count, so it
  yields at the first handoff after someone comes.
- Only threads go passive, never groups. A passive thread is served at once if its queue is empty.

### A trial
- A reported wait includes the pauses after its timeouts. Every request is seen through, so a starved
  thread's wait is counted.
- A pause is drawn evenly from 0 to twice `think_ns`.
- In `run` and `tune`, what falls on one nanosecond happens in this order:
  1. Threads whose pauses end join, in an order that's drawn from the seed.
  2. A turn that began earlier ends. A waiter whose patience runs out now still counts as waiting, for
     the choice of successor, the limits and the passive list. If it's chosen, it has no timeout.
  3. The other waiters whose patience runs out all time out, before anyone else joins.
  4. Threads from 2 and 3 whose next pause is 0 join, in an order that's drawn from the seed.
  5. A turn that takes no time ends, so it's too late for the waiters in 3. If its thread's next pause
     is 0, it joins before another turn ends.
- A read or a write is at most one move. Its nearest or farthest copy goes by the hierarchy, whatever the
  prices. Caches never evict, and a turn's transfers happen one after another.
- The lock's own lines aren't modeled: add a region of one line, which every kind writes, to stand for them.
- Each turn draws a start in every region, even one that its kind doesn't touch. So the nth turn has
  the same starts whichever kind takes it. A run of lines wraps around at the end of its region.

### `tune`
- A percentile is the nearest rank. A wait that equals the target meets it.
- "The least data" is the least transfer cost, and not the fewest lines moved.
- The plain queue is listed first, and then limits in rising order, with the outermost changing slowest.
  Of two rows that tie, for the recommendation or for `closest`, the one listed first is chosen.
- For `closest`, having no turn in a trial is an infinite excess. So all rows with such a trial tie, and the
  first such trial is that kind's worst.
- A level whose `count` is 1 still counts toward the four levels on which every combination is tried.
- `--trace` saves nothing if no setting met the target.

### `stress`
- It uses only the workload's or the kinds' cores, and picks its own timeouts, of up to 200 microseconds.
  Each thread holds its first turn for that long, so that a line forms. If nobody timed out, as with a
  single thread, the report says so.

### The description
- Kinds' names are case-sensitive. A region needs a valid `touched` even if every kind has `data`.
- `null` means that an optional field is left out, so a kind can't turn off the workload's `patience_ns`.
  `seed`, `read` and `write`, whose defaults are numbers, refuse `null`.
- So that totals fit, a time is at most one second, a region has at most 2^32 lines, and the last seed is
  at most 2^63 − 1. For the cap on reads and writes, each kind is counted as if it took every turn, and
  `touched` counts only for a kind without `data`.
- A description has to be valid for one trial before `--seeds` is held against the caps. If it isn't,
  the message names the file, and not the flag.
