# Notes

## Open questions about the spec
- Rule 7 has `run` give the waits in any row of `tune`, but `run` prints only the median, p99 and longest.
  At another `--percentile`, the row's wait can only be worked out from each seed's trace. Should `run` take
  `--percentile`? For now it doesn't.

## Rules that must always hold
1. Only one thread holds the lock, even when waiters time out during a handoff.
2. A group never exceeds its limit of consecutive turns while any thread outside it waits.
3. Nobody is forgotten: the lock is never left idle while a thread waits, and a thread on the passive
   list is rotated back in. While a thread waits, its neighbors take at most `--rotate` + 1 turns for
   each thread in the line that it found, and a sibling passes its group at most once between that
   group's turns.
4. Reported transfer costs match the recorded order of reads and writes exactly, and the kinds' turns,
   timeouts and costs add up to the totals.
5. A recommended setting met every kind's target in each one of its trials, and no tried setting that
   did so cost less. Without `kinds`, all threads are one kind.
6. The same description and flags always give the same report and trace from `run` and from `tune`.
7. Running a recommended setting, or any other row of `tune`, with the same `--seeds` gives the very
   cost, turns and waits that `tune` showed for it.
8. With `--seeds`, each sum is exactly what separate runs, one for each seed, add up to.

## Other rules
- A thread waits from when it has finished joining the queues until it starts to give up. One that
  joins while a handoff is under way may miss that handoff, but no later one.
- A group with nobody waiting outside it goes on past its limit. Those turns still count, so it
  yields at the first handoff after someone comes.
- A waiter that's handed the lock as it times out takes its turn.
- A thread that times out loses its place, but its group keeps its own in the queues above.
- A wait runs from a thread's first attempt to its turn, through any timeouts and the pauses after
  them. Every request is seen through, so a starved thread's wait is counted.
- A percentile is the nearest rank. A wait that equals the target meets it. Without `--percentile`,
  every wait has to.
- A pause is drawn evenly from 0 to twice `think_ns`.
- In `run` and `tune`, what falls on one nanosecond happens in this order:
  1. Threads whose pauses end join, in an order that's drawn from the seed.
  2. A turn that began earlier ends. A waiter whose patience runs out now still counts as waiting, for
     the choice of successor, the limits and the passive list. If it's chosen, it has no timeout.
  3. The other waiters whose patience runs out all time out, before anyone else joins.
  4. Threads from 2 and 3 whose next pause is 0 join, in an order that's drawn from the seed.
  5. A turn that takes no time ends, so it's too late for the waiters in 3. If its thread's next pause
     is 0, it joins before another turn ends.
- A line's first touch is free. After that, a read by a core with no copy is one move, from the nearest
  copy. A write while another core has a copy is one move, at the level of the farthest, and leaves
  only the writer's. Nearest and farthest go by the hierarchy, whatever the prices.
- Caches never evict, and a turn's transfers happen one after another. The lock's own lines aren't
  modeled: add a region of one line, which every kind writes, to stand for them.
- Each turn draws a start in every region, even one that its kind doesn't touch. So the nth turn has
  the same starts whichever kind takes it. A run of lines wraps around at the end of its region.
- A kind that had no turn in a trial misses its target. `closest` is the first row whose greatest excess
  over a kind's target, in any one trial, is least. No turn is an infinite excess, so all rows with such a
  trial tie, and the first such trial is that kind's worst.
- Kinds' names are case-sensitive. A region needs a valid `touched` even if every kind has `data`.
- Only threads go passive, never groups. A passive thread is served at once if its queue is empty.
- "The least data" is the least transfer cost, and not the fewest lines moved.
- A description has to be valid for one trial before `--seeds` is held against the caps. If it isn't,
  the message names the file, and not the flag.
- `null` means that an optional field is left out, so a kind can't turn off the workload's `patience_ns`.
  `seed`, `read` and `write`, whose defaults are numbers, refuse `null`.
- `tune` lists limits in rising order, with the outermost changing slowest. The plain queue is a
  candidate too, and of two settings that cost the same, the one listed first is recommended.
- A level whose `count` is 1 still counts toward the four levels on which `tune` tries every combination.
- `tune --trace` saves nothing if no setting met the target.
- `stress` uses only the workload's or the kinds' cores, and picks its own timeouts, of up to 200
  microseconds. Each thread holds its first turn for that long, so that a line forms. If nobody timed
  out, as with a single thread, the report says so.
- So that totals fit, a time in the description is at most one second, a setting's trials together have
  at most 100 million turns and 2^32 reads and writes, and a region at most 2^32 lines. Each kind is
  counted as if it took every turn, and `touched` counts only for a kind without `data`. The last seed
  is at most 2^63 − 1. There are no further caps on memory or time.
