# Notes

## Open questions about the spec
- **Who is "another" that waits?** We take the stricter reading: any thread outside the group, and
  not only one in a sibling group. So a cluster that has used up its turns yields to another socket,
  even if its own socket has turns left.
- **What is "the least data"?** Nearly every handoff moves the same lines somewhere, so a count of
  lines hardly differs between settings. We compare the transfer cost, which weighs each line by how
  far it went. The counts are shown too.
- **Whose time is the waiting target in?** The simulated machine's. Real waits would measure the
  host's scheduler, which has other cores and other caches.
- **Should a timeout that ties with a handoff race in a trial too?** It does, so such runs differ.
  With round times and no pauses, ties are common, and one plain queue cost from 1.2 to 2.0 million
  ns. Letting the handoff always win would make every trial repeat, and leave that race to `stress`.
- **Does a handoff need a bound?** It has none. A thread that keeps joining, and giving up just before
  the lock reaches it, can keep the lock in its group while a thread outside waits. That takes unlucky
  timing every time round, so only `stress` sees it, briefly. A bound would mean sending such a group
  to the back, even if one of its threads waits.
- **Should one seed decide a saving?** It does, as the spec speaks of one trial. But a busy plain
  queue keeps its first order, so the example's cost ranges from 3.8 to 5.4 million ns over eight
  seeds. The alternative is a mean of several trials.

## Rules that must always hold
1. Only one thread holds the lock, even when waiters time out during a handoff.
2. A group never exceeds its limit of consecutive turns while another waits.
3. Nobody is forgotten: the lock is never left idle while a thread waits, and a thread on the passive
   list is rotated back in. While a thread waits, its neighbors take at most `--rotate` + 1 turns for
   each thread in the line that it found, and a sibling passes its group at most once between that
   group's turns.
4. Reported transfer costs match the recorded order exactly.
5. A recommended setting met the target in its trial, and no setting that met it cost less.

## Other rules
- A thread waits from when it has finished joining the queues until it starts to give up. One that
  joins while a handoff is under way may miss that handoff, but no later one.
- A group with nobody waiting outside it goes on past its limit. Those turns still count, so it
  yields at the first handoff after someone comes.
- A waiter that's handed the lock as it times out takes its turn.
- A thread that times out loses its place, but its group keeps its own in the queues above.
- A wait runs from a thread's first attempt to its turn, through any timeouts and the pauses after
  them. Every request is seen through, so a starved thread's wait is counted.
- A percentile is the nearest rank. A wait that equals the target meets it. Without `--percentile`,
  every wait has to.
- A pause is drawn evenly from 0 to twice `think_ns`.
- Threads that ask at the same nanosecond join in an order that's drawn from the seed, and before a
  turn that's under way then ends, even one that takes no time.
- Every touch is a write, so a line has one owner. Its first touch is free, caches never evict, and a
  turn's transfers happen one after another. The lock's own lines aren't modeled: add a region of one
  line to stand for them.
- Only threads go passive, never groups. A passive thread is served at once if its queue is empty.
- `tune` tries no inner limit above an outer one. The plain queue is a candidate too, and of two
  trials that cost the same, the one listed first is recommended.
- `tune --trace` saves nothing if no setting met the target.
- `stress` uses only the description's cores, and picks its own timeouts, of up to 200 microseconds.
  Each thread holds its first turn for that long, so that a line forms. If nobody timed out, as with
  a single thread, the report says so.
- So that totals fit, a time in the description is at most one second, a trial has at most 100 million
  turns and 2^32 writes, and a region at most 2^32 lines.
