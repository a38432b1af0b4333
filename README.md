# Locks That Stay Nearby

`nearby` is a workbench for cohort locks. You describe a machine's sockets, clusters and cores, and a
workload. Real threads then run through a tree of queue locks that prefer nearby successors, while a
model follows which caches have each line. It shows how much data movement each fairness limit saves,
and recommends the limits that move the least within your waiting target.

Build it with `stet release -o out/nearby`.

## Try it
```
$ out/nearby tune examples/two-sockets.json --wait-ns 25000 --percentile 99 --try-limits 1,16,64 --no-passive
setting         socket moves  cluster moves  core moves    cost ns   saved  timeouts  p99 ns  longest ns  target
plain queue           34,704         19,361      15,918  5,129,936    0.0%         0  20,906      21,757     met
--limits 1,1          46,859         16,614       6,510  6,365,760  -24.1%         0  24,760      25,810     met
--limits 1,16         46,859         16,614       6,510  6,365,760  -24.1%         0  24,760      25,810     met
--limits 1,64         46,859         16,614       6,510  6,365,760  -24.1%         0  24,760      25,810     met
--limits 16,1         10,598         40,977      18,408  3,131,736   39.0%         0  13,453      13,873     met
--limits 16,16        10,598             37      58,957  1,980,724   61.4%         0  17,386      17,643     met
--limits 16,64        10,598             37      58,957  1,980,724   61.4%         0  17,386      17,643     met
--limits 64,1          2,652         45,426      21,892  2,397,984   53.3%         0  28,563      29,214  missed
--limits 64,16         2,652          7,980      58,951  1,344,852   73.8%         0  21,455      21,714     met
--limits 64,64         2,652             32      66,548  1,118,096   78.2%         0  43,640      43,982  missed

recommended  --limits 64,16
cost         1,344,852 ns, which saves 73.8% of a plain queue's
waiting      p99 21,455 ns, within 25,000
longest      21,714 ns
```
`--limits 64,16` lets a socket take 64 turns in a row, and a cluster 16, while anyone outside it waits.
A starved thread has just one long wait, which a percentile can hide. So below the 100th, `tune` also
shows the longest wait of any turn. That plays no part in its choice.

```
out/nearby run examples/two-sockets.json --limits 64,16 --active 2 --rotate 32 --trace order.csv
out/nearby stress examples/two-sockets.json --limits 3,2 --active 2
```
- **`tune`** tries a plain queue and a grid of settings. It exits with 1 if none met the target. On a
  machine of up to four levels, counting the cores, it tries every combination of `--try-limits`. That would
  take too long on a deeper one, so there it tries no inner limit above an outer one, and may miss the cheapest.
- **`run`** tries one setting. With `--active 2`, two threads queue in each innermost group, and the
  rest go on its passive list. `--rotate 32` lets the eldest of those in after at most 32 turns.
- **`stress`** drops the model, and races real timeouts against handoffs as fast as it can.
- **`--seeds N`** gives each setting of `run` or `tune` N trials: see [Several seeds](#several-seeds).
- **`--trace`** saves the recorded order as CSV: each turn's core, times, cost and lines written.

Each command has `--help`. Bad input exits with 2, output that was lost with 3, and a run that can't
get memory or file descriptors with 102.

## The description
See [examples/two-sockets.json](examples/two-sockets.json). `machine` lists levels from the outside
in, and ends with the cores. Each has a `name`, a `count` within the level above, and `transfer_ns`,
the time to move a line between two of them. The `workload` has:

| Field | Meaning |
|-|-|
| `turns` | how many turns the threads take in all |
| `hold_ns` | the length of a turn, apart from its transfers |
| `think_ns` | the mean pause before a thread asks again |
| `data` | regions of `lines`, of which each turn writes `touched` in a row, from a random start |
| `patience_ns` | optional: an attempt times out after this, and the thread thinks and tries again |
| `cores` | optional: the cores that run a thread, if not all |
| `kinds` | optional, in place of `cores`: see below |
| `seed` | optional: picks the pauses, the lines, and the order of threads that ask at once |

Times are the simulated machine's: its clock moves only when every thread is asleep, so the host's
size and load don't distort them. The same description and flags always give the same report and trace,
and each row of `tune` has the numbers that `run` gives for that setting. If a turn ends just as a
waiter's patience runs out, the handoff comes first ([NOTES.md](NOTES.md) has the order of all ties),
so only `stress` races the two.

Each trial starts with empty caches, and a line's first touch is free, so a short trial of a large region
looks too good. If more than a tenth of the recommended setting's reads and writes were first touches, `tune`
ends with a `warning` that counts them. Raise `turns` until it goes away, since more seeds won't help.

A machine has at most 256 cores, and each thread takes two file descriptors. On four
real cores, a million turns of 256 threads took 26 s and 203 MB. The record takes 17 bytes for each
read or write, and `tune` holds two settings' records at once. Each timeout is played out too, so a run
is slow if `patience_ns` is far below the waits. A move looks at every copy of its line, so 30 million
reads of lines that 255 cores share took 31 s.

## Several seeds
A busy plain queue keeps the order that it started in, so one seed can mislead. On the two-socket
example, `--limits 4,4` saves 18.4% with seed 7 and loses 15.0% with seed 6. `--seeds N`, from 1 to 100,
tries each setting with the description's seed and each of the next N − 1.
```
$ out/nearby tune examples/two-sockets.json --wait-ns 25000 --percentile 99 --try-limits 4,16 --no-passive --seeds 10
seeds 1 to 10, taken together

setting         socket moves  cluster moves  core moves     cost ns  saved  timeouts  p99 ns  longest ns  target
plain queue          341,069        179,050     179,711  50,246,812   0.0%         0  21,282      23,164     met
--limits 4,4         318,766         43,913     337,149  44,054,228  12.3%         0  18,525      19,811     met
--limits 4,16        318,766         43,913     337,149  44,054,228  12.3%         0  18,525      19,811     met
--limits 16,4        105,990        235,741     358,097  26,445,604  47.4%         0  11,789      13,003     met
--limits 16,16       105,990            390     589,192  19,804,704  60.6%         0  17,386      17,905     met

recommended  --limits 16,16
cost         19,804,704 ns, which saves 60.6% of a plain queue's
waiting      p99 17,386 ns, within 25,000
longest      17,905 ns
```
Turns, elapsed time, timeouts, moves and costs are sums over a setting's trials, for each kind too.
Medians, percentiles and longest waits come from all their turns together. `run` with the same `--seeds`
gives any row's numbers again, though of the percentiles it shows only the 50th, 99th and 100th.

A setting meets the target only if each of its trials would alone. So a row can miss though the waits
that it shows are within the target, and it names the first seed that missed, as in `missed (seed 2)`.
If every row missed, `closest` is the one whose greatest excess in any one trial is least, and its
`waiting` lines give each kind's worst trial.

Above one seed, `--trace` is refused. The caps of 100 million turns and 2^32 reads and writes apply to a
setting's trials together, and all their records are held at once: 100 seeds of 10,000 turns on 256
threads took 40 s and 242 MB.

## Kinds of thread
Threads can differ in their work, and in how long they may wait. The workload in
[examples/kinds.json](examples/kinds.json) has two regions, and these kinds:
```json
"kinds": [
  { "name": "update", "cores": [0, 4], "hold_ns": 300 },
  { "name": "lookup", "cores": [1, 2, 3, 5, 6], "data": [{ "write": 1 }, { "read": 6 }] },
  { "name": "net", "cores": [7], "think_ns": 2000, "wait_ns": 10000 }
]
```

| Field | Meaning |
|-|-|
| `name` | unique, of ASCII letters, digits, `-` or `_` |
| `cores` | one or more, in no other kind. Only the kinds' cores run threads |
| `hold_ns`, `think_ns`, `patience_ns` | optional: these replace the workload's |
| `wait_ns` | optional: this replaces `--wait-ns` |
| `data` | optional: for each region, a turn reads `read` lines in a row and writes the next `write`. Both default to 0. Without `data`, it writes `touched` |

All kinds share the workload's `turns`, and readers hold the lock alone too. Several cores may have a
copy of a line. A read moves it from the nearest, unless the core has one. A write pays for one move
from the farthest other copy, and leaves only its own.

`tune` holds each kind to its own target, so give a thread its own kind if the others' waits could hide
its starving. A kind that had no turn misses.
```
$ out/nearby tune examples/kinds.json --wait-ns 25000 --percentile 99 --no-passive
setting      socket moves  core moves    cost ns  saved  timeouts  update turns  lookup turns  net turns  update p99 ns  lookup p99 ns  net p99 ns  longest ns  target
plain queue        36,474      28,329  4,716,828   0.0%         0         2,578         6,468        954          4,817          5,448       4,874       6,134     met
--limits 1         40,596      24,529  5,165,868  -9.5%         0         2,577         6,405      1,018          5,095          5,735       5,040       6,159     met
--limits 4         33,720      31,408  4,423,296   6.2%         0         2,522         6,375      1,103          4,658          5,204       4,674       5,774     met
--limits 16        15,714      43,069  2,402,508  49.1%         0         2,612         6,799        589          8,440          8,749       8,808       9,888     met
--limits 64         5,280      48,397  1,214,364  74.3%         0         2,556         7,060        384         17,755         18,429      18,977      20,166  missed

recommended  --limits 16
cost         2,402,508 ns, which saves 49.1% of a plain queue's
waiting      update p99 8,440 ns, within 25,000
waiting      lookup p99 8,749 ns, within 25,000
waiting      net p99 8,808 ns, within 10,000
longest      9,888 ns
```
A setting also changes how many of the turns each kind gets, and a turn of one kind may move far more
data than another's. So `saved` can compare different work: a setting looks cheap if it gives more turns to
a kind that moves little, and dear if it gives it fewer. Check that two rows' `turns` columns are alike before
you compare their costs. The recommendation goes by the total cost, and doesn't allow for this.

`run examples/kinds.json --limits 16` ends with this table. A trace gains the columns `reads` and `kind`.
```
kind    threads  turns  timeouts    cost ns  median ns  p99 ns  longest ns
update        2  2,612         0  1,023,300        522   8,440       9,066
lookup        5  6,799         0  1,145,892      1,008   8,749       9,888
net           1    589         0    233,316      5,632   8,808       9,069
```

## What's proved, and what's tested
**Proved of the lock,** for any tree, any setting and any order of the threads' steps, with timeouts
at any moment (src/interleaving.stet):
- Only one thread holds the lock.
- A waiter that times out during a handoff either takes the lock or is passed over.
- While a thread waits, the lock is held, being passed on, or offered to a thread that still wants it.
- No group exceeds its limit while a thread outside it waits, if that thread was already waiting when
  the last turn ended.
- While a thread waits, each of its groups is passed over at most once by each sibling, for one run
  of turns, before that group has a turn.
- While a thread waits, passive or not, the others in its innermost group finish at most
  n × (`--rotate` + 1) turns, where n is the length of the line that it found, counting itself.
  Without a passive list, they finish at most n.

In these rules, a wait is one attempt. A thread that times out loses its place, and starts again. The
reports count all its attempts as one wait, and nothing bounds that: a thread with a short
`patience_ns` can starve under any setting.

These proofs run the lock's own code one step at a time, and rely on each queue's latch to make a
step atomic. They don't cover the loop that strings steps into a `join` or a `release`, or sleeping
and waking. Nor do they say that no step panics, or that neighbors are preferred. All of that is only
tested. A handoff has no bound on its steps: threads that keep joining, and giving up just before the
lock reaches them, can keep it from a waiter. That can't happen on the simulated clock.

**Proved of the reports**
- The counts of moved lines, each turn's cost and the total are exactly those of the recorded reads and
  writes. Each is recorded under its turn's core, and a turn has as many of each as its kind says.
- Each thread is of one kind. A kind's turns, timeouts and cost are those of its own threads, and the
  kinds' add up to the totals.
- Moves are counted and priced by the description's hierarchy and prices.
- A run's lock is built with the limits and the passive list that it's reported under.
- With `--seeds`, a setting has one trial for each seed, counting up from the description's. The trials'
  descriptions differ in nothing else.
- A setting's turns, timeouts, moves and cost are the sums of its trials', and so are each kind's turns,
  timeouts and cost. Its waits are those of all their turns, and the longest that `tune` keeps is their longest.
- The count of first touches is that of each trial's recorded reads and writes, summed over the trials.
- The caps refuse a `--seeds` exactly when the trials together have too many turns, or too many reads and
  writes for some kind, or the last seed is too large. They never refuse `--seeds 1`.
- A setting met the target exactly when, in each one of its trials, every kind had a turn, and each kind's
  wait at the percentile is within its own target. If it didn't, `tune` keeps the first trial that missed.
- Of the settings that `tune` tried, it recommends the cheapest that met the target, if any did. One that
  it didn't try may be cheaper.

The rest of the way to a report is only tested:
- Before a trial: reading the flags and acting on them, filling in a kind's values from the file, and
  choosing which settings to try.
- During it: drawing the pauses and the lines from the seed, taking as many turns as the description
  says, counting timeouts, and timing the waits and the whole run.
- After it: getting the record back from the threads, working out `saved`, `closest` and its worst trials,
  deciding on the `warning`, and printing the numbers, the seeds and the trace.
- That a trial repeats exactly. So it's only tested that `--seeds` adds up to separate runs, and that
  `run` gives the numbers that `tune` showed.

**Proved of the simulated clock:** when it wakes the threads that are due, it never wakes both a holder
to end its turn and a waiter to time out. Which goes first is only tested.

**Enforced by the compiler.** Holding the lock means having its one baton, which can't be copied.

**Checked on every turn of every run,** by a referee that stops the program: only one thread holds
the lock, and no group exceeds its limit while a thread outside it waits. It's proved that threads
tell the referee of each wait and turn, and that it lets no turn begin that's a foul by its own
notes. How it notes a wait or the end of a turn is only tested.

**Tested**
- The lock's steps, in every order for three or four threads, and in random orders for up to 256, on
  trees of up to 8 levels or 64 groups in a queue. The random runs also check both bounds on waiting,
  and that turns keep coming.
- test/stress.sh races up to 256 real threads, and fails unless each run had timeouts.
- The host's order of threads changes nothing in a record, and ties are settled as in a plain model
  that has no threads.
- test/audit.py works out the reported costs, waits and timeouts again from real runs' traces, and
  checks the pauses, the lines, the limits and both bounds on waiting there. It also checks that
  `tune` gives the same bytes on one processor as on all, and that `run` agrees with each row. It does
  all of that both with kinds and without.
- test/reports.py works out the reports of `run` and `tune` with `--seeds` again, from a separate run and
  trace for each seed. It does that for every cell and line of `tune`, on drawn workloads and targets.
- On machines of up to four levels, the grid has any drawn combination of limits just once.

To read the lock, start with src/lock.stet. Each of its queues has a short latch of its own, in place
of atomic words, so its real speed says nothing about a production lock's.
