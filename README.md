# Locks That Stay Nearby

`nearby` helps you choose the fairness limits of a cohort lock. You describe a machine and a workload,
and say how long a thread may wait. It tries many limits, and recommends those that move the least data
between caches within that target.

## What a cohort lock is
On a large server, handing a lock to a distant core drags the data that it protects along with it, one
cache line at a time. A plain queue lock serves threads in the order that they came, so it pays that cost
often. A cohort lock groups the cores, by cluster and by socket for instance, and prefers to hand the lock
to a waiter in the same group, so that the data stays nearby.

That makes the other groups wait longer. So each level of groups has a *limit*, which is the most turns
in a row that one group may take while a thread outside it waits. A *turn* is one thread's holding the lock
once. Loose limits tend to move less data, and tight ones keep waits short. The lock can also put a group's
surplus waiters on a *passive list*, and rotate them back in, so that a few cores keep the data among them.

`nearby` runs real threads through such a lock, on a simulated machine whose model follows which caches
have each line. One choice of limits and passive list is a *setting*, and one run of the workload is a *trial*.

## Find the best limits
Build the program with `stet release -o out/nearby`. The file
[examples/two-sockets.json](examples/two-sockets.json) describes two sockets, each with two clusters of
eight cores. This command asks for 99% of the waits to be within 25,000 ns. It tries limits of 1, 16 and 64 at
each level, with no passive lists.
```
$ out/nearby tune examples/two-sockets.json --wait-ns 25000 --percentile 99 --try-limits 1,16,64 --no-passive
setting         socket moves  cluster moves  core moves    cost ns   saved  timeouts  p99 ns  longest ns  target
plain queue           34,704         19,361      15,918  5,129,936    0.0%         0  20,906      21,757     met
--limits 1,1          46,859         16,614       6,510  6,365,760  -24.1%         0  24,760      25,810     met
--limits 1,16         46,859         16,614       6,510  6,365,760  -24.1%         0  24,760      25,810     met
--limits 1,64         46,859         16,614       6,510  6,365,760  -24.1%         0  24,760      25,810     met
--limits 16,1         10,598         40,977      18,408  3,131,736   39.0%         0  13,453      13,873     met
--limits 16,16        10,598             37      58,957  1,980,724   61.4%         0  17,386      17,643     met
--limits 16,64        10,598             37      58,957  1,980,724   61.4%         0  17,386      17,643     met
--limits 64,1          2,652         45,426      21,892  2,397,984   53.3%         0  28,563      29,214  missed
--limits 64,16         2,652          7,980      58,951  1,344,852   73.8%         0  21,455      21,714     met
--limits 64,64         2,652             32      66,548  1,118,096   78.2%         0  43,640      43,982  missed

recommended  --limits 64,16
cost         1,344,852 ns, which saves 73.8% of a plain queue's
waiting      p99 21,455 ns, within 25,000
longest      21,714 ns
```
Each row is a setting. It shows how many lines moved to another socket, cluster or core, what those moves
cost, and how much that saves over a plain queue. The recommendation, `--limits 64,16`, lets a socket take 64
turns in a row, and a cluster 16. `--limits 64,64` costs less, but its waits miss the target.

To try your own machine, copy that file and edit it, as [The description](#the-description) explains. Before you
rely on an answer, read [How a result can mislead](#how-a-result-can-mislead).

## What's proved, and what's only tested
The compiler proves these for every input:
- Only one thread holds the lock, even when waiters time out during a handoff.
- No group exceeds its limit while a thread outside it waits, if that thread was already waiting when the
  last turn ended.
- The moves and their costs are exactly those of the recorded reads and writes.
- The recommended setting met the target in each of its trials, and no tried setting that did so cost less.

The lock's proofs cover its single steps, in any order. It's only tested that real threads string those steps
together correctly, sleep and wake when they should, and prefer their neighbors. Reading the flags, choosing
the settings to try, timing the waits and printing the reports are only tested too, and so is the rule that
a trial repeats exactly. [The proofs and tests in full](#the-proofs-and-tests-in-full) has the whole list.

## The commands
Each command has `--help`. Bad input exits with 2, output that was lost with 3, and a run that can't
get memory or file descriptors with 102.

**`tune`** tries a plain queue and a grid of settings, and exits with 1 if none met the target. Without
`--percentile`, every wait has to be within the target. On a machine of up to four levels, counting the cores,
it tries every combination of `--try-limits`. That would take too long on a deeper one, so there it tries no
inner limit above an outer one, and may miss the cheapest.

**`run`** tries one setting, and gives the same numbers as that setting's row in `tune`.
```
out/nearby run examples/two-sockets.json --limits 64,16 --active 2 --rotate 32 --trace order.csv
```
With `--active 2`, two threads queue in each innermost group, and the rest go on its passive list. With
`--rotate 32`, the eldest of those is let in after at most 32 turns of its own group. Other groups'
turns don't count, so far more than 32 may go by in all. `--trace`, which `tune` takes too, saves the recorded
order as CSV, with each turn's core, times, cost and lines written.

**`stress`** drops the model, and races real timeouts against handoffs as fast as it can.
```
out/nearby stress examples/two-sockets.json --limits 3,2 --active 2
```

## The description
A description is a JSON file with a `machine` and a `workload`. The machine lists its levels from the outside
in, and ends with the cores. Each level has a `name`, a `count` within the level above, and `transfer_ns`,
which is the time to move a line between two of them. The workload has these fields:

| Field | Meaning |
|-|-|
| `turns` | how many turns the threads take in all |
| `hold_ns` | the length of a turn, apart from its transfers |
| `think_ns` | the mean pause before a thread asks again |
| `data` | regions of `lines`, of which each turn writes `touched` in a row, from a random start |
| `patience_ns` | optional: an attempt times out after this, and the thread thinks and tries again |
| `cores` | optional: the cores that run a thread, if not all |
| `kinds` | optional, in place of `cores`: see [Kinds of thread](#kinds-of-thread) |
| `seed` | optional: picks the pauses, the lines, and the order of threads that ask at once |

Times are the simulated machine's. Its clock moves only when every thread is asleep, so the host's size and
load don't distort them, and the same description and flags always give the same report and trace. If a turn
ends just as a waiter's patience runs out, the handoff comes first, so only `stress` races the two.
[NOTES.md](NOTES.md) has the order of all ties, and the other fine points.

Each trial starts with empty caches, and a line's first touch is free. After that, several cores may have a
copy of it. A read moves it from the nearest, unless the core has one. A write pays for one move from the
farthest other copy, and leaves only its own.

## Kinds of thread
Threads can differ in their work, and in how long they may wait. The workload in
[examples/kinds.json](examples/kinds.json) has two regions, and these kinds:
```json
"kinds": [
  { "name": "update", "cores": [0, 4], "hold_ns": 300 },
  { "name": "lookup", "cores": [1, 2, 3, 5, 6], "data": [{ "write": 1 }, { "read": 6 }] },
  { "name": "net", "cores": [7], "think_ns": 2000, "wait_ns": 10000 }
]
```

| Field | Meaning |
|-|-|
| `name` | unique, of ASCII letters, digits, `-` or `_` |
| `cores` | one or more, in no other kind. Only the kinds' cores run threads |
| `hold_ns`, `think_ns`, `patience_ns` | optional: these replace the workload's |
| `wait_ns` | optional: this replaces `--wait-ns` |
| `data` | optional: for each region, a turn reads `read` lines in a row and writes the next `write`. Both default to 0. Without `data`, it writes `touched` |

All kinds share the workload's `turns`, and readers hold the lock alone too.

`tune` holds each kind to its own target, so give a thread its own kind if the others' waits could hide
its starving. A kind that had no turn misses.
```
$ out/nearby tune examples/kinds.json --wait-ns 25000 --percentile 99 --no-passive
setting      socket moves  core moves    cost ns  saved  timeouts  update turns  lookup turns  net turns  update p99 ns  lookup p99 ns  net p99 ns  longest ns  target
plain queue        36,474      28,329  4,716,828   0.0%         0         2,578         6,468        954          4,817          5,448       4,874       6,134     met
--limits 1         40,596      24,529  5,165,868  -9.5%         0         2,577         6,405      1,018          5,095          5,735       5,040       6,159     met
--limits 4         33,720      31,408  4,423,296   6.2%         0         2,522         6,375      1,103          4,658          5,204       4,674       5,774     met
--limits 16        15,714      43,069  2,402,508  49.1%         0         2,612         6,799        589          8,440          8,749       8,808       9,888     met
--limits 64         5,280      48,397  1,214,364  74.3%         0         2,556         7,060        384         17,755         18,429      18,977      20,166  missed

recommended  --limits 16
cost         2,402,508 ns, which saves 49.1% of a plain queue's
waiting      update p99 8,440 ns, within 25,000
waiting      lookup p99 8,749 ns, within 25,000
waiting      net p99 8,808 ns, within 10,000
longest      9,888 ns
```

`run examples/kinds.json --limits 16` ends with this table. A trace gains the columns `reads` and `kind`.
```
kind    threads  turns  timeouts    cost ns  median ns  p99 ns  longest ns
update        2  2,612         0  1,023,300        522   8,440       9,066
lookup        5  6,799         0  1,145,892      1,008   8,749       9,888
net           1    589         0    233,316      5,632   8,808       9,069
```

## Several seeds
A busy plain queue keeps the order that it started in, so one seed can mislead. On the two-socket
example, `--limits 4,4` saves 18.4% with seed 7 and loses 15.0% with seed 6. `--seeds N`, from 1 to 100,
has `run` or `tune` try each setting with the description's seed and each of the next N − 1.
```
$ out/nearby tune examples/two-sockets.json --wait-ns 25000 --percentile 99 --try-limits 4,16 --no-passive --seeds 10
seeds 1 to 10, taken together

setting         socket moves  cluster moves  core moves     cost ns  saved  timeouts  p99 ns  longest ns  target
plain queue          341,069        179,050     179,711  50,246,812   0.0%         0  21,282      23,164     met
--limits 4,4         318,766         43,913     337,149  44,054,228  12.3%         0  18,525      19,811     met
--limits 4,16        318,766         43,913     337,149  44,054,228  12.3%         0  18,525      19,811     met
--limits 16,4        105,990        235,741     358,097  26,445,604  47.4%         0  11,789      13,003     met
--limits 16,16       105,990            390     589,192  19,804,704  60.6%         0  17,386      17,905     met

recommended  --limits 16,16
cost         19,804,704 ns, which saves 60.6% of a plain queue's
waiting      p99 17,386 ns, within 25,000
longest      17,905 ns
```
Turns, elapsed time, timeouts, moves and costs are sums over a setting's trials, for each kind too.
Medians, percentiles and longest waits come from all their turns together. `run` with the same `--seeds`
gives any row's numbers again, though of the percentiles it shows only the 50th, 99th and 100th.

A setting meets the target only if each of its trials would alone. So a row can miss though the waits
that it shows are within the target, and it names the first seed that missed, as in `missed (seed 2)`.
If every row missed, `closest` is the one whose greatest excess in any one trial is least, and its
`waiting` lines give each kind's worst trial.

A trace is of one trial, so `--trace` is refused with more than one seed.

## How a result can mislead
- **A percentile can hide a starved thread,** which has just one long wait. So below the 100th, `tune` also
  shows the longest wait of any turn. That plays no part in its choice.
- **A setting can meet a target only because the trial ends.** On the two-socket example, the longest wait under
  `--limits 10000,10000` is 1,832,085 ns in 10,000 turns, and 5,497,863 ns in 100,000. If a wait lasts for most
  of a trial, raise `turns` and see whether it grows.
- **A short trial of a large region looks too good,** since first touches are free. If they were more than a tenth
  of the recommended setting's reads and writes, `tune` ends with a `warning` that counts them. Raise `turns`
  until it goes away, since more seeds won't help.
- **With kinds, `saved` can compare different work.** A setting changes how many of the turns each kind gets, so
  it looks cheap if it gives more to a kind that moves little, and dear if it gives it fewer. Check that two
  rows' `turns` columns are alike before you compare their costs. The recommendation goes by the total cost,
  and doesn't allow for this.
- **No limit protects a thread across its timeouts.** One that times out loses its place and starts again, so
  with a short `patience_ns` it can starve under any setting. The reports count all its attempts as one wait.
- **A group whose waiters have all timed out can still cut another group's run short,** because it keeps its
  place in the queues above. The lock may then travel further than it had to.

## Size, time and memory
A machine has at most 256 cores, and each thread takes two file descriptors. A setting's trials together may
have at most 100 million turns, and 2^32 reads and writes.

On four real cores, a million turns of 256 threads took 26 s and 203 MB. Each timeout is played out too, so a run
is slow if `patience_ns` is far below the waits. A move looks at every copy of its line, so 30 million
reads of lines that 255 cores share took 31 s.

The record of a trial takes 17 bytes for each read or write. That leaves out the caches, which grow with the
number of lines that are touched: ten million writes took 564 MB in a region of 2^32 lines, and 173 MB in one of
1,000. All of a setting's records are held at once, so 100 seeds of 10,000 turns on 256 threads took 40 s
and 242 MB. `tune` holds two settings' records at a time.

## The proofs and tests in full
**Proved of the lock,** for any tree, any setting and any order of the threads' steps, with timeouts
at any moment (src/interleaving.stet):
- Only one thread holds the lock.
- A waiter that times out during a handoff either takes the lock or is passed over.
- While a thread waits, the lock is held, being passed on, or offered to a thread that still wants it.
- No group exceeds its limit while a thread outside it waits, if that thread was already waiting when
  the last turn ended.
- While a thread waits, each of its groups is passed over at most once by each sibling, for one run
  of turns, before that group has a turn.
- While a thread waits, passive or not, the others in its innermost group finish at most
  n × (`--rotate` + 1) turns, where n is the length of the line that it found, counting itself.
  Without a passive list, they finish at most n.

In these rules, a wait is one attempt. Nothing bounds a wait across its timeouts.

These proofs run the lock's own code one step at a time, and rely on each queue's latch to make a
step atomic. They don't cover the loop that strings steps into a `join` or a `release`, or sleeping
and waking. Nor do they say that no step panics, or that neighbors are preferred. All of that is only
tested. A handoff has no bound on its steps: threads that keep joining, and giving up just before the
lock reaches them, can keep it from a waiter. That can't happen on the simulated clock.

**Proved of the reports:**
- The counts of moved lines, each turn's cost and the total are exactly those of the recorded reads and
  writes. Each is recorded under its turn's core, and a turn has as many of each as its kind says.
- Each thread is of one kind. A kind's turns, timeouts and cost are those of its own threads, and the
  kinds' add up to the totals.
- Moves are counted and priced by the description's hierarchy and prices.
- A run's lock is built with the limits and the passive list that it's reported under.
- With `--seeds`, a setting has one trial for each seed, counting up from the description's. The trials'
  descriptions differ in nothing else.
- A setting's turns, timeouts, moves and cost are the sums of its trials', and so are each kind's turns,
  timeouts and cost. Its waits are those of all their turns, and the longest that `tune` keeps is their longest.
- The count of first touches is that of each trial's recorded reads and writes, summed over the trials.
- The caps refuse a `--seeds` exactly when the trials together have too many turns, or too many reads and
  writes for some kind, or the last seed is too large. They never refuse `--seeds 1`.
- A setting met the target exactly when, in each one of its trials, every kind had a turn, and each kind's
  wait at the percentile is within its own target. If it didn't, `tune` keeps the first trial that missed.
- Of the settings that `tune` tried, it recommends the cheapest that met the target, if any did. One that
  it didn't try may be cheaper.

The rest of the way to a report is only tested:
- Before a trial: reading the flags and acting on them, filling in a kind's values from the file, and
  choosing which settings to try.
- During it: drawing the pauses and the lines from the seed, taking as many turns as the description
  says, counting timeouts, and timing the waits and the whole run.
- After it: getting the record back from the threads, working out `saved`, `closest` and its worst trials,
  deciding on the `warning`, and printing the numbers, the seeds and the trace.
- That a trial repeats exactly. So it's only tested that `--seeds` adds up to separate runs, and that
  `run` gives the numbers that `tune` showed.

**Proved of the simulated clock:** when it wakes the threads that are due, it never wakes both a holder
to end its turn and a waiter to time out. Which goes first is only tested.

**Enforced by the compiler.** Holding the lock means having its one baton, which can't be copied.

**Checked on every turn of every run,** by a referee that stops the program: only one thread holds
the lock, and no group exceeds its limit while a thread outside it waits. It's proved that threads
tell the referee of each wait and turn, and that it lets no turn begin that's a foul by its own
notes. How it notes a wait or the end of a turn is only tested.

**Tested:**
- The lock's steps are tried in every order for three or four threads, and in random orders for up to 256, on
  trees of up to 8 levels or 64 groups in a queue. The random runs also check both bounds on waiting,
  and that turns keep coming.
- The host's order of threads changes nothing in a record, and ties are settled as in a plain model
  that has no threads.
- On machines of up to four levels, the grid has any drawn combination of limits just once.
- test/stress.sh races up to 256 real threads, and fails unless each run had timeouts.
- test/audit.py checks the pauses, the lines, the limits and both bounds on waiting in real runs' traces, with
  kinds and without. It works out those runs' reports again from their traces.
- test/reports.py works out every cell and line of `run` and `tune` again, from a separate run and trace for each
  setting and seed, on fixed and drawn workloads and targets. It also checks that `tune` gives the same bytes
  on one processor as on all.

## Reading the code
To read the lock, start with src/lock.stet. Each of its queues has a short latch of its own, in place
of atomic words, so its real speed says nothing about a production lock's.

src/main.stet is the command, and src/trial.stet runs the threads. For `tune`, src/grid.stet lists the settings,
src/target.stet judges their waits, src/search.stet picks one, and src/search_report.stet prints the result.
The tests of whole commands are in src/commands/, and the scripts' model of the reports is test/model.py.
To run every check, use `stet prove --thorough`, and then `stet test --thorough --scripts`.
