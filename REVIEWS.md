# Reviews

## 2027-01-08, at 5f7251d: no bug found

### What I tried
- About 2,000 random descriptions through `tune --seeds 1` to `4`, with kinds, reads, timeouts, many
  ties, turns of no time, levels with one unit, and the least and greatest seeds. A separate script
  worked out every row, verdict and exit code again from one trace for each seed, and checked the limits
  there. `run --seeds` agreed with every row, and each trial gave the same bytes on one processor as on four.
- The edges of `--seeds`, `--percentile`, `--limits` and the caps. Descriptions that were cut short,
  doubled, piped in, or had a repeated key, a byte order mark or odd names.
- `--trace` onto the description (by a link, a hard link and standard input), onto standard output and
  into a missing folder. A full disk for the report, and too few file descriptors.
- 256 kinds with 100 seeds, `tune` on 8 levels, `stress` on 1 to 256 threads, and README.md's examples.

### For the owner to decide
Each of these follows the written rules, but could hurt a user. Each input is examples/two-sockets.json
with the given fields set in its workload.

1. **`tune` can miss a much cheaper setting, since it tries no inner limit above an outer one.** No flag
   makes it try one. With `"kinds": [{"name": "w", "cores": [0, …, 15]}, {"name": "net", "cores": [16],
   "think_ns": 3000, "wait_ns": 1500, "data": [{}, {}]}]`, `tune --wait-ns 100000` recommends
   `--limits 4,4 --active 2 --rotate 16`, at 1,532,564 ns. `run --limits 1,64` costs 1,036,528 ns, a
   third less, and meets both targets (longest waits 22,244 and 378 ns). Should it try those too?
2. **With kinds, `saved` can compare different work.** The kinds share `turns`, so a setting changes how
   many each gets, and `tune` doesn't show that. With `"think_ns": 0, "kinds": [{"name": "w", "cores":
   [0, 1]}, {"name": "idle", "cores": [16, 17, 18, 19], "data": [{}, {}]}]`, `tune --wait-ns 100000
   --try-limits 1 --no-passive` says that `--limits 1,1` saves -49.3%. Yet a turn of `w` costs 56 ns under
   both settings: it just gets 4,999 turns in place of 3,334. Should `tune` show each kind's turns?
3. **No limit protects a thread across its timeouts,** though the report counts all of that as one wait.
   With `"kinds": [{"name": "w", "cores": [0, …, 15]}, {"name": "net", "cores": [16], "think_ns": 20000,
   "patience_ns": 200}]` and `run --limits 4,4`, the other socket takes 248 turns in a row during one wait
   of `net`. With `w` on cores 0 to 6, and `{"name": "net", "cores": [7], "patience_ns": 500}`, `net` gets
   2 of the 10,000 turns, and waits for nearly the whole run. The reports show these waits truly.
4. **With `--seeds`, a few turns can stand for a kind's whole target.** A kind that had no turn in one seed
   misses, but one with just 3 turns in 20 seeds meets it, and `tune` doesn't say how few there were.
5. **Memory can be over three times README.md's 17 bytes for each read or write.** With
   `"data": [{"lines": 4294967296, "touched": 1000}]`, 10 million writes took 564 MB. With 1,000 lines,
   they took 172 MB.
6. **A short patience makes a tiny run slow,** as README.md warns. With `"turns": 100, "hold_ns": 1000000,
   "patience_ns": 1000`, `run` took 80 s to play out 2.2 million timeouts, with no sign of progress.

## 2027-01-08, at b7bc8ff: no bug found

### What I tried
- The last review took each trace as given, so I checked the traces themselves. A separate model with no
  threads played out the pauses, ties, queues, passive lists, timeouts and caches, and every row matched
  `run --trace` on about 11,000 random descriptions, of up to 5 levels and 256 cores. It follows NOTES.md,
  and the code where that's silent. Without timeouts, the lock always went to the nearest waiter that
  the limits allowed.
- 5,600 runs of `stress` on random trees and settings, on a busy host, a third of them stopped and
  continued by signals. None hung, fouled or miscounted its turns.
- SIGINT, SIGTERM and SIGHUP during each command, and a trace that outgrew the limit on a file's size.
  The old trace was kept. `--trace` through a link, a dangling link and a named pipe. One trace from `tune`
  against `run`'s.
- Odd numbers in flags and in the description, and misspelled fields. 100,000 regions, 5 million lines
  in a turn, 1,003 levels, and every time at one second. `tune` took the memory of two records.

### For the owner to decide
None of these breaks a rule in SPEC.md or NOTES.md. Each input is examples/two-sockets.json, with any given
fields set in its workload.

1. **Below the 100th percentile, `tune` can recommend starving most threads.** A starved thread has just
   one long wait, so it falls outside the percentile. `tune --wait-ns 25000 --percentile 99 --try-limits
   16,64,1024,10000 --no-passive` says that `64,64` missed, and recommends `10000,10000` with a p99 of
   1,277 ns. Under that, 24 of the 32 threads get one turn each, and the longest wait is 1,832,085 ns of a
   run of 1,832,605. README.md's cure, a kind for the thread, has to be known beforehand. Should `tune`
   always show the longest wait too?
2. **Free first touches can decide the recommendation, with no warning.** With `"data": [{"lines": 1,
   "touched": 1}, {"lines": 1000000, "touched": 6}]`, `tune --wait-ns 25000 --percentile 99 --try-limits
   1,16,64 --no-passive` recommends `64,16`, which saves 69.4% with a p99 of 12,682 ns. With `"turns": 300000`,
   that setting saves 19.6% and misses, at 42,298 ns. `--seeds 30` doesn't reveal it, since each trial starts
   cold. Should a report say how many touches were free?
3. **A setting can meet its target only because the trial ends.** `tune --wait-ns 2000000 --try-limits
   64,10000 --no-passive` recommends `10000,10000`, whose longest wait is 1,832,085 ns. With
   `"turns": 100000`, it's 5,497,863 ns. Should `tune` warn when a wait lasts for most of the trial?
4. **`--rotate` counts only the turns of the thread's own group,** which "Try it" in README.md and `--help`
   don't say. Under README.md's `--limits 64,16 --active 2 --rotate 32`, over 100 turns went by while one
   thread was the eldest on its list, where a reader would expect at most 32.
5. **A waiter that has timed out can still cut a cluster's run short.** With `"kinds": [{"name": "w",
   "cores": [0, …, 15]}, {"name": "net", "cores": [16], "think_ns": 5000, "patience_ns": 200}]` and
   `run --limits 4,4`, turn 57 goes from core 4 to core 12. Core 4's cluster had had 1 of its 4 turns and
   had waiters, and nobody waited on the other socket. 129 of the 10,000 turns went further than needed.
