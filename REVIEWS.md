# Reviews

## 2027-01-08, at 5f7251d: no bug found

### What I tried
- About 2,000 random descriptions through `tune --seeds 1` to `4`, with kinds, reads, timeouts, many
  ties, turns of no time, levels with one unit, and the least and greatest seeds. A separate script
  worked out every row, verdict and exit code again from one trace for each seed, and checked the limits
  there. `run --seeds` agreed with every row, and each trial gave the same bytes on one processor as on four.
- The edges of `--seeds`, `--percentile`, `--limits` and the caps. Descriptions that were cut short,
  doubled, piped in, or had a repeated key, a byte order mark or odd names.
- `--trace` onto the description (by a link, a hard link and standard input), onto standard output and
  into a missing folder. A full disk for the report, and too few file descriptors.
- 256 kinds with 100 seeds, `tune` on 8 levels, `stress` on 1 to 256 threads, and README.md's examples.

### For the owner to decide
Each of these follows the written rules, but could hurt a user. Each input is examples/two-sockets.json
with the given fields set in its workload.

1. **`tune` can miss a much cheaper setting, since it tries no inner limit above an outer one.** No flag
   makes it try one. With `"kinds": [{"name": "w", "cores": [0, …, 15]}, {"name": "net", "cores": [16],
   "think_ns": 3000, "wait_ns": 1500, "data": [{}, {}]}]`, `tune --wait-ns 100000` recommends
   `--limits 4,4 --active 2 --rotate 16`, at 1,532,564 ns. `run --limits 1,64` costs 1,036,528 ns, a
   third less, and meets both targets (longest waits 22,244 and 378 ns). Should it try those too?
2. **With kinds, `saved` can compare different work.** The kinds share `turns`, so a setting changes how
   many each gets, and `tune` doesn't show that. With `"think_ns": 0, "kinds": [{"name": "w", "cores":
   [0, 1]}, {"name": "idle", "cores": [16, 17, 18, 19], "data": [{}, {}]}]`, `tune --wait-ns 100000
   --try-limits 1 --no-passive` says that `--limits 1,1` saves -49.3%. Yet a turn of `w` costs 56 ns under
   both settings: it just gets 4,999 turns in place of 3,334. Should `tune` show each kind's turns?
3. **No limit protects a thread across its timeouts,** though the report counts all of that as one wait.
   With `"kinds": [{"name": "w", "cores": [0, …, 15]}, {"name": "net", "cores": [16], "think_ns": 20000,
   "patience_ns": 200}]` and `run --limits 4,4`, the other socket takes 248 turns in a row during one wait
   of `net`. With `w` on cores 0 to 6, and `{"name": "net", "cores": [7], "patience_ns": 500}`, `net` gets
   2 of the 10,000 turns, and waits for nearly the whole run. The reports show these waits truly.
4. **With `--seeds`, a few turns can stand for a kind's whole target.** A kind that had no turn in one seed
   misses, but one with just 3 turns in 20 seeds meets it, and `tune` doesn't say how few there were.
5. **Memory can be over three times README.md's 17 bytes for each read or write.** With
   `"data": [{"lines": 4294967296, "touched": 1000}]`, 10 million writes took 564 MB. With 1,000 lines,
   they took 172 MB.
6. **A short patience makes a tiny run slow,** as README.md warns. With `"turns": 100, "hold_ns": 1000000,
   "patience_ns": 1000`, `run` took 80 s to play out 2.2 million timeouts, with no sign of progress.
