// The reports of `tune`.
import server/scenarios { CommandResult, read_file, run_command }
import ../main { with_tool }
import ./sample {
  Access, Kind, Level, Region, Workload, all_of, describe, duet, flat, sockets, three_of_eight,
  two_sockets, with_kinds,
}

fn no_setting_met(stdout: Str) -> CommandResult {
  CommandResult { exit_code: 1, stdout, stderr: "nearby: no setting met the target\n" }
}

// Returns the cells under a heading in the table that `tune` printed.
fn column(report: Str, heading: Str) -> List<Text> {
  lines = report.lines()
  top = lines.find_where(line => line.starts_with("setting")) else panic("there's a table")
  height = lines[top..].find("") else panic("a verdict follows the table")
  rows = lines[top..top + height].map(cells_of)
  at = rows[0].find(heading) else return []
  rows[1..].map(row => row[at])
}

fn cells_of(line: Str) -> List<Text> {
  line.split_text("  ").filter(cell => not cell.is_empty()).map(cell => "{cell.trim()}")
}

test "tune recommends the simplest of the cheapest settings, or says that none will do"
    with scenarios {
  with_tool(() => {
    describe(sockets(1), duet)
    met = """
      setting      socket moves  core moves  cost ns  saved  timeouts  longest ns  target
      plain queue            12           0    1,200   0.0%         0         350     met
      --limits 2             12           0    1,200   0.0%         0         350     met

      recommended  plain queue
      cost         1,200 ns, which saves 0.0% of a plain queue's
      waiting      longest 350 ns, within 350
      warning      3 of 15 reads and writes were free first touches; try more turns

      """

    tune = "tune d.json --try-limits 2 --no-passive"
    expect run_command("{tune} --wait-ns 350") == CommandResult { stdout: met }

    missed = run_command("{tune} --wait-ns 349 --percentile 99.9 --trace order.csv")
    expect missed.exit_code == 1 and missed.stderr == "nearby: no setting met the target\n"
    expect missed.stdout.ends_with("closest  plain queue\nwaiting  p99.9 350 ns, over 349\n")
    expect read_file("order.csv") is none

    expect run_command("{tune} --wait-ns 50 --percentile 40").exit_code == 0
    expect run_command("{tune} --wait-ns 50 --percentile {each("0", "100.001")}").exit_code == 2
  })
}

test "tune saves none if a plain queue moves nothing" with scenarios {
  with_tool(() => {
    describe(sockets(2), Workload { turns: 20, data: [] })
    stdout = """
      setting      socket moves  core moves  cost ns  saved  timeouts  longest ns  target
      plain queue             0           0        0   none         0         300     met
      --limits 2              0           0        0   none         0         300     met

      recommended  plain queue
      cost         0 ns, which saves none of a plain queue's
      waiting      longest 300 ns, within 1,000

      """

    flags = "--wait-ns 1000 --try-limits 2 --no-passive"
    expect run_command("tune d.json {flags}") == CommandResult { stdout }
  })
}

// The settings that are tried

test "tune tries each value once, in rising order, and may recommend a passive list"
    with scenarios {
  with_tool(() => {
    describe(sockets(4), Workload {
      turns: 200,
      think_ns: 50,
      patience_ns: 2500,
      data: [three_of_eight],
    })

    stdout = """
      setting                           socket moves  core moves  cost ns  saved  timeouts  longest ns  target
      plain queue                                322         263   34,830   0.0%         1       4,116     met
      --active 1 --rotate 2                      284         244   30,840  11.5%        60      12,481  missed
      --active 1 --rotate 5                      293         189   31,190  10.5%        88      35,415  missed
      --active 2 --rotate 2                      272         274   29,940  14.0%        39      13,091  missed
      --active 2 --rotate 5                      317         205   33,750   3.1%        75      29,678  missed
      --limits 8                                 189         367   22,570  35.2%        22       3,129     met
      --limits 8 --active 1 --rotate 2           189         362   22,520  35.3%        44       6,545  missed
      --limits 8 --active 1 --rotate 5           189         314   22,040  36.7%        53      10,101  missed
      --limits 8 --active 2 --rotate 2           189         360   22,500  35.4%        29       3,370     met
      --limits 8 --active 2 --rotate 5           189         351   22,410  35.7%        36       8,158  missed

      recommended  --limits 8 --active 2 --rotate 2
      cost         22,500 ns, which saves 35.4% of a plain queue's
      waiting      longest 3,370 ns, within 6,000

      """

    flags = "--wait-ns 6000 --try-limits 8,8 --try-active 2,1 --try-rotate 5,2"
    expect run_command("tune d.json {flags}") == CommandResult { stdout }
  })
}

test "tune tries no limits on a machine with no groups" with scenarios {
  with_tool(() => {
    describe(flat(6), Workload { turns: 100, think_ns: 50, data: [all_of(2)] })
    stdout = """
      setting                 core moves  cost ns  saved  timeouts  p99.9 ns  longest ns  target
      plain queue                    198    1,980   0.0%         0       597         597  missed
      --active 2 --rotate 16         198    1,980   0.0%         0     6,111       6,111  missed

      closest  plain queue
      waiting  p99.9 597 ns, over 500

      """

    flags = "--wait-ns 500 --percentile 99.9"
    expect run_command("tune d.json {flags}") == no_setting_met(stdout)
  })
}

test "tune finds a cheapest setting whose inner limit is above its outer one" with scenarios {
  with_tool(() => {
    describe(two_sockets.machine, Workload {
      ..two_sockets.workload,
      kinds: [
        Kind { name: "w", cores: List.filled_by(16, core => core) },
        Kind {
          name: "net",
          cores: [16],
          think_ns: 3000,
          wait_ns: 1500,
          data: [Access {}, Access {}],
        },
      ],
    })

    report = run_command("tune d.json --wait-ns 100000 --try-limits 1,64 --no-passive").stdout
    expect report.contains("recommended  --limits 1,64\ncost         1,036,528 ns")
  })
}

const five_levels: List<Level> = [
  Level { name: "board", count: 2, transfer_ns: 200 },
  Level { name: "socket", count: 2, transfer_ns: 120 },
  Level { name: "die", count: 2, transfer_ns: 60 },
  Level { name: "cluster", count: 2, transfer_ns: 40 },
  Level { name: "core", count: 2, transfer_ns: 12 },
]

test "tune tries every combination of limits on a machine of four levels" with scenarios {
  with_tool(() => {
    describe(five_levels[1..], Workload {
      turns: 300,
      think_ns: 20,
      data: [all_of(4)],
      kinds: [
        Kind { name: "w", cores: [0, 1, 2, 3, 4, 5, 6, 7] },
        Kind { name: "net", cores: [8], think_ns: 3000, wait_ns: 800, data: [Access {}] },
      ],
    })

    stdout = """
      setting            socket moves  die moves  cluster moves  core moves  cost ns   saved  timeouts  w turns  net turns  w longest ns  net longest ns  target
      plain queue                   0        572            572           0   57,200    0.0%         0      287         13         2,239           2,372  missed
      --limits 1,1,1                0      1,100              0           0   66,000  -15.4%         0      276         24         2,577             298     met
      --limits 1,1,16               0      1,100              0           0   66,000  -15.4%         0      276         24         2,577             298     met
      --limits 1,16,1               0        116          1,000           0   46,960   17.9%         0      280         20         9,718             244     met
      --limits 1,16,16              0        104              8       1,040   19,040   66.7%         0      289         11        13,361             316     met
      --limits 16,1,1               0      1,128              0           0   67,680  -18.3%         0      283         17         2,480           4,334  missed
      --limits 16,1,16              0      1,128              0           0   67,680  -18.3%         0      283         17         2,480           4,334  missed
      --limits 16,16,1              0         92          1,044           0   47,280   17.3%         0      285         15         9,685           3,134  missed
      --limits 16,16,16             0         96              8       1,052   18,704   67.3%         0      290         10        14,257             969  missed

      recommended  --limits 1,16,16
      cost         19,040 ns, which saves 66.7% of a plain queue's
      waiting      w longest 13,361 ns, within 100,000
      waiting      net longest 316 ns, within 800

      """

    flags = "--wait-ns 100000 --try-limits 16,1 --no-passive"
    expect run_command("tune d.json {flags}") == CommandResult { stdout }
  })
}

test "tune tries no inner limit above an outer one on a machine of five levels" with scenarios {
  with_tool(() => {
    describe(five_levels, Workload { turns: 200, think_ns: 20, data: [all_of(4)] })
    stdout = """
      setting               board moves  socket moves  die moves  cluster moves  core moves  cost ns   saved  timeouts  longest ns  target
      plain queue                   348           304         72             24          48  111,936    0.0%         0      20,988     met
      --limits 1,1,1,1              796             0          0              0           0  159,200  -42.2%         0      27,900     met
      --limits 16,1,1,1              48           748          0              0           0   99,360   11.2%         0      18,620     met
      --limits 16,16,1,1             48             4        744              0           0   54,720   51.1%         0      21,177     met
      --limits 16,16,16,1            48             4         16            728           0   40,160   64.1%         0      35,576     met
      --limits 16,16,16,16           48             4         16             32         696   20,672   81.5%         0      39,183     met

      recommended  --limits 16,16,16,16
      cost         20,672 ns, which saves 81.5% of a plain queue's
      waiting      longest 39,183 ns, within 100,000

      """

    flags = "--wait-ns 100000 --try-limits 1,16 --no-passive"
    expect run_command("tune d.json {flags}") == CommandResult { stdout }
  })
}

// Kinds of thread

fn batch_and_net(net_wait_ns: Int) -> Workload {
  Workload {
    turns: 20,
    data: [all_of(1)],
    kinds: [
      Kind { name: "batch", cores: [0, 1] },
      Kind { name: "net", cores: [2], wait_ns: net_wait_ns },
    ],
  }
}

test "tune recommends the cheapest setting that meets every kind's target" with scenarios {
  with_tool(() => {
    describe(sockets(2), batch_and_net(net_wait_ns: 530))
    stdout = """
      setting      socket moves  core moves  cost ns  saved  timeouts  batch turns  net turns  batch p75 ns  net p75 ns  longest ns  target
      plain queue            13           6    1,360   0.0%         0           13          7           400         310         400     met
      --limits 2             13           6    1,360   0.0%         0           13          7           400         310         400     met
      --limits 4              8          11      910  33.1%         0           15          5           310         530         530     met
      --limits 8              5          14      640  52.9%         0           17          3           110         970         970  missed

      recommended  --limits 4
      cost         910 ns, which saves 33.1% of a plain queue's
      waiting      batch p75 310 ns, within 400
      waiting      net p75 530 ns, within 530
      longest      530 ns

      """

    flags = "--wait-ns 400 --percentile 75 --try-limits 2,4,8 --no-passive"
    expect run_command("tune d.json {flags}") == CommandResult { stdout }
  })
}

test "the closest setting has the least excess over any kind's target" with scenarios {
  with_tool(() => {
    describe(sockets(2), batch_and_net(net_wait_ns: 450))
    stdout = """
      setting      socket moves  core moves  cost ns  saved  timeouts  batch turns  net turns  batch p50 ns  net p50 ns  longest ns  target
      plain queue            13           6    1,360   0.0%         0           13          7           310         310         400  missed
      --limits 2             13           6    1,360   0.0%         0           13          7           310         310         400  missed
      --limits 4              8          11      910  33.1%         0           15          5           110         530         530  missed
      --limits 8              5          14      640  52.9%         0           17          3           110         970         970  missed

      closest  --limits 4
      waiting  batch p50 110 ns, within 200
      waiting  net p50 530 ns, over 450

      """

    flags = "--wait-ns 200 --percentile 50 --try-limits 2,4,8 --no-passive"
    expect run_command("tune d.json {flags}") == no_setting_met(stdout)
  })
}

test "a kind that had no turn misses its target" with scenarios {
  with_tool(() => {
    describe(sockets(2), Workload {
      turns: 2,
      data: [all_of(1)],
      kinds: [Kind { name: "early", cores: [1, 2] }, Kind { name: "late", cores: [0] }],
    })

    stdout = """
      setting      socket moves  core moves  cost ns  saved  timeouts  early turns  late turns  early longest ns  late longest ns  target
      plain queue             1           0      100   0.0%         0            2           0               100                -  missed
      --limits 4              1           0      100   0.0%         0            2           0               100                -  missed

      closest  plain queue
      waiting  early longest 100 ns, within 1,000
      waiting  late had no turn

      """

    flags = "--wait-ns 1000 --try-limits 4 --no-passive"
    expect run_command("tune d.json {flags}") == no_setting_met(stdout)
  })
}

test "tune shows that a setting only costs more because a kind gets more turns" with scenarios {
  with_tool(() => {
    describe(two_sockets.machine, Workload {
      ..two_sockets.workload,
      think_ns: 0,
      kinds: [
        Kind { name: "w", cores: [0, 1] },
        Kind { name: "idle", cores: [16, 17, 18, 19], data: [Access {}, Access {}] },
      ],
    })

    report = run_command("tune d.json --wait-ns 100000 --try-limits 1 --no-passive").stdout
    expect column(report, "saved") == ["0.0%", "-49.3%"]
    expect column(report, "w turns") == ["3,334", "4,999"]
    expect column(report, "idle turns") == ["6,666", "5,001"]
  })
}

// The longest wait

test "tune shows the longest wait, which a percentile hides" with scenarios {
  with_tool(() => {
    describe(sockets(3), Workload { turns: 1000, think_ns: 50, data: [three_of_eight] })
    stdout = """
      setting        socket moves  core moves  cost ns  saved  timeouts  p99 ns  longest ns  target
      plain queue           1,746       1,131  185,910   0.0%         0   1,801       1,895     met
      --limits 4            1,465       1,344  159,940  14.0%         0   1,921       2,002     met
      --limits 16             501       2,051   70,610  62.0%         0   3,490       3,565  missed
      --limits 1000             5       2,393   24,430  86.9%         0     259     124,208     met

      recommended  --limits 1000
      cost         24,430 ns, which saves 86.9% of a plain queue's
      waiting      p99 259 ns, within 2,500
      longest      124,208 ns

      """

    flags = "--wait-ns 2500 --percentile 99 --try-limits 4,16,1000 --no-passive"
    expect run_command("tune d.json {flags}") == CommandResult { stdout }
  })
}

test "a recommendation that starves most threads shows their wait" with scenarios {
  with_tool(() => {
    describe(two_sockets.machine, two_sockets.workload)
    flags = "--wait-ns 25000 --percentile 99 --try-limits 64,10000 --no-passive"
    report = run_command("tune d.json {flags}").stdout
    expect report.contains("recommended  --limits 10000,10000\n")
    expect report.ends_with("p99 1,277 ns, within 25,000\nlongest      1,832,085 ns\n")
    expect column(report, "longest ns").last() == "1,832,085"
  })
}

// Several seeds

test "tune drops a setting that only met the target with a lucky seed" with scenarios {
  with_tool(() => {
    describe(sockets(3), Workload { turns: 40, think_ns: 150, data: [three_of_eight] })
    one = """
      setting      socket moves  core moves  cost ns  saved  timeouts  longest ns  target
      plain queue            68          37    7,170   0.0%         0       1,665     met
      --limits 2             61          47    6,570   8.4%         0       1,928     met
      --limits 4             53          55    5,850  18.4%         0       1,614     met
      --limits 8             41          60    4,700  34.4%         0       2,344     met

      recommended  --limits 8
      cost         4,700 ns, which saves 34.4% of a plain queue's
      waiting      longest 2,344 ns, within 2,350

      """

    four = """
      seeds 1 to 4, taken together

      setting      socket moves  core moves  cost ns  saved  timeouts  longest ns           target
      plain queue           275         158   29,080   0.0%         0       1,961              met
      --limits 2            256         177   27,370   5.9%         0       2,272              met
      --limits 4            224         199   24,390  16.1%         0       1,945              met
      --limits 8            152         255   17,750  39.0%         0       2,373  missed (seed 4)

      recommended  --limits 4
      cost         24,390 ns, which saves 16.1% of a plain queue's
      waiting      longest 1,945 ns, within 2,350

      """

    tune = "tune d.json --try-limits 2,4,8 --no-passive"
    expect run_command("{tune} --wait-ns 2350 --seeds 1") == CommandResult { stdout: one }
    expect run_command("{tune} --wait-ns 2350 --seeds 4") == CommandResult { stdout: four }

    // The first seed alone would meet this target.
    missed = run_command("{tune} --wait-ns 1700 --seeds 4")
    expect missed.exit_code == 1 and missed.stdout.starts_with("seeds 1 to 4, taken together\n\n")
    expect missed.stdout.ends_with(
      "closest  --limits 4\nwaiting  longest 1,945 ns, over 1,700 (seed 2)\n"
    )
  })
}

test "tune doesn't recommend a setting that one seed alone would miss with" with scenarios {
  set_time_limit(120s)
  with_tool(() => {
    var workload = with_kinds.workload
    workload.kind("net").wait_ns = 8900
    describe(with_kinds.machine, workload)
    flags = "--wait-ns 25000 --percentile 99 --no-passive --seeds 8"
    report = run_command("tune d.json {flags}").stdout
    expect report.contains("recommended  --limits 4\n")
    expect column(report, "target") == ["met", "met", "met", "missed (seed 2)", "missed (seed 1)"]
  })
}

test "a row names the first seed that missed, even if its pooled wait is within" with scenarios {
  with_tool(() => {
    describe(sockets(3), Workload { turns: 60, think_ns: 150, seed: 999, data: [three_of_eight] })
    stdout = """
      seeds 999 to 1002, taken together

      setting      socket moves  core moves  cost ns  saved  timeouts  p90 ns  longest ns              target
      plain queue           407         253   43,230   0.0%         0   1,495       1,673                 met
      --limits 2            393         266   41,960   2.9%         0   1,698       2,037                 met
      --limits 4            372         268   39,880   7.7%         0   1,705       1,984                 met
      --limits 8            236         359   27,190  37.1%         0   2,120       2,490  missed (seed 1001)

      recommended  --limits 4
      cost         39,880 ns, which saves 7.7% of a plain queue's
      waiting      p90 1,705 ns, within 2,150
      longest      1,984 ns

      """

    flags = "--wait-ns 2150 --percentile 90 --try-limits 2,4,8 --no-passive --seeds 4"
    expect run_command("tune d.json {flags}") == CommandResult { stdout }
  })
}

test "tune takes each kind's percentile from all the seeds' turns" with scenarios {
  with_tool(() => {
    describe(sockets(3), Workload {
      turns: 60,
      think_ns: 100,
      seed: 999,
      data: [three_of_eight],
      kinds: [
        Kind { name: "pool", cores: [0, 1, 2, 3, 4] },
        Kind { name: "net", cores: [5], wait_ns: 2000, data: [Access { read: 2 }] },
      ],
    })

    stdout = """
      seeds 999 to 1001, taken together

      setting      socket moves  core moves  cost ns  saved  timeouts  pool turns  net turns  pool p90 ns  net p90 ns  longest ns             target
      plain queue           298         165   31,450   0.0%         0         150         30        1,527       1,617       1,673                met
      --limits 2            290         172   30,720   2.3%         0         151         29        1,757       1,732       2,012                met
      --limits 8            184         231   20,710  34.1%         0         151         29        2,265       2,202       2,779  missed (seed 999)

      recommended  --limits 2
      cost         30,720 ns, which saves 2.3% of a plain queue's
      waiting      pool p90 1,757 ns, within 5,000
      waiting      net p90 1,732 ns, within 2,000
      longest      2,012 ns

      """

    flags = "--wait-ns 5000 --percentile 90 --try-limits 2,8 --no-passive --seeds 3"
    expect run_command("tune d.json {flags}") == CommandResult { stdout }
  })
}

test "a kind has to have a turn in every trial" with scenarios {
  with_tool(() => {
    describe(sockets(2), Workload {
      turns: 20,
      data: [all_of(1)],
      kinds: [
        Kind { name: "near", cores: [0, 1] },
        Kind { name: "far", cores: [2], think_ns: 3000 },
      ],
    })

    stdout = """
      seeds 1 to 6, taken together

      setting      socket moves  core moves  cost ns  saved  timeouts  near turns  far turns  near longest ns  far longest ns           target
      plain queue             2         112    1,320   0.0%         0         119          1              400             163  missed (seed 1)
      --limits 64             1         113    1,230   6.8%         0         119          1              110             823  missed (seed 1)

      closest  plain queue
      waiting  near longest 400 ns, within 2,500 (seed 2)
      waiting  far had no turn (seed 1)

      """

    flags = "--wait-ns 2500 --try-limits 64 --no-passive --seeds 6"
    expect run_command("tune d.json {flags}") == no_setting_met(stdout)
  })
}

test "the closest setting goes by single trials, and shows each kind's worst" with scenarios {
  with_tool(() => {
    describe(sockets(3), Workload {
      turns: 60,
      think_ns: 600,
      seed: -3,
      data: [three_of_eight],
      kinds: [
        Kind { name: "pool", cores: [0, 1, 2, 3, 4] },
        Kind { name: "net", cores: [5], wait_ns: 300 },
      ],
    })

    stdout = """
      seeds -3 to -1, taken together

      setting      socket moves  core moves  cost ns  saved  timeouts  pool turns  net turns  pool p50 ns  net p50 ns  longest ns            target
      plain queue           297         195   31,650   0.0%         0         147         33          816         694       1,524  missed (seed -3)
      --limits 1            329         162   34,520  -9.1%         0         149         31          839         784       1,856  missed (seed -3)
      --limits 2            277         214   29,840   5.7%         0         147         33          701         663       1,945  missed (seed -3)
      --limits 4            266         225   28,850   8.8%         0         147         33          685         656       1,647  missed (seed -3)

      closest  --limits 2
      waiting  pool p50 707 ns, within 3,000 (seed -1)
      waiting  net p50 663 ns, over 300 (seed -2)

      """

    flags = "--wait-ns 3000 --percentile 50 --try-limits 1,2,4 --no-passive --seeds 3"
    expect run_command("tune d.json {flags}") == no_setting_met(stdout)
  })
}

// The warning of cold caches

test "tune warns that a large region's caches never warmed up" with scenarios {
  with_tool(() => {
    var workload = two_sockets.workload
    workload.data[1].lines = 1_000_000
    describe(two_sockets.machine, workload)
    flags = "--wait-ns 25000 --percentile 99 --try-limits 16,64 --no-passive"
    result = run_command("tune d.json {flags}")
    expect result.exit_code == 0 and result.stdout.contains("recommended  --limits 64,16\n")
    expect result.stdout.lines().last()
      == "warning      58,383 of 70,000 reads and writes were free first touches; try more turns"
  })
}

test "the warning counts first reads and first writes, in every trial" with scenarios {
  with_tool(() => {
    describe(sockets(3), Workload {
      turns: 400,
      think_ns: 150,
      data: [all_of(1), Region { lines: 1000, touched: 3 }],
      kinds: [
        Kind { name: "put", cores: [0, 3] },
        Kind { name: "get", cores: [1, 4], data: [Access {}, Access { read: 4 }] },
      ],
    })

    stdout = """
      seeds 1 to 2, taken together

      setting      socket moves  core moves  cost ns  saved  timeouts  put turns  get turns  put longest ns  get longest ns  target
      plain queue         1,016         275  104,350   0.0%         0        391        409           1,253           1,346     met
      --limits 4            889         305   91,950  11.9%         0        395        405           2,010           1,884     met
      --limits 16           847         335   88,050  15.6%         0        391        409           4,487           4,298     met

      recommended  --limits 16
      cost         88,050 ns, which saves 15.6% of a plain queue's
      waiting      put longest 4,487 ns, within 10,000
      waiting      get longest 4,298 ns, within 10,000
      warning      1,526 of 3,200 reads and writes were free first touches; try more turns

      """

    flags = "--wait-ns 10000 --try-limits 4,16 --no-passive --seeds 2"
    expect run_command("tune d.json {flags}") == CommandResult { stdout }
  })
}

test "there's no warning until over a tenth of the touches are first ones" with scenarios {
  with_tool(() => {
    describe(sockets(3), Workload { turns: 10, data: [all_of(2)] })
    stdout = """
      setting      socket moves  core moves  cost ns  saved  timeouts  longest ns  target
      plain queue             6          12      720   0.0%         0         960     met
      --limits 4              4          14      540  25.0%         0         960     met

      recommended  --limits 4
      cost         540 ns, which saves 25.0% of a plain queue's
      waiting      longest 960 ns, within 5,000

      """

    tune = "tune d.json --wait-ns 5000 --try-limits 4 --no-passive"
    expect run_command(tune) == CommandResult { stdout }

    describe(sockets(3), Workload { turns: 9, data: [all_of(2)] })
    expect run_command(tune).stdout.lines().last()
      == "warning      2 of 18 reads and writes were free first touches; try more turns"
  })
}
