// The reports and traces of `run`.
import server/scenarios { CommandResult, read_file, run_command }
import ../main { refused, with_tool }
import ./sample {
  Access, Kind, Region, Workload, all_of, describe, duet, flat, scattered, six_turns, small,
  sockets,
}

test "run reports the transfers and the waits" with scenarios {
  with_tool(() => {
    describe(sockets(1), duet)
    stdout = """
      setting   --limits 8 --active 1 --rotate 16
      threads   2
      turns     5 in 1,450 ns
      timeouts  0
      wait ns   median 350, p99 350, longest 350

      moved to another  lines  ns each  cost ns
      socket               12      100    1,200
      core                  0       10        0
      total                12             1,200

      """

    expect run_command("run d.json --limits 8 --active 1") == CommandResult { stdout }
  })
}

test "run reports three levels, with timeouts and a passive list" with scenarios {
  with_tool(() => {
    describe(small.machine, scattered)
    stdout = """
      setting   --limits 3,2 --active 1 --rotate 16
      threads   6
      turns     60 in 9,766 ns
      timeouts  18
      wait ns   median 673, p99 4,428, longest 4,428

      moved to another  lines  ns each  cost ns
      socket               54      100    5,400
      cluster              41       30    1,230
      core                 13       10      130
      total               108             6,760

      """

    expect run_command("run d.json --limits 3,2 --active 1") == CommandResult { stdout }
  })
}

test "the largest numbers stand for no limit" with scenarios {
  with_tool(() => {
    most = Int.max_value()
    flags = "--limits {most},{most} --active {most} --rotate {most}"
    expect run_command("run small.json {flags}").exit_code == 0
  })
}

test "a trace has a row for each turn, and never replaces the description" with scenarios {
  with_tool(() => {
    describe(sockets(1), duet)
    expect run_command("run d.json --trace order.csv").exit_code == 0
    saved = read_file("order.csv") else panic("the trace was saved")
    rows = saved.lines()
    expect rows.size == 6
      and rows[0] == "core,asked_ns,queued_ns,began_ns,timeouts,transfer_ns,lines"
    expect rows[3][1..].starts_with(",50,50,400,0,300,")

    expect run_command("run d.json --trace ./d.json")
      == refused("--trace would overwrite the description")
    expect run_command("run d.json --trace nowhere/order.csv").exit_code == 3
  })
}

// Ties between a handoff and a timeout

const no_moves = """
  moved to another  lines  ns each  cost ns
  core                  0       10        0
  total                 0                 0
  """

test "a waiter that's chosen as its patience runs out has no timeout" with scenarios {
  (patience_ns, timeouts) = each((100, 0), (99, 999), (50, 999))
  with_tool(() => {
    describe(flat(2), Workload { turns: 1000, patience_ns, data: [] })
    stdout = """
      setting   plain queue
      threads   2
      turns     1,000 in 100,000 ns
      timeouts  {timeouts}
      wait ns   median 100, p99 100, longest 100

      {no_moves}

      """

    expect run_command("run d.json") == CommandResult { stdout }
  })
}

test "the waiters that aren't chosen as their patience runs out all time out" with scenarios {
  flags = each("", "--active 1 --rotate 2")
  with_tool(() => {
    describe(flat(20), Workload { turns: 20, patience_ns: 100, data: [] })
    stdout = """
      setting   {if flags.is_empty() { "plain queue" } else { flags }}
      threads   20
      turns     20 in 2,000 ns
      timeouts  171
      wait ns   median 900, p99 1,900, longest 1,900

      {no_moves}

      """

    expect run_command("run d.json {flags}") == CommandResult { stdout }
  })
}

// Kinds of thread

const writer_and_reader = Workload {
  turns: 10,
  data: [all_of(1), all_of(2)],
  kinds: [
    Kind {
      name: "writer",
      cores: [0],
      hold_ns: 300,
      data: [Access { write: 1 }, Access { read: 2 }],
    },
    Kind {
      name: "reader",
      cores: [2],
      patience_ns: 200,
      data: [Access { read: 1 }, Access { read: 2 }],
    },
  ],
}

test "run reports each kind's turns, timeouts, cost and waits" with scenarios {
  with_tool(() => {
    describe(sockets(2), writer_and_reader)
    stdout = """
      setting   plain queue
      threads   2
      turns     10 in 3,100 ns
      timeouts  5
      wait ns   median 200, p99 600, longest 600

      moved to another  lines  ns each  cost ns
      socket               11      100    1,100
      core                  0       10        0
      total                11             1,100

      kind    threads  turns  timeouts  cost ns  median ns  p99 ns  longest ns
      writer        1      5         0      700        200     200         200
      reader        1      5         5      400        400     600         600

      """

    expect run_command("run d.json") == CommandResult { stdout }
  })
}

test "with kinds, a trace has the lines written, the lines read and the kind" with scenarios {
  with_tool(() => {
    describe(sockets(2), Workload { ..writer_and_reader, turns: 3 })
    expect run_command("run d.json --trace order.csv").exit_code == 0
    expect read_file("order.csv") == """
      core,asked_ns,queued_ns,began_ns,timeouts,transfer_ns,lines,reads,kind
      2,0,0,0,0,0,,0 2 1,reader
      0,0,0,100,0,300,0,1 2,writer
      2,100,500,700,2,100,,0 1 2,reader

      """
  })
}

test "nearest and farthest go by the hierarchy, even if a far move is cheaper" with scenarios {
  with_tool(() => {
    describe(sockets(2, socket_ns: 10, core_ns: 100), Workload {
      turns: 9,
      data: [all_of(1), all_of(1)],
      kinds: [
        Kind { name: "writer", cores: [1] },
        Kind { name: "near", cores: [0], data: [Access { read: 1 }, Access {}] },
        Kind { name: "far", cores: [2], data: [Access { read: 1 }, Access {}] },
      ],
    })

    stdout = """
      setting   plain queue
      threads   3
      turns     9 in 1,250 ns
      timeouts  0
      wait ns   median 220, p99 310, longest 310

      moved to another  lines  ns each  cost ns
      socket                5       10       50
      core                  3      100      300
      total                 8               350

      kind    threads  turns  timeouts  cost ns  median ns  p99 ns  longest ns
      writer        1      3         0       30        310     310         310
      near          1      3         0      300        220     220         220
      far           1      3         0       20        310     310         310

      """

    expect run_command("run d.json") == CommandResult { stdout }
  })
}

test "run shows no waits for a kind that had no turn" with scenarios {
  with_tool(() => {
    describe(sockets(3, socket_ns: 10, core_ns: 100), Workload {
      turns: 5,
      data: [all_of(2)],
      kinds: [
        Kind { name: "lookup", cores: [0, 1, 2, 4, 5], data: [Access { read: 2 }] },
        Kind { name: "late", cores: [3] },
      ],
    })

    stdout = """
      setting   plain queue
      threads   6
      turns     5 in 1,120 ns
      timeouts  0
      wait ns   median 400, p99 820, longest 820

      moved to another  lines  ns each  cost ns
      socket                2       10       20
      core                  6      100      600
      total                 8               620

      kind    threads  turns  timeouts  cost ns  median ns  p99 ns  longest ns
      lookup        5      5         0      620        400     820         820
      late          1      0         0        0          -       -           -

      """

    expect run_command("run d.json") == CommandResult { stdout }
  })
}

// Several seeds

test "run takes several seeds' trials together" with scenarios {
  with_tool(() => {
    describe(sockets(2), six_turns)
    stdout = """
      seeds 1 to 3, taken together

      setting   plain queue
      threads   4
      turns     18 in 2,760 ns
      timeouts  0
      wait ns   median 300, p99 600, longest 600

      moved to another  lines  ns each  cost ns
      socket                9      100      900
      core                  6       10       60
      total                15               960

      """

    expect run_command("run d.json --seeds 3") == CommandResult { stdout }
  })
}

test "run takes each kind's turns together too, and counts its threads once" with scenarios {
  with_tool(() => {
    describe(sockets(2), Workload {
      turns: 12,
      think_ns: 50,
      seed: -1,
      data: [Region { lines: 4, touched: 2 }],
      kinds: [
        Kind { name: "update", cores: [0, 2], hold_ns: 200 },
        Kind { name: "lookup", cores: [1, 3], patience_ns: 400, data: [Access { read: 3 }] },
      ],
    })

    stdout = """
      seeds -1 to 0, taken together

      setting   --limits 2
      threads   4
      turns     24 in 6,617 ns
      timeouts  17
      wait ns   median 577, p99 1,427, longest 1,427

      moved to another  lines  ns each  cost ns
      socket               28      100    2,800
      core                 17       10      170
      total                45             2,970

      kind    threads  turns  timeouts  cost ns  median ns  p99 ns  longest ns
      update        2     12         0    1,750        561     808         808
      lookup        2     12        17    1,220        941   1,427       1,427

      """

    expect run_command("run d.json --limits 2 --seeds 2") == CommandResult { stdout }
  })
}
