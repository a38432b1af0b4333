import json
import ./description { Access, KindEntry, Level, Region }
import ./hierarchy { CoreCount }
import ./wait_list { Sidelining }

const small: [u8] = embed "../examples/small.json"

// A move costs `farthest_ns` between the outermost units, and less at each level inside them.
fn describe(counts: [CoreCount], workload: Workload, farthest_ns: Int = 100) -> Description {
  levels = List.filled_by(counts.size, at => Level {
    name: "unit",
    count: counts[at],
    transfer_ns: farthest_ns / (at + 1),
  })

  description.parse("\{\"machine\": {json.encode(levels)}, \"workload\": {json.encode(workload)}}")
}

fn holders(journal: Journal) -> List<Core> { journal.turns.map(turn => turn.request.core) }

const one_line = Region { lines: 1, touched: 1 }

// A line's first touch is free, so about half of a short trial's turns move nothing.
const often_new = Region { lines: 12, touched: 1 }

// Works out the cost again from the order alone, with the small machine's shape written out.
fn plain_cost(journal: Journal) -> Int {
  touches = journal.caches.touches
  var cost = 0
  for index, touch in touches {
    previous = touches[..index].last_where(earlier => earlier.line == touch.line) else continue
    (from, to) = (previous.core, touch.core)
    cost += if from / 6 != to / 6 {
      100
    } else if from / 3 != to / 3 {
      30
    } else if from != to {
      10
    } else {
      0
    }
  }

  cost
}

test "in any order of threads, turns don't overlap, and cost what their order says" {
  policy = each(
    Policy {},
    Policy { limits: [4, 2] },
    Policy { limits: [9, 9], sidelining: Sidelining { active: 1, rotate: 3 } },
  )

  // With no time to think, threads arrive, time out and hand over at the same instants.
  source = each(copy small, small.replace(`"think_ns": 20`, `"think_ns": 0`).replace("900", "150"))
  journal = simulate(only: [], () => run(description.parse(source), policy)).journal
  turns = journal.turns
  expect turns.size == 40 and journal.caches.touches.size == 80
  expect journal.caches.cost_ns == plain_cost(journal)
  for index, turn in turns {
    expect turn.request.asked_ns <= turn.request.queued_ns <= turn.began_ns
    expect journal.caches.touches[2 * index..2 * index + 2].all(
      touch => touch.core == turn.request.core
    )
    if turns.get(index + 1) is some(next) {
      // The next turn begins the moment that the lock is free and its thread is there.
      expect next.began_ns == max(turn.began_ns + 50 + turn.transfer_ns, next.request.queued_ns)
    }
  }
}

test "a wait goes on through its timeouts" {
  journal = run(description.parse(small.replace("900", "60")), Policy { limits: [8, 8] }).journal
  expect journal.timeouts() > 0
  for turn in journal.turns {
    expect turn.began_ns - turn.request.queued_ns <= 60
    expect turn.wait_ns() >= 60 * turn.request.timeouts
  }
}

test "a lone thread never waits, and moves nothing" {
  journal = run(description.parse(small.replace("0, 1, 2, 3, 6, 9", "7")), Policy {
    limits: [1, 1],
  }).journal

  expect journal.turns.size == 40 and journal.turns.all(turn => turn.wait_ns() == 0)
  expect journal.caches.cost_ns == 0
}

test "two threads that never pause alternate, even if only transfers take time" {
  workload = Workload { turns: 10, hold_ns: 0, think_ns: 0, data: [one_line] }
  journal = simulate(only: [], () => run(describe([2], workload), Policy {})).journal
  expect journal.caches.moves == [9]
}

type Few = Int where 1 <= it <= 3

// No data, lines that are nearly always new and so free, and a line that moves at each handoff.
const kinds_of_data: List<List<Region>> = [[], [Region { lines: 1 << 32, touched: 2 }], [one_line]]

test "threads that never pause are always in line, however short the turns are" (
  sockets: Few,
  width: Few,
  limit: Few,
  is_held: Bool,
) {
  workload = Workload { turns: 40, hold_ns: Int(is_held), think_ns: 0, data: each(kinds_of_data) }
  machine = describe([sockets, width], workload)
  order = holders(simulate(only: [], () => run(machine, Policy { limits: [limit] })).journal)
  expect Set.of(order).size == sockets * width

  // So a socket can only go past its limit at the end, when the others have no requests left.
  runs = order.chunks_by(core => core / width).map(turns => turns.size)
  expect runs[..runs.size - 1].all(length => length <= limit)

  // Until then, a socket with a neighbor to pass to gets all of its turns.
  if sockets > 1 and width > 1 { expect runs[..10].all(length => length == limit) }
}

test "a plain queue's cost doesn't depend on the order in which the host starts the threads" {
  machine = describe([2, 2], Workload { turns: 12, hold_ns: 50, think_ns: 0, data: [one_line] })
  cost_ns = run(machine, Policy {}).journal.caches.cost_ns
  expect simulate(only: [], () => run(machine, Policy {})).journal.caches.cost_ns == cost_ns
}

fn policy_of(limit: Few?, active: Few?) -> Policy {
  Policy {
    limits: if limit is some(most) { [most] } else { [] },
    sidelining: active.map(count => Sidelining { active: count, rotate: 2 }),
  }
}

test "the description decides the whole record, whatever ties it has" (
  sockets: Few,
  width: Few,
  limit: Few?,
  active: Few?,
  seed: Int,
) {
  // Each of these has many ties. With a patience of 151, threads time out together, but never as a
  // turn ends. In the last three they do, and the very last has turns that take no time as well.
  workload = each(
    Workload { turns: 20, hold_ns: 0, think_ns: 0, data: [], seed },
    Workload { turns: 20, hold_ns: 50, think_ns: 0, data: [one_line], seed },
    Workload { turns: 20, hold_ns: 1, think_ns: 2, data: [], seed },
    Workload { turns: 20, hold_ns: 100, think_ns: 0, patience_ns: 151, data: [], seed },
    Workload { turns: 20, hold_ns: 100, think_ns: 0, patience_ns: 100, data: [], seed },
    Workload { turns: 20, hold_ns: 1, think_ns: 1, patience_ns: 2, data: [], seed },
    Workload { turns: 20, hold_ns: 0, think_ns: 0, patience_ns: 50, data: [often_new], seed },
  )

  machine = describe([sockets, width], workload)
  policy = policy_of(limit, active)
  turns = run(machine, policy).journal.turns
  expect simulate(only: [], () => run(machine, policy)).journal.turns == turns
}

test "the seed decides the order of threads that ask at once, and any order can come up" {
  orders = List.filled_by(60, seed => {
    workload = Workload { turns: 3, hold_ns: 1, think_ns: 0, data: [], seed }
    holders(run(describe([3], workload), Policy {}).journal)
  })

  expect Set.of(orders).size == 6
}

test "another seed gives other pauses and other lines" {
  [one, other] = [1, 2].map(seed => {
    data: List<Region> = [Region { lines: 1000, touched: 1 }]
    run(
      describe([1], Workload { turns: 5, hold_ns: 1, think_ns: 1000, data, seed }),
      Policy {},
    ).journal
  }) else panic("there are two seeds")

  expect one.turns.map(turn => turn.began_ns) != other.turns.map(turn => turn.began_ns)
  expect one.caches.touches != other.caches.touches
}

test "a waiter whose patience runs out as a turn ends still holds a group to its limit" (
  seed: Int,
) {
  // Core 2 is alone in its socket, and waits for exactly the other socket's two turns.
  workload = Workload {
    turns: 12,
    hold_ns: 100,
    think_ns: 0,
    patience_ns: 200,
    data: [],
    cores: [0, 1, 2],
    seed,
  }

  machine = describe([2, 2], workload)
  journal = simulate(only: [], () => run(machine, Policy { limits: [2] })).journal
  waits = journal.turns.filter(turn => turn.request.core == 2).map(turn => turn.wait_ns())
  expect waits[1..4] == [200, 200, 200] and journal.timeouts() == 0
}

test "a passive waiter whose patience runs out as a turn ends is still rotated in" {
  // The third to ask rests. The second overtakes it, and the first would too, but for the rotation.
  workload = Workload { turns: 4, hold_ns: 100, think_ns: 0, patience_ns: 200, data: [] }
  policy = Policy { sidelining: Sidelining { active: 1, rotate: 1 } }
  journal = simulate(only: [], () => run(describe([3], workload), policy)).journal
  expect journal.turns.map(turn => turn.request.queued_ns) == [0, 0, 0, 100]
  expect journal.timeouts() == 0
}

type Doing = pausing(until: Int) | waiting(deadline: Int) | holding(until: Int) | finished

// `request` is none between a thread's turn and its asking for the next.
data ModelThread { kind: Kind, rng: random.Rng, doing: Doing = :finished, request: Request? = none }

// Plays a trial out with no threads and no pacer, by the order that NOTES.md gives for a
// nanosecond. It draws from the same seeds. Every core has a thread, and every attempt a deadline.
type Model {
  workload: Workload,
  lock: Lock,
  journal: Journal,
  threads: List<ModelThread>,
  rng: random.Rng,
  baton: Baton? = none,
  request_count: Size = 0,
  now: Int = 0,
}

fn model_turns(machine: Description, policy: Policy) -> List<Turn> {
  workload = machine.workload
  var model = Model {
    workload,
    lock: policy.new_lock(machine.hierarchy),
    journal: Journal.new(machine),
    threads: machine.cores.map(core => ModelThread {
      kind: machine.kind_of(core),
      rng: generator(workload, core + 1),
    }),
    rng: generator(workload, 0),
  }

  for core in machine.cores { model.pause(core) }
  var queues = model.lock.new_queues(policy.sidelining)
  with Queues = edit queues {
    while model.journal.turns.size < workload.turns { model.play_nanosecond() }
  }

  model.journal.turns
}

fn Model.play_nanosecond(edit self) {
  @join_all()
  _ = @end_turn()
  for core in @cores_that_are(:waiting(@now)) { @time_out(core) }
  @join_all()
  while @end_turn() { @join_all() }
  @now += 1
}

fn Model.cores_that_are(self, doing: Doing) -> List<Core> {
  List<Core>.filled_by(@threads.size, core => core).filter(core => @threads[core].doing == doing)
}

fn Model.pause(edit self, core: Core) {
  edit thread = @threads[core]
  thread.doing = :pausing(@now + thread.rng.below(2 * thread.kind.think_ns + 1))
}

fn Model.join_all(edit self) {
  while @rng.choice(@cores_that_are(:pausing(@now))) is some(core) {
    if @threads[core].request is none and @request_count < @workload.turns {
      @request_count += 1
      @threads[core].request = Request { core, asked_ns: @now, queued_ns: @now, timeouts: 0 }
    }

    if edit @threads[core].request is some(request) {
      request.queued_ns = @now
      @threads[core].doing =
        :waiting(@now + (@threads[core].kind.patience_ns else panic("it has a patience")))
      if @lock.join(core) is some(successor) { @begin_turn(successor) }
    } else {
      @threads[core].doing = :finished
    }
  }
}

fn Model.time_out(edit self, core: Core) {
  if @lock.stop_waiting(core) is not none { panic("a chosen waiter has begun its turn") }
  edit request = @threads[core].request else panic("a waiter has asked")
  request.timeouts += 1
  @pause(core)
}

fn Model.begin_turn(edit self, core: Core) {
  @baton = @lock.stop_waiting(core)
  request = @threads[core].request.take() else panic("a waiter has asked")
  transfer_ns = @journal.add_turn(request, @now)
  @threads[core].doing = :holding(@now + @threads[core].kind.hold_ns + transfer_ns)
}

// Returns whether a turn was due to end.
fn Model.end_turn(edit self) -> Bool {
  [core] = @cores_that_are(:holding(@now)) else return false
  baton = @baton.take() else panic("the holder has the baton")
  if @lock.release(core, baton) is some(successor) { @begin_turn(successor) }
  @pause(core)
  true
}

type Brief = Int where 0 <= it <= 2
type Patience = Int where 1 <= it <= 8

test "threads settle their ties in the order that a plain model does" (
  sockets: Few,
  width: Few,
  limit: Few?,
  active: Few?,
  hold_ns: Brief,
  think_ns: Brief,
  patience_ns: Patience,
  seed: Int,
) {
  // Every time is a few nanoseconds at most, so ties of all kinds are common.
  workload = Workload { turns: 20, hold_ns, think_ns, patience_ns, data: [often_new], seed }
  machine = describe([sockets, width], workload, farthest_ns: 2)
  policy = policy_of(limit, active)
  expect simulate(only: [], () => run(machine, policy)).journal.turns
    == model_turns(machine, policy)
}

data OwnTimes { hold_ns: Brief?, think_ns: Brief?, patience_ns: Patience? }

fn OwnTimes.entry(self, name: Str, cores: [Core]) -> KindEntry {
  KindEntry { name, cores, hold_ns: @hold_ns, think_ns: @think_ns, patience_ns: @patience_ns }
}

test "each kind keeps to its own times, as in the plain model" (
  first: OwnTimes,
  second: OwnTimes,
  limit: Few?,
  active: Few?,
  seed: Int,
) {
  kinds: List<KindEntry> = [first.entry("a", [0]), second.entry("b", [1, 2, 3])]
  workload = Workload {
    turns: 20,
    hold_ns: 3,
    think_ns: 3,
    patience_ns: 9,
    data: [often_new],
    kinds,
    seed,
  }

  machine = describe([2, 2], workload, farthest_ns: 2)
  policy = policy_of(limit, active)
  expect simulate(only: [], () => run(machine, policy)).journal.turns
    == model_turns(machine, policy)
}

test "kinds that replace nothing give the record that their cores give" {
  kinds = `"kinds": [{"name": "a", "cores": [9, 1]}, {"name": "b", "cores": [6, 0, 3, 2]}]`
  source = each(copy small, small.replace(`"think_ns": 20`, `"think_ns": 0`))
  policy = each(Policy {}, Policy { limits: [4, 2] })
  by_cores = run(description.parse(source), policy).journal
  machine = description.parse(source.replace(`"cores": [0, 1, 2, 3, 6, 9]`, kinds))
  by_kinds = run(machine, policy).journal
  expect machine.kinds.size == 2
  expect by_kinds.turns == by_cores.turns and by_kinds.caches.touches == by_cores.caches.touches
}

test "a turn reads and then writes from the usual start, whatever other kinds leave untouched" {
  data: List<Region> = [Region { lines: 7, touched: 3 }]
  usual = Workload { turns: 20, hold_ns: 1, think_ns: 0, data }
  kinds: List<KindEntry> = [
    KindEntry { name: "idle", cores: [0], data: [Access {}] },
    KindEntry { name: "busy", cores: [1], data: [Access { read: 2, write: 1 }] },
  ]

  plain = run(describe([2], usual), Policy {}).journal
  journal = run(describe([2], Workload { ..usual, kinds }), Policy {}).journal
  expect journal.caches.touches.size == 30
  for index, core in holders(journal) {
    if core == 0 { continue }
    touches = journal.touches_of(index)
    expect touches.map(touch => touch.is_write) == [false, false, true]
    expect touches.map(touch => touch.line) == plain.touches_of(index).map(touch => touch.line)
  }
}
