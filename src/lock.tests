import random
import ./hierarchy { CoreCount }

fn lock_of(counts: [CoreCount], limits: [Count]) -> Lock {
  Lock.new(Hierarchy.of(counts) else panic("the machine is small"), limits)
}

fn Lock.take_turn(self, core: Core) -> Baton {
  @stop_waiting(core) else panic("core {core} should have been offered the lock")
}

// Returns who gets the first `turns` turns, if the cores join in order, and again after each turn.
fn order_of_turns(
  lock: Lock,
  cores: [Core],
  turns: Size,
  sidelining: Sidelining? = none,
) -> List<Core> {
  var queues = lock.new_queues(sidelining)
  with Queues = edit queues {
    for core in cores { _ = lock.join(core) }
    var next = cores[0]
    List.filled_by(turns, _ => {
      holder = next
      successor = lock.release(holder, lock.take_turn(holder))
      next = lock.join(holder) else successor else panic("someone waits")
      holder
    })
  }
}

test "a lock with no groups is first come, first served" {
  expect order_of_turns(lock_of([4], []), [2, 0, 3], 7) == [2, 0, 3, 2, 0, 3, 2]
}

test "neighbors go first, until their group reaches its limit" {
  expect order_of_turns(lock_of([2, 2], [3]), [0, 2, 1, 3], 9) == [0, 1, 0, 2, 3, 2, 1, 0, 1]
}

test "each level has a limit of its own" {
  expect order_of_turns(lock_of([2, 2, 2], [5, 2]), [0, 4, 2, 6, 1, 5, 3, 7], 12)
    == [0, 1, 2, 3, 0, 4, 5, 6, 7, 4, 2, 3]
}

test "a cluster that's out of turns yields to another socket, though its own has turns left" {
  expect order_of_turns(lock_of([2, 2, 2], [100, 2]), [0, 1, 4], 6) == [0, 1, 4, 0, 1, 4]
}

test "a socket that has no rival goes past its limit, and still keeps its clusters' turns together" {
  expect order_of_turns(lock_of([2, 2, 2], [1, 3]), [0, 2, 1, 3], 9) == [0, 1, 0, 2, 3, 2, 1, 0, 1]
}

test "a group's surplus threads rest until they're rotated in" {
  expect order_of_turns(lock_of([1, 4], [9]), [0, 1, 2, 3], 8, Sidelining { active: 1, rotate: 3 })
    == [0, 1, 0, 1, 2, 0, 2, 0]
}

test "the lock passes over a group whose only waiter timed out" {
  lock = lock_of([3, 2], [1])
  var queues = lock.new_queues(none)
  with Queues = edit queues {
    expect [0, 2, 4].map(core => lock.join(core)) == [0, none, none]
    expect lock.stop_waiting(2) is none
    expect lock.release(0, lock.take_turn(0)) == 4
    expect lock.is_offered(4) and not lock.is_offered(5)
    expect lock.release(4, lock.take_turn(4)) is none
    expect lock.join(2) == 2
  }
}

test "the interleavings that the claims are about have the same turns as calls of the lock" {
  lock = lock_of([2, 2], [1])

  // Core 0 takes the free lock, the others join, and core 2 times out. Core 0 then hands over to
  // core 3, which hands over to core 1.
  steps: List<(Core, Size)> = [(0, 5), (1, 1), (2, 3), (3, 2), (0, 5), (3, 6), (1, 2)]
  schedule = steps.flat_map(((core, count)) => List.filled(count, core))
  expect interleave(lock, none, schedule).turns == [0, 3, 1]
  expect order_of_turns(lock, [0, 1, 3], 3) == [0, 3, 1]
}

// The next tests run the lock's real steps in every possible order. Threads ask again and again,
// and may give up at any moment. That has finitely many states, so the search is complete.

// A waiter `is_owed` the next turn's fairness if it was already waiting when the last turn ended.
type Thread = idle | joining(Errand) | waiting(is_owed: Bool) | holding(Baton) | releasing(Errand)

// `streaks` has the consecutive turns of `last_holder`'s groups, counted as far as their limits.
type World { queues: List<Queue>, threads: List<Thread>, last_holder: Core, streaks: List<Int> }

// `group_of` has each core's group at each level. It comes from lists of the groups' cores, so the
// rules don't depend on the code's arithmetic.
type Setup { lock: Lock, cores: List<Core>, group_of: List<Map<Core, Size>>, limits: List<Count> }

fn Setup.are_together(self, level: Size, a: Core, b: Core) -> Bool {
  @group_of[level][a] == @group_of[level][b]
}

fn World.new(setup: Setup, sidelining: Sidelining?) -> World {
  World {
    queues: setup.lock.new_queues(sidelining),
    threads: List.filled_by(setup.cores.size, _ => Thread.idle),
    last_holder: 0,
    streaks: List.filled(setup.limits.size, 0),
  }
}

fn World.advance(edit self, setup: Setup, index: Size) {
  core = setup.cores[index]
  lock = setup.lock
  thread = replace(edit @threads[index], :idle)
  if thread is :holding(_) {
    for edit other in @threads {
      if other is :waiting(_) { other = :waiting(true) }
    }
  }

  next: Thread = with Queues = edit @queues {
    match take thread {
      :idle => :joining(lock.step(core, :enlist(lock.leaf_depth())))
      :joining(errand) => :joining(lock.step(core, errand))
      :waiting(_) => match lock.stop_waiting(core) {
        some(baton) => :holding(baton)
        none => :idle
      }
      :holding(baton) => :releasing(lock.step(core, lock.end_turn(core, baton)))
      :releasing(errand) => :releasing(lock.step(core, errand))
    }
  }

  // Whoever is told to wake a successor is told the right one.
  if next is :joining(:done(some(successor))) | :releasing(:done(some(successor))) {
    expect @offered_core() == successor
  }

  if next is :holding(_) { @begin_turn(setup, core) }
  @threads[index] = match take next {
    :joining(:done(_)) => :waiting(false)
    :releasing(:done(_)) => :idle
    other => other
  }
}

fn World.begin_turn(edit self, setup: Setup, core: Core) {
  expect not @threads.any(thread => thread is :holding(_))
  for level, limit in setup.limits {
    streak = if setup.are_together(level, core, @last_holder) { @streaks[level] + 1 } else { 1 }
    for index, thread in @threads {
      if thread is :waiting(true) and not setup.are_together(level, core, setup.cores[index]) {
        expect streak <= limit
      }
    }

    @streaks[level] = min(streak, limit)
  }

  @last_holder = core
}

fn World.offered_core(self) -> Core? {
  for queue in @queues {
    if queue.baton is :offered(core, _) { return core }
  }

  none
}

// Once every call has returned, the lock is held, or offered to a waiter, or free with nobody
// waiting.
fn World.expect_nobody_is_forgotten(self, setup: Setup) {
  if @threads.any(thread => thread is :joining(_) | :releasing(_) | :holding(_)) { return }
  if @offered_core() is some(core) {
    expect setup.cores.find(core) is some(index) and @threads[index] is :waiting(_)
  } else {
    expect @queues[0].baton is :resting(_) and @threads.all(thread => thread is :idle)
  }
}

// Returns the number of states.
fn explore(setup: Setup, sidelining: Sidelining? = none) -> Int {
  var seen = Set<Text>(), pending: List<World> = [World.new(setup, sidelining)]
  while pending.pop() is some(world) {
    world.expect_nobody_is_forgotten(setup)
    for index in 0..setup.cores.size {
      var next = world.forged()
      next.advance(setup, index)
      if seen.add(next.key()) { pending.push(next) }
    }
  }

  seen.size
}

// Branching the search takes a copy of the baton, which only this module could make.
fn Baton.forged(self) -> Baton { Baton { last_holder: @last_holder, turns_left: @turns_left } }

fn Errand.forged(self) -> Errand {
  match self {
    :enlist(depth) => :enlist(depth)
    :survey(depth, baton) => :survey(depth, baton.forged())
    :carry(trip, baton) => :carry(trip, baton.forged())
    :done(successor) => :done(successor)
  }
}

fn World.forged(self) -> World {
  queues = @queues.map(queue => {
    baton: Whereabouts = match queue.baton {
      :elsewhere => :elsewhere
      :lent => :lent
      :offered(core, held) => :offered(core, held.forged())
      :resting(held) => :resting(held.forged())
    }

    Queue { is_leaf: queue.is_leaf, waiters: queue.waiters, baton }
  })

  threads: List<Thread> = @threads.map(thread => match thread {
    :idle => Thread.idle
    :joining(errand) => :joining(errand.forged())
    :waiting(is_owed) => :waiting(is_owed)
    :holding(baton) => :holding(baton.forged())
    :releasing(errand) => :releasing(errand.forged())
  })

  World { queues, threads, last_holder: @last_holder, streaks: @streaks }
}

fn Baton.key(self) -> Text { "{@last_holder}{@turns_left}" }

fn Errand.key(self) -> Text {
  match self {
    :enlist(depth) => "e{depth}"
    :survey(depth, baton) => "s{depth},{baton.key()}"
    :carry(trip, baton) =>
      "c{trip.depth},{trip.core}{trip.arrival}{trip.barred else -1},{baton.key()}"
    :done(_) => panic("a finished errand is dropped")
  }
}

fn World.key(self) -> Text {
  var key = "{@last_holder}{@streaks}"
  for queue in @queues {
    key.add("{queue.waiters.active}{queue.waiters.passive}{queue.waiters.overtakes}")
    key.add(match queue.baton {
      :elsewhere => "e"
      :lent => "l"
      :offered(core, baton) => "o{core},{baton.key()}"
      :resting(baton) => "r{baton.key()}"
    })
  }

  for thread in @threads {
    key.add(match thread {
      :idle => " i"
      :joining(errand) => " j{errand.key()}"
      :waiting(is_owed) => " w{Int(is_owed)}"
      :holding(baton) => " h{baton.key()}"
      :releasing(errand) => " r{errand.key()}"
    })
  }

  key
}

const two_pairs: List<List<List<Core>>> = [[[0, 1], [2, 3]]]

const two_sockets_of_pairs: List<List<List<Core>>> = [
  [[0, 1, 2, 3], [4, 5, 6, 7]],
  [[0, 1], [2, 3], [4, 5], [6, 7]],
]

fn setup_of(
  counts: [CoreCount],
  groups: [List<List<Core>>],
  limits: [Count],
  cores: [Core],
) -> Setup {
  group_of = groups.map(level => {
    var found = Map<Core, Size>()
    for index, group in level {
      for core in group { found[core] = index }
    }

    found
  })

  Setup { lock: lock_of(counts, limits), cores: copy cores, group_of, limits: copy limits }
}

test "every order: one queue, with a passive list" {
  setup = setup_of([4], [], [], [0, 1, 2, 3])
  expect explore(setup, Sidelining { active: 1, rotate: 2 }) > 1_000
}

test "every order: two pairs, with passive lists" {
  set_time_limit(120s)
  setup = setup_of([2, 2], two_pairs, [2], [0, 1, 2, 3])
  expect explore(setup, Sidelining { active: 1, rotate: 1 }) > 100_000
}

test "every order: three threads in three levels" {
  set_time_limit(120s)
  cores: List<Core> = each([0, 1, 2], [0, 1, 4], [0, 2, 4])
  expect explore(setup_of([2, 2, 2], two_sockets_of_pairs, [3, 2], cores)) > 10_000
}

test "every order: a thread with a rival at each distance" {
  set_time_limit(300s)
  expect explore(setup_of([2, 2, 2], two_sockets_of_pairs, [2, 1], [0, 1, 2, 4])) > 100_000
}

test "every order: three groups in one queue" {
  set_time_limit(120s)
  expect explore(setup_of([3, 2], [[[0, 1], [2, 3], [4, 5]]], [2], [0, 1, 2, 4])) > 90_000
}

// The rest of this file runs the same steps in random orders, on trees too large to search.

// Has a thread on every core.
fn full_setup(counts: [CoreCount], limits: [Count]) -> Setup {
  var core_count = 1
  for count in counts { core_count *= count }
  cores = List<Core>.filled_by(core_count, core => core)

  var units: List<List<Core>> = [cores]
  groups = counts[..limits.size].map(count => {
    units = units.flat_map(unit => unit.chunks(unit.size / count).map(part => copy part))
    units
  })

  setup_of(counts, groups, limits, cores)
}

// One thread's wait so far: how many others in its innermost group wanted the lock when it began,
// and the turns that have ended since.
type Wait { core: Core, neighbors: Size, turns: List<Core> = [] }

// Counts a turn, and checks that the holder was entitled to go ahead of this waiter.
fn Wait.pass_over(edit self, setup: Setup, sidelining: Sidelining?, holder: Core) {
  @turns.push(holder)
  level = setup.group_of.find_where(groups => groups[holder] != groups[@core]) else {
    ahead = @turns.count(core => setup.group_of.all(groups => groups[core] == groups[@core]))
    expect ahead
      <= if sidelining is some(rule) { (@neighbors + 1) * (rule.rotate + 1) } else { @neighbors }
    return
  }

  // Since the waiter's group last had a turn, its sibling has had one run, within its limit.
  last_own = @turns.find_last_where(core => setup.are_together(level, core, @core)) else -1
  recent = @turns[last_own + 1..]
  taken = recent.count(core => setup.are_together(level, core, holder))
  expect taken <= setup.limits[level]
  expect recent.last_items(taken).all(core => setup.are_together(level, core, holder))
}

// Returns a thread that the others are waiting for.
fn World.thread_with_baton(self) -> Size? {
  @threads.find_where(thread => thread is :holding(_) | :releasing(_) | :joining(:carry(_, _)))
    else try @offered_core()
}

// Takes random steps until `turns` turns have ended, and returns how many waits timed out. When an
// idle thread is picked it joins one time in `shyness`, and a waiter gives up one in `patience`.
fn wander(
  setup: Setup,
  sidelining: Sidelining?,
  turns: Size,
  shyness: Count,
  patience: Count,
  edit rng: random.Rng,
) -> Int {
  var world = World.new(setup, sidelining), waits = List<Wait>()
  var turns_ended = 0, timeouts = 0, steps_in_turn = 0
  while turns_ended < turns {
    picked = rng.below(setup.cores.size)
    core = if rng.below(4) == 0 { world.thread_with_baton() else picked } else { picked }
    match world.threads[core] {
      :idle => if rng.below(shyness) > 0 { continue }
      :waiting(_) => {
        is_giving_up = world.offered_core() != core
        if is_giving_up and rng.below(patience) > 0 { continue }
        timeouts += Int(is_giving_up)
        waits.retain(wait => wait.core != core)
      }
      :holding(_) => {
        for edit wait in waits { wait.pass_over(setup, sidelining, core) }
        turns_ended += 1
        steps_in_turn = 0
      }
      :joining(_) | :releasing(_) => {}
    }

    world.advance(setup, core)
    world.expect_nobody_is_forgotten(setup)
    if world.threads[core] is :waiting(_) {
      waits.push(Wait { core, neighbors: world.contending_neighbors(setup, core) })
    }

    // The baton doesn't go round in circles.
    steps_in_turn += 1
    expect steps_in_turn < 10_000
  }

  timeouts
}

fn World.contending_neighbors(self, setup: Setup, core: Core) -> Size {
  setup.cores.count(other => {
    other != core
      and @threads[other] is :joining(_) | :waiting(_) | :holding(_)
      and setup.group_of.all(groups => groups[other] == groups[core])
  })
}

const large_trees: List<List<CoreCount>> = [
  [24],
  [5, 3],
  [3, 3, 3],
  [3, 1, 4, 1],
  [2, 3, 2, 3, 2],
  [4, 8, 8],
  [64, 4],
  [2, 2, 2, 2, 2, 2, 2, 2],
]

test "random orders: wide and deep trees keep the rules, and pass nobody over for long" {
  set_time_limit(120s)
  counts = each(large_trees)
  (shyness, patience) = each((1, 1), (1, 30), (20, 1), (20, 10))
  sidelining: Sidelining? = each(none, Sidelining { active: 1, rotate: 3 })
  var rng = random.new(shyness + patience + counts.size)
  limits = List<Count>.filled_by(counts.size - 1, _ => 1 + rng.below(6))
  expect wander(full_setup(counts, limits), sidelining, 1500, shyness, patience, edit rng) > 0
}
