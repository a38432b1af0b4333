// A cohort lock: a tree of queue locks, with one for the machine and one for each group of cores.
//
// Owning the lock means having its only Baton. A thread that wants it joins its own group's queue,
// and lists that group in each queue above, until it meets one that the baton is in. The thread
// that releases it carries it up to the nearest queue with a waiter, and down to that waiter.
//
// Each queue has a latch of its own, and no thread ever holds two. So a call is a series of steps,
// between which any other thread may act. Nothing here blocks: the caller decides how to sleep.
// interleaving.stet claims the lock's rules for every order of those steps.
part queues
part interleaving
part proofs/tree
part proofs/steps
part proofs/baton
part proofs/limits
part proofs/siblings
part proofs/rotation

import ./hierarchy { Core, Hierarchy }
import ./wait_list { Count, Sidelining, WaitList, is_addition, is_removal }

// It can't be copied, and only `Lock.new_queues` makes one, so two threads can never both have it.
// For each level of groups, `turns_left` has how many more turns in a row `last_holder`'s may take.
pub unique type Baton { last_holder: Core, turns_left: List<TurnsLeft> }

type TurnsLeft = Int where 0 <= it

// The lock's fixed plan. Its state is in the Queues port. The queue at depth 0 is the machine's,
// and the members of a queue at depth d are units of level d, each named by its first core.
pub type Lock {
  pub readonly hierarchy: Hierarchy,
  pub readonly limits: List<Count>,
  first_queues: List<Size>,
}
  claim @first_queues.size == @hierarchy.spans.size and @hierarchy.spans.size == @limits.size + 1
  claim every depth, first in @first_queues {
    if depth <= 1 {
      first == depth
    } else {
      first >= 1
        and first == @first_queues[depth - 1] + @hierarchy.core_count / @hierarchy.spans[depth - 2]
    }
  }

// `limits` has the most consecutive turns for a group of each level but the cores'.
pub fn Lock.new(hierarchy: Hierarchy, limits: [Count]) -> Lock {
  require limits.size == hierarchy.level_count() - 1
  claim result.hierarchy == hierarchy and result.limits == limits

  var first_queues: List<Size> = [0], count = 1
  for level in 0..limits.size {
    first_queues.push(count)
    count += hierarchy.unit_count(level)
  }

  Lock { hierarchy, limits: copy limits, first_queues }
}

// Returns the providers of Queues for a lock that's free. Only threads are sidelined, never groups.
pub fn Lock.new_queues(self, sidelining: Sidelining?) -> List<Queue> {
  claim result.size == @queue_count()
  claim every at, queue in result {
    @suits(at, queue, sidelining)
      and queue.waiters.is_empty()
      and if at == 0 {
        queue.baton is :resting(baton) and @has_counted(baton, [])
      } else {
        queue.baton is :elsewhere
      }
  }

  last_queue = @queue(@leaf_depth(), @hierarchy.core_count - 1)
  var queues = List.filled_by(last_queue + 1, index => {
    is_leaf = index >= @first_queues[@leaf_depth()]
    Queue { is_leaf, waiters: WaitList.new(if is_leaf { sidelining } else { none }) }
  })

  queues[0].baton = :resting(Baton { last_holder: 0, turns_left: @limits.map(limit => limit) })
  queues
}

// Puts the core's thread in line. If the lock was free, this hands it to a waiter, who may be the
// caller, and returns that waiter for the caller to wake.
pub fn Lock.join(self, core: Core) -> Core? { @run(core, :enlist(@leaf_depth())) }

// Whether `stop_waiting` would return the baton.
pub fn Lock.is_offered(self, core: Core) -> Bool {
  Queues.is_offered(@queue(@leaf_depth(), core), core)
}

// Ends the wait that `join` began, with the baton if it has come. Taking it and giving up are one
// step, so a handoff that races with a timeout either wins the lock or goes to someone else.
pub fn Lock.stop_waiting(self, core: Core) -> Baton? {
  Queues.withdraw(@queue(@leaf_depth(), core), core)
}

// Ends the core's turn, and returns the next holder for the caller to wake, if anyone waits.
pub fn Lock.release(self, core: Core, take baton: Baton) -> Core? {
  @run(core, @end_turn(core, baton))
}

// What a thread has yet to do in a call of `join` or `release`.
type Errand =
  | enlist(depth: Size)
  | survey(depth: Size, baton: Baton)
  | carry(trip: Trip, baton: Baton)
  | done(successor: Core?)

// The baton's next stop, which is the queue at `depth` above `core`. On the way up, it may not stop
// inside the last holder's group of level `barred`.
data Trip { depth: Size, core: Core, arrival: Arrival, barred: Size? = none }
type Arrival = from_above | from_below(left_waiters: Bool)

fn Lock.run(self, core: Core, take first: Errand) -> Core? {
  var errand = first
  loop {
    if errand is :done(successor) { return successor }
    errand = @step(core, errand)
  }
}

// Makes one call of Queues, so tests can try every order of several threads' steps.
fn Lock.step(self, core: Core, take errand: Errand) -> Errand {
  match take errand {
    :enlist(depth) => @enlist(core, depth)
    :survey(depth, baton) => @survey(depth, baton)
    :carry(trip, baton) => @carry(trip, baton)
    :done(successor) => :done(successor)
  }
}

// A thread climbs even past queues that already have waiters, since those may still be on their own
// way up. So once `join` has returned, every later release can see that its group waits.
fn Lock.enlist(self, core: Core, depth: Size) -> Errand {
  match Queues.enlist(@queue(depth, core), @member(depth, core)) {
    :baton_is_elsewhere => :enlist(depth - 1)
    :baton_will_pass => :done(none)
    :was_free(baton) => :carry(Trip { depth, core, arrival: :from_above }, baton)
  }
}

fn Lock.end_turn(self, core: Core, take baton: Baton) -> Errand {
  claim result is :survey(_, counted) | :carry(_, counted)
    and @counts_turn(old baton, counted, core)
  claim match result {
    :survey(depth, _) => depth == 0 and (old baton).turns_left.size > 0
    :carry(trip, counted) => not counted.turns_left.has(0)
      and trip == Trip { depth: @limits.size, core, arrival: :from_below(false) }
    else => false
  }

  for level, limit in @limits {
    proof shares_outer_levels(self, level, core, baton.last_holder)
    is_same_group = @hierarchy.unit(level, core) == @hierarchy.unit(level, baton.last_holder)
    allowance = if is_same_group { baton.turns_left[level] } else { limit }

    // A group goes on past its limit while nobody else waits, and yields as soon as someone does.
    baton.turns_left[level] = max(allowance - 1, 0)
  }

  baton.last_holder = core
  @survey_from(0, baton)
}

// While each of the holder's groups has turns left, a release needn't look beyond its own queue.
fn Lock.survey_from(self, depth: Size, take baton: Baton) -> Errand {
  if baton.spent_level(from: depth) is none { @set_out(baton, none) } else { :survey(depth, baton) }
}

// Looks for rivals from the root down. One in this queue is outside all of the holder's groups from
// this level inward, so the baton has to leave the largest of those that's out of turns.
fn Lock.survey(self, depth: Size, take baton: Baton) -> Errand {
  holder = baton.last_holder
  if Queues.has_other_than(@queue(depth, holder), @member(depth, holder)) {
    barred = baton.spent_level(from: depth)
    @set_out(baton, barred)
  } else {
    @survey_from(depth + 1, baton)
  }
}

fn Baton.spent_level(self, from: Size) -> Size? { from + try @turns_left[from..].find(0) }

fn Lock.set_out(self, take baton: Baton, barred: Size?) -> Errand {
  trip = Trip { depth: @leaf_depth(), core: baton.last_holder, arrival: :from_below(false), barred }
  :carry(trip, baton)
}

fn Lock.carry(self, trip: Trip, take baton: Baton) -> Errand {
  visit = @plan_visit(trip, baton.last_holder)
  match Queues.pass(@queue(trip.depth, trip.core), visit, baton) {
    :up(left_waiters, returned) => {
      :carry(Trip { ..trip, depth: trip.depth - 1, arrival: :from_below(left_waiters) }, returned)
    }
    :down(member, returned) => {
      :carry(Trip { ..trip, depth: trip.depth + 1, core: member, arrival: :from_above }, returned)
    }
    :stopped(successor) => :done(successor)
  }
}

fn Lock.plan_visit(self, trip: Trip, last_holder: Core) -> Visit {
  claim if trip.depth <= @limits.size and @has_core(trip.core) and @has_core(last_holder) {
    result == @visit(trip, last_holder)
  }

  depth = trip.depth
  :from_below(left_waiters) = trip.arrival else return Visit { home: none }
  if @queue(depth, trip.core) != @queue(depth, last_holder) { return Visit { home: none } }

  // The way up puts the last holder's groups at the back of every queue. So the baton only comes
  // back down to one of them if nobody outside it was waiting, and then no limit applies.
  home = @member(depth, last_holder)
  is_barred = trip.barred is some(level) and depth > level
  eligible: Eligible = if depth == 0 { :anyone } else if is_barred { :nobody } else { :others }
  Visit { home, is_home_waiting: left_waiters, eligible }
}

fn Lock.leaf_depth(self) -> Size { @limits.size }

fn Lock.queue(self, depth: Size, core: Core) -> Size {
  claim depth <= @limits.size and result == @index(depth, core)

  if depth == 0 { 0 } else { @first_queues[depth] + @hierarchy.unit(depth - 1, core) }
}

fn Lock.member(self, depth: Size, core: Core) -> Core {
  claim depth <= @limits.size and result == @first_core(depth, core)
  claim @shared(result, core) > depth by { first_core_is_inside(self, depth, core) }

  core - core % @hierarchy.spans[depth]
}
