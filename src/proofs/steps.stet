// What one step does to a snapshot. `Snapshot.advance` proves this of the lock's code, and the
// other proofs start from it.
part of lock

// Where the baton is.
type Place =
  | resting
  | offered(Core)
  | held(Core)
  | surveying(carrier: Core, depth: Size)
  | moving(carrier: Core, trip: Trip)

spec fn left_for(successor: Core?) -> Place {
  if successor is some(core) { :offered(core) } else { :resting }
}

spec fn Activity.place(self, core: Core) -> Place? {
  match self {
    :holding(_) => :held(core)
    :releasing(:survey(depth, _)) => :surveying(core, depth)
    :joining(:carry(trip, _)) | :releasing(:carry(trip, _)) => :moving(core, trip)
    else => none
  }
}

spec fn Snapshot.leaf(self) -> Int { @lock.limits.size }

spec fn Snapshot.has_queue(self, depth: Int, core: Core) -> Bool {
  0 <= depth <= @leaf() and core < @threads.size
}

spec fn Snapshot.queue(self, depth: Int, core: Core) -> Queue {
  require @has_queue(depth, core)

  @tree.queues[@lock.index(depth, core)]
}

spec fn Snapshot.leads_to(self, next: Snapshot, core: Core) -> Bool {
  opaque

  claim if result { next.lock == @lock and core < @threads.size }

  next.lock == @lock
    and core < @threads.size
    and (every other, thread in next.threads {
      other == core or identical(thread, @threads[other])
    })
    and next.turns == (if @is_holding(core) { @turns + [core] } else { @turns })
    and next.is_current(next.threads[core].baton())
    and next.sidelining == @sidelining
    and (if next.threads[core] is :waiting(stay) {
      stay.since == @turns.size and stay.listed == next.queue(@leaf(), core).waiters.size()
    })
    and match @threads[core] {
      :idle => @enlists(next, core, @leaf())
      :joining(:enlist(depth)) => @enlists(next, core, depth)
      :waiting(_) => @withdraws(next, core)
      :holding(_) | :releasing(:survey(_, _)) => @surveys(next, core)
      :joining(:carry(trip, _)) | :releasing(:carry(trip, _)) => @carries(next, core, trip)
      else => false
    }
}

spec fn Snapshot.changes_only(self, next: Snapshot, depth: Int, core: Core) -> Bool {
  next.lock == @lock
    and @has_queue(depth, core)
    and next.is_current(next.queue(depth, core).baton.left())
    and every at, queue in next.tree.queues {
      at == @lock.index(depth, core) or identical(queue, @tree.queues[at])
    }
}

spec fn Snapshot.enlists(self, next: Snapshot, core: Core, depth: Int) -> Bool {
  if not @changes_only(next, depth, core) { return false }
  (before, after) = (@queue(depth, core), next.queue(depth, core))
  thread = next.threads[core]
  is_addition(before.waiters, after.waiters, @lock.first_core(depth, core))
    and if before.baton is :resting(_) {
      after.baton is :lent
        and thread is :joining(:carry(trip, _))
        and trip.depth == depth
        and trip.core == core
        and trip.arrival is :from_above
        and next.place == :moving(core, trip)
    } else {
      identical(after.baton, before.baton)
        and next.place == @place
        and if before.baton is :elsewhere {
          thread is :joining(:enlist(above)) and above == depth - 1
        } else {
          thread is :waiting(_)
        }
    }
}

spec fn Snapshot.withdraws(self, next: Snapshot, core: Core) -> Bool {
  if not @changes_only(next, @leaf(), core) { return false }
  (before, after) = (@queue(@leaf(), core), next.queue(@leaf(), core))
  if @is_offered(core) {
    next.threads[core] is :holding(_)
      and next.place == :held(core)
      and after.baton is :lent
      and after.waiters == before.waiters
  } else {
    next.threads[core] is :idle
      and next.place == @place
      and identical(after.baton, before.baton)
      and is_removal(before.waiters, after.waiters, core)
  }
}

// The survey only goes past a queue that has no rival. When it ends, it bars the largest spent
// group that it hasn't gone past.
spec fn Snapshot.surveys(self, next: Snapshot, core: Core) -> Bool {
  identical(next.tree, @tree)
    and next.threads.get(core) is some(:releasing(_))
    and next.threads[core].place(core) == next.place
    and match next.place {
      :surveying(_, depth) => depth <= @cleared() and depth < @leaf()
      :moving(_, trip) => trip.depth == @leaf()
        and trip.core == core
        and trip.arrival == :from_below(false)
        and every level in @cleared()..@leaf() {
          if next.is_spent(level) { trip.barred is some(barred) and barred <= level }
        }
      else => false
    }
}

// How many queues the survey will have found no rival in, after its next step.
spec fn Snapshot.cleared(self) -> Int {
  :surveying(core, depth) = @place else return 0
  is_alone = @has_queue(depth, core)
    and not @queue(depth, core).waiters.has_other_than(@lock.first_core(depth, core))
  depth + Int(is_alone)
}

// Whether the last holder's group of this level is out of turns.
spec fn Snapshot.is_spent(self, level: Int) -> Bool {
  0 <= level < @leaf() and @lock.streak(@turns, level) >= @lock.limits[level]
}

spec fn Snapshot.carries(self, next: Snapshot, core: Core, trip: Trip) -> Bool {
  if not @changes_only(next, trip.depth, trip.core) or core >= @threads.size { return false }
  (before, after) = (@queue(trip.depth, trip.core), next.queue(trip.depth, trip.core))
  thread = next.threads[core]
  visit = @lock.visit(trip, @last_holder())
  is_choice(before.waiters, after.waiters, visit, next.place.chosen())
    and is_fair(before.waiters, after.waiters, visit, next.place.chosen())
    and thread.wants_lock() == @threads[core].wants_lock()
    and match next.place {
      :resting => thread is :idle | :waiting(_) and trip.depth == 0 and after.baton is :resting(_)
      :offered(successor) => thread is :idle | :waiting(_)
        and trip.depth == @leaf()
        and after.baton is :offered(to, _)
        and to == successor
      :moving(_, onward) => thread.place(core) == next.place
        and onward.barred == trip.barred
        and match onward.arrival {
          :from_above =>
            after.baton is :lent and onward.depth == trip.depth + 1 and trip.depth < @leaf()
          :from_below(left_waiters) => after.baton is :elsewhere
            and onward.depth == trip.depth - 1
            and onward.core == trip.core
            and left_waiters == not after.waiters.is_empty()
        }
      :held(_) | :surveying(_, _) => false
    }
}

// The member that a queue chose, if it sent the baton here.
spec fn Place.chosen(self) -> Core? {
  match self {
    :offered(core) => core
    :moving(_, trip) if trip.arrival is :from_above => trip.core
    else => none
  }
}

spec fn Snapshot.last_holder(self) -> Core { @turns.last() else 0 }

spec fn Lock.visit(self, trip: Trip, last_holder: Core) -> Visit {
  require trip.depth <= @limits.size

  :from_below(left_waiters) = trip.arrival else return Visit { home: none }
  if trip.depth > @shared(trip.core, last_holder) { return Visit { home: none } }
  is_barred = trip.barred is some(level) and trip.depth > level
  Visit {
    home: @first_core(trip.depth, last_holder),
    is_home_waiting: left_waiters,
    eligible: if trip.depth == 0 { :anyone } else if is_barred { :nobody } else { :others },
  }
}

spec fn Whereabouts.left(self) -> Baton? {
  if self is :offered(_, baton) | :resting(baton) { baton } else { none }
}

// Whether the baton, if there's one here, agrees with the turns so far.
spec fn Snapshot.is_current(self, found: Baton?) -> Bool {
  if found is some(baton) { @lock.has_counted(baton, @turns) }
}

spec fn Lock.has_counted(self, baton: Baton, turns: [Core]) -> Bool {
  opaque

  baton.last_holder == (turns.last() else 0)
    and baton.turns_left.size == @limits.size
    and every level, limit in @limits {
      baton.turns_left[level] == max(limit - @streak(turns, level), 0)
    }
}

// Whether `after` is `before`, with one more turn of the core's taken off.
spec fn Lock.counts_turn(self, before: Baton, after: Baton, core: Core) -> Bool {
  after.last_holder == core
    and after.turns_left.size == before.turns_left.size
    and after.turns_left.size >= @limits.size
    and every level, limit in @limits {
      allowance = if level < @shared(core, before.last_holder) {
        before.turns_left[level]
      } else {
        limit
      }

      after.turns_left[level] == max(allowance - 1, 0)
    }
}

proof fn count_follows_turns(lock: Lock, before: Baton, after: Baton, turns: [Core], core: Core) {
  require lock.has_counted(before, turns), lock.counts_turn(before, after, core)
  claim lock.has_counted(after, turns + [core])
}
