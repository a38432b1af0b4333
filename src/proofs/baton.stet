// Why there's one holder, and no waiter is forgotten.
part of lock

spec fn Snapshot.is_sound(self) -> Bool {
  opaque

  @has_carrier() and every core: Core {
    if core < @threads.size {
      @fits_thread(core) and every depth in 0..=@leaf() {
        @marks_trail(depth, core) and @lists_members(depth, core) and @remembers(depth, core)
      }
    }
  }
}

// The baton is at, or on its way to, the queue at `baton_depth` above this core.
spec fn Snapshot.baton_core(self) -> Core {
  match @place {
    :resting => 0
    :offered(core) | :held(core) | :surveying(core, _) => core
    :moving(_, trip) => trip.core
  }
}

spec fn Snapshot.baton_depth(self) -> Int {
  match @place {
    :resting => 0
    :moving(_, trip) => trip.depth
    else => @leaf()
  }
}

spec fn Snapshot.arrives(self, arrival: Arrival) -> Bool {
  @place is :moving(_, trip) and trip.arrival == arrival
}

spec fn Snapshot.is_listed(self, depth: Int, core: Core) -> Bool {
  require @has_queue(depth, core)

  @queue(depth, core).waiters.has(@lock.first_core(depth, core))
}

// The thread that `place` names has the baton, and only leaves waiters behind in the last holder's
// groups.
spec fn Snapshot.has_carrier(self) -> Bool {
  @has_queue(@baton_depth(), @baton_core())
    and @last_holder() < @threads.size
    and (if @place is :surveying(core, depth) { core == @last_holder() and depth < @leaf() })
    and (if @place is :held(core) | :surveying(core, _) | :moving(core, _) {
      core < @threads.size and @threads[core].place(core) == @place
    })
    and (if @arrives(:from_below(false)) and @baton_depth() == @leaf() {
      @threads[@last_holder()] is :releasing(_)
    })
    and if @arrives(:from_below(true)) {
      @baton_depth() < min(@leaf(), @lock.shared(@baton_core(), @last_holder()))
    }
}

// No other thread has it. One that wants the lock is either listed or has been offered it.
spec fn Snapshot.fits_thread(self, core: Core) -> Bool {
  opaque

  require core < @threads.size

  thread = @threads[core]
  @is_current(thread.baton())
    and Int(thread.wants_lock()) == Int(@is_listed(@leaf(), core)) + Int(@place == :offered(core))
    and match thread {
      :idle | :waiting(_) => true
      :joining(:enlist(depth)) => depth < @leaf()
      else => thread.place(core) == @place
    }
}

// The queues that expect the baton are those on the path from the root to it.
spec fn Snapshot.marks_trail(self, depth: Int, core: Core) -> Bool {
  opaque

  require @has_queue(depth, core)

  reached = max(@baton_depth() - Int(@arrives(:from_above)), 0)
  is_on_trail = depth <= min(reached, @lock.shared(core, @baton_core()))
  @is_current(@queue(depth, core).baton.left()) and match @queue(depth, core).baton {
    :elsewhere => not is_on_trail
    :lent => is_on_trail and not (@place is :resting | :offered(_) and depth == reached)
    :offered(to, _) => is_on_trail and @place == :offered(to) and depth == @leaf()
    :resting(_) => is_on_trail and @place is :resting and @queue(depth, core).waiters.is_empty()
  }
}

// A queue lists only the units that are directly below it.
spec fn Snapshot.lists_members(self, depth: Int, core: Core) -> Bool {
  opaque

  require @has_queue(depth, core)

  every member: Core {
    if @queue(depth, core).waiters.has(member) { @is_member(depth, core, member) }
  }
}

spec fn Snapshot.is_member(self, depth: Int, core: Core, member: Core) -> Bool {
  @has_queue(depth, member)
    and @lock.first_core(depth, member) == member
    and @lock.shared(member, core) >= depth
}

// Each queue that a thread has joined lists its group, or will hear of it from the baton.
spec fn Snapshot.remembers(self, depth: Int, core: Core) -> Bool {
  opaque

  require @has_queue(depth, core)

  thread = @threads[core]
  has_joined = thread.wants_lock() and not (thread is :joining(:enlist(next)) and depth <= next)
  if has_joined and depth < @leaf() { @is_listed(depth, core) or @is_spoken_for(depth, core) }
}

// Whether the baton is in the core's group, or is coming up from it with word that it has waiters.
spec fn Snapshot.is_spoken_for(self, level: Int, core: Core) -> Bool {
  level < @baton_depth() + Int(@arrives(:from_below(true)))
    and level < @lock.shared(core, @baton_core())
}

proof fn sound_at(snapshot: Snapshot, depth: Int, core: Core) {
  require snapshot.is_sound(), snapshot.has_queue(depth, core)
  claim snapshot.has_carrier() and snapshot.fits_thread(core) and snapshot.marks_trail(depth, core)
  claim snapshot.lists_members(depth, core) and snapshot.remembers(depth, core)
}

// The queue that the thread's next step may change.
spec fn Snapshot.site(self, core: Core) -> (Int, Core) {
  match @threads.get(core) {
    some(:joining(:enlist(depth))) => (depth, core)
    some(:joining(:carry(trip, _)) | :releasing(:carry(trip, _))) => (trip.depth, trip.core)
    else => (@leaf(), core)
  }
}

proof fn sound_at_site(snapshot: Snapshot, actor: Core) {
  spec depth = snapshot.site(actor).0
  spec core = snapshot.site(actor).1

  require snapshot.is_sound(), actor < snapshot.threads.size

  claim snapshot.has_carrier()
    and snapshot.fits_thread(actor)
    and snapshot.has_queue(depth, core)
    and snapshot.marks_trail(depth, core)
    and snapshot.lists_members(depth, core)
}

proof fn chooses_a_member(before: Snapshot, after: Snapshot, actor: Core) {
  require before.is_sound(), before.leads_to(after, actor)
  claim if before.place is :moving(carrier, trip)
      and carrier == actor
      and after.place.chosen() is some(member) {
    before.is_member(trip.depth, trip.core, member)
  }

  sound_at_site(before, actor)
  first_core_is_inside(before.lock, before.baton_depth(), before.last_holder())
}

proof fn keeps_carrier(before: Snapshot, after: Snapshot, actor: Core) {
  require before.is_sound(), before.leads_to(after, actor)
  claim after.has_carrier()

  sound_at_site(before, actor)
  chooses_a_member(before, after, actor)
}

proof fn keeps_thread(before: Snapshot, after: Snapshot, actor: Core, core: Core) {
  require before.is_sound(), before.leads_to(after, actor), core < after.threads.size
  claim after.fits_thread(core)

  sound_at_site(before, actor)
  sound_at(before, before.leaf(), core)
  chooses_a_member(before, after, actor)
  unfold before.leads_to(after, actor)
  cases before.threads[actor], after.place
}

proof fn keeps_trail(before: Snapshot, after: Snapshot, actor: Core, depth: Int, core: Core) {
  require before.is_sound(), before.leads_to(after, actor), after.has_queue(depth, core)
  claim after.marks_trail(depth, core)

  sound_at_site(before, actor)
  sound_at(before, depth, core)
  chooses_a_member(before, after, actor)
  unfold before.leads_to(after, actor)
  cases before.threads[actor], after.place
}

proof fn adds_only_members(
  before: Snapshot,
  after: Snapshot,
  actor: Core,
  depth: Int,
  core: Core,
  member: Core,
) {
  require before.is_sound(), before.leads_to(after, actor), after.has_queue(depth, core)
  claim if after.queue(depth, core).waiters.has(member) { after.is_member(depth, core, member) }

  sound_at_site(before, actor)
  sound_at(before, depth, core)
  first_core_is_inside(before.lock, depth, actor)
  first_core_is_inside(before.lock, depth, before.last_holder())
  unfold before.lists_members(depth, core)
  unfold before.leads_to(after, actor)
  cases before.threads[actor]
}

proof fn keeps_members(before: Snapshot, after: Snapshot, actor: Core, depth: Int, core: Core) {
  require before.is_sound(), before.leads_to(after, actor), after.has_queue(depth, core)
  claim after.lists_members(depth, core)

  prove every member: Core {
    if after.queue(depth, core).waiters.has(member) { after.is_member(depth, core, member) }
  } by {
    adds_only_members(before, after, actor, depth, core, member)
  }
}

// A group only comes off a list when the baton goes down to it.
proof fn stays_listed(before: Snapshot, after: Snapshot, actor: Core, depth: Int, core: Core) {
  require before.is_sound(), before.leads_to(after, actor), after.has_queue(depth, core)
  claim if depth < before.leaf() and before.is_listed(depth, core) {
    after.is_listed(depth, core) or after.is_spoken_for(depth, core)
  }

  sound_at_site(before, actor)
  first_core_is_inside(before.lock, depth, core)
  unfold before.leads_to(after, actor)
  cases before.threads[actor], after.place
}

// The baton only leaves a group that has a waiter by listing it in the queue above.
proof fn stays_spoken_for(before: Snapshot, after: Snapshot, actor: Core, depth: Int, core: Core) {
  require before.is_sound(), before.leads_to(after, actor)
  require depth >= 0, after.has_queue(depth + 1, core)
  claim if before.is_spoken_for(depth, core)
      and (before.is_listed(depth + 1, core)
        or before.is_spoken_for(depth + 1, core)
        or before.place is :offered(_)) {
    after.is_listed(depth, core) or after.is_spoken_for(depth, core)
  }

  sound_at_site(before, actor)
  chooses_a_member(before, after, actor)
  unfold before.leads_to(after, actor)
  cases before.threads[actor], after.place
}

proof fn keeps_waiter(before: Snapshot, after: Snapshot, actor: Core, depth: Int, core: Core) {
  require before.is_sound(), before.leads_to(after, actor), after.has_queue(depth, core)
  claim after.remembers(depth, core)

  sound_at(before, depth, core)
  stays_listed(before, after, actor, depth, core)
  unfold before.leads_to(after, actor)
  if depth < before.leaf() {
    sound_at(before, depth + 1, core)
    stays_spoken_for(before, after, actor, depth, core)
  }
}

proof fn stays_sound(before: Snapshot, after: Snapshot, actor: Core) {
  require before.is_sound(), before.leads_to(after, actor)
  claim after.is_sound()

  keeps_carrier(before, after, actor)
  prove every core: Core {
    if core < after.threads.size { after.fits_thread(core) }
  } by {
    keeps_thread(before, after, actor, core)
  }

  prove every core: Core {
    every depth: Int {
      if after.has_queue(depth, core) {
        after.marks_trail(depth, core)
          and after.lists_members(depth, core)
          and after.remembers(depth, core)
      }
    }
  } by {
    keeps_trail(before, after, actor, depth, core)
    keeps_members(before, after, actor, depth, core)
    keeps_waiter(before, after, actor, depth, core)
  }
}

proof fn waiter_keeps_it_busy(snapshot: Snapshot, waiter: Core) {
  require snapshot.is_sound(), snapshot.threads.get(waiter) is some(:waiting(_))
  claim snapshot.is_busy() and snapshot.place is not :resting

  core = snapshot.baton_core()
  sound_at(snapshot, 0, waiter)
  sound_at(snapshot, snapshot.leaf(), core)
}
