// Why a group that's out of turns doesn't get the baton while an outsider waits.
//
// The survey finds the outsider's group, and bars the spent one. On its way up, the baton passes
// the queue where the two part, which leaves the outsider's group in front of the last holder's.
part of lock

spec fn Snapshot.keeps_limits(self) -> Bool {
  opaque

  every waiter: Core {
    every level: Int { @shuns_spent_group(waiter, level) }
  }
}

spec fn Snapshot.must_yield(self, waiter: Core, level: Int) -> Bool {
  @is_owed(waiter) and @lock.shared(waiter, @last_holder()) <= level and @is_spent(level)
}

spec fn Snapshot.shuns_spent_group(self, waiter: Core, level: Int) -> Bool {
  opaque

  if @must_yield(waiter, level) { @stays_out(waiter, level) and @stays_ahead(waiter) }
}

// The baton has yet to leave the last holder's group, or has turned away from it.
spec fn Snapshot.stays_out(self, waiter: Core, level: Int) -> Bool {
  fork = @lock.shared(waiter, @last_holder())
  nearness = @lock.shared(@baton_core(), @last_holder())
  match @place {
    :resting => false
    :offered(_) | :held(_) => nearness <= level
    :surveying(_, depth) => depth <= fork
    :moving(_, trip) => trip.barred is some(barred)
      and barred <= level
      and if nearness < trip.depth {
        nearness <= level
      } else {
        trip.depth <= fork or trip.arrival is :from_below(_)
      }
  }
}

// Wherever the baton could come down to the fork from, the waiter's group is in front there.
spec fn Snapshot.stays_ahead(self, waiter: Core) -> Bool {
  fork = @lock.shared(waiter, @last_holder())
  is_below_fork = fork <= @baton_depth() - Int(@arrives(:from_above))
    and fork <= @lock.shared(@baton_core(), waiter)
  is_below_fork or @is_ahead(waiter, @last_holder())
}

// Whether the waiter's group is in front of the rival's, in the queue where they part.
spec fn Snapshot.is_ahead(self, waiter: Core, rival: Core) -> Bool {
  fork = @lock.shared(waiter, rival)
  @has_queue(fork, waiter)
    and @queue(fork, waiter).waiters
      .is_ahead(@lock.first_core(fork, waiter), @lock.first_core(fork, rival))
}

// Whether the actor's next step takes the baton through this queue.
spec fn Snapshot.visits(self, actor: Core, depth: Int, core: Core) -> Bool {
  @place is :moving(carrier, trip)
    and carrier == actor
    and trip.depth == depth
    and depth <= @lock.shared(trip.core, core)
}

proof fn others_keep_order(
  before: Snapshot,
  after: Snapshot,
  actor: Core,
  waiter: Core,
  rival: Core,
) {
  require before.is_sound(), before.leads_to(after, actor)
  require before.lock.shared(waiter, rival) < before.leaf()
  claim if before.is_ahead(waiter, rival)
      and not before.visits(actor, before.lock.shared(waiter, rival), waiter) {
    after.is_ahead(waiter, rival)
  }

  sound_at_site(before, actor)
}

// A visit doesn't choose a rival that's behind the waiter, or that it has just put at the back.
proof fn visit_keeps_order(
  before: Snapshot,
  after: Snapshot,
  actor: Core,
  waiter: Core,
  rival: Core,
) {
  spec lock = before.lock
  spec fork = lock.shared(waiter, rival)

  require before.is_sound(), before.leads_to(after, actor), before.is_owed(waiter)
  require lock.shared(waiter, before.last_holder()) <= fork < before.leaf()

  claim if before.visits(actor, fork, waiter)
      and (before.is_ahead(waiter, rival)
        or (not before.arrives(:from_above) and fork < lock.shared(rival, before.last_holder()))) {
    match after.place.chosen() {
      some(next) => lock.shared(next, rival) <= fork
        and (fork < lock.shared(next, waiter) or after.is_ahead(waiter, rival))
      none => after.is_ahead(waiter, rival)
    }
  }

  if before.visits(actor, fork, waiter) and before.place is :moving(_, trip) {
    sound_at_site(before, actor)
    sound_at(before, fork, waiter)
    prove before.is_listed(fork, waiter)
    chooses_a_member(before, after, actor)
    prove before.carries(after, actor, trip) by { unfold before.leads_to(after, actor) }
    prove lock.index(fork, waiter) == lock.index(trip.depth, trip.core)
  }
}

// On the way up, only the root hands the baton back to the last holder's group, and no queue inside
// the barred group hands it on.
proof fn ascent_turns_away(before: Snapshot, after: Snapshot, actor: Core, trip: Trip) {
  require before.carries(after, actor, trip), trip.arrival is :from_below(_)
  require 0 < trip.depth <= before.lock.shared(trip.core, before.last_holder())
  claim if after.place.chosen() is some(next) {
    next != before.lock.first_core(trip.depth, before.last_holder())
      and if trip.barred is some(barred) { trip.depth <= barred }
  }
}

proof fn carry_stays_out(before: Snapshot, after: Snapshot, actor: Core, waiter: Core, level: Int) {
  require before.is_sound(), before.leads_to(after, actor), after.place is not :resting
  require before.place is :moving(carrier, _) and carrier == actor
  require before.must_yield(waiter, level),
    before.stays_out(waiter, level),
    before.stays_ahead(waiter)
  claim after.stays_out(waiter, level)

  if before.place is :moving(_, trip) {
    nearness = before.lock.shared(trip.core, before.last_holder())
    prove before.carries(after, actor, trip) and after.turns == before.turns

    if after.place.chosen() is some(next) {
      chooses_a_member(before, after, actor)
      visit_keeps_order(before, after, actor, waiter, before.last_holder())
      if trip.arrival is :from_below(_) and 0 < trip.depth <= nearness {
        ascent_turns_away(before, after, actor, trip)
      }
    }
  }
}

proof fn step_stays_out(before: Snapshot, after: Snapshot, actor: Core, waiter: Core, level: Int) {
  require before.is_sound(), before.leads_to(after, actor), not before.is_holding(actor)
  require before.must_yield(waiter, level), after.place is not :resting
  require before.stays_out(waiter, level), before.stays_ahead(waiter)
  claim after.stays_out(waiter, level)

  if before.place is :moving(carrier, _) and carrier == actor {
    carry_stays_out(before, after, actor, waiter, level)
    return
  }

  fork = before.lock.shared(waiter, before.last_holder())
  sound_at_site(before, actor)
  sound_at(before, fork, waiter)
  prove if before.place is :surveying(_, _) { before.is_listed(fork, waiter) }
  prove before.cleared() <= fork
}

proof fn step_stays_ahead(
  before: Snapshot,
  after: Snapshot,
  actor: Core,
  waiter: Core,
  level: Int,
) {
  require before.is_sound(), before.leads_to(after, actor), not before.is_holding(actor)
  require before.must_yield(waiter, level), before.place is not :resting, before.stays_ahead(waiter)
  claim after.stays_ahead(waiter)

  sound_at_site(before, actor)
  others_keep_order(before, after, actor, waiter, before.last_holder())
  visit_keeps_order(before, after, actor, waiter, before.last_holder())
  chooses_a_member(before, after, actor)
  unfold before.leads_to(after, actor)
  cases before.threads[actor], after.place
}

proof fn step_shuns(before: Snapshot, after: Snapshot, actor: Core, waiter: Core, level: Int) {
  require before.is_sound(), before.leads_to(after, actor), before.shuns_spent_group(waiter, level)
  claim after.shuns_spent_group(waiter, level)

  unfold before.leads_to(after, actor)
  if after.must_yield(waiter, level) and not before.is_holding(actor) {
    prove before.must_yield(waiter, level)
    stays_sound(before, after, actor)
    waiter_keeps_it_busy(after, waiter)
    step_stays_out(before, after, actor, waiter, level)
    step_stays_ahead(before, after, actor, waiter, level)
  }
}

proof fn step_keeps_limits(before: Snapshot, after: Snapshot, actor: Core) {
  require before.is_sound(), before.keeps_limits(), before.leads_to(after, actor)
  claim after.keeps_limits()

  prove every waiter: Core {
    every level: Int { after.shuns_spent_group(waiter, level) }
  } by {
    step_shuns(before, after, actor, waiter, level)
  }
}

proof fn holder_is_within_limit(snapshot: Snapshot, holder: Core, waiter: Core, level: Int) {
  spec lock = snapshot.lock

  require snapshot.is_sound(), snapshot.keeps_limits()
  require snapshot.is_holding(holder),
    snapshot.is_owed(waiter),
    lock.shared(holder, waiter) <= level < snapshot.leaf()

  claim lock.streak(snapshot.turns + [holder], level) <= lock.limits[level]

  sound_at(snapshot, 0, holder)
  prove snapshot.place == :held(holder)
  prove snapshot.shuns_spent_group(waiter, level)
}
