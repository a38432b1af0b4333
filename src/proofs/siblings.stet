// Why a group that has gone ahead of a waiting sibling doesn't do so again: when the baton leaves
// it, it goes behind that sibling, and stays there.
part of lock

spec fn Snapshot.takes_turns(self) -> Bool {
  opaque

  every waiter: Core {
    every rival: Core {
      if @has_gone_ahead(rival, waiter) { @holds_back(rival, waiter) }
    }
  }
}

spec fn Snapshot.holds_back(self, rival: Core, waiter: Core) -> Bool {
  opaque

  fork = @lock.shared(waiter, rival)
  is_deeper = @baton_depth() > fork
  is_coming_up =
    @baton_depth() == fork and @place is :moving(_, trip) and trip.arrival is :from_below(_)
  @lock.shared(waiter, @last_holder()) <= fork
    and if @lock.shared(@baton_core(), rival) > fork and (is_deeper or is_coming_up) {
      @lock.shared(rival, @last_holder()) > fork
    } else {
      (is_deeper and @lock.shared(@baton_core(), waiter) > fork) or @is_ahead(waiter, rival)
    }
}

// Once the baton is in a waiter's group, it doesn't leave until someone there has had a turn.
proof fn finds_a_waiter(before: Snapshot, after: Snapshot, actor: Core, depth: Int, waiter: Core) {
  require before.is_sound(), before.leads_to(after, actor), before.is_owed(waiter)
  require before.lock.shared(waiter, before.last_holder()) < depth <= before.leaf()
  claim if before.visits(actor, depth, waiter) { after.place.chosen() is not none }

  if before.visits(actor, depth, waiter) and before.place is :moving(_, trip) {
    sound_at(before, depth, waiter)
    prove before.is_listed(depth, waiter)
    prove before.carries(after, actor, trip)
    prove before.lock.index(depth, waiter) == before.lock.index(trip.depth, trip.core)
  }
}

proof fn step_holds_back(
  before: Snapshot,
  after: Snapshot,
  actor: Core,
  rival: Core,
  waiter: Core,
) {
  require before.is_sound(), before.leads_to(after, actor), not before.is_holding(actor)
  require before.is_owed(waiter), before.lock.shared(waiter, rival) < before.leaf()
  require before.holds_back(rival, waiter)
  claim after.holds_back(rival, waiter)

  sound_at_site(before, actor)
  others_keep_order(before, after, actor, waiter, rival)
  visit_keeps_order(before, after, actor, waiter, rival)
  finds_a_waiter(before, after, actor, before.lock.shared(waiter, rival) + 1, waiter)
  chooses_a_member(before, after, actor)
  unfold before.holds_back(rival, waiter)
  unfold after.holds_back(rival, waiter)
  unfold before.leads_to(after, actor)
  cases before.threads[actor], after.place
}

proof fn turn_holds_back(
  before: Snapshot,
  after: Snapshot,
  actor: Core,
  rival: Core,
  waiter: Core,
) {
  require before.is_sound(), before.leads_to(after, actor), before.is_holding(actor)
  require if before.has_gone_ahead(rival, waiter) { before.holds_back(rival, waiter) }
  require after.has_gone_ahead(rival, waiter)
  claim after.holds_back(rival, waiter)

  fork = before.lock.shared(waiter, rival)
  prove before.place == :held(actor) and after.turns[..before.turns.size] == before.turns
  prove after.baton_core() == actor
    and after.baton_depth() == after.leaf()
    and after.last_holder() == actor
  prove before.lock.shared(actor, waiter) <= fork
  prove before.lock.shared(actor, rival) > fork or before.has_gone_ahead(rival, waiter)
}

proof fn step_takes_turns(before: Snapshot, after: Snapshot, actor: Core) {
  require before.is_sound(), before.takes_turns(), before.leads_to(after, actor)
  claim after.takes_turns()

  prove every waiter: Core {
    every rival: Core {
      if after.has_gone_ahead(rival, waiter) { after.holds_back(rival, waiter) }
    }
  } by {
    if before.is_holding(actor) {
      turn_holds_back(before, after, actor, rival, waiter)
    } else {
      step_holds_back(before, after, actor, rival, waiter)
    }
  }
}

proof fn holder_continues_its_run(snapshot: Snapshot, holder: Core, waiter: Core) {
  require snapshot.is_sound(), snapshot.takes_turns()
  require snapshot.is_holding(holder), snapshot.has_gone_ahead(holder, waiter)
  claim snapshot.lock.shared(holder, snapshot.last_holder()) > snapshot.lock.shared(holder, waiter)

  sound_at(snapshot, 0, holder)
  prove snapshot.place == :held(holder) and snapshot.holds_back(holder, waiter)
}
