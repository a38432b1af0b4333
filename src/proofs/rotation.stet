// Why a waiter's neighbors only get so many turns: each offer to one of them uses up one of the
// places that the wait list has ahead of it.
part of lock

spec fn Snapshot.rotates(self) -> Bool {
  opaque

  every waiter: Core { @is_on_schedule(waiter) }
}

spec fn Snapshot.is_on_schedule(self, waiter: Core) -> Bool {
  opaque

  if @threads.get(waiter) is some(:waiting(stay)) {
    stay.since <= @turns.size
      and @neighbor_turns(waiter, stay) + @turns_to_go(waiter) <= stay.allowance(@sidelining)
  }
}

// The most turns that the waiter's neighbors have yet to end before its own.
spec fn Snapshot.turns_to_go(self, waiter: Core) -> Int {
  require waiter < @threads.size

  line = @queue(@leaf(), waiter).waiters
  is_neighbors_turn =
    @place is :offered(core) | :held(core) and @lock.shared(core, waiter) == @leaf()
  Int(is_neighbors_turn) + if line.has(waiter) { line.most_ahead_of(waiter) } else { 0 }
}

proof fn comes_nearer(before: Snapshot, after: Snapshot, actor: Core, waiter: Core) {
  require before.is_sound(), before.leads_to(after, actor)
  require waiter != actor, before.threads.get(waiter) is some(:waiting(_))
  claim after.turns_to_go(waiter)
    <= before.turns_to_go(waiter)
      - Int(before.is_holding(actor) and before.lock.shared(actor, waiter) == before.leaf())

  sound_at_site(before, actor)
  sound_at(before, before.leaf(), waiter)
  chooses_a_member(before, after, actor)
  unfold before.leads_to(after, actor)
  cases before.threads[actor], after.place
}

proof fn starts_on_schedule(snapshot: Snapshot, waiter: Core, stay: Stay) {
  require snapshot.is_sound(), snapshot.threads.get(waiter) is some(:waiting(_))
  require stay.listed == snapshot.queue(snapshot.leaf(), waiter).waiters.size()
  claim snapshot.turns_to_go(waiter) <= stay.allowance(snapshot.sidelining)

  sound_at(snapshot, snapshot.leaf(), waiter)
}

proof fn stays_on_schedule(before: Snapshot, after: Snapshot, actor: Core, waiter: Core) {
  require before.is_sound(), before.leads_to(after, actor), before.is_on_schedule(waiter)
  claim after.is_on_schedule(waiter)

  if waiter == actor and after.threads[actor] is :waiting(stay) {
    stays_sound(before, after, actor)
    starts_on_schedule(after, waiter, stay)
  }

  if waiter != actor and before.threads.get(waiter) is some(:waiting(stay)) {
    comes_nearer(before, after, actor, waiter)
    prove if before.is_holding(actor) {
      after.turns[stay.since..] == before.turns[stay.since..] + [actor]
    }
  }
}

proof fn step_rotates(before: Snapshot, after: Snapshot, actor: Core) {
  require before.is_sound(), before.rotates(), before.leads_to(after, actor)
  claim after.rotates()

  prove every waiter: Core { after.is_on_schedule(waiter) } by {
    stays_on_schedule(before, after, actor, waiter)
  }
}
