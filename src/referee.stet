// Watches real threads use the lock, and checks its two rules on every turn. It keeps its own
// counts, from what the threads report, and knows nothing of the lock's state.
import ./hierarchy { Core, Hierarchy }
import ./wait_list { Count }

pub type Foul = second_holder(holder: Core, intruder: Core) | over_limit(holder: Core, waiter: Core)

// Threads report a wait after it has begun and before it ends, and likewise a turn. So whatever the
// referee sees as overlapping really did. A foul is a bug in the lock, and ends the program.
pub locked port Referee = Watch { begin_wait, end_wait, begin_turn, end_turn }

// `waiting_since` has how many turns had ended when each waiter began to wait. `streaks` has the
// consecutive turns of `last_holder`'s groups.
pub type Watch {
  pub readonly hierarchy: Hierarchy,
  pub readonly limits: List<Count>,
  streaks: List<Size>,
  waiting_since: List<Size?>,
  turns_ended: Size = 0,
  last_holder: Core = 0,
  is_held: Bool = false,
}
  claim @streaks.size == @limits.size < @hierarchy.spans.size

pub fn Watch.new(hierarchy: Hierarchy, limits: [Count]) -> Watch {
  require limits.size < hierarchy.level_count()
  claim result.hierarchy == hierarchy and result.limits == limits

  Watch {
    hierarchy,
    limits: copy limits,
    streaks: List.filled(limits.size, 0),
    waiting_since: List.filled(hierarchy.core_count, none),
  }
}

fn Watch.begin_wait(edit self, core: Core) { @waiting_since[core] = @turns_ended }

fn Watch.end_wait(edit self, core: Core) { @waiting_since[core] = none }

fn Watch.begin_turn(edit self, core: Core) {
  // It doesn't return to a second holder.
  claim not old @is_held and @is_held

  // Nor does it return to a group that's over its limit, while a thread outside it waits.
  claim every level, limit in @limits {
    every other, began in old @waiting_since {
      span = @hierarchy.spans[level]
      if began is some(since) and since < old @turns_ended and other / span != core / span {
        @streaks[level] <= limit
      }
    }
  }

  // It counts the turn for each of the core's groups, and forgets no waiter.
  claim @limits == old @limits and @last_holder == core and @waiting_since == old @waiting_since
  claim every level, streak in old @streaks {
    span = @hierarchy.spans[level]
    @streaks[level] == if core / span == old @last_holder / span { streak + 1 } else { 1 }
  }

  if @foul(core) is some(foul) { panic("the lock broke a rule: {foul}") }
  for level in 0..@streaks.size { @streaks[level] = @streak_with(level, core) }

  @last_holder = core
  @is_held = true
}

fn Watch.end_turn(edit self) {
  @is_held = false
  @turns_ended += 1
}

// Returns the rule that would be broken if the core began a turn now.
fn Watch.foul(self, core: Core) -> Foul? {
  if @is_held { return :second_holder(@last_holder, core) }
  for level, limit in @limits {
    if @streak_with(level, core) > limit and @waiter_outside(level, core) is some(waiter) {
      return :over_limit(core, waiter)
    }
  }

  none
}

fn Watch.streak_with(self, level: Size, core: Core) -> Size {
  if @are_together(level, core, @last_holder) { @streaks[level] + 1 } else { 1 }
}

// A thread that arrived after the last turn ended may have been too late for that handoff.
fn Watch.waiter_outside(self, level: Size, core: Core) -> Core? {
  claim if result is none {
    every other, began in @waiting_since {
      if began is some(since) and since < @turns_ended {
        level < @hierarchy.spans.size
          and other / @hierarchy.spans[level] == core / @hierarchy.spans[level]
      }
    }
  }

  for other, began in @waiting_since {
    if began is some(since) and since < @turns_ended and not @are_together(level, core, other) {
      return other
    }
  }

  none
}

fn Watch.are_together(self, level: Size, a: Core, b: Core) -> Bool {
  @hierarchy.unit(level, a) == @hierarchy.unit(level, b)
}
