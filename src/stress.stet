// Runs threads through the lock as fast as the host allows, with very short real timeouts, so that
// many of them race with a handoff. The referee watches every turn.
import cores
import random
import tasks
import ./description { Description, Turns }
import ./hierarchy { Core }
import ./lock { Baton, Lock, Queues }
import ./policy { Policy }
import ./referee { Referee }

// About as long as a few handoffs between sleeping threads.
const max_patience_micros = 200

// A close call is a turn whose baton arrived after the thread had decided to give up.
pub data Totals { turns: Size = 0, timeouts: Size = 0, close_calls: Size = 0 }

fn Totals.add(edit self, more: Totals) {
  @turns += more.turns
  @timeouts += more.timeouts
  @close_calls += more.close_calls
}

fn Totals.current(self) -> Totals { self }

locked port Score = Totals { add, current }

pub fn run(description: Description, policy: Policy, turns_each: Turns) -> Totals {
  // The referee goes by the limits that were asked for.
  claim Policy.new_watch(policy, description.hierarchy) called

  // The referee would allow a stricter lock, or one with another passive list.
  claim before Lock.new_queues(built, sidelining) {
    built == policy.new_lock(description.hierarchy) and sidelining == policy.sidelining
  }

  lock = policy.new_lock(description.hierarchy)
  bells = List.filled_by(description.hierarchy.core_count, _ => tasks.Notify.new())
  var queues = lock.new_queues(policy.sidelining)
  with Queues = edit queues, Referee = policy.new_watch(description.hierarchy), Score = Totals {} {
    cores.each(description.cores.size, thread => {
      Score.add(contend(lock, bells, description.cores[thread], turns_each))
    })

    Score.current()
  }
}

fn contend(lock: Lock, bells: [tasks.Notify], core: Core, turns: Turns) -> Totals {
  // The referee knows of a wait for as long as it lasts, and of each turn before its release.
  claim before Lock.is_offered(_, _) {
    Referee.begin_wait(core).calls.size == Referee.end_wait.calls.size + 1
  }

  claim before Lock.release(_, _, _) {
    Referee.begin_turn(core).calls.size == Lock.release.calls.size + 1
      and Referee.end_turn.calls.size == Lock.release.calls.size + 1
  }

  var totals = Totals {}, rng = random.new(core)
  while totals.turns < turns {
    if lock.join(core) is some(successor) { bells[successor].wake_all() }
    Referee.begin_wait(core)
    was_in_time = bells[core].wait_until(patience(edit rng), () => lock.is_offered(core))
    Referee.end_wait(core)
    baton = lock.stop_waiting(core) else {
      totals.timeouts += 1
      continue
    }

    Referee.begin_turn(core)

    // A slow first turn lets a line form. Without it, a small host may run one thread at a time.
    if totals.turns == 0 { _ = tasks.sleep(1us * max_patience_micros) }
    totals.turns += 1
    totals.close_calls += Int(not was_in_time)
    Referee.end_turn()
    if lock.release(core, baton) is some(successor) { bells[successor].wake_all() }
  }

  totals
}

// Some waits have no timeout, so a lost wakeup hangs the run, and isn't hidden by a retry.
fn patience(edit rng: random.Rng) -> Duration {
  match rng.below(4) {
    0 => 0s
    1 => forever
    else => 1us * rng.below(max_patience_micros)
  }
}
