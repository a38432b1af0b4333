// Keeps real threads to the simulated machine's time, in nanoseconds. The clock stands still while
// any thread runs, and jumps to the earliest alarm once they're all asleep. So a wait measures the
// machine that was described, however few processors the host has and however busy they are.
//
// Of the threads that are due at one instant, those that end a pause go first, one at a time. A
// sleep ends next, so a handoff beats a timeout. The waits that it didn't rouse end straight after,
// ahead of any new pause or sleep. They run side by side, since the order in which threads leave a
// queue changes nothing. So the host settles no tie.
import random
import tasks
import ./hierarchy { Core }

pub locked port Pacer = Timeline { now, sleep, pause, suspend, is_running, rouse, retire }

const bells = tasks.Notify.new()

// Rousing a thread ends its wait, or its next one if it's running, but never a sleep or a pause.
// An `expiring` thread has reached its deadline, and waits only for the running threads to stop.
type Thread =
  | running
  | roused
  | waiting(deadline: Int?)
  | expiring(deadline: Int)
  | asleep(until: Int)
  | pausing(until: Int)
  | absent

fn Thread.alarm(self) -> Int? {
  match self {
    :waiting(deadline) => deadline
    :expiring(until) | :asleep(until) | :pausing(until) => until
    :running | :roused | :absent => none
  }
}

// `threads` has an item for each core.
pub type Timeline { time: Int = 0, threads: List<Thread>, running_count: Size, rng: random.Rng }

// Starts at 0, with a running thread on each of these cores. `rng` orders pauses that end together.
pub fn Timeline.new(cores: [Core], rng: random.Rng) -> Timeline {
  core_count = 1 + (cores.max() else panic("a trial has a thread"))
  threads =
    List<Thread>.filled_by(core_count, core => if cores.has(core) { :running } else { :absent })
  Timeline { threads, running_count: cores.size, rng }
}

// Even a sleep of no time lasts until the other threads that are due have had their chance to run.
pub fn sleep(core: Core, nanos: Int) {
  Pacer.sleep(core, nanos)
  block(core)
}

// A sleep after which the thread runs alone, so that the host can't decide its place in a queue.
pub fn pause(core: Core, nanos: Int) {
  Pacer.pause(core, nanos)
  block(core)
}

// Returns at the deadline, or once `is_ready`. Whoever makes that true has to call `Pacer.rouse`.
pub fn wait_until(core: Core, deadline: Int?, is_ready: fn() -> Bool) {
  while not is_ready() {
    if deadline is some(time) and Pacer.now() >= time { return }
    Pacer.suspend(core, deadline)
    block(core)
  }
}

fn block(core: Core) {
  if not bells.derive(core).wait_until(() => Pacer.is_running(core)) {
    panic("nothing cancels a trial's threads")
  }
}

fn Timeline.now(self) -> Int { @time }

fn Timeline.is_running(self, core: Core) -> Bool { @threads[core] is :running | :roused }

fn Timeline.sleep(edit self, core: Core, nanos: Int) { @stop(core, :asleep(@time + nanos)) }

fn Timeline.pause(edit self, core: Core, nanos: Int) { @stop(core, :pausing(@time + nanos)) }

fn Timeline.suspend(edit self, core: Core, deadline: Int?) {
  if @threads[core] is :roused {
    @threads[core] = :running
  } else {
    @stop(core, :waiting(deadline))
  }
}

fn Timeline.rouse(edit self, core: Core) {
  match @threads[core] {
    :waiting(_) | :expiring(_) => @resume(core)
    :running => @threads[core] = :roused
    :roused | :asleep(_) | :pausing(_) | :absent => {}
  }
}

// Each thread calls this when it has finished.
fn Timeline.retire(edit self, core: Core) { @stop(core, :absent) }

fn Timeline.resume(edit self, core: Core) {
  @threads[core] = :running
  @running_count += 1
  bells.derive(core).wake_all()
}

fn Timeline.stop(edit self, core: Core, state: Thread) {
  @threads[core] = state
  @running_count -= 1
  if @running_count > 0 { return }

  earliest = @earliest_alarm() else {
    if @threads.all(thread => thread is :absent) { return }
    panic("the lock left a waiter asleep, with nobody to wake it")
  }

  @time = earliest
  @resume_due()
}

fn Timeline.resume_due(edit self) {
  // It never wakes both a sleeper and a waiter, who would then race.
  claim every sleeper, was in old @threads {
    every waiter, other in old @threads {
      if was is :asleep(_) and other is :waiting(_) | :expiring(_) {
        @threads[sleeper] is not :running or @threads[waiter] is not :running
      }
    }
  }

  var due = List<Core>()
  for core, thread in @threads {
    if thread.alarm() == @time { due.push(core) }
  }

  expiring = due.filter(core => @threads[core] is :expiring(_))
  if not expiring.is_empty() {
    for core in expiring { @resume(core) }
  } else if @rng.choice(due.filter(core => @threads[core] is :pausing(_))) is some(first) {
    @resume(first)
  } else {
    has_sleeper = due.any(core => @threads[core] is :asleep(_))
    for core in due {
      invariant every other, was in old @threads {
        if (was is :asleep(_)) != has_sleeper {
          @threads[other] == was or @threads[other] is :expiring(_)
        }
      }

      if has_sleeper and @threads[core] is not :asleep(_) {
        @threads[core] = :expiring(@time)
      } else {
        @resume(core)
      }
    }
  }
}

fn Timeline.earliest_alarm(self) -> Int? {
  var earliest: Int? = none
  for thread in @threads {
    if thread.alarm() is some(alarm) { earliest = min(alarm, earliest else alarm) }
  }

  earliest
}
