// Runs the workload once, with a real thread for each core, on the simulated machine's time.
import cores
import random
import ./description { Description, Kind, Workload }
import ./hierarchy { Core, max_cores }
import ./journal { Journal, Request, Turn }
import ./lock { Baton, Lock, Queues }
import ./pacer { Pacer, Timeline }
import ./policy { Policy }
import ./referee { Referee }

pub data Trial { policy: Policy, journal: Journal }

// Threads share one supply of requests, and see each through. So every trial has the same number of
// turns, all threads compete until the end, and a starved thread's wait is still counted.
port Books {
  take_request() -> Bool
  add_turn(request: Request, began_ns: Int) -> Int
}

locked type Ledger { requests_left: Size, journal: Journal }

Ledger is Books {
  fn take_request(edit self) -> Bool {
    if @requests_left == 0 { return false }
    @requests_left -= 1
    true
  }

  fn add_turn(edit self, request: Request, began_ns: Int) -> Int {
    claim @journal.turns == old @journal.turns + [Turn { request, began_ns, transfer_ns: result }]

    @journal.add_turn(request, began_ns)
  }
}

pub fn run(description: Description, policy: Policy) -> Trial {
  // The referee goes by the limits that the trial is reported under, and the journal by the
  // description.
  claim Policy.new_watch(policy, description.hierarchy) called and result.policy == policy
  claim before Journal.new(given) { given == description }

  // The referee would allow a stricter lock, or one with another passive list.
  claim before Lock.new_queues(built, sidelining) {
    built == policy.new_lock(description.hierarchy) and sidelining == policy.sidelining
  }

  workload = description.workload
  lock = policy.new_lock(description.hierarchy)
  watch = policy.new_watch(description.hierarchy)
  timeline = Timeline.new(description.cores, generator(workload, 0))
  var queues = lock.new_queues(policy.sidelining)
  var ledger = Ledger { requests_left: workload.turns, journal: Journal.new(description) }
  with Queues = edit queues, Books = edit ledger, Referee = watch, Pacer = timeline {
    cores.each(description.cores.size, thread => work(lock, description, description.cores[thread]))
  }

  Trial { policy, journal: take ledger.journal }
}

// Stream 0 is the pacer's, and each core has one of the rest.
fn generator(workload: Workload, stream: Size) -> random.Rng {
  random.new(i128(workload.seed) * (max_cores + 1) + stream)
}

fn work(lock: Lock, description: Description, core: Core) {
  // The referee hears of each turn before it's recorded, and of its end before the release.
  claim before Books.add_turn(_, _) {
    Referee.begin_turn(core).calls.size == Books.add_turn.calls.size + 1
  }

  claim before Lock.release(_, _, _) { Referee.end_turn.calls.size == Lock.release.calls.size + 1 }

  // A turn is recorded under the core that took it.
  claim before Books.add_turn(request, _) { request.core == core }

  kind = description.kind_of(core)
  var rng = generator(description.workload, core + 1)
  loop {
    think(kind, core, edit rng)
    if not Books.take_request() { break }

    (baton, request) = acquire(lock, kind, core, edit rng)
    Referee.begin_turn(core)
    transfer_ns = Books.add_turn(request, Pacer.now())
    pacer.sleep(core, kind.hold_ns + transfer_ns)
    Referee.end_turn()
    if lock.release(core, baton) is some(successor) { Pacer.rouse(successor) }
  }

  Pacer.retire(core)
}

fn acquire(lock: Lock, kind: Kind, core: Core, edit rng: random.Rng) -> (Baton, Request) {
  // The referee knows of a wait for as long as it lasts.
  claim before Lock.is_offered(_, _) {
    Referee.begin_wait(core).calls.size == Referee.end_wait.calls.size + 1
  }

  asked_ns = Pacer.now()
  var timeouts = 0
  loop {
    queued_ns = Pacer.now()
    if lock.join(core) is some(successor) { Pacer.rouse(successor) }
    Referee.begin_wait(core)
    deadline = kind.patience_ns.map(patience => queued_ns + patience)
    pacer.wait_until(core, deadline, () => lock.is_offered(core))
    Referee.end_wait(core)
    if lock.stop_waiting(core) is some(baton) {
      return (baton, Request { core, asked_ns, queued_ns, timeouts })
    }

    timeouts += 1
    think(kind, core, edit rng)
  }
}

fn think(kind: Kind, core: Core, edit rng: random.Rng) {
  pacer.pause(core, rng.below(2 * kind.think_ns + 1))
}
