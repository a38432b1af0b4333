// The queue locks that make up the tree. Each operation is one atomic step on one of them.
part of lock

// The first argument picks the queue.
pub port Queues {
  enlist(queue: Int, member: Core) -> Enlisted
  pass(queue: Int, visit: Visit, take baton: Baton) -> Passed
  withdraw(queue: Int, core: Core) -> Baton?
  is_offered(queue: Int, core: Core) -> Bool
  has_other_than(queue: Int, member: Core) -> Bool
}

// A group stays listed in the queues above it when its waiters time out. The baton then finds it
// empty and goes back up, so giving up never has to touch a second queue.
pub locked type Queue { is_leaf: Bool, waiters: WaitList, baton: Whereabouts = :elsewhere }

// `lent` means that the baton will come through this queue before it leaves the group. It only ever
// rests at the root.
type Whereabouts = elsewhere | lent | offered(to: Core, baton: Baton) | resting(Baton)

pub type Enlisted = baton_is_elsewhere | baton_will_pass | was_free(Baton)

pub type Passed =
  | up(left_waiters: Bool, baton: Baton)
  | down(member: Core, baton: Baton)
  | stopped(successor: Core?)

// Who may get the baton at a queue. `home` is the member that had the last turn, if it belongs to
// this queue, and it always goes behind the others.
pub type Visit { home: Core?, is_home_waiting: Bool = false, eligible: Eligible = :anyone }
type Eligible = anyone | others | nobody

pub Queue is Queues {
  fn enlist(edit self, _queue: Int, member: Core) -> Enlisted {
    @waiters.add(member)
    match @baton {
      :elsewhere => :baton_is_elsewhere
      :lent | :offered(_, _) => :baton_will_pass
      :resting(_) => :was_free(@lend())
    }
  }

  fn pass(edit self, queue: Int, visit: Visit, take baton: Baton) -> Passed {
    match @choose(visit) {
      some(core) if @is_leaf => {
        @baton = :offered(core, baton)
        :stopped(core)
      }
      some(group) => {
        @baton = :lent
        :down(group, baton)
      }
      none if queue == 0 => {
        @baton = :resting(baton)
        :stopped(none)
      }
      none => {
        @baton = :elsewhere
        :up(not @waiters.is_empty(), baton)
      }
    }
  }

  fn withdraw(edit self, _queue: Int, core: Core) -> Baton? {
    if @baton is :offered(to, _) and to == core { return @lend() }
    if not @waiters.remove(core) { panic("a thread that joined is either waiting or chosen") }
    none
  }

  fn is_offered(self, _queue: Int, core: Core) -> Bool { @baton is :offered(to, _) and to == core }

  fn has_other_than(self, _queue: Int, member: Core) -> Bool { @waiters.has_other_than(member) }
}

fn Queue.lend(edit self) -> Baton {
  match replace(edit @baton, :lent) {
    :offered(_, baton) | :resting(baton) => baton
    :elsewhere | :lent => panic("only a queue that has the baton lends it")
  }
}

fn Queue.choose(edit self, visit: Visit) -> Core? {
  home = visit.home else return @waiters.take_next()
  was_listed = @waiters.remove(home)
  other = if visit.eligible is :nobody { none } else { @waiters.take_next() }
  if was_listed or visit.is_home_waiting { @waiters.add(home) }
  if other is none and visit.eligible is :anyone { @waiters.take_next() } else { other }
}
