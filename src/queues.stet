// The queue locks that make up the tree. Each operation is one atomic step on one of them.
part of lock

// The first argument picks the queue.
pub port Queues {
  enlist(queue: Int, member: Core) -> Enlisted
  pass(queue: Int, visit: Visit, take baton: Baton) -> Passed
  withdraw(queue: Int, core: Core) -> Baton?
  is_offered(queue: Int, core: Core) -> Bool
  has_other_than(queue: Int, member: Core) -> Bool
}

// A group stays listed in the queues above it when its waiters time out. The baton then finds it
// empty and goes back up, so giving up never has to touch a second queue.
pub locked type Queue { is_leaf: Bool, waiters: WaitList, baton: Whereabouts = :elsewhere }

// `lent` means that the baton will come through this queue before it leaves the group. It only ever
// rests at the root.
type Whereabouts = elsewhere | lent | offered(to: Core, baton: Baton) | resting(Baton)

pub type Enlisted = baton_is_elsewhere | baton_will_pass | was_free(Baton)

pub type Passed =
  | up(left_waiters: Bool, baton: Baton)
  | down(member: Core, baton: Baton)
  | stopped(successor: Core?)

// Who may get the baton at a queue. `home` is the member that had the last turn, if it belongs to
// this queue, and it always goes behind the others.
pub type Visit { home: Core?, is_home_waiting: Bool = false, eligible: Eligible = :anyone }
type Eligible = anyone | others | nobody

pub Queue is Queues {
  fn enlist(edit self, _queue: Int, member: Core) -> Enlisted {
    // Whoever finds the baton at rest takes it along, so it doesn't rest beside a waiter.
    claim @waiters.has(member) and @baton is not :resting(_)
    claim (result is :was_free(_)) == (old @baton is :resting(_))

    @waiters.add(member)
    match @baton {
      :elsewhere => :baton_is_elsewhere
      :lent | :offered(_, _) => :baton_will_pass
      :resting(_) => :was_free(@lend())
    }
  }

  fn pass(edit self, queue: Int, visit: Visit, take baton: Baton) -> Passed {
    claim is_choice(old @waiters, @waiters, visit, result.chosen())
    claim is_fair(old @waiters, @waiters, visit, result.chosen())

    match @choose(visit) {
      some(core) if @is_leaf => {
        @baton = :offered(core, baton)
        :stopped(core)
      }
      some(group) => {
        @baton = :lent
        :down(group, baton)
      }
      none if queue == 0 => {
        @baton = :resting(baton)
        :stopped(none)
      }
      none => {
        @baton = :elsewhere
        :up(not @waiters.is_empty(), baton)
      }
    }
  }

  fn withdraw(edit self, _queue: Int, core: Core) -> Baton? {
    // The thread takes the baton if it has come, and otherwise leaves the list. No other does.
    claim (result is not none) == (old @baton is :offered(to, _) and to == core)
    claim every other: Core {
      @waiters.has(other) == ((old @waiters).has(other) and (other != core or result is not none))
    }

    if @baton is :offered(to, _) and to == core { return @lend() }
    if not @waiters.remove(core) { panic("a thread that joined is either waiting or chosen") }
    none
  }

  fn is_offered(self, _queue: Int, core: Core) -> Bool { @baton is :offered(to, _) and to == core }

  fn has_other_than(self, _queue: Int, member: Core) -> Bool { @waiters.has_other_than(member) }
}

fn Queue.lend(edit self) -> Baton {
  match replace(edit @baton, :lent) {
    :offered(_, baton) | :resting(baton) => baton
    :elsewhere | :lent => panic("only a queue that has the baton lends it")
  }
}

fn Queue.choose(edit self, visit: Visit) -> Core? {
  claim is_choice(old @waiters, @waiters, visit, result)
  claim is_fair(old @waiters, @waiters, visit, result)

  home = visit.home else return @waiters.take_next()
  was_listed = @waiters.remove(home)
  other = if visit.eligible is :nobody { none } else { @waiters.take_next() }
  if was_listed or visit.is_home_waiting { @waiters.add(home) }
  if other is none and visit.eligible is :anyone { @waiters.take_next() } else { other }
}

spec fn Passed.chosen(self) -> Core? {
  match self {
    :up(_, _) => none
    :down(member, _) => member
    :stopped(successor) => successor
  }
}

// Whether a visit chose an eligible member if there was one, and left all the others listed.
spec fn is_choice(before: WaitList, after: WaitList, visit: Visit, chosen: Core?) -> Bool {
  opaque

  after.sidelining == before.sidelining
    and (if chosen is some(next) { visit.may_choose(before, next) })
    and every member: Core {
      after.has(member) == (visit.finds_waiting(before, member) and chosen != member)
        and if visit.may_choose(before, member) {
          chosen is not none and (chosen != visit.home or chosen == member)
        }
    }
}

spec fn Visit.finds_waiting(self, waiters: WaitList, member: Core) -> Bool {
  waiters.has(member) or (@home == member and @is_home_waiting)
}

spec fn Visit.may_choose(self, waiters: WaitList, member: Core) -> Bool {
  @finds_waiting(waiters, member)
    and (@home is none or @eligible is :anyone or (@eligible is :others and @home != member))
}

// Whether a visit left its home behind all the others, and brought those no further from a turn.
spec fn is_fair(before: WaitList, after: WaitList, visit: Visit, chosen: Core?) -> Bool {
  opaque

  every member: Core {
    if before.has(member) and visit.home != member {
      (chosen == member
          or after.most_ahead_of(member) <= before.most_ahead_of(member) - Int(chosen is not none))
        and every rival: Core {
          if before.is_ahead(member, rival) or (visit.home == rival and before.sidelining is none) {
            chosen != rival and (chosen == member or after.is_ahead(member, rival))
          }
        }
    }
  }
}
