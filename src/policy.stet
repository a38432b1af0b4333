// One setting of the lock's knobs.
import ./hierarchy { Hierarchy }
import ./lock { Lock }
import ./referee { Watch }
import ./wait_list { Count, Sidelining }

// `limits` has the most consecutive turns for a group of each level, from the outside in. With no
// limits there are no groups either, and all threads wait in one plain queue.
pub data Policy { limits: List<Count> = [], sidelining: Sidelining? = none }

pub fn Policy.new_lock(self, machine: Hierarchy) -> Lock {
  claim result.limits == @limits and (@limits.is_empty() or result.hierarchy == machine)

  Lock.new(@tree(machine), @limits)
}

pub fn Policy.new_watch(self, machine: Hierarchy) -> Watch {
  claim result.limits == @limits and (@limits.is_empty() or result.hierarchy == machine)

  Watch.new(@tree(machine), @limits)
}

fn Policy.tree(self, machine: Hierarchy) -> Hierarchy {
  if @limits.is_empty() { machine.flattened() } else { machine }
}
