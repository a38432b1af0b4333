// The members that wait for one queue lock. They're served first come, first served, except that
// surplus contenders may rest on a passive list, so that a few cores keep the data among them.
import ./hierarchy { Core }

pub type Count = Int where 1 <= it

// At most `active` members wait in the queue, and later ones rest. After the queue has had `rotate`
// turns ahead of them, the one that has rested longest gets the next.
pub data Sidelining { active: Count, rotate: Count }

// `overtakes` counts the turns that went to the queue while someone rested, since the last
// rotation.
pub type WaitList {
  pub readonly sidelining: Sidelining?,
  pub readonly active: List<Core> = [],
  pub readonly passive: List<Core> = [],
  pub readonly overtakes: Size = 0,
}
  claim every core: Core { @active.count_of(core) + @passive.count_of(core) <= 1 }
  claim match @sidelining {
    some(rule) => @active.size <= rule.active and @overtakes <= rule.rotate
    none => @passive.is_empty()
  }

pub fn WaitList.new(sidelining: Sidelining?) -> WaitList {
  claim result.is_empty()

  WaitList { sidelining }
}

pub fn WaitList.is_empty(self) -> Bool { @active.is_empty() and @passive.is_empty() }

pub fn WaitList.has(self, member: Core) -> Bool { @active.has(member) or @passive.has(member) }

pub fn WaitList.has_other_than(self, member: Core) -> Bool {
  @active.size + @passive.size > Int(@has(member))
}

// A member that already waits keeps its place.
pub fn WaitList.add(edit self, member: Core) {
  claim every core: Core { @has(core) == (core == member or (old self).has(core)) }
  claim (old @passive).is_prefix_of(@passive) and @overtakes == old @overtakes

  if @has(member) { return }
  if @sidelining is some(rule) and @active.size >= rule.active {
    @passive.push(member)
  } else {
    @active.push(member)
  }
}

// Returns whether the member was waiting.
pub fn WaitList.remove(edit self, member: Core) -> Bool {
  claim result == (old self).has(member)
  claim every core: Core { @has(core) == (core != member and (old self).has(core)) }
  claim @passive == (old @passive).filter(core => core != member) and @overtakes == old @overtakes

  was_waiting = @has(member)
  @active.retain(core => core != member)
  @passive.retain(core => core != member)
  was_waiting
}

// Removes and returns the member whose turn it is.
pub fn WaitList.take_next(edit self) -> Core? {
  // Someone is served whenever anyone waits, and nobody else loses their place.
  claim (result is none) == (old self).is_empty()
  claim if result is some(next) {
    (old self).has(next)
      and every core: Core { @has(core) == (core != next and (old self).has(core)) }
  }

  // The longest to rest is served, or else is one of at most `rotate` overtakes nearer to it.
  claim if (old @passive).first() is some(eldest) {
    (result == eldest and @passive == (old @passive)[1..])
      or (@passive == old @passive and @overtakes == old @overtakes + 1)
  }

  if @sidelining is some(rule) and not @passive.is_empty() {
    if @active.is_empty() or @overtakes == rule.rotate {
      @overtakes = 0
      return @passive.remove(0)
    }

    @overtakes += 1
  }

  if @active.is_empty() { none } else { @active.remove(0) }
}
