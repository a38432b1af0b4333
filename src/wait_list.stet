// The members that wait for one queue lock. They're served first come, first served, except that
// surplus contenders may rest on a passive list, so that a few cores keep the data among them.
import ./hierarchy { Core }

pub type Count = Int where 1 <= it

// At most `active` members wait in the queue, and later ones rest. After the queue has had `rotate`
// turns ahead of them, the one that has rested longest gets the next.
pub data Sidelining { active: Count, rotate: Count }

// `overtakes` counts the turns that went to the queue while someone rested, since the last
// rotation.
pub type WaitList {
  pub readonly sidelining: Sidelining?,
  pub readonly active: List<Core> = [],
  pub readonly passive: List<Core> = [],
  pub readonly overtakes: Size = 0,
}
  claim every core: Core { @active.count_of(core) + @passive.count_of(core) <= 1 }
  claim match @sidelining {
    some(rule) => @active.size <= rule.active and @overtakes <= rule.rotate
    none => @passive.is_empty()
  }

  claim every method { @sidelining == old @sidelining }

pub fn WaitList.new(sidelining: Sidelining?) -> WaitList {
  claim result.is_empty() and result.sidelining == sidelining

  WaitList { sidelining }
}

pub fn WaitList.is_empty(self) -> Bool {
  claim result == every core: Core { not @has(core) }

  @active.is_empty() and @passive.is_empty()
}

pub fn WaitList.size(self) -> Int { @active.size + @passive.size }

pub fn WaitList.has(self, member: Core) -> Bool { @active.has(member) or @passive.has(member) }

pub fn WaitList.has_other_than(self, member: Core) -> Bool {
  claim result == any core: Core { @has(core) and core != member }

  @size() > Int(@has(member))
}

// The most members that can be served before this one, whoever comes or goes meanwhile.
pub spec fn WaitList.most_ahead_of(self, member: Core) -> Int {
  opaque

  claim if @has(member) { 0 <= result < @longest_wait() }

  rule = @sidelining else return position(@active, member)
  if @active.has(member) {
    2 * position(@active, member) + Int(@overtakes == rule.rotate)
  } else {
    position(@passive, member) * (rule.rotate + 1) + rule.rotate - @overtakes
  }
}

// Everyone who waits now is among the next this many to be served.
pub spec fn WaitList.longest_wait(self) -> Int {
  if @sidelining is some(rule) { @size() * (rule.rotate + 1) } else { @size() }
}

// Whether the member will be served before the rival, who needn't be waiting yet.
pub spec fn WaitList.is_ahead(self, member: Core, rival: Core) -> Bool {
  opaque

  claim if result { @has(member) and member != rival and @sidelining is none }
  claim if @has(member) and not @has(rival) and @sidelining is none { result }

  @sidelining is none and position(@active, member) < position(@active, rival)
}

// Someone who isn't in the line would join at its end.
spec fn position(line: [Core], member: Core) -> Int {
  claim 0 <= result <= line.size and (result < line.size) == line.has(member)

  line.find(member) else line.size
}

proof fn leaving_closes_the_gap(line: [Core], leaver: Core, member: Core) {
  require line.count_of(leaver) <= 1
  claim if member != leaver {
    position(line.filter(core => core != leaver), member)
      == position(line, member) - Int(position(line, leaver) < position(line, member))
  }

  if not line.is_empty() {
    leaving_closes_the_gap(line[..line.size - 1], leaver, member)
  }
}

// A member that already waits keeps its place.
pub fn WaitList.add(edit self, member: Core) {
  claim every core: Core { @has(core) == (core == member or (old self).has(core)) }
  claim (old @passive).is_prefix_of(@passive) and @overtakes == old @overtakes
  claim is_addition(old self, self, member)

  if @has(member) { return }
  if @sidelining is some(rule) and @active.size >= rule.active {
    @passive.push(member)
  } else {
    @active.push(member)
  }
}

// Whether the member joined, and moved nobody back.
pub spec fn is_addition(before: WaitList, after: WaitList, member: Core) -> Bool {
  after.has(member) and every core: Core {
    after.has(core) == (core == member or before.has(core))
      and if before.has(core) { keeps_place(before, after, core) }
  }
}

// Whether the member left, and moved nobody back.
pub spec fn is_removal(before: WaitList, after: WaitList, member: Core) -> Bool {
  every core: Core {
    after.has(core) == (core != member and before.has(core))
      and if after.has(core) { keeps_place(before, after, core) }
  }
}

spec fn keeps_place(before: WaitList, after: WaitList, member: Core) -> Bool {
  after.most_ahead_of(member) <= before.most_ahead_of(member) and every rival: Core {
    if before.is_ahead(member, rival) { after.is_ahead(member, rival) }
  }
}

// Returns whether the member was waiting.
pub fn WaitList.remove(edit self, member: Core) -> Bool {
  claim result == (old self).has(member)
  claim every core: Core { @has(core) == (core != member and (old self).has(core)) }
  claim @passive == (old @passive).filter(core => core != member) and @overtakes == old @overtakes
  claim is_removal(old self, self, member)

  was_waiting = @has(member)
  leave(edit @active, member)
  leave(edit @passive, member)
  was_waiting
}

fn leave(edit line: List<Core>, leaver: Core) {
  proved require line.count_of(leaver) <= 1
  claim line == (old line).filter(core => core != leaver)
  claim every core: Core {
    was_at = position(old line, core)
    if core != leaver {
      position(line, core) == was_at - Int(position(old line, leaver) < was_at)
    }
  } by {
    leaving_closes_the_gap(old line, leaver, core)
  }

  line.retain(core => core != leaver)
}

// Removes and returns the member whose turn it is.
pub fn WaitList.take_next(edit self) -> Core? {
  // Someone is served whenever anyone waits, and nobody else loses their place.
  claim (result is none) == (old self).is_empty()
  claim if result is some(next) {
    (old self).has(next)
      and every core: Core { @has(core) == (core != next and (old self).has(core)) }
  }

  // The longest to rest is served, or else is one of at most `rotate` overtakes nearer to it.
  claim if (old @passive).first() is some(eldest) {
    (result == eldest and @passive == (old @passive)[1..])
      or (@passive == old @passive and @overtakes == old @overtakes + 1)
  }

  // Everyone else comes nearer to being served, and nobody is served out of order.
  claim every core: Core {
    if @has(core) { @most_ahead_of(core) < (old self).most_ahead_of(core) }
  }

  claim every core: Core {
    every rival: Core {
      if (old self).is_ahead(core, rival) {
        result != rival and (result == core or @is_ahead(core, rival))
      }
    }
  }

  if @sidelining is some(rule) and not @passive.is_empty() {
    if @active.is_empty() or @overtakes == rule.rotate {
      @overtakes = 0
      return @passive.remove(0)
    }

    @overtakes += 1
  }

  if @active.is_empty() { none } else { @active.remove(0) }
}
