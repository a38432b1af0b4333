// The record of a trial: who had each turn, how long they waited, and which lines they touched.
import random
import ./caches { Caches, Line, Touch, cost_of }
import ./description { Access, Description, Kind, Region, find_kind }
import ./hierarchy { Core }

// A thread's wish for one turn. It first asked at `asked_ns`, and joined the queue for the last
// time at `queued_ns`, after `timeouts` attempts had given up.
pub data Request { core: Core, asked_ns: Int, queued_ns: Int, timeouts: Size }

pub data Turn { request: Request, began_ns: Int, transfer_ns: Int }

// A timeout doesn't restart the wait, so giving up often can't make a setting look fair.
pub fn Turn.wait_ns(self) -> Int { @began_ns - @request.asked_ns }

// Lines are drawn here and not by the threads, so every trial's nth turn has the same starts.
// The touches of turn n lie between `edges[n]` and `edges[n + 1]`.
pub type Journal {
  pub readonly caches: Caches,
  pub readonly turns: List<Turn>,
  pub readonly regions: List<Region>,
  pub readonly kinds: List<Kind>,
  pub readonly edges: List<Size> = [0],
  rng: random.Rng,
}
  claim @turns.sum(turn => turn.transfer_ns) == @caches.cost_ns

  // Each touch belongs to one turn, and is recorded under that turn's core. A turn costs what its
  // touches add to the order before it.
  claim @edges.size == @turns.size + 1
    and @edges[0] == 0
    and @edges[@turns.size] == @caches.touches.size
  claim every index, turn in @turns {
    is_record_of(turn, @caches, @edges[index], @edges[index + 1])
  }

  // A turn has as many reads and writes as its kind's data says.
  claim every index, turn in @turns {
    is_work_of(@kinds, turn.request.core, @caches.touches[@edges[index]..@edges[index + 1]])
  }

  claim every method {
    @caches.hierarchy == old @caches.hierarchy
      and @caches.transfer_ns == old @caches.transfer_ns
      and @regions == old @regions
      and @kinds == old @kinds
  }

spec fn is_work_of(kinds: [Kind], core: Core, touches: [Touch]) -> Bool {
  kinds.first_where(kind => kind.cores.has(core)) is some(own)
    and touches.count(touch => not touch.is_write) == own.data.sum(access => access.read)
    and touches.count(touch => touch.is_write) == own.data.sum(access => access.write)
}

spec fn is_record_of(turn: Turn, caches: Caches, start: Int, end: Int) -> Bool {
  0 <= start <= end <= caches.touches.size
    and (every at in start..end { caches.touches[at].core == turn.request.core })
    and turn.transfer_ns
      == cost_of(caches.hierarchy, caches.transfer_ns, caches.touches[..end])
        - cost_of(caches.hierarchy, caches.transfer_ns, caches.touches[..start])
}

// Whether the journal goes by the description's hierarchy, prices, data and kinds.
pub spec fn Journal.is_for(self, description: Description) -> Bool {
  @caches.hierarchy == description.hierarchy
    and @caches.transfer_ns == description.levels.map(level => level.transfer_ns)
    and @regions == description.workload.data
    and @kinds == description.kinds
}

pub fn Journal.new(description: Description) -> Journal {
  claim result.is_for(description) and result.turns.is_empty()

  Journal {
    caches: Caches.new(description.hierarchy, description.levels.map(level => level.transfer_ns)),
    turns: [],
    regions: description.workload.data,
    kinds: description.kinds,
    rng: random.new(description.workload.seed),
  }
}

// Records a turn and its touches, and returns how long its lines take to arrive, one after another.
pub fn Journal.add_turn(edit self, request: Request, began_ns: Int) -> Int {
  claim @turns == old @turns + [Turn { request, began_ns, transfer_ns: result }]

  cost_before = @caches.cost_ns
  kind = @kinds[find_kind(@kinds, request.core)]
  touches = draw_touches(request.core, @regions, kind.data, edit @rng)
  for touch in touches { @caches.touch(touch) }

  // The new touches are this turn's, and the earlier turns keep theirs.
  prove @caches.touches == old @caches.touches + touches
  prove is_work_of(@kinds, request.core, touches)
  prove every index in 0..@turns.size {
    (start, end) = (@edges[index], @edges[index + 1])
    @caches.touches[start..end] == (old @caches.touches)[start..end]
  }

  @edges.push(@caches.touches.size)
  transfer_ns = @caches.cost_ns - cost_before
  @turns.push(Turn { request, began_ns, transfer_ns })
  transfer_ns
}

// Regions lie one after another, and a run of lines wraps around at the end of its region. A start
// is drawn even for a region that isn't touched, so that later turns' don't depend on this one's
// kind.
fn draw_touches(
  core: Core,
  regions: [Region],
  accesses: [Access],
  edit rng: random.Rng,
) -> List<Touch> {
  require accesses.size == regions.size
  claim every touch in result { touch.core == core }
  claim result.count(touch => not touch.is_write) == accesses.sum(access => access.read)
  claim result.count(touch => touch.is_write) == accesses.sum(access => access.write)

  var touches = List<Touch>(), base = 0
  for index, access in accesses {
    invariant touches.count(touch => not touch.is_write) == accesses[..index].sum(done => done.read)
    invariant touches.count(touch => touch.is_write) == accesses[..index].sum(done => done.write)

    lines = regions[index].lines
    first = rng.below(lines)
    for offset in 0..access.read + access.write {
      // A region's reads come first, and its writes begin where they end.
      invariant touches.count(touch => not touch.is_write)
        == accesses[..index].sum(done => done.read) + min(offset, access.read)
      invariant touches.count(touch => touch.is_write)
        == accesses[..index].sum(done => done.write) + max(offset - access.read, 0)

      touches.push(Touch {
        line: base + (first + offset) % lines,
        core,
        is_write: offset >= access.read,
      })
    }

    base += lines
  }

  touches
}

pub fn Journal.touches_of(self, turn: Size) -> [Touch] {
  require turn < @turns.size
  claim result == @caches.touches[@edges[turn]..@edges[turn + 1]]
  claim every touch in result { touch.core == @turns[turn].request.core }

  @caches.touches[@edges[turn]..@edges[turn + 1]]
}

pub fn Journal.timeouts(self) -> Int { @turns.sum(turn => turn.request.timeouts) }

pub fn Journal.elapsed_ns(self) -> Int {
  last = @turns.last() else panic("a trial has a turn")
  last.began_ns + last.transfer_ns + @kinds[find_kind(@kinds, last.request.core)].hold_ns
}

pub data Tally { turns: Int = 0, timeouts: Int = 0, cost_ns: Int = 0 }

// Returns an item for each kind.
pub fn Journal.tallies(self) -> List<Tally> {
  // Each kind is charged with its own threads' turns.
  claim result.size == @kinds.size
  claim every index, tally in result { is_tally_of(tally, @kinds, index, @turns) }

  // Nothing is left out, or counted twice.
  claim result.sum(tally => tally.turns) == @turns.size
  claim result.sum(tally => tally.timeouts) == @timeouts()
  claim result.sum(tally => tally.cost_ns) == @caches.cost_ns

  var tallies = List.filled(@kinds.size, Tally {})
  for at, turn in @turns {
    invariant every index, tally in tallies { is_tally_of(tally, @kinds, index, @turns[..at]) }
    invariant tallies.sum(tally => tally.cost_ns) == @turns[..at].sum(done => done.transfer_ns)

    edit tally = tallies[find_kind(@kinds, turn.request.core)]
    tally.turns += 1
    tally.timeouts += turn.request.timeouts
    tally.cost_ns += turn.transfer_ns
  }

  tallies
}

pub spec fn is_tally_of(tally: Tally, kinds: [Kind], index: Int, turns: [Turn]) -> Bool {
  tally.turns == turns.count(turn => is_of_kind(turn, kinds, index))
    and tally.timeouts
      == turns.sum(turn => if is_of_kind(turn, kinds, index) { turn.request.timeouts } else { 0 })
    and tally.cost_ns
      == turns.sum(turn => if is_of_kind(turn, kinds, index) { turn.transfer_ns } else { 0 })
}

spec fn is_of_kind(turn: Turn, kinds: [Kind], index: Int) -> Bool {
  kinds.find_where(kind => kind.cores.has(turn.request.core)) is some(found) and found == index
}
