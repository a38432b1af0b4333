// The record of a trial: who had each turn, how long they waited, and which lines they wrote.
import random
import ./caches { Caches, Line, Touch, cost_of }
import ./description { Description, Region }
import ./hierarchy { Core }

// A thread's wish for one turn. It first asked at `asked_ns`, and joined the queue for the last
// time at `queued_ns`, after `timeouts` attempts had given up.
pub data Request { core: Core, asked_ns: Int, queued_ns: Int, timeouts: Size }

pub data Turn { request: Request, began_ns: Int, transfer_ns: Int }

// A timeout doesn't restart the wait, so giving up often can't make a setting look fair.
pub fn Turn.wait_ns(self) -> Int { @began_ns - @request.asked_ns }

// Lines are drawn here and not by the threads, so every trial's nth turn writes the same ones.
pub type Journal {
  pub readonly caches: Caches,
  pub readonly turns: List<Turn>,
  pub readonly regions: List<Region>,
  rng: random.Rng,
}
  claim @turns.sum(turn => turn.transfer_ns) == @caches.cost_ns

  // Each touch belongs to one turn, and is recorded under that turn's core. A turn costs what its
  // touches add to the order before it.
  claim @caches.touches.size == touches_before(@regions, @turns.size)
  claim every index, turn in @turns {
    is_record_of(
      turn,
      @caches,
      touches_before(@regions, index),
      touches_before(@regions, index + 1),
    )
  }

  claim every method {
    @caches.hierarchy == old @caches.hierarchy
      and @caches.transfer_ns == old @caches.transfer_ns
      and @regions == old @regions
  }

spec fn touches_before(regions: [Region], turn: Int) -> Int {
  turn * regions.sum(region => region.touched)
}

spec fn is_record_of(turn: Turn, caches: Caches, start: Int, end: Int) -> Bool {
  0 <= start <= end <= caches.touches.size
    and (every at in start..end { caches.touches[at].core == turn.request.core })
    and turn.transfer_ns
      == cost_of(caches.hierarchy, caches.transfer_ns, caches.touches[..end])
        - cost_of(caches.hierarchy, caches.transfer_ns, caches.touches[..start])
}

// Whether the journal goes by the description's hierarchy, prices and data.
pub spec fn Journal.is_for(self, description: Description) -> Bool {
  @caches.hierarchy == description.hierarchy
    and @caches.transfer_ns == description.levels.map(level => level.transfer_ns)
    and @regions == description.workload.data
}

pub fn Journal.new(description: Description) -> Journal {
  claim result.is_for(description) and result.turns.is_empty()

  Journal {
    caches: Caches.new(description.hierarchy, description.levels.map(level => level.transfer_ns)),
    turns: [],
    regions: description.workload.data,
    rng: random.new(description.workload.seed),
  }
}

// Records a turn and its writes, and returns how long its lines take to arrive, one after another.
pub fn Journal.add_turn(edit self, request: Request, began_ns: Int) -> Int {
  claim @turns == old @turns + [Turn { request, began_ns, transfer_ns: result }]

  cost_before = @caches.cost_ns
  for line in draw_lines(@regions, edit @rng) {
    @caches.touch(Touch { line, core: request.core, is_write: true })
  }

  transfer_ns = @caches.cost_ns - cost_before
  @turns.push(Turn { request, began_ns, transfer_ns })
  transfer_ns
}

// Regions lie one after another, and a run of lines wraps around at the end of its region.
fn draw_lines(regions: [Region], edit rng: random.Rng) -> List<Line> {
  claim result.size == regions.sum(region => region.touched)

  var lines = List<Line>(), base = 0
  for region in regions {
    first = rng.below(region.lines)
    for offset in 0..region.touched { lines.push(base + (first + offset) % region.lines) }
    base += region.lines
  }

  lines
}

pub fn Journal.touches_of(self, turn: Size) -> [Touch] {
  require turn < @turns.size
  claim result
    == @caches.touches[touches_before(@regions, turn)..touches_before(@regions, turn + 1)]
  claim every touch in result { touch.core == @turns[turn].request.core }

  per_turn = @regions.sum(region => region.touched)
  @caches.touches[turn * per_turn..(turn + 1) * per_turn]
}

pub fn Journal.timeouts(self) -> Int { @turns.sum(turn => turn.request.timeouts) }
