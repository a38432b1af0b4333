// The text that `run` and `stress` print, the trace, and the pieces that `tune`'s report shares.
import io
import unicode
import ./caches { Touch }
import ./description { Description, SeedCount }
import ./journal { Journal }
import ./policy { Policy }
import ./series { Series }
import ./stress
import ./waits { Percentile, Waits, whole }

pub fn of_stress(description: Description, totals: stress.Totals) -> Text {
  caveat = if totals.timeouts == 0 { "But nobody timed out, so that wasn't tried.\n" } else { "" }
  """
    threads      {description.cores.size}
    turns        {totals.turns.with_commas()}
    timeouts     {totals.timeouts.with_commas()}
    close calls  {totals.close_calls.with_commas()} (the lock arrived as a thread was giving up)
    No two threads held the lock at once, and no group went over its limit while another waited.
    {caveat}
    """
}

// The heading that a report has if it's of several seeds.
pub fn of_seeds(description: Description, seeds: SeedCount) -> Text {
  first = description.workload.seed
  if seeds == 1 { "" } else { "seeds {first} to {first + (seeds - 1)}, taken together\n\n" }
}

pub fn of_series(description: Description, series: Series) -> Text {
  waits = Waits.of(series.trials, description.cores) else panic("a trial has a turn")
  median = waits.at(50).with_commas()
  p99 = waits.at(99).with_commas()
  longest = waits.at(100).with_commas()

  moves = series.moves()
  var rows: List<List<Text>> = [["moved to another", "lines", "ns each", "cost ns"]]
  for index, level in description.levels {
    numbers = [moves[index], level.transfer_ns, moves[index] * level.transfer_ns]
    rows.push([level.name] + numbers.map(number => number.with_commas()))
  }

  rows.push(["total", moves.sum().with_commas(), "", series.cost_ns().with_commas()])
  overall = """
    setting   {flags_of(series.policy())}
    threads   {description.cores.size}
    turns     {series.turn_count().with_commas()} in {series.elapsed_ns().with_commas()} ns
    timeouts  {series.timeouts().with_commas()}
    wait ns   median {median}, p99 {p99}, longest {longest}

    {table_of(rows)}
    """

  if description.lists_kinds() { "{overall}\n{kinds_table(description, series)}" } else { overall }
}

fn kinds_table(description: Description, series: Series) -> Text {
  var rows: List<List<Text>> = [
    ["kind", "threads", "turns", "timeouts", "cost ns", "median ns", "p99 ns", "longest ns"],
  ]
  for index, tally in series.tallies() {
    kind = description.kinds[index]
    numbers = [kind.cores.size, tally.turns, tally.timeouts, tally.cost_ns]
    waits = Waits.of(series.trials, kind.cores)
    percentiles: List<Percentile> = [50, 99, 100]
    rows.push(
      [kind.name]
        + numbers.map(number => number.with_commas())
        + percentiles.map(percentile => wait_cell(waits.map(own => own.at(percentile))))
    )
  }

  table_of(rows)
}

// A kind that had no turn has no wait.
pub fn wait_cell(wait_ns: Int?) -> Text { wait_ns.map(wait => wait.with_commas()) else "-" }

// The first row is the heading, and the first column has names.
pub fn table_of(rows: [List<Text>]) -> Text {
  alignments =
    List<unicode.Align>.filled_by(rows[0].size, column => if column == 0 { :left } else { :right })
  unicode.format_table(rows, alignments)
}

// Describes a policy by the flags that would run it again.
pub fn flags_of(policy: Policy) -> Text {
  limits = "--limits {policy.limits.map(limit => "{limit}").join(",")}"
  rule = policy.sidelining else return if policy.limits.is_empty() { "plain queue" } else { limits }
  sidelining = "--active {rule.active} --rotate {rule.rotate}"
  if policy.limits.is_empty() { sidelining } else { "{limits} {sidelining}" }
}

// Writes the recorded order as CSV, with a row for each turn.
pub fn write_trace(description: Description, journal: Journal, add: fn([u8]) fails io.Error) {
  more_names = if description.lists_kinds() { ",reads,kind" } else { "" }
  add("core,asked_ns,queued_ns,began_ns,timeouts,transfer_ns,lines{more_names}\n")
  for index, turn in journal.turns {
    request = turn.request
    touches = journal.touches_of(index)
    writes = lines_of(touches, is_write: true)
    times = "{request.asked_ns},{request.queued_ns},{turn.began_ns}"
    more = if description.lists_kinds() {
      ",{lines_of(touches, is_write: false)},{description.kind_of(request.core).name}"
    } else {
      ""
    }

    add("{request.core},{times},{request.timeouts},{turn.transfer_ns},{writes}{more}\n")
  }
}

fn lines_of(touches: [Touch], is_write: Bool) -> Text {
  touches.filter(touch => touch.is_write == is_write).map(touch => "{touch.line}").join(" ")
}
