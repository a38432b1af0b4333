// The text that the commands print.
import io
import unicode
import ./caches { Touch }
import ./description { Description, SeedCount }
import ./journal { Journal }
import ./policy { Policy }
import ./series { Series }
import ./stress
import ./tuning { Search, Summary, Target }
import ./waits { Percentile, Waits, whole }

pub fn of_stress(description: Description, totals: stress.Totals) -> Text {
  caveat = if totals.timeouts == 0 { "But nobody timed out, so that wasn't tried.\n" } else { "" }
  """
    threads      {description.cores.size}
    turns        {totals.turns.with_commas()}
    timeouts     {totals.timeouts.with_commas()}
    close calls  {totals.close_calls.with_commas()} (the lock arrived as a thread was giving up)
    No two threads held the lock at once, and no group went over its limit while another waited.
    {caveat}
    """
}

// The heading that a report has if it's of several seeds.
pub fn of_seeds(description: Description, seeds: SeedCount) -> Text {
  first = description.workload.seed
  if seeds == 1 { "" } else { "seeds {first} to {first + (seeds - 1)}, taken together\n\n" }
}

pub fn of_series(description: Description, series: Series) -> Text {
  waits = Waits.of(series.trials, description.cores) else panic("a trial has a turn")
  median = waits.at(50).with_commas()
  p99 = waits.at(99).with_commas()
  longest = waits.at(100).with_commas()

  moves = series.moves()
  var rows: List<List<Text>> = [["moved to another", "lines", "ns each", "cost ns"]]
  for index, level in description.levels {
    numbers = [moves[index], level.transfer_ns, moves[index] * level.transfer_ns]
    rows.push([level.name] + numbers.map(number => number.with_commas()))
  }

  rows.push(["total", moves.sum().with_commas(), "", series.cost_ns().with_commas()])
  overall = """
    setting   {flags_of(series.policy())}
    threads   {description.cores.size}
    turns     {series.turn_count().with_commas()} in {series.elapsed_ns().with_commas()} ns
    timeouts  {series.timeouts().with_commas()}
    wait ns   median {median}, p99 {p99}, longest {longest}

    {table_of(rows)}
    """

  if description.lists_kinds() { "{overall}\n{kinds_table(description, series)}" } else { overall }
}

fn kinds_table(description: Description, series: Series) -> Text {
  var rows: List<List<Text>> = [
    ["kind", "threads", "turns", "timeouts", "cost ns", "median ns", "p99 ns", "longest ns"],
  ]
  for index, tally in series.tallies() {
    kind = description.kinds[index]
    numbers = [kind.cores.size, tally.turns, tally.timeouts, tally.cost_ns]
    waits = Waits.of(series.trials, kind.cores)
    percentiles: List<Percentile> = [50, 99, 100]
    rows.push(
      [kind.name]
        + numbers.map(number => number.with_commas())
        + percentiles.map(percentile => wait_cell(waits.map(own => own.at(percentile))))
    )
  }

  table_of(rows)
}

// A kind that had no turn has no wait.
fn wait_cell(wait_ns: Int?) -> Text { wait_ns.map(wait => wait.with_commas()) else "-" }

// The first row is the heading, and the first column has names.
fn table_of(rows: [List<Text>]) -> Text {
  alignments =
    List<unicode.Align>.filled_by(rows[0].size, column => if column == 0 { :left } else { :right })
  unicode.format_table(rows, alignments)
}

// A row for each setting, and then the verdict. The first setting is the plain queue.
pub fn of_search(description: Description, seeds: SeedCount, search: Search) -> Text {
  verdict = if search.best is some(best) {
    recommendation(description, search, best)
  } else {
    closest_miss(description, seeds, search)
  }

  "{settings_table(description, seeds, search)}\n{unicode.format_table(verdict, [])}"
}

fn settings_table(description: Description, seeds: SeedCount, search: Search) -> Text {
  var heading: List<Text> = ["setting"]
    + description.levels.map(level => "{level.name} moves")
    + ["cost ns", "saved", "timeouts"]
  if description.lists_kinds() {
    heading.append(description.kinds.map(kind => "{kind.name} turns"))
  }

  for index, target in search.targets {
    heading.push("{wait_name(description.kinds[index].name, target.percentile)} ns")
  }

  if hides_longest_wait(search) { heading.push("longest ns") }
  heading.push("target")
  table_of(
    [heading] + search.summaries.map(summary => summary_row(description, seeds, search, summary))
  )
}

fn summary_row(
  description: Description,
  seeds: SeedCount,
  search: Search,
  summary: Summary,
) -> List<Text> {
  saved = saving(summary.cost_ns, search.summaries[0].cost_ns)
  var row = [flags_of(summary.policy)]
    + summary.moves.map(moves => moves.with_commas())
    + [summary.cost_ns.with_commas(), saved, summary.timeouts.with_commas()]
  if description.lists_kinds() { row.append(summary.turns.map(turns => turns.with_commas())) }
  row.append(summary.waits_ns.map(wait_cell))
  if hides_longest_wait(search) { row.push(summary.longest_ns.with_commas()) }
  row.push(summary.first_miss.map(trial => "missed{seed_of(description, seeds, trial)}") else "met")
  row
}

// A starved thread has just one long wait, which falls outside any percentile but the 100th.
fn hides_longest_wait(search: Search) -> Bool {
  search.targets.any(target => target.percentile < whole)
}

fn recommendation(description: Description, search: Search, best: Series) -> List<List<Text>> {
  cost_ns = best.cost_ns()
  saved = saving(cost_ns, search.summaries[0].cost_ns)
  var lines: List<List<Text>> = [
    ["recommended", flags_of(best.policy())],
    ["cost", "{cost_ns.with_commas()} ns, which saves {saved} of a plain queue's"],
  ]
  for index, target in search.targets {
    waiting = outcome(description.kinds[index].name, target, target.measure(best.trials))
    lines.push(["waiting", waiting])
  }

  if hides_longest_wait(search) {
    lines.push(["longest", "{best.longest_wait_ns().with_commas()} ns"])
  }

  (first_touches, touches) = (best.first_touch_count(), best.touch_count())
  if first_touches * 10 > touches {
    share = "{first_touches.with_commas()} of {touches.with_commas()}"
    lines.push(["warning", "{share} reads and writes were free first touches; try more turns"])
  }

  lines
}

fn closest_miss(description: Description, seeds: SeedCount, search: Search) -> List<List<Text>> {
  closest = search.closest()
  var lines: List<List<Text>> = [["closest", flags_of(closest.policy)]]
  for index, target in search.targets {
    worst = closest.worst[index]
    waiting = outcome(description.kinds[index].name, target, worst.wait_ns)
    lines.push(["waiting", waiting + seed_of(description, seeds, worst.trial)])
  }

  lines
}

// Says which trial is meant, if a setting has several.
fn seed_of(description: Description, seeds: SeedCount, trial: Size) -> Text {
  if seeds == 1 { "" } else { " (seed {description.workload.seed + trial})" }
}

fn wait_name(kind_name: Str, percentile: Percentile) -> Text {
  rank = if percentile == whole {
    "longest"
  } else {
    "p{percentile.text().without_trailing_zeros()}"
  }

  if kind_name.is_empty() { rank } else { "{kind_name} {rank}" }
}

fn outcome(kind_name: Str, target: Target, measured_ns: Int?) -> Text {
  wait_ns = measured_ns else return "{kind_name} had no turn"
  name = wait_name(kind_name, target.percentile)
  side = if wait_ns <= target.wait_ns { "within" } else { "over" }
  "{name} {wait_ns.with_commas()} ns, {side} {target.wait_ns.with_commas()}"
}

fn saving(cost_ns: Int, plain_cost_ns: Int) -> Text {
  if plain_cost_ns == 0 { return "none" }
  "{(100.0 * F64(plain_cost_ns - cost_ns) / F64(plain_cost_ns)).to_fixed(1)}%"
}

// Describes a policy by the flags that would run it again.
fn flags_of(policy: Policy) -> Text {
  limits = "--limits {policy.limits.map(limit => "{limit}").join(",")}"
  rule = policy.sidelining else return if policy.limits.is_empty() { "plain queue" } else { limits }
  sidelining = "--active {rule.active} --rotate {rule.rotate}"
  if policy.limits.is_empty() { sidelining } else { "{limits} {sidelining}" }
}

// Writes the recorded order as CSV, with a row for each turn.
pub fn write_trace(description: Description, journal: Journal, add: fn([u8]) fails io.Error) {
  more_names = if description.lists_kinds() { ",reads,kind" } else { "" }
  add("core,asked_ns,queued_ns,began_ns,timeouts,transfer_ns,lines{more_names}\n")
  for index, turn in journal.turns {
    request = turn.request
    touches = journal.touches_of(index)
    writes = lines_of(touches, is_write: true)
    times = "{request.asked_ns},{request.queued_ns},{turn.began_ns}"
    more = if description.lists_kinds() {
      ",{lines_of(touches, is_write: false)},{description.kind_of(request.core).name}"
    } else {
      ""
    }

    add("{request.core},{times},{request.timeouts},{turn.transfer_ns},{writes}{more}\n")
  }
}

fn lines_of(touches: [Touch], is_write: Bool) -> Text {
  touches.filter(touch => touch.is_write == is_write).map(touch => "{touch.line}").join(" ")
}
