// The text that `tune` prints: a table with a row for each setting, and then the verdict.
import unicode
import ./description { Description, SeedCount }
import ./report { flags_of, table_of, wait_cell }
import ./search { Best, Search, Summary }
import ./series { Series }
import ./waits { whole }

// The search's first setting is the plain queue.
pub data SearchReport { description: read Description, seeds: SeedCount, search: read Search }

pub fn SearchReport.text(self) -> Text {
  verdict = if @search.best is some(best) { @recommendation(best) } else { @closest_miss() }
  "{table_of(rows_of(@columns()))}\n{unicode.format_table(verdict, [])}"
}

// A heading, and then a cell for each setting.
type Column = List<Text>

fn SearchReport.columns(self) -> List<Column> {
  var columns: List<Column> = [@column("setting", row => flags_of(row.policy))]
  for index, level in @description.levels {
    columns.push(@column("{level.name} moves", row => row.moves[index].with_commas()))
  }

  columns.push(@column("cost ns", row => row.cost_ns.with_commas()))
  columns.push(@column("saved", row => @saving(row.cost_ns)))
  columns.push(@column("timeouts", row => row.timeouts.with_commas()))
  if @description.lists_kinds() {
    for index, kind in @description.kinds {
      columns.push(@column("{kind.name} turns", row => row.turns[index].with_commas()))
    }
  }

  for kind in 0..@search.targets.size {
    columns.push(@column("{@wait_name(kind)} ns", row => wait_cell(row.waits_ns[kind])))
  }

  if @adds_longest_wait() {
    columns.push(@column("longest ns", row => row.longest_ns.with_commas()))
  }

  columns.push(@column("target", row => @met_or_missed(row)))
  columns
}

fn SearchReport.column(self, heading: Str, cell: fn(Summary) -> Text) -> Column {
  [heading] + @search.summaries.map(cell)
}

fn rows_of(columns: [Column]) -> List<List<Text>> {
  List.filled_by(columns[0].size, row => columns.map(column => column[row]))
}

// A starved thread has just one long wait, which falls outside any percentile but the 100th.
fn SearchReport.adds_longest_wait(self) -> Bool {
  @search.targets.any(target => target.percentile < whole)
}

fn SearchReport.met_or_missed(self, summary: Summary) -> Text {
  summary.first_miss.map(trial => "missed{@seed_of(trial)}") else "met"
}

fn SearchReport.recommendation(self, best: Best) -> List<List<Text>> {
  summary = best.summary
  saved = @saving(summary.cost_ns)
  var lines: List<List<Text>> = [
    ["recommended", flags_of(summary.policy)],
    ["cost", "{summary.cost_ns.with_commas()} ns, which saves {saved} of a plain queue's"],
  ]
  for kind, wait_ns in summary.waits_ns { lines.push(["waiting", @waiting(kind, wait_ns)]) }
  if @adds_longest_wait() {
    lines.push(["longest", "{summary.longest_ns.with_commas()} ns"])
  }

  if best.series.has_cold_caches() { lines.push(["warning", cold_cache_warning(best.series)]) }
  lines
}

fn cold_cache_warning(series: Series) -> Text {
  share = "{series.first_touch_count().with_commas()} of {series.touch_count().with_commas()}"
  "{share} reads and writes were free first touches; try more turns"
}

fn SearchReport.closest_miss(self) -> List<List<Text>> {
  closest = @search.closest()
  var lines: List<List<Text>> = [["closest", flags_of(closest.policy)]]
  for kind, worst in closest.worst {
    lines.push(["waiting", @waiting(kind, worst.wait_ns) + @seed_of(worst.trial)])
  }

  lines
}

// Says which trial is meant, if a setting has several.
fn SearchReport.seed_of(self, trial: Size) -> Text {
  if @seeds == 1 { "" } else { " (seed {@description.workload.seed + trial})" }
}

// Names the wait that the kind at this position is held to, as in "p99" or "net longest".
fn SearchReport.wait_name(self, kind: Size) -> Text {
  percentile = @search.targets[kind].percentile
  rank = if percentile == whole {
    "longest"
  } else {
    "p{percentile.text().without_trailing_zeros()}"
  }

  if @description.lists_kinds() { "{@description.kinds[kind].name} {rank}" } else { rank }
}

// Compares a wait with the target of the kind at this position.
fn SearchReport.waiting(self, kind: Size, measured_ns: Int?) -> Text {
  wait_ns = measured_ns else return "{@description.kinds[kind].name} had no turn"
  target = @search.targets[kind]
  side = if target.is_met_by(wait_ns) { "within" } else { "over" }
  "{@wait_name(kind)} {wait_ns.with_commas()} ns, {side} {target.wait_ns.with_commas()}"
}

fn SearchReport.saving(self, cost_ns: Int) -> Text {
  plain_cost_ns = @search.summaries[0].cost_ns
  if plain_cost_ns == 0 { return "none" }
  "{(100.0 * F64(plain_cost_ns - cost_ns) / F64(plain_cost_ns)).to_fixed(1)}%"
}
