// The text that the commands print.
import io
import unicode
import ./description { Description }
import ./journal { Journal }
import ./policy { Policy }
import ./stress
import ./trial { Trial }
import ./waits { Waits }

pub fn of_stress(description: Description, totals: stress.Totals) -> Text {
  """
    threads      {description.cores.size}
    turns        {totals.turns.with_commas()}
    timeouts     {totals.timeouts.with_commas()}
    close calls  {totals.close_calls.with_commas()} (the lock arrived as a thread was giving up)
    No two threads held the lock at once, and no group went over its limit while another waited.

    """
}

pub fn of_trial(description: Description, trial: Trial) -> Text {
  journal = trial.journal
  caches = journal.caches
  waits = Waits.of(journal.turns)
  median = waits.at(50).with_commas()
  p99 = waits.at(99).with_commas()
  longest = waits.at(100).with_commas()
  last = journal.turns.last() else panic("a trial has a turn")
  elapsed_ns = last.began_ns + last.transfer_ns + description.workload.hold_ns

  var rows: List<List<Text>> = [["moved to another", "lines", "ns each", "cost ns"]]
  for index, level in description.levels {
    moves = caches.moves[index]
    numbers = [moves, level.transfer_ns, moves * level.transfer_ns]
    rows.push([level.name] + numbers.map(number => number.with_commas()))
  }

  rows.push(["total", caches.moves.sum().with_commas(), "", caches.cost_ns.with_commas()])
  """
    setting   {flags_of(trial.policy)}
    threads   {description.cores.size}
    turns     {journal.turns.size.with_commas()} in {elapsed_ns.with_commas()} ns
    timeouts  {journal.timeouts().with_commas()}
    wait ns   median {median}, p99 {p99}, longest {longest}

    {unicode.format_table(rows, [:left, :right, :right, :right])}
    """
}

// Describes a policy by the flags that would run it again.
fn flags_of(policy: Policy) -> Text {
  limits = "--limits {policy.limits.map(limit => "{limit}").join(",")}"
  rule = policy.sidelining else return if policy.limits.is_empty() { "plain queue" } else { limits }
  sidelining = "--active {rule.active} --rotate {rule.rotate}"
  if policy.limits.is_empty() { sidelining } else { "{limits} {sidelining}" }
}

// Writes the recorded order as CSV, with a row for each turn.
pub fn write_trace(journal: Journal, add: fn([u8]) fails io.Error) {
  add("core,asked_ns,queued_ns,began_ns,timeouts,transfer_ns,lines\n")
  for index, turn in journal.turns {
    request = turn.request
    lines = journal.touches_of(index).map(touch => "{touch.line}").join(" ")
    times = "{request.asked_ns},{request.queued_ns},{turn.began_ns}"
    add("{request.core},{times},{request.timeouts},{turn.transfer_ns},{lines}\n")
  }
}
