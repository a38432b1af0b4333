// Two sockets of two pairs. A socket gets three turns in a row, and a pair gets two.
fn new_watch() -> Watch {
  Watch.new(Hierarchy.of([2, 2, 2]) else panic("8 cores are allowed"), [3, 2])
}

fn Watch.play(edit self, holders: [Core]) {
  for core in holders {
    @begin_turn(core)
    @end_turn()
  }
}

test "a second holder is a foul" {
  var watch = new_watch()
  watch.begin_turn(3)
  expect watch.foul(5) == :second_holder(3, 5)
  watch.end_turn()
  expect watch.foul(5) is none
}

test "a turn past either limit is a foul while an outsider waits" {
  var watch = new_watch()
  watch.begin_wait(7)
  watch.play([0, 1])
  expect watch.foul(0) == :over_limit(0, 7)
  watch.play([2])
  expect watch.foul(3) == :over_limit(3, 7)
  expect watch.foul(4) is none
}

test "an insider, a latecomer and a waiter that gave up don't end a streak" {
  var watch = new_watch()
  watch.begin_wait(1)
  watch.begin_wait(6)
  watch.end_wait(6)
  watch.play([0, 0, 0, 0])
  watch.begin_wait(7)
  watch.play([0])
  expect watch.foul(0) == :over_limit(0, 7)
}
