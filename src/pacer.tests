import cores
import random

type Diary { entries: List<(Int, Core)> = [] }

fn Diary.write(edit self, time: Int, core: Core) { @entries.push((time, core)) }

fn Diary.read(self) -> List<(Int, Core)> { @entries }

locked port Notes = Diary { write, read }

with Pacer = Timeline.new([0, 1, 2], random.new(1)), Notes = Diary {}

test "threads wake in the order of their alarms, exactly on time" {
  simulate(only: [], () => cores.each(3, core => {
    for _ in 0..2 {
      sleep(core, [70, 30, 50][core])
      Notes.write(Pacer.now(), core)
    }

    Pacer.retire(core)
  }))

  expect Notes.read() == [(30, 1), (50, 2), (60, 1), (70, 0), (100, 2), (140, 0)]
}

test "a wait ends when it's roused, even as it begins, or else at its deadline" {
  delay = each(0, 25)
  simulate(only: [], () => cores.each(3, core => {
    match core {
      0 => sleep(core, delay)
      1 => wait_until(core, none, () => not Notes.read().is_empty())
      else => wait_until(core, 40, () => false)
    }

    Notes.write(Pacer.now(), core)
    if core == 0 {
      for other in 1..3 { Pacer.rouse(other) }
    }

    Pacer.retire(core)
  }))

  expect Notes.read() == [(delay, 0), (delay, 1), (40, 2)]
}

test "a pause ends before a sleep or a wait that's due at the same instant" {
  delay = each(0, 25)
  simulate(only: [], () => cores.each(3, core => {
    Pacer.rouse(core)
    match core {
      0 => sleep(core, delay)
      1 => pause(core, delay)
      else => wait_until(core, 25, () => false)
    }

    Notes.write(Pacer.now(), core)
    Pacer.retire(core)
  }))

  expect Notes.read()[0] == (delay, 1)
}

test "a wait that's due as a sleep ends goes after it, but before what the sleeper does next" {
  is_pause = each(false, true)
  simulate(only: [], () => cores.each(3, core => {
    if core == 1 {
      sleep(core, 25)
      Notes.write(Pacer.now(), core)
      if is_pause { pause(core, 0) } else { sleep(core, 0) }
    } else {
      wait_until(core, 25, () => false)
    }

    Notes.write(Pacer.now(), core)
    Pacer.retire(core)
  }))

  notes = Notes.read()
  expect notes[0] == (25, 1) and notes[1..3].sorted() == [(25, 0), (25, 2)] and notes[3] == (25, 1)
}
