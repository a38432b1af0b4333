fn list_of(members: [Core], sidelining: Sidelining?) -> WaitList {
  var list = WaitList.new(sidelining)
  for member in members { list.add(member) }
  list
}

// Serves `turns` members, each of which comes straight back for more.
fn circulate(edit list: WaitList, turns: Size) -> List<Core> {
  List.filled_by(turns, _ => {
    next = list.take_next() else panic("someone waits")
    list.add(next)
    next
  })
}

test "with no passive list, members take turns in order of arrival" {
  var list = list_of([3, 1, 3, 2], none)
  expect circulate(edit list, 7) == [3, 1, 2, 3, 1, 2, 3]
}

test "a few members circulate, and the others are rotated in" {
  var list = list_of([0, 1, 2, 3], Sidelining { active: 2, rotate: 3 })
  expect list.passive == [2, 3]
  expect circulate(edit list, 8) == [0, 1, 0, 2, 1, 0, 1, 3]
}

test "a member that was rotated in displaces one that's away" {
  var list = list_of([0, 1], Sidelining { active: 1, rotate: 1 })
  expect list.take_next() == 0
  expect list.take_next() == 1
  list.add(1)
  list.add(0)
  expect list.active == [1] and list.passive == [0]
}

test "a member can leave either list" {
  var list = list_of([0, 1, 2], Sidelining { active: 1, rotate: 9 })
  expect list.remove(0) and list.remove(1) and not list.remove(1)
  expect list.has_other_than(0) and not list.has_other_than(2)
  expect list.take_next() == 2
  expect list.take_next() is none
}
