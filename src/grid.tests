test "the grid has the plain queue, and each pair of limits, with and without passive lists" {
  grid = Grid { limits: [8, 2, 8], active: [3], rotate: [5] }
  policies = grid.policies(2)
  expect policies[0] == Policy {}
  expect policies.filter(policy => policy.sidelining is none).map(policy => policy.limits)
    == [[], [2, 2], [2, 8], [8, 2], [8, 8]]
  expect policies.size == 10 and policies[9].sidelining == Sidelining { active: 3, rotate: 5 }
  expect grid.policies(0).size == 2
}

type Limit = Int where 1 <= it <= 5
type GroupLimits = List<Limit> where 1 <= it.size <= 5

test "any setting of the given values is tried, unless a deep machine's limits rise inward" (
  others: List<Limit>,
  limits: GroupLimits,
  sidelining: Sidelining?,
) {
  grid = Grid {
    limits: (others + limits).map(limit => limit),
    active: [sidelining?.active else 1],
    rotate: [sidelining?.rotate else 1],
  }

  policy = Policy { limits: limits.map(limit => limit), sidelining }
  is_due = limits.size + 1 <= 4 or limits.reversed().is_sorted()
  expect grid.policies(limits.size).count(tried => tried == policy) == Int(is_due)
}

test "only the given limits are tried, in rising order" (given: List<Limit>) {
  group_levels = each(1..=5)
  grid = Grid { limits: given.map(limit => limit), active: [], rotate: [] }
  tried = grid.policies(group_levels).map(policy => policy.limits)
  expect tried.is_sorted() and tried[0].is_empty()
  expect tried[1..].all(limits => {
    limits.size == group_levels and limits.all(limit => grid.limits.has(limit))
  })
}
