import ./description
import ./wait_list { Sidelining }

const small: [u8] = embed "../examples/small.json"

test "in any order of threads, each gets all of its turns and the referee sees no foul" {
  policy = each(
    Policy {},
    Policy { limits: [1, 1] },
    Policy { limits: [3, 2], sidelining: Sidelining { active: 1, rotate: 2 } },
  )

  totals = simulate(only: [], () => run(description.parse(small), policy, 4))
  expect totals.turns == 24
}
