// Which settings `tune` tries.
import ./policy { Policy }
import ./wait_list { Count, Sidelining }

// The values to try for each knob.
pub data Grid { limits: List<Count>, active: List<Count>, rotate: List<Count> }

// Starts with the plain queue, which the others are compared with, and goes on to looser limits.
pub fn Grid.policies(self, group_levels: Size) -> List<Policy> {
  var sidelinings: List<Sidelining?> = [none]
  for active in distinct(@active) {
    for rotate in distinct(@rotate) { sidelinings.push(Sidelining { active, rotate }) }
  }

  var choices: List<List<Count>> = [[]]
  if group_levels > 0 {
    choices.append(limits_to_try(distinct(@limits), group_levels))
  }

  choices.flat_map(limits => sidelinings.map(sidelining => Policy { limits, sidelining }))
}

// A machine with more levels than this, counting the cores, has too many combinations of limits to
// try.
const max_fully_searched_levels = 4

// A group goes on past its limit while nobody outside it waits, so an inner limit above an outer
// one can be the cheapest. Those are only left out to save time.
fn limits_to_try(values: [Count], group_levels: Size) -> List<List<Count>> {
  tries_all = group_levels + 1 <= max_fully_searched_levels
  var choices: List<List<Count>> = [[]]
  for _ in 0..group_levels {
    choices = choices.flat_map(outer => {
      values
        .filter(limit => tries_all or outer.all(above => limit <= above))
        .map(limit => outer + [limit])
    })
  }

  choices
}

fn distinct(values: [Count]) -> List<Count> { Set.of(values).keys().sorted() }
