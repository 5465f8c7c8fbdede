import ../plain/conflicts as plain_conflicts { find_blockers }
import ../plain/families as plain_families { find_families }
import ../plain/sharing as plain
import ../varied { varied_list }

test "the rules are those that the plain code chooses" (seed: u32, count: u8, capacity: u8) {
  list = varied_list(seed, count / 2)
  (blockers, hits) = (find_blockers(list), list.rules.map(rule => rule.hits))
  var survey = Survey<Int>.new(list)
  expect choose_by_groups(edit survey, capacity / 4, 0)
    == plain.choose_by_groups(blockers, find_families(list), hits, capacity / 4, 0)
}
