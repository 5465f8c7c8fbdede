// Firewalls that have a section for each server, in which denies come before allows.

import busyrules { Rule, RuleList, reorder }
import /lists/firewalls { deny_all, section }

fn even_section(server: Int, deny_count: Size, allow_count: Size) -> List<Rule<Int>> {
  section(server, List.filled(deny_count, 0), List.filled(allow_count, 100))
}

test "a busy section moves above a quiet one" {
  list = RuleList<Int>.new(3, even_section(0, 50, 5) + even_section(1, 10, 50) + [deny_all(3)])
  expect list.estimated_cost() == 479_116
  expect 234_116 <= reorder(list).list.estimated_cost() <= 236_457
}

test "so does a long one" {
  rules = even_section(0, 10_000, 100) + even_section(1, 100, 1000)
  list = RuleList<Int>.new(3, rules + [deny_all(3)])
  expect list.estimated_cost() == 1_170_566_201
  expect 171_566_201 <= reorder(list).list.estimated_cost() <= 173_281_863
}
