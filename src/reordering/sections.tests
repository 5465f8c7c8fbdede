import ../plain/conflicts as plain_conflicts { find_blockers }
import ../plain/sections as plain
import ../rules { RuleList }
import ../varied { blocklist_above_rivals, varied_list }

fn has_plain_sections(list: RuleList<Int>, links_per_rule: Size) -> Bool {
  (count, blockers) = (list.rules.size, find_blockers(list))
  sections = Sections(Precedence.new(list, links_per_rule), count)
  rules = List.filled_by(count, rule => Size(rule))
  others = rules[..count - 1]
  rules.group_by(rule => sections.firsts[rule]).values() == plain.sections_of(rules, blockers)
    and others.group_by(rule => sections.parts[rule]).values()
      == plain.sections_of(others, blockers)
    and sections.tiers.map(tier => Int(tier)) == plain.tiers_of(blockers)
}

test "the sections and tiers are the plain code's, with links or without" (seed: u32, count: u8) {
  expect has_plain_sections(varied_list(seed, 1 + count / 2), links_per_rule: each(0, 64))
}

test "so are those of a list whose links go through junctions" {
  expect has_plain_sections(blocklist_above_rivals(1200), links_per_rule: 64)
}
