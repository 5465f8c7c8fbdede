import ../plain/conflicts as plain_conflicts { find_blockers }
import ../plain/precedence as plain
import ../samples { span, spans }
import ../varied { blocklist_above_rivals, grid_list, varied_list }

fn binds_as_plain(list: RuleList<Int>, links_per_rule: Size, direction: Direction) -> Bool {
  model = plain.Precedence(find_blockers(list))
  expected = if direction is :forward { model.ancestors } else { model.descendants }
  precedence = Precedence.new(list, links_per_rule)
  walker = Walker(precedence, direction)
  moved = List.filled_by(list.rules.size / 4, n => u32(4 * n))
  var marks = List<u64>()
  precedence.mark_bound(moved, direction, edit marks)
  moved.size.all_below(lane => {
    rule = moved[lane]
    var own_marks = List.filled(walker.node_count(), u64(0)), found = List<u32>()
    if walker.can_list(rule) { walker.list_bound(rule, edit own_marks, edit found) }
    list.rules.size.all_below(other => {
      is_bound = other == rule or expected[rule].has(other)
      is_bound == (marks[other] & bit_of(lane) != 0)
        and (is_bound == (own_marks[other] == 1) or not walker.can_list(rule))
    })
  })
}

test "the bound rules are the plain code's, with links or without" (
  seed: u32,
  count: u8,
  direction: Direction,
) {
  expect binds_as_plain(varied_list(seed, count), each(0, most_links_per_rule), direction)
}

test "a blocklist above many rules takes about one link for each rule" {
  precedence = Precedence.new(grid_list(1200))
  expect precedence is :linked(graph) and graph.links.size < 1300
  var marks = List<u64>()
  precedence.mark_bound([900], :forward, edit marks)
  expect marks[..600].all(mark => mark == 1) and marks[600..1200].sum() == 1
}

test "an order is refused if it swaps a conflict, or loses or repeats a rule" {
  list = spans([span(5, 5, :deny), span(0, 9, :allow), span(20, 29, :log)])
  precedence = Precedence.new(list, each(0, most_links_per_rule))
  allowed: List<List<Size>> = [[0, 1, 2], [0, 2, 1], [2, 0, 1]]
  for n in 0..64 {
    positions: List<Size> = [n / 16, n / 4 % 4, n % 4]
    expect precedence.allows(positions, list) == allowed.has(positions)
    expect not precedence.allows(positions[..2], list)
  }
}

test "an order is refused if it swaps a conflict that's known only through junctions" {
  list = grid_list(1200)
  precedence = Precedence.new(list)
  var positions = List.filled_by(1200, n => Size(n))
  positions[..600].reverse()
  expect precedence.allows(positions, list)
  positions.swap(599, 600)
  expect not precedence.allows(positions, list)
}

test "a rule under a long blocklist is still bound to its other blockers" {
  var marks = List<u64>()
  Precedence.new(blocklist_above_rivals(1200)).mark_bound([903], :forward, edit marks)
  for rule in 0..1200 {
    expect (marks[rule] == 1) == (rule < 600 or 900 <= rule <= 903)
  }
}
