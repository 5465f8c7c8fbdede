import ../plain/conflicts { find_blockers }
import ../plain/order as plain
import ../plain/precedence as plain_precedence
import ../varied { varied_list }

const rule_count = 64

test "any moves give the order that the plain code's do" (seed: u32, moves: List<(u8, u8)>) {
  list = varied_list(seed, rule_count)
  loads = list.rules.map(rule => Load { hits: rule.hits, cost: rule.cost })
  var order = Order<i128>.new(loads), crossings = List<Crossing>()
  var model = plain.Order(plain_precedence.Precedence(find_blockers(list)))
  for (a, b) in moves {
    (from, to) = (a % rule_count, b % rule_count)
    (rule, passed) = (u32(model.rules[from]), u32(model.rules[to]))
    bound = if to < from {
      model.precedence.ancestors[rule]
    } else {
      model.precedence.descendants[rule]
    }

    if from == to or bound.has(passed) { continue }

    marks = List.filled_by(rule_count, other => u64(Int(other == rule or bound.has(other))))
    var totals = List.filled(order.blocks.size, Load {})
    for other, mark in marks {
      edit total = totals[order.block_of(u32(other))]
      if mark == 1 { total = total.plus(loads[other]) }
    }

    group = Group { rule, marks, bit: 1, loads: totals }
    direction: Direction = if to < from { :forward } else { :back }
    order.move(group, order.place_of(rule), order.place_of(passed), direction, edit crossings)
    order.rebalance()
    if to < from { model.move_forward(from, to) } else { model.move_back(from, to) }
    expect order.positions() == model.rules
    expect order.summaries.map(summary => summary.load.hits)
      == order.blocks.map(block => block.rules.sum(member => loads[member].hits))
  }
}
