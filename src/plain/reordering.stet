// Reorders a rule list, by trying every place for every rule, and then merging its sections.

import ../conflicts/conflicts { conflict }
import ../reordering/reordering { Reordered, keeps_conflicts_in_order, outcome_is_unchanged }
import ../rules { RuleList, cost_of, outcome_of }
import ./conflicts as plain_conflicts { find_blockers }
import ./load { Load }
import ./order { Order }
import ./precedence { Precedence }
import ./search { improve, move_into }
import ./sections { merged_sections }

// The search ends with the first round that saves less than one part in this many. Rounds all take
// about as long, and the later ones save very little.
const worthwhile_share = 1000

pub fn reorder<T: Owned + Copy + Equal>(list: RuleList<T>) -> Reordered<T> {
  claim result.has_rules_of(list)
  claim keeps_conflicts_in_order(result.positions, list)
  claim cost_of(result.list.rules) <= cost_of(list.rules)
  claim every input: List<Int> {
    outcome_of(result.list.rules, input) == outcome_of(list.rules, input)
  } by {
    outcome_is_unchanged(list, result, input)
  }

  loads = list.rules.map(rule => Load { hits: rule.hits, cost: rule.cost })
  var order = Order(precedence_of(list))
  var best = Reordered { list, positions: order.rules }, best_cost = list.estimated_cost()
  loop {
    invariant best_cost == cost_of(best.list.rules) and best_cost <= cost_of(list.rules)
    decreases best_cost

    improve(edit order, loads)
    next = arrange(list, order)
    cost = next.list.estimated_cost()
    if cost >= best_cost { break }
    is_last = best_cost - cost < best_cost / worthwhile_share
    (best, best_cost) = (next, cost)
    if is_last { break }
  }

  move_into(edit order, merged_sections(best.positions, find_blockers(list), loads))
  merged = arrange(list, order)
  if merged.list.estimated_cost() < best_cost { merged } else { best }
}

fn precedence_of<T: Owned + Copy + Equal>(list: RuleList<T>) -> Precedence {
  claim has_conflicts_of(result, list)

  Precedence(find_blockers(list))
}

fn arrange<T: Owned + Copy + Equal>(list: RuleList<T>, order: Order) -> Reordered<T> {
  proved require has_conflicts_of(order.precedence, list)
  claim result.has_rules_of(list) and keeps_conflicts_in_order(result.positions, list)

  Reordered { list: list.arranged(order.rules), positions: order.rules }
}

spec fn has_conflicts_of<T: Owned + Copy + Equal>(
  precedence: Precedence,
  list: RuleList<T>,
) -> Bool {
  precedence.ancestors.size == list.rules.size and every later, rule in list.rules {
    every earlier in 0..later {
      if conflict(list.rules[earlier], rule) { precedence.precedes(earlier, later) }
    }
  }
}
