// Reorders a rule list, so that its counted hits cost less to find.

import ./conflicts { conflict, overlap }
import ./load { Load }
import ./order { Order, has_each_once }
import ./plain/conflicts as plain { find_blockers }
import ./precedence { Precedence }
import ./rules { RuleList, accepts, cost_of, is_arranged, outcome_of }
import ./search { improve }

// The search ends with the first round that saves less than one part in this many. Rounds all take
// about as long, and the later ones save very little.
const worthwhile_share = 1000

// `positions[place]` is where `list.rules[place]` was in the list that was supplied.
pub data Reordered<T: Owned + Copy + Equal> { list: RuleList<T>, positions: List<Size> }

pub fn reorder<T: Owned + Copy + Equal>(list: RuleList<T>) -> Reordered<T> {
  claim result.has_rules_of(list)
  claim keeps_conflicts_in_order(result.positions, list)
  claim cost_of(result.list.rules) <= cost_of(list.rules)

  loads = list.rules.map(rule => Load { hits: rule.hits, cost: rule.cost })
  var order = Order(precedence_of(list))
  var best = Reordered { list, positions: order.rules }, best_cost = list.estimated_cost()
  loop {
    invariant best_cost == cost_of(best.list.rules) and best_cost <= cost_of(list.rules)
    decreases best_cost

    improve(edit order, loads)
    next = arrange(list, order)
    cost = next.list.estimated_cost()
    if cost >= best_cost { return best }
    if best_cost - cost < best_cost / worthwhile_share { return next }
    (best, best_cost) = (next, cost)
  }
}

fn precedence_of<T: Owned + Copy + Equal>(list: RuleList<T>) -> Precedence {
  claim has_conflicts_of(result, list)

  Precedence(find_blockers(list))
}

fn arrange<T: Owned + Copy + Equal>(list: RuleList<T>, order: Order) -> Reordered<T> {
  proved require has_conflicts_of(order.precedence, list)
  claim result.has_rules_of(list) and keeps_conflicts_in_order(result.positions, list)

  Reordered { list: list.arranged(order.rules), positions: order.rules }
}

// Each of the original rules is here once, unaltered, at the place that `positions` gives it.
pub spec fn Reordered.has_rules_of(self, original: RuleList<T>) -> Bool {
  @list.field_count == original.field_count
    and has_each_once(@positions, original.rules.size)
    and is_arranged(@list.rules, original.rules, @positions)
}

pub spec fn keeps_conflicts_in_order<T: Owned + Copy + Equal>(
  positions: [Size],
  original: RuleList<T>,
) -> Bool {
  every later, lower in positions {
    every earlier in 0..later {
      if lower < positions[earlier] < original.rules.size {
        not conflict(original.rules[lower], original.rules[positions[earlier]])
      }
    }
  }
}

spec fn has_conflicts_of<T: Owned + Copy + Equal>(
  precedence: Precedence,
  list: RuleList<T>,
) -> Bool {
  precedence.ancestors.size == list.rules.size and every later, rule in list.rules {
    every earlier in 0..later {
      if conflict(list.rules[earlier], rule) { precedence.precedes(earlier, later) }
    }
  }
}

// If an input's first match has changed, then two rules that both match it have swapped. They
// overlap and don't conflict, so they have the same outcome.
pub proof fn outcome_is_unchanged<T: Owned + Copy + Equal>(
  list: RuleList<T>,
  reordered: Reordered<T>,
  input: [Int],
) {
  require reordered.has_rules_of(list), keeps_conflicts_in_order(reordered.positions, list)
  claim outcome_of(reordered.list.rules, input) == outcome_of(list.rules, input)

  if list.rules.find_where(rule => accepts(rule.conditions, input)) is some(before)
      and reordered.positions.find_where(position => position == before) is some(moved_to) {
    if reordered.list.rules.find_where(rule => accepts(rule.conditions, input)) is some(place) {
      after = reordered.positions[place]
      prove overlap(list.rules[before].conditions, list.rules[after].conditions)
    }
  }
}
