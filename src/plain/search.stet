// Chooses the moves that make an order cheaper. Finding the cheapest order is NP-hard, so this is a
// local search, which slides one rule at a time to its best place. Order keeps every move safe.

import ./load { Load, is_busier, saving }
import ./order { Order }

table Direction | step: Int {
  forward       | -1
  back          | 1
}

// Gives each rule a chance to move either way. `loads` is in the rules' original order.
pub fn improve(edit order: Order, loads: [Load]) {
  claim identical(order.precedence, old order.precedence)

  // Going from the busiest down sorts rules that don't conflict in a single round.
  var busiest_first = copy order.rules
  busiest_first.sort_with((a, b) => is_busier(loads[a], loads[b]))

  for rule in busiest_first {
    from = place_of(order, rule)
    order.move_forward(from, best_place(order, loads, from, :forward))
  }

  // A costly blocker may not be worth bringing forward for any one rule, and yet be worth it for
  // all that it blocks. Moving the quieter rules back past them all finds that.
  for rule in reverse busiest_first {
    from = place_of(order, rule)
    order.move_back(from, best_place(order, loads, from, :back))
  }
}

// Brings each rule in turn forward to its place in `wanted`.
pub fn move_into(edit order: Order, wanted: [Size]) {
  claim identical(order.precedence, old order.precedence)

  for place, rule in wanted { order.move_forward(place_of(order, rule), place) }
}

fn place_of(order: Order, rule: Size) -> Size {
  order.rules.find(rule) else panic("an order has every rule")
}

// Returns where to move the rule at `from` to save the most, or `from` if no move saves anything.
// Each rule that it isn't allowed to pass joins its group, and the group passes all the others.
fn best_place(order: Order, loads: [Load], from: Size, direction: Direction) -> Size {
  moved = order.rules[from]
  bound = match direction {
    :forward => order.precedence.ancestors[moved]
    :back => order.precedence.descendants[moved]
  }

  var group = loads[moved], saved: i128 = 0
  var best = from, most_saved: i128 = 0
  var place = from + direction.step
  while order.rules.get(place) is some(rule) {
    load = loads[rule]
    if bound.has(rule) {
      group = Load { hits: group.hits + load.hits, cost: group.cost + load.cost }
    } else {
      saved += if direction is :forward { saving(group, load) } else { saving(load, group) }
      if saved > most_saved { (best, most_saved) = (place, saved) }
    }

    place += direction.step
  }

  best
}
