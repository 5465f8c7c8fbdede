// How busy a rule is for what it costs.

import ../rules { Count }

// The hits of a rule or a group of rules, and what has to be paid to get them.
pub data Load { hits: Count, cost: Count }

// Compares hits per unit of cost. A load with no hits comes last, even if it costs nothing.
pub fn is_busier(a: Load, b: Load) -> Bool { saving(a, b) > 0 or (a.hits > 0 and b.hits == 0) }

// What's saved if `second` changes places with `first`, which is checked just before it.
pub fn saving(second: Load, first: Load) -> i128 {
  i128(second.hits) * first.cost - i128(first.hits) * second.cost
}
