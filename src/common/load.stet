// How busy a rule is for what it costs.

// The hits of a rule or a group of rules, and what has to be paid to get them.
pub data Load { hits: Int = 0, cost: Int = 0 }

// Compares hits per unit of cost. A load with no hits comes last, even if it costs nothing.
pub fn is_busier(a: Load, b: Load) -> Bool {
  i128(a.hits) * b.cost > i128(b.hits) * a.cost or (a.hits > 0 and b.hits == 0)
}

pub fn Load.plus(self, other: Load) -> Load {
  Load { hits: @hits + other.hits, cost: @cost + other.cost }
}

pub fn Load.minus(self, other: Load) -> Load {
  Load { hits: @hits - other.hits, cost: @cost - other.cost }
}

pub fn Load.is_zero(self) -> Bool { @hits | @cost == 0 }

// What the hits of these rules cost, if they are checked in this order.
pub fn cost_of(positions: [Size], loads: [Load]) -> i128 {
  var total: i128 = 0, to_reach = 0
  for rule in positions {
    to_reach += loads[rule].cost
    total += i128(loads[rule].hits) * to_reach
  }

  total
}
