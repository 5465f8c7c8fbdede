// First-match rule lists, and what they cost to search.

import ./matching/indexing { Matchable, patterns_of }
import ./matching/matcher { Matcher }
import ./values { Values }

pub type Count = Int where it >= 0

// A rule has one condition for each field of an input, and matches if they all hold. `hits` counts
// the inputs for which it was the first match, and `cost` is what one check takes, in any unit.
pub data Rule<T: Owned + Copy + Equal> {
  conditions: List<Values>,
  outcome: T,
  hits: Count,
  cost: Count = 1,
}

Rule<T: Owned + Copy + Equal> is Matchable {
  fn pattern(self) -> [Values] { @conditions }
}

pub fn Rule.matches(self, input: [Int]) -> Bool {
  claim result == accepts(@conditions, input)

  all_hold(@conditions, input)
}

pub fn all_hold(conditions: [Values], input: [Int]) -> Bool {
  require input.size == conditions.size
  claim result == accepts(conditions, input)

  for field, condition in conditions {
    if not condition.has(input[field]) { return false }
  }

  true
}

pub type RuleList<T: Owned + Copy + Equal> {
  pub readonly field_count: Size,
  pub readonly rules: List<Rule<T>>,
  matcher: Matcher,
}
  claim every rule in @rules { rule.conditions.size == @field_count }
  claim @rules.sum(rule => rule.hits) <= Int.max_value()
  claim @rules.sum(rule => rule.cost) <= Int.max_value()
  claim @matcher == Matcher.new(@rules)
  claim @matcher.indexes(patterns_of(@rules))

pub RuleList is Equal

// `wrong_field_count` has the position of the first such rule.
pub type InvalidRules = wrong_field_count(Size) | hits_overflow | costs_overflow

InvalidRules is Shown {
  fn text(self) -> Text {
    match self {
      :wrong_field_count(position) => "rule {position} doesn't have one condition for each field"
      :hits_overflow => "the rules' hits add up to more than an Int holds"
      :costs_overflow => "the rules' costs add up to more than an Int holds"
    }
  }
}

pub fn RuleList.new(field_count: Size, take rules: List<Rule<T>>) -> RuleList<T>
    fails InvalidRules {
  claim succeeds
    == ((every rule in old rules { rule.conditions.size == field_count })
      and (old rules).sum(rule => rule.hits) <= Int.max_value()
      and (old rules).sum(rule => rule.cost) <= Int.max_value())
  claim if succeeds {
    result.field_count == field_count and identical(result.rules, old rules)
  }

  if rules.find_where(rule => rule.conditions.size != field_count) is some(position) {
    fail :wrong_field_count(position)
  }

  // No order costs more than the product of these totals, so every estimate is exact in an i128.
  if rules.sum(rule => i128(rule.hits)) > Int.max_value() { fail :hits_overflow }
  if rules.sum(rule => i128(rule.cost)) > Int.max_value() { fail :costs_overflow }
  matcher = Matcher.new(rules)
  RuleList { field_count, rules, matcher }
}

// Returns the position of the first rule that matches, which is the one whose hit this input is.
pub fn RuleList.first_match(self, input: [Int]) -> Size? {
  require input.size == @field_count
  claim if result is some(position) { is_first_match(@rules, input, position) }
  claim if result is none {
    every rule in @rules { not accepts(rule.conditions, input) }
  }

  @matcher.first_match(@rules, input)
}

// Returns the outcome of the first rule that matches.
pub fn RuleList.decide(self, input: [Int]) -> T? {
  require input.size == @field_count
  claim result == outcome_of(@rules, input)

  @rules[try @first_match(input)].outcome
}

// The cost of all the counted hits, each of which pays for its own rule and every rule above it.
// Inputs that match nothing are left out, since they cost the same in any order.
pub fn RuleList.estimated_cost(self) -> i128 {
  claim result == cost_of(@rules)

  var total: i128 = 0, to_reach = 0
  for position, rule in @rules {
    invariant to_reach == @rules[..position].sum(checked => checked.cost)

    to_reach += rule.cost
    total += i128(rule.hits) * to_reach
  }

  total
}

// Returns the rules at these positions, in that order.
internal fn RuleList.arranged(self, positions: [Size]) -> RuleList<T> {
  claim result.field_count == @field_count and is_arranged(result.rules, @rules, positions)

  RuleList<T>.new(@field_count, positions.map(position => @rules[position])) catch _ {
    panic("a list's rules are valid in any order")
  }
}

// The package's claims are written in terms of these definitions.

pub spec fn accepts(conditions: [Values], input: [Int]) -> Bool {
  input.size == conditions.size
    and every field, condition in conditions { condition.holds(input[field]) }
}

// The rule at this position accepts the value in one field.
pub spec fn takes<T: Owned + Copy + Equal>(
  rules: [Rule<T>],
  field: Size,
  rule: Int,
  value: Int,
) -> Bool {
  0 <= rule < rules.size
    and field < rules[rule].conditions.size
    and rules[rule].conditions[field].holds(value)
}

pub spec fn is_first_match<T: Owned + Copy + Equal>(
  rules: [Rule<T>],
  input: [Int],
  position: Int,
) -> Bool {
  0 <= position < rules.size
    and accepts(rules[position].conditions, input)
    and every earlier in 0..position { not accepts(rules[earlier].conditions, input) }
}

pub spec fn outcome_of<T: Owned + Copy + Equal>(rules: [Rule<T>], input: [Int]) -> T? {
  rules[try rules.find_where(rule => accepts(rule.conditions, input))].outcome
}

pub spec fn hits_at<T: Owned + Copy + Equal>(rules: [Rule<T>], position: Int) -> Int {
  if 0 <= position < rules.size { rules[position].hits } else { 0 }
}

pub spec fn hits_of<T: Owned + Copy + Equal>(positions: [Size], rules: [Rule<T>]) -> Int {
  claim result >= 0 and every position in positions { hits_at(rules, position) <= result }

  positions.sum(position => hits_at(rules, position))
}

pub spec fn cost_of<T: Owned + Copy + Equal>(rules: [Rule<T>]) -> Int {
  last = rules.last() else return 0
  cost_of(rules[..rules.size - 1]) + last.hits * rules.sum(checked => checked.cost)
}

pub spec fn is_arranged<T: Owned + Copy + Equal>(
  arranged: [Rule<T>],
  rules: [Rule<T>],
  positions: [Size],
) -> Bool {
  arranged.size == positions.size and every place, position in positions {
    position < rules.size and identical(arranged[place], rules[position])
  }
}
