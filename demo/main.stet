// Speeds up a small firewall, whose inputs are a host's number and a port. Its busiest rule is
// near the bottom.

import busyrules { Count, Rule, RuleList, Values, find_blockers, front_table, reorder }

type Action = allow | deny

fn rule(
  hosts: Values,
  ports: Values,
  outcome: Action,
  hits: Count,
  cost: Count = 1,
) -> Rule<Action> {
  Rule { conditions: [hosts, ports], outcome, hits, cost }
}

fn named_rules() -> List<(Text, Rule<Action>)> {
  anything = Values.anything()
  office = Values.between(10, 19)
  [
    ("block a scanner", rule(Values.exactly(66), anything, :deny, hits: 12)),
    ("block a botnet", rule(Values.between(200, 230), anything, :deny, hits: 30)),
    ("office ssh", rule(office, Values.exactly(22), :allow, hits: 40, cost: 2)),
    ("other ssh", rule(anything, Values.exactly(22), :deny, hits: 90)),
    ("office database", rule(office, Values.exactly(5432), :allow, hits: 8, cost: 2)),
    ("mail", rule(anything, Values.one_of([25, 465, 587]), :allow, hits: 120, cost: 3)),
    ("dns", rule(anything, Values.exactly(53), :allow, hits: 1500)),
    ("web", rule(anything, Values.one_of([80, 443]), :allow, hits: 8000, cost: 2)),
    ("everything else", rule(anything, anything, :deny, hits: 200)),
  ]
}

fn main() {
  named = named_rules()
  names = named.map(pair => pair.0)
  firewall = RuleList<Action>.new(2, named.map(pair => pair.1))

  reordered = reorder(firewall)
  blockers = find_blockers(firewall)
  Console.print(
    "The cost falls from {firewall.estimated_cost()} to {reordered.list.estimated_cost()}:"
  )
  for position in reordered.positions {
    above = blockers[position].list()
    reason = if above.is_empty() { "" } else { ", which has to follow {above}" }
    Console.print("  {position} {names[position]}{reason}")
  }

  // This takes the original list, because that's the one on which the hits were counted.
  front = front_table(firewall, 3)
  Console.print("A front table of 3 entries answers {front.answered_hits} hits:")
  for entry in front.entries {
    Console.print(
      "  {entry.verdict}: {entry.positions.map(position => names[position]).join(", ")}"
    )
  }

  for input in [[12, 443], [66, 443], [12, 22]] {
    (action, source) = match front.lookup(input) {
      :answer(answer) => (answer, "front table")
      :defer => (reordered.list.decide(input) else :deny, "full list")
    }

    Console.print("Host {input[0]}, port {input[1]}: {action}, by the {source}")
  }
}
