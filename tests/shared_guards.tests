// Firewalls whose services are below runs of unlike denies, and so all need the same guards. The
// fields are the source, the server and the port.

import busyrules { Field, FieldKind, Rule, RuleList, Values, front_table, row_table }

type Action = allow | deny

fn service(server: Int, port: Int, hits: Size) -> Rule<Action> {
  conditions: List<Values> = [Values.anything(), Values.exactly(server), Values.exactly(port)]
  Rule { conditions, outcome: :allow, hits }
}

fn services(count: Size, port: Int, hits: Size) -> List<Rule<Action>> {
  List.filled_by(count, n => service(n + 1, port, hits))
}

// Each has its own source and its own range of ports, so no two can share a guard.
fn denies(count: Size, first_source: Int = 1, first_port: Int = 0) -> List<Rule<Action>> {
  List.filled_by(count, n => {
    ports = Values.between(first_port, first_port + 1001 + n)
    Rule {
      conditions: [Values.exactly(first_source + n), Values.anything(), ports],
      outcome: :deny,
      hits: 0,
    }
  })
}

// Puts the rules between one busy service and a thousand quiet ones, which need no guards.
fn firewall(rules: [Rule<Action>]) -> RuleList<Action> {
  RuleList<Action>.new(3, [service(0, 53, 101)] + rules + services(1000, 8080, 10))
}

fn busy_web() -> RuleList<Action> { firewall(denies(20) + services(1000, 443, 100)) }

test "twenty guards let in a table full of busy services" {
  front = front_table(busy_web(), 200)
  expect front.answered_hits == 18_001 and front.entries.size == 200
  expect front.lookup([7, 1, 443]) is :defer | :answer(:deny)
  expect front.lookup([21, 1, 443]) == :answer(:allow)
}

test "guards can be worth half of a table" {
  expect front_table(busy_web(), 40).answered_hits == 2001
}

test "guards that leave no room for enough services stay out" {
  expect front_table(busy_web(), 21).answered_hits == 301
}

test "guards that too few services need stay out" {
  front = front_table(firewall(denies(100) + services(5, 443, 100)), 200)
  expect front.answered_hits == 2091
  expect front.entries.all(entry => entry.verdict == :answer(:allow))
}

test "two runs of denies each let in their own services" {
  first = denies(20) + services(50, 443, 100)
  second = denies(20, first_source: 101, first_port: 2000) + services(50, 2443, 100)
  expect front_table(firewall(first + second), 150).answered_hits == 10_191
}

fn hits_in_rows(list: RuleList<Action>, kind: FieldKind, capacity: Size) -> Int {
  row_table(list, [32, 32, 16].map(bits => Field { bits, kind }), capacity).answered_hits
}

// Only one prefix of each deny's ports meets port 443, so the kind of field makes no difference.
test "a row table has shared guards just where they pay" {
  (capacity, hits) = each((200, 18_001), (40, 2001), (21, 301))
  expect hits_in_rows(busy_web(), each(FieldKind.all), capacity) == hits
}

test "guards that too few services need stay out of a row table" {
  expect hits_in_rows(firewall(denies(100) + services(5, 443, 100)), :prefix, 200) == 2091
}

test "services share a run of guards in a row table, though each also has one of its own" {
  bans = List.filled_by(100, n => Rule {
    conditions: [Values.exactly(500), Values.exactly(n + 1), Values.exactly(443)],
    outcome: Action.deny,
    hits: 0,
  })

  list = firewall(denies(20) + bans + services(100, 443, 100))
  expect hits_in_rows(list, :prefix, 201) == 101 + 90 * 100
}
