// Which rules a front table answers, and the guards that they need. Whatever rules are added, a
// plan stays within its size, and each of a rule's blockers has an entry above it.

import bitset { BitSet }
import ./guards { Guard, cover, exposed_blockers, is_guarded, relieve, unguarded_families }

pub type Plan {
  pub readonly blockers: List<BitSet>,
  pub readonly families: List<Size>,
  pub readonly capacity: Size,
  pub readonly answers: List<Size> = [],
  answered: BitSet = BitSet(),
  pub readonly guards: List<Guard> = [],
}
  claim @answers.size + @guards.size <= @capacity
  claim every rule: Size { @answered.has(rule) == @answers.has(rule) }
  claim every rule in @answers { rule < @blockers.size }
  claim every rule in @answers {
    every blocker: Size {
      if @blockers[rule].has(blocker) {
        @answers.has(blocker) or is_guarded(@guards, blocker, rule)
      }
    }
  }

pub fn Plan.new(take blockers: List<BitSet>, take families: List<Size>, capacity: Size) -> Plan {
  claim identical(result.blockers, old blockers) and result.capacity == capacity

  Plan { blockers, families, capacity }
}

pub fn Plan.room(self) -> Int { @capacity - @answers.size - @guards.size }

pub fn Plan.has(self, rule: Size) -> Bool { @answered.has(rule) }

// Returns how much the table would grow with this rule and its guards. That's 0 or less if they
// replace enough of the guards that are there.
pub fn Plan.growth(self, rule: Size) -> Int {
  exposed = exposed_blockers(@guards, @answered, rule, @blockers[rule])
  opened = unguarded_families(@guards, rule, exposed, @families)
  1 + opened.size - @replaced_count(rule)
}

pub fn Plan.replaced_count(self, rule: Size) -> Size {
  @guards.count(guard => guard.is_replaced_by(rule, @blockers[rule]))
}

// Adds a rule and the guards that it needs, if they fit.
pub fn Plan.try_add(edit self, rule: Size) -> Bool {
  require not @has(rule)
  claim @has_limits_of(old self)
  claim @answers == if result { old @answers + [rule] } else { old @answers }

  if @growth(rule) > @room() { return false }
  blockers = @blockers[rule]
  exposed = exposed_blockers(@guards, @answered, rule, blockers)
  opened = unguarded_families(@guards, rule, exposed, @families)
  relieve(edit @guards, rule, blockers)
  @guards.append(opened.map(family => Guard { above: rule, family, members: [] }))
  cover(edit @guards, rule, exposed, @families)
  @answers.push(rule)
  @answered.add(rule)
  true
}

pub spec fn Plan.has_limits_of(self, other: Plan) -> Bool {
  @capacity == other.capacity and identical(@blockers, other.blockers)
}
