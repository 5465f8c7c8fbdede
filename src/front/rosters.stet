// Follows the members of a plan's guards, to tell when one has become easier to replace. A rule
// replaces a guard below it whose members all block it, apart from the rule itself.

import ./plan { Plan }

// A guard's members are only spot-checked if it has more than this.
const sample_size = 64

fn is_later(a: u32, b: u32) -> Bool { a > b }

// Up to half of `members` may have left. A guard is spare if the one above it could take them all.
data Roster { members: Heap<u32> = Heap(), was_spare: Bool = false }

// A guard that some more rules may now replace. Each of those relieves it of all of `sample`. If
// there are any `departed`, one of them is what stopped the rule until now.
pub data Opening { last: u32, above: Size, was_spare: Bool, sample: List<u32>, departed: List<u32> }

// `lasts` has the last member of each guard that has changed.
pub data News { lasts: List<u32> = [], openings: List<Opening> = [] }

pub type Rosters { by_guard: Map<u32, Roster> = Map() }

pub fn Rosters.new() -> Rosters { Rosters {} }

// Catches up with a plan that has one more rule. `placed` have new entries, and `relieved` has each
// member that has left a guard, in order, with that guard's number.
pub fn Rosters.update(edit self, plan: Plan, placed: [u32], relieved: [(u32, u32)]) -> News {
  var news = News {}, moved = Set<u32>()
  for number, pairs in relieved.group_by(pair => pair.1) {
    departed = pairs.map(pair => pair.0)
    if plan.posts[number].member_count > 0 {
      news.lasts.push(@last_of(number, plan))
      news.openings.push(@opening_of(number, departed, plan))
      continue
    }

    // A guard that has moved up as a whole is no easier to replace.
    @by_guard.swap_remove(number)
    if plan.guard_of(departed[0]) is some(heir)
        and departed.all(rule => plan.guard_of(rule) == heir) {
      moved.add(heir)
    }
  }

  for guard, members in placed.group_by(rule => plan.guard_of(rule)) {
    number = guard else continue
    is_new = not @by_guard.has(number)
    edit roster = @by_guard.get_or_insert(number, Roster {})
    for member in reverse members { roster.members.push(member, is_later) }
    news.lasts.push(@last_of(number, plan))
    if not is_new { continue }

    if not moved.has(number) { news.openings.push(@opening_of(number, [], plan)) }
    post = plan.posts[number]
    if plan.guards_below(post.family, post.above).first() is some(next)
        and @turns_spare(next, plan) {
      news.openings.push(@opening_of(next, [], plan))
    }
  }

  news
}

fn Rosters.roster(self, number: u32) -> edit Roster {
  @by_guard.get(number) else panic("each guard has a roster")
}

// This also drops members that have left.
fn Rosters.last_of(edit self, number: u32, plan: Plan) -> u32 {
  edit members = @roster(number).members
  if members.size > 2 * plan.posts[number].member_count {
    members.retain(member => plan.guard_of(member) == number, is_later)
  }

  loop {
    last = members.peek() else panic("a guard has a member")
    if plan.guard_of(last) == number { return last }
    members.pop(is_later)
  }
}

// Says whether the guard is spare for the first time.
fn Rosters.turns_spare(edit self, number: u32, plan: Plan) -> Bool {
  last = @last_of(number, plan)
  plan.guards_below(plan.posts[number].family, last)[0] != number
    and not replace(edit @roster(number).was_spare, true)
}

fn Rosters.opening_of(edit self, number: u32, departed: [u32], plan: Plan) -> Opening {
  is_fresh = @turns_spare(number, plan) or departed.size > sample_size
  last = @last_of(number, plan)
  roster = @roster(number)
  members = roster.members.unordered()
  spread = members.chunks(members.size.ceil_div(sample_size)).map(chunk => chunk[0])
  Opening {
    last,
    above: plan.posts[number].above,
    was_spare: roster.was_spare,
    sample: spread.filter(member => plan.guard_of(member) == number),
    departed: if is_fresh { [] } else { departed },
  }
}
