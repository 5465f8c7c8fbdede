import ../varied { varied_list }

// Tries every place, and returns the position of the last rule to pass.
fn plain_best(loads: [Load], marks: [u64], from: Size, direction: Direction) -> Size? {
  var moving = loads[from], saved: i128 = 0, most: i128 = 0, best: Size? = none
  var at = from + direction.step
  while loads.get(at) is some(load) {
    if marks[at] == 1 {
      moving = moving.plus(load)
    } else {
      saved += (i128(load.hits) * moving.cost - i128(moving.hits) * load.cost) * direction.step
      if saved > most { (best, most) = (at, saved) }
    }

    at += direction.step
  }

  best
}

test "the best place is the one that trying them all finds" (
  seed: u32,
  rule: u8,
  bound: List<u8>,
  direction: Direction,
) {
  loads = varied_list(seed, 256).rules.map(own => Load { hits: own.hits, cost: own.cost })
  order = Order<i128>.new(loads)
  var marks = List.filled(256, u64(0)), totals = List.filled(order.blocks.size, Load {})
  for member in Set.of(bound + [rule]) {
    marks[member] = 1
    totals[order.block_of(member)] = totals[order.block_of(member)].plus(loads[member])
  }

  var scout = Scout<i128>.new()
  group = Group { rule, marks, bit: 1, loads: totals }
  found = scout.best_place(order, group, order.place_of(rule), direction)
  expect found.map(place => Size(order.blocks[place.block].rules[place.offset]))
    == plain_best(loads, marks, rule, direction)
}
