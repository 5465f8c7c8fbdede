test "no first few rules of a block exceed their share by more than its bulge" (
  counts: List<(u8, u8)>,
) {
  loads = (counts + [(1, 1)]).map(((hits, cost)) => Load { hits, cost })
  var block = Block(0, 3)
  block.insert<Int>(0, List.filled_by(loads.size, rule => u32(rule)), loads)
  whole = block.summary<Int>()
  var first_few = Load {}
  for load in loads {
    first_few = first_few.plus(load)
    expect (first_few.hits - whole.bulge) * whole.load.cost <= whole.load.hits * first_few.cost
  }

  expect first_few == whole.load
}
