import ../varied { varied_list }
import ./model { drawn_layout, model_regions, region_meets }

test "the regions are those of the model's that meet the wanted conditions" (seed: u32) {
  list = varied_list(seed, 2)
  layout = drawn_layout(seed, list.field_count)
  (conditions, wanted) = (list.rules[0].conditions, list.rules[each(0, 1)].conditions)
  expected = model_regions(layout, conditions).filter(region => region_meets(region, wanted))
  expect regions_of(layout, conditions, wanted) == expected
  expect region_count(layout, conditions, wanted) == expected.size
}

test "a rule with countless regions may have few that are wanted, or none" {
  layout = List.filled(12, Field { bits: 63, kind: :prefix })
  vast = List.filled(12, Values.between(1, Int.max_value() - 1))
  expect region_count(layout, vast, vast) > Size.largest()
  expect regions_of(layout, vast, List.filled(12, Values.exactly(5)))
    == [List.filled(12, Range { low: 4, high: 7 })]

  apart = vast[..11] + [Values.exactly(0)]
  expect region_count(layout, vast, apart) == 0 and regions_of(layout, vast, apart).is_empty()
}
