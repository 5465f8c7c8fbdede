import ../plain/families as plain
import ../varied { varied_list }

test "the families are those that the plain code finds" (seed: u32, count: u8) {
  list = varied_list(seed, count)
  expected = plain.find_families(list)
  for rule, number in Families.new(list).numbers {
    expect expected.find(expected[rule]) == Int(number)
  }
}

test "the last wanted rule of each family is found, again and again" {
  var families = Families { numbers: [0, 1, 0, 1, 0], is_seen: [false, false] }
  expect families.last_of_each([0, 1, 2, 3, 4], rule => rule != 4) == [3, 2]
  expect families.last_of_each([0, 1], _ => true) == [1, 0]
}
