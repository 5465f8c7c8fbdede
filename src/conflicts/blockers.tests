import ../common/words { no_rules, set_bit }

// `spacing` decides whether there's a blocker for each word.
test "either form has just its positions, in order" (numbers: List<u8>) {
  spacing = each(1, 7, 70)
  positions = numbers.map(number => Size(number) * spacing)
  var words = no_rules(300 * spacing)
  for position in positions { set_bit(edit words, position) }

  expected = Set.of(positions).keys().sorted()
  for blockers in [
    Blockers.of_words(words),
    Blockers.of(positions.map(position => u32(position))),
  ] {
    expect blockers.list() == expected and blockers.count() == expected.size
    expect blockers.is_empty() == expected.is_empty()
    for position in positions {
      expect blockers.has(position) and not blockers.has(position + (1 << 32))
      expect blockers.has(position + 1) == expected.has(position + 1)
    }

    expect not blockers.has(-1)
  }
}
