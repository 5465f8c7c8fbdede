test "each key's items come back in the order that they were filed" (keys: List<u8>) {
  entries = List.filled_by(keys.size, at => Filed { key: keys[at] % 5, item: u32(at) })
  filing = Filing(entries, 5)
  for key in 0..5 {
    expect filing.items_of(key)
      == entries.filter(entry => entry.key == key).map(entry => entry.item)
  }
}
