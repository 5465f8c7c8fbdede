// Many short lists of numbers, stored end to end in one.

pub data Filed { key: u32, item: u32 }

// A key's items are `items[starts[key]..starts[key + 1]]`.
pub type Filing { starts: List<u32>, items: List<u32> }

pub Filing is Equal

// Each key's items keep the order that they have here.
pub fn Filing.new(entries: [Filed], key_count: Size) -> Filing {
  claim every key: Int {
    every item: Int { result.has(key, item) == is_filed(entries, key, item) }
  }

  starts = starts_of(entries, key_count)
  var cursors = copy starts[..key_count], items = List.filled(entries.size, u32(0))
  for at, entry in entries {
    invariant every key in 0..key_count {
      starts[key] <= cursors[key]
        and cursors[key] + count_under(entries[at..], key) == starts[key + 1]
    }

    invariant every key in 0..key_count {
      every item: Int {
        is_between(items, starts[key], cursors[key], item) == is_filed(entries[..at], key, item)
      }
    }

    prove every key in 0..key_count { not (starts[key] <= cursors[entry.key] < cursors[key]) }
    items[cursors[entry.key]] = entry.item
    cursors[entry.key] += 1
  }

  Filing { starts, items }
}

fn starts_of(entries: [Filed], key_count: Size) -> List<u32> {
  claim result.size == key_count + 1 and every entry in entries { entry.key < key_count }
  claim every key in 0..key_count { result[key + 1] == result[key] + count_under(entries, key) }
  claim every later in 0..result.size {
    every earlier in 0..later { result[earlier] <= result[later] }
  }

  var starts = List.filled(key_count + 1, u32(0))
  for at, entry in entries {
    invariant every key in 0..key_count { starts[key + 1] == count_under(entries[..at], key) }

    starts[Int(entry.key) + 1] += 1
  }

  for next in 0..key_count { starts[next + 1] += starts[next] }

  starts
}

pub inline fn Filing.items_of(self, key: Size) -> [u32] {
  claim every item: Int {
    @has(key, item) == any found in result { found == item }
  }

  @items[@starts[key]..@starts[key + 1]]
}

pub spec fn Filing.has(self, key: Int, item: Int) -> Bool {
  opaque

  0 <= key < @starts.size - 1 and is_between(@items, @starts[key], @starts[key + 1], item)
}

pub spec fn is_filed(entries: [Filed], key: Int, item: Int) -> Bool {
  any entry in entries { entry.key == key and entry.item == item }
}

spec fn is_between(items: [u32], start: Int, end: Int, item: Int) -> Bool {
  any at in start..end { 0 <= at < items.size and items[at] == item }
}

spec fn count_under(entries: [Filed], key: Int) -> Int { entries.count(entry => entry.key == key) }
