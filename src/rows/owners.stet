// Finds which of some rules have a region as one of their rows, without listing those rows. A rule
// is filed under its pieces in each field, which are far fewer than their combinations.

import ../common/filing { Filed, Filing }
import ../common/hashing { mixed }
import ../rules { Rule }
import ../values { Range, Values }
import ./layout { Field }

// If a condition has this many more pieces than ranges, its rule is filed under the whole field. So
// the memory that's taken follows the list's own.
const most_extra_pieces = 128

const pieces_per_key = 4

// The first keys are the fields' own, and the pieces are hashed to the `hashed_count` after those.
internal type Owners { filing: Filing, hashed_count: Size }

// `positions` ascend.
internal fn Owners.new<T: Owned + Copy + Equal>(
  rules: [Rule<T>],
  layout: [Field],
  positions: [u32],
) -> Owners {
  var entries = List<Filed>(), unsplit = List<Filed>()
  for item in positions {
    for at, condition in rules[item].conditions {
      pieces = layout[at].pieces(condition, condition)
      if pieces.size > condition.ranges.size + most_extra_pieces {
        unsplit.push(Filed { key: u32(at), item })
      } else {
        for piece in pieces { entries.push(Filed { key: hash_of(at, piece), item }) }
      }
    }
  }

  hashed_count = entries.size / pieces_per_key + 1
  for edit entry in entries { entry.key = u32(layout.size + Int(entry.key) % hashed_count) }
  entries.append(unsplit)
  Owners { filing: Filing(entries, layout.size + hashed_count), hashed_count }
}

fn hash_of(field: Size, piece: Range) -> u32 {
  u32.wrap(mixed(mixed(mixed(1, field), piece.low), piece.high))
}

// The rules that may have some piece in one field. Both lists ascend.
data Suspects { hashed: [u32], unsplit: [u32] }

fn Suspects.has(self, rule: u32) -> Bool { is_among(rule, @hashed) or is_among(rule, @unsplit) }

fn is_among(rule: u32, ascending: [u32]) -> Bool {
  ascending.get(ascending.partition_point(other => other < rule)) == rule
}

// `rules` and `layout` are those that `new` was given.
internal fn Owners.of<T: Owned + Copy + Equal>(
  self,
  region: [Range],
  rules: [Rule<T>],
  layout: [Field],
) -> List<u32> {
  fields = List.filled_by(layout.size, at => Suspects {
    hashed: @filing.items_of(layout.size + Int(hash_of(at, region[at])) % @hashed_count),
    unsplit: @filing.items_of(at),
  })

  fewest = fields.min_by(field => field.hashed.size + field.unsplit.size) else return []
  var found = (fewest.hashed + fewest.unsplit).filter(rule => fields.all(field => field.has(rule)))
  found.dedup()
  for at, piece in region {
    start = Values.exactly(piece.low)
    found.retain(rule => layout[at].pieces(rules[rule].conditions[at], start) == [piece])
  }

  found
}
