// The rows that a rule takes. What one row matches is a region, which is a range for each field.

import ../values { Range, Values, any_overlaps }
import ./layout { Field }

// Returns those of a rule's regions that meet the wanted conditions. Count them first, as there may
// be more than memory holds.
internal fn regions_of(
  layout: [Field],
  conditions: [Values],
  wanted: [Values],
) -> List<List<Range>> {
  pieces = List.filled_by(layout.size, at => layout[at].pieces(conditions[at], wanted[at]))

  // The fields before an empty one could have any number of combinations.
  if pieces.any(choices => choices.is_empty()) { return [] }
  var regions: List<List<Range>> = [[]]
  for choices in pieces { add_field(edit regions, choices) }
  regions
}

fn add_field(edit regions: List<List<Range>>, choices: [Range]) {
  // Copying the regions for each field would take time in the square of their width.
  if choices is [only] {
    for edit region in regions { region.push(only) }
  } else {
    regions = regions.flat_map(region => choices.map(choice => region + [choice]))
  }
}

// Counts what `regions_of` would return. The count stops at the largest Int, which is beyond any
// capacity.
internal fn region_count(layout: [Field], conditions: [Values], wanted: [Values]) -> Int {
  var count = 1
  for at, field in layout {
    count = count.saturating_mul(field.pieces(conditions[at], wanted[at]).size)
  }

  count
}

internal fn meets(region: [Range], wanted: [Values]) -> Bool {
  region.size.all_below(at => any_overlaps(wanted[at].ranges, region[at].low, region[at].high))
}
