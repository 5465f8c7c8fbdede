// The rows that a rule takes. What one row matches is a region, which is a range for each field.

import ../rules { accepts }
import ../values { Range, Values, any_overlaps, covers }
import ./layout { Field, can_hold, has_any_of, is_part_of, is_within }

// Returns those of a rule's regions that meet the wanted conditions. Count them first, as there may
// be more than memory holds.
internal fn regions_of(
  layout: [Field],
  conditions: [Values],
  wanted: [Values],
) -> List<List<Range>> {
  require conditions.size == layout.size
  claim every region in result { can_hold(layout, region) and lies_in(region, conditions) }
  claim every input: List<Int> {
    if is_within(layout, input) and accepts(conditions, input) and accepts(wanted, input) {
      any region in result { encloses(region, input) }
    }
  }

  claim every region: List<Range> {
    result.has(region) == (is_region_of(region, layout, conditions) and touches(region, wanted))
  }

  pieces = List.filled_by(layout.size, at => layout[at].pieces(conditions[at], wanted[at]))

  // The fields before an empty one could have any number of combinations.
  if pieces.any(choices => choices.is_empty()) { return [] }
  var regions: List<List<Range>> = [[]]
  for at, choices in pieces {
    invariant every region in regions {
      region.size == at and every done in 0..at { pieces[done].has(region[done]) }
    }

    invariant every input: List<Int> {
      if input.size >= at and (every done in 0..at { covers(pieces[done], input[done]) }) {
        any region in regions { encloses_start(region, input) }
      }
    }

    invariant every region: List<Range> {
      if region.size == at and (every done in 0..at { pieces[done].has(region[done]) }) {
        regions.has(region)
      }
    }

    add_field(edit regions, choices)
  }

  regions
}

fn add_field(edit regions: List<List<Range>>, choices: [Range]) {
  claim every region in regions {
    any start in old regions {
      any choice in choices { region == start + [choice] }
    }
  }

  claim every start in old regions {
    every choice in choices {
      any region in regions { region == start + [choice] }
    }
  }

  claim every region: List<Range> {
    if region.last() is some(last)
        and choices.has(last)
        and (old regions).has(region[..region.size - 1]) {
      regions.has(region)
    }
  }

  // Copying the regions for each field would take time in the square of their width.
  if choices is [only] {
    for edit region in regions { region.push(only) }
  } else {
    regions = regions.flat_map(region => choices.map(choice => region + [choice]))
  }
}

// Counts what `regions_of` would return. The count stops at the largest Int, which is beyond any
// capacity.
internal fn region_count(layout: [Field], conditions: [Values], wanted: [Values]) -> Int {
  var count = 1
  for at, field in layout {
    count = count.saturating_mul(field.pieces(conditions[at], wanted[at]).size)
  }

  count
}

internal fn meets(region: [Range], wanted: [Values]) -> Bool {
  region.size.all_below(at => any_overlaps(wanted[at].ranges, region[at].low, region[at].high))
}

pub spec fn encloses(region: [Range], input: [Int]) -> Bool {
  region.size == input.size and encloses_start(region, input)
}

spec fn encloses_start(region: [Range], input: [Int]) -> Bool {
  region.size <= input.size and every at, range in region { range.low <= input[at] <= range.high }
}

internal spec fn lies_in(region: [Range], conditions: [Values]) -> Bool {
  region.size == conditions.size and every at, range in region { is_part_of(range, conditions[at]) }
}

// The region is one of those that a rule with these conditions takes.
pub spec fn is_region_of(region: [Range], layout: [Field], conditions: [Values]) -> Bool {
  opaque

  region.size == layout.size
    and region.size == conditions.size
    and every at, range in region { layout[at].is_piece(range, conditions[at]) }
}

pub spec fn touches(region: [Range], wanted: [Values]) -> Bool {
  opaque

  region.size <= wanted.size and every at, range in region { has_any_of(range, wanted[at]) }
}

proof fn own_region_touches(region: [Range], layout: [Field], conditions: [Values]) {
  about is_region_of(region, layout, conditions)
  claim if is_region_of(region, layout, conditions) { touches(region, conditions) }

  if is_region_of(region, layout, conditions) {
    prove every at, range in region { range.holds(range.low) and conditions[at].holds(range.low) }
  }
}
