// Finds the first match among rules that have one field, by storing it for each interval.

import ../common/intervals { Intervals }
import ../values { Values }
import ./indexing { intervals_for, takes }

pub type Winners { intervals: Intervals, positions: List<u32> }
  claim @positions.size == @intervals.count()

pub Winners is Equal

// `patterns` has each rule's conditions.
pub fn Winners.new(patterns: [[Values]]) -> Winners {
  claim result.index(patterns)

  all = List.filled_by(patterns.size, position => u32(position))
  intervals = intervals_for(patterns, all, 0)

  // An interval that's been won links to a later one, so that other rules can skip it.
  var positions = List.filled(intervals.count(), u32(patterns.size))
  var links = List.filled_by(intervals.count() + 1, interval => u32(interval))
  for position, pattern in patterns {
    invariant every at, winner in positions { is_won(links, at) == (winner != patterns.size) }
    invariant every value: Int {
      is_winner(positions[intervals.interval_of(value)], patterns, position, value)
    }

    ranges = pattern[0].ranges
    prove all[position] == position
    spec before = positions
    for done, range in ranges {
      invariant every at, winner in positions {
        winner
          == if before[at] == patterns.size and intervals.touch(ranges[..done], at) {
            position
          } else {
            before[at]
          }
      }

      (first, end) = intervals.span_of(range)
      win(edit positions, edit links, first, end, u32(position))
    }
  }

  Winners { intervals, positions }
}

// Gives a rule the intervals in `first..end` that no other has won.
inline fn win(edit positions: [u32], edit links: [u32], first: Size, end: Size, position: u32) {
  proved require skip_won(links, 0)
  claim skip_won(links, 0)
  claim every at: Int {
    is_won(links, at) == (is_won(old links, at) or first <= at < end)
  }

  claim every at, winner in positions {
    winner
      == if first <= at < end and not is_won(old links, at) {
        position
      } else {
        (old positions)[at]
      }
  }

  var interval = next_free(edit links, first)
  while interval < end {
    invariant first <= interval and not is_won(links, interval) and skip_won(links, interval)
    invariant every at: Int {
      is_won(links, at) == (is_won(old links, at) or first <= at < min(interval, end))
    }

    invariant every at, link in links {
      at <= link and every skipped in at..link { is_won(links, skipped) or first <= skipped < end }
    }

    invariant every at, winner in positions {
      winner
        == if first <= at < min(interval, end) and not is_won(old links, at) {
          position
        } else {
          (old positions)[at]
        }
    }

    positions[interval] = position
    links[interval] = u32(end)
    interval = next_free(edit links, interval + 1)
  }
}

// Follows the links, and shortens them for next time.
fn next_free(edit links: [u32], from: Size) -> Size {
  proved require skip_won(links, from)
  claim skip_won(links, from)
  claim every at in 0..from { at < links.size and links[at] == (old links)[at] }
  claim every at: Int { is_won(links, at) == is_won(old links, at) }
  claim from <= result
    and not is_won(links, result)
    and every at in from..result { is_won(links, at) }

  var interval = from
  while links[interval] != interval {
    links[interval] = links[links[interval]]
    interval = links[interval]
  }

  interval
}

// Returns the number of rules if none matches.
pub inline fn Winners.first_match(self, value: Int) -> Size {
  claim result == @winner_of(value)

  @positions[@intervals.find(value)]
}

pub spec fn Winners.index(self, patterns: [[Values]]) -> Bool {
  opaque

  every value: Int { is_winner(@winner_of(value), patterns, patterns.size, value) }
}

pub spec fn Winners.winner_of(self, value: Int) -> Int { @positions[@intervals.interval_of(value)] }

// `winner` is the first of the rules before `end` that takes the value, or else the number of
// rules.
pub spec fn is_winner(winner: Int, patterns: [[Values]], end: Int, value: Int) -> Bool {
  (winner == patterns.size or (winner < end and takes(patterns, 0, winner, value)))
    and every earlier in 0..min(winner, end) { not takes(patterns, 0, earlier, value) }
}

spec fn is_won(links: [u32], interval: Int) -> Bool {
  0 <= interval < links.size and links[interval] != interval
}

// From this interval on, a link only skips intervals that have been won.
spec fn skip_won(links: [u32], from: Size) -> Bool {
  every at in from..links.size {
    at <= links[at] and every skipped in at..links[at] { is_won(links, skipped) }
  }
}
