// Tracks which rows of a table are not yet in any confirmed batch.
import json { Json }
import server/store

// The rows whose primary keys run from `first` to `last`. Both ends count, so that a range can
// reach the largest key.
pub data KeyRange is Json { first: Int, last: Int } where first <= last

pub spec fn KeyRange.has(self, key: Int) -> Bool { @first <= key <= @last }

// The smallest range that has both.
pub fn KeyRange.joined_with(self, other: KeyRange) -> KeyRange {
  KeyRange { first: min(@first, other.first), last: max(@last, other.last) }
}

// Whether this range comes first, with at least one key between the two.
fn KeyRange.ends_short_of(self, other: KeyRange) -> Bool { i128(@last) + 1 < i128(other.first) }

pub const max_gaps = 1_000

// `whole` is none for an empty table. The gaps are in the order of their keys.
pub type Coverage { pub readonly whole: KeyRange?, pub readonly gaps: List<KeyRange> }
pub Coverage is store.Row

spec fn any_has(ranges: [KeyRange], key: Int) -> Bool {
  any range in ranges { range.has(key) }
}

pub spec fn Coverage.misses(self, key: Int) -> Bool { any_has(@gaps, key) }

pub fn Coverage.new(whole: KeyRange?) -> Coverage {
  // At first, every row is missing.
  claim every key: Int {
    result.misses(key) == (whole is some(range) and range.has(key))
  }

  Coverage { whole, gaps: if whole is some(range) { [range] } else { [] } }
}

pub fn Coverage.spans(self, batch: KeyRange) -> Bool {
  @whole is some(range) and range.first <= batch.first and batch.last <= range.last
}

// Batches may come in any order, overlap or be repeated.
pub fn Coverage.confirm(edit self, batch: KeyRange) {
  // A batch covers its own rows, and no others.
  claim every key: Int {
    @misses(key) == ((old self).misses(key) and not batch.has(key))
  }

  var left = List<KeyRange>()
  for gap in @gaps {
    if gap.first < batch.first {
      left.push(KeyRange { first: gap.first, last: min(gap.last, batch.first - 1) })
    }

    if batch.last < gap.last {
      left.push(KeyRange { first: max(gap.first, batch.last + 1), last: gap.last })
    }
  }

  @gaps = left
}

// Makes a batch's rows missing again, in one gap with any that it overlaps or touches.
pub fn Coverage.reopen(edit self, batch: KeyRange) {
  claim every key: Int { @misses(key) == ((old self).misses(key) or batch.has(key)) }

  var below = List<KeyRange>(), joined = batch, above = List<KeyRange>()
  for done, gap in @gaps {
    invariant joined.first <= batch.first and batch.last <= joined.last

    // Joining a gap adds only its own keys, since no key lies between it and the batch.
    invariant every key: Int {
      (any_has(below, key) or joined.has(key) or any_has(above, key))
        == (any_has(@gaps[..done], key) or batch.has(key))
    }

    if gap.ends_short_of(batch) {
      below.push(gap)
    } else if batch.ends_short_of(gap) {
      above.push(gap)
    } else {
      joined = joined.joined_with(gap)
    }
  }

  @gaps = below + [joined] + above
}

pub fn Coverage.is_complete(self) -> Bool {
  claim if result {
    every key: Int { not @misses(key) }
  } else {
    @misses(@gaps[0].first)
  }

  @gaps.is_empty()
}

// The share of keys that are covered. It's rounded down, so 100 means all of them.
pub fn Coverage.percent(self) -> Int {
  total = (@whole else return 100).key_count()
  Int((total - @gaps.sum(gap => gap.key_count())) * 100 / total)
}

fn KeyRange.key_count(self) -> i128 { i128(@last) - i128(@first) + 1 }
