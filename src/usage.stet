// What instances report about the columns that they use.
import json { Json }
import ./columns { ColumnKey }

// A column, and the one that replaces it.
pub data ColumnPair { old_key: ColumnKey, new_key: ColumnKey }

pub fn ColumnPair.has(self, column: ColumnKey) -> Bool { column == @old_key or column == @new_key }

// Which columns of a pair.
pub type Sides = neither | old_only | new_only | both
pub Sides is Json

pub fn Sides.has_old(self) -> Bool { self is :old_only | :both }
pub fn Sides.has_new(self) -> Bool { self is :new_only | :both }

pub fn ColumnPair.sides_in(self, listed: Set<ColumnKey>) -> Sides {
  claim (result is :old_only | :both) == listed.has(@old_key)
  claim (result is :new_only | :both) == listed.has(@new_key)

  match (listed.has(@old_key), listed.has(@new_key)) {
    (false, false) => :neither
    (true, false) => :old_only
    (false, true) => :new_only
    (true, true) => :both
  }
}

pub spec fn ColumnPair.includes(self, sides: Sides, column: ColumnKey) -> Bool {
  (sides is :old_only | :both and column == @old_key)
    or (sides is :new_only | :both and column == @new_key)
}

// How an instance uses one pair.
pub data Use is Json { reads: Sides, writes: Sides }

// Every column that an instance uses in one tenant's database.
pub data Usage { reads: Set<ColumnKey> = Set(), writes: Set<ColumnKey> = Set() }

pub fn Usage.of_pair(self, pair: ColumnPair) -> Use {
  Use { reads: pair.sides_in(@reads), writes: pair.sides_in(@writes) }
}

// These, and their forms for a Report, are the words in which the rules and claims are stated.
// The code that makes decisions doesn't call them, so that one slip can't change both.
pub fn Usage.mentions(self, column: ColumnKey) -> Bool { @reads.has(column) or @writes.has(column) }

fn Usage.writes_one_of(self, pair: ColumnPair) -> Bool {
  @writes.has(pair.old_key) != @writes.has(pair.new_key)
}

pub fn Usage.reads_only_new(self, pair: ColumnPair) -> Bool {
  @reads.has(pair.new_key) and not @reads.has(pair.old_key)
}

// If an instance's latest report was refused, it may be acting on either that or the last one that
// was accepted. So both count, until it sends one that's accepted.
pub data Report { revision: Int, accepted: Usage, refused: Usage? = none }

pub fn Report.latest(self) -> read Usage { @refused else @accepted }

pub fn Report.uses_of(self, pair: ColumnPair) -> [Use; 2] {
  [@latest().of_pair(pair), @accepted.of_pair(pair)]
}

// Whether a report that has just arrived is out of date. An exact repeat isn't.
pub fn Report.supersedes(self, revision: Int, usage: Usage) -> Bool {
  revision < @revision or (revision == @revision and usage != @latest())
}

pub fn Report.mentions(self, column: ColumnKey) -> Bool {
  @accepted.mentions(column) or (@refused is some(usage) and usage.mentions(column))
}

pub fn Report.writes_one_of(self, pair: ColumnPair) -> Bool {
  @accepted.writes_one_of(pair) or (@refused is some(usage) and usage.writes_one_of(pair))
}

pub fn Report.reads_only_new(self, pair: ColumnPair) -> Bool {
  @accepted.reads_only_new(pair) or (@refused is some(usage) and usage.reads_only_new(pair))
}

pub spec fn Report.reads(self, column: ColumnKey) -> Bool {
  @accepted.reads.has(column) or (@refused is some(usage) and usage.reads.has(column))
}

pub spec fn Report.writes(self, column: ColumnKey) -> Bool {
  @accepted.writes.has(column) or (@refused is some(usage) and usage.writes.has(column))
}

pub spec fn Report.writes_only(self, column: ColumnKey, other: ColumnKey) -> Bool {
  (@accepted.writes.has(column) and not @accepted.writes.has(other))
    or (@refused is some(usage) and usage.writes.has(column) and not usage.writes.has(other))
}
