// What instances report about the columns that they use.
import json { Json }
import ./columns { ColumnKey }

// A column, and the one that replaces it.
pub data ColumnPair { old_key: ColumnKey, new_key: ColumnKey }

// Which columns of a pair.
pub type Sides = neither | old_only | new_only | both
pub Sides is Json

pub fn Sides.has_old(self) -> Bool { self is :old_only | :both }
pub fn Sides.has_new(self) -> Bool { self is :new_only | :both }

pub fn ColumnPair.sides_in(self, listed: Set<ColumnKey>) -> Sides {
  claim (result is :old_only | :both) == listed.has(@old_key)
  claim (result is :new_only | :both) == listed.has(@new_key)

  match (listed.has(@old_key), listed.has(@new_key)) {
    (false, false) => :neither
    (true, false) => :old_only
    (false, true) => :new_only
    (true, true) => :both
  }
}

// How an instance uses one pair.
pub data Use is Json { reads: Sides, writes: Sides }

// Every column that an instance uses in one tenant's database.
pub data Usage { reads: Set<ColumnKey>, writes: Set<ColumnKey> }

pub fn Usage.of_pair(self, pair: ColumnPair) -> Use {
  Use { reads: pair.sides_in(@reads), writes: pair.sides_in(@writes) }
}
