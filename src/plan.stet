// What an engineer wants replaced.
import json { Json }
import ./columns { Identifier }
import ./usage { ColumnPair, Sides }

// The new column's type in the database's own words. It's only passed on to the agents.
pub type ColumnType = Text where 1 <= it.size <= 1_000

pub data Plan {
  table_name: Identifier,
  old_column: Identifier,
  new_column: Identifier,
  column_type: ColumnType,
}

pub Plan is Json { table_name as "table" }

pub fn Plan.old_name(self) -> Text { "{@table_name}.{@old_column}" }
pub fn Plan.new_name(self) -> Text { "{@table_name}.{@new_column}" }

pub fn Plan.pair(self) -> ColumnPair {
  ColumnPair { old_key: columns.key(@old_name()), new_key: columns.key(@new_name()) }
}

pub fn Plan.names(self, sides: Sides) -> List<Text> {
  match sides {
    :neither => []
    :old_only => [@old_name()]
    :new_only => [@new_name()]
    :both => [@old_name(), @new_name()]
  }
}
