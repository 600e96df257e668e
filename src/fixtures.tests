// What the tests of single modules share.
import ./columns
import ./coverage { KeyRange }
import ./rollout { Rollout, Sighting }
import ./stage { Stage }
import ./usage { ColumnPair, Sides, Use }

pub const legacy = Use { reads: :old_only, writes: :old_only }
pub const dual_writer = Use { reads: :old_only, writes: :both }

pub fn keys(first: Int, last: Int) -> KeyRange { KeyRange { first, last } }
pub fn seeing(present: Sides) -> Sighting { Sighting { present, is_overloaded: false } }

// Returns a rollout that has just reached `stage`, on a table "t" whose keys run from 1 to 100.
pub fn rollout_at(stage: Stage, from: Str = "a", to: Str = "b") -> Rollout {
  pair = ColumnPair { old_key: columns.key("t.{from}"), new_key: columns.key("t.{to}") }
  var rollout = Rollout(pair), present = Sides.old_only
  if stage == :canceled { expect rollout.cancel() }
  while rollout.stage != stage {
    order = rollout.heartbeat(seeing(present), [], is_delayed: false) else continue
    if rollout.stage == stage { break }
    match order {
      :add_column => present = :both
      :measure => expect rollout.record(1, :measured(keys(1, 100)))
      :copy_rows(rows) => expect rollout.record(1, :copied(rows))
      :verify_rows(rows) => expect rollout.record(1, :verified(rows))
      :drop_column => present = :new_only
    }
  }

  rollout
}
