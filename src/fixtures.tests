import ./columns
import ./rollout { Rollout, Sighting }
import ./stage { Stage }
import ./usage { ColumnPair, Sides }

// Returns a rollout that has just reached `stage`, on an empty table named "t".
pub fn rollout_at(stage: Stage, from: Str = "a", to: Str = "b") -> Rollout {
  pair = ColumnPair { old_key: columns.key("t.{from}"), new_key: columns.key("t.{to}") }
  var rollout = Rollout(pair)
  if stage == :canceled { _ = rollout.cancel() }
  while rollout.stage != stage {
    present: Sides = match rollout.stage {
      :pending => :old_only
      :dropping => :new_only
      else => :both
    }

    if rollout.record(1, :measured(none)) { continue }
    _ = rollout.heartbeat(Sighting { present, is_overloaded: false }, [])
  }

  rollout
}
