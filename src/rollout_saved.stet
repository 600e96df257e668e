// How a rollout is saved, and how one that an earlier release saved is read.
part of rollout

pub Rollout is store.Row {
  version = 2
  fn upgrade(take saved: RolloutV1) -> Rollout {
    Rollout {
      pair: saved.pair,
      stage: saved.stage,
      round: saved.round,
      progress: saved.progress,
      kept_progress: saved.kept_progress,
      holds: if saved.hold is some(first) { [first] + saved.later_holds } else { [] },
      recall: saved.recall,
      superseded_by: saved.superseded_by,
      bars_incomplete_column: saved.bars_new_column,
      is_drop_approved: saved.is_drop_approved,
      adopts_new_column: saved.adopts_new_column,
      is_dropped_name_free: saved.is_old_name_free,
    }
  }
}

// This kept its first hold apart from the rest. Its claims are those that it was saved under, from
// which Rollout's are proved of the upgrade.
type RolloutV1 {
  pair: ColumnPair,
  stage: Stage = :pending,
  round: Int = 0,
  progress: Progress? = none,
  kept_progress: Progress? = none,
  hold: Hold? = none,
  later_holds: List<Hold> = [],
  recall: Recall? = none,
  superseded_by: Text? = none,
  bars_new_column: Bool = false,
  is_drop_approved: Bool = false,
  adopts_new_column: Bool = false,
  is_old_name_free: Bool = false,
}
  claim if @stage.reads.has_new() {
    @progress is some(rows) and rows.copied.gaps.is_empty() and rows.verified.gaps.is_empty()
  }
  claim if @stage == :verifying { @progress is some(rows) and rows.copied.gaps.is_empty() }
  claim if @kept_progress is some(rows) {
    @stage == :awaiting_writers
      and rows.copied.gaps.is_empty()
      and (@hold is some(:mismatch(_)) or any later in @later_holds { later is :mismatch(_) })
  }
  claim if @stage is :pending | :adding | :awaiting_writers | :measuring { @progress is none }
  claim if @hold is none { @later_holds.is_empty() }
  claim if @is_drop_approved {
    @hold is none and @stage is :releasing_writers | :dropping | :done
  }
  claim if @recall is not none { @stage is not :pending | :canceled }
  claim if @stage == :adding { @recall is not some(:under_way) }
  claim if @superseded_by is not none { @stage.is_finished() }
  claim if @is_old_name_free { @stage == :done }
  claim if @bars_new_column { @stage == :canceled }

pub RolloutV1 is store.Row
