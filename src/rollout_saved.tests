import ./fixtures { keys, rollout_at }

test "an earlier release's holds are read as one queue, in their order" {
  (hold, later_holds, queue): (Hold?, List<Hold>, List<Hold>) = each(
    (none, [], []),
    (some(:paused), [], [:paused]),
    (some(:paused), [:mismatch(keys(5, 9))], [:paused, :mismatch(keys(5, 9))]),
  )

  pair = rollout_at(:pending).pair
  expect Rollout.upgrade(RolloutV1 { pair, hold, later_holds }) == Rollout { pair, holds: queue }
}

test "an earlier release's rollout keeps all of its other fields" {
  pair = rollout_at(:pending).pair
  (progress, kept_progress) = (rollout_at(:done).progress, rollout_at(:verifying).progress)
  expect Rollout.upgrade(RolloutV1 {
    pair,
    stage: :done,
    round: 2,
    progress,
    is_drop_approved: true,
    is_old_name_free: true,
  })
    == Rollout {
      pair,
      stage: :done,
      round: 2,
      progress,
      is_drop_approved: true,
      is_dropped_name_free: true,
    }

  expect Rollout.upgrade(RolloutV1 {
    pair,
    stage: :canceled,
    superseded_by: "next",
    bars_new_column: true,
  }) == Rollout { pair, stage: :canceled, superseded_by: "next", bars_incomplete_column: true }

  hold = Hold.mismatch(keys(5, 9))
  held = Rollout.upgrade(RolloutV1 {
    pair,
    stage: :awaiting_writers,
    kept_progress,
    hold,
    recall: :under_way,
    adopts_new_column: true,
  })

  expect held.kept_progress == kept_progress
    and held.recall == :under_way
    and held.adopts_new_column
}
