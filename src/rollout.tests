import ./fixtures { dual_writer, keys, legacy, rollout_at, seeing }

const calm = seeing(:both)

// A heartbeat that no policy delays.
fn Rollout.beat(edit self, seen: Sighting, uses: [Use]) -> Order? {
  @heartbeat(seen, uses, is_delayed: false)
}

test "a finished rollout has no more orders" {
  var rollout = rollout_at(:done)
  expect rollout.beat(seeing(each(Sides.all)), []) is none
  expect rollout == rollout_at(:done)
}

test "a drop that has happened is done, even if an instance has since been refused" {
  var rollout = rollout_at(:dropping)
  expect rollout.beat(seeing(:new_only), [legacy]) is none and rollout.stage == :done
}

test "an order is repeated until it's carried out, but never to an overloaded database" {
  (stage, present, order) = each(
    (Stage.adding, Sides.old_only, Order.add_column),
    (Stage.measuring, Sides.both, Order.measure),
    (Stage.copying, Sides.both, Order.copy_rows(keys(1, 100))),
    (Stage.verifying, Sides.both, Order.verify_rows(keys(1, 100))),
    (Stage.dropping, Sides.both, Order.drop_column),
  )

  var rollout = rollout_at(stage)
  expect rollout.beat(Sighting { present, is_overloaded: true }, []) is none
  for _ in 0..2 { expect rollout.beat(seeing(present), []) == order }
}

test "a row that was skipped is ordered again, when copying and when verifying" {
  var rollout = rollout_at(:copying)
  for batch in [keys(51, 100), keys(1, 49)] { expect rollout.record(1, :copied(batch)) }
  expect rollout.beat(calm, []) == Order.copy_rows(keys(50, 50))
  expect not rollout.record(1, :verified(keys(1, 100)))
  expect rollout.record(1, :copied(keys(50, 50)))
  expect rollout.beat(calm, []) == Order.verify_rows(keys(1, 100))
  expect rollout.record(1, :verified(keys(1, 99)))
  expect rollout.beat(calm, []) == Order.verify_rows(keys(100, 100))
}

test "a round's rows can't be measured twice" {
  var rollout = rollout_at(:copying)
  expect not rollout.record(1, :measured(none))
}

test "a late writer of the old column restarts the copy, and earlier batches no longer count" {
  var rollout = rollout_at(each(Stage.measuring, Stage.copying, Stage.verifying))
  rollout.notice(dual_writer)
  expect rollout.stage.is_mid_copy()

  rollout.notice(legacy)
  expect rollout.beat(calm, [dual_writer, legacy]) is none
  expect rollout.beat(calm, [dual_writer]) == Order.measure
  expect not rollout.record(1, :measured(keys(1, 100)))
  expect rollout.record(2, :measured(keys(1, 120)))
  expect not rollout.record(1, :copied(keys(1, 100)))
  expect rollout.beat(calm, [dual_writer]) == Order.copy_rows(keys(1, 120))
}

test "a column that was already there is copied into only once an engineer resumes" {
  var rollout = rollout_at(:pending)
  for _ in 0..3 { expect rollout.beat(calm, []) is none }
  expect rollout.holds == [Hold.new_column_exists] and rollout.resume()
  _ = rollout.beat(calm, [])
  expect rollout.beat(calm, []) == Order.measure
}

test "a new column that vanishes is added and copied again, while the old one is still written" {
  var rollout = rollout_at(each(Stage.awaiting_writers, Stage.verifying, Stage.switching_readers))
  expect rollout.beat(seeing(:old_only), []) is none
  expect rollout.holds == [Hold.new_column_missing]
    and rollout.progress is none
    and rollout.resume()
  expect rollout.beat(seeing(:old_only), []) == Order.add_column
}

test "a new column that vanishes later stops the drop, even if it comes back" {
  stage = each(Stage.releasing_writers, Stage.dropping)
  var rollout = rollout_at(stage)
  for present in [Sides.old_only, :both] { expect rollout.beat(seeing(present), []) is none }
  expect rollout.stage == stage and rollout.holds == [Hold.new_column_missing]
}

test "an old column that vanishes early doesn't count as dropped" {
  var rollout = rollout_at(each(Stage.pending, Stage.copying, Stage.releasing_writers))
  for _ in 0..3 { expect rollout.beat(seeing(:new_only), []) is none }
  expect rollout.holds == [Hold.old_column_missing]
  expect rollout.stage is :pending | :awaiting_writers | :releasing_writers
}

test "a mismatch discards the copy, unless the new column may have the only current values" {
  (stage, then) = each(
    (Stage.verifying, Stage.awaiting_writers),
    (Stage.switching_readers, Stage.awaiting_writers),
    (Stage.releasing_writers, Stage.releasing_writers),
  )

  var rollout = rollout_at(stage)
  expect rollout.record(1, :mismatch(keys(5, 9))) and rollout.beat(calm, []) is none
  expect rollout.stage == then and rollout.holds == [Hold.mismatch(keys(5, 9))]
}

test "repeated faults don't pile up, and later mismatches are joined" {
  var rollout = rollout_at(:releasing_writers)
  for batch in [keys(5, 9), keys(70, 79), keys(6, 7), keys(50, 59)] {
    expect rollout.record(1, :mismatch(batch))
    _ = rollout.beat(seeing(:new_only), [])
  }

  expect rollout.holds == [Hold.mismatch(keys(5, 9)), :old_column_missing, :mismatch(keys(50, 79))]
}

// Returns a rollout that had verified keys 1 to 60 when it found this mismatch.
fn mismatched(batch: KeyRange) -> Rollout {
  var rollout = rollout_at(:verifying)
  expect rollout.record(1, :verified(keys(1, 60))) and rollout.record(1, :mismatch(batch))
  rollout
}

test "only a mismatch in verifying keeps the progress" {
  stage = each(Stage.verifying, Stage.switching_readers, Stage.releasing_writers, Stage.dropping)
  var rollout = rollout_at(stage)
  expect rollout.record(1, :mismatch(keys(5, 9)))
  expect rollout.kept_progress
    == if stage == :verifying { rollout_at(stage).progress } else { none }
}

test "kept progress lasts only while both columns are there, and every writer fills both" {
  (present, writes) = (each(Sides.all), each(Sides.all))
  var rollout = mismatched(keys(61, 70))
  rollout.notice(Use { reads: :old_only, writes })
  for seen in [seeing(present), calm] { expect rollout.beat(seen, []) is none }
  expect (rollout.kept_progress is not none) == (present == :both and writes is :neither | :both)
}

test "in awaiting_writers, a mismatch is taken only in its round, and only behind another" {
  (stage, round) = (each(Stage.verifying, Stage.switching_readers), each(0, 1, 2))
  var rollout = rollout_at(stage)
  if each(false, true) { expect rollout.pause() }
  expect rollout.record(1, :mismatch(keys(61, 70)))
  expect rollout.record(round, :mismatch(keys(21, 30))) == (round == 1)

  while rollout.resume() {}
  expect rollout.pause() and not rollout.record(1, :mismatch(keys(21, 30)))
}

test "a resume or a cancel discards kept progress" {
  var rollout = mismatched(keys(61, 70))
  expect if each(false, true) { rollout.resume() } else { rollout.cancel() }
  expect rollout.kept_progress is none
}

test "a mismatch that an earlier release saved can't be recopied" {
  saved = Rollout { ..mismatched(keys(61, 70)), kept_progress: none }
  var rollout = copy saved
  expect not rollout.recopy() and rollout == saved
}

test "a mismatch in a table that measured as empty can't be recopied" {
  var rollout = rollout_at(:measuring)
  expect rollout.record(1, :measured(none)) and rollout.beat(calm, []) is none
  expect rollout.record(1, :mismatch(keys(1, 1))) and not rollout.recopy()
}

test "a recopy doesn't forget that readers were called back" {
  var rollout = rollout_at(:switching_readers)
  expect rollout.record(1, :mismatch(keys(5, 9))) and rollout.resume()
  for outcome in [Outcome.measured(keys(1, 100)), :copied(keys(1, 100)), :mismatch(keys(1, 100))] {
    expect rollout.beat(calm, []) is not none and rollout.record(2, outcome)
  }

  expect rollout.recopy() and not rollout.admits(legacy) and not rollout.cancel()
}

test "a recopy can leave 1,000 gaps to verify, and no more" {
  var rollout = rollout_at(:measuring)
  for outcome in [
    Outcome.measured(keys(-9, 9_999)),
    :copied(keys(-9, 9_999)),
    :verified(keys(-9, 0)),
  ] {
    expect rollout.beat(calm, []) is not none and rollout.record(1, outcome)
  }

  for i in 1..1_000 { _ = rollout.record(1, :verified(keys(2 * i, 2 * i))) }
  expect rollout.gaps().size == 1_000

  // Key 0 touches the first gap, and key -1 would make another.
  (key, is_later) = (each(0, -1), each(false, true))
  if is_later { expect rollout.record(1, :mismatch(keys(1, 1))) }
  expect rollout.record(1, :mismatch(keys(key, key)))
  held = copy rollout
  expect rollout.recopy() == (key == 0) and (rollout == held) == (key != 0)
}
