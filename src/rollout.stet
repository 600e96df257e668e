// One migration on one tenant's database. Only this module moves it from stage to stage.
import json { Json }
import server/store
import ./columns { ColumnKey }
import ./coverage { Coverage, KeyRange }
import ./stage { Objection, Stage }
import ./usage { ColumnPair, Sides, Use }

part rollout_saved

// What an agent is told to do.
pub type Order = add_column | measure | copy_rows(KeyRange) | verify_rows(KeyRange) | drop_column

// What an agent says that it has done. An empty table measures as none.
pub type Outcome = measured(KeyRange?) | copied(KeyRange) | verified(KeyRange) | mismatch(KeyRange)

// What an agent has just seen of its database.
pub data Sighting { present: Sides, is_overloaded: Bool }

pub data Progress { copied: Coverage, verified: Coverage }

// Has a batch copied and verified again. Returns false if it reaches outside the measured keys.
fn Progress.reopen(edit self, batch: KeyRange) -> Bool {
  if not @copied.spans(batch) { return false }
  @copied.reopen(batch)
  @verified.reopen(batch)
  true
}

// Why a rollout is stopped. An engineer ends a hold by a resume or a cancel, or if it's a mismatch,
// by a recopy.
pub type Hold =
  | paused
  | new_column_exists
  | old_column_missing
  | new_column_missing
  | mismatch(KeyRange)

pub Hold is Json

// Whether an engineer who has dealt with this hold has dealt with the other too.
fn Hold.covers(self, other: Hold) -> Bool {
  match (self, other) {
    (:mismatch(wide), :mismatch(rows)) => wide.first <= rows.first and rows.last <= wide.last
    else => self == other
  }
}

// Readers are called back to the old column if the copy is discarded after they were told to
// switch. Until the recall is complete, some may still be reading the new one.
pub type Recall = under_way | complete

// Each attempt at the copy is a `round`. Outcomes name theirs, so that a late one from an abandoned
// attempt can't count toward the next. `progress` is none until this round's rows are measured.
// `holds` is a queue, oldest first, and the rollout is stopped until it's empty.
// A mismatch in `verifying` sets its progress aside as `kept_progress`, for a recopy.
// A finished rollout may bar one column. One that's done `bars_dropped_name`, and one that's
// canceled `bars_incomplete_column`, which is its new column, if that may be partly filled.
pub type Rollout {
  pub readonly pair: ColumnPair,
  pub readonly stage: Stage = :pending,
  pub readonly round: Int = 0,
  pub readonly progress: Progress? = none,
  pub readonly kept_progress: Progress? = none,
  pub readonly holds: List<Hold> = [],
  pub readonly recall: Recall? = none,
  pub readonly superseded_by: Text? = none,
  pub readonly bars_incomplete_column: Bool = false,
  pub readonly is_drop_approved: Bool = false,
  adopts_new_column: Bool = false,
  is_dropped_name_free: Bool = false,
}
  // Readers are told to switch only when every row has been both copied and verified.
  claim if @stage.reads.has_new() {
    @progress is some(rows) and rows.copied.gaps.is_empty() and rows.verified.gaps.is_empty()
  }
  claim if @stage == :verifying { @progress is some(rows) and rows.copied.gaps.is_empty() }

  // Only an agent's outcome can add to the progress, and only a recopy can bring any back.
  claim every method except [record, recopy] { @progress is none or @progress == old @progress }

  // Progress is kept only of a whole copy, unchanged, and while its mismatch awaits an engineer.
  claim if @kept_progress is some(rows) {
    @stage == :awaiting_writers
      and rows.copied.gaps.is_empty()
      and any hold in @holds { hold is :mismatch(_) }
  }
  claim every method except [record] {
    @kept_progress is none or @kept_progress == old @kept_progress
  }

  // Each attempt at the copy has a higher round than any before it, and starts with no progress
  // unless it's a recopy.
  claim if @stage is :pending | :adding | :awaiting_writers | :measuring { @progress is none }
  claim every method { @round >= old @round }
  claim every method except [recopy] {
    if @round != old @round { @progress is none }
  }
  claim every method {
    if @stage == :measuring and old @stage != :measuring { @round > old @round }
  }

  // Copying only follows measuring or a recopy, and verifying only follows copying.
  claim every method except [recopy] {
    if @stage is :copying | :verifying and @stage != old @stage {
      old @stage == if @stage == :copying { :measuring } else { :copying }
    }
  }

  // Only a heartbeat, which looks at the instances, can rule out a use.
  claim every method except [heartbeat, hold_if_columns_changed, go_back] {
    every use: Use {
      if (old self).tolerates(use) { @tolerates(use) }
    }
  }

  // The hold that an engineer was shown stays until an engineer ends it, and so do the later ones.
  claim every method except [resume, unpause, recopy, cancel] {
    if (old @holds).first() is some(shown) { @holds.first() == shown }
  }
  claim every method except [resume, unpause, recopy, cancel] {
    every reason: Hold {
      if (old self).is_held_for(reason) { @is_held_for(reason) }
    }
  }
  claim every method except [resume, unpause, cancel] {
    if (old self).is_held_for(:paused) { @is_held_for(:paused) }
  }

  // Only an engineer accepts a column that was already there.
  claim every method except [resume] {
    if @adopts_new_column { old @adopts_new_column }
  }

  // Only an engineer approves a drop, not in advance, and no approval outlasts a hold.
  claim every method except [approve_drop] {
    if @is_drop_approved { old @is_drop_approved }
  }
  claim if @is_drop_approved {
    @holds.is_empty() and @stage is :releasing_writers | :dropping | :done
  }

  // Its columns never change, and nor does its stage once it's finished.
  claim every method { @pair == old @pair }
  claim every method {
    if (old @stage).is_finished() { @stage == old @stage }
  }

  // Once readers have been told to switch, that's never forgotten, and there's no canceling.
  claim every method {
    if (old self).has_switched() { @has_switched() and @stage != :canceled }
  }
  claim every method {
    if @recall is not none { (old self).has_switched() }
  }
  claim if @recall is not none { @stage is not :pending | :canceled }
  claim if @stage == :adding { @recall is not some(:under_way) }

  // Only a finished rollout gives up its columns, and nothing frees a name as a side effect.
  claim if @superseded_by is not none { @stage.is_finished() }
  claim if @is_dropped_name_free { @stage == :done }
  claim every method except [free_dropped_name] {
    @is_dropped_name_free == old @is_dropped_name_free
  }

  // Only a cancel bars the new column, and nothing ends that as a side effect.
  claim if @bars_incomplete_column { @stage == :canceled }
  claim every method except [cancel, free_incomplete_column] {
    @bars_incomplete_column == old @bars_incomplete_column
  }

pub fn Rollout.new(take pair: ColumnPair) -> Rollout { Rollout { pair } }

// The rows that this stage still has to copy or verify.
pub fn Rollout.gaps(self) -> [KeyRange] {
  rows = @progress else return []
  if @stage == :copying { rows.copied.gaps } else { rows.verified.gaps }
}

pub spec fn Rollout.is_fully_verified(self) -> Bool {
  @progress is some(rows) and every key: Int {
    not rows.copied.misses(key) and not rows.verified.misses(key)
  }
}

pub fn Rollout.is_held_for(self, reason: Hold) -> Bool { @holds.any(hold => hold.covers(reason)) }

pub fn Rollout.has_mismatch(self) -> Bool {
  claim result == any rows: KeyRange { @is_held_for(:mismatch(rows)) }

  prove every hold in @holds {
    if hold is :mismatch(rows) { @is_held_for(:mismatch(rows)) }
  }

  @holds.any(hold => hold is :mismatch(_))
}

// Whether later waves may start, as far as this tenant goes.
pub fn Rollout.has_passed(self) -> Bool {
  @stage is :releasing_writers | :dropping | :done and @holds.is_empty()
}

// Whether readers have ever been told to switch.
pub fn Rollout.has_switched(self) -> Bool { @stage.reads.has_new() or @recall is not none }

// A dropped column's name stays barred until it's known to mean a new column. A heartbeat that
// lists it doesn't show that, since it may have been sent before the drop.
pub fn Rollout.bars_dropped_name(self) -> Bool { @stage == :done and not @is_dropped_name_free }

// Whether this rollout's rules for a column leave no room for another's instruction about it.
pub fn Rollout.governs(self, column: ColumnKey) -> Bool {
  (@stage.has_both_columns() and @pair.has(column))
    or ((@stage == :adding or @bars_incomplete_column) and column == @pair.new_key)
    or (@bars_dropped_name() and column == @pair.old_key)
}

pub fn Rollout.instructed_use(self) -> Use {
  if @superseded_by is not none { return Use { reads: :neither, writes: :neither } }
  Use { reads: @stage.reads, writes: @stage.writes }
}

// Whether an instance may go ahead with this use.
pub fn Rollout.admits(self, use: Use) -> Bool {
  if @is_dropped_name_free { return true }
  if @bars_incomplete_column { return use.reads != :new_only and use.writes != :new_only }
  @stage.admits(use) and not (@recall is some(:under_way) and use.writes == :old_only)
}

// Whether an instance that was admitted earlier may still be running with this use.
pub spec fn Rollout.tolerates(self, use: Use) -> Bool {
  is_being_recalled =
    @recall is some(:under_way) and use.reads == :new_only and use.writes is :neither | :both
  @admits(use) or is_being_recalled and not @stage.reads.has_new()
}

// Returns why an instance with this use blocks the next step, if it does.
pub fn Rollout.objection(self, use: Use) -> Objection? {
  is_waiting_to_add_again = @stage == :awaiting_writers and @is_held_for(:new_column_missing)
  if is_waiting_to_add_again and use.reads == :new_only { return :reads_only_new }
  @stage.objection(use)
}

// Moves on by at most one step, and returns the agent's next order. The check of `uses` and the
// order are one step, so an order is never based on an earlier look at the instances. One that
// `is_delayed` by its migration's policy only notices faults.
pub fn Rollout.heartbeat(edit self, seen: Sighting, uses: [Use], is_delayed: Bool) -> Order? {
  // A column is dropped only if nobody uses it, its replacement is there, and readers have
  // switched.
  claim if result is some(:drop_column) {
    seen.present == :both and @stage.reads == :new_only and every use in uses {
      use.reads is :neither | :new_only and use.writes is :neither | :new_only
    }
  }

  // Rows are measured, copied and verified only while every writer fills both columns.
  claim if result is some(:measure | :copy_rows(_) | :verify_rows(_)) {
    every use in uses { use.writes is :neither | :both }
  }

  // It never moves to where an instance that's running would be unsafe.
  claim every use in uses {
    if (old self).tolerates(use) { @tolerates(use) }
  }

  // Whatever else is wrong, the loss of the new column is shown, and its rows no longer count as
  // copied. If they can't be copied again, that's left to the engineer.
  claim if seen.present is :neither | :old_only
      and old @stage is not :pending | :adding | :done | :canceled {
    @is_held_for(:new_column_missing)
      and (@progress is none or old @stage is :releasing_writers | :dropping)
  }

  // No progress is kept across the loss of either column.
  claim if seen.present != :both { @kept_progress is none }

  // A column that it didn't ask for is taken over only if an engineer has accepted it, and no
  // heartbeat has been without it since.
  claim if old @stage == :pending and seen.present is :new_only | :both {
    @stage == :pending or old @adopts_new_column
  }

  claim if @stage == :pending and seen.present is :neither | :old_only { not @adopts_new_column }

  claim if seen.is_overloaded or is_delayed or not (old @holds).is_empty() { result is none }
  claim if is_delayed { Int(@stage) <= Int(old @stage) }

  // The steps that a policy can delay are the only ways into those stages.
  claim if @stage == :measuring { old @stage is :awaiting_writers | :measuring }
  claim if @stage == :dropping { old @stage is :releasing_writers | :dropping }

  @hold_if_columns_changed(seen.present, uses)
  if not @holds.is_empty() or seen.is_overloaded or is_delayed { return none }

  // No instance can block a drop that has already happened.
  if @stage == :dropping and not seen.present.has_old() { @stage = :done }

  if uses.any(use => @objection(use) is not none) { return none }
  if @next_stage(seen.present) is some(next) {
    if next == :measuring { @round += 1 }
    @stage = next
  }

  @order(seen.present)
}

// Stops if somebody else has added or removed one of the two columns.
fn Rollout.hold_if_columns_changed(edit self, present: Sides, uses: [Use]) {
  if @stage.is_finished() { return }
  if present != :both { @kept_progress = none }
  if @stage == :pending and not present.has_new() { @adopts_new_column = false }
  if not present.has_old() and @stage != :dropping {
    @hold_for(:old_column_missing)
    if @stage.is_mid_copy() { @go_back(:awaiting_writers) }
  } else if present.has_new() and @stage == :pending and not @adopts_new_column {
    @hold_for(:new_column_exists)  // It may have values of its own, which a copy would overwrite.
  }

  if not present.has_new() and @stage is not :pending | :adding {
    @hold_for(:new_column_missing)
    if not @stage.can_copy_again() { return }

    // `adding` stops the writes to the new column, and then makes an empty one. A reader of that
    // column would get wrong values from either, so it has to go back first.
    @go_back(if uses.any(use => use.reads == :new_only) { :awaiting_writers } else { :adding })
  }
}

// Adds a hold at the end of the queue. The first is left as an engineer was shown it, and
// mismatches behind it are joined in one range, so that an agent can't make the queue grow.
fn Rollout.hold_for(edit self, reason: Hold) {
  claim @is_held_for(reason)

  if @is_held_for(reason) { return }
  @is_drop_approved = false
  if reason is :mismatch(batch)
      and @holds.find_last_where(hold => hold is :mismatch(_)) is some(at)
      and at > 0
      and @holds[at] is :mismatch(rows) {
    @holds[at] = :mismatch(rows.joined_with(batch))
  } else {
    @holds.push(reason)
  }
}

// Returns the stage that follows, if the agent's part of this one is done.
fn Rollout.next_stage(self, present: Sides) -> Stage? {
  match @stage {
    :pending | :adding if present.has_new() => :awaiting_writers
    :pending => :adding
    :awaiting_writers => :measuring
    :copying if @progress is some(rows) and rows.copied.is_complete() => :verifying
    :verifying if @progress is some(rows) and rows.verified.is_complete() => :switching_readers
    :switching_readers => :releasing_writers
    :releasing_writers => :dropping
    else => none
  }
}

fn Rollout.order(self, present: Sides) -> Order? {
  match (@stage, present) {
    (:adding, :old_only) => :add_column
    (:measuring, :both) => :measure
    (:copying, :both) => :copy_rows(try @gaps().first())
    (:verifying, :both) => :verify_rows(try @gaps().first())
    (:dropping, :both) => :drop_column
    else => none
  }
}

// Returns false if the outcome doesn't answer the current order.
pub fn Rollout.record(edit self, round: Int, outcome: Outcome) -> Bool {
  claim result == (round == old @round and answers(old self, outcome))
  claim if not result { self == old self }

  // Only a measurement makes progress where there was none.
  claim if old @progress is none and @progress is not none { outcome is :measured(_) }

  // A measured row is missing at first, and stays so until a batch that has it is confirmed.
  claim if result and outcome is :measured(some(whole)) {
    @progress is some(rows) and every key in whole.first..=whole.last {
      rows.copied.misses(key) and rows.verified.misses(key)
    }
  }

  claim if old @stage != :measuring and old @progress is some(was) and @progress is some(rows) {
    every key: Int {
      (rows.copied.misses(key) == was.copied.misses(key)
          or (outcome is :copied(batch) and batch.has(key)))
        and (rows.verified.misses(key) == was.verified.misses(key)
          or (outcome is :verified(checked) and checked.has(key)))
    }
  }

  // A batch that's accepted isn't asked for again.
  claim if result and @progress is some(rows) {
    every key: Int {
      not (outcome is :copied(batch) and batch.has(key) and rows.copied.misses(key))
        and not (outcome is :verified(checked) and checked.has(key) and rows.verified.misses(key))
    }
  }

  // A mismatch stops the rollout, and discards a copy that can be made again.
  claim if result and outcome is :mismatch(batch) {
    @is_held_for(:mismatch(batch))
      and (@progress is none or old @stage is :releasing_writers | :dropping)
  }

  // From `verifying` to the drop, no mismatch of this round is forgotten while any of its progress
  // could still count.
  claim if round == @round and outcome is :mismatch(batch) and not @is_held_for(:mismatch(batch)) {
    @kept_progress is none and (@progress is none or @stage is :copying | :done | :canceled)
  }

  // Only one in `verifying` keeps the progress.
  claim @kept_progress
    == if result and old @stage == :verifying and outcome is :mismatch(_) {
      old @progress
    } else {
      old @kept_progress
    }

  if round != @round { return false }
  match (@stage, outcome) {
    (:measuring, :measured(whole)) => {
      @progress = Progress { copied: Coverage(whole), verified: Coverage(whole) }
      @stage = :copying
    }
    (:copying, :copied(batch)) => if edit @progress is some(rows) { rows.copied.confirm(batch) }
    (:verifying, :verified(batch)) => if edit @progress is some(rows) {
      rows.verified.confirm(batch)
    }
    (:verifying | :switching_readers | :releasing_writers | :dropping, :mismatch(batch)) => {
      // Either the copy is faulty or some writer isn't as it reports, so no row can be trusted
      // until an engineer has found the cause.
      kept = if @stage == :verifying { @progress } else { none }
      @hold_for(:mismatch(batch))
      if @stage.can_copy_again() { @go_back(:awaiting_writers) }
      @kept_progress = kept
    }
    (:awaiting_writers, :mismatch(batch)) if @has_mismatch() => @hold_for(:mismatch(batch))
    else => return false
  }

  true
}

spec fn answers(rollout: Rollout, outcome: Outcome) -> Bool {
  stage = rollout.stage
  match outcome {
    :measured(_) => stage == :measuring
    :copied(_) => stage == :copying
    :verified(_) => stage == :verifying
    :mismatch(_) => stage is :verifying | :switching_readers | :releasing_writers | :dropping
      or (stage == :awaiting_writers and rollout.has_mismatch())
  }
}

// Takes in a use that an instance has just reported. A writer of one column may change any row, so
// the copy starts over, even if that writer is gone by the next heartbeat.
pub fn Rollout.notice(edit self, use: Use) {
  claim if @stage.is_mid_copy() { use.writes is :neither | :both }
  claim if (old @stage).is_mid_copy() and use.writes is :old_only | :new_only {
    @progress is none and @kept_progress is none
  } else if use.writes is :old_only | :new_only {
    self == Rollout { ..old self, kept_progress: none }
  } else {
    self == old self
  }

  if use.writes is :old_only | :new_only { @kept_progress = none }
  if @stage.is_mid_copy() and @stage.objection(use) is not none { @go_back(:awaiting_writers) }
}

// Each of these eight returns false if it doesn't apply, and then changes nothing.
pub fn Rollout.pause(edit self) -> Bool {
  // Whatever else holds it, it's then paused, unless it's finished.
  claim @stage.is_finished() or @is_held_for(:paused)

  if @stage.is_finished() or @is_held_for(:paused) { return false }
  @hold_for(:paused)
  true
}

// Ends a pause, wherever it stands.
pub fn Rollout.unpause(edit self) -> Bool {
  claim every reason: Hold {
    @is_held_for(reason) == ((old self).is_held_for(reason) and reason != :paused)
  }

  if not @is_held_for(:paused) { return false }
  @holds.retain(hold => hold != :paused)
  true
}

pub fn Rollout.resume(edit self) -> Bool {
  // It ends just the hold that was shown.
  claim result == not (old @holds).is_empty()
  claim if result { @holds == (old @holds)[1..] }
  claim @adopts_new_column
    == (old @adopts_new_column or (old @holds).first() is some(:new_column_exists))

  // A recopy of a later mismatch would otherwise count this one's rows as verified.
  claim if (old @holds).first() is some(:mismatch(_)) { @kept_progress is none }

  if @holds.is_empty() { return false }
  hold = @holds.remove(0)
  if hold is :mismatch(_) { @kept_progress = none }

  // The engineer has accepted the column that was already there. Moving on is left to a heartbeat,
  // which looks at the instances.
  if hold is :new_column_exists { @adopts_new_column = true }
  true
}

// The engineer vouches that each mismatch's cause is in its own rows, so only those are done again.
pub fn Rollout.recopy(edit self) -> Bool {
  claim if not result { self == old self }
  claim if result {
    @stage == :copying and @round == old @round + 1 and every reason: Hold {
      @is_held_for(reason) == (reason == :paused and (old self).is_held_for(:paused))
    }
  }

  // The mismatches are left to copy, and they and the unverified rest are left to verify.
  claim if result {
    (old @holds).first() is some(:mismatch(_))
      and old @kept_progress is some(was)
      and @progress is some(rows)
      and rows.copied.whole == was.copied.whole
      and rows.verified.whole == was.verified.whole
      and every key: Int {
        is_wrong = (old self).is_held_for(:mismatch(KeyRange { first: key, last: key }))
        rows.copied.misses(key) == is_wrong
          and rows.verified.misses(key) == (is_wrong or was.verified.misses(key))
      }
  }

  // No fault is forgotten, and no key that was reported wrong still counts as done.
  claim if result {
    every reason: Hold {
      if (old self).is_held_for(reason) and reason != :paused {
        reason is :mismatch(wrong) and @progress is some(rows) and every key: Int {
          if wrong.has(key) { rows.copied.misses(key) and rows.verified.misses(key) }
        }
      }
    }
  }

  if @holds.first() is not some(:mismatch(_)) { return false }
  var rows = @kept_progress else return false
  for hold in @holds {
    match hold {
      :mismatch(batch) => if not rows.reopen(batch) { return false }
      :paused => {}
      else => return false
    }
  }

  // Over the quota, every heartbeat that took it on to `verifying` would be refused.
  if rows.verified.gaps.size > coverage.max_gaps { return false }

  self = Rollout {
    ..self,
    stage: :copying,
    round: @round + 1,
    progress: rows,
    kept_progress: none,
    holds: @holds.filter(hold => hold == :paused),
  }

  true
}

// Canceling stops the writes to the new column, so it's too late once readers depend on them.
pub fn Rollout.cancel(edit self) -> Bool {
  // Nobody may rely on the column that it leaves behind, unless it never got under way.
  claim if result {
    every use: Use {
      @admits(use)
        == (old @stage == :pending or (use.reads != :new_only and use.writes != :new_only))
    }
  }

  if @stage.is_finished() or @has_switched() { return false }
  self = Rollout {
    ..self,
    stage: :canceled,
    progress: none,
    kept_progress: none,
    holds: [],
    bars_incomplete_column: @stage != :pending,
  }

  true
}

pub fn Rollout.approve_drop(edit self) -> Bool {
  claim result
    == (old @stage == :releasing_writers and (old @holds).is_empty() and not old @is_drop_approved)
  claim self == Rollout { ..old self, is_drop_approved: result or old @is_drop_approved }

  if @stage != :releasing_writers or not @holds.is_empty() or @is_drop_approved { return false }
  @is_drop_approved = true
  true
}

pub fn Rollout.free_dropped_name(edit self) -> Bool {
  if not @bars_dropped_name() { return false }
  @is_dropped_name_free = true
  true
}

pub fn Rollout.free_incomplete_column(edit self) -> Bool {
  if not @bars_incomplete_column { return false }
  @bars_incomplete_column = false
  true
}

// A finished rollout stops barring or instructing a column that a later migration has rules for.
pub fn Rollout.giving_way_to(self, migration: Str, later: Rollout) -> Rollout {
  var earlier = copy self
  if not @stage.is_finished() { return earlier }
  if later.stage.has_both_columns() {
    if later.pair.has(@pair.old_key) { _ = earlier.free_dropped_name() }
    if later.pair.new_key == @pair.new_key { _ = earlier.free_incomplete_column() }
  }

  kept = if @stage == :done { @pair.new_key } else { @pair.old_key }
  if @superseded_by is none and later.governs(kept) { earlier.superseded_by = Text(migration) }
  earlier
}

type StageBeforeCopy = Stage where it is :adding | :awaiting_writers

fn Rollout.go_back(edit self, to: StageBeforeCopy) {
  proved require @stage.can_copy_again()

  if @stage.reads.has_new() { @recall = :under_way }
  if to == :adding and @recall is not none { @recall = :complete }
  @stage = to
  @progress = none
  @kept_progress = none
}
