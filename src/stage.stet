// The stages of replacing a column, and what each one asks of the instances.
import json { Json }
import ./usage { Sides, Use }

// `reads` and `writes` are what instances are told to do.
pub table Stage     | reads: Sides | writes: Sides {
  pending           | :old_only    | :old_only
  adding            | :old_only    | :old_only
  awaiting_writers  | :old_only    | :both
  measuring         | :old_only    | :both
  copying           | :old_only    | :both
  verifying         | :old_only    | :both
  switching_readers | :new_only    | :both
  releasing_writers | :new_only    | :new_only
  dropping          | :new_only    | :new_only
  done              | :new_only    | :new_only
  canceled          | :old_only    | :old_only
}

pub Stage is Json

pub fn Stage.is_finished(self) -> Bool { self is :done | :canceled }

// In these stages, the database has both columns, and the migration alone says how they're used.
pub fn Stage.has_both_columns(self) -> Bool { self is not :pending | :adding | :done | :canceled }

// In these stages, a write to just one column spoils what has been measured, copied or verified.
pub fn Stage.is_mid_copy(self) -> Bool { self is :measuring | :copying | :verifying }

// A copy would overwrite newer values once writers have been told to leave the old column.
pub fn Stage.can_copy_again(self) -> Bool { @writes == :both }

pub type Objection =
  | writes_only_old
  | writes_only_new
  | reads_only_new
  | still_reads_old
  | still_writes_old

pub Objection is Json

// Returns why an instance with this use blocks the next step, if it does.
pub fn Stage.objection(self, use: Use) -> Objection? {
  match self {
    :pending => only_new_read(use) else only_new_write(use)
    :adding | :done | :canceled => none
    :awaiting_writers | :measuring | :copying | :verifying => one_sided_write(use)
    :switching_readers => one_sided_write(use) else old_read(use)
    :releasing_writers | :dropping => old_read(use) else old_write(use)
  }
}

fn one_sided_write(use: Use) -> Objection? {
  match use.writes {
    :old_only => :writes_only_old
    :new_only => :writes_only_new
    :neither | :both => none
  }
}

// `pending` admits these uses and the next stage doesn't, so it waits until they've stopped.
fn only_new_read(use: Use) -> Objection? {
  if use.reads == :new_only { :reads_only_new } else { none }
}

fn only_new_write(use: Use) -> Objection? {
  if use.writes == :new_only { :writes_only_new } else { none }
}

fn old_read(use: Use) -> Objection? {
  if use.reads.has_old() { :still_reads_old } else { none }
}

fn old_write(use: Use) -> Objection? {
  if use.writes.has_old() { :still_writes_old } else { none }
}

// Whether an instance may go ahead with this use. One that's only behind is admitted, and blocks.
// One that would see wrong values, or make others see them, is not.
pub fn Stage.admits(self, use: Use) -> Bool {
  match self {
    :pending | :canceled => true
    :adding | :awaiting_writers | :measuring | :copying | :verifying =>
      use.reads != :new_only and use.writes != :new_only
    :switching_readers => use.writes is :neither | :both
    :releasing_writers => not use.reads.has_old() and use.writes != :old_only
    :dropping | :done => not use.reads.has_old() and not use.writes.has_old()
  }
}
