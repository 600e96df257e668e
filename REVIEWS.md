# Reviews

## 2027-01-08, of fe3d1be
Two bugs were found, neither in `recopy` itself. None of the three rules in SPEC.md was broken.

**Tried,** on the built server:
- 300 random runs of batches, mismatches, recopies, pauses, resumes, writers of one column and kills, against a separate model. Keys at both ends of 64 bits. Recopies racing heartbeats for slots.
- Strangers and wrong roles, repeats and reused idempotency keys, odd bodies and names, and paging of every list.
- Restores and cancels, and the first release's data. A second server on the same data is refused. With a data file cut short, the store logs that and starts with what's left.
- 5,000 instances and 20 migrations on one tenant, and 10,000 tenants with 400 instances or 1,000 gaps each. A recopy of all 10,000 took 0.5 s with 200 gaps each, and none that large was carried out with more.

### Bugs
**1. A restore shows no `drift` if a later migration of the column was canceled.**
- Input: `m1` replaces `t.a` with `t.b`, and runs to `done`. `m2`, from `t.b` to `t.c`, reaches `awaiting_writers` and is canceled. The database is restored from before `m1`, so its heartbeat lists only `t.a`.
- Right answer: one of the tenant's statuses has `"drift":"new_column_missing"` and `"waiting_for":"engineer"`, as it does without `m2`. README.md promises that of a restore from before a `done` migration, and `m1` is the last that was done. NOTES.md leaves out superseded migrations, but here no other shows the fault in its place.
- What it did: `m1` is `done` and `m2` is `canceled`, and neither has `drift`, `hold` or `waiting_for`. So engineers see nothing wrong, while a report of `t.a`, the only column there, gets 409, and one of the missing `t.b` gets 200. The only instruction is `m1` with empty lists and `"superseded_by":"m2"`, and there's no entry of `m2` to follow.

**2. A very large fleet can't be paused with `{"all":true}`.**
- Input: `POST /migrations/m/pause` with `{"all":true}`, when 10,000 tenants are in `dropping` and each has 400 instances.
- Right answer: 200, with all of them paused. README.md offers that request, and the fleet is within the quotas of 10,000 tenants and 5,000 instances each.
- What it did: 422 `over_cpu`, twice. Nobody was paused, and the next heartbeat still got `drop_column`. With 300 instances each, one `resume` in two failed that way. With no instances, and 10,000 tenants in `verifying` with 1,000 gaps each, the pause got 413 `too_large`. It worked with 200 instances or 700 gaps each, and for 2,000 named tenants with 400 instances. The CPU limit is reached sooner on a slower machine.

### For the owner to decide
README.md or NOTES.md allows each of these, but each could hurt. All were seen. The first six can lose data.
1. **A second mismatch is forgotten by a recopy.** With keys 1 to 60 of 100 verified, the agent reports a mismatch of 61 to 70, and then one of 21 to 30, which gets 409 `stale_order`. No status shows it. After a recopy, 21 to 30 are neither copied nor verified, readers switch, and the drop is ordered. This is an open question in NOTES.md.
2. **Nothing checks a repair from `releasing_writers` on.** After a restore without the new column, the migration is held and can't be canceled. Instances are still told to use that column, and are refused the old one. Once a heartbeat lists the column again, even if it's empty, one resume leads to `drop_column`. After a mismatch in `dropping`, the drop needs no new approval either.
3. **A repeated resume ends a fault that nobody looked at.** A tenant is paused in `releasing_writers`, and then reports a mismatch. The same resume by name, sent twice with no `idempotency-key`, ends both holds, and the next heartbeat gets `drop_column`. README.md doesn't mention that header.
4. **A writer of just the old column in `switching_readers`** is refused, but once it retires, the drop is ordered with nothing verified again.
5. **A delayed copy of a refused report can unblock a drop.** A reader of the old column reports the new one too early, and is refused. That report arrives again in `switching_readers` and is accepted, and the drop is ordered, unless the instance has sent a higher revision meanwhile.
6. **A tenant with no reports goes all the way to the drop,** and a late instance is refused, but doesn't call that order back.
7. **`drift` ends as soon as a heartbeat lists the column,** even if it's empty, and instances are sent to it.
8. **Under `max_copying`, a recopy can be left until last.** The mismatch frees its slot, and a waiting tenant's heartbeat takes it. With one slot and five tenants waiting, the recopy was skipped until all five had copied. If a halt begins while the slots are full, those tenants get no orders, so the recopy that would end the halt stays skipped. `cannot_recopy` doesn't say that a slot is all that's missing. NOTES.md has an open question on this.
9. **An old column that's dropped by hand in `releasing_writers` leaves the migration stuck.** After each resume, the next heartbeat holds it again as `old_column_missing`, and a cancel is skipped as `readers_switched`. The column has to be made again, just to be dropped.

## 2027-01-08, of eef69ba
The code is the same as above, so this review looked elsewhere. It found one small bug, in upgraded data. The two bugs above are still open. None of the three rules in SPEC.md was broken.

**Tried,** on the built server:
- Data from each of the five earlier releases, and data that passed through all of them in turn. That was about 1,900 random tenant histories with several migrations, cancels and restores, including some with no upgrade, and 2,700 chains of up to eight replacements of one column. Each earlier release refused the upgraded data, as README.md says.
- 24 stops under load, by SIGKILL, by SIGTERM and after failing writes. No acknowledged report or retirement was lost. A data folder behind a link works, and if it's replaced while in use, writes get 503.
- Races of a report with the heartbeat that orders a drop, of two retirements with that instance's reports, and of 30 new agent keys. Idempotency keys on `retire`, `agent-key` and heartbeats, odd token settings, and README.md's first example.
- 9,980 finished migrations on one tenant, pages of statuses over a million reports (1.5 s at most), and retiring an instance that uses 2,000 columns on 10,000 tenants (3.4 s).
- Most of the gaps that README.md and NOTES.md name and the last review left out, some on a real SQLite table.

### Bug
**Data that the second release upgraded keeps two migrations that supersede each other.**
- Input: on the first release (983e6b6), run `m1` from `t.a` to `t.b`, `m2` back to `t.a`, and `m3` from `t.a` to `t.c`, each to `done`. Start the second release (4334a12) on that data once. Then start this one, and get the tenant's instructions.
- Right answer: `m1` is superseded by `m2`, and `m2` by `m3`, as they are when the second release is skipped. README.md says that earlier data is upgraded, and tells applications to follow `superseded_by`.
- What it did: `m1` has `"superseded_by":"m2"`, and `m2` has `"superseded_by":"m1"`. An application that follows either never reaches a column. `m3`'s own entry is right, so one that just joins all the lists is unharmed.

### For the owner to decide
README.md or NOTES.md allows each of these, or doesn't say, but each could hurt. All were seen. The first six can lose data.
1. **If the old column is lost during the copy, the good copy can be overwritten.** In `verifying`, with all 100 rows copied, the old column is dropped by hand. The migration is held, but instances are still told to read that column, and a reader of just the new one gets 409. If the column is made again without its values and the migration is resumed, its nulls are copied over the only real values, and pass verifying. It ended `done` with all 100 null. README.md doesn't warn that a resume copies again from the remade column.
2. **An engineer who knows of a restore can't have the copy done again.** In `switching_readers`, a tenant is paused and restored from a backup that was taken during the copy. `recopy` and `cancel` skip it, and a resume keeps the progress. The old column was dropped with 80 of 100 new values missing. README.md says to repair such a backup by hand, but no engineer's route gets the repair verified.
3. **A dropped column that comes back isn't shown.** The same backup is restored after `done`, so the heartbeat lists both columns. There's no `drift`, instances are sent to the new column, which is mostly null, and are refused the complete old one. README.md says that this can't be noticed, but here the old name has come back. It's also silent after `a` to `b` and back to `a`, as for a change of type, with a backup from before both. There the names really can't tell.
4. **`free-name` with `{"all":true}` lifts a cancel's bar on every tenant that has the column,** mended or not. A reader of just a column with nothing copied then got 200. A resume from a fault, by contrast, needs the tenant's name.
5. **An instance that inserts rows without naming either column isn't a blocker.** If only the old column has a default, a row that it inserts after the measurement is never copied or verified, and its value goes with the drop.
6. **Cancels and mismatches from earlier releases aren't protected.** After a cancel in `copying` by a release without the bar, a reader of just the unfilled column gets 200, and a migration from it starts. After a mismatch in `switching_readers` on the first release, a writer of just the old column gets 200 beside a running reader of the new one, and the migration can be canceled.
7. **A pause of everyone doesn't stick to a tenant that's held for a fault.** It's skipped as `already_held`, so a later recopy or resume of its mismatch sets it going while the rest are paused. In `releasing_writers`, the next heartbeat got `drop_column`.
8. **Step 2 of "Migrating a restored customer again" works only in `switching_readers`,** of the three stages tried. In `releasing_writers` or `dropping`, after the old column is remade as it says, every resume is followed by `new_column_missing`, and `add_column` is never ordered. Instances are told to use the missing column, and are refused the remade one. The new column has to be made and filled by hand too.
9. **After a mismatch in `switching_readers`, no status names the instances that still read the faulty column.** They're told to go back, but `blockers` is empty, and the copy starts again under them.
