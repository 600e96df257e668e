# Notes

## Rules that must always hold
1. A column is never dropped while any unretired instance reports using it.
2. Copying begins only after every writer fills both the old and new columns.
3. Confirmed batches cover every row range, without gaps, before readers are told to switch. After a recopy, that takes copying and verifying every key of every mismatch that it ended again.
4. Once a migration is under way, no instance is let in to rely on a column that's being dropped, or whose values are incomplete or stale. None is let in, or told, to rely on one that a cancel has barred.
5. A finished migration never tells instances to use a column that the latest heartbeat lacks, or that a later migration is adding.
6. A report that follows all of a tenant's current instructions is accepted, and blocks no migration that has a column to replace.
7. Engineers see exactly the instances that block a customer's next step.
8. One customer's agent can't see or change another customer's migration, except that under a policy one tenant can delay another. It can't alter another's stage, progress or holds, and no reply to it names another tenant.
9. Nothing that the service has acknowledged is lost in a crash.
10. However heartbeats race, no tenant starts ahead of its wave, begins a copy without a free slot, or enters `dropping` without an approval that the policy asks for.
11. A policy only delays. Neither it nor an approval lets through a step that the other rules would stop.
12. No agent gets an order for a migration that's halted. Once a pause gets 200, no started tenant that it selected gets one until that pause is resumed.
13. A recopy changes nothing about a tenant that it skips.
14. Showing `drift` never changes a stage, a hold, or how a report is judged.

## Other rules
- Columns' names are compared without regard to case. Each part is ASCII letters, digits, `_` or `$`. Other columns can't be migrated, and have to be left out of reports and heartbeats.
- A row range is a range of 64-bit integer primary keys. A table with another kind of key needs its agent to map keys to those. A table's name has no schema.
- An instance that writes the table, but neither column, isn't a writer. If its inserts give the old column a default, the new column needs the same one.
- A tenant that no instance has reported on doesn't wait, so every application has to be reporting before the first migration starts.
- A report that writes just one column during measuring, copying or verifying discards the progress. The copy starts again in a new round, and outcomes of earlier rounds get 409 `stale_order`.
- During `switching_readers`, such a report is refused and the copy is kept. If the instance wrote anyway, nothing verifies those rows again.
- A report that's refused as unsafe still blocks until the instance's next, and its last accepted one blocks until another is accepted.
- An instance that starts to use a column after its drop was ordered is refused, and the order isn't repeated until it reports again or retires. The order that was given isn't called back.
- A repeated report is judged again at the current stage. So a delayed copy of a refused report can be accepted, and the usage before it then stops blocking.
- An instance may read both columns before the switch, and is then taken to rely on the old one.
- A `pending` migration refuses no report, and stays `pending` while an instance reads or writes just the new column.
- If an engineer resumes a migration whose new column was already there, the next heartbeat skips `adding`. That approval ends if a heartbeat lacks the column.
- A silent instance never retires by itself.
- Retiring is final, and a retired name's reports get 409 `retired`. A retirement that doesn't get its 204 may have reached only some tenants, and the instance blocks the rest until it's repeated.
- While the load is over `max_load`, a heartbeat gets no orders and moves nothing forward.
- A mismatch, a column that vanishes, or a new column that was already there holds that tenant's migration until an engineer resumes it by name, or recopies the mismatch.
- A resume by name ends only the oldest hold, which is shown as `hold`. Faults that came since, even during a pause, wait in `later_holds`, and each takes a resume of its own. Later mismatches are joined in one range, and a recopy redoes the keys between them too.
- A mismatch or a vanished new column also discards the copy, unless writers were already told to leave the old column. In that case the engineer has to repair the data before resuming, and the repair isn't verified.
- A mismatch in `verifying` keeps the progress for a recopy, without showing it. A report that writes just one column, even one that's refused or whose instance then retires, discards that for good. So does a heartbeat that lacks either column, or a resume from any of the tenant's mismatches. The tenant is then skipped as `cannot_recopy`.
- While a recopy is in `copying`, a mismatch gets 409 `stale_order`, even with the new round.
- A recopy of a paused tenant takes a copy slot, which it keeps while it's paused.
- A recopy with no free copy slot is skipped, and doesn't wait for one. Tenants take slots in the order that they're named. A recopy can be done during a halt or under high load, and its orders then wait.
- A recopy joins each mismatch with any gaps that it overlaps or touches. One that would leave more than 1,000 gaps to verify is skipped as `cannot_recopy`.
- If the copy is discarded after readers were told to switch, they're told to go back, and a writer of just the old column is still refused, unless the migration has returned to `adding`.
- If the new column vanishes, the migration returns to `adding` only once nobody reads just that column. Until then it's in `awaiting_writers`, and such readers are blockers, with `reads_only_new`.
- A migration can be canceled until readers are first told to switch, even if they're later told to go back, so a copy that keeps failing after that has to be mended. A cancel leaves the new column in place, and trying again takes a migration with a new name.
- If a restore takes away both columns of an unfinished migration whose readers have switched, it still can't be canceled, and no other migration can add its old column meanwhile. That column has to be made and filled by hand before it's resumed.
- A cancel in `adding` or later bars the new column on that tenant. A report that reads it without reading the old one, or writes it without writing the old one, is refused, and no migration from it is started (`old_column_incomplete`). A cancel while `pending`, or by a release without this bar, bars nothing.
- That bar ends only when a later migration to the column reaches `awaiting_writers`, or by `free-name` on the canceled migration while the latest heartbeat lists the column. Being superseded doesn't end it.
- If several migrations bar one column, `free-name` ends just the bar of the one that it's sent to. A start from a column with both kinds of bar is skipped as `old_column_dropped`.
- `{"all":true}` means the tenants that are registered now. Start again to include later ones.
- A migration's pauses and resumes run one at a time, so one may wait for an earlier one of everyone. One of everyone that repeats the `idempotency-key` of a request that got 200 isn't done again.
- A customer whose database was created with the new column in place of the old has nothing to migrate, and gets no instruction. A migration that's started on it is held as `old_column_missing` until it's canceled, and names the old column until the agent's first heartbeat.
- Two unfinished migrations on one tenant never share a column.
- A `pending` or `canceled` migration that hasn't been superseded is left out of the instructions while the latest heartbeat lacks its old column.
- So is a `done` one, while the latest heartbeat lacks its new column, unless it has been superseded by anything but canceled migrations from that column. Its status then has `drift`, and waits for an engineer. That isn't a hold, and doesn't change how reports are judged.
- A `done` migration shows `old_column_present` even if it has been superseded. A delayed heartbeat from before the drop shows it too, until the next one.
- Other finished migrations stay in the instructions. When a later migration of the column that one names reaches `awaiting_writers`, or reaches `adding` in order to add that column, the finished one's lists become empty for good, and its `superseded_by` names the later one.
- An entry stays even if the one that superseded it is left out, unless it's `done` and shows `new_column_missing`. So after a restore, the earlier of two `done` migrations, or of two canceled ones, can have a `superseded_by` that has no entry.
- A dropped column's name is refused in reports, and no migration from it is started (`old_column_dropped`). That ends when a later migration to that name reaches `awaiting_writers`, or an engineer frees the name. A heartbeat that lists it isn't enough, since it may have been delayed.
- Data from a release without `free-name` is upgraded at the first start. Dropped names that the latest heartbeat lists stay free, and a migration from any other dropped column is canceled. A rollout whose copy was discarded before then doesn't know whether its readers had switched.
- A migration that an earlier release left in `adding` supersedes the finished ones that name its new column at the first start.
- A policy is returned as it was sent. A field that's null counts as left out, and an empty list of waves restricts nothing. One that's both invalid and names an unregistered tenant gets 400.
- A wave only decides when a tenant leaves `pending`. One that has left goes on, even if an earlier wave no longer counts as passed, and one that's waiting can be canceled.
- A `done` tenant that shows `drift` has passed its wave.
- Under a halt, as under high load, a column that has already been dropped doesn't make its migration `done` until the halt ends. A tenant counts once toward a halt, however many mismatches it's held for.
- A tenant that's already approved is skipped as `not_awaiting_approval`. An approval can be given during a halt, and outlasts a halt or a new policy. A tenant that's already in `dropping` needs none.
- `GET /migrations` leaves out `policy`, `halted_by` and `current_wave`, since each can name every tenant.
- The quotas are 10,000 tenants and 10,000 migrations; 5,000 unretired instances and 20 unfinished migrations for a tenant; and 1,000 gaps in a copy. A report or a heartbeat can be 1 MiB, a policy 2 MiB, which is enough to list every tenant, and any other body 64 KiB.
- Tenants, migrations and retired instances' names are never deleted.
