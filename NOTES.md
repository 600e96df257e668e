# Notes

## Rules that must always hold
1. A column is never dropped while any unretired instance reports using it.
2. Copying begins only after every writer fills both the old and new columns.
3. Confirmed batches cover every row range, without gaps, before readers are told to switch. After a recopy, that takes copying and verifying every key of every mismatch that it ended again.
4. Once a migration is under way, no instance is let in to rely on a column that's being dropped, or whose values are incomplete or stale. None is let in, or told, to rely on one that a cancel has barred.
5. A finished migration never tells instances to use a column that the latest heartbeat lacks, or that a later migration is adding.
6. A report that follows all of a tenant's current instructions is accepted, and blocks no migration that has a column to replace.
7. Engineers see exactly the instances that block a customer's next step.
8. One customer's agent can't see or change another customer's migration, except that under a policy one tenant can delay another. It can't alter another's stage, progress or holds, and no reply to it names another tenant.
9. Nothing that the service has acknowledged is lost in a crash.
10. However heartbeats race, no tenant starts ahead of its wave, begins a copy without a free slot, or enters `dropping` without an approval that the policy asks for.
11. A policy only delays. Neither it nor an approval lets through a step that the other rules would stop.
12. No agent gets an order for a migration that's halted. Once a pause gets 200, no started tenant that it selected gets one until that pause is resumed.
13. A recopy changes nothing about a tenant that it skips.

## Other rules
These are the ones that neither SPEC.md nor README.md gives.

### Columns and rows
- Columns' names are compared without regard to case. Each part is ASCII letters, digits, `_` or `$`, and a table's name has no schema. Other columns can't be migrated, and have to be left out of reports and heartbeats.
- Primary keys are 64-bit integers. A table with another kind of key needs its agent to map keys to those.

### Instances
- An instance that writes the table, but neither column, isn't a writer. If its inserts give the old column a default, the new column needs the same one.
- A tenant that no instance has reported on doesn't wait, so every application has to be reporting before the first migration starts.
- A `pending` migration refuses no report.
- During `switching_readers`, a report that writes just one column is refused and the copy is kept. If the instance wrote anyway, nothing verifies those rows again.
- A report that's refused as unsafe still blocks until the instance's next, and its last accepted one blocks until another is accepted. A repeated report is judged again at the current stage, so a delayed copy of a refused one can be accepted, and the usage before it then stops blocking.
- A silent instance never retires by itself. Retiring is final, and a retired name's reports get 409 `retired`. A retirement that doesn't get its 204 may have reached only some tenants, and the instance blocks the rest until it's repeated.

### Faults
- If an engineer resumes a migration whose new column was already there, the next heartbeat skips `adding`, unless a heartbeat has lacked the column since.
- A customer whose database was created with the new column in place of the old has nothing to migrate, and gets no instruction. A migration that's started on it is held as `old_column_missing` until it's canceled, and names the old column until the agent's first heartbeat.
- If the new column vanishes, the migration returns to `adding` only once nobody reads just that column. Until then it's in `awaiting_writers`, and such readers are blockers, with `reads_only_new`.
- If the copy is discarded after readers were told to switch, a writer of just the old column is still refused, unless the migration has returned to `adding`. Nor can it be canceled, so a copy that keeps failing after that has to be mended.
- A recopy joins each mismatch with any gaps that it overlaps or touches. It can be done during a halt or under high load, and its orders then wait. Tenants take copy slots in the order that they're named, and a paused one takes one too.

### Finished migrations
- A cancel leaves the new column in place, and trying again takes a migration with a new name.
- A heartbeat that lists a dropped name doesn't end its bar, since it may have been delayed. Nor does being superseded end a bar.
- If several migrations bar one column, `free-name` ends just the bar of the one that it's sent to. A start from a column with both kinds of bar is skipped as `old_column_dropped`.
- A finished migration is superseded, for good, when a later migration of the column that it names reaches `awaiting_writers`, or reaches `adding` in order to add that column.
- A `pending` or `canceled` migration that hasn't been superseded is left out of the instructions while the latest heartbeat lacks its old column. A superseded `canceled` one keeps its entry, even if its successor has none.
- A `done` migration is left out, and shows `new_column_missing`, while the latest heartbeat lacks its new column, unless it has been superseded by anything but canceled migrations from that column.
- A `done` migration shows `old_column_present` even if it has been superseded. A delayed heartbeat from before the drop shows it too, until the next one.

### Actions and policies
- `{"all":true}` means the tenants that are registered now. Start again to include later ones.
- A migration's pauses and resumes run one at a time, so one may wait for an earlier one of everyone.
- A policy is returned as it was sent. A field that's null counts as left out, and an empty list of waves restricts nothing. One that's both invalid and names an unregistered tenant gets 400.
- A tenant that has left `pending` goes on, even if an earlier wave no longer counts as passed, and one that's waiting for its wave can be canceled. A `done` tenant has passed even if it shows `drift`.
- Under a halt, as under high load, a column that has already been dropped doesn't make its migration `done` until the halt ends. A tenant counts once toward a halt, however many mismatches it's held for.
- An approval can be given during a halt, and outlasts a halt or a new policy. A tenant that's already approved is skipped as `not_awaiting_approval`.

### Stored data
- The quotas are 10,000 tenants and 10,000 migrations; 5,000 unretired instances and 20 unfinished migrations for a tenant; and 1,000 gaps in a copy. A report or a heartbeat can be 1 MiB, a policy 2 MiB, which is enough to list every tenant, and any other body 64 KiB.
- Tenants, migrations and retired instances' names are never deleted.
- When data from a release without `free-name` is upgraded, dropped names that the latest heartbeat lists stay free, and a migration from any other dropped column is canceled.
- A migration that an earlier release left in `adding` supersedes the finished ones that name its new column at the first start.
