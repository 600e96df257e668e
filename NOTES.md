# Notes

## Open questions
- **Is an instance a "writer" if it writes the table, but neither column?** Taken as no. If its inserts give the old column a default, the new column needs the same one.
- **What if an instance starts to use a column after its drop was ordered?** An order can't be called back, so the report is refused. That protects only an instance that reports before it touches the database.
- **Should a silent instance ever retire by itself?** Taken as no, since it may only be cut off from this service.

## Rules that must always hold
1. A column is never dropped while any unretired instance reports using it.
2. Copying begins only after every writer fills both the old and new columns.
3. Confirmed batches cover every row range, without gaps, before readers are told to switch.
4. An instance is never let in to use a column that's being dropped, or whose values are incomplete or stale.
5. Engineers see exactly the instances that block a customer's next step.
6. One customer's agent can't see or change another customer's migration.
7. Nothing that the service has acknowledged is lost in a crash.
