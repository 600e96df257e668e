# Tenant Database Migration Shepherd

This HTTP service is for a company that keeps a separate database for each customer, and needs to replace a column in all of them without downtime. It decides when each step is safe, and never connects to a database itself.

A customer's database is a *tenant*, and a *migration* replaces one column with another. Three kinds of caller take part:
- An *engineer* defines and starts a migration, and sees each tenant's stage and what blocks its next step.
- An *instance* is one running process of an application. It *reports* the columns that it reads and writes, and gets *instructions* on which to use.
- An *agent* works on one tenant's database. It sends *heartbeats* with the columns and the load, and gets *orders* to add a column, copy rows, verify them or drop the original.

## Run a migration
This example replaces `orders.total` with `orders.cents` on the tenant `acme`, and plays all three callers by hand. Run it in bash from the project's top, with curl, jq and openssl installed. Each comment shows what the line above it prints.

Build and start the server. Both token settings are lists of `name:token`, separated by commas. It listens on `HOST` (127.0.0.1) and `PORT` (8080), and keeps its data in `DATA` (data/), which here is a new folder.

    stet build
    ENGINEER=$(openssl rand -hex 16) APP=$(openssl rand -hex 16) DEMO=$(mktemp -d)
    ENGINEER_TOKENS=eve:$ENGINEER APP_TOKENS=shop:$APP DATA=$DEMO/data tmp/main >$DEMO/log 2>&1 &
    curl -s -o /dev/null --retry 10 --retry-connrefused 127.0.0.1:8080/healthz

    call() { curl -s -H "authorization: Bearer $1" -X "$2" "127.0.0.1:8080$3" ${4:+--json "$4"}; }
    report() { call $APP PUT /tenants/acme/instances/web-1 "$1" | jq -c '.instructions[]'; }
    heartbeat() { call $AGENT POST /tenants/acme/heartbeat "{\"columns\":$1,\"load\":20}" | jq -c '.orders | map(del(.plan))'; }
    outcome() { call $AGENT POST /tenants/acme/migrations/to-cents/outcomes "$1"; }
    status() { call $ENGINEER GET /tenants/acme/migrations/to-cents | jq -c '{stage, waiting_for, blockers: .blockers | map({instance, reason})}'; }
    OLD='["orders.total"]' BOTH='["orders.total","orders.cents"]' NEW='["orders.cents"]'

The engineer registers the tenant, gets a key for its agent, and defines the migration. The instance `web-1` reports that it uses the old column, and the engineer starts.

    call $ENGINEER PUT /tenants/acme '{}' | jq -c
    # {"max_load":80,"batch_rows":10000}
    AGENT=$(call $ENGINEER POST /tenants/acme/agent-key | jq -r .key)
    call $ENGINEER PUT /migrations/to-cents '{"table":"orders","old_column":"total","new_column":"cents","column_type":"bigint"}' | jq -c
    # {"table":"orders","old_column":"total","new_column":"cents","column_type":"bigint"}
    report '{"revision":1,"reads":["orders.total"],"writes":["orders.total"]}'
    call $ENGINEER POST /migrations/to-cents/start '{"all":true}' | jq -c
    # {"changed":["acme"],"skipped":[]}

The agent is told to add the column, and its next heartbeat lists it. Nothing can be copied yet, because `web-1` writes only the old one.

    heartbeat $OLD
    # [{"migration":"to-cents","action":"add_column","round":0}]
    heartbeat $BOTH
    # []
    status
    # {"stage":"awaiting_writers","waiting_for":"instances","blockers":[{"instance":"web-1","reason":"writes_only_old"}]}

`web-1` reads its instructions, begins to write both columns, and reports that.

    call $APP GET /tenants/acme/instructions | jq -c '.instructions[]'
    # {"migration":"to-cents","stage":"awaiting_writers","reads":["orders.total"],"writes":["orders.total","orders.cents"]}
    report '{"revision":2,"reads":["orders.total"],"writes":["orders.total","orders.cents"]}'
    # {"migration":"to-cents","stage":"awaiting_writers","reads":["orders.total"],"writes":["orders.total","orders.cents"]}

The agent can now measure the table's range of keys, copy those rows and verify them. It sends back each order's `round`, which numbers the attempt at the copy.

    heartbeat $BOTH
    # [{"migration":"to-cents","action":"measure","round":1}]
    outcome '{"round":1,"outcome":"measured","range":{"first":1,"last":500}}'
    heartbeat $BOTH
    # [{"migration":"to-cents","action":"copy","round":1,"range":{"first":1,"last":500},"max_rows":10000}]
    outcome '{"round":1,"outcome":"copied","range":{"first":1,"last":500}}'
    heartbeat $BOTH
    # [{"migration":"to-cents","action":"verify","round":1,"range":{"first":1,"last":500},"max_rows":10000}]
    outcome '{"round":1,"outcome":"verified","range":{"first":1,"last":500}}'
    heartbeat $BOTH
    # []
    status
    # {"stage":"switching_readers","waiting_for":"instances","blockers":[{"instance":"web-1","reason":"still_reads_old"}]}

`web-1` switches its reads to the new column, and after another heartbeat it stops writing the old one.

    report '{"revision":3,"reads":["orders.cents"],"writes":["orders.total","orders.cents"]}'
    # {"migration":"to-cents","stage":"switching_readers","reads":["orders.cents"],"writes":["orders.total","orders.cents"]}
    heartbeat $BOTH
    # []
    report '{"revision":4,"reads":["orders.cents"],"writes":["orders.cents"]}'
    # {"migration":"to-cents","stage":"releasing_writers","reads":["orders.cents"],"writes":["orders.cents"]}

Nobody uses the old column now, so the agent is told to drop it. The migration is done once a heartbeat no longer lists it, and the last line stops the server.

    heartbeat $BOTH
    # [{"migration":"to-cents","action":"drop_column","round":1}]
    heartbeat $NEW
    # []
    status
    # {"stage":"done","waiting_for":null,"blockers":[]}
    kill $!

## Stages
Each tenant goes through a migration at its own pace, in these stages.

| Stage | Agent's order | Instances read | Instances write | It ends when |
|-|-|-|-|-|
| `pending` | | old | old | the agent sends a heartbeat, and nobody reads or writes just the new column |
| `adding` | `add_column` | old | old | a heartbeat lists the new column |
| `awaiting_writers` | | old | both | every writer fills both columns |
| `measuring` | `measure` | old | both | the agent sends the lowest and highest key |
| `copying` | `copy` | old | both | copied batches cover those keys |
| `verifying` | `verify` | old | both | verified batches cover those keys |
| `switching_readers` | | new | both | nobody reads the old column |
| `releasing_writers` | | new | new | nobody uses the old column |
| `dropping` | `drop_column` | new | new | a heartbeat no longer lists the old column |
| `done` | | new | new | |
| `canceled` | | old | old | |

While a heartbeat's load is over the tenant's `max_load`, it gets no orders and moves nothing forward. An engineer can also give a migration a *policy*, which makes tenants wait for one another or for an approval.

### Rounds
Each attempt at the copy is a *round*. If an instance reports writing just one of the two columns during `measuring`, `copying` or `verifying`, any row may be stale. So the progress is discarded, the tenant goes back to `awaiting_writers`, and the copy starts again in a new round. Outcomes of an earlier round get 409 `stale_order`.

### Holds
A *hold* stops one tenant's migration until an engineer ends it. It's either a pause, or one of these *faults*:

| Fault | What happened |
|-|-|
| `mismatch` | The agent found rows whose new values don't match the old |
| `new_column_exists` | The new column was there before the agent was told to add it |
| `old_column_missing`, `new_column_missing` | A heartbeat lacked a column that should be there |

A tenant can have several holds, which wait in the order that they came. Its status shows the oldest as `hold`, and the rest as `later_holds`. A *resume* ends one hold, a *recopy* ends mismatches by having just their rows copied again, and a *cancel* ends the migration with all its holds.

### Bars
A finished migration may *bar* one column, so that nobody relies on it by mistake.
- One that's `done` bars the name that it dropped. Reports that use the name are refused, and a start from it is skipped as `old_column_dropped`.
- One that's canceled in `adding` or later bars its new column, whose values may be incomplete. Instances can read or write it only beside the old one, and a start from it is skipped as `old_column_incomplete`.

A bar ends when a later migration to that column reaches `awaiting_writers`, or when an engineer vouches for the column by sending `free-name` to the migration that bars it.

## Routes
Send a bearer token and JSON. An error is `{"error": code, "message": text}`. A column is written `table.column`.

### Engineers
| Route | What it does |
|-|-|
| `PUT /tenants/:tenant` | Registers a tenant, or replaces its *pace*, which is its highest load and the size of its batches. The defaults are `{"max_load":80,"batch_rows":10000}` |
| `POST /tenants/:tenant/agent-key` | Returns a new `key` for its agent, and revokes the last |
| `PUT /migrations/:migration` | Defines a migration, as in the example |
| `POST /migrations/:migration/start`, `/pause`, `/resume`, `/cancel` | Acts on a selection, which is `{"tenants":["acme"]}` or `{"all":true}`. The reply lists who was `changed`, and who was `skipped` and why. It's too late to cancel once readers have been told to switch |
| `POST /migrations/:migration/recopy` | Copies and verifies just the mismatches' rows again, and gives the same reply. Tenants have to be named, so `{"all":true}` gets 400 `bad_selection` |
| `POST /migrations/:migration/free-name` | Takes either selection, and lets instances use the column that this migration bars, if the latest heartbeat lists it. That's the name that it dropped, once you've made or restored such a column, or the new column that its cancel left incomplete, once you've mended its values |
| `PUT /migrations/:migration/policy` | Replaces the whole policy, and returns it. "Rolling out under a policy" explains its waves, halts and approvals |
| `POST /migrations/:migration/approve-drop` | Takes either selection, and approves each tenant that needs it, is in `releasing_writers` and has no hold. The rest are skipped as `not_awaiting_approval` |
| `GET /migrations/:migration/tenants`, optionally with `?stage=copying` | Shows each tenant's `stage`, `waiting_for`, `blockers`, `hold`, `later_holds`, `round` and `progress`. It has `drift` if the database no longer has the columns that a `done` migration left |
| `GET /tenants/:tenant/migrations`, and `/:migration` | Shows the same, for one tenant |
| `GET /migrations`, and `/:migration` | Shows the plan, and the number of tenants in each stage. The second also has the `policy` once one is set, `halted_by` during a halt, and the `number` and `remaining` tenants of the `current_wave` while a listed tenant hasn't passed |
| `GET /tenants`, and `/:tenant` | Shows the pace and the last heartbeat |
| `GET /instances/:instance` | Shows its application, its tenants and when it last reported |
| `POST /instances/:instance/retire` | Retires an instance that's known to have stopped |

A list has `items`, and `next` if there are more. Pass that as `?from=`, with a `limit` of up to 200.

**`free-name` with `{"all":true}` lifts a cancel's bar on every tenant that has the column, whether or not you've mended it there.** Instances are then let in to read a column that may be empty. So name the tenants that you've mended.

### Application instances
| Route | What it does |
|-|-|
| `GET /tenants/:tenant/instructions` | Says which of each migration's columns to read and write. A finished migration's entry has `superseded_by`, and names none, once a later one has taken over its column. Use the columns that all the entries name together. Don't depend on following `superseded_by`, since after a restore its migration may have no entry, and in upgraded data two may name each other |
| `PUT /tenants/:tenant/instances/:instance` | Reports every column that it uses there, as in the example, and returns the instructions. Raise `revision` whenever the lists change |
| `POST /instances/:instance/retire` | Retires one of this application's instances, on every tenant |

The guarantees depend on instances doing three things:
- Take a new name each time the process starts.
- **Report, and wait for a 200, before touching a tenant's database,** and before going back to an earlier usage. A 409 `unsafe_usage` means that the usage isn't safe at this stage.
- To follow an instruction forward, switch first, let the earlier queries finish, and then report. After `unsafe_usage` or no reply, report what's really in use with a higher `revision`, since a delayed copy of that report may still be accepted.

### Agents
| Route | What it does |
|-|-|
| `POST /tenants/:tenant/heartbeat` | Reports the database's columns and its load, from 0 to 100, and returns `orders` |
| `POST /tenants/:tenant/migrations/:migration/outcomes` | Reports work, as in `{"round":1,"outcome":"copied","range":{"first":1,"last":500}}` |

An order has an `action`, the migration's `plan`, and a `round` to send back. Finish or abandon it before the next heartbeat, which repeats it if it's still wanted. A range is of integer primary keys, and includes both ends.
- `add_column` and `drop_column` need no outcome, since the next heartbeat shows them.
- Answer `measure` with `measured` and a range that's read after the order came, or with `found_empty`.
- `copy` and `verify` give a `range` and `max_rows`. Do that many rows at most, and answer `copied`, `verified` or `mismatch` with the keys that you covered, including those that have no row. Batches may overlap, repeat or come in any order, and the keys that none has covered yet are the *gaps*.
- **A `mismatch` of an earlier round gets 409 `stale_order`, and isn't kept.** A recopy may still count those keys as verified. So check them again, and report what's still wrong in the new round. Do that when you get its first `verify` order, before you answer `verified`, since a mismatch gets 409 in `copying` too.

## Pausing and resuming
A pause stops a tenant's orders for that migration until it's resumed. If a fault already holds the tenant, the pause waits at the end of its `later_holds`. Only one that's already paused is skipped as `already_held`.

A resume by name ends the oldest hold, whatever it is. A resume with `{"all":true}` ends a pause wherever it stands, and leaves every fault, so a tenant that has only faults is skipped as `held_by_fault`.

**Send an `idempotency-key` header with a resume by name, and the same one if you retry it.** A request that repeats its key gets the first reply, and isn't carried out again. Without one, a repeat ends the next hold too, which may be a mismatch that nobody has looked at. In `releasing_writers`, the next heartbeat can then be told to drop the old column.

A pause or a resume with `{"all":true}` works on any fleet within the quotas, which NOTES.md lists. It reaches 100 tenants at a time, and its 200 comes after the last. If it fails, it may have reached some, so send it again. Those are then skipped. Named tenants are changed all at once, so a list of thousands with many gaps in their copies can be too large, and then changes nothing.

## Ending a fault
A mismatch or a missing new column discards the copy, so that a resume has it done again. From `releasing_writers` on, the new column may have the only current values, so nothing is copied again. Repair the data before you resume, because nothing verifies that repair.

### After a mismatch: resume or recopy
A mismatch in `verifying` holds its tenant in `awaiting_writers` until you choose. Any more of that round wait in `later_holds`, joined in one range, which includes the keys between them.

| Send | When | What's done again |
|-|-|-|
| `recopy` | You've found the cause, and it's confined to the mismatches' rows | The tenant goes straight to `copying` in the next round, with the keys that were measured. It copies each mismatch's range, and then verifies those and whatever wasn't yet verified. `progress` counts the rest as done |
| `resume` | You don't know the cause, or it could have touched other rows, as a faulty conversion or an unreported writer could | Everything is measured, copied and verified again |

    call $ENGINEER POST /migrations/to-cents/recopy '{"tenants":["acme"]}'

A recopy ends all of the tenant's mismatches together, and a resume ends one hold. Once none is left, the tenant no longer counts toward a policy's halt. A recopy can be used again after another mismatch. It skips a tenant as `cannot_recopy`, and leaves it as it was, if:
- It has no mismatch, or has another kind of fault.
- Its `hold` is a pause. Resume it once and then recopy. A pause in `later_holds` doesn't stop a recopy, and the tenant is then paused in `copying`.
- You've already resumed one of this round's mismatches.
- The policy's `max_copying` leaves no free slot. Send it again once there's one.
- Any mismatch reaches outside the measured keys, or the first came after `verifying` or was saved by a release without `recopy`.
- Since the first mismatch, an instance has reported writing just one of the two columns, or a heartbeat has lacked either. Any row may then be stale, even if that report was refused or its instance has retired.
- It would leave more than 1,000 gaps to verify.

**After a mismatch in `switching_readers`, no status names the instances that still read the faulty column.** They're told to go back to the old one, but they aren't `blockers`, and after a resume the copy starts again under them. Check for yourself that they've gone back.

### After the old column is lost
**If it's lost during the copy, a resume can overwrite the only good values.** While the tenant is held, instances are still told to read the old column, and a reader of just the new one is refused. A resume copies everything again from whatever column has the old name. If you made that column again without its values, its nulls replace the copied values, and pass verifying. So fill it first, from the new column or a backup.

**If it's dropped by hand in `releasing_writers`, the migration can't finish without it.** After each resume, the next heartbeat holds it again as `old_column_missing`, and a cancel is skipped as `readers_switched`. Make the column again, resume, and let the agent drop it.

## Rolling out under a policy
Without a policy, every started tenant goes as fast as it can. Set one before you start, or replace it at any time. It only delays, and never moves a tenant back.

    call $ENGINEER PUT /migrations/to-cents/policy '{"waves":[["acme"]],"max_copying":5,"halt_at_mismatches":1,"approve_drops":true}'

| Field, which may be left out | What it does | `waiting_for` |
|-|-|-|
| `waves` | A tenant leaves `pending` only while every tenant of every earlier wave has *passed*: it's in `releasing_writers`, `dropping` or `done`, with no hold. Unlisted tenants form a last wave. One that's canceled or was never started keeps later waves waiting until it's taken off the list | `earlier_wave` |
| `max_copying` | A tenant enters `measuring`, or is recopied, only while fewer than this many are measuring, copying or verifying, even if they're paused or overloaded. The first heartbeat that can use a slot takes it | `copy_slot` |
| `halt_at_mismatches` | While this many tenants are held for a mismatch, counting `later_holds`, no heartbeat gets an order for the migration or moves it on. Outcomes and reports are still taken. Resume, recopy or cancel those tenants by name, or set a new policy | `halt` |
| `approve_drops` | A tenant leaves `releasing_writers` only after `approve-drop`, and instances still block it. Any hold before `dropping`, even a pause, withdraws the approval | `approval` |

An empty wave, a tenant that's listed twice or a number below 1 gets 400, and an unregistered tenant gets 404 `unknown_tenant`.

`waiting_for` is the first of these that applies: `engineer`, `halt`, `instances`, then `earlier_wave`, `copy_slot` or `approval`, then `lower_load`, `agent`. A waiting tenant's heartbeats still notice faults, and its instructions are those of its stage.

**Under `max_copying`, a recopy can be left until last.** A mismatch frees its tenant's slot, and a waiting tenant's heartbeat takes it. The recopy is skipped as `cannot_recopy`, which doesn't say that a slot is all that's missing. If a halt begins while the slots are full, the tenants that have them get no orders, so the recopy that would end the halt stays skipped. Raise `max_copying` and recopy at once, or resume the tenant by name.

## Migrating a restored customer again
A status's `drift` shows a restore from before a migration was `done`. It isn't a hold, and it changes neither the stage nor how reports are judged.

### The new column is missing
If a database is restored from before a `done` migration, its heartbeat lacks the new column. That migration is then left out of the instructions, and its status has `"drift":"new_column_missing"` and `"waiting_for":"engineer"`. Canceled migrations from that column make no difference to this. Don't add an empty column by hand, since the next heartbeat would send instances to it. For that tenant:

1. Send `free-name` to the `done` migration, so that instances may use the old column again.
2. Cancel any unfinished migration from the column that was lost. If it's too late to cancel, and both of its columns are gone, make and fill its old column by hand before you resume it. **That's enough only in `switching_readers`.** In `releasing_writers` or `dropping`, make and fill its new column too. The agent is never told to add that again, so each resume would be followed by `new_column_missing`, while instances are sent to the missing column and refused the old one.
3. Define a migration of the same columns under a new name, and start it.
4. Have each instance go back to the old column and report that, or retire it. One that reads or writes just the new column keeps the migration `pending`.

It then runs as usual, and the drift ends when it reaches `adding`. If the backup is older than several migrations of one column, only the last that's `done` shows `new_column_missing`. Begin with the one whose old column is back, and repeat step 3 for each of the others once the one before it is `done`.

### The dropped column is back
If the backup was taken during the migration, the heartbeat lists both columns. The `done` migration then has `"drift":"old_column_present"` and `"waiting_for":"engineer"`, unless its dropped name has been freed or another migration is in `adding` for that name. **Instances are still sent to the new column, which may be incomplete.** If the next heartbeat doesn't end it, find out why the column is there:

| If | Then |
|-|-|
| It was restored from before `switching_readers` | Keep applications off it. Fill the new column from the old by hand, keeping any values that were written since the restore. Then drop the old one, which ends the drift |
| The same, but you'd rather migrate it again | Keep applications off it. Copy any values that were written since the restore to the old column, and drop the new one. Then follow the four steps above |
| It was restored from `switching_readers` or later | The new column is complete, and the old one may be stale, so copy nothing. Drop the old one |
| Somebody made a new column with that name on purpose | Send `free-name`. That ends the drift and repairs nothing, so don't use it just to hide a restore |

### Restores that can't be noticed
A heartbeat lists only names, so repair these by hand before applications use the database:
- A backup with the same columns as the database had. That includes one from earlier in a copy that isn't `done` yet, and one from before a column was replaced and then brought back under its first name.
- A backup with both columns of a `done` migration whose dropped name has since been freed, by `free-name` or a later migration, or is being added again.

**Even if you know of such a restore, from `switching_readers` on no engineer's route has the copy done again, or your repair verified.** A recopy and a cancel both skip the tenant, and a resume keeps its progress, so the old column would be dropped with new values still missing. Pause the tenant, and fill and check the new column yourself before you resume.

## Deploying and upgrading
All the data is also held in memory. 1,000 tenants, each with 20 instances that read 200 columns and write 100, took about 550 MB.

An earlier release's data is upgraded at the first start, and that release then won't open it. So back it up before you deploy. Until the store has next rewritten its log, each start converts that data again, and takes longer.

The upgrade can't supply what an earlier release never recorded, or mend what it recorded wrongly:
- **A cancel by a release without the cancel's bar bars nothing.** Instances are let in to read just the unfilled column, and a migration from it starts. Drop or fill any such column by hand.
- **The first release forgot that readers had switched, if a mismatch came in `switching_readers`.** On such a tenant, a writer of just the old column is let in beside a running reader of the new one, and the migration can be canceled. Check that those readers have gone back.
- **Data that the second release (4334a12) upgraded can have two migrations that supersede each other,** if a column was replaced, brought back and replaced again. An application that follows `superseded_by` then goes round in a circle. The last migration's own entry is right, so one that joins the lists of all the entries is unharmed.

## What's proved, and what's tested
The three rules of SPEC.md stand as follows.

1. **A column is never dropped while any unretired instance reports using it.** It's proved that no drop is ordered while a stored report names the column, and that a report is removed only when its instance has retired. It's also checked on every change that no accepted report names a column that's being dropped. An order that was already given isn't called back, so an instance that turns up after it is refused.
2. **Copying begins only after every writer fills both columns.** It's proved that no measuring, copying or verifying is ordered while a stored report writes just one of them. It's also checked on every change that no such report is stored while a copy runs.
3. **Confirmed batches cover every row range before readers are told to switch.** It's proved that instances are told to read the new column only when every measured key has been in a confirmed batch, both copied and verified. That the measured range has every row depends on the agent.

For all three, reading a request and sending its reply are only tested. The proofs take the store's tables on trust, and speak of what has been reported. Nothing can check that instances and agents tell the truth. An instance that reads both columns is taken to rely on the old one, so it's let in while the new one is still incomplete.

### Proved of the stored data
These hold after every route, and are stated in src/safety.stet and src/fleet_safety.stet. All but the last two start from an empty store, so they may not hold of rows that an earlier release saved.
- From `adding` on, until the migration is canceled or its dropped name is freed:
  - If an accepted report relies on one of the two columns, no accepted report writes just the other.
  - No accepted report names a column that's being dropped, or has been.
  - No accepted report reads just the new column before it's fully copied and verified, unless that reader had switched before the copy was discarded.
- During measuring, copying and verifying, and while progress is kept for a recopy, no report writes just one of the two columns.
- No accepted report reads a column that a cancel has barred without reading the old one, or writes it without writing the old one.
- No instruction names a column that a cancel has barred, or the new column of a migration in `adding`.
- No migration refuses, or is blocked by, a report of just the columns that the tenant's instructions name. The exception is a `pending` one whose old column is missing, which may be blocked.
- Two unfinished migrations on a tenant never share a column.
- A heartbeat always sees the current waves, and which of their tenants have passed.
- A report is removed only when its instance has retired. A tenant's migration is never removed, its round never goes down, and it never forgets that readers were told to switch.

### Proved of the functions that the routes call
These hold for every input. That a route calls them with the right data, and saves and sends their answers, is only tested. A route can also refuse what they'd accept, as when it's over a quota or comes from a retired instance.

*Instances*
- No drop is ordered while a stored report on that tenant names the column. No measuring, copying or verifying is ordered while one writes just one of the two columns. An order that was already given isn't called back.
- A report that isn't out of date is accepted just when none of the tenant's migrations refuses it, and is saved either way.
- In every stage, the blockers found are exactly the instances whose reports are in the way, each with a true reason.
- A heartbeat ends `pending`, `awaiting_writers`, `switching_readers` or `releasing_writers` just when there's no blocker, if it lists the expected columns and there's no hold, overload or delay by a policy.
- The instruction of a `pending`, `done` or `canceled` migration names no column that the stored heartbeat lacks.
- A `done` migration keeps its entry while its new column is there, or if its successor is anything but a canceled migration from that column.

*Copying*
- A migration tells instances to read its new column only when no gap is left to copy or to verify.
- Progress begins only with a measurement. Every measured key starts in a gap, and leaves it only by a confirmed batch of the current round that includes it.
- A restarted copy has a higher round than any before it, and an order carries the current round. An outcome is accepted just when it has that round and fits the stage. A mismatch also fits while another holds the tenant in `awaiting_writers`.
- Only a recopy carries progress into another round, and only a mismatch in `verifying` keeps any for it. What's kept never changes, and is discarded once any mismatch's hold ends, a report writes just one column, or a heartbeat lacks either.
- From `verifying` to the drop, every mismatch of the current round is held, unless that round's progress has been discarded.
- A recopy leaves exactly the keys of all the held mismatches to copy, and those and the unverified ones to verify. So each of their keys is copied and verified again before readers are told to switch. That doesn't cover a mismatch that got 409 `stale_order`, which its agent has to report again.
- A recopy ends no other kind of hold, not even a pause, and needs a free copy slot.

*Holds and cancels*
- An engineer's action on one tenant changes no other tenant's migration, and changes nothing when it skips the tenant.
- Only a resume, a recopy or a cancel ends a hold. A resume by name ends just the oldest, and a resume of everyone ends just the pause.
- A pause takes hold of any unfinished migration, whatever else holds it. Only a resume or a cancel ends it, and until then a heartbeat gets no order for it.
- From `awaiting_writers` to `dropping`, a heartbeat without the new column holds the migration, whatever else is missing. So does an accepted mismatch. The copy then no longer counts, unless writers were already told to leave the old column. In that case nothing checks your repair before the drop.
- A `pending` migration doesn't take over a new column that's already there, unless an engineer has resumed from `new_column_exists` and no heartbeat has lacked that column since.
- A migration isn't canceled once its readers have been told to switch. A cancel in `adding` or later bars exactly the reports that read or write just the new column, and a cancel in `pending` bars none.
- A heartbeat ends that bar just when it takes a migration to that column from `pending` or `adding` to `awaiting_writers`. It frees a dropped name only for a migration to or from that name.

*Policies*
- A heartbeat takes a tenant out of `pending` only if every tenant of its earlier waves has passed, into `measuring` only if a slot is free, and into `dropping` only with any approval that the policy asks for. A policy delays a tenant just when one of those is missing, or the migration is halted.
- A heartbeat gets no order for a migration that is halted or delayed on its tenant, and moves it no further. Everything else in these lists holds under any policy, and with or without an approval.
- An approval is given only in `releasing_writers`, and changes nothing else about the tenant's migration. A hold withdraws it, but a tenant that has reached `dropping` needs no new one, even after a mismatch.

### Checked at run time, on every change
- An agent changes only its own tenant, and no plan, policy or report.
- No tenant starts ahead of its wave, begins a copy without a slot, or enters `dropping` without an approval that's asked for.
- No accepted report names a column that's being dropped, and no report writes just one column when a copy begins or while it runs.
- The last rule of the stored data above is checked as well as proved.
- The quotas hold, apart from that on unfinished migrations, which only `start` checks. One change removes at most 25 reports.

### Only tested
Tests are the only check of the following:
- Reading requests, passing them to those functions, saving their answers, and writing replies. That includes ignoring a column's case, and ignoring an out-of-date report.
- That each stage's instruction is the one in the table above, and just which finished entries are left out or superseded.
- Where a pause stands among the holds, the hold for a missing old column, that retiring reaches every tenant, `free-name`, the reason that a start is skipped, a status's `drift`, the upgrade of earlier data, and that a migration finishes.
- That a recopy goes ahead when it can, skipping one that's outside the measured keys or over the quota of gaps, and the order and percentages of what's left.
- Refusing a bad policy, which tenants `approve-drop` skips, `waiting_for`, `halted_by` and `current_wave`, and that a delay loses no progress.
- Access, that without a policy an agent's replies don't depend on another tenant, and that with one they name no other.
- That a pause or a resume of everyone reaches every tenant, and can be sent again.
- Surviving crashes and races.

The tests in src/scenes/ run the whole server in a simulation, with a file for each subject, and those beside a module in src/ test that module alone. A played database with real values watches for stale reads through mismatches, recopies, lost columns, cancels, delayed heartbeats, power failures and later migrations. Generated fleets are compared with a plain model of a policy, and generated histories with one of `drift`. The scripts in test/ migrate a real SQLite table, fill the quotas, and set policies that list 10,000 tenants. Those in slow/, which the gate doesn't run, retire an instance with the largest reports, recopy 10,000 tenants in one request, pause 10,000 that each have up to 1,500 instances or 1,000 gaps, and go on from holds that an earlier release saved. To check everything but those, run `stet prove --thorough` and then `stet test --thorough --scripts`.
