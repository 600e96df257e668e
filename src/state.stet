// The stored data. state_rules.stet has the rules that every change to it has to pass.
import error
import json { Json }
import server/saved_state { Tx }
import server/store
import ./columns { ColumnKey }
import ./fleet_safety
import ./plan { Plan }
import ./policy { Policy }
import ./rollout { Rollout }
import ./safety
import ./state_rules
import ./usage { ColumnPair, Report, Use }

pub type Percent = Int where 0 <= it <= 100
pub type RowCount = Int where it >= 1

// How hard a tenant's database may be worked.
pub data Pace is Json { max_load: Percent = 80, batch_rows: RowCount = 10_000 }

pub data Contact is Json { load: Percent, at: Moment }

pub data Tenant { pace: Pace, agent_key_hash: Text? = none, last_heartbeat: Contact? = none }

pub fn Tenant.is_overloaded(self) -> Bool {
  @last_heartbeat is some(contact) and contact.load > @pace.max_load
}

pub data TenantIndexes { agent_key_hash: store.Index<Text> }

TenantIndexes is store.Indexes<Text, Tenant> {
  fn add_keys(edit self, _name: Text, tenant: Tenant) {
    if tenant.agent_key_hash is some(hash) { @agent_key_hash.add_unique(hash) }
  }
}

pub data RolloutIndexes {
  migration: store.Index<Text>,
  stage: store.Index<(Text, Text)>,              // migration and stage
  unfinished_on: store.Index<Text>,              // tenant
  column: store.Index<(Text, Text)>,             // tenant and column
  dropped_name: store.Index<(Text, Text)>,       // tenant and column, while it's barred
  incomplete_column: store.Index<(Text, Text)>,  // tenant and column, while it's barred
  mismatched: store.Index<Text>,                 // migration
  mid_copy: store.Index<Text>,                   // migration
}

RolloutIndexes is store.Indexes<(Text, Text), Rollout> {
  fn add_keys(edit self, key: (Text, Text), rollout: Rollout) {
    // A policy counts just the rollouts that it should.
    claim every name: Text {
      @mid_copy.has(name)
        == ((old @mid_copy).has(name)
          or (name == key.1 and rollout.stage is :measuring | :copying | :verifying))
    }

    claim every name: Text {
      @mismatched.has(name)
        == ((old @mismatched).has(name)
          or (name == key.1 and not rollout.stage.is_finished() and rollout.has_mismatch()))
    }

    (tenant, migration) = key
    @migration.add(migration)
    @stage.add((migration, rollout.stage.name))
    if rollout.bars_dropped_name() { @dropped_name.add((tenant, Text(rollout.pair.old_key))) }

    if rollout.bars_incomplete_column {
      @incomplete_column.add((tenant, Text(rollout.pair.new_key)))
    }

    if rollout.stage.is_finished() { return }
    @unfinished_on.add(tenant)
    if rollout.stage.is_mid_copy() { @mid_copy.add(migration) }
    if rollout.has_mismatch() { @mismatched.add(migration) }

    // If two rollouts shared a column, one could drop what the other is copying.
    @column.add_unique((tenant, Text(rollout.pair.old_key)))
    @column.add_unique((tenant, Text(rollout.pair.new_key)))
  }
}

// Where a policy's waves list a tenant. `wave` counts from 0. `has_passed` repeats what the
// tenant's rollout says, so that an index can find who is holding up later waves, started or not.
pub data Listing { wave: Int, has_passed: Bool }

pub data ListingIndexes { remaining: store.Index<(Text, Int)> }  // migration and wave

ListingIndexes is store.Indexes<(Text, Text), Listing> {
  fn add_keys(edit self, key: (Text, Text), listing: Listing) {
    if not listing.has_passed { @remaining.add((key.0, listing.wave)) }
  }
}

pub data Retirement is Json { by: Text, at: Moment }

// `owner` is the application that first reported the instance.
pub data Instance { owner: Text, last_seen: Moment, retired: Retirement? = none }

pub data ReportIndexes { instance: store.Index<Text> }

ReportIndexes is store.Indexes<(Text, Text), Report> {
  fn add_keys(edit self, key: (Text, Text), _report: Report) { @instance.add(key.1) }
}

pub type State {
  pub tenants: store.Table<Text, Tenant, store.InMemory, TenantIndexes> = store.Table(),

  // The columns that each tenant's agent last found in its database.
  pub structures: store.Table<Text, Set<ColumnKey>> = store.Table(),

  // By the migration's name.
  pub plans: store.Table<Text, Plan> = store.Table(),
  pub policies: store.Table<Text, Policy> = store.Table(),

  // By tenant and migration.
  pub rollouts: store.Table<(Text, Text), Rollout, store.InMemory, RolloutIndexes> = store.Table(),

  // By migration and tenant.
  pub listings: store.Table<(Text, Text), Listing, store.InMemory, ListingIndexes> = store.Table(),

  pub instances: store.Table<Text, Instance> = store.Table(),

  // By tenant and instance. Only unretired instances have reports.
  pub reports: store.Table<(Text, Text), Report, store.InMemory, ReportIndexes> = store.Table(),

  // How many of upgrade.stet's steps the data has been through.
  pub upgrade_steps_done: Size = 0,

  // Earlier releases counted the first two steps with these, which are now only read.
  pub records_succession: Bool = false,
  pub supersedes_at_adding: Bool = false,
}

pub State is store.Tables

pub const database = saved_state.Database<State>.new()

pub fn State.plan_of(self, migration: Str) -> Plan {
  @plans.get(migration) else panic("a rollout's plan is never removed")
}

// Saves a rollout, and keeps its listing current. A plain `rollouts.put` is enough only where
// `has_passed` can't have changed, and the proof of State.rules checks that of each route.
pub fn State.save_rollout(edit self, tenant: Str, migration: Str, take rollout: Rollout) {
  claim identical(self, State { ..old self, rollouts: @rollouts, listings: @listings })
  claim @rollouts.row((tenant, migration)) == rollout
  claim @rollouts.differs_only_at(old @rollouts, (tenant, migration))
  claim if fleet_safety.listings_are_current(old self) { fleet_safety.listings_are_current(self) }

  if @listings.get((migration, tenant)) is some(listing)
      and listing.has_passed != rollout.has_passed() {
    @listings.put((migration, tenant), Listing { ..listing, has_passed: rollout.has_passed() })
  }

  @rollouts.put((tenant, migration), rollout)
}

pub fn State.has_passed(self, tenant: Str, migration: Str) -> Bool {
  @rollouts.read((tenant, migration), rollout => rollout.has_passed()) == true
}

// Whether the tenant's latest heartbeat had this column.
pub fn State.heartbeat_has(self, tenant: Str, column: ColumnKey) -> Bool {
  @structures.read(tenant, present => present.has(column)) == true
}

// Whether the tenant has sent a heartbeat, and its latest didn't have this column.
pub fn State.heartbeat_lacks(self, tenant: Str, column: ColumnKey) -> Bool {
  @structures.read(tenant, present => present.has(column)) == false
}

// Whether a migration has dropped this column, and its name hasn't been freed.
pub fn State.bars_dropped_name(self, tenant: Str, column: ColumnKey) -> Bool {
  claim result == any migration: Text {
    @rollouts.row((tenant, migration)) is some(rollout)
      and rollout.bars_dropped_name()
      and rollout.pair.old_key == column
  }

  @rollouts.count_by(it => it.dropped_name, (tenant, Text(column))) > 0
}

// Whether a canceled migration still bars this column.
pub fn State.bars_incomplete_column(self, tenant: Str, column: ColumnKey) -> Bool {
  claim result == any migration: Text {
    @rollouts.row((tenant, migration)) is some(rollout)
      and rollout.bars_incomplete_column
      and rollout.pair.new_key == column
  }

  @rollouts.count_by(it => it.incomplete_column, (tenant, Text(column))) > 0
}

// Whether this is either column of an unfinished migration.
pub fn State.is_migrating(self, tenant: Str, column: ColumnKey) -> Bool {
  claim result == any migration: Text {
    @rollouts.row((tenant, migration)) is some(rollout)
      and not rollout.stage.is_finished()
      and rollout.pair.has(column)
  }

  @rollouts.count_by(it => it.column, (tenant, Text(column))) > 0
}

// Whether this is the new column of a migration in `adding`.
pub fn State.is_adding(self, tenant: Str, column: ColumnKey) -> Bool {
  (_, rollout) = @rollouts.find(it => it.column, (tenant, Text(column))) else return false
  rollout.stage == :adding and rollout.pair.new_key == column
}

// Every way in which this tenant's instances report using the pair.
pub fn State.uses_of(self, tenant: Str, pair: ColumnPair) -> List<Use> {
  claim every instance: Text { has_uses(result, @reports.row((tenant, instance)), pair) }

  claim every use in result { is_reported(use, self, tenant, pair) }

  var found = List<Use>()
  for row in @reports.all().under(tenant) {
    invariant every instance: Text {
      _rest.rows_left().has((tenant, instance))
        or has_uses(found, @reports.row((tenant, instance)), pair)
    }

    invariant every use in found { is_reported(use, self, tenant, pair) }

    [latest, accepted] = row.read(report => report.uses_of(pair))
    prove @reports.row((tenant, row.key().1)) is some(saved)
      and latest == saved.uses_of(pair)[0]
      and accepted == saved.uses_of(pair)[1]
    prove is_reported(latest, self, tenant, pair) and is_reported(accepted, self, tenant, pair)
    found.push(latest)
    found.push(accepted)
  }

  found
}

spec fn is_reported(use: Use, state: State, tenant: Str, pair: ColumnPair) -> Bool {
  any instance: Text {
    state.reports.row((tenant, instance)) is some(report)
      and (use == report.uses_of(pair)[0] or use == report.uses_of(pair)[1])
  }
}

spec fn has_uses(found: [Use], saved: Report?, pair: ColumnPair) -> Bool {
  report = saved else return true
  found.has(report.uses_of(pair)[0]) and found.has(report.uses_of(pair)[1])
}

pub State is saved_state.Stored {
  fn check_caller(self, user: saved_state.AppUser, _now: Moment) {
    hash = user.key_hash else return
    if @tenants.count_by(it => it.agent_key_hash, hash) == 0 {
      fail error.new(401, code: "key_revoked")
    }
  }

  fn rules(before: State, after: State, edit tx: Tx) {
    state_rules.guard_migrations(before, after, edit tx)
    state_rules.guard_policies(before, after, edit tx)
    state_rules.guard_tenancy(before, after, edit tx)
    state_rules.guard_quotas(before, after, edit tx)
    if not tx.skips_proof {
      proved require if safety.reports_are_safe(before) { safety.reports_are_safe(after) }
      proved require if safety.rollouts_agree(before) { safety.rollouts_agree(after) }
      proved require if fleet_safety.listings_are_current(before) {
        fleet_safety.listings_are_current(after)
      }
    }
  }
}
