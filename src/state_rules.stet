// What every change to the stored data has to pass, whichever route makes it.
import server/saved_state { Tx }
import ./access
import ./coverage
import ./fleet
import ./rollout { Rollout }
import ./state { State }
import ./usage { Report }

// A rule that relates rollouts to reports can be broken from either side, so each is tested on
// both.
pub fn guard_migrations(before: State, after: State, edit tx: Tx) {
  State {
    tenants: _,
    structures: _,
    plans: _,
    policies: _,
    rollouts,
    listings: _,
    instances,
    reports,
    upgrade_steps_done: _,
    records_succession: _,
    supersedes_at_adding: _,
  } = after

  // Once a drop has begun, only a new report can break this, so a pause needn't read them all.
  drops_unused = rollouts.all_changes(before.rollouts, ((tenant, _), was, changed) => {
    rollout = changed else return true
    rollout.stage != :dropping
      or (was is some(earlier) and earlier.stage == :dropping and earlier.pair == rollout.pair)
      or not any_report(after, tenant, report => report.accepted.mentions(rollout.pair.old_key))
  })

  uses_undropped = reports.all_changes(before.reports, ((tenant, _), _, changed) => {
    report = changed else return true
    rollouts.all().under(tenant).values().all(rollout => {
      rollout.stage != :dropping or not report.accepted.mentions(rollout.pair.old_key)
    })
  })

  tx.guard_rule("a column in use is never dropped", drops_unused and uses_undropped)

  copies_safely = rollouts.all_changes(before.rollouts, ((tenant, _), was, changed) => {
    rollout = changed else return true
    not begins_copy(was, changed)
      or not any_report(after, tenant, report => report.writes_one_of(rollout.pair))
  })

  writes_safely = reports.all_changes(before.reports, ((tenant, _), _, changed) => {
    report = changed else return true
    rollouts.all().under(tenant).values().all(rollout => {
      not rollout.stage.is_mid_copy() or not report.writes_one_of(rollout.pair)
    })
  })

  tx.guard_rule("every writer fills both columns during a copy", copies_safely and writes_safely)

  kept_until_retired = reports.all_changes(before.reports, ((_, instance), _, changed) => {
    changed is not none or (instances.get(instance) is some(row) and row.retired is not none)
  })

  kept_reports = tx.keeps_rule("a report is kept until its instance retires", kept_until_retired)
  proved require kept_reports

  // Otherwise a route could get round Rollout's own claims by saving a new one in its place.
  remembers =
    rollouts.all_changes(before.rollouts, (_, was, changed) => keeps_history(was, changed))
  kept_history = tx.keeps_rule("a rollout never forgets its rounds or its switch", remembers)
  proved require kept_history
}

pub fn keeps_history(was: Rollout?, now: Rollout?) -> Bool {
  earlier = was else return true
  later = now else return false
  later.round >= earlier.round and (later.has_switched() or not earlier.has_switched())
}

fn is_under_way(saved: Rollout?) -> Bool {
  saved is some(rollout) and rollout.stage is not :pending | :canceled
}

fn begins_copy(was: Rollout?, now: Rollout?) -> Bool {
  now is some(later)
    and later.stage.is_mid_copy()
    and not (was is some(earlier) and earlier.stage.is_mid_copy())
}

fn any_report(state: State, tenant: Str, matches: fn(Report) -> Bool) -> Bool {
  state.reports.all().under(tenant).any(row => row.read(report => matches(report)))
}

// These are about steps and not stages, since a new policy never moves a tenant back.
pub fn guard_policies(before: State, after: State, edit tx: Tx) {
  is_in_turn = after.rollouts.all_changes(before.rollouts, ((tenant, migration), was, changed) => {
    not is_under_way(changed)
      or is_under_way(was)
      or not fleet.waits_for_earlier_wave(before, tenant, migration)
  })

  tx.guard_rule("no tenant starts ahead of its wave", is_in_turn)

  has_slot = after.rollouts.all_changes(before.rollouts, ((_, migration), was, changed) => {
    if not begins_copy(was, changed) { return true }
    slots = after.policies.read(migration, policy => policy.max_copying) else none
    after.rollouts.count_by(it => it.mid_copy, migration) <= (slots else return true)
  })

  tx.guard_rule("a copy begins only in a free slot", has_slot)

  is_approved = after.rollouts.all_changes(before.rollouts, ((_, migration), was, changed) => {
    if changed?.stage != :dropping or was?.stage == :dropping { return true }
    was?.is_drop_approved == true
      or after.policies.read(migration, policy => policy.approve_drops == true) != true
  })

  tx.guard_rule("a drop has the approval that its policy asks for", is_approved)
}

pub fn guard_tenancy(before: State, after: State, edit tx: Tx) {
  State {
    tenants,
    structures,
    plans,
    policies,
    rollouts,
    listings,
    instances,
    reports,
    upgrade_steps_done: _,
    records_succession: _,
    supersedes_at_adding: _,
  } = after

  own = copy (access.tenant_served_by(tx.user_id) else return)
  stays_home = tenants.all_changes(before.tenants, (tenant, _, _) => tenant == own)
    and structures.all_changes(before.structures, (tenant, _, _) => tenant == own)
    and rollouts.all_changes(before.rollouts, ((tenant, _), _, _) => tenant == own)
    and listings.all_changes(
      before.listings,
      ((_, tenant), was, now) => tenant == own and was?.wave == now?.wave,
    )
    and plans.all_changes(before.plans, (_, _, _) => false)
    and policies.all_changes(before.policies, (_, _, _) => false)
    and instances.all_changes(before.instances, (_, _, _) => false)
    and reports.all_changes(before.reports, (_, _, _) => false)

  tx.guard_rule("an agent changes only its own tenant, and no plan, policy or report", stays_home)
}

// The rules read each report that's removed. This many of the largest fit well within the second
// that a change may take.
pub const max_removals_per_change = 25

pub fn guard_quotas(before: State, after: State, edit tx: Tx) {
  State {
    tenants,
    structures: _,
    plans,
    policies: _,
    rollouts,
    listings: _,
    instances: _,
    reports,
    upgrade_steps_done: _,
    records_succession: _,
    supersedes_at_adding: _,
  } = after

  tx.guard_rule(
    "tenants are within their quota",
    tenants.size() <= 10_000,
    message: "There can be at most 10,000 tenants.",
  )

  tx.guard_rule(
    "migrations are within their quota",
    plans.size() <= 10_000,
    message: "There can be at most 10,000 migrations.",
  )

  tx.guard_rule(
    "instances are within their quota",
    reports.all_changes(
      before.reports,
      ((tenant, _), _, _) => reports.count_under(tenant) <= 5_000,
    ),
    message: "A tenant can have at most 5,000 unretired instances.",
  )

  tx.guard_rule(
    "reports are removed a few at a time",
    before.reports.size() - reports.size() <= max_removals_per_change,
  )

  tx.guard_rule(
    "gaps are within their quota",
    rollouts.all_new_values(
      before.rollouts,
      rollout => rollout.gaps().size,
      count => count <= coverage.max_gaps,
    ),
    message: "Batches can leave at most 1,000 gaps. Fill the first one.",
  )
}
