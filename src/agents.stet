// The routes that a database's agent calls.
import error
import json { Json }
import server/http { Request, Response }
import server/verbs { Verbs }
import ./access { Agent }
import ./blockers
import ./columns { Column, ColumnKey }
import ./coverage { KeyRange }
import ./fleet
import ./fleet_safety
import ./names { Name }
import ./plan { Plan }
import ./rollout { Order, Outcome, Rollout, Sighting }
import ./safety
import ./state { database, Contact, Pace, Percent, State }
import ./state_rules
import ./succession

pub fn add_routes(edit router: http.Router<Text>) {
  router.write("POST /tenants/:tenant/migrations/:migration/outcomes", record_outcome)
  router.with(http.Options { max_body: 1 << 20 }, group => {
    group.write("POST /tenants/:tenant/heartbeat", heartbeat)
  })
}

data Heartbeat is Json { columns: List<Column>, load: Percent }

data OrderView {
  migration: Text,
  action: Text,
  round: Int,
  range: KeyRange?,
  max_rows: Int?,
  plan: Plan,
}

data Orders is Json { orders: List<OrderView> }

fn heartbeat(agent: Agent, request: Request, sent: Heartbeat) -> Response {
  structure = columns.keys(sent.columns)
  database.write(request, agent.caller, (state, tx) => {
    // An order is only good when it's given, so it mustn't be replayed for an idempotency key.
    tx.mark_response_secret()

    var tenant = error.found(state.tenants.get(agent.tenant))
    tenant.last_heartbeat = Contact { load: sent.load, at: tx.now }
    state.tenants.put(agent.tenant, tenant)

    // A structure is large and seldom changes, so it isn't written again with each heartbeat.
    if state.structures.read(agent.tenant, known => known == structure) != true {
      state.structures.put(agent.tenant, structure)
    }

    var orders = List<OrderView>()
    for key in state.rollouts.all_with_key(it => it.unfinished_on, agent.tenant).keys() {
      (order, round) = next_order(edit state, key, structure, tenant.is_overloaded()) else continue
      orders.push(view_order(order, round, key.1, state.plan_of(key.1), tenant.pace))
    }

    http.json_of(200, Orders { orders })
  })
}

// Advances the rollout at `key`, and returns its order and that order's round.
fn next_order(
  edit state: State,
  key: (Text, Text),
  structure: Set<ColumnKey>,
  is_overloaded: Bool,
) -> (Order, Int)? {
  // A column is never dropped while any instance reports using it.
  claim if result is some((:drop_column, _)) {
    (old state).rollouts.row(key) is some(stored) and every instance: Text {
      if state.reports.row((key.0, instance)) is some(report) {
        not report.mentions(stored.pair.old_key)
      }
    }
  }

  // No rows are measured, copied or verified while any instance writes just one of the columns.
  claim if result is some((:measure | :copy_rows(_) | :verify_rows(_), _)) {
    (old state).rollouts.row(key) is some(stored) and every instance: Text {
      if state.reports.row((key.0, instance)) is some(report) {
        not report.writes_one_of(stored.pair)
      }
    }
  }

  // Where only instances can hold up the next step, it's taken just when engineers see no blocker.
  claim if (old state).rollouts.row(key) is some(stored)
      and awaits_only_instances(stored, structure)
      and not is_overloaded
      and fleet.delay_of(old state, key, stored) is none {
    (state.rollouts.row(key)?.stage == stored.stage) == any instance: Text {
      blockers.blocks(state.reports.row((key.0, instance)), stored)
    }
  }

  // A paused tenant gets no order, wherever the pause stands among its holds.
  claim if (old state).rollouts.row(key) is some(was) and was.is_held_for(:paused) {
    result is none
  }

  // A migration that's halted, or a tenant that's delayed, gets no order and moves no further.
  claim if (old state).rollouts.row(key) is some(was)
      and (fleet_safety.is_halted(old state, key.1)
        or fleet.delay_of(old state, key, was) is not none) {
    result is none and state.rollouts.row(key) is some(now) and Int(now.stage) <= Int(was.stage)
  }

  // No tenant starts ahead of its wave, copies without a slot, or drops without its approval.
  claim if (old state).rollouts.row(key) is some(was)
      and state.rollouts.row(key) is some(now)
      and now.stage != was.stage {
    (if was.stage == :pending and fleet_safety.listings_are_current(old state) {
      fleet_safety.earlier_waves_have_passed(old state, key.0, key.1)
    })
      and (if now.stage == :measuring { fleet_safety.has_free_slot(old state, key.1) })
      and (if now.stage == :dropping { fleet_safety.may_drop(old state, key.1, was) })
  }

  // Whatever the heartbeat lists, it frees a dropped name only for a migration that has that name.
  claim every id: (Text, Text) {
    if (old state).rollouts.row(id) is some(was)
        and was.bars_dropped_name()
        and state.rollouts.row(id) is some(now)
        and not now.bars_dropped_name() {
      id.0 == key.0
        and state.rollouts.row(key) is some(later)
        and later.stage.has_both_columns()
        and later.pair.has(was.pair.old_key)
    }
  }

  // It ends a cancel's bar just when it takes a migration to that column into `awaiting_writers`.
  claim every id: (Text, Text) {
    if (old state).rollouts.row(id) is some(was) and was.bars_incomplete_column {
      (state.rollouts.row(id)?.bars_incomplete_column == false)
        == (id.0 == key.0
          and (old state).rollouts.row(key) is some(later)
          and later.pair.new_key == was.pair.new_key
          and later.stage is :pending | :adding
          and state.rollouts.row(key)?.stage == :awaiting_writers)
    }
  }

  // An order carries the round that's saved, which is the only one whose outcomes count.
  claim if result is some((_, round)) { state.rollouts.row(key)?.round == round }

  // These are what State.rules needs.
  claim if safety.reports_are_safe(old state) { safety.reports_are_safe(state) }
  claim if safety.rollouts_agree(old state) { safety.rollouts_agree(state) }
  claim if fleet_safety.listings_are_current(old state) { fleet_safety.listings_are_current(state) }
  claim every id: (Text, Text) {
    state_rules.keeps_history((old state).rollouts.row(id), state.rollouts.row(id))
  }

  before = try state.rollouts.get(key)
  seen = Sighting { present: before.pair.sides_in(structure), is_overloaded }
  var rollout = copy before
  is_delayed = fleet.delay_of(state, key, before) is not none
  order = rollout.heartbeat(seen, state.uses_of(key.0, before.pair), is_delayed)
  takes_over = before.stage is :pending | :adding and rollout.stage != before.stage

  // These steps are about this rollout alone, which keeps the proofs about the whole State short.
  prove if awaits_only_instances(before, structure) and not is_overloaded and not is_delayed {
    (rollout.stage == before.stage) == any instance: Text {
      blockers.blocks(state.reports.row((key.0, instance)), before)
    }
  }

  prove every instance: Text {
    if state.reports.row((key.0, instance)) is some(report)
        and safety.can_live_with(before, report) {
      safety.can_live_with(rollout, report)
    }
  }

  prove every other: Rollout {
    if safety.gets_along(before, other) and safety.gets_along(other, before) {
      next = if takes_over { other.giving_way_to(key.1, rollout) } else { other }
      safety.gets_along(rollout, next) and safety.gets_along(next, rollout)
    }
  }

  proof safety.giving_way_keeps_the_peace(key.1, rollout)
  if rollout != before { state.save_rollout(key.0, key.1, rollout) }
  if takes_over { succession.take_over(edit state, key) }

  (try order, rollout.round)
}

spec fn awaits_only_instances(rollout: Rollout, structure: Set<ColumnKey>) -> Bool {
  rollout.holds.is_empty()
    and structure.has(rollout.pair.old_key)
    and if structure.has(rollout.pair.new_key) {
      rollout.stage is :awaiting_writers | :switching_readers | :releasing_writers
    } else {
      rollout.stage is :pending
    }
}

fn view_order(order: Order, round: Int, migration: Str, take plan: Plan, pace: Pace) -> OrderView {
  (action, range) = match order {
    :add_column => ("add_column", none)
    :measure => ("measure", none)
    :copy_rows(rows) => ("copy", some(rows))
    :verify_rows(rows) => ("verify", some(rows))
    :drop_column => ("drop_column", none)
  }

  OrderView {
    migration,
    action,
    round,
    range,
    max_rows: range.map(_ => Int(pace.batch_rows)),
    plan,
  }
}

// An empty table has a word of its own, so that a forgotten range can't skip the whole copy.
type OutcomeKind = measured | found_empty | copied | verified | mismatch

data SentOutcome is Json { round: Int, outcome: OutcomeKind, range: KeyRange? = none }

fn SentOutcome.parsed(self) -> Outcome {
  match (@outcome, @range) {
    (:found_empty, none) => :measured(none)
    (:measured, some(range)) => :measured(range)
    (:copied, some(range)) => :copied(range)
    (:verified, some(range)) => :verified(range)
    (:mismatch, some(range)) => :mismatch(range)
    (:found_empty, some(_)) | (_, none) => {
      fail error.bad_request("found_empty has no range, and the rest need one.", code: "bad_range")
    }
  }
}

fn record_outcome(agent: Agent, request: Request, migration: Name, sent: SentOutcome) -> Response {
  outcome = sent.parsed()
  database.write(request, agent.caller, (state, _) => {
    var rollout = error.found(state.rollouts.get((agent.tenant, migration)))
    if not rollout.record(sent.round, outcome) {
      fail error.conflict("That isn't the current order. Send a heartbeat.", code: "stale_order")
    }

    state.save_rollout(agent.tenant, migration, rollout)
    http.empty(204)
  })
}
