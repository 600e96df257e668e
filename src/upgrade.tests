import ./columns
import ./fixtures { legacy, rollout_at }
import ./rollout { Rollout }
import ./stage { Stage }

// Saves the rollouts as an earlier release did, with none giving way to another, and upgrades
// them.
fn upgraded(
  listed: Str,
  first: Rollout,
  second: Rollout,
  records_succession: Bool = false,
) -> State {
  var state = State { records_succession }
  state.structures.put("acme", Set.of(listed.words().map(name => columns.key("t.{name}"))))
  state.rollouts.put(("acme", "first"), first)
  state.rollouts.put(("acme", "second"), second)
  upgrade_tenant(edit state, "acme")
  state
}

fn saved(state: State, migration: Str) -> Rollout {
  state.rollouts.get(("acme", migration)) else panic("it was just saved")
}

test "data goes through just the steps that it hasn't been through, however it counted them" {
  (before, steps_left) = each(
    (State {}, 2),
    (State { records_succession: true }, 1),
    (State { records_succession: true, supersedes_at_adding: true }, 0),
    (State { upgrade_steps_done: 1 }, 1),
    (State { upgrade_steps_done: 2 }, 0),
  )

  var state = copy before
  state.structures.put("acme", columns.keys(["t.a"]))
  state.rollouts.put(("acme", "first"), rollout_at(:done))
  state.rollouts.put(("acme", "second"), rollout_at(:adding, "c", "b"))
  upgrade_tenant(edit state, "acme")
  expect saved(state, "first").bars_dropped_name() == (steps_left < 2)
  expect (saved(state, "first").superseded_by == "second") == (steps_left > 0)
}

test "a column that was replaced and brought back is still usable, and has one instruction" {
  (stage, listed) = each((Stage.copying, "a b"), (Stage.done, "a"))
  state = upgraded(listed, rollout_at(:done), rollout_at(stage, "b", "a"))
  expect saved(state, "first").admits(legacy)
  expect saved(state, "first").superseded_by == "second"
  expect saved(state, "second") == rollout_at(stage, "b", "a")
}

test "a migration from a column that another has dropped no longer instructs it" {
  state = upgraded("b", rollout_at(each(Stage.canceled, Stage.pending)), rollout_at(:done))
  expect saved(state, "first").stage == :canceled
  expect saved(state, "first").superseded_by == "second"
  expect saved(state, "second") == rollout_at(:done)
}

test "a migration that was already adding a finished one's column supersedes it" {
  stage = each(Stage.pending, Stage.adding)
  var restored = rollout_at(:done)
  expect restored.free_dropped_name()
  state = upgraded("a b", restored, rollout_at(stage), records_succession: each(false, true))
  expect (saved(state, "first").superseded_by == "second") == (stage == :adding)
  expect saved(state, "second") == rollout_at(stage)
}

test "a migration that the upgrade cancels bars its new column, and nothing goes on naming that" {
  var state = State {}
  state.rollouts.put(("acme", "drops-a"), rollout_at(:done, "a", "b"))
  state.rollouts.put(("acme", "names-c"), rollout_at(:canceled, "c", "d"))
  state.rollouts.put(("acme", "fills-c"), rollout_at(:adding, "a", "c"))
  upgrade_tenant(edit state, "acme")
  expect saved(state, "fills-c").bars_incomplete_column
  expect saved(state, "names-c").superseded_by == "fills-c"
}

// Replaces column "a" with each of these in turn, by the migration that's named, and upgrades.
fn upgraded_after(steps: [(Text, Text)]) -> State {
  var state = State {}, current = "a"
  for (migration, column) in steps {
    state.rollouts.put(("acme", migration), rollout_at(:done, current, column))
    current = column
  }

  state.structures.put("acme", Set.of([columns.key("t.{current}")]))
  upgrade_tenant(edit state, "acme")
  state
}

test "a column that was brought back and replaced again leads to its last migration" {
  state = upgraded_after([("m1", "b"), ("m2", "a"), ("m3", "c")])
  expect saved(state, "m1").superseded_by == "m2" and saved(state, "m2").superseded_by == "m3"
}

test "after any four replacements, with names in any order, every successor leads to the live column" {
  var steps = List<(Text, Text)>(), current = "a"
  var names: List<Text> = ["m1", "m2", "m3", "m4"]
  while not names.is_empty() {
    current = each(["a", "b", "c", "d"].filter(column => column != current))
    steps.push((names.remove(each(0..names.size)), current))
  }

  state = upgraded_after(steps)
  for (migration, _) in steps {
    var reached = saved(state, migration)
    for _ in steps { reached = saved(state, reached.superseded_by else break) }
    expect reached.superseded_by is none and reached.pair.new_key == columns.key("t.{current}")
  }
}
