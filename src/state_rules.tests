// Each test breaks a rule on purpose, so that it's noticed if the rule is weakened or removed.
import ./columns
import ./fixtures { keys, rollout_at }
import ./policy { Policy }
import ./rollout { Rollout }
import ./stage { Stage }
import ./state { Instance, Retirement }
import ./usage { Usage }

fn with_rollout(before: State, take rollout: Rollout) -> State {
  var stored = copy before
  stored.rollouts.put(("acme", "a-to-b"), rollout)
  stored
}

fn with_old_writer(before: State, tenant: Str = "acme") -> State {
  var stored = copy before
  accepted = Usage { writes: columns.keys(["t.a"]) }
  stored.reports.put((tenant, "web-1"), Report { revision: 1, accepted })
  stored
}

fn is_allowed(before: State, after: State, user_id: Str = "") -> Bool {
  var tx = saved_state.fake_tx(user_id, Moment.epoch())
  saved_state.run_rules(before, after, edit tx)
  tx.broken_rule is none
}

test "a writer of the old column can't meet a copy or a drop, whichever comes first" {
  rollout = rollout_at(each(Stage.measuring, Stage.dropping))
  (under_way, in_use) = (with_rollout(State {}, rollout), with_old_writer(State {}))
  expect not is_allowed(under_way, with_old_writer(under_way))
  expect not is_allowed(in_use, with_rollout(in_use, rollout))
  expect is_allowed(State {}, with_old_writer(under_way, "globex"))
}

test "a drop that has begun can't be turned on a column that's in use" {
  before = with_old_writer(with_rollout(State {}, rollout_at(:dropping, "c", "d")))
  expect not is_allowed(before, with_rollout(before, rollout_at(:dropping)))
}

test "an unretired instance's report can't be removed" {
  expect not is_allowed(with_old_writer(State {}), State {})
}

test "a rollout can't be removed, or replaced by one that's younger" {
  (saved, younger) =
    each((Stage.measuring, Stage.adding), (Stage.switching_readers, Stage.verifying))
  before = with_rollout(State {}, rollout_at(saved))
  var emptied = copy before
  emptied.rollouts.remove(("acme", "a-to-b"))
  expect not is_allowed(before, emptied)
  expect not is_allowed(before, with_rollout(before, rollout_at(younger)))
  expect is_allowed(before, with_rollout(before, rollout_at(:done)))
}

test "an agent can change its own tenant's rollouts, but not another's, and no report" {
  started = with_rollout(State {}, rollout_at(:adding))
  expect is_allowed(State {}, started, "agent:acme")
  expect not is_allowed(State {}, started, "agent:globex")
  expect not is_allowed(State {}, with_old_writer(State {}), "agent:acme")
}

fn with_policy(before: State, take policy: Policy) -> State {
  var stored = copy before
  fleet.set_policy(edit stored, "a-to-b", policy)
  stored
}

test "an agent can't set a policy" {
  expect is_allowed(State {}, with_policy(State {}, Policy {}))
  expect not is_allowed(State {}, with_policy(State {}, Policy {}), "agent:acme")
}

test "an agent can't take its tenant out of its wave" {
  before = with_policy(State {}, Policy { waves: [["acme"]] })
  var after = copy before
  after.listings.remove(("a-to-b", "acme"))
  expect not is_allowed(before, after, "agent:acme")
}

test "a tenant can be canceled ahead of its wave, but can't start" {
  (first, stage) = (each("acme", "globex"), each(Stage.adding, Stage.canceled))
  before = with_rollout(with_policy(State {}, Policy { waves: [[first]] }), rollout_at(:pending))
  expect is_allowed(before, with_rollout(before, rollout_at(stage)))
    == (first == "acme" or stage == :canceled)
}

test "a copy can't begin while every slot is taken" {
  slots = each(1, 2)
  var before = with_policy(State {}, Policy { max_copying: slots })
  before.rollouts.put(("globex", "a-to-b"), rollout_at(:verifying))
  expect is_allowed(before, with_rollout(before, rollout_at(:measuring))) == (slots == 2)
}

test "a drop can't begin without an approval that's asked for" {
  (is_asked, is_given) = (each(false, true), each(false, true))
  var rollout = rollout_at(:releasing_writers)
  if is_given { expect rollout.approve_drop() }
  before = with_rollout(with_policy(State {}, Policy { approve_drops: is_asked }), rollout)
  expect is_allowed(before, with_rollout(before, rollout_at(:dropping)))
    == (is_given or not is_asked)
}

test "batches can leave 1,000 gaps, and no more" {
  var rollout = rollout_at(:measuring)
  _ = rollout.record(1, :measured(keys(0, 9_999)))
  gaps = each(1_000, 1_001)
  for i in 1..gaps { _ = rollout.record(1, :copied(keys(2 * i, 2 * i))) }

  expect is_allowed(State {}, with_rollout(State {}, rollout)) == (gaps == 1_000)
}

test "one change can remove 25 reports, and no more" {
  count = each(25, 26)
  retired = Retirement { by: "app:shop", at: Moment.epoch() }
  var before = State {}
  before.instances.put("web-1", Instance { owner: "app:shop", last_seen: retired.at, retired })
  for i in 0..count { before = with_old_writer(before, "t{i}") }
  var after = copy before
  for key in before.reports.all().keys() { after.reports.remove(key) }
  expect is_allowed(before, after) == (count == 25)
}
