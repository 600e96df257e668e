// Compares generated fleets with a plain model of a policy, which works everything out afresh from
// each tenant's stage and holds.
import json { Json }
import server/scenarios
import ../policy { Policy }
import ../stage { Stage }
import ./agent { Standing, TestAgent, action_in, add_tenant }
import ./requests { define, engineer, overview, put_policy, stage_of, with_server }

with scenarios

data PlayedFleet {
  agents: List<TestAgent>,
  policy: Policy = Policy {},
  standings: Map<Text, Standing> = Map(),
  approved: Set<Text> = Set(),
  mismatched_in: Map<Text, Stage> = Map(),
}

fn begin_played_fleet() -> PlayedFleet {
  agents = ["acme", "bolt", "cora", "dyne"].map(name => add_tenant(name))
  _ = define("to-cents", "total", "cents")
  PlayedFleet { agents }
}

fn PlayedFleet.standing(self, tenant: Str) -> Standing { @standings.get(tenant) else Standing {} }

fn PlayedFleet.remaining_in(self, wave: [Text]) -> List<Text> {
  wave
    .filter(tenant => {
      standing = @standing(tenant)
      standing.hold is not none
        or standing.stage is not some(:releasing_writers | :dropping | :done)
    })
    .sorted()
}

fn PlayedFleet.has_mismatch(self, tenant: Str) -> Bool {
  json.encode(@standing(tenant)).contains("mismatch")
}

fn PlayedFleet.halted_by(self) -> List<Text>? {
  held = @standings.keys().filter(tenant => @has_mismatch(tenant))
  if held.size >= (try @policy.halt_at_mismatches) { held.sorted() } else { none }
}

fn PlayedFleet.has_free_slot(self) -> Bool {
  copying = @standings.count((_, other) => other.stage is some(:measuring | :copying | :verifying))
  copying < (@policy.max_copying else return true)
}

fn PlayedFleet.waiting_for(self, tenant: Str) -> Text? {
  stage = try @standing(tenant).stage
  if stage is :done | :canceled { return none }
  if @standing(tenant).hold is not none { return "engineer" }
  if @halted_by() is not none { return "halt" }
  for wave in @policy.waves else [] {
    if stage != :pending or wave.any(listed => listed == tenant) { break }
    if not @remaining_in(wave.map(listed => Text(listed))).is_empty() { return "earlier_wave" }
  }

  if stage == :awaiting_writers and not @has_free_slot() { return "copy_slot" }

  needs_approval = @policy.approve_drops == true and not @approved.has(tenant)
  if stage == :releasing_writers and needs_approval { "approval" } else { "agent" }
}

fn PlayedFleet.current_wave(self) -> Text? {
  for at, wave in @policy.waves else [] {
    remaining = @remaining_in(wave.map(listed => Text(listed)))
    if remaining.is_empty() { continue }
    return json.object().put("number", at + 1).put("remaining", remaining).finish()
  }

  none
}

// Reads how the tenants stand, and compares the rest of what engineers see with the model.
fn PlayedFleet.look(edit self) {
  page = json.parse(engineer().get("/migrations/to-cents/tenants").body)
  for item in page.at("items").items() {
    (tenant, standing) = (item.at("tenant").text(), item.decode<Standing>())
    if standing.hold is not none { _ = @approved.swap_remove(tenant) }
    @standings[tenant] = standing
  }

  for item in page.at("items").items() {
    expect item.at("waiting_for").opt_text() == @waiting_for(item.at("tenant").text())
  }

  shown = json.decode<Overview>(overview().body)
  expect shown.halted_by == @halted_by()
  expect shown.current_wave.map(wave => Text(wave.text())) == @current_wave()
}

data Overview is Json { halted_by: List<Text>? = none, current_wave: json.RawJson? = none }

// Sends a heartbeat, and does all that it orders. It gets somewhere just if nothing holds it up.
fn PlayedFleet.work(self, agent: TestAgent) {
  stage = @standing(agent.tenant).stage else return
  reply = agent.heartbeat(match stage {
    :pending => "total"
    :done => "cents"
    else => "total cents"
  })

  expect not @agents.any(other => other.tenant != agent.tenant and reply.contains(other.tenant))
  action = action_in(reply)
  has_moved = action != "wait" or stage_of(agent.tenant) != stage.name
  expect has_moved == (@waiting_for(agent.tenant) == "agent")

  for (order, outcome) in [("measure", "measured"), ("copy", "copied"), ("verify", "verified")] {
    if action != order { continue }
    expect agent.confirm(outcome, 1, 100, reply.int_at("orders.0.round")).status() == 204
  }

  if action == "drop_column" and stage == :dropping { _ = agent.heartbeat("cents") }
}

type Who = Int where 0 <= it <= 3
type Few = Int where 1 <= it <= 3
type Turns = Int where 1 <= it <= 8
type FleetAction = start | pause | resume | cancel

// `waves` has the wave of each tenant that's listed.
data DrawnPolicy { waves: [Few?; 4], slots: Few?, mismatches: Few?, approve_drops: Bool? }

type FleetEvent =
  | work(Who, Turns)
  | mismatch(Who)
  | steer(Who, FleetAction)
  | approve(Who)
  | recopy(Who)
  | set(DrawnPolicy)

type FleetEvents = List<FleetEvent> where it.size <= 20

fn PlayedFleet.play(edit self, event: FleetEvent) {
  match event {
    :work(who, turns) => for _ in 0..turns {
      @work(@agents[who])
      @look()
    }
    :mismatch(who) => if @standing(@agents[who].tenant).stage is some(stage) {
      reply = @agents[who].confirm("mismatch", 5, 9, @agents[who].round())
      if stage == :awaiting_writers {
        expect (reply.status() == 204) == @has_mismatch(@agents[who].tenant)
      } else if reply.status() == 204 {
        @mismatched_in[@agents[who].tenant] = stage
      }
    }
    :recopy(who) => {
      tenant = @agents[who].tenant
      is_possible = @standing(tenant).hold is some(:mismatch(_))
        and @mismatched_in.get(tenant) is some(:verifying)
        and @has_free_slot()
      expect @agents[who].steer("recopy") == if is_possible { "changed" } else { "cannot_recopy" }
    }
    :steer(who, action) => _ = @agents[who].steer(action.name)
    :approve(who) => {
      tenant = @agents[who].tenant
      is_due = @policy.approve_drops == true
        and @standing(tenant) == Standing { stage: :releasing_writers }
        and not @approved.has(tenant)
      expect @agents[who].steer("approve-drop")
        == if is_due { "changed" } else { "not_awaiting_approval" }
      if is_due { @approved.add(tenant) }
    }
    :set(drawn) => {
      var waves = List.filled(3, List<Text>())
      for who in reverse 0..4 {
        waves[(drawn.waves[who] else continue) - 1].push(@agents[who].tenant)
      }

      var body = json.object().put("waves", waves.filter(wave => not wave.is_empty()))
      if drawn.slots is some(slots) { body = body.put("max_copying", Int(slots)) }
      if drawn.mismatches is some(count) { body = body.put("halt_at_mismatches", Int(count)) }
      if drawn.approve_drops is some(is_asked) { body = body.put("approve_drops", is_asked) }
      @policy = json.decode<Policy>(put_policy(body.finish()).body)
    }
  }

  @look()
}

test "whatever a fleet does, a policy delays just what a plain model says" (
  head_starts: [Turns?; 3],
  first: DrawnPolicy,
  events: FleetEvents,
) {
  set_time_limit(5m)
  with_server(() => {
    var fleet = begin_played_fleet()
    for who, turns in head_starts {
      fleet.play(:steer(who, :start))
      fleet.play(:work(who, turns else continue))
    }

    fleet.play(:set(first))
    for event in events { fleet.play(event) }
    for who in 0..4 { fleet.play(:work(who, 1)) }
  })
}

test "whatever a fleet does after two mismatches, just those that a plain model says are recopied" (
  first: DrawnPolicy,
  events: FleetEvents,
) {
  set_time_limit(5m)
  with_server(() => {
    var fleet = begin_played_fleet()
    for who in 0..2 {
      // The fifth turn is in `verifying`.
      for event in [FleetEvent.steer(who, :start), :work(who, 5), :mismatch(who)] {
        fleet.play(event)
      }
    }

    expect fleet.mismatched_in.values() == [Stage.verifying, Stage.verifying]
    fleet.play(:set(first))
    for event in events { fleet.play(event) }
    for who in 0..4 {
      for event in [FleetEvent.recopy(who), :work(who, 1)] { fleet.play(event) }
    }
  })
}
