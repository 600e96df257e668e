// Plays a whole database, with values in its rows. It doesn't know what each stage allows, and only
// watches for harm: an admitted instance that gets a stale value or a lost column.
import server/scenarios
import ./agent { TestAgent, begin_migration }
import ./requests { instructed, report, restart_after_power_loss, retire, with_server }

with scenarios

type Key = Int where 0 <= it <= 3
type Slot = Int where 0 <= it <= 2
type PlayedColumn = total | cents

fn PlayedColumn.other(self) -> PlayedColumn {
  if self == :total { :cents } else { :total }
}

data Pick { has_total: Bool = false, has_cents: Bool = false }

fn Pick.has(self, column: PlayedColumn) -> Bool {
  if column == :total { @has_total } else { @has_cents }
}

fn Pick.columns(self) -> List<PlayedColumn> { PlayedColumn.all.filter(column => @has(column)) }
fn Pick.words(self) -> Text { @columns().map(column => column.name).join(" ") }

fn pick_in(text: Str) -> Pick {
  Pick { has_total: text.contains("total"), has_cents: text.contains("cents") }
}

fn all_picks() -> List<Pick> {
  ["", "total", "cents", "total cents"].map(words => pick_in(words))
}

// `values` has one for each PlayedColumn.
data PlayedRow { latest: Int = 0, values: [Int?; 2] = [0, none] }
data PlayedInstance { generation: Int = 0, reads: Pick = Pick {}, writes: Pick = Pick {} }
data Batch { outcome: Text, key: Int, round: Int }

data World {
  agent: TestAgent,
  from: PlayedColumn = :total,  // The latest migration replaces this with the other.
  stage: Text = "awaiting_writers",
  is_held: Bool = false,
  has_switched: Bool = false,
  present: Pick = pick_in("total cents"),
  present_before: Pick = pick_in("total"),
  dropped: PlayedColumn? = none,
  last_batch: Batch? = none,
  rows: List<PlayedRow> = List.filled(4, PlayedRow {}),
  running: List<PlayedInstance> = List.filled(3, PlayedInstance {}),
  ticks: Int = 0,
}

fn World.name_of(self, slot: Slot) -> Text { "web-{slot}-{@running[slot].generation}" }

// The instance takes up this usage if it's admitted. Either way, it then writes a row.
fn World.ask(edit self, slot: Slot, reads: Pick, writes: Pick, key: Key) -> Bool {
  @ticks += 1
  reply = report(@name_of(slot), @ticks, reads.words(), writes.words())
  if reply.status() == 200 {
    @running[slot] = PlayedInstance { ..@running[slot], reads, writes }
  } else {
    expect reply.text_at("error") == "unsafe_usage"
  }

  for column in @running[slot].writes.columns() {
    if @present.has(column) { @rows[key].values[Int(column)] = @ticks }
    @rows[key].latest = @ticks
  }

  reply.status() == 200
}

fn World.obey(edit self, slot: Slot, key: Key) {
  (reads, writes) = instructed()
  expect @ask(slot, pick_in(reads), pick_in(writes), key)
}

// Adds, drops or loses the column that isn't `kept`.
fn World.alter(edit self, kept: PlayedColumn, has_other: Bool) {
  @present_before = @present
  @present = pick_in(if has_other { "total cents" } else { kept.name })
  for edit row in @rows { row.values[Int(kept.other())] = none }
}

// Carries out one order. A batch is one row, which is `chosen` or else the first that was ordered.
fn World.work(edit self, chosen: Key?) {
  reply = @agent.heartbeat(@present.words())
  if reply.int_at("orders.size") == 0 { return }
  (action, round) = (reply.text_at("orders.0.action"), reply.int_at("orders.0.round"))
  if action == "add_column" {
    @alter(@from, has_other: true)
    @dropped = none
  } else if action == "drop_column" {
    @alter(@from.other(), has_other: false)
    @dropped = @from
  } else if action == "measure" {
    expect @agent.confirm("measured", 0, 3, round).status() == 204
  } else {
    key = if chosen is some(row) { Int(row) } else { reply.int_at("orders.0.range.first") }
    edit values = @rows[key].values
    if action == "copy" { values[Int(@from.other())] = values[Int(@from)] }

    // It verifies without looking, so that a wrong copy shows up as harm.
    outcome = if action == "copy" { "copied" } else { "verified" }
    expect @agent.confirm(outcome, key, key, round).status() == 204
    @last_batch = Batch { outcome, key, round }
  }
}

// Tries a canceled migration again, or reverses one that's done.
fn World.start_next(edit self) {
  if @stage is not "canceled" | "done" { return }
  if @stage == "done" { @from = @from.other() }
  @ticks += 1
  @agent.migration = "next-{@ticks}"
  (@has_switched, @last_batch) = (false, none)
  expect @agent.define_and_start(@from.name, @from.other().name) == "changed"
}

// The heartbeat leaves out a column. If the data can be copied again, the new one is really gone.
fn World.lose(edit self, column: PlayedColumn) {
  if @stage is "dropping" | "done" or @present != pick_in("total cents") { return }
  if column != @from and @stage != "releasing_writers" { @alter(@from, has_other: false) }
  expect @agent.next_action(column.other().name) is "wait" | "add_column"
}

// The agent finds a row whose new value really is wrong, before anyone has been told to read it.
// Its batch may end after the tenant has left `verifying`.
fn World.miscopy(edit self, key: Key) {
  if @stage is not "verifying" | "awaiting_writers" or @has_switched { return }
  @rows[key].values[Int(@from.other())] = -1
  reply = @agent.confirm("mismatch", key, key, @agent.round())
  if @stage == "verifying" { expect reply.status() == 204 }
}

fn World.expect_no_harm(self) {
  for instance in @running {
    if @dropped is some(column) {
      expect not instance.reads.has(column) and not instance.writes.has(column)
    }

    // A read of a column that was lost fails, which nothing can prevent. It mustn't be wrong.
    relied_on = if instance.reads.has(@from) { @from } else { @from.other() }
    if instance.reads.has(relied_on) and @present.has(relied_on) {
      for row in @rows { expect row.values[Int(relied_on)] == row.latest }
    }
  }
}

type Event =
  | ask(Slot, Pick, Pick, Key)
  | obey(Slot, Key)
  | replace(Slot)
  | work(Key?)
  | mishap(Mishap)

type Mishap =
  | mismatch
  | miscopy(Key)
  | lose(PlayedColumn)
  | delayed_heartbeat
  | repeated_batch
  | resume
  | recopy
  | cancel
  | start_next
  | crash

fn World.suffer(edit self, mishap: Mishap) {
  match mishap {
    :mismatch => _ = @agent.confirm("mismatch", 0, 0, @agent.round())
    :miscopy(key) => @miscopy(key)
    :lose(column) => @lose(column)
    :delayed_heartbeat => _ = @agent.heartbeat(@present_before.words())
    :repeated_batch => if @last_batch is some(batch) {
      _ = @agent.confirm(batch.outcome, batch.key, batch.key, batch.round)
    }
    :resume => expect (@agent.steer("resume") == "changed") == @is_held
    :recopy => _ = @agent.steer("recopy")
    :cancel =>
      expect (@agent.steer("cancel") == "changed") == (not @has_switched and @stage != "canceled")
    :start_next => @start_next()
    :crash => restart_after_power_loss()
  }
}

fn World.play(edit self, event: Event) {
  match event {
    :ask(slot, reads, writes, key) => _ = @ask(slot, reads, writes, key)
    :obey(slot, key) => @obey(slot, key)
    :work(chosen) => @work(chosen)
    :mishap(mishap) => @suffer(mishap)
    :replace(slot) => {
      retire(@name_of(slot))
      @running[slot] = PlayedInstance { generation: @running[slot].generation + 1 }
      expect @ask(slot, Pick {}, Pick {}, 0)
    }
  }

  if event is :work(_) | :mishap(_) {
    shown = @agent.status()
    (@stage, @is_held) = (shown.text_at("stage"), shown.contains(`"hold"`))
    if @stage == "switching_readers" { @has_switched = true }
    if @stage == "awaiting_writers" { @dropped = none }
  }

  @expect_no_harm()
}

// The instances only write the last row here, so that they don't mend a stale value in another.
fn World.cooperate(edit self, turns: Int) {
  for _ in 0..turns {
    if @stage == "canceled" { @play(:mishap(:start_next)) }
    while @is_held { @play(:mishap(:resume)) }
    for slot in 0..3 { @play(:obey(slot, 3)) }
    @play(:work(none))
  }
}

// One turn to measure, four each to copy and verify, and one for each of the four stages after.
const turns_to_finish = 13

// One turn to find that the new column is missing, one to add it, and one to see that it's there.
const turns_to_add = 3

type HeadStart = Int where 1 <= it <= turns_to_finish
type Events = List<Event> where it.size <= 30

fn migrate_despite(events: [Event], head_start: Int) {
  var world = World { agent: begin_migration() }
  world.agent.work_until("awaiting_writers")
  world.cooperate(head_start)
  for event in events { world.play(event) }
  if events.any(event => event is :mishap(_)) { world.cooperate(turns_to_add) }
  world.cooperate(turns_to_finish)
  expect world.stage == "done" and not world.present.has(world.from)
}

test "whatever happens, nobody comes to harm" (head_start: HeadStart, events: Events) {
  set_time_limit(5m)
  with_server(() => migrate_despite(events, head_start))
}

test "whatever one instance asks for, at any point, nobody comes to harm" {
  set_time_limit(5m)
  picks = all_picks()
  (event, head_start) = (Event.ask(0, each(picks), each(picks), 0), each(1..=turns_to_finish))
  with_server(() => migrate_despite([event], head_start))
}

// Instance 1 follows the instructions once, and then runs on while instance 0 tries every usage.
test "whatever goes wrong, at any point, nobody who is still running comes to harm" {
  set_time_limit(5m)
  trouble: List<Mishap> = each(
    [:mismatch, :cancel, :crash],
    [:lose(:cents), :cancel],
    [:lose(:cents), :resume],
    [:lose(:total), :resume],
    [:cancel, :start_next],
    [:delayed_heartbeat],
    [:start_next, :delayed_heartbeat],
  )

  var events: List<Event> = [:obey(1, 3)]
  events.append(trouble.map(mishap => Event.mishap(mishap)))
  for reads in all_picks() {
    for writes in all_picks() { events.push(:ask(0, reads, writes, 0)) }
  }

  // It ends as a reader of just the new column, if it may, as the agent goes on.
  events.append([:ask(0, pick_in("cents"), Pick {}, 0), :work(none), :mishap(:resume), :work(none)])

  // These are a turn in each stage, from copying to done.
  head_start = each(2, 6, 10, 11, 12, 13)
  with_server(() => migrate_despite(events, head_start))
}

test "whatever happens between a mismatch and its recopy, nobody comes to harm" {
  set_time_limit(5m)
  meanwhile: List<Event> = each(
    [:mishap(:crash)],
    [:mishap(:miscopy(1))],
    [:mishap(:miscopy(1)), :mishap(:miscopy(0)), :mishap(:resume)],
    [:ask(0, Pick {}, pick_in("total"), 1)],
    [:ask(0, Pick {}, pick_in("total"), 1), :replace(0)],
    [:mishap(:lose(:cents))],
    [:mishap(:lose(:total))],
    [:mishap(:delayed_heartbeat)],
    [:mishap(:resume)],
    [:mishap(:cancel)],
  )

  var events: List<Event> = [:mishap(:miscopy(each(0, 2)))]
  events.append(meanwhile)
  events.append([:mishap(:recopy), :mishap(:repeated_batch)])

  // These are the first and last turns of verifying.
  head_start = each(6, 9)
  with_server(() => migrate_despite(events, head_start))
}
