// Runs generated actions on the real server and on a plain model of the rules, hour by hour, and
// compares all that a subscriber is told after each one, and what a preview lists.
import json
import server/scenarios { Reply, move_clock, power_loss }
import ./fixtures { hour, hours, still }
import ./period { Period }
import ./scenes {
  approve, discard, fetch_spans, maneuvers_of, officer, position_at, post_maneuver, post_restore,
  refusal_of, upload_samples, with_server,
}

with scenarios

// Each draft has the satellite stand still at some x, so a position shows which draft it came from.
// These tolerances allow a jump of one meter, and are too tight for a curve to be blended.
const tolerances =
  `{"tolerance":{"position_m":0.001,"join_position_m":1.5,"join_velocity_m_per_s":0.001}}`

type Hours = Int where 1 <= it <= 5
type Lead = Int where 0 <= it <= 5  // in hours from now
type BurnLead = Int where -1 <= it <= 5
type SpanCount = Int where 1 <= it <= 3
type Meters = Int where 0 <= it <= 2
type Age = Int where 0 <= it <= 2  // how many places from the end of a list, going round

type Action =
  | upload(Lead, SpanCount, Meters)
  | publish(Lead, SpanCount, Meters)
  | release_oldest
  | discard(Age)
  | restore(Age)
  | maneuver(BurnLead, Hours?)
  | time_passes(Hours)
  | clock_set_back(Hours)
  | save_tolerances
  | restart

type Actions = List<Action> where it.size <= 12

// Two-hour spans at x, between two hours.
data Piece { start: Int, end: Int, x: Int }
data Waiting { path: Text, piece: Piece, is_voided: Bool = false }
data Discarded { draft: Waiting, has_chance: Bool = true }
data Burn { shown: Text, start: Moment, withdrawn_hours: Set<Int> = Set() }

data Model {
  now: Int = 9,  // The clock is always past this hour, by under a minute.
  last_change: Int = -100,
  spans: List<Piece> = [],
  withdrawn_hours: Set<Int> = Set(),
  late_starts: Map<Int, Moment> = Map(),  // of hours that were withdrawn once they'd begun
  burns: List<Burn> = [],                 // in order of announcement
  waiting: List<Waiting> = [],
  discarded: List<Discarded> = [],
  named_hours: Set<Int> = Set(),  // those in or beside any draft or maneuver
}

fn Model.has_begun(self, start: Int) -> Bool { start <= @now or start <= @last_change }

fn Model.span_at(self, at: Int) -> Piece? {
  @spans.first_where(span => span.start <= at < span.end)
}

fn Model.has_span_in(self, start: Int, end: Int) -> Bool {
  @spans.any(span => span.start < end and start < span.end)
}

// Returns what `outcome_of` should give for the server's reply.
fn Model.release(edit self, draft: Piece) -> Text {
  Piece { start, end, x } = draft
  if @has_begun(start) { return "409 already_begun" }
  if @spans.any(span => span.start < start < span.end or span.start < end < span.end) {
    return "409 splits_span"
  }

  for span in @spans {
    meets = span.start == end or (span.end == start and not @withdrawn_hours.has(start - 1))
    if meets and (span.x - x).abs() > 1 { return "409 join_out_of_tolerance" }
  }

  @spans.retain(span => span.end <= start or span.start >= end)
  for at in start..end by 2 { @spans.push(Piece { start: at, end: at + 2, x }) }
  @spans.sort_by(span => span.start)
  @withdrawn_hours.retain(at => at < start or at >= end)
  for edit burn in @burns { burn.withdrawn_hours.retain(at => at < start or at >= end) }
  @last_change = max(@last_change, @now)
  "done"
}

fn Model.announce(edit self, start: Int, planned_end: Int?, reply: Reply) -> Text {
  if start < @now { return "409 already_begun" }
  announced_at = json.decode<Moment>(reply.json_at("announced.at"))
  @burns.push(Burn { shown: reply.body, start: max(hour(start), announced_at) })
  for edit draft in @waiting {
    if draft.piece.end > start { draft.is_voided = true }
  }

  for edit gone in @discarded {
    if gone.draft.piece.end > start { gone.has_chance = false }
  }

  end = planned_end else @spans.last()?.end else start
  if end <= start { return "done" }
  for at in start..end { @withdraw(at) }
  for span in @spans.filter(span => span.start < end and start < span.end) {
    stays = @has_begun(span.start)
    for at in span.start..span.end {
      if at >= start or not stays { @withdraw(at) }
    }

    if not stays { @spans.retain(other => other != span) }
  }

  @last_change = max(@last_change, @now)
  "done"
}

fn Model.withdraw(edit self, at: Int) {
  edit burn = @burns[@burns.size - 1]
  if at != @now {
    _ = @late_starts.swap_remove(at)
  } else if not @withdrawn_hours.has(at) {
    @late_starts[at] = burn.start
  }

  @withdrawn_hours.add(at)
  burn.withdrawn_hours.add(at)
}

fn Model.is_withdrawn(self, time: Moment) -> Bool {
  at = hour_at(time)
  @withdrawn_hours.has(at) and time >= (@late_starts.get(at) else hour(at))
}

fn outcome_of(reply: Reply) -> Text {
  if reply.status() < 300 { "done" } else { refusal_of(reply) }
}

fn Model.upload(edit self, lead: Lead, span_count: SpanCount, x: Meters) -> Waiting {
  piece = Piece { start: @now + lead, end: @now + lead + 2 * span_count, x }
  for at in piece.start - 1..=piece.end { @named_hours.add(at) }
  samples = still(hours(piece.start, piece.end), 30m, F64(x))
  Waiting { path: upload_samples(samples, `"degree":3,`), piece }
}

fn Model.offer(edit self, draft: Waiting) {
  if not @has_begun(draft.piece.start) { @compare_preview(draft) }
  @compare_maneuvers(draft)
  expect outcome_of(approve(draft.path)) == @release(draft.piece)
}

fn Model.discard(edit self, age: Age) {
  if @waiting.is_empty() { return }
  at = (-1 - age).floor_mod(@waiting.size)
  if @waiting[at].is_voided {
    expect refusal_of(officer().delete(@waiting[at].path)) == "409 draft_closed"
    return
  }

  discard(@waiting[at].path)
  for edit earlier in @discarded { earlier.has_chance = false }
  @discarded.push(Discarded { draft: @waiting.remove(at) })
}

fn Model.restore(edit self, age: Age) {
  if @discarded.is_empty() { return }
  at = (-1 - age).floor_mod(@discarded.size)
  Discarded { draft, has_chance } = @discarded[at]
  expect outcome_of(post_restore(draft.path))
    == if has_chance { "done" } else { "409 not_restorable" }
  if has_chance { @waiting.push(@discarded.remove(at).draft) }
}

fn Model.compare_preview(self, draft: Waiting) {
  Piece { start, end, x: _ } = draft.piece
  preview = json.parse(officer().get("{draft.path}/preview").body)
  replaced = @spans.filter(span => span.start < end and start < span.end)
  expect preview.at("replaces").decode<List<Period>>()
    == replaced.map(span => hours(span.start, span.end))

  // A gap is an hour with no span, that has none between it and the draft, and has one beyond it.
  gaps = preview.at("gaps").decode<List<Period>>()
  for at in @named_hours {
    is_gap = if at < start {
      @spans.any(span => span.end <= at) and not @has_span_in(at, start)
    } else {
      at >= end and @spans.any(span => span.start > at) and not @has_span_in(end, at + 1)
    }

    expect gaps.any(gap => gap.has(hour(at))) == is_gap
  }
}

fn Model.compare_maneuvers(self, draft: Waiting) {
  Piece { start, end, x: _ } = draft.piece
  listed = @burns.filter(burn => {
    is_unavailable_since = every at in hour_at(burn.start)..start {
      @span_at(at) is none or @is_withdrawn(max(hour(at), burn.start))
    }

    (burn.start < hour(end) and is_unavailable_since)
      or burn.withdrawn_hours.any(at => start <= at < end)
  })

  shown = listed.sorted_by(burn => burn.start).map(burn => burn.shown)
  expect maneuvers_of(draft.path) == "[{shown.join(",")}]"
}

fn Model.act(edit self, action: Action) {
  match action {
    :upload(lead, span_count, x) => @waiting.push(@upload(lead, span_count, x))
    :publish(lead, span_count, x) => @offer(@upload(lead, span_count, x))
    :release_oldest => if not @waiting.is_empty() {
      draft = @waiting.remove(0)
      expect (officer().get(draft.path).text_at("status") == "voided") == draft.is_voided
      if not draft.is_voided { @offer(draft) }
    }
    :discard(age) => @discard(age)
    :restore(age) => @restore(age)
    :maneuver(lead, length) => {
      start = @now + lead
      end = length.map(count => start + count)
      for at in start - 1..=(end else start) { @named_hours.add(at) }
      reply = post_maneuver(hour(start), end.map(count => hour(count)))
      expect outcome_of(reply) == @announce(start, end, reply)
    }
    :time_passes(count) => @move_clocks(count)
    :clock_set_back(count) => @move_clocks(-count)
    :save_tolerances => expect officer().put("/satellites/G07", tolerances).status() == 200
    :restart => {
      power_loss()
      scenarios.start([])
    }
  }
}

fn Model.move_clocks(edit self, count: Int) {
  move_clock(1h * count)
  @now += count
}

fn Model.compare_positions(self) {
  for at in @named_hours { @compare_position(hour(at)) }

  for _, time in @late_starts {
    @compare_position(time - 1us)
    @compare_position(time)
  }
}

fn Model.compare_position(self, time: Moment) {
  told = json.parse(position_at(time).body)
  if @is_withdrawn(time) {
    expect told.at("reason").opt_text() == "withdrawn"
  } else if @span_at(hour_at(time)) is some(span) {
    expect told.at("position").at("x").float().round() == F64(span.x)
  } else {
    expect told.at("reason").opt_text() == "not_released"
  }
}

fn hour_at(time: Moment) -> Int { (time - hour(0)).seconds().floor_div(3600) }
fn hour_of(time: json.Node) -> Int { hour_at(time.decode<Moment>()) }

fn Model.compare_spans(self) {
  feed = json.parse(fetch_spans("from={hour(-100)}").body)
  var spans = List<Piece>(), unavailable = Set<Int>()
  for span in feed.at("spans").items() {
    (start, end) = (hour_of(span.at("period").at("start")), hour_of(span.at("period").at("end")))
    spans.push(Piece { start, end, x: span.at("x").item(0).float().round().to_int_clamped(-9, 9) })
    for at in start..end {
      expect (at >= hour_of(span.at("usable_until"))) == @withdrawn_hours.has(at)
    }
  }

  for gone in feed.at("unavailable").items() {
    period = gone.at("period")
    for at in hour_of(period.at("start"))..hour_of(period.at("end")) { unavailable.add(at) }
  }

  expect spans == @spans and unavailable == @withdrawn_hours
}

fn compare_with_model(actions: [Action]) {
  with_server(() => {
    expect officer().put("/satellites/G07", tolerances).status() == 201
    var model = Model {}
    for action in actions {
      model.act(action)
      model.compare_spans()
    }

    model.compare_positions()
  })
}

test "the server agrees with the model" (actions: Actions) {
  set_time_limit(120s)
  compare_with_model([Action.publish(1, 2, 0)] + actions)
}

type FewActions = List<Action> where it.size <= 4

test "it also agrees once all the spans have been archived" (actions: FewActions, lead: Lead) {
  set_time_limit(120s)
  archiving: List<Action> = [:publish(1, 1, 0), :time_passes(4), :maneuver(1, 1)]
  compare_with_model(archiving + actions + [Action.publish(lead, 1, 0)])
}

test "it also agrees whatever comes between a discard and a restore" (
  actions: FewActions,
  lead: Lead,
  x: Meters,
) {
  set_time_limit(120s)
  discarding: List<Action> = [:publish(1, 2, 0), :upload(3, 1, 0), :upload(lead, 1, x), :discard(0)]
  restoring: List<Action> = [:restore(1), :restore(0), :release_oldest, :release_oldest]
  compare_with_model(discarding + actions + restoring)
}

test "a maneuver withdraws archived spans that lie ahead again, once the clock is set back" {
  compare_with_model([
    :publish(1, 2, 0),
    :time_passes(5),
    :maneuver(1, 1),
    :clock_set_back(5),
    :maneuver(1, each(none, 1)),
  ])
}

test "a maneuver with no end runs from the archive on through the live spans" {
  compare_with_model([
    :publish(1, 2, 0),
    :time_passes(3),
    :publish(2, 1, 0),
    :clock_set_back(3),
    :maneuver(1, none),
  ])
}

test "a change made while the clock is set back doesn't reopen the spans that had begun" {
  change = each(Action.publish(5, 1, 0), :maneuver(5, none), :save_tolerances)
  compare_with_model([
    :publish(1, 2, 0),
    :time_passes(4),
    :publish(1, 1, 0),
    :clock_set_back(4),
    change,
    :publish(3, 1, 1),
  ])
}

test "a maneuver from now spares the start of its hour, unless that's withdrawn another time" {
  compare_with_model([
    :publish(1, 2, 0),
    :time_passes(each(1, 2)),
    :maneuver(0, each(none, 1)),
    each(Action.maneuver(0, none), :clock_set_back(1)),
    :maneuver(1, 1),
    :publish(3, 1, 0),
  ])
}

test "a satellite with no spans left keeps its withdrawn time" {
  compare_with_model([:publish(1, 2, 0), :maneuver(1, none), :save_tolerances, :restart])
}

test "maneuvers are listed for the withdrawn time that's left beyond a replacement" {
  compare_with_model([
    :publish(1, 3, 0),
    :maneuver(1, none),
    :maneuver(2, each(2, 4)),
    :publish(3, 1, 0),
    :publish(5, 1, 0),
  ])
}
