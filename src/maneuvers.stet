// The routes by which a duty officer announces maneuvers.
import error
import json { Json }
import server/http { Created, Request, Response, SignedIn }
import server/verbs { Verbs }
import ./access { Officer }
import ./breaks
import ./drafts { Paging }
import ./period { Period }
import ./query { NoQuery, Only }
import ./rules
import ./span { Span }
import ./state { database, Draft, Maneuver, Plan, SatelliteName, Stamp, State }
import ./timeline { Timeline, includes, is_withdrawn, is_withdrawn_by, spans_never_overlap }

// An officer's "now" is always a little past by the time that it arrives.
const max_lateness = 60s

pub fn add_routes(edit router: http.Router<Text>) {
  router.write("POST /satellites/:name/maneuvers", announce)
  router.read("GET /satellites/:name/maneuvers", list)
}

pub data ManeuverView is Json { id: Text, plan: Plan, announced: Stamp, withdrawn: Period? }

fn view(id: Str, maneuver: Maneuver) -> ManeuverView {
  Maneuver { plan, announced, withdrawn } = maneuver
  ManeuverView { id, plan, announced, withdrawn }
}

fn announce(
  officer: Officer,
  request: Request,
  name: SatelliteName,
  _: NoQuery,
  plan: Plan,
) -> Response {
  database.write(request, officer.caller, (state, tx) => {
    tx.allow_when_full()  // Withdrawing wrong positions is worth the store's reserve.
    id = tx.new_id()
    Created(view(id, save(edit state, name, id, plan, Stamp.of(tx)))).respond()
  })
}

fn save(edit state: State, name: Str, id: Str, given: Plan, announced: Stamp) -> Maneuver {
  // Nothing that's stored can stand in the way of a maneuver.
  claim if rules.fits_match_drafts(old state) {
    succeeds
      == ((old state).satellites.row(name) is not none
        and announced.at - given.start <= 60s
        and (given.end is not some(end) or end > announced.at))
  }

  claim if succeeds
      and rules.spans_are_in_order(old state, name)
      and rules.withdrawals_reach_span_ends(old state, name) {
    rules.withdrawals_reach_span_ends(state, name)
  }

  // It's saved as it was given, except that a start that's past becomes the time of announcement.
  claim if succeeds {
    rules.announced(old state, state, name, id) is some(saved)
      and saved.start == max(given.start, announced.at)
      and saved.end == given.end
      and saved.note == given.note
  }

  claim only_voids(old state, state, name, max(given.start, announced.at))

  var satellite = state.satellite(name)
  plan = as_announced(given, announced.at)
  withdrawn = withdraw(state, name, edit satellite.timeline, plan, id, announced.at)
  maneuver = Maneuver { plan, announced, withdrawn }
  state.save_satellite(name, satellite)
  state.maneuvers.insert((name, id), maneuver)
  void_drafts(edit state, name, plan.start, announced)
  maneuver
}

// A start that's only just past counts as now, so that no time that's past is withdrawn (rule 13).
fn as_announced(plan: Plan, now: Moment) -> Plan {
  if now - plan.start > max_lateness {
    fail error.conflict("a maneuver can't start over a minute in the past", code: "already_begun")
  }

  if plan.end is some(end) and end <= now {
    fail error.conflict("a maneuver has to end in the future", code: "already_begun")
  }

  Plan { ..plan, start: max(plan.start, now) }
}

// Applies a maneuver to a copy of the satellite's timeline, and returns the time that it withdraws.
fn withdraw(
  state: State,
  name: Str,
  edit timeline: Timeline,
  plan: Plan,
  id: Str,
  now: Moment,
) -> Period? {
  claim if rules.has_timeline(state, name, old timeline) {
    every time: Moment {
      (result is some(period) and period.has(time)) == rules.withdraws(state, name, plan, now, time)
    }
  }

  claim every time: Moment {
    is_withdrawn(timeline.withdrawals, time)
      == (is_withdrawn((old timeline).withdrawals, time)
        or (result is some(period) and period.has(time)))
  }

  claim every other: Text {
    every time: Moment {
      is_withdrawn_by(timeline.withdrawals, other, time)
        == (is_withdrawn_by((old timeline).withdrawals, other, time)
          or (other == id and result is some(period) and period.has(time)))
    }
  }

  // That time never ends partway through a span.
  claim every span: Span {
    if rules.has_timeline(state, name, old timeline)
        and rules.publishes(state, name, span)
        and result is some(period) {
      not (span.period.start < period.end < span.period.end)
    }
  }

  claim every span in timeline.spans { includes((old timeline).spans, span) }
  claim every gone in timeline.withdrawals {
    result == gone.period or (old timeline).withdrawals.has(gone)
  }

  timeline.withdraw(try affected_period(state, name, timeline, plan), id, now)
}

// A plan with no end affects all that has been released after its start, which may be nothing.
fn affected_period(state: State, name: Str, timeline: Timeline, plan: Plan) -> Period? {
  claim if result is some(period) { period.start == plan.start }
  claim if plan.end is some(end) { result is some(period) and end <= period.end }

  // It overlaps just the spans that the plan touches, and reaches the end of any that's archived.
  claim every span: Span {
    if rules.has_timeline(state, name, timeline) and rules.publishes(state, name, span) {
      rules.touches(plan, span) == (result is some(period) and span.period.overlaps(period))
    }
  }

  claim every span: Span {
    if rules.has_timeline(state, name, timeline)
        and rules.is_archived(state.ended_spans, name, span)
        and rules.touches(plan, span) {
      result is some(period) and span.period.end <= period.end
    }
  }

  claim if rules.has_timeline(state, name, timeline) and result is some(period) {
    plan.end == period.end or any span: Span {
      rules.publishes(state, name, span)
        and rules.touches(plan, span)
        and span.period.end == period.end
    }
  }

  proof spans_never_overlap(timeline)
  var end = plan.end else timeline.spans.last()?.period.end else plan.start

  // If the clock has been set back, spans that were archived can lie ahead again.
  archived = state.archived_after(name, plan.start)
  spec first_end = end
  prove if rules.has_timeline(state, name, timeline) {
    every span in timeline.spans { rules.publishes(state, name, span) }
  }

  for done, span in archived {
    invariant end >= first_end
    invariant every i in 0..done {
      if rules.touches(plan, archived[i]) { archived[i].period.end <= end }
    }

    invariant end == first_end or any i in 0..done {
      (plan.end is not some(time) or archived[i].period.start < time)
        and archived[i].period.end == end
    }

    if plan.end is not some(time) or span.period.start < time { end = max(end, span.period.end) }
  }

  if plan.start < end { Period { start: plan.start, end } } else { none }
}

// An open draft may have been predicted without the maneuver, so it can't cover the time after it.
// Nor can one that's restored later (rule 6).
fn void_drafts(edit state: State, name: Str, start: Moment, stamp: Stamp) {
  claim if rules.fits_match_drafts(old state) { succeeds and rules.fits_match_drafts(state) }
  claim only_voids(old state, state, name, start)
  claim if succeeds {
    every id: Text {
      if state.fits.row((name, id)) is not none {
        state.drafts.row((name, id)) is some(draft) and draft.period.end <= start
      }
    }
  }

  if state.restorable.get(name) is some(id) and state.draft(name, id).period.end > start {
    state.forget_restorable(name)
  }

  ids = state.open_draft_ids(name)
  for done, id in ids {
    invariant if rules.fits_match_drafts(old state) { rules.fits_match_drafts(state) }
    invariant only_voids(old state, state, name, start)
    invariant every other: Text {
      if state.fits.row((name, other)) is not none {
        (any i in done..ids.size { ids[i] == other })
          or (state.drafts.row((name, other)) is some(draft) and draft.period.end <= start)
      }
    }

    invariant every i in done..ids.size {
      if rules.fits_match_drafts(old state) { rules.is_open(state, name, ids[i]) }
    }

    if state.draft(name, id).period.end > start {
      _ = state.close_for_good(name, id, :voided, stamp)
    }
  }
}

// The only drafts that changed were this satellite's, and reached past the start. Each was open and
// is voided, or can no longer be restored.
spec fn only_voids(before: State, after: State, name: Str, start: Moment) -> Bool {
  every key: (Text, Text) {
    is_unchanged = identical(after.drafts.row(key), before.drafts.row(key))
      and identical(after.fits.row(key), before.fits.row(key))
      and rules.can_restore(after, key.0, key.1) == rules.can_restore(before, key.0, key.1)
    is_unchanged
      or (key.0 == name
        and before.drafts.row(key) is some(was)
        and was.period.end > start
        and after.drafts.row(key) is some(draft)
        and after.fits.row(key) is none
        and not rules.can_restore(after, name, key.1)
        and if rules.can_restore(before, name, key.1) {
          draft == was
        } else {
          was.status is :open and draft == Draft { ..was, status: :voided, closed: draft.closed }
        })
  }
}

data ManeuverPage is Json { maneuvers: List<ManeuverView>, next: Text? }

fn list(
  _: SignedIn<Text>,
  request: Request,
  name: SatelliteName,
  _: Only<Paging>,
  paging: Paging,
) -> ManeuverPage {
  database.read(request, state => {
    if not state.satellites.has(name) { fail error.not_found() }
    newest_first = state.maneuvers.all().under(name).reversed()
    page = newest_first.page(paging.cursor, 100, ((_, id), maneuver) => some(view(id, maneuver)))
    ManeuverPage { maneuvers: page.items, next: page.next }
  })
}

// The maneuvers that an officer has to know of before releasing a draft for this period.
pub fn bearing_on(
  state: State,
  name: Str,
  timeline: Timeline,
  period: Period,
) -> List<ManeuverView> {
  claim every gone in timeline.withdrawals {
    if gone.period.overlaps(period) and state.maneuvers.row((name, gone.maneuver)) is not none {
      any shown in result { shown.id == gone.maneuver }
    }
  }

  break_start = breaks.available_until(state, name, timeline, period.start)
  brought_back = timeline.withdrawals.filter(gone => gone.period.overlaps(period))
  undone = Set.of(brought_back.map(gone => gone.maneuver))

  var listed = List<ManeuverView>()
  rows = state.maneuvers.all().under(name).to_list()
  for done, ((_, id), maneuver) in rows {
    invariant every i in 0..done {
      if undone.has(rows[i].0.1) {
        any shown in listed { shown.id == rows[i].0.1 }
      }
    }

    start = maneuver.plan.start
    is_before_break = break_start is some(since) and start < since
    if undone.has(id) or (start < period.end and not is_before_break) {
      listed.push(view(id, maneuver))
    }
  }

  prove every id: Text {
    if undone.has(id) and state.maneuvers.row((name, id)) is not none {
      any shown in listed { shown.id == id }
    }
  }

  // Ids are in order of announcement, which the sort keeps for a tie.
  listed.sorted_by(shown => shown.plan.start)
}
