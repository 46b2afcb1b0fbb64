// What a maneuver does to the stored data, and which time it withdraws.
import error
import ./period { Period }
import ./rules
import ./span { Span }
import ./state { Maneuver, Plan, Stamp, State }
import ./timeline { Timeline, includes, is_withdrawn, is_withdrawn_by, spans_never_overlap }
import ./voiding

// An officer's "now" is always a little past by the time that it arrives.
const max_lateness = 60s

// Saves a maneuver, withdraws the time that it affects, and voids the drafts that reach past it.
pub fn announce(edit state: State, name: Str, id: Str, given: Plan, announced: Stamp) -> Maneuver {
  // Nothing that's stored can stand in the way of a maneuver.
  claim if rules.fits_match_drafts(old state) {
    succeeds
      == ((old state).satellites.row(name) is not none
        and announced.at - given.start <= 60s
        and (given.end is not some(end) or end > announced.at))
  }

  claim if succeeds
      and rules.spans_are_in_order(old state, name)
      and rules.withdrawals_reach_span_ends(old state, name) {
    rules.withdrawals_reach_span_ends(state, name)
  }

  // It's saved as it was given, except that a start that's past becomes the time of announcement.
  claim if succeeds {
    rules.announced(old state, state, name, id) is some(saved)
      and saved.start == max(given.start, announced.at)
      and saved.end == given.end
      and saved.note == given.note
  }

  claim voiding.only_voids(old state, state, name, max(given.start, announced.at))

  var satellite = state.satellite(name)
  plan = as_announced(given, announced.at)
  withdrawn = apply_to_timeline(state, name, edit satellite.timeline, plan, id, announced.at)
  maneuver = Maneuver { plan, announced, withdrawn }
  state.save_satellite(name, satellite)
  state.maneuvers.insert((name, id), maneuver)
  voiding.void_drafts(edit state, name, plan.start, announced)
  maneuver
}

// A start that's only just past counts as now, so that no time that's past is withdrawn (rule 13).
fn as_announced(plan: Plan, now: Moment) -> Plan {
  if now - plan.start > max_lateness {
    fail error.conflict("a maneuver can't start over a minute in the past", code: "already_begun")
  }

  if plan.end is some(end) and end <= now {
    fail error.conflict("a maneuver has to end in the future", code: "already_begun")
  }

  Plan { ..plan, start: max(plan.start, now) }
}

// Applies a maneuver to a copy of the satellite's timeline, and returns the time that it withdraws.
fn apply_to_timeline(
  state: State,
  name: Str,
  edit timeline: Timeline,
  plan: Plan,
  id: Str,
  now: Moment,
) -> Period? {
  claim if rules.has_timeline(state, name, old timeline) {
    every time: Moment {
      (result is some(period) and period.has(time)) == rules.withdraws(state, name, plan, now, time)
    }
  }

  claim every time: Moment {
    is_withdrawn(timeline.withdrawals, time)
      == (is_withdrawn((old timeline).withdrawals, time)
        or (result is some(period) and period.has(time)))
  }

  claim every other: Text {
    every time: Moment {
      is_withdrawn_by(timeline.withdrawals, other, time)
        == (is_withdrawn_by((old timeline).withdrawals, other, time)
          or (other == id and result is some(period) and period.has(time)))
    }
  }

  // That time never ends partway through a span.
  claim every span: Span {
    if rules.has_timeline(state, name, old timeline)
        and rules.publishes(state, name, span)
        and result is some(period) {
      not (span.period.start < period.end < span.period.end)
    }
  }

  claim every span in timeline.spans { includes((old timeline).spans, span) }
  claim every gone in timeline.withdrawals {
    result == gone.period or (old timeline).withdrawals.has(gone)
  }

  timeline.withdraw(try affected_period(state, name, timeline, plan), id, now)
}

// A plan with no end affects all that has been released after its start, which may be nothing.
fn affected_period(state: State, name: Str, timeline: Timeline, plan: Plan) -> Period? {
  claim if result is some(period) { period.start == plan.start }
  claim if plan.end is some(end) { result is some(period) and end <= period.end }

  // It overlaps just the spans that the plan touches, and reaches the end of any that's archived.
  claim every span: Span {
    if rules.has_timeline(state, name, timeline) and rules.publishes(state, name, span) {
      rules.touches(plan, span) == (result is some(period) and span.period.overlaps(period))
    }
  }

  claim every span: Span {
    if rules.has_timeline(state, name, timeline)
        and rules.is_archived(state.ended_spans, name, span)
        and rules.touches(plan, span) {
      result is some(period) and span.period.end <= period.end
    }
  }

  claim if rules.has_timeline(state, name, timeline) and result is some(period) {
    plan.end == period.end or any span: Span {
      rules.publishes(state, name, span)
        and rules.touches(plan, span)
        and span.period.end == period.end
    }
  }

  var end = plan.end else timeline.spans.last()?.period.end else plan.start

  // If the clock has been set back, spans that were archived can lie ahead again.
  archived = state.archived_after(name, plan.start)
  spec first_end = end
  prove if rules.has_timeline(state, name, timeline) {
    every span in timeline.spans { rules.publishes(state, name, span) }
  }

  for done, span in archived {
    invariant end >= first_end
    invariant every i in 0..done {
      if rules.touches(plan, archived[i]) { archived[i].period.end <= end }
    }

    invariant end == first_end or any i in 0..done {
      (plan.end is not some(time) or archived[i].period.start < time)
        and archived[i].period.end == end
    }

    if plan.end is not some(time) or span.period.start < time { end = max(end, span.period.end) }
  }

  if plan.start < end { Period { start: plan.start, end } } else { none }
}
