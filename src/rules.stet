// NOTES.md's rules, in terms of the stored data. `State.rules` requires them of every change, so
// they're proved for every route, including any that's added later. None of this runs.
import ./fit { Fit }
import ./period { Period }
import ./span { Span }
import ./state { Archive, Plan, State }
import ./timeline {
  Timeline, includes, is_smooth, is_withdrawn, is_withdrawn_by, is_withdrawn_up_to,
}

// ## Terms

// Whether a span is one of a satellite's, either live or archived.
pub spec fn publishes(state: State, name: Str, span: Span) -> Bool {
  is_archived(state.ended_spans, name, span)
    or (state.satellites.row(name) is some(satellite) and includes(satellite.timeline.spans, span))
}

pub spec fn is_archived(archive: Archive, name: Str, span: Span) -> Bool {
  archive.row((name, span.period.end)) is some(ended) and identical(ended, span)
}

pub spec fn withholds(state: State, name: Str, time: Moment) -> Bool {
  state.satellites.row(name) is some(satellite)
    and is_withdrawn(satellite.timeline.withdrawals, time)
}

pub spec fn withholds_for(state: State, name: Str, maneuver: Str, time: Moment) -> Bool {
  state.satellites.row(name) is some(satellite)
    and is_withdrawn_by(satellite.timeline.withdrawals, maneuver, time)
}

// Whether a subscriber should work out the position at a time from this span.
pub spec fn offers(state: State, name: Str, span: Span, time: Moment) -> Bool {
  publishes(state, name, span) and span.period.has(time) and not withholds(state, name, time)
}

pub spec fn is_available(state: State, name: Str, time: Moment) -> Bool {
  any span: Span { offers(state, name, span, time) }
}

pub spec fn splits_span(state: State, name: Str, time: Moment) -> Bool {
  any span: Span {
    publishes(state, name, span) and span.period.start < time < span.period.end
  }
}

// Whether the time just beyond one of a period's ends is unavailable, but for less than a minute.
pub spec fn leaves_short_break(state: State, name: Str, period: Period) -> Bool {
  Period { start, end } = period
  (has_short_break_before(state, name, start) and not splits_span(state, name, start))
    or (has_short_break_after(state, name, end) and not splits_span(state, name, end))
}

pub spec fn has_short_break_before(state: State, name: Str, start: Moment) -> Bool {
  not is_available(state, name, start - 1us)
    and any time: Moment { 0s < start - time <= 1m and is_available(state, name, time) }
}

pub spec fn has_short_break_after(state: State, name: Str, end: Moment) -> Bool {
  not is_available(state, name, end)
    and any time: Moment { 0s < time - end < 1m and is_available(state, name, time) }
}

// A span counts as begun a minute early, which leaves time for a change to be saved. The
// satellite's last release or withdrawal counts as well as the clock, which can be set back.
pub spec fn has_begun(state: State, name: Str, span: Span, now: Moment) -> Bool {
  span.period.start <= max(now + 1m, state.satellites.row(name)?.timeline.changed_at else now)
}

pub spec fn has_join(state: State, name: Str, earlier: Span, later: Span) -> Bool {
  earlier.period.end == later.period.start
    and publishes(state, name, earlier)
    and publishes(state, name, later)
}

// Whether this change is the one that releases a draft.
pub spec fn releases(before: State, after: State, name: Str, id: Str) -> Bool {
  after.drafts.row((name, id))?.status == :released
    and before.drafts.row((name, id))?.status != :released
}

pub spec fn is_open(state: State, name: Str, id: Str) -> Bool {
  state.drafts.row((name, id))?.status == :open
}

pub spec fn is_discarded(state: State, name: Str, id: Str) -> Bool {
  state.drafts.row((name, id))?.status == :discarded
}

pub spec fn can_restore(state: State, name: Str, id: Str) -> Bool {
  state.restorable.row(name) == id
}

// Whether this change discards a draft.
pub spec fn discards(before: State, after: State, name: Str, id: Str) -> Bool {
  is_discarded(after, name, id) and not is_discarded(before, name, id)
}

// A maneuver's plan, if this change is the one that announces it.
pub spec fn announced(before: State, after: State, name: Str, id: Str) -> Plan? {
  if before.maneuvers.row((name, id)) is none {
    after.maneuvers.row((name, id))?.plan
  } else {
    none
  }
}

pub spec fn touches(plan: Plan, span: Span) -> Bool {
  plan.start < span.period.end and (plan.end is not some(end) or span.period.start < end)
}

// A maneuver affects the time from its start to its own end, and on to the end of each span that it
// touches.
pub spec fn affects(state: State, name: Str, plan: Plan, time: Moment) -> Bool {
  plan.start <= time
    and ((plan.end is some(end) and time < end) or any span: Span {
      publishes(state, name, span) and touches(plan, span) and time < span.period.end
    })
}

// It withdraws that time, and the whole of each span that it touches if that hasn't begun.
pub spec fn withdraws(state: State, name: Str, plan: Plan, now: Moment, time: Moment) -> Bool {
  affects(state, name, plan, time) or any span: Span {
    publishes(state, name, span)
      and touches(plan, span)
      and span.period.has(time)
      and not has_begun(state, name, span, now)
  }
}

// ## What's true of the data at any time

// This is true of a new server's data, and every change keeps it true.
pub spec fn is_valid(state: State) -> Bool {
  (every name: Text {
    spans_are_in_order(state, name) and withdrawals_reach_span_ends(state, name)
  }) and fits_match_drafts(state)
}

pub proof fn new_state_is_valid() { claim is_valid(State {}) }

// Rule 1: a satellite never has two spans for the same moment, whether they're live or archived.
pub proof fn one_span_at_a_time(state: State, name: Str, one: Span, other: Span, time: Moment) {
  require is_valid(state), publishes(state, name, one), publishes(state, name, other)
  claim if one.period.has(time) and other.period.has(time) { identical(one, other) }
}

pub spec fn spans_are_in_order(state: State, name: Str) -> Bool {
  archive = state.ended_spans
  match state.satellites.row(name) {
    some(satellite) =>
      archive_is_in_order(archive, name) and archive_precedes(archive, name, satellite.timeline)
    none => every end: Moment { archive.row((name, end)) is none }
  }
}

// A satellite's archived spans are over before any of a timeline's start, and so before any that it
// could be given later.
pub spec fn archive_precedes(archive: Archive, name: Str, timeline: Timeline) -> Bool {
  every end: Moment {
    if archive.row((name, end)) is not none {
      end <= timeline.changed_at and every live in timeline.spans { end <= live.period.start }
    }
  }
}

// Each of them is kept under its end, and is over before the next one starts.
pub spec fn archive_is_in_order(archive: Archive, name: Str) -> Bool {
  every end: Moment {
    if archive.row((name, end)) is some(span) {
      span.period.end == end and every earlier: Moment {
        if earlier < end and archive.row((name, earlier)) is not none {
          earlier <= span.period.start
        }
      }
    }
  }
}

// For a function that's given a satellite's timeline as well as the state.
pub spec fn has_timeline(state: State, name: Str, timeline: Timeline) -> Bool {
  spans_are_in_order(state, name)
    and state.satellites.row(name) is some(satellite)
    and identical(satellite.timeline, timeline)
}

// Once part of a span is withdrawn, so is the rest, which lets one `usable_until` describe it.
pub spec fn withdrawals_reach_span_ends(state: State, name: Str) -> Bool {
  every span: Span {
    if publishes(state, name, span) and state.satellites.row(name) is some(satellite) {
      every gone in satellite.timeline.withdrawals {
        not (span.period.start < gone.period.end < span.period.end)
      }
    }
  }
}

// Just the open and restorable drafts have fits, and their periods agree. A maneuver looks at the
// draft's period, while a release uses the fit's.
pub spec fn fits_match_drafts(state: State) -> Bool {
  only_discards_are_restorable(state) and every key: (Text, Text) {
    if state.drafts.row(key) is some(draft)
        and (draft.status is :open or can_restore(state, key.0, key.1)) {
      state.fits.row(key) is some(fit) and has_period(fit, draft.period)
    } else {
      state.fits.row(key) is none
    }
  }
}

pub spec fn only_discards_are_restorable(state: State) -> Bool {
  every name: Text {
    if state.restorable.row(name) is some(id) { is_discarded(state, name, id) }
  }
}

pub spec fn has_period(fit: Fit, period: Period) -> Bool {
  fit.spans[0].period.start == period.start
    and fit.spans[fit.spans.size - 1].period.end == period.end
}

// ## What's true of each change

// Rule 2: no span that has begun is changed, dropped or added.
pub spec fn begun_spans_are_fixed(before: State, after: State, now: Moment) -> Bool {
  every name: Text {
    every span: Span {
      if has_begun(before, name, span, now) {
        publishes(after, name, span) == publishes(before, name, span)
      }
    }
  }
}

// So any change to a satellite's spans or withdrawals records its time, which never goes back.
pub spec fn time_of_change_is_kept(before: State, after: State, now: Moment) -> Bool {
  every name: Text {
    if before.satellites.row(name)?.timeline is some(was) {
      after.satellites.row(name)?.timeline is some(saved)
        and if saved.changed_at != max(now, was.changed_at) {
          saved.changed_at == was.changed_at
            and saved.withdrawals == was.withdrawals
            and every span: Span {
              publishes(after, name, span) == publishes(before, name, span)
            }
        }
    }
  }
}

// Rule 3: a draft is released only if its curves are within tolerance of all its positions, and no
// span's `between_m` is over the tolerance. Then all of those curves go out.
pub spec fn releases_are_within_tolerance(before: State, after: State) -> Bool {
  every name: Text {
    every id: Text {
      if releases(before, after, name, id) {
        before.fits.row((name, id)) is some(fit)
          and before.satellites.row(name) is some(satellite)
          and fit.is_within(satellite.tolerance)
          and fit.has_between_m_within(satellite.tolerance)
          and every span in fit.spans { publishes(after, name, span) }
      }
    }
  }
}

// No span goes out in any other way.
pub spec fn spans_come_from_releases(before: State, after: State) -> Bool {
  every name: Text {
    every span: Span {
      if publishes(after, name, span) and not publishes(before, name, span) {
        any id: Text {
          releases(before, after, name, id)
            and before.fits.row((name, id)) is some(fit)
            and includes(fit.spans, span)
        }
      }
    }
  }
}

// Rule 11: a draft keeps the period, stamp, splice, positions and curves that it was uploaded with.
// A fit that has gone never comes back, and `fits_match_drafts` says that an open draft has one.
pub spec fn drafts_are_fixed(before: State, after: State) -> Bool {
  every key: (Text, Text) {
    if before.drafts.row(key) is some(draft) {
      after.drafts.row(key)?.period == draft.period
        and after.drafts.row(key)?.uploaded == draft.uploaded
        and after.drafts.row(key)?.splice == draft.splice
        and (after.fits.row(key) is none or identical(after.fits.row(key), before.fits.row(key)))
    }
  }
}

// Rule 7: a change that discards or restores a draft leaves alone all that subscribers read.
pub spec fn discards_and_restores_are_private(before: State, after: State) -> Bool {
  every name: Text {
    every id: Text {
      if is_discarded(before, name, id) != is_discarded(after, name, id) {
        identical(after.satellites, before.satellites)
          and identical(after.ended_spans, before.ended_spans)
      }
    }
  }
}

// A draft can be restored from its discard until its satellite has another, or has a maneuver that
// the draft reaches past.
pub spec fn last_discard_is_restorable(before: State, after: State) -> Bool {
  every name: Text {
    every id: Text {
      loses_chance = any other: Text {
        discards(before, after, name, other)
          or (announced(before, after, name, other) is some(plan)
            and before.drafts.row((name, id)) is some(draft)
            and draft.period.end > plan.start)
      }

      can_restore(after, name, id)
        == (discards(before, after, name, id)
          or (can_restore(before, name, id) and is_discarded(after, name, id) and not loses_chance))
    }
  }
}

// Rule 4: a receiver leaves one span after the moment `last`, and next has a position at `first`.
// If either position is new, then a minute is unavailable between them, or the spans join smoothly.
pub spec fn receivers_never_jump(before: State, after: State) -> Bool {
  every name: Text {
    every earlier: Span {
      every later: Span {
        every last: Moment {
          every first: Moment {
            if hands_over(after, name, earlier, last, later, first)
                and not (offers(before, name, earlier, last)
                  and offers(before, name, later, first)) {
              first - last > 1m
                or (first - last == 1us
                  and after.satellites.row(name) is some(satellite)
                  and is_smooth(earlier, later, satellite.tolerance))
            }
          }
        }
      }
    }
  }
}

pub spec fn hands_over(
  state: State,
  name: Str,
  earlier: Span,
  last: Moment,
  later: Span,
  first: Moment,
) -> Bool {
  offers(state, name, earlier, last)
    and offers(state, name, later, first)
    and earlier.period.end <= first
    and every time: Moment {
      if last < time < first { not is_available(state, name, time) }
    }
}

// Every new join is within tolerance too, unless a receiver would arrive from withdrawn time.
pub spec fn new_joins_are_smooth(before: State, after: State) -> Bool {
  every name: Text {
    every earlier: Span {
      every later: Span {
        if has_join(after, name, earlier, later) and not has_join(before, name, earlier, later) {
          after.satellites.row(name) is some(satellite)
            and (is_smooth(earlier, later, satellite.tolerance)
              or is_withdrawn_up_to(satellite.timeline.withdrawals, later.period.start))
        }
      }
    }
  }
}

// Rule 5: maneuvers withdraw just what they should, and it stays withdrawn until a draft is
// released for it.
pub spec fn withdrawals_last_until_replaced(before: State, after: State, now: Moment) -> Bool {
  every name: Text {
    every time: Moment {
      is_taken = any id: Text {
        announced(before, after, name, id) is some(plan)
          and withdraws(before, name, plan, now, time)
      }

      is_replaced = any id: Text {
        releases(before, after, name, id)
          and before.fits.row((name, id)) is some(fit)
          and fit.period().has(time)
      }

      withholds(after, name, time)
        == (is_taken or (withholds(before, name, time) and not is_replaced))
    }
  }
}

// Rule 13: no time is withdrawn once it's past.
pub spec fn past_is_never_withdrawn(before: State, after: State, now: Moment) -> Bool {
  every name: Text {
    every time: Moment {
      if time < now and withholds(after, name, time) { withholds(before, name, time) }
    }
  }
}

// Rule 8 depends on this: the time that a maneuver withdraws is kept under its id until that time
// comes back, even where other maneuvers withdraw it too.
pub spec fn withdrawals_keep_their_maneuvers(before: State, after: State) -> Bool {
  every name: Text {
    every id: Text {
      every time: Moment {
        is_taken = before.maneuvers.row((name, id)) is none
          and after.maneuvers.row((name, id)) is some(maneuver)
          and maneuver.withdrawn is some(period)
          and period.has(time)
        withholds_for(after, name, id, time)
          == (is_taken or (withholds_for(before, name, id, time) and withholds(after, name, time)))
      }
    }
  }
}

// A span only goes if a release replaces it or a maneuver touches it.
pub spec fn no_span_is_lost(before: State, after: State) -> Bool {
  every name: Text {
    every span: Span {
      if publishes(before, name, span) and not publishes(after, name, span) {
        any id: Text {
          (announced(before, after, name, id) is some(plan) and touches(plan, span))
            or (releases(before, after, name, id)
              and before.fits.row((name, id)) is some(fit)
              and fit.period().covers(span.period))
        }
      }
    }
  }
}

// Rule 6: a draft that reaches past a maneuver's start isn't left open or restorable, or released
// with it.
pub spec fn maneuvers_void_drafts(before: State, after: State) -> Bool {
  every name: Text {
    every maneuver: Text {
      every id: Text {
        if announced(before, after, name, maneuver) is some(plan)
            and after.drafts.row((name, id)) is some(draft)
            and (draft.status is :open
              or can_restore(after, name, id)
              or releases(before, after, name, id)) {
          draft.period.end <= plan.start
        }
      }
    }
  }
}

// Each maneuver raises a satellite's revision, and so does any change to its tolerance or timeline.
// That's how an upload, a preview or a page of spans is known to be out of date.
pub spec fn changes_raise_revision(before: State, after: State) -> Bool {
  every name: Text {
    if before.satellites.row(name) is some(was) {
      after.satellites.row(name) is some(saved)
        and (saved.revision > was.revision or identical(saved, was))
        and every id: Text {
          if announced(before, after, name, id) is not none { saved.revision > was.revision }
        }
    }
  }
}

// A maneuver is never edited, since a new plan would then withdraw and void nothing.
pub spec fn maneuvers_are_fixed(before: State, after: State) -> Bool {
  every key: (Text, Text) {
    before.maneuvers.row(key) is none
      or identical(after.maneuvers.row(key), before.maneuvers.row(key))
  }
}
