// A break is the unavailable time, withdrawn or never released, between an end of a draft and the
// nearest available time beyond it. That time may be in the archive, which a Timeline can't see.
import ./period { Period }
import ./rules { is_available }
import ./span { Span }
import ./state { State }
import ./timeline { Timeline, is_smooth, spans_never_overlap }

// No jump is measured across a break, so it has to be long enough for a receiver to notice.
const min_break = 1m

// What a draft would do at one of its ends. A short break is given by its start.
pub type Edge = clear | splits_span | short_break(Moment)

pub spec fn is_stored(state: State, name: Str, timeline: Timeline) -> Bool {
  rules.has_timeline(state, name, timeline) and rules.withdrawals_reach_span_ends(state, name)
}

// The start of the first short break that a draft for this period would leave.
pub fn first_short(state: State, name: Str, timeline: Timeline, period: Period) -> Moment? {
  claim if is_stored(state, name, timeline) {
    (result is not none) == rules.leaves_short_break(state, name, period)
  }

  if starting_at(state, name, timeline, period.start) is :short_break(time) { return time }
  if ending_at(state, name, timeline, period.end) is :short_break(time) { time } else { none }
}

pub fn starting_at(state: State, name: Str, timeline: Timeline, time: Moment) -> Edge {
  claim if is_stored(state, name, timeline) {
    (result is :splits_span) == rules.splits_span(state, name, time)
      and (result is :clear)
        == not (rules.splits_span(state, name, time)
          or rules.has_short_break_before(state, name, time))
  }

  if is_inside_span(state, name, timeline, time) { return :splits_span }
  judge_break(available_until(state, name, timeline, time) else return :clear, time)
}

pub fn ending_at(state: State, name: Str, timeline: Timeline, time: Moment) -> Edge {
  claim if is_stored(state, name, timeline) {
    (result is :splits_span) == rules.splits_span(state, name, time)
      and (result is :clear)
        == not (rules.splits_span(state, name, time)
          or rules.has_short_break_after(state, name, time))
  }

  if is_inside_span(state, name, timeline, time) { return :splits_span }
  judge_break(time, available_from(state, name, timeline, time) else return :clear)
}

// If the two times are the same, there's no break.
fn judge_break(start: Moment, end: Moment) -> Edge {
  if 0s < end - start < min_break { :short_break(start) } else { :clear }
}

// The time that would be left with no span between a period and the nearest one on each side. A gap
// isn't quite a break, which also runs through the withdrawn part of a span.
pub fn gaps_around(state: State, name: Str, timeline: Timeline, period: Period) -> List<Period> {
  Period { start, end } = period
  var gaps = List<Period>()

  // Gaps between archived spans aren't looked for, as no draft that reaches them can be released.
  if span_before(state, name, timeline, start) is some(earlier)
      and earlier.period.end < start
      and state.archived_after(name, start, 1).is_empty() {
    gaps.push(Period { start: earlier.period.end, end: start })
  }

  if timeline.spans.first_where(span => span.period.end > end) is some(later)
      and end < later.period.start {
    gaps.push(Period { start: end, end: later.period.start })
  }

  gaps
}

// The start of the break that leads up to a time, which is that time if there's no break. It's none
// if nothing earlier is available.
pub fn available_until(state: State, name: Str, timeline: Timeline, time: Moment) -> Moment? {
  claim every earlier: Moment {
    if is_stored(state, name, timeline) and earlier < time and is_available(state, name, earlier) {
      result is some(until) and earlier < until
    }
  }

  claim if is_stored(state, name, timeline) and result is some(until) {
    until <= time and until - 1us < until and is_available(state, name, until - 1us)
  }

  var reached = time
  loop {
    invariant every passed: Moment {
      if is_stored(state, name, timeline) and reached <= passed < time {
        not is_available(state, name, passed)
      }
    }

    span = try span_before(state, name, timeline, reached)
    until = timeline.usable_until(span.period)
    if until > span.period.start { return min(until, reached) }
    reached = span.period.start
  }
}

// The first available moment from a time on.
fn available_from(state: State, name: Str, timeline: Timeline, time: Moment) -> Moment? {
  claim every later: Moment {
    if is_stored(state, name, timeline) and later >= time and is_available(state, name, later) {
      result is some(from) and from <= later
    }
  }

  claim if is_stored(state, name, timeline) and result is some(from) {
    from >= time and is_available(state, name, from)
  }

  var reached = time
  loop {
    invariant every passed: Moment {
      if is_stored(state, name, timeline) and time <= passed < reached {
        not is_available(state, name, passed)
      }
    }

    [span] = state.spans_from(name, timeline, reached, 1) else return none
    from = max(span.period.start, reached)
    if from < timeline.usable_until(span.period) { return from }
    reached = span.period.end
  }
}

fn is_inside_span(state: State, name: Str, timeline: Timeline, time: Moment) -> Bool {
  claim if rules.has_timeline(state, name, timeline) {
    result == rules.splits_span(state, name, time)
  }

  span_before(state, name, timeline, time) is some(span) and time < span.period.end
}

// The last span that starts before a time, whether or not it has been archived.
fn span_before(state: State, name: Str, timeline: Timeline, time: Moment) -> Span? {
  claim if rules.has_timeline(state, name, timeline) and result is some(found) {
    rules.publishes(state, name, found) and found.period.start < time
  }

  claim every span: Span {
    if rules.has_timeline(state, name, timeline)
        and rules.publishes(state, name, span)
        and span.period.start < time {
      result is some(found) and span.period.end <= found.period.end
    }
  }

  proof spans_never_overlap(timeline)
  count = timeline.spans.partition_point(span => span.period.start < time)
  if count > 0 { return timeline.spans[count - 1] }
  if state.archived_after(name, time, 1) is [span] and span.period.start < time { return span }
  state.last_archived_by(name, time)
}

// Why a release keeps rule 4. Its whole period is available and nothing else changes, so the only
// breaks that a receiver can newly cross are the two beside it.
pub proof fn release_makes_no_jump(before: State, after: State, name: Str, period: Period) {
  require rules.spans_are_in_order(after, name)
  require fills(before, after, name, period)
  require joins_are_smooth(after, name, period)
  require not rules.leaves_short_break(before, name, period)
  require not rules.splits_span(before, name, period.start)
  require not rules.splits_span(before, name, period.end)
  claim rules.receivers_never_jump(before, after)

  // With no break, a receiver is crossing a join.
  prove every earlier: Span {
    every later: Span {
      every last: Moment {
        every first: Moment {
          if rules.hands_over(after, name, earlier, last, later, first) and first - last == 1us {
            later.period.start == first and rules.has_join(after, name, earlier, later)
          }
        }
      }
    }
  }
}

pub spec fn fills(before: State, after: State, name: Str, period: Period) -> Bool {
  every other: Text {
    every time: Moment {
      if other == name and period.has(time) {
        is_available(after, name, time)
      } else {
        every span: Span {
          rules.offers(after, other, span, time) == rules.offers(before, other, span, time)
        }
      }
    }
  }
}

pub spec fn joins_are_smooth(state: State, name: Str, period: Period) -> Bool {
  every earlier: Span {
    every later: Span {
      time = later.period.start
      if rules.has_join(state, name, earlier, later)
          and period.start <= time <= period.end
          and not rules.withholds(state, name, time - 1us) {
        state.satellites.row(name) is some(satellite)
          and is_smooth(earlier, later, satellite.tolerance)
      }
    }
  }
}
