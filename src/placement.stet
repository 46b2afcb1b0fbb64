// Finds the place for a splice among the released spans. It goes by times alone, and fits nothing.
import ./breaks
import ./period { Period }
import ./rules
import ./state { State }
import ./timeline { Timeline, is_intact, spans_never_overlap }
import ./tolerance { Sample }

const max_starts = 12

// From the earliest start to the latest end. There have to be two or more samples, in order.
pub fn widest_period(
  state: State,
  name: Str,
  timeline: Timeline,
  samples: [Sample],
  not_before: Moment,
  now: Moment,
) -> Period? {
  // Rule 9, for whichever start is taken.
  claim every period: Period {
    if result is some(widest) and is_choice(timeline, widest, period) {
      period.start >= not_before and period.start > max(now + 1m, timeline.changed_at)
    }
  }

  claim every period: Period {
    if breaks.is_stored(state, name, timeline)
        and result is some(widest)
        and is_choice(timeline, widest, period) {
      not rules.splits_span(state, name, period.start)
        and not rules.splits_span(state, name, period.end)
        and not rules.leaves_short_break(state, name, period)
    }
  }

  claim if result is some(widest) { is_anchored(timeline, samples, widest) }

  proof intact_spans_can_be_joined(state, name, timeline)
  start = try earliest_start(state, name, timeline, samples, not_before, now)
  end = try latest_end(state, name, timeline, samples)
  if start < end { Period { start, end } } else { none }
}

// Only the live spans are searched, here and for the end, as an archived one's end counts as begun.
fn earliest_start(
  state: State,
  name: Str,
  timeline: Timeline,
  samples: [Sample],
  not_before: Moment,
  now: Moment,
) -> Moment? {
  soonest = max(not_before, timeline.begun_through(now) + 1us)
  reach = samples[0].time - (samples[1].time - samples[0].time)
  handover = timeline.spans.first_where(span => {
    span.period.end >= max(soonest, reach) and timeline.is_usable_to_end(span)
  })?.period.end

  free = samples.first_where(sample => {
    sample.time >= soonest and breaks.starting_at(state, name, timeline, sample.time) is :clear
  })?.time

  min(handover else return free, free else return handover)
}

fn latest_end(state: State, name: Str, timeline: Timeline, samples: [Sample]) -> Moment? {
  last = samples[samples.size - 1].time
  reach = last + (last - samples[samples.size - 2].time)

  // A span that's been cut short may be available at its start, but can't lend a position (rule
  // 10). So its start is only an end if there's a sample there, which is then a free one.
  rejoin = timeline.spans.last_where(span => {
    span.period.start <= reach and timeline.is_usable_to_end(span)
  })?.period.start

  free = samples.last_where(sample => {
    breaks.ending_at(state, name, timeline, sample.time) is :clear
  })?.time

  max(rejoin else return free, free else return rejoin)
}

// The handovers that a splice may wait for, if it doesn't join well at the start of its widest
// period.
pub fn later_starts(timeline: Timeline, widest: Period) -> List<Moment> {
  claim every start in result {
    widest.start < start < widest.end and is_handover(timeline, start)
  }

  var starts = List<Moment>(), reached = widest.start
  first = timeline.spans.partition_point(span => span.period.start < widest.start)
  for span in timeline.spans[first..].first_items(max_starts - 1) {
    is_available = span.period.start == reached and timeline.is_usable_to_end(span)
    if not is_available or span.period.end >= widest.end { break }
    reached = span.period.end
    starts.push(reached)
  }

  starts
}

// A draft that meets either end of an intact span splits nothing there, and leaves no break.
proof fn intact_spans_can_be_joined(state: State, name: Str, timeline: Timeline) {
  claim every span in timeline.spans {
    Period { start, end } = span.period
    if breaks.is_stored(state, name, timeline) and is_intact(timeline, span) {
      not rules.splits_span(state, name, start)
        and not rules.splits_span(state, name, end)
        and rules.is_available(state, name, start)
        and rules.is_available(state, name, end - 1us)
    }
  }

  spans_never_overlap(timeline)
}

// The terms that the claims use.

pub spec fn is_handover(timeline: Timeline, time: Moment) -> Bool {
  any span in timeline.spans { span.period.end == time and is_intact(timeline, span) }
}

// Each end has a sample, or a span to borrow one from.
pub spec fn is_anchored(timeline: Timeline, samples: [Sample], period: Period) -> Bool {
  Period { start, end } = period
  can_rejoin = any span in timeline.spans { span.period.start == end and is_intact(timeline, span) }
  (is_handover(timeline, start) or any sample in samples { sample.time == start })
    and (can_rejoin or any sample in samples { sample.time == end })
}

// The widest period, or the rest of it from a handover on.
pub spec fn is_choice(timeline: Timeline, widest: Period, period: Period) -> Bool {
  period == widest
    or (period.end == widest.end
      and period.start > widest.start
      and is_handover(timeline, period.start))
}
