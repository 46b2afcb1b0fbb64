// Finds the place for a splice among the released spans. It goes by times alone, and fits nothing.
import ./breaks
import ./period { Period }
import ./state { State }
import ./timeline { Timeline }
import ./tolerance { Sample }

const max_starts = 12

// From the earliest start to the latest end. There have to be two or more samples, in order.
pub fn widest_period(
  state: State,
  name: Str,
  timeline: Timeline,
  samples: [Sample],
  not_before: Moment,
  now: Moment,
) -> Period? {
  start = try earliest_start(state, name, timeline, samples, not_before, now)
  end = try latest_end(state, name, timeline, samples)
  if start < end { Period { start, end } } else { none }
}

// Only the live spans are searched, here and for the end, as an archived one's end counts as begun.
fn earliest_start(
  state: State,
  name: Str,
  timeline: Timeline,
  samples: [Sample],
  not_before: Moment,
  now: Moment,
) -> Moment? {
  soonest = max(not_before, timeline.begun_through(now) + 1us)
  reach = samples[0].time - (samples[1].time - samples[0].time)
  handover = timeline.spans.first_where(span => {
    span.period.end >= max(soonest, reach) and timeline.is_usable_to_end(span)
  })?.period.end

  free = samples.first_where(sample => {
    sample.time >= soonest and breaks.can_start_at(state, name, timeline, sample.time)
  })?.time

  min(handover else return free, free else return handover)
}

fn latest_end(state: State, name: Str, timeline: Timeline, samples: [Sample]) -> Moment? {
  last = samples[samples.size - 1].time
  reach = last + (last - samples[samples.size - 2].time)

  // A span that's been cut short may be available at its start, but can't lend a position (rule
  // 11). So its start is only an end if there's a sample there, which is then a free one.
  rejoin = timeline.spans.last_where(span => {
    span.period.start <= reach and timeline.is_usable_to_end(span)
  })?.period.start

  free = samples.last_where(sample => breaks.can_end_at(state, name, timeline, sample.time))?.time
  max(rejoin else return free, free else return rejoin)
}

// The handovers that a splice may wait for, if it doesn't join well at the start of its widest
// period.
pub fn later_starts(timeline: Timeline, widest: Period) -> List<Moment> {
  var starts = List<Moment>(), reached = widest.start
  first = timeline.spans.partition_point(span => span.period.start < widest.start)
  for span in timeline.spans[first..].first_items(max_starts - 1) {
    is_available = span.period.start == reached and timeline.is_usable_to_end(span)
    if not is_available or span.period.end >= widest.end { break }
    reached = span.period.end
    starts.push(reached)
  }

  starts
}
