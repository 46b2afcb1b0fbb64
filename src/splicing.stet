// Fits the part of a prediction that belongs in the place that was found for it.
import json { Json }
import ./cutting { Unfittable }
import ./fit { Fit }
import ./period { Period }
import ./placement { is_choice }
import ./smoothing { Prediction }
import ./span { Span }
import ./state { Satellite }
import ./timeline { ProblemKind, Timeline, is_intact }
import ./tolerance { Sample }

// How a spliced draft's positions differ from those that were uploaded.
pub data Splice is Json { skipped_before: Int, skipped_after: Int, borrowed: List<Moment> }

pub data Spliced { fit: Fit, splice: Splice }

// The draft for `placement.widest_period`, unless only its joins are wrong and a later start mends
// them.
pub fn best_draft(
  prediction: Prediction,
  widest: Period,
  satellite: Satellite,
  now: Moment,
) -> Spliced {
  claim if succeeds { is_choice(satellite.timeline, widest, result.fit.period()) }
  claim if succeeds { accounts_for(result, prediction.samples) }
  claim if succeeds {
    only_borrows_from_intact(result.fit.samples, prediction.samples, satellite.timeline)
  }

  earliest = fit_within(prediction, widest, satellite)
  if problem_kinds(earliest.fit, satellite, now) is not [:join_out_of_tolerance] { return earliest }

  for start in placement.later_starts(satellite.timeline, widest) {
    later = fit_within(prediction, Period { ..widest, start }, satellite) catch Unfittable(_) {
      continue
    }

    // A jump is far quicker to find than the other problems, which take another fit.
    joins = satellite.timeline.joins(later.fit)
    if not joins.all(join => satellite.tolerance.allows_join(join)) { continue }
    if problem_kinds(later.fit, satellite, now).is_empty() { return later }
  }

  earliest
}

// Whichever start it takes, a placed draft has no problem with its place (rule 9).
fn problem_kinds(fit: Fit, satellite: Satellite, now: Moment) -> List<ProblemKind> {
  satellite.timeline.problems_of_spans(fit, satellite.tolerance, now).map(problem => problem.kind)
}

fn fit_within(prediction: Prediction, period: Period, satellite: Satellite) -> Spliced {
  claim if succeeds { result.fit.period() == period }
  claim if succeeds { accounts_for(result, prediction.samples) }
  claim if succeeds {
    only_borrows_from_intact(result.fit.samples, prediction.samples, satellite.timeline)
  }

  Satellite { tolerance, timeline, revision: _ } = satellite
  (samples, splice) = trim(prediction.samples, period, timeline)
  trimmed = Prediction { ..prediction, samples }
  Spliced { fit: smoothing.propose(trimmed, tolerance, own => timeline.neighbors(own)), splice }
}

// The samples within a period, with one at each of its ends.
fn trim(samples: [Sample], period: Period, timeline: Timeline) -> (List<Sample>, Splice) {
  claim every sample in result.0 { period.start <= sample.time <= period.end }
  claim any sample in result.0 { sample.time == period.start }
  claim any sample in result.0 { sample.time == period.end }
  claim every given in samples {
    if period.start <= given.time <= period.end { has_sample(result.0, given) }
  }

  claim result.1.adds_up(samples, result.0)
  claim only_borrows_from_intact(result.0, samples, timeline)

  Period { start, end } = period
  before =
    timeline.spans.first_where(span => span.period.end == start and timeline.is_usable_to_end(span))
  after =
    timeline.spans.first_where(span => span.period.start == end and timeline.is_usable_to_end(span))
  first = borrow_if_missing(samples, start, before)
  last = borrow_if_missing(samples, end, after)
  splice = Splice {
    skipped_before: samples.count(sample => sample.time < start),
    skipped_after: samples.count(sample => sample.time > end),
    borrowed: (first + last).map(sample => sample.time),
  }

  (first + samples.filter(sample => start <= sample.time <= end) + last, splice)
}

fn borrow_if_missing(samples: [Sample], time: Moment, lender: Span?) -> List<Sample> {
  if samples.any(sample => sample.time == time) { return [] }
  span = lender else panic("a placed period has a position or a lender at each end")
  [Sample { time, position: span.motion_at(time).position }]
}

// The terms that the claims use.

pub spec fn has_sample(samples: [Sample], wanted: Sample) -> Bool {
  any sample in samples { identical(sample, wanted) }
}

// Rule 3: the fit keeps each supplied sample from its start to its end, and the rest are counted.
pub spec fn accounts_for(spliced: Spliced, supplied: [Sample]) -> Bool {
  Period { start, end } = spliced.fit.period()
  spliced.splice.skipped_before == supplied.count(sample => sample.time < start)
    and spliced.splice.skipped_after == supplied.count(sample => sample.time > end)
    and spliced.splice.adds_up(supplied, spliced.fit.samples)
    and every sample in supplied {
      if start <= sample.time <= end { has_sample(spliced.fit.samples, sample) }
    }
}

// No sample goes or comes without the staff being told.
spec fn Splice.adds_up(self, supplied: [Sample], kept: [Sample]) -> Bool {
  kept.size == supplied.size - @skipped_before - @skipped_after + @borrowed.size
}

// Rule 10: a sample that wasn't supplied is at one end of a span that no maneuver has cut short.
pub spec fn only_borrows_from_intact(
  kept: [Sample],
  supplied: [Sample],
  timeline: Timeline,
) -> Bool {
  every sample in kept {
    has_sample(supplied, sample) or any span in timeline.spans {
      is_intact(timeline, span)
        and (sample.time == span.period.start or sample.time == span.period.end)
        and identical(sample.position, span.motion_at(sample.time).position)
    }
  }
}
