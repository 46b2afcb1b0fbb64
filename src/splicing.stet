// Fits the part of a prediction that belongs in the place that was found for it.
import json { Json }
import ./cutting { Unfittable }
import ./fit { Fit }
import ./period { Period }
import ./placement
import ./smoothing { Prediction }
import ./span { Span }
import ./state { Satellite }
import ./timeline { ProblemKind, Timeline }
import ./tolerance { Sample }

// How a spliced draft's positions differ from those that were uploaded.
pub data Splice is Json { skipped_before: Int, skipped_after: Int, borrowed: List<Moment> }

pub data Spliced { fit: Fit, splice: Splice }

// The draft for `placement.widest_period`, unless only its joins are wrong and a later start mends
// them.
pub fn best_draft(
  prediction: Prediction,
  widest: Period,
  satellite: Satellite,
  now: Moment,
) -> Spliced {
  earliest = fit_within(prediction, widest, satellite)
  if problem_kinds(earliest.fit, satellite, now) is not [:join_out_of_tolerance] { return earliest }

  for start in placement.later_starts(satellite.timeline, widest) {
    later = fit_within(prediction, Period { ..widest, start }, satellite) catch Unfittable(_) {
      continue
    }

    if problem_kinds(later.fit, satellite, now).is_empty() { return later }
  }

  earliest
}

// A placed draft leaves no short break, so its breaks needn't be looked up.
fn problem_kinds(fit: Fit, satellite: Satellite, now: Moment) -> List<ProblemKind> {
  satellite.timeline.problems(fit, [], satellite.tolerance, now).map(problem => problem.kind)
}

fn fit_within(prediction: Prediction, period: Period, satellite: Satellite) -> Spliced {
  Satellite { tolerance, timeline, revision: _ } = satellite
  (samples, splice) = trim(prediction.samples, period, timeline)
  trimmed = Prediction { ..prediction, samples }
  Spliced { fit: smoothing.propose(trimmed, tolerance, own => timeline.neighbors(own)), splice }
}

// The samples within a period, with one at each of its ends.
fn trim(samples: [Sample], period: Period, timeline: Timeline) -> (List<Sample>, Splice) {
  Period { start, end } = period
  neighbors = timeline.neighbors(period)
  first = borrow_if_missing(samples, start, neighbors.before)
  last = borrow_if_missing(samples, end, neighbors.after)
  splice = Splice {
    skipped_before: samples.count(sample => sample.time < start),
    skipped_after: samples.count(sample => sample.time > end),
    borrowed: (first + last).map(sample => sample.time),
  }

  (first + samples.filter(sample => start <= sample.time <= end) + last, splice)
}

fn borrow_if_missing(samples: [Sample], time: Moment, lender: Span?) -> List<Sample> {
  if samples.any(sample => sample.time == time) { return [] }
  span = lender else panic("an end that has no position meets a released span")
  [Sample { time, position: span.motion_at(time).position }]
}
