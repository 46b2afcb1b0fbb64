// Fits the part of a prediction that belongs in the place that was found for it.
import json { Json }
import ./fit { Fit }
import ./period { Period }
import ./smoothing { Prediction }
import ./span { Span }
import ./state { Satellite }
import ./timeline { Timeline }
import ./tolerance { Sample }

// How a spliced draft's positions differ from those that were uploaded.
pub data Splice is Json { skipped_before: Int, skipped_after: Int, borrowed: List<Moment> }

pub data Spliced { fit: Fit, splice: Splice }

// The period has to come from `placement`.
pub fn fit_within(prediction: Prediction, period: Period, satellite: Satellite) -> Spliced {
  Satellite { tolerance, timeline, revision: _ } = satellite
  (samples, splice) = trim(prediction.samples, period, timeline)
  trimmed = Prediction { ..prediction, samples }
  Spliced { fit: smoothing.propose(trimmed, tolerance, own => timeline.neighbors(own)), splice }
}

// The samples within a period, with one at each of its ends.
fn trim(samples: [Sample], period: Period, timeline: Timeline) -> (List<Sample>, Splice) {
  Period { start, end } = period
  neighbors = timeline.neighbors(period)
  first = borrow_if_missing(samples, start, neighbors.before)
  last = borrow_if_missing(samples, end, neighbors.after)
  splice = Splice {
    skipped_before: samples.count(sample => sample.time < start),
    skipped_after: samples.count(sample => sample.time > end),
    borrowed: (first + last).map(sample => sample.time),
  }

  (first + samples.filter(sample => start <= sample.time <= end) + last, splice)
}

fn borrow_if_missing(samples: [Sample], time: Moment, lender: Span?) -> List<Sample> {
  if samples.any(sample => sample.time == time) { return [] }
  span = lender else panic("an end that has no position meets a released span")
  [Sample { time, position: span.motion_at(time).position }]
}
