// A prediction's curves, kept with the positions that they have to match.
import json { Json }
import ./least_squares
import ./period { Period }
import ./span { Span }
import ./tolerance { Sample, Tolerance }

pub data Fit { spans: List<Span>, samples: List<Sample> }
  where spans.size >= 1
    and (every span in spans { span.is_finite() })
    and (every i in 1..spans.size { spans[i - 1].period.end == spans[i].period.start })
    and (every i in 1..samples.size { samples[i - 1].time < samples[i].time })
    and (every sample in samples {
      spans[0].period.start <= sample.time <= spans[spans.size - 1].period.end
    })

pub fn Fit.period(self) -> Period {
  Period { start: @spans[0].period.start, end: @spans[@spans.size - 1].period.end }
}

// A sample that falls on a join belongs to the spans on both sides of it.
fn Fit.samples_of(self, span: Span) -> [Sample] {
  claim every sample in result {
    span.period.start <= sample.time <= span.period.end
      and any own in @samples { identical(own, sample) }
  }

  claim every sample in @samples {
    if span.period.start <= sample.time <= span.period.end {
      any found in result { identical(found, sample) }
    }
  }

  first = @samples.partition_point(sample => sample.time < span.period.start)
  end = @samples.partition_point(sample => sample.time <= span.period.end)
  @samples[first..end]
}

// So `is_within` leaves no sample out.
pub proof fn each_sample_has_a_span(fit: Fit) {
  claim every sample in fit.samples {
    any span in fit.spans { span.period.start <= sample.time <= span.period.end }
  }
}

// Nor is there a break inside a fit.
pub proof fn each_moment_has_a_span(fit: Fit) {
  claim every time: Moment {
    fit.period().has(time) == any span in fit.spans { span.period.has(time) }
  }
}

pub spec fn Fit.is_within(self, tolerance: Tolerance) -> Bool {
  every span in @spans {
    every sample in @samples {
      if span.period.start <= sample.time <= span.period.end {
        sample.error_m(span) <= tolerance.position_m
      }
    }
  }
}

// The time of the first sample that's out of tolerance.
pub fn Fit.first_miss(self, tolerance: Tolerance) -> Moment? {
  claim (result is none) == @is_within(tolerance)

  for span in @spans {
    for sample in @samples_of(span) {
      if not tolerance.allows_error(sample.error_m(span)) { return sample.time }
    }
  }

  none
}

// An estimate, and no bound, of how far a span is from the path between its samples. It goes by the
// samples alone, so blending doesn't change it.
pub fn Fit.between_m(self, span: Span) -> F64 {
  least_squares.between_m(span.period, @samples_of(span), span.coefficients.size - 1)
}

pub spec fn Fit.has_between_m_within(self, tolerance: Tolerance) -> Bool {
  every span in @spans { @between_m(span) <= tolerance.position_m }
}

// The start of the first span whose `between_m` is out of tolerance.
pub fn Fit.first_between_m_over(self, tolerance: Tolerance) -> Moment? {
  claim (result is none) == @has_between_m_within(tolerance)

  @spans.first_where(span => not tolerance.allows_error(@between_m(span)))?.period.start
}

// The error at each of a span's samples.
pub fn Fit.errors_m(self, span: Span) -> List<F64> {
  @samples_of(span).map(sample => sample.error_m(span))
}

pub data Errors is Json { positions: Int, rms_m: F64, max_m: F64, max_at: Moment, between_m: F64 }

pub fn Fit.errors_of(self, span: Span) -> Errors {
  errors = @errors_m(span)
  worst = errors.find_max_by(error_m => error_m) else panic("a span has a sample at each end")
  Errors {
    positions: errors.size,
    rms_m: (errors.sum(error_m => error_m * error_m) / F64(errors.size)).sqrt(),
    max_m: errors[worst],
    max_at: @samples_of(span)[worst].time,
    between_m: @between_m(span),
  }
}
