// What has been released for one satellite. Its methods are the only way to change that.
import json { Json }
import server/store
import ./fit { Fit }
import ./period { Period }
import ./smoothing { Neighbors }
import ./span { Span }
import ./tolerance { Join, Tolerance }

// A timeline is saved whole at each change, so it needs a quota. This is years of two-hour spans.
const max_live_spans = 20_000

pub type Timeline {
  pub readonly spans: List<Span> = [],  // in order of time

  // The latest time that it was changed at. A span that had begun by then still counts as begun if
  // the machine's clock is set back.
  pub readonly changed_at: Moment = Moment.epoch(),
}

pub Timeline is store.Row
pub Timeline is Equal

pub fn Timeline.new() -> Timeline { Timeline {} }

pub type ProblemKind =
  | already_begun
  | splits_span
  | position_out_of_tolerance
  | join_out_of_tolerance
  | too_many_spans

// A reason to refuse a release, and the first time at which it applies.
pub data Problem is Json { kind: ProblemKind, time: Moment }

pub fn Timeline.has_begun(self, period: Period, now: Moment) -> Bool {
  period.start <= max(now, @changed_at)
}

pub fn Timeline.neighbors(self, period: Period) -> Neighbors {
  Neighbors {
    before: @spans.first_where(span => span.period.end == period.start),
    after: @spans.first_where(span => span.period.start == period.end),
  }
}

// Every join that releasing the fit would make, in order of time.
pub fn Timeline.joins(self, fit: Fit) -> List<Join> {
  neighbors = @neighbors(fit.period())
  var joins = List<Join>()
  if neighbors.before is some(before) { joins.push(Join.between(before, fit.spans[0])) }
  for i in 1..fit.spans.size { joins.push(Join.between(fit.spans[i - 1], fit.spans[i])) }
  if neighbors.after is some(after) {
    joins.push(Join.between(fit.spans[fit.spans.size - 1], after))
  }

  joins
}

// The time that would be left empty between a period and the nearest span on each side.
pub fn Timeline.gaps_around(self, period: Period) -> List<Period> {
  var gaps = List<Period>()
  earlier = @spans.last_where(span => span.period.start < period.start)
  if earlier is some(span) and span.period.end < period.start {
    gaps.push(Period { start: span.period.end, end: period.start })
  }

  later = @spans.first_where(span => span.period.end > period.end)
  if later is some(span) and period.end < span.period.start {
    gaps.push(Period { start: period.end, end: span.period.start })
  }

  gaps
}

pub fn Timeline.problems(self, fit: Fit, tolerance: Tolerance, now: Moment) -> List<Problem> {
  period = fit.period()
  var problems = List<Problem>()
  if @has_begun(period, now) {
    problems.push(Problem { kind: :already_begun, time: period.start })
  }

  if @spans.first_where(span => span.period.overlaps(period) and not period.covers(span.period))
      is some(split) {
    time = if split.period.start < period.start { period.start } else { period.end }
    problems.push(Problem { kind: :splits_span, time })
  }

  if fit.first_miss(tolerance) is some(time) {
    problems.push(Problem { kind: :position_out_of_tolerance, time })
  }

  if @joins(fit).first_where(join => not tolerance.allows_join(join)) is some(jump) {
    problems.push(Problem { kind: :join_out_of_tolerance, time: jump.time })
  }

  kept = @spans.count(span => span.period.end > now and not span.period.overlaps(period))
  if kept + fit.spans.size > max_live_spans {
    problems.push(Problem { kind: :too_many_spans, time: period.start })
  }

  problems
}

// Puts the fit's spans in place of those in its period, or fails with its first problem.
pub fn Timeline.release(edit self, fit: Fit, tolerance: Tolerance, now: Moment) {
  if @problems(fit, tolerance, now).first() is some(problem) { fail problem }

  period = fit.period()
  earlier = @spans.filter(span => span.period.end <= period.start)
  later = @spans.filter(span => span.period.start >= period.end)
  @spans = earlier + fit.spans + later
  @changed_at = max(now, @changed_at)
}

// Takes out the spans that have ended, for the archive, so that a timeline stays small.
pub fn Timeline.take_ended(edit self) -> List<Span> {
  ended = @spans.filter(span => span.period.end <= @changed_at)
  @spans = @spans.filter(span => span.period.end > @changed_at)
  ended
}
