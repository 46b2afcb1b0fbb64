// What has been released for one satellite. Its methods are the only way to change that.
import json { Json }
import server/store
import ./fit { Fit }
import ./period { Period }
import ./smoothing { Neighbors }
import ./span { Span, is_in_order, order_from_neighbors }
import ./tolerance { Join, Tolerance }

// A timeline is saved whole at each change, so it needs a quota. This is years of two-hour spans.
const max_live_spans = 20_000

// A span counts as begun this long before its start. Subscribers read the old spans until a change
// is on disk, so one that's decided at the last moment would reach them after the span had begun.
const head_start = 1m

// A period that's unavailable, and the id of the maneuver that made it so.
pub data Withdrawal is Json { period: Period, maneuver: Text }

pub type Timeline {
  pub readonly spans: List<Span> = [],  // in order of time

  // Those of different maneuvers may overlap. One may also lie over the end of a span that had
  // begun, since that span has to stay.
  pub readonly withdrawals: List<Withdrawal> = [],

  // The latest time that it was changed at. A span that had begun by then still counts as begun if
  // the machine's clock is set back.
  pub readonly changed_at: Moment = Moment.epoch(),
}
  claim every i in 1..@spans.size { @spans[i - 1].period.end <= @spans[i].period.start }
  claim every span in @spans { span.is_finite() }

// No two spans overlap. The type's claim only compares neighbors, as it's tested on each load.
pub proof fn spans_never_overlap(timeline: Timeline) { claim is_in_order(timeline.spans) }

pub Timeline is store.Row
pub Timeline is Equal

pub fn Timeline.new() -> Timeline { Timeline {} }

// A preview lists its problems in this order.
pub type ProblemKind =
  | already_begun
  | splits_span
  | position_out_of_tolerance
  | between_out_of_tolerance
  | join_out_of_tolerance
  | break_too_short
  | too_many_spans

// A reason to refuse a release, and the first time at which it applies.
pub data Problem is Json { kind: ProblemKind, time: Moment }

// The latest start that counts as begun.
pub fn Timeline.begun_through(self, now: Moment) -> Moment { max(now + head_start, @changed_at) }

pub fn Timeline.has_begun(self, period: Period, now: Moment) -> Bool {
  period.start <= @begun_through(now)
}

pub fn Timeline.neighbors(self, period: Period) -> Neighbors {
  // Nobody follows a span to its end if that end is withdrawn, so there's nothing to meet there.
  follows_withdrawal = @withdrawals.any(gone => gone.period.start < period.start <= gone.period.end)
  Neighbors {
    before: @spans.first_where(span => span.period.end == period.start and not follows_withdrawal),
    after: @spans.first_where(span => span.period.start == period.end),
  }
}

// Every join that releasing the fit would make, in order of time.
pub fn Timeline.joins(self, fit: Fit) -> List<Join> {
  claim every tolerance: Tolerance {
    (every join in result { tolerance.allows_join(join) }) == joins_smoothly(self, fit, tolerance)
  }

  proof spans_never_overlap(self)
  neighbors = @neighbors(fit.period())
  var joins = List<Join>()
  if neighbors.before is some(before) { joins.push(Join.between(before, fit.spans[0])) }
  for i in 1..fit.spans.size { joins.push(Join.between(fit.spans[i - 1], fit.spans[i])) }
  if neighbors.after is some(after) {
    joins.push(Join.between(fit.spans[fit.spans.size - 1], after))
  }

  joins
}

pub fn Timeline.has_room_for(self, fit: Fit, now: Moment) -> Bool {
  period = fit.period()
  kept = @spans.count(span => span.period.end > now and not span.period.overlaps(period))
  kept + fit.spans.size <= max_live_spans
}

// `short_break` is from `breaks.first_short`, as a break can reach into the archive.
pub fn Timeline.problems(
  self,
  fit: Fit,
  short_break: Moment?,
  tolerance: Tolerance,
  now: Moment,
) -> List<Problem> {
  claim result.is_empty() == (is_releasable(self, fit, tolerance, now) and short_break is none)

  found =
    @problems_of_place(fit.period(), short_break, now) + @problems_of_spans(fit, tolerance, now)
  found.sorted_by(problem => Int(problem.kind))
}

// The problems that any draft for this period would have. A splice is placed so as to have none.
fn Timeline.problems_of_place(
  self,
  period: Period,
  short_break: Moment?,
  now: Moment,
) -> List<Problem> {
  var problems = List<Problem>()
  if @has_begun(period, now) {
    problems.push(Problem { kind: :already_begun, time: period.start })
  }

  if @spans.first_where(span => span.period.overlaps(period) and not period.covers(span.period))
      is some(split) {
    time = if split.period.start < period.start { period.start } else { period.end }
    problems.push(Problem { kind: :splits_span, time })
  }

  if short_break is some(time) { problems.push(Problem { kind: :break_too_short, time }) }
  problems
}

// The problems that come from how it was cut and fitted.
pub fn Timeline.problems_of_spans(
  self,
  fit: Fit,
  tolerance: Tolerance,
  now: Moment,
) -> List<Problem> {
  var problems = List<Problem>()
  if fit.first_miss(tolerance) is some(time) {
    problems.push(Problem { kind: :position_out_of_tolerance, time })
  } else if fit.first_between_m_over(tolerance) is some(time) {
    problems.push(Problem { kind: :between_out_of_tolerance, time })
  }

  if @joins(fit).first_where(join => not tolerance.allows_join(join)) is some(jump) {
    problems.push(Problem { kind: :join_out_of_tolerance, time: jump.time })
  }

  if not @has_room_for(fit, now) {
    problems.push(Problem { kind: :too_many_spans, time: fit.period().start })
  }

  problems
}

// Puts the fit's spans in place of those in its period, or fails with its first problem.
pub fn Timeline.release(
  edit self,
  fit: Fit,
  short_break: Moment?,
  tolerance: Tolerance,
  now: Moment,
) {
  claim succeeds == (is_releasable(old self, fit, tolerance, now) and short_break is none)
  claim if fails { identical(self, old self) }
  claim keeps_begun(old self, self, now)
  claim if succeeds { @changed_at == max(now, old @changed_at) }

  // The fit's spans go out, and only spans within its period make way for them.
  claim if succeeds {
    every span in fit.spans { includes(@spans, span) }
  }

  claim every span in old @spans { fit.period().covers(span.period) or includes(@spans, span) }

  // No other span appears.
  claim every span in @spans { includes(old @spans, span) or includes(fit.spans, span) }

  // Every supplied position is within tolerance, as is the estimate for the time between them.
  claim if succeeds {
    fit.is_within(tolerance) and fit.has_between_m_within(tolerance)
  }

  // So is every join in or beside its period, unless a receiver would arrive from withdrawn time.
  claim if succeeds {
    every earlier in @spans {
      every later in @spans {
        time = later.period.start
        if earlier.period.end == time and fit.period().start <= time <= fit.period().end {
          is_smooth(earlier, later, tolerance) or is_withdrawn_up_to(@withdrawals, time)
        }
      }
    }
  }

  // It brings back its own period, and no other.
  claim if succeeds {
    every time: Moment {
      is_withdrawn(@withdrawals, time)
        == (is_withdrawn(old @withdrawals, time) and not fit.period().has(time))
    }
  }

  claim if succeeds {
    keeps_maneuvers(old @withdrawals, @withdrawals, fit.period())
  }

  proof spans_never_overlap(self)
  proof order_from_neighbors(fit.spans)
  if @problems(fit, short_break, tolerance, now).first() is some(problem) { fail problem }

  period = fit.period()
  earlier = @spans.filter(span => span.period.end <= period.start)
  later = @spans.filter(span => span.period.start >= period.end)
  @spans = earlier + fit.spans + later
  @withdrawals = left_outside(@withdrawals, period)
  @changed_at = max(now, @changed_at)
}

fn left_outside(withdrawals: [Withdrawal], replaced: Period) -> List<Withdrawal> {
  claim every time: Moment {
    is_withdrawn(result, time) == (is_withdrawn(withdrawals, time) and not replaced.has(time))
  }

  claim keeps_maneuvers(withdrawals, result, replaced)
  claim if is_withdrawn_up_to(withdrawals, replaced.start) {
    is_withdrawn_up_to(result, replaced.start)
  }

  claim every part in result {
    part.period.end == replaced.start
      or (not (replaced.start < part.period.end <= replaced.end)
        and any gone in withdrawals { gone.period.end == part.period.end })
  }

  var left = List<Withdrawal>()
  for gone in withdrawals {
    Period { start, end } = gone.period
    if start < replaced.start {
      left.push(Withdrawal { ..gone, period: Period { start, end: min(end, replaced.start) } })
    }

    if end > replaced.end {
      left.push(Withdrawal { ..gone, period: Period { start: max(start, replaced.end), end } })
    }
  }

  left
}

// Withdraws the affected period, and the whole of each future span that overlaps it. A span that
// has begun stays, and is withdrawn from the period's start to its own end. Returns all that time.
pub fn Timeline.withdraw(edit self, affected: Period, maneuver: Str, now: Moment) -> Period {
  claim keeps_begun(old self, self, now)
  claim @changed_at == max(now, old @changed_at)
  claim every span in old @spans { span.period.overlaps(affected) or includes(@spans, span) }
  claim every span in @spans { includes(old @spans, span) }
  claim result.start <= affected.start and affected.end <= result.end

  // Nothing is left on offer of a future span that the maneuver touches.
  claim every span in old @spans {
    if span.period.overlaps(affected) and span.period.start > max(now + 1m, old @changed_at) {
      result.covers(span.period) and not includes(@spans, span)
    }
  }

  // Nor is the end of one that has begun.
  claim every span in old @spans {
    if span.period.overlaps(affected) { span.period.end <= result.end }
  }

  // It takes no more than that.
  claim result.start == affected.start or any span in old @spans {
    span.period.overlaps(affected)
      and result.start == span.period.start
      and span.period.start > max(now + 1m, old @changed_at)
  }

  claim result.end == affected.end or any span in old @spans {
    span.period.overlaps(affected) and result.end == span.period.end
  }

  claim every time: Moment {
    is_withdrawn(@withdrawals, time) == (is_withdrawn(old @withdrawals, time) or result.has(time))
  }

  claim @withdrawals == old @withdrawals + [Withdrawal { period: result, maneuver }]

  proof spans_never_overlap(self)
  var period = affected
  for span in @spans {
    if not span.period.overlaps(affected) { continue }
    start = if @has_begun(span.period, now) {
      period.start
    } else {
      min(period.start, span.period.start)
    }

    period = Period { start, end: max(period.end, span.period.end) }
  }

  @spans = @spans.filter(span => @has_begun(span.period, now) or not span.period.overlaps(affected))
  @withdrawals.push(Withdrawal { period, maneuver })
  @changed_at = max(now, @changed_at)
  period
}

pub fn Timeline.withdrawal_at(self, time: Moment) -> Withdrawal? {
  claim (result is not none) == is_withdrawn(@withdrawals, time)

  @withdrawals.last_where(gone => gone.period.has(time))
}

// The period's first withdrawn moment, or else its end.
pub fn Timeline.usable_until(self, period: Period) -> Moment {
  claim every time: Moment {
    if period.start <= time < result { not is_withdrawn(@withdrawals, time) }
  }

  claim result == period.end or (period.has(result) and is_withdrawn(@withdrawals, result))

  var until = period.end
  for gone in @withdrawals {
    if gone.period.overlaps(period) { until = min(until, max(gone.period.start, period.start)) }
  }

  until
}

pub fn Timeline.is_usable_to_end(self, span: Span) -> Bool {
  claim result == is_intact(self, span)

  @usable_until(span.period) == span.period.end
}

// Takes out the spans that have ended, for the archive, so that a timeline stays small.
pub fn Timeline.take_ended(edit self) -> List<Span> {
  claim every span in old @spans { includes(@spans, span) or includes(result, span) }
  claim every span in result {
    includes(old @spans, span) and span.period.end <= @changed_at
  }

  claim every span in @spans { includes(old @spans, span) and span.period.end > @changed_at }
  claim @withdrawals == old @withdrawals and @changed_at == old @changed_at

  proof spans_never_overlap(self)
  ended = @spans.filter(span => span.period.end <= @changed_at)
  @spans = @spans.filter(span => span.period.end > @changed_at)
  ended
}

// The terms that the claims use. They're kept apart from the code that they judge.

pub spec fn includes(spans: [Span], wanted: Span) -> Bool {
  any span in spans { identical(span, wanted) }
}

pub spec fn keeps_begun(before: Timeline, after: Timeline, now: Moment) -> Bool {
  every span in before.spans {
    if span.period.start <= now + 1m or span.period.start <= before.changed_at {
      includes(after.spans, span)
    }
  }
}

pub spec fn is_withdrawn(withdrawals: [Withdrawal], time: Moment) -> Bool {
  any gone in withdrawals { gone.period.start <= time < gone.period.end }
}

// No maneuver has cut the span short.
pub spec fn is_intact(timeline: Timeline, span: Span) -> Bool {
  every time: Moment {
    if span.period.has(time) { not is_withdrawn(timeline.withdrawals, time) }
  }
}

pub spec fn is_withdrawn_by(withdrawals: [Withdrawal], maneuver: Str, time: Moment) -> Bool {
  any gone in withdrawals {
    gone.maneuver == maneuver and gone.period.start <= time < gone.period.end
  }
}

pub spec fn keeps_maneuvers(before: [Withdrawal], after: [Withdrawal], replaced: Period) -> Bool {
  every id: Text {
    every time: Moment {
      is_withdrawn_by(after, id, time)
        == (is_withdrawn_by(before, id, time) and not replaced.has(time))
    }
  }
}

pub spec fn is_withdrawn_up_to(withdrawals: [Withdrawal], time: Moment) -> Bool {
  any gone in withdrawals { gone.period.start < time <= gone.period.end }
}

pub spec fn is_smooth(earlier: Span, later: Span, tolerance: Tolerance) -> Bool {
  jump = Join.between(earlier, later)
  jump.position_m <= tolerance.join_position_m
    and jump.velocity_m_per_s <= tolerance.join_velocity_m_per_s
}

pub spec fn joins_smoothly(timeline: Timeline, fit: Fit, tolerance: Tolerance) -> Bool {
  (first, last) = (fit.spans[0], fit.spans[fit.spans.size - 1])
  inside = every i in 1..fit.spans.size { is_smooth(fit.spans[i - 1], fit.spans[i], tolerance) }
  at_start = every span in timeline.spans {
    if span.period.end == first.period.start { is_smooth(span, first, tolerance) }
  }

  at_end = every span in timeline.spans {
    if span.period.start == last.period.end { is_smooth(last, span, tolerance) }
  }

  inside and at_end and (at_start or is_withdrawn_up_to(timeline.withdrawals, first.period.start))
}

pub spec fn is_releasable(timeline: Timeline, fit: Fit, tolerance: Tolerance, now: Moment) -> Bool {
  (start, end) = (fit.spans[0].period.start, fit.spans[fit.spans.size - 1].period.end)
  splits_a_span = any span in timeline.spans {
    span.period.start < start < span.period.end or span.period.start < end < span.period.end
  }

  start > now + 1m
    and start > timeline.changed_at
    and not splits_a_span
    and fit.is_within(tolerance)
    and fit.has_between_m_within(tolerance)
    and joins_smoothly(timeline, fit, tolerance)
    and timeline.has_room_for(fit, now)
}
