// The routes that subscribers read.
import error
import json { Json }
import server/http { Anyone, Request }
import server/verbs { Verbs }
import ./period { Period }
import ./query { Only }
import ./rules
import ./span { Motion, Span, is_in_order }
import ./state { database, SatelliteName, State }
import ./timeline { Timeline, Withdrawal, includes, is_withdrawn, spans_never_overlap }

pub fn add_routes(edit router: http.Router<Text>) {
  router.read("GET /satellites/:name/spans", list_spans)
  router.read("GET /satellites/:name/position", show_position)
}

// `usable_until` is the period's end, unless a maneuver cut the span short after it had begun.
data SpanView { period: Period, usable_until: Moment, x: List<F64>, y: List<F64>, z: List<F64> }

spec fn shows(shown: SpanView, span: Span) -> Bool {
  shown.period == span.period
    and identical(shown.x, span.coefficients.map(term => term.x))
    and identical(shown.y, span.coefficients.map(term => term.y))
    and identical(shown.z, span.coefficients.map(term => term.z))
}

fn view(span: Span, timeline: Timeline) -> SpanView {
  SpanView {
    period: span.period,
    usable_until: timeline.usable_until(span.period),
    x: span.coefficients.map(term => term.x),
    y: span.coefficients.map(term => term.y),
    z: span.coefficients.map(term => term.z),
  }
}

type PageSize = Int where 1 <= it <= 1000

// Without `null_is_none = false`, an empty `from=` would count as left out, and so as now. It's
// more likely a time that the caller failed to fill in, so it gets 400.
data Window { from: Moment?, limit: PageSize = 100 }
Window is http.Query { null_is_none = false }
Window is query.Parameters { names = ["from", "limit"] }

data Feed is Json {
  revision: Int,
  spans: List<SpanView>,
  unavailable: List<Withdrawal>,
  next: Moment?,
}

fn list_spans(
  _: Anyone,
  request: Request,
  name: SatelliteName,
  _: Only<Window>,
  window: Window,
) -> Feed {
  from = window.from else Clock.now()
  error.found(database.read(request, state => read_page(state, name, from, window.limit)))
}

// This is none for a satellite that isn't registered.
fn read_page(state: State, name: Str, from: Moment, limit: PageSize) -> Feed? {
  claim (result is none) == (state.satellites.row(name) is none)

  // Each span on a page is a released one, and is over before the next starts.
  claim if rules.is_valid(state) and result is some(feed) {
    every shown in feed.spans {
      any span: Span { rules.publishes(state, name, span) and shows(shown, span) }
    }
  }

  claim if rules.is_valid(state) and result is some(feed) {
    every j in 0..feed.spans.size {
      every i in 0..j { feed.spans[i].period.end <= feed.spans[j].period.start }
    }
  }

  // It's usable for just the time that isn't withdrawn.
  claim if rules.is_valid(state) and result is some(feed) {
    every shown in feed.spans {
      every time: Moment {
        if shown.period.has(time) {
          (time >= shown.usable_until) == rules.withholds(state, name, time)
        }
      }
    }
  }

  // None that's usable before the next page is left out.
  claim if rules.is_valid(state) and result is some(feed) {
    every span: Span {
      every time: Moment {
        if rules.offers(state, name, span, time)
            and from <= time
            and (feed.next is not some(next) or time < next) {
          any shown in feed.spans { shows(shown, span) }
        }
      }
    }
  }

  claim if rules.is_valid(state) and result is some(feed) and feed.next is some(next) {
    next > from
  }

  // Just the withdrawn time is listed as unavailable.
  claim every time: Moment {
    if result is some(feed) and time >= from {
      is_withdrawn(feed.unavailable, time) == rules.withholds(state, name, time)
    }
  }

  state.satellites.read(name, satellite => {
    timeline = satellite.timeline
    found = state.spans_from(name, timeline, from, limit + 1)
    page = found.first_items(limit).map(span => view(span, timeline))
    Feed {
      revision: satellite.revision,
      spans: page.filter(span => span.usable_until > from),
      unavailable: timeline.withdrawals
        .filter(gone => gone.period.end > from)
        .sorted_by(gone => gone.period.start),
      next: if found.size > limit { found[limit - 1].period.end } else { none },
    }
  })
}

type Whereabouts = available(Motion) | unavailable(Absence)
Whereabouts is Json { tag = :member("status") }

type AbsenceReason = withdrawn | not_released
data Absence { reason: AbsenceReason, withdrawal: Withdrawal? = none }

// This is none for a satellite that isn't registered.
fn look_up(state: State, name: Str, time: Moment) -> Whereabouts? {
  claim (result is none) == (state.satellites.row(name) is none)
  claim (result is some(:unavailable(Absence { reason: :withdrawn, .. })))
    == rules.withholds(state, name, time)

  // A time that's released and not withdrawn is available, from the span that has it.
  claim every span: Span {
    if rules.is_valid(state) and rules.offers(state, name, span, time) {
      result is some(:available(motion)) and identical(motion, span.motion_at(time))
    }
  }

  // No other time is.
  claim if rules.is_valid(state) and result is some(:available(_)) {
    any span: Span { rules.offers(state, name, span, time) }
  }

  state.satellites.read(name, satellite => whereabouts(state, name, satellite.timeline, time))
}

fn whereabouts(state: State, name: Str, timeline: Timeline, time: Moment) -> Whereabouts {
  claim (result is :unavailable(Absence { reason: :withdrawn, .. }))
    == is_withdrawn(timeline.withdrawals, time)

  if timeline.withdrawal_at(time) is some(withdrawal) {
    return :unavailable(Absence { reason: :withdrawn, withdrawal })
  }

  match state.spans_from(name, timeline, time, 1) {
    [span] if span.period.has(time) => :available(span.motion_at(time))
    else => :unavailable(Absence { reason: :not_released })
  }
}

// An empty `at=` gets 400, for the same reason as `Window`'s `from=`.
data When { at: Moment? }
When is http.Query { null_is_none = false }
When is query.Parameters { names = ["at"] }

fn show_position(
  _: Anyone,
  request: Request,
  name: SatelliteName,
  _: Only<When>,
  when: When,
) -> Whereabouts {
  time = when.at else Clock.now()
  error.found(database.read(request, state => look_up(state, name, time)))
}
