// The routes by which a duty officer previews a draft and releases it.
import error
import json { Json }
import server/http { Request, Response, SignedIn }
import server/verbs { Verbs }
import ./access { Officer }
import ./breaks
import ./drafts
import ./fit { Errors, Fit, each_moment_has_a_span }
import ./maneuvers { ManeuverView }
import ./period { Period }
import ./query { NoQuery }
import ./rules
import ./splicing { Splice }
import ./state { database, Satellite, SatelliteName, Stamp, State }
import ./timeline { Problem, Timeline, is_releasable }
import ./tolerance { Join, Tolerance }

pub fn add_routes(edit router: http.Router<Text>) {
  router.read("GET /satellites/:name/drafts/:id/preview", preview)
  router.write("POST /satellites/:name/drafts/:id/release", release)
}

data SpanPreview { period: Period, errors: Errors }

data Preview is Json {
  revision: Int,
  problems: List<Problem>,
  tolerance: Tolerance,
  spans: List<SpanPreview>,
  joins: List<Join>,
  replaces: List<Period>,
  gaps: List<Period>,
  maneuvers: List<ManeuverView>,
  splice: Splice?,
}

fn preview(
  _: SignedIn<Text>,
  request: Request,
  name: SatelliteName,
  id: Str,
  _: NoQuery,
) -> Preview {
  now = Clock.now()
  database.read(request, state => {
    // Rule 8: it lists every maneuver whose withdrawn time the release would bring back.
    claim every maneuver: Text {
      every time: Moment {
        if succeeds
            and state.fits.row((name, id)) is some(offered)
            and offered.period().has(time)
            and state.maneuvers.row((name, maneuver)) is not none
            and rules.withholds_for(state, name, maneuver, time) {
          any shown in result.maneuvers { shown.id == maneuver }
        }
      }
    }

    fit = state.open_fit(name, id)
    Satellite { tolerance, timeline, revision } = state.satellite(name)
    short_break = breaks.first_short(state, name, timeline, fit.period())
    Preview {
      revision,
      problems: timeline.problems(fit, short_break, tolerance, now),
      tolerance,
      spans: fit.spans.map(span => SpanPreview {
        period: span.period,
        errors: fit.errors_of(span),
      }),
      joins: timeline.joins(fit),
      replaces: timeline.spans
        .map(span => span.period)
        .filter(period => period.overlaps(fit.period())),
      gaps: breaks.gaps_around(state, name, timeline, fit.period()),
      maneuvers: maneuvers_bearing_on(state, name, timeline, fit.period()),
      splice: state.open_draft(name, id).splice,
    }
  })
}

// The maneuvers that an officer has to know of before releasing a draft for this period.
fn maneuvers_bearing_on(
  state: State,
  name: Str,
  timeline: Timeline,
  period: Period,
) -> List<ManeuverView> {
  claim every gone in timeline.withdrawals {
    if gone.period.overlaps(period) and state.maneuvers.row((name, gone.maneuver)) is not none {
      any shown in result { shown.id == gone.maneuver }
    }
  }

  break_start = breaks.available_until(state, name, timeline, period.start)
  brought_back = timeline.withdrawals.filter(gone => gone.period.overlaps(period))
  undone = Set.of(brought_back.map(gone => gone.maneuver))

  var listed = List<ManeuverView>()
  rows = state.maneuvers.all().under(name).to_list()
  for done, ((_, id), maneuver) in rows {
    invariant every i in 0..done {
      if undone.has(rows[i].0.1) {
        any shown in listed { shown.id == rows[i].0.1 }
      }
    }

    start = maneuver.plan.start
    is_before_break = break_start is some(since) and start < since
    if undone.has(id) or (start < period.end and not is_before_break) {
      listed.push(maneuvers.view(id, maneuver))
    }
  }

  prove every id: Text {
    if undone.has(id) and state.maneuvers.row((name, id)) is not none {
      any shown in listed { shown.id == id }
    }
  }

  // Ids are in order of announcement, which the sort keeps for a tie.
  listed.sorted_by(shown => shown.plan.start)
}

// The revision from the preview, so that what's released is what the officer saw.
data Approval is Json { revision: Int }

fn release(
  officer: Officer,
  request: Request,
  name: SatelliteName,
  id: Str,
  _: NoQuery,
  approval: Approval,
) -> Response {
  database.write(request, officer.caller, (state, tx) => {
    // A draft that meets the rules isn't turned down.
    claim if rules.is_valid(old state) {
      succeeds
        == (rules.is_open(old state, name, id)
          and (old state).fits.row((name, id)) is some(offered)
          and (old state).satellites.row(name) is some(current)
          and current.revision == approval.revision
          and is_releasable(current.timeline, offered, current.tolerance, tx.now)
          and not rules.leaves_short_break(old state, name, offered.period()))
    }

    claim if succeeds { rules.releases(old state, state, name, id) }

    fit = state.open_fit(name, id)
    satellite = state.satellite(name)
    if satellite.revision != approval.revision {
      fail error.conflict(
        "the satellite has changed, so preview the draft again",
        code: "satellite_changed",
      )
    }

    publish(edit state, name, satellite, fit, tx.now) catch e { fail refusal(e) }
    http.json_of(200, drafts.view(id, state.close_for_good(name, id, :released, Stamp.of(tx))))
  })
}

// Releases a fit on a copy of the satellite, and saves that.
fn publish(edit state: State, name: Str, take satellite: Satellite, fit: Fit, now: Moment) {
  claim if rules.is_valid(old state)
      and identical((old state).satellites.row(name), some(old satellite)) {
    rules.receivers_never_jump(old state, state)
  }

  spec before = state
  spec starts_valid =
    rules.is_valid(state) and identical(state.satellites.row(name), some(satellite))
  period = fit.period()
  short_break = breaks.first_short(state, name, satellite.timeline, period)
  satellite.timeline.release(fit, short_break, satellite.tolerance, now)
  state.save_satellite(name, satellite)

  prove if starts_valid { rules.receivers_never_jump(before, state) } by {
    each_moment_has_a_span(fit)
    prove rules.spans_are_in_order(state, name)
    prove not rules.splits_span(before, name, period.start)
    prove not rules.splits_span(before, name, period.end)
    prove breaks.fills(before, state, name, period)
    prove breaks.joins_are_smooth(state, name, period)
    breaks.release_makes_no_jump(before, state, name, period)
  }
}

fn refusal(problem: Problem) -> error.Error {
  Problem { kind, time } = problem
  reason: error.Sentence = match kind {
    :already_begun => "the draft starts at {time}, and has to be released over a minute before"
    :splits_span => "the draft starts or ends at {time}, which is inside a released span"
    :position_out_of_tolerance => "the curve is too far from the position at {time}"
    :between_out_of_tolerance => "the span that starts at {time} may be too far off between its positions, so try shorter spans or more positions"
    :join_out_of_tolerance => "the jump at {time} is too large"
    :break_too_short => "the break that starts at {time} is shorter than a minute"
    :too_many_spans => "the satellite would have too many spans that haven't ended"
  }

  error.conflict(reason, code: "{kind}")
}
