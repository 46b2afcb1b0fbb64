// The routes by which a duty officer previews a draft and releases it.
import error
import json { Json }
import server/http { Request, Response, SignedIn }
import server/verbs { Verbs }
import ./access { Officer }
import ./drafts
import ./fit { Errors }
import ./period { Period }
import ./rules
import ./state { database, Satellite, SatelliteName, Stamp }
import ./timeline { Problem, is_releasable }
import ./tolerance { Join, Tolerance }

pub fn add_routes(edit router: http.Router<Text>) {
  router.read("GET /satellites/:name/drafts/:id/preview", preview)
  router.write("POST /satellites/:name/drafts/:id/release", release)
}

data SpanPreview { period: Period, errors: Errors }

data Preview is Json {
  revision: Int,
  problems: List<Problem>,
  tolerance: Tolerance,
  spans: List<SpanPreview>,
  joins: List<Join>,
  replaces: List<Period>,
  gaps: List<Period>,
}

fn preview(_: SignedIn<Text>, request: Request, name: SatelliteName, id: Str) -> Preview {
  now = Clock.now()
  database.read(request, state => {
    fit = state.open_fit(name, id)
    Satellite { tolerance, timeline, revision } = state.satellite(name)
    Preview {
      revision,
      problems: timeline.problems(fit, tolerance, now),
      tolerance,
      spans: fit.spans.map(span => SpanPreview {
        period: span.period,
        errors: fit.errors_of(span),
      }),
      joins: timeline.joins(fit),
      replaces: timeline.spans
        .map(span => span.period)
        .filter(period => period.overlaps(fit.period())),
      gaps: timeline.gaps_around(fit.period(), state.last_archived(name)),
    }
  })
}

// The revision from the preview, so that what's released is what the officer saw.
data Approval is Json { revision: Int }

fn release(
  officer: Officer,
  request: Request,
  name: SatelliteName,
  id: Str,
  approval: Approval,
) -> Response {
  database.write(request, officer.caller, (state, tx) => {
    // A draft that meets the rules isn't turned down.
    claim if rules.fits_match_drafts(old state) {
      succeeds
        == ((old state).open_fits.row((name, id)) is some(offered)
          and (old state).satellites.row(name) is some(current)
          and current.revision == approval.revision
          and is_releasable(current.timeline, offered, current.tolerance, tx.now))
    }

    claim if succeeds { rules.releases(old state, state, name, id) }

    fit = state.open_fit(name, id)
    var satellite = state.satellite(name)
    if satellite.revision != approval.revision {
      fail error.conflict(
        "the satellite has changed, so preview the draft again",
        code: "satellite_changed",
      )
    }

    satellite.timeline.release(fit, satellite.tolerance, tx.now) catch e { fail refusal(e) }
    state.save_satellite(name, satellite)
    http.json_of(200, drafts.view(id, state.close_draft(name, id, :released, Stamp.of(tx))))
  })
}

fn refusal(problem: Problem) -> error.Error {
  Problem { kind, time } = problem
  reason: error.Sentence = match kind {
    :already_begun => "the draft starts at {time}, and has to be released over a minute before"
    :splits_span => "the draft starts or ends at {time}, which is inside a released span"
    :position_out_of_tolerance => "the curve is too far from the position at {time}"
    :join_out_of_tolerance => "the jump at {time} is too large"
    :too_many_spans => "the satellite would have too many spans that haven't ended"
  }

  error.conflict(reason, code: "{kind}")
}
