// The route by which an analyst uploads a prediction, which is fitted and saved as a draft.
import error
import json { Json }
import server/http { Created, Request, Response }
import server/saved_state { Tx }
import server/verbs { Verbs }
import ./access { Analyst }
import ./cutting { Unfittable, min_steps }
import ./drafts { DraftView }
import ./fit { Fit }
import ./least_squares { Degree }
import ./period { ExactTime, Period, PublishableTime }
import ./placement
import ./query { NoQuery }
import ./smoothing { Prediction }
import ./span { Vector }
import ./splicing { Splice }
import ./state { database, Draft, Satellite, SatelliteName, Stamp, State }
import ./timeline { Timeline }
import ./tolerance { Sample }

const max_positions = 50_000

// Unless a splice says otherwise, it leaves the officer this long to preview it.
const time_to_preview = 15m

pub fn add_routes(edit router: http.Router<Text>) {
  router.with(http.Options { max_body: 16 << 20, cpu: 5s }, group => {
    group.write("POST /satellites/:name/drafts", upload)
  })
}

// In meters. The limit is far beyond the Moon, and keeps a fit's arithmetic finite.
type Coordinate = F64 where -1e10 <= it <= 1e10
type SpanSeconds = Int where it >= 1

data Position { time: ExactTime, x: Coordinate, y: Coordinate, z: Coordinate }
type Positions = List<Position> where it.size <= max_positions
data SpliceOptions { not_before: PublishableTime? = none }

data Upload is Json {
  positions: Positions,
  span_seconds: SpanSeconds = 7200,
  degree: Degree = 10,
  splice: SpliceOptions? = none,
}

fn Upload.prediction(self) -> Prediction {
  claim result.samples.size == @positions.size
  claim every i, given in @positions {
    Sample { time, position: at } = result.samples[i]
    time == given.time.moment and identical((at.x, at.y, at.z), (given.x, given.y, given.z))
  }

  Prediction {
    samples: @positions.map(at => Sample {
      time: at.time.moment,
      position: Vector { x: at.x, y: at.y, z: at.z },
    }),
    span_length: Duration.from_seconds(@span_seconds),
    degree: @degree,
  }
}

fn Upload.fit(self, satellite: Satellite) -> Fit {
  // A position that was dropped or moved here would never be held to the tolerance.
  claim if succeeds {
    every given in @positions {
      any sample in result.samples {
        at = sample.position
        sample.time == given.time.moment
          and identical((at.x, at.y, at.z), (given.x, given.y, given.z))
      }
    }
  }

  Satellite { tolerance, timeline, revision: _ } = satellite
  smoothing.propose(@prediction(), tolerance, period => timeline.neighbors(period)) catch e {
    fail refusal(e, @degree)
  }
}

// A fitted upload, ready to be saved. Only a splice has the last two fields.
data Proposal { fit: Fit, splice: Splice? = none, placed_at: Moment? = none }

// A splice that was accepted earlier may have no place by now. So its refusal is held back until
// the write, which gives a retry its first reply instead (rule 12).
type Outcome = fitted(Proposal) | refused(error.Error)

fn upload(
  analyst: Analyst,
  request: Request,
  name: SatelliteName,
  _: NoQuery,
  given: Upload,
) -> Response {
  // Fitting can take seconds, so it goes by this copy, and other writes carry on meanwhile.
  satellite = database.read(request, state => state.satellite(name))
  revision = satellite.revision
  outcome = match given.splice {
    none => Outcome.fitted(Proposal { fit: request.compute(() => given.fit(satellite)) })
    some(options) => try_splice(request, name, satellite, given.prediction(), options)
  }

  database.write(request, analyst.caller, (state, tx) => {
    claim if succeeds { (old state).satellites.row(name)?.revision == revision }

    // The fit is saved whole, since a release only checks the positions that it finds there.
    claim if succeeds {
      outcome is :fitted(proposed) and any id: Text {
        (old state).fits.row((name, id)) is none
          and state.fits.row((name, id)) is some(saved)
          and identical(saved, proposed.fit)
      }
    }

    match outcome {
      :fitted(proposal) =>
        Created(save_draft(edit state, edit tx, name, revision, proposal)).respond()
      :refused(e) => fail e
    }
  })
}

// The clock is read once, before the fit. The default `not_before`, what counts as begun and the
// draft's stamp all go by that time (rule 9).
fn try_splice(
  request: Request,
  name: Str,
  satellite: Satellite,
  prediction: Prediction,
  options: SpliceOptions,
) -> Outcome {
  now = Moment.from_ms(Clock.now().ms())  // in whole milliseconds, as `tx.now` is
  not_before = options.not_before else now + time_to_preview

  // The store is only read for the archive. If that has grown since the satellite was copied, then
  // its revision has too, and the draft won't be saved.
  widest = database.read(request, state => {
    place(state, name, satellite.timeline, prediction, not_before, now)
  }) catch e {
    return :refused(e)
  }

  proposal = request.compute(() => fit_in_place(prediction, widest, satellite, now)) catch e {
    return :refused(e)
  }

  :fitted(proposal)
}

fn place(
  state: State,
  name: Str,
  timeline: Timeline,
  prediction: Prediction,
  not_before: Moment,
  now: Moment,
) -> Period {
  Prediction { samples, degree, span_length: _ } = prediction
  cutting.check_count_and_order(samples, degree) catch e { fail refusal(e, degree) }
  placement.widest_period(state, name, timeline, samples, not_before, now) else fail error.new(
    422,
    "the positions have no place to start that's before a place to end",
    code: "nothing_to_splice",
  )
}

fn fit_in_place(
  prediction: Prediction,
  widest: Period,
  satellite: Satellite,
  now: Moment,
) -> Proposal {
  spliced = splicing.best_draft(prediction, widest, satellite, now) catch e {
    fail refusal(e, prediction.degree)
  }

  Proposal { fit: take spliced.fit, splice: spliced.splice, placed_at: now }
}

// `revision` is that of the satellite that the proposal was fitted to.
fn save_draft(
  edit state: State,
  edit tx: Tx,
  name: Str,
  revision: Int,
  proposal: Proposal,
) -> DraftView {
  // Without this, a maneuver that was announced during the fit wouldn't void the draft.
  if state.satellite(name).revision != revision {
    fail error.conflict(
      "the satellite changed during the upload, so send it again",
      code: "satellite_changed",
    )
  }

  Proposal { fit, splice, placed_at } = proposal
  uploaded = Stamp { by: tx.user_id, at: placed_at else tx.now }
  id = tx.new_id()
  draft = Draft { period: fit.period(), uploaded, splice }
  state.add_draft(name, id, draft, fit)
  drafts.view(id, draft)
}

fn refusal(reason: Unfittable, degree: Degree) -> error.Error {
  match reason {
    :too_few => error.new(
      422,
      "degree {degree} needs at least {min_steps(degree) + 1} positions",
      code: "too_few_positions",
    )
    :out_of_order(time) => error.new(
      422,
      "the position at {time} isn't later than the one before it",
      code: "out_of_order",
    )
    :too_sparse(period) => error.new(
      422,
      "the span from {period.start} to {period.end} needs positions at most 1/{min_steps(degree)} of its length apart",
      code: "too_sparse",
    )
  }
}
