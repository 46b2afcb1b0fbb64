// The route by which an analyst uploads a prediction, which is fitted and saved as a draft.
import error
import json { Json }
import server/http { Created, Request, Response }
import server/verbs { Verbs }
import ./access { Analyst }
import ./cutting { Unfittable, min_steps }
import ./drafts
import ./fit { Fit }
import ./least_squares { Degree }
import ./period { ExactTime, PublishableTime }
import ./placement
import ./query { NoQuery }
import ./smoothing { Prediction }
import ./span { Vector }
import ./splicing { Splice, Spliced }
import ./state { database, Draft, Satellite, SatelliteName, Stamp }
import ./tolerance { Sample }

const max_positions = 50_000

// Unless a splice says otherwise, it leaves the officer this long to preview it.
const time_to_preview = 15m

pub fn add_routes(edit router: http.Router<Text>) {
  router.with(http.Options { max_body: 16 << 20, cpu: 5s }, group => {
    group.write("POST /satellites/:name/drafts", upload)
  })
}

// In meters. The limit is far beyond the Moon, and keeps a fit's arithmetic finite.
type Coordinate = F64 where -1e10 <= it <= 1e10
type SpanSeconds = Int where it >= 1

data Position { time: ExactTime, x: Coordinate, y: Coordinate, z: Coordinate }
type Positions = List<Position> where it.size <= max_positions
data SpliceOptions { not_before: PublishableTime? = none }

data Upload is Json {
  positions: Positions,
  span_seconds: SpanSeconds = 7200,
  degree: Degree = 10,
  splice: SpliceOptions? = none,
}

fn Upload.prediction(self) -> Prediction {
  claim result.samples.size == @positions.size
  claim every i, given in @positions {
    Sample { time, position: at } = result.samples[i]
    time == given.time.moment and identical((at.x, at.y, at.z), (given.x, given.y, given.z))
  }

  Prediction {
    samples: @positions.map(at => Sample {
      time: at.time.moment,
      position: Vector { x: at.x, y: at.y, z: at.z },
    }),
    span_length: Duration.from_seconds(@span_seconds),
    degree: @degree,
  }
}

fn Upload.fit(self, satellite: Satellite) -> Fit {
  // A position that was dropped or moved here would never be held to the tolerance.
  claim if succeeds {
    every given in @positions {
      any sample in result.samples {
        at = sample.position
        sample.time == given.time.moment
          and identical((at.x, at.y, at.z), (given.x, given.y, given.z))
      }
    }
  }

  Satellite { tolerance, timeline, revision: _ } = satellite
  smoothing.propose(@prediction(), tolerance, period => timeline.neighbors(period)) catch e {
    fail refusal(e, @degree)
  }
}

fn Upload.fit_spliced(
  self,
  request: Request,
  name: Str,
  satellite: Satellite,
  now: Moment,
) -> Spliced {
  prediction = @prediction()
  cutting.check_count_and_order(prediction.samples, @degree) catch e { fail refusal(e, @degree) }

  not_before = @splice?.not_before else now + time_to_preview
  found = database.read(request, state => {
    placement.widest_period(state, name, satellite.timeline, prediction.samples, not_before, now)
  })

  widest = found else fail error.new(
    422,
    "the positions have no place to start that's before a place to end",
    code: "nothing_to_splice",
  )

  request.compute(() => {
    splicing.best_draft(prediction, widest, satellite, now) catch e { fail refusal(e, @degree) }
  })
}

fn upload(
  analyst: Analyst,
  request: Request,
  name: SatelliteName,
  _: NoQuery,
  given: Upload,
) -> Response {
  satellite = database.read(request, state => state.satellite(name))
  revision = satellite.revision
  now = Moment.from_ms(Clock.now().ms())  // in whole milliseconds, as `tx.now` is
  (fit, splice): (Fit, Splice?) = if given.splice is none {
    (request.compute(() => given.fit(satellite)), none)
  } else {
    spliced = given.fit_spliced(request, name, satellite, now) catch e {
      // The same splice may have been accepted earlier. Only `write` gives a retry that reply.
      return database.write(request, analyst.caller, (_, _) => fail e)
    }

    (spliced.fit, some(spliced.splice))
  }

  database.write(request, analyst.caller, (state, tx) => {
    claim if succeeds { (old state).satellites.row(name)?.revision == revision }

    // The fit is saved whole, since a release only checks the positions that it finds there.
    claim if succeeds {
      any id: Text {
        (old state).fits.row((name, id)) is none
          and state.fits.row((name, id)) is some(saved)
          and identical(saved, fit)
      }
    }

    // Without this, a maneuver that was announced during the fit wouldn't void the draft.
    if state.satellite(name).revision != revision {
      fail error.conflict(
        "the satellite changed during the upload, so send it again",
        code: "satellite_changed",
      )
    }

    // A fit can take seconds, so a splice is stamped with the time that it was placed at (rule 9).
    uploaded = if splice is none { Stamp.of(tx) } else { Stamp { by: tx.user_id, at: now } }
    id = tx.new_id()
    draft = Draft { period: fit.period(), uploaded, splice }
    state.add_draft(name, id, draft, fit)
    Created(drafts.view(id, draft)).respond()
  })
}

fn refusal(reason: Unfittable, degree: Degree) -> error.Error {
  match reason {
    :too_few => error.new(
      422,
      "degree {degree} needs at least {min_steps(degree) + 1} positions",
      code: "too_few_positions",
    )
    :out_of_order(time) => error.new(
      422,
      "the position at {time} isn't later than the one before it",
      code: "out_of_order",
    )
    :too_sparse(period) => error.new(
      422,
      "the span from {period.start} to {period.end} needs positions at most 1/{min_steps(degree)} of its length apart",
      code: "too_sparse",
    )
  }
}
