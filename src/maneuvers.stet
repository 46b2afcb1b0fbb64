// The routes by which a duty officer announces maneuvers.
import error
import json { Json }
import server/http { Created, Request, Response, SignedIn }
import server/verbs { Verbs }
import ./access { Officer }
import ./drafts { Paging }
import ./period { Period }
import ./state { database, Maneuver, Plan, SatelliteName, Stamp, State }
import ./timeline { Timeline }

pub fn add_routes(edit router: http.Router<Text>) {
  router.write("POST /satellites/:name/maneuvers", announce)
  router.read("GET /satellites/:name/maneuvers", list)
}

data ManeuverView is Json { id: Text, plan: Plan, announced: Stamp, withdrawn: Period? }

fn view(id: Str, maneuver: Maneuver) -> ManeuverView {
  Maneuver { plan, announced, withdrawn } = maneuver
  ManeuverView { id, plan, announced, withdrawn }
}

fn announce(officer: Officer, request: Request, name: SatelliteName, plan: Plan) -> Response {
  database.write(request, officer.caller, (state, tx) => {
    tx.allow_when_full()  // Withdrawing wrong positions is worth the store's reserve.
    var satellite = state.satellite(name)
    if plan.start < tx.now {
      fail error.conflict("a maneuver can't start in the past", code: "already_begun")
    }

    id = tx.new_id()
    var maneuver = Maneuver { plan, announced: Stamp.of(tx) }
    if affected_period(state, name, satellite.timeline, plan) is some(affected) {
      maneuver.withdrawn = satellite.timeline.withdraw(affected, id, tx.now)
    }

    state.save_satellite(name, satellite)
    state.maneuvers.insert((name, id), maneuver)
    void_drafts(edit state, name, plan.start, maneuver.announced)
    Created(view(id, maneuver)).respond()
  })
}

// A plan with no end affects all that has been released after its start, which may be nothing.
fn affected_period(state: State, name: Str, timeline: Timeline, plan: Plan) -> Period? {
  var end = plan.end else timeline.spans.last()?.period.end else plan.start

  // If the clock has been set back, spans that were archived can lie ahead again.
  for span in state.ended_spans.all().under(name).after((name, plan.start)).values() {
    if plan.end is not some(time) or span.period.start < time { end = max(end, span.period.end) }
  }

  if plan.start < end { Period { start: plan.start, end } } else { none }
}

// An open draft may have been predicted without the maneuver, so it can't cover the time after it.
fn void_drafts(edit state: State, name: Str, start: Moment, stamp: Stamp) {
  claim if succeeds {
    every id: Text {
      if state.open_fits.row((name, id)) is not none {
        state.drafts.row((name, id)) is some(draft) and draft.period.end <= start
      }
    }
  }

  keys = state.open_fits.all().under(name).keys()
  for done, (_, id) in keys {
    invariant every other: Text {
      if state.open_fits.row((name, other)) is not none {
        (any i in done..keys.size { keys[i].1 == other })
          or (state.drafts.row((name, other)) is some(draft) and draft.period.end <= start)
      }
    }

    if state.open_draft(name, id).period.end > start {
      _ = state.close_draft(name, id, :voided, stamp)
    }
  }
}

data ManeuverPage is Json { maneuvers: List<ManeuverView>, next: Text? }

fn list(_: SignedIn<Text>, request: Request, name: SatelliteName, paging: Paging) -> ManeuverPage {
  database.read(request, state => {
    if not state.satellites.has(name) { fail error.not_found() }
    newest_first = state.maneuvers.all().under(name).reversed()
    page = newest_first.page(paging.cursor, 100, ((_, id), maneuver) => some(view(id, maneuver)))
    ManeuverPage { maneuvers: page.items, next: page.next }
  })
}
