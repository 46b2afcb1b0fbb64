// The routes by which a duty officer announces maneuvers, and staff list them.
import json { Json }
import server/http { Created, Request, Response, SignedIn }
import server/verbs { Verbs }
import ./access { Officer }
import ./announcing { announce }
import ./paging { Paging }
import ./period { Period }
import ./query { NoQuery, Only }
import ./state { database, Maneuver, Plan, SatelliteName, Stamp }

pub fn add_routes(edit router: http.Router<Text>) {
  router.write("POST /satellites/:name/maneuvers", post)
  router.read("GET /satellites/:name/maneuvers", list)
}

pub data ManeuverView is Json { id: Text, plan: Plan, announced: Stamp, withdrawn: Period? }

pub fn view(id: Str, maneuver: Maneuver) -> ManeuverView {
  Maneuver { plan, announced, withdrawn } = maneuver
  ManeuverView { id, plan, announced, withdrawn }
}

fn post(
  officer: Officer,
  request: Request,
  name: SatelliteName,
  _: NoQuery,
  plan: Plan,
) -> Response {
  database.write(request, officer.caller, (state, tx) => {
    tx.allow_when_full()  // Withdrawing wrong positions is worth the store's reserve.
    id = tx.new_id()
    Created(view(id, announce(edit state, name, id, plan, Stamp.of(tx)))).respond()
  })
}

data ManeuverPage is Json { maneuvers: List<ManeuverView>, next: Text? }

fn list(
  _: SignedIn<Text>,
  request: Request,
  name: SatelliteName,
  _: Only<Paging>,
  paging: Paging,
) -> ManeuverPage {
  page = database.read(request, state => paging.newest_first(state, state.maneuvers, name, view))
  ManeuverPage { maneuvers: page.items, next: page.next }
}
