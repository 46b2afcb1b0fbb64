// The routes that list and register satellites, and set their tolerances.
import json { Json }
import server/http { Anyone, Request, Response }
import server/verbs { Verbs }
import ./access { Officer }
import ./query { NoQuery }
import ./state { database, Satellite, SatelliteName }
import ./timeline { Timeline }
import ./tolerance { Tolerance }

pub fn add_routes(edit router: http.Router<Text>) {
  router.read("GET /satellites", list)
  router.write("PUT /satellites/:name", put)
}

data SatelliteSettings is Json { tolerance: Tolerance }
data SatelliteView is Json { name: Text, tolerance: Tolerance }

data Constellation is Json { satellites: List<SatelliteView> }

fn list(_: Anyone, request: Request, _: NoQuery) -> Constellation {
  satellites = database.read(request, state => {
    state.satellites.all()
      .map(row => SatelliteView { name: row.key(), tolerance: row.value().tolerance })
  })

  Constellation { satellites }
}

fn put(
  officer: Officer,
  request: Request,
  name: SatelliteName,
  _: NoQuery,
  given: SatelliteSettings,
) -> Response {
  database.write(request, officer.caller, (state, _) => {
    tolerance = given.tolerance
    status: u16 = if state.satellites.has(name) { 200 } else { 201 }
    known = state.satellites.get(name)
      else Satellite { tolerance, timeline: Timeline(), revision: 0 }
    state.save_satellite(name, Satellite { ..known, tolerance })
    http.json_of(status, SatelliteView { name, tolerance })
  })
}
