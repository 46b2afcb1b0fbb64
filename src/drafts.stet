// The routes by which staff keep track of the drafts.
import json { Json }
import server/http { Request, Response, SignedIn }
import server/verbs { Verbs }
import ./paging { Paging }
import ./period { Period }
import ./query { NoQuery, Only }
import ./rules
import ./splicing { Splice }
import ./state { database, Draft, DraftStatus, SatelliteName, Stamp }

pub fn add_routes(edit router: http.Router<Text>) {
  router.read("GET /satellites/:name/drafts", list)
  router.read("GET /satellites/:name/drafts/:id", show)
  router.write("DELETE /satellites/:name/drafts/:id", discard)
  router.write("POST /satellites/:name/drafts/:id/restore", restore)
}

pub data DraftView is Json {
  id: Text,
  status: DraftStatus,
  period: Period,
  uploaded: Stamp,
  closed: Stamp?,
  splice: Splice?,
}

pub fn view(id: Str, draft: Draft) -> DraftView {
  Draft { status, period, uploaded, closed, splice } = draft
  DraftView { id, status, period, uploaded, closed, splice }
}

data DraftPage is Json { drafts: List<DraftView>, next: Text? }

fn list(
  _: SignedIn<Text>,
  request: Request,
  name: SatelliteName,
  _: Only<Paging>,
  paging: Paging,
) -> DraftPage {
  page = database.read(request, state => paging.newest_first(state, state.drafts, name, view))
  DraftPage { drafts: page.items, next: page.next }
}

fn show(
  _: SignedIn<Text>,
  request: Request,
  name: SatelliteName,
  id: Str,
  _: NoQuery,
) -> DraftView {
  view(id, database.read(request, state => state.draft(name, id)))
}

fn discard(
  staff: SignedIn<Text>,
  request: Request,
  name: SatelliteName,
  id: Str,
  _: NoQuery,
) -> Response {
  database.write(request, staff, (state, tx) => {
    tx.allow_when_full()
    state.discard_draft(name, id, Stamp.of(tx))
    http.empty(204)
  })
}

fn restore(
  staff: SignedIn<Text>,
  request: Request,
  name: SatelliteName,
  id: Str,
  _: NoQuery,
) -> Response {
  database.write(request, staff, (state, _) => {
    // A draft that still has its chance is turned down just if there's no room for it.
    claim if rules.is_valid(old state) {
      succeeds
        == (rules.can_restore(old state, name, id) and (old state).open_draft_ids(name).size < 50)
    }

    claim if succeeds { rules.is_open(state, name, id) }

    http.json_of(200, view(id, state.restore_draft(name, id)))
  })
}
