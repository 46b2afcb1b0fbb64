// How staff page through a satellite's drafts or maneuvers.
import error
import server/http
import server/store
import ./query
import ./state { State }

const page_size = 100

pub data Paging is http.Query { cursor: Text = "" }
pub Paging is query.Parameters { names = ["cursor"] }

// `rows` is one of the state's tables. Its keys are a satellite's name and an id, and ids are in
// the order that they were made in.
pub fn Paging.newest_first<Row: Copy + Owned, View: Owned>(
  self,
  state: State,
  rows: store.Table<(Text, Text), Row>,
  name: Str,
  view: fn(Str, Row) -> View,
) -> store.Page<View> {
  if not state.satellites.has(name) { fail error.not_found() }
  rows.all().under(name).reversed().page(@cursor, page_size, ((_, id), row) => some(view(id, row)))
}
