// The library skips a query parameter that it doesn't know, so a mistaken request would get the
// answer to another. Each handler takes an `Only<Q>` or a `NoQuery`, which refuses it.
import error
import url
import server/http { Request }

// For a record that `is http.Query`, the names of its fields.
pub trait Parameters { const names: [Str] }

// A query that has no parameters but Q's.
pub type Only<Q> {}

pub Only<Q: Parameters> is http.Input {
  source = :query

  fn read(request: Request, _name: Str) -> Only<Q> {
    refuse_others(request, Q.names)
    Only {}
  }
}

pub type NoParameters {}
pub NoParameters is Parameters { names = [] }

pub type NoQuery = Only<NoParameters>

pub fn refuse_others(request: Request, names: [Str]) {
  (_, query) = request.target().cut('?')
  for given in url.parse_query(query else "") {
    if not names.has(given.name) {
      fail error.with_field(error.bad_request("this route has no such parameter"), given.name)
    }
  }
}
