// What the paged lists have in common. A list's handler takes a `Query`, and its route is added by
// `add_query` or `add_read`.
import error
import format
import url
import server/db { Tx }
import server/http
import server/owned
import server/verbs { Route, Verbs }
import ./access { Bearer, Reader }

// The largest `limit`, which is also what a list goes by if it's given none.
pub const page_size = 100

// A list's query string. Its fields are read in order, as a handler's parameters would be, so an
// unknown parameter is reported ahead of a bad value.
pub data Query<Filter = NoFilter, Paging = owned.Wanted<page_size>> {
  nothing_else: Only<Filter, Paging>,
  filter: Filter,
  paging: Paging,
}

pub data NoFilter is http.Query {}

// Like `router.query`, for a list.
pub inline fn add_query<Filter: http.Query + http.Input, Paging: http.Query + http.Input, R: http.Reply + Owned>(
  edit router: http.Router<Bearer>,
  route: Route<http.Reads, Bearer, Reader, Query<Filter, Paging>, R>,
  list: fn(Reader, edit Tx, Query<Filter, Paging>) -> R fails error.Error,
) {
  from list

  router.query(route, (reader: Reader, edit tx: Tx, ..query) => list(reader, edit tx, query))
}

// Like `router.read`, for a list that sends just one statement.
pub inline fn add_read<Filter: http.Query + http.Input, Paging: http.Query + http.Input, R: http.Reply + Owned>(
  edit router: http.Router<Bearer>,
  route: Route<http.Reads, Bearer, Reader, Query<Filter, Paging>, R>,
  list: fn(Reader, Query<Filter, Paging>) -> R fails error.Error,
) {
  from list

  router.read(route, (reader: Reader, ..query) => list(reader, query))
}

const names_in<T: http.Query>: List<Str> = format.names_of<T, http.InQuery>()

// The library ignores a query parameter that no input reads, so a misspelled filter would give the
// whole list. Reading this gives 400 for one that isn't a field of either record.
pub type Only<Filter, Paging> {}

pub Only<Filter: http.Query, Paging: http.Query> is http.Input {
  source = :request

  fn read(request: http.Request, _name: Str) -> Only<Filter, Paging> {
    (_, query) = request.target().cut('?')
    for param in url.parse_query(query else "") {
      if not (names_in<Filter>.has(param.name) or names_in<Paging>.has(param.name)) {
        fail error.with_field(error.bad_request("isn't a parameter of this list"), param.name)
      }
    }

    Only {}
  }
}
