// What the paged lists have in common.
import error
import format
import url
import server/http

// The filter of a list that has none.
pub data NoFilter is http.Query {}

const names_in<T: http.Query>: List<Str> = format.names_of<T, http.InQuery>()

// The library ignores a query parameter that no input reads, so a misspelled filter would give the
// whole list. A handler that takes this gives 400 for one that isn't a field of either record.
pub type Only<Filter, Paging> {}

pub Only<Filter: http.Query, Paging: http.Query> is http.Input {
  source = :request

  fn read(request: http.Request, _name: Str) -> Only<Filter, Paging> {
    (_, query) = request.target().cut('?')
    for param in url.parse_query(query else "") {
      if not (names_in<Filter>.has(param.name) or names_in<Paging>.has(param.name)) {
        fail error.with_field(error.bad_request("isn't a parameter of this list"), param.name)
      }
    }

    Only {}
  }
}
