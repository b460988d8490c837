// The library ignores a name that a query's record doesn't have, so a mistyped one would get the
// answer to another question.
import error
import format
import url
import server/http

// An input that refuses a query with any name that's not one of T's fields. Inputs are read in
// order, so it goes before those from the path, which may get 404.
pub data OnlyNamesOf<T> {}

pub OnlyNamesOf<T: http.Query> is http.Input {
  source = :request
  fn read(request: http.Request, _name: Str) -> OnlyNamesOf<T> {
    names = format.names_of<T, http.InQuery>() catch _ { panic("a query is a record") }
    (_, query) = request.target().cut('?')
    for param in url.parse_query(query else "") {
      if not names.has(param.name) {
        fail error.with_field(error.bad_request("this route doesn't take it"), param.name)
      }
    }

    OnlyNamesOf {}
  }
}
