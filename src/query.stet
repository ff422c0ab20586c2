// A stricter reading of query strings than the library's.
import error
import format
import url
import server/http { Request }

// The names that a query of this type may have. They follow its fields, as they're spelled in a
// URL.
pub const names_in<T: http.Query>: List<Str> = format.names_of<T, http.InQuery>()

// The library ignores a name that it doesn't know, which would turn a misspelled condition into no
// condition at all.
pub fn refuse_unknown_names(request: Request, known: [Str]) {
  text = request.target().cut('?').1 else return
  for param in url.parse_query(text) {
    error.check(
      known.has(param.name),
      "the query has a name that this route doesn't know",
      "unknown_name",
    )
  }
}
