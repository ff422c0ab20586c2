// A stricter reading of query strings than the library's.
import error
import url
import server/http { Request }

// The library ignores a name that it doesn't know, which would turn a misspelled condition into no
// condition at all.
pub fn refuse_unknown_names(request: Request, known: [Str]) {
  text = request.target().cut('?').1 else return
  for param in url.parse_query(text) {
    error.check(
      known.has(param.name),
      "the query has a name that this route doesn't know",
      "unknown_name",
    )
  }
}
