// The library ignores a query's unknown names, so a misspelt filter would get the figures for
// everything. A route that takes a query takes it as a `Later`, and reads it here.
import error
import format
import url
import server/http { Later, Request }

// Fails with 400 if the query has any names that aren't fields of T, and says which.
pub fn read<T: http.Query + http.Input>(request: Request, sent: Later<T>) -> T {
  known = format.names_of<T, http.InQuery>() catch _ { panic("a query is a plain record") }
  (_, query) = request.target().cut('?')
  names = url.parse_query(query else "").map(param => param.name)
  unknown = names.filter(name => not known.has(name))
  if not unknown.is_empty() {
    refusal = error.bad_request("can't be in this route's query", code: "unknown_name")
    fail error.with_field(refusal, unknown.join(", "))
  }

  sent.read()
}
