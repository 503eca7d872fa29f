// The library ignores a query's unknown names, so a misspelt filter would get the figures for
// everything. A route that takes a query takes it as a `Later`, and reads it here.
import error
import format
import url
import server/http { Later, Request }

pub type PageSize = Int where 1 <= it <= 200

// The query of a long list. `from` is the `next` of the page before. The store takes anything
// else for the first page.
pub data WantedPage is http.Query { from: Text = "", limit: PageSize = 50 }

// Fails with 400 if the query has any names that aren't fields of T, and says which.
pub fn read<T: http.Query + http.Input>(request: Request, sent: Later<T>) -> T {
  known = format.names_of<T, http.InQuery>() catch _ { panic("a query is a plain record") }
  (_, query) = request.target().cut('?')
  names = url.parse_query(query else "").map(param => param.name)
  unknown = names.filter(name => not known.has(name))
  if not unknown.is_empty() {
    refusal = error.bad_request("can't be in this route's query", code: "unknown_name")
    fail error.with_field(refusal, unknown.join(", "))
  }

  sent.read()
}
