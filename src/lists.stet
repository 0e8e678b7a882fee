// What a route that returns a list reads from its query.
import error
import url
import server/db
import server/http
import server/owned

pub type Paging = owned.Wanted<100>

// Returns the page that's asked for. It refuses any parameter but `limit`, `after` and `others`,
// since ignoring a condition would list every row as if it matched.
pub fn wanted_page(request: http.Request, paging: Paging, others: [Str] = []) -> db.PageRequest {
  (_, query) = request.target().cut('?')
  for parameter in url.parse_query(query else "") {
    if parameter.name is "limit" | "after" or others.has(parameter.name) { continue }
    refusal = error.bad_request("isn't a parameter of this list", code: "unknown_name")
    fail error.with_field(refusal, parameter.name)
  }

  paging.page()
}
