// Reads a route's query string. The library ignores a name that it doesn't know, and takes a blank
// for none, so a misspelled question would get another's answer.
import error
import format
import url
import server/http { Request }

// An unknown name is refused first, since it may be why a required one is missing.
pub fn read<Q: http.Query + Owned + http.Input>(request: Request, sent: http.Later<Q>) -> Q {
  names = format.names_of<Q, http.InQuery>() catch _ { panic("a query is a plain record") }
  refuse_all_but(request, names)
  sent.read()
}

// For a route that takes no query.
pub fn refuse_any(request: Request) { refuse_all_but(request, []) }

fn refuse_all_but(request: Request, names: [Str]) {
  (_, query) = request.target().cut('?')
  for param in url.parse_query(query else "") {
    if not names.has(param.name) {
      fail error.with_field(error.bad_request("isn't a name that this route takes"), param.name)
    }
  }
}

// Returns a field that may be left out, but not sent blank. A blank is read as `some(none)`.
pub fn unless_blank<T: Copy>(name: Str, field: T??) -> T? {
  error.check_field(name, try field, "can't be blank")
}
