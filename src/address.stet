// The library refuses an unknown name in a body, but skips one in an address. A route whose work
// can't be undone asks here, so that it can refuse a request that it doesn't wholly understand.
import url
import server/http

// Returns the first name after the address's `?` that isn't one of `known`.
pub fn unknown_name(request: http.Request, known: [Str]) -> Text? {
  (_, query) = request.target().cut('?')
  url.parse_query(try query).first_where(param => not known.has(param.name))?.name
}
