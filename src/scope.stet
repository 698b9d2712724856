// Which titles a request to assign or free editions is about. Freeing can't be undone, so a request
// that isn't wholly understood is refused, where a list's filter would ignore the slip.
import error
import json { Json }
import url
import server/http
import ./access { TitleId }

pub data InAddress { title_id: TitleId? }
pub InAddress is http.Query { null_is_none = false }

pub data InBody { title_id: TitleId? }
pub InBody is Json { null_is_none = false }

// Returns the title that's named, or none if every title is meant. An empty body isn't JSON, so
// `body` is only read if `raw_body` has something in it.
pub fn named_title(
  request: http.Request,
  address: InAddress,
  raw_body: http.Body,
  body: http.Later<InBody>,
) -> TitleId? {
  refuse_other_names(request)
  if raw_body.bytes.is_empty() { return address.title_id }
  in_body = body.read().title_id else return address.title_id
  if address.title_id is some(in_address) and in_address != in_body {
    fail error.bad_request("The title_id in the address differs from the one in the body.")
  }

  in_body
}

// The library refuses an unknown name in a body, but skips one in an address.
fn refuse_other_names(request: http.Request) {
  (_, query) = request.target().cut('?')
  for param in url.parse_query(query else return) {
    if param.name != "title_id" {
      refusal = error.bad_request("the address takes only title_id", code: "unknown_name")
      fail error.with_field(refusal, param.name)
    }
  }
}
