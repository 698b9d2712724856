// Which titles a request to assign or free editions is about. Freeing can't be undone, so a request
// that isn't wholly understood is refused, where a list's filter would ignore the slip.
import error
import json { Json }
import server/http
import ./access { TitleId }
import ./address

pub data InAddress { title_id: TitleId? }
pub InAddress is http.Query { null_is_none = false }

pub data InBody { title_id: TitleId? }
pub InBody is Json { null_is_none = false }

// Returns the title that's named, or none if every title is meant. An empty body isn't JSON, so
// `body` is only read if `raw_body` has something in it.
pub fn named_title(
  request: http.Request,
  query: InAddress,
  raw_body: http.Body,
  body: http.Later<InBody>,
) -> TitleId? {
  if address.unknown_name(request, known: ["title_id"]) is some(name) {
    refusal = error.bad_request("the address takes only title_id", code: "unknown_name")
    fail error.with_field(refusal, name)
  }

  if raw_body.bytes.is_empty() { return query.title_id }
  in_body = body.read().title_id else return query.title_id
  if query.title_id is some(in_address) and in_address != in_body {
    fail error.bad_request("The title_id in the address differs from the one in the body.")
  }

  in_body
}
