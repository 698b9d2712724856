// Each kind of record, for the scenes that try them all. They're of good copies of edition 1, at
// North or in its class 1.
import ./scene { algebra, books, north }

pub table Kind    | path: Str               | more: Str             | is_for_office: Bool {
  receipt         | "/schools/1/receipts"   | ""                    | true
  transfer        | "/schools/1/transfers"  | `"to_school_id":2`    | true
  lost_from_shelf | "/schools/1/write-offs" | `"reason":"lost"`     | false
  handout         | "/classes/1/handouts"   | ""                    | false
  returned_good   | "/classes/1/returns"    | `"wear_now":"good"`   | false
  returned_poor   | "/classes/1/returns"    | `"wear_now":"poor"`   | false
  worn_out        | "/classes/1/write-offs" | `"reason":"worn_out"` | false
  lost            | "/classes/1/write-offs" | `"reason":"lost"`     | false
}

pub fn Kind.body(self, copies: Int) -> Text { books(1, copies, more: @more) }

pub fn cancellable() -> List<Kind> { Kind.all.filter(kind => kind.path.starts_with("/classes")) }

pub data Request { path: Text, body: Text, is_for_office: Bool }

// Makes four records, which leave 10 copies on the shelf and 9 on loan. Returns a request to record
// one copy for each Kind, and one to cancel a record. Each would work, and all but that last would
// work twice.
pub fn set_up_requests() -> ignorable List<Request> {
  scene.set_up_district()
  class = scene.new_class("7A", north, algebra)
  scene.receive(north, 1, 10)
  scene.lend(north, class, 1, 10)
  lost = scene.lose(class, 1, 1)
  requests = Kind.all.map(kind => {
    Request { path: kind.path, body: kind.body(1), is_for_office: kind.is_for_office }
  })

  requests + [Request { path: "/movements/{lost}/cancellation", body: "", is_for_office: false }]
}
