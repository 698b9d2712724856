// Undoes a class's hand-out, return or write-off, by a new record that takes the copies back.
import error
import json { Json }
import server/db { Tx }
import server/http
import ./access { User }
import ./address
import ./classes { Class }
import ./ledger { Entry, Movement, Recorded }
import ./recording

pub fn add_routes(edit router: http.Router<access.Bearer>) {
  recording.add_route(edit router, "POST /movements/:id/cancellation", cancel)
}

fn cancel(user: User, edit tx: Tx, request: http.Request, id: Int, body: http.Body) -> Recorded {
  // It can't be undone, so a request that might mean less than the whole record isn't guessed at.
  if address.unknown_name(request, known: []) is not none or not is_empty_body(body) {
    fail error.bad_request(
      "Only a whole record can be cancelled. Send no body, or an empty object, and no names in the address.",
      code: "whole_record_only",
    )
  }

  entry = find_cancellable(edit tx, user, id)
  if entry.from_class_id is some(class_id) {
    // A class with a record is never deleted, so if it isn't at the record's school, it has moved.
    class = tx.one<Class>("""
      select * from {access.classes(user)}
      where id = {class_id} and school_id = {entry.from_school_id}
      """)
      else fail error.conflict("The class has moved to another school.", code: "other_school")
    classes.settle_edition(edit tx, user, class, entry.edition_id)
  }

  ledger.record(edit tx, user, Movement {
    kind: :cancelled,
    cancels_id: entry.id,
    edition_id: entry.edition_id,
    copies: entry.copies,
    from: entry.destination(),
    to: entry.source(),
  })
}

data NoMembers is Json {}

fn is_empty_body(body: http.Body) -> Bool {
  if body.bytes.is_empty() { return true }
  _ = json.decode_strict<NoMembers>(body.bytes) catch _ { return false }
  true
}

// Whoever can see a class's record could have made it, so they may cancel it.
fn find_cancellable(edit tx: Tx, user: User, id: Int) -> Entry {
  records = access.movements(user)
  entry = tx.find<Entry>(records, id) else fail error.not_found("There's no such record.")
  if entry.kind == :cancelled or (entry.from_class_id is none and entry.to_class_id is none) {
    fail error.conflict(
      "Only a class's hand-out, return or write-off can be cancelled.",
      code: "not_cancellable",
    )
  }

  if tx.one<Int>("select id from {records} where cancels_id = {id}") is not none {
    fail error.conflict("That record is already cancelled.", code: "already_cancelled")
  }

  entry
}
