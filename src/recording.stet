// The kind of route that records books. It's like `router.change`, whose idempotency keys last for
// a day, but it also keeps each record's key for good.
import error
import sha256
import sql { Row }
import type_parts
import server/db { Tx }
import server/http { Created, Input }
import server/marks
import server/repeats
import server/row
import server/verbs
import ./access { Account, Bearer, User }
import ./ledger { Entry, Recorded }

pub fn add_route<W: Account, A: record of Input>(
  edit router: http.Router<Bearer>,
  route: Route<W, A>,
  handler: pure fn(W, edit Tx, ..A) -> Recorded fails error.Error allowing marks.InTx,
) {
  from handler

  router.writes(route.planned, call => {
    (days_key, key) = (repeats.key_sent(call), Key.of(call.sent()))
    change<W, A>(call, days_key, (caller, tx) => {
      match look_up(edit tx, caller.user(), key) {
        :unused => {}
        :same_request(first) => return Created(first)
        :other_request => {
          fail error.conflict("That key was used for another request.", code: "key_reused")
        }
      }

      entry = handler(caller, edit tx, ..call.inputs<A>()).entry
      keep(edit tx, caller.user(), key, entry)
      Created(entry)
    }) catch error.Error(refusal) {
      if refusal.client_code() != "key_reused" { fail refusal }

      // Once its day was over, another kind of write may have taken the key from a record.
      change<W, A>(call, none, (caller, tx) => {
        :same_request(first) = look_up(edit tx, caller.user(), key) else fail refusal
        Created(first)
      })
    }
  })
}

fn change<W: Account, A: record of Input>(
  call: http.Call<W.By>,
  days_key: repeats.Key?,
  run: marks.ChangeBy<W, Tx, Created<Entry>>,
) -> http.Response {
  verbs.change_once<http.Router<Bearer>, W, A, Created<Entry>, error.Error>(
    call, days_key, :optional, run,
  )
}

// ## Keys that last

data Key { hash: List<u8>, request_hash: List<u8> }

// As with the library's keys, a retry has the same method, target and body.
fn Key.of(sent: http.Sent) -> Key? {
  text = try sent.request.header("idempotency-key")
  request = concat(["{sent.request.method} {sent.request.target()}\n", sent.body()])
  Key { hash: copy sha256.sha256(text)[..], request_hash: copy sha256.sha256(request)[..] }
}

data Kept is Row { request_hash: List<u8>, movement_id: Int }
type KeyUse = unused | same_request(Entry) | other_request

fn look_up(edit tx: Tx, user: User, sent: Key?) -> KeyUse {
  key = sent else return :unused
  kept = tx.one<Kept>("select * from {access.record_keys(user)} where key_hash = {key.hash}")
    else return :unused
  if kept.request_hash != key.request_hash { return :other_request }
  :same_request(row.required(tx.find<Entry>(access.movements(user), kept.movement_id)))
}

fn keep(edit tx: Tx, user: User, sent: Key?, entry: Entry) {
  key = sent else return
  tx.execute("""
    insert into {access.record_keys(user)} (account_id, key_hash, request_hash, movement_id)
    values ({user.id}, {key.hash}, {key.request_hash}, {entry.id})
    """)
}

// ## A route's method and path

// It doesn't compile unless the handler reads each `:name` in the path.
pub type Route<W: Account, A> { planned: read http.Planned<http.Writes, W.By> }

pub Route<W: Account, A: record of Input> is FromLiteral<()> {
  fn plan(pieces: [Str], _known: [type_parts.Nothing?]) -> http.Planned<http.Writes, W.By>
      fails type_parts.Refused {
    http.plan<http.Writes, Bearer, W.By>(pieces[0], W.checks, http.taken_by<A>, role: W.role)
  }

  fn fill(plan: http.Planned<http.Writes, W.By>, .._holes: ()) -> Route<W, A> {
    Route { planned: plan }
  }
}
