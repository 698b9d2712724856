// Which classes a request to assign or free editions changes.
import keys
import server/scenarios { Reply }
import ./scene { admin, new_class, new_edition, new_school, new_title, with_server }

with scenarios
with Keys, keys.KeyChecks = scene.fake_keys()

table Verb | method: Str {
  assign   | "POST"
  free     | "DELETE"
}

fn send(verb: Verb, query: Str, body: Str) -> Reply {
  admin().call(verb.method, "/plans/2027/assignments{query}", body)
}

// Each class's edition, in the order that the classes were entered.
fn editions() -> List<Int?> {
  reply = admin().get("/classes")
  List.filled_by(reply.int_at("items.size"), i => {
    if not reply.json_at("items.{i}").contains("edition_id") { return none }
    reply.int_at("items.{i}.edition_id")
  })
}

fn set_edition(class: Int, edition: Int?) {
  body = if edition is some(id) { "\{\"edition_id\":{id}}" } else { `{"edition_id":null}` }
  expect admin().patch("/classes/{class}", body).status() == 200
}

// 7A takes Algebra, which has edition 1. 7B takes Biology, which has edition 2 and the dearer 3.
// Before they're freed, the classes are set by hand to editions 1 and 3.
fn set_up_two_titles(verb: Verb) {
  (north, algebra, biology) = (new_school("North"), new_title("Algebra"), new_title("Biology"))
  _ = new_edition(algebra, 1, price: 50)
  _ = (new_edition(biology, 1, price: 40), new_edition(biology, 2, price: 60))
  _ = (new_class("7A", north, algebra), new_class("7B", north, biology))
  if verb == :free {
    set_edition(1, 1)
    set_edition(2, 3)
  }
}

test "a title that's named in the body, the address or both is the only one to change" {
  verb = each(Verb.all)
  (query, body) = each(
    ("", `{"title_id":1}`),
    ("?title_id=1", ""),
    ("?title_id=1", `{}`),
    ("?title_id=1", `{"title_id":1}`),
  )
  with_server(() => {
    set_up_two_titles(verb)
    reply = send(verb, query, body)
    expect reply.status() == 200 and reply.body == `{"classes":1}`
    expect editions() == if verb == :assign { [some(1), none] } else { [none, some(3)] }
  })
}

test "a request that names no title changes every title" {
  (verb, body) = (each(Verb.all), each("", `{}`))
  with_server(() => {
    set_up_two_titles(verb)
    reply = send(verb, "", body)
    expect reply.status() == 200 and reply.body == `{"classes":2}`
    expect editions() == if verb == :assign { [some(1), some(2)] } else { [none, none] }
  })
}

test "a slip, or a title that doesn't exist, is refused and changes no class" {
  verb = each(Verb.all)
  with_server(() => {
    set_up_two_titles(verb)
    before = editions()
    refusals: List<(Str, Str, Int)> = [
      ("?titleid=1", "", 400),
      ("?title_id=", "", 400),
      ("", `{"titleid":1}`, 400),
      ("", `{"title_id":null}`, 400),
      ("", `[1]`, 400),
      ("?title_id=1", `{"title_id":2}`, 400),
      ("", `{"title_id":99}`, 404),
      ("?title_id=99", "", 404),
    ]

    for (query, body, status) in refusals {
      expect send(verb, query, body).status() == status
      expect editions() == before
    }
  })
}
