// Which classes a request to assign or free editions changes.
import keys
import random
import tasks
import server/scenarios { Reply }
import ./scene {
  admin, get_plan, new_class, new_edition, new_school, new_title, overlap, with_server,
}

with scenarios
with Keys, keys.KeyChecks = scene.fake_keys()

table Verb | method: Str {
  assign   | "POST"
  free     | "DELETE"
}

fn send(verb: Verb, query: Str, body: Str) -> Reply {
  admin().call(verb.method, "/plans/2027/assignments{query}", body)
}

// Each class's edition, in the order that the classes were entered.
fn editions() -> List<Int?> {
  reply = admin().get("/classes")
  List.filled_by(reply.int_at("items.size"), i => {
    if not reply.json_at("items.{i}").contains("edition_id") { return none }
    reply.int_at("items.{i}.edition_id")
  })
}

fn set_edition(class: Int, edition: Int?) {
  body = if edition is some(id) { "\{\"edition_id\":{id}}" } else { `{"edition_id":null}` }
  expect admin().patch("/classes/{class}", body).status() == 200
}

// 7A takes Algebra, which has edition 1. 7B takes Biology, which has edition 2 and the dearer 3.
// Before they're freed, the classes are set by hand to editions 1 and 3.
fn set_up_two_titles(verb: Verb) {
  (north, algebra, biology) = (new_school("North"), new_title("Algebra"), new_title("Biology"))
  _ = new_edition(algebra, 1, price: 50)
  _ = (new_edition(biology, 1, price: 40), new_edition(biology, 2, price: 60))
  _ = (new_class("7A", north, algebra), new_class("7B", north, biology))
  if verb == :free {
    set_edition(1, 1)
    set_edition(2, 3)
  }
}

test "a title that's named in the body, the address or both is the only one to change" {
  verb = each(Verb.all)
  (query, body) = each(
    ("", `{"title_id":1}`),
    ("?title_id=1", ""),
    ("?title_id=1", `{}`),
    ("?title_id=1", `{"title_id":1}`),
  )
  with_server(() => {
    set_up_two_titles(verb)
    reply = send(verb, query, body)
    expect reply.status() == 200 and reply.body == `{"classes":1}`
    expect editions() == if verb == :assign { [some(1), none] } else { [none, some(3)] }
  })
}

test "a request that names no title changes every title" {
  (verb, body) = (each(Verb.all), each("", `{}`))
  with_server(() => {
    set_up_two_titles(verb)
    reply = send(verb, "", body)
    expect reply.status() == 200 and reply.body == `{"classes":2}`
    expect editions() == if verb == :assign { [some(1), some(2)] } else { [none, none] }
  })
}

test "a request to assign or free that's mistyped, or names an unknown title, changes no class" {
  verb = each(Verb.all)
  with_server(() => {
    set_up_two_titles(verb)
    before = editions()
    refusals: List<(Str, Str, Int)> = [
      ("?titleid=1", "", 400),
      ("?title_id=", "", 400),
      ("", `{"titleid":1}`, 400),
      ("", `{"title_id":null}`, 400),
      ("", `[1]`, 400),
      ("?title_id=1", `{"title_id":2}`, 400),
      ("", `{"title_id":99}`, 404),
      ("?title_id=99", "", 404),
    ]

    for (query, body, status) in refusals {
      expect send(verb, query, body).status() == status
      expect editions() == before
    }
  })
}

test "a refusal to assign or free editions says what's wrong" {
  verb = each(Verb.all)
  with_server(() => {
    refusals: List<(Str, Str, Str)> = [
      ("?titleid=1", "", "titleid: the address takes only title_id"),
      ("?title_id=", "", "title_id: it has to be an integer"),
      ("", `{"titleid":1}`, "titleid: isn't a known field"),
      ("", `{"title_id":null}`, "title_id: is null"),
      ("", `[1]`, "must be an object"),
      ("?title_id=1", `{"title_id":2}`, "title_id in the address differs from the one in the body"),
      ("", `{"title_id":99}`, "no such title"),
    ]

    for (query, body, words) in refusals {
      expect send(verb, query, body).text_at("error").contains(words)
    }
  })
}

test "a teacher can't assign or free editions, whatever the request says" {
  verb = each(Verb.all)
  with_server(() => {
    set_up_two_titles(verb)
    (teacher, before) = (scene.new_teacher("ann", 1), editions())
    for body in [`{"title_id":1}`, `{"title_id":99}`, `{"titleid":1}`] {
      expect teacher.call(verb.method, "/plans/2027/assignments", body).status() == 403
    }

    expect editions() == before
  })
}

// ## Any request, beside a model

// A value as it's written in an address and in JSON, and the id that it stands for.
data Value { in_address: Text, in_body: Text, id: Int? = none }
data Member { name: Text, value: Value }
type Body = absent | object(List<Member>) | other(Text)
data Request { verb: Verb, address: List<Member>, body: Body }

const titles = 4  // The last has no classes.

fn pick<T: Copy>(edit rng: random.Rng, choices: [T]) -> T { choices[rng.below(choices.size)] }

// Most members name the title that's meant, so that a request seldom has more than one slip.
fn draw_member(edit rng: random.Rng, meant: Int) -> Member {
  names: List<Text> = ["titleid", "Title_id", "title_ids", "title_id[]", "school_id", "year", ""]
  not_ids = [
    Value { in_address: "", in_body: `""` },
    Value { in_address: "null", in_body: "null" },
    Value { in_address: "%20", in_body: `"1"` },
    Value { in_address: "Algebra", in_body: `"Algebra"` },
    Value { in_address: "1.5", in_body: "1.5" },
    Value { in_address: "1,2", in_body: "[1,2]" },
    Value { in_address: "1;title_id=2", in_body: "false" },
    Value { in_address: "18446744073709551617", in_body: "18446744073709551617" },
  ]

  id = if rng.below(5) == 0 { rng.between(1, titles + 1) } else { meant }
  value = Value { in_address: "{id}", in_body: "{id}", id }
  match rng.below(8) {
    0 => Member { name: pick(edit rng, names), value }
    1 => Member { name: "title_id", value: pick(edit rng, not_ids) }
    else => Member { name: "title_id", value }
  }
}

fn draw_members(edit rng: random.Rng, meant: Int) -> List<Member> {
  List.filled_by(pick(edit rng, [0, 0, 0, 1, 1, 1, 1, 2]), _ => draw_member(edit rng, meant))
}

fn draw_request(edit rng: random.Rng) -> Request {
  not_objects: List<Text> = [
    "[]",
    "[1]",
    "1",
    "null",
    `""`,
    " ",
    "title_id=1",
    `{"title_id":1`,
    `{}{"title_id":1}`,
  ]
  meant = rng.between(1, titles + 1)
  body: Body = match rng.below(8) {
    0 => :other(pick(edit rng, not_objects))
    1 | 2 => :absent
    else => :object(draw_members(edit rng, meant))
  }

  Request { verb: pick(edit rng, Verb.all), address: draw_members(edit rng, meant), body }
}

fn Request.query(self) -> Text {
  if @address.is_empty() { return "" }
  "?" + @address.map(it => "{it.name}={it.value.in_address}").join("&")
}

fn Request.body_text(self) -> Text {
  match @body {
    :absent => ""
    :object(members) => "\{" + members.map(it => "\"{it.name}\":{it.value.in_body}").join(",") + "}"
    :other(text) => text
  }
}

type Meaning = refused(Int) | titles(List<Int>)

fn Request.meaning(self) -> Meaning {
  in_body: List<Member> = match @body {
    :absent => []
    :object(members) => members
    :other(_) => return :refused(400)
  }

  members = @address + in_body
  first = members.first() else return :titles(List.filled_by(titles, i => i + 1))
  id = first.value.id else return :refused(400)
  if @address.size > 1 or in_body.size > 1 { return :refused(400) }
  if members.any(it => it.name != "title_id" or it.value.id != id) { return :refused(400) }
  if id > titles { :refused(404) } else { :titles([id]) }
}

data Class { id: Int, title: Int, year: Int, holds_books: Bool }

// Title t has editions 2t - 1 and 2t.
fn draw_edition(edit rng: random.Rng, title: Int) -> Int { 2 * title - rng.below(2) }

fn set_up_district(edit rng: random.Rng) -> List<Class> {
  for name in ["North", "South"] { _ = new_school(name) }
  for title in 1..=titles {
    _ = new_title("Title {title}")
    for number in [1, 2] { _ = new_edition(title, number, price: rng.between(40, 60)) }
  }

  List.filled_by(9, i => {
    (school, title, year) = (rng.between(1, 2), 1 + i % 3, pick(edit rng, [2027, 2027, 2027, 2028]))
    (id, holds_books) = (new_class("{i}", school, title, year), rng.below(5) == 0)
    if holds_books { scene.lend(school, id, draw_edition(edit rng, title), 3) }
    Class { id, title, year, holds_books }
  })
}

// The edition that the whole year's plan gives each class.
fn planned_editions() -> Map<Int, Int> {
  plan = get_plan()
  var planned = Map<Int, Int>()
  for title in 0..plan.int_at("titles.size") {
    for i in 0..plan.int_at("titles.{title}.classes.size") {
      class = "titles.{title}.classes.{i}"
      planned[plan.int_at("{class}.class_id")] = plan.int_at("{class}.edition_id")
    }
  }

  planned
}

fn check_request(request: Request, classes: [Class]) {
  (meaning, planned) = (request.meaning(), planned_editions())
  var expected = editions(), count = 0
  for i, class in classes {
    if meaning is :titles(meant) and meant.has(class.title) and class.year == 2027 {
      if request.verb == :assign {
        expected[i] = planned[class.id]
        count += 1
      } else if expected[i] is not none and not class.holds_books {
        expected[i] = none
        count += 1
      }
    }
  }

  reply = send(request.verb, request.query(), request.body_text())
  expect editions() == expected
  match meaning {
    :refused(status) => expect reply.status() == status and not reply.text_at("error").is_empty()
    :titles(_) => expect reply.status() == 200 and reply.int_at("classes") == count
  }
}

type Seed = u8 where it < 16

test "a request changes just the classes that it means, and none unless it's wholly understood" (
  seed: Seed,
) {
  set_time_limit(5m)
  with_server(() => {
    var rng = random.new(seed)
    classes = set_up_district(edit rng)
    for _ in 0..50 {
      // The office also sets and frees editions by hand, so either request has something to spoil.
      for class in classes {
        if not class.holds_books and rng.below(3) == 0 {
          edition = draw_edition(edit rng, class.title)
          set_edition(class.id, if rng.below(2) == 0 { edition } else { none })
        }
      }

      check_request(draw_request(edit rng), classes)
    }
  })
}

// ## Requests that overlap

fn assign_all() -> Reply { send(:assign, "", "") }

test "a class that's freed while editions are assigned doesn't get its old edition back" {
  with_server(() => {
    set_up_two_titles(:free)
    for step in 0..10 {
      set_edition(2, 3)
      _ = overlap(30ms * step, assign_all, () => set_edition(2, none))
      expect editions()[1] != 3
    }
  })
}

// The ways in which the office can change 7B's edition.
type Other = free_all | set(Int?)

fn Other.send(self) {
  match self {
    :free_all => expect send(:free, "", "").status() == 200
    :set(edition) => set_edition(2, edition)
  }
}

// Returns the editions after `requests`, if 7A had none and 7B had this one.
fn editions_after(start: Int?, requests: fn()) -> List<Int?> {
  set_edition(1, none)
  set_edition(2, start)
  requests()
  editions()
}

test "an assignment that overlaps another change ends as if one came first, or else is refused" {
  set_time_limit(5m)
  start = each(none, some(2), some(3))
  other = each(Other.free_all, :set(none), :set(2), :set(3))
  with_server(() => {
    set_up_two_titles(:assign)
    alone = editions_after(start, () => other.send())
    in_turn = [true, false].map(is_first => editions_after(start, () => {
      if is_first { other.send() }
      expect assign_all().status() == 200
      if not is_first { other.send() }
    }))

    for step in 0..10 {
      var status = 0
      ended = editions_after(start, () => {
        (assigned, _) = overlap(30ms * step, assign_all, () => other.send())
        status = assigned.status()
      })

      expect if status == 200 { in_turn.has(ended) } else { status == 409 and ended == alone }

      // It's only refused if the other request changed something.
      expect status == 200 or alone[1] != start
    }
  })
}
