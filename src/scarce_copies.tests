// Which class goes short, when the plan chooses among editions that are all out of print.
import keys
import server/scenarios
import ./scene {
  admin, algebra, classes, get_plan, new_class, north, receive, set_up_district, south, with_server,
}

with scenarios
with Keys, keys.KeyChecks = scene.fake_keys()

test "the first class in line gets scarce copies, unless that leaves more students short" {
  (students, of_edition_2, first, second) = each(
    (30, 0, "edition 1: 30 from_school", "edition 2: 30 short"),
    (25, 0, "edition 1: 25 from_school", "edition 1: 5 from_school, 25 short"),
    (20, 10, "edition 2: 10 from_school, 10 short", "edition 1: 30 from_school"),
  )
  with_server(() => {
    set_up_district(editions_in_print: [])
    receive(north, 1, 30)
    if of_edition_2 > 0 { receive(north, 2, of_edition_2) }
    _ = (new_class("7A", north, algebra, students: students), new_class("7B", north, algebra))
    expect classes(get_plan()) == [first, second]
    _ = admin().post("/plans/2027/assignments", "")
    expect classes(get_plan()) == [first, second]
  })
}

test "the line goes by school first, so a moved class takes its place at its new school" {
  with_server(() => {
    set_up_district(editions_in_print: [])
    receive(scene.new_school("East"), 1, 30)
    _ = (new_class("7A", north, algebra), new_class("7B", south, algebra))
    expect get_plan().json_at("titles.0.transfers")
      == `[{"edition_id":1,"from_school_id":3,"to_school_id":1,"copies":30}]`

    // The class that's first in line after each move.
    for (class, school, first) in [(1, north, 1), (1, south, 1), (2, north, 2), (1, north, 1)] {
      expect admin().patch("/classes/{class}", "\{\"school_id\":{school}}").status() == 200
      plan = get_plan()
      expect plan.int_at("titles.0.classes.0.class_id") == first
      expect classes(plan) == ["edition 1: 30 transferred", "edition 2: 30 short"]
    }
  })
}
