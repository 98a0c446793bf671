import server/members
import ../state { database, Instructor }
import ./samples {
  appoint, broken_rule, edit_anna, from_prints, of_prints, with_drawings, with_people,
}

test "only the director appoints and dismisses instructors, whose rows are kept" {
  rule = "only the director appoints and dismisses instructors, whose rows are kept"
  expect broken_rule(State {}, "director", state => appoint(edit state, "tina")) is none
  expect broken_rule(State {}, "tina", state => appoint(edit state, "tina")) == rule
  expect broken_rule(with_people(), "director", state => state.instructors.remove("otto")) == rule
}

// Otto is in the term that's numbered 1, and the director rewrites his row.
fn rewriting_otto(had_left: Bool, has_left: Bool, term: Int) -> Text? {
  var before = with_people()
  before.instructors.put("otto", Instructor { name: "otto", has_left: had_left, term: 1 })
  otto = Instructor { name: "otto", has_left, term }
  broken_rule(before, "director", state => state.instructors.put("otto", otto))
}

test "an instructor begins a new term just when they return" {
  expect rewriting_otto(had_left: true, has_left: false, term: 2) is none
  expect rewriting_otto(had_left: false, has_left: true, term: 1) is none

  rule = "an instructor begins a new term just when they return"
  expect rewriting_otto(had_left: true, has_left: false, term: each(0, 1)) == rule
  expect rewriting_otto(had_left: each(false, true), has_left: true, term: 0) == rule
  expect rewriting_otto(had_left: false, has_left: false, term: 2) == rule
}

test "only the director gives a student a teacher, who is an instructor" {
  rule = "only the director gives a student a teacher, who is an instructor"
  expect broken_rule(with_people(), "director", state => edit_anna(edit state, anna => {
    anna.teacher = "otto"
    anna.earlier_teachers = ["tina"]
  })) is none

  expect broken_rule(with_people(), "otto", state => edit_anna(edit state, anna => {
    anna.teacher = "otto"
  })) == rule

  expect broken_rule(with_people(), "director", state => edit_anna(edit state, anna => {
    anna.teacher = "anna"
  })) == rule

  expect broken_rule(with_people(), "director", state => state.students.remove("anna")) == rule
}

test "nobody is a student and an instructor at once" {
  rule = "nobody is a student and an instructor at once"
  otto = Student { name: "otto", teacher: "tina" }
  expect broken_rule(with_people(), "director", state => appoint(edit state, "anna")) == rule
  expect broken_rule(with_people(), "director", state => state.students.put("otto", otto)) == rule

  var before = with_people()
  before.instructors.put("otto", Instructor { name: "otto", has_left: true })
  expect broken_rule(before, "director", state => state.students.put("otto", otto)) is none
}

// Ida's account has this role, and the director saves her as a student.
fn saving_ida(role: Int, is_enrolled: Bool) -> Text? {
  var tx = saved_state.fake_tx("director", Moment.epoch(), role: director_role)
  var before = with_people()
  id = members.add_account(edit tx, "ida", members.no_password(), database).id
  members.set_role(edit tx, id, role, members.allowed_by_app(), database)
  if is_enrolled {
    before.students.put(id, Student { name: "ida", teacher: "tina" })
  }

  var after = copy before
  after.students.put(id, Student { name: "Ida", teacher: "tina" })
  saved_state.run_rules(before, after, edit tx)
  tx.broken_rule.map(rule => "{rule.text()}")
}

test "a director isn't enrolled as a student" {
  expect saving_ida(0, is_enrolled: false) is none
  expect saving_ida(director_role, is_enrolled: true) is none
  expect saving_ida(director_role, is_enrolled: false) == "a director isn't enrolled as a student"
}

// Anna was Otto's student before she was Tina's, and the director now gives her to `teacher`.
fn assigning(teacher: Str, earlier_teachers: [Text]) -> Text? {
  var before = with_people()
  edit_anna(edit before, anna => anna.earlier_teachers = ["otto"])
  broken_rule(before, "director", state => edit_anna(edit state, anna => {
    anna.teacher = teacher
    anna.earlier_teachers = copy earlier_teachers
  }))
}

test "the stage teachers are just those who have been the usual teacher at this stage" {
  expect assigning(each("tina", "otto", "ugo"), ["otto", "tina"]) is none

  rule = "the stage teachers are just those who have been the usual teacher at this stage"
  expect assigning("ugo", ["otto"]) == rule
  expect assigning("ugo", ["tina", "otto"]) == rule
  expect assigning("tina", []) == rule
  expect assigning("tina", ["otto", "tina", "ugo"]) == rule
  expect assigning("otto", ["otto", "tina", "otto"]) == rule
  bruno = Student { name: "bruno", teacher: "tina", earlier_teachers: ["otto"] }
  expect broken_rule(with_people(), "director", state => state.students.put("bruno", bruno)) == rule

  // A promotion has to start the list afresh.
  var before = with_drawings()
  edit_anna(edit before, anna => anna.earlier_teachers = ["ugo"])
  for instructor in ["otto", "tina"] { before.approvals.put(("anna", instructor), of_prints) }
  expect broken_rule(before, "tina", state => edit_anna(edit state, anna => {
    anna.stage = :casts
    anna.promotions.push(from_prints("otto"))
  })) == rule
}
