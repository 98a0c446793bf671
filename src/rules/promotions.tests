import ../figures { head }
import ./samples {
  annas_progress, broken_rule, drawing, edit_anna, excused, finished, from_prints, halfway,
  of_prints, set_withdrawal, wide_heads, with_drawings, with_people, with_references, withdrawn,
}

// Tina has approved, and now promotes Anna in her own name and the proposer's.
fn promoting(
  proposer: Str,
  approval: Approval?,
  to: Stage = :casts,
  earlier_teachers: [Text] = [],
) -> Text? {
  var before = with_drawings()
  edit_anna(edit before, anna => anna.earlier_teachers = copy earlier_teachers)
  before.approvals.put(("anna", "tina"), of_prints)
  if approval is some(given) { before.approvals.put(("anna", proposer), given) }
  broken_rule(before, "tina", state => edit_anna(edit state, anna => {
    anna.stage = to
    anna.promotions.push(from_prints(proposer))
    anna.earlier_teachers = []
  }))
}

test "a student moves up one stage, by two instructors who aren't both stage teachers" {
  expect promoting("otto", of_prints) is none
  expect promoting("otto", of_prints, earlier_teachers: ["ugo"]) is none

  rule = "a student moves up one stage, by two instructors who aren't both stage teachers"
  expect promoting("otto", of_prints, earlier_teachers: ["otto"]) == rule
  expect promoting(each("tina", "anna"), of_prints) == rule
  expect promoting("otto", none) == rule
  expect promoting("otto", Approval { ..of_prints, stage: :casts }) == rule
  expect promoting("otto", Approval { ..of_prints, faults_seen: 1 }) == rule
  expect promoting("otto", Approval { ..of_prints, term: -1 }) == rule
  expect promoting("otto", of_prints, to: :life) == rule
  prodigy = Student { name: "bruno", teacher: "tina", stage: :life }
  expect broken_rule(with_people(), "director", state => state.students.put("bruno", prodigy))
    == rule
}

// Anna has reached casts. She has overcome her first fault but not her second, and Otto and Tina
// have approved again.
fn ready_for_life() -> State {
  var state = with_drawings()
  edit_anna(edit state, anna => {
    anna.stage = :casts
    anna.promotions = [from_prints("otto")]
  })

  state.drawings.put(("anna", 7), drawing(head(42), "cast"))
  state.faults.put(("anna", 1), Fault { ..wide_heads([1, 2]), cleared_by: 6 })
  state.faults.put(("anna", 2), wide_heads([1, 2]))
  for instructor in ["otto", "tina"] {
    state.approvals.put(("anna", instructor), Approval { stage: :casts, faults_seen: 2 })
  }

  state
}

fn recording(stage: Stage, promotions: [Promotion]) -> Text? {
  broken_rule(ready_for_life(), "tina", state => edit_anna(edit state, anna => {
    anna.stage = stage
    anna.promotions = copy promotions
  }))
}

test "a promotion is recorded as it happened, and never rewritten" {
  first = from_prints("otto")
  second = Promotion { ..first, from: :casts, overcome_faults: [1], open_faults: [2] }
  expect recording(:life, [first, second]) is none

  rule = "a promotion is recorded as it happened, and never rewritten"
  for wrong in [
    Promotion { ..second, from: :prints },
    Promotion { ..second, teacher: "ugo" },
    Promotion { ..second, proposer: "tina", seconder: "otto" },
    Promotion { ..second, promoted_at: Moment.epoch() + 1s },
    Promotion { ..second, open_faults: [] },
    Promotion { ..second, overcome_faults: [] },
    Promotion { ..second, open_faults: [1, 2] },
    Promotion { ..second, overcome_faults: [1, 2] },
    Promotion { ..second, open_faults: [2, 3] },
    Promotion { ..second, overcome_faults: [1, 3] },
  ] {
    expect recording(:life, [first, wrong]) == rule
  }

  expect recording(:life, [second]) == rule
  expect recording(:life, [from_prints("ugo"), second]) == rule
  expect recording(:casts, []) == rule
  expect recording(:casts, [from_prints("ugo")]) == rule
  expect recording(:casts, [first, second]) == rule
  veteran = Student { name: "bruno", teacher: "tina", promotions: [first] }
  expect broken_rule(with_people(), "director", state => state.students.put("bruno", veteran))
    == rule
}

// The approvals of Otto and Tina are waiting, and Anna is promoted with this record.
fn promoting_with(take before: State, recorded: Progress?) -> Text? {
  for instructor in ["otto", "tina"] { before.approvals.put(("anna", instructor), of_prints) }
  broken_rule(before, "tina", state => edit_anna(edit state, anna => {
    anna.stage = :casts
    anna.promotions.push(Promotion { ..from_prints("otto"), progress: recorded })
  }))
}

test "a promotion records the student's progress as it stood" {
  expect promoting_with(finished(), annas_progress(finished())) is none

  rule = "a promotion records the student's progress as it stood"
  var later_plate = annas_progress(finished())
  later_plate.exercises[0].passed_by = [2, 6]
  for wrong in [later_plate, annas_progress(excused()), annas_progress(with_people())] {
    expect promoting_with(finished(), wrong) == rule
  }

  expect promoting_with(finished(), none) == rule
}

test "a student is promoted only if each exercise is passed by their own drawings, or waived" {
  expect promoting_with(excused(), annas_progress(excused())) is none
  expect promoting_with(halfway(), annas_progress(halfway()))
    == "a student is promoted only if each exercise is passed by their own drawings, or waived"

  // `progress_recorded` would refuse a false record first, so these go straight to the helper.
  var shown = annas_progress(finished())
  expect meets_syllabus(finished(), "anna", :prints, shown)
  expect not meets_syllabus(finished(), "bruno", :prints, shown)
  expect not meets_syllabus(finished(), "anna", :prints, Progress { ..shown, exercises: [] })
  var mistaken = finished()
  set_withdrawal(edit mistaken, 6)
  expect not meets_syllabus(mistaken, "anna", :prints, shown)
  shown.exercises[0].passed_by = [1, each(1, 2, 3, 4, 5, 7)]
  expect not meets_syllabus(finished(), "anna", :prints, shown)
}

// The syllabus is empty, and there's only this drawing.
fn promoting_on(student: Str, only: Drawing) -> Text? {
  var before = with_references()
  before.drawings.put((student, 1), only)
  promoting_with(before, annas_progress(before))
}

test "a student is promoted only with a drawing from their stage that counts" {
  wide = drawing(head(40))
  expect promoting_on("anna", wide) is none

  rule = "a student is promoted only with a drawing from their stage that counts"
  expect promoting_on("bruno", wide) == rule
  for wrong in [withdrawn(wide), Drawing { ..wide, repeats: 1 }, drawing(head(40), "cast")] {
    expect promoting_on("anna", wrong) == rule
  }
}
