// Sample data for the tests in this folder, which break each rule on purpose. The routes never do,
// so nothing else would notice if a rule were weakened or removed.
import server/saved_state
import ../assessment { Landmarks, Name, Proportion, Standard, assess }
import ../figures { head }
import ../progress { progress_of }
import ../sheets
import ../state {
  Approval, Choices, director_role, Drawing, Exercise, Fault, Instructor, Progress, Promotion,
  Reference, State, Student, Syllabus, Waiver, Withdrawal,
}

// Returns the name of the rule that refuses this edit, or none if it's allowed.
pub fn broken_rule(before: State, user_id: Str, make_edit: fn(edit State)) -> Text? {
  role = if user_id == "director" { director_role } else { 0 }
  var after = copy before, tx = saved_state.fake_tx(user_id, Moment.epoch(), role: role)
  make_edit(edit after)
  saved_state.run_rules(before, after, edit tx)
  tx.broken_rule.map(rule => "{rule.text()}")
}

pub fn appoint(edit state: State, name: Str) { state.instructors.put(name, Instructor { name }) }

// Tina teaches Anna, and Otto and Ugo are the other instructors.
pub fn with_people() -> State {
  var state = State {}
  for name in ["tina", "otto", "ugo"] { appoint(edit state, name) }
  state.students.put("anna", Student { name: "anna", teacher: "tina" })
  state
}

pub fn edit_anna(edit state: State, make_edit: fn(edit Student)) {
  expect state.students.update("anna", make_edit)
}

pub fn head_width(tolerance: assessment.Tolerance = 3) -> Proportion {
  span = assessment.Span { from: "left", to: "right" }
  Proportion {
    name: "head_width",
    span,
    against: assessment.Span { from: "crown", to: "chin" },
    tolerance,
  }
}

pub fn plate(take proportion: Proportion) -> Reference {
  standard = Standard { landmarks: head(), proportions: [proportion] }
  Reference { title: "Plate", stage: :prints, standard }
}

// "plate" and "cast" test the head's width, and "nose study" tests only the nose's length.
pub fn with_references() -> State {
  var state = with_people()
  span = assessment.Span { from: "crown", to: "nose" }
  state.references.put("plate", plate(head_width()))
  state.references.put("cast", Reference { ..plate(head_width()), stage: :casts })
  state.references.put("nose study", plate(Proportion {
    ..head_width(),
    name: "nose_length",
    span,
  }))

  state
}

pub fn drawing(landmarks: Landmarks, reference: Str = "plate") -> Drawing {
  standard = (with_references().references.get(reference) else panic("no such reference")).standard
  assessed = assess(standard, landmarks) catch _ { panic("it can't be measured") }
  Drawing { reference, submitted_at: Moment.epoch(), landmarks, assessment: assessed }
}

// Only Anna's first two drawings are evidence of wide heads.
pub fn with_drawings() -> State {
  var state = with_references()
  for i, each in [
    drawing(head(40)),
    drawing(head(41)),
    Drawing { ..drawing(head(40)), repeats: 1 },
    drawing(head(30)),
    drawing(head(40, nose: 70), "nose study"),
    drawing(head()),
  ] {
    state.drawings.put(("anna", i + 1), each)
  }

  state
}

pub fn handing_in(before: State, student: Str, new: Drawing) -> Text? {
  number = before.drawings.count_under(student) + 1
  broken_rule(before, student, state => sheets.save(edit state, (student, number), new))
}

pub fn withdrawal(by: Str = "tina") -> Withdrawal {
  Withdrawal { by, reason: "Wrong plate", withdrawn_at: Moment.epoch() }
}

pub fn withdrawn(drawing: Drawing) -> Drawing { Drawing { ..drawing, withdrawal: withdrawal() } }

pub fn set_withdrawal(edit state: State, number: Int, signed: Withdrawal? = withdrawal()) {
  expect state.drawings.update(("anna", number), drawing => drawing.withdrawal = signed)
}

pub fn wide_heads(take evidence: List<Int>, by: Str = "tina") -> Fault {
  Fault {
    proportion: "head_width",
    direction: :too_large,
    evidence,
    confirmed_by: by,
    confirmed_at: Moment.epoch(),
    drawings_seen: 6,
  }
}

pub fn exercise(name: Name, take references: Choices, needed: Int = 1) -> Exercise {
  Exercise { name, references, needed, max_error: 1 }
}

pub fn waiver() -> Waiver {
  Waiver { reason: "Done in Siena", granted_at: Moment.epoch() }
}

// Anna needs both the plate and the nose study. Her first drawing passes the plate, and her others
// pass nothing new: a second plate, a wide head, a long nose and a repeat.
pub fn halfway() -> State {
  var state = with_references()
  heads = exercise("heads", ["plate", "nose study"], needed: 2)
  state.syllabuses.put("prints", Syllabus { exercises: [Exercise { ..heads, max_error: 2 }] })
  for i, each in [
    drawing(head()),
    drawing(head(35.5)),
    drawing(head(45), "nose study"),
    drawing(head(nose: 63), "nose study"),
    Drawing { ..drawing(head(), "nose study"), repeats: 1 },
  ] {
    state.drawings.put(("anna", i + 1), each)
  }

  state
}

pub fn finished() -> State {
  var state = halfway()
  state.drawings.put(("anna", 6), drawing(head(nose: 61), "nose study"))
  state
}

pub fn excused() -> State {
  var state = halfway()
  state.waivers.put(("prints", "heads", "anna"), waiver())
  state
}

pub fn annas_progress(state: State) -> Progress { progress_of(state, "anna", :prints) }

pub const of_prints = Approval { stage: :prints, faults_seen: 0 }

pub fn from_prints(proposer: Str) -> Promotion {
  Promotion {
    from: :prints,
    proposer,
    seconder: "tina",
    teacher: "tina",
    promoted_at: Moment.epoch(),
    overcome_faults: [],
    open_faults: [],
    progress: Progress { complete: true, exercises: [] },
  }
}
