import ../assessment { Name }
import ../state { Reference, Waiver }
import ./samples { broken_rule, exercise, head_width, plate, waiver, with_references }

// The user sets the syllabus for prints, with one reference in each of two exercises.
fn setting_syllabus(user_id: Str, first: Str, second: Str) -> Text? {
  syllabus = Syllabus { exercises: [exercise("heads", [first]), exercise("noses", [second])] }
  broken_rule(with_references(), user_id, state => state.syllabuses.put("prints", syllabus))
}

test "only the director sets a syllabus, which lists references of its stage, each once" {
  expect setting_syllabus("director", "plate", "nose study") is none

  rule = "only the director sets a syllabus, which lists references of its stage, each once"
  expect setting_syllabus("tina", "plate", "nose study") == rule
  expect setting_syllabus("director", "plate", each("plate", "cast", "nothing")) == rule
}

// The syllabus for prints has "heads", of the plate, and the one for casts has "heads" and "hands".
fn with_syllabuses() -> State {
  var state = with_references()
  state.references.put("hand", Reference { ..plate(head_width()), stage: :casts })
  state.syllabuses.put("prints", Syllabus { exercises: [exercise("heads", ["plate"])] })
  state.syllabuses.put("casts", Syllabus {
    exercises: [exercise("heads", ["cast"]), exercise("hands", ["hand"])],
  })

  state
}

fn waiving(user_id: Str, key: (Text, Text, Text), granted: Waiver) -> Text? {
  broken_rule(with_syllabuses(), user_id, state => state.waivers.put(key, granted))
}

test "only the director grants and withdraws waivers, of a student's present exercises" {
  heads: (Text, Text, Text) = ("prints", "heads", "anna")
  expect waiving("director", heads, waiver()) is none

  rule = "only the director grants and withdraws waivers, of a student's present exercises"
  expect waiving(each("tina", "anna"), heads, waiver()) == rule
  expect waiving("director", heads, Waiver { ..waiver(), granted_at: Moment.epoch() + 1s }) == rule
  expect waiving("director", ("prints", "hands", "anna"), waiver()) == rule
  expect waiving("director", ("casts", "heads", "anna"), waiver()) == rule
  expect waiving("director", ("prints", "heads", "bruno"), waiver()) == rule

  var before = with_syllabuses()
  before.waivers.put(heads, waiver())
  expect broken_rule(before, "director", state => state.waivers.remove(heads)) is none
  expect broken_rule(before, "tina", state => state.waivers.remove(heads)) == rule
}

// Anna has a waiver of "heads", and the director gives that exercise this name.
fn renaming_heads(name: Name, removes_waiver: Bool) -> Text? {
  var before = with_syllabuses()
  before.waivers.put(("prints", "heads", "anna"), waiver())
  broken_rule(before, "director", state => {
    state.syllabuses.put("prints", Syllabus { exercises: [exercise(name, ["nose study"])] })
    if removes_waiver { state.waivers.remove(("prints", "heads", "anna")) }
  })
}

test "a name that's dropped takes its waivers with it" {
  expect renaming_heads("heads", removes_waiver: false) is none
  expect renaming_heads("noses", removes_waiver: true) is none
  expect renaming_heads("noses", removes_waiver: false)
    == "a name that's dropped takes its waivers with it"
}
