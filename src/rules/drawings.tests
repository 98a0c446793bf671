import ../figures { head }
import ../state { Fault, Promotion, Withdrawal }
import ./samples {
  annas_progress, broken_rule, drawing, edit_anna, finished, from_prints, handing_in,
  set_withdrawal, wide_heads, with_drawings, with_references, withdrawal, withdrawn,
}

test "a student adds their own drawings in order, and they stay as they were handed in" {
  var before = with_references()
  before.drawings.put(("anna", 1), drawing(head(40)))
  good = drawing(head())
  expect broken_rule(before, "anna", state => state.drawings.put(("anna", 2), good)) is none

  rule = "a student adds their own drawings in order, and they stay as they were handed in"
  expect broken_rule(before, "tina", state => state.drawings.put(("anna", 2), good)) == rule
  expect broken_rule(before, "anna", state => state.drawings.put(("anna", each(0, 1, 3)), good))
    == rule
  expect broken_rule(before, "anna", state => state.drawings.remove(("anna", 1))) == rule
  expect broken_rule(before, "tina", state => state.drawings.put(("anna", 1), withdrawn(good)))
    == rule
}

fn withdrawing(before: State, user_id: Str, number: Int, signed: Withdrawal?) -> Text? {
  broken_rule(before, user_id, state => set_withdrawal(edit state, number, signed))
}

test "an instructor withdraws a drawing in their own name, and for good" {
  var before = with_drawings()
  expect withdrawing(before, "tina", 1, withdrawal()) is none

  rule = "an instructor withdraws a drawing in their own name, and for good"
  for (user_id, by) in [("anna", "anna"), ("director", "director"), ("otto", "tina")] {
    expect withdrawing(before, user_id, 1, withdrawal(by)) == rule
  }

  postdated = Withdrawal { ..withdrawal(), withdrawn_at: Moment.epoch() + 1s }
  expect withdrawing(before, "tina", 1, postdated) == rule
  expect handing_in(before, "anna", withdrawn(drawing(head(42)))) == rule

  set_withdrawal(edit before, 1)
  expect withdrawing(before, "tina", 1, none) == rule
  expect withdrawing(before, "otto", 1, withdrawal("otto")) == rule
}

test "a drawing that a fault or a promotion names isn't withdrawn" {
  var before = finished()
  promotion = Promotion { ..from_prints("otto"), progress: annas_progress(before) }
  edit_anna(edit before, anna => anna.promotions = [promotion])
  before.faults.put(("anna", 1), Fault { ..wide_heads([2, 3]), cleared_by: 4 })
  expect withdrawing(before, "tina", 5, withdrawal()) is none
  expect withdrawing(before, "tina", each(1, 2, 3, 4, 6), withdrawal())
    == "a drawing that a fault or a promotion names isn't withdrawn"
}

test "a drawing is truly assessed, against a reference that's open to its student" {
  var before = with_references()
  wide = drawing(head(40))
  expect handing_in(before, "anna", wide) is none

  rule = "a drawing is truly assessed, against a reference that's open to its student"
  var excused = copy wide
  excused.assessment.measurements[0].off = none
  for wrong in [
    excused,
    Drawing { ..wide, landmarks: head(41) },
    Drawing { ..wide, landmarks: head(0) },
    Drawing { ..wide, reference: "nose study" },
    Drawing { ..wide, reference: "nothing" },
    Drawing { ..wide, reference: "cast" },
  ] {
    expect handing_in(before, "anna", wrong) == rule
  }

  expect handing_in(before, "tina", wide) == rule  // She isn't a student.

  edit_anna(edit before, anna => anna.stage = :casts)
  expect handing_in(before, "anna", drawing(head(40), each("plate", "cast"))) is none
}
