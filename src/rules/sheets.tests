import ../figures { head }
import ../state { Student }
import ./samples { broken_rule, drawing, handing_in, set_withdrawal, with_drawings }

test "a drawing is marked as a repeat just when it is one" {
  var before = with_drawings()
  before.students.put("bruno", Student { name: "bruno", teacher: "tina" })
  (again, fresh) = (drawing(head(41)), drawing(head(42)))
  expect handing_in(before, "anna", Drawing { ..again, repeats: 2 }) is none
  expect handing_in(before, "anna", fresh) is none
  expect handing_in(before, "bruno", again) is none

  rule = "a drawing is marked as a repeat just when it is one"
  expect handing_in(before, "anna", again) == rule
  expect handing_in(before, "anna", drawing(head(41), "nose study")) == rule
  expect handing_in(before, "anna", drawing(head(41.000001))) == rule
  expect handing_in(before, "anna", Drawing { ..again, repeats: each(1, 7) }) == rule
  expect handing_in(before, "anna", Drawing { ..fresh, repeats: 2 }) == rule
  expect handing_in(before, "bruno", Drawing { ..again, repeats: 2 }) == rule

  set_withdrawal(edit before, 2)
  expect handing_in(before, "anna", again) is none
  expect handing_in(before, "anna", Drawing { ..again, repeats: 2 }) == rule
}

// Anna's first and third drawings are withdrawn, and she hands in their sheet as her seventh.
fn noting_first_number(first: Int?) -> Text? {
  var before = with_drawings()
  for number in [1, 3] { set_withdrawal(edit before, number) }
  broken_rule(before, "anna", state => {
    state.drawings.put(("anna", 7), drawing(head(40)))
    if first is some(number) { state.first_numbers.put(("anna", 7), number) }
  })
}

test "a sheet that's back is noted with the number that it first had, for good" {
  expect noting_first_number(1) is none

  rule = "a sheet that's back is noted with the number that it first had, for good"
  expect noting_first_number(each(none, some(2), some(3), some(7))) == rule
  var before = with_drawings()
  expect broken_rule(before, "anna", state => state.first_numbers.put(("anna", 6), 1)) == rule
  before.first_numbers.put(("anna", 6), 1)
  expect broken_rule(before, "anna", state => state.first_numbers.remove(("anna", 6))) == rule
}
