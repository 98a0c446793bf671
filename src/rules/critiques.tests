import ../state { Critique }
import ./samples { broken_rule, with_drawings }

test "an instructor signs their own critiques, and nobody changes them" {
  by_tina = Critique { drawing: 1, author: "tina", written_at: Moment.epoch(), text: "Squint." }
  var before = with_drawings()
  before.critiques.put(("anna", 1), by_tina)
  expect broken_rule(before, "tina", state => state.critiques.put(("anna", 2), by_tina)) is none

  rule = "an instructor signs their own critiques, and nobody changes them"
  (by_anna, reworded) =
    (Critique { ..by_tina, author: "anna" }, Critique { ..by_tina, text: "Good." })
  expect broken_rule(before, "otto", state => state.critiques.put(("anna", 2), by_tina)) == rule
  expect broken_rule(before, "anna", state => state.critiques.put(("anna", 2), by_anna)) == rule
  expect broken_rule(before, "tina", state => state.critiques.put(("anna", 1), reworded)) == rule
}

test "a critique is of one of its student's drawings" {
  (student, number) = each(("anna", 7), ("bruno", 1))
  stray = Critique { drawing: number, author: "tina", written_at: Moment.epoch(), text: "Squint." }
  expect broken_rule(with_drawings(), "tina", state => state.critiques.put((student, 1), stray))
    == "a critique is of one of its student's drawings"
}
