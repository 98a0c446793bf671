import ./samples { broken_rule, head_width, plate, with_people }

test "proportions and references are fixed, and agree" {
  var before = with_people()
  before.proportions.put("head_width", head_width())
  before.references.put("plate", plate(head_width()))
  expect broken_rule(before, "tina", state => state.references.put("new", plate(head_width())))
    is none
  expect broken_rule(before, "tina", state => state.references.put("new", plate(head_width(50))))
    == "a proportion means the same in every reference"

  rule = "only instructors add proportions and references, and nobody changes them"
  expect broken_rule(before, "anna", state => state.references.put("new", plate(head_width())))
    == rule
  expect broken_rule(before, "tina", state => state.references.remove("plate")) == rule
  expect broken_rule(before, "tina", state => state.proportions.put("head_width", head_width(50)))
    == rule
}
