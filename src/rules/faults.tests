import ../figures { head }
import ./samples {
  broken_rule, drawing, edit_anna, set_withdrawal, wide_heads, with_drawings, withdrawn,
}

fn confirming(user_id: Str, fault: Fault) -> Text? {
  broken_rule(with_drawings(), user_id, state => state.faults.put(("anna", 1), fault))
}

test "only an instructor confirms a fault, and only one that has recurred" {
  expect confirming("tina", wide_heads([1, 2])) is none

  rule = "only an instructor confirms a fault, and only one that has recurred"
  expect confirming("anna", wide_heads([1, 2], by: "anna")) == rule
  expect confirming("otto", wide_heads([1, 2], by: "tina")) == rule
  expect confirming("tina", wide_heads([1, each(1, 3, 4, 5, 6, 7)])) == rule

  var before = with_drawings()
  set_withdrawal(edit before, 2)
  expect broken_rule(before, "tina", state => state.faults.put(("anna", 1), wide_heads([1, 2])))
    == rule
}

// Anna overcame `earlier`. Her seventh and eighth drawings are wide, and are confirmed as a fault.
fn confirming_after(earlier: Fault, seventh_was: Int? = none) -> Text? {
  var before = with_drawings()
  before.faults.put(("anna", 1), earlier)
  before.drawings.put(("anna", 7), drawing(head(42)))
  before.drawings.put(("anna", 8), drawing(head(43)))
  if seventh_was is some(first) { before.first_numbers.put(("anna", 7), first) }
  again = Fault { ..wide_heads([7, 8]), drawings_seen: 8 }
  broken_rule(before, "tina", state => state.faults.put(("anna", 2), again))
}

test "a cleared fault is confirmed again only from sheets that were first handed in since" {
  overcome = Fault { ..wide_heads([1, 2]), cleared_by: 5 }
  expect confirming_after(overcome, each(none, some(6))) is none
  expect confirming_after(Fault { ..overcome, direction: :too_small }, 4) is none

  rule = "a cleared fault is confirmed again only from sheets that were first handed in since"
  expect confirming_after(overcome, 4) == rule
  expect confirming_after(Fault { ..overcome, cleared_by: 7 }) == rule
}

test "a fault starts out open, and counts the drawings that came before it" {
  rule = "a fault starts out open, and counts the drawings that came before it"
  open = wide_heads([1, 2])
  expect confirming("tina", Fault { ..open, cleared_by: 6 }) == rule
  expect confirming("tina", Fault { ..open, stage_when_cleared: Stage.prints }) == rule
  expect confirming("tina", Fault { ..open, drawings_seen: each(none, some(5), some(7)) }) == rule
}

const clearing_rule: Str =
  "a fault is cleared only by a later, no easier drawing that gets the same proportion right"

// Anna hands in her seventh drawing, and her fault is rewritten.
fn clearing(before: State, seventh: Drawing, fault: Fault) -> Text? {
  broken_rule(before, "anna", state => {
    sheets.save(edit state, ("anna", 7), seventh)
    state.faults.put(("anna", 1), fault)
  })
}

test "a fault is cleared only by a later, no easier drawing that gets the same proportion right" {
  var before = with_drawings()
  open = wide_heads([1, 2])
  before.faults.put(("anna", 1), open)
  (right, cleared) = (drawing(head(35.5)), Fault { ..open, cleared_by: 7 })
  expect clearing(before, right, cleared) is none

  for wrong in [
    drawing(head(nose: 61), "nose study"),
    drawing(head(31)),
    Drawing { ..drawing(head()), repeats: 6 },
  ] {
    expect clearing(before, wrong, cleared) == clearing_rule
  }

  expect clearing(before, right, Fault { ..open, cleared_by: 6 }) == clearing_rule
  expect clearing(before, right, Fault { ..cleared, evidence: [] }) == clearing_rule
  expect broken_rule(before, "tina", state => state.faults.remove(("anna", 1))) == clearing_rule
}

// Anna's sixth drawing is withdrawn, and she hands its sheet in again to clear this fault.
fn clearing_with_sixth(open: Fault) -> Text? {
  var before = with_drawings()
  set_withdrawal(edit before, 6)
  before.faults.put(("anna", 1), open)
  clearing(before, drawing(head()), Fault { ..open, cleared_by: 7 })
}

test "a withdrawn sheet that's handed in again clears no fault that was confirmed in between" {
  open = wide_heads([1, 2])
  expect clearing_with_sixth(Fault { ..open, drawings_seen: 5 }) is none
  expect clearing_with_sixth(open) == clearing_rule

  older = Fault { ..open, drawings_seen: none }
  expect clearing_with_sixth(Fault { ..older, confirmed_at: Moment.epoch() - 1s }) is none
  expect clearing_with_sixth(older) == clearing_rule
}

test "one cast anywhere in a fault's evidence is enough to stop a print from clearing it" {
  var before = with_drawings()
  edit_anna(edit before, anna => anna.stage = :casts)
  before.drawings.put(("anna", each(1, 2)), drawing(head(42), "cast"))
  open = wide_heads([1, 2])
  before.faults.put(("anna", 1), open)

  cleared = Fault { ..open, cleared_by: 7 }
  expect clearing(before, drawing(head(35.5), "cast"), cleared) is none
  expect clearing(before, drawing(head(35.5), "plate"), cleared) == clearing_rule
}

// Anna's sixth drawing is this cast, and she hands in a right one of `reference`.
fn clearing_after(cast: Drawing, reference: Str, earlier: Fault? = none) -> Text? {
  var before = with_drawings()
  edit_anna(edit before, anna => anna.stage = :casts)
  before.drawings.put(("anna", 6), cast)
  open = Fault { ..wide_heads([1, 2]), drawings_seen: 2 }
  before.faults.put(("anna", 1), open)
  if earlier is some(fault) { before.faults.put(("anna", 0), fault) }
  clearing(before, drawing(head(35.5), reference), Fault { ..open, cleared_by: 7 })
}

test "a fault isn't cleared at an earlier stage than a drawing that shows it" {
  wide = drawing(head(42), "cast")
  expect clearing_after(wide, "cast") is none
  for other in [drawing(head(28), "cast"), withdrawn(wide), Drawing { ..wide, repeats: 1 }] {
    expect clearing_after(other, "plate") is none
  }

  overcome = Fault { ..wide_heads([1, 2]), cleared_by: 7 }
  expect clearing_after(wide, "plate", overcome) is none

  expect clearing_after(wide, "plate") == clearing_rule
  for other in [
    Fault { ..overcome, cleared_by: 5 },
    Fault { ..overcome, direction: :too_small },
    Fault { ..overcome, proportion: "nose_length" },
  ] {
    expect clearing_after(wide, "plate", other) == clearing_rule
  }
}
