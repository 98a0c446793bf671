// These tests break each rule in `State.rules` on purpose. The routes never do, so nothing else
// would notice if a rule were weakened or removed.

// Returns the name of the rule that refuses this edit, or none if it's allowed.
fn broken_rule(before: State, user_id: Str, make_edit: fn(edit State)) -> Text? {
  role = if user_id == "director" { director_role } else { 0 }
  var after = copy before, tx = saved_state.fake_tx(user_id, Moment.epoch(), role: role)
  make_edit(edit after)
  saved_state.run_rules(before, after, edit tx)
  tx.broken_rule.map(rule => "{rule.text()}")
}

fn appoint(edit state: State, name: Str) { state.instructors.put(name, Instructor { name }) }

test "only the director appoints instructors" {
  expect broken_rule(State {}, "director", state => appoint(edit state, "tina")) is none
  expect broken_rule(State {}, "tina", state => appoint(edit state, "tina"))
    == "only the director appoints instructors"
}
