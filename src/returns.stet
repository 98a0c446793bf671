// A sheet that's withdrawn can be handed in again. It gets a new number, but is as old as it was.
import server/rules
import ./state { database, first_hand_in, Numbered, State }

// Call this once the drawing is saved.
pub fn note(edit state: State, key: Numbered) {
  if first_hand_in(state.drawings, key) is some(first) { state.returns.insert(key, first) }
}

// An older version didn't note them. That's done once, since it may compare every pair of a
// student's drawings.
pub fn note_older_ones() {
  if database.state().has_noted_returns { return }
  database.change(rules.no_caller(), (state, _) => {
    for key in may_be_back(state) { note(edit state, key) }
    state.has_noted_returns = true
  })
}

// The drawings that count, and come after one of the same student's that's withdrawn.
fn may_be_back(state: State) -> List<Numbered> {
  var keys = List<Numbered>(), with_withdrawals = Set<Text>()
  for row in state.drawings.all() {
    student = row.key().0
    if row.read(drawing => drawing.withdrawal is not none) { with_withdrawals.add(student) }
    if with_withdrawals.has(student) and row.read(drawing => drawing.counts()) {
      keys.push(row.key())
    }
  }

  keys
}
