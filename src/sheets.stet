// Recognizes a sheet that's handed in again. It's a repeat, unless every earlier drawing of it is
// withdrawn. Then the sheet is back: it counts under a new number, but is as old as it was.
import server/rules
import server/store
import ./copies { is_copy }
import ./rules/sheets { is_earlier_hand_in, is_withdrawn_hand_in, marks_a_repeat }
import ./state { database, Drawing, HandIn, Numbered, State }

// An old drawing is the same one against any reference. Comparing assessments also recognizes most
// whose coordinates were rounded as they were resized.
fn is_same_sheet(earlier: Drawing, drawing: Drawing) -> Bool {
  is_copy(earlier.landmarks, drawing.landmarks)
    or (earlier.reference == drawing.reference and earlier.assessment == drawing.assessment)
}

// The number of the drawing that a new one repeats.
pub fn find_original(state: State, student: Str, drawing: Drawing) -> Int? {
  claim marks_a_repeat(state, student, drawing, result)

  for row in state.drawings.all().under(student) {
    // `value` would copy each drawing, which is most of the time that handing one in takes.
    if row.read(earlier => earlier.withdrawal is none and is_same_sheet(earlier, drawing)) {
      return row.key().1
    }
  }

  none
}

// Each time that the student handed in this sheet before, as a drawing that's now withdrawn.
pub fn withdrawn_hand_ins(state: State, student: Str, sheet: Drawing) -> List<HandIn> {
  // The rules and the routes both call this, so it has a claim of its own.
  claim every hand_in: HandIn {
    result.has(hand_in) == is_withdrawn_hand_in(state, student, sheet, hand_in)
  }

  var hand_ins = List<HandIn>()
  for row in state.drawings.all().under(student) {
    invariant every hand_in: HandIn {
      is_done = _rest.rows_left().get((student, hand_in.number)) is none
      hand_ins.has(hand_in) == (is_done and is_withdrawn_hand_in(state, student, sheet, hand_in))
    }

    if row.read(earlier => earlier.withdrawal is not none and is_same_sheet(earlier, sheet)) {
      hand_ins.push(HandIn { number: row.key().1, at: row.read(earlier => earlier.submitted_at) })
    }
  }

  hand_ins
}

// The earliest drawing before this one that's withdrawn, and is of the same sheet.
pub fn first_hand_in(drawings: store.Table<Numbered, Drawing>, key: Numbered) -> Int? {
  // The rules and the routes both call this, so it has claims of its own.
  claim if result is some(first) { is_earlier_hand_in(drawings, (key.0, first), key) }
  claim every other: Numbered {
    if is_earlier_hand_in(drawings, other, key) { result is some(first) and first <= other.1 }
  }

  sheet = try drawings.get(key)
  for other in drawings.keys_in(:under(key.0)) {
    if other.1 >= key.1 { break }
    if drawings.read(other, it => it.withdrawal is not none and is_same_sheet(it, sheet)) == true {
      return other.1
    }
  }

  none
}

// Call this once the drawing is saved.
pub fn note(edit state: State, key: Numbered) {
  if first_hand_in(state.drawings, key) is some(first) { state.returns.insert(key, first) }
}

// An older version didn't note them. That's done once, since it may compare every pair of a
// student's drawings.
pub fn note_older_ones() {
  if database.state().has_noted_returns { return }
  database.change(rules.no_caller(), (state, _) => {
    for key in may_be_back(state) { note(edit state, key) }
    state.has_noted_returns = true
  })
}

// The drawings that count, and come after one of the same student's that's withdrawn.
fn may_be_back(state: State) -> List<Numbered> {
  var keys = List<Numbered>(), with_withdrawals = Set<Text>()
  for row in state.drawings.all() {
    student = row.key().0
    if row.read(drawing => drawing.withdrawal is not none) { with_withdrawals.add(student) }
    if with_withdrawals.has(student) and row.read(drawing => drawing.counts()) {
      keys.push(row.key())
    }
  }

  keys
}
