// Recognizes a sheet that's handed in again. It's a repeat, unless every earlier drawing of it is
// withdrawn. Then the sheet is back: it counts under a new number, but is as old as it was.
import server/rules
import server/store
import ./copies { is_copy }
import ./rules/sheets { is_earlier_hand_in, marks_a_repeat }
import ./state { database, Drawing, Fault, Numbered, State }

// An old drawing is the same one against any reference. Comparing assessments also recognizes most
// whose coordinates were rounded as they were resized.
fn is_same_sheet(earlier: Drawing, drawing: Drawing) -> Bool {
  is_copy(earlier.landmarks, drawing.landmarks)
    or (earlier.reference == drawing.reference and earlier.assessment == drawing.assessment)
}

// The number of the drawing that a new one repeats.
pub fn find_original(state: State, student: Str, drawing: Drawing) -> Int? {
  claim marks_a_repeat(state, student, drawing, result)

  for row in state.drawings.all().under(student) {
    // `value` would copy each drawing, which is most of the time that handing one in takes.
    if row.read(earlier => earlier.withdrawal is none and is_same_sheet(earlier, drawing)) {
      return row.key().1
    }
  }

  none
}

// ## A sheet's age

// The lowest number and the earliest time among a sheet's withdrawn drawings. They're of the same
// drawing, unless the clock was set back.
pub data FirstHandIn { number: Int, at: Moment }

// Returns none if the sheet is new. It looks only at drawings before `key`, so this one may be
// saved already, or not yet.
pub fn first_hand_in(
  drawings: store.Table<Numbered, Drawing>,
  key: Numbered,
  drawing: Drawing,
) -> FirstHandIn? {
  // The rules and the routes both call this, so these claims say all of what it returns.
  claim every other: Numbered {
    if is_earlier_hand_in(drawings, other, key, drawing) and drawings.row(other) is some(earlier) {
      result is some(first) and first.number <= other.1 and first.at <= earlier.submitted_at
    }
  }

  claim if result is some(first) {
    is_earlier_hand_in(drawings, (key.0, first.number), key, drawing)
  }

  claim if result is some(first) {
    any other: Numbered {
      is_earlier_hand_in(drawings, other, key, drawing)
        and drawings.row(other)?.submitted_at == first.at
    }
  }

  var found: FirstHandIn? = none
  for row in drawings.all().under(key.0) {
    invariant every other: Numbered {
      is_done = _rest.rows_left().get(other) is none
      if is_done
          and is_earlier_hand_in(drawings, other, key, drawing)
          and drawings.row(other) is some(earlier) {
        found is some(first) and first.number <= other.1 and first.at <= earlier.submitted_at
      }
    }

    invariant if found is some(first) {
      is_earlier_hand_in(drawings, (key.0, first.number), key, drawing)
    }

    invariant if found is some(first) {
      any other: Numbered {
        is_earlier_hand_in(drawings, other, key, drawing)
          and drawings.row(other)?.submitted_at == first.at
      }
    }

    (number, at) = (row.key().1, row.read(earlier => earlier.submitted_at))

    // Comparing sheets is slow, so it's left out where it couldn't change the answer.
    if number >= key.1 or (found is some(first) and first.number <= number and first.at <= at) {
      continue
    }

    if row.read(earlier => earlier.withdrawal is not none and is_same_sheet(earlier, drawing)) {
      so_far = found else FirstHandIn { number, at }
      found = FirstHandIn { number: min(number, so_far.number), at: min(at, so_far.at) }
    }
  }

  found
}

// A sheet clears only a fault that was confirmed before it was first handed in. That goes by
// numbers, or else by the clock, since a fault from before there were withdrawals has no
// `drawings_seen`.
pub fn FirstHandIn.came_after(self, fault: Fault) -> Bool {
  // The rules and the routes both call this, so it has claims of its own.
  claim if fault.drawings_seen is some(seen) and @number <= seen { not result }
  claim if fault.drawings_seen is none and @at <= fault.confirmed_at { not result }

  if fault.drawings_seen is some(seen) { seen < @number } else { fault.confirmed_at < @at }
}

// The number that a saved drawing's sheet first had. The sheet shows no fault that was cleared
// since.
//
// Whether a drawing clears a fault is asked once, as it's handed in. Whether it shows one is asked
// of every drawing at each read, where `first_hand_in` would compare every pair. So the number is
// saved. The time needn't be, since a fault is always cleared by a drawing, which has a number.
pub fn first_number(state: State, key: Numbered) -> Int { state.first_numbers.get(key) else key.1 }

// Saves a new drawing, along with its sheet's age.
pub fn save(edit state: State, key: Numbered, drawing: Drawing) {
  state.drawings.insert(key, drawing)
  note_first_number(edit state, key, drawing)
}

fn note_first_number(edit state: State, key: Numbered, drawing: Drawing) {
  first = first_hand_in(state.drawings, key, drawing) else return
  state.first_numbers.insert(key, first.number)
}

// An older version didn't note them. That's done once, since it may compare every pair of a
// student's drawings.
pub fn note_older_first_numbers() {
  if database.state().has_noted_first_numbers { return }
  database.change(rules.no_caller(), (state, _) => {
    for key in may_be_back(state) {
      drawing = state.drawings.get(key) else panic("its key was just listed")
      note_first_number(edit state, key, drawing)
    }

    state.has_noted_first_numbers = true
  })
}

// The drawings that count, and come after one of the same student's that's withdrawn.
fn may_be_back(state: State) -> List<Numbered> {
  var keys = List<Numbered>(), with_withdrawals = Set<Text>()
  for row in state.drawings.all() {
    student = row.key().0
    if row.read(drawing => drawing.withdrawal is not none) { with_withdrawals.add(student) }
    if with_withdrawals.has(student) and row.read(drawing => drawing.counts()) {
      keys.push(row.key())
    }
  }

  keys
}
