// The rules on a sheet that's handed in again. The rules on faults go by a drawing's `repeats`, and
// by the number that its sheet first had, so those have to be true.
import server/saved_state { Tx }
import server/store
import ../copies { is_copy }
import ../sheets { first_hand_in }
import ../state { Drawing, HandIn, Numbered, State }

pub inline fn enforce(before: State, after: State, edit tx: Tx) {
  State { drawings, returns, .. } = after

  repeats_marked = drawings.all_changes(before.drawings, ((student, _), was, now) => {
    was is not none or (now is some(drawing) and is_rightly_marked(before, student, drawing))
  })

  kept_repeats_marked =
    tx.keeps_rule("a drawing is marked as a repeat just when it is one", repeats_marked)
  proved require kept_repeats_marked

  returns_noted = drawings.all_changes(before.drawings, (key, was, _) => {
    was is not none or returns.has(key) or first_hand_in(drawings, key) is none
  })
    and returns.all_changes(before.returns, (key, was, now) => {
      was is none and now == first_hand_in(drawings, key)
    })

  kept_returns_noted = tx.keeps_rule(
    "a sheet that's back is noted with the number that it first had, for good",
    returns_noted,
  )
  proved require kept_returns_noted
}

fn looks_like(earlier: Drawing, drawing: Drawing) -> Bool {
  is_copy(earlier.landmarks, drawing.landmarks)
    or (earlier.reference == drawing.reference and earlier.assessment == drawing.assessment)
}

fn makes_a_repeat(earlier: Drawing, drawing: Drawing) -> Bool {
  earlier.withdrawal is none and looks_like(earlier, drawing)
}

fn is_rightly_marked(state: State, student: Str, drawing: Drawing) -> Bool {
  claim result == marks_a_repeat(state, student, drawing, drawing.repeats)

  if drawing.repeats is some(number) {
    return state.drawings.get((student, number)) is some(earlier)
      and makes_a_repeat(earlier, drawing)
  }

  for row in state.drawings.all().under(student) {
    if row.read(earlier => makes_a_repeat(earlier, drawing)) { return false }
  }

  true
}

// `repeats` names one of the student's drawings that looks like this one and isn't withdrawn. It's
// none only if they have no such drawing.
pub spec fn marks_a_repeat(state: State, student: Str, drawing: Drawing, repeats: Int?) -> Bool {
  match repeats {
    some(number) =>
      state.drawings.row((student, number)) is some(earlier) and makes_a_repeat(earlier, drawing)
    none => every key: Numbered {
      if key.0 == student and state.drawings.row(key) is some(earlier) {
        not makes_a_repeat(earlier, drawing)
      }
    }
  }
}

pub spec fn is_earlier_hand_in(
  drawings: store.Table<Numbered, Drawing>,
  other: Numbered,
  key: Numbered,
) -> Bool {
  other.0 == key.0
    and other.1 < key.1
    and drawings.row(other) is some(earlier)
    and drawings.row(key) is some(sheet)
    and earlier.withdrawal is not none
    and looks_like(earlier, sheet)
}

pub spec fn is_withdrawn_hand_in(
  state: State,
  student: Str,
  sheet: Drawing,
  hand_in: HandIn,
) -> Bool {
  state.drawings.row((student, hand_in.number)) is some(earlier)
    and earlier.submitted_at == hand_in.at
    and earlier.withdrawal is not none
    and looks_like(earlier, sheet)
}
