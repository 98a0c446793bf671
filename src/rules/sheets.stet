// The rules on a sheet that's handed in again. The rules on faults go by a drawing's `repeats`, and
// by the number that its sheet first had, so those have to be true.
import server/saved_state { Tx }
import server/store
import ../copies { is_copy }
import ../sheets { first_hand_in }
import ../state { Drawing, Numbered, State }

pub inline fn enforce(before: State, after: State, edit tx: Tx) {
  State { drawings, first_numbers, .. } = after

  repeats_marked = drawings.all_changes(before.drawings, ((student, _), was, now) => {
    was is not none or (now is some(drawing) and is_rightly_marked(before, student, drawing))
  })

  kept_repeats_marked =
    tx.keeps_rule("a drawing is marked as a repeat just when it is one", repeats_marked)
  proved require kept_repeats_marked

  none_missed = drawings.all_changes(before.drawings, (key, was, now) => {
    (none, some(drawing)) = (was, now) else return true
    first_numbers.has(key) or first_hand_in(drawings, key, drawing) is none
  })

  all_true = first_numbers.all_changes(before.first_numbers, (key, was, now) => {
    was is none
      and drawings.get(key) is some(drawing)
      and now == first_hand_in(drawings, key, drawing)?.number
  })

  kept_first_numbers = tx.keeps_rule(
    "a sheet that's back is noted with the number that it first had, for good",
    none_missed and all_true,
  )
  proved require kept_first_numbers
}

fn looks_like(earlier: Drawing, drawing: Drawing) -> Bool {
  is_copy(earlier.landmarks, drawing.landmarks)
    or (earlier.reference == drawing.reference and earlier.assessment == drawing.assessment)
}

fn makes_a_repeat(earlier: Drawing, drawing: Drawing) -> Bool {
  earlier.withdrawal is none and looks_like(earlier, drawing)
}

fn is_rightly_marked(state: State, student: Str, drawing: Drawing) -> Bool {
  claim result == marks_a_repeat(state, student, drawing, drawing.repeats)

  if drawing.repeats is some(number) {
    return state.drawings.get((student, number)) is some(earlier)
      and makes_a_repeat(earlier, drawing)
  }

  for row in state.drawings.all().under(student) {
    if row.read(earlier => makes_a_repeat(earlier, drawing)) { return false }
  }

  true
}

// `repeats` names one of the student's drawings that looks like this one and isn't withdrawn. It's
// none only if they have no such drawing.
pub spec fn marks_a_repeat(state: State, student: Str, drawing: Drawing, repeats: Int?) -> Bool {
  match repeats {
    some(number) =>
      state.drawings.row((student, number)) is some(earlier) and makes_a_repeat(earlier, drawing)
    none => every key: Numbered {
      if key.0 == student and state.drawings.row(key) is some(earlier) {
        not makes_a_repeat(earlier, drawing)
      }
    }
  }
}

// `other` is a withdrawn drawing of the same student's and of the same sheet, from before `key`.
pub spec fn is_earlier_hand_in(
  drawings: store.Table<Numbered, Drawing>,
  other: Numbered,
  key: Numbered,
  drawing: Drawing,
) -> Bool {
  other.0 == key.0
    and other.1 < key.1
    and drawings.row(other) is some(earlier)
    and earlier.withdrawal is not none
    and looks_like(earlier, drawing)
}
