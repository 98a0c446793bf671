// The rules on handing in a drawing, and on withdrawing one.
import server/saved_state { Tx }
import ../assessment { assess }
import ../state { Drawing, State }

pub inline fn enforce(before: State, after: State, edit tx: Tx) {
  State { drawings, .. } = after
  is_instructor = before.is_instructor(tx.user_id)

  own_drawings = drawings.all_changes(before.drawings, ((student, number), was, now) => {
    if was is some(saved) {
      return now == Drawing { ..saved, withdrawal: now?.withdrawal }
    }

    student == tx.user_id and number == before.drawings.count_under(student) + 1
  })

  kept_own_drawings = tx.keeps_rule(
    "a student adds their own drawings in order, and they stay as they were handed in",
    own_drawings,
  )
  proved require kept_own_drawings

  signed_withdrawals = drawings.all_changes(before.drawings, (_, was, now) => {
    withdrawal = now?.withdrawal else return was?.withdrawal is none
    was?.withdrawal is none
      and is_instructor
      and withdrawal.by == tx.user_id
      and withdrawal.withdrawn_at == tx.now
  })

  kept_signed_withdrawals = tx.keeps_rule(
    "an instructor withdraws a drawing in their own name, and for good",
    signed_withdrawals,
  )
  proved require kept_signed_withdrawals

  unused_when_withdrawn = drawings.all_changes(before.drawings, ((student, number), _, now) => {
    now?.withdrawal is none or not is_in_use(after, student, number)
  })

  kept_unused_when_withdrawn = tx.keeps_rule(
    "a drawing that a fault or a promotion names isn't withdrawn",
    unused_when_withdrawn,
  )
  proved require kept_unused_when_withdrawn

  // The rules on faults go by a drawing's `assessment`, so that has to be true. One that's
  // withdrawn keeps the one that it was given, even by an older version.
  truly_assessed = drawings.all_changes(before.drawings, ((student, _), was, now) => {
    was is not none or (now is some(drawing) and is_truly_assessed(before, student, drawing))
  })

  kept_truly_assessed = tx.keeps_rule(
    "a drawing is truly assessed, against a reference that's open to its student",
    truly_assessed,
  )
  proved require kept_truly_assessed
}

fn is_in_use(state: State, id: Str, number: Int) -> Bool {
  for row in state.faults.all().under(id) {
    if row.read(fault => fault.cleared_by == number or fault.evidence.has(number)) { return true }
  }

  student = state.students.get(id) else return false
  student.promotions.any(promotion => {
    promotion.progress is some(shown) and shown.exercises.any(it => it.passed_by.has(number))
  })
}

fn is_truly_assessed(state: State, id: Str, drawing: Drawing) -> Bool {
  student = state.students.get(id) else return false
  reference = state.references.get(drawing.reference) else return false
  assessed = assess(reference.standard, drawing.landmarks) catch _ { return false }
  Int(reference.stage) <= Int(student.stage) and drawing.assessment == assessed
}
