// The rules on critiques.
import server/saved_state { Tx }
import ../state { State }

pub inline fn enforce(before: State, after: State, edit tx: Tx) {
  State { critiques, drawings, .. } = after
  is_instructor = before.is_instructor(tx.user_id)

  signed_critiques = critiques.all_changes(before.critiques, (_, was, now) => {
    was is none and is_instructor and now?.author == tx.user_id
  })

  kept_signed_critiques = tx.keeps_rule(
    "an instructor signs their own critiques, and nobody changes them",
    signed_critiques,
  )
  proved require kept_signed_critiques

  of_a_drawing = critiques.all_changes(before.critiques, ((student, _), _, now) => {
    now is some(critique) and drawings.has((student, critique.drawing))
  })

  kept_of_a_drawing = tx.keeps_rule("a critique is of one of its student's drawings", of_a_drawing)
  proved require kept_of_a_drawing
}
