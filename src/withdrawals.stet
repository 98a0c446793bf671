// An instructor withdraws a drawing that was handed in by mistake. It stays in the record.
import error
import json { Json }
import server/http { Request, Response, SignedIn }
import server/verbs { Verbs }
import ./access
import ./drawings
import ./state { Remark, database, State, Student, Withdrawal }

pub fn add_routes(edit router: http.Router<Text>) {
  router.write("PUT /students/:id/drawings/:number/withdrawal", withdraw)
}

data NewWithdrawal is Json { reason: Remark }

fn withdraw(
  caller: SignedIn<Text>,
  request: Request,
  id: Str,
  number: Int,
  new: NewWithdrawal,
) -> Response {
  database.write(request, caller, (state, tx) => {
    student = access.student_for_instructor(state, tx, id)
    var drawing = error.found(state.drawings.get((id, number)))
    if drawing.withdrawal is not none {
      fail error.conflict("that drawing is withdrawn already", code: "already_withdrawn")
    }

    if is_in_a_fault(state, id, number) or is_in_a_promotion(student, number) {
      fail error.conflict("a fault or a promotion rests on that drawing", code: "drawing_in_use")
    }

    drawing.withdrawal = Withdrawal { by: tx.user_id, reason: new.reason, withdrawn_at: tx.now }
    state.drawings.put((id, number), drawing)
    http.json_of(200, drawings.view(state, number, drawing))
  })
}

fn is_in_a_fault(state: State, student: Str, number: Int) -> Bool {
  for row in state.faults.all().under(student) {
    if row.read(fault => fault.evidence.has(number) or fault.cleared_by == number) { return true }
  }

  false
}

fn is_in_a_promotion(student: Student, number: Int) -> Bool {
  student.promotions.any(promotion => {
    promotion.progress is some(progress)
      and progress.exercises.any(exercise => exercise.passed_by.has(number))
  })
}
