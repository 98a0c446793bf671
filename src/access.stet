// Who may see and do what. Handlers don't test the caller themselves.
import error
import server/http { SignedIn }
import server/saved_state { Tx }
import ./state { director_role, State, Student }

// The director and the instructors may read every student's record.
pub fn is_faculty(state: State, caller: SignedIn<Text>) -> Bool {
  caller.role >= director_role or state.is_instructor(caller.id)
}

pub fn require_faculty(state: State, caller: SignedIn<Text>) {
  if not is_faculty(state, caller) {
    fail error.forbidden("only the faculty may see this", code: "not_faculty")
  }
}

// Refuses someone who has an account, but no place in the atelier.
pub fn require_admitted(state: State, caller: SignedIn<Text>) {
  if not is_faculty(state, caller) and not state.students.has(caller.id) {
    fail error.forbidden("the director hasn't admitted you", code: "not_admitted")
  }
}

// The director has no say in teaching, unless they've been appointed too.
pub fn require_instructor(state: State, tx: Tx) {
  if not state.is_instructor(tx.user_id) {
    fail error.forbidden("only an instructor may do this", code: "not_instructor")
  }
}

// Every read of a student's record starts here. Another student gets 404, as if it didn't exist.
pub fn readable_student(state: State, caller: SignedIn<Text>, id: Str) -> Student {
  // privacy.stet proves who is kept out, and this that the others get in.
  claim if caller.id == id or caller.role == director_role or state.is_instructor(caller.id) {
    succeeds == (state.students.row(id) is not none)
  }

  if caller.id != id and not is_faculty(state, caller) { fail error.not_found() }
  error.found(state.students.get(id))
}

pub fn own_record(state: State, tx: Tx, id: Str) -> Student {
  if tx.user_id != id {
    fail error.forbidden("only that student may do this", code: "not_yours")
  }

  error.found(state.students.get(id))
}

// Any instructor may teach any student, and not only their usual teacher.
pub fn student_for_instructor(state: State, tx: Tx, id: Str) -> Student {
  require_instructor(state, tx)
  error.found(state.students.get(id))
}
