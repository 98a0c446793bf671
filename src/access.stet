// Who may see and do what. Handlers don't test the caller themselves.
import error
import server/http { SignedIn }
import ./state { director_role, State, Student }

// The director and the instructors may read every student's record.
fn is_faculty(state: State, caller: SignedIn<Text>) -> Bool {
  caller.role >= director_role or state.is_instructor(caller.id)
}

pub fn require_faculty(state: State, caller: SignedIn<Text>) {
  if not is_faculty(state, caller) {
    fail error.forbidden("only the faculty may see this", code: "not_faculty")
  }
}

// Every read of a student's record starts here. Another student gets 404, as if it didn't exist.
pub fn readable_student(state: State, caller: SignedIn<Text>, id: Str) -> Student {
  if caller.id != id and not is_faculty(state, caller) { fail error.not_found() }
  error.found(state.students.get(id))
}
