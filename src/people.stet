// The instructors and the students, whom the director admits to the atelier.
import error
import json { Json }
import server/http { Created, Reply, Request, Response, SignedIn, Staff }
import server/members { Member }
import server/saved_state { Tx }
import server/verbs { Verbs }
import ./access
import ./paging { Listing, Wanted, listing }
import ./state { database, director_role, Instructor, Stage, State, Student }

pub fn add_routes(edit router: http.Router<Text>) {
  router.write("POST /instructors", appoint)
  router.read("GET /instructors", list_instructors)
  router.write("DELETE /instructors/:id", dismiss)
  router.write("POST /students", enroll)
  router.read("GET /students", list_students)
  router.read("GET /students/:id", show_student)
  router.write("PUT /students/:id/teacher", change_teacher)
}

pub data InstructorView { id: Text, name: Text, has_left: Bool }
pub InstructorView is Json

pub fn instructor_view(state: State, id: Str) -> InstructorView {
  instructor = state.instructors.get(id) else panic("an instructor's row is never removed")
  InstructorView { id, name: instructor.name, has_left: instructor.has_left }
}

pub data StudentView { id: Text, name: Text, stage: Stage, teacher: InstructorView }
pub StudentView is Json

pub fn student_view(state: State, id: Str, student: Student) -> StudentView {
  teacher = instructor_view(state, student.teacher)
  StudentView { id, name: student.name, stage: student.stage, teacher }
}

// Finds an account that's neither an instructor's nor a student's, so that nobody is both.
fn newcomer(state: State, tx: Tx, name: Str) -> Member {
  member = tx.members.by_name(name)
    else fail error.new(422, "nobody has joined under that name", code: "no_such_account")
  if state.is_instructor(member.id) or state.students.has(member.id) {
    fail error.conflict("they've been admitted already", code: "already_admitted")
  }

  member
}

fn check_teacher(state: State, id: Str) {
  if not state.is_instructor(id) {
    fail error.new(422, "the teacher has to be an instructor", code: "no_such_instructor")
  }
}

data NewInstructor is Json { name: Text }

fn appoint(director: Staff<Text>, request: Request, new: NewInstructor) -> Response {
  database.write(request, director, (state, tx) => {
    member = newcomer(state, tx, new.name)

    // A new term keeps the approvals from before a dismissal from counting again.
    term = state.instructors.get(member.id).map(earlier => earlier.term + 1) else 0
    state.instructors.put(member.id, Instructor { name: member.name, term })
    Created(instructor_view(state, member.id)).respond()
  })
}

fn dismiss(director: Staff<Text>, request: Request, id: Str) -> Response {
  database.write(request, director, (state, tx) => {
    instructor = error.found(state.instructors.get(id))
    state.instructors.put(id, Instructor { ..instructor, has_left: true })
    tx.withhold_stored_responses(id)
    http.empty(204)
  })
}

fn list_instructors(
  caller: SignedIn<Text>,
  request: Request,
  wanted: Wanted,
) -> Listing<InstructorView> {
  database.read(request, state => instructors_for(state, caller, wanted))
}

pub fn instructors_for(
  state: State,
  caller: SignedIn<Text>,
  wanted: Wanted,
) -> Listing<InstructorView> {
  access.require_faculty(state, caller)
  rows = state.instructors.all()
  listing(rows.page(wanted.from, wanted.limit, (id, _) => instructor_view(state, id)))
}

data NewStudent is Json { name: Text, teacher: Text }

fn enroll(director: Staff<Text>, request: Request, new: NewStudent) -> Response {
  database.write(request, director, (state, tx) => {
    member = newcomer(state, tx, new.name)
    if member.role >= director_role {
      fail error.conflict(
        "a director can read every student's record, so can't be one",
        code: "director_cannot_enroll",
      )
    }

    check_teacher(state, new.teacher)
    student = Student { name: member.name, teacher: new.teacher }
    state.students.insert(member.id, student)
    Created(student_view(state, member.id, student)).respond()
  })
}

fn list_students(caller: SignedIn<Text>, request: Request, wanted: Wanted) -> Listing<StudentView> {
  database.read(request, state => students_for(state, caller, wanted))
}

pub fn students_for(state: State, caller: SignedIn<Text>, wanted: Wanted) -> Listing<StudentView> {
  access.require_faculty(state, caller)
  rows = state.students.all()
  listing(rows.page(wanted.from, wanted.limit, (id, student) => student_view(state, id, student)))
}

fn show_student(caller: SignedIn<Text>, request: Request, id: Str) -> StudentView {
  database.read(request, state => student_for(state, caller, id))
}

pub fn student_for(state: State, caller: SignedIn<Text>, id: Str) -> StudentView {
  student_view(state, id, access.readable_student(state, caller, id))
}

data NewTeacher is Json { teacher: Text }

fn change_teacher(director: Staff<Text>, request: Request, id: Str, new: NewTeacher) -> Response {
  database.write(request, director, (state, _) => {
    var student = error.found(state.students.get(id))
    check_teacher(state, new.teacher)
    student.earlier_teachers = student.stage_teachers()
    student.teacher = new.teacher
    state.students.put(id, student)
    http.json_of(200, student_view(state, id, student))
  })
}
