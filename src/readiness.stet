// Which students are ready for the panel, and how far the others have come.
import json { Json }
import system
import server/http { Request, SignedIn }
import server/verbs { Verbs }
import ./access
import ./paging { Listing, Wanted, listing }
import ./panel
import ./people { InstructorView, StudentView }
import ./progress { progress_of }
import ./state { database, State, Student }

pub fn add_routes(edit router: http.Router<Text>) { router.read("GET /readiness", list) }

pub data Filter { ready: Bool = false }
pub Filter is http.Query

pub data Readiness is Json {
  student: StudentView,
  done: Int,
  total: Int,
  open_faults: Int,
  approvals: List<InstructorView>,
  ready: Bool,
}

fn readiness_of(state: State, id: Str, student: Student) -> Readiness {
  progress = progress_of(state, id, student.stage)
  Readiness {
    student: people.student_view(state, id, student),
    done: progress.exercises.count(exercise => exercise.done),
    total: progress.exercises.size,
    open_faults: count_open_faults(state, id),
    approvals: panel.approver_views(state, id, student),
    ready: panel.is_ready(state, id, student, progress),
  }
}

fn count_open_faults(state: State, student: Str) -> Int {
  var count = 0
  for row in state.faults.all().under(student) {
    if row.read(fault => fault.cleared_by is none) { count += 1 }
  }

  count
}

fn list(
  caller: SignedIn<Text>,
  request: Request,
  wanted: Wanted,
  filter: Filter,
) -> Listing<Readiness> {
  database.read(request, state => list_for(state, caller, wanted, filter))
}

pub fn list_for(
  state: State,
  caller: SignedIn<Text>,
  wanted: Wanted,
  filter: Filter,
) -> Listing<Readiness> {
  access.require_faculty(state, caller)
  rows = state.students.all()

  // Every page but the last has to be full, however many approvals its students have waiting.
  listing(rows.page(wanted.from, wanted.limit, max_bytes: system.no_limit, (id, student) => {
    item = readiness_of(state, id, student)
    if item.ready or not filter.ready { item } else { none }
  }))
}
