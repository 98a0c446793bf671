// Promotion. Each instructor approves a dossier in their own name, and the approval that completes
// a panel promotes the student.
import error
import json { Json }
import server/http { Request, Response, SignedIn }
import server/saved_state { Tx }
import server/verbs { Verbs }
import ./access
import ./people { InstructorView, instructor_view }
import ./progress { progress_of }
import ./rules/promotions { has_counted_drawing }
import ./state { Approval, database, Progress, Promotion, Stage, State, Student }

pub fn add_routes(edit router: http.Router<Text>) {
  router.write("PUT /students/:id/approval", approve)
  router.write("DELETE /students/:id/approval", withdraw)
}

table next_stage(stage: Stage) -> Stage? {
  :prints => :casts
  :casts  => :life
  :life   => none
}

// A dossier's revision goes up when a fault is confirmed or the student is promoted. An instructor
// says which they read, so nobody approves past a fault that they haven't seen, and a late approval
// doesn't count toward the next stage.
pub fn revision(state: State, id: Str, student: Student) -> Int {
  state.faults.count_under(id) + Int(student.stage)
}

// What an instructor would sign today. An approval stands for as long as it's the same as this.
fn fresh_approval(state: State, id: Str, student: Student, instructor: Str) -> Approval {
  term = state.instructors.get(instructor)?.term else panic("an instructor's row is never removed")
  Approval { stage: student.stage, faults_seen: state.faults.count_under(id), term }
}

fn approves_now(state: State, id: Str, student: Student, instructor: Str) -> Bool {
  state.is_instructor(instructor)
    and state.approvals.get((id, instructor)) == fresh_approval(state, id, student, instructor)
}

// The ids of the instructors whose approvals still stand.
fn approvers(state: State, id: Str, student: Student) -> List<Text> {
  all = state.approvals.all().under(id).keys().map(((_, instructor)) => instructor)
  all.filter(instructor => approves_now(state, id, student, instructor))
}

pub fn approver_views(state: State, id: Str, student: Student) -> List<InstructorView> {
  approvers(state, id, student).map(instructor => instructor_view(state, instructor))
}

fn is_panel(first: Str, second: Str, stage_teachers: [Text]) -> Bool {
  first != second and not (stage_teachers.has(first) and stage_teachers.has(second))
}

data Approving is Json { revision: Int }
data Outcome is Json { promoted: Bool, stage: Stage, approvals: List<InstructorView> }

fn approve(caller: SignedIn<Text>, request: Request, id: Str, approving: Approving) -> Response {
  database.write(request, caller, (state, tx) => {
    student = access.student_for_instructor(state, tx, id)
    if approving.revision != revision(state, id, student) {
      fail error.conflict("the dossier has changed, so read it again", code: "stale_dossier")
    }

    progress = progress_of(state, id, student.stage)
    next = stage_ahead(state, id, student, progress)
    approval = fresh_approval(state, id, student, tx.user_id)
    state.approvals.put((id, tx.user_id), approval)
    (others, teachers) = (approvers(state, id, student), student.stage_teachers())
    if others.first_where(other => is_panel(other, tx.user_id, teachers)) is some(proposer) {
      promotions = student.promotions + [promotion(state, tx, id, student, proposer, progress)]
      state.students.put(id, Student { ..student, stage: next, promotions, earlier_teachers: [] })
      return http.json_of(200, Outcome { promoted: true, stage: next, approvals: [] })
    }

    approvals = approver_views(state, id, student)
    http.json_of(200, Outcome { promoted: false, stage: student.stage, approvals })
  })
}

// The stage that a panel could promote this student to. If there's none, an approval is refused.
fn stage_ahead(state: State, id: Str, student: Student, progress: Progress) -> Stage {
  next =
    next_stage(student.stage) else fail error.conflict("there's no later stage", code: "last_stage")
  if not has_drawn_at(state, id, student.stage) {
    fail error.conflict("this student has no new drawing at their stage", code: "nothing_to_judge")
  }

  if not progress.complete {
    fail error.conflict("this student has exercises still to do", code: "syllabus_incomplete")
  }

  next
}

pub fn is_ready(state: State, id: Str, student: Student, progress: Progress) -> Bool {
  _ = stage_ahead(state, id, student, progress) catch _ { return false }
  true
}

fn has_drawn_at(state: State, id: Str, stage: Stage) -> Bool {
  claim result == has_counted_drawing(state, id, stage)

  for row in state.drawings.all().under(id).reversed() {
    // `value` and `get` would copy all of their landmarks, for each student on a page of readiness.
    counts = row.read(drawing => {
      drawn_at = state.references.read(drawing.reference, it => it.stage)
        else panic("a reference is never removed")
      drawing.counts() and drawn_at == stage
    })

    if counts { return true }
  }

  false
}

fn promotion(
  state: State,
  tx: Tx,
  id: Str,
  student: Student,
  proposer: Str,
  take progress: Progress,
) -> Promotion {
  claim result.from == student.stage and result.teacher == student.teacher
  claim result.proposer == proposer and result.seconder == tx.user_id
  claim result.promoted_at == tx.now and result.progress == progress
  claim every number: Int {
    result.open_faults.has(number)
      == (state.faults.row((id, number)) is some(fault) and fault.cleared_by is none)
  }

  claim every number: Int {
    result.overcome_faults.has(number) == (state.faults.row((id, number))?.cleared_by is not none)
  }

  var overcome_faults = List<Int>(), open_faults = List<Int>()
  for row in state.faults.all().under(id) {
    invariant every n: Int {
      is_done = _rest.rows_left().get((id, n)) is none
      fault = state.faults.row((id, n))
      open_faults.has(n) == (is_done and fault is some(it) and it.cleared_by is none)
        and overcome_faults.has(n) == (is_done and fault?.cleared_by is not none)
    }

    number = row.key().1
    if row.value().cleared_by is none {
      open_faults.push(number)
    } else {
      overcome_faults.push(number)
    }
  }

  Promotion {
    from: student.stage,
    proposer,
    seconder: tx.user_id,
    teacher: student.teacher,
    promoted_at: tx.now,
    overcome_faults,
    open_faults,
    progress,
  }
}

fn withdraw(caller: SignedIn<Text>, request: Request, id: Str) -> Response {
  database.write(request, caller, (state, tx) => {
    student = access.student_for_instructor(state, tx, id)
    if not approves_now(state, id, student, tx.user_id) {
      fail error.not_found("you have no approval that's waiting")
    }

    state.approvals.remove((id, tx.user_id))
    http.empty(204)
  })
}

pub data PromotionView {
  from: Stage,
  panel: List<InstructorView>,
  teacher: InstructorView,
  promoted_at: Moment,
  overcome_faults: List<Int>,
  open_faults: List<Int>,
  progress: Progress?,
}

pub PromotionView is Json { writes_null = true }

pub fn promotion_view(state: State, promotion: Promotion) -> PromotionView {
  PromotionView {
    from: promotion.from,
    panel: [instructor_view(state, promotion.proposer), instructor_view(state, promotion.seconder)],
    teacher: instructor_view(state, promotion.teacher),
    promoted_at: promotion.promoted_at,
    overcome_faults: promotion.overcome_faults,
    open_faults: promotion.open_faults,
    progress: promotion.progress,
  }
}
