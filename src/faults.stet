// Follows faults across a student's drawings. The service points out those that recur, an
// instructor confirms them, and a later drawing clears them.
import error
import json { Json }
import server/http { Created, Reply, Request, Response, SignedIn }
import server/store
import server/verbs { Verbs }
import ./access
import ./assessment { Direction, Name }
import ./people { InstructorView, instructor_view }
import ./sheets { FirstHandIn }
import ./state { database, Drawing, Fault, Kind, Numbered, Stage, State }
import ./survey { Recurring, Survey, survey_of }

const max_faults = 1_000  // for each student

pub fn add_routes(edit router: http.Router<Text>) {
  router.read("GET /students/:id/faults", list)
  router.write("POST /students/:id/faults", confirm)
}

pub fn corrects_any(state: State, student: Str, drawing: Drawing) -> Bool {
  for row in state.faults.all().under(student) {
    if row.read(fault => fault.cleared_by is none and corrects(drawing, fault)) { return true }
  }

  false
}

// Call this as a drawing of that `stage` is handed in, with the `first` hand-in of its sheet. A
// sheet from before a fault was confirmed is no later drawing, whatever its number.
pub fn clear_overcome(
  edit faults: store.Table<Numbered, Fault>,
  student: Str,
  number: Int,
  drawing: Drawing,
  stage: Stage,
  survey: Survey,
  first: FirstHandIn?,
) {
  claim every key: Numbered {
    faults.row(key)
      == after_drawing(key, (old faults).row(key), student, number, drawing, stage, survey, first)
  }

  keys = faults.all().under(student).keys()
  for done, key in keys {
    invariant every other: Numbered {
      row = (old faults).row(other)
      faults.row(other)
        == if keys[..done].has(other) {
          after_drawing(other, row, student, number, drawing, stage, survey, first)
        } else {
          row
        }
    }

    fault = faults.get(key) else panic("its key was just listed")
    if fault.cleared_by is none and corrects(drawing, fault) and first?.came_after(fault) != false {
      needed = survey.stage_to_clear(fault)
      if Int(stage) >= Int(needed) {
        faults.put(key, Fault { ..fault, cleared_by: number, stage_when_cleared: needed })
      }
    }
  }
}

spec fn after_drawing(
  key: Numbered,
  row: Fault?,
  student: Str,
  number: Int,
  drawing: Drawing,
  stage: Stage,
  survey: Survey,
  first: FirstHandIn?,
) -> Fault? {
  fault = try row
  is_cleared = key.0 == student
    and fault.cleared_by is none
    and corrects(drawing, fault)
    and first?.came_after(fault) != false
    and survey.is_shown_within(fault, stage)

  if not is_cleared { return fault }
  Fault { ..fault, cleared_by: number, stage_when_cleared: survey.stage_to_clear(fault) }
}

// Erring the other way doesn't correct a fault.
fn corrects(drawing: Drawing, fault: Fault) -> Bool {
  if not drawing.counts() { return false }
  drawing.assessment.measurements.any(
    each => each.proportion == fault.proportion and each.off is none
  )
}

pub data FaultView {
  number: Int,
  proportion: Name,
  direction: Direction,
  evidence: List<Int>,
  stage: Stage,
  confirmed_by: InstructorView,
  confirmed_at: Moment,
  cleared_by: Int?,
}

pub FaultView is Json { writes_null = true }

fn view(state: State, survey: Survey, number: Int, fault: Fault) -> FaultView {
  // A cleared fault keeps the stage that it had, which under an older version was its evidence's.
  stage = if fault.cleared_by is none {
    survey.stage_to_clear(fault)
  } else {
    fault.stage_when_cleared else survey.latest_stage_among(fault.evidence)
  }

  FaultView {
    number,
    proportion: fault.proportion,
    direction: fault.direction,
    evidence: fault.evidence,
    stage,
    confirmed_by: instructor_view(state, fault.confirmed_by),
    confirmed_at: fault.confirmed_at,
    cleared_by: fault.cleared_by,
  }
}

pub data Faults is Json { confirmed: List<FaultView>, recurring: List<Recurring> }

pub fn faults_of(state: State, student: Str) -> Faults {
  survey = survey_of(state, student)
  var confirmed = List<FaultView>()
  for row in state.faults.all().under(student) {
    confirmed.push(row.read(fault => view(state, survey, row.key().1, fault)))
  }

  Faults { confirmed, recurring: survey.recurring(open_kinds(state, student)) }
}

fn open_kinds(state: State, student: Str) -> Set<Kind> {
  var open = Set<Kind>()
  for row in state.faults.all().under(student) {
    if row.read(fault => fault.cleared_by is none) { open.add(row.read(fault => fault.kind())) }
  }

  open
}

fn list(caller: SignedIn<Text>, request: Request, id: Str) -> Faults {
  database.read(request, state => list_for(state, caller, id))
}

pub fn list_for(state: State, caller: SignedIn<Text>, id: Str) -> Faults {
  _ = access.readable_student(state, caller, id)
  faults_of(state, id)
}

fn confirm(caller: SignedIn<Text>, request: Request, id: Str, kind: Kind) -> Response {
  database.write(request, caller, (state, tx) => {
    _ = access.student_for_instructor(state, tx, id)
    survey = survey_of(state, id)
    candidates = survey.recurring(open_kinds(state, id))
    found = candidates.first_where(
      each => each.proportion == kind.proportion and each.direction == kind.direction
    )
      else fail error.conflict(
        "that fault hasn't recurred, or is confirmed already",
        code: "not_recurring",
      )

    number = state.faults.count_under(id) + 1
    if number > max_faults {
      fail error.conflict("this student has too many faults", code: "over_quota")
    }

    fault = Fault {
      proportion: kind.proportion,
      direction: kind.direction,
      evidence: found.evidence,
      confirmed_by: tx.user_id,
      confirmed_at: tx.now,
      drawings_seen: state.drawings.count_under(id),
    }

    state.faults.insert((id, number), fault)
    Created(view(state, survey, number, fault)).respond()
  })
}
