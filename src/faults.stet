// Follows faults across a student's drawings. The service points out those that recur, an
// instructor confirms them, and a later drawing clears them.
import error
import json { Json }
import server/http { Created, Reply, Request, Response, SignedIn }
import server/verbs { Verbs }
import ./access
import ./assessment { Direction, Name }
import ./people { InstructorView, instructor_view }
import ./sheets { first_hand_in }
import ./state { database, Drawing, Fault, Kind, Numbered, Stage, State }
import ./survey { is_hard_enough, Recurring, Survey, survey_of }

const max_faults = 1_000  // for each student

pub fn add_routes(edit router: http.Router<Text>) {
  router.read("GET /students/:id/faults", list)
  router.write("POST /students/:id/faults", confirm)
}

// ## Reading

pub data FaultView {
  number: Int,
  proportion: Name,
  direction: Direction,
  evidence: List<Int>,
  stage: Stage,
  confirmed_by: InstructorView,
  confirmed_at: Moment,
  cleared_by: Int?,
}

pub FaultView is Json { writes_null = true }

fn view(state: State, survey: Survey, number: Int, fault: Fault) -> FaultView {
  // A cleared fault keeps the stage that it had, which under an older version was its evidence's.
  stage = if fault.cleared_by is none {
    survey.stage_to_clear(fault)
  } else {
    fault.stage_when_cleared else survey.latest_stage_among(fault.evidence)
  }

  FaultView {
    number,
    proportion: fault.proportion,
    direction: fault.direction,
    evidence: fault.evidence,
    stage,
    confirmed_by: instructor_view(state, fault.confirmed_by),
    confirmed_at: fault.confirmed_at,
    cleared_by: fault.cleared_by,
  }
}

pub data Faults is Json { confirmed: List<FaultView>, recurring: List<Recurring> }

pub fn faults_of(state: State, student: Str) -> Faults {
  survey = survey_of(state, student)
  var confirmed = List<FaultView>()
  for row in state.faults.all().under(student) {
    confirmed.push(row.read(fault => view(state, survey, row.key().1, fault)))
  }

  Faults { confirmed, recurring: survey.recurring(open_kinds(state, student)) }
}

fn open_kinds(state: State, student: Str) -> Set<Kind> {
  var open = Set<Kind>()
  for row in state.faults.all().under(student) {
    if row.read(fault => fault.cleared_by is none) { open.add(row.read(fault => fault.kind())) }
  }

  open
}

fn list(caller: SignedIn<Text>, request: Request, id: Str) -> Faults {
  database.read(request, state => list_for(state, caller, id))
}

pub fn list_for(state: State, caller: SignedIn<Text>, id: Str) -> Faults {
  _ = access.readable_student(state, caller, id)
  faults_of(state, id)
}

// ## Confirming

fn confirm(caller: SignedIn<Text>, request: Request, id: Str, kind: Kind) -> Response {
  database.write(request, caller, (state, tx) => {
    _ = access.student_for_instructor(state, tx, id)
    survey = survey_of(state, id)
    candidates = survey.recurring(open_kinds(state, id))
    found = candidates.first_where(
      each => each.proportion == kind.proportion and each.direction == kind.direction
    )
      else fail error.conflict(
        "that fault hasn't recurred, or is confirmed already",
        code: "not_recurring",
      )

    number = state.faults.count_under(id) + 1
    if number > max_faults {
      fail error.conflict("this student has too many faults", code: "over_quota")
    }

    fault = Fault {
      proportion: kind.proportion,
      direction: kind.direction,
      evidence: found.evidence,
      confirmed_by: tx.user_id,
      confirmed_at: tx.now,
      drawings_seen: state.drawings.count_under(id),
    }

    state.faults.insert((id, number), fault)
    Created(view(state, survey, number, fault)).respond()
  })
}

// ## Clearing

// Clears each fault that's overcome by a drawing which is being handed in under `key`.
pub fn clear_overcome(edit state: State, key: Numbered, drawing: Drawing) {
  claim every other: Numbered {
    state.faults.row(other) == fault_after(old state, other, key, drawing)
  }

  // Whatever the survey says, no fault is cleared by an easier drawing than one that shows it.
  claim every other: Numbered {
    if (old state).faults.row(other) is some(fault) and state.faults.row(other) != fault {
      state.references.row(drawing.reference) is some(reference)
        and is_hard_enough(old state, key.0, fault, reference.stage)
    }
  }

  // Most drawings correct nothing, and needn't wait for a survey.
  if not corrects_any(state, key.0, drawing) { return }

  (survey, first) = (survey_of(state, key.0), first_hand_in(state.drawings, key, drawing))
  stage = state.references.read(drawing.reference, it => it.stage)
    else panic("a reference is never removed")
  fault_keys = state.faults.all().under(key.0).keys()
  for done, fault_key in fault_keys {
    invariant every other: Numbered {
      state.faults.row(other)
        == if fault_keys[..done].has(other) {
          fault_after(old state, other, key, drawing)
        } else {
          (old state).faults.row(other)
        }
    }

    fault = state.faults.get(fault_key) else panic("its key was just listed")
    if fault.cleared_by is not none or not corrects(drawing, fault) { continue }
    if first is some(hand_in) and not hand_in.came_after(fault) { continue }
    needed = survey.stage_to_clear(fault)
    if Int(stage) >= Int(needed) {
      state.faults.put(fault_key, Fault { ..fault, cleared_by: key.1, stage_when_cleared: needed })
    }
  }
}

spec fn fault_after(state: State, fault_key: Numbered, key: Numbered, drawing: Drawing) -> Fault? {
  fault = try state.faults.row(fault_key)
  survey = survey_of(state, key.0)
  is_cleared = fault_key.0 == key.0
    and fault.cleared_by is none
    and corrects(drawing, fault)
    and first_hand_in(state.drawings, key, drawing)?.came_after(fault) != false
    and state.references.row(drawing.reference) is some(reference)
    and survey.is_shown_within(fault, reference.stage)

  if not is_cleared { return fault }
  Fault { ..fault, cleared_by: key.1, stage_when_cleared: survey.stage_to_clear(fault) }
}

fn corrects_any(state: State, student: Str, drawing: Drawing) -> Bool {
  claim result == any key: Numbered {
    key.0 == student
      and state.faults.row(key) is some(fault)
      and fault.cleared_by is none
      and corrects(drawing, fault)
  }

  for row in state.faults.all().under(student) {
    if row.read(fault => fault.cleared_by is none and corrects(drawing, fault)) { return true }
  }

  false
}

// Erring the other way doesn't correct a fault.
fn corrects(drawing: Drawing, fault: Fault) -> Bool {
  if not drawing.counts() { return false }
  drawing.assessment.measurements.any(
    each => each.proportion == fault.proportion and each.off is none
  )
}
