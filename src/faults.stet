// Follows faults across a student's drawings. The service points out those that recur, and an
// instructor confirms them.
import error
import json { Json }
import server/http { Created, Reply, Request, Response, SignedIn }
import server/verbs { Verbs }
import ./access
import ./assessment { Direction, Name }
import ./people { InstructorView, instructor_view }
import ./state { database, Fault, State }

const max_faults = 1_000  // for each student

pub fn add_routes(edit router: http.Router<Text>) {
  router.read("GET /students/:id/faults", list)
  router.write("POST /students/:id/faults", confirm)
}

// What's wrong, such as a head_width that's too_large.
data Kind is Json { proportion: Name, direction: Direction }

// A fault that an instructor could confirm, with the numbers of the drawings that show it.
pub data Recurring { proportion: Name, direction: Direction, evidence: List<Int> }
pub Recurring is Json

// Leaves out a fault that's confirmed already.
pub fn recurring(state: State, student: Str) -> List<Recurring> {
  confirmed = Set.of(state.faults.all().under(student).values().map(fault => {
    Kind { proportion: fault.proportion, direction: fault.direction }
  }))

  var sightings = Map<Kind, List<Int>>()
  for row in state.drawings.all().under(student) {
    ((_, number), drawing) = (row.key(), row.value())
    if drawing.repeats is not none { continue }
    for measurement in drawing.assessment.measurements {
      kind = Kind { proportion: measurement.proportion, direction: measurement.off else continue }
      if not confirmed.has(kind) { sightings.get_or_insert(kind, []).push(number) }
    }
  }

  sightings.filter_map((kind, evidence) => {
    if evidence.size < 2 { return none }
    Recurring { proportion: kind.proportion, direction: kind.direction, evidence }
  })
}

pub data FaultView {
  number: Int,
  proportion: Name,
  direction: Direction,
  evidence: List<Int>,
  confirmed_by: InstructorView,
  confirmed_at: Moment,
}

pub FaultView is Json { writes_null = true }

pub fn view(state: State, number: Int, fault: Fault) -> FaultView {
  FaultView {
    number,
    proportion: fault.proportion,
    direction: fault.direction,
    evidence: fault.evidence,
    confirmed_by: instructor_view(state, fault.confirmed_by),
    confirmed_at: fault.confirmed_at,
  }
}

data Faults is Json { confirmed: List<FaultView>, recurring: List<Recurring> }

fn list(caller: SignedIn<Text>, request: Request, id: Str) -> Faults {
  database.read(request, state => {
    _ = access.readable_student(state, caller, id)
    confirmed = state.faults.all()
      .under(id)
      .to_list()
      .map((((_, number), fault)) => view(state, number, fault))
    Faults { confirmed, recurring: recurring(state, id) }
  })
}

fn confirm(caller: SignedIn<Text>, request: Request, id: Str, kind: Kind) -> Response {
  database.write(request, caller, (state, tx) => {
    _ = access.student_for_instructor(state, tx, id)
    candidates = recurring(state, id)
    found = candidates.first_where(
      each => each.proportion == kind.proportion and each.direction == kind.direction
    )
      else fail error.conflict(
        "that fault hasn't recurred, or is confirmed already",
        code: "not_recurring",
      )

    number = state.faults.count_under(id) + 1
    if number > max_faults {
      fail error.conflict("this student has too many faults", code: "over_quota")
    }

    fault = Fault {
      proportion: kind.proportion,
      direction: kind.direction,
      evidence: found.evidence,
      confirmed_by: tx.user_id,
      confirmed_at: tx.now,
    }

    state.faults.insert((id, number), fault)
    Created(view(state, number, fault)).respond()
  })
}
