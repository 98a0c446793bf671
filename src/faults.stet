// Follows faults across a student's drawings. The service points out those that recur, an
// instructor confirms them, and a later drawing clears them.
import error
import json { Json }
import server/http { Created, Reply, Request, Response, SignedIn }
import server/store
import server/verbs { Verbs }
import ./access
import ./assessment { Direction, Name }
import ./people { InstructorView, instructor_view }
import ./state { database, Drawing, Fault, HandIn, Numbered, Reference, Stage, State }

const max_faults = 1_000  // for each student

pub fn add_routes(edit router: http.Router<Text>) {
  router.read("GET /students/:id/faults", list)
  router.write("POST /students/:id/faults", confirm)
}

// What's wrong, such as a head_width that's too_large.
data Kind is Json { proportion: Name, direction: Direction }

// A fault that an instructor could confirm, with the numbers of the drawings that show it.
pub data Recurring { proportion: Name, direction: Direction, evidence: List<Int> }
pub Recurring is Json

// Leaves out a fault that's open. One that has been cleared can come back, but only the drawings
// since then count.
pub fn recurring(state: State, student: Str) -> List<Recurring> {
  claim every found in result {
    Set.of(found.evidence).size >= 2
      and all_show(state, student, found.evidence, found.proportion, found.direction)
  }

  var latest = Map<Kind, Fault>()
  for fault in state.faults.all().under(student).values() {
    latest[Kind { proportion: fault.proportion, direction: fault.direction }] = fault
  }

  var sightings = Map<Kind, List<Int>>()
  for row in state.drawings.all().under(student) {
    invariant every seen, evidence in sightings {
      all_show(state, student, evidence, seen.proportion, seen.direction)
    }

    ((_, number), drawing) = (row.key(), row.value())
    if not drawing.counts() { continue }
    for measurement in drawing.assessment.measurements {
      invariant every seen, evidence in sightings {
        all_show(state, student, evidence, seen.proportion, seen.direction)
      }

      kind = Kind { proportion: measurement.proportion, direction: measurement.off else continue }
      if latest.get(kind) is some(fault) and not was_cleared_before(fault, number) { continue }
      sightings.get_or_insert(kind, []).push(number)
    }
  }

  sightings.filter_map((kind, evidence) => {
    if Set.of(evidence).size < 2 { return none }
    Recurring { proportion: kind.proportion, direction: kind.direction, evidence }
  })
}

spec fn all_show(
  state: State,
  student: Str,
  evidence: [Int],
  proportion: Name,
  direction: Direction,
) -> Bool {
  every number in evidence {
    state.drawings.row((student, number)) is some(drawing)
      and drawing.counts()
      and any each in drawing.assessment.measurements {
        each.proportion == proportion and each.off == direction
      }
  }
}

pub fn was_cleared_before(fault: Fault, drawing: Int) -> Bool {
  fault.cleared_by is some(number) and number < drawing
}

// The stage of each of a student's drawings, by its number.
pub type Stages = Map<Int, Stage>

pub fn stages_drawn(state: State, student: Str) -> Stages {
  claim every number, stage in result { is_drawn_at(state, (student, number), stage) }

  var stages = Stages()
  for row in state.drawings.all().under(student) {
    invariant every number, stage in stages { is_drawn_at(state, (student, number), stage) }

    // `value` and `get` would copy all of their landmarks.
    stages[row.key().1] = row.read(
      drawing => state.references.read(drawing.reference, it => it.stage)
    ) else panic("a reference is never removed")
  }

  stages
}

spec fn is_drawn_at(state: State, key: Numbered, stage: Stage) -> Bool {
  state.drawings.row(key) is some(drawing)
    and state.references.row(drawing.reference)?.stage == stage
}

// A fault's stage is the latest among the drawings that it was confirmed from.
fn stage_of(fault: Fault, stages: Stages) -> Stage {
  claim every number in fault.evidence {
    stages.get(number) is some(stage) and Int(stage) <= Int(result)
  }

  claim result == :prints or any number in fault.evidence { stages.get(number) == result }

  var latest = Stage.prints
  for number in fault.evidence {
    if Int(stages[number]) > Int(latest) { latest = stages[number] }
  }

  latest
}

// Call this as a drawing is handed in, with `stages` that include it, and the earlier `hand_ins` of
// its sheet. A sheet from before a fault was confirmed is no later drawing, whatever its number.
pub fn clear_overcome(
  edit faults: store.Table<Numbered, Fault>,
  student: Str,
  number: Int,
  drawing: Drawing,
  stages: Stages,
  hand_ins: [HandIn],
) {
  claim every key: Numbered {
    faults.row(key)
      == after_drawing(key, (old faults).row(key), student, number, drawing, stages, hand_ins)
  }

  keys = faults.all().under(student).keys()
  for done, key in keys {
    invariant every other: Numbered {
      faults.row(other)
        == if keys[..done].has(other) {
          after_drawing(other, (old faults).row(other), student, number, drawing, stages, hand_ins)
        } else {
          (old faults).row(other)
        }
    }

    fault = faults.get(key) else panic("its key was just listed")
    if fault.cleared_by is none
        and corrects(drawing, fault)
        and hand_ins.all(hand_in => fault.was_confirmed_before(hand_in))
        and Int(stages[number]) >= Int(stage_of(fault, stages)) {
      faults.put(key, Fault { ..fault, cleared_by: number })
    }
  }
}

spec fn after_drawing(
  key: Numbered,
  row: Fault?,
  student: Str,
  number: Int,
  drawing: Drawing,
  stages: Stages,
  hand_ins: [HandIn],
) -> Fault? {
  fault = try row
  is_cleared = key.0 == student
    and fault.cleared_by is none
    and corrects(drawing, fault)
    and (every hand_in in hand_ins { fault.was_confirmed_before(hand_in) })
    and every shown_in in fault.evidence {
      stages.get(shown_in) is some(shown_at)
        and stages.get(number) is some(stage)
        and Int(shown_at) <= Int(stage)
    }

  if is_cleared { Fault { ..fault, cleared_by: number } } else { fault }
}

// Erring the other way doesn't correct a fault.
fn corrects(drawing: Drawing, fault: Fault) -> Bool {
  if not drawing.counts() { return false }
  drawing.assessment.measurements.any(
    each => each.proportion == fault.proportion and each.off is none
  )
}

pub data FaultView {
  number: Int,
  proportion: Name,
  direction: Direction,
  evidence: List<Int>,
  stage: Stage,
  confirmed_by: InstructorView,
  confirmed_at: Moment,
  cleared_by: Int?,
}

pub FaultView is Json { writes_null = true }

pub fn view(state: State, number: Int, fault: Fault, stages: Stages) -> FaultView {
  FaultView {
    number,
    proportion: fault.proportion,
    direction: fault.direction,
    evidence: fault.evidence,
    stage: stage_of(fault, stages),
    confirmed_by: instructor_view(state, fault.confirmed_by),
    confirmed_at: fault.confirmed_at,
    cleared_by: fault.cleared_by,
  }
}

pub data Faults is Json { confirmed: List<FaultView>, recurring: List<Recurring> }

fn list(caller: SignedIn<Text>, request: Request, id: Str) -> Faults {
  database.read(request, state => list_for(state, caller, id))
}

pub fn list_for(state: State, caller: SignedIn<Text>, id: Str) -> Faults {
  _ = access.readable_student(state, caller, id)
  stages = stages_drawn(state, id)
  confirmed = state.faults.all()
    .under(id)
    .to_list()
    .map((((_, number), fault)) => view(state, number, fault, stages))
  Faults { confirmed, recurring: recurring(state, id) }
}

fn confirm(caller: SignedIn<Text>, request: Request, id: Str, kind: Kind) -> Response {
  database.write(request, caller, (state, tx) => {
    _ = access.student_for_instructor(state, tx, id)
    candidates = recurring(state, id)
    found = candidates.first_where(
      each => each.proportion == kind.proportion and each.direction == kind.direction
    )
      else fail error.conflict(
        "that fault hasn't recurred, or is confirmed already",
        code: "not_recurring",
      )

    number = state.faults.count_under(id) + 1
    if number > max_faults {
      fail error.conflict("this student has too many faults", code: "over_quota")
    }

    fault = Fault {
      proportion: kind.proportion,
      direction: kind.direction,
      evidence: found.evidence,
      confirmed_by: tx.user_id,
      confirmed_at: tx.now,
      drawings_seen: state.drawings.count_under(id),
    }

    state.faults.insert((id, number), fault)
    Created(view(state, number, fault, stages_drawn(state, id))).respond()
  })
}
