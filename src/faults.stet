// Follows faults across a student's drawings. The service points out those that recur, an
// instructor confirms them, and a later drawing clears them.
import error
import json { Json }
import server/http { Created, Reply, Request, Response, SignedIn }
import server/store
import server/verbs { Verbs }
import ./access
import ./assessment { Direction, Name }
import ./people { InstructorView, instructor_view }
import ./rules/faults { has_showing_beyond, is_since_cleared, shows }
import ./sheets { FirstHandIn }
import ./state { database, Drawing, Fault, Kind, Numbered, Stage, State }

const max_faults = 1_000  // for each student

pub fn add_routes(edit router: http.Router<Text>) {
  router.read("GET /students/:id/faults", list)
  router.write("POST /students/:id/faults", confirm)
}

// The numbers of the drawings that show each kind of fault, in order.
type Sightings = Map<Kind, List<Int>>

spec fn has_sighting(sightings: Sightings, kind: Kind, number: Int) -> Bool {
  sightings.get(kind) is some(numbers) and numbers.has(number)
}

// A fault that has been cleared can come back, but only the sheets that are new since then show it.
fn sightings_of(state: State, student: Str) -> Sightings {
  claim every kind: Kind {
    every number: Int {
      has_sighting(result, kind, number) == shows(state, student, number, kind)
    }
  }

  cleared_by = last_clearings(state, student)
  var sightings = Sightings()
  for row in state.drawings.all().under(student) {
    invariant every kind: Kind {
      every number: Int {
        is_done = _rest.rows_left().get((student, number)) is none
        has_sighting(sightings, kind, number) == (is_done and shows(state, student, number, kind))
      }
    }

    // `value` would copy all of its landmarks.
    kinds = row.read(drawing => kinds_in(drawing))
    number = row.key().1
    first = sheets.first_number(state, row.key())
    kinds_shown = kinds.filter(kind => not (cleared_by.get(kind) is some(last) and first <= last))
    add_sighting(edit sightings, kinds_shown, number)
  }

  sightings
}

// The number of the last drawing that cleared each kind of the student's faults.
pub fn last_clearings(state: State, student: Str) -> Map<Kind, Int> {
  // The rules and the routes both call this, so it has a claim of its own.
  claim every kind: Kind {
    every number: Int {
      is_since_cleared(state, student, number, kind)
        == not (result.get(kind) is some(last) and number <= last)
    }
  }

  var latest = Map<Kind, Int>()
  for row in state.faults.all().under(student) {
    invariant every key: Numbered {
      is_done = key.0 == student and _rest.rows_left().get(key) is none
      if is_done and state.faults.row(key) is some(fault) and fault.cleared_by is some(number) {
        latest.get(fault.kind()) is some(last) and number <= last
      }
    }

    invariant every kind, last in latest {
      any key: Numbered {
        key.0 == student
          and state.faults.row(key) is some(fault)
          and fault.kind() == kind
          and fault.cleared_by == last
      }
    }

    (kind, cleared_by) = row.read(fault => (fault.kind(), fault.cleared_by))
    number = cleared_by else continue
    latest[kind] = max(number, latest.get(kind) else number)
  }

  latest
}

fn add_sighting(edit sightings: Sightings, kinds: [Kind], number: Int) {
  claim every kind: Kind {
    every other: Int {
      has_sighting(sightings, kind, other)
        == (has_sighting(old sightings, kind, other) or (other == number and kinds.has(kind)))
    }
  }

  for done, shown in kinds {
    invariant every kind: Kind {
      every other: Int {
        has_sighting(sightings, kind, other)
          == (has_sighting(old sightings, kind, other)
            or (other == number and kinds[..done].has(kind)))
      }
    }

    sightings.get_or_insert(shown, []).push(number)
  }
}

fn kinds_in(drawing: Drawing) -> List<Kind> {
  claim every kind: Kind {
    result.has(kind)
      == (drawing.counts() and any each in drawing.assessment.measurements {
        each.proportion == kind.proportion and each.off == kind.direction
      })
  }

  if not drawing.counts() { return [] }
  drawing.assessment.measurements.filter_map(each => Kind {
    proportion: each.proportion,
    direction: try each.off,
  })
}

// A fault that an instructor could confirm, with the numbers of the drawings that show it.
pub data Recurring { proportion: Name, direction: Direction, evidence: List<Int> }
pub Recurring is Json

// Leaves out a fault that's open.
pub fn recurring(state: State, student: Str) -> List<Recurring> {
  claim every found in result {
    kind = Kind { proportion: found.proportion, direction: found.direction }
    Set.of(found.evidence).size >= 2
      and every number in found.evidence { shows(state, student, number, kind) }
  }

  var open = Set<Kind>()
  for row in state.faults.all().under(student) {
    if row.read(fault => fault.cleared_by is none) { open.add(row.read(fault => fault.kind())) }
  }

  sightings_of(state, student).filter_map((kind, evidence) => {
    if open.has(kind) or Set.of(evidence).size < 2 { return none }
    Recurring { proportion: kind.proportion, direction: kind.direction, evidence }
  })
}

pub fn was_cleared_before(fault: Fault, drawing: Int) -> Bool {
  fault.cleared_by is some(number) and number < drawing
}

// What the stages of a student's faults are worked out from. `drawn` has the stage of each drawing,
// by its number.
pub type Stages { drawn: Map<Int, Stage>, sightings: Sightings }

pub fn stages_of(state: State, student: Str) -> Stages {
  claim every fault: Fault {
    every stage: Stage {
      if is_shown_within(fault, result, stage) {
        not has_showing_beyond(state, student, fault.kind(), stage)
      }
    }
  }

  Stages { drawn: stages_drawn(state, student), sightings: sightings_of(state, student) }
}

fn stages_drawn(state: State, student: Str) -> Map<Int, Stage> {
  claim every number, stage in result { is_drawn_at(state, (student, number), stage) }

  var stages = Map<Int, Stage>()
  for row in state.drawings.all().under(student) {
    invariant every number, stage in stages { is_drawn_at(state, (student, number), stage) }

    // `value` and `get` would copy all of their landmarks.
    stages[row.key().1] = row.read(
      drawing => state.references.read(drawing.reference, it => it.stage)
    ) else panic("a reference is never removed")
  }

  stages
}

spec fn is_drawn_at(state: State, key: Numbered, stage: Stage) -> Bool {
  state.drawings.row(key) is some(drawing)
    and state.references.row(drawing.reference)?.stage == stage
}

// An open fault's stage is the latest among its evidence and the drawings that have shown it since.
// A cleared one keeps the stage that it had, which under an older version was its evidence's.
fn stage_of(fault: Fault, stages: Stages) -> Stage {
  if fault.cleared_by is none { return open_stage(fault, stages) }
  fault.stage_when_cleared else latest_stage(fault.evidence, stages.drawn)
}

fn open_stage(fault: Fault, stages: Stages) -> Stage {
  claim every stage: Stage {
    (Int(result) <= Int(stage)) == is_shown_within(fault, stages, stage)
  }

  latest_stage(fault.evidence + (stages.sightings.get(fault.kind()) else []), stages.drawn)
}

// No drawing that's in the fault's evidence, or that shows it, is from after this stage.
spec fn is_shown_within(fault: Fault, stages: Stages, stage: Stage) -> Bool {
  every number: Int {
    if fault.evidence.has(number) or has_sighting(stages.sightings, fault.kind(), number) {
      stages.drawn.get(number) is some(shown_at) and Int(shown_at) <= Int(stage)
    }
  }
}

fn latest_stage(numbers: [Int], drawn: Map<Int, Stage>) -> Stage {
  claim every number in numbers {
    drawn.get(number) is some(stage) and Int(stage) <= Int(result)
  }

  claim result == :prints or any number in numbers { drawn.get(number) == result }

  var latest = Stage.prints
  for number in numbers {
    if Int(drawn[number]) > Int(latest) { latest = drawn[number] }
  }

  latest
}

pub fn corrects_any(state: State, student: Str, drawing: Drawing) -> Bool {
  for row in state.faults.all().under(student) {
    if row.read(fault => fault.cleared_by is none and corrects(drawing, fault)) { return true }
  }

  false
}

// Call this as a drawing of that `stage` is handed in, with the `first` hand-in of its sheet. A
// sheet from before a fault was confirmed is no later drawing, whatever its number.
pub fn clear_overcome(
  edit faults: store.Table<Numbered, Fault>,
  student: Str,
  number: Int,
  drawing: Drawing,
  stage: Stage,
  stages: Stages,
  first: FirstHandIn?,
) {
  claim every key: Numbered {
    faults.row(key)
      == after_drawing(key, (old faults).row(key), student, number, drawing, stage, stages, first)
  }

  keys = faults.all().under(student).keys()
  for done, key in keys {
    invariant every other: Numbered {
      row = (old faults).row(other)
      faults.row(other)
        == if keys[..done].has(other) {
          after_drawing(other, row, student, number, drawing, stage, stages, first)
        } else {
          row
        }
    }

    fault = faults.get(key) else panic("its key was just listed")
    if fault.cleared_by is none and corrects(drawing, fault) and first?.came_after(fault) != false {
      needed = open_stage(fault, stages)
      if Int(stage) >= Int(needed) {
        faults.put(key, Fault { ..fault, cleared_by: number, stage_when_cleared: needed })
      }
    }
  }
}

spec fn after_drawing(
  key: Numbered,
  row: Fault?,
  student: Str,
  number: Int,
  drawing: Drawing,
  stage: Stage,
  stages: Stages,
  first: FirstHandIn?,
) -> Fault? {
  fault = try row
  is_cleared = key.0 == student
    and fault.cleared_by is none
    and corrects(drawing, fault)
    and first?.came_after(fault) != false
    and is_shown_within(fault, stages, stage)

  if not is_cleared { return fault }
  Fault { ..fault, cleared_by: number, stage_when_cleared: open_stage(fault, stages) }
}

// Erring the other way doesn't correct a fault.
fn corrects(drawing: Drawing, fault: Fault) -> Bool {
  if not drawing.counts() { return false }
  drawing.assessment.measurements.any(
    each => each.proportion == fault.proportion and each.off is none
  )
}

pub data FaultView {
  number: Int,
  proportion: Name,
  direction: Direction,
  evidence: List<Int>,
  stage: Stage,
  confirmed_by: InstructorView,
  confirmed_at: Moment,
  cleared_by: Int?,
}

pub FaultView is Json { writes_null = true }

pub fn view(state: State, number: Int, fault: Fault, stages: Stages) -> FaultView {
  FaultView {
    number,
    proportion: fault.proportion,
    direction: fault.direction,
    evidence: fault.evidence,
    stage: stage_of(fault, stages),
    confirmed_by: instructor_view(state, fault.confirmed_by),
    confirmed_at: fault.confirmed_at,
    cleared_by: fault.cleared_by,
  }
}

pub data Faults is Json { confirmed: List<FaultView>, recurring: List<Recurring> }

fn list(caller: SignedIn<Text>, request: Request, id: Str) -> Faults {
  database.read(request, state => list_for(state, caller, id))
}

pub fn list_for(state: State, caller: SignedIn<Text>, id: Str) -> Faults {
  _ = access.readable_student(state, caller, id)
  stages = stages_of(state, id)
  confirmed = state.faults.all()
    .under(id)
    .to_list()
    .map((((_, number), fault)) => view(state, number, fault, stages))
  Faults { confirmed, recurring: recurring(state, id) }
}

fn confirm(caller: SignedIn<Text>, request: Request, id: Str, kind: Kind) -> Response {
  database.write(request, caller, (state, tx) => {
    _ = access.student_for_instructor(state, tx, id)
    candidates = recurring(state, id)
    found = candidates.first_where(
      each => each.proportion == kind.proportion and each.direction == kind.direction
    )
      else fail error.conflict(
        "that fault hasn't recurred, or is confirmed already",
        code: "not_recurring",
      )

    number = state.faults.count_under(id) + 1
    if number > max_faults {
      fail error.conflict("this student has too many faults", code: "over_quota")
    }

    fault = Fault {
      proportion: kind.proportion,
      direction: kind.direction,
      evidence: found.evidence,
      confirmed_by: tx.user_id,
      confirmed_at: tx.now,
      drawings_seen: state.drawings.count_under(id),
    }

    state.faults.insert((id, number), fault)
    Created(view(state, number, fault, stages_of(state, id))).respond()
  })
}
