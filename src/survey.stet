// Which faults a student's drawings show, and at what stage.
import json { Json }
import ./assessment { Direction, Name }
import ./rules/faults { has_showing_beyond, is_since_cleared, shows }
import ./sheets
import ./state { Drawing, Fault, Kind, Numbered, Stage, State }

// Making one reads all of a student's drawings, so a request makes one for all of their faults.
// `drawn_at` has the stage of each drawing, by its number.
pub type Survey { sightings: Sightings, drawn_at: Map<Int, Stage> }

pub fn survey_of(state: State, student: Str) -> Survey {
  claim every kind: Kind {
    every number: Int {
      has_sighting(result.sightings, kind, number) == shows(state, student, number, kind)
    }
  }

  claim every fault: Fault {
    every stage: Stage {
      if result.is_shown_within(fault, stage) { is_hard_enough(state, student, fault, stage) }
    }
  }

  Survey {
    sightings: sightings_of(state, student),
    drawn_at: stage_of_each_drawing(state, student),
  }
}

// This is `is_shown_within` in terms of the saved rows, which is how the rule on clearing needs it.
pub spec fn is_hard_enough(state: State, student: Str, fault: Fault, stage: Stage) -> Bool {
  not has_showing_beyond(state, student, fault.kind(), stage) and every number in fault.evidence {
    state.drawings.row((student, number)) is some(drawing)
      and state.references.row(drawing.reference) is some(reference)
      and Int(reference.stage) <= Int(stage)
  }
}

// ## What a survey says

// A fault that an instructor could confirm, with the numbers of the drawings that show it.
pub data Recurring { proportion: Name, direction: Direction, evidence: List<Int> }
pub Recurring is Json

// Leaves out the kinds of fault that are `open`.
pub fn Survey.recurring(self, open: Set<Kind>) -> List<Recurring> {
  claim every found in result {
    kind = Kind { proportion: found.proportion, direction: found.direction }
    Set.of(found.evidence).size >= 2
      and every number in found.evidence { has_sighting(@sightings, kind, number) }
  }

  @sightings.filter_map((kind, evidence) => {
    if open.has(kind) or Set.of(evidence).size < 2 { return none }
    Recurring { proportion: kind.proportion, direction: kind.direction, evidence }
  })
}

// The earliest stage at which a drawing can clear this open fault.
pub fn Survey.stage_to_clear(self, fault: Fault) -> Stage {
  claim every stage: Stage {
    (Int(result) <= Int(stage)) == @is_shown_within(fault, stage)
  }

  @latest_stage_among(fault.evidence + (@sightings.get(fault.kind()) else []))
}

// No drawing that's in the fault's evidence, or that shows it, is from after this stage.
pub spec fn Survey.is_shown_within(self, fault: Fault, stage: Stage) -> Bool {
  every number: Int {
    if fault.evidence.has(number) or has_sighting(@sightings, fault.kind(), number) {
      @drawn_at.get(number) is some(shown_at) and Int(shown_at) <= Int(stage)
    }
  }
}

pub fn Survey.latest_stage_among(self, drawings: [Int]) -> Stage {
  claim every number in drawings {
    @drawn_at.get(number) is some(stage) and Int(stage) <= Int(result)
  }

  claim result == :prints or any number in drawings { @drawn_at.get(number) == result }

  var latest = Stage.prints
  for number in drawings {
    if Int(@drawn_at[number]) > Int(latest) { latest = @drawn_at[number] }
  }

  latest
}

// ## Making a survey

// The numbers of the drawings that show each kind of fault, in order.
type Sightings = Map<Kind, List<Int>>

spec fn has_sighting(sightings: Sightings, kind: Kind, number: Int) -> Bool {
  sightings.get(kind) is some(numbers) and numbers.has(number)
}

// A fault that has been cleared can come back, but only the sheets that are new since then show it.
fn sightings_of(state: State, student: Str) -> Sightings {
  claim every kind: Kind {
    every number: Int {
      has_sighting(result, kind, number) == shows(state, student, number, kind)
    }
  }

  cleared_by = last_clearings(state, student)
  var sightings = Sightings()
  for row in state.drawings.all().under(student) {
    invariant every kind: Kind {
      every number: Int {
        is_done = _rest.rows_left().get((student, number)) is none
        has_sighting(sightings, kind, number) == (is_done and shows(state, student, number, kind))
      }
    }

    // `value` would copy all of its landmarks.
    kinds = row.read(drawing => kinds_in(drawing))
    number = row.key().1
    first = sheets.first_number(state, row.key())
    kinds_shown = kinds.filter(kind => not (cleared_by.get(kind) is some(last) and first <= last))
    add_sighting(edit sightings, kinds_shown, number)
  }

  sightings
}

// The number of the last drawing that cleared each kind of the student's faults.
pub fn last_clearings(state: State, student: Str) -> Map<Kind, Int> {
  // The rules and the routes both call this, so it has a claim of its own.
  claim every kind: Kind {
    every number: Int {
      is_since_cleared(state, student, number, kind)
        == not (result.get(kind) is some(last) and number <= last)
    }
  }

  var latest = Map<Kind, Int>()
  for row in state.faults.all().under(student) {
    invariant every key: Numbered {
      is_done = key.0 == student and _rest.rows_left().get(key) is none
      if is_done and state.faults.row(key) is some(fault) and fault.cleared_by is some(number) {
        latest.get(fault.kind()) is some(last) and number <= last
      }
    }

    invariant every kind, last in latest {
      any key: Numbered {
        key.0 == student
          and state.faults.row(key) is some(fault)
          and fault.kind() == kind
          and fault.cleared_by == last
      }
    }

    (kind, cleared_by) = row.read(fault => (fault.kind(), fault.cleared_by))
    number = cleared_by else continue
    latest[kind] = max(number, latest.get(kind) else number)
  }

  latest
}

fn add_sighting(edit sightings: Sightings, kinds: [Kind], number: Int) {
  claim every kind: Kind {
    every other: Int {
      has_sighting(sightings, kind, other)
        == (has_sighting(old sightings, kind, other) or (other == number and kinds.has(kind)))
    }
  }

  for done, shown in kinds {
    invariant every kind: Kind {
      every other: Int {
        has_sighting(sightings, kind, other)
          == (has_sighting(old sightings, kind, other)
            or (other == number and kinds[..done].has(kind)))
      }
    }

    sightings.get_or_insert(shown, []).push(number)
  }
}

fn kinds_in(drawing: Drawing) -> List<Kind> {
  claim every kind: Kind {
    result.has(kind)
      == (drawing.counts() and any each in drawing.assessment.measurements {
        each.proportion == kind.proportion and each.off == kind.direction
      })
  }

  if not drawing.counts() { return [] }
  drawing.assessment.measurements.filter_map(each => Kind {
    proportion: each.proportion,
    direction: try each.off,
  })
}

fn stage_of_each_drawing(state: State, student: Str) -> Map<Int, Stage> {
  claim every number, stage in result { is_drawn_at(state, (student, number), stage) }

  var stages = Map<Int, Stage>()
  for row in state.drawings.all().under(student) {
    invariant every number, stage in stages { is_drawn_at(state, (student, number), stage) }

    // `value` and `get` would copy all of their landmarks.
    stages[row.key().1] = row.read(
      drawing => state.references.read(drawing.reference, it => it.stage)
    ) else panic("a reference is never removed")
  }

  stages
}

spec fn is_drawn_at(state: State, key: Numbered, stage: Stage) -> Bool {
  state.drawings.row(key) is some(drawing)
    and state.references.row(drawing.reference)?.stage == stage
}
