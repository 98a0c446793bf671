// The stored data, and the rules that every change to it has to follow.
import json { Json }
import server/saved_state { Tx }
import server/store
import ./assessment {
  Assessment, Direction, Landmarks, Name, Proportion, Standard, Tolerance, assess,
}
import ./copies { is_copy }
import ./rules/people as people_rules
import ./rules/references as references_rules
import ./rules/syllabus as syllabus_rules
import ./rules/approvals as approvals_rules
import ./rules/promotions as promotions_rules
import ./rules/drawings as drawings_rules
import ./rules/critiques as critiques_rules
import ./rules/faults as faults_rules

// One who has left keeps their row, since their name is on faults, critiques and promotions.
// `term` goes up each time that they return.
pub data Instructor { name: Text, has_left: Bool = false, term: Int = 0 }

// The stages, in the order that a student passes through them.
pub type Stage = prints | casts | life
pub Stage is Json

// One instructor's vote to promote a student from `stage`, when they had that many confirmed
// faults. It counts only during the instructor's `term` in which it was given.
pub data Approval { stage: Stage, faults_seen: Int, term: Int = 0 }

// The panel, the usual teacher, the numbers of the faults and the progress, as they were that day.
// `progress` is none only in a promotion from before there were syllabuses.
pub data Promotion {
  from: Stage,
  proposer: Text,
  seconder: Text,
  teacher: Text,
  promoted_at: Moment,
  overcome_faults: List<Int>,
  open_faults: List<Int>,
  progress: Progress? = none,
}

// `teacher` is the id of the student's usual teacher. `earlier_teachers` has those who held that
// place before at this stage, and may include the present one.
pub data Student {
  name: Text,
  teacher: Text,
  stage: Stage = :prints,
  promotions: List<Promotion> = [],
  earlier_teachers: List<Text> = [],
}

// Everyone who has been the usual teacher at this stage, in the order that they first were.
pub fn Student.stage_teachers(self) -> List<Text> {
  // The rules and the routes both call this, so it has a claim of its own.
  claim every id: Text {
    result.has(id) == (id == @teacher or @earlier_teachers.has(id))
  }

  claim if @earlier_teachers.is_empty() { result == [@teacher] }

  if @earlier_teachers.has(@teacher) { @earlier_teachers } else { @earlier_teachers + [@teacher] }
}

pub type Title = Text
  where not it.is_blank() and it.size <= 200, "must be 1 to 200 bytes, and not blank"

// A print, a cast or a pose that students copy.
pub data Reference { title: Title, stage: Stage, standard: Standard }

pub type Choices = List<Text> where 1 <= it.size <= 50, "must have 1 to 50 references"

// A student has to pass `needed` of these references, each within `max_error` overall.
pub data Exercise { name: Name, references: Choices, needed: Int, max_error: Tolerance }
  where 1 <= needed <= references.size, "`needed` must be from 1 to the number of references"

pub type Exercises = List<Exercise>
  where it.size <= 20 and Set.of(it.map(exercise => exercise.name)).size == it.size,
    "must be up to 20 exercises, with different names"

pub data Syllabus { exercises: Exercises }
pub Syllabus is Json

pub fn Syllabus.has_exercise(self, name: Str) -> Bool {
  // The rules and the routes both call this, so it has a claim of its own.
  claim result == any exercise in @exercises { exercise.name == name }

  @exercises.any(exercise => exercise.name == name)
}

pub data Waiver { reason: Remark, granted_at: Moment }
pub Waiver is Json

// `passed_by` has the number of the earliest passing drawing of each passed reference, ascending.
pub data ExerciseProgress {
  name: Name,
  references: List<Text>,
  needed: Int,
  max_error: Tolerance,
  done: Bool,
  waiver: Waiver?,
  passed_by: List<Int>,
}

pub ExerciseProgress is Json { writes_null = true }

pub data Progress { complete: Bool, exercises: List<ExerciseProgress> }
pub Progress is Json

// `by` is the id of the instructor who withdrew the drawing.
pub data Withdrawal { by: Text, reason: Remark, withdrawn_at: Moment }

// `repeats` is the number of an earlier drawing, if this is that one handed in again.
pub data Drawing {
  reference: Text,
  submitted_at: Moment,
  landmarks: Landmarks,
  assessment: Assessment,
  repeats: Int? = none,
  withdrawal: Withdrawal? = none,
}

// A repeat, or a drawing that's withdrawn, counts neither toward a fault nor against one, nor
// toward a stage.
pub fn Drawing.counts(self) -> Bool {
  // The rules and the routes both call this, so it has a claim of its own.
  claim result == (@repeats is none and @withdrawal is none)

  @repeats is none and @withdrawal is none
}

// `evidence` has the numbers of the drawings that showed it when it was confirmed, and
// `cleared_by` is the number of the drawing that overcame it. `drawings_seen` is how many its
// student had when it was confirmed, and is none only in a fault from before there were
// withdrawals. A fault that an older version cleared has no `stage_when_cleared`.
pub data Fault {
  proportion: Name,
  direction: Direction,
  evidence: List<Int>,
  confirmed_by: Text,
  confirmed_at: Moment,
  cleared_by: Int? = none,
  drawings_seen: Int? = none,
  stage_when_cleared: Stage? = none,
}

// What's wrong, such as a head_width that's too_large.
pub data Kind { proportion: Name, direction: Direction }
pub Kind is Json

pub fn Fault.kind(self) -> Kind { Kind { proportion: @proportion, direction: @direction } }

// When a sheet was handed in, and the number that it got.
pub data HandIn { number: Int, at: Moment }

pub fn Fault.was_confirmed_before(self, hand_in: HandIn) -> Bool {
  // The rules and the routes both call this, so it has claims of its own.
  claim if @drawings_seen is some(seen) and hand_in.number <= seen { not result }
  claim if @drawings_seen is none and hand_in.at <= @confirmed_at { not result }

  if @drawings_seen is some(seen) { seen < hand_in.number } else { @confirmed_at < hand_in.at }
}

// A critique, or the reason for a waiver or a withdrawal.
pub type Remark = Text
  where not it.is_blank() and it.size <= 4_000, "must be 1 to 4,000 bytes, and not blank"

pub data Critique { drawing: Int, author: Text, written_at: Moment, text: Remark }

// A student's id, and a number that counts from 1. The numbers say which drawing is later, since
// the clock may be set back.
pub type Numbered = (Text, Int)

// The names of a stage and an exercise, and a student's id. A promotion ends a waiver by leaving it
// at a stage that its student never returns to.
pub type WaiverKey = (Text, Text, Text)

// People are keyed by the id of their account.
pub type State {
  pub instructors: store.Table<Text, Instructor> = store.Table(),
  pub students: store.Table<Text, Student> = store.Table(),
  pub proportions: store.Table<Text, Proportion> = store.Table(),  // by name
  pub references: store.Table<Text, Reference> = store.Table(),
  pub drawings: store.Table<Numbered, Drawing> = store.Table(),
  pub faults: store.Table<Numbered, Fault> = store.Table(),
  pub critiques: store.Table<Numbered, Critique> = store.Table(),
  pub approvals: store.Table<(Text, Text), Approval> = store.Table(),  // by student and instructor
  pub syllabuses: store.Table<Text, Syllabus> = store.Table(),         // by the name of the stage
  pub waivers: store.Table<WaiverKey, Waiver> = store.Table(),

  // For a drawing whose sheet is back after a withdrawal, the number that it first had.
  pub returns: store.Table<Numbered, Int> = store.Table(),
  pub has_noted_returns: Bool = false,  // those that an older version saved
}

pub State is store.Tables

pub fn State.is_instructor(self, id: Str) -> Bool {
  // The rules and the routes both call this, so only this claim would notice a mistake in it.
  claim result == (@instructors.row(id) is some(instructor) and not instructor.has_left)

  @instructors.get(id)?.has_left == false
}

// A stage's syllabus is empty until the director sets one.
pub fn State.syllabus(self, stage: Stage) -> Syllabus {
  // The rules and the routes both call this, so it has a claim of its own.
  claim if @syllabuses.row(stage.name) is some(saved) {
    result == saved
  } else {
    result.exercises.is_empty()
  }

  @syllabuses.get(stage.name) else Syllabus { exercises: [] }
}

// Each time that the student handed in this sheet before, as a drawing that's now withdrawn.
pub fn State.withdrawn_hand_ins(self, student: Str, sheet: Drawing) -> List<HandIn> {
  // The rules and the routes both call this, so it has a claim of its own.
  claim every hand_in: HandIn {
    result.has(hand_in) == is_withdrawn_hand_in(self, student, sheet, hand_in)
  }

  var hand_ins = List<HandIn>()
  for row in @drawings.all().under(student) {
    invariant every hand_in: HandIn {
      is_done = _rest.rows_left().get((student, hand_in.number)) is none
      hand_ins.has(hand_in) == (is_done and is_withdrawn_hand_in(self, student, sheet, hand_in))
    }

    if row.read(earlier => earlier.withdrawal is not none and looks_like(earlier, sheet)) {
      hand_ins.push(HandIn { number: row.key().1, at: row.read(earlier => earlier.submitted_at) })
    }
  }

  hand_ins
}

spec fn is_withdrawn_hand_in(state: State, student: Str, sheet: Drawing, hand_in: HandIn) -> Bool {
  state.drawings.row((student, hand_in.number)) is some(earlier)
    and earlier.submitted_at == hand_in.at
    and earlier.withdrawal is not none
    and looks_like(earlier, sheet)
}

// The earliest drawing before this one that's withdrawn, and is of the same sheet.
pub fn first_hand_in(drawings: store.Table<Numbered, Drawing>, key: Numbered) -> Int? {
  // The rules and the routes both call this, so it has claims of its own.
  claim if result is some(first) { is_earlier_hand_in(drawings, (key.0, first), key) }
  claim every other: Numbered {
    if is_earlier_hand_in(drawings, other, key) { result is some(first) and first <= other.1 }
  }

  sheet = try drawings.get(key)
  for other in drawings.keys_in(:under(key.0)) {
    if other.1 >= key.1 { break }
    if drawings.read(other, it => it.withdrawal is not none and looks_like(it, sheet)) == true {
      return other.1
    }
  }

  none
}

spec fn is_earlier_hand_in(
  drawings: store.Table<Numbered, Drawing>,
  other: Numbered,
  key: Numbered,
) -> Bool {
  other.0 == key.0
    and other.1 < key.1
    and drawings.row(other) is some(earlier)
    and drawings.row(key) is some(sheet)
    and earlier.withdrawal is not none
    and looks_like(earlier, sheet)
}

pub const database = saved_state.Database<State>.new()

// The role of the director's account. Everyone else has role 0.
pub const director_role = 1

pub State is saved_state.Stored {
  keeps_members = true

  // This runs after every change, whichever route made it. If a rule is broken, nothing is saved.
  fn rules(before: State, after: State, edit tx: Tx) {
    // A new table won't compile until it's listed here.
    State {
      instructors: _,
      students: _,
      proportions: _,
      references: _,
      drawings,
      faults: _,
      critiques: _,
      approvals: _,
      syllabuses: _,
      waivers: _,
      returns,
      has_noted_returns: _,
    } = after

    people_rules.enforce(before, after, edit tx)

    references_rules.enforce(before, after, edit tx)

    syllabus_rules.enforce(before, after, edit tx)

    drawings_rules.enforce(before, after, edit tx)

    repeats_marked = drawings.all_changes(before.drawings, ((student, _), was, now) => {
      was is not none or (now is some(drawing) and is_rightly_marked(before, student, drawing))
    })

    kept_repeats_marked =
      tx.keeps_rule("a drawing is marked as a repeat just when it is one", repeats_marked)
    proved require kept_repeats_marked

    // They go by `returns` too.
    returns_noted = drawings.all_changes(before.drawings, (key, was, _) => {
      was is not none or returns.has(key) or first_hand_in(drawings, key) is none
    })
      and returns.all_changes(before.returns, (key, was, now) => {
        was is none and now == first_hand_in(drawings, key)
      })

    kept_returns_noted = tx.keeps_rule(
      "a sheet that's back is noted with the number that it first had, for good",
      returns_noted,
    )
    proved require kept_returns_noted

    faults_rules.enforce(before, after, edit tx)
    critiques_rules.enforce(before, after, edit tx)
    approvals_rules.enforce(before, after, edit tx)

    promotions_rules.enforce(before, after, edit tx)
  }
}

// The rules have helpers of their own, so that a slip in a route's isn't in the rule too.

fn is_rightly_marked(state: State, student: Str, drawing: Drawing) -> Bool {
  claim result == marks_a_repeat(state, student, drawing, drawing.repeats)

  if drawing.repeats is some(number) {
    return state.drawings.get((student, number)) is some(earlier)
      and makes_a_repeat(earlier, drawing)
  }

  for row in state.drawings.all().under(student) {
    if row.read(earlier => makes_a_repeat(earlier, drawing)) { return false }
  }

  true
}

fn makes_a_repeat(earlier: Drawing, drawing: Drawing) -> Bool {
  earlier.withdrawal is none and looks_like(earlier, drawing)
}

fn looks_like(earlier: Drawing, drawing: Drawing) -> Bool {
  is_copy(earlier.landmarks, drawing.landmarks)
    or (earlier.reference == drawing.reference and earlier.assessment == drawing.assessment)
}

// `repeats` names one of the student's drawings that looks like this one and isn't withdrawn. It's
// none only if they have no such drawing.
pub spec fn marks_a_repeat(state: State, student: Str, drawing: Drawing, repeats: Int?) -> Bool {
  match repeats {
    some(number) =>
      state.drawings.row((student, number)) is some(earlier) and makes_a_repeat(earlier, drawing)
    none => every key: Numbered {
      if key.0 == student and state.drawings.row(key) is some(earlier) {
        not makes_a_repeat(earlier, drawing)
      }
    }
  }
}
