// The stored data. The rules that every change to it has to follow are in rules/, by subject.
//
// The rules have helpers of their own, so that a slip in a route's isn't in the rule too. A route
// names those only in its claims. A function that both do call has a claim about what it returns.
import json { Json }
import server/saved_state { Tx }
import server/store
import ./assessment { Assessment, Direction, Landmarks, Name, Proportion, Standard, Tolerance }
import ./rules/approvals { has_no_early_approvals }
import ./rules/critiques
import ./rules/drawings
import ./rules/faults
import ./rules/people
import ./rules/promotions
import ./rules/references { files_proportions_by_name }
import ./rules/sheets
import ./rules/syllabus

// One who has left keeps their row, since their name is on faults, critiques and promotions.
// `term` goes up each time that they return.
pub data Instructor { name: Text, has_left: Bool = false, term: Int = 0 }

// The stages, in the order that a student passes through them.
pub type Stage = prints | casts | life
pub Stage is Json

// One instructor's vote to promote a student from `stage`, when they had that many confirmed
// faults. It counts only during the instructor's `term` in which it was given.
pub data Approval { stage: Stage, faults_seen: Int, term: Int = 0 }

// The panel, the usual teacher, the numbers of the faults and the progress, as they were that day.
// `progress` is none only in a promotion from before there were syllabuses.
pub data Promotion {
  from: Stage,
  proposer: Text,
  seconder: Text,
  teacher: Text,
  promoted_at: Moment,
  overcome_faults: List<Int>,
  open_faults: List<Int>,
  progress: Progress? = none,
}

// `teacher` is the id of the student's usual teacher. `earlier_teachers` has those who held that
// place before at this stage, and may include the present one.
pub data Student {
  name: Text,
  teacher: Text,
  stage: Stage = :prints,
  promotions: List<Promotion> = [],
  earlier_teachers: List<Text> = [],
}

// Everyone who has been the usual teacher at this stage, in the order that they first were.
pub fn Student.stage_teachers(self) -> List<Text> {
  // The rules and the routes both call this, so it has a claim of its own.
  claim every id: Text {
    result.has(id) == (id == @teacher or @earlier_teachers.has(id))
  }

  claim if @earlier_teachers.is_empty() { result == [@teacher] }

  if @earlier_teachers.has(@teacher) { @earlier_teachers } else { @earlier_teachers + [@teacher] }
}

pub type Title = Text
  where not it.is_blank() and it.size <= 200, "must be 1 to 200 bytes, and not blank"

// A print, a cast or a pose that students copy.
pub data Reference { title: Title, stage: Stage, standard: Standard }

pub type Choices = List<Text> where 1 <= it.size <= 50, "must have 1 to 50 references"

// A student has to pass `needed` of these references, each within `max_error` overall.
pub data Exercise { name: Name, references: Choices, needed: Int, max_error: Tolerance }
  where 1 <= needed <= references.size, "`needed` must be from 1 to the number of references"

pub type Exercises = List<Exercise>
  where it.size <= 20 and Set.of(it.map(exercise => exercise.name)).size == it.size,
    "must be up to 20 exercises, with different names"

pub data Syllabus { exercises: Exercises }
pub Syllabus is Json

pub fn Syllabus.has_exercise(self, name: Str) -> Bool {
  // The rules and the routes both call this, so it has a claim of its own.
  claim result == any exercise in @exercises { exercise.name == name }

  @exercises.any(exercise => exercise.name == name)
}

pub data Waiver { reason: Remark, granted_at: Moment }
pub Waiver is Json

// `passed_by` has the number of the earliest passing drawing of each passed reference, ascending.
pub data ExerciseProgress {
  name: Name,
  references: List<Text>,
  needed: Int,
  max_error: Tolerance,
  done: Bool,
  waiver: Waiver?,
  passed_by: List<Int>,
}

pub ExerciseProgress is Json { writes_null = true }

pub data Progress { complete: Bool, exercises: List<ExerciseProgress> }
pub Progress is Json

// `by` is the id of the instructor who withdrew the drawing.
pub data Withdrawal { by: Text, reason: Remark, withdrawn_at: Moment }

// `repeats` is the number of an earlier drawing, if this is that one handed in again.
pub data Drawing {
  reference: Text,
  submitted_at: Moment,
  landmarks: Landmarks,
  assessment: Assessment,
  repeats: Int? = none,
  withdrawal: Withdrawal? = none,
}

// A repeat, or a drawing that's withdrawn, counts neither toward a fault nor against one, nor
// toward a stage.
pub fn Drawing.counts(self) -> Bool {
  // The rules and the routes both call this, so it has a claim of its own.
  claim result == (@repeats is none and @withdrawal is none)

  @repeats is none and @withdrawal is none
}

// `evidence` has the numbers of the drawings that showed it when it was confirmed, and
// `cleared_by` is the number of the drawing that overcame it. `drawings_seen` is how many its
// student had when it was confirmed, and is none only in a fault from before there were
// withdrawals. A fault that an older version cleared has no `stage_when_cleared`.
pub data Fault {
  proportion: Name,
  direction: Direction,
  evidence: List<Int>,
  confirmed_by: Text,
  confirmed_at: Moment,
  cleared_by: Int? = none,
  drawings_seen: Int? = none,
  stage_when_cleared: Stage? = none,
}

// What's wrong, such as a head_width that's too_large.
pub data Kind { proportion: Name, direction: Direction }
pub Kind is Json

pub fn Fault.kind(self) -> Kind { Kind { proportion: @proportion, direction: @direction } }

// A critique, or the reason for a waiver or a withdrawal.
pub type Remark = Text
  where not it.is_blank() and it.size <= 4_000, "must be 1 to 4,000 bytes, and not blank"

pub data Critique { drawing: Int, author: Text, written_at: Moment, text: Remark }

// A student's id, and a number that counts from 1. The numbers say which drawing is later, since
// the clock may be set back.
pub type Numbered = (Text, Int)

// The names of a stage and an exercise, and a student's id. A promotion ends a waiver by leaving it
// at a stage that its student never returns to.
pub type WaiverKey = (Text, Text, Text)

// People are keyed by the id of their account.
pub type State {
  pub instructors: store.Table<Text, Instructor> = store.Table(),
  pub students: store.Table<Text, Student> = store.Table(),
  pub proportions: store.Table<Text, Proportion> = store.Table(),  // by name
  pub references: store.Table<Text, Reference> = store.Table(),
  pub drawings: store.Table<Numbered, Drawing> = store.Table(),
  pub faults: store.Table<Numbered, Fault> = store.Table(),
  pub critiques: store.Table<Numbered, Critique> = store.Table(),
  pub approvals: store.Table<(Text, Text), Approval> = store.Table(),  // by student and instructor
  pub syllabuses: store.Table<Text, Syllabus> = store.Table(),         // by the name of the stage
  pub waivers: store.Table<WaiverKey, Waiver> = store.Table(),

  // For a drawing whose sheet is back after a withdrawal, the number that it first had.
  pub first_numbers: store.Table<Numbered, Int> = store.Table(),
  pub has_noted_first_numbers: Bool = false,  // for an older version's drawings
}

pub State is store.Tables {
  first_numbers as "returns"
  has_noted_first_numbers as "has_noted_returns"
}

pub fn State.is_instructor(self, id: Str) -> Bool {
  // The rules and the routes both call this, so only this claim would notice a mistake in it.
  claim result == (@instructors.row(id) is some(instructor) and not instructor.has_left)

  @instructors.get(id)?.has_left == false
}

// A stage's syllabus is empty until the director sets one.
pub fn State.syllabus(self, stage: Stage) -> Syllabus {
  // The rules and the routes both call this, so it has a claim of its own.
  claim if @syllabuses.row(stage.name) is some(saved) {
    result == saved
  } else {
    result.exercises.is_empty()
  }

  @syllabuses.get(stage.name) else Syllabus { exercises: [] }
}

pub const database = saved_state.Database<State>.new()

// The role of the director's account. Everyone else has role 0.
pub const director_role = 1

pub State is saved_state.Stored {
  keeps_members = true

  // This runs after every change, whichever route made it. If a rule is broken, nothing is saved.
  fn rules(before: State, after: State, edit tx: Tx) {
    // A new table won't compile until it's listed here, as a reminder to give it rules.
    State {
      instructors: _,
      students: _,
      proportions: _,
      references: _,
      drawings: _,
      faults: _,
      critiques: _,
      approvals: _,
      syllabuses: _,
      waivers: _,
      first_numbers: _,
      has_noted_first_numbers: _,
    } = after

    people.enforce(before, after, edit tx)
    references.enforce(before, after, edit tx)
    syllabus.enforce(before, after, edit tx)
    drawings.enforce(before, after, edit tx)
    sheets.enforce(before, after, edit tx)
    faults.enforce(before, after, edit tx)
    critiques.enforce(before, after, edit tx)
    approvals.enforce(before, after, edit tx)
    promotions.enforce(before, after, edit tx)

    // Every change keeps what the rules' proofs assume of the saved rows. These lines have to stay
    // here, since only a function with a `proved require` of its own passes on those in `enforce`.
    if not tx.skips_proof {
      proved require if files_proportions_by_name(before) { files_proportions_by_name(after) }
      proved require if has_no_early_approvals(before) { has_no_early_approvals(after) }
    }
  }
}
