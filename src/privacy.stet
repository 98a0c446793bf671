// Proves that a GET tells an outsider nothing about someone else's record. Nothing calls this code.
//
// Each handler only passes its caller and its inputs to one of the `…_for` functions that are
// called here, so put any new logic in those.
import error
import server/http { SignedIn }
import ./assessment { Proportion }
import ./critiques { CritiqueView }
import ./dossier { Dossier }
import ./drawings { DrawingSummary, DrawingView }
import ./faults { Faults }
import ./paging { Listing, Wanted }
import ./people { InstructorView, StudentView }
import ./progress
import ./readiness { Filter, Readiness }
import ./references { ReferenceSummary, ReferenceView }
import ./state { Numbered, Progress, Stage, State, Syllabus }
import ./syllabus

// Anyone but the director and the current instructors. This doesn't call `access.is_faculty`, or a
// slip there would change the rule along with the code.
spec fn is_outsider(state: State, caller: SignedIn<Text>) -> Bool {
  caller.role == 0 and state.instructors.row(caller.id)?.has_left != false
}

type Outcome<T> = replied(T) | refused(error.Error)

fn outcome<T>(reply: fn() -> T fails error.Error) -> Outcome<T> {
  :replied(reply() catch refusal { return :refused(refusal) })
}

// The reply to each GET under /students/:id.
data RecordReplies {
  student: Outcome<StudentView>,
  dossier: Outcome<Dossier>,
  drawings: Outcome<Listing<DrawingSummary>>,
  drawing: Outcome<DrawingView>,
  faults: Outcome<Faults>,
  critiques: Outcome<Listing<CritiqueView>>,
  progress: Outcome<Progress>,
}

fn record_replies(
  state: State,
  caller: SignedIn<Text>,
  id: Str,
  number: Int,
  wanted: Wanted,
) -> RecordReplies {
  RecordReplies {
    student: outcome(() => people.student_for(state, caller, id)),
    dossier: outcome(() => dossier.show_for(state, caller, id)),
    drawings: outcome(() => drawings.list_for(state, caller, id, wanted)),
    drawing: outcome(() => drawings.show_for(state, caller, id, number)),
    faults: outcome(() => faults.list_for(state, caller, id)),
    critiques: outcome(() => critiques.list_for(state, caller, id, wanted)),
    progress: outcome(() => progress.show_for(state, caller, id)),
  }
}

// The reply to each of the other GETs.
data AtelierReplies {
  instructors: Outcome<Listing<InstructorView>>,
  students: Outcome<Listing<StudentView>>,
  proportions: Outcome<Listing<Proportion>>,
  references: Outcome<Listing<ReferenceSummary>>,
  reference: Outcome<ReferenceView>,
  syllabus: Outcome<Syllabus>,
  readiness: Outcome<Listing<Readiness>>,
}

fn atelier_replies(
  state: State,
  caller: SignedIn<Text>,
  id: Str,
  stage: Stage,
  wanted: Wanted,
  filter: Filter,
) -> AtelierReplies {
  AtelierReplies {
    instructors: outcome(() => people.instructors_for(state, caller, wanted)),
    students: outcome(() => people.students_for(state, caller, wanted)),
    proportions: outcome(() => references.proportions_for(state, caller, wanted)),
    references: outcome(() => references.references_for(state, caller, wanted)),
    reference: outcome(() => references.reference_for(state, caller, id)),
    syllabus: outcome(() => syllabus.show_for(state, caller, stage)),
    readiness: outcome(() => readiness.list_for(state, caller, wanted, filter)),
  }
}

// An outsider who asks for someone else's record gets the same replies in any two ateliers, so they
// don't even learn whether there's such a student.
pub fn anothers_record_is_hidden(
  one: State,
  other: State,
  caller: SignedIn<Text>,
  id: Str,
  number: Int,
  wanted: Wanted,
) -> ProofOnly<Bool> fails nothing {
  claim result

  in_one = record_replies(one, caller, id, number, wanted)
  in_other = record_replies(other, caller, id, number, wanted)
  proof_only(
    if is_outsider(one, caller) and is_outsider(other, caller) and caller.id != id {
      identical(in_one, in_other)
    }
  )
}

// Nor do the other GETs tell an outsider anything of any student's record.
pub fn other_gets_ignore_records(
  one: State,
  other: State,
  caller: SignedIn<Text>,
  id: Str,
  stage: Stage,
  wanted: Wanted,
  filter: Filter,
) -> ProofOnly<Bool> fails nothing {
  claim result

  in_one = atelier_replies(one, caller, id, stage, wanted, filter)
  in_other = atelier_replies(other, caller, id, stage, wanted, filter)
  proof_only(if look_alike(one, other, caller) { identical(in_one, in_other) })
}

// Nor does a student's own entry, or one of their drawings. Their dossier, progress and lists walk
// a table's rows, which a proof can't compare in two ateliers, so main.tests tries those.
pub fn own_record_ignores_others(
  one: State,
  other: State,
  caller: SignedIn<Text>,
  number: Int,
  wanted: Wanted,
) -> ProofOnly<Bool> fails nothing {
  claim result

  in_one = record_replies(one, caller, caller.id, number, wanted)
  in_other = record_replies(other, caller, caller.id, number, wanted)
  proof_only(
    if look_alike(one, other, caller) {
      identical(in_one.student, in_other.student) and identical(in_one.drawing, in_other.drawing)
    }
  )
}

// The two ateliers may differ in anything that belongs to another student, and in who the others
// are.
spec fn look_alike(one: State, other: State, caller: SignedIn<Text>) -> Bool {
  is_outsider(one, caller)
    and identical(one.instructors, other.instructors)
    and identical(one.proportions, other.proportions)
    and identical(one.references, other.references)
    and identical(one.syllabuses, other.syllabuses)
    and identical(one.students.row(caller.id), other.students.row(caller.id))
    and every number: Int {
      identical(one.drawings.row((caller.id, number)), other.drawings.row((caller.id, number)))
    }
}
