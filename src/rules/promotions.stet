// The rules on promoting a student, and on the record of it.
import server/saved_state { Tx }
import server/store
import ../progress { lists_earliest_passes, progress_of }
import ../state {
  Approval, Drawing, Exercise, Fault, Instructor, Numbered, Progress, Promotion, Stage, State,
  Student,
}

pub inline fn enforce(before: State, after: State, edit tx: Tx) {
  State { students, .. } = after

  promoted_by_panel = students.all_changes(before.students, (id, was, now) => match (was, now) {
    (none, some(student)) => student.stage == :prints
    (some(old_student), some(student)) =>
      student.stage == old_student.stage or is_fair_promotion(after, id, old_student, student)
    (_, none) => false
  })

  kept_promoted_by_panel = tx.keeps_rule(
    "a student moves up one stage, by two instructors who aren't both stage teachers",
    promoted_by_panel,
  )
  proved require kept_promoted_by_panel

  truly_recorded = students.all_changes(before.students, (id, was, now) => match (was, now) {
    (none, some(student)) => student.promotions.is_empty()
    (some(old_student), some(student)) => if student.stage == old_student.stage {
      student.promotions == old_student.promotions
    } else {
      records_promotion(after, tx, id, old_student, student)
    }
    (_, none) => false
  })

  kept_truly_recorded =
    tx.keeps_rule("a promotion is recorded as it happened, and never rewritten", truly_recorded)
  proved require kept_truly_recorded

  progress_recorded = students.all_changes(before.students, (id, was, now) => {
    promotion = new_promotion(was, now) else return true
    promotion.progress == progress_of(before, id, promotion.from)
  })

  kept_progress_recorded =
    tx.keeps_rule("a promotion records the student's progress as it stood", progress_recorded)
  proved require kept_progress_recorded

  // This doesn't trust `progress_of`. It only takes from the record which drawings to look at.
  syllabus_met = students.all_changes(before.students, (id, was, now) => {
    promotion = new_promotion(was, now) else return true
    promotion.progress is some(shown) and meets_syllabus(before, id, promotion.from, shown)
  })

  kept_syllabus_met = tx.keeps_rule(
    "a student is promoted only if each exercise is passed by their own drawings, or waived",
    syllabus_met,
  )
  proved require kept_syllabus_met

  // A syllabus may be empty or waived, and then `syllabus_met` asks for no drawing.
  something_judged = students.all_changes(before.students, (id, was, now) => {
    promotion = new_promotion(was, now) else return true
    has_work_at(after, id, promotion.from)
  })

  kept_something_judged = tx.keeps_rule(
    "a student is promoted only with a drawing from their stage that counts",
    something_judged,
  )
  proved require kept_something_judged
}

fn is_fair_promotion(state: State, id: Str, was: Student, now: Student) -> Bool {
  Promotion { proposer, seconder, .. } = now.promotions.last() else return false
  faults_seen = state.faults.count_under(id)
  Int(now.stage) == Int(was.stage) + 1
    and proposer != seconder
    and [proposer, seconder].any(member => not was.stage_teachers().has(member))
    and [proposer, seconder].all(member => {
      Instructor { has_left, term, .. } = state.instructors.get(member) else return false
      not has_left
        and state.approvals.get((id, member)) == Approval { stage: was.stage, faults_seen, term }
    })
}

fn records_promotion(state: State, tx: Tx, id: Str, was: Student, now: Student) -> Bool {
  promotion = now.promotions.last() else return false
  now.promotions == was.promotions + [promotion]
    and promotion.from == was.stage
    and promotion.teacher == was.teacher
    and promotion.seconder == tx.user_id
    and promotion.promoted_at == tx.now
    and lists_every_fault(state.faults, id, promotion)
}

fn lists_every_fault(
  faults: store.Table<Numbered, Fault>,
  student: Str,
  promotion: Promotion,
) -> Bool {
  Promotion { open_faults, overcome_faults, .. } = promotion
  keys = faults.all().under(student).keys()
  keys.all(((_, number)) => open_faults.has(number) or overcome_faults.has(number))
    and open_faults.all(
      number => faults.get((student, number)) is some(it) and it.cleared_by is none
    )
    and overcome_faults.all(number => faults.get((student, number))?.cleared_by is not none)
}

// `truly_recorded` keeps the earlier promotions as they were, so the last is the new one.
fn new_promotion(was: Student?, now: Student?) -> read Promotion? {
  (earlier, later) = (try was, try now)
  if later.stage == earlier.stage { none } else { later.promotions.last() }
}

fn meets_syllabus(state: State, student: Str, stage: Stage, shown: Progress) -> Bool {
  claim if shown.complete and shown == progress_of(state, student, stage) { result }

  exercises = state.syllabus(stage).exercises
  shown.exercises.size == exercises.size and every i, exercise in exercises {
    state.waivers.has((stage.name, exercise.name, student))
      or is_passed(state, student, exercise, shown.exercises[i].passed_by)
  }
}

// These drawings are enough for the exercise, and each passes a different one of its references.
fn is_passed(state: State, student: Str, exercise: Exercise, numbers: [Int]) -> Bool {
  claim if lists_earliest_passes(state, student, exercise, numbers) {
    result == (numbers.size >= exercise.needed)
  }

  var passed = Set<Text>()
  for done, number in numbers {
    invariant every reference in passed {
      any i in 0..done {
        state.drawings.row((student, numbers[i]))?.reference == reference
      }
    }

    drawing = state.drawings.get((student, number)) else return false
    if not passes(drawing, exercise) or passed.has(drawing.reference) { return false }
    passed.add(drawing.reference)
  }

  numbers.size >= exercise.needed
}

pub fn passes(drawing: Drawing, exercise: Exercise) -> Bool {
  exercise.references.has(drawing.reference)
    and drawing.counts()
    and drawing.assessment.measurements.all(each => each.off is none)
    and drawing.assessment.overall_error <= exercise.max_error
}

fn has_work_at(state: State, student: Str, stage: Stage) -> Bool {
  claim result == has_counted_drawing(state, student, stage)

  for row in state.drawings.all().under(student) {
    is_work = row.read(drawing => {
      drawing.counts() and state.references.read(drawing.reference, it => it.stage) == stage
    })

    if is_work { return true }
  }

  false
}

pub spec fn has_counted_drawing(state: State, student: Str, stage: Stage) -> Bool {
  any key: Numbered {
    key.0 == student
      and state.drawings.row(key) is some(drawing)
      and drawing.counts()
      and state.references.row(drawing.reference)?.stage == stage
  }
}
