// How far a student has come through the syllabus of their stage.
import server/http { Request, SignedIn }
import server/verbs { Verbs }
import ./access
import ./assessment { Percent }
import ./rules/promotions { passes }
import ./state { database, Drawing, Exercise, ExerciseProgress, Progress, Stage, State }

pub fn add_routes(edit router: http.Router<Text>) {
  router.read("GET /students/:id/progress", show)
}

pub fn progress_of(state: State, student: Str, stage: Stage) -> Progress {
  // The rules and the routes both call this, so these claims say all of what it returns.
  claim result.complete == every shown in result.exercises { shown.done }
  claim result.exercises.size == state.syllabus(stage).exercises.size
  claim every i, exercise in state.syllabus(stage).exercises {
    is_true_of(state, student, stage, exercise, result.exercises[i])
  }

  attempts = attempts_of(state, student)
  exercises = state.syllabus(stage).exercises.map(exercise => {
    Exercise { name, references, needed, max_error } = exercise
    passed_by = earliest_passes(exercise, attempts)
    waiver = state.waivers.get((stage.name, name, student))
    done = passed_by.size >= needed or waiver is not none
    ExerciseProgress { name, references, needed, max_error, done, waiver, passed_by }
  })

  Progress { complete: exercises.all(exercise => exercise.done), exercises }
}

spec fn is_true_of(
  state: State,
  student: Str,
  stage: Stage,
  exercise: Exercise,
  shown: ExerciseProgress,
) -> Bool {
  shown.name == exercise.name
    and shown.references == exercise.references
    and shown.needed == exercise.needed
    and shown.max_error == exercise.max_error
    and shown.waiver == state.waivers.row((stage.name, exercise.name, student))
    and shown.done == (shown.waiver is not none or shown.passed_by.size >= exercise.needed)
    and lists_earliest_passes(state, student, exercise, shown.passed_by)
}

pub spec fn lists_earliest_passes(
  state: State,
  student: Str,
  exercise: Exercise,
  numbers: [Int],
) -> Bool {
  is_ascending(numbers) and every number: Int {
    numbers.has(number) == is_earliest_pass(state, student, exercise, number)
  }
}

spec fn is_ascending(numbers: [Int]) -> Bool {
  every j in 0..numbers.size {
    every i in 0..j { numbers[i] < numbers[j] }
  }
}

spec fn is_earliest_pass(state: State, student: Str, exercise: Exercise, number: Int) -> Bool {
  state.drawings.row((student, number)) is some(drawing)
    and passes(drawing, exercise)
    and every other: Int {
      if other < number and state.drawings.row((student, other)) is some(earlier) {
        earlier.reference != drawing.reference or not passes(earlier, exercise)
      }
    }
}

// A drawing that passes its reference if an exercise allows its overall error.
data Attempt { number: Int, reference: Text, overall_error: Percent }

fn attempt(number: Int, drawing: Drawing) -> Attempt? {
  if not drawing.counts() { return none }
  if drawing.assessment.measurements.any(each => each.off is not none) { return none }
  Attempt { number, reference: drawing.reference, overall_error: drawing.assessment.overall_error }
}

spec fn attempt_at(state: State, student: Str, number: Int) -> Attempt? {
  attempt(number, try state.drawings.row((student, number)))
}

// These are all of the student's attempts, in the order that they were handed in.
spec fn lists_attempts(state: State, student: Str, attempts: [Attempt]) -> Bool {
  (every j in 0..attempts.size {
    every i in 0..j { attempts[i].number < attempts[j].number }
  })
    and (every each in attempts { attempt_at(state, student, each.number) == each })
    and every number: Int {
      if attempt_at(state, student, number) is some(each) { attempts.has(each) }
    }
}

fn attempts_of(state: State, student: Str) -> List<Attempt> {
  claim lists_attempts(state, student, result)

  var attempts = List<Attempt>()
  keys = state.drawings.keys_in(:under(student))
  for done, key in keys {
    invariant every j in 0..attempts.size {
      every i in 0..j { attempts[i].number < attempts[j].number }
    }

    invariant every each in attempts {
      attempt_at(state, student, each.number) == each
        and done > 0
        and each.number <= keys[done - 1].1
    }

    invariant every i in 0..done {
      if attempt_at(state, student, keys[i].1) is some(each) { attempts.has(each) }
    }

    // `get` would copy all of its landmarks.
    found = state.drawings.read(key, drawing => attempt(key.1, drawing))
      else panic("its key was just listed")
    attempts.push(found else continue)
  }

  attempts
}

spec fn is_pass(each: Attempt, exercise: Exercise) -> Bool {
  exercise.references.has(each.reference) and each.overall_error <= exercise.max_error
}

spec fn is_first(attempts: [Attempt], at: Int, exercise: Exercise) -> Bool {
  is_pass(attempts[at], exercise) and every i in 0..at {
    attempts[i].reference != attempts[at].reference or not is_pass(attempts[i], exercise)
  }
}

fn earliest_passes(exercise: Exercise, attempts: [Attempt]) -> List<Int> {
  proved require every j in 0..attempts.size {
    every i in 0..j { attempts[i].number < attempts[j].number }
  }

  claim is_ascending(result)
  claim every number: Int {
    result.has(number) == any i in 0..attempts.size {
      attempts[i].number == number and is_first(attempts, i, exercise)
    }
  }

  var unpassed = Set.of(exercise.references), numbers = List<Int>()
  for done, each in attempts {
    invariant every number: Int {
      numbers.has(number) == any i in 0..done {
        attempts[i].number == number and is_first(attempts, i, exercise)
      }
    }

    invariant every reference: Text {
      unpassed.has(reference)
        == (exercise.references.has(reference) and every i in 0..done {
          attempts[i].reference != reference or not is_pass(attempts[i], exercise)
        })
    }

    if each.overall_error <= exercise.max_error and unpassed.has(each.reference) {
      unpassed.swap_remove(each.reference)
      numbers.push(each.number)
    }
  }

  numbers
}

fn show(caller: SignedIn<Text>, request: Request, id: Str) -> Progress {
  database.read(request, state => show_for(state, caller, id))
}

pub fn show_for(state: State, caller: SignedIn<Text>, id: Str) -> Progress {
  progress_of(state, id, access.readable_student(state, caller, id).stage)
}
