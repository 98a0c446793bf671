// How far a student has come through the syllabus of their stage.
import server/http { Request, SignedIn }
import server/verbs { Verbs }
import ./access
import ./assessment { Percent }
import ./state { database, Drawing, Exercise, ExerciseProgress, Progress, Stage, State }

pub fn add_routes(edit router: http.Router<Text>) {
  router.read("GET /students/:id/progress", show)
}

pub fn progress_of(state: State, student: Str, stage: Stage) -> Progress {
  attempts = attempts_of(state, student)
  exercises = state.syllabus(stage).exercises.map(exercise => {
    Exercise { name, references, needed, max_error } = exercise
    passed_by = earliest_passes(exercise, attempts)
    waiver = state.waivers.get((stage.name, name, student))
    done = passed_by.size >= needed or waiver is not none
    ExerciseProgress { name, references, needed, max_error, done, waiver, passed_by }
  })

  Progress { complete: exercises.all(exercise => exercise.done), exercises }
}

// A drawing that passes its reference if an exercise allows its overall error.
data Attempt { number: Int, reference: Text, overall_error: Percent }

fn attempt(number: Int, drawing: Drawing) -> Attempt? {
  if drawing.repeats is not none { return none }
  if drawing.assessment.measurements.any(each => each.off is not none) { return none }
  Attempt { number, reference: drawing.reference, overall_error: drawing.assessment.overall_error }
}

fn attempts_of(state: State, student: Str) -> List<Attempt> {
  var attempts = List<Attempt>()
  for key in state.drawings.keys_in(:under(student)) {
    // `get` would copy all of its landmarks.
    found = state.drawings.read(key, drawing => attempt(key.1, drawing))
      else panic("its key was just listed")
    attempts.push(found else continue)
  }

  attempts
}

fn earliest_passes(exercise: Exercise, attempts: [Attempt]) -> List<Int> {
  var unpassed = Set.of(exercise.references), numbers = List<Int>()
  for each in attempts {
    if each.overall_error <= exercise.max_error and unpassed.has(each.reference) {
      unpassed.swap_remove(each.reference)
      numbers.push(each.number)
    }
  }

  numbers
}

fn show(caller: SignedIn<Text>, request: Request, id: Str) -> Progress {
  database.read(request, state => show_for(state, caller, id))
}

pub fn show_for(state: State, caller: SignedIn<Text>, id: Str) -> Progress {
  progress_of(state, id, access.readable_student(state, caller, id).stage)
}
