// The exercises that the director sets for each stage.
import error
import server/http { Request, Response, SignedIn, Staff }
import server/verbs { Verbs }
import ./access
import ./state { database, Stage, State, Syllabus }

pub fn add_routes(edit router: http.Router<Text>) {
  // allow(mass-assignment): the director sets every field of a syllabus.
  router.write("PUT /syllabus/:stage", set)
  router.read("GET /syllabus/:stage", show)
}

fn check_references(state: State, stage: Stage, syllabus: Syllabus) {
  listed = syllabus.exercises.flat_map(exercise => exercise.references)
  if not listed.all(id => state.references.has(id)) {
    fail error.new(422, "one of the references doesn't exist", code: "no_such_reference")
  }

  if not listed.all(id => state.references.read(id, it => it.stage) == stage) {
    fail error.new(422, "one of the references belongs to another stage", code: "bad_syllabus")
  }

  if Set.of(listed).size != listed.size {
    fail error.new(422, "one of the references is listed twice", code: "bad_syllabus")
  }
}

fn set(director: Staff<Text>, request: Request, stage: Stage, syllabus: Syllabus) -> Response {
  database.write(request, director, (state, _) => {
    check_references(state, stage, syllabus)
    for exercise in state.syllabus(stage).exercises {
      if syllabus.has_exercise(exercise.name) { continue }
      _ = state.waivers.remove_range(:under((stage.name, exercise.name)))
    }

    state.syllabuses.put(stage.name, syllabus)
    http.json_of(200, syllabus)
  })
}

fn show(caller: SignedIn<Text>, request: Request, stage: Stage) -> Syllabus {
  database.read(request, state => show_for(state, caller, stage))
}

pub fn show_for(state: State, caller: SignedIn<Text>, stage: Stage) -> Syllabus {
  access.require_admitted(state, caller)
  state.syllabus(stage)
}
