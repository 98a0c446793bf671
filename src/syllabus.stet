// The exercises that the director sets for each stage.
import error
import server/http { Request, Response, SignedIn, Staff }
import server/store
import server/verbs { Verbs }
import ./access
import ./state { database, Stage, State, Syllabus, Waiver, WaiverKey }

pub fn add_routes(edit router: http.Router<Text>) {
  // allow(mass-assignment): the director sets every field of a syllabus.
  router.write("PUT /syllabus/:stage", set)
  router.read("GET /syllabus/:stage", show)
}

fn check_references(state: State, stage: Stage, syllabus: Syllabus) {
  listed = syllabus.exercises.flat_map(exercise => exercise.references)
  if not listed.all(id => state.references.has(id)) {
    fail error.new(422, "one of the references doesn't exist", code: "no_such_reference")
  }

  if not listed.all(id => state.references.read(id, it => it.stage) == stage) {
    fail error.new(422, "one of the references belongs to another stage", code: "bad_syllabus")
  }

  if Set.of(listed).size != listed.size {
    fail error.new(422, "one of the references is listed twice", code: "bad_syllabus")
  }
}

fn end_dropped_waivers(
  edit waivers: store.Table<WaiverKey, Waiver>,
  stage: Stage,
  was: Syllabus,
  now: Syllabus,
) {
  // The waivers of every other name, and of every other stage, stay.
  claim every key: WaiverKey {
    is_dropped = key.0 == stage.name and was.has_exercise(key.1) and not now.has_exercise(key.1)
    waivers.row(key) == if is_dropped { none } else { (old waivers).row(key) }
  }

  for done, exercise in was.exercises {
    invariant every key: WaiverKey {
      is_dropped = key.0 == stage.name
        and was.exercises[..done].any(it => it.name == key.1)
        and not now.has_exercise(key.1)
      waivers.row(key) == if is_dropped { none } else { (old waivers).row(key) }
    }

    if now.has_exercise(exercise.name) { continue }
    _ = waivers.remove_range(:under((stage.name, exercise.name)))
  }
}

fn set(director: Staff<Text>, request: Request, stage: Stage, syllabus: Syllabus) -> Response {
  database.write(request, director, (state, _) => {
    check_references(state, stage, syllabus)
    end_dropped_waivers(edit state.waivers, stage, state.syllabus(stage), syllabus)
    state.syllabuses.put(stage.name, syllabus)
    http.json_of(200, syllabus)
  })
}

fn show(caller: SignedIn<Text>, request: Request, stage: Stage) -> Syllabus {
  database.read(request, state => show_for(state, caller, stage))
}

pub fn show_for(state: State, caller: SignedIn<Text>, stage: Stage) -> Syllabus {
  access.require_admitted(state, caller)
  state.syllabus(stage)
}
