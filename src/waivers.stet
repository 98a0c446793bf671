// The director excuses a student from an exercise, as for work that was done elsewhere.
import error
import json { Json }
import server/http { Request, Response, Staff }
import server/verbs { Verbs }
import ./progress { progress_of }
import ./state { Remark, database, Waiver }

pub fn add_routes(edit router: http.Router<Text>) {
  router.write("PUT /students/:id/waivers/:name", grant)
  router.write("DELETE /students/:id/waivers/:name", withdraw)
}

data NewWaiver is Json { reason: Remark }

fn grant(director: Staff<Text>, request: Request, id: Str, name: Str, new: NewWaiver) -> Response {
  database.write(request, director, (state, tx) => {
    stage = error.found(state.students.get(id)).stage
    if not state.syllabus(stage).has_exercise(name) {
      fail error.not_found("this student's syllabus has no such exercise")
    }

    state.waivers.put((stage.name, name, id), Waiver { reason: new.reason, granted_at: tx.now })
    http.json_of(200, progress_of(state, id, stage))
  })
}

fn withdraw(director: Staff<Text>, request: Request, id: Str, name: Str) -> Response {
  database.write(request, director, (state, _) => {
    stage = error.found(state.students.get(id)).stage
    if not state.waivers.has((stage.name, name, id)) {
      fail error.not_found("this student has no such waiver")
    }

    state.waivers.remove((stage.name, name, id))
    http.empty(204)
  })
}
