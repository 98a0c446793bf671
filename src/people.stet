// The routes by which the director admits people to the atelier.
import error
import json { Json }
import server/http { Created, Reply, Request, Response, Staff }
import server/verbs { Verbs }
import ./state { database, Instructor }

pub fn add_routes(edit router: http.Router<Text>) { router.write("POST /instructors", appoint) }

data NewInstructor is Json { name: Text }
data InstructorView is Json { id: Text, name: Text }

fn appoint(director: Staff<Text>, request: Request, new: NewInstructor) -> Response {
  database.write(request, director, (state, tx) => {
    member = tx.members.by_name(new.name)
      else fail error.new(422, "nobody has joined under that name", code: "no_such_account")
    if state.instructors.has(member.id) {
      fail error.conflict("they've been admitted already", code: "already_admitted")
    }

    state.instructors.insert(member.id, Instructor { name: member.name })
    Created(InstructorView { id: member.id, name: member.name }).respond()
  })
}
