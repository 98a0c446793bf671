// What instructors say about a drawing in their own words.
import error
import json { Json }
import server/http { Created, Reply, Request, Response, SignedIn }
import server/verbs { Verbs }
import ./access
import ./paging { Listing, Wanted, listing }
import ./people { InstructorView, instructor_view }
import ./state { Critique, Remark, database, State }

const max_critiques = 2_000  // for each student

pub fn add_routes(edit router: http.Router<Text>) {
  router.write("POST /students/:id/critiques", add)
  router.read("GET /students/:id/critiques", list)
}

pub data CritiqueView { drawing: Int, author: InstructorView, written_at: Moment, text: Text }
pub CritiqueView is Json

pub fn view(state: State, critique: Critique) -> CritiqueView {
  Critique { drawing, author, written_at, text } = critique
  CritiqueView { drawing, author: instructor_view(state, author), written_at, text }
}

data NewCritique is Json { drawing: Int, text: Remark }

fn add(caller: SignedIn<Text>, request: Request, id: Str, new: NewCritique) -> Response {
  database.write(request, caller, (state, tx) => {
    _ = access.student_for_instructor(state, tx, id)
    if not state.drawings.has((id, new.drawing)) {
      fail error.new(422, "this student has no such drawing", code: "no_such_drawing")
    }

    number = state.critiques.count_under(id) + 1
    if number > max_critiques {
      fail error.conflict("this student has too many critiques", code: "over_quota")
    }

    critique = Critique {
      drawing: new.drawing,
      author: tx.user_id,
      written_at: tx.now,
      text: new.text,
    }

    state.critiques.insert((id, number), critique)
    Created(view(state, critique)).respond()
  })
}

fn list(
  caller: SignedIn<Text>,
  request: Request,
  id: Str,
  wanted: Wanted,
) -> Listing<CritiqueView> {
  database.read(request, state => list_for(state, caller, id, wanted))
}

pub fn list_for(
  state: State,
  caller: SignedIn<Text>,
  id: Str,
  wanted: Wanted,
) -> Listing<CritiqueView> {
  _ = access.readable_student(state, caller, id)
  rows = state.critiques.all().under(id)
  listing(rows.page(wanted.from, wanted.limit, (_, critique) => view(state, critique)))
}
