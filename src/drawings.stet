// Handing in drawings, and reading their assessments.
import error
import json { Json }
import server/http { Created, Reply, Request, Response, SignedIn }
import server/verbs { Verbs }
import ./access
import ./assessment { Assessment, Landmarks, Measurement, Name, Offset, Percent, assess }
import ./faults
import ./paging { Listing, Wanted, listing }
import ./people { InstructorView, instructor_view }
import ./references { ReferenceSummary }
import ./sheets
import ./state { database, Drawing, Reference, State, Withdrawal }

const max_drawings = 2_000  // for each student

pub fn add_routes(edit router: http.Router<Text>) {
  router.write("POST /students/:id/drawings", submit)
  router.read("GET /students/:id/drawings", list)
  router.read("GET /students/:id/drawings/:number", show)
}

fn reference_of(state: State, drawing: Drawing) -> Reference {
  state.references.get(drawing.reference) else panic("a reference is never removed")
}

data AssessmentView {
  overall_error: Percent,
  measurements: List<Measurement>,
  offsets: Map<Name, Offset>,
}

pub data WithdrawalView { by: InstructorView, reason: Text, withdrawn_at: Moment }

fn withdrawal_view(state: State, drawing: Drawing) -> WithdrawalView? {
  Withdrawal { by, reason, withdrawn_at } = try drawing.withdrawal
  WithdrawalView { by: instructor_view(state, by), reason, withdrawn_at }
}

pub data DrawingView {
  number: Int,
  reference: ReferenceSummary,
  submitted_at: Moment,
  repeats: Int?,
  withdrawal: WithdrawalView?,
  landmarks: Landmarks,
  assessment: AssessmentView,
}

pub DrawingView is Json { writes_null = true }

pub fn view(state: State, number: Int, drawing: Drawing) -> DrawingView {
  reference = reference_of(state, drawing)
  Assessment { overall_error, measurements, offsets } = drawing.assessment
  var named_offsets = Map<Name, Offset>()
  for i, name in reference.standard.landmarks.keys() { named_offsets[name] = offsets[i] }

  DrawingView {
    number,
    reference: references.summary(drawing.reference, reference),
    submitted_at: drawing.submitted_at,
    repeats: drawing.repeats,
    withdrawal: withdrawal_view(state, drawing),
    landmarks: drawing.landmarks,
    assessment: AssessmentView { overall_error, measurements, offsets: named_offsets },
  }
}

data NewDrawing is Json { reference: Text, landmarks: Landmarks }

fn submit(caller: SignedIn<Text>, request: Request, id: Str, new: NewDrawing) -> Response {
  database.write(request, caller, (state, tx) => {
    student = access.own_record(state, tx, id)
    reference = state.references.get(new.reference)
      else fail error.new(422, "there's no such reference", code: "no_such_reference")
    if Int(reference.stage) > Int(student.stage) {
      fail error.conflict("that reference belongs to a later stage", code: "stage_not_reached")
    }

    number = state.drawings.count_under(id) + 1
    if number > max_drawings {
      fail error.conflict("you have too many drawings", code: "over_quota")
    }

    assessed = assess(reference.standard, new.landmarks) catch problem {
      fail references.refusal(problem)
    }

    var drawing = Drawing {
      reference: new.reference,
      submitted_at: tx.now,
      landmarks: new.landmarks,
      assessment: assessed,
    }

    drawing.repeats = sheets.find_original(state, id, drawing)
    faults.clear_overcome(edit state, (id, number), drawing)
    sheets.save(edit state, (id, number), drawing)
    Created(view(state, number, drawing)).respond()
  })
}

pub data DrawingSummary {
  number: Int,
  reference: ReferenceSummary,
  submitted_at: Moment,
  repeats: Int?,
  withdrawal: WithdrawalView?,
  overall_error: Percent,
}

pub DrawingSummary is Json { writes_null = true }

pub fn summary(state: State, number: Int, drawing: Drawing) -> DrawingSummary {
  DrawingSummary {
    number,
    reference: references.summary(drawing.reference, reference_of(state, drawing)),
    submitted_at: drawing.submitted_at,
    repeats: drawing.repeats,
    withdrawal: withdrawal_view(state, drawing),
    overall_error: drawing.assessment.overall_error,
  }
}

fn list(
  caller: SignedIn<Text>,
  request: Request,
  id: Str,
  wanted: Wanted,
) -> Listing<DrawingSummary> {
  database.read(request, state => list_for(state, caller, id, wanted))
}

pub fn list_for(
  state: State,
  caller: SignedIn<Text>,
  id: Str,
  wanted: Wanted,
) -> Listing<DrawingSummary> {
  _ = access.readable_student(state, caller, id)
  rows = state.drawings.all().under(id)
  listing(
    rows.page(wanted.from, wanted.limit, ((_, number), drawing) => summary(state, number, drawing))
  )
}

fn show(caller: SignedIn<Text>, request: Request, id: Str, number: Int) -> DrawingView {
  database.read(request, state => show_for(state, caller, id, number))
}

pub fn show_for(state: State, caller: SignedIn<Text>, id: Str, number: Int) -> DrawingView {
  _ = access.readable_student(state, caller, id)
  view(state, number, error.found(state.drawings.get((id, number))))
}
