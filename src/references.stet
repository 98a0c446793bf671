// What the instructors set: the atelier's proportions, and the references that students copy.
import error
import json { Json }
import server/http { Created, Reply, Request, Response, SignedIn }
import server/verbs { Verbs }
import ./access
import ./assessment { Landmarks, Name, Proportion, Span, Standard, Tolerance, Unmeasurable, assess }
import ./paging { Listing, Wanted, listing }
import ./state { database, Reference, Stage, State, Title }

pub fn add_routes(edit router: http.Router<Text>) {
  router.write("POST /proportions", define_proportion)
  router.read("GET /proportions", list_proportions)
  router.write("POST /references", add_reference)
  router.read("GET /references", list_references)
  router.read("GET /references/:id", show_reference)
}

// ## Proportions

data NewProportion is Json { name: Name, span: Span, against: Span, tolerance: Tolerance }

fn define_proportion(caller: SignedIn<Text>, request: Request, new: NewProportion) -> Response {
  proportion = Proportion {
    name: new.name,
    span: new.span,
    against: new.against,
    tolerance: new.tolerance,
  }

  database.write(request, caller, (state, tx) => {
    access.require_instructor(state, tx)
    if state.proportions.has(proportion.name) {
      fail error.conflict("a proportion has that name already", code: "name_taken")
    }

    state.proportions.insert(proportion.name, proportion)
    Created(proportion).respond()
  })
}

fn list_proportions(
  caller: SignedIn<Text>,
  request: Request,
  wanted: Wanted,
) -> Listing<Proportion> {
  database.read(request, state => proportions_for(state, caller, wanted))
}

pub fn proportions_for(
  state: State,
  caller: SignedIn<Text>,
  wanted: Wanted,
) -> Listing<Proportion> {
  access.require_admitted(state, caller)
  listing(state.proportions.all().page(wanted.from, wanted.limit, (_, proportion) => proportion))
}

// ## References

type ProportionNames = List<Name>
  where 1 <= it.size <= 50 and Set.of(it).size == it.size, "must be 1 to 50 different names"

data NewReference is Json {
  title: Title,
  stage: Stage,
  landmarks: Landmarks,
  proportions: ProportionNames,
}

pub data ReferenceSummary { id: Text, title: Text, stage: Stage }
pub ReferenceSummary is Json

pub fn summary(id: Str, reference: Reference) -> ReferenceSummary {
  ReferenceSummary { id, title: reference.title, stage: reference.stage }
}

// A student is told which landmarks to mark, but not where they are.
pub data ReferenceView is Json {
  id: Text,
  title: Text,
  stage: Stage,
  landmark_names: List<Name>,
  landmarks: Landmarks?,
  proportions: List<Proportion>,
}

fn view(id: Str, reference: Reference, shows_coordinates: Bool) -> ReferenceView {
  Standard { landmarks, proportions } = reference.standard
  ReferenceView {
    id,
    title: reference.title,
    stage: reference.stage,
    landmark_names: landmarks.keys(),
    landmarks: if shows_coordinates { landmarks } else { none },
    proportions,
  }
}

pub fn refusal(problem: Unmeasurable) -> error.Error {
  match problem {
    :different_landmarks => error.new(
      422,
      "give just the reference's landmarks, and all of them",
      code: "different_landmarks",
    )
    :missing_landmark =>
      error.new(422, "a proportion needs a landmark that isn't given", code: "missing_landmark")
    :no_shape => error.new(422, "the landmarks are all in one place", code: "no_shape")
    :empty_span =>
      error.new(422, "both ends of a measured span are in one place", code: "empty_span")
    :error_too_large =>
      error.new(422, "a proportion is too far out to be measured", code: "error_too_large")
    :no_resemblance => error.new(
      422,
      "it can't be fitted to the reference; is it upside down?",
      code: "no_resemblance",
    )
  }
}

fn standard_for(state: State, new: NewReference) -> Standard {
  proportions = new.proportions.map(name => {
    state.proportions.get(name) else fail error.new(
      422,
      "one of the proportions hasn't been defined",
      code: "no_such_proportion",
    )
  })

  // If the reference itself can't be measured, no drawing of it can be.
  standard = Standard { landmarks: new.landmarks, proportions }
  _ = assess(standard, new.landmarks) catch problem { fail refusal(problem) }
  standard
}

fn add_reference(caller: SignedIn<Text>, request: Request, new: NewReference) -> Response {
  database.write(request, caller, (state, tx) => {
    access.require_instructor(state, tx)
    reference = Reference { title: new.title, stage: new.stage, standard: standard_for(state, new) }
    id = tx.new_id()
    state.references.insert(id, reference)
    Created(view(id, reference, shows_coordinates: true)).respond()
  })
}

fn list_references(
  caller: SignedIn<Text>,
  request: Request,
  wanted: Wanted,
) -> Listing<ReferenceSummary> {
  database.read(request, state => references_for(state, caller, wanted))
}

pub fn references_for(
  state: State,
  caller: SignedIn<Text>,
  wanted: Wanted,
) -> Listing<ReferenceSummary> {
  access.require_admitted(state, caller)
  listing(
    state.references.all()
      .page(wanted.from, wanted.limit, (id, reference) => summary(id, reference))
  )
}

fn show_reference(caller: SignedIn<Text>, request: Request, id: Str) -> ReferenceView {
  database.read(request, state => reference_for(state, caller, id))
}

pub fn reference_for(state: State, caller: SignedIn<Text>, id: Str) -> ReferenceView {
  access.require_admitted(state, caller)
  view(id, error.found(state.references.get(id)), access.is_faculty(state, caller))
}
