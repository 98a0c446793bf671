// Helpers for the tests that run the real server on a simulated network, disk and clock.
//
// A test begins with `with_atelier`, or with `with_server` if it needs an empty one. A student
// hands in a drawing with `draw`, as in `anna.draw(a, figure(120))`. figures.tests has the figures.
import json
import server/scenarios { Reply, TestClient, anonymous, as_user }
import ./assessment { Landmarks }
import ./figures { figure, head }
import ./main

pub fn with_server(scene: fn()) {
  settings = ["DIRECTOR_NAME=director", "DIRECTOR_PASSWORD=director password"]
  scenarios.run(main.main, settings: settings, scene)
}

// Tina teaches Anna, and Otto is another instructor. Every reference tests head_width.
pub data Atelier {
  tina: Person,
  otto: Person,
  anna: Person,
  a: Text,      // a print, which is a figure of 100
  b: Text,      // a print, which is a figure of 80
  c: Text,      // a print, which is a figure of 60
  k: Text,      // a cast, which is a figure of 100
  plate: Text,  // a print, which is a head with a nose
}

// Keep this short, since a simulation tries fewer faults and orders the longer each run is. A test
// that needs another person or reference adds its own.
pub fn with_atelier(scene: fn(Atelier)) {
  with_server(() => {
    by = director()
    (tina, otto) = (appoint("tina", by), appoint("otto", by))
    define_proportions(tina)
    scene(Atelier {
      tina,
      otto,
      anna: enroll("anna", tina, by),
      a: tina.add_reference("prints", figure(100)),
      b: tina.add_reference("prints", figure(80)),
      c: tina.add_reference("prints", figure(60)),
      k: tina.add_reference("casts", figure(100)),
      plate: tina.add_reference("prints", head()),
    })
  })
}

// ## People

pub data Person { id: Text, client: TestClient }

fn sign_in(path: Str, name: Str) -> Person {
  login = json.object().put("name", name).put("password", "{name} password").finish()
  reply = anonymous().post(path, login)
  Person { id: reply.text_at("id"), client: as_user(name).with_login(reply) }
}

pub fn join(name: Str) -> Person { sign_in("/join", name) }
pub fn log_in(name: Str) -> Person { sign_in("/login", name) }
pub fn director() -> TestClient { log_in("director").client }

pub fn appoint(name: Str, by: TestClient? = none) -> Person {
  person = join(name)
  expect (by else director()).post("/instructors", json.object().put("name", name).finish())
      .status()
    == 201
  person
}

pub fn dismiss(instructor: Person) {
  expect director().delete("/instructors/{instructor.id}").status() == 204
}

pub fn appoint_again(name: Str) {
  expect director().post("/instructors", json.object().put("name", name).finish()).status() == 201
}

pub fn enroll(name: Str, teacher: Person, by: TestClient? = none) -> Person {
  person = join(name)
  body = json.object().put("name", name).put("teacher", teacher.id).finish()
  expect (by else director()).post("/students", body).status() == 201
  person
}

// They then send every request under this idempotency key.
pub fn Person.with_key(self, key: Str) -> Person {
  Person { ..self, client: @client.with_header("idempotency-key", key) }
}

pub fn Person.path(self) -> Text { "/students/{@id}" }

pub fn assign(student: Person, teacher: Person) -> Reply {
  director().put("{student.path()}/teacher", json.object().put("teacher", teacher.id).finish())
}

// ## References and drawings

pub const head_width: Str = `{"name":"head_width","span":{"from":"left","to":"right"},"against":{"from":"crown","to":"chin"},"tolerance":3}`

const nose_length: Str = `{"name":"nose_length","span":{"from":"crown","to":"nose"},"against":{"from":"crown","to":"chin"},"tolerance":3}`

pub fn define_proportions(instructor: Person) {
  for body in [head_width, nose_length] { _ = instructor.client.post("/proportions", body) }
}

fn landmarks_json(landmarks: Landmarks) -> Text {
  fields = landmarks.map((name, point) => "\"{name}\":\{\"x\":{point.x},\"y\":{point.y}}")
  "\{{fields.join(",")}}"
}

pub fn reference_body(
  stage: Str,
  landmarks: Landmarks,
  proportions: [Text] = ["head_width"],
) -> Text {
  json.object()
    .put("title", "Head")
    .put("stage", stage)
    .put("proportions", proportions)
    .raw("landmarks", landmarks_json(landmarks))
    .finish()
}

// Returns the reference's id.
pub fn Person.add_reference(
  self,
  stage: Str,
  landmarks: Landmarks,
  proportions: [Text] = ["head_width"],
) -> Text {
  @client.post("/references", reference_body(stage, landmarks, proportions)).text_at("id")
}

pub fn drawing_body(reference: Str, landmarks: Landmarks) -> Text {
  json.object().put("reference", reference).raw("landmarks", landmarks_json(landmarks)).finish()
}

pub fn Person.draw(self, reference: Str, landmarks: Landmarks) -> Reply {
  @client.post("{@path()}/drawings", drawing_body(reference, landmarks))
}

// These are 20% and 10% too wide for a reference that's a head, which is enough to confirm a fault.
pub fn Person.draw_wide_heads(self, plate: Str) {
  for sheet in [head(42), head(38.5)] { expect @draw(plate, sheet).status() == 201 }
}

// ## A student's record

pub fn Person.confirm_wide_heads(self, student: Person) -> Reply {
  @client.post("{student.path()}/faults", `{"proportion":"head_width","direction":"too_large"}`)
}

pub fn Person.critique(self, student: Person, drawing: Int, text: Str) -> Reply {
  @client.post(
    "{student.path()}/critiques",
    json.object().put("drawing", drawing).put("text", text).finish(),
  )
}

pub fn Person.withdraw(self, student: Person, drawing: Int, reason: Str = "Wrong plate") -> Reply {
  @client.put(
    "{student.path()}/drawings/{drawing}/withdrawal",
    json.object().put("reason", reason).finish(),
  )
}

pub fn Person.read_dossier(self, student: Person) -> Reply {
  @client.get("{student.path()}/dossier")
}

// A student reads these parts of their own record.
pub fn Person.drawing(self, number: Int) -> Reply { @client.get("{@path()}/drawings/{number}") }
pub fn Person.faults(self) -> Reply { @client.get("{@path()}/faults") }
pub fn Person.progress(self) -> Reply { @client.get("{@path()}/progress") }

pub fn Person.approve(self, student: Person, revision: Int) -> Reply {
  @client.put("{student.path()}/approval", json.object().put("revision", revision).finish())
}

// Approves the dossier as it stands, and returns whether that promoted the student.
pub fn Person.approval_promotes(self, student: Person) -> Bool {
  @approve(student, student.read_dossier(student).int_at("revision")).json_at("promoted") == "true"
}

pub fn Atelier.promote_anna(self) {
  expect not @tina.approval_promotes(@anna) and @otto.approval_promotes(@anna)
}

// ## The syllabus

pub fn exercise(name: Str, references: [Text], needed: Int = 1, max_error: Str = "1.00") -> Text {
  json.object()
    .put("name", name)
    .put("references", references)
    .put("needed", needed)
    .raw("max_error", max_error)
    .finish()
}

pub fn syllabus_of(exercises: [Text]) -> Text {
  json.object().raw("exercises", "[{exercises.join(",")}]").finish()
}

pub fn set_syllabus(stage: Str, exercises: [Text]) {
  expect director().put("/syllabus/{stage}", syllabus_of(exercises)).status() == 200
}

pub fn Atelier.usual_exercises(self) -> List<Text> {
  [exercise("first_plate", [@a], max_error: "0.54"), exercise("heads", [@b, @c])]
}

pub fn Atelier.set_usual_syllabus(self) { set_syllabus("prints", @usual_exercises()) }

pub fn waive(student: Person, name: Str, reason: Str = "Done elsewhere") -> Reply {
  director().put("{student.path()}/waivers/{name}", json.object().put("reason", reason).finish())
}
