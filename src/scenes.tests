// Helpers for the tests that run the real server on a simulated network, disk and clock.
import json
import server/scenarios { Reply, TestClient, anonymous, as_user }
import ./main
import ./shape { Coordinate }

pub fn with_server(scene: fn()) {
  settings = ["DIRECTOR_NAME=director", "DIRECTOR_PASSWORD=director password"]
  scenarios.run(main.main, settings: settings, scene)
}

pub data Person { id: Text, client: TestClient }

fn sign_in(path: Str, name: Str) -> Person {
  login = json.object().put("name", name).put("password", "{name} password").finish()
  reply = anonymous().post(path, login)
  Person { id: reply.text_at("id"), client: as_user(name).with_login(reply) }
}

pub fn join(name: Str) -> Person { sign_in("/join", name) }
pub fn log_in(name: Str) -> TestClient { sign_in("/login", name).client }
pub fn director() -> TestClient { log_in("director") }

pub fn appoint(name: Str) -> Person {
  person = join(name)
  expect director().post("/instructors", json.object().put("name", name).finish()).status() == 201
  person
}

pub fn dismiss(instructor: Person) {
  expect director().delete("/instructors/{instructor.id}").status() == 204
}

pub fn appoint_again(name: Str) {
  expect director().post("/instructors", json.object().put("name", name).finish()).status() == 201
}

pub fn enroll(name: Str, teacher: Person) -> Person {
  person = join(name)
  body = json.object().put("name", name).put("teacher", teacher.id).finish()
  expect director().post("/students", body).status() == 201
  person
}

pub fn Person.path(self) -> Text { "/students/{@id}" }

pub fn assign(student: Person, teacher: Person) -> Reply {
  director().put("{student.path()}/teacher", json.object().put("teacher", teacher.id).finish())
}

pub const head_width: Str = `{"name":"head_width","span":{"from":"left","to":"right"},"against":{"from":"crown","to":"chin"},"tolerance":3}`

const nose_length: Str = `{"name":"nose_length","span":{"from":"crown","to":"nose"},"against":{"from":"crown","to":"chin"},"tolerance":3}`

pub fn define_proportions(instructor: Person) {
  for body in [head_width, nose_length] { _ = instructor.client.post("/proportions", body) }
}

// Every reference is of a head that's 100 high, with these defaults.
pub data Head { half_width: Coordinate = 35, nose: Coordinate = 60 }

pub fn Head.landmarks(self, times: Int = 1, shift: Coordinate = 0) -> Text {
  points: List<(Text, Coordinate, Coordinate)> = [
    ("crown", 0, 0),
    ("chin", 0, 100),
    ("left", -@half_width, 50),
    ("right", @half_width, 50),
    ("nose", 0, @nose),
  ]
  fields = points.map(((name, x, y)) => {
    "\"{name}\":\{\"x\":{x * times + shift},\"y\":{y * times - shift}}"
  })

  "\{{fields.join(",")}}"
}

pub fn new_reference(stage: Str, proportions: [Text]) -> Text {
  json.object()
    .put("title", "Head")
    .put("stage", stage)
    .put("proportions", proportions)
    .raw("landmarks", Head {}.landmarks())
    .finish()
}

// Returns the reference's id.
pub fn add_reference(instructor: Person, stage: Str, proportions: [Text]) -> Text {
  instructor.client.post("/references", new_reference(stage, proportions)).text_at("id")
}

pub fn drawing_of(reference: Str, landmarks: Str) -> Text {
  json.object().put("reference", reference).raw("landmarks", landmarks).finish()
}

pub fn Person.draw(self, reference: Str, head: Head) -> Reply {
  @client.post("{@path()}/drawings", drawing_of(reference, head.landmarks()))
}

// Tina teaches Anna and Bruno, and Otto is another instructor. Every reference tests head_width.
pub data Atelier {
  tina: Person,
  otto: Person,
  anna: Person,
  bruno: Person,
  a: Text,      // a print, which is a figure of 100
  b: Text,      // a print, which is a figure of 80
  c: Text,      // a print, which is a figure of 60
  k: Text,      // a cast, which is a figure of 100
  p: Text,      // a pose, which is a figure of 100
  plate: Text,  // a print, which is a head with a nose
}

pub fn with_atelier(scene: fn(Atelier)) {
  with_server(() => {
    (tina, otto) = (appoint("tina"), appoint("otto"))
    define_proportions(tina)
    scene(Atelier {
      tina,
      otto,
      anna: enroll("anna", tina),
      bruno: enroll("bruno", tina),
      a: add_head(tina, "prints", 100),
      b: add_head(tina, "prints", 80),
      c: add_head(tina, "prints", 60),
      k: add_head(tina, "casts", 100),
      p: add_head(tina, "life", 100),
      plate: add_reference(tina, "prints", ["head_width"]),
    })
  })
}

pub fn Person.draw_wide_heads(self, plate: Str) {
  for head in [Head { half_width: 42 }, Head { half_width: 38.5 }] {
    expect @draw(plate, head).status() == 201
  }
}

pub fn Person.confirm_wide_heads(self, student: Person) -> Reply {
  @client.post("{student.path()}/faults", `{"proportion":"head_width","direction":"too_large"}`)
}

pub fn Person.critique(self, student: Person, drawing: Int, text: Str) -> Reply {
  @client.post(
    "{student.path()}/critiques",
    json.object().put("drawing", drawing).put("text", text).finish(),
  )
}

pub fn Person.withdraw(self, student: Person, drawing: Int, reason: Str = "Wrong plate") -> Reply {
  @client.put(
    "{student.path()}/drawings/{drawing}/withdrawal",
    json.object().put("reason", reason).finish(),
  )
}

pub fn Person.read_dossier(self, student: Person) -> Reply {
  @client.get("{student.path()}/dossier")
}

pub fn Person.approve(self, student: Person, revision: Int) -> Reply {
  @client.put("{student.path()}/approval", json.object().put("revision", revision).finish())
}

// Approves the dossier as it stands, and returns whether that promoted the student.
pub fn Person.approval_promotes(self, student: Person) -> Bool {
  @approve(student, student.read_dossier(student).int_at("revision")).json_at("promoted") == "true"
}

pub fn Atelier.promote_anna(self) {
  expect not @tina.approval_promotes(@anna) and @otto.approval_promotes(@anna)
}

// `level` is how far down its left and right are.
fn head_of_width(width: Int, level: Int = 50) -> Text {
  json.object()
    .raw("crown", `{"x":0,"y":0}`)
    .raw("chin", `{"x":0,"y":100}`)
    .object("left", json.object().put("x", 0).put("y", level))
    .object("right", json.object().put("x", width).put("y", level))
    .finish()
}

// Returns the id of a new reference, which tests head_width.
pub fn add_head(instructor: Person, stage: Str, width: Int) -> Text {
  body = json.object()
    .put("title", "Head")
    .put("stage", stage)
    .raw("proportions", `["head_width"]`)
    .raw("landmarks", head_of_width(width))
  instructor.client.post("/references", body.finish()).text_at("id")
}

pub fn Person.hand_in(self, reference: Str, width: Int, level: Int = 50) {
  body = drawing_of(reference, head_of_width(width, level))
  expect @client.post("{@path()}/drawings", body).status() == 201
}

// The points are the crown, the chin, the left and the right.
pub fn Person.draw_figure(self, reference: Str, points: [(Int, Int); 4]) -> Reply {
  var landmarks = json.object()
  for i, name in ["crown", "chin", "left", "right"] {
    landmarks = landmarks.object(name, json.object().put("x", points[i].0).put("y", points[i].1))
  }

  @client.post("{@path()}/drawings", drawing_of(reference, landmarks.finish()))
}

pub fn exercise(name: Str, references: [Text], needed: Int = 1, max_error: Str = "1.00") -> Text {
  json.object()
    .put("name", name)
    .put("references", references)
    .put("needed", needed)
    .raw("max_error", max_error)
    .finish()
}

pub fn syllabus_of(exercises: [Text]) -> Text {
  json.object().raw("exercises", "[{exercises.join(",")}]").finish()
}

pub fn set_syllabus(stage: Str, exercises: [Text]) {
  expect director().put("/syllabus/{stage}", syllabus_of(exercises)).status() == 200
}

pub fn Atelier.usual_exercises(self) -> List<Text> {
  [exercise("first_plate", [@a], max_error: "0.54"), exercise("heads", [@b, @c])]
}

pub fn Atelier.set_usual_syllabus(self) { set_syllabus("prints", @usual_exercises()) }

pub fn Person.progress(self) -> Reply { @client.get("{@path()}/progress") }

pub fn waive(student: Person, name: Str, reason: Str = "Done elsewhere") -> Reply {
  director().put("{student.path()}/waivers/{name}", json.object().put("reason", reason).finish())
}
