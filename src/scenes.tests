// Helpers for the tests that run the real server on a simulated network, disk and clock.
import json
import server/scenarios { Reply, TestClient, anonymous, as_user }
import ./main

pub fn with_server(scene: fn()) {
  settings = ["DIRECTOR_NAME=director", "DIRECTOR_PASSWORD=director password"]
  scenarios.run(main.main, settings: settings, scene)
}

pub data Person { id: Text, client: TestClient }

fn sign_in(path: Str, name: Str) -> Person {
  login = json.object().put("name", name).put("password", "{name} password").finish()
  reply = anonymous().post(path, login)
  Person { id: reply.text_at("id"), client: as_user(name).with_login(reply) }
}

pub fn join(name: Str) -> Person { sign_in("/join", name) }
pub fn log_in(name: Str) -> TestClient { sign_in("/login", name).client }
pub fn director() -> TestClient { log_in("director") }

pub fn appoint(name: Str) -> Person {
  person = join(name)
  expect director().post("/instructors", json.object().put("name", name).finish()).status() == 201
  person
}

pub fn enroll(name: Str, teacher: Person) -> Person {
  person = join(name)
  body = json.object().put("name", name).put("teacher", teacher.id).finish()
  expect director().post("/students", body).status() == 201
  person
}

pub fn Person.path(self) -> Text { "/students/{@id}" }

pub fn assign(student: Person, teacher: Person) -> Reply {
  director().put("{student.path()}/teacher", json.object().put("teacher", teacher.id).finish())
}
