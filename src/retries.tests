// What a client gets when it sends a write again under the same idempotency key.
import json
import server/scenarios { Reply, anonymous, kill, start }
import ./figures { figure, head }
import ./scenes { Atelier, Person, with_atelier }

with scenarios

test "a drawing that's sent twice under one key is kept once" {
  with_atelier(atelier => {
    anna = atelier.anna.with_key("k1")
    replies = [1, 2].map(_ => anna.draw(atelier.a, figure(101)))
    expect replies.all(reply => reply.status() == 201) and replies[0].body == replies[1].body
    expect anna.read_dossier(anna).int_at("drawings.size") == 1

    other = anna.draw(atelier.a, figure(102))
    expect other.status() == 409 and other.text_at("error") == "key_reused"
  })
}

test "a key keeps the first reply that succeeded, and only for the person who sent it" {
  with_atelier(atelier => {
    Atelier { anna, a, .. } = atelier
    (tina, otto) = (atelier.tina.with_key("k1"), atelier.otto.with_key("k1"))
    expect anna.draw(a, figure(120)).status() == 201
    too_soon = tina.confirm_wide_heads(anna)
    expect too_soon.status() == 409 and too_soon.text_at("error") == "not_recurring"

    expect anna.draw(a, figure(110)).status() == 201
    confirmed = tina.confirm_wide_heads(anna)
    expect confirmed.status() == 201 and confirmed.json_at("cleared_by") == "null"

    expect anna.draw(a, figure(101)).status() == 201
    again = tina.confirm_wide_heads(anna)
    expect again.status() == 201 and again.body == confirmed.body
    too_late = otto.confirm_wide_heads(anna)
    expect too_late.status() == 409 and too_late.text_at("error") == "not_recurring"
    expect anna.faults().int_at("confirmed.size") == 1
    expect anna.faults().int_at("confirmed.0.cleared_by") == 3
  })
}

// Sends a write, and sends it again after a kill.
fn twice(person: Person, method: Str, path: Str, body: Str = "") -> Reply {
  sender = person.with_key("{method}{path}").client
  first = sender.call(method, path, body)
  kill()
  start([])
  second = sender.call(method, path, body)
  expect first.status() < 300 and second.status() == first.status() and second.body == first.body
  first
}

test "every write but those to an account gets its first reply again" {
  scenes.with_server(() => {
    (boss, otto, tina, anna) =
      (scenes.log_in("director"), scenes.appoint("otto"), scenes.join("tina"), scenes.join("anna"))
    record = anna.path()
    _ = twice(boss, "POST", "/instructors", `{"name":"tina"}`)
    _ = twice(
      boss,
      "POST",
      "/students",
      json.object().put("name", "anna").put("teacher", otto.id).finish(),
    )
    _ = twice(boss, "PUT", "{record}/teacher", json.object().put("teacher", tina.id).finish())
    _ = twice(tina, "POST", "/proportions", scenes.head_width)
    plate =
      twice(tina, "POST", "/references", scenes.reference_body("prints", head())).text_at("id")
    _ = twice(boss, "PUT", "/syllabus/prints", scenes.syllabus_of([
      scenes.exercise("heads", [plate]),
    ]))

    _ = twice(anna, "POST", "{record}/drawings", scenes.drawing_body(plate, head(50)))
    anna.draw_wide_heads(plate)
    _ = twice(tina, "PUT", "{record}/drawings/1/withdrawal", `{"reason":"Wrong plate"}`)
    _ = twice(
      tina,
      "POST",
      "{record}/faults",
      `{"proportion":"head_width","direction":"too_large"}`,
    )
    _ = twice(tina, "POST", "{record}/critiques", `{"drawing":2,"text":"Squint."}`)

    _ = twice(boss, "PUT", "{record}/waivers/heads", `{"reason":"Done in Siena"}`)
    _ = twice(tina, "PUT", "{record}/approval", `{"revision":1}`)
    _ = twice(tina, "DELETE", "{record}/approval")
    _ = twice(boss, "DELETE", "{record}/waivers/heads")
    _ = twice(boss, "DELETE", "/instructors/{otto.id}")
  })
}

test "a join that's sent twice is refused, and its password logs in" {
  scenes.with_server(() => {
    carla = Person { id: "", client: anonymous() }.with_key("k1").client
    login = `{"name":"carla","password":"carla password"}`
    id = carla.post("/join", login).text_at("id")
    again = carla.post("/join", login)
    expect again.status() == 409 and again.text_at("error") == "taken"

    // A login that's sent twice begins two sessions.
    logins = [1, 2].map(_ => carla.post("/login", login))
    expect logins.all(reply => reply.text_at("id") == id)
    expect logins[0].text_at("token") != logins[1].text_at("token")
  })
}

test "a change of password or a logout that's sent twice gets 401, since the first ended its token" {
  scenes.with_server(() => {
    passwords = `{"password":"carla password","new_password":"burnt umber"}`
    carla = scenes.join("carla").with_key("k1")
    expect [1, 2].map(_ => carla.client.post("/password", passwords).status()) == [200, 401]

    login = anonymous().post("/login", `{"name":"carla","password":"burnt umber"}`)
    back = Person { ..carla, client: scenarios.as_user("carla").with_login(login) }.with_key("k2")
    expect [1, 2].map(_ => back.client.post("/logout", "").status()) == [204, 401]
  })
}
