import server/scenarios
import ./figures { figure, head }
import ./scenes { Atelier, assign, director, join, with_atelier, with_server }

with scenarios

test "the director appoints someone who has joined, once" {
  with_server(() => {
    (boss, tina) = (director(), join("tina"))
    expect tina.client.post("/instructors", `{"name":"tina"}`).status() == 403
    expect boss.post("/instructors", `{"name":"nobody"}`).text_at("error") == "no_such_account"
    expect boss.post("/instructors", `{"name":"tina"}`).text_at("id") == tina.id
    expect boss.post("/instructors", `{"name":"tina"}`).text_at("error") == "already_admitted"
  })
}

test "a student starts with prints, under a teacher whom the director can change" {
  with_server(() => {
    (tina, otto) = (scenes.appoint("tina"), scenes.appoint("otto"))
    anna = scenes.enroll("anna", tina)
    shown = anna.client.get(anna.path())
    expect shown.text_at("stage") == "prints" and shown.text_at("teacher.name") == "tina"

    expect assign(anna, anna).text_at("error") == "no_such_instructor"
    expect assign(anna, otto).status() == 200
    expect anna.client.get(anna.path()).text_at("teacher.name") == "otto"
  })
}

test "nobody is both a student and an instructor" {
  with_server(() => {
    tina = scenes.appoint("tina")
    _ = scenes.enroll("anna", tina)
    expect director().post("/instructors", `{"name":"anna"}`).status() == 409
    body = json.object().put("name", "tina").put("teacher", tina.id).finish()
    expect director().post("/students", body).status() == 409
  })
}

test "the director can't be enrolled as a student, but can be appointed an instructor" {
  with_atelier(atelier => {
    Atelier { tina, .. } = atelier
    boss = director()
    students = boss.get("/students").body
    body = json.object().put("name", each("director", "Director")).put("teacher", tina.id)
    reply = boss.post("/students", body.finish())
    expect reply.status() == 409 and reply.text_at("error") == "director_cannot_enroll"
    expect boss.get("/students").body == students
    expect boss.post("/instructors", `{"name":"director"}`).status() == 201
  })
}

test "a director who's replaced may be enrolled, and can't enroll the new one" {
  with_server(() => {
    tina = scenes.appoint("tina")
    scenarios.kill()
    scenarios.start(["DIRECTOR_NAME=deputy", "DIRECTOR_PASSWORD=deputy password"])
    body = json.object().put("name", "deputy").put("teacher", tina.id).finish()
    expect director().post("/students", body).status() == 403
    deputy = scenes.log_in("deputy").client
    expect deputy.post("/students", body).text_at("error") == "director_cannot_enroll"
    expect deputy.post("/students", body.replace("deputy", "director")).status() == 201
  })
}

test "the faculty see every student, a page at a time, and a student sees only themselves" {
  with_server(() => {
    tina = scenes.appoint("tina")
    (anna, bruno) = (scenes.enroll("anna", tina), scenes.enroll("bruno", tina))
    first = tina.client.get("/students?limit=1")
    second = tina.client.get("/students?limit=1&from={first.text_at("next")}")
    expect [first, second].map(page => page.text_at("items.0.name")).sorted() == ["anna", "bruno"]
    expect second.json_at("next") == "null"

    expect bruno.client.get(anna.path()).status() == 404
    expect bruno.client.get("/students").status() == 403
    expect join("stranger").client.get("/instructors").status() == 403
  })
}

test "an instructor who has left has no rights and no vote, but their critiques stay" {
  with_atelier(atelier => {
    Atelier { tina, otto, anna, plate, .. } = atelier
    _ = anna.draw(plate, head())
    _ = otto.critique(anna, 1, "Promising.")
    _ = otto.approve(anna, 0)
    expect tina.client.delete("/instructors/{otto.id}").status() == 403
    expect director().delete("/instructors/{otto.id}").status() == 204

    expect otto.read_dossier(anna).status() == 404 and otto.approve(anna, 0).status() == 403
    expect assign(anna, otto).status() == 422
    expect tina.approve(anna, 0).json_at("promoted") == "false"
    expect tina.read_dossier(anna).json_at("critiques.0.author.has_left") == "true"

    expect director().post("/instructors", `{"name":"otto"}`).status() == 201
    expect otto.approve(anna, 0).json_at("promoted") == "true"
  })
}

test "a dismissed instructor who's enrolled is only a student, and still named on his withdrawal" {
  with_atelier(atelier => {
    Atelier { tina, otto, anna, a, .. } = atelier
    expect anna.draw(a, figure(120)).status() == 201
    expect otto.withdraw(anna, 1).status() == 200
    scenes.dismiss(otto)
    body = json.object().put("name", "otto").put("teacher", tina.id).finish()
    expect director().post("/students", body).status() == 201

    expect otto.read_dossier(otto).status() == 200 and otto.read_dossier(anna).status() == 404
    refusal = director().post("/instructors", `{"name":"otto"}`)
    expect refusal.status() == 409 and refusal.text_at("error") == "already_admitted"
    expect anna.read_dossier(anna).json_at("drawings.0.withdrawal.by")
      == json.object().put("id", otto.id).put("name", "otto").put("has_left", true).finish()
  })
}
