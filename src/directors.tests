import json
import server/scenarios { TestClient, start }
import ./scenes { director, log_in, with_studio }

with scenarios

fn restart_under(name: Str, password: Str) {
  start(["DIRECTOR_NAME={name}", "DIRECTOR_PASSWORD={password}"])
}

// Someone joins under this name, and the client tries to appoint them.
fn appointing(client: TestClient, name: Str) -> Int {
  _ = scenes.join(name)
  client.post("/instructors", json.object().put("name", name).finish()).status()
}

test "a director who's replaced has no rights, even once they're named again" {
  with_studio(studio => {
    (token_from_before, dossier) = (director(), "{studio.anna.path()}/dossier")
    restart_under("nuova", "nuova password")
    for i, former in [token_from_before, director()] {
      expect former.get(dossier).status() == 404 and former.get("/students").status() == 403
      expect appointing(former, "friend{i}") == 403
    }

    nuova = log_in("nuova")
    expect nuova.get(dossier).status() == 200 and nuova.get("/students").status() == 200
    expect appointing(nuova, "ugo") == 201

    restart_under("director", "director password")
    former = director()
    expect former.get(dossier).status() == 404 and appointing(former, "vera") == 403
    expect nuova.post("/instructors", `{"name":"director"}`).status() == 201
    expect former.get(dossier).status() == 200
    expect former.put("/syllabus/prints", scenes.syllabus_of([])).status() == 403
  })
}

test "a start that names no director's account replaces nobody" {
  with_studio(studio => {
    settings: List<(Text, Text)> = [("", ""), ("tina", "a good password"), ("nuova", "")]
    for i, (name, password) in settings {
      restart_under(name, password)
      expect appointing(studio.tina.client, "friend{i}") == 403
      expect appointing(director(), "visitor{i}") == 201
    }
  })
}

test "a replaced director stays an instructor, and what they decided stands" {
  with_studio(studio => {
    (former, anna) = (director(), studio.anna)
    expect former.post("/instructors", `{"name":"director"}`).status() == 201
    studio.set_usual_syllabus()
    expect scenes.waive(anna, "heads").status() == 200
    dossier = anna.read_dossier(anna).body

    restart_under("nuova", "nuova password")
    expect former.get("{anna.path()}/dossier").body == dossier
    expect former.delete("{anna.path()}/waivers/heads").status() == 403
  })
}

test "a replaced director can't read a record again by repeating an old request" {
  with_studio(studio => {
    studio.set_usual_syllabus()
    keyed = director().with_header("idempotency-key", "waiver")
    (path, body) = ("{studio.anna.path()}/waivers/heads", `{"reason":"Done in Siena"}`)
    expect keyed.put(path, body).status() == 200

    restart_under("nuova", "nuova password")
    expect keyed.put(path, body).status() == 403
  })
}
