import json
import server/scenarios { TestClient, start }
import ./scenes { Atelier, Person, director, log_in, with_atelier }

with scenarios

fn restart_under(name: Str, password: Str) {
  start(["DIRECTOR_NAME={name}", "DIRECTOR_PASSWORD={password}"])
}

// Someone joins under this name, and the client tries to appoint them.
fn appointing(client: TestClient, name: Str) -> Int {
  _ = scenes.join(name)
  client.post("/instructors", json.object().put("name", name).finish()).status()
}

test "a director who's replaced has no rights, even once they're named again" {
  with_atelier(atelier => {
    Atelier { anna, .. } = atelier
    (token_from_before, dossier) = (director(), "{anna.path()}/dossier")
    restart_under("nuova", "nuova password")
    for i, former in [token_from_before, director()] {
      expect former.get(dossier).status() == 404 and former.get("/students").status() == 403
      expect appointing(former, "friend{i}") == 403
    }

    nuova = log_in("nuova").client
    expect nuova.get(dossier).status() == 200 and nuova.get("/students").status() == 200
    expect appointing(nuova, "ugo") == 201

    restart_under("director", "director password")
    former = director()
    expect former.get(dossier).status() == 404 and appointing(former, "vera") == 403
    expect nuova.post("/instructors", `{"name":"director"}`).status() == 201
    expect former.get(dossier).status() == 200
    expect former.put("/syllabus/prints", scenes.syllabus_of([])).status() == 403
  })
}

test "a start that names no director's account replaces nobody" {
  with_atelier(atelier => {
    Atelier { tina, .. } = atelier
    settings: List<(Text, Text)> = [("", ""), ("tina", "a good password"), ("nuova", "")]
    for i, (name, password) in settings {
      restart_under(name, password)
      expect appointing(tina.client, "friend{i}") == 403
      expect appointing(director(), "visitor{i}") == 201
    }
  })
}

test "a replaced director stays an instructor, and what they decided stands" {
  with_atelier(atelier => {
    Atelier { anna, .. } = atelier
    former = director()
    expect former.post("/instructors", `{"name":"director"}`).status() == 201
    atelier.set_usual_syllabus()
    expect scenes.waive(anna, "heads").status() == 200
    dossier = anna.read_dossier(anna).body

    restart_under("nuova", "nuova password")
    expect former.get("{anna.path()}/dossier").body == dossier
    expect former.delete("{anna.path()}/waivers/heads").status() == 403
  })
}

test "a replaced director can't read a record again by repeating an old request" {
  with_atelier(atelier => {
    Atelier { anna, .. } = atelier
    atelier.set_usual_syllabus()
    keyed = director().with_header("idempotency-key", "waiver")
    (path, body) = ("{anna.path()}/waivers/heads", `{"reason":"Done in Siena"}`)
    expect keyed.put(path, body).status() == 200

    restart_under("nuova", "nuova password")
    expect keyed.put(path, body).status() == 403
  })
}

// ## Any succession

table Named          | spelling: Str | account: Str {
  nobody             | ""            | ""
  first              | "director"    | "director"
  second             | "nuova"       | "nuova"
  second_in_capitals | "NUOVA"       | "nuova"
  third              | "terza"       | "terza"
  instructor         | "tina"        | "tina"
  student            | "anna"        | "anna"
}

data Start { named: Named, has_password: Bool, is_after_kill: Bool }

// What each of the director's routes replies. No request changes anything.
fn directing(client: TestClient, student: Person, their_teacher: Person) -> List<Int> {
  (record, teacher) = (student.path(), json.object().put("teacher", their_teacher.id).finish())
  [
    client.post("/instructors", `{"name":"nobody"}`),
    client.delete("/instructors/nobody"),
    client.post("/students", `{"name":"nobody","teacher":"nobody"}`),
    client.put("{record}/teacher", teacher),
    client.put("/syllabus/prints", scenes.syllabus_of([])),
    client.put("{record}/waivers/heads", `{"reason":"Done in Siena"}`),
    client.delete("{record}/waivers/heads"),
    client.get("{record}/dossier"),
    client.get("/readiness"),
  ].map(reply => reply.status())
}

test "after any starts, only the last director to be named has a director's rights" (
  starts: [Start; 5],
) {
  set_time_limit(120s)
  with_atelier(atelier => {
    Atelier { tina, anna, .. } = atelier
    bruno = scenes.enroll("bruno", tina)
    var in_office = "director", clients = Map<Text, TestClient>()
    clients["director"] = director()
    clients["anna"] = anna.client
    for each in starts {
      account = each.named.account
      if each.is_after_kill { scenarios.kill() }
      restart_under(each.named.spelling, if each.has_password { "{account} password" } else { "" })
      if each.has_password and not ["", "tina"].has(account) and not clients.has(account) {
        in_office = account
        clients[account] = log_in(account).client
      }

      for name, client in clients {
        expect directing(client, bruno, tina)
          == if name == in_office {
            [422, 404, 422, 200, 200, 404, 404, 200, 200]
          } else {
            [403, 403, 403, 403, 403, 403, 403, 404, 403]
          }
      }

      expect directing(tina.client, bruno, tina) == [403, 403, 403, 403, 403, 403, 403, 200, 200]
    }
  })
}

test "whatever fails as a director is replaced, the server never serves two" {
  with_atelier(_ => {
    former = director()
    simulate(() => restart_under("nuova", "nuova password"))
    login = scenarios.anonymous().post("/login", `{"name":"nuova","password":"nuova password"}`)
    expect former.get("/students").status() == if login.status() == 200 { 403 } else { 200 }
  })
}
