import server/scenarios { Reply }
import ./figures { figure }
import ./scenes { Atelier, director, with_atelier }

with scenarios

// An item's `done`, `total` and `open_faults`, and whether it's ready.
fn readiness_at(page: Reply, at: Int) -> (Int, Int, Int, Bool) {
  item = "items.{at}"
  (
    page.int_at("{item}.done"),
    page.int_at("{item}.total"),
    page.int_at("{item}.open_faults"),
    page.json_at("{item}.ready") == "true",
  )
}

test "readiness shows each student's exercises, open faults and approvals" {
  with_atelier(atelier => {
    Atelier { tina, otto, anna, a, b, .. } = atelier
    bruno = scenes.enroll("bruno", tina)
    atelier.set_usual_syllabus()
    for width in [120, 110] { expect anna.draw(a, figure(width)).status() == 201 }
    expect tina.confirm_wide_heads(anna).status() == 201
    expect anna.draw(b, figure(80)).status() == 201
    for (reference, width) in [(a, 101), (b, 81), (a, 120), (a, 110)] {
      expect bruno.draw(reference, figure(width)).status() == 201
    }

    expect tina.confirm_wide_heads(bruno).status() == 201
    expect tina.approve(bruno, 1).status() == 200

    all = otto.client.get("/readiness")
    expect readiness_at(all, 0) == (1, 2, 0, false) and readiness_at(all, 1) == (2, 2, 1, true)
    for i, student in [anna, bruno] {
      expect all.json_at("items.{i}.student") == otto.client.get("/students").json_at("items.{i}")
      expect all.json_at("items.{i}.approvals") == otto.read_dossier(student).json_at("approvals")
    }

    expect all.text_at("items.1.approvals.0.id") == tina.id
    expect otto.client.get("/readiness?ready=false").body == all.body
    expect otto.client.get("/readiness?ready=true&limit=1").body
      == "\{\"items\":[{all.json_at("items.1")}],\"next\":null}"

    expect otto.approve(bruno, 1).text_at("stage") == "casts"

    // He has drawn no cast.
    expect readiness_at(otto.client.get("/readiness"), 1) == (0, 0, 1, false)
  })
}

// The names on each page of a list.
fn pages(query: Str) -> List<List<Text>> {
  var names = List<List<Text>>(), from = ""
  loop {
    page = director().get("/readiness?{query}&from={from}")
    names.push(
      List.filled_by(page.int_at("items.size"), i => page.text_at("items.{i}.student.name"))
    )
    if page.json_at("next") == "null" { return names }
    from = page.text_at("next")
  }
}

test "every page of those who are ready is full, but for the last" {
  with_atelier(atelier => {
    Atelier { tina, a, .. } = atelier
    expect pages("ready=true") == [[]]
    for name in ["bruno", "carla", "dario", "elena", "fabio", "gina", "ivo"] {
      student = scenes.enroll(name, tina)
      if name is "carla" | "fabio" | "gina" { expect student.draw(a, figure(100)).status() == 201 }
    }

    expect pages("ready=true&limit=2") == [["carla", "fabio"], ["gina"]]
    expect pages("ready=true&limit=3") == [["carla", "fabio", "gina"]]
    expect pages("limit=5")
      == [["anna", "bruno", "carla", "dario", "elena"], ["fabio", "gina", "ivo"]]
  })
}

test "only the faculty may see who's ready" {
  with_atelier(atelier => {
    Atelier { otto, anna, .. } = atelier
    scenes.dismiss(otto)
    for person in [anna, otto, scenes.join("stranger")] {
      expect person.client.get("/readiness").status() == 403
    }

    expect director().get("/readiness").status() == 200
    for query in ["ready=perhaps", "limit=0", "limit=201"] {
      expect director().get("/readiness?{query}").status() == 400
    }
  })
}
