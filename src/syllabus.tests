import server/scenarios { kill, start }
import ./figures { figure }
import ./scenes { Atelier, director, exercise, syllabus_of, with_atelier }

with scenarios

test "each stage's syllabus starts empty, and is replaced whole, in the order given" {
  with_atelier(atelier => {
    Atelier { anna, a, b, c, k, .. } = atelier
    for stage in ["prints", "casts", "life"] {
      expect anna.client.get("/syllabus/{stage}").body == `{"exercises":[]}`
    }

    atelier.set_usual_syllabus()
    scenes.set_syllabus("casts", [exercise("heads", [k])])
    reordered = syllabus_of([exercise("heads", [c, b], 2, "99.99"), exercise("a", [a], 1, "0.00")])
    expect director().put("/syllabus/prints", reordered).body == reordered

    kill()
    start([])
    expect anna.client.get("/syllabus/prints").body == reordered
    expect anna.client.get("/syllabus/casts").body == syllabus_of([exercise("heads", [k])])
  })
}

test "the faculty and the students may read a syllabus, and only the director sets one" {
  with_atelier(atelier => {
    Atelier { tina, otto, anna, .. } = atelier
    atelier.set_usual_syllabus()
    for person in [tina, anna] {
      expect person.client.put("/syllabus/prints", syllabus_of([])).status() == 403
    }

    for client in [director(), otto.client, anna.client] {
      expect client.get("/syllabus/prints").body == syllabus_of(atelier.usual_exercises())
    }

    expect scenes.join("stranger").client.get("/syllabus/prints").status() == 403
  })
}

test "a syllabus that's refused leaves the old one as it was" {
  with_atelier(atelier => {
    Atelier { tina, a, b, k, .. } = atelier
    atelier.set_usual_syllabus()
    director = director()
    refusals: List<(List<Text>, Text)> = [
      ([exercise("heads", [a, k])], "bad_syllabus"),
      ([exercise("heads", [a]), exercise("hands", [b, a])], "bad_syllabus"),
      ([exercise("heads", [a, a], 2)], "bad_syllabus"),
      ([exercise("heads", [a, "unknown"])], "no_such_reference"),
      (
        [exercise("heads", [k, k]), exercise("hands", ["", "x".repeat(9_000)])],
        "no_such_reference",
      ),
    ]
    for (exercises, code) in refusals {
      reply = director.put("/syllabus/prints", syllabus_of(exercises))
      expect reply.status() == 422 and reply.text_at("error") == code
    }

    plates = List.filled_by(51, _ => tina.add_reference("prints", figure(100)))
    malformed: List<List<Text>> = [
      [exercise("heads", [a], 0)],
      [exercise("heads", [a, b], 3)],
      [exercise("heads", [a]), exercise("heads", [b])],
      List.filled_by(21, i => exercise("plate_{i}", [plates[i]])),
      [exercise("heads", [])],
      [exercise("heads", plates)],
      [exercise("Heads", [a])],
      [exercise("heads", [a], max_error: "-0.01")],
      [exercise("heads", [a], max_error: "0.545")],
      [exercise("heads", [a], max_error: "100")],
    ]
    for body in malformed.map(exercises => syllabus_of(exercises)) + ["\{}"] {
      expect director.put("/syllabus/prints", body).status() == 400
    }

    for body in [syllabus_of([]), "\{}"] {
      expect director.put("/syllabus/oils", body).status() == 404
    }

    expect director.get("/syllabus/oils").status() == 404
    expect director.get("/syllabus/prints").body == syllabus_of(atelier.usual_exercises())
  })
}
