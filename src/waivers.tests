import tasks
import server/scenarios { kill, start }
import ./figures { figure }
import ./scenes { Atelier, director, exercise, set_syllabus, syllabus_of, waive, with_atelier }

with scenarios

// The names of the exercises that are waived in the student's progress.
fn waived(student: scenes.Person) -> List<Text> {
  progress = student.progress()
  List
    .filled_by(progress.int_at("exercises.size"), i => "exercises.{i}")
    .filter(at => progress.json_at("{at}.waiver") != "null")
    .map(at => progress.text_at("{at}.name"))
}

test "a waiver gets one student's exercise done, and another replaces it" {
  with_atelier(atelier => {
    Atelier { tina, anna, b, .. } = atelier
    bruno = scenes.enroll("bruno", tina)
    atelier.set_usual_syllabus()
    first = waive(anna, "heads", "Done in Siena")
    expect first.status() == 200 and first.body == anna.progress().body
    expect first.text_at("exercises.1.waiver.reason") == "Done in Siena"
    expect first.json_at("exercises.1.done") == "true"
    expect first.json_at("exercises.1.passed_by") == "[]"
    expect first.json_at("complete") == "false"

    scenarios.wait(1h)
    expect anna.draw(b, figure(80)).status() == 201
    second = waive(anna, "heads", "Done in Pisa")
    expect second.text_at("exercises.1.waiver.reason") == "Done in Pisa"
    expect second.text_at("exercises.1.waiver.granted_at").starts_with("2027-03-01T10:00:")
    expect second.json_at("exercises.1.passed_by") == "[1]"

    kill()
    start([])
    expect anna.progress().body == second.body
    expect waived(anna) == ["heads"] and waived(bruno) == []
  })
}

test "a waiver follows its exercise's name, and ends for good when that's dropped" {
  with_atelier(atelier => {
    Atelier { tina, b, c, k, .. } = atelier
    bruno = scenes.enroll("bruno", tina)
    atelier.set_usual_syllabus()
    for name in ["first_plate", "heads"] { expect waive(bruno, name).status() == 200 }
    expect bruno.progress().json_at("complete") == "true"
    expect tina.approve(bruno, 0).text_at("error") == "nothing_to_judge"

    first_plate = atelier.usual_exercises()[0]
    set_syllabus("prints", [exercise("heads", [b, c], 1, "2"), first_plate])
    set_syllabus("casts", [exercise("heads", [k])])
    set_syllabus("casts", [])
    expect waived(bruno) == ["heads", "first_plate"]

    set_syllabus("prints", [first_plate])
    atelier.set_usual_syllabus()
    expect waived(bruno) == ["first_plate"]

    for status in [204, 404] {
      expect director().delete("{bruno.path()}/waivers/first_plate").status() == status
    }

    expect waived(bruno) == []
  })
}

test "dropping a name ends everyone's waivers of it, and none of a longer name" {
  with_atelier(atelier => {
    Atelier { tina, anna, a, b, .. } = atelier
    bruno = scenes.enroll("bruno", tina)
    exercises = [exercise("heads", [a]), exercise("heads_2", [b])]
    set_syllabus("prints", exercises)
    for student in [anna, bruno] {
      for name in ["heads", "heads_2"] { expect waive(student, name).status() == 200 }
    }

    set_syllabus("prints", exercises[1..])
    set_syllabus("prints", exercises)
    for student in [anna, bruno] { expect waived(student) == ["heads_2"] }
  })
}

test "a waiver needs a student, an exercise of their present syllabus and a reason" {
  with_atelier(atelier => {
    Atelier { tina, anna, k, .. } = atelier
    atelier.set_usual_syllabus()
    set_syllabus("casts", [exercise("hands", [k])])
    for (student, name) in [
      (anna, "hands"),
      (anna, "Heads"),
      (anna, "x".repeat(4_000)),
      (tina, "heads"),
    ] {
      expect waive(student, name).status() == 404
      expect director().delete("{student.path()}/waivers/{name}").status() == 404
    }

    for reason in ["", " ", "x".repeat(4_001)] {
      expect waive(anna, "heads", reason).status() == 400
    }

    expect waived(anna) == []
    expect waive(anna, "heads", "x".repeat(4_000)).status() == 200
  })
}

test "only the director grants and withdraws waivers, and no other student sees them" {
  with_atelier(atelier => {
    Atelier { tina, otto, anna, .. } = atelier
    bruno = scenes.enroll("bruno", tina)
    atelier.set_usual_syllabus()
    expect waive(anna, "heads", "Done in Siena").status() == 200
    for person in [tina, anna, bruno] {
      path = "{anna.path()}/waivers"
      expect person.client.put("{path}/first_plate", `{"reason":"Why not"}`).status() == 403
      expect person.client.delete("{path}/heads").status() == 403
    }

    for client in [anna.client, otto.client, director()] {
      progress = client.get("{anna.path()}/progress")
      expect progress.text_at("exercises.1.waiver.reason") == "Done in Siena"
    }

    expect bruno.client.get("{anna.path()}/progress").status() == 404
  })
}

test "a waiver that races the dropping of its name is gone when the name returns" {
  with_atelier(atelier => {
    Atelier { anna, .. } = atelier
    atelier.set_usual_syllabus()
    director = director()
    replies = simulate(only: [], () => tasks.map_index(2, i => {
      if i == 0 {
        director.put("{anna.path()}/waivers/heads", `{"reason":"Done in Siena"}`)
      } else {
        director.put("/syllabus/prints", syllabus_of([]))
      }
    }))

    expect replies[0].status() is 200 | 404 and replies[1].status() == 200
    atelier.set_usual_syllabus()
    expect waived(anna) == []
  })
}
