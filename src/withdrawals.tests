import tasks
import server/scenarios { kill, start }
import ./figures { figure }
import ./scenes { Atelier, Person, exercise, set_syllabus, with_atelier }

with scenarios

// The syllabus for prints asks only for A, within an overall error of 1.
fn with_one_exercise(scene: fn(Atelier)) {
  with_atelier(atelier => {
    Atelier { a, .. } = atelier
    set_syllabus("prints", [exercise("first_plate", [a])])
    scene(atelier)
  })
}

test "a withdrawal is shown wherever its drawing is, and changes nothing else in it" {
  with_one_exercise(atelier => {
    Atelier { tina, anna, b, .. } = atelier
    for width in [101, 80] { expect anna.draw(b, figure(width)).status() == 201 }
    critique = tina.critique(anna, 1, "Far too wide.")
    handed_in = anna.drawing(1)

    scenarios.wait(1h)
    reply = tina.withdraw(anna, 1, "Wrong plate")
    expect reply.status() == 200 and reply.text_at("withdrawal.reason") == "Wrong plate"
    expect reply.json_at("withdrawal.by") == critique.json_at("author")
    expect reply.text_at("withdrawal.withdrawn_at").starts_with("2027-03-01T10:00:")
    withdrawal = reply.json_at("withdrawal")
    expect reply.body.replace(withdrawal, "null") == handed_in.body

    kill()
    start([])
    expect anna.drawing(1).body == reply.body
    (listed, dossier) = (anna.client.get("{anna.path()}/drawings"), anna.read_dossier(anna))
    expect listed.json_at("items.0.withdrawal") == withdrawal
    expect listed.json_at("items.1.withdrawal") == "null"
    expect dossier.json_at("drawings") == listed.json_at("items")
    expect tina.critique(anna, 1, "This was plate A.").status() == 201
  })
}

test "only a current instructor withdraws a drawing, once, and with a reason" {
  with_one_exercise(atelier => {
    Atelier { tina, otto, anna, b, .. } = atelier
    bruno = scenes.enroll("bruno", tina)
    expect anna.draw(b, figure(101)).status() == 201
    ugo = scenes.appoint("ugo")
    scenes.dismiss(ugo)
    for person in [anna, bruno, scenes.log_in("director"), ugo] {
      refusal = person.withdraw(anna, 1)
      expect refusal.status() == 403 and refusal.body == person.critique(anna, 1, "No.").body
    }

    for (student, number) in [(anna, 9), (anna, 0), (anna, -1), (bruno, 1), (otto, 1)] {
      expect tina.withdraw(student, number).status() == 404
    }

    for reason in ["", " ", "x".repeat(4_001)] {
      expect tina.withdraw(anna, 1, reason).status() == 400
    }

    longest = "x".repeat(4_000)
    expect tina.withdraw(anna, 1, longest).status() == 200
    again = otto.withdraw(anna, 1)
    expect again.status() == 409 and again.text_at("error") == "already_withdrawn"
    expect anna.drawing(1).text_at("withdrawal.by.name") == "tina"
    expect anna.drawing(1).text_at("withdrawal.reason") == longest
    expect bruno.client.get("{anna.path()}/drawings/1").status() == 404
  })
}

test "a drawing that showed a confirmed fault, or cleared one, can't be withdrawn" {
  with_one_exercise(atelier => {
    Atelier { tina, anna, a, .. } = atelier
    bruno = scenes.enroll("bruno", tina)
    for width in [120, 110] { expect anna.draw(a, figure(width)).status() == 201 }
    expect tina.confirm_wide_heads(anna).status() == 201
    expect anna.draw(a, figure(101)).status() == 201

    dossier = anna.read_dossier(anna)
    expect dossier.int_at("overcome_faults.0.cleared_by") == 3
    for number in 1..=3 {
      refusal = tina.withdraw(anna, number)
      expect refusal.status() == 409 and refusal.text_at("error") == "drawing_in_use"
    }

    expect anna.read_dossier(anna).body == dossier.body
    expect bruno.draw(a, figure(120)).status() == 201
    expect tina.withdraw(bruno, 1).status() == 200
  })
}

test "a drawing that a promotion names can't be withdrawn, and another leaves it as it was" {
  with_one_exercise(atelier => {
    Atelier { tina, otto, anna, a, .. } = atelier
    for width in [101, 102] { expect anna.draw(a, figure(width)).status() == 201 }
    for instructor in [tina, otto] { expect instructor.approve(anna, 0).status() == 200 }
    promotions = anna.read_dossier(anna).json_at("promotions")

    expect tina.withdraw(anna, 1).text_at("error") == "drawing_in_use"
    expect tina.withdraw(anna, 2).status() == 200
    dossier = anna.read_dossier(anna)
    expect dossier.text_at("student.stage") == "casts"
    expect dossier.json_at("promotions") == promotions
  })
}

test "when two instructors withdraw a drawing at once, the one who's accepted is named" {
  with_one_exercise(atelier => {
    Atelier { tina, otto, anna, b, .. } = atelier
    instructors = [tina, otto]
    expect anna.draw(b, figure(101)).status() == 201
    statuses =
      simulate(only: [], () => tasks.map_index(2, i => instructors[i].withdraw(anna, 1).status()))
    expect statuses.sorted() == [200, 409]
    accepted = instructors[if statuses[0] == 200 { 0 } else { 1 }]
    expect anna.drawing(1).text_at("withdrawal.by.id") == accepted.id
  })
}

fn passed_by(student: Person) -> Text { student.progress().json_at("exercises.0.passed_by") }

test "a withdrawn drawing shows no fault, and is in no trail" {
  with_one_exercise(atelier => {
    Atelier { tina, anna, a, .. } = atelier
    for width in [120, 110] { expect anna.draw(a, figure(width)).status() == 201 }
    expect anna.faults().json_at("recurring.0.evidence") == "[1,2]"

    expect tina.withdraw(anna, 2).status() == 200
    expect anna.faults().json_at("recurring") == "[]"
    expect anna.read_dossier(anna).json_at("unconfirmed_faults") == "[]"
    expect tina.confirm_wide_heads(anna).text_at("error") == "not_recurring"

    expect anna.draw(a, figure(115)).status() == 201
    expect tina.confirm_wide_heads(anna).json_at("evidence") == "[1,3]"
    trail = `[{"drawing":1,"error":20.00},{"drawing":3,"error":15.00}]`
    expect anna.read_dossier(anna).json_at("open_faults.0.trail") == trail

    // This shows the fault too, but isn't among its evidence.
    expect anna.draw(a, figure(112)).status() == 201
    expect tina.withdraw(anna, 4).status() == 200
    expect anna.read_dossier(anna).json_at("open_faults.0.trail") == trail
  })
}

test "a withdrawn drawing passes nothing and gives a panel nothing to judge, but approvals wait" {
  with_one_exercise(atelier => {
    Atelier { tina, otto, anna, a, .. } = atelier
    for width in [101, 102] { expect anna.draw(a, figure(width)).status() == 201 }
    expect tina.approve(anna, 0).status() == 200
    expect otto.withdraw(anna, 1).status() == 200 and passed_by(anna) == "[2]"
    expect otto.withdraw(anna, 2).status() == 200 and passed_by(anna) == "[]"

    expect otto.client.get("/readiness").json_at("items.0.ready") == "false"
    expect otto.approve(anna, 0).text_at("error") == "nothing_to_judge"
    dossier = anna.read_dossier(anna)
    expect dossier.int_at("revision") == 0 and dossier.text_at("approvals.0.name") == "tina"

    expect anna.draw(a, figure(100)).status() == 201
    expect otto.approve(anna, 0).text_at("stage") == "casts"
  })
}

test "of a withdrawal and a confirmation that race for one drawing, just one is accepted" {
  with_one_exercise(atelier => {
    Atelier { tina, otto, anna, a, .. } = atelier
    for width in [120, 110] { expect anna.draw(a, figure(width)).status() == 201 }
    statuses = simulate(only: [], () => tasks.map_index(2, i => {
      (if i == 0 { tina.withdraw(anna, 2) } else { otto.confirm_wide_heads(anna) }).status()
    }))

    expect statuses == [200, 409] or statuses == [409, 201]
  })
}

test "of a withdrawal and a promotion that race for one drawing, just one is accepted" {
  with_one_exercise(atelier => {
    Atelier { tina, otto, anna, a, .. } = atelier
    expect anna.draw(a, figure(101)).status() == 201
    expect tina.approve(anna, 0).status() == 200
    statuses = simulate(only: [], () => tasks.map_index(2, i => {
      (if i == 0 { tina.withdraw(anna, 1) } else { otto.approve(anna, 0) }).status()
    }))

    expect statuses.sorted() == [200, 409]
    expect anna.read_dossier(anna).text_at("student.stage")
      == if statuses[0] == 200 { "prints" } else { "casts" }
  })
}

// The `repeats` that's saved with a drawing which the student has just handed in.
fn repeats_of(student: Person, handed_in: scenarios.Reply) -> Text {
  expect handed_in.status() == 201
  student.drawing(handed_in.int_at("number")).json_at("repeats")
}

test "a sheet that's withdrawn from the wrong plate can pass the right one" {
  with_one_exercise(atelier => {
    Atelier { tina, anna, a, b, .. } = atelier
    expect anna.draw(b, figure(101)).status() == 201
    expect anna.drawing(1).json_at("assessment.measurements.0")
      == `{"proportion":"head_width","error":26.25,"off":"too_large"}`
    expect tina.critique(anna, 1, "Far too wide.").status() == 201
    expect tina.withdraw(anna, 1).status() == 200
    expect repeats_of(anna, anna.draw(a, figure(101))) == "null" and passed_by(anna) == "[2]"
    expect repeats_of(anna, anna.draw(a, figure(101))) == "2"

    kill()
    start([])
    dossier = anna.read_dossier(anna)
    expect dossier.text_at("critiques.0.text") == "Far too wide."
    expect dossier.int_at("drawings.size") == 3
    for i in 0..3 {
      expect (dossier.json_at("drawings.{i}.withdrawal") != "null") == (i == 0)
    }
  })
}

test "a repeat stays one, and makes others, until it's withdrawn too" {
  with_one_exercise(atelier => {
    Atelier { otto, anna, a, b, .. } = atelier
    expect anna.draw(b, figure(101)).status() == 201
    expect repeats_of(anna, anna.draw(a, figure(101))) == "1"
    expect otto.withdraw(anna, 1).status() == 200
    expect anna.drawing(2).int_at("repeats") == 1 and passed_by(anna) == "[]"
    expect repeats_of(anna, anna.draw(a, figure(101))) == "2"

    for number in [2, 3] {
      expect otto.withdraw(anna, number).int_at("repeats") == number - 1
    }

    expect repeats_of(anna, anna.draw(a, figure(101))) == "null" and passed_by(anna) == "[4]"
  })
}

fn cleared_by(student: Person) -> Text { student.faults().json_at("confirmed.0.cleared_by") }

test "a sheet from before a fault was confirmed doesn't clear it by being handed in again" {
  with_one_exercise(atelier => {
    Atelier { tina, anna, a, .. } = atelier
    for width in [120, 110, 101] { expect anna.draw(a, figure(width)).status() == 201 }
    scenarios.move_clock(each(0s, -10m))
    expect tina.confirm_wide_heads(anna).status() == 201
    for number in [3, 4] {
      expect tina.withdraw(anna, number).status() == 200
      expect repeats_of(anna, anna.draw(a, figure(101))) == "null"
        and passed_by(anna) == "[{number + 1}]"
      expect cleared_by(anna) == "null"
    }

    expect anna.draw(a, figure(102)).status() == 201
    expect cleared_by(anna) == "6"
  })
}

test "a sheet from after a fault was confirmed clears it, once it's against the right plate" {
  with_one_exercise(atelier => {
    Atelier { tina, anna, a, b, .. } = atelier
    for width in [120, 110] { expect anna.draw(a, figure(width)).status() == 201 }
    expect tina.confirm_wide_heads(anna).status() == 201
    scenarios.move_clock(each(0s, -10m))
    expect anna.draw(b, figure(101)).status() == 201
    expect tina.withdraw(anna, 3).status() == 200
    expect anna.draw(a, figure(101)).status() == 201
    expect cleared_by(anna) == "4"
  })
}
