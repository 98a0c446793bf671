import tasks
import server/scenarios { kill, start }
import ./figures { figure, head }
import ./scenes {
  Atelier, Person, appoint, appoint_again, assign, dismiss, exercise, set_syllabus, waive,
  with_atelier,
}
import ./shape { Coordinate }

with scenarios

// The names in one of the dossier's lists of instructors.
fn names_in(student: Person, list: Str) -> List<Text> {
  dossier = student.read_dossier(student)
  List.filled_by(dossier.int_at("{list}.size"), i => dossier.text_at("{list}.{i}.name"))
}

test "it takes two different instructors to promote a student" {
  with_atelier(atelier => {
    Atelier { tina, otto, anna, plate, .. } = atelier
    anna.draw_wide_heads(plate)
    _ = tina.confirm_wide_heads(anna)
    (first, second) = each((0, 1), (1, 0), (1, 2))
    instructors = [tina, otto, appoint("ugo")]

    for _ in 0..2 {
      expect instructors[first].approve(anna, 1).json_at("promoted") == "false"
    }

    expect anna.approve(anna, 1).status() == 403
    expect scenes.director().put("{anna.path()}/approval", `{"revision":1}`).status() == 403
    expect anna.read_dossier(anna).text_at("approvals.0.id") == instructors[first].id
    expect instructors[second].approve(anna, 1).text_at("stage") == "casts"

    dossier = anna.read_dossier(anna)
    expect dossier.text_at("student.stage") == "casts" and dossier.json_at("approvals") == "[]"
    expect dossier.text_at("promotions.0.panel.0.id") == instructors[first].id
    expect dossier.text_at("promotions.0.panel.1.id") == instructors[second].id
    expect dossier.json_at("promotions.0.open_faults") == "[1]"
  })
}

test "a student's own two teachers can't promote her, until the next stage" {
  with_atelier(atelier => {
    Atelier { tina, otto, anna, a, k, .. } = atelier
    ugo = appoint("ugo")
    expect anna.draw(a, figure(100)).status() == 201
    expect not tina.approval_promotes(anna)
    expect assign(anna, otto).status() == 200
    expect not otto.approval_promotes(anna)
    expect names_in(anna, "approvals").sorted() == ["otto", "tina"]
    expect names_in(anna, "stage_teachers") == ["tina", "otto"]

    kill()
    start([])
    expect ugo.approval_promotes(anna)
    expect anna.read_dossier(anna).text_at("student.stage") == "casts"
    expect names_in(anna, "promotions.0.panel").sorted() is ["otto" | "tina", "ugo"]
    expect anna.read_dossier(anna).text_at("promotions.0.teacher.name") == "otto"
    expect names_in(anna, "stage_teachers") == ["otto"]

    expect anna.draw(k, figure(101)).status() == 201
    expect not tina.approval_promotes(anna) and otto.approval_promotes(anna)
    expect anna.read_dossier(anna).text_at("student.stage") == "life"
  })
}

test "a stage teacher is listed once, and stays one through a dismissal" {
  with_atelier(atelier => {
    Atelier { tina, otto, anna, a, .. } = atelier
    for teacher in [otto, tina, tina] { expect assign(anna, teacher).status() == 200 }
    expect names_in(anna, "stage_teachers") == ["tina", "otto"]

    dismiss(otto)
    expect names_in(anna, "stage_teachers") == ["tina", "otto"]
    expect anna.read_dossier(anna).json_at("stage_teachers.1")
      == json.object().put("id", otto.id).put("name", "otto").put("has_left", true).finish()

    appoint_again("otto")
    expect anna.draw(a, figure(100)).status() == 201
    expect not otto.approval_promotes(anna) and not tina.approval_promotes(anna)
  })
}

test "an instructor who approves and then takes the student is no longer an outsider" {
  with_atelier(atelier => {
    Atelier { tina, otto, anna, a, .. } = atelier
    ugo = appoint("ugo")
    expect anna.draw(a, figure(100)).status() == 201
    expect not ugo.approval_promotes(anna)
    expect assign(anna, ugo).status() == 200
    expect not tina.approval_promotes(anna)
    expect otto.approval_promotes(anna)
  })
}

test "when all of the instructors have taught a student, their approvals wait for a new one" {
  with_atelier(atelier => {
    Atelier { tina, otto, anna, a, .. } = atelier
    ugo = appoint("ugo")
    expect anna.draw(a, figure(100)).status() == 201
    for teacher in [otto, ugo] { expect assign(anna, teacher).status() == 200 }
    for teacher in [tina, otto, ugo, tina] { expect not teacher.approval_promotes(anna) }
    expect names_in(anna, "approvals").sorted() == ["otto", "tina", "ugo"]
    expect appoint("vera").approval_promotes(anna)
  })
}

test "each stage needs a drawing and a panel of its own, and life is the last" {
  with_atelier(atelier => {
    Atelier { tina, otto, anna, plate, .. } = atelier
    for revision, stage in ["prints", "casts"] {
      expect tina.approve(anna, revision).text_at("error") == "nothing_to_judge"
      sheet = head(nose: Coordinate(58 + revision))
      expect anna.draw(tina.add_reference(stage, head()), sheet).status() == 201
      expect tina.approve(anna, revision).json_at("promoted") == "false"
      expect otto.approve(anna, revision).json_at("promoted") == "true"
    }

    expect tina.approve(anna, 2).text_at("error") == "last_stage"
    expect anna.draw(plate, head(nose: 61)).status() == 201  // She may still copy a print.
  })
}

test "a drawing of a print, handed in again, isn't a drawing of a cast" {
  with_atelier(atelier => {
    Atelier { tina, otto, anna, plate, .. } = atelier
    _ = anna.draw(plate, head())
    for instructor in [tina, otto] { expect instructor.approve(anna, 0).status() == 200 }

    expect anna.draw(tina.add_reference("casts", head()), head()).status() == 201
    expect tina.approve(anna, 1).text_at("error") == "nothing_to_judge"
  })
}

test "an approval ends when a new fault is confirmed, or when it's withdrawn" {
  with_atelier(atelier => {
    Atelier { tina, otto, anna, plate, .. } = atelier
    anna.draw_wide_heads(plate)
    _ = tina.approve(anna, 0)
    _ = otto.confirm_wide_heads(anna)
    expect otto.approve(anna, 0).text_at("error") == "stale_dossier"
    expect otto.read_dossier(anna).int_at("revision") == 1
    expect otto.approve(anna, 1).json_at("promoted") == "false"

    expect tina.client.delete("{anna.path()}/approval").status() == 404
    expect otto.client.delete("{anna.path()}/approval").status() == 204
    expect tina.approve(anna, 1).json_at("promoted") == "false"

    _ = anna.draw(plate, head())  // Good news doesn't end one.
    expect otto.approve(anna, 1).json_at("promoted") == "true"
    expect otto.read_dossier(anna).json_at("promotions.0.overcome_faults") == "[1]"
  })
}

test "an approval doesn't lapse with time, or with new drawings" {
  with_atelier(atelier => {
    Atelier { tina, anna, a, .. } = atelier
    expect anna.draw(a, figure(100)).status() == 201
    expect not tina.approval_promotes(anna)
    for width in [120, 110] { expect anna.draw(a, figure(width)).status() == 201 }

    scenarios.move_clock(scenarios.day * 400)
    otto = scenes.log_in("otto")
    expect otto.approve(anna, 0).json_at("promoted") == "true"
  })
}

test "a dismissed instructor's approval doesn't come back with him, but he may approve afresh" {
  with_atelier(atelier => {
    Atelier { tina, anna, a, .. } = atelier
    ugo = appoint("ugo")
    expect anna.draw(a, figure(100)).status() == 201
    expect not ugo.approval_promotes(anna)
    dismiss(ugo)
    appoint_again("ugo")

    expect names_in(anna, "approvals") == []
    expect ugo.client.delete("{anna.path()}/approval").status() == 404
    expect not tina.approval_promotes(anna)
    expect ugo.approval_promotes(anna)
  })
}

test "each dismissal ends that instructor's approvals of every student, and nobody else's" {
  with_atelier(atelier => {
    Atelier { tina, otto, anna, a, .. } = atelier
    bruno = scenes.enroll("bruno", tina)
    ugo = appoint("ugo")
    for student in [anna, bruno] { expect student.draw(a, figure(100)).status() == 201 }
    for _ in 0..2 {
      for student in [anna, bruno] { expect not ugo.approval_promotes(student) }
      dismiss(otto)
      appoint_again("otto")
      for student in [anna, bruno] { expect names_in(student, "approvals") == ["ugo"] }

      dismiss(ugo)
      kill()
      start([])
      appoint_again("ugo")
      for student in [anna, bruno] { expect names_in(student, "approvals") == [] }
    }
  })
}

test "an approval that races its instructor's dismissal is gone when he returns" {
  with_atelier(atelier => {
    Atelier { tina, anna, a, .. } = atelier
    ugo = appoint("ugo")
    expect anna.draw(a, figure(100)).status() == 201
    director = scenes.director()
    replies = simulate(only: [], () => tasks.map_index(2, i => {
      if i == 0 { ugo.approve(anna, 0) } else { director.delete("/instructors/{ugo.id}") }
    }))

    expect replies[1].status() == 204
    appoint_again("ugo")
    expect not tina.approval_promotes(anna)
  })
}

test "four instructors who approve at once promote a student by one stage" {
  with_atelier(atelier => {
    Atelier { tina, otto, anna, plate, .. } = atelier
    instructors = [tina, otto, appoint("ugo"), appoint("vera")]
    _ = anna.draw(plate, head())
    statuses =
      simulate(only: [], () => tasks.map_index(4, i => instructors[i].approve(anna, 0).status()))
    expect statuses.sorted() == [200, 200, 409, 409]

    dossier = anna.read_dossier(anna)
    expect dossier.text_at("student.stage") == "casts" and dossier.json_at("approvals") == "[]"
  })
}

test "when a fault is confirmed as the second approval arrives, nobody is promoted past it" {
  with_atelier(atelier => {
    Atelier { tina, otto, anna, plate, .. } = atelier
    anna.draw_wide_heads(plate)
    _ = tina.approve(anna, 0)
    replies = simulate(only: [], () => tasks.map_index(2, i => {
      if i == 0 { otto.approve(anna, 0) } else { tina.confirm_wide_heads(anna) }
    }))

    expect replies[1].status() == 201
    dossier = anna.read_dossier(anna)
    if replies[0].status() == 200 {
      expect dossier.json_at("promotions.0.open_faults") == "[]"
    } else {
      expect replies[0].text_at("error") == "stale_dossier"
      expect dossier.text_at("student.stage") == "prints" and dossier.json_at("approvals") == "[]"
    }
  })
}

test "when the outsider is given the student as he approves, he promotes her only if he's first" {
  with_atelier(atelier => {
    Atelier { tina, otto, anna, a, .. } = atelier
    expect anna.draw(a, figure(100)).status() == 201
    expect not tina.approval_promotes(anna)
    director = scenes.director()
    body = json.object().put("teacher", otto.id).finish()
    replies = simulate(only: [], () => tasks.map_index(2, i => {
      if i == 0 { otto.approve(anna, 0) } else { director.put("{anna.path()}/teacher", body) }
    }))

    was_first = replies[1].text_at("stage") == "casts"
    expect replies[0].json_at("promoted") == "{was_first}"
    expect names_in(anna, "stage_teachers") == ["tina", "otto"]
  })
}

test "an approval waits for the syllabus, and the promotion keeps the progress as it stood" {
  with_atelier(atelier => {
    Atelier { tina, otto, anna, a, b, c, .. } = atelier
    atelier.set_usual_syllabus()
    expect anna.draw(a, figure(103)).status() == 201
    expect tina.approve(anna, 1).text_at("error") == "stale_dossier"
    refusal = tina.approve(anna, 0)
    expect refusal.status() == 409 and refusal.text_at("error") == "syllabus_incomplete"
    expect anna.read_dossier(anna).json_at("approvals") == "[]"

    for width in [102, 101, 104] { expect anna.draw(a, figure(width)).status() == 201 }
    expect anna.draw(c, figure(61)).status() == 201
    expect anna.draw(b, figure(81)).status() == 201
    progress = anna.progress()
    expect progress.json_at("exercises.0.passed_by") == "[2]"
    expect progress.json_at("exercises.1.passed_by") == "[5,6]"

    kill()
    start([])
    expect tina.approve(anna, 0).json_at("promoted") == "false"
    expect otto.approve(anna, 0).text_at("stage") == "casts"
    dossier = anna.read_dossier(anna)
    expect dossier.json_at("progress") == `{"complete":true,"exercises":[]}`
    expect dossier.json_at("promotions.0.progress") == progress.body

    set_syllabus("prints", [])
    kill()
    start([])
    expect anna.read_dossier(anna).body == dossier.body
  })
}

test "an approval outlasts a new syllabus, and a waiver promotes nobody and ends with its stage" {
  with_atelier(atelier => {
    Atelier { tina, otto, anna, a, k, .. } = atelier
    expect anna.draw(a, figure(101)).status() == 201
    expect tina.approve(anna, 0).status() == 200
    atelier.set_usual_syllabus()
    for instructor in [tina, otto] {
      expect instructor.approve(anna, 0).text_at("error") == "syllabus_incomplete"
    }

    progress = waive(anna, "heads", "Done in Siena")
    expect progress.json_at("complete") == "true"
    waiting = anna.read_dossier(anna)
    expect waiting.text_at("student.stage") == "prints" and waiting.int_at("revision") == 0
    expect waiting.int_at("approvals.size") == 1 and waiting.text_at("approvals.0.id") == tina.id

    expect otto.approve(anna, 0).text_at("stage") == "casts"
    set_syllabus("casts", [exercise("heads", [k])])
    expect anna.progress().json_at("exercises.0.waiver") == "null"
    expect scenes.director().delete("{anna.path()}/waivers/heads").status() == 404

    set_syllabus("prints", [])
    dossier = anna.read_dossier(anna)
    expect dossier.json_at("promotions.0.progress") == progress.body
    expect dossier.text_at("promotions.0.progress.exercises.1.waiver.reason") == "Done in Siena"
  })
}

test "an approval can be withdrawn while progress isn't complete" {
  with_atelier(atelier => {
    Atelier { tina, anna, a, .. } = atelier
    expect anna.draw(a, figure(101)).status() == 201
    expect tina.approve(anna, 0).status() == 200
    atelier.set_usual_syllabus()
    expect tina.client.delete("{anna.path()}/approval").status() == 204
    expect anna.read_dossier(anna).json_at("approvals") == "[]"
  })
}

test "a syllabus for life is followed, and leads to no promotion" {
  with_atelier(atelier => {
    Atelier { tina, anna, a, k, .. } = atelier
    p = tina.add_reference("life", figure(100))
    set_syllabus("life", [exercise("poses", [p])])
    for i, reference in [a, k] {
      expect anna.draw(reference, figure(100 + i)).status() == 201
      atelier.promote_anna()
    }

    for (width, complete) in [(110, "false"), (102, "true")] {
      expect anna.draw(p, figure(width)).status() == 201
      expect anna.progress().json_at("complete") == complete
      expect tina.approve(anna, 2).text_at("error") == "last_stage"
      expect tina.client.get("/readiness").json_at("items.0.ready") == "false"
    }
  })
}

test "when an exercise comes due as the second approval arrives, nobody is promoted past it" {
  with_atelier(atelier => {
    Atelier { tina, otto, anna, a, b, .. } = atelier
    atelier.set_usual_syllabus()
    expect anna.draw(a, figure(101)).status() == 201
    progress = waive(anna, "heads")
    expect tina.approve(anna, 0).status() == 200
    (director, withdraws) = (scenes.director(), each(true, false))
    harder = scenes.syllabus_of([exercise("hands", [b])])
    replies = simulate(only: [], () => tasks.map_index(2, i => {
      if i == 0 { return otto.approve(anna, 0) }
      if withdraws { return director.delete("{anna.path()}/waivers/heads") }
      director.put("/syllabus/prints", harder)
    }))

    dossier = anna.read_dossier(anna)
    if replies[0].status() == 200 {
      expect replies[1].status() == if withdraws { 404 } else { 200 }
      expect dossier.json_at("promotions.0.progress") == progress.body
    } else {
      expect replies[0].text_at("error") == "syllabus_incomplete"
      expect dossier.text_at("student.stage") == "prints" and dossier.int_at("approvals.size") == 1
    }
  })
}
