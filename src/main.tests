// Tests of the whole server, which find each route by themselves.
import json
import tasks
import server/access_test { Customer }
import server/request_search
import server/scenarios
import server/two_worlds
import ./figures { head }
import ./scenes {
  Atelier, Person, appoint, assign, director, enroll, log_in, with_atelier, with_server,
}
import ./shape { Coordinate }

with scenarios

// Every student's progress shows the syllabus's plate, so it's made before any of them.
fn with_syllabus(scene: fn()) {
  with_server(() => {
    founder = appoint("founder")
    scenes.define_proportions(founder)
    set_plate(founder.add_reference("prints", head()))
    scene()
  })
}

fn set_plate(plate: Str) {
  scenes.set_syllabus("prints", [scenes.exercise("heads", [plate])])
}

fn syllabus_plate() -> Text {
  director().get("/syllabus/prints").text_at("exercises.0.references.0")
}

// A customer, to these tests, is one student. The set-up passes through every route that writes.
fn set_up_customer(name: Str) -> Customer {
  (teacher, visitor) = (appoint("{name}-teacher"), appoint("{name}-visitor"))
  student = enroll(name, teacher)
  expect assign(student, teacher).status() == 200

  plate = teacher.add_reference("prints", head())
  for stage in ["casts", "life"] {
    _ = teacher.add_reference(stage, head(), ["head_width", "nose_length"])
  }

  set_plate(syllabus_plate())
  for width in [40, 39] { _ = student.draw(plate, head(Coordinate(width))) }

  expect teacher.confirm_wide_heads(student).status() == 201
  expect student.draw(syllabus_plate(), head()).status() == 201
  expect teacher.critique(student, 1, "Measure twice, {name}.").status() == 201
  expect scenes.waive(student, "heads", "Done by {name} in Siena.").status() == 200
  expect teacher.approve(student, 1).status() == 200

  // This leaves faults for the tests to confirm.
  for width in [41, 42, 28, 29] { _ = student.draw(plate, head(Coordinate(width))) }

  expect student.draw(plate, head(50)).int_at("number") == 8
  expect teacher.withdraw(student, 8, "Wrong plate, {name}.").status() == 200

  passwords =
    json.object().put("password", "{name} password").put("new_password", "{name} password")
  expect student.client.post("/password", passwords.finish()).status() == 200
  (owner, spare) = (log_in(name).client, log_in(name).client)

  Customer {
    people: [owner],
    staff: [director(), teacher.client, visitor.client],
    staff_only: [
      "/instructors/*",
      "/students",
      "/readiness",
      "/students/:id/teacher",
      "POST /proportions",
      "POST /references",
      "PUT /syllabus/:stage",
      "/students/:id/approval",
      "/students/:id/waivers/*",
      "/students/:id/drawings/:number/withdrawal",
      "POST /students/:id/critiques",
      "POST /students/:id/faults",
    ],
    refused: [
      (teacher.client, "POST DELETE /instructors/*"),
      (teacher.client, "POST /students"),
      (teacher.client, "/students/:id/teacher"),
      (teacher.client, "PUT /syllabus/:stage"),
      (teacher.client, "/students/:id/waivers/*"),
    ],
    leavers: [(spare, spare.new_request("POST", "/logout", ""))],
  }
}

test "each route keeps students apart" {
  set_time_limit(5m)

  // The whole atelier works from the same references and syllabuses.
  access_test.run(with_syllabus, set_up_customer, [
    :shared("/references/*"),
    :shared("/syllabus/*"),
    :shared_input("POST /students/:id/drawings", "reference"),
  ])
}

// This sends generated requests, and fails if one breaks a rule in rules/, causes a panic or
// gets a 500.
test "no sequence of requests breaks a rule" (seed: request_search.Seed) {
  set_time_limit(120s)
  request_search.run(with_syllabus, seed, set_up_customer)
}

// two_worlds can't make up this request by itself.
fn guess_passwords(outsiders: [scenarios.TestClient]) {
  for client in outsiders {
    _ = client.post("/password", `{"password":"a guess","new_password":"burnt umber"}`)
  }
}

// This runs in two worlds, and Anna draws in only one. Then the others try every route, and the
// test fails if they're sent anything different.
test "another student can't tell what Anna has drawn" {
  two_worlds.run(with_syllabus, worlds => {
    tina = appoint("tina")
    (anna, bruno) = (enroll("anna", tina), enroll("bruno", tina))
    plate = syllabus_plate()
    outsiders = [bruno.client, scenes.join("stranger").client, scenarios.anonymous()]
    _ = worlds.secretly(owner: anna.client, outsiders, () => anna.draw(plate, head(40)))

    guess_passwords(outsiders)
  })
}

// Anna is promoted with one fault overcome and one open, and then has an approval waiting.
fn live_through_a_year(
  anna: Person,
  tina: Person,
  otto: Person,
  plate: Str,
  cast: Str,
) -> scenarios.Reply {
  anna.draw_wide_heads(plate)
  expect tina.confirm_wide_heads(anna).status() == 201
  for sheet in [head(), head(41), head(43)] { expect anna.draw(plate, sheet).status() == 201 }

  expect otto.confirm_wide_heads(anna).status() == 201
  expect otto.critique(anna, 1, "The temples wander.").status() == 201
  expect anna.draw(plate, head(50)).int_at("number") == 6
  expect otto.withdraw(anna, 6).status() == 200
  expect scenes.waive(anna, "heads").status() == 200
  expect tina.approve(anna, 2).status() == 200
  expect otto.approve(anna, 2).text_at("stage") == "casts"
  expect assign(anna, otto).status() == 200
  expect anna.draw(cast, head(30)).status() == 201
  tina.approve(anna, 3)
}

test "neither a student nor a dismissed instructor can tell how Anna's year went" {
  set_time_limit(5m)
  two_worlds.run(with_syllabus, worlds => {
    (tina, otto, ugo) = (appoint("tina"), appoint("otto"), appoint("ugo"))
    (bruno, anna, carla) = (enroll("bruno", tina), enroll("anna", ugo), enroll("carla", tina))
    expect bruno.id < anna.id < carla.id  // So a walk that strays either way meets her rows.
    plate = syllabus_plate()
    cast = tina.add_reference("casts", head())
    expect director().delete("/instructors/{ugo.id}").status() == 204

    outsiders = [bruno.client, carla.client, ugo.client]
    _ = worlds.secretly(
      owner: anna.client,
      outsiders,
      () => live_through_a_year(anna, tina, otto, plate, cast),
    )

    // The others do as she did, so that her rows could show in their numbers, repeats and faults.
    for student in [bruno, carla] {
      student.draw_wide_heads(plate)
      expect tina.confirm_wide_heads(student).status() == 201
      expect tina.critique(student, 1, "Too broad.").status() == 201
      expect student.draw(plate, head(50)).status() == 201
      expect tina.withdraw(student, 3).status() == 200
      expect scenes.waive(student, "heads", "Done in Pisa").status() == 200
      expect otto.approve(student, 1).json_at("promoted") == "false"
    }

    _ = tina.add_reference("life", head())  // Its id mustn't count her writes.
    guess_passwords(outsiders)
  })
}

test "a dismissed instructor can't read a record again by repeating an old request" {
  with_atelier(atelier => {
    Atelier { otto, anna, plate, .. } = atelier
    anna.draw_wide_heads(plate)
    sender = otto.with_key("wide heads")
    for _ in 0..2 {
      expect sender.confirm_wide_heads(anna).json_at("evidence") == "[1,2]"
    }

    expect director().delete("/instructors/{otto.id}").status() == 204
    expect sender.confirm_wide_heads(anna).text_at("error") == "already_done"
  })
}

// This runs many times, each with a crash, a power loss, a full disk or a failed sync somewhere.
test "whatever fails, an acknowledged drawing is kept with the fault that it cleared" {
  with_atelier(atelier => {
    Atelier { tina, anna, plate, .. } = atelier
    anna.draw_wide_heads(plate)
    _ = tina.confirm_wide_heads(anna)
    sender = anna.with_key("third")
    reply = simulate(() => sender.draw(plate, head()))

    dossier = tina.read_dossier(anna)
    is_kept = dossier.int_at("drawings.size") == 3
    if reply.end is :status(201) { expect is_kept }
    expect dossier.int_at("overcome_faults.size") == if is_kept { 1 } else { 0 }

    // A client that got no reply tries again, and the drawing isn't saved twice.
    expect sender.draw(plate, head()).int_at("number") == 3
  })
}

test "whatever fails, a student is promoted just when both approvals were saved" {
  with_atelier(atelier => {
    Atelier { tina, otto, anna, plate, .. } = atelier
    instructors = [tina, otto]
    _ = anna.draw(plate, head())
    replies = simulate(() => tasks.map_index(2, i => instructors[i].approve(anna, 0)))

    dossier = anna.read_dossier(anna)
    is_promoted = dossier.text_at("student.stage") == "casts"
    expect dossier.int_at("promotions.size") == if is_promoted { 1 } else { 0 }
    waiting = dossier.int_at("approvals.size")
    expect waiting <= 1
    expect is_promoted or waiting >= replies.count(reply => reply.end is :status(200))

    for instructor in instructors { _ = instructor.approve(anna, 0) }
    expect anna.read_dossier(anna).text_at("student.stage") == "casts"
  })
}
