// Tests of the whole server, which find each route by themselves.
import server/access_test { Customer }
import server/request_search
import server/scenarios
import server/two_worlds
import ./scenes { Head, appoint, assign, director, enroll, log_in, with_server }
import ./shape { Coordinate }

with scenarios

fn with_proportions(scene: fn()) {
  with_server(() => {
    scenes.define_proportions(appoint("founder"))
    scene()
  })
}

// A customer, to these tests, is one student.
fn set_up_customer(name: Str) -> Customer {
  teacher = appoint("{name}-teacher")
  (student, spare) = (enroll(name, teacher), log_in(name))
  expect assign(student, teacher).status() == 200
  plate = scenes.add_reference(teacher, "prints", ["head_width"])
  expect student.draw(plate, Head { half_width: 40 }).status() == 201
  expect student.draw(plate, Head { half_width: 39 }).status() == 201
  expect teacher.confirm_wide_heads(student).status() == 201
  expect student.draw(plate, Head {}).status() == 201
  expect teacher.critique(student, 1, "Measure twice, {name}.").status() == 201

  expect teacher.approve(student, 1).status() == 200

  // This leaves faults for the tests to confirm.
  for width in [41, 42, 28, 29] {
    _ = student.draw(plate, Head { half_width: Coordinate(width) })
  }

  Customer {
    people: [student.client],
    staff: [director(), teacher.client],
    staff_only: [
      "/instructors/*",
      "/students",
      "/students/:id/teacher",
      "POST /proportions",
      "POST /references",
      "/students/:id/approval",
      "POST /students/:id/critiques",
      "POST /students/:id/faults",
    ],
    refused: [
      (teacher.client, "POST DELETE /instructors/*"),
      (teacher.client, "POST /students"),
      (teacher.client, "/students/:id/teacher"),
    ],
    leavers: [(spare, spare.new_request("POST", "/logout", ""))],
  }
}

test "each route keeps students apart" {
  set_time_limit(5m)

  // The whole atelier works from the same references.
  access_test.run(with_proportions, set_up_customer, [
    :shared("/references/*"),
    :shared_input("POST /students/:id/drawings", "reference"),
  ])
}

// This sends generated requests, and fails if one breaks a rule in state.stet, causes a panic or
// gets a 500.
test "no sequence of requests breaks a rule" (seed: request_search.Seed) {
  request_search.run(with_proportions, seed, set_up_customer)
}

// This runs in two worlds, and Anna draws in only one. Then the others try every route, and the
// test fails if they're sent anything different.
test "another student can't tell what Anna has drawn" {
  two_worlds.run(with_proportions, worlds => {
    tina = appoint("tina")
    (anna, bruno) = (enroll("anna", tina), enroll("bruno", tina))
    plate = scenes.add_reference(tina, "prints", ["head_width"])
    _ = worlds.secretly(
      owner: anna.client,
      outsiders: [bruno.client, scenes.join("stranger").client, scenarios.anonymous()],
      () => anna.draw(plate, Head { half_width: 40 }),
    )
  })
}
