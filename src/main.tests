// Tests of the whole server, which find each route by themselves.
import json
import server/access_test { Customer }
import server/request_search
import server/scenarios
import ./scenes { director, join, log_in, with_server }

with scenarios

fn set_up_customer(name: Str) -> Customer {
  (boss, person) = (director(), join(name))
  _ = join("{name}-teacher")
  expect boss.post("/instructors", json.object().put("name", "{name}-teacher").finish()).status()
    == 201
  Customer { people: [person.client], staff: [boss], staff_only: ["POST /instructors"] }
}

test "each route keeps students apart" {
  set_time_limit(5m)
  access_test.run(with_server, set_up_customer)
}

// This sends generated requests, and fails if one breaks a rule in state.stet, causes a panic or
// gets a 500.
test "no sequence of requests breaks a rule" (seed: request_search.Seed) {
  request_search.run(with_server, seed, set_up_customer)
}
