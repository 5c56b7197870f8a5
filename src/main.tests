// The tests that find every route by themselves. The other tests of the whole server are in
// scenes/.
import server/access_test { Customer }
import server/request_search
import server/scenarios
import ./scenes/classroom { due_body, log_in, new_classroom, now }

with scenarios

pub fn with_server(scene: fn()) { scenarios.run(main, scene) }

// A customer is a class, with a jar at each stage and two experiments.
fn set_up_customer(name: Str) -> Customer {
  student = "{name}-student"
  room = new_classroom([student], teacher: name)
  _ = room.teacher.post("/classes", `{"name":"An empty class"}`)
  _ = room.give_jar(student, speed: 24).restock(`{"green_algae":1}`)
  _ = room.give_jar(student, speed: 24).sealed().visit()
  opened = room.give_jar(student, speed: 24).sealed()
  _ = opened.open()
  for page in ["report", "report.svg"] { _ = room.teacher.get("{opened.path}/{page}") }
  experiment = room.set_experiment(now() + 24h, days: 1, name: "{name}'s experiment")
  _ = room.teacher.patch(experiment, due_body(now() + 25h))

  // The student's jar in it is replaced and sealed. Another experiment is left without one.
  _ = room.teacher.delete(room.jar(student).path)
  _ = room.give_in(experiment, student)
  _ = room.jar(student).sealed()
  _ = room.set_experiment(now() + 4 * 365 * 24h, days: 3_650, name: "Later")
  _ = room.teacher.delete(room.jar(student).path)
  for list in ["students", "jars"] { _ = room.teacher.get("{room.path}/{list}") }
  spare = log_in(name)
  Customer {
    people: [room.teacher, room.student(student)],
    leavers: [(spare, spare.new_request("POST", "/logout", ""))],
  }
}

test "each route keeps classes apart" {
  set_time_limit(5m)
  access_test.run(with_server, set_up_customer, [
    :shared("/catalog"),
    :shared_input("POST /enrollments", "code"),
  ])
}

// This sends thousands of generated requests, and fails if one breaks a rule in `State.rules`,
// causes a panic or gets a 500.
test "no sequence of requests breaks a rule" (seed: request_search.Seed) {
  request_search.run(with_server, seed, set_up_customer)
}
