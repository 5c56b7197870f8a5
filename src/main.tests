// These tests run the real server on a simulated network, disk and clock.
import json
import server/access_test { Customer }
import server/request_search
import server/scenarios { Reply, TestClient, anonymous, as_user, day, wait }

fn with_server(scenario: fn()) { scenarios.run(main, scenario) }

fn sign_up(name: Str) -> TestClient {
  as_user(name).with_login(anonymous().post("/join", "name={name}&password={name}+password", :form))
}

fn log_in(name: Str) -> TestClient {
  as_user(name)
    .with_login(anonymous().post("/login", "name={name}&password={name}+password", :form))
}

test "anyone who is signed in can start a class" with scenarios {
  with_server(() => {
    ann = sign_up("ann")
    expect ann.post("/classes", `{"name":"Biology"}`).text_at("code").size == 16
    expect ann.post("/classes", `{"name":" "}`).status() == 400
    expect anonymous().post("/classes", `{"name":"Biology"}`).status() == 401
  })
}

// A teacher and a student in one class. `path` is the class's.
data Classroom {
  teacher: TestClient,
  student: TestClient,
  student_id: Text,
  path: Text,
  code: Text,
}

fn enroll(student: TestClient, code: Str) -> Reply {
  student.post("/enrollments", json.object().put("code", code).finish())
}

fn new_classroom(teacher_name: Str = "ann", student_name: Str = "bo") -> Classroom {
  (teacher, student) = (sign_up(teacher_name), sign_up(student_name))
  class = teacher.post("/classes", json.object().put("name", "{teacher_name}'s class").finish())
  (path, code) = ("/classes/{class.text_at("id")}", class.text_at("code"))
  expect enroll(student, code).status() == 201
  student_id = teacher.get("{path}/students").text_at("students.0.id")
  Classroom { teacher, student, student_id, path, code }
}

test "a student joins with the code, which only the teacher is shown" with scenarios {
  with_server(() => {
    room = new_classroom()
    expect room.teacher.get("{room.path}/students").text_at("students.0.name") == "bo"
    expect room.teacher.get("/classes").text_at("classes.0.code") == room.code
    expect room.student.get("/classes").text_at("classes.0.role") == "student"
    expect not room.student.get("/classes").contains(room.code)
    expect room.student.get("{room.path}/students").status() == 403
    expect enroll(room.teacher, room.code).status() == 409
    expect enroll(sign_up("cy"), each("", "wrong", "x".repeat(50_000))).status() == 404
  })
}

test "a student who leaves can come back, and one who's sent away can't" with scenarios {
  with_server(() => {
    room = new_classroom()
    seat = "{room.path}/students/{room.student_id}"
    expect room.student.delete(seat).status() == 204
    expect enroll(room.student, room.code).status() == 201

    expect room.teacher.delete(room.path).status() == 409
    expect room.teacher.delete(seat).status() == 204
    expect enroll(room.student, room.code).status() == 404
    expect room.student.get("/classes").int_at("classes.size") == 0
    expect room.teacher.delete(room.path).status() == 204
  })
}

// Gives the student a jar, and returns its path. By default, a day in it takes an hour.
fn Classroom.give_jar(self, speed: Int = 24) -> Text {
  body = json.object().put("student", @student_id).put("speed", speed).finish()
  "{@path}/jars/{@teacher.post("{@path}/jars", body).text_at("id")}"
}

test "a student stocks a jar, a little at a time, from the teacher's choice" with scenarios {
  with_server(() => {
    room = new_classroom()
    choice = json.object().put("green_algae", 2).put("nitrate", 5)
    body = json.object().put("student", room.student_id).object("choice", choice).finish()
    jar = "{room.path}/jars/{room.teacher.post("{room.path}/jars", body).text_at("id")}"

    expect room.student.patch("{jar}/stock", `{"green_algae":2}`).status() == 200
    expect room.student.patch("{jar}/stock", `{"nitrate":4}`).status() == 200
    for bad in [`{"nitrate":6}`, `{"copepods":1}`, `{"nitrate":-1}`, `{"sharks":1}`] {
      expect room.student.patch("{jar}/stock", bad).status() == 400
    }

    shown = room.student.get(jar)
    expect shown.int_at("stock.green_algae") == 2 and shown.int_at("stock.nitrate") == 4
    expect shown.text_at("stage") == "stocking"
  })
}

test "a jar is seen only by its student and their teacher" with scenarios {
  with_server(() => {
    (room, classmate) = (new_classroom(), sign_up("cy"))
    _ = enroll(classmate, room.code)
    jar = room.give_jar()
    for (client, count) in [(room.teacher, 1), (room.student, 1), (classmate, 0)] {
      expect client.get("{room.path}/jars").int_at("jars.size") == count
    }

    expect classmate.get(jar).status() == 404
    expect classmate.patch("{jar}/stock", `{"nitrate":1}`).status() == 404
    expect room.teacher.patch("{jar}/stock", `{"nitrate":1}`).status() == 403
    expect room.student.delete(jar).status() == 403
    expect room.teacher.delete(jar).status() == 204
    expect room.student.get(jar).status() == 404
  })
}

test "anyone can read the catalog" with scenarios {
  with_server(() => {
    catalog = anonymous().get("/catalog")
    expect catalog.int_at("species.size") == 8
    expect catalog.text_at("species.2.name") == "water_fleas"
    expect catalog.text_at("species.2.eats") == "green_algae"
    expect catalog.text_at("places.3.name") == "windowsill"
  })
}

test "an old session needs the password to delete the account" with scenarios {
  with_server(() => {
    ann = sign_up("ann")
    wait(day)
    expect ann.delete("/me").status() == 403
    expect ann.call("DELETE", "/me", `{"password":"ann password"}`).status() == 204
  })
}

// A customer is a class. The next two tests find each route by themselves.
fn set_up_customer(name: Str) -> Customer {
  room = new_classroom(name, "{name}-student")
  _ = room.teacher.post("/classes", `{"name":"An empty class"}`)
  _ = room.student.patch("{room.give_jar()}/stock", `{"green_algae":1}`)
  spare = log_in(name)
  Customer {
    people: [room.teacher, room.student],
    leavers: [(spare, spare.new_request("POST", "/logout", ""))],
  }
}

test "each route keeps classes apart" with scenarios {
  set_time_limit(5m)
  access_test.run(with_server, set_up_customer, [
    :shared("/catalog"),
    :shared_input("POST /enrollments", "code"),
  ])
}

// This sends thousands of generated requests, and fails if one breaks a rule in state.stet, causes
// a panic or gets a 500.
test "no sequence of requests breaks a rule" (seed: request_search.Seed) with scenarios {
  request_search.run(with_server, seed, set_up_customer)
}
