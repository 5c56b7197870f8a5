// These tests run the real server on a simulated network, disk and clock.
import json
import tasks
import server/access_test { Customer }
import server/request_search
import server/scenarios {
  Reply, TestClient, anonymous, as_user, day, kill, move_clock, power_loss, start, wait,
}
import server/two_worlds
import ./samples { balanced, report_after, report_with_moves }
import ./scenes/classroom { enroll, log_in, sign_up }
import ./stock { Stock }
import ./window { Place }

pub fn with_server(scenario: fn()) { scenarios.run(main, scenario) }

// A teacher and a student in one class. `path` is the class's.
data Classroom {
  teacher: TestClient,
  student: TestClient,
  student_id: Text,
  path: Text,
  code: Text,
}

fn new_classroom(teacher_name: Str = "ann", student_name: Str = "bo") -> Classroom {
  (teacher, student) = (sign_up(teacher_name), sign_up(student_name))
  class = teacher.post("/classes", json.object().put("name", "{teacher_name}'s class").finish())
  (path, code) = ("/classes/{class.text_at("id")}", class.text_at("code"))
  expect enroll(student, code).status() == 201
  student_id = teacher.get("{path}/students").text_at("students.0.id")
  Classroom { teacher, student, student_id, path, code }
}

// Gives the student a jar, and returns its path. By default, a day in it takes an hour.
fn Classroom.give_jar(self, speed: Int = 24) -> Text {
  body = json.object().put("student", @student_id).put("speed", speed).finish()
  "{@path}/jars/{@teacher.post("{@path}/jars", body).text_at("id")}"
}

test "a jar is seen only by its student and their teacher" with scenarios {
  with_server(() => {
    (room, classmate) = (new_classroom(), sign_up("cy"))
    _ = enroll(classmate, room.code)
    jar = room.give_jar()
    for (client, count) in [(room.teacher, 1), (room.student, 1), (classmate, 0)] {
      expect client.get("{room.path}/jars").int_at("jars.size") == count
    }

    expect classmate.get(jar).status() == 404
    expect classmate.patch("{jar}/stock", `{"nitrate":1}`).status() == 404
    expect room.teacher.patch("{jar}/stock", `{"nitrate":1}`).status() == 403
    expect room.student.delete(jar).status() == 403
    expect room.teacher.delete(jar).status() == 204
    expect room.student.get(jar).status() == 404
  })
}

fn Classroom.sealed_jar(self, stock: Stock = balanced, speed: Int = 24) -> Text {
  @seal(@give_jar(speed), stock)
}

fn Classroom.seal(self, jar: Str, stock: Stock) -> Text {
  expect @student.patch("{jar}/stock", json.encode(stock)).status() == 200
  expect @student.post("{jar}/seal", "").text_at("stage") == "sealed"
  jar
}

fn Classroom.last_jar(self) -> Text {
  jars = @teacher.get("{@path}/jars")
  "{@path}/jars/{jars.text_at("jars.{jars.int_at("jars.size") - 1}.id")}"
}

fn visit(client: TestClient, jar: Str) -> Reply { client.post("{jar}/visit", "") }

test "no route lets a classmate near a jar, at any stage" with scenarios {
  with_server(() => {
    (room, classmate) = (new_classroom(), sign_up("cy"))
    _ = enroll(classmate, room.code)
    opened = room.sealed_jar()
    _ = room.student.post("{opened}/open", "")
    for jar in [room.give_jar(), room.sealed_jar(), opened] {
      for page in ["", "/report", "/report.svg"] {
        expect classmate.get("{jar}{page}").status() == 404
      }

      for action in ["seal", "visit", "open"] {
        expect classmate.post("{jar}/{action}", "").status() == 404
      }

      expect classmate.put("{jar}/place", `{"place":"cupboard"}`).status() == 404
      expect classmate.delete(jar).status() == 403
    }

    expect classmate.delete("{room.path}/students/{room.student_id}").status() == 403
  })
}

// The access test can't tell whose report it's shown, since a report has no names in it.
test "another class can't get a report, by either class's path" with scenarios {
  with_server(() => {
    (room, other) = (new_classroom(), new_classroom("cy", "di"))
    jar = room.sealed_jar()
    expect room.student.post("{jar}/open", "").status() == 200
    for page in ["{jar}/report", "{jar}/report.svg"] {
      expect room.teacher.get(page).status() == 200 and anonymous().get(page).status() == 401
      for client in [other.teacher, other.student] {
        expect client.get(page).status() == 404
        expect client.get(page.replace(room.path, other.path)).status() == 404
      }
    }
  })
}

// The jars spend 100 days in `place`, and are then put back on the desk. A film of algae thrives
// on the desk and dies in the cupboard, and neither shows from outside.
fn Classroom.keep_for_100_days(self, jars: [Text], place: Place) {
  body = json.object().put("place", place.name).finish()
  for jar in jars { expect @student.put("{jar}/place", body).status() == 200 }
  wait(100m)
  for jar in jars {
    expect @student.put("{jar}/place", `{"place":"desk"}`).status() == 200
  }
}

const film = Stock { film_algae: 3, carbonate: 12, nitrate: 10 }

test "a film of algae thrives on the desk and dies in the cupboard" with scenarios {
  with_server(() => {
    (room, place) = (new_classroom(), each(Place.desk, Place.cupboard))
    jar = room.sealed_jar(film, speed: day_a_minute)
    room.keep_for_100_days([jar], place)
    _ = room.student.post("{jar}/open", "")
    report = room.student.get("{jar}/report")
    expect (report.json_at("populations.0.extinction") == "null") == (place is :desk)
  })
}

// Sends every request that could change the jar, short of its student opening it.
fn try_everything(client: TestClient, jar: Str) {
  _ = visit(client, jar)
  _ = client.patch("{jar}/stock", `{"nitrate":1}`)
  _ = client.post("{jar}/seal", "")
  _ = client.put("{jar}/place", `{"place":"bookshelf"}`)
}

test "nobody can tell a thriving jar from a dead one that looks the same" with scenarios {
  set_time_limit(5m)
  two_worlds.run(
    with_server,
    worlds => {
      (room, witness) = (new_classroom(), sign_up("di"))
      jar = room.sealed_jar(film, speed: day_a_minute)

      // The other is in an experiment, and its row of the results mustn't tell either.
      body = json.object().put("name", "Film").put("due", "2031-01-01T12:00:00Z")
      set = room.teacher.post("{room.path}/experiments", body.put("speed", day_a_minute).finish())
      experiment = "{room.path}/experiments/{set.text_at("id")}"
      other = room.seal(room.last_jar(), film)

      // The library needs someone who can tell the worlds apart, so Di logs out in one of them.
      _ = worlds.secretly_either(
        owner: witness,
        outsiders: [room.student, room.teacher],
        () => {
          room.keep_for_100_days([jar, other], :desk)
          witness.get("/classes")
        },
        () => {
          room.keep_for_100_days([jar, other], :cupboard)
          witness.post("/logout", "")
        },
      )

      wait(1m)
      for client in [room.student, room.teacher] {
        try_everything(client, jar)
        try_everything(client, other)
        _ = client.patch(experiment, `{"due":"2032-01-01T12:00:00Z"}`)
        _ = client.post("{experiment}/jars", json.object().put("student", room.student_id).finish())
      }

      expect room.teacher.post("{jar}/open", "").status() == 403
      _ = room.give_jar()
      worlds.also_get([
        "{room.path}/jars?limit=1",
        "{experiment}/results",
        "{experiment}/results.csv",
      ])
    },
    except: ["POST /classes/:class/jars/:id/open"],
  )
}

test "a classmate can't tell that a student has a jar" with scenarios {
  set_time_limit(5m)
  two_worlds.run(with_server, worlds => {
    (room, classmate) = (new_classroom(), sign_up("cy"))
    _ = enroll(classmate, room.code)
    roster = room.teacher.get("{room.path}/students")
    theirs = Classroom { ..room, student: classmate, student_id: roster.text_at("students.1.id") }
    _ = theirs.give_jar()
    secret = worlds.secretly(owner: room.student, outsiders: [classmate], () => {
      jar = room.sealed_jar()
      wait(1h)
      _ = visit(room.student, jar)
      room.student.get(jar)
    })

    jar = "{room.path}/jars/{secret.text_at("id")}"
    try_everything(classmate, jar)
    _ = classmate.post("{jar}/open", "")

    // With a jar on each side of it, a page of one has to step over the hidden jar.
    _ = theirs.give_jar()
    worlds.also_get(["{room.path}/jars?limit=1"])
  })
}

// At this speed, a day in the jar takes a minute.
const day_a_minute = 1_440

// A customer is a class. The next two tests find each route by themselves.
fn set_up_customer(name: Str) -> Customer {
  room = new_classroom(name, "{name}-student")
  _ = room.teacher.post("/classes", `{"name":"An empty class"}`)
  _ = room.student.patch("{room.give_jar()}/stock", `{"green_algae":1}`)
  _ = visit(room.student, room.sealed_jar())
  opened = room.sealed_jar()
  _ = room.student.post("{opened}/open", "")
  for page in ["report", "report.svg"] { _ = room.teacher.get("{opened}/{page}") }
  experiment = json.object().put("name", "{name}'s experiment").put("due", "2027-03-02T09:00:00Z")
  set = room.teacher.post("{room.path}/experiments", experiment.put("days", 1).finish())

  _ = room.teacher.patch(
    "{room.path}/experiments/{set.text_at("id")}",
    `{"due":"2027-03-02T10:00:00Z"}`,
  )

  // The student's jar in it is replaced and sealed. Another experiment is left without one.
  jars = "{room.path}/experiments/{set.text_at("id")}/jars"
  _ = room.teacher.delete(room.last_jar())
  _ = room.teacher.post(jars, json.object().put("student", room.student_id).finish())
  _ = room.seal(room.last_jar(), balanced)
  _ = room.teacher.post("{room.path}/experiments", `{"name":"Later","due":"2031-01-01T12:00:00Z"}`)
  _ = room.teacher.delete(room.last_jar())
  spare = log_in(name)
  Customer {
    people: [room.teacher, room.student],
    leavers: [(spare, spare.new_request("POST", "/logout", ""))],
  }
}

test "each route keeps classes apart" with scenarios {
  set_time_limit(5m)
  access_test.run(with_server, set_up_customer, [
    :shared("/catalog"),
    :shared_input("POST /enrollments", "code"),
  ])
}

// This sends thousands of generated requests, and fails if one breaks a rule in state.stet, causes
// a panic or gets a 500.
test "no sequence of requests breaks a rule" (seed: request_search.Seed) with scenarios {
  request_search.run(with_server, seed, set_up_customer)
}

// Sends a write twice with one idempotency key, and returns both replies.
fn send_twice(client: TestClient, method: Str, path: Str, body: Str = "") -> (Reply, Reply) {
  keyed = client.with_header("idempotency-key", "{method}{path}")
  (keyed.call(method, path, body), keyed.call(method, path, body))
}

fn outcome_of_twice(client: TestClient, method: Str, path: Str, body: Str = "") -> Text {
  (first, second) = send_twice(client, method, path, body)
  "{first.status()}, {second.status()} {second.text_at("error")}"
}

test "starting a class and the writes to an account don't repeat their first answers"
    with scenarios {
  with_server(() => {
    login = `{"name":"ann","password":"ann password"}`
    expect outcome_of_twice(anonymous(), "POST", "/join", login) == "200, 409 taken"
    ann = log_in("ann")
    expect outcome_of_twice(ann, "POST", "/classes", `{"name":"Biology"}`)
      == "201, 409 already_done"
    expect ann.get("/classes").int_at("classes.size") == 1

    (first, second) = send_twice(anonymous(), "POST", "/login", login)
    expect first.status() == 200 and second.text_at("token") != first.text_at("token")
    expect outcome_of_twice(log_in("ann"), "POST", "/logout") == "204, 401 bad_key"
    expect outcome_of_twice(ann, "DELETE", "/me") == "204, 401 bad_key"
  })
}

// Expects it to succeed, and its repeat to get the same.
fn repeat(client: TestClient, method: Str, path: Str, body: Str = "") -> Reply {
  (first, second) = send_twice(client, method, path, body)
  expect first.status() < 300 and second.status() == first.status() and second.body == first.body
  first
}

test "every other write that's repeated gets its first answer" with scenarios {
  with_server(() => {
    Classroom { teacher, student, student_id, path, code } = new_classroom()
    _ = repeat(student, "POST", "/enrollments", json.object().put("code", code).finish())
    to_student = json.object().put("student", student_id).finish()
    jar = "{path}/jars/{repeat(teacher, "POST", "{path}/jars", to_student).text_at("id")}"
    _ = repeat(student, "PATCH", "{jar}/stock", json.encode(balanced))
    _ = repeat(student, "PUT", "{jar}/place", `{"place":"cupboard"}`)
    for action in ["seal", "visit", "open"] { _ = repeat(student, "POST", "{jar}/{action}") }

    set = repeat(
      teacher,
      "POST",
      "{path}/experiments",
      `{"name":"Light","due":"2031-01-01T12:00:00Z"}`,
    )
    experiment = "{path}/experiments/{set.text_at("id")}"
    _ = repeat(teacher, "PATCH", experiment, `{"due":"2032-01-01T12:00:00Z"}`)
    _ = repeat(teacher, "DELETE", "{path}/jars/{teacher.get("{path}/jars").text_at("jars.1.id")}")
    _ = repeat(teacher, "POST", "{experiment}/jars", to_student)
    for gone in [experiment[..], "{path}/students/{student_id}", path] {
      _ = repeat(teacher, "DELETE", gone)
    }
  })
}
