// Writes that are sent again with the same idempotency key.
import json
import server/scenarios { Reply, TestClient, anonymous }
import ../main { with_server }
import ../samples { balanced }
import ./classroom { log_in, new_classroom }

with scenarios

// Sends a write twice with one idempotency key, and returns both replies.
fn send_twice(client: TestClient, method: Str, path: Str, body: Str = "") -> (Reply, Reply) {
  keyed = client.with_header("idempotency-key", "{method}{path}")
  (keyed.call(method, path, body), keyed.call(method, path, body))
}

fn outcome_of_twice(client: TestClient, method: Str, path: Str, body: Str = "") -> Text {
  (first, second) = send_twice(client, method, path, body)
  "{first.status()}, {second.status()} {second.text_at("error")}"
}

// Expects it to succeed, and its repeat to get the same.
fn repeat(client: TestClient, method: Str, path: Str, body: Str = "") -> Reply {
  (first, second) = send_twice(client, method, path, body)
  expect first.status() < 300 and second.status() == first.status() and second.body == first.body
  first
}

test "starting a class and the writes to an account don't repeat their first answers" {
  with_server(() => {
    login = `{"name":"ann","password":"ann password"}`
    expect outcome_of_twice(anonymous(), "POST", "/join", login) == "200, 409 taken"
    ann = log_in("ann")
    expect outcome_of_twice(ann, "POST", "/classes", `{"name":"Biology"}`)
      == "201, 409 already_done"
    expect ann.get("/classes").int_at("classes.size") == 1

    (first, second) = send_twice(anonymous(), "POST", "/login", login)
    expect first.status() == 200 and second.text_at("token") != first.text_at("token")
    expect outcome_of_twice(log_in("ann"), "POST", "/logout") == "204, 401 bad_key"
    expect outcome_of_twice(ann, "DELETE", "/me") == "204, 401 bad_key"
  })
}

test "every other write that's repeated gets its first answer" {
  with_server(() => {
    room = new_classroom()
    (teacher, student, path) = (room.teacher, room.student("bo"), room.path)
    _ = repeat(student, "POST", "/enrollments", json.object().put("code", room.code).finish())
    to_student = json.object().put("student", room.id_of("bo")).finish()
    jar = "{path}/jars/{repeat(teacher, "POST", "{path}/jars", to_student).text_at("id")}"
    _ = repeat(student, "PATCH", "{jar}/stock", json.encode(balanced))
    _ = repeat(student, "PUT", "{jar}/place", `{"place":"cupboard"}`)
    for action in ["seal", "visit", "open"] { _ = repeat(student, "POST", "{jar}/{action}") }

    set = repeat(
      teacher,
      "POST",
      "{path}/experiments",
      `{"name":"Light","due":"2031-01-01T12:00:00Z"}`,
    )
    experiment = "{path}/experiments/{set.text_at("id")}"
    _ = repeat(teacher, "PATCH", experiment, `{"due":"2032-01-01T12:00:00Z"}`)
    _ = repeat(teacher, "DELETE", room.jar("bo").path)
    _ = repeat(teacher, "POST", "{experiment}/jars", to_student)
    for gone in [experiment[..], room.seat("bo"), path] { _ = repeat(teacher, "DELETE", gone) }
  })
}

test "a repeated opening gets its first answer, even once the jar is gone" {
  with_server(() => {
    room = new_classroom()
    jar = room.give_jar("bo").sealed()
    keyed = jar.by(jar.client.with_header("idempotency-key", "once"))
    first = keyed.open()
    expect first.status() == 200 and room.teacher.delete(jar.path).status() == 204
    expect keyed.open().body == first.body
  })
}
