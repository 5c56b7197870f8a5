// Starting a class, joining it and leaving it.
import server/scenarios { anonymous, power_loss, start, wait }
import ../main { with_server }
import ./classroom { enroll, new_classroom, sign_up }

with scenarios

test "anyone who is signed in can start a class" {
  with_server(() => {
    ann = sign_up("ann")
    expect ann.post("/classes", `{"name":"Biology"}`).text_at("code").size == 16
    expect ann.post("/classes", `{"name":" "}`).status() == 400
    expect anonymous().post("/classes", `{"name":"Biology"}`).status() == 401
  })
}

test "a student joins with the code, which only the teacher is shown" {
  with_server(() => {
    room = new_classroom()
    (bo, roster) = (room.student("bo"), room.teacher.get("{room.path}/students"))
    expect roster.text_at("students.0.name") == "bo"
    expect roster.text_at("students.0.id") == room.id_of("bo")
    expect room.teacher.get("/classes").text_at("classes.0.code") == room.code
    expect bo.get("/classes").text_at("classes.0.role") == "student"
    expect not bo.get("/classes").contains(room.code)
    expect bo.get("{room.path}/students").status() == 403
    expect enroll(room.teacher, room.code).status() == 409
    expect enroll(sign_up("cy"), each("", "wrong", "x".repeat(50_000))).status() == 404
  })
}

test "a student who leaves can come back, and one who's sent away can't" {
  with_server(() => {
    room = new_classroom()
    bo = room.student("bo")
    expect room.leave("bo").status() == 204
    expect enroll(bo, room.code).status() == 201

    expect room.teacher.delete(room.path).status() == 409
    expect room.teacher.delete(room.seat("bo")).status() == 204
    expect enroll(bo, room.code).status() == 404
    expect bo.get("/classes").int_at("classes.size") == 0
    expect room.teacher.delete(room.path).status() == 204
  })
}

test "a student who leaves or is sent away loses their jars, even if the power fails" {
  with_server(() => {
    room = new_classroom()
    jars = [room.give_jar("bo").sealed(), room.give_jar("bo").sealed()]
    wait(1h)
    for jar in jars { expect jar.visit().status() == 200 }

    remover = each(room.student("bo"), room.teacher)
    expect remover.delete(room.seat("bo")).status() == 204
    if each(false, true) {
      power_loss()
      start([])
    }

    for jar in jars {
      expect jar.show().status() == 404 and jar.by(room.teacher).show().status() == 404
    }

    wait(1m)
    expect room.count("jars") == 0
  })
}
