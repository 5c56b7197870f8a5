// When an experiment keeps a student from leaving their class.
import tasks
import server/scenarios { set_disk_fault, wait }
import ../main { with_server }
import ./classroom {
  at, enroll, expect_error, new_classroom, now, top_speed, wait_until, Classroom,
}

with scenarios

test "a student can't wipe out a result by leaving" {
  with_server(() => {
    room = new_classroom(["bo", "cy", "di"])
    experiment = room.set_experiment(now() + 1h, speed: top_speed)
    (_, cys) = (room.jar("bo").sealed(), room.jar("cy").sealed(place: :cupboard))
    wait(1s)
    stocking = "di stocking null null null null"
    expect room.standings(experiment)
      == ["bo opened 1 100 100 true", "cy opened 2 23 100 false", stocking]

    pages: List<Text> = ["{experiment}/results", "{cys.path}/report", "/classes"]
    before = pages.map(page => room.teacher.get(page).body)
    expect_error(room.leave("cy"), 409, "in_experiment")
    wait(1m)
    expect pages.map(page => room.teacher.get(page).body) == before

    expect room.teacher.delete(room.seat("cy")).status() == 204
    expect room.student("bo").delete("/me").status() == 204
    wait(1m)
    expect room.standings(experiment) == [stocking] and room.count("jars") == 1
  })
}

test "a student whose jar is sealed can leave once the teacher has taken it" {
  with_server(() => {
    room = new_classroom()
    experiment = room.set_experiment(now() + 1h)
    jar = room.jar("bo").sealed()
    _ = (room.set_experiment(now() + 1h), room.give_jar("bo"))
    expect_error(room.leave("bo"), 409, "in_experiment")
    expect room.stage(jar) == "sealed" and room.count("jars") == 3
    expect room.teacher.delete(each(jar.path, experiment)).status() == 204
    expect room.leave("bo").status() == 204
  })
}

test "other jars don't stop a student from leaving" {
  with_server(() => {
    room = new_classroom(["bo", "cy", "di"])
    _ = room.give_jar("cy").sealed()
    _ = room.set_experiment(at("12:00"))
    _ = room.jar("bo").sealed()
    _ = room.jar("cy").stocked()

    other = Classroom { ..new_classroom([], teacher: "zed"), students: room.students }
    expect enroll(room.student("cy"), other.code).status() == 201
    _ = other.set_experiment(now() + 1h)
    elsewhere = other.jar("cy").sealed()
    expect room.leave("cy").status() == 204 and other.stage(elsewhere) == "sealed"

    wait_until("12:01")
    expect room.stage(room.jar("di")) == "missed" and room.leave("di").status() == 204
  })
}

test "a student can't leave while their result is being worked out" {
  with_server(() => {
    room = new_classroom()
    _ = room.set_experiment(now() + 61s, speed: 1_440)
    jar = room.jar("bo").sealed()
    set_disk_fault(:full)
    wait(2m)
    set_disk_fault(:ok)
    expect_error(room.leave("bo"), 409, "in_experiment")
    expect_error(room.teacher.get(jar.path), 503, "not_ready")
  })
}

test "of a seal and a leaving that race, just one goes through" {
  with_server(() => {
    room = new_classroom()
    _ = room.set_experiment(now() + 1h)
    jar = room.jar("bo").stocked()
    statuses = simulate(only: [], () => {
      tasks.all(() => jar.seal().status(), () => room.leave("bo").status())
    })

    expect statuses == (200, 409) or statuses == (404, 204)
    expect room.count("jars") == if statuses.0 == 200 { 1 } else { 0 }
  })
}
