// Setting an experiment, giving out its jars, and how they end.
import json
import tasks
import server/scenarios { becomes_true, kill, move_clock, set_disk_fault, start, wait }
import ../main { with_server }
import ../samples { balanced }
import ../stock { usual_choice, Stock }
import ./classroom { enroll, expect_error, join, new_classroom, now, sign_up }

with scenarios

const valid_experiment = `{"name":"Light","due":"2031-01-01T12:00:00.000Z"}`

test "setting an experiment gives every student one empty jar" {
  with_server(() => {
    room = new_classroom(["bo", "cy", "di", "ed", "flo"])
    experiment = room.set_experiment(now() + 1h, speed: 8_640_000)
    expect room.count("jars") == 5
    for _, student in room.students {
      jars = student.client.get("{room.path}/jars")
      expect jars.int_at("jars.size") == 1 and jars.text_at("jars.0.stage") == "stocking"
      expect "{room.path}/experiments/{jars.text_at("jars.0.experiment")}" == experiment
      expect jars.int_at("jars.0.speed") == 8_640_000
      expect jars.json_at("jars.0.stock") == json.encode(Stock {})
    }

    expect not room.give_jar("bo").by(room.teacher).show().contains("experiment")
  })
}

test "anyone in the class can list its experiments, oldest first" {
  with_server(() => {
    room = new_classroom()
    (bo, list) = (room.student("bo"), "{room.path}/experiments")
    first = room.teacher.post(list, `{"name":"Z","due":"2031-01-01T13:00:00+01:00"}`)
    expect first.body
      == `{"id":"`
        + first.text_at("id")
        + `","name":"Z","due":"2031-01-01T12:00:00.000Z",`
        + `"days":3650,"liters":2,"speed":24,"choice":`
        + json.encode(usual_choice)
        + "}"

    body = json.object().put("name", "A").put("due", now() + 1h).put("liters", 7)
    second = room.teacher.post(list, body.put("choice", balanced).finish())
    expect each(room.teacher, bo).get(list).body
      == "\{\"experiments\":[{first.body},{second.body}]}"

    jars = bo.get("{room.path}/jars")
    expect jars.int_at("jars.1.liters") == 7
    expect jars.json_at("jars.1.choice") == json.encode(balanced)

    outsider = sign_up("zed")
    expect bo.post(list, valid_experiment).status() == 403
    expect outsider.post(list, valid_experiment).status() == 404
    expect outsider.get(list).status() == 404
  })
}

test "if one student has no room for a jar, nothing is made" {
  with_server(() => {
    room = new_classroom(["bo", "cy", "di", "ed", "flo"])
    for _ in 0..20 { _ = room.give_jar("flo") }
    expect room.teacher.post("{room.path}/experiments", valid_experiment).status() == 409
    expect room.count("experiments") == 0 and room.count("jars") == 20

    for bad in [
      `{"name":"Light","due":"2027-03-01T08:59:00.000Z"}`,
      `{"name":"Light","due":"2031-01-01T12:00:00.000Z","days":0}`,
      `{"name":"Light","due":"2031-01-01T12:00:00.000Z","days":3651}`,
      `{"name":" ","due":"2031-01-01T12:00:00.000Z"}`,
      `{"name":"Light","due":"2031-01-01T12:00:00.000Z","choice":{"nitrate":1}}`,
      `{"name":"Light"}`,
    ] {
      expect room.teacher.post("{room.path}/experiments", bad).status() == 400
    }
  })
}

test "a class has at most 50 experiments, which go with it" {
  with_server(() => {
    room = new_classroom([])
    for _ in 0..50 { _ = room.set_experiment(now() + 1h) }
    expect room.teacher.post("{room.path}/experiments", valid_experiment).status() == 409
    expect room.count("experiments") == 50

    // The rules would refuse this if it left any behind.
    expect room.teacher.delete(room.path).status() == 204
    expect room.teacher.get("{room.path}/experiments").status() == 404
  })
}

test "someone who joins late can be given one jar, until it's due" {
  with_server(() => {
    var room = new_classroom()
    experiment = room.set_experiment(now() + 1h, speed: 48)
    room.admit("gus")
    without_jar = `{"student":"`
      + room.id_of("gus")
      + `","name":"gus","jar":null,"stage":"no_jar",`
      + `"stock":null,"place":null,"rank":null,"web_days":null,"days_sealed":null,`
      + `"is_web_alive":null,"extinctions":null}`
    expect room.teacher.get("{experiment}/results").json_at("rows.1") == without_jar

    given = room.give_in(experiment, "gus")
    expect given.status() == 201 and given.body == room.jar("gus").show().body
    expect experiment.ends_with(given.text_at("experiment")) and given.int_at("speed") == 48
    expect_error(room.give_in(experiment, each("bo", "gus")), 409, "has_jar")

    expect room.leave("gus").status() == 204
    expect room.give_in(experiment, "gus").status() == 404
    expect room.standings(experiment) == ["bo stocking null null null null"]
    expect enroll(room.student("gus"), room.code).status() == 201
    expect room.jars("gus").is_empty()
    expect room.teacher.get("{experiment}/results").json_at("rows.1") == without_jar

    move_clock(1h)
    expect_error(room.give_in(experiment, "gus"), 409, "past_due")
  })
}

test "when two things are wrong with a jar or an experiment, the refusal is always the same one" {
  with_server(() => {
    room = new_classroom(["bo", "cy"])
    to_zed = json.object().put("student", join("zed").id)
    lifeless = Stock { nitrate: 1 }
    lifeless_jar = to_zed.put("choice", lifeless).finish()
    expect_error(room.teacher.post("{room.path}/jars", lifeless_jar), 404, "not_found")

    late =
      json.object().put("name", "Light").put("due", now() - 1m).put("choice", lifeless).finish()
    expect_error(room.teacher.post("{room.path}/experiments", late), 400, "past_due")
    expect_error(room.student("bo").post("{room.path}/experiments", late), 403, "not_teacher")

    experiment = room.set_experiment(now() + 1h)
    wait(2h)
    expect_error(room.teacher.post("{experiment}/jars", to_zed.finish()), 404, "not_found")
    expect_error(room.give_in(experiment, "bo"), 409, "past_due")
  })
}

test "requests that race give a student one jar" {
  with_server(() => {
    room = new_classroom()
    experiment = room.set_experiment(now() + 1h)
    expect room.teacher.delete(room.jar("bo").path).status() == 204
    statuses =
      simulate(only: [], () => tasks.map_index(3, _ => room.give_in(experiment, "bo").status()))

    expect statuses.sorted() == [201, 409, 409] and room.count("jars") == 1
  })
}

test "deleting an experiment takes its jars, and no others" {
  with_server(() => {
    room = new_classroom(["bo", "cy"])
    own = room.give_jar("bo").sealed()
    experiment = room.set_experiment(now() + 1h)
    (bos, cys) = (room.jar("bo"), room.jar("cy").sealed())
    _ = room.set_experiment(now() + 1h)
    expect room.student("bo").delete(experiment).status() == 403
    expect new_classroom([], teacher: "zed").teacher.delete(experiment).status() == 404

    expect room.teacher.delete(experiment).status() == 204
    expect room.teacher.delete(experiment).status() == 404
    expect room.give_in(experiment, "bo").status() == 404
    expect room.teacher.get("{experiment}/results").status() == 404
    expect room.teacher.get(each(bos.path, cys.path)).status() == 404
    expect room.count("experiments") == 1 and room.count("jars") == 3
    wait(2h)
    expect own.visit().int_at("day") == 3
  })
}

test "a jar opens by itself when it has lived its days" {
  with_server(() => {
    room = new_classroom(["bo", "cy"])
    _ = room.set_experiment(now() + 1h, days: 100, speed: 8_640_000)
    jar = room.jar("bo").sealed()
    wait(5s)
    expect room.stage(jar) == "opened"
    room.expect_report(jar, hours: 2_400)
    jar.expect_all_refused("opened")

    // Cy's is sealed after the class's alarm has been put off until `due`.
    expect room.stage(room.jar("cy")) == "stocking"
    later = room.jar("cy").sealed()
    wait(5s)
    room.expect_report(later, hours: 2_400)
  })
}

test "jars end at `due`, even if the server is down" {
  with_server(() => {
    room = new_classroom(["bo", "cy", "di"])
    experiment = room.set_experiment(now() + 3h, days: 100, speed: 24)
    wait(29m)
    (bos, cys, dis) = (room.jar("bo").sealed(), room.jar("cy").sealed(), room.jar("di").stocked())
    wait(1h)
    expect cys.open().int_at("web_days") == 1
    wait(30m)
    kill()
    wait(4h)
    start([])
    wait(1s)

    // Setting the clock back to before `due` changes none of this.
    move_clock(each(0h, -5h))
    room.expect_report(bos, hours: 60)
    room.expect_report(cys, hours: 24)
    expect bos.by(room.teacher).show().int_at("web_days") == 2
    expect room.stage(dis) == "missed"
    expect room.standings(experiment)
      == ["bo opened 1 2 2 true", "cy opened 2 1 1 true", "di missed null null null null"]
    dis.expect_all_refused("missed")
    expect_error(dis.by(room.teacher).report(), 409, "not_opened")
  })
}

test "a jar isn't shown as running while its outcome can't be saved" {
  with_server(() => {
    room = new_classroom(["bo", "cy"])
    experiment = room.set_experiment(now() + 61s, speed: 1_440)
    (bos, cys) = (room.jar("bo").sealed(), room.jar("cy"))
    set_disk_fault(:full)
    wait(2m)
    for page in [bos.path[..], "{bos.path}/report", "{bos.path}/report.svg", "{room.path}/jars"] {
      expect_error(each(room.teacher, bos.client).get(page), 503, "not_ready")
    }

    results = each("results", "results.csv")
    expect_error(room.teacher.get("{experiment}/{results}"), 503, "not_ready")

    // A classmate can't tell, and needn't wait.
    expect bos.by(cys.client).show().status() == 404
    expect cys.client.get("{room.path}/jars").text_at("jars.0.stage") == "missed"
    expect_error(cys.by(room.teacher).report(), 409, "not_opened")

    set_disk_fault(:ok)
    wait(2m)
    room.expect_report(bos, hours: 24)
  })
}

test "whatever fails or races as its time runs out, a jar's result is the same" {
  with_server(() => {
    room = new_classroom()
    _ = room.set_experiment(now() + 1h, days: 2, speed: 17_280)  // Its days take ten seconds.
    jar = room.jar("bo").sealed()
    wait(9_990ms)
    _ = simulate(() => tasks.map_index(3, i => {
      wait(i * 10ms)
      if i == 1 { jar.by(room.teacher).visit() } else { jar.visit() }
    }))

    expect becomes_true(2h, () => jar.by(room.teacher).report().status() == 200)
    room.expect_report(jar, hours: 48)
  })
}
