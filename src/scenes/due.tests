// Changing an experiment's `due`.
import tasks
import time
import server/scenarios { move_clock, power_loss, set_disk_fault, start, wait }
import ../main { with_server }
import ./classroom { at, due_body, expect_error, new_classroom, now, wait_to_seal_at, wait_until }

with scenarios

test "with a later `due`, jars live on and can still be sealed" {
  with_server(() => {
    room = new_classroom(["bo", "cy", "di"])
    experiment = room.set_experiment(at("12:00"))
    wait_to_seal_at("09:30")
    (bos, dis) = (room.jar("bo").sealed(), room.jar("di").stocked())
    wait_until("11:00")
    room.change_due(experiment, "14:00")

    wait_to_seal_at("13:00")
    expect dis.seal().status() == 200
    wait_until("13:00")
    seen = bos.visit()
    expect seen.int_at("day") == 4 and seen.text_at("time") == "18:00"
    expect seen.int_at("cloudiness") == 43
    expect seen.json_at("animals")
      == `[{"species":"water_fleas","count":9},{"species":"ramshorn_snails","count":2}]`

    wait_until("14:01")
    room.expect_report(bos, hours: 108)
    room.expect_report(dis, hours: 24)
    expect room.standings(experiment)
      == ["bo opened 1 4 4 true", "di opened 2 1 1 true", "cy missed null null null null"]
  })
}

test "with an earlier `due`, jars end then, even if the server is down" {
  with_server(() => {
    room = new_classroom(["bo", "cy", "di"])
    experiment = room.set_experiment(now() + 24h * 7)
    wait_to_seal_at("09:30")
    jar = room.jar("bo").sealed()
    wait_until("10:00")
    room.change_due(experiment, "11:00")
    if each(true, false) {
      wait_until("10:30")
      power_loss()
      wait_until("15:00")
      start([])
      wait(1s)
    } else {
      wait_until("11:01")
    }

    expect room.experiments().text_at("experiments.0.due") == "2027-03-01T11:00:00.000Z"
    room.expect_report(jar, hours: 36)
    expect room.standings(experiment)
      == ["bo opened 1 1 1 true", "cy missed null null null null", "di missed null null null null"]
  })
}

test "`due` can be changed again and again, and `days` still limits a jar" {
  with_server(() => {
    room = new_classroom(["bo", "cy", "di"])
    experiment = room.set_experiment(at("11:00"), days: 2)
    wait_to_seal_at("09:30")
    jar = room.jar("bo").sealed()
    wait_until("10:00")
    for clock in ["10:45", "18:00", "18:00"] { room.change_due(experiment, clock) }
    wait_until("11:15")
    expect jar.visit().status() == 200
    wait_until("11:31")
    room.expect_report(jar, hours: 48)
    expect room.teacher.get(jar.path).int_at("web_days") == 2
    wait_until("17:00")
    expect room.stage(room.jar("cy")) == "stocking"
  })
}

test "a new `due` after the old one has passed lets a latecomer in" {
  with_server(() => {
    var room = new_classroom([])
    experiment = room.set_experiment(at("12:00"))
    wait_until("13:00")
    room.admit("gus")
    expect_error(room.give_in(experiment, "gus"), 409, "past_due")
    room.change_due(experiment, "15:00")
    expect room.give_in(experiment, "gus").status() == 201
    wait_to_seal_at("14:00")
    jar = room.jar("gus").sealed()
    wait_until("15:01")
    room.expect_report(jar, hours: 24)
    expect room.standings(experiment) == ["gus opened 1 1 1 true"]
  })
}

test "only the teacher changes `due`, to the future, and nothing with it" {
  with_server(() => {
    room = new_classroom(["bo", "cy", "di"])
    (experiment, deleted) = (room.set_experiment(at("12:00")), room.set_experiment(at("12:00")))
    expect room.teacher.delete(deleted).status() == 204
    (before, good) = (room.experiments().body, due_body(at("14:00")))
    expect_error(room.teacher.patch(experiment, due_body(now() - 1m)), 400, "past_due")
    expect room.experiments().body == before

    for (client, path, body, status) in [
      (room.teacher, experiment[..], "\{}", 400),
      (room.teacher, experiment, `{"due":null}`, 400),
      (room.teacher, experiment, `{"due":"tomorrow"}`, 400),
      (room.teacher, experiment, `{"due":"2027-03-01T14:00:00.000Z","days":100}`, 400),
      (room.teacher, experiment, `{"due":"2027-03-01T14:00:00.000Z","name":"Light"}`, 400),
      (room.student("bo"), experiment, good, 403),
      (new_classroom([], teacher: "zed").teacher, experiment, good, 404),
      (room.teacher, deleted, good, 404),
    ] {
      expect client.patch(path, body).status() == status and room.experiments().body == before
    }
  })
}

test "a `due` in the past is refused even if no jar is running" {
  with_server(() => {
    has_students = each(false, true)
    room = new_classroom(["bo", "cy"].first_items(if has_students { 2 } else { 0 }))
    experiment = room.set_experiment(at("12:00"))
    if has_students {
      _ = room.jar("bo").sealed()
      wait_until("12:10")
      expect room.stage(room.jar("bo")) == "opened" and room.stage(room.jar("cy")) == "missed"
    }

    before = room.experiments().body
    expect_error(room.teacher.patch(experiment, due_body(now() - 1m)), 400, "past_due")
    expect room.experiments().body == before
  })
}

test "a new `due` leaves other experiments and other jars alone" {
  with_server(() => {
    room = new_classroom(["bo", "cy", "di"])
    (light, _) = (room.set_experiment(at("12:00")), room.set_experiment(at("12:00"), name: "Dark"))
    _ = room.give_jar("bo")
    dark = room.experiments().json_at("experiments.1")
    wait_to_seal_at("09:30")
    jars = room.jars("bo").map(jar => jar.sealed())
    wait_until("10:00")
    room.change_due(light, "14:00")
    expect room.experiments().json_at("experiments.1") == dark
    wait_until("13:00")
    expect room.stage(jars[1]) == "opened"
    room.expect_report(jars[1], hours: 60)
    expect jars[each(0, 2)].visit().status() == 200
  })
}

test "a later `due` brings back no jar that has ended, saved or not" {
  with_server(() => {
    room = new_classroom(["bo", "cy", "di"])
    experiment = room.set_experiment(at("12:00"))
    wait_to_seal_at("09:30")
    (bos, cys, dis) = (room.jar("bo").sealed(), room.jar("cy").sealed(), room.jar("di"))
    wait_until("10:30")
    expect cys.open().status() == 200
    is_saved = each(true, false)
    if not is_saved { set_disk_fault(:full) }
    wait_until("12:10")
    set_disk_fault(:ok)
    room.change_due(experiment, "15:00", ended_jars: 3)
    expect room.teacher.get(bos.path).status() == if is_saved { 200 } else { 503 }
    bos.expect_all_refused("opened")
    dis.expect_all_refused("missed")

    wait_until(each("14:00", "16:00"))
    room.expect_report(bos, hours: 60)
    room.expect_report(cys, hours: 24)
    expect room.standings(experiment)
      == ["bo opened 1 2 2 true", "cy opened 2 1 1 true", "di missed null null null null"]
  })
}

test "a student who missed it can be given a new jar, once it's due later" {
  with_server(() => {
    room = new_classroom()
    experiment = room.set_experiment(at("12:00"))
    wait_until("13:00")
    room.change_due(experiment, "15:00", ended_jars: 1)
    expect_error(room.give_in(experiment, "bo"), 409, "has_jar")
    expect room.teacher.delete(room.jar("bo").path).status() == 204
    expect room.give_in(experiment, "bo").status() == 201
    _ = room.jar("bo").sealed()
  })
}

test "if one jar is already past a new `due`, nobody gets it" {
  with_server(() => {
    room = new_classroom(["bo", "cy", "di"])
    experiment = room.set_experiment(at("12:00"))
    wait_to_seal_at("09:30")
    jars = [room.jar("bo").sealed(), room.jar("cy").sealed(), room.jar("di").sealed()]
    wait_until("11:00")
    expect jars[each(0..3)].by(room.teacher).visit().status() == 200
    move_clock(-1h)
    before = room.experiments().body
    expect_error(room.teacher.patch(experiment, due_body(at("10:30"))), 400, "past_due")
    expect room.experiments().body == before
    wait_until("12:01")
    for jar in jars { room.expect_report(jar, hours: 60) }
  })
}

test "whatever fails or races, the whole class has one `due`" {
  with_server(() => {
    room = new_classroom(["bo", "cy"])
    experiment = room.set_experiment(at("12:00"))
    wait_to_seal_at("09:30")
    jars = [room.jar("bo").sealed(), room.jar("cy").sealed()]
    dues = [at("11:00"), at("14:00")]
    replies = simulate(() => tasks.map_index(3, i => {
      if i == 2 { return jars[0].visit() }
      room.teacher.patch(experiment, due_body(dues[i]))
    }))

    if replies[..2].any(reply => reply.end is :status(200)) {
      expect room.experiments().text_at("experiments.0.due") != "2027-03-01T12:00:00.000Z"
    }

    // Every jar has to end at the `due` that the list shows.
    due = time.parse(room.experiments().text_at("experiments.0.due")) else panic("it isn't a time")
    wait(8h)
    for jar in jars {
      room.expect_report(jar, hours: (due - at("09:30")).ms() * 24 / 1h.ms())
    }
  })
}

test "a change that races with the old `due` saves every jar or none" {
  with_server(() => {
    room = new_classroom(["bo", "cy", "di"])
    experiment = room.set_experiment(at("12:00"))
    wait_to_seal_at("09:30")
    jars = [room.jar("bo").sealed(), room.jar("cy").sealed(), room.jar("di").sealed()]
    wait(at("12:00") - now() + each(-20ms, -2ms, -1ms, 0ms, 1ms, 20ms))
    changed = simulate(only: [], () => room.teacher.patch(experiment, due_body(at("14:00"))))
    expect changed.status() == 200
    wait(1m)
    hours = if room.stage(jars[0]) == "opened" { 60 } else { 108 }
    wait_until("14:01")
    for jar in jars { room.expect_report(jar, hours) }
  })
}

test "a change of `due` says how many jars it didn't reach" {
  with_server(() => {
    room = new_classroom(["bo", "cy", "di"])
    experiment = room.set_experiment(at("12:00"), days: 2)
    wait_to_seal_at("09:30")
    _ = room.jar("bo").sealed()
    wait_to_seal_at("10:00")
    cys = room.jar("cy").sealed()
    wait_until("10:15")
    room.change_due(experiment, "14:00", ended_jars: 0)
    wait_until("10:30")
    expect cys.open().status() == 200
    wait_until("11:00")
    room.change_due(experiment, "14:00", ended_jars: 1)
    wait_until("11:45")
    room.change_due(experiment, "14:00", ended_jars: 2)
    expect room.teacher.delete(cys.path).status() == 204
    room.change_due(experiment, "14:00", ended_jars: 1)
    expect not room.experiments().contains("ended_jars")
  })
}

// A jar that's sealed early has lived its days just after 11:00.
type Fate = left_empty | sealed_early | sealed_late | opened | thrown_away
type Fates = List<Fate> where it.size <= 4

// A student finds out whether the new `due` reached their jar by moving it, once the old has
// passed.
test "`ended_jars` is how many students find that the new `due` came too late" (
  fates: Fates,
  is_late: Bool,
  is_saved: Bool,
) {
  with_server(() => {
    names = ["bo", "cy", "di", "ed"].first_items(fates.size)
    room = new_classroom(names)
    experiment = room.set_experiment(at("11:15"), days: 2)
    jars = names.map(name => room.jar(name))
    _ = room.set_experiment(at("10:30"), name: "Dark")  // Its jars end too, and don't count.
    for i, fate in fates {
      if fate is :sealed_early | :opened { _ = jars[i].sealed() }
      if fate is :opened { expect jars[i].open().status() == 200 }
      if fate is :thrown_away { expect room.teacher.delete(jars[i].path).status() == 204 }
    }

    move_clock(1h)
    for i, fate in fates {
      if fate is :sealed_late { _ = jars[i].sealed() }
    }

    if not is_saved { set_disk_fault(:full) }
    move_clock(at(if is_late { "11:15" } else { "11:10" }) - now())
    wait(2m)
    set_disk_fault(:ok)
    wait(1s)  // The store looks for room once a second, and by now the job tries far less often.
    changed = room.teacher.patch(experiment, due_body(at("14:00")))

    move_clock(10m)
    moves = jars.map(jar => jar.move(:cupboard).status())
    expect moves.all(status => status is 200 | 404 | 409)
    expect changed.int_at("ended_jars") == moves.count(status => status == 409)
  })
}
