// The ticket's cases and more, on the real server with a simulated network, disk and clock.
import json
import tasks
import time
import server/scenarios { TestClient, checkpoint, kill, move_clock, set_disk_fault, start, wait }
import ./main { with_server }
import ./scenes/classroom { enroll, sign_up }
import ./samples { balanced, report_after }
import ./stock { Stock }
import ./window { Place }

data Student { client: TestClient, id: Text }

// Ann's class. `path` is the class's, and `students` is by name.
data Lab { ann: TestClient, path: Text, code: Text, students: Map<Text, Student> = Map() }

fn new_lab(names: [Str] = ["bo", "cy", "di", "ed", "flo"], teacher: Str = "ann") -> Lab {
  ann = sign_up(teacher)
  class = ann.post("/classes", `{"name":"Biology"}`)
  var lab = Lab { ann, path: "/classes/{class.text_at("id")}", code: class.text_at("code") }
  for name in names { lab.admit(name) }
  lab
}

fn Lab.admit(edit self, name: Str) {
  login = json.object().put("name", name).put("password", "a long password").finish()
  joined = scenarios.anonymous().post("/join", login)
  client = scenarios.as_user(name).with_login(joined)
  expect enroll(client, @code).status() == 201
  @students[name] = Student { client, id: joined.text_at("id") }
}

fn Lab.student(self, name: Str) -> Student { @students.get(name) else panic("there's no {name}") }
fn Lab.client(self, name: Str) -> TestClient { @student(name).client }

fn now() -> Moment { Moment.from_ms(checkpoint().at) }

fn Lab.try_to_set(
  self,
  due_in: Duration = 1h,
  days: Int = 100,
  speed: Int = 24,
) -> scenarios.Reply {
  body = json.object().put("name", "Light").put("due", now() + due_in)
  @ann.post("{@path}/experiments", body.put("days", days).put("speed", speed).finish())
}

// Returns the experiment's path.
fn Lab.set(self, due_in: Duration = 1h, days: Int = 100, speed: Int = 24) -> Text {
  "{@path}/experiments/{@try_to_set(due_in, days, speed).text_at("id")}"
}

fn Lab.count(self, what: Str) -> Int { @ann.get("{@path}/{what}?limit=200").int_at("{what}.size") }

// Gives a student a jar that isn't in any experiment.
fn Lab.give_own_jar(self, name: Str) -> Text {
  body = json.object().put("student", @student(name).id).finish()
  "{@path}/jars/{@ann.post("{@path}/jars", body).text_at("id")}"
}

// The path of the student's first jar.
fn Lab.jar(self, name: Str) -> Text {
  "{@path}/jars/{@client(name).get("{@path}/jars").text_at("jars.0.id")}"
}

// Stocks, places and seals the student's first jar, and returns its path.
fn Lab.seal(self, name: Str, stock: Stock = balanced, place: Place = :desk) -> Text {
  (client, jar) = (@client(name), @jar(name))
  expect client.patch("{jar}/stock", json.encode(stock)).status() == 200
  expect client.put("{jar}/place", json.object().put("place", place.name).finish()).status() == 200
  expect client.post("{jar}/seal", "").text_at("stage") == "sealed"
  jar
}

fn expect_error(reply: scenarios.Reply, status: Int, code: Str) {
  expect reply.status() == status and reply.text_at("error") == code
}

fn expect_all_refused(client: TestClient, jar: Str, code: Str) {
  expect_error(client.patch("{jar}/stock", `{"nitrate":1}`), 409, code)
  expect_error(client.put("{jar}/place", `{"place":"cupboard"}`), 409, code)
  for action in ["seal", "visit", "open"] {
    expect_error(client.post("{jar}/{action}", ""), 409, code)
  }
}

// Expects the report of the usual stock on the desk, which its student opened after `hours`.
fn Lab.expect_report(self, jar: Str, hours: Int) {
  expect @ann.get("{jar}/report").body == json.encode(report_after(balanced, hours * 1h))
}

fn Lab.give(self, experiment: Str, name: Str) -> scenarios.Reply {
  @ann.post("{experiment}/jars", json.object().put("student", @student(name).id).finish())
}

// Each row's name, stage, rank, web_days, days_sealed and is_web_alive.
fn Lab.standings(self, experiment: Str) -> List<Text> {
  results = @ann.get("{experiment}/results")
  List.filled_by(results.int_at("rows.size"), at => {
    ["name", "stage", "rank", "web_days", "days_sealed", "is_web_alive"]
      .map(field => results.json_at("rows.{at}.{field}").replace(`"`, ""))
      .join(" ")
  })
}

// A time on the day that a scene starts, which is just after 09:00.
fn at(clock: Str) -> Moment {
  time.parse("2027-03-01T{clock}:00Z") else panic("it isn't a time")
}

fn wait_until(clock: Str) { wait(at(clock) - now()) }

// Requests take a few ms, and a jar that's sealed that late would live one whole hour less.
fn wait_to_seal_at(clock: Str) { wait(at(clock) - now() - 1s) }

fn due_body(due: Moment) -> Text { json.object().put("due", due).finish() }

fn Lab.set_for(self, clock: Str, days: Int = 100, name: Str = "Light") -> Text {
  body = json.object().put("name", name).put("due", at(clock)).put("days", days).finish()
  "{@path}/experiments/{@ann.post("{@path}/experiments", body).text_at("id")}"
}

fn Lab.list(self) -> scenarios.Reply { @ann.get("{@path}/experiments") }

// Changes the first experiment's `due`, and expects the list to show that and nothing else. The
// answer is the same, with `ended_jars`.
fn Lab.change_due(self, experiment: Str, clock: Str, ended_jars: Int = 0) {
  (before, changed) = (@list(), @ann.patch(experiment, due_body(at(clock))))
  listed = @list().json_at("experiments.0")
  expect changed.status() == 200
  expect changed.body == listed.trim_suffix("}") + `,"ended_jars":` + "{ended_jars}}"
  expect changed.text_at("due") == "2027-03-01T{clock}:00.000Z"
  old_due = before.text_at("experiments.0.due")
  expect listed == before.json_at("experiments.0").replace(old_due, changed.text_at("due"))
}

fn Lab.stage(self, jar: Str) -> Text { @ann.get(jar).text_at("stage") }

test "with a later `due`, jars live on and can still be sealed" with scenarios {
  with_server(() => {
    lab = new_lab(["bo", "cy", "di"])
    experiment = lab.set_for("12:00")
    wait_to_seal_at("09:30")
    (bos, dis) = (lab.seal("bo"), lab.jar("di"))
    expect lab.client("di").patch("{dis}/stock", json.encode(balanced)).status() == 200
    wait_until("11:00")
    lab.change_due(experiment, "14:00")

    wait_to_seal_at("13:00")
    expect lab.client("di").post("{dis}/seal", "").status() == 200
    wait_until("13:00")
    seen = lab.client("bo").post("{bos}/visit", "")
    expect seen.int_at("day") == 4 and seen.text_at("time") == "18:00"
    expect seen.int_at("cloudiness") == 43
    expect seen.json_at("animals")
      == `[{"species":"water_fleas","count":9},{"species":"ramshorn_snails","count":2}]`

    wait_until("14:01")
    lab.expect_report(bos, hours: 108)
    lab.expect_report(dis, hours: 24)
    expect lab.standings(experiment)
      == ["bo opened 1 4 4 true", "di opened 2 1 1 true", "cy missed null null null null"]
  })
}

test "with an earlier `due`, jars end then, even if the server is down" with scenarios {
  with_server(() => {
    lab = new_lab(["bo", "cy", "di"])
    experiment = lab.set(due_in: 24h * 7)
    wait_to_seal_at("09:30")
    jar = lab.seal("bo")
    wait_until("10:00")
    lab.change_due(experiment, "11:00")
    if each(true, false) {
      wait_until("10:30")
      scenarios.power_loss()
      wait_until("15:00")
      start([])
      wait(1s)
    } else {
      wait_until("11:01")
    }

    expect lab.list().text_at("experiments.0.due") == "2027-03-01T11:00:00.000Z"
    lab.expect_report(jar, hours: 36)
    expect lab.standings(experiment)
      == ["bo opened 1 1 1 true", "cy missed null null null null", "di missed null null null null"]
  })
}

test "`due` can be changed again and again, and `days` still limits a jar" with scenarios {
  with_server(() => {
    lab = new_lab(["bo", "cy", "di"])
    experiment = lab.set_for("11:00", days: 2)
    wait_to_seal_at("09:30")
    jar = lab.seal("bo")
    wait_until("10:00")
    for clock in ["10:45", "18:00", "18:00"] { lab.change_due(experiment, clock) }
    wait_until("11:15")
    expect lab.client("bo").post("{jar}/visit", "").status() == 200
    wait_until("11:31")
    lab.expect_report(jar, hours: 48)
    expect lab.ann.get(jar).int_at("web_days") == 2
    wait_until("17:00")
    expect lab.stage(lab.jar("cy")) == "stocking"
  })
}

test "a new `due` after the old one has passed lets a latecomer in" with scenarios {
  with_server(() => {
    var lab = new_lab([])
    experiment = lab.set_for("12:00")
    wait_until("13:00")
    lab.admit("gus")
    expect_error(lab.give(experiment, "gus"), 409, "past_due")
    lab.change_due(experiment, "15:00")
    expect lab.give(experiment, "gus").status() == 201
    wait_to_seal_at("14:00")
    jar = lab.seal("gus")
    wait_until("15:01")
    lab.expect_report(jar, hours: 24)
    expect lab.standings(experiment) == ["gus opened 1 1 1 true"]
  })
}

test "only the teacher changes `due`, to the future, and nothing with it" with scenarios {
  with_server(() => {
    lab = new_lab(["bo", "cy", "di"])
    (experiment, deleted) = (lab.set_for("12:00"), lab.set_for("12:00"))
    expect lab.ann.delete(deleted).status() == 204
    (before, good) = (lab.list().body, due_body(at("14:00")))
    expect_error(lab.ann.patch(experiment, due_body(now() - 1m)), 400, "past_due")
    expect lab.list().body == before

    for (client, path, body, status) in [
      (lab.ann, experiment[..], "\{}", 400),
      (lab.ann, experiment, `{"due":null}`, 400),
      (lab.ann, experiment, `{"due":"tomorrow"}`, 400),
      (lab.ann, experiment, `{"due":"2027-03-01T14:00:00.000Z","days":100}`, 400),
      (lab.ann, experiment, `{"due":"2027-03-01T14:00:00.000Z","name":"Light"}`, 400),
      (lab.client("bo"), experiment, good, 403),
      (new_lab([], teacher: "zed").ann, experiment, good, 404),
      (lab.ann, deleted, good, 404),
    ] {
      expect client.patch(path, body).status() == status and lab.list().body == before
    }
  })
}

test "a `due` in the past is refused even if no jar is running" with scenarios {
  with_server(() => {
    has_students = each(false, true)
    lab = new_lab(["bo", "cy"].first_items(if has_students { 2 } else { 0 }))
    experiment = lab.set_for("12:00")
    if has_students {
      _ = lab.seal("bo")
      wait_until("12:10")
      expect lab.stage(lab.jar("bo")) == "opened" and lab.stage(lab.jar("cy")) == "missed"
    }

    before = lab.list().body
    expect_error(lab.ann.patch(experiment, due_body(now() - 1m)), 400, "past_due")
    expect lab.list().body == before
  })
}

test "a new `due` leaves other experiments and other jars alone" with scenarios {
  with_server(() => {
    lab = new_lab(["bo", "cy", "di"])
    (light, _) = (lab.set_for("12:00"), lab.set_for("12:00", name: "Dark"))
    _ = lab.give_own_jar("bo")
    (bo, dark) = (lab.client("bo"), lab.list().json_at("experiments.1"))
    jars =
      List.filled_by(3, i => "{lab.path}/jars/{bo.get("{lab.path}/jars").text_at("jars.{i}.id")}")
    wait_to_seal_at("09:30")
    for jar in jars {
      expect bo.patch("{jar}/stock", json.encode(balanced)).status() == 200
      expect bo.post("{jar}/seal", "").status() == 200
    }

    wait_until("10:00")
    lab.change_due(light, "14:00")
    expect lab.list().json_at("experiments.1") == dark
    wait_until("13:00")
    expect lab.stage(jars[1]) == "opened"
    lab.expect_report(jars[1], hours: 60)
    expect bo.post("{jars[each(0, 2)]}/visit", "").status() == 200
  })
}

test "a later `due` brings back no jar that has ended, saved or not" with scenarios {
  with_server(() => {
    lab = new_lab(["bo", "cy", "di"])
    experiment = lab.set_for("12:00")
    wait_to_seal_at("09:30")
    (bos, cys, dis) = (lab.seal("bo"), lab.seal("cy"), lab.jar("di"))
    wait_until("10:30")
    expect lab.client("cy").post("{cys}/open", "").status() == 200
    is_saved = each(true, false)
    if not is_saved { set_disk_fault(:full) }
    wait_until("12:10")
    set_disk_fault(:ok)
    lab.change_due(experiment, "15:00", ended_jars: 3)
    expect lab.ann.get(bos).status() == if is_saved { 200 } else { 503 }
    expect_all_refused(lab.client("bo"), bos, "opened")
    expect_all_refused(lab.client("di"), dis, "missed")

    wait_until(each("14:00", "16:00"))
    lab.expect_report(bos, hours: 60)
    lab.expect_report(cys, hours: 24)
    expect lab.standings(experiment)
      == ["bo opened 1 2 2 true", "cy opened 2 1 1 true", "di missed null null null null"]
  })
}

test "a student who missed it can be given a new jar, once it's due later" with scenarios {
  with_server(() => {
    lab = new_lab(["bo"])
    experiment = lab.set_for("12:00")
    wait_until("13:00")
    lab.change_due(experiment, "15:00", ended_jars: 1)
    expect_error(lab.give(experiment, "bo"), 409, "has_jar")
    expect lab.ann.delete(lab.jar("bo")).status() == 204
    expect lab.give(experiment, "bo").status() == 201
    _ = lab.seal("bo")
  })
}

test "if one jar is already past a new `due`, nobody gets it" with scenarios {
  with_server(() => {
    lab = new_lab(["bo", "cy", "di"])
    experiment = lab.set_for("12:00")
    wait_to_seal_at("09:30")
    jars = [lab.seal("bo"), lab.seal("cy"), lab.seal("di")]
    wait_until("11:00")
    expect lab.ann.post("{jars[each(0..3)]}/visit", "").status() == 200
    move_clock(-1h)
    before = lab.list().body
    expect_error(lab.ann.patch(experiment, due_body(at("10:30"))), 400, "past_due")
    expect lab.list().body == before
    wait_until("12:01")
    for jar in jars { lab.expect_report(jar, hours: 60) }
  })
}

// Every jar was sealed at 09:30, and has to end at the `due` that the list shows.
fn Lab.expect_all_to_end_as_listed(self, jars: [Text]) {
  due = time.parse(@list().text_at("experiments.0.due")) else panic("it isn't a time")
  wait(8h)
  for jar in jars {
    @expect_report(jar, hours: (due - at("09:30")).ms() * 24 / 1h.ms())
  }
}

test "whatever fails or races, the whole class has one `due`" with scenarios {
  with_server(() => {
    lab = new_lab(["bo", "cy"])
    experiment = lab.set_for("12:00")
    wait_to_seal_at("09:30")
    jars = [lab.seal("bo"), lab.seal("cy")]
    dues = [at("11:00"), at("14:00")]
    replies = simulate(() => tasks.map_index(3, i => {
      if i == 2 { return lab.client("bo").post("{jars[0]}/visit", "") }
      lab.ann.patch(experiment, due_body(dues[i]))
    }))

    if replies[..2].any(reply => reply.end is :status(200)) {
      expect lab.list().text_at("experiments.0.due") != "2027-03-01T12:00:00.000Z"
    }

    lab.expect_all_to_end_as_listed(jars)
  })
}

test "a change that races with the old `due` saves every jar or none" with scenarios {
  with_server(() => {
    lab = new_lab(["bo", "cy", "di"])
    experiment = lab.set_for("12:00")
    wait_to_seal_at("09:30")
    jars = [lab.seal("bo"), lab.seal("cy"), lab.seal("di")]
    wait(at("12:00") - now() + each(-20ms, -2ms, -1ms, 0ms, 1ms, 20ms))
    changed = simulate(only: [], () => lab.ann.patch(experiment, due_body(at("14:00"))))
    expect changed.status() == 200
    wait(1m)
    hours = if lab.stage(jars[0]) == "opened" { 60 } else { 108 }
    wait_until("14:01")
    for jar in jars { lab.expect_report(jar, hours) }
  })
}

// In two liters on the bookshelf, this is still alive after ten years.
const long_lived = Stock { ..balanced, carbonate: 100, nitrate: 100 }

data OwnJar { client: TestClient, path: Text }

// Each student seals a jar outside any experiment, which is ten years old ten seconds later.
fn Lab.seal_ten_year_jars(self) -> List<OwnJar> {
  @students.values().map(student => {
    body = json.object().put("student", student.id).put("speed", 31_536_000)
    given = @ann.post("{@path}/jars", body.put("choice", long_lived).finish())
    (client, path) = (student.client, "{@path}/jars/{given.text_at("id")}")
    expect client.patch("{path}/stock", json.encode(long_lived)).status() == 200
    expect client.put("{path}/place", `{"place":"bookshelf"}`).status() == 200
    expect client.post("{path}/seal", "").status() == 200
    OwnJar { client, path }
  })
}

type Rush = open | visit | move

fn OwnJar.join(self, rush: Rush) -> scenarios.Reply {
  if rush is :move { return @client.put("{@path}/place", `{"place":"desk"}`) }
  @client.post("{@path}/{rush.name}", "")
}

// Runs `meanwhile` while a crowd is at its jars. Work takes no time in a scene, so a slow disk
// keeps them waiting for their turns. test/rush.stet has the real timing.
fn during_rush(crowd: [OwnJar], rush: Rush, meanwhile: fn()) {
  set_disk_fault(:slow(300ms))
  (_, statuses) = tasks.all(
    () => {
      wait(100ms)
      meanwhile()
    },
    () => tasks.map(crowd, jar => jar.join(rush).status()),
  )

  set_disk_fault(:ok)
  expect statuses.all(status => status == 200)
}

const crowd_names: List<Str> = ["gus", "hal", "ida", "jo", "kit"]

// Bo seals his jar at 09:30, and Cy stocks his. Returns their paths.
fn Lab.seal_bo_and_stock_cy(self) -> (Text, Text) {
  wait_to_seal_at("09:30")
  (bos, cys) = (@seal("bo"), @jar("cy"))
  expect @client("cy").patch("{cys}/stock", json.encode(balanced)).status() == 200
  (bos, cys)
}

test "a seal and a new `due` count while another class is busy" with scenarios {
  set_time_limit(120s)
  with_server(() => {
    lab = new_lab(["bo", "cy", "di"])
    crowd = new_lab(crowd_names, teacher: "zed").seal_ten_year_jars()
    experiment = lab.set_for("12:00")
    (bos, cys) = lab.seal_bo_and_stock_cy()
    wait(at("12:00") - now() - 5s)
    during_rush(crowd, each(Rush.all), () => {
      expect lab.client("cy").post("{cys}/seal", "").status() == 200
      expect lab.client("bo").post("{bos}/visit", "").status() == 200
      lab.change_due(experiment, "13:00")
    })

    wait_until("12:30")
    expect lab.stage(bos) == "sealed" and lab.stage(cys) == "sealed"
    wait_until("13:01")
    lab.expect_report(bos, hours: 84)
    lab.expect_report(cys, hours: 24)
    expect lab.standings(experiment)
      == ["bo opened 1 3 3 true", "cy opened 2 1 1 true", "di missed null null null null"]
  })
}

test "a jar can be placed and sealed ahead of its own class's crowd" with scenarios {
  set_time_limit(120s)
  with_server(() => {
    lab = new_lab(["cy"] + crowd_names + ["lu", "mo", "ned", "oz"])
    experiment = lab.set_for("12:00")
    (crowd, cys) = (lab.seal_ten_year_jars(), lab.jar("cy"))
    expect lab.client("cy").patch("{cys}/stock", json.encode(balanced)).status() == 200
    wait(at("12:00") - now() - 1.3s)
    during_rush(crowd, :visit, () => {
      expect lab.client("cy").put("{cys}/place", `{"place":"desk"}`).status() == 200
      expect lab.client("cy").post("{cys}/seal", "").status() == 200
    })

    wait_until("12:01")
    standings = lab.standings(experiment)
    expect standings[0] == "cy opened 1 0 0 true"
    expect standings.count(row => row.contains(" missed ")) == 9
  })
}

test "a seal and a new `due` that are sent late revive no jar, busy or not" with scenarios {
  set_time_limit(120s)
  with_server(() => {
    lab = new_lab(["bo", "cy", "di"])
    crowd = new_lab(crowd_names, teacher: "zed").seal_ten_year_jars()
    experiment = lab.set_for("12:00")
    (bos, cys) = lab.seal_bo_and_stock_cy()
    wait_until("12:00")
    during_rush(crowd[..each(0, crowd.size)], :open, () => {
      expect_error(lab.client("cy").post("{cys}/seal", ""), 409, "missed")
      lab.change_due(experiment, "13:00", ended_jars: 3)
    })

    wait_until("13:01")
    lab.expect_report(bos, hours: 60)
    expect lab.standings(experiment)
      == ["bo opened 1 2 2 true", "cy missed null null null null", "di missed null null null null"]
  })
}

test "an opening that has waited a minute is refused, and can be sent again" with scenarios {
  set_time_limit(120s)
  with_server(() => {
    crowd = new_lab(crowd_names).seal_ten_year_jars()
    wait(11s)
    set_disk_fault(:slow(70s))
    replies = tasks.map(crowd, jar => {
      OwnJar { ..jar, client: jar.client.with_timeout(5m) }.join(:open)
    })

    set_disk_fault(:ok)
    expect replies.map(reply => reply.status()).sorted() == [200, 200, 503, 503, 503]
    for i, reply in replies {
      if reply.status() == 200 { continue }
      expect_error(reply, 503, "busy")
      expect crowd[i].join(:open).status() == 200
    }
  })
}

fn Lab.seat(self, name: Str) -> Text { "{@path}/students/{@student(name).id}" }
fn Lab.leave(self, name: Str) -> scenarios.Reply { @client(name).delete(@seat(name)) }

test "a student can't wipe out a result by leaving" with scenarios {
  with_server(() => {
    lab = new_lab(["bo", "cy", "di"])
    experiment = lab.set(speed: 31_536_000)
    (_, cys) = (lab.seal("bo"), lab.seal("cy", place: :cupboard))
    wait(1s)
    stocking = "di stocking null null null null"
    expect lab.standings(experiment)
      == ["bo opened 1 100 100 true", "cy opened 2 23 100 false", stocking]

    pages: List<Text> = ["{experiment}/results", "{cys}/report", "/classes"]
    before = pages.map(page => lab.ann.get(page).body)
    expect_error(lab.leave("cy"), 409, "in_experiment")
    wait(1m)
    expect pages.map(page => lab.ann.get(page).body) == before

    expect lab.ann.delete(lab.seat("cy")).status() == 204
    expect lab.client("bo").delete("/me").status() == 204
    wait(1m)
    expect lab.standings(experiment) == [stocking] and lab.count("jars") == 1
  })
}

test "a student whose jar is sealed can leave once the teacher has taken it" with scenarios {
  with_server(() => {
    lab = new_lab(["bo"])
    experiment = lab.set()
    jar = lab.seal("bo")
    _ = (lab.set(), lab.give_own_jar("bo"))
    expect_error(lab.leave("bo"), 409, "in_experiment")
    expect lab.stage(jar) == "sealed" and lab.count("jars") == 3
    expect lab.ann.delete(each(jar, experiment)).status() == 204
    expect lab.leave("bo").status() == 204
  })
}

test "other jars don't stop a student from leaving" with scenarios {
  with_server(() => {
    lab = new_lab(["bo", "cy", "di"])
    _ = lab.give_own_jar("cy")
    _ = lab.seal("cy")
    _ = lab.set_for("12:00")
    _ = lab.seal("bo")
    cy = lab.client("cy")
    stocked = cy.get("{lab.path}/jars").text_at("jars.1.id")
    expect cy.patch("{lab.path}/jars/{stocked}/stock", json.encode(balanced)).status() == 200

    other = Lab { ..new_lab([], teacher: "zed"), students: lab.students }
    expect enroll(cy, other.code).status() == 201
    _ = other.set()
    elsewhere = other.seal("cy")
    expect lab.leave("cy").status() == 204 and other.stage(elsewhere) == "sealed"

    wait_until("12:01")
    expect lab.stage(lab.jar("di")) == "missed" and lab.leave("di").status() == 204
  })
}

test "a student can't leave while their result is being worked out" with scenarios {
  with_server(() => {
    lab = new_lab(["bo"])
    _ = lab.set(due_in: 61s, speed: 1_440)
    jar = lab.seal("bo")
    set_disk_fault(:full)
    wait(2m)
    set_disk_fault(:ok)
    expect_error(lab.leave("bo"), 409, "in_experiment")
    expect_error(lab.ann.get(jar), 503, "not_ready")
  })
}

test "of a seal and a leaving that race, just one goes through" with scenarios {
  with_server(() => {
    lab = new_lab(["bo"])
    _ = lab.set()
    (bo, jar) = (lab.client("bo"), lab.jar("bo"))
    expect bo.patch("{jar}/stock", json.encode(balanced)).status() == 200
    statuses = simulate(only: [], () => {
      tasks.all(() => bo.post("{jar}/seal", "").status(), () => lab.leave("bo").status())
    })

    expect statuses == (200, 409) or statuses == (404, 204)
    expect lab.count("jars") == if statuses.0 == 200 { 1 } else { 0 }
  })
}

test "a change of `due` says how many jars it didn't reach" with scenarios {
  with_server(() => {
    lab = new_lab(["bo", "cy", "di"])
    experiment = lab.set_for("12:00", days: 2)
    wait_to_seal_at("09:30")
    _ = lab.seal("bo")
    wait_to_seal_at("10:00")
    cys = lab.seal("cy")
    wait_until("10:15")
    lab.change_due(experiment, "14:00", ended_jars: 0)
    wait_until("10:30")
    expect lab.client("cy").post("{cys}/open", "").status() == 200
    wait_until("11:00")
    lab.change_due(experiment, "14:00", ended_jars: 1)
    wait_until("11:45")
    lab.change_due(experiment, "14:00", ended_jars: 2)
    expect lab.ann.delete(cys).status() == 204
    lab.change_due(experiment, "14:00", ended_jars: 1)
    expect not lab.list().contains("ended_jars")
  })
}

// A jar that's sealed early has lived its days just after 11:00.
type Fate = left_empty | sealed_early | sealed_late | opened | thrown_away
type Fates = List<Fate> where it.size <= 4

// A student finds out whether the new `due` reached their jar by moving it, once the old has
// passed.
test "`ended_jars` is how many students find that the new `due` came too late" (
  fates: Fates,
  is_late: Bool,
  is_saved: Bool,
) with scenarios {
  with_server(() => {
    names = ["bo", "cy", "di", "ed"].first_items(fates.size)
    lab = new_lab(names)
    experiment = lab.set_for("11:15", days: 2)
    _ = lab.set_for("10:30", name: "Dark")  // Its jars end too, and don't count.
    jars = names.map(name => lab.jar(name))
    for i, fate in fates {
      if fate is :sealed_early | :opened { _ = lab.seal(names[i]) }
      if fate is :opened {
        expect lab.client(names[i]).post("{jars[i]}/open", "").status() == 200
      }

      if fate is :thrown_away { expect lab.ann.delete(jars[i]).status() == 204 }
    }

    move_clock(1h)
    for i, fate in fates {
      if fate is :sealed_late { _ = lab.seal(names[i]) }
    }

    if not is_saved { set_disk_fault(:full) }
    move_clock(at(if is_late { "11:15" } else { "11:10" }) - now())
    wait(2m)
    set_disk_fault(:ok)
    wait(1s)  // The store looks for room once a second, and by now the job tries far less often.
    changed = lab.ann.patch(experiment, due_body(at("14:00")))

    move_clock(10m)
    moves = List.filled_by(names.size, i => {
      lab.client(names[i]).put("{jars[i]}/place", `{"place":"cupboard"}`).status()
    })

    expect moves.all(status => status is 200 | 404 | 409)
    expect changed.int_at("ended_jars") == moves.count(status => status == 409)
  })
}
