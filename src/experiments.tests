// The ticket's cases and more, on the real server with a simulated network, disk and clock.
import json
import tasks
import server/scenarios { TestClient, set_disk_fault, wait }
import ./main { with_server }
import ./scenes/classroom { at, due_body, enroll, now, sign_up, wait_to_seal_at, wait_until }
import ./samples { balanced, report_after }
import ./stock { Stock }
import ./window { Place }

data Student { client: TestClient, id: Text }

// Ann's class. `path` is the class's, and `students` is by name.
data Lab { ann: TestClient, path: Text, code: Text, students: Map<Text, Student> = Map() }

fn new_lab(names: [Str] = ["bo", "cy", "di", "ed", "flo"], teacher: Str = "ann") -> Lab {
  ann = sign_up(teacher)
  class = ann.post("/classes", `{"name":"Biology"}`)
  var lab = Lab { ann, path: "/classes/{class.text_at("id")}", code: class.text_at("code") }
  for name in names { lab.admit(name) }
  lab
}

fn Lab.admit(edit self, name: Str) {
  login = json.object().put("name", name).put("password", "a long password").finish()
  joined = scenarios.anonymous().post("/join", login)
  client = scenarios.as_user(name).with_login(joined)
  expect enroll(client, @code).status() == 201
  @students[name] = Student { client, id: joined.text_at("id") }
}

fn Lab.student(self, name: Str) -> Student { @students.get(name) else panic("there's no {name}") }
fn Lab.client(self, name: Str) -> TestClient { @student(name).client }

fn Lab.try_to_set(
  self,
  due_in: Duration = 1h,
  days: Int = 100,
  speed: Int = 24,
) -> scenarios.Reply {
  body = json.object().put("name", "Light").put("due", now() + due_in)
  @ann.post("{@path}/experiments", body.put("days", days).put("speed", speed).finish())
}

// Returns the experiment's path.
fn Lab.set(self, due_in: Duration = 1h, days: Int = 100, speed: Int = 24) -> Text {
  "{@path}/experiments/{@try_to_set(due_in, days, speed).text_at("id")}"
}

fn Lab.count(self, what: Str) -> Int { @ann.get("{@path}/{what}?limit=200").int_at("{what}.size") }

// Gives a student a jar that isn't in any experiment.
fn Lab.give_own_jar(self, name: Str) -> Text {
  body = json.object().put("student", @student(name).id).finish()
  "{@path}/jars/{@ann.post("{@path}/jars", body).text_at("id")}"
}

// The path of the student's first jar.
fn Lab.jar(self, name: Str) -> Text {
  "{@path}/jars/{@client(name).get("{@path}/jars").text_at("jars.0.id")}"
}

// Stocks, places and seals the student's first jar, and returns its path.
fn Lab.seal(self, name: Str, stock: Stock = balanced, place: Place = :desk) -> Text {
  (client, jar) = (@client(name), @jar(name))
  expect client.patch("{jar}/stock", json.encode(stock)).status() == 200
  expect client.put("{jar}/place", json.object().put("place", place.name).finish()).status() == 200
  expect client.post("{jar}/seal", "").text_at("stage") == "sealed"
  jar
}

fn expect_error(reply: scenarios.Reply, status: Int, code: Str) {
  expect reply.status() == status and reply.text_at("error") == code
}

// Expects the report of the usual stock on the desk, which its student opened after `hours`.
fn Lab.expect_report(self, jar: Str, hours: Int) {
  expect @ann.get("{jar}/report").body == json.encode(report_after(balanced, hours * 1h))
}

// Each row's name, stage, rank, web_days, days_sealed and is_web_alive.
fn Lab.standings(self, experiment: Str) -> List<Text> {
  results = @ann.get("{experiment}/results")
  List.filled_by(results.int_at("rows.size"), at => {
    ["name", "stage", "rank", "web_days", "days_sealed", "is_web_alive"]
      .map(field => results.json_at("rows.{at}.{field}").replace(`"`, ""))
      .join(" ")
  })
}

fn Lab.set_for(self, clock: Str, days: Int = 100, name: Str = "Light") -> Text {
  body = json.object().put("name", name).put("due", at(clock)).put("days", days).finish()
  "{@path}/experiments/{@ann.post("{@path}/experiments", body).text_at("id")}"
}

fn Lab.list(self) -> scenarios.Reply { @ann.get("{@path}/experiments") }

// Changes the first experiment's `due`, and expects the list to show that and nothing else. The
// answer is the same, with `ended_jars`.
fn Lab.change_due(self, experiment: Str, clock: Str, ended_jars: Int = 0) {
  (before, changed) = (@list(), @ann.patch(experiment, due_body(at(clock))))
  listed = @list().json_at("experiments.0")
  expect changed.status() == 200
  expect changed.body == listed.trim_suffix("}") + `,"ended_jars":` + "{ended_jars}}"
  expect changed.text_at("due") == "2027-03-01T{clock}:00.000Z"
  old_due = before.text_at("experiments.0.due")
  expect listed == before.json_at("experiments.0").replace(old_due, changed.text_at("due"))
}

fn Lab.stage(self, jar: Str) -> Text { @ann.get(jar).text_at("stage") }

// In two liters on the bookshelf, this is still alive after ten years.
const long_lived = Stock { ..balanced, carbonate: 100, nitrate: 100 }

data OwnJar { client: TestClient, path: Text }

// Each student seals a jar outside any experiment, which is ten years old ten seconds later.
fn Lab.seal_ten_year_jars(self) -> List<OwnJar> {
  @students.values().map(student => {
    body = json.object().put("student", student.id).put("speed", 31_536_000)
    given = @ann.post("{@path}/jars", body.put("choice", long_lived).finish())
    (client, path) = (student.client, "{@path}/jars/{given.text_at("id")}")
    expect client.patch("{path}/stock", json.encode(long_lived)).status() == 200
    expect client.put("{path}/place", `{"place":"bookshelf"}`).status() == 200
    expect client.post("{path}/seal", "").status() == 200
    OwnJar { client, path }
  })
}

type Rush = open | visit | move

fn OwnJar.join(self, rush: Rush) -> scenarios.Reply {
  if rush is :move { return @client.put("{@path}/place", `{"place":"desk"}`) }
  @client.post("{@path}/{rush.name}", "")
}

// Runs `meanwhile` while a crowd is at its jars. Work takes no time in a scene, so a slow disk
// keeps them waiting for their turns. test/rush.stet has the real timing.
fn during_rush(crowd: [OwnJar], rush: Rush, meanwhile: fn()) {
  set_disk_fault(:slow(300ms))
  (_, statuses) = tasks.all(
    () => {
      wait(100ms)
      meanwhile()
    },
    () => tasks.map(crowd, jar => jar.join(rush).status()),
  )

  set_disk_fault(:ok)
  expect statuses.all(status => status == 200)
}

const crowd_names: List<Str> = ["gus", "hal", "ida", "jo", "kit"]

// Bo seals his jar at 09:30, and Cy stocks his. Returns their paths.
fn Lab.seal_bo_and_stock_cy(self) -> (Text, Text) {
  wait_to_seal_at("09:30")
  (bos, cys) = (@seal("bo"), @jar("cy"))
  expect @client("cy").patch("{cys}/stock", json.encode(balanced)).status() == 200
  (bos, cys)
}

test "a seal and a new `due` count while another class is busy" with scenarios {
  set_time_limit(120s)
  with_server(() => {
    lab = new_lab(["bo", "cy", "di"])
    crowd = new_lab(crowd_names, teacher: "zed").seal_ten_year_jars()
    experiment = lab.set_for("12:00")
    (bos, cys) = lab.seal_bo_and_stock_cy()
    wait(at("12:00") - now() - 5s)
    during_rush(crowd, each(Rush.all), () => {
      expect lab.client("cy").post("{cys}/seal", "").status() == 200
      expect lab.client("bo").post("{bos}/visit", "").status() == 200
      lab.change_due(experiment, "13:00")
    })

    wait_until("12:30")
    expect lab.stage(bos) == "sealed" and lab.stage(cys) == "sealed"
    wait_until("13:01")
    lab.expect_report(bos, hours: 84)
    lab.expect_report(cys, hours: 24)
    expect lab.standings(experiment)
      == ["bo opened 1 3 3 true", "cy opened 2 1 1 true", "di missed null null null null"]
  })
}

test "a jar can be placed and sealed ahead of its own class's crowd" with scenarios {
  set_time_limit(120s)
  with_server(() => {
    lab = new_lab(["cy"] + crowd_names + ["lu", "mo", "ned", "oz"])
    experiment = lab.set_for("12:00")
    (crowd, cys) = (lab.seal_ten_year_jars(), lab.jar("cy"))
    expect lab.client("cy").patch("{cys}/stock", json.encode(balanced)).status() == 200
    wait(at("12:00") - now() - 1.3s)
    during_rush(crowd, :visit, () => {
      expect lab.client("cy").put("{cys}/place", `{"place":"desk"}`).status() == 200
      expect lab.client("cy").post("{cys}/seal", "").status() == 200
    })

    wait_until("12:01")
    standings = lab.standings(experiment)
    expect standings[0] == "cy opened 1 0 0 true"
    expect standings.count(row => row.contains(" missed ")) == 9
  })
}

test "a seal and a new `due` that are sent late revive no jar, busy or not" with scenarios {
  set_time_limit(120s)
  with_server(() => {
    lab = new_lab(["bo", "cy", "di"])
    crowd = new_lab(crowd_names, teacher: "zed").seal_ten_year_jars()
    experiment = lab.set_for("12:00")
    (bos, cys) = lab.seal_bo_and_stock_cy()
    wait_until("12:00")
    during_rush(crowd[..each(0, crowd.size)], :open, () => {
      expect_error(lab.client("cy").post("{cys}/seal", ""), 409, "missed")
      lab.change_due(experiment, "13:00", ended_jars: 3)
    })

    wait_until("13:01")
    lab.expect_report(bos, hours: 60)
    expect lab.standings(experiment)
      == ["bo opened 1 2 2 true", "cy missed null null null null", "di missed null null null null"]
  })
}

test "an opening that has waited a minute is refused, and can be sent again" with scenarios {
  set_time_limit(120s)
  with_server(() => {
    crowd = new_lab(crowd_names).seal_ten_year_jars()
    wait(11s)
    set_disk_fault(:slow(70s))
    replies = tasks.map(crowd, jar => {
      OwnJar { ..jar, client: jar.client.with_timeout(5m) }.join(:open)
    })

    set_disk_fault(:ok)
    expect replies.map(reply => reply.status()).sorted() == [200, 200, 503, 503, 503]
    for i, reply in replies {
      if reply.status() == 200 { continue }
      expect_error(reply, 503, "busy")
      expect crowd[i].join(:open).status() == 200
    }
  })
}

fn Lab.seat(self, name: Str) -> Text { "{@path}/students/{@student(name).id}" }
fn Lab.leave(self, name: Str) -> scenarios.Reply { @client(name).delete(@seat(name)) }

test "a student can't wipe out a result by leaving" with scenarios {
  with_server(() => {
    lab = new_lab(["bo", "cy", "di"])
    experiment = lab.set(speed: 31_536_000)
    (_, cys) = (lab.seal("bo"), lab.seal("cy", place: :cupboard))
    wait(1s)
    stocking = "di stocking null null null null"
    expect lab.standings(experiment)
      == ["bo opened 1 100 100 true", "cy opened 2 23 100 false", stocking]

    pages: List<Text> = ["{experiment}/results", "{cys}/report", "/classes"]
    before = pages.map(page => lab.ann.get(page).body)
    expect_error(lab.leave("cy"), 409, "in_experiment")
    wait(1m)
    expect pages.map(page => lab.ann.get(page).body) == before

    expect lab.ann.delete(lab.seat("cy")).status() == 204
    expect lab.client("bo").delete("/me").status() == 204
    wait(1m)
    expect lab.standings(experiment) == [stocking] and lab.count("jars") == 1
  })
}

test "a student whose jar is sealed can leave once the teacher has taken it" with scenarios {
  with_server(() => {
    lab = new_lab(["bo"])
    experiment = lab.set()
    jar = lab.seal("bo")
    _ = (lab.set(), lab.give_own_jar("bo"))
    expect_error(lab.leave("bo"), 409, "in_experiment")
    expect lab.stage(jar) == "sealed" and lab.count("jars") == 3
    expect lab.ann.delete(each(jar, experiment)).status() == 204
    expect lab.leave("bo").status() == 204
  })
}

test "other jars don't stop a student from leaving" with scenarios {
  with_server(() => {
    lab = new_lab(["bo", "cy", "di"])
    _ = lab.give_own_jar("cy")
    _ = lab.seal("cy")
    _ = lab.set_for("12:00")
    _ = lab.seal("bo")
    cy = lab.client("cy")
    stocked = cy.get("{lab.path}/jars").text_at("jars.1.id")
    expect cy.patch("{lab.path}/jars/{stocked}/stock", json.encode(balanced)).status() == 200

    other = Lab { ..new_lab([], teacher: "zed"), students: lab.students }
    expect enroll(cy, other.code).status() == 201
    _ = other.set()
    elsewhere = other.seal("cy")
    expect lab.leave("cy").status() == 204 and other.stage(elsewhere) == "sealed"

    wait_until("12:01")
    expect lab.stage(lab.jar("di")) == "missed" and lab.leave("di").status() == 204
  })
}

test "a student can't leave while their result is being worked out" with scenarios {
  with_server(() => {
    lab = new_lab(["bo"])
    _ = lab.set(due_in: 61s, speed: 1_440)
    jar = lab.seal("bo")
    set_disk_fault(:full)
    wait(2m)
    set_disk_fault(:ok)
    expect_error(lab.leave("bo"), 409, "in_experiment")
    expect_error(lab.ann.get(jar), 503, "not_ready")
  })
}

test "of a seal and a leaving that race, just one goes through" with scenarios {
  with_server(() => {
    lab = new_lab(["bo"])
    _ = lab.set()
    (bo, jar) = (lab.client("bo"), lab.jar("bo"))
    expect bo.patch("{jar}/stock", json.encode(balanced)).status() == 200
    statuses = simulate(only: [], () => {
      tasks.all(() => bo.post("{jar}/seal", "").status(), () => lab.leave("bo").status())
    })

    expect statuses == (200, 409) or statuses == (404, 204)
    expect lab.count("jars") == if statuses.0 == 200 { 1 } else { 0 }
  })
}
