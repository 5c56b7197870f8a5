// What the scenes share. A scene runs the real server on a simulated network, disk and clock.
import json { Json }
import time
import server/scenarios { Reply, TestClient, anonymous, as_user, checkpoint, wait }
import ../samples { balanced, report_after }
import ../stock { Stock }
import ../window { Place }

// At this speed, a day in the jar takes a minute.
pub const day_a_minute = 1_440

// The fastest, at which ten years take ten seconds.
pub const top_speed = 31_536_000

pub fn now() -> Moment { Moment.from_ms(checkpoint().at) }

// A time on the day that a scene starts, which is just after 09:00.
pub fn at(clock: Str) -> Moment {
  time.parse("2027-03-01T{clock}:00Z") else panic("it isn't a time")
}

pub fn wait_until(clock: Str) { wait(at(clock) - now()) }

// Requests take a few ms, and a jar that's sealed that late would live one whole hour less.
pub fn wait_to_seal_at(clock: Str) { wait(at(clock) - now() - 1s) }

pub fn expect_error(reply: Reply, status: Int, code: Str) {
  expect reply.status() == status and reply.text_at("error") == code
}

pub data Member { client: TestClient, id: Text }

pub fn join(name: Str) -> Member {
  login = json.object().put("name", name).put("password", "{name} password").finish()
  joined = anonymous().post("/join", login)
  Member { client: as_user(name).with_login(joined), id: joined.text_at("id") }
}

pub fn sign_up(name: Str) -> TestClient { join(name).client }

pub fn log_in(name: Str) -> TestClient {
  as_user(name)
    .with_login(anonymous().post("/login", "name={name}&password={name}+password", :form))
}

pub fn enroll(student: TestClient, code: Str) -> Reply {
  student.post("/enrollments", json.object().put("code", code).finish())
}

// A class and the people in it. `path` is the class's, and `students` is by name.
pub data Classroom {
  teacher: TestClient,
  path: Text,
  code: Text,
  students: Map<Text, Member> = Map(),
}

pub fn new_classroom(students: [Str] = ["bo"], teacher: Str = "ann") -> Classroom {
  client = sign_up(teacher)
  class = client.post("/classes", json.object().put("name", "{teacher}'s class").finish())
  (path, code) = ("/classes/{class.text_at("id")}", class.text_at("code"))
  var room = Classroom { teacher: client, path, code }
  for name in students { room.admit(name) }
  room
}

// Signs a new student up, and enrolls them.
pub fn Classroom.admit(edit self, name: Str) {
  student = join(name)
  expect enroll(student.client, @code).status() == 201
  @students[name] = student
}

fn Classroom.member(self, name: Str) -> Member {
  @students.get(name) else panic("there's no {name}")
}

pub fn Classroom.student(self, name: Str) -> TestClient { @member(name).client }
pub fn Classroom.id_of(self, name: Str) -> Text { @member(name).id }

// The path that's deleted to take a student out of the class.
pub fn Classroom.seat(self, name: Str) -> Text { "{@path}/students/{@id_of(name)}" }
pub fn Classroom.leave(self, name: Str) -> Reply { @student(name).delete(@seat(name)) }

// How many "jars" or "experiments" the teacher sees.
pub fn Classroom.count(self, what: Str) -> Int {
  @teacher.get("{@path}/{what}?limit=200").int_at("{what}.size")
}

// A jar, and who makes the requests about it. That's its student, unless `by` says otherwise.
pub data TestJar { client: TestClient, path: Text }

data NewJar is Json { student: Text, speed: Int?, choice: Stock? }

// Gives a student a jar that isn't in any experiment. By default, a day in it takes an hour.
pub fn Classroom.give_jar(self, name: Str, speed: Int? = none, choice: Stock? = none) -> TestJar {
  body = json.encode(NewJar { student: @id_of(name), speed, choice })
  id = @teacher.post("{@path}/jars", body).text_at("id")
  TestJar { client: @student(name), path: "{@path}/jars/{id}" }
}

// A student's jars, oldest first.
pub fn Classroom.jars(self, name: Str) -> List<TestJar> {
  client = @student(name)
  page = client.get("{@path}/jars")
  List.filled_by(page.int_at("jars.size"), i => {
    TestJar { client, path: "{@path}/jars/{page.text_at("jars.{i}.id")}" }
  })
}

// A student's newest jar.
pub fn Classroom.jar(self, name: Str) -> TestJar {
  @jars(name).last() else panic("{name} has no jar")
}

pub fn TestJar.by(self, client: TestClient) -> TestJar { TestJar { ..self, client } }

pub fn TestJar.show(self) -> Reply { @client.get(@path) }
pub fn TestJar.report(self) -> Reply { @client.get("{@path}/report") }
pub fn TestJar.restock(self, amounts: Str) -> Reply { @client.patch("{@path}/stock", amounts) }
pub fn TestJar.seal(self) -> Reply { @client.post("{@path}/seal", "") }
pub fn TestJar.visit(self) -> Reply { @client.post("{@path}/visit", "") }
pub fn TestJar.open(self) -> Reply { @client.post("{@path}/open", "") }

pub fn TestJar.move(self, place: Place) -> Reply {
  @client.put("{@path}/place", json.object().put("place", place.name).finish())
}

// Stocks the jar, and expects that to work.
pub fn TestJar.stocked(self, stock: Stock = balanced) -> TestJar {
  expect @restock(json.encode(stock)).status() == 200
  self
}

// Stocks the jar, moves it if there's a `place` and seals it, and expects all that to work.
pub fn TestJar.sealed(self, stock: Stock = balanced, place: Place? = none) -> TestJar {
  _ = @stocked(stock)
  if place is some(destination) { expect @move(destination).status() == 200 }
  reply = @seal()
  expect reply.status() == 200 and reply.text_at("stage") == "sealed"
  self
}

// Expects every request that could change the jar to get 409 with this code.
pub fn TestJar.expect_all_refused(self, code: Str) {
  for reply in [@restock(`{"nitrate":1}`), @move(:cupboard), @seal(), @visit(), @open()] {
    expect_error(reply, 409, code)
  }
}

// The jar's stage, as the teacher sees it.
pub fn Classroom.stage(self, jar: TestJar) -> Text { @teacher.get(jar.path).text_at("stage") }

// Expects the teacher to get the report of a balanced jar that was opened after `hours` on the
// desk.
pub fn Classroom.expect_report(self, jar: TestJar, hours: Int) {
  expect jar.by(@teacher).report().body == json.encode(report_after(balanced, hours * 1h))
}

data NewExperiment is Json { name: Text, due: Moment, days: Int, speed: Int? }

// Sets an experiment, and returns its path.
pub fn Classroom.set_experiment(
  self,
  due: Moment,
  days: Int = 100,
  speed: Int? = none,
  name: Str = "Light",
) -> Text {
  body = json.encode(NewExperiment { name, due, days, speed })
  made = @teacher.post("{@path}/experiments", body)
  expect made.status() == 201
  "{@path}/experiments/{made.text_at("id")}"
}

// Asks to give a student a jar in an experiment.
pub fn Classroom.give_in(self, experiment: Str, name: Str) -> Reply {
  @teacher.post("{experiment}/jars", json.object().put("student", @id_of(name)).finish())
}

pub fn due_body(due: Moment) -> Text { json.object().put("due", due).finish() }

pub fn Classroom.experiments(self) -> Reply { @teacher.get("{@path}/experiments") }

// Changes the first experiment's `due`, and expects the list to show that and nothing else. The
// answer is the same, with `ended_jars`.
pub fn Classroom.change_due(self, experiment: Str, clock: Str, ended_jars: Int = 0) {
  (before, changed) = (@experiments(), @teacher.patch(experiment, due_body(at(clock))))
  listed = @experiments().json_at("experiments.0")
  expect changed.status() == 200
  expect changed.body == listed.trim_suffix("}") + `,"ended_jars":` + "{ended_jars}}"
  expect changed.text_at("due") == "2027-03-01T{clock}:00.000Z"
  old_due = before.text_at("experiments.0.due")
  expect listed == before.json_at("experiments.0").replace(old_due, changed.text_at("due"))
}

// Each row of the results, as its name, stage, rank, web_days, days_sealed and is_web_alive.
pub fn Classroom.standings(self, experiment: Str) -> List<Text> {
  results = @teacher.get("{experiment}/results")
  List.filled_by(results.int_at("rows.size"), i => {
    ["name", "stage", "rank", "web_days", "days_sealed", "is_web_alive"]
      .map(field => results.json_at("rows.{i}.{field}").replace(`"`, ""))
      .join(" ")
  })
}
