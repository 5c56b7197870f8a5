// What the scripts share. Each runs in an empty folder, with the built server's path in PROGRAM and
// its address in URL.
import error
import exec
import json
import settings
import tasks
import web

// In two liters on the bookshelf, this is still alive after ten years, so it's the most work.
pub const long_lived = `{"green_algae":3,"film_algae":3,"water_fleas":10,"ramshorn_snails":2,`
  + `"bacteria":3,"carbonate":100,"nitrate":100}`

// At this speed, a jar lives its ten years in just under `ten_years`.
pub const top_speed = 31_536_000
pub const ten_years = 10.1s

// Starts the server, and waits until it says that it's ready.
pub fn start() -> exec.Child {
  program = settings.program("PROGRAM") else panic("PROGRAM isn't set")
  options = exec.Start { output: :pipe, error: :inherit, overrides: exec.any_environment() }
  :started(server) = exec.start(program, options) else panic("the server didn't start")
  if Exec.stream(server, :output)?.next() is none { panic("the server didn't start") }
  server
}

// Kills the server, and starts it again after `downtime`.
pub fn restart(take server: exec.Child, downtime: Duration) -> exec.Child {
  _ = exec.stop(server, :kill, 0s)
  _ = tasks.sleep(downtime)
  start()
}

pub fn within_a_second(work: fn() fails error.Error | json.Error) {
  began = Clock.monotonic()
  work()
  if Clock.monotonic() - began >= 1s { panic("another class waited a second") }
}

fn call(client: web.Client, method: Str, path: Url, body: Str = "\{}") -> json.Doc {
  json.parse(client.request(path, web.Request { method, body: :json(body) }).body)
}

pub data Member { client: web.Client, id: Text }

fn sign_up(name: Str) -> Member {
  url = settings.url("URL") else panic("URL isn't set")
  stranger = web.Client { site: web.site(url) }
  login = json.object().put("name", name).put("password", "a long password").finish()
  joined = call(stranger, "POST", "/join", login)
  auth = web.bearer_from_secret(joined.at("token").text(), url)
  Member { client: web.Client { ..stranger, auth }, id: joined.at("id").text() }
}

pub data Class { path: Url, teacher: web.Client, students: List<Member> }

pub fn new_class(teacher_name: Str, size: Int) -> Class {
  teacher = sign_up(teacher_name).client
  made = call(teacher, "POST", "/classes", `{"name":"Biology"}`)
  code = json.object().put("code", made.at("code").text()).finish()
  students = List.filled_by(size, at => sign_up("{teacher_name}{at}"))
  for student in students { _ = call(student.client, "POST", "/enrollments", code) }
  Class { path: "/classes/{made.at("id").text()}", teacher, students }
}

// Sets an experiment that's due in an hour, and returns its path.
pub fn Class.set_experiment(self, days: Int = 3_650, speed: Int = 24) -> Url {
  named = json.object().put("name", "Light").put("due", Clock.now() + 1h).put("days", days)
  body = named.put("speed", speed).put("choice", json.decode<json.RawJson>(long_lived)).finish()
  "{@path}/experiments/{call(@teacher, "POST", "{@path}/experiments", body).at("id").text()}"
}

pub fn Class.change_due(self, experiment: Url, due: Moment) {
  _ = call(@teacher, "PATCH", experiment, json.object().put("due", due).finish())
}

pub data StudentJar { student: web.Client, path: Url }

// Gives a student a jar at top speed, outside any experiment.
pub fn Class.give_jar(
  self,
  student: Member,
  liters: Int = 2,
  choice: Str = long_lived,
) -> StudentJar {
  sized = json.object().put("student", student.id).put("liters", liters)
  body = sized.put("speed", top_speed).put("choice", json.decode<json.RawJson>(choice)).finish()
  id = call(@teacher, "POST", "{@path}/jars", body).at("id").text()
  StudentJar { student: student.client, path: "{@path}/jars/{id}" }
}

pub fn Class.newest_jar(self, student: Member) -> StudentJar {
  jars = json.parse(student.client.get("{@path}/jars").body).at("jars").items()
  id = (jars.last() else panic("they have no jar")).at("id").text()
  StudentJar { student: student.client, path: "{@path}/jars/{id}" }
}

// Stocks the jar, and puts it in its place.
pub fn StudentJar.stocked(self, stock: Str = long_lived, place: Str = "bookshelf") -> StudentJar {
  _ = call(@student, "PATCH", "{@path}/stock", stock)
  @move(place)
  self
}

// Stocks the jar, puts it in its place and seals it.
pub fn StudentJar.sealed(self, stock: Str = long_lived, place: Str = "bookshelf") -> StudentJar {
  @stocked(stock, place).post("seal")
  self
}

// `action` is "seal", "visit" or "open".
pub fn StudentJar.post(self, action: Str) { _ = call(@student, "POST", "{@path}/{action}") }

pub fn StudentJar.move(self, place: Str) {
  _ = call(@student, "PUT", "{@path}/place", json.object().put("place", place).finish())
}

pub fn StudentJar.stage(self) -> Text { json.parse(@student.get(@path).body).at("stage").text() }
