// A class's ten-year jars run out of time while the server is down. They have to be worked out
// within a minute, and another class mustn't wait a second meanwhile. Nor must it while the class's
// `due` is changed.
import error
import exec
import json
import tasks
import web
import ./helpers { call, long_lived, sign_up, start }

pub data Class { id: Text, teacher: web.Client, students: List<web.Client> }

pub fn new_class(name: Str, size: Int) -> Class {
  teacher = sign_up(name)
  made = call(teacher, "POST", "/classes", `{"name":"Biology"}`)
  code = json.object().put("code", made.at("code").text()).finish()
  students = List.filled_by(size, at => sign_up("{name}{at}"))
  for student in students { _ = call(student, "POST", "/enrollments", code) }
  Class { id: made.at("id").text(), teacher, students }
}

// Sets an experiment, by default at top speed, has everyone seal their jar, and returns its id.
fn Class.begin(self, days: Int, speed: Int = 31_536_000) -> Text {
  body = "\{\"name\":\"Light\",\"due\":\"{Clock.now() + 1h}\",\"days\":{days},\"speed\":{speed},\"choice\":{long_lived}}"
  id = call(@teacher, "POST", "/classes/{@id}/experiments", body).at("id").text()
  for student in @students {
    jar = json.parse(student.get("/classes/{@id}/jars").body).at("jars").item(0).at("id").text()
    _ = call(student, "PATCH", "/classes/{@id}/jars/{jar}/stock", long_lived)
    _ = call(student, "PUT", "/classes/{@id}/jars/{jar}/place", `{"place":"bookshelf"}`)
    _ = call(student, "POST", "/classes/{@id}/jars/{jar}/seal")
  }

  id
}

// Returns how many jars are opened, or none if the results aren't ready.
fn Class.count_opened(self, experiment: Str) -> Int? {
  path: Url = "/classes/{@id}/experiments/{experiment}/results.csv"
  :response(reply) = @teacher.send(path, web.Request {}) else panic("there was no reply")
  if reply.status == 503 { return none }
  if reply.status != 200 { panic("the results were refused") }
  reply.body.utf8_lossy().count(",opened,")
}

fn Class.delete(self, experiment: Str) {
  _ = @teacher.request("/classes/{@id}/experiments/{experiment}", web.Request { method: "DELETE" })
}

pub fn Class.change_due(self, experiment: Str, due: Moment) {
  body = json.object().put("due", due).finish()
  _ = call(@teacher, "PATCH", "/classes/{@id}/experiments/{experiment}", body)
}

pub fn within_a_second(work: fn() fails error.Error | json.Error) {
  began = Clock.monotonic()
  work()
  if Clock.monotonic() - began >= 1s { panic("another class waited a second") }
}

// Its jar's day takes 3 ms, so this waits for the job as well as for the store.
fn Class.run_quick_experiment(self) {
  experiment = @begin(days: 1)
  within_a_second(() => while @count_opened(experiment) != 1 { _ = tasks.sleep(10ms) })
  within_a_second(() => @delete(experiment))
}

fn Class.wait_for_results(self, experiment: Str, other: Class) {
  began = Clock.monotonic()
  while @count_opened(experiment) is none {
    if Clock.monotonic() - began > 1m { panic("the results took over a minute") }
    other.run_quick_experiment()
  }

  if @count_opened(experiment) != @students.size { panic("a jar wasn't opened") }
}

// This is several seconds of work. slow/full_class.stet has the largest class.
fn main() { play(students: 60) }

pub fn play(students: Int) {
  var server = start()
  (full, other) = (new_class("ann", students), new_class("bo", 1))
  experiment = full.begin(days: 3_650)
  _ = exec.stop(server, :kill, 0s)
  _ = tasks.sleep(10.1s)
  server = start()
  full.wait_for_results(experiment, other)

  // Their readings are cleared in the background.
  full.delete(experiment)
  for _ in 0..20 { other.run_quick_experiment() }

  // These would run for six minutes. Other classes wait for a change, so it has to be quick itself.
  moved = full.begin(days: 3_650, speed: 864_000)
  within_a_second(() => full.change_due(moved, Clock.now() + 2h))
  within_a_second(() => full.change_due(moved, Clock.now() + 2s))
  _ = exec.stop(server, :kill, 0s)
  _ = tasks.sleep(2s)
  server = start()
  full.wait_for_results(moved, other)
  _ = exec.stop(server, :term, 10s)
}
