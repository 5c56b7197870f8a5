// A whole class opens its ten-year jars at once, just before another class's experiment is due. A
// seal and a new `due` that are sent a second before then have to count.
import clock
import exec
import json
import tasks
import web
import ./crowd { new_class, within_a_second, Class }
import ./helpers { call, long_lived, start }

data StudentJar { student: web.Client, path: Url }

fn stock(class: Class, student: web.Client, id: Str) -> StudentJar {
  path: Url = "/classes/{class.id}/jars/{id}"
  _ = call(student, "PATCH", "{path}/stock", long_lived)
  _ = call(student, "PUT", "{path}/place", `{"place":"bookshelf"}`)
  StudentJar { student: web.Client { ..student, timeout: 1m }, path }
}

fn StudentJar.post(self, action: Str) { _ = call(@student, "POST", "{@path}/{action}") }

fn StudentJar.stage(self) -> Text { json.parse(@student.get(@path).body).at("stage").text() }

// Each student seals a jar that will be ten years old in ten seconds.
fn seal_ten_year_jars(class: Class) -> List<StudentJar> {
  roster = json.parse(class.teacher.get("/classes/{class.id}/students").body).at("students")
  List.filled_by(class.students.size, at => {
    student = json.quote(roster.item(at).at("id").text())
    design = "\{\"student\":{student},\"speed\":31536000,\"choice\":{long_lived}}"
    id = call(class.teacher, "POST", "/classes/{class.id}/jars", design).at("id").text()
    jar = stock(class, class.students[at], id)
    jar.post("seal")
    jar
  })
}

// Bo has sealed his jar in it, and Cy has only stocked his.
data Experiment { id: Text, bos: StudentJar, cys: StudentJar }

fn set_experiment(class: Class) -> Experiment {
  body = "\{\"name\":\"Light\",\"due\":\"{Clock.now() + 1h}\",\"choice\":{long_lived}}"
  id = call(class.teacher, "POST", "/classes/{class.id}/experiments", body).at("id").text()
  [bos, cys] = class.students[..2].map(student => {
    jars = json.parse(student.get("/classes/{class.id}/jars").body).at("jars").items()
    stock(class, student, (jars.last() else panic("they have no jar")).at("id").text())
  }) else never

  bos.post("seal")
  Experiment { id, bos, cys }
}

// This is several seconds of work. slow/full_rush.stet has the largest class.
fn main() { play(students: 60) }

pub fn play(students: Int) {
  server = start()
  (busy, other) = (new_class("zed", students), new_class("ann", 2))
  jars = seal_ten_year_jars(busy)
  _ = tasks.sleep(10.1s)

  experiment = set_experiment(other)
  due = Clock.now() + 1.5s
  other.change_due(experiment.id, due)
  _ = tasks.all(
    () => tasks.each_index(jars.size, at => jars[at].post("open")),
    () => {
      _ = clock.sleep_until(due - 1s)
      within_a_second(() => {
        _ = tasks.all(
          () => experiment.cys.post("seal"),
          () => experiment.bos.post("visit"),
          () => other.change_due(experiment.id, due + 1h),
        )
      })
    },
  )

  _ = clock.sleep_until(due)
  for jar in [experiment.bos, experiment.cys] {
    if jar.stage() != "sealed" { panic("a seal or a new `due` was lost") }
  }

  _ = exec.stop(server, :term, 10s)
}
