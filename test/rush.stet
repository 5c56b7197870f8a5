// A whole class opens, visits or moves its ten-year jars at once, just before an experiment is due.
// A seal and a new `due` that are sent a second before then have to count, in that class and in
// another. Nor must the other class wait a second for a ten-year jar of its own.
import clock
import exec
import json
import tasks
import web
import ./crowd { new_class, within_a_second, Class }
import ./helpers { call, long_lived, start }

data StudentJar { student: web.Client, path: Url }

fn stock(class: Class, student: web.Client, id: Str) -> StudentJar {
  jar = StudentJar {
    student: web.Client { ..student, timeout: 1m },
    path: "/classes/{class.id}/jars/{id}",
  }

  _ = call(student, "PATCH", "{jar.path}/stock", long_lived)
  jar.move("bookshelf")
  jar
}

fn StudentJar.post(self, action: Str) { _ = call(@student, "POST", "{@path}/{action}") }

fn StudentJar.move(self, place: Str) {
  _ = call(@student, "PUT", "{@path}/place", json.object().put("place", place).finish())
}

fn StudentJar.stage(self) -> Text { json.parse(@student.get(@path).body).at("stage").text() }

// Each student seals a jar that will be ten years old in ten seconds.
fn seal_ten_year_jars(class: Class) -> List<StudentJar> {
  roster = json.parse(class.teacher.get("/classes/{class.id}/students").body).at("students")
  List.filled_by(class.students.size, at => {
    student = json.quote(roster.item(at).at("id").text())
    design = "\{\"student\":{student},\"speed\":31536000,\"choice\":{long_lived}}"
    id = call(class.teacher, "POST", "/classes/{class.id}/jars", design).at("id").text()
    jar = stock(class, class.students[at], id)
    jar.post("seal")
    jar
  })
}

// Bo has sealed his jar in it, and Cy has only stocked his.
data Experiment { class: Class, id: Text, bos: StudentJar, cys: StudentJar }

fn set_experiment(class: Class) -> Experiment {
  body = "\{\"name\":\"Light\",\"due\":\"{Clock.now() + 1h}\",\"choice\":{long_lived}}"
  id = call(class.teacher, "POST", "/classes/{class.id}/experiments", body).at("id").text()
  [bos, cys] = class.students[..2].map(student => {
    jars = json.parse(student.get("/classes/{class.id}/jars").body).at("jars").items()
    stock(class, student, (jars.last() else panic("they have no jar")).at("id").text())
  }) else never

  bos.post("seal")
  Experiment { class, id, bos, cys }
}

// Cy seals his jar, Bo visits his and the teacher puts `due` off, all a second before it.
fn Experiment.act_just_before(self, due: Moment) {
  _ = clock.sleep_until(due - 1s)
  within_a_second(() => {
    _ = tasks.all(
      () => @cys.post("seal"),
      () => @bos.post("visit"),
      () => @class.change_due(@id, due + 1h),
    )
  })

  _ = clock.sleep_until(due)
  if [@bos, @cys].any(jar => jar.stage() != "sealed") { panic("a seal or a new `due` was lost") }
}

type Rush = open | visit | move

fn StudentJar.join(self, rush: Rush) {
  if rush is :move { @move("desk") } else { @post(rush.name) }
}

// This is several seconds of work each time. slow/full_rush.stet has the largest class.
fn main() { play(students: 40) }

pub fn play(students: Int) {
  server = start()
  (busy, other) = (new_class("zed", students), new_class("ann", 2))
  jars = Rush.all.map(_ => (seal_ten_year_jars(busy), seal_ten_year_jars(other)))
  _ = tasks.sleep(10.1s)

  for at, rush in Rush.all {
    (crowd, others) = jars[at]
    (own, theirs) = (set_experiment(busy), set_experiment(other))
    due = Clock.now() + 1.5s
    busy.change_due(own.id, due)
    other.change_due(theirs.id, due)
    _ = tasks.all(
      () => tasks.each_index(crowd.size, i => crowd[i].join(rush)),
      () => own.act_just_before(due),
      () => theirs.act_just_before(due),
      () => {
        for jar in others {
          _ = tasks.sleep(300ms)
          within_a_second(() => jar.join(rush))
        }
      },
    )
  }

  _ = exec.stop(server, :term, 10s)
}
