// A whole class opens, visits or moves its ten-year jars at once, just before an experiment is due.
// A seal and a new `due` that are sent a second before then have to count, in that class and in
// another. Nor must the other class wait a second for a ten-year jar of its own.
import clock
import exec
import tasks
import web
import ./helpers { new_class, start, ten_years, within_a_second, Class, StudentJar }

// Each student seals a jar that will be ten years old in ten seconds. In the rush, they'll wait as
// long as the server lets them.
fn seal_ten_year_jars(class: Class) -> List<StudentJar> {
  class.students.map(student => {
    jar = class.give_jar(student).sealed()
    StudentJar { ..jar, student: web.Client { ..jar.student, timeout: 1m } }
  })
}

// Bo has sealed his jar in it, and Cy has only stocked his.
data Experiment { class: Class, path: Url, bos: StudentJar, cys: StudentJar }

fn begin(class: Class) -> Experiment {
  path = class.set_experiment()
  bos = class.newest_jar(class.students[0]).sealed()
  cys = class.newest_jar(class.students[1]).stocked()
  Experiment { class, path, bos, cys }
}

// Cy seals his jar, Bo visits his and the teacher puts `due` off, all a second before it.
fn Experiment.act_just_before(self, due: Moment) {
  _ = clock.sleep_until(due - 1s)
  within_a_second(() => {
    _ = tasks.all(
      () => @cys.post("seal"),
      () => @bos.post("visit"),
      () => @class.change_due(@path, due + 1h),
    )
  })

  _ = clock.sleep_until(due)
  if [@bos, @cys].any(jar => jar.stage() != "sealed") { panic("a seal or a new `due` was lost") }
}

type Rush = open | visit | move

fn join(rush: Rush, jar: StudentJar) {
  if rush is :move { jar.move("desk") } else { jar.post(rush.name) }
}

// This is several seconds of work each time. slow/full_rush.stet has the largest class.
fn main() { play(students: 40) }

pub fn play(students: Int) {
  server = start()
  (busy, other) = (new_class("zed", students), new_class("ann", 2))
  jars = Rush.all.map(_ => (seal_ten_year_jars(busy), seal_ten_year_jars(other)))
  _ = tasks.sleep(ten_years)

  for at, rush in Rush.all {
    (crowd, others) = jars[at]
    (own, theirs) = (begin(busy), begin(other))
    due = Clock.now() + 1.5s
    busy.change_due(own.path, due)
    other.change_due(theirs.path, due)
    _ = tasks.all(
      () => tasks.each_index(crowd.size, i => join(rush, crowd[i])),
      () => own.act_just_before(due),
      () => theirs.act_just_before(due),
      () => {
        for jar in others {
          _ = tasks.sleep(300ms)
          within_a_second(() => join(rush, jar))
        }
      },
    )
  }

  _ = exec.stop(server, :term, 10s)
}
