// A class's ten-year jars run out of time while the server is down. They have to be worked out
// within a minute, and another class mustn't wait a second meanwhile. Nor must it while the class's
// `due` is changed.
import exec
import tasks
import web
import ./helpers { new_class, restart, start, ten_years, top_speed, within_a_second, Class }

// Sets an experiment, has everyone seal their jar, and returns its path.
fn begin(class: Class, days: Int, speed: Int = top_speed) -> Url {
  experiment = class.set_experiment(days, speed)
  for student in class.students { _ = class.newest_jar(student).sealed() }
  experiment
}

// Returns how many jars are opened, or none if the results aren't ready.
fn count_opened(class: Class, experiment: Url) -> Int? {
  :response(reply) =
    class.teacher.send("{experiment}/results.csv", web.Request {}) else panic("there was no reply")
  if reply.status == 503 { return none }
  if reply.status != 200 { panic("the results were refused") }
  reply.body.utf8_lossy().count(",opened,")
}

fn delete(class: Class, experiment: Url) {
  _ = class.teacher.request(experiment, web.Request { method: "DELETE" })
}

// Its jar's day takes 3 ms, so this waits for the job as well as for the store.
fn run_quick_experiment(class: Class) {
  experiment = begin(class, days: 1)
  within_a_second(() => while count_opened(class, experiment) != 1 { _ = tasks.sleep(10ms) })
  within_a_second(() => delete(class, experiment))
}

fn wait_for_results(class: Class, experiment: Url, other: Class) {
  began = Clock.monotonic()
  while count_opened(class, experiment) is none {
    if Clock.monotonic() - began > 1m { panic("the results took over a minute") }
    run_quick_experiment(other)
  }

  if count_opened(class, experiment) != class.students.size { panic("a jar wasn't opened") }
}

// This is several seconds of work. slow/full_backlog.stet has the largest class.
fn main() { play(students: 60) }

pub fn play(students: Int) {
  var server = start()
  (full, other) = (new_class("ann", students), new_class("bo", 1))
  experiment = begin(full, days: 3_650)
  server = restart(server, downtime: ten_years)
  wait_for_results(full, experiment, other)

  // Their readings are cleared in the background.
  delete(full, experiment)
  for _ in 0..20 { run_quick_experiment(other) }

  // These would run for six minutes. Other classes wait for a change, so it has to be quick itself.
  moved = begin(full, days: 3_650, speed: 864_000)
  within_a_second(() => full.change_due(moved, Clock.now() + 2h))
  within_a_second(() => full.change_due(moved, Clock.now() + 2s))
  server = restart(server, downtime: 2s)
  wait_for_results(full, moved, other)
  _ = exec.stop(server, :term, 10s)
}
