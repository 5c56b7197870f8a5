// Plays the built server for what a simulation can't show: real sockets, files and speed. It runs
// in an empty folder, with the program's path in PROGRAM and the server's address in URL.
import exec
import json
import settings
import tasks
import unix
import web

const everything = `{"green_algae":100,"film_algae":100,"water_fleas":100,"copepods":100,`
  + `"ramshorn_snails":100,"trumpet_snails":100,"bacteria":100,"water_mold":100,`
  + `"carbonate":100,"nitrate":100}`

// In two liters on the bookshelf, this is still alive after ten years, so it's the most work.
const long_lived = `{"green_algae":3,"film_algae":3,"water_fleas":10,"ramshorn_snails":2,`
  + `"bacteria":3,"carbonate":100,"nitrate":100}`

// Starts the server, and waits until it says that it's ready.
fn start() -> exec.Child {
  program = settings.program("PROGRAM") else panic("PROGRAM isn't set")
  options = exec.Start { output: :pipe, error: :inherit, overrides: exec.any_environment() }
  :started(server) = exec.start(program, options) else panic("the server didn't start")
  if Exec.stream(server, :output)?.next() is none { panic("the server didn't start") }
  server
}

fn call(client: web.Client, method: Str, path: Url, body: Str = "\{}") -> json.Doc {
  json.parse(client.request(path, web.Request { method, body: :json(body) }).body)
}

fn sign_up(name: Str) -> web.Client {
  url = settings.url("URL") else panic("URL isn't set")
  stranger = web.Client { site: web.site(url) }
  login = json.object().put("name", name).put("password", "a long password").finish()
  token = call(stranger, "POST", "/join", login).at("token").text()
  web.Client { ..stranger, auth: web.bearer_from_secret(token, url) }
}

fn main() {
  var server = start()
  (teacher, student) = (sign_up("ann"), sign_up("bo"))
  made = call(teacher, "POST", "/classes", `{"name":"Biology"}`)
  class = made.at("id").text()
  _ = call(
    student,
    "POST",
    "/enrollments",
    json.object().put("code", made.at("code").text()).finish(),
  )
  roster = json.parse(teacher.get("/classes/{class}/students").body)
  student_id = roster.at("students").item(0).at("id").text()

  var jars = List<Text>()
  for (liters, stock, place) in [
    (2, long_lived, "bookshelf"),
    (1, everything, "windowsill"),
    (10, everything, "desk"),
  ] {
    design = "\{\"student\":{json.quote(student_id)},\"liters\":{liters},\"speed\":31536000,\"choice\":{everything}}"
    jar = call(teacher, "POST", "/classes/{class}/jars", design).at("id").text()
    _ = call(student, "PATCH", "/classes/{class}/jars/{jar}/stock", stock)
    _ = call(
      student,
      "PUT",
      "/classes/{class}/jars/{jar}/place",
      json.object().put("place", place).finish(),
    )
    _ = call(student, "POST", "/classes/{class}/jars/{jar}/seal")
    jars.push(jar)
  }

  // Ten years go by in the jars while the server is down, and each is then lived in one request.
  _ = exec.stop(server, :kill, 0s)
  _ = tasks.sleep(10.1s)
  server = start()
  for jar in jars {
    _ = call(student, "POST", "/classes/{class}/jars/{jar}/open")
  }

  // The curves are really on the disk.
  _ = exec.stop(server, :kill, 0s)
  server = start()
  for at, jar in jars {
    report = json.parse(teacher.get("/classes/{class}/jars/{jar}/report").body)
    if report.at("days_sealed").int() != 3_650 { panic("a jar didn't live its ten years") }
    if at == 0 and report.at("hours").item(7_300).int() != 87_600 { panic("readings are missing") }
    for element in ["carbon", "nitrogen"] {
      totals = report.at(element)
      if totals.at("sealed").int() != totals.at("opened").int() { panic("a jar leaked") }
    }

    picture = student.get("/classes/{class}/jars/{jar}/report.svg").body
    if not picture.trim().ends_with("</svg>") { panic("a picture is cut short") }
  }

  // On Windows, :term is a kill.
  stopped = exec.stop(server, :term, 10s)
  if stopped is not :exited(0) and Process.system() is not :windows {
    panic("the server didn't stop cleanly")
  }
}
