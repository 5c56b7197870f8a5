// Plays the built server for what a simulation can't show: real sockets, files and speed. It runs
// in an empty folder, with the program's path in PROGRAM and the server's address in URL.
import exec
import json
import tasks
import unix
import ./helpers { call, long_lived, sign_up, start }

const everything = `{"green_algae":100,"film_algae":100,"water_fleas":100,"copepods":100,`
  + `"ramshorn_snails":100,"trumpet_snails":100,"bacteria":100,"water_mold":100,`
  + `"carbonate":100,"nitrate":100}`

fn main() {
  var server = start()
  (teacher, student) = (sign_up("ann"), sign_up("bo"))
  made = call(teacher, "POST", "/classes", `{"name":"Biology"}`)
  class = made.at("id").text()
  _ = call(
    student,
    "POST",
    "/enrollments",
    json.object().put("code", made.at("code").text()).finish(),
  )
  roster = json.parse(teacher.get("/classes/{class}/students").body)
  student_id = roster.at("students").item(0).at("id").text()

  var jars = List<Text>()
  for (liters, stock, place) in [
    (2, long_lived, "bookshelf"),
    (1, everything, "windowsill"),
    (10, everything, "desk"),
  ] {
    design = "\{\"student\":{json.quote(student_id)},\"liters\":{liters},\"speed\":31536000,\"choice\":{everything}}"
    jar = call(teacher, "POST", "/classes/{class}/jars", design).at("id").text()
    _ = call(student, "PATCH", "/classes/{class}/jars/{jar}/stock", stock)
    _ = call(
      student,
      "PUT",
      "/classes/{class}/jars/{jar}/place",
      json.object().put("place", place).finish(),
    )
    _ = call(student, "POST", "/classes/{class}/jars/{jar}/seal")
    jars.push(jar)
  }

  // Ten years go by in the jars while the server is down, and each is then lived in one request.
  _ = exec.stop(server, :kill, 0s)
  _ = tasks.sleep(10.1s)
  server = start()
  for jar in jars {
    _ = call(student, "POST", "/classes/{class}/jars/{jar}/open")
  }

  // The curves are really on the disk.
  _ = exec.stop(server, :kill, 0s)
  server = start()
  for at, jar in jars {
    report = json.parse(teacher.get("/classes/{class}/jars/{jar}/report").body)
    if report.at("days_sealed").int() != 3_650 { panic("a jar didn't live its ten years") }
    if at == 0 and report.at("hours").item(7_300).int() != 87_600 { panic("readings are missing") }
    for element in ["carbon", "nitrogen"] {
      totals = report.at(element)
      if totals.at("sealed").int() != totals.at("opened").int() { panic("a jar leaked") }
    }

    picture = student.get("/classes/{class}/jars/{jar}/report.svg").body
    if not picture.trim().ends_with("</svg>") { panic("a picture is cut short") }
  }

  // On Windows, :term is a kill.
  stopped = exec.stop(server, :term, 10s)
  if stopped is not :exited(0) and Process.system() is not :windows {
    panic("the server didn't stop cleanly")
  }
}
