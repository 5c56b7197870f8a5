// Plays the built server for what a simulation can't show: real sockets, files and speed.
import exec
import json
import unix
import ./helpers { long_lived, new_class, restart, start, ten_years }

const everything = `{"green_algae":100,"film_algae":100,"water_fleas":100,"copepods":100,`
  + `"ramshorn_snails":100,"trumpet_snails":100,"bacteria":100,"water_mold":100,`
  + `"carbonate":100,"nitrate":100}`

fn main() {
  var server = start()
  class = new_class("ann", 1)
  jars = [
    (2, long_lived, "bookshelf"),
    (1, everything, "windowsill"),
    (10, everything, "desk"),
  ].map(((liters, stock, place)) => {
    class.give_jar(class.students[0], liters, choice: everything).sealed(stock, place)
  })

  // Ten years go by in the jars while the server is down, and each is then lived in one request.
  server = restart(server, downtime: ten_years)
  for jar in jars { jar.post("open") }

  // The curves are really on the disk.
  server = restart(server, downtime: 0s)
  for at, jar in jars {
    report = json.parse(class.teacher.get("{jar.path}/report").body)
    if report.at("days_sealed").int() != 3_650 { panic("a jar didn't live its ten years") }
    if at == 0 and report.at("hours").item(7_300).int() != 87_600 { panic("readings are missing") }
    for element in ["carbon", "nitrogen"] {
      totals = report.at(element)
      if totals.at("sealed").int() != totals.at("opened").int() { panic("a jar leaked") }
    }

    picture = jar.student.get("{jar.path}/report.svg").body
    if not picture.trim().ends_with("</svg>") { panic("a picture is cut short") }
  }

  // On Windows, :term is a kill.
  stopped = exec.stop(server, :term, 10s)
  if stopped is not :exited(0) and Process.system() is not :windows {
    panic("the server didn't stop cleanly")
  }
}
