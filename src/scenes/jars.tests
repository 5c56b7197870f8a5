// A jar outside any experiment, from stocking it to its report.
import json
import tasks
import server/scenarios {
  Reply, TestClient, anonymous, day, kill, move_clock, power_loss, start, wait,
}
import ../main { with_server }
import ../samples { balanced, report_after, report_with_moves }
import ../stock { usual_choice, Stock }
import ../window { Place }
import ./classroom { day_a_minute, expect_error, new_classroom, top_speed, Classroom, TestJar }

with scenarios

fn visit_at_once(room: Classroom, jar: TestJar) -> List<Reply> {
  tasks.map_index(3, i => if i == 0 { jar.by(room.teacher).visit() } else { jar.visit() })
}

// Opens a balanced jar, expects the report of one that was never visited, and returns its age.
fn open_and_compare(jar: TestJar) -> Int {
  expect jar.open().status() == 200
  report = jar.report()
  age = report.int_at("hours.{report.int_at("hours.size") - 1}")
  expect report.body == json.encode(report_after(balanced, age * 1h))
  age
}

// Follows `next` until it's null. Each jar on a page is given as its place in `jars`, from 1.
fn pages_of_two(room: Classroom, client: TestClient, jars: [TestJar]) -> List<List<Int>> {
  var pages = List<List<Int>>(), query = "limit=2"
  loop {
    page = client.get("{room.path}/jars?{query}")
    pages.push(List.filled_by(page.int_at("jars.size"), i => {
      id = page.text_at("jars.{i}.id")
      1 + (jars.find_where(jar => jar.path.ends_with(id)) else panic("it wasn't given"))
    }))

    if page.json_at("next") == "null" { return pages }
    query = "limit=2&from={page.text_at("next")}"
  }
}

test "anyone can read the catalog" {
  with_server(() => {
    catalog = anonymous().get("/catalog")
    expect catalog.int_at("species.size") == 8
    expect catalog.text_at("species.2.name") == "water_fleas"
    expect catalog.text_at("species.2.eats") == "green_algae"
    expect catalog.text_at("places.3.name") == "windowsill"
  })
}

test "a jar needs only a student, and a design that's out of range makes none" {
  with_server(() => {
    room = new_classroom()
    give = json.object().put("student", room.id_of("bo"))
    for (body, field) in [
      (give.put("liters", 0), "liters"),
      (give.put("liters", 11), "liters"),
      (give.put("speed", 0), "speed"),
      (give.put("speed", 31_536_001), "speed"),
      (give.object("choice", json.object().put("bacteria", 101)), "choice.bacteria"),
    ] {
      refused = room.teacher.post("{room.path}/jars", body.finish())
      expect_error(refused, 400, "bad_request")
      expect refused.text_at("field") == field
    }

    lifeless = give.put("choice", Stock { nitrate: 1 }).finish()
    expect_error(room.teacher.post("{room.path}/jars", lifeless), 400, "no_life")
    expect room.count("jars") == 0

    given = room.teacher.post("{room.path}/jars", give.finish())
    expect given.status() == 201 and given.body == room.jar("bo").show().body
    expect given.int_at("liters") == 2 and given.int_at("speed") == 24
    expect given.json_at("choice") == json.encode(usual_choice) and given.text_at("place") == "desk"
  })
}

test "jars are listed a page at a time" {
  with_server(() => {
    room = new_classroom(["bo", "cy"])
    jars = ["bo", "cy", "bo", "cy", "bo"].map(name => room.give_jar(name))
    expect pages_of_two(room, room.teacher, jars) == [[1, 2], [3, 4], [5]]
    expect pages_of_two(room, room.student("bo"), jars) == [[1, 3], [5]]
    for (limit, status) in [(200, 200), (0, 400), (201, 400)] {
      expect room.teacher.get("{room.path}/jars?limit={limit}").status() == status
    }
  })
}

test "a student stocks a jar, a little at a time, from the teacher's choice" {
  with_server(() => {
    room = new_classroom()
    choice = json.object().put("green_algae", 2).put("nitrate", 5)
    body = json.object().put("student", room.id_of("bo")).object("choice", choice).finish()
    expect room.teacher.post("{room.path}/jars", body).status() == 201
    jar = room.jar("bo")

    expect jar.restock(`{"green_algae":2}`).status() == 200
    expect jar.restock(`{"nitrate":4}`).status() == 200
    for bad in [`{"nitrate":6}`, `{"copepods":1}`, `{"nitrate":-1}`, `{"sharks":1}`] {
      expect jar.restock(bad).status() == 400
    }

    shown = jar.show()
    expect shown.int_at("stock.green_algae") == 2 and shown.int_at("stock.nitrate") == 4
    expect shown.text_at("stage") == "stocking"
  })
}

test "the order that species are added in makes no difference" {
  with_server(() => {
    room = new_classroom()
    additions = [`{"green_algae":1}`, `{"water_fleas":40}`, `{"copepods":40}`, `{"bacteria":2}`]
    jars = [additions.map(one => one), additions.reversed()].map(order => {
      jar = room.give_jar("bo", top_speed)
      for addition in order { _ = jar.restock(addition) }
      _ = jar.seal()
      jar
    })

    wait(1m)
    for jar in jars { _ = jar.open() }
    reports = jars.map(jar => jar.report())
    expect reports[0].int_at("populations.size") == 4 and reports[0].body == reports[1].body
  })
}

test "stock that races with the seal is either in the jar or refused" {
  with_server(() => {
    jar = new_classroom().give_jar("bo")
    _ = jar.restock(`{"ramshorn_snails":1}`)
    statuses = simulate(only: [], () => tasks.map_index(3, i => {
      if i == 0 { return jar.restock(`{"ramshorn_snails":5}`).status() }
      jar.seal().status()
    }))

    expect statuses[1..].sorted() == [200, 409]
    snails = if statuses[0] == 200 { 5 } else { 1 }
    expect jar.visit().int_at("animals.0.count") == snails
    expect jar.show().int_at("stock.ramshorn_snails") == snails
  })
}

test "a visit shows cloudiness and animals, and nothing else of what's inside" {
  with_server(() => {
    room = new_classroom()
    jar = room.give_jar("bo").sealed()
    expect each(jar, jar.by(room.teacher)).visit().body
      == `{"day":1,"time":"06:00","is_daytime":true,"cloudiness":23,"water":"hazy","animals":`
        + `[{"species":"water_fleas","count":7},{"species":"ramshorn_snails","count":2}]}`

    label = jar.show().body
    wait(day)
    expect jar.visit().int_at("day") == 25
    expect jar.show().body == label
  })
}

test "a sealed jar can be moved, but not restocked" {
  with_server(() => {
    room = new_classroom()
    jar = room.give_jar("bo").sealed()
    expect jar.restock(`{"nitrate":11}`).status() == 409
    expect jar.seal().status() == 409
    expect jar.client.put("{jar.path}/place", `{"place":"roof"}`).status() == 400
    expect jar.by(room.teacher).move(:cupboard).status() == 403
    expect jar.move(:cupboard).text_at("place") == "cupboard"
    wait(2 * day)
    expect jar.visit().int_at("animals.size") == 0
  })
}

test "opening a jar reveals its curves and its extinctions, and ends it" {
  with_server(() => {
    room = new_classroom()
    jar = room.give_jar("bo").sealed(Stock { ..balanced, bacteria: 0 })
    wait(100h)
    expect each(jar.client, room.teacher).get("{jar.path}/{each("report", "report.svg")}").status()
      == 409
    expect jar.by(room.teacher).open().status() == 403
    expect jar.open().text_at("stage") == "opened"

    report = jar.by(room.teacher).report()
    expect report.int_at("days_sealed") == 100 and report.int_at("hours.size") == 201
    expect report.text_at("populations.2.species") == "water_fleas"
    expect report.text_at("populations.2.extinction.shortage") == "food"
    expect report.json_at("populations.0.extinction") == "null"
    expect room.teacher.get("{room.path}/jars").int_at("jars.0.web_days")
      == report.int_at("web_days")

    picture = jar.client.get("{jar.path}/report.svg")
    expect picture.header("content-type") == "image/svg+xml; charset=utf-8"
    expect picture.contains("water fleas: short of food")

    wait(10h)
    expect jar.visit().status() == 409
    expect jar.move(:cupboard).status() == 409
    expect jar.report().body == report.body
  })
}

test "a jar's clock stops after ten years, and it stays sealed until it's opened" {
  with_server(() => {
    jar = new_classroom().give_jar("bo", top_speed).sealed(Stock { water_fleas: 1 })
    for pause in [11s, 1s] {
      wait(pause)
      seen = jar.visit()
      expect seen.int_at("day") == 3_651 and seen.text_at("time") == "06:00"
      expect jar.show().text_at("stage") == "sealed"
    }

    expect jar.move(:bookshelf).status() == 200 and jar.open().status() == 200
    report = jar.report()
    expect report.int_at("days_sealed") == 3_650 and report.int_at("web_days") == 0
    expect report.json_at("hours").ends_with(",108,110]")
  })
}

test "a jar lives on while the server is down" {
  with_server(() => {
    jar = new_classroom().give_jar("bo").sealed()
    kill()
    wait(10h)
    start([])
    expect jar.visit().int_at("day") == 11
  })
}

test "dead animals stay dead when the server's clock is set back" {
  with_server(() => {
    jar = new_classroom().give_jar("bo").sealed(Stock { water_fleas: 5 })
    wait(day)
    seen = jar.visit()
    expect seen.int_at("animals.size") == 0
    move_clock(0s - 23h)
    expect jar.visit().body == seen.body
  })
}

// A clock that jumps before the first visit looks like another time having passed, so that fault
// has the next test to itself.
test "whatever fails during visits, a jar ends up like one that was left alone" {
  with_server(() => {
    room = new_classroom()
    jar = room.give_jar("bo", day_a_minute).sealed()
    wait(2m)
    _ = simulate(except: [:clock_jump], () => visit_at_once(room, jar))
    expect open_and_compare(jar) >= 48
  })
}

test "if the clock jumps during visits, a jar keeps the hours that were seen" {
  with_server(() => {
    room = new_classroom()
    jar = room.give_jar("bo", day_a_minute).sealed()
    wait(2m)
    expect jar.visit().int_at("day") == 3
    _ = simulate(only: [:clock_jump], () => visit_at_once(room, jar))
    expect open_and_compare(jar) >= 48
  })
}

type Event = student_visits | teacher_visits | moved(Place) | crash
type Events = List<Event> where it.size <= 10

test "whoever visits between the moves, the report is the same" (events: Events) {
  with_server(() => {
    room = new_classroom()
    jar = room.give_jar("bo", speed: 1).sealed()
    var moves = List<(Duration, Place)>(), elapsed = 20m
    wait(elapsed)
    for event in events {
      // Events fall before, on and after a reading, and well inside an hour.
      wait(4h)
      elapsed += 4h
      match event {
        :student_visits => expect jar.visit().status() == 200
        :teacher_visits => expect jar.by(room.teacher).visit().status() == 200
        :moved(place) => {
          expect jar.move(place).status() == 200
          moves.push((elapsed, place))
        }
        :crash => {
          kill()
          start([])
        }
      }
    }

    expect jar.open().status() == 200
    expect jar.report().body == json.encode(report_with_moves(balanced, moves, elapsed))
  })
}

test "a move that was acknowledged outlasts a power failure" {
  with_server(() => {
    jar = new_classroom().give_jar("bo", day_a_minute).sealed()
    wait(1m)
    expect jar.move(:windowsill).status() == 200
    power_loss()
    start([])
    wait(1m)
    _ = jar.open()
    report = jar.report()
    expect report.text_at("places.1") == "desk" and report.text_at("places.2") == "windowsill"
  })
}
