// Who can see a jar, and what they can tell of what's inside it.
import json
import server/scenarios { anonymous, wait }
import server/two_worlds
import ../main { with_server }
import ../stock { Stock }
import ../window { Place }
import ./classroom { day_a_minute, due_body, new_classroom, now, sign_up, TestJar }

with scenarios

// A film of algae thrives on the desk and dies in the cupboard, and neither shows from outside.
const film = Stock { film_algae: 3, carbonate: 12, nitrate: 10 }

// The jars spend 100 days in `place`, and are then put back on the desk.
fn keep_for_100_days(jars: [TestJar], place: Place) {
  for jar in jars { expect jar.move(place).status() == 200 }
  wait(100m)
  for jar in jars { expect jar.move(:desk).status() == 200 }
}

// Sends every request that could change the jar, short of opening it.
fn try_everything(jar: TestJar) {
  _ = jar.visit()
  _ = jar.restock(`{"nitrate":1}`)
  _ = jar.seal()
  _ = jar.move(:bookshelf)
}

test "a jar is seen only by its student and their teacher" {
  with_server(() => {
    room = new_classroom(["bo", "cy"])
    (jar, classmate) = (room.give_jar("bo"), room.student("cy"))
    for (client, count) in [(room.teacher, 1), (jar.client, 1), (classmate, 0)] {
      expect client.get("{room.path}/jars").int_at("jars.size") == count
    }

    expect jar.by(classmate).show().status() == 404
    expect jar.by(classmate).restock(`{"nitrate":1}`).status() == 404
    expect jar.by(room.teacher).restock(`{"nitrate":1}`).status() == 403
    expect jar.client.delete(jar.path).status() == 403
    expect room.teacher.delete(jar.path).status() == 204
    expect jar.show().status() == 404
  })
}

test "no route lets a classmate near a jar, at any stage" {
  with_server(() => {
    room = new_classroom(["bo", "cy"])
    (opened, classmate) = (room.give_jar("bo").sealed(), room.student("cy"))
    _ = opened.open()
    for jar in [room.give_jar("bo"), room.give_jar("bo").sealed(), opened] {
      for page in ["", "/report", "/report.svg"] {
        expect classmate.get("{jar.path}{page}").status() == 404
      }

      for action in ["seal", "visit", "open"] {
        expect classmate.post("{jar.path}/{action}", "").status() == 404
      }

      expect jar.by(classmate).move(:cupboard).status() == 404
      expect classmate.delete(jar.path).status() == 403
    }

    expect classmate.delete(room.seat("bo")).status() == 403
  })
}

// The access test can't tell whose report it's shown, since a report has no names in it.
test "another class can't get a report, by either class's path" {
  with_server(() => {
    (room, other) = (new_classroom(), new_classroom(["di"], teacher: "cy"))
    jar = room.give_jar("bo").sealed()
    expect jar.open().status() == 200
    for page in ["{jar.path}/report", "{jar.path}/report.svg"] {
      expect room.teacher.get(page).status() == 200 and anonymous().get(page).status() == 401
      for client in [other.teacher, other.student("di")] {
        expect client.get(page).status() == 404
        expect client.get(page.replace(room.path, other.path)).status() == 404
      }
    }
  })
}

test "a film of algae thrives on the desk and dies in the cupboard" {
  with_server(() => {
    jar = new_classroom().give_jar("bo", day_a_minute).sealed(film)
    place = each(Place.desk, Place.cupboard)
    keep_for_100_days([jar], place)
    _ = jar.open()
    expect (jar.report().json_at("populations.0.extinction") == "null") == (place is :desk)
  })
}

test "nobody can tell a thriving jar from a dead one that looks the same" {
  set_time_limit(5m)
  two_worlds.run(
    with_server,
    worlds => {
      (room, witness) = (new_classroom(), sign_up("di"))
      jar = room.give_jar("bo", day_a_minute).sealed(film)

      // The other is in an experiment, and its row of the results mustn't tell either.
      due = now() + 4 * 365 * 24h
      experiment = room.set_experiment(due, days: 3_650, speed: day_a_minute)
      other = room.jar("bo").sealed(film)

      // The library needs someone who can tell the worlds apart, so Di logs out in one of them.
      _ = worlds.secretly_either(
        owner: witness,
        outsiders: [jar.client, room.teacher],
        () => {
          keep_for_100_days([jar, other], :desk)
          witness.get("/classes")
        },
        () => {
          keep_for_100_days([jar, other], :cupboard)
          witness.post("/logout", "")
        },
      )

      wait(1m)
      for client in [jar.client, room.teacher] {
        try_everything(jar.by(client))
        try_everything(other.by(client))
        _ = client.patch(experiment, due_body(due + 365 * 24h))
        _ = client.post(
          "{experiment}/jars",
          json.object().put("student", room.id_of("bo")).finish(),
        )
      }

      expect jar.by(room.teacher).open().status() == 403
      _ = room.give_jar("bo")
      worlds.also_get([
        "{room.path}/jars?limit=1",
        "{experiment}/results",
        "{experiment}/results.csv",
      ])
    },
    except: ["POST /classes/:class/jars/:id/open"],
  )
}

test "a classmate can't tell that a student has a jar" {
  set_time_limit(5m)
  two_worlds.run(with_server, worlds => {
    room = new_classroom(["bo", "cy"])
    classmate = room.student("cy")
    _ = room.give_jar("cy")
    secret = worlds.secretly(owner: room.student("bo"), outsiders: [classmate], () => {
      jar = room.give_jar("bo").sealed()
      wait(1h)
      _ = jar.visit()
      jar.show()
    })

    jar = TestJar { client: classmate, path: "{room.path}/jars/{secret.text_at("id")}" }
    try_everything(jar)
    _ = jar.open()

    // With a jar on each side of it, a page of one has to step over the hidden jar.
    _ = room.give_jar("cy")
    worlds.also_get(["{room.path}/jars?limit=1"])
  })
}
