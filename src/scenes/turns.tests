// Waiting for turns, while a crowd is at its ten-year jars. Work takes no time in a scene, so a
// slow disk keeps the crowd waiting. test/rush.stet has the real timing.
import tasks
import server/scenarios { Reply, set_disk_fault, wait }
import ../main { with_server }
import ../samples { balanced }
import ../stock { Stock }
import ./classroom {
  at, expect_error, new_classroom, now, top_speed, wait_to_seal_at, wait_until, Classroom, TestJar,
}

with scenarios

const crowd_names: List<Str> = ["gus", "hal", "ida", "jo", "kit"]

// In two liters on the bookshelf, this is still alive after ten years.
const long_lived = Stock { ..balanced, carbonate: 100, nitrate: 100 }

// Each student seals a jar outside any experiment, which is ten years old ten seconds later.
fn seal_ten_year_jars(room: Classroom) -> List<TestJar> {
  room.students.keys().map(name => {
    room.give_jar(name, top_speed, choice: long_lived).sealed(long_lived, :bookshelf)
  })
}

type Rush = open | visit | move

fn join(rush: Rush, jar: TestJar) -> Reply {
  match rush {
    :open => jar.open()
    :visit => jar.visit()
    :move => jar.move(:desk)
  }
}

// Runs `meanwhile` while a crowd is at its jars.
fn during_rush(crowd: [TestJar], rush: Rush, meanwhile: fn()) {
  set_disk_fault(:slow(300ms))
  (_, statuses) = tasks.all(
    () => {
      wait(100ms)
      meanwhile()
    },
    () => tasks.map(crowd, jar => join(rush, jar).status()),
  )

  set_disk_fault(:ok)
  expect statuses.all(status => status == 200)
}

test "a seal and a new `due` count while another class is busy" {
  set_time_limit(120s)
  with_server(() => {
    room = new_classroom(["bo", "cy", "di"])
    crowd = seal_ten_year_jars(new_classroom(crowd_names, teacher: "zed"))
    experiment = room.set_experiment(at("12:00"))
    wait_to_seal_at("09:30")
    (bos, cys) = (room.jar("bo").sealed(), room.jar("cy").stocked())
    wait(at("12:00") - now() - 5s)
    during_rush(crowd, each(Rush.all), () => {
      expect cys.seal().status() == 200
      expect bos.visit().status() == 200
      room.change_due(experiment, "13:00")
    })

    wait_until("12:30")
    expect room.stage(bos) == "sealed" and room.stage(cys) == "sealed"
    wait_until("13:01")
    room.expect_report(bos, hours: 84)
    room.expect_report(cys, hours: 24)
    expect room.standings(experiment)
      == ["bo opened 1 3 3 true", "cy opened 2 1 1 true", "di missed null null null null"]
  })
}

test "a jar can be placed and sealed ahead of its own class's crowd" {
  set_time_limit(120s)
  with_server(() => {
    room = new_classroom(["cy"] + crowd_names + ["lu", "mo", "ned", "oz"])
    experiment = room.set_experiment(at("12:00"))
    cys = room.jar("cy").stocked()
    crowd = seal_ten_year_jars(room)
    wait(at("12:00") - now() - 1.3s)
    during_rush(crowd, :visit, () => {
      expect cys.move(:desk).status() == 200
      expect cys.seal().status() == 200
    })

    wait_until("12:01")
    standings = room.standings(experiment)
    expect standings[0] == "cy opened 1 0 0 true"
    expect standings.count(row => row.contains(" missed ")) == 9
  })
}

test "a seal and a new `due` that are sent late revive no jar, busy or not" {
  set_time_limit(120s)
  with_server(() => {
    room = new_classroom(["bo", "cy", "di"])
    crowd = seal_ten_year_jars(new_classroom(crowd_names, teacher: "zed"))
    experiment = room.set_experiment(at("12:00"))
    wait_to_seal_at("09:30")
    (bos, cys) = (room.jar("bo").sealed(), room.jar("cy").stocked())
    wait_until("12:00")
    during_rush(crowd[..each(0, crowd.size)], :open, () => {
      expect_error(cys.seal(), 409, "missed")
      room.change_due(experiment, "13:00", ended_jars: 3)
    })

    wait_until("13:01")
    room.expect_report(bos, hours: 60)
    expect room.standings(experiment)
      == ["bo opened 1 2 2 true", "cy missed null null null null", "di missed null null null null"]
  })
}

test "an opening that has waited a minute is refused, and can be sent again" {
  set_time_limit(120s)
  with_server(() => {
    crowd = seal_ten_year_jars(new_classroom(crowd_names))
    wait(11s)
    set_disk_fault(:slow(70s))
    replies = tasks.map(crowd, jar => jar.by(jar.client.with_timeout(5m)).open())
    set_disk_fault(:ok)
    expect replies.map(reply => reply.status()).sorted() == [200, 200, 503, 503, 503]
    for i, reply in replies {
      if reply.status() == 200 { continue }
      expect_error(reply, 503, "busy")
      expect crowd[i].open().status() == 200
    }
  })
}
