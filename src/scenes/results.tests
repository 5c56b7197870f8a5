// An experiment's results, as data and as a spreadsheet.
import json
import server/scenarios { wait }
import ../main { with_server }
import ../samples { balanced }
import ../stock { Stock }
import ./classroom { enroll, expect_error, new_classroom, now, top_speed, Classroom }

with scenarios

// Bo, Cy and Di keep the same stock in three places for 100 days, and Ed keeps one water flea.
// Returns the experiment's path.
fn compare_light(room: Classroom) -> Text {
  experiment = room.set_experiment(now() + 1h, days: 100, speed: 8_640_000)
  _ = room.jar("di").sealed(place: :windowsill)
  _ = room.jar("bo").sealed(place: :desk)
  _ = room.jar("cy").sealed(place: :cupboard)
  _ = room.jar("ed").sealed(Stock { water_fleas: 1 })
  wait(5s)
  experiment
}

test "the results rank the class, though nobody opened a jar" {
  with_server(() => {
    room = new_classroom(["flo", "ed", "di", "cy", "bo"])
    experiment = compare_light(room)
    expect room.standings(experiment) == [
      "bo opened 1 100 100 true",
      "di opened 1 100 100 true",
      "cy opened 3 23 100 false",
      "ed opened 4 0 100 false",
      "flo stocking null null null null",
    ]

    results = room.teacher.get("{experiment}/results")
    expect results.text_at("rows.1.student") == room.id_of("di")
    expect room.jar("di").path.ends_with(results.text_at("rows.1.jar"))
    expect results.text_at("rows.1.place") == "windowsill"
    expect results.json_at("rows.1.stock") == json.encode(balanced)
    expect results.json_at("rows.1.extinctions") == "[]"
    expect results.json_at("rows.2.extinctions")
      == `[{"species":"water_fleas","day":22,"shortage":"oxygen"},`
        + `{"species":"green_algae","day":24,"shortage":"oxygen"},`
        + `{"species":"ramshorn_snails","day":24,"shortage":"oxygen"},`
        + `{"species":"film_algae","day":25,"shortage":"oxygen"},`
        + `{"species":"bacteria","day":25,"shortage":"oxygen"}]`
    expect results.json_at("rows.3.extinctions")
      == `[{"species":"water_fleas","day":5,"shortage":"food"}]`
    expect results.json_at("rows.4.extinctions") == "null"
    expect results.json_at("shortages") == `{"food":1,"oxygen":5,"light":0,"carbon":0,"nitrogen":0}`
  })
}

test "the results are the teacher's, and don't show that a sealed jar is dead" {
  with_server(() => {
    room = new_classroom(["bo", "ed"])
    experiment = room.set_experiment(now() + 24h * 7, days: 100, speed: 24)
    jars = [room.jar("bo").sealed(), room.jar("ed").sealed(Stock { water_fleas: 1 })]
    wait(10h)
    expect jars[1].by(room.teacher).visit().int_at("animals.size") == 0
    expect room.standings(experiment)
      == ["bo sealed null null null null", "ed sealed null null null null"]

    results = room.teacher.get("{experiment}/results")
    expect results.json_at("rows.1.extinctions") == "null"
    expect results.json_at("shortages") == `{"food":0,"oxygen":0,"light":0,"carbon":0,"nitrogen":0}`
    for jar in jars {
      expect jar.by(room.teacher).open().status() == 403
      expect_error(jar.by(room.teacher).report(), 409, "not_opened")
    }

    other_teacher = new_classroom([], teacher: "zed").teacher
    for page in ["results", "results.csv"] {
      expect room.student("bo").get("{experiment}/{page}").status() == 403
      expect other_teacher.get("{experiment}/{page}").status() == 404
    }
  })
}

test "a row's place is only where its jar stood last" {
  with_server(() => {
    room = new_classroom(["bo", "cy"])
    experiment = room.set_experiment(now() + 200h, days: 100)
    jar = room.jar("bo").sealed()
    wait(99h + 30m)
    expect jar.move(:cupboard).status() == 200
    wait(1h)

    results = room.teacher.get("{experiment}/results")
    expect results.text_at("rows.0.place") == "cupboard"
    expect room.standings(experiment)[0] == "bo opened 1 100 100 true"
    report = jar.report()
    expect report.int_at("places.size") == 201
    expect report.text_at("places.0") == "desk" and report.text_at("places.200") == "cupboard"
  })
}

test "a jar that opened by itself has a picture, and the spreadsheet is a download" {
  with_server(() => {
    room = new_classroom(["bo", "cy"])
    experiment = room.set_experiment(now() + 200h, days: 100)
    jar = room.jar("cy").sealed(place: :cupboard)
    wait(101h)

    picture = jar.client.get("{jar.path}/report.svg").body
    expect picture.contains("The food web lasted 23 days")
    expect picture.contains(
      "Opened after 100 days, with 21,360,000 units of carbon and 3,000,000 of nitrogen."
    )
    expect picture.count(": short of ") == 5 and picture.count(">×</text>") == 5
    expect room.teacher.get("{experiment}/results.csv").header("content-disposition")
      == `attachment; filename="results.csv"; filename*=UTF-8''results.csv`
  })
}

test "a student who deletes their account and joins again has a new row, with no jar" {
  with_server(() => {
    var room = new_classroom(["bo", "cy"])
    experiment = room.set_experiment(now() + 1h, speed: top_speed)
    (jar, old_id) = (room.jar("cy").sealed(), room.id_of("cy"))
    wait(1s)
    expect room.stage(jar) == "opened"
    expect room.student("cy").delete("/me").status() == 204
    room.admit("cy")

    expect room.standings(experiment)
      == ["bo stocking null null null null", "cy no_jar null null null null"]
    new_id = room.teacher.get("{experiment}/results").text_at("rows.1.student")
    expect new_id == room.id_of("cy") and new_id != old_id
    for client in [room.student("cy"), room.teacher] {
      expect jar.by(client).show().status() == 404
    }
  })
}

test "enrolling again changes nothing, and latecomers' rows go by name" {
  with_server(() => {
    var room = new_classroom()
    experiment = room.set_experiment(now() + 1h, speed: top_speed)
    room.admit("cy")
    jar = room.jar("bo").sealed()
    wait(1s)
    expect room.stage(jar) == "opened"

    pages = [
      (room.teacher, "{room.path}/students"),
      (jar.client, "{room.path}/jars"),
      (room.teacher, "{experiment}/results"),
    ]

    before = pages.map(((client, page)) => client.get(page).body)
    expect enroll(jar.client, room.code).status() == 201
    expect pages.map(((client, page)) => client.get(page).body) == before

    for name in ["Émile", "Zoe", "amy"] { room.admit(name) }
    expect room.standings(experiment).map<Text>(row => row.cut(' ').0)
      == ["bo", "amy", "cy", "Zoe", "Émile"]
  })
}

test "the spreadsheet has the same rows" {
  with_server(() => {
    var room = new_classroom(["bo", "cy", "di", "ed", "flo"])
    experiment = compare_light(room)
    sheet = room.teacher.get("{experiment}/results.csv")
    expect sheet.header("content-type") == "text/csv; charset=utf-8"
    expect sheet.body
      == "name,stage,rank,web_days,days_sealed,place,green_algae,film_algae,water_fleas,copepods,"
        + "ramshorn_snails,trumpet_snails,bacteria,water_mold,carbonate,nitrate,"
        + "green_algae_shortage,film_algae_shortage,water_fleas_shortage,copepods_shortage,"
        + "ramshorn_snails_shortage,trumpet_snails_shortage,bacteria_shortage,water_mold_shortage\r\n"
        + "bo,opened,1,100,100,desk,3,3,10,0,2,0,3,0,12,10,,,,,,,,\r\n"
        + "di,opened,1,100,100,windowsill,3,3,10,0,2,0,3,0,12,10,,,,,,,,\r\n"
        + "cy,opened,3,23,100,cupboard,3,3,10,0,2,0,3,0,12,10,oxygen,oxygen,oxygen,,oxygen,,oxygen,\r\n"
        + "ed,opened,4,0,100,desk,0,0,1,0,0,0,0,0,0,0,,,food,,,,,\r\n"
        + "flo,stocking,,,,desk,0,0,0,0,0,0,0,0,0,0,,,,,,,,\r\n"

    for name in ["a,b", "=a+b"] { room.admit(name) }
    lines = room.teacher.get("{experiment}/results.csv").body.lines().map<Text>(line => line)
    expect lines[5].starts_with("'=a+b,no_jar,") and lines[6].starts_with(`"a,b",no_jar,`)
  })
}

test "a name with a semicolon is quoted in the spreadsheet" {
  with_server(() => {
    room = new_classroom(["bo", "a;=b", "=a;b"])
    sheet = room.teacher.get("{room.set_experiment(now() + 1h)}/results.csv")
    expect sheet.body.lines().map<Text>(line => line.cut(',').0)
      == ["name", `"'=a;b"`, `"a;=b"`, "bo"]
  })
}
