import ./reading { Reading }
import ./report { Report }
import ./samples { sealed_jar, start }

fn scored(name: Str, web_days: Int?) -> Row { Row { student: name, name, web_days } }

test "rows go by rank, unranked last, and then by name" {
  rows = [
    scored("Zed", none),
    scored("flo", 0),
    scored("Ed", 9),
    scored("amy", none),
    scored("di", 9),
    scored("gus", 10),
    scored("cy", 2),
  ]

  expect Results(rows).rows.map(row => "{row.name} {row.rank else 0}").join(", ")
    == "gus 1, di 2, Ed 2, cy 4, flo 5, amy 0, Zed 0"
}

test "each shortage is counted under its own name" {
  rows = List.filled_by(5, at => {
    loss = Loss { species: :bacteria, day: 1, shortage: Shortage.all[at] }
    Row { ..scored("bo", 0), extinctions: List.filled(at + 1, loss) }
  })

  expect Results(rows + [scored("cy", none)]).shortages
    == Shortages { food: 1, oxygen: 2, light: 3, carbon: 4, nitrogen: 5 }
}

test "a row agrees with its jar's report" (stock: Stock, place: Place, half_days: u8) {
  var jar = sealed_jar(Stock { ..stock, bacteria: 1 }), log = List<Reading>()
  jar.move(place, start, edit log)
  jar.open(start + half_days * 13h, edit log)
  contents = jar.contents() else panic("it's open")
  report = Report(contents, log)
  var row = scored("bo", none)
  row.reveal_contents(contents)
  expect row.web_days == report.web_days and row.days_sealed == report.days_sealed
  expect row.is_web_alive == report.is_web_alive

  losses = row.extinctions else panic("it's open")
  expect losses.size == report.populations.count(curve => curve.extinction is not none)
  hours = losses.map(loss => {
    fate = report.populations.first_where(curve => curve.species == loss.species)?.extinction
      else panic("it didn't die out")
    expect loss.day == fate.day and loss.shortage == fate.shortage
    fate.hour
  })

  expect hours.is_sorted()
}
