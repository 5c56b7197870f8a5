import ./plain { PlainWorld }
import ./samples { balanced, report_after, report_with_moves, sealed_jar, start }
import ./stock { Stock }

test "a jar that's opened at once shows what was put in" {
  report = report_after(Stock { water_fleas: 3 }, 0h)
  expect report.hours == [0] and report.populations[0].tissue == [30_000]
  expect report.carbon == Totals { sealed: 1_380_000, opened: 1_380_000 }
  expect report.nitrogen == Totals { sealed: 70_000, opened: 70_000 }
}

test "the curves run from sealing to opening" {
  expect report_after(balanced, 24h).hours == [0, 12, 24]
  expect report_after(balanced, 30h).hours == [0, 12, 24, 30]
}

test "the curves of a dead jar end with its last life" {
  report = report_after(Stock { water_fleas: 1 }, 24h * 100)

  // It loses 0.65% of itself in an hour, rounded down, so it's at half in hour 109.
  expect report.populations[0].extinction == Fate { day: 5, hour: 109, shortage: :food }
  expect report.hours.last() == 110 and report.populations[0].tissue.last() == 0
  expect report.days_sealed == 100
}

test "a dead jar's curves end where it died, wherever it's moved afterward" {
  // Its last flea dies in hour 109, after the reading at dusk.
  moves = [(109h, Place.bookshelf), (24h * 50, Place.cupboard)]
  report = report_with_moves(Stock { water_fleas: 1 }, moves, 24h * 100)
  expect report.hours.last_items(2) == [108, 110]
  expect report.places.last_items(2) == [:desk, :bookshelf]
}

test "a jar that was saved with no reading of its death ends where it was last read" {
  var jar = sealed_jar(Stock { water_fleas: 1 }), log = List<Reading>()
  jar.move(:cupboard, start + 24h * 50, edit log)
  jar.open(start + 24h * 100, edit log)
  expect log.pop()?.hour == 110
  report = Report(jar.contents() else panic("it's open"), log)
  expect report.points() == report_after(Stock { water_fleas: 1 }, 24h * 100).points()
}

test "a food web lasts while it has both algae and animals" {
  young = report_after(balanced, 24h * 30)
  expect young.is_web_alive and young.web_days == 30

  spent = report_after(balanced, 24h * 1_000)
  last_animal = spent.populations
    .filter(one => one.species.is_animal())
    .filter_map(one => one.extinction?.hour)
    .max()
  expect not spent.is_web_alive and spent.web_days == (last_animal else 0) / 24
  expect 365 < spent.web_days < 730

  never_was = report_after(each(Stock { green_algae: 1 }, Stock { copepods: 9 }), 24h * 5)
  expect not never_was.is_web_alive and never_was.web_days == 0
}

test "a food web ends with its algae, though its animals live on" {
  days = each(68, 1_000)
  stock = Stock { green_algae: 1, film_algae: 1, trumpet_snails: 6 }
  report = report_with_moves(stock, [(0h, :cupboard)], 24h * days)

  // The second algae die during day 66, so that's 65 whole days.
  expect report.populations.filter_map(one => one.extinction?.day)
    == if days == 68 { [44, 66] } else { [44, 66, 71] }
  expect not report.is_web_alive and report.web_days == 65
}

test "every point of the curves has the same matter, and none rises from zero" (stock: Stock) {
  report = report_after(Stock { ..stock, water_fleas: 1 }, 24h * 40)
  expect report.carbon.sealed == report.carbon.opened
  expect report.nitrogen.sealed == report.nitrogen.opened
  for at in 0..report.hours.size {
    tissue =
      report.populations.sum(one => one.tissue[at]) + report.detritus[at] + report.sediment[at]
    expect report.dissolved_carbon[at] + 6 * tissue == report.carbon.sealed
    expect report.dissolved_nitrogen[at] + tissue == report.nitrogen.sealed

    for curve in report.populations {
      is_gone = curve.extinction is some(fate) and report.hours[at] > fate.hour
      expect (curve.tissue[at] == 0) == is_gone
    }
  }
}

// Where a jar stood at one hour, each species' tissue, and then the pools of matter.
data Point { hour: Int, place: Place, amounts: List<Int> }

fn Report.points(self) -> List<Point> {
  List.filled_by(@hours.size, at => {
    curves = @populations.map(one => one.tissue)
      + [@dissolved_carbon, @dissolved_nitrogen, @dissolved_oxygen, @detritus, @sediment]
    Point { hour: @hours[at], place: @places[at], amounts: curves.map<Int>(curve => curve[at]) }
  })
}

fn point_of(live: PlainWorld, place: Place) -> Point {
  pools = [live.carbon, live.nitrogen, live.oxygen, live.detritus, live.sediment]
  Point { hour: live.hour, place, amounts: live.colonies.map(one => one.tissue) + pools }
}

// A jar spends some hours in each of these places, and is then opened.
type Stays = List<(Place, u8)> where it.size <= 6

// What someone would write down who watched the plain model through those hours.
fn watched(stock: Stock, stays: Stays) -> List<Point> {
  var live = PlainWorld(2, stock), points = List<Point>()
  for (place, hours) in stays {
    for _ in 0..Int(hours) {
      if live.hour % 12 == 0 { points.push(point_of(live, place)) }
      live.pass_hour(place)
      if live.colonies.all(one => one.tissue == 0) { return points + [point_of(live, place)] }
    }
  }

  points + [point_of(live, stays.last()?.0 else :desk)]
}

test "the curves show just what a jar held, and where it stood" (any_stock: Stock, stays: Stays) {
  // Most jars outlive their stays. One with only grazers dies during them.
  grazers = Stock { water_fleas: max(any_stock.water_fleas % 4, 1) }
  stock = each(Stock { ..any_stock, bacteria: 1 }, grazers)
  var moves = List<(Duration, Place)>(), elapsed = 0h
  for (place, hours) in stays {
    moves.push((elapsed, place))
    elapsed += hours * 1h
  }

  expect report_with_moves(stock, moves, elapsed).points() == watched(stock, stays)
}
