// Jars that the tests share.
import ./jar { Design, Jar }
import ./reading { Reading }
import ./report { Report }
import ./stock { Stock }
import ./window { Place }

// In two liters on the desk, this keeps all of its species for over a year.
pub const balanced = Stock {
  green_algae: 3,
  film_algae: 3,
  water_fleas: 10,
  ramshorn_snails: 2,
  bacteria: 3,
  carbonate: 12,
  nitrate: 10,
}

pub const start = Moment.epoch()

// A jar of two liters that was sealed at `start`, and runs in real time.
pub fn sealed_jar(stock: Stock) -> Jar {
  var jar = Jar(Design { liters: 2, speed: 1, choice: stock })
  jar.restock(stock, start)
  jar.seal(start)
  jar
}

// The report on such a jar, if it's left on the desk and opened after `time`.
pub fn report_after(stock: Stock, time: Duration) -> Report { report_with_moves(stock, [], time) }

// The same, if it's moved at these times and never visited.
pub fn report_with_moves(stock: Stock, moves: [(Duration, Place)], time: Duration) -> Report {
  var jar = sealed_jar(stock), log = List<Reading>()
  for (after, place) in moves { jar.move(place, start + after, edit log) }
  jar.open(start + time, edit log)
  Report(jar.contents() else panic("it's open"), log)
}
