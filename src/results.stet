// How a class did in an experiment, side by side.
import json { Json }
import unicode
import ./hardship { Shortage }
import ./jar { Contents }
import ./species { Species }
import ./stock { Stock }
import ./window { hours_per_day, Place }

// A jar's stage as a reply gives it, which is never `opening`. Only a row of results can be
// `no_jar`.
pub type ShownStage = stocking | sealed | opened | missed | no_jar

pub data Loss { species: Species, day: Size, shortage: Shortage }

// `jar` is its id. The fields from `rank` on are none until it's opened.
pub data Row {
  student: Text,
  name: Text,
  jar: Text? = none,
  stage: ShownStage = :no_jar,
  stock: Stock? = none,
  place: Place? = none,
  rank: Int? = none,
  web_days: Int? = none,
  days_sealed: Int? = none,
  is_web_alive: Bool? = none,
  extinctions: List<Loss>? = none,
}

pub Row is Json { writes_null = true }

// Adds what was found in the opened jar.
pub fn Row.reveal_contents(edit self, contents: Contents) {
  world = contents.world
  @web_days = world.web_days()
  @days_sealed = contents.age / hours_per_day
  @is_web_alive = world.web_ended_at() is none
  @extinctions = world.populations
    .filter_map(one => (one.species, try one.extinction))
    .sorted_by(((_, end)) => end.hour)
    .map(((species, end)) => Loss { species, day: window.day_of(end.hour), shortage: end.shortage })
}

pub data Shortages { food: Int, oxygen: Int, light: Int, carbon: Int, nitrogen: Int }
pub data Results is Json { rows: List<Row>, shortages: Shortages }

pub fn Results.new(rows: [Row]) -> Results {
  // Nobody is left out, and a rank is one more than the number of higher scores.
  claim result.rows.size == rows.size
  claim every row in result.rows {
    if row.web_days is some(own) {
      row.rank is some(rank)
        and rank == 1 + rows.count(other => other.web_days is some(score) and score > own)
    } else {
      row.rank is none
    }
  }

  scores = rows.filter_map(row => row.web_days)
  var ranked = rows.map(row => Row { ..row, rank: row.web_days.map(own => rank_of(own, scores)) })
  ranked.sort_by(row => (row.rank is none, row.rank else 0, unicode.lower(row.name)))
  Results {
    rows: ranked,
    shortages: Shortages {
      food: count_losses(rows, :food),
      oxygen: count_losses(rows, :oxygen),
      light: count_losses(rows, :light),
      carbon: count_losses(rows, :carbon),
      nitrogen: count_losses(rows, :nitrogen),
    },
  }
}

fn rank_of(score: Int, scores: [Int]) -> Int { 1 + scores.count(other => other > score) }

fn count_losses(rows: [Row], shortage: Shortage) -> Int {
  rows.sum(row => row.extinctions?.count(loss => loss.shortage == shortage) else 0)
}
