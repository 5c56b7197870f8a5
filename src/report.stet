// What opening a jar reveals.
import json { Json }
import ./hardship { Shortage }
import ./jar { Contents }
import ./reading { Reading }
import ./species { carbon_per_tissue, Species }
import ./window { hours_per_day, Place }

pub data Fate { day: Size, hour: Size, shortage: Shortage }

// `tissue` divided by `portion` is the number of animals, or of portions of anything else.
pub data Curve { species: Species, portion: Size, extinction: Fate?, tissue: List<Size> }
pub Curve is Json { writes_null = true }

pub data Totals { sealed: Int, opened: Int }

// Each list of amounts or places has an item for each of `hours`. They end when the jar was opened,
// or when its last life died.
pub data Report is Json {
  days_sealed: Size,
  web_days: Size,
  is_web_alive: Bool,
  carbon: Totals,
  nitrogen: Totals,
  hours: List<Size>,
  places: List<Place>,
  populations: List<Curve>,
  dissolved_carbon: List<Size>,
  dissolved_nitrogen: List<Size>,
  dissolved_oxygen: List<Size>,
  detritus: List<Size>,
  sediment: List<Size>,
}

// `log` is every reading that the jar took, in order.
pub fn Report.new(contents: Contents, take log: List<Reading>) -> Report {
  // It gives the world's own score, and every species with the hour and the cause of its
  // extinction.
  claim result.web_days == contents.world.web_days()
  claim result.populations.size == contents.world.populations.size
  claim every at, one in contents.world.populations {
    curve = result.populations[at]
    curve.species == one.species
      and curve.extinction?.hour == one.extinction?.hour
      and curve.extinction?.shortage == one.extinction?.shortage
  }

  world = contents.world
  readings = with_last_point(log, contents)

  // The first reading is added up afresh, so that these totals are a check and not a copy.
  first = readings[0]
  first_tissue = first.tissue.sum() + first.detritus + first.sediment

  Report {
    days_sealed: contents.age / hours_per_day,
    web_days: world.web_days(),
    is_web_alive: world.web_ended_at() is none,
    carbon: Totals {
      sealed: first.dissolved_carbon + carbon_per_tissue * first_tissue,
      opened: world.total_carbon(),
    },
    nitrogen: Totals {
      sealed: first.dissolved_nitrogen + first_tissue,
      opened: world.total_nitrogen(),
    },
    hours: readings.map<Size>(one => one.hour),
    places: readings.map(one => one.place),
    populations: List.filled_by(world.populations.size, at => {
      population = world.populations[at]
      Curve {
        species: population.species,
        portion: population.species.portion,
        extinction: population.extinction.map(end => {
          Fate { day: window.day_of(end.hour), hour: end.hour, shortage: end.shortage }
        }),
        tissue: readings.map<Size>(one => one.tissue[at]),
      }
    }),
    dissolved_carbon: readings.map<Size>(one => one.dissolved_carbon),
    dissolved_nitrogen: readings.map<Size>(one => one.dissolved_nitrogen),
    dissolved_oxygen: readings.map<Size>(one => one.dissolved_oxygen),
    detritus: readings.map<Size>(one => one.detritus),
    sediment: readings.map<Size>(one => one.sediment),
  }
}

// The curves end with the world as it was found.
fn with_last_point(take log: List<Reading>, contents: Contents) -> List<Reading> {
  world = contents.world
  if world.has_life() { return log + [Reading(world, contents.place)] }

  last = log.last() else panic("a jar takes a reading in its first hour")
  if last.hour == world.hour { return log }

  // Older releases took no reading as a jar died, so use the last place that's on record.
  log + [Reading(world, last.place)]
}
