// What can be seen of a jar through its glass.
import json { Json }
import ./population { Population }
import ./species { Species }
import ./window { hours_per_day }
import ./world { World }

pub type Water = clear | hazy | cloudy | murky
pub data Sighting { species: Species, count: Size }

// `day` starts at 1, and `cloudiness` is a percentage. `animals` has only those that can be seen,
// so it doesn't say whether the others are hidden or dead.
pub data Sight is Json {
  day: Size,
  time: Text,
  is_daytime: Bool,
  cloudiness: Size,
  water: Water,
  animals: List<Sighting>,
}

// The drifting tissue in a liter that hides half of what swims in it.
const half_hidden = 500_000

// `age` is the jar's, in hours.
pub fn look(world: World, age: Size) -> Sight {
  // The cloudiness is only what drifts in the water, and the animals are only those in view.
  claim result.cloudiness == cloudiness_of(world)
  claim result.animals.map(seen => (seen.species, Int(seen.count)))
    == world.populations
      .map(one => (one.species, in_view(one, result.cloudiness, age)))
      .filter(seen => seen.1 > 0)

  // The rest follows from that and from the clock.
  claim result.water == water_at(result.cloudiness)
  claim result.is_at(age)

  drifting = world.tissue_of(:green_algae) + world.tissue_of(:bacteria) / 4
  cloudiness = 100 * drifting / (drifting + world.liters * half_hidden)
  is_daytime = window.is_daytime(age)
  Sight {
    day: window.day_of(age),
    time: time_at(age),
    is_daytime,
    cloudiness,
    water: water_at(cloudiness),
    animals: world.populations.filter_map(one => {
      count = bodies(one) * percent_visible(one.species, cloudiness, is_daytime) / 100
      if count > 0 { Sighting { species: one.species, count } } else { none }
    }),
  }
}

pub spec fn Sight.is_at(self, age: Size) -> Bool {
  @day == window.day_of(age) and @time == time_at(age) and @is_daytime == window.is_daytime(age)
}

spec fn cloudiness_of(world: World) -> Int {
  drifting = world.tissue_of(:green_algae) + world.tissue_of(:bacteria) / 4
  100 * drifting / (drifting + world.liters * 500_000)
}

spec fn in_view(one: Population, cloudiness: Int, age: Int) -> Int {
  count = (2 * one.tissue + one.species.portion) / (2 * one.species.portion)
  match one.species.kind {
    :algae | :microbe => 0
    :grazer => count * (100 - cloudiness) / 100
    :snail => if one.species is :trumpet_snails and age % 24 < 12 { count / 4 } else { count }
  }
}

fn time_at(age: Size) -> Text { "{((age + window.dawn) % hours_per_day).zero_pad(2)}:00" }

table water_at(cloudiness: Size) -> Water {
  0..=9   => :clear
  10..=29 => :hazy
  30..=59 => :cloudy
  else    => :murky
}

fn bodies(population: Population) -> Size {
  (population.tissue + population.species.portion / 2) / population.species.portion
}

fn percent_visible(species: Species, cloudiness: Size, is_daytime: Bool) -> Int {
  match species {
    :green_algae | :film_algae | :bacteria | :water_mold => 0
    :water_fleas | :copepods => 100 - cloudiness
    :ramshorn_snails => 100                               // They're on the glass.
    :trumpet_snails => if is_daytime { 25 } else { 100 }  // They burrow by day.
  }
}
