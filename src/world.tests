import random
import ./plain { PlainWorld }
import ./samples { balanced }

fn World.pass_hours(edit self, hours: Int, place: Place) {
  for _ in 0..hours { @pass_hour(place) }
}

fn after_hours(stock: Stock, hours: Int, place: Place) -> World {
  var world = World(2, stock)
  world.pass_hours(hours, place)
  world
}

test "a new jar holds its water's minerals and what was put in" {
  world = World(2, Stock { water_fleas: 3, carbonate: 1, nitrate: 2 })
  expect world.total_carbon() == 2 * 600_000 + 1_200_000 + 3 * 60_000
  expect world.total_nitrogen() == 2 * 20_000 + 2 * 200_000 + 3 * 10_000
}

test "algae grow and make oxygen by day, and use it up by night" {
  algae = Stock { green_algae: 3, carbonate: 10, nitrate: 10 }
  (dusk, dawn) = (after_hours(algae, 12, :desk), after_hours(algae, 24, :desk))
  expect dusk.tissue_of(:green_algae) > dawn.tissue_of(:green_algae) > 300_000
  expect dusk.oxygen_in_air > 2 * 1_200_000
  expect dawn.dissolved_oxygen < dusk.dissolved_oxygen
}

test "the air gives up what the water gets back, for as long as it has any" {
  (in_water, in_air, moved) =
    each((160_000, 50_000, 10_000), (160_000, 700, 700), (400_000, 50_000, -40_000))
  var world = World(1, balanced)
  (world.dissolved_oxygen, world.oxygen_in_air) = (in_water, in_air)
  world.exchange_air()
  expect world.dissolved_oxygen == in_water + moved and world.oxygen_in_air == in_air - moved
}

test "algae don't grow in the dark" {
  expect after_hours(balanced, 12, :cupboard).tissue_of(:film_algae) < 300_000
}

test "each grazer eats its own algae" {
  algae = Stock { green_algae: 3, film_algae: 3 }
  alone = after_hours(algae, 24, :cupboard)
  with_fleas = after_hours(Stock { ..algae, water_fleas: 10 }, 24, :cupboard)
  with_snails = after_hours(Stock { ..algae, ramshorn_snails: 1 }, 24, :cupboard)
  expect with_fleas.tissue_of(:green_algae) < alone.tissue_of(:green_algae)
  expect with_fleas.tissue_of(:film_algae) == alone.tissue_of(:film_algae)
  expect with_snails.tissue_of(:green_algae) == alone.tissue_of(:green_algae)
  expect with_snails.tissue_of(:film_algae) < alone.tissue_of(:film_algae)
}

test "without microbes, the nutrients end up in dead matter" {
  recycled = after_hours(balanced, 60 * 24, :desk)
  clogged = after_hours(Stock { ..balanced, bacteria: 0 }, 60 * 24, :desk)
  expect clogged.detritus + clogged.sediment > 3 * (recycled.detritus + recycled.sediment)
}

test "grazers split scarce algae by appetite" {
  var world = World(1, Stock { green_algae: 1, water_fleas: 100, copepods: 100 })
  world.graze(:green_algae, :green_algae, :desk)

  // They need 40,000 and 22,000, and find 62,000 * 90,000 / 240,000 = 23,250. They digest half.
  expect world.tissue_of(:green_algae) == 100_000 - 23_250
  expect world.tissue_of(:water_fleas) == 1_000_000 + 15_000 / 2
  expect world.tissue_of(:copepods) == 1_000_000 + 8_250 / 2
}

test "scarce oxygen is split by need, and those who go short suffocate" {
  var world = World(1, Stock { water_fleas: 100, ramshorn_snails: 10 })
  world.dissolved_oxygen = 6 * (4_500 + 1_200) / 2
  world.breathe(:desk)

  // Each gets half of its need, and so dies at half of its rate with no oxygen.
  expect world.dissolved_oxygen == 0
  expect world.tissue_of(:water_fleas) == 1_000_000 - 2_250 - 74_831
  expect world.tissue_of(:ramshorn_snails) == 1_000_000 - 600 - 9_994
}

fn World.killer_of(self, species: Species) -> Shortage? {
  (try @populations.first_where(one => one.species == species)).extinction?.shortage
}

test "grazers with nothing to graze starve" {
  world = after_hours(Stock { water_fleas: 5, ramshorn_snails: 1 }, 30 * 24, :desk)
  expect world.killer_of(:water_fleas) == :food and world.killer_of(:ramshorn_snails) == :food
}

test "algae die of whichever of their needs runs out" {
  (carbonate, nitrate, place, shortage) = each(
    (3, 3, Place.cupboard, Shortage.light),
    (0, 9, Place.desk, Shortage.carbon),
    (9, 0, Place.desk, Shortage.nitrogen),
  )

  world = after_hours(Stock { green_algae: 1, carbonate, nitrate }, 300 * 24, place)
  expect world.killer_of(:green_algae) == shortage
}

test "too many minerals make a bloom that suffocates the animals" {
  world = after_hours(Stock { ..balanced, carbonate: 30, nitrate: 30 }, 60 * 24, :desk)
  expect world.killer_of(:water_fleas) == :oxygen and world.killer_of(:green_algae) is none
}

test "a balanced jar keeps every species for a year" {
  expect after_hours(balanced, 365 * 24, :desk).populations.all(one => one.extinction is none)
}

test "the windowsill is too hot for the balanced jar, and the bookshelf too dim" {
  expect after_hours(balanced, 365 * 24, each(:windowsill, :bookshelf)).web_ended_at() is not none
}

test "grazers never take the last of the algae" {
  world = after_hours(Stock { ..balanced, green_algae: 1, water_fleas: 100 }, 10 * 24, :desk)
  expect world.tissue_of(:green_algae) > 0
}

test "a species stays extinct when good times return" {
  var world = after_hours(Stock { green_algae: 1, carbonate: 9, nitrate: 9 }, 60 * 24, :cupboard)
  dead = world.populations
  world.pass_hours(30 * 24, :windowsill)
  expect world.tissue_of(:green_algae) == 0 and world.populations == dead
}

test "a world may only become one with the same matter and the same dead" {
  stock = Stock { water_fleas: 1 }
  (young, dead) = (after_hours(stock, 0, :desk), after_hours(stock, 500, :desk))
  expect young.may_become(dead) and not dead.may_become(young)
  expect not young.may_become(World { ..young, dissolved_carbon: young.dissolved_carbon + 1 })
  expect not young.may_become(World { ..young, dissolved_nitrogen: young.dissolved_nitrogen - 1 })
  expect not young.may_become(World(2, Stock { copepods: 1 }))
}

test "a later world has the same jar, the same matter and the same species" {
  (young, later) = (after_hours(balanced, 5, :desk), after_hours(balanced, 9, :desk))
  expect young.may_become(later)
  expect not young.may_become(
    each(
      World { ..later, liters: 3 },
      World {
        ..later,
        dissolved_carbon: later.dissolved_carbon + 1,
        oxygen_in_air: later.oxygen_in_air - 1,
      },
      World { ..later, dissolved_nitrogen: later.dissolved_nitrogen + 1 },
      World { ..later, oxygen_in_air: later.oxygen_in_air + 1 },
      World { ..later, populations: later.populations.reversed() },
      after_hours(Stock { ..balanced, water_fleas: 0, copepods: 10 }, 9, :desk),
    )
  )
}

test "a world changes only as its hours go forward, and not once it's dead" {
  world = after_hours(balanced, 9, :desk)
  expect world.may_become(world)
  expect not world.may_become(after_hours(balanced, 8, :desk))
  expect not world.may_become(after_hours(balanced, 9, :cupboard))

  dead = after_hours(Stock { water_fleas: 1 }, 110, :desk)
  expect not dead.has_life()
    and not dead.may_become(after_hours(Stock { water_fleas: 1 }, 111, :desk))
}

test "a later world can't bring a species back, or rewrite how it died" {
  stock = Stock { film_algae: 3, water_fleas: 1, carbonate: 9, nitrate: 9 }
  world = after_hours(stock, 200, :desk)
  expect world.may_become(after_hours(stock, 201, :desk))
  expect not world.may_become(after_hours(stock, 201, :bookshelf))
  expect not world.may_become(World { ..after_hours(stock, 0, :desk), hour: 201 })
}

test "any jar keeps its carbon and nitrogen" (liters: Liters, stock: Stock, places: List<Place>) {
  var world = World(liters, stock)
  (carbon, nitrogen) = (world.total_carbon(), world.total_nitrogen())
  for place in places {
    world.pass_hours(7, place)
    expect world.total_carbon() == carbon and world.total_nitrogen() == nitrogen
  }
}

test "the order of the populations makes no difference" (stock: Stock, place: Place, seed: u64) {
  var world = World(1, stock), shuffled = World(1, stock), rng = random.new(seed)
  rng.shuffle(edit shuffled.populations)
  world.pass_hours(72, place)
  shuffled.pass_hours(72, place)
  shuffled.populations.sort_by(one => Int(one.species))
  expect shuffled == world
}

// Lives through each spell of hours in both, and expects every unit to agree after every hour.
fn compare_with_model(liters: Liters, stock: Stock, spells: [(Place, Int)]) {
  var world = World(liters, stock), model = PlainWorld(liters, stock)
  for (place, hours) in spells {
    for _ in 0..hours {
      world.pass_hour(place)
      model.pass_hour(place)
      expect world.populations.map(one => (one.species, Int(one.tissue)))
        == model.colonies.map(one => (one.species, one.tissue))
      expect world.populations.map(one => one.extinction.map(end => (Int(end.hour), end.shortage)))
        == model.colonies.map(one => one.end)
      expect world.dissolved_carbon == model.carbon and world.dissolved_nitrogen == model.nitrogen
      expect world.dissolved_oxygen == model.oxygen and world.oxygen_in_air == model.air
      expect world.detritus == model.detritus and world.sediment == model.sediment
      expect world.web_days() == model.web_hours / 24
    }
  }
}

type Spells = List<(Place, u8)> where it.size <= 6

test "any jar agrees with the plain model" (liters: Liters, stock: Stock, spells: Spells) {
  compare_with_model(liters, stock, spells.map(((place, hours)) => (place, Int(hours))))
}

// Each food has two eaters here, except the film, so every shortage has to be shared.
test "a jar with every species agrees with the plain model, through its extinctions" {
  minerals = each(0, 10, 100)
  stock = Stock {
    ..balanced,
    copepods: 10,
    trumpet_snails: 2,
    water_mold: 3,
    carbonate: minerals,
    nitrate: each(minerals, 100 - minerals),
  }

  compare_with_model(2, stock, [(each(Place.all), 60 * 24), (:cupboard, 30 * 24)])
}

test "eaters split scarce detritus by appetite" {
  var world = World(1, Stock { trumpet_snails: 10, bacteria: 50, water_mold: 50 })
  world.detritus = 100_000
  world.decay(:desk)

  // They need 11,000, 80,000 and 30,000, and find a quarter of that. They digest 40%, 50% and 50%.
  expect world.tissue_of(:trumpet_snails) == 1_000_000 + 1_100
  expect world.tissue_of(:bacteria) == 1_000_000 + 10_000
  expect world.tissue_of(:water_mold) == 1_000_000 + 3_750
  expect world.detritus == 100_000 - 14_850
}

test "algae split scarce nitrogen by appetite" {
  var world = World(1, Stock { green_algae: 10, film_algae: 10, carbonate: 10 })
  world.photosynthesize(:windowsill)

  // At dawn they need 16,000 and 10,000, and find 26,000 * 20,000 / 80,000 = 6,500.
  expect world.tissue_of(:green_algae) == 1_000_000 + 4_000
  expect world.tissue_of(:film_algae) == 1_000_000 + 2_500
}
