import ./stock { Stock }

fn look_at(stock: Stock, age: Size = 0) -> Sight { look(World(1, stock), age) }

test "a jar's days begin at dawn" {
  (age, day, time, is_daytime) = each(
    (0, 1, "06:00", true),
    (12, 1, "18:00", false),
    (23, 1, "05:00", false),
    (24, 2, "06:00", true),
  )

  sight = look_at(Stock {}, age)
  expect sight.day == day and sight.time == time and sight.is_daytime == is_daytime
}

test "green algae and bacteria cloud the water, and the film on the glass doesn't" {
  expect look_at(Stock { film_algae: 50 }).water == :clear
  expect look_at(Stock { bacteria: 25 }).water == :hazy
  expect look_at(Stock { green_algae: 5 }).cloudiness == 50
  expect look_at(Stock { green_algae: 20 }).water == :murky
}

test "cloudy water hides swimmers, but not the snails on the glass" {
  animals = Stock { water_fleas: 10, copepods: 1, ramshorn_snails: 3 }
  expect look_at(animals).animals.map(seen => seen.count) == [10, 1, 3]
  expect look_at(Stock { ..animals, green_algae: 5 }).animals == [
    Sighting { species: :water_fleas, count: 5 },
    Sighting { species: :ramshorn_snails, count: 3 },
  ]
}

test "trumpet snails come out at night" {
  snails = Stock { trumpet_snails: 8 }
  expect look_at(snails).animals[0].count == 2 and look_at(snails, 12).animals[0].count == 8
}

test "only animals are ever counted" (stock: Stock, age: u16) {
  expect look_at(stock, age).animals.all(seen => seen.species.is_animal())
}
