// A slow, plain model of a jar's inside, for the real one to be compared with. It has the species'
// and the places' tables, and shares none of the code: keep it that way, or one slip changes both.
import ./hardship { Shortage }
import ./species { Food, Species }
import ./stock { Stock }
import ./window { Place }

// `costs` has an item for each Shortage, and `end` is the hour and the cause of its extinction.
pub data Colony {
  species: Species,
  tissue: Int,
  costs: [Int; 5] = [0; 5],
  end: (Int, Shortage)? = none,
}

pub data PlainWorld {
  liters: Int,
  colonies: List<Colony>,
  carbon: Int,
  nitrogen: Int,
  oxygen: Int,
  air: Int,
  detritus: Int = 0,
  sediment: Int = 0,
  hour: Int = 0,
  web_hours: Int = 0,  // the hours at whose end it had both algae and animals
}

pub fn PlainWorld.new(liters: Int, stock: Stock) -> PlainWorld {
  colonies = Species.all.map(species => {
    Colony { species, tissue: stock.of(species) * species.portion }
  })

  PlainWorld {
    liters,
    colonies: colonies.filter(one => one.tissue > 0),
    carbon: liters * 600_000 + stock.carbonate * 1_200_000,
    nitrogen: liters * 20_000 + stock.nitrate * 200_000,
    oxygen: liters * 360_000,
    air: liters * 1_200_000,
  }
}

pub fn PlainWorld.pass_hour(edit self, place: Place) {
  @grow_algae(place)
  for (food, prey) in [(Food.green_algae, Species.green_algae), (:film_algae, :film_algae)] {
    exposed = max(@tissue(prey) - @liters * 10_000, 0)
    (eaten, kept) = @feed(food, @found(food, exposed, 150_000), :food, place)
    for edit one in @colonies {
      if one.species == prey { one.tissue -= eaten }
    }

    @detritus += eaten - kept
  }

  (_, recycled) = @feed(:detritus, @found(:detritus, @detritus, 300_000), :food, place)
  @detritus -= recycled

  @breathe(place)
  @die()

  buried = (@detritus * 8 + 9_999) / 10_000
  (@detritus, @sediment) = (@detritus - buried, @sediment + buried)

  saturated = @liters * 360_000
  oxygen = if @oxygen > saturated {
    saturated
  } else {
    @oxygen + min((saturated - @oxygen) / 20, @air)
  }

  (@oxygen, @air) = (oxygen, @oxygen + @air - oxygen)

  alive = @colonies.filter(one => one.tissue > 0).map(one => one.species.kind)
  if alive.has(:algae) and (alive.has(:grazer) or alive.has(:snail)) { @web_hours += 1 }
  @hour += 1
}

fn PlainWorld.grow_algae(edit self, place: Place) {
  clear = @liters * 2_000_000
  shaded = clear + @tissue(:green_algae) + @tissue(:film_algae)
  limits = [
    (@wanted(:light_and_minerals) * place.brightness * clear / (100 * shaded), Shortage.light),
    (@found(:light_and_minerals, @carbon / 6, 60_000), Shortage.carbon),
    (@found(:light_and_minerals, @nitrogen, 60_000), Shortage.nitrogen),
  ]

  (supply, scarcest) = limits.sorted_by(((amount, _)) => amount)[0]
  (_, grown) = @feed(:light_and_minerals, supply, scarcest, place)
  (@carbon, @nitrogen, @oxygen) = (@carbon - 6 * grown, @nitrogen - grown, @oxygen + 6 * grown)
}

// Returns what was eaten, and how much of that was digested.
fn PlainWorld.feed(
  edit self,
  food: Food,
  supply: Int,
  blame: Shortage,
  place: Place,
) -> (Int, Int) {
  (wanted, hour) = (@wanted(food), @hour)
  var eaten = 0, kept = 0
  for edit one in @colonies {
    if one.species.food != food { continue }
    meal = share(supply, one.per_hour(one.species.appetite, hour), wanted)
    digested = meal * one.species.digests / 100
    upkeep = one.per_hour(one.species.breath * place.warmth / 100 + one.species.death, hour)
    one.suffer(blame, upkeep - digested)
    one.tissue += digested
    (eaten, kept) = (eaten + meal, kept + digested)
  }

  (eaten, kept)
}

fn PlainWorld.breathe(edit self, place: Place) {
  (supply, wanted) = (@oxygen / 6, @colonies.sum(one => one.breath(place)))
  for edit one in @colonies {
    need = one.breath(place)
    burned = share(supply, need, wanted)
    one.tissue -= burned
    (@carbon, @nitrogen, @oxygen) = (@carbon + 6 * burned, @nitrogen + burned, @oxygen - 6 * burned)
    if burned < need {
      suffocated = one.tissue * one.species.suffocation / 10_000 * (need - burned) / need
      one.suffer(:oxygen, suffocated)
      one.tissue -= suffocated
      @detritus += suffocated
    }
  }
}

fn PlainWorld.die(edit self) {
  for edit one in @colonies {
    if one.tissue == 0 { continue }
    least = if one.species.kind is :grazer | :snail { one.species.portion / 2 } else { 2_000 }
    worst = Shortage.all.sorted_by(shortage => -one.costs[Int(shortage)])[0]
    var dead = one.tissue
    if one.tissue < least and one.costs[Int(worst)] > 0 {
      one.end = (@hour, worst)
    } else {
      crowding = min(one.tissue / (@liters * 100_000), 500)
      dead = one.tissue * (one.species.death + crowding) / 10_000
      for edit cost in one.costs { cost -= cost / 128 }
    }

    one.tissue -= dead
    @detritus += dead
  }
}

fn PlainWorld.tissue(self, species: Species) -> Int {
  @colonies.sum(one => if one.species == species { one.tissue } else { 0 })
}

fn PlainWorld.wanted(self, food: Food) -> Int {
  eaters = @colonies.filter(one => one.species.food == food)
  eaters.sum(one => one.per_hour(one.species.appetite, @hour))
}

fn PlainWorld.found(self, food: Food, present: Int, half_per_liter: Int) -> Int {
  min(present, @wanted(food) * present / (present + @liters * half_per_liter))
}

fn share(supply: Int, need: Int, wanted: Int) -> Int {
  if supply >= wanted { need } else { supply * need / wanted }
}

const morning_sun = [40, 115, 180, 235, 290, 340]

fn Colony.per_hour(self, rate: Int, hour: Int) -> Int {
  time = hour % 24
  sun = if time < 12 { morning_sun[min(time, 11 - time)] } else { 0 }
  @tissue * rate * (if @species.kind is :algae { sun } else { 100 }) / 1_000_000
}

fn Colony.breath(self, place: Place) -> Int { @tissue * @species.breath * place.warmth / 1_000_000 }

fn Colony.suffer(edit self, shortage: Shortage, lost: Int) {
  if lost > 0 {
    @costs[Int(shortage)] += (lost * 1_000_000 + @tissue - 1) / @tissue
  }
}
