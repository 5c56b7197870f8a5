// The inside of a sealed jar, and what happens there in an hour. Everything is a whole number of
// units, and each step only moves units from one place to another.
import server/store
import ./hardship { max_burden, whole, Shortage }
import ./population {
  after_breathing, burden, follows, food_need, oxygen_need, Population, Serving,
}
import ./sharing { fair_share }
import ./species { carbon_per_tissue, max_tissue, Food, Species }
import ./stock { carbon_per_carbonate, nitrogen_per_nitrate, Stock }
import ./window { hours_per_day, Place }

pub type Liters = Int where 1 <= it <= 10

// What a jar holds for each liter before it's stocked. The water starts with all the oxygen that it
// can hold.
const water_carbon = 600_000
const water_nitrogen = 20_000
const water_oxygen = 360_000
const air_oxygen = 1_200_000

// The tissue in a liter at which half of what's wanted can be found, or half of the light gets in.
const half_minerals = 60_000
const half_algae = 150_000
const half_detritus = 300_000
const half_shade = 2_000_000

// The algae in a liter that grow where nothing can graze them.
const refuge = 10_000

// The ten-thousandths of the detritus that are buried in each hour. Nothing comes back from the
// sediment, so every jar runs down in the end.
const burial_rate = 8

// In an hour, the air makes up one part in this many of the oxygen that the water lacks.
const airing_hours = 20

// More than the fullest jar starts with.
const max_oxygen = 200_000_000

// The most that an hour adds to a population's burden, with each of its steps costing it all.
pub const max_hourly_burden = 8 * whole

pub type World {
  pub readonly liters: Liters,
  pub readonly hour: Size = 0,  // since it was sealed
  pub readonly populations: List<Population>,
  pub readonly dissolved_carbon: Size,
  pub readonly dissolved_nitrogen: Size,
  pub readonly dissolved_oxygen: Size,
  pub readonly oxygen_in_air: Size,
  pub readonly detritus: Size = 0,  // dead tissue that can still be eaten
  pub readonly sediment: Size = 0,  // dead tissue that can't
}
  // Nothing that happens in a jar changes its carbon or its nitrogen by a single unit.
  claim every method { all_carbon(self) == all_carbon(old self) }
  claim every method { all_nitrogen(self) == all_nitrogen(old self) }

  // Nor is any oxygen made or lost.
  claim every method { all_oxygen(self) == all_oxygen(old self) }

  claim every method { @liters == old @liters }

  // No species is ever added, and one that has died out never returns.
  claim every method { all_follow(old @populations, @populations) }

  // These limits are what keep an hour's arithmetic in range. They're spelled out because they're
  // also tested as a saved world is read.
  claim @dissolved_nitrogen + @populations.sum(one => one.tissue) + @detritus + @sediment
    <= max_tissue
  claim @dissolved_oxygen + @oxygen_in_air + @dissolved_carbon <= max_oxygen
  claim every method except [pass_hour] {
    @hour == old @hour and burdens_grow_by(whole, old @populations, @populations)
  }

pub World is Equal, store.Row

pub spec fn all_follow(earlier: [Population], later: [Population]) -> Bool {
  later.size == earlier.size and every i, one in earlier { follows(one, later[i]) }
}

// `later` has the same jar, the same totals and the same species, with the extinct ones still gone.
pub spec fn has_same_matter(earlier: World, later: World) -> Bool {
  later.liters == earlier.liters
    and all_carbon(later) == all_carbon(earlier)
    and all_nitrogen(later) == all_nitrogen(earlier)
    and all_oxygen(later) == all_oxygen(earlier)
    and all_follow(earlier.populations, later.populations)
}

spec fn burdens_grow_by(most: Int, earlier: [Population], later: [Population]) -> Bool {
  later.size == earlier.size and every i, one in earlier { burden(later[i]) <= burden(one) + most }
}

pub spec fn burdens_within(limit: Int, populations: [Population]) -> Bool {
  every one in populations { burden(one) <= limit }
}

spec fn living(populations: [Population]) -> Int { populations.sum(one => one.tissue) }

pub spec fn all_carbon(world: World) -> Int {
  world.dissolved_carbon + 6 * (living(world.populations) + world.detritus + world.sediment)
}

pub spec fn all_nitrogen(world: World) -> Int {
  world.dissolved_nitrogen + living(world.populations) + world.detritus + world.sediment
}

// Each unit of dissolved carbon holds one of oxygen, which algae set free and breathing takes back.
pub spec fn all_oxygen(world: World) -> Int {
  world.dissolved_oxygen + world.oxygen_in_air + world.dissolved_carbon
}

pub fn World.new(liters: Liters, stock: Stock) -> World {
  claim never panics
  claim result.hour == 0 and burdens_within(0, result.populations)

  // It holds its water and its stock, and nothing else.
  claim result.liters == liters and result.detritus == 0 and result.sediment == 0
  claim result.dissolved_carbon == 600_000 * liters + 1_200_000 * stock.carbonate
  claim result.dissolved_nitrogen == 20_000 * liters + 200_000 * stock.nitrate
  claim result.populations.map(one => one.species) == Species.all.filter(one => stock.of(one) > 0)
  claim every one in result.populations {
    one.tissue == stock.of(one.species) * one.species.portion
  }

  stocked = Species.all.filter(species => stock.of(species) > 0)
  World {
    liters,
    populations: stocked.map(species => Population(species, stock.of(species))),
    dissolved_carbon: liters * water_carbon + stock.carbonate * carbon_per_carbonate,
    dissolved_nitrogen: liters * water_nitrogen + stock.nitrate * nitrogen_per_nitrate,
    dissolved_oxygen: liters * water_oxygen,
    oxygen_in_air: liters * air_oxygen,
  }
}

pub fn World.total_carbon(self) -> Int {
  claim result == all_carbon(self)

  @dissolved_carbon + carbon_per_tissue * @total_tissue()
}

pub fn World.total_nitrogen(self) -> Int {
  claim result == all_nitrogen(self)

  @dissolved_nitrogen + @total_tissue()
}

fn World.total_oxygen(self) -> Int { @dissolved_oxygen + @oxygen_in_air + @dissolved_carbon }

fn World.total_tissue(self) -> Int { @populations.sum(one => one.tissue) + @detritus + @sediment }

pub fn World.tissue_of(self, species: Species) -> Size {
  @populations.first_where(one => one.species == species)?.tissue else 0
}

pub fn World.has_life(self) -> Bool {
  // A world's hours stop without life, so this has to last until every species has died out.
  claim result == any one in @populations { one.extinction is none }

  @populations.any(one => one.tissue > 0)
}

// The food web lasts for as long as there are both algae and animals. Returns the hour in which it
// ended, which is 0 if the jar never had both.
pub fn World.web_ended_at(self) -> Size? {
  claim every hour: Size {
    had_web(@populations, hour) == (result is none or hour < (result else 0))
  }

  algae = @all_gone_at(species => species.kind is :algae)
  animals = @all_gone_at(species => species.is_animal())
  match (algae, animals) {
    (some(one), some(other)) => min(one, other)
    (_, _) => algae else animals
  }
}

// How many whole days the food web lasted, or has lasted so far.
pub fn World.web_days(self) -> Size {
  claim never panics

  // It gets no day without a web, and the day after its last didn't end with one.
  claim every hour in 0..24 * result { had_web(@populations, hour) }
  claim not had_web(@populations, 24 * result + 23) or result == @hour / 24

  (@web_ended_at() else @hour) / hours_per_day
}

// Whether some algae and some animals were still alive at the end of `hour`.
spec fn had_web(populations: [Population], hour: Int) -> Bool {
  (any one in populations { one.species.kind is :algae and outlived(one, hour) })
    and any one in populations { one.species.kind is :grazer | :snail and outlived(one, hour) }
}

spec fn outlived(one: Population, hour: Int) -> Bool {
  if one.extinction is some(end) { hour < end.hour } else { true }
}

// Returns none while any species in the group is alive.
fn World.all_gone_at(self, is_in_group: fn(Species) -> Bool) -> Size? {
  claim every hour: Size {
    (any one in @populations { is_in_group(one.species) and outlived(one, hour) })
      == (result is none or hour < (result else 0))
  }

  var latest: Size = 0
  for one in @populations {
    if is_in_group(one.species) { latest = max(latest, (try one.extinction).hour) }
  }

  latest
}

// Whether `later` could be this world, some hours on. It doesn't live those hours again to see.
pub fn World.may_become(self, later: World) -> Bool {
  claim never panics
  claim result
    == if later.hour > @hour and @has_life() { has_same_matter(self, later) } else { later == self }

  if later.hour <= @hour or not @has_life() { return later == self }
  later.liters == @liters
    and later.total_carbon() == @total_carbon()
    and later.total_nitrogen() == @total_nitrogen()
    and later.total_oxygen() == @total_oxygen()
    and later.populations.size == @populations.size
    and every at, one in @populations {
      later.populations[at].species == one.species
        and (one.extinction is none or later.populations[at] == one)
    }
}

// Whether its counters have room for another hour. Jar's claims show that they always have.
pub spec fn World.can_pass_hour(self) -> Bool {
  @hour < 1 << 50 and burdens_within(max_burden - max_hourly_burden, @populations)
}

pub fn World.pass_hour(edit self, place: Place) {
  proved require @can_pass_hour()
  claim never panics
  claim terminates
  claim @hour == old @hour + 1
  claim burdens_grow_by(max_hourly_burden, old @populations, @populations)

  // Each food is shared out once, and so is the oxygen, by the needs of this hour and this place.
  claim every food: Food { serve(food: food).calls.size == 1 }
  claim before serve(_, _, _, serving) { serving.hour == old @hour and serving.place == place }
  claim World.breathe.calls.size == 1 and World.breathe(place: place) called

  // An extinction is dated in the hour that it happens.
  claim before Population.age(_, _, hour) { hour == old @hour }

  @photosynthesize(place)
  @graze(:green_algae, :green_algae, place)
  @graze(:film_algae, :film_algae, place)
  @decay(place)
  @breathe(place)
  @age()
  @bury()
  @exchange_air()
  @hour += 1
}

// Algae grow by as much as the scarcest of light, carbon and nitrogen allows, and give off oxygen.
fn World.photosynthesize(edit self, place: Place) {
  proved require burdens_within(max_burden, @populations)
  claim never panics

  wanted = @demand_for(:light_and_minerals)
  clear_water = @liters * half_shade
  shade = @tissue_of(:green_algae) + @tissue_of(:film_algae)
  light = wanted * place.brightness * clear_water / (100 * (clear_water + shade))
  carbon = within_reach(wanted, @dissolved_carbon / carbon_per_tissue, @liters * half_minerals)
  nitrogen = within_reach(wanted, @dissolved_nitrogen, @liters * half_minerals)

  supply = min(light, min(carbon, nitrogen))
  scarcest: Shortage = if supply == light {
    :light
  } else if supply == carbon {
    :carbon
  } else {
    :nitrogen
  }

  serving = Serving { hour: @hour, place, scarcest }
  grown = serve(edit @populations, :light_and_minerals, supply, serving).kept
  @dissolved_carbon -= grown * carbon_per_tissue
  @dissolved_nitrogen -= grown
  @dissolved_oxygen += grown * carbon_per_tissue
}

// `food` is the diet of those who eat `prey`.
fn World.graze(edit self, food: Food, prey: Species, place: Place) {
  proved require burdens_within(max_burden, @populations)
  claim never panics

  exposed = max(@tissue_of(prey) - @liters * refuge, 0)
  supply = within_reach(@demand_for(food), exposed, @liters * half_algae)
  serving = Serving { hour: @hour, place, scarcest: :food }
  Meals { eaten, kept } = serve(edit @populations, food, supply, serving)
  if @populations.find_where(one => one.species == prey) is some(at) {
    @populations[at].be_grazed(eaten)
  }

  @detritus += eaten - kept
}

// Microbes and burrowing snails eat dead matter. What they don't digest stays where it was.
fn World.decay(edit self, place: Place) {
  proved require burdens_within(max_burden, @populations)
  claim never panics

  supply = within_reach(@demand_for(:detritus), @detritus, @liters * half_detritus)
  serving = Serving { hour: @hour, place, scarcest: :food }
  @detritus -= serve(edit @populations, :detritus, supply, serving).kept
}

// Everything burns tissue with oxygen, which returns its carbon and nitrogen to the water.
fn World.breathe(edit self, place: Place) {
  proved require burdens_within(max_burden, @populations)
  claim never panics

  // All the oxygen in the water is shared by need.
  spec total_need = (old @populations).sum(one => oxygen_need(one, place))
  claim every i, one in old @populations {
    need = oxygen_need(one, place)
    share = fair_share(old @dissolved_oxygen / 6, need, total_need)
    @populations[i].tissue == after_breathing(one, need, share)
  }

  needs = @populations.map<Size>(one => one.breath(place))
  prove needs.sum() == total_need
  prove needs.sum() <= living(@populations)
  burned = sharing.by_need(@dissolved_oxygen / carbon_per_tissue, needs)
  prove every i, one in @populations {
    needs[i] == oxygen_need(one, place)
      and burned[i] == fair_share(@dissolved_oxygen / 6, needs[i], total_need)
  }

  for at in 0..needs.size {
    invariant @dissolved_oxygen == old @dissolved_oxygen - 6 * burned[..at].sum()
    invariant @populations.size == needs.size
    invariant every i, one in old @populations {
      if i < at {
        @populations[i].tissue == after_breathing(one, needs[i], burned[i])
      } else {
        identical(@populations[i], one)
      }
    }

    prove burned[..at].sum() + burned[at] <= burned.sum()
    suffocated = @populations[at].breathe(needs[at], burned[at])
    @detritus += suffocated
    @dissolved_oxygen -= burned[at] * carbon_per_tissue
    @dissolved_carbon += burned[at] * carbon_per_tissue
    @dissolved_nitrogen += burned[at]
  }
}

fn World.age(edit self) {
  claim never panics

  for at in 0..@populations.size {
    dead = @populations[at].age(@liters, @hour)
    @detritus += dead
  }
}

fn World.bury(edit self) {
  claim never panics

  buried = (@detritus * burial_rate).ceil_div(10_000)
  @detritus -= buried
  @sediment += buried
}

// Spare oxygen bubbles out at once, but comes back slowly. So a crowded jar gasps at night.
fn World.exchange_air(edit self) {
  claim never panics

  lack = @liters * water_oxygen - @dissolved_oxygen
  into_water = if lack < 0 { lack } else { min(lack / airing_hours, @oxygen_in_air) }
  @dissolved_oxygen += into_water
  @oxygen_in_air -= into_water
}

// What all the populations need of `food` in this hour.
fn World.demand_for(self, food: Food) -> Size {
  claim never panics
  claim result <= living(@populations)

  var total = 0
  for at, one in @populations {
    invariant 0 <= total <= living(@populations[..at])

    total += one.appetite(food, @hour)
  }

  total
}

// How much of what's wanted can be found in an hour. Food is harder to find as it thins out.
fn within_reach(wanted: Size, present: Size, half: Size) -> Size {
  require half > 0
  proved require wanted <= max_tissue and present <= max_tissue and half <= max_tissue
  claim never panics
  claim result <= present and result <= wanted

  min(present, wanted * present / (present + half))
}

// What was eaten in all, and how much of that became the eaters' own tissue.
data Meals { eaten: Size, kept: Size }

// Shares `supply` among the populations that eat `food`. It's the only way that anything is fed.
fn serve(edit populations: List<Population>, food: Food, supply: Size, serving: Serving) -> Meals {
  proved require living(populations) <= max_tissue and burdens_within(max_burden, populations)
  claim never panics
  claim all_follow(old populations, populations)
  claim burdens_grow_by(whole, old populations, populations)
  claim living(populations) == living(old populations) + result.kept
  claim result.kept <= result.eaten <= supply

  // Each one grows by what it digests of its fair share, wherever it stands in the list.
  spec total_need = (old populations).sum(one => food_need(one, food, serving.hour))
  claim every i, one in old populations {
    meal = fair_share(supply, food_need(one, food, serving.hour), total_need)
    populations[i].tissue == one.tissue + meal * one.species.digests / 100
  }

  needs = populations.map<Size>(one => one.appetite(food, serving.hour))
  prove needs.sum() == total_need
  prove needs.sum() <= living(populations)
  meals = sharing.by_need(supply, needs)
  var eaten = 0, kept = 0
  for at, meal in meals {
    invariant 0 <= kept <= eaten == meals[..at].sum()
    invariant every i, one in old populations {
      if i < at {
        populations[i].tissue == one.tissue + meals[i] * one.species.digests / 100
      } else {
        identical(populations[i], one)
      }
    }

    eaten += meal
    if populations[at].species.food == food { kept += populations[at].eat(meal, serving) }
  }

  Meals { eaten, kept }
}
