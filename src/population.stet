// All the members of one species in a jar, as one amount of living tissue.
import server/store
import ./hardship { max_burden, whole, Hardship, Shortage }
import ./species { max_tissue, Food, Rate, Species }
import ./window { Place }

pub data Extinction { hour: Size, shortage: Shortage }

pub type Population {
  pub readonly species: Species,
  pub readonly tissue: Size,
  pub readonly extinction: Extinction? = none,
  hardship: Hardship = Hardship(),
}
  // A species is gone exactly when its extinction is on record, along with a shortage.
  claim (@tissue == 0) == (@extinction is not none)
  claim every method { follows(old self, self) }
  claim every method except [age] { @extinction == old @extinction }
  claim every method { burden(self) <= burden(old self) + whole }

pub Population is Equal, store.Row

// `later` is the same species as `earlier`, and if that had died out, it's still gone.
pub spec fn follows(earlier: Population, later: Population) -> Bool {
  later.species == earlier.species and if earlier.tissue == 0 { later == earlier }
}

// All that its shortages have cost it lately.
pub spec fn burden(one: Population) -> Int { one.hardship.total() }

// What it needs of `food` in `hour`: its appetite for each unit of its tissue, by the sun for
// algae.
pub spec fn food_need(one: Population, food: Food, hour: Size) -> Int {
  activity = if one.species.kind is :algae { window.sunshine(hour) } else { 100 }
  if one.species.food == food {
    one.tissue * one.species.appetite * activity / 1_000_000
  } else {
    0
  }
}

// What it needs oxygen for in an hour, as tissue to burn.
pub spec fn oxygen_need(one: Population, place: Place) -> Int {
  one.tissue * one.species.breath * place.warmth / 1_000_000
}

// The tissue that's left after an hour with oxygen for `share` of its `need`.
pub spec fn after_breathing(one: Population, need: Int, share: Int) -> Int {
  opaque

  left = one.tissue - share
  if need <= 0 {
    left
  } else {
    left - left * one.species.suffocation / 10_000 * (need - share) / need
  }
}

// Crowding adds a ten-thousandth to the hourly death rate for each this much tissue in a liter.
const crowding_step = 100_000
const max_crowding_rate = 500

// The least tissue from which algae or microbes can recover.
const smallest_colony = 2_000

pub fn Population.new(species: Species, portions: Size) -> Population {
  proved require portions > 0
  claim result.species == species and result.tissue == portions * species.portion
  claim burden(result) == 0

  Population { species, tissue: portions * species.portion }
}

// What it needs of `food` in this hour, to grow as fast as it can.
pub fn Population.appetite(self, food: Food, hour: Size) -> Size {
  proved require @tissue <= max_tissue
  claim never panics
  claim result == food_need(self, food, hour)
  claim result <= @tissue

  if @species.food == food { @for_hour(@species.appetite, hour) } else { 0 }
}

// Spreads an hourly rate over the day. Algae follow the sun, and the rest never pause.
fn Population.for_hour(self, rate: Rate, hour: Size) -> Size {
  proved require @tissue <= max_tissue
  claim never panics
  claim result <= @tissue

  activity = if @species.kind is :algae { window.sunshine(hour) } else { 100 }
  @tissue * rate * activity / 1_000_000
}

// The tissue that it needs to burn in an hour.
pub fn Population.breath(self, place: Place) -> Size {
  proved require @tissue <= max_tissue
  claim never panics
  claim result == oxygen_need(self, place)
  claim result <= @tissue / 2

  @tissue * @species.breath * place.warmth / 1_000_000
}

// When and where a meal is served, and what's to blame if it's too small.
pub data Serving { hour: Size, place: Place, scarcest: Shortage }

// Returns how much of the meal became its own tissue. It has gone short if that doesn't make up for
// what breathing and old age take.
pub fn Population.eat(edit self, meal: Size, serving: Serving) -> Size {
  proved require meal <= @tissue <= max_tissue and burden(self) <= max_burden
  claim never panics
  claim result <= meal and @tissue == old @tissue + result
  claim result == meal * @species.digests / 100

  kept = meal * @species.digests / 100
  upkeep = @for_hour(@species.breath * serving.place.warmth / 100 + @species.death, serving.hour)
  if kept < upkeep { @hardship.add(serving.scarcest, upkeep - kept, @tissue) }
  @tissue += kept
  kept
}

// Grazing never takes the last of a species, so there's a shortage behind every extinction.
pub fn Population.be_grazed(edit self, eaten: Size) {
  proved require eaten == 0 or eaten < @tissue
  claim never panics
  claim @tissue == old @tissue - eaten and burden(self) == burden(old self)

  @tissue -= eaten
}

// Burns the tissue that it got oxygen for. Returns how much more suffocated for want of the rest.
pub fn Population.breathe(edit self, needed: Size, burned: Size) -> Size {
  proved require burned <= needed <= @tissue / 2
  proved require @tissue <= max_tissue and burden(self) <= max_burden
  claim never panics
  claim @tissue == old @tissue - burned - result
  claim @tissue == after_breathing(old self, needed, burned)

  @tissue -= burned
  if burned == needed { return 0 }

  at_risk = @tissue * @species.suffocation / 10_000
  suffocated = at_risk * (needed - burned) / needed
  @hardship.add(:oxygen, suffocated, @tissue)
  @tissue -= suffocated
  suffocated
}

// Returns the tissue that died in this hour: of old age and crowding, or all of it if a shortage
// has left too little to carry on.
pub fn Population.age(edit self, liters: Size, hour: Size) -> Size {
  require liters > 0
  proved require liters <= 10 and @tissue <= max_tissue
  claim never panics
  claim @tissue == old @tissue - result

  // An extinction is dated now, and blamed on the shortage that has cost the most.
  claim if old @tissue > 0 and @extinction is some(end) {
    end.hour == hour and (old @hardship).worst() == end.shortage
  }

  if @tissue == 0 { return 0 }
  if @is_too_small() and @hardship.worst() is some(shortage) {
    @extinction = Extinction { hour, shortage }
    return replace(edit @tissue, 0)
  }

  crowding = min(@tissue / (liters * crowding_step), max_crowding_rate)
  dead = @tissue * (@species.death + crowding) / 10_000
  @tissue -= dead
  @hardship.fade()
  dead
}

// The last animal dies once it has wasted to half of its size.
fn Population.is_too_small(self) -> Bool {
  @tissue < if @species.is_animal() { @species.portion / 2 } else { smallest_colony }
}
