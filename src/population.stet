// All the members of one species in a jar, as one amount of living tissue.
import ./species { Species }
import ./window { Place }

pub type Population { pub readonly species: Species, pub readonly tissue: Size }

// Crowding adds a ten-thousandth to the hourly death rate for each this much tissue in a liter.
const crowding_step = 100_000
const max_crowding_rate = 500

pub fn Population.new(species: Species, portions: Size) -> Population {
  claim result.species == species and result.tissue == portions * species.portion

  Population { species, tissue: portions * species.portion }
}

// The food that it needs in this hour, to grow as fast as it can. Algae follow the sun.
pub fn Population.appetite(self, hour: Size) -> Size {
  activity = if @species.kind is :algae { window.sunshine(hour) } else { 100 }
  @tissue * @species.appetite * activity / 1_000_000
}

// The tissue that it needs to burn in an hour.
pub fn Population.breath(self, place: Place) -> Size {
  @tissue * @species.breath * place.warmth / 1_000_000
}

// Returns how much of the meal became its own tissue.
pub fn Population.eat(edit self, meal: Size) -> Size {
  claim result <= meal and @tissue == old @tissue + result

  kept = meal * @species.digests / 100
  @tissue += kept
  kept
}

pub fn Population.be_grazed(edit self, eaten: Size) {
  require eaten <= @tissue
  claim @tissue == old @tissue - eaten

  @tissue -= eaten
}

// Burns the tissue that it got oxygen for. Returns how much more suffocated for want of the rest.
pub fn Population.breathe(edit self, needed: Size, burned: Size) -> Size {
  require burned <= needed <= @tissue
  claim @tissue == old @tissue - burned - result

  @tissue -= burned
  if burned == needed { return 0 }

  at_risk = @tissue * @species.suffocation / 10_000
  suffocated = at_risk * (needed - burned) / needed
  @tissue -= suffocated
  suffocated
}

// Returns the tissue that died of old age and crowding.
pub fn Population.age(edit self, liters: Size) -> Size {
  require liters > 0
  claim @tissue == old @tissue - result

  crowding = min(@tissue / (liters * crowding_step), max_crowding_rate)
  dead = @tissue * (@species.death + crowding) / 10_000
  @tissue -= dead
  dead
}
