// What goes into a jar.
import json { Json }
import ./species { Species }

pub const max_portions = 100
pub const carbon_per_carbonate = 1_200_000
pub const nitrogen_per_nitrate = 200_000

pub type Portions = Int where 0 <= it <= max_portions

// How many portions there are of each thing. It keeps no trace of the order that they were added
// in, so nothing can come to depend on that.
pub data Stock is Json {
  green_algae: Portions = 0,
  film_algae: Portions = 0,
  water_fleas: Portions = 0,
  copepods: Portions = 0,
  ramshorn_snails: Portions = 0,
  trumpet_snails: Portions = 0,
  bacteria: Portions = 0,
  water_mold: Portions = 0,
  carbonate: Portions = 0,
  nitrate: Portions = 0,
}

// What a student may choose from, unless their teacher says otherwise.
pub const usual_choice = Stock {
  green_algae: 10,
  film_algae: 10,
  water_fleas: 40,
  copepods: 40,
  ramshorn_snails: 6,
  trumpet_snails: 6,
  bacteria: 10,
  water_mold: 10,
  carbonate: 30,
  nitrate: 30,
}

pub fn Stock.of(self, species: Species) -> Portions {
  match species {
    :green_algae => @green_algae
    :film_algae => @film_algae
    :water_fleas => @water_fleas
    :copepods => @copepods
    :ramshorn_snails => @ramshorn_snails
    :trumpet_snails => @trumpet_snails
    :bacteria => @bacteria
    :water_mold => @water_mold
  }
}

pub fn Stock.has_life(self) -> Bool { Species.all.any(species => @of(species) > 0) }

// Returns the name of something that there's more of than `choice` allows.
pub fn Stock.excess_over(self, choice: Stock) -> Str? {
  claim (result is none) == is_within(self, choice)

  for species in Species.all {
    if @of(species) > choice.of(species) { return species.name }
  }

  if @carbonate > choice.carbonate { return "carbonate" }
  if @nitrate > choice.nitrate { return "nitrate" }
  none
}

spec fn is_within(stock: Stock, choice: Stock) -> Bool {
  stock.green_algae <= choice.green_algae
    and stock.film_algae <= choice.film_algae
    and stock.water_fleas <= choice.water_fleas
    and stock.copepods <= choice.copepods
    and stock.ramshorn_snails <= choice.ramshorn_snails
    and stock.trumpet_snails <= choice.trumpet_snails
    and stock.bacteria <= choice.bacteria
    and stock.water_mold <= choice.water_mold
    and stock.carbonate <= choice.carbonate
    and stock.nitrate <= choice.nitrate
}
