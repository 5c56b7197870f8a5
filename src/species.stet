// The species that a jar can hold, and how each of them lives.
import json { Json }

// All tissue, living or dead, is counted in units that hold one unit of nitrogen and this many of
// carbon.
pub const carbon_per_tissue = 6

// More than the fullest jar could make from all of its nitrogen. World's claims prove that.
pub const max_tissue = 100_000_000

pub type Kind = algae | grazer | snail | microbe
pub type Food = light_and_minerals | green_algae | film_algae | detritus
pub Kind is Json
pub Food is Json

pub type Percent = Int where 0 <= it <= 100

// A part of a population's tissue, in ten-thousandths for each hour.
pub type Rate = Int where 0 <= it <= 2_000

// - portion: the tissue in one portion, which for an animal is one body.
// - appetite: what it would eat, on average, if food were no object.
// - digests: how much of a meal becomes its own tissue. The rest is droppings.
// - breath: the tissue that it burns to stay alive, at room temperature.
// - death: what dies of old age.
// - suffocation: what dies when there's no oxygen at all.
pub table Species | kind: Kind | food: Food | portion: Size | appetite: Rate | digests: Percent
    | breath: Rate | death: Rate | suffocation: Rate {
  green_algae     | :algae   | :light_and_minerals | 100_000 | 400 | 100 | 30 | 15 | 300
  film_algae      | :algae   | :light_and_minerals | 100_000 | 250 | 100 | 16 | 12 | 300
  water_fleas     | :grazer  | :green_algae        | 10_000  | 400 | 50  | 45 | 20 | 1_500
  copepods        | :grazer  | :green_algae        | 10_000  | 220 | 50  | 26 | 10 | 800
  ramshorn_snails | :snail   | :film_algae         | 100_000 | 110 | 50  | 12 | 4  | 200
  trumpet_snails  | :snail   | :detritus           | 100_000 | 110 | 40  | 10 | 3  | 100
  bacteria        | :microbe | :detritus           | 20_000  | 800 | 50  | 90 | 20 | 500
  water_mold      | :microbe | :detritus           | 20_000  | 300 | 50  | 34 | 8  | 400
}

pub Species is Json

pub fn Species.is_animal(self) -> Bool { @kind is :grazer | :snail }

pub table Species.description(self) -> Str {
  :green_algae     => "Drifting cells that bloom quickly and turn the water green."
  :film_algae      => "A slow, thrifty film on the glass."
  :water_fleas     => "They breed fast and starve fast, and are the first to suffocate."
  :copepods        => "Slower than water fleas, and better at lasting out a lean spell."
  :ramshorn_snails => "They scrape the film from the glass."
  :trumpet_snails  => "They burrow for dead matter, and put up with stale water."
  :bacteria        => "They recycle dead matter quickly, and use a lot of oxygen to do it."
  :water_mold      => "It recycles dead matter slowly, on little oxygen."
}
