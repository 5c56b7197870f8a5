// The route that lists what a jar can be stocked with, and where it can stand.
import json { Json }
import server/http { Anyone }
import server/verbs { Verbs }
import ./species { carbon_per_tissue, Food, Kind, Species }
import ./stock { carbon_per_carbonate, nitrogen_per_nitrate, usual_choice, Stock }
import ./window { Place }

pub fn add_routes(edit router: http.Router<Text>) { router.read("GET /catalog", show) }

// `carbon` and `nitrogen` are the units in one portion.
data SpeciesEntry { name: Species, kind: Kind, eats: Food, carbon: Int, nitrogen: Int, about: Text }
data MineralEntry { name: Text, carbon: Int, nitrogen: Int }
data PlaceEntry { name: Place, light_percent: Int, warmth_percent: Int }

data Catalog is Json {
  species: List<SpeciesEntry>,
  minerals: List<MineralEntry>,
  places: List<PlaceEntry>,
  usual_choice: Stock,
}

fn show(_: Anyone) -> Catalog {
  Catalog {
    species: Species.all.map(one => SpeciesEntry {
      name: one,
      kind: one.kind,
      eats: one.food,
      carbon: one.portion * carbon_per_tissue,
      nitrogen: one.portion,
      about: one.description(),
    }),
    minerals: [
      MineralEntry { name: "carbonate", carbon: carbon_per_carbonate, nitrogen: 0 },
      MineralEntry { name: "nitrate", carbon: 0, nitrogen: nitrogen_per_nitrate },
    ],
    places: Place.all.map(place => PlaceEntry {
      name: place,
      light_percent: place.brightness,
      warmth_percent: place.warmth,
    }),
    usual_choice,
  }
}
