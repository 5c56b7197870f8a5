test "each species has the field with its name" {
  species = each(Species.all)
  stock = json.decode_strict<Stock>(json.object().put(species.name, 7).finish())
  expect Species.all.filter(other => stock.of(other) == 7) == [species]
  expect stock.has_life()
}

test "minerals aren't life" { expect not Stock { carbonate: 1, nitrate: 1 }.has_life() }

test "a stock may use all of a choice, and no more" {
  expect usual_choice.excess_over(usual_choice) is none
  name = each("green_algae", "water_mold", "carbonate", "nitrate")
  expect json.decode<Stock>(json.object().put(name, 31).finish()).excess_over(usual_choice) == name
}
