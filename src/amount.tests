fn of(number: Str, unit: Str) -> Amount {
  Amount(fraction.parse(number) else panic("not a number"), Unit.named(unit) else panic("no unit"))
}

test "units have their legal sizes" {
  expect of("1", "kg") == of("1000", "g") and of("1", "g") == of("1000", "mg")
  expect of("1", "lb") == of("453.59237", "g") and of("1", "lb") == of("16", "oz")
  expect of("1", "l") == each(of("10", "dl"), of("100", "cl"), of("1000", "ml"))
  expect of("1", "gal") == each(of("3.785411784", "l"), of("4", "qt"), of("8", "pt"))
  expect of("2", "cups")
    == each(of("1", "pt"), of("16", "fl oz"), of("32", "tbsp"), of("96", "tsp"))
}

test "a unit can be written in any case, but isn't guessed" {
  expect Unit.named(each("L", "Litres")) == :liter
  expect Unit.named(each("", "t", "pinch", "gram,grams")) is none
}

test "a unit that's spelled out is the unit of that name" {
  unit =
    each(Unit.all.filter(unit => unit is not :centiliter | :deciliter | :fluid_ounce | :milliliter))
  plural = if unit is :batch { "batches" } else { "{unit.name}s" }
  expect Unit.named(unit.name) == unit and Unit.named(plural) == unit
}

test "no name stands for two units" {
  unit = each(Unit.all)
  expect Unit.named(unit.symbol) == unit
  expect unit.other_names.split(',').all(name => name.is_empty() or Unit.named(name) == unit)
}

test "a density converts both ways" {
  density = Density.of(of("0.8", "g"), of("1", "ml"))
  expect of("1", "l").converted(:weight, density) == of("800", "g")
  expect of("1", "kg").converted(:volume, density) == of("1.25", "l")
  expect Density.of(of("1", "l"), of("800", "g")) == density
  expect Density.of(of("1", "each"), of("50", "g")) is none
}

test "nothing else is converted" {
  expect of("1", "fl oz").converted(:weight, none) fails :no_density
  expect of("1", "oz").converted(:volume, none) fails :no_density
  density = Density.of(of("1", "g"), of("1", "ml"))
  expect of("1", each("each", "portion", "batch"))
    .converted(:weight, density) fails :unrelated_measures
}

test "an amount is printed in the largest unit that it fills" {
  expect of("999", "g").written(:metric) == "999 g"
  expect of("1000", "g").written(:metric) == "1 kg"
  expect of("1", "mg").written(:metric) == "0.001 g"
  expect of("1", "cup").written(:metric) == "236.6 ml"
  expect of("24", "oz").written(:us) == "1.5 lb"
  expect of("4", "qt").written(:us) == "1 gal"
  expect of("4", "cups").written(:us) == "1 qt"
  expect of("3", "tsp").written(:us) == "1 tbsp"
  expect of("96", "tsp").written(:us) == "2 cups"
  expect of("1/2", "tsp").written(:us) == "0.5 tsp"
  expect of("1", "portions").written(:us) == "1 portion"
  expect of("5/2", "batch").written(:metric) == "2.5 batches"
}
