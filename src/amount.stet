// Amounts of food. An amount's number is private, so the only way from one measure to another is
// `Amount.converted`, which needs a stated density to pass between weight and volume.
import ./fraction { Fraction }
import ./rational { Rational }

pub table Measure | description: Str {
  weight          | "by weight"
  volume          | "by volume"
  pieces          | "by the piece"
  portions        | "in portions"
  batches         | "in batches"
}

// A unit's size is `size / per` grams, milliliters, pieces, portions or batches. The US units have
// their exact legal sizes.
pub table Unit | measure: Measure | size: Int     | per: Int    | symbol: Str | other_names: Str {
  milligram    | :weight          | 1             | 1000        | "mg"        | "milligram,milligrams"
  gram         | :weight          | 1             | 1           | "g"         | "gram,grams"
  kilogram     | :weight          | 1000          | 1           | "kg"        | "kilogram,kilograms"
  ounce        | :weight          | 45_359_237    | 1_600_000   | "oz"        | "ounce,ounces"
  pound        | :weight          | 45_359_237    | 100_000     | "lb"        | "lbs,pound,pounds"
  milliliter   | :volume          | 1             | 1           | "ml"        | ""
  centiliter   | :volume          | 10            | 1           | "cl"        | ""
  deciliter    | :volume          | 100           | 1           | "dl"        | ""
  liter        | :volume          | 1000          | 1           | "l"         | "liter,liters,litre,litres"
  teaspoon     | :volume          | 3_785_411_784 | 768_000_000 | "tsp"       | "teaspoon,teaspoons"
  tablespoon   | :volume          | 3_785_411_784 | 256_000_000 | "tbsp"      | "tablespoon,tablespoons"
  fluid_ounce  | :volume          | 3_785_411_784 | 128_000_000 | "fl oz"     | "floz"
  cup          | :volume          | 3_785_411_784 | 16_000_000  | "cup"       | "cups"
  pint         | :volume          | 3_785_411_784 | 8_000_000   | "pt"        | "pint,pints"
  quart        | :volume          | 3_785_411_784 | 4_000_000   | "qt"        | "quart,quarts"
  gallon       | :volume          | 3_785_411_784 | 1_000_000   | "gal"       | "gallon,gallons"
  piece        | :pieces          | 1             | 1           | "each"      | "ea,piece,pieces"
  portion      | :portions        | 1             | 1           | "portion"   | "portions,serving,servings"
  batch        | :batches         | 1             | 1           | "batch"     | "batches"
}

pub fn Unit.named(name: Str) -> Unit? {
  if name.is_empty() { return none }
  lower = name.lower_ascii()
  Unit.all.first_where(unit => unit.symbol == lower or unit.other_names.split(',').has(lower))
}

pub type Amount { pub readonly measure: Measure, size: Fraction }
pub Amount is Equal

// An amount as claims see it, in grams, milliliters, pieces, portions or batches.
pub spec data Quantity { measure: Measure, size: Rational }

pub spec fn Amount.value(self) -> Quantity { Quantity { measure: @measure, size: @size.value() } }

pub spec fn Quantity.scaled(self, factor: Rational) -> Quantity {
  Quantity { measure: @measure, size: @size.times(factor) }
}

// Its size in another measure, or none if that would take a guess.
pub spec fn Quantity.size_in(self, measure: Measure, density: Density?) -> Rational? {
  if measure == @measure { return @size }
  stated = try density
  if @measure is :volume and measure is :weight { return @size.times(stated.value()) }
  if @measure is :weight and measure is :volume { return @size.over(stated.value()) }
  none
}

pub fn Amount.new(number: Fraction, unit: Unit) -> Amount {
  claim result.measure == unit.measure
  claim result.value().size == number.value().times(rational.ratio(unit.size, unit.per))

  Amount { measure: unit.measure, size: number.times(fraction.ratio(unit.size, unit.per)) }
}

pub fn Amount.scaled(self, factor: Fraction) -> Amount {
  claim result.value() == @value().scaled(factor.value())

  Amount { measure: @measure, size: @size.times(factor) }
}

pub fn Amount.plus(self, other: Amount) -> Amount {
  require @measure == other.measure
  claim result.measure == @measure and result.value().size == @value().size.plus(other.value().size)

  Amount { measure: @measure, size: @size.plus(other.size) }
}

pub fn Amount.batch_count(self) -> Fraction? {
  claim match result {
    some(count) => @measure is :batches and count.value() == @value().size
    none => @measure is not :batches
  }

  if @measure is :batches { @size } else { none }
}

pub type Density { grams_per_milliliter: Fraction }

pub spec fn Density.value(self) -> Rational { @grams_per_milliliter.value() }

// Returns none unless one amount is a weight and the other is a volume.
pub fn Density.of(one: Amount, other: Amount) -> Density? {
  claim (result is not none) == is_crossing(one.measure, other.measure)
  claim if result is some(density) {
    density.value()
      == if one.measure is :weight {
        one.value().size.over(other.value().size)
      } else {
        other.value().size.over(one.value().size)
      }
  }

  match (one.measure, other.measure) {
    (:weight, :volume) => Density { grams_per_milliliter: one.size.over(other.size) }
    (:volume, :weight) => Density { grams_per_milliliter: other.size.over(one.size) }
    else => none
  }
}

pub table Mismatch   | obstacle: Str {
  no_density         | "no density is stated for it"
  unrelated_measures | "one can't be converted to the other"
}

pub fn Amount.converted(self, measure: Measure, density: Density?) -> Amount {
  // Without a density, no amount ever changes its measure.
  claim if density is none { succeeds == (measure == @measure) }
  claim if density is not none {
    succeeds == (measure == @measure or (is_bulk(measure) and is_bulk(@measure)))
  }

  claim if succeeds { result.measure == measure }
  claim if succeeds and measure == @measure { result == self }
  claim if succeeds { @value().size_in(measure, density) == result.value().size }
  claim if fails Mismatch(why) { (why is :no_density) == is_crossing(@measure, measure) }

  if measure == @measure { return self }
  size = match (@measure, measure, density) {
    (:volume, :weight, some(stated)) => @size.times(stated.grams_per_milliliter)
    (:weight, :volume, some(stated)) => @size.over(stated.grams_per_milliliter)
    (:volume, :weight, none) | (:weight, :volume, none) => fail Mismatch.no_density
    else => fail Mismatch.unrelated_measures
  }

  Amount { measure, size }
}

pub fn is_bulk(measure: Measure) -> Bool { measure is :weight | :volume }

// Whether one is a weight and the other a volume.
pub spec fn is_crossing(one: Measure, other: Measure) -> Bool {
  is_bulk(one) and is_bulk(other) and one != other
}

// Returns how many times `other` goes into this amount.
pub fn Amount.ratio_to(self, other: Amount, density: Density?) -> Fraction {
  claim if succeeds and density is none { @measure == other.measure }
  claim match @value().size_in(other.measure, density) {
    some(size) => succeeds and result.value() == size.over(other.value().size)
    none => fails
  }

  @converted(other.measure, density).size.over(other.size)
}

pub type System = metric | us

// The units that amounts are printed in, from the largest to the smallest.
fn printed_units(measure: Measure, system: System) -> List<Unit> {
  match (measure, system) {
    (:weight, :metric) => [:kilogram, :gram]
    (:weight, :us) => [:pound, :ounce]
    (:volume, :metric) => [:liter, :milliliter]
    (:volume, :us) => [:gallon, :quart, :cup, :tablespoon, :teaspoon]
    (:pieces, _) => [:piece]
    (:portions, _) => [:portion]
    (:batches, _) => [:batch]
  }
}

fn Amount.number_of(self, unit: Unit) -> Fraction {
  @size.over(fraction.ratio(unit.size, unit.per))
}

// Writes the amount, rounded, in the largest unit that it fills.
pub fn Amount.written(self, system: System) -> Text {
  units = printed_units(@measure, system)
  filled = units.find_where(unit => not @number_of(unit).is_below(fraction.whole(1)))
  unit = units[filled else (units.size - 1)]
  number = @number_of(unit).rounded()
  match unit {
    :cup | :portion if number != "1" => "{number} {unit.symbol}s"
    :batch if number != "1" => "{number} batches"
    else => "{number} {unit.symbol}"
  }
}
