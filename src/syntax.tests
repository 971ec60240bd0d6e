fn amount_of(numerator: Int, denominator: Int, unit: Unit) -> Amount {
  Amount(fraction.ratio(numerator, denominator), unit)
}

fn component(amount: Amount, name: Str) -> Statement { :component(Measured { amount, name }) }

test "a heading's name keeps its case, and loses extra spaces" {
  expect parse_line("Recipe \t Crème\u{a0} anglaise ") == :recipe("Crème anglaise")
  expect parse_line("dish Course 1: soup") == :dish("Course 1: soup")
  expect parse_line("ingredient 00 flour") == :ingredient("00 flour")
}

test "comments are skipped, but a name can have a # in it" {
  expect parse_line(each("", "  ", "#note", "  # note")) is none
  expect parse_line("ingredient flour #1 # strong") == :ingredient("flour #1")
}

test "a component is a number, a unit and a name" {
  expect parse_line(each("  1 1/2 kg beef", "1.5kg beef", "3/2 KG beef", "1500 grams beef"))
    == component(amount_of(3, 2, :kilogram), "beef")
  expect parse_line("2 fl oz rum") == component(amount_of(2, 1, :fluid_ounce), "rum")
  expect parse_line(".5 cup 00 flour") == component(amount_of(1, 2, :cup), "00 flour")
}

// Every kind of line that has an amount and a name.
fn any_line_with(measured: Str) -> Text {
  each("{measured}", "replace: {measured} -> 1 g oil", "replace: 1 g oil -> {measured}")
}

// Every kind of line that can end in a name.
fn any_line_ending_in(name: Str) -> Text {
  each(
    "ingredient {name}",
    "recipe {name}",
    "dish {name}",
    "1 g {name}",
    "replace: oil -> {name}",
    "replace: 1 g oil -> 2 g {name}",
  )
}

type Digit = Int where 0 <= it < digits.size

const digits: List<Text> = ["0", "1", "2", "9", "２", "٣", "4\u{200b}"]

test "a name never loses the number at its end" (first: Digit, rest: List<Digit>) {
  number = ([first] + rest).map(at => digits[at]).join("")
  line = any_line_ending_in("mix")
  space = each(" ", "\t", "\u{a0} ")
  expect parse_line("{line}{space}#{space}{number}{each("", space)}") fails Mistake { .. }
  expect parse_line("{line} #{number}") != parse_line(line)
}

test "every other comment stays a comment" {
  line = any_line_ending_in("mix")
  comment = each("", "1 stick", "no 2", "2nd", "1.5", "1 2", "2 # 3", "½", "\u{200b}")
  expect parse_line("{line} # {comment}") == parse_line(line)
}

test "a line with no name can have a number as its comment" {
  line = each("", "guests: 10", "spare: 1", "yield: 2 l", "allergens: soy", "pack: 1 kg")
  expect parse_line("{line} # 12") == parse_line(line)
}

fn is_weight_or_volume(unit: Unit) -> Bool { unit.measure is :weight | :volume }

test "no part of an amount is ever taken for part of a name" (first: Unit, second: Unit) {
  link = each(" ", " + ", " +", " & ", " plus ", " AND ", " minus ", " less ", " or ", " to ")
  number = each("8 ", "8", ".5 ", "1 1/2 ", "½ ")
  line = any_line_with("1 {first.symbol}{link}{number}{second.symbol} butter")

  // In "2 each 8 oz steak", the second amount can only be a size.
  if link == " " and not (is_weight_or_volume(first) and is_weight_or_volume(second)) {
    expect parse_line(line) is not none
  } else {
    expect parse_line(line) fails Mistake { .. }
  }
}

test "a name can have a number or a unit in it" (unit: Unit) {
  name = each("00 flour", "2% milk", "5 grain bread", "pound cake", "steak 8 oz", "to go cup")
  expect parse_line("1 {unit.symbol} {name}") == component(amount_of(1, 1, unit), name)
}

test "a density is a weight for a volume" {
  density =
    Density.of(amount_of(4, 5, :gram), amount_of(1, 1, :milliliter)) else panic("no density")
  written = each("0.8 g/ml", "800g / l", "4/5 kg per l", "80 g per 100 ml", "1.25 ml/g")
  expect parse_line("density: {written}") == :density(density)
}

test "yields and guest counts are read" {
  expect parse_line("yield: 10 portions") == :yield(amount_of(10, 1, :portion))
  expect parse_line("Guests : 120") == :guests(120)
}

test "spare plates are a whole number or a percentage" {
  expect parse_line("Spare : 4") == :spare(:plates(fraction.whole(4)))
  expect parse_line("spare: {each("2.5%", "2.5 %", "2 1/2%", "5/2%")}")
    == :spare(:percent(fraction.ratio(5, 2)))

  unclear = each("", "0", "0%", "-1", "+1", "2.5", "4/2", "1 1/2", "%", "5%%", "4 plates", "5% + 1")
  expect parse_line("spare: {unclear}") fails Mistake { .. }
}

test "a pack, a minimum or a multiple is one amount" {
  expect parse_line("pack: 30 each") == :pack(amount_of(30, 1, :piece))
  expect parse_line("Minimum: 1 1/2 l") == :minimum(amount_of(3, 2, :liter))
  expect parse_line("multiple: 1/3 batch") == :multiple(amount_of(1, 3, :batch))

  unclear = each("", "2", "l", "0 l", "-1 l", "2 l stock", "1 lb 8 oz", "5%")
  expect parse_line("{each("pack", "minimum", "multiple")}: {unclear}") fails Mistake { .. }
}

test "what's on hand is one amount, written as a minimum is" {
  expect parse_line("on hand: 3 l") == :on_hand(amount_of(3, 1, :liter))
  expect parse_line("  On \t Hand : 1/2 batch # Friday's") == :on_hand(amount_of(1, 2, :batch))

  unclear = each("", "2", "l", "0 l", "-1 l", "2 l stock", "1 lb 8 oz", "5%")
  expect parse_line("on hand: {unclear}") fails Mistake { .. }
}

test "a substitution has amounts on both sides, or on neither" {
  expect parse_line("replace: 00 flour->rice flour") == :replace(Replacement {
    left_side: "00 flour",
    original: "00 flour",
    replacement: "rice flour",
    rate: none,
  })

  rate = Rate { original: amount_of(1, 1, :piece), replacement: amount_of(3, 1, :tablespoon) }
  expect parse_line("replace: 1 each egg -> 3 tbsp aquafaba") == :replace(Replacement {
    left_side: "1 each egg",
    original: "egg",
    replacement: "aquafaba",
    rate,
  })
}

test "a line that's unclear is refused" {
  line = each(
    "recipe",
    "salt to taste",
    "alergens: milk",
    "3 eggs",
    "2 large eggs",
    "100 g",
    "0 g salt",
    "-5 g salt",
    "1,5 kg beef",
    "1.5 1/2 kg beef",
    "2 l'orange",
    "allergens: none, milk",
    "allergens: ,",
    "density: 0.9",
    "density: 0 g/ml",
    "density: 1 g/0 ml",
    "density: 1 g/kg",
    "density: 1 g/ml or so",
    "yield: 2 l, 8 portions",
    "yield: 2 batches",
    "replace: oil for butter",
    "replace: butter ->",
    "replace: butter -> oil -> lard",
    "replace: butter -> 80 ml oil",
    "guests: 0",
    "guests: 2.5",
    "guests: 99999999999999999999",
    "# note\r10 g peanuts",
    "recipe \u{1b}[2J",
  )
  expect parse_line(line) fails Mistake { .. }
}
