import ./helpers { amount_of }
import ./syntax { Statement, parse_line }

fn component(amount: Amount, name: Str) -> Statement {
  :detail(:component(Measured { amount, name }))
}

test "a component is a number, a unit and a name" {
  expect parse_line(each("  1 1/2 kg beef", "1.5kg beef", "3/2 KG beef", "1500 grams beef"))
    == component(amount_of(3, 2, :kilogram), "beef")
  expect parse_line("2 fl oz rum") == component(amount_of(2, 1, :fluid_ounce), "rum")
  expect parse_line(".5 cup 00 flour") == component(amount_of(1, 2, :cup), "00 flour")
}

// Every kind of line that has an amount and a name.
fn any_line_with(measured: Str) -> Text {
  each("{measured}", "replace: {measured} -> 1 g oil", "replace: 1 g oil -> {measured}")
}

fn is_weight_or_volume(unit: Unit) -> Bool { unit.measure is :weight | :volume }

test "no part of an amount is ever taken for part of a name" (first: Unit, second: Unit) {
  link = each(" ", " + ", " +", " & ", " plus ", " AND ", " minus ", " less ", " or ", " to ")
  number = each("8 ", "8", ".5 ", "1 1/2 ", "½ ")
  line = any_line_with("1 {first.symbol}{link}{number}{second.symbol} butter")

  // In "2 each 8 oz steak", the second amount can only be a size.
  if link == " " and not (is_weight_or_volume(first) and is_weight_or_volume(second)) {
    expect parse_line(line) is not none
  } else {
    expect parse_line(line) fails Mistake { .. }
  }
}

test "a name can have a number or a unit in it" (unit: Unit) {
  name = each("00 flour", "2% milk", "5 grain bread", "pound cake", "steak 8 oz", "to go cup")
  expect parse_line("1 {unit.symbol} {name}") == component(amount_of(1, 1, unit), name)
}

test "a density is a weight for a volume" {
  density =
    Density.of(amount_of(4, 5, :gram), amount_of(1, 1, :milliliter)) else panic("no density")
  written = each("0.8 g/ml", "800g / l", "4/5 kg per l", "80 g per 100 ml", "1.25 ml/g")
  expect parse_line("density: {written}") == :detail(:density(density))
}

test "yields and guest counts are read" {
  expect parse_line("yield: 10 portions") == :detail(:yield(amount_of(10, 1, :portion)))
  expect parse_line("Guests : 120") == :detail(:guests(120))
}

test "spare plates are a whole number or a percentage" {
  expect parse_line("Spare : 4") == :detail(:spare(:plates(fraction.whole(4))))
  expect parse_line("spare: {each("2.5%", "2.5 %", "2 1/2%", "5/2%")}")
    == :detail(:spare(:percent(fraction.ratio(5, 2))))

  unclear = each("", "0", "0%", "-1", "+1", "2.5", "4/2", "1 1/2", "%", "5%%", "4 plates", "5% + 1")
  expect parse_line("spare: {unclear}") fails Mistake { .. }
}

test "a pack, a minimum or a multiple is one amount" {
  expect parse_line("pack: 30 each") == :detail(:pack(amount_of(30, 1, :piece)))
  expect parse_line("Minimum: 1 1/2 l") == :detail(:minimum(amount_of(3, 2, :liter)))
  expect parse_line("multiple: 1/3 batch") == :detail(:multiple(amount_of(1, 3, :batch)))

  unclear = each("", "2", "l", "0 l", "-1 l", "2 l stock", "1 lb 8 oz", "5%")
  expect parse_line("{each("pack", "minimum", "multiple")}: {unclear}") fails Mistake { .. }
}

test "what's on hand is one amount, written as a minimum is" {
  expect parse_line("on hand: 3 l") == :detail(:on_hand(amount_of(3, 1, :liter)))
  expect parse_line("  On \t Hand : 1/2 batch # Friday's")
    == :detail(:on_hand(amount_of(1, 2, :batch)))

  unclear = each("", "2", "l", "0 l", "-1 l", "2 l stock", "1 lb 8 oz", "5%")
  expect parse_line("on hand: {unclear}") fails Mistake { .. }
}
