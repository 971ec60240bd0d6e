// Reads numbers, units and amounts, including densities and counts of plates.
import unicode
import ./amount { Amount, Density, Unit }
import ./book { Spare }
import ./fraction { Fraction }
import ./mistake { Mistake }

// Such as "100 g butter".
pub data Measured { amount: Amount, name: Text }

pub fn parse_measured(text: Str) -> Measured {
  leading_measured(text) else fail Mistake {
    message: "expected a number above zero, a unit and a name, as in \"100 g butter\" or "
      + "\"3 each egg\", but found \"{text}\". The units are "
      + Unit.all.map(unit => unit.symbol).join(", "),
  }
}

pub fn parse_density(text: Str) -> Density {
  whole_density(text) else fail Mistake {
    message: "a density is a weight for a volume, as in \"0.92 g/ml\" or \"125 g per cup\", "
      + "but found \"{text}\"",
  }
}

pub fn parse_yield(text: Str) -> Amount {
  if leading_amount(text) is some((amount, "")) and amount.measure is not :batches { return amount }
  fail Mistake {
    message: "a yield is one amount, as in \"2 l\", \"1.5 kg\" or \"10 portions\", "
      + "but found \"{text}\"",
  }
}

pub fn parse_amount(subject: Str, text: Str) -> Amount {
  if leading_amount(text) is some((amount, "")) { return amount }
  fail Mistake {
    message: "{subject} is one amount, as in \"2 l\" or \"30 each\", but found \"{text}\"",
  }
}

pub fn parse_guests(text: Str) -> Int {
  if text.parse_digits(10) is some(guests) and guests >= 1 { return guests }
  fail Mistake { message: "guests has to be a whole number from 1 up, but found \"{text}\"" }
}

pub fn parse_spare(text: Str) -> Spare {
  if leading_number(text) is some((number, rest)) {
    if text.bytes.all(byte => byte.is_digit()) { return :plates(number) }
    if rest.trim() == "%" { return :percent(number) }
  }

  fail Mistake {
    message: "spare has to be a whole number from 1 up, or a percentage above zero, as in \"4\" or "
      + "\"2.5%\", but found \"{text}\"",
  }
}

fn whole_density(text: Str) -> Density? {
  (above, rest) = try leading_amount(text)
  below = (try (rest.strip_prefix(" per ") else rest.trim().strip_prefix("/"))).trim()
  (number, after_number) = leading_number(below) else (fraction.whole(1), below)
  (unit, "") = try leading_unit(after_number.trim()) else return none
  Density.of(above, Amount(number, unit))
}

// Returns none unless the text is an amount and then a name.
pub fn leading_measured(text: Str) -> Measured? {
  (amount, rest) = try leading_amount(text)
  name = try rest.strip_prefix(" ")
  if continues_amount(amount, name) {
    fail Mistake {
      message: "\"{text}\" has two amounts. Write them as one, or if the second is a size, put it "
        + "after the name",
    }
  }

  Measured { amount, name }
}

const amount_links: List<Text> = ["+", "&", "plus ", "and ", "minus ", "less ", "or ", "to "]

// Whether what follows an amount begins with more of it, as in "1 lb 8 oz butter" or
// "1 cup + 2 tbsp flour". In "2 each 8 oz steak", the second amount is just a size.
fn continues_amount(first: Amount, following: Str) -> Bool {
  link = amount_links.first_where(word => following.lower_ascii().starts_with(word))
  (number, rest) =
    unicode.split_prefix_where(following[(link?.size else 0)..], c => not unicode.is_letter(c))
  (unit, _) = leading_unit(rest) else return false
  number.char_list().any(c => unicode.category(c) is :decimal_number | :other_number)
    and (link is not none or (amount.is_bulk(first.measure) and amount.is_bulk(unit.measure)))
}

// This and the next two functions also return the text that follows what they read.
fn leading_amount(text: Str) -> (Amount, Str)? {
  (number, after_number) = try leading_number(text)
  (unit, rest) = try leading_unit(after_number.trim())
  (Amount(number, unit), rest)
}

fn leading_number(text: Str) -> (Fraction, Str)? {
  (first, rest) = split_numeral(text)
  number = try fraction.parse(first)

  // A whole number may be followed by a fraction, as in "1 1/2".
  (second, after_second) = split_numeral(rest.trim())
  if first.bytes.all(byte => byte.is_digit()) and second.has('/') {
    return (number.plus(try fraction.parse(second)), after_second)
  }

  (number, rest)
}

fn leading_unit(text: Str) -> (Unit, Str)? {
  start = if text.lower_ascii().starts_with("fl oz") { "fl ".size } else { 0 }
  (_, rest) = unicode.split_prefix_where(text[start..], c => unicode.is_letter(c))
  (try Unit.named(text[..text.size - rest.size]), rest)
}

fn split_numeral(text: Str) -> (Str, Str) {
  unicode.split_prefix_where(text, c => c is '0'..='9' | '.' | '/')
}
