// Reads one line of a chef's file. README.md describes the format.
import unicode
import ./allergen_syntax { parse_allergens }
import ./amount { Amount, Density, Unit }
import ./book { Allergens, Spare }
import ./fraction { Fraction }
import ./mistake { Mistake }
import ./substitutions { Rate }

pub type Statement =
  | ingredient(name: Text)
  | recipe(name: Text)
  | dish(name: Text)
  | component(Measured)
  | allergens(Allergens)
  | density(Density)
  | pack(Amount)
  | yield(Amount)
  | minimum(Amount)
  | multiple(Amount)
  | on_hand(Amount)
  | guests(Int)
  | spare(Spare)
  | replace(Replacement)

// Such as "100 g butter".
pub data Measured { amount: Amount, name: Text }

// `left_side` is all that comes before the arrow, including any amount.
pub data Replacement { left_side: Text, original: Text, replacement: Text, rate: Rate? }

// Returns none for a line that's blank, or has only a comment.
pub fn parse_line(line: Str) -> Statement? {
  // This includes comments, or one that ends in a bare CR would hide the lines after it.
  if line.char_list().any(c => c != '\t' and c.is_unsafe_to_print()) {
    fail Mistake { message: "this line has a control character in it" }
  }

  (words, comment) = split_comment(unicode.words(line))
  [first, ..] = words else return none
  after_first = words[1..].join(" ")
  statement: Statement = match first.lower_ascii() {
    "ingredient" => :ingredient(parse_name(after_first))
    "recipe" => :recipe(parse_name(after_first))
    "dish" => :dish(parse_name(after_first))
    else => parse_detail(words.join(" "))
  }

  // Or else "mix # 1" and "mix # 2" would be the same thing.
  if ends_in_name(statement)
      and not comment.is_empty()
      and comment.char_list().all(c => unicode.is_digit(c)) {
    fail Mistake {
      message: "\"# {comment}\" could be a comment or the end of a name. If it's part of the name, "
        + "write \"#{comment}\". If it's a comment, add a word to it",
    }
  }

  statement
}

fn ends_in_name(statement: Statement) -> Bool {
  statement is :ingredient(_) | :recipe(_) | :dish(_) | :component(_) | :replace(_)
}

// Each tab or space, of any kind, counts as one.
pub fn indent_of(line: Str) -> Int {
  unicode.split_prefix_where(line, c => c.is_space()).0.char_count()
}

// Names with the same key mean the same thing.
pub fn key_of(name: Str) -> Text { unicode.name_key(as_seen(name)) }

// Drops extra spaces and invisible characters, such as the soft hyphens in pasted text.
fn as_seen(text: Str) -> Text {
  unicode.words(unicode.split_where(text, c => unicode.is_default_ignorable(c)).join("")).join(" ")
}

// A # inside a line only begins a comment if it stands alone, since "flour #1" is a name.
fn split_comment(take words: List<Str>) -> (List<Str>, Text) {
  if words.first() is some(first) and first.starts_with("#") { return ([], "") }
  mark = words.find("#") else return (words, "")
  (words[..mark], as_seen(words[mark + 1..].join(" ")))
}

fn parse_detail(text: Str) -> Statement {
  if text[0].is_digit() or text[0] == '.' { return :component(parse_measured(text)) }

  (field, after_colon) = text.cut(':')
  match (field.trim().lower_ascii(), after_colon?.trim()) {
    ("allergens", some(value)) => :allergens(parse_allergens(as_seen(value)))
    ("density", some(value)) => :density(parse_density(value))
    ("pack", some(value)) => :pack(parse_amount("a pack", value))
    ("yield", some(value)) => :yield(parse_yield(value))
    ("minimum", some(value)) => :minimum(parse_amount("a minimum", value))
    ("multiple", some(value)) => :multiple(parse_amount("a multiple", value))
    ("on hand", some(value)) => :on_hand(parse_amount("what's on hand", value))
    ("guests", some(value)) => :guests(parse_guests(value))
    ("spare", some(value)) => :spare(parse_spare(value))
    ("replace", some(value)) => :replace(parse_replacement(value))
    else => fail Mistake {
      message: "can't read \"{text}\". A line begins with an amount, or with one of: ingredient, "
        + "recipe, dish, allergens:, density:, pack:, yield:, minimum:, multiple:, on hand:, "
        + "guests:, spare:, replace:",
    }
  }
}

fn parse_name(text: Str) -> Text {
  if text.is_empty() { fail Mistake { message: "a name is missing" } }
  text
}

fn parse_measured(text: Str) -> Measured {
  leading_measured(text) else fail Mistake {
    message: "expected a number above zero, a unit and a name, as in \"100 g butter\" or "
      + "\"3 each egg\", but found \"{text}\". The units are "
      + Unit.all.map(unit => unit.symbol).join(", "),
  }
}

fn parse_density(text: Str) -> Density {
  whole_density(text) else fail Mistake {
    message: "a density is a weight for a volume, as in \"0.92 g/ml\" or \"125 g per cup\", "
      + "but found \"{text}\"",
  }
}

fn parse_yield(text: Str) -> Amount {
  if leading_amount(text) is some((amount, "")) and amount.measure is not :batches { return amount }
  fail Mistake {
    message: "a yield is one amount, as in \"2 l\", \"1.5 kg\" or \"10 portions\", "
      + "but found \"{text}\"",
  }
}

fn parse_amount(subject: Str, text: Str) -> Amount {
  if leading_amount(text) is some((amount, "")) { return amount }
  fail Mistake {
    message: "{subject} is one amount, as in \"2 l\" or \"30 each\", but found \"{text}\"",
  }
}

fn parse_guests(text: Str) -> Int {
  if text.parse_digits(10) is some(guests) and guests >= 1 { return guests }
  fail Mistake { message: "guests has to be a whole number from 1 up, but found \"{text}\"" }
}

fn parse_spare(text: Str) -> Spare {
  if leading_number(text) is some((number, rest)) {
    if text.bytes.all(byte => byte.is_digit()) { return :plates(number) }
    if rest.trim() == "%" { return :percent(number) }
  }

  fail Mistake {
    message: "spare has to be a whole number from 1 up, or a percentage above zero, as in \"4\" or "
      + "\"2.5%\", but found \"{text}\"",
  }
}

fn parse_replacement(text: Str) -> Replacement {
  [left, right] = text.split_text("->").map(side => side.trim()) else fail Mistake {
    message: "expected one arrow, as in \"replace: butter -> olive oil\", but found \"{text}\"",
  }

  match (leading_measured(left), leading_measured(right)) {
    (none, none) => Replacement {
      left_side: left,
      original: parse_name(left),
      replacement: parse_name(right),
      rate: none,
    }
    (some(taken_out), some(put_in)) => Replacement {
      left_side: left,
      original: taken_out.name,
      replacement: put_in.name,
      rate: Rate { original: taken_out.amount, replacement: put_in.amount },
    }
    else => fail Mistake {
      message: "give an amount on both sides or on neither, as in "
        + "\"replace: 100 g butter -> 80 ml olive oil\"",
    }
  }
}

fn whole_density(text: Str) -> Density? {
  (above, rest) = try leading_amount(text)
  below = (try (rest.strip_prefix(" per ") else rest.trim().strip_prefix("/"))).trim()
  (number, after_number) = leading_number(below) else (fraction.whole(1), below)
  (unit, "") = try leading_unit(after_number.trim()) else return none
  Density.of(above, Amount(number, unit))
}

fn leading_measured(text: Str) -> Measured? {
  (amount, rest) = try leading_amount(text)
  name = try rest.strip_prefix(" ")
  if continues_amount(amount, name) {
    fail Mistake {
      message: "\"{text}\" has two amounts. Write them as one, or if the second is a size, put it "
        + "after the name",
    }
  }

  Measured { amount, name }
}

const amount_links: List<Text> = ["+", "&", "plus ", "and ", "minus ", "less ", "or ", "to "]

// Whether what follows an amount begins with more of it, as in "1 lb 8 oz butter" or
// "1 cup + 2 tbsp flour". In "2 each 8 oz steak", the second amount is just a size.
fn continues_amount(first: Amount, following: Str) -> Bool {
  link = amount_links.first_where(word => following.lower_ascii().starts_with(word))
  (number, rest) =
    unicode.split_prefix_where(following[(link?.size else 0)..], c => not unicode.is_letter(c))
  (unit, _) = leading_unit(rest) else return false
  number.char_list().any(c => unicode.category(c) is :decimal_number | :other_number)
    and (link is not none or (amount.is_bulk(first.measure) and amount.is_bulk(unit.measure)))
}

// This and the next two functions also return the text that follows what they read.
fn leading_amount(text: Str) -> (Amount, Str)? {
  (number, after_number) = try leading_number(text)
  (unit, rest) = try leading_unit(after_number.trim())
  (Amount(number, unit), rest)
}

fn leading_number(text: Str) -> (Fraction, Str)? {
  (first, rest) = split_numeral(text)
  number = try fraction.parse(first)

  // A whole number may be followed by a fraction, as in "1 1/2".
  (second, after_second) = split_numeral(rest.trim())
  if first.bytes.all(byte => byte.is_digit()) and second.has('/') {
    return (number.plus(try fraction.parse(second)), after_second)
  }

  (number, rest)
}

fn leading_unit(text: Str) -> (Unit, Str)? {
  start = if text.lower_ascii().starts_with("fl oz") { "fl ".size } else { 0 }
  (_, rest) = unicode.split_prefix_where(text[start..], c => unicode.is_letter(c))
  (try Unit.named(text[..text.size - rest.size]), rest)
}

fn split_numeral(text: Str) -> (Str, Str) {
  unicode.split_prefix_where(text, c => c is '0'..='9' | '.' | '/')
}
