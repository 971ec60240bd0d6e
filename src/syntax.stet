// Reads one line of a chef's file. README.md describes the format. Amounts and lists of allergens
// have their own grammars, in amount_syntax.stet and allergen_syntax.stet.
import unicode
import ./allergen_syntax { parse_allergens }
import ./amount { Amount, Density }
import ./amount_syntax {
  Measured, leading_measured, parse_amount, parse_density, parse_guests, parse_measured,
  parse_spare, parse_yield,
}
import ./book { Allergens, Spare }
import ./mistake { Mistake }
import ./substitutions { Rate }

pub type Statement = heading(Heading) | detail(Detail)

// A line that begins a section, such as "recipe roux".
pub data Heading { kind: SectionKind, name: Text }
pub type SectionKind = ingredient | recipe | dish

// A line below a heading. One that can't repeat is a field, which a section gives at most once.
pub table Detail       | can_repeat: Bool = false | label: Str = name {
  component(Measured)  | true
  replace(Replacement) | true
  allergens(Allergens)
  density(Density)
  pack(Amount)
  yield(Amount)
  minimum(Amount)
  multiple(Amount)
  on_hand(Amount)
  guests(Int)
  spare(Spare)
}

// `left_side` is all that comes before the arrow, including any amount.
pub data Replacement { left_side: Text, original: Text, replacement: Text, rate: Rate? }

// Returns none for a line that's blank, or has only a comment.
pub fn parse_line(line: Str) -> Statement? {
  // This includes comments, or one that ends in a bare CR would hide the lines after it.
  if line.char_list().any(c => c != '\t' and c.is_unsafe_to_print()) {
    fail Mistake { message: "this line has a control character in it" }
  }

  (words, comment) = split_comment(unicode.words(line))
  [first, ..] = words else return none
  statement: Statement = match SectionKind.from_name(first.lower_ascii()) {
    some(kind) => :heading(Heading { kind, name: parse_name(words[1..].join(" ")) })
    none => :detail(parse_detail(words.join(" ")))
  }

  // Or else "mix # 1" and "mix # 2" would be the same thing.
  if ends_in_name(statement)
      and not comment.is_empty()
      and comment.char_list().all(c => unicode.is_digit(c)) {
    fail Mistake {
      message: "\"# {comment}\" could be a comment or the end of a name. If it's part of the name, "
        + "write \"#{comment}\". If it's a comment, add a word to it",
    }
  }

  statement
}

fn ends_in_name(statement: Statement) -> Bool {
  statement is :heading(_) | :detail(:component(_) | :replace(_))
}

// Each tab or space, of any kind, counts as one.
pub fn indent_of(line: Str) -> Int {
  unicode.split_prefix_where(line, c => c.is_space()).0.char_count()
}

// Names with the same key mean the same thing.
pub fn key_of(name: Str) -> Text { unicode.name_key(as_seen(name)) }

// Drops extra spaces and invisible characters, such as the soft hyphens in pasted text.
fn as_seen(text: Str) -> Text {
  unicode.words(unicode.split_where(text, c => unicode.is_default_ignorable(c)).join("")).join(" ")
}

// A # inside a line only begins a comment if it stands alone, since "flour #1" is a name.
fn split_comment(take words: List<Str>) -> (List<Str>, Text) {
  if words.first() is some(first) and first.starts_with("#") { return ([], "") }
  mark = words.find("#") else return (words, "")
  (words[..mark], as_seen(words[mark + 1..].join(" ")))
}

fn parse_detail(text: Str) -> Detail {
  if text[0].is_digit() or text[0] == '.' { return :component(parse_measured(text)) }

  (field, after_colon) = text.cut(':')
  match (field.trim().lower_ascii(), after_colon?.trim()) {
    ("allergens", some(value)) => :allergens(parse_allergens(as_seen(value)))
    ("density", some(value)) => :density(parse_density(value))
    ("pack", some(value)) => :pack(parse_amount("a pack", value))
    ("yield", some(value)) => :yield(parse_yield(value))
    ("minimum", some(value)) => :minimum(parse_amount("a minimum", value))
    ("multiple", some(value)) => :multiple(parse_amount("a multiple", value))
    ("on hand", some(value)) => :on_hand(parse_amount("what's on hand", value))
    ("guests", some(value)) => :guests(parse_guests(value))
    ("spare", some(value)) => :spare(parse_spare(value))
    ("replace", some(value)) => :replace(parse_replacement(value))
    else => fail Mistake {
      message: "can't read \"{text}\". A line begins with an amount, or with one of: ingredient, "
        + "recipe, dish, allergens:, density:, pack:, yield:, minimum:, multiple:, on hand:, "
        + "guests:, spare:, replace:",
    }
  }
}

fn parse_name(text: Str) -> Text {
  if text.is_empty() { fail Mistake { message: "a name is missing" } }
  text
}

fn parse_replacement(text: Str) -> Replacement {
  [left, right] = text.split_text("->").map(side => side.trim()) else fail Mistake {
    message: "expected one arrow, as in \"replace: butter -> olive oil\", but found \"{text}\"",
  }

  match (leading_measured(left), leading_measured(right)) {
    (none, none) => Replacement {
      left_side: left,
      original: parse_name(left),
      replacement: parse_name(right),
      rate: none,
    }
    (some(taken_out), some(put_in)) => Replacement {
      left_side: left,
      original: taken_out.name,
      replacement: put_in.name,
      rate: Rate { original: taken_out.amount, replacement: put_in.amount },
    }
    else => fail Mistake {
      message: "give an amount on both sides or on neither, as in "
        + "\"replace: 100 g butter -> 80 ml olive oil\"",
    }
  }
}
