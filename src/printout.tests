// Reads what's printed for one of the model's kitchens back into numbers, and expects each sheet to
// be laid out as it should be.
import ./model { Course, Kitchen, Measured }

// `step` is the position of the step that supplies it, if one does.
pub data Row { measured: Measured, step: Int?, label: Text }

// The amounts are in batches, and are zero if the sheet doesn't give them.
pub data StepSheet {
  recipe: Int,
  title: Text,
  dishes: List<Text>,
  used_on_hand: F64,
  batches: F64 = 0.0,
  left_over: F64 = 0.0,
  rows: List<Row> = [],
}

// The rows have the amounts for all the dish's plates.
pub data PlateSheet { rows: List<Row> }

// The pull list and the cards are left as lines.
pub data Printout {
  text: Text,
  pull_list: List<Text>,
  steps: List<StepSheet>,
  plates: List<PlateSheet>,
  cards: List<List<Text>>,
}

pub fn Printout.new(kitchen: Kitchen, text: Str) -> Printout {
  plating = entries(text, "PLATING")
  cards = entries(text, "ALLERGEN CARDS")
  expect plating.size == kitchen.courses.size and cards.size == kitchen.courses.size

  Printout {
    text,
    pull_list: entries(text, "PULL LIST").first() else [],
    steps: entries(text, "PREP").map(lines => step_sheet(kitchen, lines)),
    plates: List.filled_by(plating.size, at => plate_sheet(plating[at], at, kitchen.courses[at])),
    cards,
  }
}

// Returns the lines of each entry in a chapter.
fn entries(output: Str, title: Str) -> List<List<Text>> {
  paragraphs = output.split_text("\n\n").list()
  start = paragraphs.find_where(text => text.starts_with(title)) else return []
  rest = paragraphs[start + 1..]
  rest[..(rest.find_where(text => text.ends_with("=")) else rest.size)].map(
    text => text.lines().map(line => "{line}")
  )
}

fn step_sheet(kitchen: Kitchen, lines: [Text]) -> StepSheet {
  heading = lines[0].words().list()
  recipe = numbered(heading[2])
  (used_on_hand, from_make) = optional_amount(kitchen, recipe, "Use on hand", lines[2..])
  sheet = StepSheet {
    recipe,
    title: heading[2..].join(" "),
    dishes: lines[1].trim_prefix("  For: ").split_text("; ").map(name => "{name}"),
    used_on_hand,
  }

  if from_make == ["  Make: nothing"] { return sheet }

  batches = batches_made(kitchen, recipe, from_make[0])
  (left_over, rows) = optional_amount(kitchen, recipe, "Left over", from_make[1..])
  StepSheet { ..sheet, batches, left_over, rows: rows.map(line => row(line, 0)) }
}

// Reads "Make: 6 l (1.5 batches)", or "Make: 2 batches" for a recipe with no yield.
fn batches_made(kitchen: Kitchen, recipe: Int, line: Str) -> F64 {
  words = line.words().list()
  expect words.size == if kitchen.entries[recipe].yield is none { 3 } else { 5 }
  batches = number(words[words.size - 2].trim_prefix("("))
  expect is_near(in_batches(kitchen, measured(recipe, words[1], words[2])), batches, 2)
  batches
}

// Reads a line such as "Left over: 5 l", if it comes first. Also returns the lines that remain.
fn optional_amount(kitchen: Kitchen, recipe: Int, name: Str, lines: [Text]) -> (F64, [Text]) {
  [digits, unit] =
    (lines[0].strip_prefix("  {name}: ") else "").words().list() else return (0.0, lines)
  (in_batches(kitchen, measured(recipe, digits, unit)), lines[1..])
}

// A step gives its own amounts in its yield's measure, or in batches if it has no yield.
fn in_batches(kitchen: Kitchen, amount: Measured) -> F64 {
  expect amount.number > 0.0
    and amount.unit == (kitchen.entries[amount.item].yield?.in_base_unit().unit else "batch")
  kitchen.batches(amount)
}

fn plate_sheet(lines: [Text], dish: Int, course: Course) -> PlateSheet {
  guests = course.guests
  spare = course.spare_plates()
  heading = "d{dish}: {guests} {if guests == 1 { "guest" } else { "guests" }}"
  expect lines[0] == if spare == 0 { heading } else { "{heading} + {spare} spare" }
  for line in lines[2..] {
    words = line.words().list()
    per_guest = measured(0, words[0], words[1])
    in_all = measured(0, words[2], words[3])
    expect in_all.unit == per_guest.unit
      and is_near(in_all.number, per_guest.number * F64(guests + spare), 2)
  }

  PlateSheet { rows: lines[2..].map(line => row(line, 2)) }
}

// Reads a row whose amount follows `skipped` words.
fn row(line: Str, skipped: Int) -> Row {
  words = line.words().list()[skipped..]
  step = words.find("step").map(at => numbered(words[at + 1]) - 1)
  Row {
    measured: measured(numbered(words[2]), words[0], words[1]),
    step,
    label: words[2..].join(" "),
  }
}

pub fn measured(item: Int, digits: Str, unit: Str) -> Measured {
  singular: Text = match unit {
    "batches" => "batch"
    "cups" | "portions" => unit.trim_suffix("s")
    else => unit
  }

  Measured { item, number: number(digits), unit: singular }.in_base_unit()
}

pub fn number(text: Str) -> F64 { text.to_float() else panic("not a number: {text}") }

pub fn numbered(word: Str) -> Int {
  word.trim_chars(ascii_set("x,")).to_int() else panic("no number in {word}")
}

// Each number that was read from the sheets may have been rounded by 0.05%.
pub fn is_near(found: F64, expected: F64, roundings: Int) -> Bool {
  (found - expected).abs() <= expected * 0.000501 * F64(roundings)
}
