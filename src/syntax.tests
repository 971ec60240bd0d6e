import ./helpers { amount_of }

fn heading(kind: SectionKind, name: Str) -> Statement { :heading(Heading { kind, name }) }

test "a heading's name keeps its case, and loses extra spaces" {
  expect parse_line("Recipe \t Crème\u{a0} anglaise ") == heading(:recipe, "Crème anglaise")
  expect parse_line("dish Course 1: soup") == heading(:dish, "Course 1: soup")
  expect parse_line("ingredient 00 flour") == heading(:ingredient, "00 flour")
}

test "comments are skipped, but a name can have a # in it" {
  expect parse_line(each("", "  ", "#note", "  # note")) is none
  expect parse_line("ingredient flour #1 # strong") == heading(:ingredient, "flour #1")
}

// Every kind of line that can end in a name.
fn any_line_ending_in(name: Str) -> Text {
  each(
    "ingredient {name}",
    "recipe {name}",
    "dish {name}",
    "1 g {name}",
    "replace: oil -> {name}",
    "replace: 1 g oil -> 2 g {name}",
  )
}

type Digit = Int where 0 <= it < digits.size

const digits: List<Text> = ["0", "1", "2", "9", "２", "٣", "4\u{200b}"]

test "a name never loses the number at its end" (first: Digit, rest: List<Digit>) {
  number = ([first] + rest).map(at => digits[at]).join("")
  line = any_line_ending_in("mix")
  space = each(" ", "\t", "\u{a0} ")
  expect parse_line("{line}{space}#{space}{number}{each("", space)}") fails Mistake { .. }
  expect parse_line("{line} #{number}") != parse_line(line)
}

test "every other comment stays a comment" {
  line = any_line_ending_in("mix")
  comment = each("", "1 stick", "no 2", "2nd", "1.5", "1 2", "2 # 3", "½", "\u{200b}")
  expect parse_line("{line} # {comment}") == parse_line(line)
}

test "a line with no name can have a number as its comment" {
  line = each("", "guests: 10", "spare: 1", "yield: 2 l", "allergens: soy", "pack: 1 kg")
  expect parse_line("{line} # 12") == parse_line(line)
}

test "a substitution has amounts on both sides, or on neither" {
  expect parse_line("replace: 00 flour->rice flour") == :detail(:replace(Replacement {
    left_side: "00 flour",
    original: "00 flour",
    replacement: "rice flour",
    rate: none,
  }))

  rate = Rate { original: amount_of(1, 1, :piece), replacement: amount_of(3, 1, :tablespoon) }
  expect parse_line("replace: 1 each egg -> 3 tbsp aquafaba") == :detail(:replace(Replacement {
    left_side: "1 each egg",
    original: "egg",
    replacement: "aquafaba",
    rate,
  }))
}

test "a line that's unclear is refused" {
  line = each(
    "recipe",
    "salt to taste",
    "alergens: milk",
    "3 eggs",
    "2 large eggs",
    "100 g",
    "0 g salt",
    "-5 g salt",
    "1,5 kg beef",
    "1.5 1/2 kg beef",
    "2 l'orange",
    "allergens: none, milk",
    "allergens: ,",
    "density: 0.9",
    "density: 0 g/ml",
    "density: 1 g/0 ml",
    "density: 1 g/kg",
    "density: 1 g/ml or so",
    "yield: 2 l, 8 portions",
    "yield: 2 batches",
    "replace: oil for butter",
    "replace: butter ->",
    "replace: butter -> oil -> lard",
    "replace: butter -> 80 ml oil",
    "guests: 0",
    "guests: 2.5",
    "guests: 99999999999999999999",
    "# note\r10 g peanuts",
    "recipe \u{1b}[2J",
  )
  expect parse_line(line) fails Mistake { .. }
}
