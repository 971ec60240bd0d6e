import ./syntax { Statement, parse_line }

fn allergens(listed: List<Text>, is_complete: Bool) -> Statement {
  :detail(:allergens(Allergens { listed, is_complete }))
}

test "allergens are only complete if the chef says what they are" {
  expect parse_line("allergens: Milk,  tree nuts") == allergens(["milk", "tree nuts"], true)
  expect parse_line("allergens: None") == allergens([], true)
  expect parse_line(each("allergens:", "allergens: unknown", "allergens: ?", "allergens: # ask"))
    == allergens([], false)
  expect parse_line("allergens: soy, unknown") == allergens(["soy"], false)
}

type Word = milk | egg | soy | wheat | sesame | unknown

test "a list of allergens loses nothing, wherever it says unknown" (first: Word, rest: List<Word>) {
  names = ([first] + rest).map(word => "{word.name}")
  expect parse_line("allergens: {names.join(", ").upper_ascii()}")
    == allergens(names.filter(name => name != "unknown"), not names.has("unknown"))
}

type Mark = Int where 0 <= it < marks.size

const marks: List<Text> = ["?", "？", "-", "–", "—", ".", "…", "_", "*", "/", "(", " )"]

// Expects the line to be read as `expected`, unless a ( in it is never closed.
fn expect_allergens(stated: Str, expected: Statement) {
  line = "allergens: {stated}"
  for at, byte in stated.bytes {
    if byte == '(' and stated[at..].count("(") > stated[at..].count(")") {
      expect parse_line(line) fails Mistake { .. }
      return
    }
  }

  expect parse_line(line) == expected
}

test "an entry that names nothing leaves the list incomplete" (first: Mark, rest: List<Mark>) {
  blank = each(([first] + rest).map(at => marks[at]).join(""), "N/A", "TBD", "tbc")
  expect_allergens(blank, allergens([], false))
  expect_allergens(each("soy, {blank}", "{blank}, soy"), allergens(["soy"], false))
}

test "an entry that names something is listed, whatever marks are around it" (mark: Mark) {
  name = each("soy", "7", "大豆", "🥜")
  entry = each("{name}{marks[mark]}", "{marks[mark].trim()}{name}")
  expect_allergens(entry, allergens([entry], true))
}

test "a gap in brackets is a doubt, but a word that has brackets of its own isn't" {
  gap = each("nuts ()", "nuts (almond, )", "nuts (almond,, pecan)", "nuts (n/a)", "nuts (-)")
  expect_allergens(gap, allergens([gap], false))
  plain = each("nuts (none)", "unknown (ask)", "nuts (tbd (ask))", "nuts (pine (raw), pecan).")
  expect_allergens(plain, allergens([plain], true))
}

test "a ) that closes nothing is just a character" {
  expect_allergens("1) soy, 2) nuts (a, b)", allergens(["1) soy", "2) nuts (a, b)"], true))
  expect parse_line("allergens: soy), nuts (a") fails Mistake { .. }
}
