import ./amount { Unit }
import ./helpers { book_of }

fn source(name: Str, contents: [u8]) -> Source { Source { name, contents } }

fn refusal(text: Str) -> Text {
  _ = book_of(text) catch problem { return "{problem}" }
  "accepted"
}

test "a name can be used before its section, in another file and another case" {
  found = read([
    source("menu", "dish Soup\nguests: 4\n1 l CRE\u{300}ME"),
    source("pantry", "\u{feff}# Dairy\r\n\r\ningredient crème\r\n  allergens: milk\r\n"),
  ])
  expect found.items.size == 1 and found.dishes[0].guests == 4

  item = found.items[found.dishes[0].lines[0].item]
  expect item.name == "crème" and "{item.place}" == "pantry:3"
  expect item.kind is :ingredient(Allergens { listed: ["milk"], is_complete: true })
}

// Puts a character that can't be seen at each position of some ASCII text.
fn disguised(text: Str) -> Text {
  at = each(0..=text.size)
  hidden = each("\u{ad}", "\u{200b}", "\u{200c}", "\u{200d}", "\u{2060}", "\u{fe0f}", "\u{feff}")
  "{text[..at]}{hidden}{text[at..]}"
}

test "names that look the same are the same" {
  name = disguised(each("palm oil", " palm  oil "))
  found = book_of(
    each(
      "ingredient {name}; dish d; guests: 1; 1 g palm oil; replace: palm oil -> lard",
      "ingredient palm oil; dish d; guests: 1; 1 g {name}; replace: palm oil -> lard",
      "ingredient palm oil; dish d; guests: 1; 1 g palm oil; replace: {name} -> lard",
    )
  )
  dish = found.dishes[0]
  expect found.items.size == 2
  expect found.name(dish.substitutions.stand_in(dish.lines[0].item)) == "lard"
  expect refusal("dish palm oil; guests: 1; 1 g x; dish {name}; guests: 1; 1 g x")
    .ends_with("is already defined at in:1")
}

test "allergens that look the same are the same" {
  stated = each("", "none", "unknown", "-", "tree nuts, soy")
  expect book_of("ingredient x; allergens: {disguised(stated)}").items[0].kind
    == book_of("ingredient x; allergens: {stated}").items[0].kind
}

test "a name is printed as it was written, since some scripts need their joiners" {
  expect book_of("ingredient نان\u{200c}ها").items[0].name == "نان\u{200c}ها"
}

test "an ingredient that has no allergens line has unknown allergens" {
  expect book_of("ingredient salt").items[0].kind
    is :ingredient(Allergens { listed: [], is_complete: false })
}

test "a section ends with its file" {
  expect read([source("a", "ingredient flour"), source("b", "allergens: none")]) fails Problem {
    place: Place { file: "b", line: 1 },
    ..,
  }
}

test "a line that isn't UTF-8 is named" {
  expect read([source("a", ['\n', 0xe9])]) fails Problem { place: Place { line: 2, .. }, .. }
}

test "nothing can be said twice" {
  expect refusal("ingredient stock; recipe Stock; 1 l water")
    == "in:2: \"Stock\" is already defined at in:1"
  expect refusal("dish a; guests: 1; 1 g x; dish A; guests: 1; 1 g x")
    == "in:4: \"A\" is already defined at in:1"
  expect refusal("ingredient flour; allergens: wheat; allergens: none")
    == "in:3: this is already given in this section"
  expect refusal("recipe soup; 1 l water; dish soup; guests: 1; 1 batch soup") == "accepted"
}

test "a line has to suit its section" {
  expect refusal("recipe sauce; allergens: none")
    == "in:2: a recipe takes only yield:, density:, minimum:, multiple:, on hand: and what goes into it"
  expect refusal("ingredient pesto; 10 g pine nuts")
    == "in:2: an ingredient takes only allergens:, density: and pack:"
  expect refusal("dish soup; yield: 1 l")
    .starts_with("in:2: a dish takes only guests:, spare:, replace:")
}

test "a section that lacks what it needs is refused" {
  expect refusal("recipe sauce; yield: 1 l") == "in:1: nothing goes into \"sauce\""
  expect refusal("dish soup; guests: 4") == "in:1: nothing goes into \"soup\""
  expect refusal("dish soup; 1 l water") == "in:1: \"soup\" needs a guests: line"
}

test "substitutions that contradict each other are refused" {
  expect refusal("dish d; replace: butter -> Butter") == "in:2: \"butter\" can't replace itself"
  expect refusal("dish d; replace: butter -> oil; replace: butter -> lard")
    == "in:3: \"butter\" is already replaced at in:2"

  chain = each(
    "replace: butter -> lard; replace: lard -> oil",
    "replace: lard -> oil; replace: butter -> lard",
  )
  expect refusal("dish d; {chain}")
    == "in:3: \"lard\" is both put in and taken out, here and at in:2. Name the final replacement in each line"
  expect refusal("dish d; guests: 1; 1 g x; replace: butter -> oil; replace: lard -> oil")
    == "accepted"
}

test "spare plates are given once, and only in a dish" {
  expect refusal("dish d; spare: 1; spare: 5%") == "in:3: this is already given in this section"
  expect refusal("{each("recipe", "ingredient")} x; spare: 1").contains("takes only")
}

test "a minimum, a multiple or what's on hand is given once, and only in a recipe" {
  line = "{each("minimum", "multiple", "on hand")}: 1 l"
  expect refusal("recipe r; {line}; {line}") == "in:3: this is already given in this section"
  expect refusal("{each("dish", "ingredient")} x; {line}").contains("takes only")
}

test "a yield, a density or a guest count is given once, whatever comes between" {
  text = each(
    "recipe r; yield: 1 l; 1 g x; Yield: 2 l",
    "recipe r; density: 1 g/ml; yield: 1 l; density: 1 g/ml",
    "dish d; guests: 1; spare: 1; guests: 2",
  )
  expect refusal(text) == "in:4: this is already given in this section"
}

test "a pack is given once, and only for an ingredient" {
  expect refusal("ingredient x; pack: 1 l; pack: 1 kg")
    == "in:3: this is already given in this section"
  expect refusal("{each("dish", "recipe")} x; pack: 1 l").contains("takes only")
}

table Space | text: Str {
  plain     | " "
  tab       | "\t"
  no_break  | "\u{a0}"
  thin      | "\u{2009}"
  wide      | "\u{3000}"
}

data Block { kind: SectionKind, indent: List<Space>, line_indent: List<Space>, begins_file: Bool }

fn Block.text(self, name: Str) -> Text {
  lines: List<Text> = match @kind {
    :ingredient => ["allergens: peanut"]
    :recipe => ["1 g peanuts"]
    :dish => ["guests: 1", "1 g peanuts"]
  }

  margin = @line_indent.map(space => space.text).join("")
  "{@indent.map(space => space.text).join("")}{@kind.name} {name}\n\n#\n"
    + lines.map(line => "{margin}{line}\n").join("")
}

test "a section never begins inside another, and any other indenting is free" (
  blocks: List<Block>,
) {
  var files: List<Text> = [""], flat = "", above: Int? = none, nested: Place? = none
  for at, block in blocks {
    if block.begins_file {
      files.push("")
      above = none
    }

    last = files.size - 1
    if nested is none and above is some(indent) and block.indent.size > indent {
      nested = Place { file: "{last}", line: files[last].count("\n") + 1 }
    }

    above = block.indent.size
    files[last].add(block.text("x{at}"))
    flat.add(Block { ..block, indent: [], line_indent: [] }.text("x{at}"))
  }

  sources = List.filled_by(files.size, at => source("{at}", files[at].bytes))
  found = read(sources) catch problem {
    expect problem.place == nested
    return
  }

  expect nested is none
  expect line_counts(found) == line_counts(book_of(flat))
}

fn line_counts(found: Book) -> List<(Text, Int)> {
  found.dishes.map(dish => (dish.name, dish.lines.size))
    + found.items.map(item => (item.name, if item.kind is :recipe(it) { it.lines.size } else { 0 }))
}

test "an indented heading is blamed, and not the section that it cuts short" {
  expect refusal("recipe r;   Recipe note: stir;   1 g x").starts_with("in:2: this line reads as")
  expect refusal("dish d;   1 g r;   recipe r;     1 g x;   guests: 1")
    .starts_with("in:3: this line reads as")
}

test "a defined name that's written before an arrow is replaced, or the line is refused" (
  unit: Unit,
) {
  name = "{each("8 ", "8", "1 1/2 ", ".5 ")}{unit.symbol} steak"
  spelling = each("{name}", name.upper_ascii(), name.replace(" ", " \u{200b} "))
  definition = each("ingredient {spelling}", "recipe {spelling}\n1 g beef")
  pantry = source("pantry", definition.bytes)
  is_pantry_first = each(true, false)
  count = each("", "1 each ")
  dish = "dish d\nguests: 1\n1 each {name}\n2 oz steak\nreplace: {count}{name} -> {count}6 oz tofu"
  menu = source("menu", dish.bytes)
  found = read(if is_pantry_first { [pantry, menu] } else { [menu, pantry] }) catch problem {
    expect count == "" and "{problem.place}" == "menu:5"
    return
  }

  served = found.dishes[0].lines.map(line => found.dishes[0].substitutions.stand_in(line.item))
  expect served.map(item => found.name(item)) == ["6 oz tofu", "steak"]
}

test "a rate is only refused if its whole left side has an ingredient or recipe heading" {
  other = each(
    "ingredient steak",
    "ingredient 6 oz tofu",
    "ingredient 8 oz steak tips",
    "ingredient 1/2 lb steak",
    "dish 8 oz steak; guests: 1; 1 each 8 oz steak",
  )
  expect refusal("dish d; guests: 1; 2 oz steak; replace: 8 oz steak -> 6 oz tofu; {other}")
    == "accepted"
}

test "a rate that's also a name comes before its dish's other mistakes" {
  mistake = each(
    "replace: steak -> lamb",
    "replace: tofu -> lamb",
    "replace: lamb -> lamb",
    "yield: 1 l",
    "salt to taste",
  )
  unclear = "replace: 8 oz steak -> 6 oz tofu"
  blame = "\"8 oz steak\" is defined at in:4"
  expect refusal("dish d; {unclear}; {mistake}; ingredient 8 oz steak").starts_with("in:2: {blame}")
  expect refusal("dish d; {mistake}; {unclear}; ingredient 8 oz steak").starts_with("in:3: {blame}")
  expect refusal("dish d; 1 g x; replace: 8 oz steak -> 6 oz steak; ingredient 8 oz steak")
    .starts_with("in:3: {blame}")

  // An earlier section's are still found first.
  expect refusal("dish a; 1 g x; dish d; {unclear}; ingredient 8 oz steak")
    == "in:1: \"a\" needs a guests: line"
}

test "a rate that's also a name doesn't come before the mistakes of another section" {
  unclear = "replace: 8 oz steak -> 6 oz tofu; ingredient 8 oz steak"
  expect refusal("dish a; salt to taste; dish d; {unclear}").starts_with("in:2: can't read")
  expect refusal("recipe r; {unclear}").starts_with("in:2: a recipe takes only")

  // A heading that can't be read doesn't end the dish.
  expect refusal("dish d; recipe; {unclear}").starts_with("in:3: \"8 oz steak\" is defined")
}

test "a line above the first heading is refused for its own mistake, if it has one" {
  expect refusal("1 g salt; ingredient salt")
    == "in:1: this line needs an ingredient, recipe or dish heading above it"
  expect refusal("salt to taste; ingredient salt").starts_with("in:1: can't read")
}
