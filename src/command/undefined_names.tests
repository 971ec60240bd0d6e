// Names that no file defines, in dishes with and without a substitution.
import server/scenarios
import ../main { dairy_free_pie, expect_printed, expect_refused, gravy, pantry, roux, run }

const margarine_gravy = "dish Gravy; guests: 4; 20 g roux; replace: butter -> margarine"

fn roux_of(fat: Str) -> Text { roux.replace("butter", fat) }

fn warning(place: Str, name: Str) -> Text {
  "banquet: warning: {place}: \"{name}\" isn't defined, so it's taken as an ingredient with "
    + "unknown allergens\n"
}

fn refusal(place: Str, name: Str, dish: Str) -> Text {
  "{place}: \"{name}\" isn't defined, and it goes into \"{dish}\", which has a substitution. "
    + "Correct the name, or give it an ingredient or recipe heading"
}

fn chapter_of(card: Str) -> Text { "ALLERGEN CARDS\n==============\n\n{card}" }

test "a name that isn't defined gets a warning, and unknown allergens" with scenarios {
  outcome = run([("menu", gravy)], "")
  expect outcome.exit_code == 0 and outcome.stdout.contains("UNKNOWN  may be in roux")
  expect outcome.stderr == warning("menu:3", "roux")
}

test "every file is read, and every name that isn't defined gets a warning" with scenarios {
  names = ["a", "b", "c", "d", "e"]
  dishes = names.map(name => "dish {name}; guests: 1; 1 g {name}")
  outcome = run(List.filled_by(names.size, at => (names[at][..], dishes[at][..])), "--only cards")
  expect outcome.exit_code == 0 and outcome.stderr.lines().size == names.size
  for name in names {
    expect outcome.stdout.contains("UNKNOWN  may be in {name}\n")
    expect outcome.stderr.contains("warning: {name}:3: \"{name}\" isn't defined")
  }
}

test "butter under an undefined name isn't served in a dish that replaces butter" with scenarios {
  name = "butter, softened"
  expect_refused(
    [pantry, ("sauces", roux_of(name)), ("dishes", dairy_free_pie)],
    refusal("sauces:3", name, "Pie, no dairy"),
    warnings: warning("sauces:3", name),
  )
}

test "once the butter's name is corrected, it's replaced at every level" with scenarios {
  output = """
    PULL LIST
    =========

      100 g  flour
      150 g  oil

    PREP, IN ORDER
    ==============

    Step 1: roux [oil for butter]
      For: Pie, no dairy
      Make: 200 g (1 batch)
        100 g  oil (in place of butter)
        100 g  flour

    PLATING
    =======

    Pie, no dairy: 10 guests
      per guest  in all
           20 g   200 g  roux [oil for butter], from step 1
            5 g    50 g  oil (in place of butter)

    ALLERGEN CARDS
    ==============

    Pie, no dairy
      Allergens:
        wheat  in flour
      Ingredients: flour, oil

    """
  expect_printed([pantry, ("sauces", roux), ("dishes", dairy_free_pie)], "", output)
}

test "an undefined plural is refused, however deep it is" with scenarios {
  sauces = "recipe pasta; yield: 500 g; 400 g flour; 4 each eggs; "
    + "recipe ravioli; yield: 10 portions; 500 g pasta; 2 each egg; "
    + "ingredient egg; allergens: egg; ingredient flax; allergens: none"
  ravioli = "dish Ravioli; guests: 6; 1 portion ravioli; replace: 1 each egg -> 10 g flax"
  expect_refused(
    [pantry, ("sauces", sauces), ("dishes", ravioli)],
    refusal("sauces:4", "eggs", "Ravioli"),
    warnings: warning("sauces:4", "eggs"),
  )
}

test "a replacement needs a heading, and a dish's isn't one" with scenarios {
  other_dish = each("", "; dish margarine; guests: 1; 1 g oil")
  expect_refused(
    [pantry, ("sauces", roux), ("dishes", margarine_gravy + other_dish)],
    refusal("dishes:4", "margarine", "Gravy"),
    warnings: warning("dishes:4", "margarine"),
  )
}

test "what goes into a replacement needs a heading too" with scenarios {
  sauces = "recipe margarine; yield: 1 kg; 1 kg whey; {roux}"
  expect_refused(
    [pantry, ("sauces", sauces), ("dishes", margarine_gravy)],
    refusal("sauces:3", "whey", "Gravy"),
    warnings: warning("sauces:3", "whey"),
  )
}

test "every warning comes before the refusal, which gives the line in its own dish" with scenarios {
  dishes = "dish Soup; guests: 1; 1 g salt; 1 g leeks; {dairy_free_pie}; 1 g salt; "
    + "dish Tea; guests: 1; 1 g tea"
  warnings =
    warning("dishes:3", "salt") + warning("dishes:4", "leeks") + warning("dishes:13", "tea")
  expect_refused(
    [pantry, ("sauces", roux), ("dishes", dishes)],
    refusal("dishes:10", "salt", "Pie, no dairy"),
    warnings,
  )
}

test "a heading with nothing under it is enough" with scenarios {
  card = """
    Gravy
      Allergens:
        wheat    in flour
        UNKNOWN  may be in margarine
      Ingredients: flour, margarine

    """
  sauces = "ingredient margarine; {roux}"
  expect_printed(
    [pantry, ("sauces", sauces), ("dishes", margarine_gravy)],
    "--only cards",
    chapter_of(card),
  )
}

test "a dish with no substitution only gets a warning, beside one that has one" with scenarios {
  dishes = "{dairy_free_pie}; dish Soup; guests: 40; 10 g roux; 1 g house seasoning"
  both_cards = """
    Pie, no dairy
      Allergens:
        wheat  in flour
      Ingredients: flour, oil

    Soup
      Allergens:
        milk     in butter
        wheat    in flour
        UNKNOWN  may be in house seasoning
      Ingredients: butter, flour, house seasoning

    """
  expect_printed(
    [pantry, ("sauces", roux), ("dishes", dishes)],
    "--only cards",
    chapter_of(both_cards),
    warnings: warning("dishes:9", "house seasoning"),
  )
}

test "a name that's replaced, or only in a replaced recipe, needs no heading" with scenarios {
  flatbread = "dish Flatbread; guests: 8; 20 g roux; 5 g lard; "
    + "replace: roux -> flour; replace: lard -> oil"
  card = "Flatbread\n  Allergens:\n    wheat  in flour\n  Ingredients: flour, oil\n"
  sauces = roux_of("butter, softened")
  expect_printed(
    [pantry, ("sauces", sauces), ("dishes", flatbread)],
    "--only cards",
    chapter_of(card),
  )
}

test "two names with headings are two things, and any words can be an allergen" with scenarios {
  sauces = "ingredient unsalted butter; allergens: milk, ask supplier; {roux_of("unsalted butter")}"
  card = """
    Pie, no dairy
      Allergens:
        ask supplier  in unsalted butter
        milk          in unsalted butter
        wheat         in flour
      Ingredients: flour, oil, unsalted butter

    """
  expect_printed(
    [pantry, ("sauces", sauces), ("dishes", dairy_free_pie)],
    "--only cards",
    chapter_of(card),
  )
}
