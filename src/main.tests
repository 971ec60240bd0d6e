// These tests run the real main on a simulated machine.
import server/scenarios { CommandResult, run_command, start_command, write_file }
import ./helpers { as_lines }

// A file's name and its text, in which "; " also ends a line.
pub type File = (Str, Str)

pub const pantry: File = (
  "pantry",
  """
    ingredient bones
      allergens: none
    ingredient butter
      allergens: milk
    ingredient celery
      allergens: celery
    ingredient flour
      allergens: wheat
    ingredient oil
      allergens: none
    ingredient water
      allergens: none
    """,
)

pub const roux = "recipe roux; yield: 200 g; 100 g butter; 100 g flour"
pub const gravy = "dish Gravy; guests: 30; 10 g roux"

pub const dairy_free_pie =
  "dish Pie, no dairy; guests: 10; 20 g roux; 5 g butter; replace: butter -> oil"

fn with_files(files: [File], scene: fn()) {
  scenarios.run(main, autostart: false, () => {
    for (name, text) in files { write_file(name, as_lines(text)) }
    scene()
  })
}

// Runs the command on the files, in their order.
pub fn run(files: [File], options: Str) -> CommandResult {
  var outcome = CommandResult {}
  with_files(files, () => {
    outcome = run_command("{files.map(file => file.0).join(" ")} {options}")
  })

  outcome
}

pub fn expect_printed(files: [File], options: Str, output: Str, warnings: Str = "") {
  expect run(files, options) == CommandResult { stdout: output, stderr: warnings }
}

// The command has to refuse the files and print nothing, whatever it's asked for.
pub fn expect_refused(files: [File], message: Str, warnings: Str = "") {
  options = each("", "--only cards", "--only sheets", "--units us")
  expect run(files, options)
    == CommandResult { exit_code: 1, stderr: "{warnings}banquet: {message}\n" }
}

const recipes: File = ("recipes", roux)
const menu: File = ("menu", gravy)

const sheets = """
  PULL LIST
  =========

    150 g  butter
    150 g  flour

  PREP, IN ORDER
  ==============

  Step 1: roux
    For: Gravy
    Make: 300 g (1.5 batches)
      150 g  butter
      150 g  flour

  PLATING
  =======

  Gravy: 30 guests
    per guest  in all
         10 g   300 g  roux, from step 1

  """

const cards = """
  ALLERGEN CARDS
  ==============

  Gravy
    Allergens:
      milk   in butter
      wheat  in flour
    Ingredients: butter, flour

  """

test "the files can come in any order" with scenarios {
  output = "{sheets}\n{cards}"
  expect_printed([pantry, recipes, menu], "", output)
  expect_printed([menu, recipes, pantry], "", output)
}

const example_recipes: [u8] = embed "../example/recipes.txt"
const example_menu: [u8] = embed "../example/menu.txt"
const example_output: [u8] = embed "../example/output.txt"

test "the example prints its output, with a version of each recipe for the dish without butter"
    with scenarios {
  expect_printed(
    [("recipes", example_recipes.utf8_lossy()), ("menu", example_menu.utf8_lossy())],
    "",
    example_output.utf8_lossy(),
  )
}

test "options choose what's printed, and in which units" with scenarios {
  files = [pantry, recipes, menu]
  expect_printed(files, "--only sheets", sheets)
  expect_printed(files, "--only cards", cards)
  expect run(files, "--units us").stdout.contains("Make: 10.58 oz (1.5 batches)")
}

test "a missing density stops the command, which names the ingredient and the line" with scenarios {
  expect_refused(
    [pantry, ("recipes", roux), ("menu", gravy), ("soup", "dish Soup; guests: 8; 1 tbsp roux")],
    "soup:3: \"roux\" is measured by volume here, but its yield (recipes:1) is by weight, and no "
      + "density is stated for it",
  )
}

test "a name that isn't defined gets a warning, and unknown allergens" with scenarios {
  outcome = run([("menu", gravy)], "")
  expect outcome.exit_code == 0 and outcome.stdout.contains("UNKNOWN  may be in roux")
  expect outcome.stderr == warning("menu:3", "roux")
}

test "every file is read, and every name that isn't defined gets a warning" with scenarios {
  names = ["a", "b", "c", "d", "e"]
  dishes = names.map(name => "dish {name}; guests: 1; 1 g {name}")
  outcome = run(List.filled_by(names.size, at => (names[at][..], dishes[at][..])), "--only cards")
  expect outcome.exit_code == 0 and outcome.stderr.lines().size == names.size
  for name in names {
    expect outcome.stdout.contains("UNKNOWN  may be in {name}\n")
    expect outcome.stderr.contains("warning: {name}:3: \"{name}\" isn't defined")
  }
}

fn roux_of(fat: Str) -> Text { roux.replace("butter", fat) }

fn warning(place: Str, name: Str) -> Text {
  "banquet: warning: {place}: \"{name}\" isn't defined, so it's taken as an ingredient with "
    + "unknown allergens\n"
}

fn refusal(place: Str, name: Str, dish: Str) -> Text {
  "{place}: \"{name}\" isn't defined, and it goes into \"{dish}\", which has a substitution. "
    + "Correct the name, or give it an ingredient or recipe heading"
}

test "butter under an undefined name isn't served in a dish that replaces butter" with scenarios {
  name = "butter, softened"
  expect_refused(
    [pantry, ("sauces", roux_of(name)), ("dishes", dairy_free_pie)],
    refusal("sauces:3", name, "Pie, no dairy"),
    warnings: warning("sauces:3", name),
  )
}

test "once the butter's name is corrected, it's replaced at every level" with scenarios {
  output = """
    PULL LIST
    =========

      100 g  flour
      150 g  oil

    PREP, IN ORDER
    ==============

    Step 1: roux [oil for butter]
      For: Pie, no dairy
      Make: 200 g (1 batch)
        100 g  oil (in place of butter)
        100 g  flour

    PLATING
    =======

    Pie, no dairy: 10 guests
      per guest  in all
           20 g   200 g  roux [oil for butter], from step 1
            5 g    50 g  oil (in place of butter)

    ALLERGEN CARDS
    ==============

    Pie, no dairy
      Allergens:
        wheat  in flour
      Ingredients: flour, oil

    """
  expect_printed([pantry, ("sauces", roux), ("dishes", dairy_free_pie)], "", output)
}

test "an undefined plural is refused, however deep it is" with scenarios {
  sauces = "recipe pasta; yield: 500 g; 400 g flour; 4 each eggs; "
    + "recipe ravioli; yield: 10 portions; 500 g pasta; 2 each egg; "
    + "ingredient egg; allergens: egg; ingredient flax; allergens: none"
  ravioli = "dish Ravioli; guests: 6; 1 portion ravioli; replace: 1 each egg -> 10 g flax"
  expect_refused(
    [pantry, ("sauces", sauces), ("dishes", ravioli)],
    refusal("sauces:4", "eggs", "Ravioli"),
    warnings: warning("sauces:4", "eggs"),
  )
}

const margarine_gravy = "dish Gravy; guests: 4; 20 g roux; replace: butter -> margarine"

test "a replacement needs a heading, and a dish's isn't one" with scenarios {
  other_dish = each("", "; dish margarine; guests: 1; 1 g oil")
  expect_refused(
    [pantry, ("sauces", roux), ("dishes", margarine_gravy + other_dish)],
    refusal("dishes:4", "margarine", "Gravy"),
    warnings: warning("dishes:4", "margarine"),
  )
}

test "what goes into a replacement needs a heading too" with scenarios {
  sauces = "recipe margarine; yield: 1 kg; 1 kg whey; {roux}"
  expect_refused(
    [pantry, ("sauces", sauces), ("dishes", margarine_gravy)],
    refusal("sauces:3", "whey", "Gravy"),
    warnings: warning("sauces:3", "whey"),
  )
}

test "every warning comes before the refusal, which gives the line in its own dish" with scenarios {
  dishes = "dish Soup; guests: 1; 1 g salt; 1 g leeks; {dairy_free_pie}; 1 g salt; "
    + "dish Tea; guests: 1; 1 g tea"
  warnings =
    warning("dishes:3", "salt") + warning("dishes:4", "leeks") + warning("dishes:13", "tea")
  expect_refused(
    [pantry, ("sauces", roux), ("dishes", dishes)],
    refusal("dishes:10", "salt", "Pie, no dairy"),
    warnings,
  )
}

fn chapter_of(card: Str) -> Text { "ALLERGEN CARDS\n==============\n\n{card}" }

test "a heading with nothing under it is enough" with scenarios {
  card = """
    Gravy
      Allergens:
        wheat    in flour
        UNKNOWN  may be in margarine
      Ingredients: flour, margarine

    """
  sauces = "ingredient margarine; {roux}"
  expect_printed(
    [pantry, ("sauces", sauces), ("dishes", margarine_gravy)],
    "--only cards",
    chapter_of(card),
  )
}

test "a dish with no substitution only gets a warning, beside one that has one" with scenarios {
  dishes = "{dairy_free_pie}; dish Soup; guests: 40; 10 g roux; 1 g house seasoning"
  both_cards = """
    Pie, no dairy
      Allergens:
        wheat  in flour
      Ingredients: flour, oil

    Soup
      Allergens:
        milk     in butter
        wheat    in flour
        UNKNOWN  may be in house seasoning
      Ingredients: butter, flour, house seasoning

    """
  expect_printed(
    [pantry, ("sauces", roux), ("dishes", dishes)],
    "--only cards",
    chapter_of(both_cards),
    warnings: warning("dishes:9", "house seasoning"),
  )
}

test "a name that's replaced, or only in a replaced recipe, needs no heading" with scenarios {
  flatbread = "dish Flatbread; guests: 8; 20 g roux; 5 g lard; "
    + "replace: roux -> flour; replace: lard -> oil"
  card = "Flatbread\n  Allergens:\n    wheat  in flour\n  Ingredients: flour, oil\n"
  sauces = roux_of("butter, softened")
  expect_printed(
    [pantry, ("sauces", sauces), ("dishes", flatbread)],
    "--only cards",
    chapter_of(card),
  )
}

test "two names with headings are two things, and any words can be an allergen" with scenarios {
  sauces = "ingredient unsalted butter; allergens: milk, ask supplier; {roux_of("unsalted butter")}"
  card = """
    Pie, no dairy
      Allergens:
        ask supplier  in unsalted butter
        milk          in unsalted butter
        wheat         in flour
      Ingredients: flour, oil, unsalted butter

    """
  expect_printed(
    [pantry, ("sauces", sauces), ("dishes", dairy_free_pie)],
    "--only cards",
    chapter_of(card),
  )
}

test "a name that two files define stops the command" with scenarios {
  expect_refused(
    [pantry, recipes, menu, ("more", "\nrecipe roux\n1 g lard")],
    "more:2: \"roux\" is already defined at recipes:1",
  )
}

test "a line that can't be read stops the command" with scenarios {
  expect_refused(
    [pantry, recipes, ("unclear", "dish Soup\n\nguests: many")],
    "unclear:3: guests has to be a whole number from 1 up, but found \"many\"",
  )
}

test "files with no dish stop the command" with scenarios {
  expect_refused([pantry, recipes], "these files have no dish, so there's nothing to make")
}

test "a file that's missing, or none at all, ends the tool with 2" with scenarios {
  expect run([recipes], "x")
    == CommandResult { exit_code: 2, stderr: "banquet: \"x\": no such file or folder\n" }
  expect run([], "").exit_code == 2
}

test "pounds and ounces on one line stop the command" with scenarios {
  expect_refused(
    [pantry, ("mash", "dish Mash; guests: 10; 1 lb 8 oz butter")],
    "mash:3: \"1 lb 8 oz butter\" has two amounts. Write them as one, or if the second is a size, "
      + "put it after the name",
  )
}

test "a reader that goes away ends the tool with 141" with scenarios {
  with_files([pantry, recipes, menu], () => {
    process = start_command("pantry recipes menu")
    process.close_output()
    expect process.wait_for_exit(1m) == 141
  })
}

test "spare plates are made with the guests', and a percentage is rounded up" with scenarios {
  kitchen = """
    ingredient rice
      allergens: none
    ingredient roll
      allergens: wheat
    recipe pilaf
      yield: 10 portions
      800 g rice
    dish Lunch
      guests: 143
      spare: 5%
      1 portion pilaf
    dish Supper
      guests: 100
      spare: 7%
      1 portion pilaf
    dish Tasting
      guests: 1
      spare: 2
      2 each roll
    dish Buffet
      spare: 2.5%
      guests: 41
      1 each roll
    """
  output = """
    PULL LIST
    =========

      20.64 kg  rice
       49 each  roll

    PREP, IN ORDER
    ==============

    Step 1: pilaf
      For: Lunch; Supper
      Make: 258 portions (25.8 batches)
        20.64 kg  rice

    PLATING
    =======

    Lunch: 143 guests + 8 spare
      per guest        in all
      1 portion  151 portions  pilaf, from step 1

    Supper: 100 guests + 7 spare
      per guest        in all
      1 portion  107 portions  pilaf, from step 1

    Tasting: 1 guest + 2 spare
      per guest  in all
         2 each  6 each  roll

    Buffet: 41 guests + 2 spare
      per guest   in all
         1 each  43 each  roll

    """
  expect_printed([("kitchen", kitchen)], "--only sheets", output)
}

test "there's no limit to the plates" with scenarios {
  dish = "dish d; guests: 9223372036854775807; spare: 1000%; 1 each oil"
  output = run([pantry, ("dishes", dish)], "").stdout
  expect output.contains("807 guests + 92,233,720,368,547,758,070 spare\n")
  expect output.contains("  101457092405402533877 each  oil\n")
}

test "a shared step is raised once, and the steps before it cover that" with scenarios {
  kitchen = """
    ingredient beef tenderloin
      allergens: none
    ingredient flour
      allergens: wheat
    ingredient butter
      allergens: milk
    recipe pastry
      yield: 1 kg
      multiple: 500 g
      600 g flour
      400 g butter
    recipe wellington
      yield: 8 portions
      multiple: 1 batch
      1 each beef tenderloin
      400 g pastry
    dish Dinner
      guests: 17
      1 portion wellington
    dish Staff meal
      guests: 9
      1 portion wellington
    """
  output = """
    PULL LIST
    =========

      4 each  beef tenderloin
       800 g  butter
      1.2 kg  flour

    PREP, IN ORDER
    ==============

    Step 1: pastry
      For: Dinner; Staff meal
      Make: 2 kg (2 batches)
      Left over: 400 g
        1.2 kg  flour
         800 g  butter

    Step 2: wellington
      For: Dinner; Staff meal
      Make: 32 portions (4 batches)
      Left over: 6 portions
        4 each  beef tenderloin
        1.6 kg  pastry, from step 1

    PLATING
    =======

    Dinner: 17 guests
      per guest       in all
      1 portion  17 portions  wellington, from step 2

    Staff meal: 9 guests
      per guest      in all
      1 portion  9 portions  wellington, from step 2

    """
  expect_printed([("kitchen", kitchen)], "--only sheets", output)
}

test "a step reaches its minimum, and is a whole number of multiples" with scenarios {
  kitchen = """
    ingredient bones
      allergens: none
    ingredient thyme
      allergens: none
    ingredient sugar
      allergens: none
    ingredient tomato
      allergens: none
    recipe sachet
      multiple: 1 batch
      10 g thyme
    recipe stock
      yield: 4 l
      minimum: 5 l
      multiple: 2 l
      2 kg bones
      1 batch sachet
    recipe syrup
      yield: 1 l
      density: 1.25 g/ml
      minimum: 500 g
      800 g sugar
    recipe coulis
      yield: 3 l
      minimum: 1/2 l
      multiple: 1/3 batch
      6 kg tomato
    dish Soup
      guests: 10
      100 ml stock
      5 ml syrup
      0.1 l coulis
    """
  output = """
    PULL LIST
    =========

       3 kg  bones
      320 g  sugar
       20 g  thyme
       2 kg  tomato

    PREP, IN ORDER
    ==============

    Step 1: sachet
      For: Soup
      Make: 2 batches
      Left over: 0.5 batches
        20 g  thyme

    Step 2: stock
      For: Soup
      Make: 6 l (1.5 batches)
      Left over: 5 l
               3 kg  bones
        1.5 batches  sachet, from step 1

    Step 3: syrup
      For: Soup
      Make: 400 ml (0.4 batches)
      Left over: 350 ml
        320 g  sugar

    Step 4: coulis
      For: Soup
      Make: 1 l (0.3333 batches)
        2 kg  tomato

    PLATING
    =======

    Soup: 10 guests
      per guest  in all
         100 ml     1 l  stock, from step 2
           5 ml   50 ml  syrup, from step 3
         100 ml     1 l  coulis, from step 4

    """
  expect_printed([("kitchen", kitchen)], "--only sheets", output)
}

test "each version of a recipe is raised by itself, and a replacement by its own lines"
    with scenarios {
  kitchen = """
    ingredient butter
      allergens: milk
    ingredient oil
      allergens: none
    ingredient flour
      allergens: wheat
    ingredient bones
      allergens: none
    ingredient leek
      allergens: none
    recipe roux
      yield: 200 g
      multiple: 1 batch
      100 g butter
      100 g flour
    recipe veal stock
      yield: 4 l
      minimum: 3 kg
      2 kg bones
    recipe leek stock
      yield: 2 l
      minimum: 1 batch
      500 g leek
    dish Gravy
      guests: 25
      10 g roux
    dish Gravy, vegan
      guests: 3
      10 g roux
      100 ml veal stock
      replace: butter -> oil
      replace: veal stock -> leek stock
    """
  output = """
    PULL LIST
    =========

      200 g  butter
      300 g  flour
      500 g  leek
      100 g  oil

    PREP, IN ORDER
    ==============

    Step 1: roux
      For: Gravy
      Make: 400 g (2 batches)
      Left over: 150 g
        200 g  butter
        200 g  flour

    Step 2: roux [oil for butter]
      For: Gravy, vegan
      Make: 200 g (1 batch)
      Left over: 170 g
        100 g  oil (in place of butter)
        100 g  flour

    Step 3: leek stock
      For: Gravy, vegan
      Make: 2 l (1 batch)
      Left over: 1.7 l
        500 g  leek

    PLATING
    =======

    Gravy: 25 guests
      per guest  in all
           10 g   250 g  roux, from step 1

    Gravy, vegan: 3 guests
      per guest  in all
           10 g    30 g  roux [oil for butter], from step 2
         100 ml  300 ml  leek stock, from step 3 (in place of veal stock)

    ALLERGEN CARDS
    ==============

    Gravy
      Allergens:
        milk   in butter
        wheat  in flour
      Ingredients: butter, flour

    Gravy, vegan
      Allergens:
        wheat  in flour
      Ingredients: flour, leek, oil

    """
  expect_printed([("kitchen", kitchen)], "", output)
}

test "a minimum that takes a guess stops the command, however far the need is above it"
    with scenarios {
  kitchen = "ingredient butter; allergens: milk; density: 0.91 g/ml; "
    + "ingredient flour; allergens: wheat; density: 125 g per cup; "
    + "recipe roux; yield: 200 g; minimum: 1 cup; 100 g butter; 100 g flour; "
    + "dish Gravy; guests: 400; 10 g roux"
  message = "kitchen:9: \"roux\" is measured by volume here, but its yield (kitchen:7) is by "
    + "weight, and no density is stated for it"
  expect_refused([("kitchen", kitchen)], message)
}

test "the pull list has the fewest whole packs that cover the menu" with scenarios {
  kitchen = """
    ingredient egg
      allergens: egg
      pack: 30 each
    ingredient oil
      allergens: none
      density: 0.9 g/ml
      pack: 1 l
    ingredient flour
      allergens: wheat
      pack: 2 kg
    ingredient salt
      allergens: none
    ingredient saffron
      allergens: none
      pack: 1 g
    recipe pasta
      yield: 1 kg
      500 g flour
      5 each egg
      45 g oil
      2 g salt
    dish Tagliatelle
      guests: 40
      100 g pasta
      25 ml oil
      1 ml salt
    dish Omelette
      guests: 7
      3 each egg
    """
  output = """
    PULL LIST
    =========

          60 each  egg (2 packs, 19 each left over)
             2 kg  flour (1 pack)
              2 l  oil (2 packs, 800 ml left over)
      8 g + 40 ml  salt

    PREP, IN ORDER
    ==============

    Step 1: pasta
      For: Tagliatelle
      Make: 4 kg (4 batches)
           2 kg  flour
        20 each  egg
          180 g  oil
            8 g  salt

    PLATING
    =======

    Tagliatelle: 40 guests
      per guest  in all
          100 g    4 kg  pasta, from step 1
          25 ml     1 l  oil
           1 ml   40 ml  salt

    Omelette: 7 guests
      per guest   in all
         3 each  21 each  egg

    """
  expect_printed([("kitchen", kitchen)], "--only sheets", output)
}

test "spare plates, multiples and packs work together, in US units" with scenarios {
  kitchen = """
    ingredient potatoes
      allergens: none
      pack: 50 lb
    ingredient cream
      allergens: milk
      pack: 1 qt
    ingredient oat cream
      allergens: gluten
      pack: 1 qt
    recipe gratin
      yield: 24 portions
      multiple: 12 portions
      8 lb potatoes
      2 qt cream
    dish Gratin
      guests: 143
      spare: 5%
      1 portion gratin
    dish Gratin, no dairy
      guests: 11
      spare: 1
      1 portion gratin
      replace: 1 qt cream -> 3 cups oat cream
    """
  output = """
    PULL LIST
    =========

      3.25 gal  cream (13 packs)
          1 qt  oat cream (1 pack, 1 cup left over)
        100 lb  potatoes (2 packs, 44 lb left over)

    PREP, IN ORDER
    ==============

    Step 1: gratin
      For: Gratin
      Make: 156 portions (6.5 batches)
      Left over: 5 portions
           52 lb  potatoes
        3.25 gal  cream

    Step 2: gratin [oat cream for cream]
      For: Gratin, no dairy
      Make: 12 portions (0.5 batches)
          4 lb  potatoes
        3 cups  oat cream (in place of cream)

    PLATING
    =======

    Gratin: 143 guests + 8 spare
      per guest        in all
      1 portion  151 portions  gratin, from step 1

    Gratin, no dairy: 11 guests + 1 spare
      per guest       in all
      1 portion  12 portions  gratin [oat cream for cream], from step 2

    """
  expect_printed([("kitchen", kitchen)], "--only sheets --units us", output)
}

test "a pack that takes a guess stops the command" with scenarios {
  kitchen =
    "ingredient salt; allergens: none; pack: 1 kg; dish Crust; guests: 10; 50 g salt; 1 tsp salt"
  message = "kitchen:3: \"salt\" is packed by weight here, but its use (kitchen:7) is by volume, "
    + "and no density is stated for it"
  expect_refused([("kitchen", kitchen)], message)
}

test "a dish that replaces butter is never served the roux that's on hand" with scenarios {
  sauces = "{roux}; on hand: 5 kg"
  dishes = "{dairy_free_pie}; {gravy}"
  steps = """
    Step 1: roux [oil for butter]
      For: Pie, no dairy
      Make: 200 g (1 batch)
        100 g  oil (in place of butter)
        100 g  flour

    Step 2: roux
      For: Gravy
      Use on hand: 300 g
      Make: nothing

    PLATING
    """
  expect run([pantry, ("sauces", sauces), ("dishes", dishes)], "").stdout.contains(steps)
}

test "a mistake in a step that makes nothing still stops the command" with scenarios {
  (line, place) =
    each(("minimum: 1 l", "sauces:6"), ("1 l glaze", "sauces:6"), ("1 g egg", "sauces:8"))
  sauces = "{roux}; on hand: 5 kg; {line}; ingredient egg; pack: 6 each; "
    + "recipe glaze; yield: 1 kg; 1 kg butter"
  outcome = run([pantry, ("sauces", sauces), ("dishes", gravy)], "")
  expect outcome.exit_code == 1 and outcome.stdout == ""
  expect outcome.stderr.starts_with("banquet: {place}: ")
}

test "what's on hand is taken off the need, and the step makes the rest" with scenarios {
  kitchen = """
    ingredient cream
      allergens: milk
    recipe stock
      yield: 4 l
      on hand: 3 l
      2 kg bones
      200 g celery
      6 l water
    recipe sauce
      yield: 1 l
      2 l stock
      250 ml cream
    dish Soup
      guests: 20
      200 ml stock
    dish Roast
      guests: 40
      50 ml sauce
    """
  output = """
    PULL LIST
    =========

      2.5 kg  bones
       250 g  celery
      500 ml  cream
       7.5 l  water

    PREP, IN ORDER
    ==============

    Step 1: stock
      For: Soup; Roast
      Use on hand: 3 l
      Make: 5 l (1.25 batches)
        2.5 kg  bones
         250 g  celery
         7.5 l  water

    Step 2: sauce
      For: Roast
      Make: 2 l (2 batches)
           4 l  stock, from step 1
        500 ml  cream

    PLATING
    =======

    Soup: 20 guests
      per guest  in all
         200 ml     4 l  stock, from step 1

    Roast: 40 guests
      per guest  in all
          50 ml     2 l  sauce, from step 2

    ALLERGEN CARDS
    ==============

    Soup
      Allergens:
        celery  in celery
      Ingredients: bones, celery, water

    Roast
      Allergens:
        celery  in celery
        milk    in cream
      Ingredients: bones, celery, cream, water

    """
  expect_printed([pantry, ("kitchen", kitchen)], "", output)
}

test "the minimum and the multiple apply to what isn't on hand" with scenarios {
  kitchen = """
    ingredient cream
      allergens: milk
      pack: 1 l
    recipe stock
      yield: 4 l
      on hand: 1 l
      minimum: 2 l
      2 kg bones
      200 g celery
      6 l water
    recipe sauce
      yield: 1 l
      on hand: 1.5 l
      multiple: 750 ml
      2 l stock
      250 ml cream
    dish Roast
      guests: 40
      50 ml sauce
    """
  output = """
    PULL LIST
    =========

       1 kg  bones
      100 g  celery
        1 l  cream (1 pack, 812.5 ml left over)
        3 l  water

    PREP, IN ORDER
    ==============

    Step 1: stock
      For: Roast
      Use on hand: 1 l
      Make: 2 l (0.5 batches)
      Left over: 1.5 l
         1 kg  bones
        100 g  celery
          3 l  water

    Step 2: sauce
      For: Roast
      Use on hand: 1.5 l
      Make: 750 ml (0.75 batches)
      Left over: 250 ml
           1.5 l  stock, from step 1
        187.5 ml  cream

    PLATING
    =======

    Roast: 40 guests
      per guest  in all
          50 ml     2 l  sauce, from step 2

    """
  expect_printed([pantry, ("kitchen", kitchen)], "--only sheets", output)
}

test "a step with nothing to make lists no lines, and nor do the steps before it" with scenarios {
  kitchen = """
    ingredient cream
      allergens: milk
    recipe stock
      yield: 4 l
      on hand: 1 l
      minimum: 4 l
      2 kg bones
      200 g celery
      6 l water
    recipe sauce
      yield: 1 l
      on hand: 5 l
      minimum: 3 l
      2 l stock
      250 ml cream
    dish Roast
      guests: 40
      50 ml sauce
      5 ml cream
    """
  output = """
    PULL LIST
    =========

      200 ml  cream

    PREP, IN ORDER
    ==============

    Step 1: stock
      For: Roast
      Make: nothing

    Step 2: sauce
      For: Roast
      Use on hand: 2 l
      Make: nothing

    PLATING
    =======

    Roast: 40 guests
      per guest  in all
          50 ml     2 l  sauce, from step 2
           5 ml  200 ml  cream

    ALLERGEN CARDS
    ==============

    Roast
      Allergens:
        celery  in celery
        milk    in cream
      Ingredients: bones, celery, cream, water

    """
  expect_printed([pantry, ("kitchen", kitchen)], "", output)
}

test "an empty pull list is left out" with scenarios {
  kitchen = """
    recipe stock
      yield: 4 l
      on hand: 1 batch
      multiple: 1 batch
      2 kg bones
      200 g celery
      6 l water
    dish Soup
      guests: 20
      200 ml stock
    """
  output = """
    PREP, IN ORDER
    ==============

    Step 1: stock
      For: Soup
      Use on hand: 4 l
      Make: nothing

    PLATING
    =======

    Soup: 20 guests
      per guest  in all
         200 ml     4 l  stock, from step 1

    ALLERGEN CARDS
    ==============

    Soup
      Allergens:
        celery  in celery
      Ingredients: bones, celery, water

    """
  expect_printed([pantry, ("kitchen", kitchen)], "", output)
}

test "what's on hand is shown in the yield's measure or in batches, in US units" with scenarios {
  kitchen = """
    recipe stock
      yield: 2 gal
      density: 8 oz per cup
      on hand: 4 lb
      10 lb bones
      3 gal water
    recipe garnish
      on hand: 1/2 batch
      1 lb celery
    dish Soup
      guests: 30
      spare: 2
      1 cup stock
      1/16 batch garnish
    """
  output = """
    PULL LIST
    =========

        7.5 lb  bones
        1.5 lb  celery
      2.25 gal  water

    PREP, IN ORDER
    ==============

    Step 1: stock
      For: Soup
      Use on hand: 2 qt
      Make: 1.5 gal (0.75 batches)
          7.5 lb  bones
        2.25 gal  water

    Step 2: garnish
      For: Soup
      Use on hand: 0.5 batches
      Make: 1.5 batches
        1.5 lb  celery

    PLATING
    =======

    Soup: 30 guests + 2 spare
           per guest     in all
               1 cup      2 gal  stock, from step 1
      0.0625 batches  2 batches  garnish, from step 2

    """
  expect_printed([pantry, ("kitchen", kitchen)], "--only sheets --units us", output)
}

const stock_for_soup = "2 kg bones; 200 g celery; 6 l water; dish Soup; guests: 20; 200 ml stock"

test "an amount on hand that takes a guess stops the command" with scenarios {
  expect_refused(
    [pantry, ("kitchen", "recipe stock; yield: 4 l; on hand: 3 kg; {stock_for_soup}")],
    "kitchen:3: \"stock\" is measured by weight here, but its yield (kitchen:1) is by volume, and "
      + "no density is stated for it",
  )
}

test "a second amount on hand stops the command" with scenarios {
  expect_refused(
    [pantry, ("kitchen", "recipe stock; yield: 4 l; on hand: 1 l; on hand: 2 l; {stock_for_soup}")],
    "kitchen:4: this is already given in this section",
  )
}

test "an ingredient can't be on hand" with scenarios {
  expect_refused(
    [
      pantry,
      (
        "kitchen",
        "ingredient cream; allergens: milk; on hand: 1 l; recipe stock; yield: 4 l; {stock_for_soup}",
      ),
    ],
    "kitchen:3: an ingredient takes only allergens:, density: and pack:",
  )
}

test "an amount on hand that can't be read stops the command" with scenarios {
  expect_refused(
    [pantry, ("kitchen", "recipe stock; yield: 4 l; on hand: plenty; {stock_for_soup}")],
    "kitchen:3: what's on hand is one amount, as in \"2 l\" or \"30 each\", but found \"plenty\"",
  )
}

test "a note that begins with \"Recipe\" doesn't hide the peanuts below it" with scenarios {
  kitchen = """
    ingredient chicken
      allergens: none
    ingredient peanuts
      allergens: peanut
    recipe satay
      yield: 1 kg
      900 g chicken
      Recipe note: toast first
      100 g peanuts
    dish Satay
      guests: 10
      100 g satay
    """
  expect_refused(
    [("kitchen", kitchen)],
    "kitchen:8: this line reads as a heading, but it's indented further than the heading above it "
      + "(kitchen:5). If it's a note, begin it with #. If it's a heading, line it up with that one, "
      + "below all of that section's lines",
  )
}

test "mix # 2 doesn't get the allergens of mix # 1" with scenarios {
  kitchen = """
    dish Ribs
      guests: 10
      1 g mix # 2
    ingredient mix # 1
      allergens: none
    """
  expect_refused(
    [("kitchen", kitchen)],
    "kitchen:3: \"# 2\" could be a comment or the end of a name. If it's part of the name, write "
      + "\"#2\". If it's a comment, add a word to it",
  )
}

test "the 8 oz steak isn't served in a dish that replaces it" with scenarios {
  grill = """
    dish Grill
      guests: 10
      1 each 8 oz steak
      2 oz steak
      replace: 8 oz steak -> 6 oz tofu
    """
  meats = "ingredient 8 OZ Steak; ingredient 6 oz tofu; ingredient steak; ingredient tofu"
  message = "menu:5: \"8 oz steak\" is defined at meats:1, but here it reads as an amount of "
    + "\"steak\". To replace \"8 oz steak\", put a count before it, as in "
    + "\"replace: 1 each 8 oz steak -> 1 each 6 oz tofu\". To replace \"steak\", write its amount "
    + "another way"
  expect_refused([("menu", grill), ("meats", meats)], message)
  expect_refused([("meats", meats), ("menu", grill)], message)
}

test "a sauce is made once, though one dish gives its stock in batches" with scenarios {
  kitchen = """
    ingredient bones
    ingredient leek
    recipe stock
      yield: 4 l
      2 kg bones
    recipe veg stock
      yield: 4 l
      1 kg leek
    recipe sauce
      yield: 1 l
      minimum: 5 l
      2 l stock
    dish A
      guests: 10
      100 ml sauce
      replace: stock -> veg stock
    dish B
      guests: 10
      100 ml sauce
      replace: 1 batch stock -> 1 batch veg stock
    """
  output = """
    PULL LIST
    =========

      2.5 kg  leek

    PREP, IN ORDER
    ==============

    Step 1: veg stock
      For: A; B
      Make: 10 l (2.5 batches)
        2.5 kg  leek

    Step 2: sauce [veg stock for stock]
      For: A; B
      Make: 5 l (5 batches)
      Left over: 3 l
        10 l  veg stock, from step 1 (in place of stock)

    PLATING
    =======

    A: 10 guests
      per guest  in all
         100 ml     1 l  sauce [veg stock for stock], from step 2

    B: 10 guests
      per guest  in all
         100 ml     1 l  sauce [veg stock for stock], from step 2

    """
  expect_printed([("kitchen", kitchen)], "--only sheets", output)
}

test "a roux is made once, and its oil is measured as the first dish has it" with scenarios {
  kitchen = """
    ingredient butter
    ingredient oil
      density: 0.9 g/ml
    ingredient flour
    ingredient water
    recipe roux
      yield: 200 g
      minimum: 1 kg
      100 g butter
      100 g flour
    recipe gravy
      yield: 1 l
      100 g roux
      1 l water
    dish A
      guests: 10
      100 ml gravy
      replace: 100 g butter -> 100 ml oil
    dish B
      guests: 20
      100 ml gravy
      replace: 100 g butter -> 90 g oil
    """
  output = """
    PULL LIST
    =========

       500 g  flour
      500 ml  oil
         3 l  water

    PREP, IN ORDER
    ==============

    Step 1: roux [oil for butter]
      For: A; B
      Make: 1 kg (5 batches)
      Left over: 700 g
        500 ml  oil (in place of butter)
         500 g  flour

    Step 2: gravy [oil for butter]
      For: A; B
      Make: 3 l (3 batches)
        300 g  roux [oil for butter], from step 1
          3 l  water

    PLATING
    =======

    A: 10 guests
      per guest  in all
         100 ml     1 l  gravy [oil for butter], from step 2

    B: 20 guests
      per guest  in all
         100 ml     2 l  gravy [oil for butter], from step 2

    """
  expect_printed([("kitchen", kitchen)], "--only sheets", output)
}

test "a label's brackets stay whole on the card, and a doubt in them shows" with scenarios {
  kitchen = """
    ingredient crumbs
      allergens: gluten (wheat, barley, rye), milk
    ingredient praline
      allergens: milk, nuts (almond, tbd)
    dish Crumble
      guests: 10
      30 g crumbs
    dish Sundae
      guests: 10
      10 g crumbs
      20 g praline
    """
  output = """
    ALLERGEN CARDS
    ==============

    Crumble
      Allergens:
        gluten (wheat, barley, rye)  in crumbs
        milk                         in crumbs
      Ingredients: crumbs

    Sundae
      Allergens:
        gluten (wheat, barley, rye)  in crumbs
        milk                         in crumbs, praline
        nuts (almond, tbd)           in praline
        UNKNOWN                      may be in praline
      Ingredients: crumbs, praline

    """
  expect_printed([("kitchen", kitchen)], "--only cards", output)
}

test "a bracket that's never closed stops the command" with scenarios {
  kitchen =
    "ingredient crumbs; allergens: gluten (wheat, milk; dish Crumble; guests: 10; 30 g crumbs"
  expect_refused(
    [("kitchen", kitchen)],
    "kitchen:2: a ( is never closed. Write a ) where its list ends, as in "
      + "\"allergens: gluten (wheat, rye), milk\"",
  )
}

test "lines that only resemble the refused ones still work" with scenarios {
  kitchen = """
    # 2
    ingredient butter
      allergens: milk
    ingredient oil
      allergens: none
    ingredient mix #1
      allergens: none
    ingredient mix #2
      allergens: mustard
    ingredient 8 oz steak
      allergens: none
    ingredient 6 oz tofu
      allergens: soy
    recipe rub
      yield: 200 g
      100 g butter # 1 stick
      100 g mix #2
    """
  dishes = """
        dish A
          guests: 10 # 12
          10 g rub
          1 each 8 oz steak
          replace: 100 g butter -> 90 g oil
        dish B
          guests: 10
          10 g rub
          1 each 8 oz steak
          replace: 100 g butter -> 90 ml oil
          replace: 1 each 8 oz steak -> 1 each 6 oz tofu
    """
  output = """
    PULL LIST
    =========

           10 each  6 oz tofu
           10 each  8 oz steak
             100 g  mix #2
      45 g + 45 ml  oil

    PREP, IN ORDER
    ==============

    Step 1: rub [oil for butter]
      For: A
      Make: 100 g (0.5 batches)
        45 g  oil (in place of butter)
        50 g  mix #2

    Step 2: rub [oil for butter]
      For: B
      Make: 100 g (0.5 batches)
        45 ml  oil (in place of butter)
         50 g  mix #2

    PLATING
    =======

    A: 10 guests
      per guest   in all
           10 g    100 g  rub [oil for butter], from step 1
         1 each  10 each  8 oz steak

    B: 10 guests
      per guest   in all
           10 g    100 g  rub [oil for butter], from step 2
         1 each  10 each  6 oz tofu (in place of 8 oz steak)

    ALLERGEN CARDS
    ==============

    A
      Allergens:
        mustard  in mix #2
      Ingredients: 8 oz steak, mix #2, oil

    B
      Allergens:
        mustard  in mix #2
        soy      in 6 oz tofu
      Ingredients: 6 oz tofu, mix #2, oil

    """
  expect_printed([("kitchen", kitchen), ("dishes", dishes)], "", output)
}
