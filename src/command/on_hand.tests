// Recipes of which some is already made.
import server/scenarios
import ../main { dairy_free_pie, expect_printed, expect_refused, gravy, pantry, roux, run }

const stock_for_soup = "2 kg bones; 200 g celery; 6 l water; dish Soup; guests: 20; 200 ml stock"

test "what's on hand is taken off the need, and the step makes the rest" with scenarios {
  kitchen = """
    ingredient cream
      allergens: milk
    recipe stock
      yield: 4 l
      on hand: 3 l
      2 kg bones
      200 g celery
      6 l water
    recipe sauce
      yield: 1 l
      2 l stock
      250 ml cream
    dish Soup
      guests: 20
      200 ml stock
    dish Roast
      guests: 40
      50 ml sauce
    """
  output = """
    PULL LIST
    =========

      2.5 kg  bones
       250 g  celery
      500 ml  cream
       7.5 l  water

    PREP, IN ORDER
    ==============

    Step 1: stock
      For: Soup; Roast
      Use on hand: 3 l
      Make: 5 l (1.25 batches)
        2.5 kg  bones
         250 g  celery
         7.5 l  water

    Step 2: sauce
      For: Roast
      Make: 2 l (2 batches)
           4 l  stock, from step 1
        500 ml  cream

    PLATING
    =======

    Soup: 20 guests
      per guest  in all
         200 ml     4 l  stock, from step 1

    Roast: 40 guests
      per guest  in all
          50 ml     2 l  sauce, from step 2

    ALLERGEN CARDS
    ==============

    Soup
      Allergens:
        celery  in celery
      Ingredients: bones, celery, water

    Roast
      Allergens:
        celery  in celery
        milk    in cream
      Ingredients: bones, celery, cream, water

    """
  expect_printed([pantry, ("kitchen", kitchen)], "", output)
}

test "the minimum and the multiple apply to what isn't on hand" with scenarios {
  kitchen = """
    ingredient cream
      allergens: milk
      pack: 1 l
    recipe stock
      yield: 4 l
      on hand: 1 l
      minimum: 2 l
      2 kg bones
      200 g celery
      6 l water
    recipe sauce
      yield: 1 l
      on hand: 1.5 l
      multiple: 750 ml
      2 l stock
      250 ml cream
    dish Roast
      guests: 40
      50 ml sauce
    """
  output = """
    PULL LIST
    =========

       1 kg  bones
      100 g  celery
        1 l  cream (1 pack, 812.5 ml left over)
        3 l  water

    PREP, IN ORDER
    ==============

    Step 1: stock
      For: Roast
      Use on hand: 1 l
      Make: 2 l (0.5 batches)
      Left over: 1.5 l
         1 kg  bones
        100 g  celery
          3 l  water

    Step 2: sauce
      For: Roast
      Use on hand: 1.5 l
      Make: 750 ml (0.75 batches)
      Left over: 250 ml
           1.5 l  stock, from step 1
        187.5 ml  cream

    PLATING
    =======

    Roast: 40 guests
      per guest  in all
          50 ml     2 l  sauce, from step 2

    """
  expect_printed([pantry, ("kitchen", kitchen)], "--only sheets", output)
}

test "a step with nothing to make lists no lines, and nor do the steps before it" with scenarios {
  kitchen = """
    ingredient cream
      allergens: milk
    recipe stock
      yield: 4 l
      on hand: 1 l
      minimum: 4 l
      2 kg bones
      200 g celery
      6 l water
    recipe sauce
      yield: 1 l
      on hand: 5 l
      minimum: 3 l
      2 l stock
      250 ml cream
    dish Roast
      guests: 40
      50 ml sauce
      5 ml cream
    """
  output = """
    PULL LIST
    =========

      200 ml  cream

    PREP, IN ORDER
    ==============

    Step 1: stock
      For: Roast
      Make: nothing

    Step 2: sauce
      For: Roast
      Use on hand: 2 l
      Make: nothing

    PLATING
    =======

    Roast: 40 guests
      per guest  in all
          50 ml     2 l  sauce, from step 2
           5 ml  200 ml  cream

    ALLERGEN CARDS
    ==============

    Roast
      Allergens:
        celery  in celery
        milk    in cream
      Ingredients: bones, celery, cream, water

    """
  expect_printed([pantry, ("kitchen", kitchen)], "", output)
}

test "an empty pull list is left out" with scenarios {
  kitchen = """
    recipe stock
      yield: 4 l
      on hand: 1 batch
      multiple: 1 batch
      2 kg bones
      200 g celery
      6 l water
    dish Soup
      guests: 20
      200 ml stock
    """
  output = """
    PREP, IN ORDER
    ==============

    Step 1: stock
      For: Soup
      Use on hand: 4 l
      Make: nothing

    PLATING
    =======

    Soup: 20 guests
      per guest  in all
         200 ml     4 l  stock, from step 1

    ALLERGEN CARDS
    ==============

    Soup
      Allergens:
        celery  in celery
      Ingredients: bones, celery, water

    """
  expect_printed([pantry, ("kitchen", kitchen)], "", output)
}

test "what's on hand is shown in the yield's measure or in batches, in US units" with scenarios {
  kitchen = """
    recipe stock
      yield: 2 gal
      density: 8 oz per cup
      on hand: 4 lb
      10 lb bones
      3 gal water
    recipe garnish
      on hand: 1/2 batch
      1 lb celery
    dish Soup
      guests: 30
      spare: 2
      1 cup stock
      1/16 batch garnish
    """
  output = """
    PULL LIST
    =========

        7.5 lb  bones
        1.5 lb  celery
      2.25 gal  water

    PREP, IN ORDER
    ==============

    Step 1: stock
      For: Soup
      Use on hand: 2 qt
      Make: 1.5 gal (0.75 batches)
          7.5 lb  bones
        2.25 gal  water

    Step 2: garnish
      For: Soup
      Use on hand: 0.5 batches
      Make: 1.5 batches
        1.5 lb  celery

    PLATING
    =======

    Soup: 30 guests + 2 spare
           per guest     in all
               1 cup      2 gal  stock, from step 1
      0.0625 batches  2 batches  garnish, from step 2

    """
  expect_printed([pantry, ("kitchen", kitchen)], "--only sheets --units us", output)
}

test "a dish that replaces butter is never served the roux that's on hand" with scenarios {
  sauces = "{roux}; on hand: 5 kg"
  dishes = "{dairy_free_pie}; {gravy}"
  steps = """
    Step 1: roux [oil for butter]
      For: Pie, no dairy
      Make: 200 g (1 batch)
        100 g  oil (in place of butter)
        100 g  flour

    Step 2: roux
      For: Gravy
      Use on hand: 300 g
      Make: nothing

    PLATING
    """
  expect run([pantry, ("sauces", sauces), ("dishes", dishes)], "").stdout.contains(steps)
}

test "a mistake in a step that makes nothing still stops the command" with scenarios {
  (line, place) =
    each(("minimum: 1 l", "sauces:6"), ("1 l glaze", "sauces:6"), ("1 g egg", "sauces:8"))
  sauces = "{roux}; on hand: 5 kg; {line}; ingredient egg; pack: 6 each; "
    + "recipe glaze; yield: 1 kg; 1 kg butter"
  outcome = run([pantry, ("sauces", sauces), ("dishes", gravy)], "")
  expect outcome.exit_code == 1 and outcome.stdout == ""
  expect outcome.stderr.starts_with("banquet: {place}: ")
}

test "an amount on hand that takes a guess stops the command" with scenarios {
  expect_refused(
    [pantry, ("kitchen", "recipe stock; yield: 4 l; on hand: 3 kg; {stock_for_soup}")],
    "kitchen:3: \"stock\" is measured by weight here, but its yield (kitchen:1) is by volume, and "
      + "no density is stated for it",
  )
}

test "a second amount on hand stops the command" with scenarios {
  expect_refused(
    [pantry, ("kitchen", "recipe stock; yield: 4 l; on hand: 1 l; on hand: 2 l; {stock_for_soup}")],
    "kitchen:4: this is already given in this section",
  )
}

test "an ingredient can't be on hand" with scenarios {
  expect_refused(
    [
      pantry,
      (
        "kitchen",
        "ingredient cream; allergens: milk; on hand: 1 l; recipe stock; yield: 4 l; {stock_for_soup}",
      ),
    ],
    "kitchen:3: an ingredient takes only allergens:, density: and pack:",
  )
}

test "an amount on hand that can't be read stops the command" with scenarios {
  expect_refused(
    [pantry, ("kitchen", "recipe stock; yield: 4 l; on hand: plenty; {stock_for_soup}")],
    "kitchen:3: what's on hand is one amount, as in \"2 l\" or \"30 each\", but found \"plenty\"",
  )
}
