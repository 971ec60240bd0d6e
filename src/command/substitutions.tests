// What a `replace:` line takes out of its dish, and what it puts in.
import server/scenarios
import ../main { expect_printed, expect_refused, run }

test "the 8 oz steak isn't served in a dish that replaces it" with scenarios {
  grill = """
    dish Grill
      guests: 10
      1 each 8 oz steak
      2 oz steak
      replace: 8 oz steak -> 6 oz tofu
    """
  meats = "ingredient 8 OZ Steak; ingredient 6 oz tofu; ingredient steak; ingredient tofu"
  message = "menu:5: \"8 oz steak\" is defined at meats:1, but here it reads as an amount of "
    + "\"steak\". To replace \"8 oz steak\", put a count before it, as in "
    + "\"replace: 1 each 8 oz steak -> 1 each 6 oz tofu\". To replace \"steak\", write its amount "
    + "another way"
  expect_refused([("menu", grill), ("meats", meats)], message)
  expect_refused([("meats", meats), ("menu", grill)], message)
}

test "a replacement matches a batch's yield, and a rate goes by what it takes out" with scenarios {
  kitchen = """
    ingredient butter
      allergens: milk
      density: 0.9 g/ml
    ingredient oil
      allergens: none
      density: 0.8 g/ml
    ingredient bones
      allergens: none
    ingredient leek
      allergens: none
    recipe stock
      yield: 2 l
      1 kg bones
    recipe broth
      yield: 10 l
      5 kg leek
    recipe sauce
      yield: 1 l
      density: 1.25 g/ml
      1/2 batch stock
      100 ml butter
    dish Leeks
      guests: 40
      125 g sauce
      5 g oil
      replace: stock -> broth
      replace: 90 g butter -> 50 ml oil
    """
  output = """
    PULL LIST
    =========

       2 kg  leek
      360 g  oil

    PREP, IN ORDER
    ==============

    Step 1: broth
      For: Leeks
      Make: 4 l (0.4 batches)
        2 kg  leek

    Step 2: sauce [broth for stock; oil for butter]
      For: Leeks
      Make: 4 l (4 batches)
           4 l  broth, from step 1 (in place of stock)
        200 ml  oil (in place of butter)

    PLATING
    =======

    Leeks: 40 guests
      per guest  in all
          125 g    5 kg  sauce [broth for stock; oil for butter], from step 2
            5 g   200 g  oil

    ALLERGEN CARDS
    ==============

    Leeks
      Allergens: none
      Ingredients: leek, oil

    """
  expect_printed([("kitchen", kitchen)], "", output)
}

test "a replacement that's made from what it replaces stops the command" with scenarios {
  kitchen = """
    ingredient butter
      allergens: milk
    recipe ghee
      yield: 800 g
      1 kg butter
    dish Dal
      guests: 10
      10 g butter
      replace: butter -> ghee
    """
  expect_refused(
    [("kitchen", kitchen)],
    "kitchen:9: with this substitution, \"ghee\" goes into itself: ghee needs ghee",
  )
}

test "a substitution changes nothing if its item is only in a replaced recipe" with scenarios {
  kitchen = """
    ingredient butter
    ingredient oil
    ingredient starch
    recipe roux
      yield: 200 g
      100 g butter
    dish Gravy
      guests: 10
      10 g roux
      replace: roux -> starch
      replace: butter -> oil
    """
  expect_refused(
    [("kitchen", kitchen)],
    "kitchen:11: nothing that goes into \"Gravy\" calls for \"butter\"",
  )
}

test "a rate's right side is an amount, even if it's also a defined name" with scenarios {
  kitchen = "ingredient beef; ingredient tofu; ingredient 6 oz tofu; "
    + "dish Grill; guests: 1; 100 g beef; replace: 100 g beef -> 6 oz tofu"
  expect run([("kitchen", kitchen)], "--units us").stdout
    .contains("6 oz  tofu (in place of beef)\n")
}
