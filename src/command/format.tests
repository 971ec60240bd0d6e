// How the files are written, and the mistakes in that.
import server/scenarios
import ../main { expect_printed, expect_refused, gravy, pantry, roux }

test "a name that two files define stops the command" with scenarios {
  expect_refused(
    [pantry, ("recipes", roux), ("menu", gravy), ("more", "\nrecipe roux\n1 g lard")],
    "more:2: \"roux\" is already defined at recipes:1",
  )
}

test "a line that can't be read stops the command" with scenarios {
  expect_refused(
    [pantry, ("recipes", roux), ("unclear", "dish Soup\n\nguests: many")],
    "unclear:3: guests has to be a whole number from 1 up, but found \"many\"",
  )
}

test "files with no dish stop the command" with scenarios {
  expect_refused(
    [pantry, ("recipes", roux)],
    "these files have no dish, so there's nothing to make",
  )
}

test "pounds and ounces on one line stop the command" with scenarios {
  expect_refused(
    [pantry, ("mash", "dish Mash; guests: 10; 1 lb 8 oz butter")],
    "mash:3: \"1 lb 8 oz butter\" has two amounts. Write them as one, or if the second is a size, "
      + "put it after the name",
  )
}

test "a note that begins with \"Recipe\" doesn't hide the peanuts below it" with scenarios {
  kitchen = """
    ingredient chicken
      allergens: none
    ingredient peanuts
      allergens: peanut
    recipe satay
      yield: 1 kg
      900 g chicken
      Recipe note: toast first
      100 g peanuts
    dish Satay
      guests: 10
      100 g satay
    """
  expect_refused(
    [("kitchen", kitchen)],
    "kitchen:8: this line reads as a heading, but it's indented further than the heading above it "
      + "(kitchen:5). If it's a note, begin it with #. If it's a heading, line it up with that one, "
      + "below all of that section's lines",
  )
}

test "mix # 2 doesn't get the allergens of mix # 1" with scenarios {
  kitchen = """
    dish Ribs
      guests: 10
      1 g mix # 2
    ingredient mix # 1
      allergens: none
    """
  expect_refused(
    [("kitchen", kitchen)],
    "kitchen:3: \"# 2\" could be a comment or the end of a name. If it's part of the name, write "
      + "\"#2\". If it's a comment, add a word to it",
  )
}

test "lines that only resemble the refused ones still work" with scenarios {
  kitchen = """
    # 2
    ingredient butter
      allergens: milk
    ingredient oil
      allergens: none
    ingredient mix #1
      allergens: none
    ingredient mix #2
      allergens: mustard
    ingredient 8 oz steak
      allergens: none
    ingredient 6 oz tofu
      allergens: soy
    recipe rub
      yield: 200 g
      100 g butter # 1 stick
      100 g mix #2
    """
  dishes = """
        dish A
          guests: 10 # 12
          10 g rub
          1 each 8 oz steak
          replace: 100 g butter -> 90 g oil
        dish B
          guests: 10
          10 g rub
          1 each 8 oz steak
          replace: 100 g butter -> 90 ml oil
          replace: 1 each 8 oz steak -> 1 each 6 oz tofu
    """
  output = """
    PULL LIST
    =========

           10 each  6 oz tofu
           10 each  8 oz steak
             100 g  mix #2
      45 g + 45 ml  oil

    PREP, IN ORDER
    ==============

    Step 1: rub [oil for butter]
      For: A
      Make: 100 g (0.5 batches)
        45 g  oil (in place of butter)
        50 g  mix #2

    Step 2: rub [oil for butter]
      For: B
      Make: 100 g (0.5 batches)
        45 ml  oil (in place of butter)
         50 g  mix #2

    PLATING
    =======

    A: 10 guests
      per guest   in all
           10 g    100 g  rub [oil for butter], from step 1
         1 each  10 each  8 oz steak

    B: 10 guests
      per guest   in all
           10 g    100 g  rub [oil for butter], from step 2
         1 each  10 each  6 oz tofu (in place of 8 oz steak)

    ALLERGEN CARDS
    ==============

    A
      Allergens:
        mustard  in mix #2
      Ingredients: 8 oz steak, mix #2, oil

    B
      Allergens:
        mustard  in mix #2
        soy      in 6 oz tofu
      Ingredients: 6 oz tofu, mix #2, oil

    """
  expect_printed([("kitchen", kitchen), ("dishes", dishes)], "", output)
}

test "a rate that's also a name comes before an earlier dish's missing density" with scenarios {
  menu = """
    dish Soup
      guests: 10
      1 cup roux
    dish Grill
      guests: 10
      2 oz steak
      yield: 1 l
      replace: 8 oz steak -> 6 oz tofu
    """
  kitchen = """
    recipe roux
      yield: 200 g
      200 g butter
    recipe 8 oz steak
      8 oz beef
    """
  expect_refused(
    [("menu", menu), ("kitchen", kitchen)],
    "menu:8: \"8 oz steak\" is defined at kitchen:4, but here it reads as an amount of "
      + "\"steak\". To replace \"8 oz steak\", put a count before it, as in \"replace: 1 each 8 oz "
      + "steak -> 1 each 6 oz tofu\". To replace \"steak\", write its amount another way",
  )
}

test "tabs, CR LF, a byte order mark and other spellings of a name are all read" with scenarios {
  menu = "dish Nog\n\tguests: 16\n\t1 1/2 CUPS  CRE\u{300}ME\n\t2 fl oz r\u{ad}um\n"
    + "\t.5 tablespoons crème\n"
  kitchen =
    "\u{feff}ingredient crème\r\n  allergens: Milk\r\ningredient rum\r\n  allergens: none\r\n"
  output = """
    PULL LIST
    =========

      1.531 gal  crème
           1 qt  rum

    PLATING
    =======

    Nog: 16 guests
      per guest   in all
       1.5 cups  1.5 gal  crème
         4 tbsp     1 qt  rum
        1.5 tsp   8 tbsp  crème

    ALLERGEN CARDS
    ==============

    Nog
      Allergens:
        milk  in crème
      Ingredients: crème, rum

    """
  expect_printed([("menu", menu), ("kitchen", kitchen)], "--units us", output)
}
