// Ingredients that are pulled in whole packs.
import server/scenarios
import ../main { expect_printed, expect_refused }

test "the pull list has the fewest whole packs that cover the menu" with scenarios {
  kitchen = """
    ingredient egg
      allergens: egg
      pack: 30 each
    ingredient oil
      allergens: none
      density: 0.9 g/ml
      pack: 1 l
    ingredient flour
      allergens: wheat
      pack: 2 kg
    ingredient salt
      allergens: none
    ingredient saffron
      allergens: none
      pack: 1 g
    recipe pasta
      yield: 1 kg
      500 g flour
      5 each egg
      45 g oil
      2 g salt
    dish Tagliatelle
      guests: 40
      100 g pasta
      25 ml oil
      1 ml salt
    dish Omelette
      guests: 7
      3 each egg
    """
  output = """
    PULL LIST
    =========

          60 each  egg (2 packs, 19 each left over)
             2 kg  flour (1 pack)
              2 l  oil (2 packs, 800 ml left over)
      8 g + 40 ml  salt

    PREP, IN ORDER
    ==============

    Step 1: pasta
      For: Tagliatelle
      Make: 4 kg (4 batches)
           2 kg  flour
        20 each  egg
          180 g  oil
            8 g  salt

    PLATING
    =======

    Tagliatelle: 40 guests
      per guest  in all
          100 g    4 kg  pasta, from step 1
          25 ml     1 l  oil
           1 ml   40 ml  salt

    Omelette: 7 guests
      per guest   in all
         3 each  21 each  egg

    """
  expect_printed([("kitchen", kitchen)], "--only sheets", output)
}

test "spare plates, multiples and packs work together, in US units" with scenarios {
  kitchen = """
    ingredient potatoes
      allergens: none
      pack: 50 lb
    ingredient cream
      allergens: milk
      pack: 1 qt
    ingredient oat cream
      allergens: gluten
      pack: 1 qt
    recipe gratin
      yield: 24 portions
      multiple: 12 portions
      8 lb potatoes
      2 qt cream
    dish Gratin
      guests: 143
      spare: 5%
      1 portion gratin
    dish Gratin, no dairy
      guests: 11
      spare: 1
      1 portion gratin
      replace: 1 qt cream -> 3 cups oat cream
    """
  output = """
    PULL LIST
    =========

      3.25 gal  cream (13 packs)
          1 qt  oat cream (1 pack, 1 cup left over)
        100 lb  potatoes (2 packs, 44 lb left over)

    PREP, IN ORDER
    ==============

    Step 1: gratin
      For: Gratin
      Make: 156 portions (6.5 batches)
      Left over: 5 portions
           52 lb  potatoes
        3.25 gal  cream

    Step 2: gratin [oat cream for cream]
      For: Gratin, no dairy
      Make: 12 portions (0.5 batches)
          4 lb  potatoes
        3 cups  oat cream (in place of cream)

    PLATING
    =======

    Gratin: 143 guests + 8 spare
      per guest        in all
      1 portion  151 portions  gratin, from step 1

    Gratin, no dairy: 11 guests + 1 spare
      per guest       in all
      1 portion  12 portions  gratin [oat cream for cream], from step 2

    """
  expect_printed([("kitchen", kitchen)], "--only sheets --units us", output)
}

test "a pack that takes a guess stops the command" with scenarios {
  kitchen =
    "ingredient salt; allergens: none; pack: 1 kg; dish Crust; guests: 10; 50 g salt; 1 tsp salt"
  message = "kitchen:3: \"salt\" is packed by weight here, but its use (kitchen:7) is by volume, "
    + "and no density is stated for it"
  expect_refused([("kitchen", kitchen)], message)
}
