// How a recipe's minimum and multiple raise what a step makes.
import server/scenarios
import ../main { expect_printed, expect_refused }

test "a shared step is raised once, and the steps before it cover that" with scenarios {
  kitchen = """
    ingredient beef tenderloin
      allergens: none
    ingredient flour
      allergens: wheat
    ingredient butter
      allergens: milk
    recipe pastry
      yield: 1 kg
      multiple: 500 g
      600 g flour
      400 g butter
    recipe wellington
      yield: 8 portions
      multiple: 1 batch
      1 each beef tenderloin
      400 g pastry
    dish Dinner
      guests: 17
      1 portion wellington
    dish Staff meal
      guests: 9
      1 portion wellington
    """
  output = """
    PULL LIST
    =========

      4 each  beef tenderloin
       800 g  butter
      1.2 kg  flour

    PREP, IN ORDER
    ==============

    Step 1: pastry
      For: Dinner; Staff meal
      Make: 2 kg (2 batches)
      Left over: 400 g
        1.2 kg  flour
         800 g  butter

    Step 2: wellington
      For: Dinner; Staff meal
      Make: 32 portions (4 batches)
      Left over: 6 portions
        4 each  beef tenderloin
        1.6 kg  pastry, from step 1

    PLATING
    =======

    Dinner: 17 guests
      per guest       in all
      1 portion  17 portions  wellington, from step 2

    Staff meal: 9 guests
      per guest      in all
      1 portion  9 portions  wellington, from step 2

    """
  expect_printed([("kitchen", kitchen)], "--only sheets", output)
}

test "a step reaches its minimum, and is a whole number of multiples" with scenarios {
  kitchen = """
    ingredient bones
      allergens: none
    ingredient thyme
      allergens: none
    ingredient sugar
      allergens: none
    ingredient tomato
      allergens: none
    recipe sachet
      multiple: 1 batch
      10 g thyme
    recipe stock
      yield: 4 l
      minimum: 5 l
      multiple: 2 l
      2 kg bones
      1 batch sachet
    recipe syrup
      yield: 1 l
      density: 1.25 g/ml
      minimum: 500 g
      800 g sugar
    recipe coulis
      yield: 3 l
      minimum: 1/2 l
      multiple: 1/3 batch
      6 kg tomato
    dish Soup
      guests: 10
      100 ml stock
      5 ml syrup
      0.1 l coulis
    """
  output = """
    PULL LIST
    =========

       3 kg  bones
      320 g  sugar
       20 g  thyme
       2 kg  tomato

    PREP, IN ORDER
    ==============

    Step 1: sachet
      For: Soup
      Make: 2 batches
      Left over: 0.5 batches
        20 g  thyme

    Step 2: stock
      For: Soup
      Make: 6 l (1.5 batches)
      Left over: 5 l
               3 kg  bones
        1.5 batches  sachet, from step 1

    Step 3: syrup
      For: Soup
      Make: 400 ml (0.4 batches)
      Left over: 350 ml
        320 g  sugar

    Step 4: coulis
      For: Soup
      Make: 1 l (0.3333 batches)
        2 kg  tomato

    PLATING
    =======

    Soup: 10 guests
      per guest  in all
         100 ml     1 l  stock, from step 2
           5 ml   50 ml  syrup, from step 3
         100 ml     1 l  coulis, from step 4

    """
  expect_printed([("kitchen", kitchen)], "--only sheets", output)
}

test "each version of a recipe is raised by itself, and a replacement by its own lines"
    with scenarios {
  kitchen = """
    ingredient butter
      allergens: milk
    ingredient oil
      allergens: none
    ingredient flour
      allergens: wheat
    ingredient bones
      allergens: none
    ingredient leek
      allergens: none
    recipe roux
      yield: 200 g
      multiple: 1 batch
      100 g butter
      100 g flour
    recipe veal stock
      yield: 4 l
      minimum: 3 kg
      2 kg bones
    recipe leek stock
      yield: 2 l
      minimum: 1 batch
      500 g leek
    dish Gravy
      guests: 25
      10 g roux
    dish Gravy, vegan
      guests: 3
      10 g roux
      100 ml veal stock
      replace: butter -> oil
      replace: veal stock -> leek stock
    """
  output = """
    PULL LIST
    =========

      200 g  butter
      300 g  flour
      500 g  leek
      100 g  oil

    PREP, IN ORDER
    ==============

    Step 1: roux
      For: Gravy
      Make: 400 g (2 batches)
      Left over: 150 g
        200 g  butter
        200 g  flour

    Step 2: roux [oil for butter]
      For: Gravy, vegan
      Make: 200 g (1 batch)
      Left over: 170 g
        100 g  oil (in place of butter)
        100 g  flour

    Step 3: leek stock
      For: Gravy, vegan
      Make: 2 l (1 batch)
      Left over: 1.7 l
        500 g  leek

    PLATING
    =======

    Gravy: 25 guests
      per guest  in all
           10 g   250 g  roux, from step 1

    Gravy, vegan: 3 guests
      per guest  in all
           10 g    30 g  roux [oil for butter], from step 2
         100 ml  300 ml  leek stock, from step 3 (in place of veal stock)

    ALLERGEN CARDS
    ==============

    Gravy
      Allergens:
        milk   in butter
        wheat  in flour
      Ingredients: butter, flour

    Gravy, vegan
      Allergens:
        wheat  in flour
      Ingredients: flour, leek, oil

    """
  expect_printed([("kitchen", kitchen)], "", output)
}

test "a minimum that takes a guess stops the command, however far the need is above it"
    with scenarios {
  kitchen = "ingredient butter; allergens: milk; density: 0.91 g/ml; "
    + "ingredient flour; allergens: wheat; density: 125 g per cup; "
    + "recipe roux; yield: 200 g; minimum: 1 cup; 100 g butter; 100 g flour; "
    + "dish Gravy; guests: 400; 10 g roux"
  message = "kitchen:9: \"roux\" is measured by volume here, but its yield (kitchen:7) is by "
    + "weight, and no density is stated for it"
  expect_refused([("kitchen", kitchen)], message)
}
