// Steps that two dishes share, though they measure them differently.
import server/scenarios
import ../main { expect_printed }

test "a sauce is made once, though one dish gives its stock in batches" with scenarios {
  kitchen = """
    ingredient bones
    ingredient leek
    recipe stock
      yield: 4 l
      2 kg bones
    recipe veg stock
      yield: 4 l
      1 kg leek
    recipe sauce
      yield: 1 l
      minimum: 5 l
      2 l stock
    dish A
      guests: 10
      100 ml sauce
      replace: stock -> veg stock
    dish B
      guests: 10
      100 ml sauce
      replace: 1 batch stock -> 1 batch veg stock
    """
  output = """
    PULL LIST
    =========

      2.5 kg  leek

    PREP, IN ORDER
    ==============

    Step 1: veg stock
      For: A; B
      Make: 10 l (2.5 batches)
        2.5 kg  leek

    Step 2: sauce [veg stock for stock]
      For: A; B
      Make: 5 l (5 batches)
      Left over: 3 l
        10 l  veg stock, from step 1 (in place of stock)

    PLATING
    =======

    A: 10 guests
      per guest  in all
         100 ml     1 l  sauce [veg stock for stock], from step 2

    B: 10 guests
      per guest  in all
         100 ml     1 l  sauce [veg stock for stock], from step 2

    """
  expect_printed([("kitchen", kitchen)], "--only sheets", output)
}

test "a roux is made once, and its oil is measured as the first dish has it" with scenarios {
  kitchen = """
    ingredient butter
    ingredient oil
      density: 0.9 g/ml
    ingredient flour
    ingredient water
    recipe roux
      yield: 200 g
      minimum: 1 kg
      100 g butter
      100 g flour
    recipe gravy
      yield: 1 l
      100 g roux
      1 l water
    dish A
      guests: 10
      100 ml gravy
      replace: 100 g butter -> 100 ml oil
    dish B
      guests: 20
      100 ml gravy
      replace: 100 g butter -> 90 g oil
    """
  output = """
    PULL LIST
    =========

       500 g  flour
      500 ml  oil
         3 l  water

    PREP, IN ORDER
    ==============

    Step 1: roux [oil for butter]
      For: A; B
      Make: 1 kg (5 batches)
      Left over: 700 g
        500 ml  oil (in place of butter)
         500 g  flour

    Step 2: gravy [oil for butter]
      For: A; B
      Make: 3 l (3 batches)
        300 g  roux [oil for butter], from step 1
          3 l  water

    PLATING
    =======

    A: 10 guests
      per guest  in all
         100 ml     1 l  gravy [oil for butter], from step 2

    B: 20 guests
      per guest  in all
         100 ml     2 l  gravy [oil for butter], from step 2

    """
  expect_printed([("kitchen", kitchen)], "--only sheets", output)
}
