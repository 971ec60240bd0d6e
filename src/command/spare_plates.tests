// Plates that are made besides the guests'.
import server/scenarios
import ../main { expect_printed, pantry, run }

test "spare plates are made with the guests', and a percentage is rounded up" with scenarios {
  kitchen = """
    ingredient rice
      allergens: none
    ingredient roll
      allergens: wheat
    recipe pilaf
      yield: 10 portions
      800 g rice
    dish Lunch
      guests: 143
      spare: 5%
      1 portion pilaf
    dish Supper
      guests: 100
      spare: 7%
      1 portion pilaf
    dish Tasting
      guests: 1
      spare: 2
      2 each roll
    dish Buffet
      spare: 2.5%
      guests: 41
      1 each roll
    """
  output = """
    PULL LIST
    =========

      20.64 kg  rice
       49 each  roll

    PREP, IN ORDER
    ==============

    Step 1: pilaf
      For: Lunch; Supper
      Make: 258 portions (25.8 batches)
        20.64 kg  rice

    PLATING
    =======

    Lunch: 143 guests + 8 spare
      per guest        in all
      1 portion  151 portions  pilaf, from step 1

    Supper: 100 guests + 7 spare
      per guest        in all
      1 portion  107 portions  pilaf, from step 1

    Tasting: 1 guest + 2 spare
      per guest  in all
         2 each  6 each  roll

    Buffet: 41 guests + 2 spare
      per guest   in all
         1 each  43 each  roll

    """
  expect_printed([("kitchen", kitchen)], "--only sheets", output)
}

test "there's no limit to the plates" with scenarios {
  dish = "dish d; guests: 9223372036854775807; spare: 1000%; 1 each oil"
  output = run([pantry, ("dishes", dish)], "").stdout
  expect output.contains("807 guests + 92,233,720,368,547,758,070 spare\n")
  expect output.contains("  101457092405402533877 each  oil\n")
}
