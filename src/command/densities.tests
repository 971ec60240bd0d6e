// Lines that would take a density that isn't stated.
import server/scenarios
import ../main { expect_refused, gravy, pantry, roux }

test "a missing density stops the command, which names the ingredient and the line" with scenarios {
  expect_refused(
    [pantry, ("recipes", roux), ("menu", gravy), ("soup", "dish Soup; guests: 8; 1 tbsp roux")],
    "soup:3: \"roux\" is measured by volume here, but its yield (recipes:1) is by weight, and no "
      + "density is stated for it",
  )
}

test "a rate doesn't borrow the density of its replacement" with scenarios {
  kitchen = """
    ingredient butter
      allergens: milk
    ingredient oil
      allergens: none
      density: 0.9 g/ml
    recipe glaze
      yield: 100 g
      2 tbsp butter
    dish Carrots
      guests: 10
      5 g glaze
      replace: 100 g butter -> 80 g oil
    """
  expect_refused(
    [("kitchen", kitchen)],
    "kitchen:8: \"butter\" is measured by volume here, but its substitution (kitchen:12) is by "
      + "weight, and no density is stated for it",
  )
}
