// Lines that would take a density that isn't stated.
import server/scenarios
import ../main { expect_refused, gravy, pantry, roux }

test "a missing density stops the command, which names the ingredient and the line" with scenarios {
  expect_refused(
    [pantry, ("recipes", roux), ("menu", gravy), ("soup", "dish Soup; guests: 8; 1 tbsp roux")],
    "soup:3: \"roux\" is measured by volume here, but its yield (recipes:1) is by weight, and no "
      + "density is stated for it",
  )
}
