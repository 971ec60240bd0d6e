// What a `replace:` line takes out of its dish, and what it puts in.
import server/scenarios
import ../main { expect_refused }

test "the 8 oz steak isn't served in a dish that replaces it" with scenarios {
  grill = """
    dish Grill
      guests: 10
      1 each 8 oz steak
      2 oz steak
      replace: 8 oz steak -> 6 oz tofu
    """
  meats = "ingredient 8 OZ Steak; ingredient 6 oz tofu; ingredient steak; ingredient tofu"
  message = "menu:5: \"8 oz steak\" is defined at meats:1, but here it reads as an amount of "
    + "\"steak\". To replace \"8 oz steak\", put a count before it, as in "
    + "\"replace: 1 each 8 oz steak -> 1 each 6 oz tofu\". To replace \"steak\", write its amount "
    + "another way"
  expect_refused([("menu", grill), ("meats", meats)], message)
  expect_refused([("meats", meats), ("menu", grill)], message)
}
