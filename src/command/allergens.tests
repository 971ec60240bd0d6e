// What an `allergens:` line puts on the cards.
import server/scenarios
import ../main { expect_printed, expect_refused }

test "a label's brackets stay whole on the card, and a doubt in them shows" with scenarios {
  kitchen = """
    ingredient crumbs
      allergens: gluten (wheat, barley, rye), milk
    ingredient praline
      allergens: milk, nuts (almond, tbd)
    dish Crumble
      guests: 10
      30 g crumbs
    dish Sundae
      guests: 10
      10 g crumbs
      20 g praline
    """
  output = """
    ALLERGEN CARDS
    ==============

    Crumble
      Allergens:
        gluten (wheat, barley, rye)  in crumbs
        milk                         in crumbs
      Ingredients: crumbs

    Sundae
      Allergens:
        gluten (wheat, barley, rye)  in crumbs
        milk                         in crumbs, praline
        nuts (almond, tbd)           in praline
        UNKNOWN                      may be in praline
      Ingredients: crumbs, praline

    """
  expect_printed([("kitchen", kitchen)], "--only cards", output)
}

test "a bracket that's never closed stops the command" with scenarios {
  kitchen =
    "ingredient crumbs; allergens: gluten (wheat, milk; dish Crumble; guests: 10; 30 g crumbs"
  expect_refused(
    [("kitchen", kitchen)],
    "kitchen:2: a ( is never closed. Write a ) where its list ends, as in "
      + "\"allergens: gluten (wheat, rye), milk\"",
  )
}
