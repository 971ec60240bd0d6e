// What an `allergens:` line puts on the cards.
import server/scenarios
import ../main { expect_printed, expect_refused }

test "a label's brackets stay whole on the card, and a doubt in them shows" with scenarios {
  kitchen = """
    ingredient crumbs
      allergens: gluten (wheat, barley, rye), milk
    ingredient praline
      allergens: milk, nuts (almond, tbd)
    dish Crumble
      guests: 10
      30 g crumbs
    dish Sundae
      guests: 10
      10 g crumbs
      20 g praline
    """
  output = """
    ALLERGEN CARDS
    ==============

    Crumble
      Allergens:
        gluten (wheat, barley, rye)  in crumbs
        milk                         in crumbs
      Ingredients: crumbs

    Sundae
      Allergens:
        gluten (wheat, barley, rye)  in crumbs
        milk                         in crumbs, praline
        nuts (almond, tbd)           in praline
        UNKNOWN                      may be in praline
      Ingredients: crumbs, praline

    """
  expect_printed([("kitchen", kitchen)], "--only cards", output)
}

test "a bracket that's never closed stops the command" with scenarios {
  kitchen =
    "ingredient crumbs; allergens: gluten (wheat, milk; dish Crumble; guests: 10; 30 g crumbs"
  expect_refused(
    [("kitchen", kitchen)],
    "kitchen:2: a ( is never closed. Write a ) where its list ends, as in "
      + "\"allergens: gluten (wheat, rye), milk\"",
  )
}

test "nested brackets, a stray one, a gap and a comment all reach the cards" with scenarios {
  kitchen = """
    ingredient pesto
      allergens: nuts (pine (raw), pecan), 1) milk
    ingredient praline
      allergens: nuts (almond, )
    ingredient miso
      allergens: soy, n/a
    ingredient rice
      allergens: none # from the label
    dish Pasta
      guests: 2
      20 g pesto
    dish Sundae
      guests: 2
      10 g praline
      5 g miso
    dish Rice
      guests: 2
      80 g rice
    """
  output = """
    ALLERGEN CARDS
    ==============

    Pasta
      Allergens:
        1) milk                   in pesto
        nuts (pine (raw), pecan)  in pesto
      Ingredients: pesto

    Sundae
      Allergens:
        nuts (almond, )  in praline
        soy              in miso
        UNKNOWN          may be in miso, praline
      Ingredients: miso, praline

    Rice
      Allergens: none
      Ingredients: rice

    """
  expect_printed([("kitchen", kitchen)], "--only cards", output)
}

test "a comment ends a list of allergens, unless its # touches what follows" with scenarios {
  dish = "dish Jelly; guests: 1; 1 g dye; ingredient dye; allergens:"
  card = "ALLERGEN CARDS\n==============\n\nJelly\n  Allergens:\n"
  expect_printed(
    [("kitchen", "{dish} red # 40, milk")],
    "--only cards",
    "{card}    red  in dye\n  Ingredients: dye\n",
  )
  expect_printed(
    [("kitchen", "{dish} red #40, milk")],
    "--only cards",
    "{card}    milk     in dye\n    red #40  in dye\n  Ingredients: dye\n",
  )
}
