// A dish's allergen card.
import unicode
import ./book { Book, Dish, ItemId, Kind }
import ./expansion

// `unknown` has the ingredients that may have allergens besides those in `allergens`.
pub data Card { ingredients: List<ItemId>, allergens: Set<Text>, unknown: List<ItemId> }

pub fn for_dish(book: Book, dish: Dish) -> Card {
  claim every item in expansion.contents(book, dish) {
    if book.items[item].kind is :ingredient(stated) {
      every allergen in stated.listed { result.allergens.has(allergen) }
    }
  }

  claim every allergen in result.allergens {
    any item in result.ingredients { states(book.items[item].kind, allergen) }
  }

  claim every item in result.ingredients { expansion.contents(book, dish).has(item) }
  claim every item in expansion.contents(book, dish) {
    result.ingredients.has(item) == (book.items[item].kind is not :recipe(_))
  }

  claim every item in expansion.contents(book, dish) {
    result.unknown.has(item) == not is_accounted_for(book.items[item].kind)
  }

  claim every item in result.unknown { expansion.contents(book, dish).has(item) }

  contents = expansion.contents(book, dish).keys()
  Card {
    ingredients: contents.filter(item => book.items[item].kind is not :recipe(_)),
    allergens: Set.of(contents.flat_map(item => listed_allergens(book.items[item].kind))),
    unknown: contents.filter(item => has_unknown_allergens(book.items[item].kind)),
  }
}

spec fn states(kind: Kind, allergen: Text) -> Bool {
  kind is :ingredient(stated) and stated.listed.has(allergen)
}

spec fn is_accounted_for(kind: Kind) -> Bool {
  kind is :recipe(_) or (kind is :ingredient(stated) and stated.is_complete)
}

// A recipe has no allergens of its own, since its ingredients are among the dish's contents too.
fn listed_allergens(kind: Kind) -> List<Text> {
  match kind {
    :ingredient(allergens) => allergens.listed
    :recipe(_) | :undeclared => []
  }
}

fn has_unknown_allergens(kind: Kind) -> Bool {
  match kind {
    :ingredient(allergens) => not allergens.is_complete
    :recipe(_) => false
    :undeclared => true
  }
}

pub fn written(book: Book, dish: Dish) -> Text {
  spec served = for_dish(book, dish)
  spec warned = unicode.format_table(warnings(book, served), [])
  spec ingredients = "  Ingredients: {names(book, served.ingredients)}\n"

  // It only says "none" if there's nothing to warn of, and otherwise has every row.
  claim if served.allergens.is_empty() and served.unknown.is_empty() {
    result == "{dish.name}\n  Allergens: none\n" + ingredients
  } else {
    result == "{dish.name}\n  Allergens:\n" + warned + ingredients
  }

  card = for_dish(book, dish)
  rows = warnings(book, card)
  allergens = if rows.is_empty() { " none\n" } else { "\n" + unicode.format_table(rows, []) }
  "{dish.name}\n  Allergens:{allergens}  Ingredients: {names(book, card.ingredients)}\n"
}

// Returns a row for each allergen, and then one for all the unknowns.
fn warnings(book: Book, card: Card) -> List<List<Text>> {
  claim result.size == card.allergens.size + if card.unknown.is_empty() { 0 } else { 1 }
  claim every allergen in card.allergens { result.has(allergen_row(book, card, allergen)) }
  claim if not card.unknown.is_empty() {
    result[result.size - 1] == ["    UNKNOWN", "may be in {names(book, card.unknown)}"]
  }

  var rows = card.allergens.keys().sorted().map(allergen => allergen_row(book, card, allergen))
  if not card.unknown.is_empty() {
    rows.push(["    UNKNOWN", "may be in {names(book, card.unknown)}"])
  }

  rows
}

fn allergen_row(book: Book, card: Card, allergen: Text) -> List<Text> {
  spec stating = card.ingredients.filter(item => states(book.items[item].kind, allergen))
  claim result == ["    {allergen}", "in {names(book, stating)}"]

  sources = card.ingredients.filter(item => listed_allergens(book.items[item].kind).has(allergen))
  ["    {allergen}", "in {names(book, sources)}"]
}

fn names(book: Book, items: [ItemId]) -> Text {
  claim result == sorted_names(book, items).join(", ")

  sorted_names(book, items).join(", ")
}

fn sorted_names(book: Book, items: [ItemId]) -> List<Text> {
  claim is_permutation(result, items.map(item => book.items[item].name))

  items.map(item => "{book.name(item)}").sorted_by(name => unicode.name_key(name))
}
