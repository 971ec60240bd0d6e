// A dish's allergen card.
import unicode
import ./book { Book, Dish, ItemId, Kind }
import ./expansion

// `unknown` has the ingredients that may have allergens besides those in `allergens`.
pub data Card { ingredients: List<ItemId>, allergens: Set<Text>, unknown: List<ItemId> }

pub fn for_dish(book: Book, dish: Dish) -> Card {
  claim every item in expansion.contents(book, dish) {
    if book.items[item].kind is :ingredient(stated) {
      every allergen in stated.listed { result.allergens.has(allergen) }
    }
  }

  claim every allergen in result.allergens {
    any item in result.ingredients { states(book.items[item].kind, allergen) }
  }

  claim every item in result.ingredients { expansion.contents(book, dish).has(item) }
  claim every item in expansion.contents(book, dish) {
    result.unknown.has(item) == not is_accounted_for(book.items[item].kind)
  }

  claim every item in result.unknown { expansion.contents(book, dish).has(item) }

  contents = expansion.contents(book, dish).keys()
  Card {
    ingredients: contents.filter(item => book.items[item].kind is not :recipe(_)),
    allergens: Set.of(contents.flat_map(item => listed_allergens(book.items[item].kind))),
    unknown: contents.filter(item => has_unknown_allergens(book.items[item].kind)),
  }
}

spec fn states(kind: Kind, allergen: Text) -> Bool {
  kind is :ingredient(stated) and stated.listed.has(allergen)
}

spec fn is_accounted_for(kind: Kind) -> Bool {
  kind is :recipe(_) or (kind is :ingredient(stated) and stated.is_complete)
}

// A recipe has no allergens of its own, since its ingredients are among the dish's contents too.
fn listed_allergens(kind: Kind) -> List<Text> {
  match kind {
    :ingredient(allergens) => allergens.listed
    :recipe(_) | :undeclared => []
  }
}

fn has_unknown_allergens(kind: Kind) -> Bool {
  match kind {
    :ingredient(allergens) => not allergens.is_complete
    :recipe(_) => false
    :undeclared => true
  }
}

pub fn written(book: Book, dish: Dish) -> Text {
  card = for_dish(book, dish)
  var rows = List<List<Text>>()
  for allergen in card.allergens.keys().sorted() {
    sources = card.ingredients.filter(item => listed_allergens(book.items[item].kind).has(allergen))
    rows.push(["    {allergen}", "in {names(book, sources)}"])
  }

  if not card.unknown.is_empty() {
    rows.push(["    UNKNOWN", "may be in {names(book, card.unknown)}"])
  }

  allergens = if rows.is_empty() { " none\n" } else { "\n" + unicode.format_table(rows, []) }
  "{dish.name}\n  Allergens:{allergens}  Ingredients: {names(book, card.ingredients)}\n"
}

fn names(book: Book, items: [ItemId]) -> Text {
  items.map(item => book.name(item)).sorted_by(name => unicode.name_key(name)).join(", ")
}
