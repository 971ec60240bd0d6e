// Puts together all that the command prints.
import ./book { Book, Problem }
import ./card
import ./expansion

pub fn written(book: Book) -> Text {
  chapter("ALLERGEN CARDS", book.dishes.map(dish => card.written(book, dish)))
}

fn chapter(title: Str, entries: [Text]) -> Text {
  "{title}\n{"=".repeat(title.size)}\n\n{entries.join("\n")}"
}

// Warns of each name in the menu's dishes that no file defines, since it may be misspelled.
pub fn warnings(book: Book) -> List<Problem> {
  used = Set.of(book.dishes.flat_map(dish => expansion.contents(book, dish).keys()))
  used.keys()
    .map(id => book.items[id])
    .filter(item => item.kind is :undeclared)
    .map(item => Problem {
      place: item.place,
      message: "\"{item.name}\" isn't defined, so it's taken as an ingredient with unknown allergens",
    })
}
