// Works out what goes into one dish, at every level.
import graph
import ./book { Book, Dish, ItemId, Line }

// Returns every recipe and ingredient that goes into the dish.
pub fn contents(book: Book, dish: Dish) -> Set<ItemId> {
  graph.reachable(items_used(dish.lines), item => items_used(book.lines(item)))
}

fn items_used(lines: [Line]) -> List<ItemId> { lines.map(line => line.item) }
