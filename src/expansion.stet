// Works out what goes into one dish, at every level.
import graph
import ./book { Book, Dish, ItemId, Line, Problem }

// Returns every recipe and ingredient that goes into the dish.
pub fn contents(book: Book, dish: Dish) -> Set<ItemId> {
  graph.reachable(items_used(dish.lines), item => items_used(book.lines(item)))
}

fn items_used(lines: [Line]) -> List<ItemId> { lines.map(line => line.item) }

// Returns the dish's contents with each one after all that goes into it.
pub fn cooking_order(book: Book, dish: Dish) -> List<ItemId> {
  items = contents(book, dish).keys()
  needs = items.flat_map(item => items_used(book.lines(item)).map(used => (item, used)))
  match graph.dependency_order(items, needs) {
    :sorted(order) => order
    :cycle(cycle) => fail endless_recipe(book, cycle)
  }
}

fn endless_recipe(book: Book, cycle: [ItemId]) -> Problem {
  first = cycle[0]
  closing = book.lines(cycle[cycle.size - 1]).first_where(line => line.item == first)
    else panic("the last recipe of a cycle calls for the first")
  path = cycle.map(item => book.name(item)).join(" needs ")
  Problem {
    place: closing.place,
    message: "\"{book.name(first)}\" goes into itself: {path} needs {book.name(first)}",
  }
}
