// Works out what goes into one dish, at every level, with its substitutions. Nothing here changes
// the book, so one dish's substitutions can't reach another.
import graph
import ./amount { Quantity }
import ./book { Book, Dish, ItemId, Line, Problem }

// Returns every recipe and ingredient that goes into the dish.
pub fn contents(book: Book, dish: Dish) -> Set<ItemId> {
  // Nothing is left out, at any level.
  claim every line in dish.lines { result.has(dish.substitutions.stand_in(line.item)) }
  claim every item in result {
    every line in book.lines(item) { result.has(dish.substitutions.stand_in(line.item)) }
  }

  // Each is called for by the plate, or by a recipe that was found before it.
  claim every at, item in result.keys() {
    calls_for(dish, dish.lines, item)
      or any earlier in 0..at { calls_for(dish, book.lines(result.keys()[earlier]), item) }
  }

  // Nothing that the dish replaces is left in it.
  claim every item in result { not dish.substitutions.by_original.has(item) }

  graph.reachable(items_used(dish, dish.lines), item => items_used(dish, book.lines(item)))
}

// However long a chain of recipes leads from the plate to an item, that item is among the contents.
pub proof fn reaches_every_level(book: Book, dish: Dish, found: Set<ItemId>, chain: [ItemId]) {
  require identical(found, contents(book, dish))
  require chain.size > 0, calls_for(dish, dish.lines, chain[0])
  require every at in 1..chain.size { calls_for(dish, book.lines(chain[at - 1]), chain[at]) }
  claim found.has(chain[chain.size - 1])

  if chain.size > 1 {
    reaches_every_level(book, dish, found, chain[..chain.size - 1])
  }
}

pub spec fn calls_for(dish: Dish, lines: [Line], item: ItemId) -> Bool {
  any line in lines { dish.substitutions.stand_in(line.item) == item }
}

fn items_used(dish: Dish, lines: [Line]) -> List<ItemId> {
  lines.map(line => dish.substitutions.stand_in(line.item))
}

// How much goes in for this line in this dish, or none if that would take a guess.
pub spec fn quantity_used(book: Book, dish: Dish, line: Line) -> Quantity? {
  written = line.amount.value()
  substitution = dish.substitutions.by_original.get(line.item) else return written
  if substitution.rate is some(rate) {
    ratio = try book.item(line.item)?.ratio(written, rate.original.value())
    return rate.replacement.value().scaled(ratio)
  }

  if written.measure is not :batches { return written }
  :recipe(original) = (try book.item(line.item)).kind else return none
  original.yield?.value().scaled(written.size)
}

// Returns the line as it's cooked in this dish.
pub fn substituted(book: Book, dish: Dish, line: Line) -> Line {
  claim if succeeds { result.item == dish.substitutions.stand_in(line.item) }
  claim if not dish.substitutions.by_original.has(line.item) { succeeds and result == line }
  claim match quantity_used(book, dish, line) {
    some(quantity) => succeeds and result.amount.value() == quantity and result.place == line.place
    none => fails Problem(problem) and problem.blames(line, book.items[line.item])
  }

  substitution = dish.substitutions.by_original.get(line.item) else return line
  amount = if substitution.rate is some(rate) {
    rate.replacement.scaled(book.ratio(line, rate.original, "its substitution", substitution.place))
  } else {
    // A batch of the replacement may be any size, so it's the yield that carries over.
    book.without_batches(line.item, line.amount) else fail Problem {
      place: line.place,
      message: "\"{book.name(line.item)}\" has no yield, so its substitution ({substitution.place}) "
        + "needs an amount on each side",
    }
  }

  Line { amount, item: substitution.replacement, place: line.place }
}

// The files can't say whether a name that they don't define is the thing that a dish takes out.
pub fn refuse_undefined_names(book: Book, dish: Dish) {
  claim if dish.substitutions.by_original.is_empty() {
    succeeds
  } else {
    succeeds == every item in contents(book, dish) { book.defines(item) }
  }

  if dish.substitutions.by_original.is_empty() { return }

  items = contents(book, dish)
  refuse_undefined_among(book, dish, dish.lines)
  for item in items { refuse_undefined_among(book, dish, book.lines(item)) }
}

fn refuse_undefined_among(book: Book, dish: Dish, lines: [Line]) {
  claim succeeds == every line in lines { book.defines(dish.substitutions.stand_in(line.item)) }

  for line in lines {
    used = book.items[dish.substitutions.stand_in(line.item)]
    if used.kind is :undeclared {
      fail Problem {
        // A replacement is brought in by its substitution.
        place: dish.substitutions.by_original.get(line.item)?.place else line.place,
        message: "\"{used.name}\" isn't defined, and it goes into \"{dish.name}\", which has a "
          + "substitution. Correct the name, or give it an ingredient or recipe heading",
      }
    }
  }
}

// A substitution that changes nothing probably names the wrong thing, which is then still served.
pub fn refuse_idle_substitutions(book: Book, dish: Dish) {
  claim succeeds == every original, _ in dish.substitutions.by_original {
    dish.lines.any(line => line.item == original)
      or any item in contents(book, dish) { book.lines(item).any(line => line.item == original) }
  }

  var called_for = Set.of(dish.lines.map(line => line.item))
  items = contents(book, dish).keys()
  for done, item in items {
    invariant every id in called_for {
      dish.lines.any(line => line.item == id)
        or any at in 0..done { book.lines(items[at]).any(line => line.item == id) }
    }

    invariant every line in dish.lines { called_for.has(line.item) }
    invariant every at in 0..done {
      every line in book.lines(items[at]) { called_for.has(line.item) }
    }

    called_for.extend(book.lines(item).map(line => line.item))
  }

  for original, substitution in dish.substitutions.by_original {
    if not called_for.has(original) {
      fail Problem {
        place: substitution.place,
        message: "nothing that goes into \"{dish.name}\" calls for \"{book.name(original)}\"",
      }
    }
  }
}

// Returns the dish's contents with each one after all that goes into it.
pub fn cooking_order(book: Book, dish: Dish) -> List<ItemId> {
  claim if succeeds { Set.of(result) == contents(book, dish) }

  found = contents(book, dish)
  items = found.keys()
  needs = items.flat_map(item => items_used(dish, book.lines(item)).map(used => (item, used)))
  match graph.dependency_order(items, needs) {
    :sorted(order) if Set.of(order) == found => order
    :sorted(_) => panic("ordering the contents neither adds nor drops any")
    :cycle(cycle) => fail endless_recipe(book, dish, cycle)
  }
}

// Blames a substitution if the cycle has one, and otherwise the line that closes the cycle.
fn endless_recipe(book: Book, dish: Dish, cycle: [ItemId]) -> Problem {
  links = List.filled_by(cycle.size, at => {
    next = cycle[(at + 1) % cycle.size]
    copy book.lines(cycle[at]).first_where(line => dish.substitutions.stand_in(line.item) == next)
      else panic("each recipe of a cycle calls for the next")
  })

  first = book.name(cycle[0])
  path = cycle.map(item => book.name(item)).join(" needs ")
  message = "\"{first}\" goes into itself: {path} needs {first}"
  for line in links {
    if dish.substitutions.by_original.get(line.item) is some(substitution) {
      return Problem { place: substitution.place, message: "with this substitution, {message}" }
    }
  }

  Problem { place: links[links.size - 1].place, message }
}
