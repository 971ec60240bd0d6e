// Turns the amounts that are written in the files into batches and packs, without ever guessing.
part specs/measuring

import ./amount { Amount, Quantity }
import ./book { Book, Dish, ItemId, Line, Problem, Recipe, Stated }
import ./expansion
import ./fraction { Fraction }
import ./rational { Rational }

// A line, after any substitution. An ingredient has no supply, and `packs` is how many of its packs
// the part uses, if it has a pack.
pub data Part { item: ItemId, amount: Amount, replaces: ItemId?, supply: Supply?, packs: Fraction? }

// The step that makes a part, and how many of its batches the part takes.
pub data Supply { step: Size, batches: Fraction }

// `step_of` has the step that makes each recipe that the lines call for.
pub fn parts_for(book: Book, dish: Dish, lines: [Line], step_of: Map<ItemId, Size>) -> List<Part> {
  claim if succeeds { follows(book, dish, result, lines, step_of) }
  claim if succeeds { are_measured_for(book, dish, result, lines) }
  claim if fails Problem(problem) { is_guess_among(book, dish, lines, problem) }

  lines.map(line => part_for(book, dish, line, step_of))
}

fn part_for(book: Book, dish: Dish, written: Line, step_of: Map<ItemId, Size>) -> Part {
  claim if succeeds { is_part_for(book, dish, result, written, step_of) }
  claim if succeeds {
    expansion.quantity_used(book, dish, written) == result.amount.value()
  }

  claim match guess_for(book, dish, written) {
    some(guess) => fails Problem(problem)
      and book.item(guess.item) is some(blamed)
      and problem.blames(guess, blamed)
    none => succeeds
  }

  line = expansion.substituted(book, dish, written)
  substitution = dish.substitutions.by_original.get(written.item)
  (supply, packs) = (supply_for(book, line, step_of), book.packs(line)) catch problem {
    cause = substitution else fail problem
    note = "It replaces \"{book.name(written.item)}\" ({cause.place})"
    fail Problem { ..problem, message: "{problem.message}. {note}" }
  }

  replaces: ItemId? = if substitution is none { none } else { written.item }
  Part { item: line.item, amount: line.amount, replaces, supply, packs }
}

fn supply_for(book: Book, line: Line, step_of: Map<ItemId, Size>) -> Supply? {
  claim if recipe_of(book, line.item) is none {
    succeeds and result is none
  } else if batches_for(book, line.item, line.amount.value()) is some(batches) {
    succeeds
      and result is some(supply)
      and supply.batches.value() == batches
      and step_of.get(line.item) == supply.step
  } else {
    fails Problem(problem) and problem.blames(line, book.items[line.item])
  }

  if book.items[line.item].kind is not :recipe(_) { return none }

  step = step_of.get(line.item) else panic("a recipe comes before those that call for it")
  Supply { step, batches: in_batches(book, line) }
}

// Returns a recipe's minimum, multiple or amount on hand in batches, if it's stated.
pub fn stated_in_batches(book: Book, item: ItemId, stated: Stated?) -> Fraction? {
  claim if succeeds { is_in_batches(book, item, stated, result) }
  claim if fails Problem(problem) { is_guessed_amount(book, item, stated, problem) }

  in_batches(book, (try stated).as_line(item))
}

fn in_batches(book: Book, line: Line) -> Fraction {
  claim match batches_for(book, line.item, line.amount.value()) {
    some(batches) => succeeds and result.value() == batches
    none => fails Problem(problem) and problem.blames(line, book.items[line.item])
  }

  item = book.items[line.item]
  if line.amount.batch_count() is some(batches) { return batches }
  yield = book.yield(line.item) else fail Problem {
    place: line.place,
    message: "\"{item.name}\" has no yield, so it can only be called for in batches",
  }

  book.ratio(line, yield, "its yield", item.place)
}
