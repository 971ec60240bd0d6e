// What the claims in measuring.stet mean.
part of measuring

// Whether the parts are just what the lines call for in this dish, with each recipe among them
// drawn from the step that makes it for this dish.
pub spec fn follows(
  book: Book,
  dish: Dish,
  parts: [Part],
  lines: [Line],
  step_of: Map<ItemId, Size>,
) -> Bool {
  parts.size == lines.size
    and every at, part in parts { is_part_for(book, dish, part, lines[at], step_of) }
}

pub spec fn is_part_for(
  book: Book,
  dish: Dish,
  part: Part,
  line: Line,
  step_of: Map<ItemId, Size>,
) -> Bool {
  part.item == dish.substitutions.stand_in(line.item)
    and (part.replaces is not none) == dish.substitutions.by_original.has(line.item)
    and (dish.substitutions.by_original.has(line.item) or part.amount == line.amount)
    and expansion.quantity_used(book, dish, line) is some(quantity)
    and is_as_much(book, part.item, quantity, part.amount.value())
    and is_counted(book, part)
    and if part.supply is some(supply) {
      step_of.has(part.item) and step_of[part.item] == supply.step
    }
}

// Whether two amounts of an item are exactly equal, going only by its own yield and density.
pub spec fn is_as_much(book: Book, item: ItemId, one: Quantity, other: Quantity) -> Bool {
  if one == other { return true }
  if recipe_of(book, item) is not none {
    return batches_for(book, item, one) is some(batches)
      and batches_for(book, item, other) == batches
  }

  density = book.item(item)?.density
  one.size_in(:weight, density) is some(grams) and other.size_in(:weight, density) == grams
}

// Whether the parts also have the very measures that the lines have in this dish.
pub spec fn are_measured_for(book: Book, dish: Dish, parts: [Part], lines: [Line]) -> Bool {
  parts.size == lines.size and every at, part in parts {
    expansion.quantity_used(book, dish, lines[at]) == part.amount.value()
  }
}

// Whether the part's batches and packs are what its amount comes to.
pub spec fn is_counted(book: Book, part: Part) -> Bool {
  is_in_packs(book, part) and match part.supply {
    some(supply) => recipe_of(book, part.item) is not none
      and batches_for(book, part.item, part.amount.value()) == supply.batches.value()
    none => recipe_of(book, part.item) is none
  }
}

// Whether the part has its amount in packs, just if its item has a pack.
spec fn is_in_packs(book: Book, part: Part) -> Bool {
  item = book.item(part.item) else return false
  match part.packs {
    some(packs) => item.packs_for(part.amount.value()) == packs.value()
    none => item.pack is none
  }
}

// How many batches of a recipe make this much of it, or none if that would take a guess.
pub spec fn batches_for(book: Book, item: ItemId, quantity: Quantity) -> Rational? {
  if quantity.measure is :batches { return quantity.size }
  yield = try (try recipe_of(book, item)).yield
  (try book.item(item)).ratio(quantity, yield.value())
}

// The item whose amount can't be worked out for this line without a guess, if there is one.
spec fn unmeasurable(book: Book, dish: Dish, line: Line) -> ItemId? {
  quantity = expansion.quantity_used(book, dish, line) else return line.item
  used = dish.substitutions.stand_in(line.item)
  if recipe_of(book, used) is not none and batches_for(book, used, quantity) is none {
    used
  } else {
    none
  }
}

// The line that would take a guess, with the item to blame, if there is one. It's either this line,
// or the pack of what goes in for it.
spec fn guess_for(book: Book, dish: Dish, line: Line) -> Line? {
  if unmeasurable(book, dish, line) is some(item) { return Line { ..line, item } }
  used = dish.substitutions.stand_in(line.item)
  found = try book.item(used)
  quantity = try expansion.quantity_used(book, dish, line)
  if found.packs_for(quantity) is none { found.pack?.as_line(used) } else { none }
}

// Whether the problem is at one of the lines that would take a guess, and names the item there.
pub spec fn is_guess_among(book: Book, dish: Dish, lines: [Line], problem: Problem) -> Bool {
  any line in lines {
    guess_for(book, dish, line) is some(guess)
      and book.item(guess.item) is some(item)
      and problem.blames(guess, item)
  }
}

// Whether `batches` is what a recipe's minimum, multiple or amount on hand comes to.
pub spec fn is_in_batches(book: Book, item: ItemId, stated: Stated?, batches: Fraction?) -> Bool {
  match (stated, batches) {
    (some(limit), some(count)) => batches_for(book, item, limit.amount.value()) == count.value()
    (none, none) => true
    else => false
  }
}

// Whether a recipe's minimum, multiple or amount on hand would take a guess, and the problem is at
// its line and names the recipe.
pub spec fn is_guessed_amount(book: Book, id: ItemId, stated: Stated?, problem: Problem) -> Bool {
  stated is some(limit)
    and batches_for(book, id, limit.amount.value()) is none
    and book.item(id) is some(item)
    and problem.blames(limit.as_line(id), item)
}

pub spec fn recipe_of(book: Book, item: ItemId) -> Recipe? {
  if book.item(item) is some(found) and found.kind is :recipe(recipe) { recipe } else { none }
}
