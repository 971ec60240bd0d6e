// Three rules that a chef relies on, which follow from the claims of `for_menu`. Their lemmas are
// in proofs/schedule.stet.
part of schedule

// If a line of a scheduled dish, at any level, `crosses` between weight and volume, the item that
// it calls for has a stated density. `user` is the recipe that has the line, or none for the plate.
pub proof fn never_guesses_density(book: Book, at: Size, user: ItemId?, position: Size) {
  require at < book.dishes.size

  spec dish = book.dishes[at]
  spec lines = if user is some(id) { recipe_of(book, id)?.lines else [] } else { dish.lines }
  claim if for_menu(book) returns _
      and expansion.contents(book, dish) returns found
      and (if user is some(id) { found.has(id) })
      and lines.get(position) is some(line)
      and crosses(book, dish, line) {
    book.item(line.item) is some(item) and item.density is not none
  }

  if for_menu(book) returns schedule and lines.get(position) is some(line) {
    plate = schedule.plates[at]
    if user is some(id) {
      if plate.step_of.get(id) is some(step) {
        has_density(book, dish, schedule.steps[step].parts[position], line, plate.step_of)
      }
    } else {
      // The plate's own lines are like any step's.
      has_density(book, dish, plate.parts[position], line, plate.step_of)
    }
  }
}

// Whether the line is a weight and its substitution's rate or its recipe's yield is a volume, or
// the reverse.
spec fn crosses(book: Book, dish: Dish, line: Line) -> Bool {
  basis: Amount? = match dish.substitutions.by_original.get(line.item) {
    some(substitution) => substitution.rate?.original
    none => recipe_of(book, line.item)?.yield
  }

  basis is some(stated) and amount.is_crossing(line.amount.measure, stated.measure)
}

// If a dish draws on what's on hand of a recipe, it replaces nothing that went into that, however
// long the chain of recipes, as they're written, that leads there.
pub proof fn on_hand_hides_nothing_replaced(book: Book, at: Size, chain: [ItemId]) {
  require at < book.dishes.size, chain.size > 0
  require every link in 1..chain.size { is_written_in(book, chain[link - 1], chain[link]) }
  claim if for_menu(book) returns schedule
      and schedule.plates[at].step_of.get(chain[0]) is some(step)
      and schedule.steps[step].on_hand is not none {
    every link in 1..chain.size {
      not book.dishes[at].substitutions.by_original.has(chain[link])
    }
  }

  if for_menu(book) returns schedule
      and schedule.plates[at].step_of.get(chain[0]) is some(step)
      and schedule.steps[step].on_hand is not none {
    nothing_is_replaced(book, book.dishes[at], schedule, schedule.plates[at].step_of, chain)
  }
}

spec fn is_written_in(book: Book, user: ItemId, item: ItemId) -> Bool {
  recipe_of(book, user) is some(recipe) and any line in recipe.lines { line.item == item }
}

// A cook who follows a dish's sheets uses every ingredient on its card, and no other.
pub proof fn sheets_match_card(book: Book, at: Size, item: ItemId) {
  require at < book.dishes.size
  claim if for_menu(book) returns schedule and card.for_dish(book, book.dishes[at]) returns served {
    served.ingredients.has(item) == goes_into(schedule.steps, schedule.plates[at], item)
  }

  dish = book.dishes[at]
  if for_menu(book) returns schedule and expansion.contents(book, dish) returns found {
    pulls_just_contents(book, dish, found, schedule.steps, schedule.plates[at], item)
  }
}

spec fn goes_into(steps: [Step], plate: Plate, item: ItemId) -> Bool {
  pulls(plate.parts, item)
    or any _, at in plate.step_of { at < steps.size and pulls(steps[at].parts, item) }
}

spec fn pulls(parts: [Part], item: ItemId) -> Bool {
  any part in parts { part.item == item and part.supply is none }
}
