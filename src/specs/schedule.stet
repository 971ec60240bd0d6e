// What the claims in schedule.stet mean.
part of schedule

// Whether the plate, and every step that it draws on, is what the dish calls for.
spec fn serves(book: Book, dish: Dish, steps: [Step], plate: Plate) -> Bool {
  follows(book, dish, plate.parts, dish.lines, plate.step_of)
    and are_measured_for(book, dish, plate.parts, dish.lines)
    and steps_follow_recipes(book, dish, steps, plate.step_of)
}

// Whether every step that the dish draws on is its recipe with this dish's substitutions alone.
spec fn steps_follow_recipes(
  book: Book,
  dish: Dish,
  steps: [Step],
  step_of: Map<ItemId, Size>,
) -> Bool {
  every item, at in step_of {
    at < steps.size
      and steps[at].recipe == item
      and recipe_of(book, item) is some(recipe)
      and follows(book, dish, steps[at].parts, recipe.lines, step_of)
      and are_limits_of(book, item, recipe, steps[at].limits)
      and has_on_hand_of(book, recipe, steps[at])
  }
}

// Whether each of a dish's steps is measured as that dish has it, unless an earlier dish shares it.
spec fn measures_own_steps(book: Book, steps: [Step], plates: [Plate], at: Int) -> Bool {
  plates.get(at) is some(plate)
    and book.dishes.get(at) is some(dish)
    and every item, step in plate.step_of {
      is_step_measured_for(book, dish, steps, step)
        or any earlier in 0..at { plates[earlier].step_of.get(item) == step }
    }
}

// Whether the step's parts have the very measures that its recipe's lines have in this dish.
spec fn is_step_measured_for(book: Book, dish: Dish, steps: [Step], at: Int) -> Bool {
  steps.get(at) is some(step)
    and recipe_of(book, step.recipe) is some(recipe)
    and are_measured_for(book, dish, step.parts, recipe.lines)
}

// Whether the plate has a step for each recipe among the dish's contents, and for nothing else.
spec fn makes_just(book: Book, contents: Set<ItemId>, plate: Plate) -> Bool {
  (every item, _ in plate.step_of { contents.has(item) }) and every item in contents {
    plate.step_of.has(item) == (recipe_of(book, item) is not none)
  }
}

// A dish is only refused for an undefined name beside a substitution, an idle substitution, a loop,
// or a line, a minimum, a multiple, an amount on hand or a pack that would take a guess.
spec fn is_reason_to_stop(book: Book, dish: Dish, problem: Problem) -> Bool {
  (expansion.refuse_undefined_names(book, dish) fails Problem(undefined) and undefined == problem)
    or (expansion.refuse_idle_substitutions(book, dish) fails Problem(idle) and idle == problem)
    or (expansion.cooking_order(book, dish) fails Problem(endless) and endless == problem)
    or is_guess_among(book, dish, dish.lines, problem)
    or any item in expansion.contents(book, dish) {
      recipe_of(book, item) is some(recipe)
        and (is_guess_among(book, dish, recipe.lines, problem)
          or is_guessed_amount(book, item, recipe.minimum, problem)
          or is_guessed_amount(book, item, recipe.multiple, problem)
          or is_guessed_amount(book, item, recipe.on_hand, problem))
    }
}

spec fn is_supplied(parts: [Part], steps_done: Int) -> Bool {
  every part in parts {
    if part.supply is some(supply) { supply.step < steps_done }
  }
}
