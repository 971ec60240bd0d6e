// What the claims in step.stet mean.
part of step

pub spec fn has_substitution(steps: [Step], parts: [Part]) -> Bool {
  any part in parts {
    part.replaces is not none
      or (part.supply is some(supply) and steps.get(supply.step)?.is_substituted == true)
  }
}

pub spec fn are_limits_of(book: Book, item: ItemId, recipe: Recipe, limits: Limits) -> Bool {
  is_in_batches(book, item, recipe.minimum, limits.minimum)
    and is_in_batches(book, item, recipe.multiple, limits.multiple)
}

// Whether the step has all that's on hand of its recipe, or none if a substitution changes it.
// Either way, the amount takes no guess.
pub spec fn has_on_hand_of(book: Book, recipe: Recipe, step: Step) -> Bool {
  if not step.is_substituted {
    return is_in_batches(book, step.recipe, recipe.on_hand, step.on_hand)
  }

  step.on_hand is none
    and if recipe.on_hand is some(stated) {
      batches_for(book, step.recipe, stated.amount.value()) is not none
    }
}
