// A step, which makes one version of a recipe, and how it's put together from its parts.
part specs/step

import ./book { Book, ItemId, Problem, Recipe }
import ./fraction { Fraction }
import ./limits { Limits }
import ./measuring { Part, batches_for, is_guessed_amount, is_in_batches, stated_in_batches }

// One batch of a recipe. `is_substituted` says whether a substitution changes it, at any level, and
// `on_hand` is how many batches of it are already made.
pub data Step {
  recipe: ItemId,
  parts: List<Part>,
  limits: Limits,
  is_substituted: Bool,
  on_hand: Fraction?,
}

// `earlier` has the steps that supply the parts.
pub fn step_for(
  book: Book,
  item: ItemId,
  recipe: Recipe,
  take parts: List<Part>,
  earlier: [Step],
) -> Step {
  claim if succeeds {
    result.recipe == item
      and result.parts == old parts
      and are_limits_of(book, item, recipe, result.limits)
      and result.is_substituted == has_substitution(earlier, result.parts)
      and has_on_hand_of(book, recipe, result)
  }

  claim if fails Problem(problem) {
    is_guessed_amount(book, item, recipe.minimum, problem)
      or is_guessed_amount(book, item, recipe.multiple, problem)
      or is_guessed_amount(book, item, recipe.on_hand, problem)
  }

  limits = Limits {
    minimum: stated_in_batches(book, item, recipe.minimum),
    multiple: stated_in_batches(book, item, recipe.multiple),
  }

  as_written = stated_in_batches(book, item, recipe.on_hand)
  is_substituted = parts.any(
    part => part.replaces is not none
      or (part.supply is some(supply) and earlier[supply.step].is_substituted)
  )

  // What's on hand was made as the recipe is written, so it has in it what a substitution takes
  // out.
  on_hand: Fraction? = if is_substituted { none } else { as_written }
  Step { recipe: item, parts, limits, is_substituted, on_hand }
}
