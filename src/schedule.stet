// Decides what's made and in which order. How much is made is left to totals.stet.
part sharing, theorems, specs/schedule, specs/sharing, proofs/schedule

import ./amount { Amount }
import ./book { Book, Dish, ItemId, Line, Problem }
import ./card
import ./expansion
import ./measuring {
  Part, are_measured_for, follows, is_as_much, is_counted, is_guess_among, is_guessed_amount,
  is_part_for, parts_for, recipe_of,
}
import ./step { Step, are_limits_of, has_on_hand_of, has_substitution, step_for }

// What one guest is served, and the step that makes each recipe in it, at any level.
pub data Plate { parts: List<Part>, step_of: Map<ItemId, Size> }

// There's a plate for each of the book's dishes. `positions` is keyed by `comparable`, in
// sharing.stet.
pub type Schedule {
  pub readonly steps: List<Step> = [],
  pub readonly plates: List<Plate> = [],
  positions: Map<Step, Size> = Map(),
  recipes_on_hand: Set<ItemId> = Set(),
}
  // Everything is made before the step that needs it.
  claim every at, step in @steps { is_supplied(step.parts, at) }
  claim every _, at in @positions { at < @steps.size }
  claim every plate in @plates {
    every item, at in plate.step_of { at < @steps.size and @steps[at].recipe == item }
  }
  claim every step in @steps { step.is_substituted == has_substitution(@steps, step.parts) }
  claim every step in @steps {
    if step.on_hand is not none { @recipes_on_hand.has(step.recipe) }
  }

  // What's on hand is never counted for two steps.
  claim every at, step in @steps {
    every earlier in 0..at {
      if @steps[earlier].recipe == step.recipe {
        @steps[earlier].on_hand is none or step.on_hand is none
      }
    }
  }

pub fn for_menu(book: Book) -> Schedule {
  // Each dish gets its own substitutions at every level, and none of any other dish's.
  claim if succeeds {
    result.plates.size == book.dishes.size
      and every at, plate in result.plates { serves(book, book.dishes[at], result.steps, plate) }
  }

  // A shared step is measured as the first of its dishes has it.
  claim if succeeds {
    every at in 0..result.plates.size { measures_own_steps(book, result.steps, result.plates, at) }
  }

  claim if succeeds {
    every at, plate in result.plates {
      makes_just(book, expansion.contents(book, book.dishes[at]), plate)
    }
  }

  claim if succeeds {
    every dish in book.dishes {
      if not dish.substitutions.by_original.is_empty() {
        every item in expansion.contents(book, dish) { book.defines(item) }
      }
    }
  }

  claim if fails Problem(problem) {
    any dish in book.dishes { is_reason_to_stop(book, dish, problem) }
  }

  var schedule = Schedule {}
  for done, dish in book.dishes {
    invariant schedule.plates.size == done and schedule.is_indexed(book)
    invariant every at in 0..done {
      measures_own_steps(book, schedule.steps, schedule.plates, at)
    }

    invariant every at, step in schedule.steps {
      any earlier in 0..done { schedule.plates[earlier].step_of.get(step.recipe) == at }
    }

    // Later dishes only add steps, so they can't disturb the plates that are done.
    invariant every at, plate in schedule.plates {
      serves(book, book.dishes[at], schedule.steps, plate)
    }

    schedule.add_dish(book, dish)
  }

  schedule
}

// Finds or adds a step for each recipe in the dish, and then builds its plate.
fn Schedule.add_dish(edit self, book: Book, dish: Dish) {
  proved require @is_indexed(book)
  claim if succeeds { @is_indexed(book) }
  claim @steps.size >= (old @steps).size and every at, step in old @steps { @steps[at] == step }
  claim if succeeds {
    @plates.last() is some(plate)
      and identical(@plates, old @plates + [plate])
      and serves(book, dish, @steps, plate)
      and makes_just(book, expansion.contents(book, dish), plate)
      and every at in (old @steps).size..@steps.size {
        plate.step_of.get(@steps[at].recipe) == at and is_step_measured_for(book, dish, @steps, at)
      }
  }

  claim if succeeds and not dish.substitutions.by_original.is_empty() {
    every item in expansion.contents(book, dish) { book.defines(item) }
  }

  claim if fails Problem(problem) { is_reason_to_stop(book, dish, problem) }

  expansion.refuse_undefined_names(book, dish)
  expansion.refuse_idle_substitutions(book, dish)

  var step_of = Map<ItemId, Size>()
  order = expansion.cooking_order(book, dish)
  for done, item in order {
    invariant steps_follow_recipes(book, dish, @steps, step_of) and @is_indexed(book)
    invariant every at in (old @steps).size..@steps.size {
      step_of.get(@steps[at].recipe) == at and is_step_measured_for(book, dish, @steps, at)
    }

    invariant every at in 0..done { recipe_of(book, order[at]) is none or step_of.has(order[at]) }

    prove expansion.contents(book, dish).has(item)
    if step_of.has(item) { panic("the cooking order has each item once") }
    if book.items[item].kind is :recipe(recipe) {
      prove recipe_of(book, item) is some(same) and identical(same, recipe)
      parts = parts_for(book, dish, recipe.lines, step_of)
      step_of[item] = @find_or_add(book, step_for(book, item, recipe, parts, @steps))
    }
  }

  @plates.push(Plate { parts: parts_for(book, dish, dish.lines, step_of), step_of })
}
