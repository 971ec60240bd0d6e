// Decides what's made and in which order. How much is made is left to totals.stet.
part sharing, specs/sharing, proofs/schedule

import ./amount { Amount }
import ./book { Book, Dish, ItemId, Line, Problem }
import ./card
import ./expansion
import ./measuring {
  Part, are_measured_for, follows, is_as_much, is_counted, is_guess_among, is_guessed_amount,
  is_part_for, parts_for, recipe_of,
}
import ./step { Step, are_limits_of, has_on_hand_of, has_substitution, step_for }

// What one guest is served, and the step that makes each recipe in it, at any level.
pub data Plate { parts: List<Part>, step_of: Map<ItemId, Size> }

// There's a plate for each of the book's dishes. `positions` is keyed by `comparable`, in
// sharing.stet.
pub type Schedule {
  pub readonly steps: List<Step> = [],
  pub readonly plates: List<Plate> = [],
  positions: Map<Step, Size> = Map(),
  recipes_on_hand: Set<ItemId> = Set(),
}
  // Everything is made before the step that needs it.
  claim every at, step in @steps { is_supplied(step.parts, at) }
  claim every _, at in @positions { at < @steps.size }
  claim every plate in @plates {
    every item, at in plate.step_of { at < @steps.size and @steps[at].recipe == item }
  }
  claim every step in @steps { step.is_substituted == has_substitution(@steps, step.parts) }
  claim every step in @steps {
    if step.on_hand is not none { @recipes_on_hand.has(step.recipe) }
  }

  // What's on hand is never counted for two steps.
  claim every at, step in @steps {
    every earlier in 0..at {
      if @steps[earlier].recipe == step.recipe {
        @steps[earlier].on_hand is none or step.on_hand is none
      }
    }
  }

spec fn is_supplied(parts: [Part], steps_done: Int) -> Bool {
  every part in parts {
    if part.supply is some(supply) { supply.step < steps_done }
  }
}

// Whether every step that the dish draws on is its recipe with this dish's substitutions alone.
spec fn are_steps_for(book: Book, dish: Dish, steps: [Step], step_of: Map<ItemId, Size>) -> Bool {
  every item, at in step_of {
    at < steps.size
      and steps[at].recipe == item
      and recipe_of(book, item) is some(recipe)
      and follows(book, dish, steps[at].parts, recipe.lines, step_of)
      and are_limits_of(book, item, recipe, steps[at].limits)
      and has_on_hand_of(book, recipe, steps[at])
  }
}

spec fn serves(book: Book, dish: Dish, steps: [Step], plate: Plate) -> Bool {
  follows(book, dish, plate.parts, dish.lines, plate.step_of)
    and are_measured_for(book, dish, plate.parts, dish.lines)
    and are_steps_for(book, dish, steps, plate.step_of)
}

// Whether each of a dish's steps is measured as that dish has it, unless an earlier dish shares it.
spec fn measures_own_steps(book: Book, steps: [Step], plates: [Plate], at: Int) -> Bool {
  plates.get(at) is some(plate)
    and book.dishes.get(at) is some(dish)
    and every item, step in plate.step_of {
      is_step_for(book, dish, steps, step)
        or any earlier in 0..at { plates[earlier].step_of.get(item) == step }
    }
}

spec fn is_step_for(book: Book, dish: Dish, steps: [Step], at: Int) -> Bool {
  steps.get(at) is some(step)
    and recipe_of(book, step.recipe) is some(recipe)
    and are_measured_for(book, dish, step.parts, recipe.lines)
}

// Whether the plate has a step for each recipe among the dish's contents, and for nothing else.
spec fn makes_just(book: Book, contents: Set<ItemId>, plate: Plate) -> Bool {
  (every item, _ in plate.step_of { contents.has(item) }) and every item in contents {
    plate.step_of.has(item) == (recipe_of(book, item) is not none)
  }
}

// A dish is only refused for an undefined name beside a substitution, an idle substitution, a loop,
// or a line, a minimum, a multiple, an amount on hand or a pack that would take a guess.
spec fn is_reason_to_stop(book: Book, dish: Dish, problem: Problem) -> Bool {
  (expansion.refuse_undefined_names(book, dish) fails Problem(undefined) and undefined == problem)
    or (expansion.refuse_idle_substitutions(book, dish) fails Problem(idle) and idle == problem)
    or (expansion.cooking_order(book, dish) fails Problem(endless) and endless == problem)
    or is_guess_among(book, dish, dish.lines, problem)
    or any item in expansion.contents(book, dish) {
      recipe_of(book, item) is some(recipe)
        and (is_guess_among(book, dish, recipe.lines, problem)
          or is_guessed_amount(book, item, recipe.minimum, problem)
          or is_guessed_amount(book, item, recipe.multiple, problem)
          or is_guessed_amount(book, item, recipe.on_hand, problem))
    }
}

pub fn for_menu(book: Book) -> Schedule {
  // Each dish gets its own substitutions at every level, and none of any other dish's.
  claim if succeeds {
    result.plates.size == book.dishes.size
      and every at, plate in result.plates { serves(book, book.dishes[at], result.steps, plate) }
  }

  // A shared step is measured as the first of its dishes has it.
  claim if succeeds {
    every at in 0..result.plates.size { measures_own_steps(book, result.steps, result.plates, at) }
  }

  claim if succeeds {
    every at, plate in result.plates {
      makes_just(book, expansion.contents(book, book.dishes[at]), plate)
    }
  }

  claim if succeeds {
    every dish in book.dishes {
      if not dish.substitutions.by_original.is_empty() {
        every item in expansion.contents(book, dish) { book.defines(item) }
      }
    }
  }

  claim if fails Problem(problem) {
    any dish in book.dishes { is_reason_to_stop(book, dish, problem) }
  }

  var schedule = Schedule {}
  for done, dish in book.dishes {
    invariant schedule.plates.size == done and schedule.is_indexed(book)
    invariant every at in 0..done {
      measures_own_steps(book, schedule.steps, schedule.plates, at)
    }

    invariant every at, step in schedule.steps {
      any earlier in 0..done { schedule.plates[earlier].step_of.get(step.recipe) == at }
    }

    // Later dishes only add steps, so they can't disturb the plates that are done.
    invariant every at, plate in schedule.plates {
      serves(book, book.dishes[at], schedule.steps, plate)
    }

    schedule.add_dish(book, dish)
  }

  schedule
}

// If a line of a scheduled dish, at any level, `crosses` between weight and volume, the item that
// it calls for has a stated density. `user` is the recipe that has the line, or none for the plate.
pub proof fn never_guesses_density(book: Book, at: Size, user: ItemId?, position: Size) {
  require at < book.dishes.size

  spec dish = book.dishes[at]
  spec lines = if user is some(id) { recipe_of(book, id)?.lines else [] } else { dish.lines }
  claim if for_menu(book) returns _
      and expansion.contents(book, dish) returns found
      and (if user is some(id) { found.has(id) })
      and lines.get(position) is some(line)
      and crosses(book, dish, line) {
    book.item(line.item) is some(item) and item.density is not none
  }

  if for_menu(book) returns schedule and lines.get(position) is some(line) {
    plate = schedule.plates[at]
    if user is some(id) {
      if plate.step_of.get(id) is some(step) {
        has_density(book, dish, schedule.steps[step].parts[position], line, plate.step_of)
      }
    } else {
      // The plate's own lines are like any step's.
      has_density(book, dish, plate.parts[position], line, plate.step_of)
    }
  }
}

// Whether the line is a weight and its substitution's rate or its recipe's yield is a volume, or
// the reverse.
spec fn crosses(book: Book, dish: Dish, line: Line) -> Bool {
  basis: Amount? = match dish.substitutions.by_original.get(line.item) {
    some(substitution) => substitution.rate?.original
    none => recipe_of(book, line.item)?.yield
  }

  basis is some(stated) and amount.is_crossing(line.amount.measure, stated.measure)
}

// If a dish draws on what's on hand of a recipe, it replaces nothing that went into that, however
// long the chain of recipes, as they're written, that leads there.
pub proof fn on_hand_hides_nothing_replaced(book: Book, at: Size, chain: [ItemId]) {
  require at < book.dishes.size, chain.size > 0
  require every link in 1..chain.size { is_written_in(book, chain[link - 1], chain[link]) }
  claim if for_menu(book) returns schedule
      and schedule.plates[at].step_of.get(chain[0]) is some(step)
      and schedule.steps[step].on_hand is not none {
    every link in 1..chain.size {
      not book.dishes[at].substitutions.by_original.has(chain[link])
    }
  }

  if for_menu(book) returns schedule
      and schedule.plates[at].step_of.get(chain[0]) is some(step)
      and schedule.steps[step].on_hand is not none {
    nothing_is_replaced(book, book.dishes[at], schedule, schedule.plates[at].step_of, chain)
  }
}

spec fn is_written_in(book: Book, user: ItemId, item: ItemId) -> Bool {
  recipe_of(book, user) is some(recipe) and any line in recipe.lines { line.item == item }
}

// A cook who follows a dish's sheets uses every ingredient on its card, and no other.
pub proof fn sheets_match_card(book: Book, at: Size, item: ItemId) {
  require at < book.dishes.size
  claim if for_menu(book) returns schedule and card.for_dish(book, book.dishes[at]) returns served {
    served.ingredients.has(item) == goes_into(schedule.steps, schedule.plates[at], item)
  }

  dish = book.dishes[at]
  if for_menu(book) returns schedule and expansion.contents(book, dish) returns found {
    pulls_just_contents(book, dish, found, schedule.steps, schedule.plates[at], item)
  }
}

spec fn goes_into(steps: [Step], plate: Plate, item: ItemId) -> Bool {
  pulls(plate.parts, item)
    or any _, at in plate.step_of { at < steps.size and pulls(steps[at].parts, item) }
}

spec fn pulls(parts: [Part], item: ItemId) -> Bool {
  any part in parts { part.item == item and part.supply is none }
}

fn Schedule.add_dish(edit self, book: Book, dish: Dish) {
  proved require @is_indexed(book)
  claim if succeeds { @is_indexed(book) }
  claim @steps.size >= (old @steps).size and every at, step in old @steps { @steps[at] == step }
  claim if succeeds {
    @plates.last() is some(plate)
      and identical(@plates, old @plates + [plate])
      and serves(book, dish, @steps, plate)
      and makes_just(book, expansion.contents(book, dish), plate)
      and every at in (old @steps).size..@steps.size {
        plate.step_of.get(@steps[at].recipe) == at and is_step_for(book, dish, @steps, at)
      }
  }

  claim if succeeds and not dish.substitutions.by_original.is_empty() {
    every item in expansion.contents(book, dish) { book.defines(item) }
  }

  claim if fails Problem(problem) { is_reason_to_stop(book, dish, problem) }

  expansion.refuse_undefined_names(book, dish)
  expansion.refuse_idle_substitutions(book, dish)

  var step_of = Map<ItemId, Size>()
  order = expansion.cooking_order(book, dish)
  for done, item in order {
    invariant are_steps_for(book, dish, @steps, step_of) and @is_indexed(book)
    invariant every at in (old @steps).size..@steps.size {
      step_of.get(@steps[at].recipe) == at and is_step_for(book, dish, @steps, at)
    }

    invariant every at in 0..done { recipe_of(book, order[at]) is none or step_of.has(order[at]) }

    prove expansion.contents(book, dish).has(item)
    if step_of.has(item) { panic("the cooking order has each item once") }
    if book.items[item].kind is :recipe(recipe) {
      prove recipe_of(book, item) is some(same) and identical(same, recipe)
      parts = parts_for(book, dish, recipe.lines, step_of)
      step_of[item] = @find_or_add(book, step_for(book, item, recipe, parts, @steps))
    }
  }

  @plates.push(Plate { parts: parts_for(book, dish, dish.lines, step_of), step_of })
}
