// Decides what's made and in which order. How much is made is left to totals.stet.
part proofs/schedule

import ./amount { Amount }
import ./book { Book, Dish, ItemId, Line, Problem, Recipe }
import ./card
import ./expansion
import ./fraction { Fraction }

// One batch of a recipe.
pub data Step { recipe: ItemId, parts: List<Part> }

// What one guest is served, and the step that makes each recipe in it, at any level.
pub data Plate { parts: List<Part>, step_of: Map<ItemId, Size> }

// A line, after any substitution. An ingredient has no supply.
pub data Part { item: ItemId, amount: Amount, replaces: ItemId?, supply: Supply? }

// The step that makes a part, and how many of its batches the part takes.
pub data Supply { step: Size, batches: Fraction }

// There's a plate for each of the book's dishes.
pub type Schedule {
  pub readonly steps: List<Step> = [],
  pub readonly plates: List<Plate> = [],
  positions: Map<Step, Size> = Map(),
}
  // Everything is made before the step that needs it.
  claim every at, step in @steps { is_supplied(step.parts, at) }
  claim every step, at in @positions { at < @steps.size and @steps[at] == step }
  claim every plate in @plates {
    every item, at in plate.step_of { at < @steps.size and @steps[at].recipe == item }
  }

spec fn is_supplied(parts: [Part], steps_done: Int) -> Bool {
  every part in parts {
    if part.supply is some(supply) { supply.step < steps_done }
  }
}

// Whether the parts are just what the lines call for in this dish, with each recipe among them
// drawn from the step that makes it for this dish.
spec fn follows(
  book: Book,
  dish: Dish,
  parts: [Part],
  lines: [Line],
  step_of: Map<ItemId, Size>,
) -> Bool {
  parts.size == lines.size
    and every at, part in parts { is_part_for(book, dish, part, lines[at], step_of) }
}

spec fn is_part_for(
  book: Book,
  dish: Dish,
  part: Part,
  line: Line,
  step_of: Map<ItemId, Size>,
) -> Bool {
  part.item == dish.substitutions.stand_in(line.item)
    and (dish.substitutions.by_original.has(line.item) or part.amount == line.amount)
    and match part.supply {
      some(supply) => step_of.has(part.item) and step_of[part.item] == supply.step
      none => recipe_of(book, part.item) is none
    }
}

spec fn recipe_of(book: Book, item: ItemId) -> Recipe? {
  if book.items.get(Int(item)) is some(found) and found.kind is :recipe(recipe) {
    recipe
  } else {
    none
  }
}

// Whether every step that the dish draws on is its recipe with this dish's substitutions alone.
spec fn are_steps_for(book: Book, dish: Dish, steps: [Step], step_of: Map<ItemId, Size>) -> Bool {
  every item, at in step_of {
    at < steps.size
      and steps[at].recipe == item
      and recipe_of(book, item) is some(recipe)
      and follows(book, dish, steps[at].parts, recipe.lines, step_of)
  }
}

spec fn serves(book: Book, dish: Dish, steps: [Step], plate: Plate) -> Bool {
  follows(book, dish, plate.parts, dish.lines, plate.step_of)
    and are_steps_for(book, dish, steps, plate.step_of)
}

// Whether the plate has a step for each recipe among the dish's contents, and for nothing else.
spec fn makes_just(book: Book, contents: Set<ItemId>, plate: Plate) -> Bool {
  (every item, _ in plate.step_of { contents.has(item) }) and every item in contents {
    plate.step_of.has(item) == (recipe_of(book, item) is not none)
  }
}

pub fn for_menu(book: Book) -> Schedule {
  // Each dish gets its own substitutions at every level, and none of any other dish's.
  claim if succeeds {
    result.plates.size == book.dishes.size
      and every at, plate in result.plates { serves(book, book.dishes[at], result.steps, plate) }
  }

  claim if succeeds {
    every at, plate in result.plates {
      makes_just(book, expansion.contents(book, book.dishes[at]), plate)
    }
  }

  var schedule = Schedule {}
  for done, dish in book.dishes {
    invariant schedule.plates.size == done

    // Later dishes only add steps, so they can't disturb the plates that are done.
    invariant every at, plate in schedule.plates {
      serves(book, book.dishes[at], schedule.steps, plate)
    }

    invariant every at, plate in schedule.plates {
      makes_just(book, expansion.contents(book, book.dishes[at]), plate)
    }

    schedule.add_dish(book, dish)
  }

  schedule
}

// A cook who follows a dish's sheets uses every ingredient on its card, and no other.
pub proof fn sheets_match_card(book: Book, at: Size, item: ItemId) {
  require at < book.dishes.size
  claim if for_menu(book) returns schedule and card.for_dish(book, book.dishes[at]) returns served {
    served.ingredients.has(item) == goes_into(schedule.steps, schedule.plates[at], item)
  }

  dish = book.dishes[at]
  if for_menu(book) returns schedule and expansion.contents(book, dish) returns found {
    pulls_just_contents(book, dish, found, schedule.steps, schedule.plates[at], item)
  }
}

spec fn goes_into(steps: [Step], plate: Plate, item: ItemId) -> Bool {
  pulls(plate.parts, item)
    or any _, at in plate.step_of { at < steps.size and pulls(steps[at].parts, item) }
}

spec fn pulls(parts: [Part], item: ItemId) -> Bool {
  any part in parts { part.item == item and part.supply is none }
}

fn Schedule.add_dish(edit self, book: Book, dish: Dish) {
  claim @steps.size >= (old @steps).size and every at, step in old @steps { @steps[at] == step }
  claim if succeeds {
    @plates.last() is some(plate)
      and identical(@plates, old @plates + [plate])
      and serves(book, dish, @steps, plate)
      and makes_just(book, expansion.contents(book, dish), plate)
  }

  expansion.refuse_idle_substitutions(book, dish)

  var step_of = Map<ItemId, Size>()
  order = expansion.cooking_order(book, dish)
  for done, item in order {
    invariant are_steps_for(book, dish, @steps, step_of)
    invariant every made, _ in step_of { order.has(made) }
    invariant every at in 0..done { recipe_of(book, order[at]) is none or step_of.has(order[at]) }

    if step_of.has(item) { panic("the cooking order has each item once") }
    if book.items[item].kind is :recipe(recipe) {
      step = Step { recipe: item, parts: parts_for(book, dish, recipe.lines, step_of) }
      step_of[item] = @find_or_add(step)
    }
  }

  @plates.push(Plate { parts: parts_for(book, dish, dish.lines, step_of), step_of })
}

// Dishes share a step only if it's the same in every part, down to the steps that supply it.
fn Schedule.find_or_add(edit self, step: Step) -> Size {
  proved require is_supplied(step.parts, @steps.size)
  claim result < @steps.size and @steps[result] == step
  claim @steps.size >= (old @steps).size and every at, kept in old @steps { @steps[at] == kept }

  if @positions.get(step) is some(position) { return position }

  position = @steps.size
  @steps.push(step)
  @positions[step] = position
  position
}

fn parts_for(book: Book, dish: Dish, lines: [Line], step_of: Map<ItemId, Size>) -> List<Part> {
  claim if succeeds { follows(book, dish, result, lines, step_of) }

  lines.map(line => part_for(book, dish, line, step_of))
}

fn part_for(book: Book, dish: Dish, written: Line, step_of: Map<ItemId, Size>) -> Part {
  claim if succeeds { is_part_for(book, dish, result, written, step_of) }

  line = expansion.substituted(book, dish, written)
  substitution = dish.substitutions.by_original.get(written.item)
  supply = supply_for(book, line, step_of) catch problem {
    cause = substitution else fail problem
    note = "It replaces \"{book.name(written.item)}\" ({cause.place})"
    fail Problem { ..problem, message: "{problem.message}. {note}" }
  }

  replaces: ItemId? = if substitution is none { none } else { written.item }
  Part { item: line.item, amount: line.amount, replaces, supply }
}

fn supply_for(book: Book, line: Line, step_of: Map<ItemId, Size>) -> Supply? {
  item = book.items[line.item]
  :recipe(recipe) = item.kind else return none

  step = step_of.get(line.item) else panic("a recipe comes before those that call for it")
  if line.amount.batch_count() is some(batches) { return Supply { step, batches } }
  yield = recipe.yield else fail Problem {
    place: line.place,
    message: "\"{item.name}\" has no yield, so it can only be called for in batches",
  }

  Supply { step, batches: book.multiple(line, yield, "its yield", item.place) }
}
