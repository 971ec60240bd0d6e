// Decides what's made and in which order. How much is made is left to totals.stet.
import ./amount { Amount }
import ./book { Book, Dish, ItemId, Line, Problem }
import ./expansion
import ./fraction { Fraction }

// One batch of a recipe.
pub data Step { recipe: ItemId, parts: List<Part> }

// What one guest is served, and the step that makes each recipe in it, at any level.
pub data Plate { parts: List<Part>, step_of: Map<ItemId, Size> }

// A line, after any substitution. An ingredient has no supply.
pub data Part { item: ItemId, amount: Amount, replaces: ItemId?, supply: Supply? }

// The step that makes a part, and how many of its batches the part takes.
pub data Supply { step: Size, batches: Fraction }

// There's a plate for each of the book's dishes.
pub type Schedule {
  pub readonly steps: List<Step> = [],
  pub readonly plates: List<Plate> = [],
  positions: Map<Step, Size> = Map(),
}

pub fn for_menu(book: Book) -> Schedule {
  var schedule = Schedule {}
  for dish in book.dishes { schedule.add_dish(book, dish) }
  schedule
}

fn Schedule.add_dish(edit self, book: Book, dish: Dish) {
  expansion.refuse_idle_substitutions(book, dish)

  var step_of = Map<ItemId, Size>()
  for item in expansion.cooking_order(book, dish) {
    if book.items[item].kind is :recipe(recipe) {
      step = Step { recipe: item, parts: parts_for(book, dish, recipe.lines, step_of) }
      step_of[item] = @find_or_add(step)
    }
  }

  @plates.push(Plate { parts: parts_for(book, dish, dish.lines, step_of), step_of })
}

// Dishes share a step only if it's the same in every part, down to the steps that supply it.
fn Schedule.find_or_add(edit self, step: Step) -> Size {
  if @positions.get(step) is some(position) { return position }

  position = @steps.size
  @steps.push(step)
  @positions[step] = position
  position
}

fn parts_for(book: Book, dish: Dish, lines: [Line], step_of: Map<ItemId, Size>) -> List<Part> {
  lines.map(line => part_for(book, dish, line, step_of))
}

fn part_for(book: Book, dish: Dish, written: Line, step_of: Map<ItemId, Size>) -> Part {
  line = expansion.substituted(book, dish, written)
  substitution = dish.substitutions.by_original.get(written.item)
  supply = supply_for(book, line, step_of) catch problem {
    cause = substitution else fail problem
    note = "It replaces \"{book.name(written.item)}\" ({cause.place})"
    fail Problem { ..problem, message: "{problem.message}. {note}" }
  }

  replaces: ItemId? = if substitution is none { none } else { written.item }
  Part { item: line.item, amount: line.amount, replaces, supply }
}

fn supply_for(book: Book, line: Line, step_of: Map<ItemId, Size>) -> Supply? {
  item = book.items[line.item]
  :recipe(recipe) = item.kind else return none

  step = step_of.get(line.item) else panic("a recipe comes before those that call for it")
  if line.amount.batch_count() is some(batches) { return Supply { step, batches } }
  yield = recipe.yield else fail Problem {
    place: line.place,
    message: "\"{item.name}\" has no yield, so it can only be called for in batches",
  }

  Supply { step, batches: book.multiple(line, yield, "its yield", item.place) }
}
