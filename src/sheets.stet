// Lays out the prep sheets: what to pull from stores, what to make, and how to plate it.
import unicode
import ./amount { Amount, System }
import ./book { Book, ItemId }
import ./fraction { Fraction }
import ./measuring { Part }
import ./schedule { Schedule, for_menu }
import ./totals { Totals }

// `changes` has the substitutions that affect each step, which tell a recipe's versions apart.
pub type Sheets {
  book: read Book,
  schedule: Schedule,
  totals: Totals,
  changes: List<List<Change>>,
  units: System,
}
  claim @schedule.plates.size == @book.dishes.size

type Change { original: ItemId, replacement: ItemId }

pub fn Sheets.new(book: Book, units: System) -> Sheets {
  schedule = for_menu(book)
  Sheets {
    book,
    totals: totals.for_schedule(book, schedule),
    changes: changes_by_step(schedule),
    schedule,
    units,
  }
}

fn changes_by_step(schedule: Schedule) -> List<List<Change>> {
  var changes = List<List<Change>>()
  for step in schedule.steps {
    var found = Set<Change>()
    for part in step.parts {
      if part.replaces is some(original) { found.add(Change { original, replacement: part.item }) }
      if part.supply is some(supply) { found.extend(changes[supply.step]) }
    }

    changes.push(found.keys())
  }

  changes
}

pub fn Sheets.pull_list(self) -> Text {
  entries =
    @totals.ingredients.entry_list().sorted_by(entry => unicode.name_key(@book.name(entry.key)))
  unicode.format_table(entries.map(entry => @pull_row(entry.key, entry.value)), [:right])
}

fn Sheets.pull_row(self, id: ItemId, used: [Amount]) -> List<Text> {
  item = @book.items[id]
  pack =
    item.pack else return ["  {used.map(total => total.written(@units)).join(" + ")}", item.name]

  packs = @totals.packs.get(id) else panic("each use of a packed ingredient is counted in packs")
  count = packs.count.rounded()
  var note = if count == "1" { "1 pack" } else { "{count} packs" }
  if packs.left_over is some(extra) {
    note.add(", {pack.amount.scaled(extra).written(@units)} left over")
  }

  ["  {pack.amount.scaled(packs.count).written(@units)}", "{item.name} ({note})"]
}

pub fn Sheets.steps(self) -> List<Text> {
  claim result.size == @schedule.steps.size
  claim every at, text in result {
    text.contains(for_line(dishes_by_step(@book, @schedule)[at]))
  }

  dishes = dishes_by_step(@book, @schedule)
  List.filled_by(@schedule.steps.size, at => @step(at, dishes[at]))
}

// Returns the names of all the dishes that draw on each step, in the menu's order.
fn dishes_by_step(book: Book, schedule: Schedule) -> List<List<Text>> {
  proved require schedule.plates.size == book.dishes.size
  claim result.size == schedule.steps.size
  claim every step, names in result {
    names == dishes_using(book, schedule, step, schedule.plates.size)
  }

  var dishes = List.filled(schedule.steps.size, List<Text>())
  for at, plate in schedule.plates {
    invariant dishes.size == schedule.steps.size
    invariant every step, names in dishes { names == dishes_using(book, schedule, step, at) }

    for _, used in plate.step_of {
      invariant dishes.size == schedule.steps.size
      invariant every step, names in dishes {
        names == dishes_using(
          book,
          schedule,
          step,
          if _rest.has(schedule.steps[step].recipe) { at } else { at + 1 },
        )
      }

      dishes[used].push(book.dishes[at].name)
    }
  }

  dishes
}

// The names of those of the first `count` dishes that draw on the step.
spec fn dishes_using(book: Book, schedule: Schedule, step: Int, count: Int) -> [Text] {
  plate = schedule.plates.get(count - 1) else return []
  dish = book.dishes.get(count - 1) else return []
  earlier = dishes_using(book, schedule, step, count - 1)
  if any _, used in plate.step_of { used == step } { earlier + [dish.name] } else { earlier }
}

fn for_line(dishes: [Text]) -> Text {
  claim result == "\n  For: " + dishes.join("; ") + "\n"

  "\n  For: {dishes.join("; ")}\n"
}

fn Sheets.step(self, at: Int, dishes: [Text]) -> Text {
  claim result.contains(for_line(dishes))

  used = @amount_line("Use on hand", at, @totals.steps[at].used_on_hand)
  "Step {at + 1}: {@title(at)}{for_line(dishes)}{used}{@making(at)}"
}

fn Sheets.making(self, at: Int) -> Text {
  step = @schedule.steps[at]
  batches = @totals.steps[at].made else return "  Make: nothing\n"
  in_batches = Amount(batches, :batch).written(@units)
  output = if @book.yield(step.recipe) is some(yield) {
    "{yield.scaled(batches).written(@units)} ({in_batches})"
  } else {
    in_batches
  }

  left_over = @amount_line("Left over", at, @totals.steps[at].left_over)
  var rows = List<List<Text>>()
  for part in step.parts {
    rows.push(["    {part.amount.scaled(batches).written(@units)}", @label(part)])
  }

  "  Make: {output}\n{left_over}" + unicode.format_table(rows, [:right])
}

// Gives some batches of a step in its yield's measure, if it has one. With none, there's no line.
fn Sheets.amount_line(self, name: Str, at: Int, batches: Fraction?) -> Text {
  count = batches else return ""
  per_batch = @book.yield(@schedule.steps[at].recipe) else Amount(fraction.whole(1), :batch)
  "  {name}: {per_batch.scaled(count).written(@units)}\n"
}

pub fn Sheets.plates(self) -> List<Text> { List.filled_by(@schedule.plates.size, at => @plate(at)) }

fn Sheets.plate(self, at: Int) -> Text {
  dish = @book.dishes[at]
  var rows: List<List<Text>> = [["  per guest", "in all"]]
  for part in @schedule.plates[at].parts {
    in_all = part.amount.scaled(dish.plates())
    rows.push(["  {part.amount.written(@units)}", in_all.written(@units), @label(part)])
  }

  spare = dish.spare_plates().map(count => " + {count.rounded().with_commas()} spare") else ""
  "{dish.name}: {dish.guests.with_noun("guest")}{spare}\n"
    + unicode.format_table(rows, [:right, :right])
}

fn Sheets.title(self, step: Int) -> Text {
  name = @book.name(@schedule.steps[step].recipe)
  changes = @changes[step].map(
    change => "{@book.name(change.replacement)} for {@book.name(change.original)}"
  )
  if changes.is_empty() { name } else { "{name} [{changes.join("; ")}]" }
}

fn Sheets.label(self, part: Part) -> Text {
  var label: Text = if part.supply is some(supply) {
    "{@title(supply.step)}, from step {supply.step + 1}"
  } else {
    @book.name(part.item)
  }

  if part.replaces is some(original) { label.add(" (in place of {@book.name(original)})") }

  label
}
