part of schedule

proof fn pulls_just_contents(
  book: Book,
  dish: Dish,
  found: Set<ItemId>,
  steps: [Step],
  plate: Plate,
  item: ItemId,
) {
  require identical(found, expansion.contents(book, dish))
  require serves(book, dish, steps, plate), makes_just(book, found, plate)
  claim goes_into(steps, plate, item) == (found.has(item) and recipe_of(book, item) is none)

  if recipe_of(book, item) is none {
    if expansion.calls_for(dish, dish.lines, item) {
      is_pulled(book, dish, plate.parts, dish.lines, plate.step_of, item)
    } else if found.keys().first_where(user => expansion.calls_for(dish, book.lines(user), item))
        is some(user) {
      prove plate.step_of.has(user)
      is_pulled(book, dish, steps[plate.step_of[user]].parts, book.lines(user), plate.step_of, item)
    }
  }
}

proof fn is_pulled(
  book: Book,
  dish: Dish,
  parts: [Part],
  lines: [Line],
  step_of: Map<ItemId, Size>,
  item: ItemId,
) {
  require follows(book, dish, parts, lines, step_of), expansion.calls_for(dish, lines, item)
  require not step_of.has(item)
  claim pulls(parts, item)
}

proof fn has_density(book: Book, dish: Dish, part: Part, line: Line, step_of: Map<ItemId, Size>) {
  require is_part_for(book, dish, part, line, step_of)
  claim if crosses(book, dish, line) {
    book.item(line.item) is some(item) and item.density is not none
  }
}

proof fn nothing_is_replaced(
  book: Book,
  dish: Dish,
  schedule: Schedule,
  step_of: Map<ItemId, Size>,
  chain: [ItemId],
) {
  require steps_follow_recipes(book, dish, schedule.steps, step_of)
  require chain.size > 0,
    step_of.has(chain[0]),
    not schedule.steps[step_of[chain[0]]].is_substituted
  require every link in 1..chain.size { is_written_in(book, chain[link - 1], chain[link]) }
  claim every link in 1..chain.size { not dish.substitutions.by_original.has(chain[link]) }

  if chain.size > 1 and recipe_of(book, chain[0]) is some(recipe) {
    if recipe.lines.find_where(line => line.item == chain[1]) is some(position) {
      part = schedule.steps[step_of[chain[0]]].parts[position]
      prove is_part_for(book, dish, part, recipe.lines[position], step_of)
      if chain.size > 2 {
        nothing_is_replaced(book, dish, schedule, step_of, chain[1..])
      }
    }
  }
}
