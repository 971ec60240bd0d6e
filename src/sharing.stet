// Finds the step that a dish can share with an earlier one, or else adds its own.
part of schedule

// Dishes share a step if it comes out the same in every part, down to the steps that supply it. It
// stays measured as the first of them has it.
fn Schedule.find_or_add(edit self, book: Book, step: Step) -> Size {
  proved require is_supplied(step.parts, @steps.size)
  proved require step.is_substituted == has_substitution(@steps, step.parts)
  proved require @is_indexed(book), every part in step.parts { is_counted(book, part) }
  claim @is_indexed(book)
  claim result < @steps.size and are_alike(book, @steps[result], step)
  claim every part in @steps[result].parts { is_counted(book, part) }
  claim every at in (old @steps).size..@steps.size { at == result and @steps[at] == step }
  claim @steps.size >= (old @steps).size and every at, kept in old @steps { @steps[at] == kept }

  key = comparable(book, step)
  if @positions.get(key) is some(position) { return position }

  if step.on_hand is not none {
    if @recipes_on_hand.has(step.recipe) {
      panic("a recipe has only one step that's as it's written")
    }

    @recipes_on_hand.add(step.recipe)
  }

  position = @steps.size
  @steps.push(step)
  @positions[key] = position
  position
}

// Returns the step in a form that doesn't depend on how its substitutions were measured.
fn comparable(book: Book, step: Step) -> Step {
  proved require every part in step.parts { is_counted(book, part) }
  claim are_alike(book, result, step)

  Step {
    ..step,
    parts: step.parts.map(part => Part { ..part, amount: comparable_amount(book, part) }),
  }
}

// A replacement is compared in batches if it's a recipe, and otherwise by weight if it can be.
fn comparable_amount(book: Book, part: Part) -> Amount {
  if part.replaces is none { return part.amount }
  if part.supply is some(supply) { return Amount(supply.batches, :batch) }
  part.amount.converted(:weight, book.items[part.item].density) catch _ { part.amount }
}
