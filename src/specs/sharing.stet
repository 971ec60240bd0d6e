// What the claims in sharing.stet mean.
part of schedule

// Whether the steps differ at most in how they measure their replacements.
spec fn are_alike(book: Book, one: Step, other: Step) -> Bool {
  one.recipe == other.recipe
    and one.limits == other.limits
    and one.is_substituted == other.is_substituted
    and one.on_hand == other.on_hand
    and one.parts.size == other.parts.size
    and every at, part in one.parts { are_parts_alike(book, part, other.parts[at]) }
}

spec fn are_parts_alike(book: Book, one: Part, other: Part) -> Bool {
  one == Part { ..other, amount: one.amount }
    and (one.replaces is not none or one.amount == other.amount)
    and (one.supply is not none
      or is_as_much(book, one.item, one.amount.value(), other.amount.value()))
}

// The Schedule's own claims can't say this, since it doesn't hold the book.
spec fn Schedule.is_indexed(self, book: Book) -> Bool {
  every key, at in @positions {
    are_alike(book, key, @steps[at]) and every part in @steps[at].parts { is_counted(book, part) }
  }
}
