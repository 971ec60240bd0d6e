// One dish's substitutions.
import ./amount { Amount }
import ./book { ItemId, Place }

// With no rate, the replacement is used in the same amount.
pub data Substitution { replacement: ItemId, rate: Rate?, place: Place }

// This much of the original is replaced by that much of the replacement.
pub data Rate { original: Amount, replacement: Amount }

pub type Substitutions { pub readonly by_original: Map<ItemId, Substitution> = Map() }
  // Nothing that's taken out is put back in by a substitution.
  claim every _, substitution in @by_original { not @by_original.has(substitution.replacement) }

pub fn Substitutions.new() -> Substitutions { Substitutions {} }

pub type Conflict = replaces_itself | already_replaced(Place) | chained(ItemId, Place)

pub fn Substitutions.add(edit self, original: ItemId, substitution: Substitution) {
  claim if succeeds { @stand_in(original) == substitution.replacement }
  claim every other: ItemId {
    if other != original { @stand_in(other) == (old self).stand_in(other) }
  }

  replacement = substitution.replacement
  if replacement == original { fail Conflict.replaces_itself }
  if @by_original.get(original) is some(other) { fail Conflict.already_replaced(other.place) }
  if @by_original.get(replacement) is some(other) {
    fail Conflict.chained(replacement, other.place)
  }

  for _, other in @by_original {
    if other.replacement == original { fail Conflict.chained(original, other.place) }
  }

  @by_original[original] = substitution
}

// Returns what really goes in where a line calls for `item`.
pub fn Substitutions.stand_in(self, item: ItemId) -> ItemId {
  claim not @by_original.has(result)
  claim if @by_original.get(item) is some(stated) {
    result == stated.replacement
  } else {
    result == item
  }

  if @by_original.get(item) is some(substitution) { substitution.replacement } else { item }
}
