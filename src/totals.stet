// Scales a schedule to the guest counts.
part proofs/totals

import ./amount { Amount, Density, Measure }
import ./book { Book, ItemId }
import ./fraction { Fraction, or_zero }
import ./measuring { Part }
import ./rational { Rational, zero }
import ./schedule { Plate, Schedule }
import ./sourcing { Sourcing }
import ./step { Step }

// An ingredient has one amount for each measure that it's called for in.
pub data Totals {
  steps: List<Sourcing>,
  ingredients: Map<ItemId, List<Amount>>,
  packs: Map<ItemId, Packs>,
}

// How many whole packs of an ingredient to pull, and how many of them aren't used.
pub data Packs { count: Fraction, left_over: Fraction? }

// Whether these are the fewest whole packs that cover what's used, with all the rest left over.
spec fn are_packs_for(pulled: Packs?, used: Rational) -> Bool {
  packs = pulled else return used == zero()
  packs.count.value() == used.ceiling()
    and packs.count.value() == used.plus(or_zero(packs.left_over))
}

// What a part can draw on: a step's batches, an ingredient in one measure, or its packs.
pub spec type Source = step(Size) | ingredient(ItemId, Measure) | packs(ItemId)

spec fn drawn_by_part(part: Part, times: Rational, source: Source) -> Rational {
  match (part.supply, source) {
    (some(supply), :step(at)) if supply.step == at => supply.batches.value().times(times)
    (none, :ingredient(item, measure)) if part.item == item and part.amount.measure == measure =>
      part.amount.value().size.times(times)
    (none, :packs(item)) if part.item == item and part.packs is some(packs) =>
      packs.value().times(times)
    else => zero()
  }
}

spec fn drawn_by_parts(parts: [Part], times: Rational, source: Source) -> Rational {
  last = parts.last() else return zero()
  drawn_by_parts(parts[..parts.size - 1], times, source).plus(drawn_by_part(last, times, source))
}

// Each plate is made for all of its dish's guests, and again for each spare.
spec fn drawn_by_plates(book: Book, plates: [Plate], source: Source) -> Rational {
  last = plates.last() else return zero()
  count = book.dishes.get(plates.size - 1)?.plates_due() else zero()
  drawn_by_plates(book, plates[..plates.size - 1], source)
    .plus(drawn_by_parts(last.parts, count, source))
}

// A step draws only for what it makes.
spec fn drawn_by_step(step: Step, sourced: Sourcing, source: Source) -> Rational {
  batches = sourced.made else return zero()
  drawn_by_parts(step.parts, batches.value(), source)
}

spec fn drawn_by_steps(steps: [Step], sourced: [Sourcing], source: Source) -> Rational {
  if steps.is_empty() or sourced.is_empty() { return zero() }
  drawn_by_steps(steps[1..], sourced[1..], source).plus(drawn_by_step(steps[0], sourced[0], source))
}

// All that's taken from a source when every plate is made, and each step makes so many batches.
pub spec fn drawn(book: Book, schedule: Schedule, sourced: [Sourcing], source: Source) -> Rational {
  drawn_by_plates(book, schedule.plates, source)
    .plus(drawn_by_steps(schedule.steps, sourced, source))
}

spec fn size_in(amounts: [Amount], measure: Measure) -> Rational {
  claim (result == zero()) == not amounts.any(total => total.measure == measure)

  amounts.first_where(total => total.measure == measure)?.value().size else zero()
}

spec fn has_each_measure_once(amounts: [Amount]) -> Bool {
  every i in 0..amounts.size {
    every j in 0..i { amounts[i].measure != amounts[j].measure }
  }
}

// What the pull list shows in one measure, for an ingredient of which `size` is used in that
// measure, `weight` by weight and `volume` by volume.
spec fn listed(
  weight: Rational,
  volume: Rational,
  size: Rational,
  measure: Measure,
  density: Density?,
) -> Rational {
  match (measure, density) {
    (:weight, some(stated)) if weight != zero() => weight.plus(volume.times(stated.value()))
    (:volume, some(_)) if weight != zero() => zero()
    else => size
  }
}

type Demand {
  batches: Map<Size, Fraction> = Map(),
  ingredients: Map<ItemId, List<Amount>> = Map(),
  packs: Map<ItemId, Fraction> = Map(),
}
  claim every _, amounts in @ingredients { has_each_measure_once(amounts) }

spec fn Demand.on(self, source: Source) -> Rational {
  match source {
    :step(at) => or_zero(@batches.get(at))
    :ingredient(item, measure) => size_in(@ingredients.get(item) else [], measure)
    :packs(item) => or_zero(@packs.get(item))
  }
}

pub fn for_schedule(book: Book, schedule: Schedule) -> Totals {
  // Each step uses what's on hand first. It makes the least that its limits allow, and that covers
  // the rest of what the plates and the other steps draw from it.
  claim result.steps.size == schedule.steps.size
  claim every at, sourced in result.steps {
    sourced.is_least(
      drawn(book, schedule, result.steps, :step(at)),
      or_zero(schedule.steps[at].on_hand),
      schedule.steps[at].limits,
    )
  }

  // Nothing runs short, what isn't drawn is left over, and no step uses more than it has on hand.
  claim every at, sourced in result.steps {
    sourced.adds_up(drawn(book, schedule, result.steps, :step(at)), schedule.steps[at].on_hand)
  }

  // The pull list has exactly what they draw from stores, going only by each item's own density.
  claim every _, amounts in result.ingredients { has_each_measure_once(amounts) }
  claim every item: ItemId {
    every measure: Measure {
      size_in(result.ingredients.get(item) else [], measure) == listed(
        drawn(book, schedule, result.steps, :ingredient(item, :weight)),
        drawn(book, schedule, result.steps, :ingredient(item, :volume)),
        drawn(book, schedule, result.steps, :ingredient(item, measure)),
        measure,
        book.item(item)?.density,
      )
    }
  }

  // An ingredient that has a pack is pulled in the fewest that cover all its uses.
  claim every item: ItemId {
    are_packs_for(result.packs.get(item), drawn(book, schedule, result.steps, :packs(item)))
  }

  var demand = Demand {}
  for at, plate in schedule.plates {
    invariant every source: Source {
      demand.on(source) == drawn_by_plates(book, schedule.plates[..at], source)
    }

    demand.add(plate.parts, book.dishes[at].plates())
  }

  // Only later steps draw on a step, so going backward finds each one's demand complete.
  var steps = List<Sourcing>()
  for at, step in reverse schedule.steps {
    invariant steps.size == schedule.steps.size - at
    invariant every source: Source {
      demand.on(source) == drawn_by_plates(book, schedule.plates, source)
        .plus(drawn_by_steps(schedule.steps[at..], steps.reversed(), source))
    }

    invariant every done, sourced in steps {
      sourced.is_least(
        demand.on(:step(schedule.steps.size - 1 - done)),
        or_zero(schedule.steps[schedule.steps.size - 1 - done].on_hand),
        schedule.steps[schedule.steps.size - 1 - done].limits,
      )
    }

    invariant every done, sourced in steps {
      sourced.adds_up(
        demand.on(:step(schedule.steps.size - 1 - done)),
        schedule.steps[schedule.steps.size - 1 - done].on_hand,
      )
    }

    sourced = sourcing.for_need(demand.batches.get(at), step.on_hand, step.limits)
    proof one_more_step(book, schedule, at, steps, sourced)
    if sourced.made is some(batches) { demand.add(step.parts, batches) }
    steps.push(sourced)
  }

  steps.reverse()
  Totals { steps, ingredients: demand.pull_list(book), packs: demand.whole_packs() }
}

fn Demand.whole_packs(self) -> Map<ItemId, Packs> {
  claim every item: ItemId { are_packs_for(result.get(item), @on(:packs(item))) }

  var packs = Map<ItemId, Packs>()
  for item, used in @packs {
    invariant every id: ItemId {
      if _rest.has(id) { not packs.has(id) } else { are_packs_for(packs.get(id), @on(:packs(id))) }
    }

    count = used.ceiling()
    proof rational.ceiling_is_least(used.value(), count.value())
    proof rational.comparing(used.value(), count.value())
    packs[item] = Packs { count, left_over: count.excess_over(used) }
  }

  packs
}

fn Demand.pull_list(self, book: Book) -> Map<ItemId, List<Amount>> {
  claim every _, amounts in result { has_each_measure_once(amounts) }
  claim every item: ItemId {
    is_listing(result.get(item) else [], @ingredients.get(item) else [], book.item(item)?.density)
  }

  var ingredients = Map<ItemId, List<Amount>>()
  for item, amounts in @ingredients {
    ingredients[item] = combined(amounts, book.items[item].density)
  }

  ingredients
}

spec fn is_listing(shown: [Amount], used: [Amount], density: Density?) -> Bool {
  every measure: Measure {
    size_in(shown, measure) == listed(
      size_in(used, :weight),
      size_in(used, :volume),
      size_in(used, measure),
      measure,
      density,
    )
  }
}

fn Demand.add(edit self, parts: [Part], times: Fraction) {
  claim every source: Source {
    @on(source) == (old self).on(source).plus(drawn_by_parts(parts, times.value(), source))
  }

  claim every step: Size {
    if not parts.any(part => part.supply?.step == step) {
      @on(:step(step)) == (old self).on(:step(step))
    }
  }

  for done, part in parts {
    // The demand on each source has grown by what the parts so far draw from it.
    invariant every source: Source {
      @on(source)
        == (old self).on(source).plus(drawn_by_parts(parts[..done], times.value(), source))
    }

    @add_part(part, times)
    proof one_more_part(parts, done, (old self), times.value())
  }
}

fn Demand.add_part(edit self, part: Part, times: Fraction) {
  claim every source: Source {
    @on(source) == (old self).on(source).plus(drawn_by_part(part, times.value(), source))
  }

  if part.supply is some(supply) {
    more = supply.batches.times(times)
    @batches[supply.step] = @batches.get(supply.step)?.plus(more) else more
  } else {
    add_by_measure(edit @ingredients.get_or_insert(part.item, []), part.amount.scaled(times))
    if part.packs is some(packs) {
      more = packs.times(times)
      @packs[part.item] = @packs.get(part.item)?.plus(more) else more
    }
  }
}

fn add_by_measure(edit amounts: List<Amount>, more: Amount) {
  proved require has_each_measure_once(amounts)
  claim has_each_measure_once(amounts)
  claim every measure: Measure {
    size_in(amounts, measure)
      == if measure == more.measure {
        size_in(old amounts, measure).plus(more.value().size)
      } else {
        size_in(old amounts, measure)
      }
  }

  if amounts.find_where(total => total.measure == more.measure) is some(at) {
    amounts[at] = amounts[at].plus(more)
  } else {
    amounts.push(more)
  }
}

// Adds a volume to the weight, if there are both and a density is stated.
fn combined(amounts: [Amount], density: Density?) -> List<Amount> {
  proved require has_each_measure_once(amounts)
  claim has_each_measure_once(result)
  claim is_listing(result, amounts, density)

  // Nothing is listed in a measure that it's never called for in.
  claim every total in result { amounts.any(used => used.measure == total.measure) }

  can_weigh = density is not none and amounts.any(total => total.measure is :weight)
  var merged = List<Amount>()
  for done, total in amounts {
    invariant every measure: Measure {
      size_in(merged, measure)
        == if can_weigh and density is some(stated) and measure is :weight {
          size_in(amounts[..done], :weight)
            .plus(size_in(amounts[..done], :volume).times(stated.value()))
        } else if can_weigh and measure is :volume {
          zero()
        } else {
          size_in(amounts[..done], measure)
        }
    }

    proof one_more_amount(amounts, done)
    measure = if can_weigh and total.measure is :volume { :weight } else { total.measure }
    converted = total.converted(measure, density) catch _ { panic("the density is stated") }
    add_by_measure(edit merged, converted)
  }

  spec unsorted = merged
  sorted = merged.sorted_by(total => Int(total.measure))
  proof reordering(unsorted, sorted)
  sorted
}
