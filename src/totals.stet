// Scales a schedule to the guest counts.
import ./amount { Amount, Density }
import ./book { Book, ItemId }
import ./fraction { Fraction }
import ./schedule { Part, Schedule }

// `batches` has how many to make at each step. An ingredient has one amount for each measure that
// it's called for in.
pub data Totals { batches: List<Fraction>, ingredients: Map<ItemId, List<Amount>> }

type Demand { batches: Map<Size, Fraction> = Map(), ingredients: Map<ItemId, List<Amount>> = Map() }

pub fn for_schedule(book: Book, schedule: Schedule) -> Totals {
  var demand = Demand {}
  for at, plate in schedule.plates {
    demand.add(plate.parts, fraction.whole(book.dishes[at].guests))
  }

  // Only later steps draw on a step, so going backward finds each one's demand complete.
  var batches = List<Fraction>()
  for at, step in reverse schedule.steps {
    needed = copy demand.batches.get(at) else panic("every step supplies a plate or a later step")
    demand.add(step.parts, needed)
    batches.push(needed)
  }

  batches.reverse()

  var ingredients = Map<ItemId, List<Amount>>()
  for item, amounts in demand.ingredients {
    ingredients[item] = combined(amounts, book.items[item].density)
  }

  Totals { batches, ingredients }
}

fn Demand.add(edit self, parts: [Part], times: Fraction) {
  for part in parts {
    if part.supply is some(supply) {
      more = supply.batches.times(times)
      @batches[supply.step] = @batches.get(supply.step)?.plus(more) else more
    } else {
      add_by_measure(edit @ingredients.get_or_insert(part.item, []), part.amount.scaled(times))
    }
  }
}

fn add_by_measure(edit amounts: List<Amount>, more: Amount) {
  if amounts.find_where(total => total.measure == more.measure) is some(at) {
    amounts[at] = amounts[at].plus(more)
  } else {
    amounts.push(more)
  }
}

// Adds a volume to the weight, if there are both and a density is stated.
fn combined(amounts: [Amount], density: Density?) -> List<Amount> {
  can_weigh = density is not none and amounts.any(total => total.measure is :weight)
  var result = List<Amount>()
  for total in amounts {
    measure = if can_weigh and total.measure is :volume { :weight } else { total.measure }
    converted = total.converted(measure, density) catch _ { panic("the density is stated") }
    add_by_measure(edit result, converted)
  }

  result.sorted_by(total => Int(total.measure))
}
