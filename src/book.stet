// What the chef's files say, once they've been read.
import ./amount { Amount, Density, Quantity }
import ./fraction { Fraction }
import ./rational { Rational }
import ./substitutions { Substitutions }

pub data Book { items: List<Item> = [], dishes: List<Dish> = [] }

pub type ItemId = index of Book.items

// Anything that a line can call for. `place` is its heading, or the first line that names it if it
// has none.
pub data Item {
  name: Text,
  place: Place,
  kind: Kind,
  density: Density? = none,
  pack: Stated? = none,
}

pub type Kind = ingredient(Allergens) | recipe(Recipe) | undeclared

// `is_complete` is false if there may be others besides those that are listed.
pub data Allergens { listed: List<Text>, is_complete: Bool }

// The lines make one batch.
pub data Recipe {
  yield: Amount?,
  minimum: Stated?,
  multiple: Stated?,
  on_hand: Stated?,
  lines: List<Line>,
}

// An amount of a section's own item, and the line that gives it.
pub data Stated { amount: Amount, place: Place }

pub fn Stated.as_line(self, item: ItemId) -> Line { Line { amount: @amount, item, place: @place } }

// The lines are what one guest is served.
pub data Dish {
  name: Text,
  guests: Int,
  spare: Spare?,
  lines: List<Line>,
  substitutions: Substitutions,
}

// A whole number of plates, or a percentage of the guests.
pub type Spare = plates(Fraction) | percent(Fraction)

pub data Line { amount: Amount, item: ItemId, place: Place }

pub data Place { file: Text, line: Int }

pub Place is Shown {
  fn text(self) -> Text { "{@file}:{@line}" }
}

// Something in the files that the chef should look at.
pub data Problem { place: Place, message: Text }

pub Problem is Shown {
  fn text(self) -> Text { "{@place}: {@message}" }
}

// How many plates are made: one for each guest, and the spare ones.
pub spec fn Dish.plates_due(self) -> Rational {
  guests = rational.ratio(@guests, 1)
  match @spare {
    none => guests
    some(:plates(count)) => guests.plus(count.value())
    some(:percent(rate)) =>
      guests.plus(guests.times(rate.value()).over(rational.ratio(100, 1)).ceiling())
  }
}

pub fn Dish.plates(self) -> Fraction {
  claim result.value() == @plates_due()

  guests = fraction.whole(@guests)
  if @spare_plates() is some(spare) { guests.plus(spare) } else { guests }
}

pub fn Dish.spare_plates(self) -> Fraction? {
  match try @spare {
    :plates(count) => count
    :percent(rate) => fraction.whole(@guests).times(rate).over(fraction.whole(100)).ceiling()
  }
}

pub fn Book.name(self, item: ItemId) -> Str { @items[item].name }

// Spec functions need a value for any id, even one from another book.
pub spec fn Book.item(self, id: ItemId) -> Item? { @items.get(Int(id)) }

// Whether the item has a heading in some file.
pub spec fn Book.defines(self, id: ItemId) -> Bool {
  @item(id) is some(item) and item.kind is :ingredient(_) | :recipe(_)
}

// Returns a recipe's lines. Anything else has none.
pub fn Book.lines(self, item: ItemId) -> [Line] {
  claim if @items[item].kind is :recipe(recipe) {
    result == recipe.lines
  } else {
    result.is_empty()
  }

  if @items[item].kind is :recipe(recipe) { recipe.lines } else { [] }
}

pub fn Book.yield(self, item: ItemId) -> Amount? {
  if @items[item].kind is :recipe(recipe) { recipe.yield } else { none }
}

// So much of an item, which is only left in batches if the item has no yield.
pub spec fn Item.measured(self, quantity: Quantity) -> Quantity {
  if quantity.measure is :batches and @kind is :recipe(recipe) and recipe.yield is some(yield) {
    yield.value().scaled(quantity.size)
  } else {
    quantity
  }
}

// How many times `basis` of an item goes into `quantity` of it, going only by its own density.
pub spec fn Item.ratio(self, quantity: Quantity, basis: Quantity) -> Rational? {
  unit = @measured(basis)
  (try @measured(quantity).size_in(unit.measure, @density)).over(unit.size)
}

// Whether the problem is at this line, and begins with the name of this item.
pub spec fn Problem.blames(self, line: Line, item: Item) -> Bool {
  @place == line.place and @message.starts_with("\"" + item.name + "\"")
}

// Turns batches of an item into so much of its yield, or returns none if it has no yield.
pub fn Book.without_batches(self, item: ItemId, amount: Amount) -> Amount? {
  batches = amount.batch_count() else return amount
  @yield(item)?.scaled(batches)
}

// Returns how many times `basis` goes into the line's amount, both being amounts of the line's
// item. `basis_name` and `basis_place` tell the chef about `basis` if the two can't be compared.
pub fn Book.ratio(
  self,
  line: Line,
  basis: Amount,
  basis_name: Str,
  basis_place: Place,
) -> Fraction {
  spec called_for = @items[line.item]
  claim match called_for.ratio(line.amount.value(), basis.value()) {
    some(ratio) => succeeds and result.value() == ratio
    none => fails Problem(problem) and problem.blames(line, called_for)
  }

  // No other item's density can get it from a weight to a volume, or back.
  claim if called_for.density is none and amount.is_crossing(line.amount.measure, basis.measure) {
    fails Problem(problem) and problem.message.ends_with("no density is stated for it")
  }

  item = @items[line.item]
  wanted = @without_batches(line.item, line.amount) else line.amount
  unit = @without_batches(line.item, basis) else basis
  wanted.ratio_to(unit, item.density) catch mismatch {
    fail Problem {
      place: line.place,
      message: "\"{item.name}\" is measured {wanted.measure.description} here, but "
        + "{basis_name} ({basis_place}) is {unit.measure.description}, and {mismatch.obstacle}",
    }
  }
}

// How many packs hold so much of an item, going only by its own density. It's none if the item has
// no pack, or if that would take a guess.
pub spec fn Item.packs_for(self, quantity: Quantity) -> Rational? {
  size = (try @pack).amount.value()
  (try quantity.size_in(size.measure, @density)).over(size.size)
}

// Returns how many packs the line uses, or none if its item has no pack.
pub fn Book.packs(self, line: Line) -> Fraction? {
  spec used = @items[line.item]
  claim match (used.pack, used.packs_for(line.amount.value())) {
    (none, _) => succeeds and result is none
    (some(_), some(exact)) => succeeds and result is some(packs) and packs.value() == exact
    (some(stated), none) =>
      fails Problem(problem) and problem.blames(stated.as_line(line.item), used)
  }

  item = @items[line.item]
  pack = try item.pack
  line.amount.ratio_to(pack.amount, item.density) catch mismatch {
    fail Problem {
      place: pack.place,
      message: "\"{item.name}\" is packed {pack.amount.measure.description} here, but its use "
        + "({line.place}) is {line.amount.measure.description}, and {mismatch.obstacle}",
    }
  }
}
