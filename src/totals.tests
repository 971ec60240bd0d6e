import ./amount { Unit }
import ./helpers { book_of }

fn totals_of(found: Book) -> Totals { for_schedule(found, schedule.for_menu(found)) }

fn total(text: Str, ingredient: Str) -> List<Amount> {
  found = book_of(text)
  for item, amounts in totals_of(found).ingredients {
    if found.name(item) == ingredient { return amounts }
  }

  []
}

fn of(number: Int, unit: Unit) -> Amount { Amount(fraction.whole(number), unit) }

test "a shared recipe is made for all that draw on it" {
  text = "recipe stock; yield: 4 l; 2 kg bones; recipe sauce; yield: 1 l; 2 l stock; "
    + "dish roast; guests: 100; 50 ml sauce; dish soup; guests: 40; 250 ml stock; 25 ml sauce"
  expect totals_of(book_of(text)).steps.map(step => step.made)
    == [fraction.ratio(11, 2), fraction.whole(6)]
  expect total(text, "bones") == [of(11, :kilogram)]
}

test "thirds add up exactly" {
  text = "recipe a; yield: 3 each; 1 g salt; recipe b; yield: 3 each; 1 each a; "
    + "dish d; guests: 9; 1 each b"
  expect total(text, "salt") == [of(1, :gram)]
}

test "an ingredient's volume and weight are only added by its density" {
  menu = "dish d; guests: 10; 10 ml oil; 2 g oil; 1 each oil"
  expect total(menu, "oil") == [of(20, :gram), of(100, :milliliter), of(10, :piece)]

  oil = "ingredient oil; density: 0.9 g/ml; "
  expect total(oil + menu, "oil") == [of(110, :gram), of(10, :piece)]
  expect total(oil + "dish d; guests: 10; 10 ml oil", "oil") == [of(100, :milliliter)]
}

test "an ingredient that's never weighed keeps its volume, whatever else it's counted in" {
  text = "ingredient egg; density: 1 g/ml; dish d; guests: 10; 1 each egg; 10 ml egg"
  expect total(text, "egg") == [of(100, :milliliter), of(10, :piece)]
}

test "a substitution keeps the amount, unless it gives a rate" {
  menu = "ingredient butter; density: 0.9 g/ml; ingredient oil; "
    + "dish d; guests: 10; 9 g butter; 10 ml butter; "
  expect total(menu + "replace: butter -> oil", "oil") == [of(90, :gram), of(100, :milliliter)]
  expect total(menu + "replace: 90 g butter -> 80 ml oil", "oil") == [of(160, :milliliter)]
  expect total(menu + "replace: butter -> oil", "butter") == []
}

test "a replaced batch is as much as its recipe yields" {
  stocks = "recipe stock; yield: 2 l; 1 kg bones; recipe broth; yield: 10 l; 5 kg leeks; "
  lines = each(
    "1 batch stock; replace: stock -> broth",
    "1 batch stock; replace: 1 l stock -> 1 l broth",
    "2 l stock; replace: 5 batches stock -> 1 batch broth",
  )
  expect total("ingredient leeks; {stocks}dish d; guests: 1; {lines}", "leeks")
    == [of(1, :kilogram)]
}

test "a recipe keeps its stated yield and density after a substitution" {
  menu = "ingredient oil; recipe roux; yield: 200 g; density: 2 g/ml; 100 g butter; "
    + "dish d; guests: 1; 100 ml roux; replace: 100 g butter -> 50 g oil"
  expect total(menu, "oil") == [of(50, :gram)]
}

test "a step is raised by its exact need, and not its printed one" {
  stock = "recipe stock; yield: 3 l; multiple: 1 l; 1 kg bones; dish d; guests: 3; "
  expect totals_of(book_of(stock + "1/3 l stock")).steps.map(step => step.left_over) == [none]

  over = totals_of(book_of(stock + "0.3333334 l stock"))
  expect over.steps.map(step => step.made) == [fraction.ratio(2, 3)]
  expect over.steps.map(step => step.left_over) == [fraction.ratio(9_999_998, 30_000_000)]
}

test "what's on hand covers a need by exact amounts, and not printed ones" {
  stock = "recipe stock; yield: 3 l; on hand: 1 l; minimum: 3 l; 1 kg bones; dish d; guests: 3; "
  expect total(stock + "1/3 l stock", "bones") == []
  expect total(stock + "0.3333334 l stock", "bones") == [of(1, :kilogram)]
}

test "a step that makes nothing adds no measure and no pack to the pull list" {
  text = "ingredient oil; density: 0.9 g/ml; ingredient egg; pack: 30 each; "
    + "recipe mayo; on hand: 1 batch; 200 g oil; 1 each egg; "
    + "dish d; guests: 1; 1 batch mayo; 10 ml oil"
  expect total(text, "oil") == [of(10, :milliliter)] and total(text, "egg") == []
  expect totals_of(book_of(text)).packs.is_empty()
}
