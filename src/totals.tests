import ./amount { Unit }
import ./helpers { book_of }

fn totals_of(found: Book) -> Totals { for_schedule(found, schedule.for_menu(found)) }

fn total(text: Str, ingredient: Str) -> List<Amount> {
  found = book_of(text)
  for item, amounts in totals_of(found).ingredients {
    if found.name(item) == ingredient { return amounts }
  }

  []
}

fn of(number: Int, unit: Unit) -> Amount { Amount(fraction.whole(number), unit) }

test "a shared recipe is made for all that draw on it" {
  text = "recipe stock; yield: 4 l; 2 kg bones; recipe sauce; yield: 1 l; 2 l stock; "
    + "dish roast; guests: 100; 50 ml sauce; dish soup; guests: 40; 250 ml stock; 25 ml sauce"
  expect totals_of(book_of(text)).batches == [fraction.ratio(11, 2), fraction.whole(6)]
  expect total(text, "bones") == [of(11, :kilogram)]
}

test "thirds add up exactly" {
  text = "recipe a; yield: 3 each; 1 g salt; recipe b; yield: 3 each; 1 each a; "
    + "dish d; guests: 9; 1 each b"
  expect total(text, "salt") == [of(1, :gram)]
}

test "an ingredient's volume and weight are only added by its density" {
  menu = "dish d; guests: 10; 10 ml oil; 2 g oil; 1 each oil"
  expect total(menu, "oil") == [of(20, :gram), of(100, :milliliter), of(10, :piece)]

  oil = "ingredient oil; density: 0.9 g/ml; "
  expect total(oil + menu, "oil") == [of(110, :gram), of(10, :piece)]
  expect total(oil + "dish d; guests: 10; 10 ml oil", "oil") == [of(100, :milliliter)]
}
