import ./fraction
import ./helpers { book_of }
import ./measuring { Supply }

fn recipes_made(text: Str) -> List<Text> {
  found = book_of(text)
  for_menu(found).steps.map(step => found.items[step.recipe].name)
}

fn refusal(text: Str) -> Text {
  _ = for_menu(book_of(text)) catch problem { return "{problem}" }
  "accepted"
}

test "each recipe on the menu is made once, after what goes into it" {
  text = "dish a; guests: 1; 1 batch stock; 1 batch sauce; dish b; guests: 1; 1 batch sauce; "
    + "recipe sauce; 1 batch stock; 1 batch glaze; recipe glaze; 1 batch stock; "
    + "recipe stock; 1 l water; recipe unused; 1 l water"
  expect recipes_made(text) == ["stock", "glaze", "sauce"]
}

test "a recipe can't go into itself" {
  expect refusal("recipe a; 1 batch a; dish d; guests: 1; 1 batch a")
    == "in:2: \"a\" goes into itself: a needs a"
  expect refusal("recipe a; 1 batch b; recipe b; 1 g x; 1 batch a; dish d; guests: 1; 1 batch a")
    == "in:5: \"a\" goes into itself: a needs b needs a"
}

test "weight and volume are only compared by a stated density" {
  expect refusal("recipe stock; yield: 2 l; 2 l water; dish d; guests: 1; 200 g stock")
    == "in:6: \"stock\" is measured by weight here, but its yield (in:1) is by volume, and no "
      + "density is stated for it"
  expect refusal("recipe roux; yield: 1 lb; 1 lb fat; dish d; guests: 1; 1 tbsp roux")
    == "in:6: \"roux\" is measured by volume here, but its yield (in:1) is by weight, and no "
      + "density is stated for it"

  found =
    book_of("recipe syrup; yield: 1 l; density: 1.25 g/ml; 1 kg x; dish d; guests: 1; 250 g syrup")
  expect for_menu(found).plates[0].parts[0].supply
    == Supply { step: 0, batches: fraction.ratio(1, 5) }
}

test "a recipe doesn't borrow the density of what's in it" {
  text = "ingredient water; density: 1 g/ml; recipe ice; yield: 1 l; 1 l water; "
    + "dish d; guests: 1; 5 g ice"
  expect refusal(text).ends_with("no density is stated for it")
}

test "a yield that's missing, or in another measure, isn't guessed" {
  expect refusal("recipe stock; 2 l water; dish d; guests: 1; 1 l stock")
    == "in:5: \"stock\" has no yield, so it can only be called for in batches"
  expect refusal("recipe soup; yield: 2 l; 2 l water; dish d; guests: 1; 1 portion soup")
    == "in:6: \"soup\" is measured in portions here, but its yield (in:1) is by volume, and one "
      + "can't be converted to the other"
}

const sauces =
  "recipe roux; 1 g butter; recipe stock; 1 l water; recipe sauce; 1 batch roux; 1 batch stock; "

// A dish with a substitution needs a heading for all that goes into it.
const headings = "; ingredient butter; ingredient oats; ingredient oil; ingredient water"

test "a substitution gives a dish its own steps, but only for the recipes that it changes" {
  plain = "dish plain; guests: 1; 1 batch sauce; "
  oily = "guests: 1; 1 batch sauce; replace: butter -> oil; "
  expect recipes_made(sauces + plain + "dish a; {oily}" + headings)
    == ["roux", "stock", "sauce", "roux", "sauce"]
  expect recipes_made(sauces + "dish a; {oily}dish b; {oily}" + headings)
    == ["roux", "stock", "sauce"]

  less_oily = "guests: 1; 1 batch sauce; replace: 2 g butter -> 1 g oil; "
  expect recipes_made(sauces + "dish a; {oily}dish b; {less_oily}" + headings)
    == ["roux", "stock", "sauce", "roux", "sauce"]
}

// How many steps make roux, for two dishes that each put something in for its 100 g of butter.
fn versions_of_roux(one: Str, other: Str) -> Int {
  fats = "ingredient butter; density: 1 g/ml; ingredient lard; ingredient oil; density: 0.9 g/ml; "
    + "pack: 1 l; recipe ghee; yield: 1 l; density: 0.8 g/ml; 1 kg lard; recipe roux; 100 g butter; "
  dish = "guests: 1; 1 batch roux; replace: 100 g butter ->"
  recipes_made("{fats}dish a; {dish} {one}; dish b; {dish} {other}").count(name => name == "roux")
}

test "amounts are compared exactly, through the yield and density of what goes in" {
  expect versions_of_roux("90 g oil", each("100 ml oil", "1 dl oil", "0.09 kg oil")) == 1
  expect versions_of_roux("1/10 batch ghee", each("100 ml ghee", "80 g ghee")) == 1
  expect versions_of_roux("90 g oil", each("90 ml oil", "100.000000000000000000001 ml oil")) == 2
  expect versions_of_roux("90 g lard", each("90 ml lard", "90 each lard", "90 g oil")) == 2
}

test "a substitution that changes nothing is refused" {
  expect refusal(sauces + "dish d; guests: 1; 1 batch stock; replace: butter -> oil" + headings)
    == "in:11: nothing that goes into \"d\" calls for \"butter\""
}

test "a replacement can't be made from what it replaces" {
  expect refusal("recipe ghee; 1 g butter; dish d; guests: 1; 1 g butter; replace: butter -> ghee")
    == "in:6: with this substitution, \"ghee\" goes into itself: ghee needs ghee"
}

test "a substitution doesn't guess a density either" {
  expect refusal("dish d; guests: 1; 1 tbsp butter; replace: 100 g butter -> 80 g oil" + headings)
    == "in:3: \"butter\" is measured by volume here, but its substitution (in:4) is by weight, and "
      + "no density is stated for it"

  text = "ingredient milk; density: 1 g/ml; recipe oat milk; yield: 1 l; 100 g oats; "
    + "dish d; guests: 1; 50 g milk; replace: milk -> oat milk"
  expect refusal(text + headings)
    == "in:8: \"oat milk\" is measured by weight here, but its yield (in:3) is by volume, and no "
      + "density is stated for it. It replaces \"milk\" (in:9)"
}

test "a batch of one recipe isn't taken for a batch of another" {
  menu = "recipe broth; 1 l water; dish d; guests: 1; 1 batch stock; "
  expect refusal(sauces + menu + "replace: stock -> broth" + headings)
    == "in:12: \"stock\" has no yield, so its substitution (in:13) needs an amount on each side"
  expect recipes_made(sauces + menu + "replace: 1 batch stock -> 2 batches broth" + headings)
    == ["broth"]
}

test "a recipe's own amount that can't be compared with its yield is refused at its line" {
  field = each("minimum", "multiple", "on hand")
  dish = "1 l water; dish d; guests: 1000; 1 batch soup"
  expect refusal("recipe soup; yield: 2 l; {field}: 1 g; {dish}")
    == "in:3: \"soup\" is measured by weight here, but its yield (in:1) is by volume, and no "
      + "density is stated for it"
  expect refusal("recipe soup; yield: 2 l; density: 1 g/ml; {field}: 1 portion; {dish}")
    == "in:4: \"soup\" is measured in portions here, but its yield (in:1) is by volume, and one "
      + "can't be converted to the other"
  expect refusal("recipe soup; {field}: 1 l; {dish}")
    == "in:2: \"soup\" has no yield, so it can only be called for in batches"
}

test "a pack is compared with each use, after substitutions" {
  oil = "ingredient oil; pack: 1 l; ingredient butter; density: 1 g/ml; pack: 4 each; "
  menu = "recipe roux; 1 g butter; dish d; guests: 1; 1 ml oil; 1 batch roux"
  expect refusal(oil + menu)
    == "in:5: \"butter\" is packed by the piece here, but its use (in:7) is by weight, and one "
      + "can't be converted to the other"
  expect refusal(oil + menu + "; replace: butter -> oil")
    == "in:2: \"oil\" is packed by volume here, but its use (in:7) is by weight, and no density is "
      + "stated for it. It replaces \"butter\" (in:12)"
  expect refusal(oil + menu + "; replace: 1 g butter -> 1 ml oil") == "accepted"
}

const stocked = "recipe roux; on hand: 1 batch; 1 g butter; recipe stock; on hand: 2 batches; "
  + "1 l water; recipe sauce; on hand: 3 batches; 1 batch roux; 1 batch stock; "

fn batches_on_hand(dishes: Str) -> List<Text> {
  for_menu(book_of(stocked + dishes + headings)).steps.map(step => step.on_hand?.rounded() else "-")
}

test "what's on hand is never for a version that a substitution changes, at any level" {
  plain = "dish plain; guests: 1; 1 batch sauce; "
  oily = "dish oily; guests: 1; 1 batch sauce; replace: butter -> oil; "
  expect batches_on_hand(plain + oily) == ["1", "2", "3", "-", "-"]
  expect batches_on_hand(oily + plain) == ["-", "2", "-", "1", "3"]
  expect batches_on_hand(oily) == ["-", "2", "-"]
}

test "a replacement goes by its own amount on hand" {
  dish = "dish d; guests: 1; 1 batch sauce; replace: 1 batch roux -> 1 batch stock"
  expect batches_on_hand(dish) == ["2", "-"]
}

test "an amount on hand is compared for every version of a recipe, if any is on the menu" {
  roux = "recipe roux; on hand: 1 l; 1 g butter; dish d; guests: 1; 1 batch roux; "
  expect refusal(roux + "replace: butter -> oil" + headings)
    == "in:2: \"roux\" has no yield, so it can only be called for in batches"
  expect refusal(roux + "replace: 1 batch roux -> 1 g oil" + headings) == "accepted"
}
