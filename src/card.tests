import ./book { Problem }
import ./helpers { book_of }

const pantry = "ingredient butter; allergens: milk; ingredient cream; allergens: Milk; "
  + "ingredient flour; allergens: wheat; ingredient water; allergens: none; "

fn first_card(text: Str) -> Text {
  found = book_of(pantry + text)
  written(found, found.dishes[0])
}

test "a card has the allergens from every level, and none from other recipes" {
  card = first_card(
    "recipe roux; 1 g butter; 1 g flour; recipe sauce; 1 batch roux; 1 l cream; "
      + "ingredient prawns; allergens: shellfish; recipe bisque; 1 kg prawns; 1 batch roux; "
      + "dish Gratin; guests: 1; 1 batch sauce"
  )
  expect card == """
    Gratin
      Allergens:
        milk   in butter, cream
        wheat  in flour
      Ingredients: butter, cream, flour

    """
}

test "a card only says none if every ingredient does" {
  expect first_card("dish Ice; guests: 1; 1 l water")
    == "Ice\n  Allergens: none\n  Ingredients: water\n"

  spice = each("", "ingredient spice; ", "ingredient spice; allergens: unknown; ")
  expect first_card("{spice}recipe tea; 1 l water; 1 g spice; dish Tea; guests: 1; 1 batch tea")
    == "Tea\n  Allergens:\n    UNKNOWN  may be in spice\n  Ingredients: spice, water\n"
}

test "a dash or n/a doesn't pass for an ingredient's allergens" {
  stated = each("-", "n/a", "???", "TBD")
  expect first_card("ingredient spice; allergens: {stated}; dish Tea; guests: 1; 1 g spice")
    == "Tea\n  Allergens:\n    UNKNOWN  may be in spice\n  Ingredients: spice\n"
}

test "an ingredient that's partly known shows both ways" {
  expect first_card("ingredient miso; allergens: soy, unknown; dish Soup; guests: 1; 9 g miso")
    == "Soup\n  Allergens:\n    soy      in miso\n    UNKNOWN  may be in miso\n  Ingredients: miso\n"
}

test "a card follows substitutions, even into a replacement" {
  card = first_card(
    "ingredient oil; allergens: peanut; recipe roux; 1 g butter; 1 g flour; "
      + "recipe sauce; 1 g cream; dish Gravy; guests: 1; 1 batch sauce; "
      + "replace: 1 g cream -> 1 batch roux; replace: butter -> oil"
  )
  expect card == """
    Gravy
      Allergens:
        peanut  in oil
        wheat   in flour
      Ingredients: flour, oil

    """
}

test "a substitution reaches a name that was pasted with a zero-width space" {
  card = first_card(
    "recipe sauce; 1 g butter\u{200b}; dish Mash; guests: 1; 1 g butter; 1 batch sauce; "
      + "replace: butter -> water"
  )
  expect card == "Mash\n  Allergens: none\n  Ingredients: water\n"
}

test "an allergen stays on the card while anything still has it" {
  mash = "dish Mash; guests: 1; 1 g butter; 1 g cream; replace: butter -> lard"
  expect first_card("ingredient lard; {mash}")
    == "Mash\n  Allergens:\n    milk     in cream\n    UNKNOWN  may be in lard\n  Ingredients: cream, lard\n"
}

table Term | text: Str   | is_doubt: Bool {
  gluten   | "gluten"    | false
  nuts     | "tree nuts" | false
  soy      | "大豆"      | false
  tbd      | "tbd"       | true
  unknown  | "unknown"   | true
  question | "?"         | true
}

// An entry as a label gives it, such as "nuts (almond, tbd)". Brackets always follow an allergen.
type Label = plain(Term) | detailed(first: Label, rest: List<Label>, after: Label?)

fn Label.text(self) -> Text {
  match self {
    :plain(term) => term.text
    :detailed(first, rest, after) => {
      inside = ([first] + rest).map(label => label.text()).join(", ")
      "nuts ({inside}){after.map(label => " or seeds ({label.text()})") else ""}"
    }
  }
}

fn Label.has_doubt(self) -> Bool {
  match self {
    :plain(term) => term.is_doubt
    :detailed(first, rest, after) =>
      first.has_doubt() or rest.any(label => label.has_doubt()) or after?.has_doubt() == true
  }
}

fn card_stating(allergens: Str) -> Text {
  first_card("ingredient x; allergens: {allergens}; dish d; guests: 1; 1 g x")
}

test "every allergen that's stated is on the card, whole" (first: Label, rest: List<Label>) {
  labels = [first] + rest
  named = labels.filter(label => not (label is :plain(term) and term.is_doubt))
  var rows = Set.of(named.map(label => "{label.text()} in x")).keys().sorted()
  if labels.any(label => label.has_doubt()) { rows.push("UNKNOWN may be in x") }

  stated = labels.map(label => label.text()).join(", ")
  lines = card_stating(each(stated, stated.upper_ascii())).lines()
  expect lines[2..lines.size - 1].map(line => line.words().list().join(" ")).sorted()
    == rows.sorted()
}

test "a label that lacks any of its closing brackets is refused" (labels: List<Label>) {
  stated = labels.map(label => label.text()).join(", ")
  for at, byte in stated.bytes {
    if byte == ')' {
      expect card_stating("{stated[..at]}{stated[at + 1..]}") fails Problem { .. }
    }
  }
}
