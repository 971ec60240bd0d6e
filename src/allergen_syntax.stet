// Reads the list that follows `allergens:`.
import unicode
import ./book { Allergens }
import ./mistake { Mistake }

pub fn parse_allergens(text: Str) -> Allergens {
  // Only the word "none" makes an ingredient free of allergens.
  claim if succeeds {
    (result.is_complete and result.listed.is_empty()) == (text.lower_ascii() == "none")
  }

  // Every entry is listed, apart from those that say there may be more.
  claim if succeeds and not text.is_empty() and text.lower_ascii() != "none" {
    split_list(text) returns stated
      and result.listed == stated.whole.filter(entry => not is_doubt(entry))
      and result.is_complete
        == not (stated.whole.any(entry => is_doubt(entry))
          or stated.in_brackets.any(entry => is_doubt(entry)))
  }

  if text.lower_ascii() == "none" { return Allergens { listed: [], is_complete: true } }
  if text.is_empty() { return Allergens { listed: [], is_complete: false } }

  entries = split_list(text)
  var allergens = Allergens { listed: [], is_complete: not entries.in_brackets.any(says_unknown) }
  for allergen in entries.whole {
    match allergen {
      "" => fail Mistake { message: "an allergen is missing beside a comma" }
      "none" => fail Mistake { message: "\"none\" can't be listed with other allergens" }
      _ if says_unknown(allergen) => allergens.is_complete = false
      else => allergens.listed.push(allergen)
    }
  }

  allergens
}

// "nuts (almond, tbd)" is one whole entry. `in_brackets` has each thing that's listed in brackets,
// at any depth, and has no brackets of its own.
type Entries { whole: List<Text> = [], in_brackets: List<Text> = [] }

fn split_list(text: Str) -> Entries {
  claim fails == (open_brackets(text.bytes) > 0)
  claim if succeeds { result.whole.size == commas_outside_brackets(text.bytes) + 1 }

  var entries = Entries {}, depth = 0, start = 0

  // Where the thing that's being read inside brackets began. It's none outside them, and also after
  // a ), since "pine (raw)" has brackets of its own and so isn't one of `in_brackets`.
  var inner_start: Int? = none
  for at, byte in text.bytes {
    if byte is ',' | ')' and inner_start is some(inner) {
      entries.in_brackets.push(unicode.name_key(text[inner..at]))
    }

    match byte {
      '(' => {
        depth += 1
        inner_start = at + 1
      }
      ')' if depth > 0 => {
        depth -= 1
        inner_start = none
      }
      ',' if depth > 0 => inner_start = at + 1
      ',' => {
        entries.whole.push(unicode.name_key(text[start..at]))
        start = at + 1
      }
      else => {}
    }
  }

  if depth > 0 {
    fail Mistake {
      message: "a ( is never closed. Write a ) where its list ends, as in "
        + "\"allergens: gluten (wheat, rye), milk\"",
    }
  }

  entries.whole.push(unicode.name_key(text[start..]))
  entries
}

fn says_unknown(entry: Text) -> Bool {
  entry is "unknown" | "n/a" | "tbd" | "tbc" or is_only_punctuation(entry)
}

// Numbers and pictures aren't punctuation, and some kitchens mark their allergens with them.
fn is_only_punctuation(text: Str) -> Bool {
  text.char_list().all(c => c.is_space() or unicode.category(c).label.starts_with("P"))
}

// This is what the claims mean by a doubt, and it has to stay apart from `says_unknown`. If they
// were one function, a word that's dropped from the code would be dropped from the claims too, and
// the proof would still pass.
spec fn is_doubt(entry: Text) -> Bool {
  entry is "unknown" | "n/a" | "tbd" | "tbc" or is_only_punctuation(entry)
}

// A ) that closes nothing is just a character.
spec fn open_brackets(text: [u8]) -> Int {
  claim result >= 0

  last = text.last() else return 0
  before = open_brackets(text[..text.size - 1])
  if last == '(' { before + 1 } else if last == ')' { max(before - 1, 0) } else { before }
}

spec fn commas_outside_brackets(text: [u8]) -> Int {
  claim result >= 0

  last = text.last() else return 0
  before = text[..text.size - 1]
  commas_outside_brackets(before) + if last == ',' and open_brackets(before) == 0 { 1 } else { 0 }
}
