// Puts together all that the command prints.
import ./amount { System }
import ./book { Book, Problem }
import ./card
import ./expansion
import ./schedule
import ./sheets { Sheets }

// The part that `--only` asks for.
pub type Selection = sheets | cards

pub fn written(book: Book, units: System, only: Selection?) -> Text {
  // Whatever is asked for, nothing is written for a menu that can't be scheduled.
  claim if schedule.for_menu(book) fails Problem(problem) {
    fails Problem(reported) and reported == problem
  }

  // Nothing else is refused.
  claim if schedule.for_menu(book) returns _ { succeeds }

  // Nothing is written unless the files define all that goes into each dish with a substitution.
  claim if succeeds {
    every dish in book.dishes {
      if not dish.substitutions.by_original.is_empty()
          and expansion.contents(book, dish) returns found {
        every item in found { book.defines(item) }
      }
    }
  }

  // These are worked out even if they aren't printed, so that a mistake always stops the command.
  prep = Sheets(book, units)

  var chapters = List<Text>()
  if only != :cards {
    pull_list = prep.pull_list()
    if not pull_list.is_empty() { chapters.push(chapter("PULL LIST", [pull_list])) }
    steps = prep.steps()
    if not steps.is_empty() { chapters.push(chapter("PREP, IN ORDER", steps)) }
    chapters.push(chapter("PLATING", prep.plates()))
  }

  if only != :sheets {
    chapters.push(chapter("ALLERGEN CARDS", book.dishes.map(dish => card.written(book, dish))))
  }

  chapters.join("\n")
}

fn chapter(title: Str, entries: [Text]) -> Text {
  "{title}\n{"=".repeat(title.size)}\n\n{entries.join("\n")}"
}

// Warns of each name in the menu's dishes that no file defines, since it may be misspelled.
pub fn warnings(book: Book) -> List<Problem> {
  used = Set.of(book.dishes.flat_map(dish => expansion.contents(book, dish).keys()))
  used.keys()
    .map(id => book.items[id])
    .filter(item => item.kind is :undeclared)
    .map(item => Problem {
      place: item.place,
      message: "\"{item.name}\" isn't defined, so it's taken as an ingredient with unknown allergens",
    })
}
