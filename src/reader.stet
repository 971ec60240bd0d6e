// Gathers the lines of the chef's files into a Book. The files and their sections can be in any
// order, so a name gets its id when it's first seen, and its meaning when its section is read.
import ./amount { Amount, Density }
import ./book {
  Allergens, Book, Dish, Item, ItemId, Kind, Line, Place, Problem, Recipe, Spare, Stated,
}
import ./substitutions { Conflict, Substitution, Substitutions }
import ./syntax { Statement }

const byte_order_mark = "\u{feff}"

pub data Source { name: Text, contents: List<u8> }

pub fn read(sources: [Source]) -> Book {
  files = sources.map(source => entries_of(source))
  var reader = Reader { definitions: definitions_in(files) }
  for entries in files { reader.read_file(entries) }
  reader.book
}

// A line that isn't blank. If it can't be read, that's reported when its turn comes.
type Entry { place: Place, indent: Int, content: Content }
type Content = statement(Statement) | mistake(Text)

fn entries_of(source: Source) -> List<Entry> {
  var entries = List<Entry>(), place = Place { file: source.name, line: 0 }
  contents = source.contents.strip_prefix(byte_order_mark) else source.contents[..]
  for bytes in contents.split('\n') {
    place.line += 1
    if bytes.trim_end().utf8() is some(line) {
      content = Content.statement(syntax.parse_line(line) else continue) catch mistake {
        :mistake(mistake.message)
      }

      entries.push(Entry { place, indent: syntax.indent_of(line), content })
    } else {
      entries.push(Entry { place, indent: 0, content: :mistake("this line isn't UTF-8 text") })
    }
  }

  entries
}

// Returns the first heading of each ingredient and recipe.
fn definitions_in(files: [List<Entry>]) -> Map<Text, Place> {
  var definitions = Map<Text, Place>()
  for entries in files {
    for entry in entries {
      if entry.content is :statement(:ingredient(name) | :recipe(name)) {
        _ = definitions.get_or_insert(syntax.key_of(name), entry.place)
      }
    }
  }

  definitions
}

table Heading | takes: Str {
  ingredient  | "an ingredient takes only allergens:, density: and pack:"
  recipe      | "a recipe takes only yield:, density:, minimum:, multiple:, on hand: and what goes into it"
  dish        | "a dish takes only guests:, spare:, replace: and what each guest is served"
}

table allows(heading: Heading, statement: Statement) -> Bool {
  :ingredient | :allergens(_) or :density(_) or :pack(_)  => true
  :recipe     | :component(_) or :yield(_) or :density(_) => true
  :recipe     | :minimum(_) or :multiple(_) or :on_hand(_) => true
  :dish       | :component(_) or :guests(_) or :spare(_) or :replace(_) => true
  _           | _                                         => false
}

// A heading, and what has been read below it so far.
type Section {
  heading: Heading,
  name: Text,
  place: Place,
  indent: Int,
  lines: List<Line> = [],
  allergens: Allergens? = none,
  density: Density? = none,
  pack: Stated? = none,
  yield: Amount? = none,
  minimum: Stated? = none,
  multiple: Stated? = none,
  on_hand: Stated? = none,
  guests: Int? = none,
  spare: Spare? = none,
  substitutions: Substitutions = Substitutions(),
}

// The Maps are keyed by `syntax.key_of`. A dish may have the same name as a recipe.
type Reader {
  definitions: Map<Text, Place>,
  book: Book = Book {},
  item_ids: Map<Text, ItemId> = Map(),
  dish_places: Map<Text, Place> = Map(),
  section: Section? = none,
}

fn Reader.read_file(edit self, entries: [Entry]) {
  for at, Entry { place, indent, content } in entries {
    match content {
      :statement(statement) => @add(statement, place, indent)
      :mistake(message) => fail Problem { place, message }
    }

    if content is :statement(:dish(_)) { @refuse_unclear_rates(entries[at + 1..]) }
  }

  @end_section()
}

// "8 oz steak" may be a name, or an amount of steak. This looks ahead to the end of the dish, since
// the wrong reading can cause its other mistakes.
fn Reader.refuse_unclear_rates(self, below_heading: [Entry]) {
  for entry in below_heading {
    if entry.content is :statement(:ingredient(_) | :recipe(_) | :dish(_)) { return }
    if entry.content is :statement(:replace(names))
        and names.rate is not none
        and @definitions.get(syntax.key_of(names.left_side)) is some(heading) {
      fail Problem {
        place: entry.place,
        message: "\"{names.left_side}\" is defined at {heading}, but here it reads as an amount of "
          + "\"{names.original}\". To replace \"{names.left_side}\", put a count before it, as in "
          + "\"replace: 1 each 8 oz steak -> 1 each 6 oz tofu\". To replace \"{names.original}\", "
          + "write its amount another way",
      }
    }
  }
}

fn Reader.add(edit self, statement: Statement, place: Place, indent: Int) {
  match statement {
    :ingredient(name) => @begin_section(Section { heading: :ingredient, name, place, indent })
    :recipe(name) => @begin_section(Section { heading: :recipe, name, place, indent })
    :dish(name) => @begin_section(Section { heading: :dish, name, place, indent })
    :component(measured) => {
      line = Line { amount: measured.amount, item: @id_of(measured.name, place), place }
      @section_for(statement, place).lines.push(line)
    }
    :allergens(value) => set_once(edit @section_for(statement, place).allergens, value, place)
    :density(value) => set_once(edit @section_for(statement, place).density, value, place)
    :pack(amount) =>
      set_once(edit @section_for(statement, place).pack, Stated { amount, place }, place)
    :yield(value) => set_once(edit @section_for(statement, place).yield, value, place)
    :minimum(amount) =>
      set_once(edit @section_for(statement, place).minimum, Stated { amount, place }, place)
    :multiple(amount) =>
      set_once(edit @section_for(statement, place).multiple, Stated { amount, place }, place)
    :on_hand(amount) =>
      set_once(edit @section_for(statement, place).on_hand, Stated { amount, place }, place)
    :guests(value) => set_once(edit @section_for(statement, place).guests, value, place)
    :spare(value) => set_once(edit @section_for(statement, place).spare, value, place)
    :replace(names) => {
      original = @id_of(names.original, place)
      substitution = Substitution {
        replacement: @id_of(names.replacement, place),
        rate: names.rate,
        place,
      }

      @section_for(statement, place).substitutions
          .add(original, substitution) catch Conflict(conflict) {
        fail Problem { place, message: @describe(conflict, names.original) }
      }
    }
  }
}

fn Reader.describe(self, conflict: Conflict, original: Str) -> Text {
  match conflict {
    :replaces_itself => "\"{original}\" can't replace itself"
    :already_replaced(other) => "\"{original}\" is already replaced at {other}"
    :chained(item, other) => "\"{@book.name(item)}\" is both put in and taken out, here and at "
      + "{other}. Name the final replacement in each line"
  }
}

// Returns the section that's being read, if the statement belongs in it.
fn Reader.section_for(edit self, statement: Statement, place: Place) -> edit Section fails Problem {
  edit section = @section else fail Problem {
    place,
    message: "this line needs an ingredient, recipe or dish heading above it",
  }

  if not allows(section.heading, statement) {
    fail Problem { place, message: section.heading.takes }
  }

  section
}

fn set_once<T>(edit field: T?, take value: T, place: Place) {
  if field is not none {
    fail Problem { place, message: "this is already given in this section" }
  }

  field = value
}

fn Reader.id_of(edit self, name: Str, place: Place) -> ItemId {
  key = syntax.key_of(name)
  if @item_ids.get(key) is some(known) { return known }

  @book.items.push(Item { name, place, kind: :undeclared })
  id = ItemId.at(@book.items, @book.items.size - 1)
  @item_ids[key] = id
  id
}

fn Reader.begin_section(edit self, take section: Section) {
  // It would take the lines below it from the section that it seems to be a part of.
  if @section is some(above) and section.indent > above.indent {
    fail Problem {
      place: section.place,
      message: "this line reads as a heading, but it's indented further than the heading above it "
        + "({above.place}). If it's a note, begin it with #. If it's a heading, line it up with that "
        + "one, below all of that section's lines",
    }
  }

  @end_section()
  @section = section
}

fn Reader.end_section(edit self) {
  section = @section.take() else return

  // If this were allowed, its card would say that it has no allergens.
  if section.heading is not :ingredient and section.lines.is_empty() {
    fail Problem { place: section.place, message: "nothing goes into \"{section.name}\"" }
  }

  match section.heading {
    :ingredient => {
      unknown = Allergens { listed: [], is_complete: false }
      @declare(section, :ingredient(section.allergens else unknown))
    }
    :recipe => {
      Section { yield, minimum, multiple, on_hand, lines, .. } = section
      @declare(section, :recipe(Recipe { yield, minimum, multiple, on_hand, lines }))
    }
    :dish => @add_dish(section)
  }
}

fn Reader.declare(edit self, section: Section, take kind: Kind) {
  id = @id_of(section.name, section.place)
  edit item = @book.items[id]
  if item.kind is not :undeclared { fail duplicate(section, item.place) }
  item = Item {
    name: section.name,
    place: section.place,
    kind,
    density: section.density,
    pack: section.pack,
  }
}

fn Reader.add_dish(edit self, section: Section) {
  Section { name, place, spare, lines, substitutions, .. } = section
  key = syntax.key_of(name)
  if @dish_places.get(key) is some(first) { fail duplicate(section, first) }
  guests = section.guests else fail Problem { place, message: "\"{name}\" needs a guests: line" }

  @dish_places[key] = place
  @book.dishes.push(Dish { name, guests, spare, lines, substitutions })
}

fn duplicate(section: Section, first: Place) -> Problem {
  Problem { place: section.place, message: "\"{section.name}\" is already defined at {first}" }
}
