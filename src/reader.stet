// Gathers the sections of the chef's files into a Book. The files and their sections can be in any
// order, so a name gets its id when it's first seen, and its meaning when its section is read.
import ./amount { Amount, Density }
import ./book {
  Allergens, Book, Dish, Item, ItemId, Kind, Line, Place, Problem, Recipe, Spare, Stated,
}
import ./outline { Outline, Section }
import ./substitutions { Conflict, Substitution, Substitutions }
import ./syntax { Detail, Heading, Replacement, SectionKind }

pub data Source { name: Text, contents: List<u8> }

pub fn read(sources: [Source]) -> Book {
  files = sources.map(source => Outline(source.name, source.contents))
  var reader = Reader { definitions: definitions_in(files) }
  for file in files { reader.read_file(file) }
  reader.book
}

// Returns the first heading of each ingredient and recipe.
fn definitions_in(files: [Outline]) -> Map<Text, Place> {
  var definitions = Map<Text, Place>()
  for file in files {
    for Section { heading, place, .. } in file.sections {
      if heading.kind is not :dish {
        _ = definitions.get_or_insert(syntax.key_of(heading.name), place)
      }
    }
  }

  definitions
}

table allows(kind: SectionKind, detail: Detail) -> Bool {
  :ingredient | :allergens(_) or :density(_) or :pack(_)  => true
  :recipe     | :component(_) or :yield(_) or :density(_) => true
  :recipe     | :minimum(_) or :multiple(_) or :on_hand(_) => true
  :dish       | :component(_) or :guests(_) or :spare(_) or :replace(_) => true
  _           | _                                         => false
}

table what_it_takes(kind: SectionKind) -> Str {
  :ingredient => "an ingredient takes only allergens:, density: and pack:"
  :recipe     => "a recipe takes only yield:, density:, minimum:, multiple:, on hand: and what goes into it"
  :dish       => "a dish takes only guests:, spare:, replace: and what each guest is served"
}

// What a section's lines have said so far.
type Draft {
  lines: List<Line> = [],
  allergens: Allergens? = none,
  density: Density? = none,
  pack: Stated? = none,
  yield: Amount? = none,
  minimum: Stated? = none,
  multiple: Stated? = none,
  on_hand: Stated? = none,
  guests: Int? = none,
  spare: Spare? = none,
  substitutions: Substitutions = Substitutions(),
}

// The Maps are keyed by `syntax.key_of`. A dish may have the same name as a recipe.
type Reader {
  definitions: Map<Text, Place>,
  book: Book = Book {},
  item_ids: Map<Text, ItemId> = Map(),
  dish_places: Map<Text, Place> = Map(),
}

// Only the first mistake is reported, so the order of these checks matters. An unclear rate or an
// indented heading comes before the mistakes that misreading it would cause.
fn Reader.read_file(edit self, file: Outline) {
  if file.strays.first() is some(stray) {
    _ = stray.detail()  // Its own mistake comes first.
    fail Problem {
      place: stray.place,
      message: "this line needs an ingredient, recipe or dish heading above it",
    }
  }

  for at, section in file.sections {
    if section.heading.kind is :dish { @refuse_unclear_rates(section) }
    draft = @draft_of(section)
    if file.sections.get(at + 1) is some(next) { refuse_nested(next, section) }
    @define(section, draft)
  }
}

// "8 oz steak" may be a name, or an amount of steak.
fn Reader.refuse_unclear_rates(self, dish: Section) {
  for entry in dish.entries {
    if entry.content is :detail(:replace(names))
        and names.rate is not none
        and @definitions.get(syntax.key_of(names.left_side)) is some(heading) {
      fail Problem {
        place: entry.place,
        message: "\"{names.left_side}\" is defined at {heading}, but here it reads as an amount of "
          + "\"{names.original}\". To replace \"{names.left_side}\", put a count before it, as in "
          + "\"replace: 1 each 8 oz steak -> 1 each 6 oz tofu\". To replace \"{names.original}\", "
          + "write its amount another way",
      }
    }
  }
}

// It would take the lines below it from the section that it seems to be a part of.
fn refuse_nested(section: Section, above: Section) {
  if section.indent > above.indent {
    fail Problem {
      place: section.place,
      message: "this line reads as a heading, but it's indented further than the heading above it "
        + "({above.place}). If it's a note, begin it with #. If it's a heading, line it up with that "
        + "one, below all of that section's lines",
    }
  }
}

fn Reader.draft_of(edit self, section: Section) -> Draft {
  kind = section.heading.kind
  var draft = Draft {}, given = List<Str>()
  for entry in section.entries {
    place = entry.place
    detail = entry.detail()
    if not allows(kind, detail) { fail Problem { place, message: what_it_takes(kind) } }
    if not detail.can_repeat {
      if given.has(detail.label) {
        fail Problem { place, message: "this is already given in this section" }
      }

      given.push(detail.label)
    }

    @add(edit draft, detail, place)
  }

  draft
}

fn Reader.add(edit self, edit draft: Draft, detail: Detail, place: Place) {
  match detail {
    :component(measured) =>
      draft.lines.push(Line { amount: measured.amount, item: @id_of(measured.name, place), place })
    :replace(names) => @add_substitution(edit draft.substitutions, names, place)
    :allergens(value) => draft.allergens = value
    :density(value) => draft.density = value
    :pack(amount) => draft.pack = Stated { amount, place }
    :yield(value) => draft.yield = value
    :minimum(amount) => draft.minimum = Stated { amount, place }
    :multiple(amount) => draft.multiple = Stated { amount, place }
    :on_hand(amount) => draft.on_hand = Stated { amount, place }
    :guests(value) => draft.guests = value
    :spare(value) => draft.spare = value
  }
}

fn Reader.add_substitution(
  edit self,
  edit substitutions: Substitutions,
  names: Replacement,
  place: Place,
) {
  original = @id_of(names.original, place)
  replacement = @id_of(names.replacement, place)
  substitution = Substitution { replacement, rate: names.rate, place }
  substitutions.add(original, substitution) catch conflict {
    fail Problem { place, message: @describe(conflict, names.original) }
  }
}

fn Reader.describe(self, conflict: Conflict, original: Str) -> Text {
  match conflict {
    :replaces_itself => "\"{original}\" can't replace itself"
    :already_replaced(other) => "\"{original}\" is already replaced at {other}"
    :chained(item, other) => "\"{@book.name(item)}\" is both put in and taken out, here and at "
      + "{other}. Name the final replacement in each line"
  }
}

fn Reader.id_of(edit self, name: Str, place: Place) -> ItemId {
  key = syntax.key_of(name)
  if @item_ids.get(key) is some(known) { return known }

  @book.items.push(Item { name, place, kind: :undeclared })
  id = ItemId.at(@book.items, @book.items.size - 1)
  @item_ids[key] = id
  id
}

fn Reader.define(edit self, section: Section, take draft: Draft) {
  Heading { kind, name } = section.heading

  // If this were allowed, its card would say that it has no allergens.
  if kind is not :ingredient and draft.lines.is_empty() {
    fail Problem { place: section.place, message: "nothing goes into \"{name}\"" }
  }

  match kind {
    :ingredient => {
      unknown = Allergens { listed: [], is_complete: false }
      @declare(section, draft, :ingredient(draft.allergens else unknown))
    }
    :recipe => {
      Draft { yield, minimum, multiple, on_hand, lines, .. } = draft
      @declare(section, draft, :recipe(Recipe { yield, minimum, multiple, on_hand, lines }))
    }
    :dish => @add_dish(section, draft)
  }
}

fn Reader.declare(edit self, section: Section, draft: Draft, take kind: Kind) {
  Section { heading: Heading { name, .. }, place, .. } = section
  id = @id_of(name, place)
  edit item = @book.items[id]
  if item.kind is not :undeclared { fail duplicate(section, item.place) }
  item = Item { name, place, kind, density: draft.density, pack: draft.pack }
}

fn Reader.add_dish(edit self, section: Section, take draft: Draft) {
  Section { heading: Heading { name, .. }, place, .. } = section
  key = syntax.key_of(name)
  if @dish_places.get(key) is some(first) { fail duplicate(section, first) }
  guests = draft.guests else fail Problem { place, message: "\"{name}\" needs a guests: line" }

  Draft { spare, lines, substitutions, .. } = take draft
  @dish_places[key] = place
  @book.dishes.push(Dish { name, guests, spare, lines, substitutions })
}

fn duplicate(section: Section, first: Place) -> Problem {
  Problem {
    place: section.place,
    message: "\"{section.heading.name}\" is already defined at {first}",
  }
}
