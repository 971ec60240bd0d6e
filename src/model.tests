// Random kitchens, and a slow, plain model of what goes into their dishes. It calls none of the
// program's code, and works in floats. It follows each dish down through its recipes by itself, and
// only compares dishes to say which share a step, and so whose measures that step has.
import random { Rng }

// Items are numbered, and named x0, x1 and so on. The first few are ingredients.
pub const ingredient_count = 5
const item_count = 9

pub data Measured { item: Int, number: F64, unit: Text }

// Each unit is `size` of the base unit of its measure.
table Unit | base: Str | size: F64 {
  mg       | "g"       | 0.001
  g        | "g"       | 1.0
  kg       | "g"       | 1000.0
  oz       | "g"       | 28.349523125
  lb       | "g"       | 453.59237
  ml       | "ml"      | 1.0
  cl       | "ml"      | 10.0
  dl       | "ml"      | 100.0
  l        | "ml"      | 1000.0
  tsp      | "ml"      | 4.92892159375
  tbsp     | "ml"      | 14.78676478125
  floz     | "ml"      | 29.5735295625
  cup      | "ml"      | 236.5882365
  pt       | "ml"      | 473.176473
  qt       | "ml"      | 946.352946
  gal      | "ml"      | 3785.411784
  each     | "each"    | 1.0
  portion  | "portion" | 1.0
  batch    | "batch"   | 1.0
}

pub fn Measured.in_base_unit(self) -> Measured {
  unit = Unit.from_name(@unit) else panic("not a unit: {@unit}")
  Measured { item: @item, number: @number * unit.size, unit: unit.base }
}

// An ingredient has `allergens` and no lines. A recipe has lines, and usually a yield.
pub data Entry {
  is_defined: Bool = true,
  allergens: Text? = none,
  density: F64? = none,
  yield: Measured? = none,
  lines: List<Measured> = [],
  minimum: Measured? = none,
  multiple: Measured? = none,
  on_hand: Measured? = none,
  pack: Measured? = none,
}

pub data Swap { original: Measured, replacement: Measured, has_rate: Bool }
pub type Spare = plates(Int) | tenths_of_a_percent(Int)
pub data Course { guests: Int, lines: List<Measured>, swaps: List<Swap>, spare: Spare? = none }
pub data Kitchen { entries: List<Entry>, courses: List<Course> }
pub data Refused { needs_density: Int? = none }

// How much of each ingredient, by its number and a base unit.
pub type Usage = Map<(Int, Text), F64>

fn random_base(edit rng: Rng) -> Text {
  bases: List<Text> = ["g", "g", "g", "ml", "ml", "each", "portion"]
  bases[rng.below(bases.size)]
}

fn random_measured(edit rng: Rng, item: Int, base: Str) -> Measured {
  units = Unit.all.filter(unit => unit.base == base)
  Measured { item, number: F64(1 + rng.below(40)) / 4.0, unit: units[rng.below(units.size)].name }
}

// Returns an amount that can usually be compared with one in `base`, though it may take a density.
fn random_comparable(edit rng: Rng, item: Int, base: Str) -> Measured {
  chosen: Text = match (rng.below(60), base) {
    (0, _) => random_base(edit rng)
    (1, _) => "batch"
    (2..=21, "g") => "ml"
    (2..=21, "ml") => "g"
    else => base
  }

  random_measured(edit rng, item, chosen)
}

fn random_line(edit rng: Rng, entries: [Entry], item: Int) -> Measured {
  base: Text = match entries[item].yield {
    some(yield) if rng.below(5) > 0 => yield.in_base_unit().unit
    _ if item >= ingredient_count => "batch"
    else => random_base(edit rng)
  }

  random_comparable(edit rng, item, base)
}

fn random_lines(edit rng: Rng, entries: [Entry], from: Int) -> List<Measured> {
  var lines = List<Measured>()
  for _ in 0..=rng.below(3) {
    item = from + rng.below(entries.size - from)
    lines.push(random_line(edit rng, entries, item))
  }

  lines
}

// Returns the entry that follows `earlier`, which are all that it can call for.
fn random_entry(edit rng: Rng, earlier: [Entry]) -> Entry {
  item = earlier.size
  density: F64? = if rng.below(8) == 0 { none } else { F64(2 + rng.below(5)) / 4.0 }
  if item < ingredient_count {
    if rng.below(8) == 0 { return Entry { is_defined: false } }
    allergens: List<Text?> = [none, "none", "milk", "milk, egg", "soy", "egg, unknown"]
    return Entry { allergens: allergens[rng.below(allergens.size)], density }
  }

  base = random_base(edit rng)
  yield: Measured? = if rng.below(8) == 0 { none } else { random_measured(edit rng, item, base) }
  Entry { density, yield, lines: random_lines(edit rng, earlier, 0) }
}

fn random_swap(edit rng: Rng, entries: [Entry], plate: [Measured]) -> Swap {
  // This walks down from the plate, so that most substitutions change something.
  var below = plate[rng.below(plate.size)]
  while below.item >= ingredient_count and rng.below(4) > 0 {
    lines = entries[below.item].lines
    below = lines[rng.below(lines.size)]
  }

  // With so many measures, a recipe is often refused as a replacement, so this favors ingredients.
  other = rng.below(if rng.below(2) == 0 { ingredient_count } else { item_count })
  Swap {
    original: random_comparable(edit rng, below.item, below.in_base_unit().unit),
    replacement: random_line(edit rng, entries, other),
    has_rate: rng.below(2) == 0,
  }
}

pub fn random_kitchen(seed: u64) -> Kitchen {
  var rng = random.new(seed), entries = List<Entry>(), courses = List<Course>()
  for _ in 0..item_count { entries.push(random_entry(edit rng, entries)) }

  // A long menu has fewer substitutions to a dish, or nearly all long menus would be refused.
  is_long = rng.below(5) == 0
  for _ in 0..(if is_long { 4 + rng.below(5) } else { 1 + rng.below(3) }) {
    lines = random_lines(edit rng, entries, ingredient_count - 1)
    var course = Course { guests: 1 + rng.below(200), lines, swaps: [] }
    for _ in 0..(if is_long { rng.below(8) / 7 } else { rng.below(3) }) {
      course.swaps.push(random_swap(edit rng, entries, lines))
    }

    courses.push(course)
  }

  Kitchen { entries, courses }
}

// Returns the same kitchen as `random_kitchen`, with some of the lines that add to its amounts.
pub fn random_kitchen_with_extras(seed: u64) -> Kitchen {
  var kitchen = random_kitchen(seed), rng = random.new(~seed)
  for edit course in kitchen.courses {
    course.spare = match rng.below(3) {
      0 => :plates(1 + rng.below(20))
      1 => :tenths_of_a_percent(25 * (1 + rng.below(50)))
      else => none
    }
  }

  for item in ingredient_count..item_count {
    if rng.below(3) == 0 {
      kitchen.entries[item].minimum = random_line(edit rng, kitchen.entries, item)
    }

    if rng.below(3) == 0 {
      kitchen.entries[item].multiple = random_line(edit rng, kitchen.entries, item)
    }
  }

  // A pack goes by one of its ingredient's uses, or nearly all would be refused.
  uses = kitchen.usages(:alone).flat_map(usage => usage.keys()) catch _ { return kitchen }
  for item in 0..ingredient_count {
    if kitchen.entries[item].is_defined and rng.below(3) == 0 {
      base = uses.first_where(key => key.0 == item)?.1 else random_base(edit rng)
      kitchen.entries[item].pack = random_comparable(edit rng, item, base)
    }
  }

  kitchen
}

// Returns the same kitchen, with some of its recipes on hand.
pub fn Kitchen.stocked(self, seed: u64) -> Kitchen {
  var entries = copy @entries, rng = random.new(seed +% 1)
  for item in ingredient_count..item_count {
    if rng.below(3) > 0 {
      amount = random_line(edit rng, @entries, item)
      entries[item].on_hand = Measured {
        ..amount,
        number: amount.number * F64(10.pow(rng.below(4))),
      }
    }
  }

  Kitchen { ..self, entries }
}

// Returns the same kitchen, with two more dishes like each one that has a substitution. Their
// substitutions are written in other ways, which may or may not come to the same amounts.
pub fn Kitchen.with_twins(self, seed: u64) -> Kitchen {
  var courses = copy @courses, rng = random.new(seed +% 2)
  for course in @courses.filter(course => not course.swaps.is_empty()) {
    for _ in 0..2 {
      twin = Course { ..course, swaps: course.swaps.map(swap => @restated(edit rng, swap)) }
      courses.insert(rng.below(courses.size + 1), twin)
    }
  }

  Kitchen { ..self, courses }
}

// This only multiplies, and by short numbers, so that amounts that should be equal are exactly so.
fn Kitchen.restated(self, edit rng: Rng, swap: Swap) -> Swap {
  same_amount = Measured { ..swap.original, item: swap.replacement.item }
  var taken_out = copy swap.original
  var put_in = if swap.has_rate { swap.replacement } else { same_amount }
  entry = @entries[put_in.item]

  // The wrong density is that of what's taken out, or of water.
  wrong_density = @entries[taken_out.item].density else 1.0
  density = if rng.below(4) == 0 { wrong_density } else { entry.density else 1.0 }
  match (rng.below(4), put_in.unit, entry.yield) {
    (0, _, _) => {}
    (1, _, some(yield)) if put_in.unit == yield.unit => {
      taken_out.number *= yield.number
      put_in.unit = "batch"
    }
    (_, "batch", some(yield)) => put_in = Measured { ..yield, number: put_in.number * yield.number }
    (_, "ml" | "cl" | "dl" | "l", _) => put_in = Measured {
      ..put_in,
      number: put_in.in_base_unit().number * density,
      unit: "g",
    }
    (_, "g" | "kg", _) => {
      taken_out.number *= density
      put_in = Measured { ..put_in.in_base_unit(), unit: "ml" }
    }
    else => {}
  }

  if rng.below(8) == 0 { put_in.number += 0.25 }
  Swap { original: taken_out, replacement: put_in, has_rate: true }
}

pub fn Course.spare_plates(self) -> Int {
  match @spare {
    none => 0
    some(:plates(count)) => count
    some(:tenths_of_a_percent(tenths)) => (@guests * tenths + 999) / 1000
  }
}

fn Measured.text(self) -> Text { "{@number} {@unit} x{@item}" }

pub fn Kitchen.text(self) -> Text {
  var text = ""
  for at, course in @courses {
    text.add("dish d{at}\n")
    for line in course.lines { text.add("{line.text()}\n") }
    text.add("guests: {course.guests}\n")
    for swap in course.swaps {
      text.add(
        if swap.has_rate {
          "replace: {swap.original.text()} -> {swap.replacement.text()}\n"
        } else {
          "replace: x{swap.original.item} -> x{swap.replacement.item}\n"
        }
      )
    }

    match course.spare {
      none => {}
      some(:plates(count)) => text.add("spare: {count}\n")
      some(:tenths_of_a_percent(tenths)) => text.add("spare: {tenths / 10}.{tenths % 10}%\n")
    }
  }

  for item, entry in @entries {
    if not entry.is_defined { continue }
    text.add(if item < ingredient_count { "ingredient x{item}\n" } else { "recipe x{item}\n" })
    for line in entry.lines { text.add("{line.text()}\n") }
    if entry.allergens is some(allergens) { text.add("allergens: {allergens}\n") }
    if entry.density is some(density) { text.add("density: {density} g/ml\n") }
    if entry.yield is some(yield) { text.add("yield: {yield.number} {yield.unit}\n") }
    for (field, stated) in entry.extras() { text.add("{field}: {stated.number} {stated.unit}\n") }
  }

  text
}

fn Entry.extras(self) -> List<(Text, Measured)> {
  var extras = List<(Text, Measured)>()
  if @minimum is some(minimum) { extras.push(("minimum", minimum)) }
  if @multiple is some(multiple) { extras.push(("multiple", multiple)) }
  if @on_hand is some(on_hand) { extras.push(("on hand", on_hand)) }
  if @pack is some(pack) { extras.push(("pack", pack)) }
  extras
}

// Fails if one of the extras of the line's item would take a guess.
fn Kitchen.compare_extra(self, line: Measured, stated: Measured) {
  _ = if line.item < ingredient_count { @ratio(line, stated) } else { @batches(stated) }
}

// Returns the number of a section's first line in the text.
fn Kitchen.line_below(self, heading: Str) -> Int {
  (@text().lines().find(heading) else panic("no section {heading}")) + 2
}

// Returns the amount in a base unit, which is only "batch" if the item has no yield.
fn Kitchen.unbatched(self, line: Measured) -> Measured {
  if line.unit == "batch" and @entries[line.item].yield is some(yield) {
    return Measured { ..yield, number: line.number * yield.number }.in_base_unit()
  }

  line.in_base_unit()
}

pub fn Kitchen.number_in(self, line: Measured, base: Str) -> F64 {
  plain = @unbatched(line)
  if plain.unit == base { return plain.number }
  match (plain.unit, base, @entries[line.item].density) {
    ("ml", "g", some(density)) => plain.number * density
    ("g", "ml", some(density)) => plain.number / density
    ("ml", "g", none) | ("g", "ml", none) => fail Refused { needs_density: line.item }
    else => fail Refused {}
  }
}

fn Kitchen.ratio(self, line: Measured, basis: Measured) -> F64 {
  plain = @unbatched(basis)
  @number_in(line, plain.unit) / plain.number
}

pub fn Kitchen.batches(self, line: Measured) -> F64 {
  @ratio(line, Measured { item: line.item, number: 1.0, unit: "batch" })
}

// Whose measures a recipe's lines are in: the dish's own, or those of the first dish that shares
// the step. Sharing only has a meaning in a kitchen that can be cooked.
pub type Cooking = alone | as_shared

// Returns all that goes into a dish, or fails if the program should stop.
fn Kitchen.usage(self, dish: Int, cooking: Cooking) -> Usage {
  course = @courses[dish]
  for swap in course.swaps {
    if course.swaps.count(other => other.original.item == swap.original.item) > 1 {
      fail Refused {}
    }

    if course.swaps.any(other => other.original.item == swap.replacement.item) { fail Refused {} }
  }

  var usage = Map<(Int, Text), F64>(), replaced = Set<Int>()
  plates = F64(course.guests + course.spare_plates())
  @cook(dish, cooking, course.lines, plates, 0, edit usage, edit replaced)
  if replaced.size < course.swaps.size { fail Refused {} }
  if not course.swaps.is_empty() and usage.keys().any(key => not @entries[key.0].is_defined) {
    fail Refused {}
  }

  usage
}

// Returns the usage of every dish, in the menu's order.
pub fn Kitchen.usages(self, cooking: Cooking) -> List<Usage> {
  List.filled_by(@courses.size, dish => @usage(dish, cooking))
}

// Whether the program should accept the kitchen.
pub fn Kitchen.can_be_cooked(self) -> Bool {
  _ = @usages(:alone) catch _ { return false }
  true
}

fn Course.swap_of(self, item: Int) -> Swap? {
  @swaps.first_where(swap => swap.original.item == item)
}

// Returns the line as it's cooked for this course, in a base unit.
fn Kitchen.swapped(self, course: Course, written: Measured) -> Measured {
  line = @unbatched(written)
  swap = course.swap_of(written.item) else return line
  if swap.has_rate {
    ratio = @ratio(line, swap.original)
    return Measured { ..swap.replacement, number: swap.replacement.number * ratio }.in_base_unit()
  }

  if line.unit == "batch" { fail Refused {} }
  Measured { ..line, item: swap.replacement.item }
}

fn Kitchen.cook(
  self,
  dish: Int,
  cooking: Cooking,
  lines: [Measured],
  times: F64,
  depth: Int,
  edit usage: Usage,
  edit replaced: Set<Int>,
) {
  if depth > item_count { fail Refused {} }  // Only a loop goes this deep.
  for written in lines {
    line = @swapped(@courses[dish], written)
    if line.item != written.item { replaced.add(written.item) }
    for (_, stated) in @entries[line.item].extras() { @compare_extra(line, stated) }
    if line.item < ingredient_count {
      usage.get_or_insert((line.item, line.unit), 0.0) += line.number * times
    } else {
      measured_for = if cooking is :as_shared { @sharing(dish, line.item)[0] } else { dish }
      @cook(
        measured_for,
        cooking,
        @entries[line.item].lines,
        times * @batches(line),
        depth + 1,
        edit usage,
        edit replaced,
      )
    }
  }
}

// Returns the dishes that share this dish's step for a recipe, including itself, in the menu's
// order.
pub fn Kitchen.sharing(self, dish: Int, recipe: Int) -> List<Int> {
  var dishes = List<Int>()
  for at, other in @courses {
    if @calls_for(other, other.lines, recipe) and @comes_out_alike(recipe, @courses[dish], other) {
      dishes.push(at)
    }
  }

  dishes
}

fn Kitchen.calls_for(self, course: Course, lines: [Measured], item: Int) -> Bool {
  lines
    .map(written => @swapped(course, written).item)
    .any(used => used == item or @calls_for(course, @entries[used].lines, item))
}

fn Kitchen.comes_out_alike(self, item: Int, one: Course, other: Course) -> Bool {
  @entries[item].lines.all(written => {
    line = @swapped(one, written)
    other_line = @swapped(other, written)
    if line.item != other_line.item { return false }
    ratio = @ratio(line, other_line) catch _ { return false }
    (ratio - 1.0).abs() < 1e-12 and @comes_out_alike(line.item, one, other)
  })
}

// Returns the base unit that each of the lines is measured in for this dish.
pub fn Kitchen.measures(self, dish: Int, lines: [Measured]) -> List<Text> {
  course = @courses[dish]
  lines.map(written => {
    line = if course.swap_of(written.item) is none { written } else { @swapped(course, written) }
    line.in_base_unit().unit
  })
}

// Returns each line of the text that can't be cooked for want of a density, by its number and the
// item whose density it needs.
pub fn Kitchen.missing_densities(self) -> Set<(Int, Int)> {
  var found = Set<(Int, Int)>()
  for at, course in @courses {
    @find_missing_densities(course, "dish d{at}", course.lines, 0, edit found)
  }

  found
}

fn Kitchen.find_missing_densities(
  self,
  course: Course,
  heading: Str,
  lines: [Measured],
  depth: Int,
  edit found: Set<(Int, Int)>,
) {
  if lines.is_empty() or depth > item_count - ingredient_count { return }
  first_line = @line_below(heading)
  for at, written in lines {
    item = course.swap_of(written.item)?.replacement.item else written.item
    @find_missing_densities(course, "recipe x{item}", @entries[item].lines, depth + 1, edit found)
    {
      line = @swapped(course, written)
      if item >= ingredient_count { _ = @batches(line) }
    } catch refused {
      if refused.needs_density is some(needed) { found.add((first_line + at, needed)) }
    }

    for (field, stated) in @entries[item].extras() {
      @compare_extra(@swapped(course, written), stated) catch refused {
        if refused.needs_density == item { found.add((@line_of(field, item), item)) }
      }
    }
  }
}

fn Kitchen.line_of(self, field: Str, item: Int) -> Int {
  first = @line_below(if item < ingredient_count { "ingredient x{item}" } else { "recipe x{item}" })
  first
    + (@text().lines()[first - 1..].find_where(line => line.starts_with(field))
      else panic("no {field}"))
}

// Whether the kitchen could be cooked if everything in it had a density.
pub fn Kitchen.needs_only_densities(self) -> Bool {
  Kitchen {
    ..self,
    entries: @entries.map(entry => Entry { ..entry, density: 1.0 }),
  }.can_be_cooked()
}

// Returns each line of the text that brings an undefined name into a dish, by its number and that
// name's item.
pub fn Kitchen.undefined_names(self, dish: Int) -> Set<(Int, Int)> {
  var found = Set<(Int, Int)>()
  @find_undefined_names(dish, "dish d{dish}", @courses[dish].lines, 0, edit found)
  found
}

fn Kitchen.find_undefined_names(
  self,
  dish: Int,
  heading: Str,
  lines: [Measured],
  depth: Int,
  edit found: Set<(Int, Int)>,
) {
  if depth > item_count - ingredient_count { return }
  course = @courses[dish]
  for at, written in lines {
    swap_at = course.swaps.find_where(swap => swap.original.item == written.item)
    item = course.swap_of(written.item)?.replacement.item else written.item
    if @entries[item].is_defined {
      @find_undefined_names(dish, "recipe x{item}", @entries[item].lines, depth + 1, edit found)
    } else if swap_at is some(position) {
      // A dish's substitutions come after its lines and its guests.
      found.add((@line_below("dish d{dish}") + course.lines.size + 1 + position, item))
    } else {
      found.add((@line_below(heading) + at, item))
    }
  }
}

// Whether the kitchen could be cooked if everything in it had a heading.
pub fn Kitchen.needs_only_headings(self) -> Bool {
  Kitchen {
    ..self,
    entries: @entries.map(entry => Entry { ..entry, is_defined: true }),
  }.can_be_cooked()
}

// Returns each of a card's allergens, including "UNKNOWN", with the ingredients that it comes from.
pub fn Kitchen.allergens(self, usage: Usage) -> Map<Text, Set<Int>> {
  var found = Map<Text, Set<Int>>()
  for (item, _), _ in usage {
    for word in (@entries[item].allergens else "unknown").split_text(", ") {
      if word != "none" {
        found.get_or_insert(if word == "unknown" { "UNKNOWN" } else { word }, Set()).add(item)
      }
    }
  }

  found
}
