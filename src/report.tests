// Cooks from the printed text, as a kitchen would, and compares the result with the model's.
import ./helpers { book_of }
import ./model { Kitchen, Measured, Usage }
import ./printout { Printout, Row, StepSheet, is_near, measured, number, numbered }

fn is_at_most(found: F64, limit: F64) -> Bool { found <= limit or is_near(found, limit, 1) }

// The longest path reads a row of the plate, and then two numbers at each of four steps.
const roundings_on_a_path = 9

fn cook(kitchen: Kitchen, steps: [StepSheet], rows: [Row], share: F64, edit usage: Usage) {
  for Row { measured: line, step, .. } in rows {
    if step is some(at) {
      // Only the steps before this one are passed on, so a row can't draw on a later step.
      expect steps[at].recipe == line.item
      cook(
        kitchen,
        steps[..at],
        steps[at].rows,
        share * kitchen.batches(line) / steps[at].batches,
        edit usage,
      )
    } else {
      usage.get_or_insert((line.item, line.unit), 0.0) += line.number * share
    }
  }
}

fn expect_same(found: Usage, expected: Usage, roundings: Int) {
  expect Set.of(found.keys()) == Set.of(expected.keys())
  for key, amount in expected { expect is_near(found.get(key) else 0.0, amount, roundings) }
}

fn all_rows(sheets: Printout) -> List<Row> {
  sheets.steps.flat_map(step => step.rows) + sheets.plates.flat_map(plate => plate.rows)
}

fn expect_no_shortage_or_waste(kitchen: Kitchen, sheets: Printout) {
  rows = all_rows(sheets)
  for at, step in sheets.steps {
    drawn = rows.filter(row => row.step == at).map(row => kitchen.batches(row.measured)).sum()
    expect is_near(drawn + step.left_over, step.used_on_hand + step.batches, 2)
    expect is_near(step.used_on_hand, min(drawn, on_hand_for(kitchen, step)), 2)
    if step.batches > 0.0 {
      expect is_near(step.used_on_hand, on_hand_for(kitchen, step), 1)
      expect_limits_met(kitchen, step)
    }
  }
}

// What's on hand was made without substitutions.
fn on_hand_for(kitchen: Kitchen, step: StepSheet) -> F64 {
  if not changes_in(step.title).is_empty() { return 0.0 }
  recipe = kitchen.entries[step.recipe]
  recipe.on_hand.map(stated => kitchen.batches(stated)) else 0.0
}

fn expect_limits_met(kitchen: Kitchen, step: StepSheet) {
  recipe = kitchen.entries[step.recipe]
  minimum = recipe.minimum.map(stated => kitchen.batches(stated)) else 0.0
  multiple = recipe.multiple.map(stated => kitchen.batches(stated)) else 0.0
  expect is_at_most(minimum, step.batches)
  if multiple > 0.0 {
    expect is_near(step.batches, (step.batches / multiple).round() * multiple, 1)
  }

  // Any less would run short, or miss the minimum.
  expect is_at_most(step.left_over, multiple) or is_at_most(step.batches, minimum + multiple)
}

// Returns all that goes into the steps' leftovers.
fn cook_leftovers(kitchen: Kitchen, steps: [StepSheet]) -> Usage {
  var usage = Map<(Int, Text), F64>()
  for step in steps {
    if step.left_over > 0.0 {
      cook(kitchen, steps, step.rows, step.left_over / step.batches, edit usage)
    }
  }

  usage
}

// Checks a row such as "60 each x1 (2 packs, 19 each left over)".
fn expect_packs(kitchen: Kitchen, line: Str, usages: [Usage], roundings: Int) {
  [digits, unit, name, count_text, noun, ..] = line.words().list() else panic("too short: {line}")
  item = numbered(name)
  pack = kitchen.entries[item].pack?.in_base_unit() else panic("no pack: {line}")
  count = number(count_text.trim_prefix("("))
  pulled = measured(item, digits, unit)
  expect count == count.round() and noun.starts_with("packs") == (count > 1.0)
  expect pulled.unit == pack.unit and is_near(pulled.number, count * pack.number, 1)

  var total = 0.0
  for usage in usages {
    for (used, base), size in usage {
      if used == item {
        total += kitchen.number_in(Measured { item, number: size, unit: base }, pack.unit)
      }
    }
  }

  expect total > 0.0
  if line.strip_suffix(" left over)")?.words().list() is some([.., number_left, unit_left]) {
    extra = measured(item, number_left, unit_left)
    expect extra.unit == pack.unit and extra.number > 0.0 and is_at_most(extra.number, pack.number)
    total += extra.number
  }

  expect is_near(total, count * pack.number, roundings)
}

fn expect_pull_list(kitchen: Kitchen, lines: [Text], usages: [Usage], roundings: Int) {
  var packed = Set<Int>()
  var expected = Map<(Int, Text), F64>(), found = Map<(Int, Text), F64>()
  for usage in usages {
    for (item, unit), number in usage {
      if kitchen.entries[item].pack is not none {
        packed.add(item)
        continue
      }

      is_weighed = unit == "ml"
        and kitchen.entries[item].density is not none
        and usages.any(other => other.has((item, "g")))
      listed: Text = if is_weighed { "g" } else { unit }
      expected.get_or_insert((item, listed), 0.0) += kitchen.number_in(
        Measured { item, number, unit },
        listed,
      )
    }
  }

  for line in lines {
    words = line.words().list()
    if line.ends_with(")") {
      expect packed.has(numbered(words[2]))
      _ = packed.swap_remove(numbered(words[2]))
      expect_packs(kitchen, line, usages, roundings)
      continue
    }

    for amount in words.chunks(3) {
      total = measured(numbered(words[words.size - 1]), amount[0], amount[1])
      expect not found.has((total.item, total.unit))
      found[(total.item, total.unit)] = total.number
    }
  }

  expect packed.is_empty()
  expect_same(found, expected, roundings)
}

// Whether the rows draw on a step, either themselves or through other steps.
fn draws_on(steps: [StepSheet], rows: [Row], step: Int) -> Bool {
  rows.any(row => row.step is some(at) and (at == step or draws_on(steps, steps[at].rows, step)))
}

fn expect_dishes_named(sheets: Printout) {
  Printout { steps, plates, .. } = sheets
  for at, step in steps {
    var served = List<Text>()
    for dish, plate in plates {
      if draws_on(steps, plate.rows, at) { served.push("d{dish}") }
    }

    expect step.dishes == served
  }
}

fn expect_shared_when_alike(kitchen: Kitchen, sheets: Printout) {
  Printout { steps, plates, .. } = sheets
  for at, plate in plates {
    expect units_of(plate.rows) == kitchen.measures(at, kitchen.courses[at].lines)
  }

  for step in steps {
    dishes = step.dishes.map(name => numbered(name.trim_prefix("d")))
    expect dishes == kitchen.sharing(dishes[0], step.recipe)
    expect units_of(step.rows) == kitchen.measures(dishes[0], kitchen.entries[step.recipe].lines)
  }
}

fn units_of(rows: [Row]) -> List<Text> { rows.map(row => row.measured.unit) }

fn changes_in(title: Str) -> List<Text> {
  inside = title.cut('[').1 else return []
  inside.trim_suffix("]").split_text("; ").map(change => "{change}")
}

// Checks that each row names its step's version of a recipe, and what it stands in for. Returns all
// the substitutions that affect the rows.
fn expect_labels(steps: [StepSheet], rows: [Row], lines: [Measured]) -> Set<Text> {
  expect rows.size == lines.size
  var changes = Set<Text>()
  for at, Row { measured: used, step, label } in rows {
    var expected = "x{used.item}"
    if step is some(supplier) {
      expected = "{steps[supplier].title}, from step {supplier + 1}"
      changes.extend(changes_in(steps[supplier].title))
    }

    if used.item != lines[at].item {
      expected.add(" (in place of x{lines[at].item})")
      changes.add("x{used.item} for x{lines[at].item}")
    }

    expect label == expected
  }

  changes
}

fn expect_substitutions_marked(kitchen: Kitchen, sheets: Printout) {
  Printout { steps, plates, .. } = sheets
  for at, plate in plates {
    _ = expect_labels(steps, plate.rows, kitchen.courses[at].lines)
  }

  for step in steps {
    recipe = kitchen.entries[step.recipe]
    changes = expect_labels(steps, step.rows, recipe.lines)
    expect changes_in(step.title).sorted() == changes.keys().sorted()
  }
}

fn item_names(items: Set<Int>) -> Text { items.map(item => "x{item}").sorted().join(", ") }

// Compares every word of a card, but not the spaces between them.
fn expect_card(kitchen: Kitchen, lines: [Text], dish: Int, usage: Usage) {
  allergens = kitchen.allergens(usage)
  var expected: List<Text> = ["d{dish}"]
  expected.push(if allergens.is_empty() { "Allergens: none" } else { "Allergens:" })
  for allergen in ["egg", "milk", "soy"] {
    if allergens.get(allergen) is some(items) { expected.push("{allergen} in {item_names(items)}") }
  }

  if allergens.get("UNKNOWN") is some(items) {
    expected.push("UNKNOWN may be in {item_names(items)}")
  }

  expected.push("Ingredients: {item_names(Set.of(usage.keys().map(key => key.0)))}")
  expect lines.map(line => line.words().list().join(" ")) == expected
}

fn expect_units(output: Str, units: System) {
  foreign: List<Text> = match units {
    :metric => ["lb", "oz", "gal", "qt", "cup", "cups", "tbsp", "tsp"]
    :us => ["kg", "g", "l", "ml"]
  }

  expect output.words().first_where(word => foreign.has(word)) is none
}

fn expect_warnings(kitchen: Kitchen, usages: [Usage]) {
  used = Set.of(usages.flat_map(usage => usage.keys().map(key => key.0)))
  undefined = used.keys().filter(item => not kitchen.entries[item].is_defined)
  named = warnings(book_of(kitchen.text())).map(warning => "{warning.message.cut(' ').0}")
  expect named.sorted() == undefined.sorted().map(item => "\"x{item}\"")
}

fn printed(kitchen: Kitchen, units: System) -> Text {
  written(book_of(kitchen.text()), units, none)
}

fn expect_undefined_name(kitchen: Kitchen, problem: Problem) {
  quoted = problem.message.split('"').list()
  item = numbered(quoted[1])
  dish = numbered(quoted[3].trim_prefix("d"))
  expect not kitchen.courses[dish].swaps.is_empty()
  expect kitchen.undefined_names(dish).has((problem.place.line, item))
}

fn expect_refusal(kitchen: Kitchen, units: System) {
  expect printed(kitchen, units) fails Problem { .. }
  _ = printed(kitchen, units) catch problem {
    blames_density = problem.message.contains("no density is stated")
    if kitchen.needs_only_densities() { expect blames_density }
    if blames_density {
      item = numbered(problem.message.split('"').list()[1])
      expect kitchen.missing_densities().has((problem.place.line, item))
    }

    blames_name = problem.message.contains("isn't defined")
    if kitchen.needs_only_headings() { expect blames_name }
    if blames_name { expect_undefined_name(kitchen, problem) }
  }
}

// Returns none if the kitchen is one that has to be refused.
fn printout_or_refusal(kitchen: Kitchen, units: System) -> Printout? {
  if not kitchen.can_be_cooked() {
    expect_refusal(kitchen, units)
    return none
  }

  sheets = Printout(kitchen, printed(kitchen, units))
  expect_units(sheets.text, units)
  sheets
}

// Returns the sheets that it checked, or none if the kitchen has to be refused.
fn check_kitchen(kitchen: Kitchen, units: System) -> Printout? {
  sheets = try printout_or_refusal(kitchen, units)
  usages = kitchen.usages(:as_shared)
  expect_shared_when_alike(kitchen, sheets)
  for at, expected in usages {
    var cooked = Map<(Int, Text), F64>()
    cook(kitchen, sheets.steps, sheets.plates[at].rows, 1.0, edit cooked)
    expect_same(cooked, expected, roundings_on_a_path)
    expect_card(kitchen, sheets.cards[at], at, expected)
  }

  expect_no_shortage_or_waste(kitchen, sheets)

  // Only the leftovers are worked out from printed numbers.
  leftovers = cook_leftovers(kitchen, sheets.steps)
  roundings = if leftovers.is_empty() { 1 } else { 1 + roundings_on_a_path }
  expect_pull_list(kitchen, sheets.pull_list, usages + [leftovers], roundings)
  expect_dishes_named(sheets)
  expect_substitutions_marked(kitchen, sheets)
  expect_warnings(kitchen, usages)
  sheets
}

test "cooking from the sheets gives each dish what it would have had alone" {
  units = each(System.all)
  var accepted = 0, with_substitutions = 0, long_menus = 0, short_of_a_density = 0
  var short_of_a_heading = 0
  for seed in 0..2000 {
    kitchen = model.random_kitchen(u64(seed))
    if check_kitchen(kitchen, units) is not none {
      accepted += 1
      if kitchen.courses.size > 3 { long_menus += 1 }
      if kitchen.courses.size > 1 and kitchen.courses.any(course => not course.swaps.is_empty()) {
        with_substitutions += 1
      }
    } else if kitchen.needs_only_densities() {
      short_of_a_density += 1
    } else if kitchen.needs_only_headings() {
      short_of_a_heading += 1
    }
  }

  // The test would show little if nearly every kitchen were refused, or none.
  expect 400 < accepted < 1100 and with_substitutions > 150 and long_menus > 50
  expect short_of_a_density > 30 and short_of_a_heading > 30
}

test "any other kitchen agrees with the model too" (seed: u64, units: System) {
  _ = check_kitchen(model.random_kitchen(seed), units)
}

// Whether the step is shared by dishes that measure some line differently.
fn is_shared_across_measures(kitchen: Kitchen, step: StepSheet) -> Bool {
  lines = kitchen.entries[step.recipe].lines
  step.dishes.any(
    name => kitchen.measures(numbered(name.trim_prefix("d")), lines) != units_of(step.rows)
  )
}

fn is_replaced_by_recipe(row: Row) -> Bool { row.step is not none and row.label.ends_with(")") }

test "dishes share a step whenever it comes out the same, and never otherwise" {
  var shared = List<StepSheet>()
  for seed in 0..6000 {
    kitchen = model.random_kitchen_with_extras(u64(seed))
    if kitchen.courses.all(course => course.swaps.is_empty()) { continue }
    if not kitchen.can_be_cooked() { continue }
    for variant in 0..4 {
      twins = kitchen.with_twins(u64(4 * seed + variant))
      sheets = check_kitchen(twins, :metric) else continue
      shared.extend(sheets.steps.filter(step => is_shared_across_measures(twins, step)))
    }
  }

  // The test would show little if few of the twins came out the same, or none by way of a yield.
  expect shared.size > 200 and shared.count(step => step.rows.any(is_replaced_by_recipe)) > 30
}

test "any kitchen with twin dishes agrees with the model" (seed: u64, units: System) {
  _ = check_kitchen(model.random_kitchen_with_extras(seed).with_twins(seed), units)
}

// The lines that say which steps there are, and who they're for.
fn step_headings(output: Str) -> List<Str> {
  output.lines().filter(line => line.starts_with("Step ") or line.starts_with("  For: "))
}

test "spare plates, minimums, multiples and packs add just what they force" {
  units = each(System.all)
  var raised = 0, packed = 0, refused = 0
  for seed in 0..2000 {
    kitchen = model.random_kitchen_with_extras(u64(seed))
    plain = printed(model.random_kitchen(u64(seed)), units) catch _ { continue }
    if check_kitchen(kitchen, units)?.text is some(output) {
      expect step_headings(output) == step_headings(plain)
      if output.contains("Left over:") { raised += 1 }
      if output.contains(" pack") { packed += 1 }
    } else {
      refused += 1
    }
  }

  expect raised > 150 and packed > 150 and refused > 100
}

test "any kitchen with extras agrees with the model" (seed: u64, units: System) {
  _ = check_kitchen(model.random_kitchen_with_extras(seed), units)
}

// Checks that a step makes the same food as it did with nothing on hand.
fn expect_same_recipe(step: StepSheet, plain: StepSheet) {
  expect step.rows.map(row => row.label) == plain.rows.map(row => row.label)
  for at, Row { measured: line, .. } in step.rows {
    expect line.unit == plain.rows[at].measured.unit
    expect is_near(line.number / step.batches, plain.rows[at].measured.number / plain.batches, 4)
  }
}

// Returns what the sheets' own rows take from stores.
fn taken_from_stores(sheets: Printout) -> Usage {
  var usage = Map<(Int, Text), F64>()
  for Row { measured: line, step, .. } in all_rows(sheets) {
    if step is none {
      usage.get_or_insert((line.item, line.unit), 0.0) += line.number
    }
  }

  usage
}

// Puts some recipes on hand, and compares the sheets with those that the tests above check. Returns
// the steps, or none if the kitchen has to be refused.
fn check_stocked_kitchen(seed: u64, units: System) -> List<StepSheet>? {
  bare = model.random_kitchen_with_extras(seed)
  kitchen = bare.stocked(seed)
  sheets = try printout_or_refusal(kitchen, units)
  plain = Printout(bare, printed(bare, units))
  expect step_headings(sheets.text) == step_headings(plain.text)
  expect sheets.text.cut_text("PLATING").1 == plain.text.cut_text("PLATING").1

  steps = sheets.steps
  for at, step in steps {
    if step.batches > 0.0 { expect_same_recipe(step, plain.steps[at]) }
  }

  for item in Set.of(steps.map(step => step.recipe)) {
    used = steps.filter(step => step.recipe == item).map(step => step.used_on_hand).sum()
    expect is_at_most(
      used,
      kitchen.entries[item].on_hand.map(stated => kitchen.batches(stated)) else 0.0,
    )
  }

  expect_no_shortage_or_waste(kitchen, sheets)

  taken = taken_from_stores(sheets)
  expect sheets.text.starts_with("PULL LIST") == not taken.is_empty()
  expect_pull_list(kitchen, sheets.pull_list, [taken], 2)
  steps
}

test "what's on hand is used first, and the sheets cover only the rest" {
  units = each(System.all)
  var steps = List<StepSheet>(), in_two_versions = 0
  for seed in 0..2000 {
    found = check_stocked_kitchen(u64(seed), units) else continue
    steps.extend(found)
    if found.any(
      step => step.used_on_hand > 0.0 and found.count(other => other.recipe == step.recipe) > 1
    ) {
      in_two_versions += 1
    }
  }

  topped_up = steps.count(step => step.used_on_hand > 0.0 and step.batches > 0.0)
  covered = steps.count(step => step.used_on_hand > 0.0 and step.batches == 0.0)
  idle = steps.count(step => step.used_on_hand == 0.0 and step.batches == 0.0)
  expect topped_up > 200 and covered > 100 and idle > 15 and in_two_versions > 15
}

test "any kitchen with recipes on hand passes those checks" (seed: u64, units: System) {
  _ = check_stocked_kitchen(seed, units)
}
