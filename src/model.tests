// Random kitchens, and a slow, plain model of what goes into their dishes. It calls none of the
// program's code, shares nothing between dishes, and works in floats.
import random { Rng }

// Items are numbered, and named x0, x1 and so on. The first few are ingredients.
pub const ingredient_count = 5
const item_count = 9

pub data Measured { item: Int, number: F64, unit: Text }

// An ingredient has `allergens` and no lines, and a recipe has lines and a yield.
pub data Entry {
  allergens: Text? = none,
  density: F64?,
  yield: Measured? = none,
  lines: List<Measured> = [],
}

pub data Swap { original: Measured, replacement: Measured, has_rate: Bool }
pub data Course { guests: Int, lines: List<Measured>, swaps: List<Swap> }
pub data Kitchen { entries: List<Entry>, courses: List<Course> }
pub data Refused {}

// How many grams or milliliters of each ingredient, by its number and "g" or "ml".
pub type Usage = Map<(Int, Text), F64>

fn random_measured(edit rng: Rng, item: Int) -> Measured {
  Measured {
    item,
    number: F64(1 + rng.below(40)) / 4.0,
    unit: if rng.below(3) == 0 { "ml" } else { "g" },
  }
}

fn random_lines(edit rng: Rng, from: Int, to: Int) -> List<Measured> {
  var lines = List<Measured>()
  for _ in 0..=rng.below(3) {
    item = from + rng.below(to - from)
    var line = random_measured(edit rng, item)
    if item >= ingredient_count and rng.below(5) == 0 { line.unit = "batch" }
    lines.push(line)
  }

  lines
}

pub fn random_kitchen(seed: u64) -> Kitchen {
  var rng = random.new(seed), kitchen = Kitchen { entries: [], courses: [] }
  allergens: List<Text?> = [none, "none", "milk", "milk, egg", "soy", "egg, unknown"]
  for item in 0..item_count {
    density: F64? = if rng.below(8) == 0 { none } else { F64(2 + rng.below(5)) / 4.0 }
    kitchen.entries.push(
      if item < ingredient_count {
        Entry { allergens: allergens[rng.below(allergens.size)], density }
      } else {
        Entry {
          density,
          yield: random_measured(edit rng, item),
          lines: random_lines(edit rng, 0, item),
        }
      }
    )
  }

  for _ in 0..=rng.below(3) {
    lines = random_lines(edit rng, ingredient_count - 1, item_count)
    var course = Course { guests: 1 + rng.below(200), lines, swaps: [] }
    for _ in 0..rng.below(3) {
      // This walks down from the plate, so that most substitutions change something.
      var below = lines[rng.below(lines.size)].item
      while below >= ingredient_count and rng.below(4) > 0 {
        below = kitchen.entries[below].lines[rng.below(kitchen.entries[below].lines.size)].item
      }

      other = rng.below(item_count)
      original = random_measured(edit rng, below)
      replacement = random_measured(edit rng, other)
      course.swaps.push(Swap { original, replacement, has_rate: rng.below(2) == 0 })
    }

    kitchen.courses.push(course)
  }

  kitchen
}

fn Measured.text(self) -> Text { "{@number} {@unit} x{@item}" }

pub fn Kitchen.text(self) -> Text {
  var text = ""
  for at, course in @courses {
    text.add("dish d{at}\nguests: {course.guests}\n")
    for line in course.lines { text.add("{line.text()}\n") }
    for swap in course.swaps {
      text.add(
        if swap.has_rate {
          "replace: {swap.original.text()} -> {swap.replacement.text()}\n"
        } else {
          "replace: x{swap.original.item} -> x{swap.replacement.item}\n"
        }
      )
    }
  }

  for item, entry in @entries {
    text.add(if item < ingredient_count { "ingredient x{item}\n" } else { "recipe x{item}\n" })
    if entry.allergens is some(allergens) { text.add("allergens: {allergens}\n") }
    if entry.density is some(density) { text.add("density: {density} g/ml\n") }
    if entry.yield is some(yield) { text.add("yield: {yield.number} {yield.unit}\n") }
    for line in entry.lines { text.add("{line.text()}\n") }
  }

  text
}

fn Kitchen.yield(self, item: Int) -> Measured { @entries[item].yield else panic("not a recipe") }

fn Kitchen.unbatched(self, line: Measured) -> Measured {
  if line.unit != "batch" { return line }
  Measured { ..@yield(line.item), number: line.number * @yield(line.item).number }
}

pub fn Kitchen.number_in(self, line: Measured, unit: Str) -> F64 {
  plain = @unbatched(line)
  if plain.unit == unit { return plain.number }
  density = @entries[line.item].density else fail Refused {}
  if unit == "g" { plain.number * density } else { plain.number / density }
}

pub fn Kitchen.batches(self, line: Measured) -> F64 {
  @number_in(line, @yield(line.item).unit) / @yield(line.item).number
}

// Returns all that goes into a course, or fails if the program should stop.
pub fn Kitchen.usage(self, course: Course) -> Usage {
  for swap in course.swaps {
    if course.swaps.count(other => other.original.item == swap.original.item) > 1 {
      fail Refused {}
    }

    if course.swaps.any(other => other.original.item == swap.replacement.item) { fail Refused {} }
  }

  var usage = Map<(Int, Text), F64>(), replaced = Set<Int>()
  @cook(course, course.lines, F64(course.guests), 0, edit usage, edit replaced)
  if replaced.size < course.swaps.size { fail Refused {} }
  usage
}

fn Kitchen.cook(
  self,
  course: Course,
  lines: [Measured],
  times: F64,
  depth: Int,
  edit usage: Usage,
  edit replaced: Set<Int>,
) {
  if depth > item_count { fail Refused {} }  // Only a loop goes this deep.
  for written in lines {
    var line = @unbatched(written)
    if course.swaps.first_where(swap => swap.original.item == written.item) is some(swap) {
      replaced.add(written.item)
      line = if swap.has_rate {
        multiple = @number_in(line, swap.original.unit) / swap.original.number
        Measured { ..swap.replacement, number: swap.replacement.number * multiple }
      } else {
        Measured { ..line, item: swap.replacement.item }
      }
    }

    if line.item < ingredient_count {
      usage.get_or_insert((line.item, line.unit), 0.0) += line.number * times
    } else {
      @cook(
        course,
        @entries[line.item].lines,
        times * @batches(line),
        depth + 1,
        edit usage,
        edit replaced,
      )
    }
  }
}

// Returns the allergens for a card, with "UNKNOWN" if any are unknown.
pub fn Kitchen.allergens(self, usage: Usage) -> Set<Text> {
  var found = Set<Text>()
  for (item, _), _ in usage {
    for word in (@entries[item].allergens else "unknown").split_text(", ") {
      if word != "none" {
        found.add(if word == "unknown" { "UNKNOWN" } else { word })
      }
    }
  }

  found
}
