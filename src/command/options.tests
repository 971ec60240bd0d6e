// The files that the command is given, its options and its exit codes.
import server/scenarios { CommandResult, start_command }
import ../main { File, expect_printed, gravy, pantry, roux, run, with_files }

const recipes: File = ("recipes", roux)
const menu: File = ("menu", gravy)

const sheets = """
  PULL LIST
  =========

    150 g  butter
    150 g  flour

  PREP, IN ORDER
  ==============

  Step 1: roux
    For: Gravy
    Make: 300 g (1.5 batches)
      150 g  butter
      150 g  flour

  PLATING
  =======

  Gravy: 30 guests
    per guest  in all
         10 g   300 g  roux, from step 1

  """

const cards = """
  ALLERGEN CARDS
  ==============

  Gravy
    Allergens:
      milk   in butter
      wheat  in flour
    Ingredients: butter, flour

  """

const example_recipes: [u8] = embed "../../example/recipes.txt"
const example_menu: [u8] = embed "../../example/menu.txt"
const example_output: [u8] = embed "../../example/output.txt"

test "the files can come in any order" with scenarios {
  output = "{sheets}\n{cards}"
  expect_printed([pantry, recipes, menu], "", output)
  expect_printed([menu, recipes, pantry], "", output)
}

test "the example prints its output, with a version of each recipe for the dish without butter"
    with scenarios {
  expect_printed(
    [("recipes", example_recipes.utf8_lossy()), ("menu", example_menu.utf8_lossy())],
    "",
    example_output.utf8_lossy(),
  )
}

const readme: [u8] = embed "../../README.md"
const example_gravy: [u8] = embed "../../example/gravy.txt"

// Returns the text as a block of README.md shows it.
fn as_block(text: Str) -> Text {
  "\n\n{text.lines().map(line => if line.is_empty() { "\n" } else { "    {line}\n" }).join("")}\n"
}

test "README.md shows its example, and what that prints" with scenarios {
  kitchen = example_gravy.utf8_lossy()
  outcome = run([("gravy", kitchen)], "")
  expect outcome.exit_code == 0 and outcome.stderr == ""
  expect readme.contains(as_block(kitchen)) and readme.contains(as_block(outcome.stdout))
}

test "options choose what's printed, and in which units" with scenarios {
  files = [pantry, recipes, menu]
  expect_printed(files, "--only sheets", sheets)
  expect_printed(files, "--only cards", cards)
  expect run(files, "--units us").stdout.contains("Make: 10.58 oz (1.5 batches)")
}

test "a file that's missing, or none at all, ends the tool with 2" with scenarios {
  expect run([recipes], "x")
    == CommandResult { exit_code: 2, stderr: "banquet: \"x\": no such file or folder\n" }
  expect run([], "").exit_code == 2
}

test "a reader that goes away ends the tool with 141" with scenarios {
  with_files([pantry, recipes, menu], () => {
    process = start_command("pantry recipes menu")
    process.close_output()
    expect process.wait_for_exit(1m) == 141
  })
}

test "a missing file stops the command, even if the others make a whole menu" with scenarios {
  expect run([("kitchen", "ingredient rice; dish Rice; guests: 2; 80 g rice")], "missing.txt")
    == CommandResult { exit_code: 2, stderr: "banquet: \"missing.txt\": no such file or folder\n" }
}
