// These tests run the real main on a simulated machine.
import server/scenarios { CommandResult, run_command, start_command, write_file }

const recipes = """
  ingredient butter
    allergens: milk
  ingredient flour
    allergens: wheat

  recipe roux
    yield: 200 g
    100 g butter
    100 g flour
  """

const menu = """
  dish Gravy
    guests: 30
    10 g roux
  """

fn with_tool(scene: fn()) {
  scenarios.run(main, autostart: false, files: [("recipes", recipes), ("menu", menu)], scene)
}

fn stopped(exit_code: u8, message: Str) -> CommandResult {
  CommandResult { exit_code, stderr: "banquet: {message}\n" }
}

const cards = """
  ALLERGEN CARDS
  ==============

  Gravy
    Allergens:
      milk   in butter
      wheat  in flour
    Ingredients: butter, flour

  """

test "the files can come in any order" with scenarios {
  arguments = each("recipes menu", "menu recipes")
  with_tool(() => {
    expect run_command(arguments) == CommandResult { stdout: cards }
  })
}

test "a name that isn't defined gets a warning, and unknown allergens" with scenarios {
  with_tool(() => {
    run = run_command("menu")
    expect run.exit_code == 0 and run.stdout.contains("UNKNOWN  may be in roux")
    expect run.stderr
      == "banquet: warning: menu:3: \"roux\" isn't defined, so it's taken as an "
        + "ingredient with unknown allergens\n"
  })
}

test "a mistake stops the command with nothing printed" with scenarios {
  with_tool(() => {
    write_file("more", "\nrecipe roux\n1 g lard")
    expect run_command("recipes menu more")
      == stopped(1, "more:2: \"roux\" is already defined at recipes:6")
    expect run_command("recipes")
      == stopped(1, "these files have no dish, so there's nothing to make")
    expect run_command("recipes x") == stopped(2, "\"x\": no such file or folder")
    expect run_command("").exit_code == 2
  })
}

test "a reader that goes away ends the tool with 141" with scenarios {
  with_tool(() => {
    process = start_command("recipes menu")
    process.close_output()
    expect process.wait_for_exit(1m) == 141
  })
}
