// Runs the real main on a simulated machine. The tests that do so are in command/, with a file for
// each subject.
import server/scenarios { CommandResult, run_command, write_file }
import ./helpers { as_lines }

// A file's name and its text, in which "; " also ends a line.
pub type File = (Str, Str)

pub const pantry: File = (
  "pantry",
  """
    ingredient bones
      allergens: none
    ingredient butter
      allergens: milk
    ingredient celery
      allergens: celery
    ingredient flour
      allergens: wheat
    ingredient oil
      allergens: none
    ingredient water
      allergens: none
    """,
)

pub const roux = "recipe roux; yield: 200 g; 100 g butter; 100 g flour"
pub const gravy = "dish Gravy; guests: 30; 10 g roux"

pub const dairy_free_pie =
  "dish Pie, no dairy; guests: 10; 20 g roux; 5 g butter; replace: butter -> oil"

pub fn with_files(files: [File], scene: fn()) {
  scenarios.run(main, autostart: false, () => {
    for (name, text) in files { write_file(name, as_lines(text)) }
    scene()
  })
}

// Runs the command on the files, in their order.
pub fn run(files: [File], options: Str) -> CommandResult {
  var outcome = CommandResult {}
  with_files(files, () => {
    outcome = run_command("{files.map(file => file.0).join(" ")} {options}")
  })

  outcome
}

pub fn expect_printed(files: [File], options: Str, output: Str, warnings: Str = "") {
  expect run(files, options) == CommandResult { stdout: output, stderr: warnings }
}

// The command has to refuse the files and print nothing, whatever it's asked for.
pub fn expect_refused(files: [File], message: Str, warnings: Str = "") {
  options = each("", "--only cards", "--only sheets", "--units us")
  expect run(files, options)
    == CommandResult { exit_code: 1, stderr: "{warnings}banquet: {message}\n" }
}
