// Runs the real main on a simulated machine, and tests its command line and its streams. The tests
// of what it makes of its files are in command_tests/, with a file for each subject.
import server/scenarios { CommandResult, run_command, start_command }
import ./command_tests/files { example_office, lamp, refused_lamp }

// Runs `scene` on a new machine that has just these files, each given as its name and its text.
pub fn with_files(files: [(Str, [u8])], scene: fn()) {
  scenarios.run(main, autostart: false, files: files, scene)
}

// Runs the command once, with these texts in files named office, application and amendment.
// `--amend` is given if there's an amendment.
pub fn run_on(
  office: Str,
  application: Str,
  amendment: Str? = none,
  flags: Str = "",
) -> CommandResult {
  var files: List<(Str, [u8])> = [("office", office), ("application", application)]
  var arguments = "office application"
  if amendment is some(text) {
    files.push(("amendment", text))
    arguments = "--amend amendment {arguments}"
  }

  var result = CommandResult {}
  with_files(files, () => { result = run_command("{flags} {arguments}") })
  result
}

// Expects that a run succeeded, and returns the last word of each line, such as its amount.
pub fn figures(result: CommandResult) -> Text {
  expect result.exit_code == 0 and result.stderr == ""
  result.stdout.lines().filter_map(line => line.words().last()).join(" ")
}

pub fn failure(exit_code: u8, message: Str) -> CommandResult {
  CommandResult { exit_code, stderr: "claim-fees: {message}\n" }
}

test "a missing file or argument exits with 2" with scenarios {
  with_files([("office", example_office)], () => {
    expect run_command("office x") == failure(2, `"x": no such file or folder`)
    expect run_command("office").exit_code == 2
  })
}

test "--savings prints nothing when there's no quote" with scenarios {
  expect run_on(example_office, refused_lamp, flags: "--savings")
    == failure(1, "claim 6 refers to itself")
  with_files([("office", example_office)], () => {
    expect run_command("--savings office x") == failure(2, `"x": no such file or folder`)
  })
}

test "--amend can be given only once, however it's written" with scenarios {
  files: List<(Str, [u8])> = [
    ("office", example_office),
    ("application", each(lamp, refused_lamp)),
    ("first", `{"cancel": [7]}`),
    ("second", `{"cancel": [6]}`),
  ]

  arguments = each(
    "--amend first --amend second office application",
    "--amend first --amend first office application",
    "--amend=first office --savings application --amend=second",
    "--amend missing --amend first --amend=second office application",
  )

  with_files(files, () => {
    expect run_command(arguments) == failure(2, "--amend was given twice (see --help)")
  })
}

test "a reader that goes away ends the command with 141" with scenarios {
  with_files([("office", example_office), ("application", lamp)], () => {
    process = start_command("office application")
    process.close_output()
    expect process.wait_for_exit(1m) == 141
  })
}
