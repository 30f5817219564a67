// These tests run the real main on a simulated machine.
import server/scenarios { CommandResult, run_command, start_command, write_file }

const office: Str = embed "../examples/office.json"
const lamp: Str = embed "../examples/lamp.json"

const lamp_bill = """
  Claims                            7
  Independent claims                3
  Claims with alternatives          1
  Chargeable claims                 9
  Pages                           101

  Filing fee                   300.00
  Excess claims                400.00
  Excess independent claims    500.00
  Alternatives fee             800.00
  Size fee                     400.00
  Late fee                     390.00
  Less discount (60%)        1,674.00
  Total                      1,116.00

  """

fn with_examples(scene: fn()) {
  scenarios.run(main, autostart: false, files: [("office", office), ("lamp", lamp)], scene)
}

// Runs the command with one piece of text replaced in whichever example has it.
fn run_changed(from: Str, to: Str) -> CommandResult {
  write_file("office", office.replace(from, to))
  write_file("lamp", lamp.replace(from, to))
  run_command("office lamp")
}

fn failure(exit_code: u8, message: Str) -> CommandResult {
  CommandResult { exit_code, stderr: "claim-fees: {message}\n" }
}

test "the bill is printed" with scenarios {
  with_examples(() => {
    expect run_command("office lamp") == CommandResult { stdout: lamp_bill }
  })
}

const lamp_savings = """
  Claim  Counts as   Saves  By dropping
      1          1  748.00  1-4
      2          1  528.00  2-4
      3          2  528.00  3-4
      4          2   88.00  4
      5          1  308.00  5-6
      6          1   44.00  6
      7          1  264.00  7

  """

test "--savings adds a row for each claim" with scenarios {
  with_examples(() => {
    expect run_command("--savings office lamp")
      == CommandResult { stdout: "{lamp_bill}\n{lamp_savings}" }
  })
}

test "refused claims exit with 1, and get no bill" with scenarios {
  with_examples(() => {
    expect run_changed("[5]", "[6]") == failure(1, "claim 6 refers to itself")
    expect run_changed("[5]", "[7]") == failure(1, "claim 6 refers to claim 7, which comes later")
    expect run_changed("[5]", "[8]") == failure(1, "claim 6 refers to claim 8, which is missing")
    expect run_changed(`"number": 7`, `"number": 6`)
      == failure(1, "claim 6 is listed twice or out of order")
  })
}

test "--savings prints nothing when there's no quote" with scenarios {
  with_examples(() => {
    write_file("lamp", lamp.replace("[5]", "[6]"))
    expect run_command("--savings office lamp") == failure(1, "claim 6 refers to itself")
    expect run_command("--savings office x") == failure(2, `"x": no such file or folder`)
  })
}

test "a value that's out of range exits with 2, and says where it is" with scenarios {
  with_examples(() => {
    expect run_changed(`["small", "micro"]`, "[]")
      == failure(2, `lamp: "applicants": needs at least one applicant`)
    expect run_changed(`"drawings": 7`, `"drawings": -7`)
      == failure(2, `lamp: "pages.drawings": must be at least 0, and not too large`)
    expect run_changed(`"number": 1`, `"number": 0`)
      == failure(2, `lamp: "claims[0].number": must be at least 1`)
    expect run_changed(": 60", ": 101")
      == failure(2, `office: "discounts.small": must be at most 100`)
    expect run_changed(": 300", ": -1") == failure(2, `office: "filing": must be at least 0`)
    expect run_changed(`"percent": 10`, `"percent": -10`)
      == failure(2, `office: "late.percent": must be at least 0`)
    expect run_changed(": 80", ": 100.01")
      == failure(2, `office: "discounts.micro": must be at most 100`)
    expect run_changed(": 300", ": 1.005")
      == failure(2, `office: "filing": must have at most 2 digits after the point`)
    expect run_changed(`"per": 50`, `"per": 0`)
      == failure(2, `office: "size[0].per": must be at least 1`)
    expect run_changed(`"price": 100}`, `"price": 100}, {"above": 5, "price": 1}`)
      == failure(2, `office: "excess_claims": each tier must begin above the one before it`)
  })
}

test "a misspelled field isn't skipped" with scenarios {
  with_examples(() => {
    result = run_changed("is_late", "is_lat")
    expect result.exit_code == 2 and result.stdout == ""
    expect result.stderr.contains("Did you mean is_late?")
  })
}

test "an unknown field is an error at any depth, in either file" with scenarios {
  with_examples(() => {
    name = each("excess_claims", "per", "flat", "micro\":", "refers_to", "drawings")
    result = run_changed("\"{name}", "\"x{name}")
    expect result.exit_code == 2 and result.stdout == ""
    expect result.stderr.contains("isn't allowed here")
  })
}

// Runs the command on these files, and returns the last word of each line, such as its amount.
fn figures(office_json: Str, application_json: Str) -> Text {
  write_file("office", office_json)
  write_file("application", application_json)
  result = run_command("office application")
  expect result.exit_code == 0 and result.stderr == ""
  result.stdout.lines().filter_map(line => line.words().last()).join(" ")
}

test "one large applicant in the file costs the discount, wherever they're listed" with scenarios {
  with_examples(() => {
    var statuses = List.filled(6, `"micro"`)
    statuses[each(0..6)] = `"large"`
    expect figures(office, lamp.replace(`"small", "micro"`, statuses.join(", ")))
      == "7 3 1 9 101 300.00 400.00 500.00 800.00 400.00 390.00 0.00 2,790.00"
  })
}

test "an office charges no fee and gives no discount that it leaves out" with scenarios {
  with_examples(() => {
    optional = each("", `, "late": {}, "discounts": {}`)
    expect figures(
      `{"method": "each_once", "filing": 12.34` + optional + "}",
      lamp.replace("small", "micro"),
    ) == "7 3 1 7 101 12.34 0.00 0.00 0.00 0.00 0.00 0.00 12.34"
  })
}

test "an application is on time unless it says otherwise, and has no pages that it leaves out"
    with scenarios {
  with_examples(() => {
    expect figures(office, `{"claims": [], "pages": {}, "applicants": ["large"]}`)
      == "0 0 0 0 0 300.00 0.00 0.00 0.00 0.00 0.00 0.00 300.00"
  })
}

test "a field that decides the bill has no default" with scenarios {
  with_examples(() => {
    (file, path, field) = each(
      ("office", "method", `"method": "direct_references",`),
      ("office", "filing", `"filing": 300,`),
      ("office", "size[0].above", `"above": 100,`),
      ("office", "size[0].price", `"price": 400,`),
      ("lamp", "claims[1].number", `"number": 2,`),
      ("lamp", "applicants", `"applicants": ["small", "micro"],`),
      ("lamp", "pages", `"pages": {"description": 90, "claims": 3, "abstract": 1, "drawings": 7},`),
    )

    expect run_changed(field, "") == failure(2, "{file}: \"{path}\": is needed")
  })
}

test "an application has to list its claims, even if there are none" with scenarios {
  with_examples(() => {
    write_file("lamp", `{"pages": {}, "applicants": ["large"]}`)
    expect run_command("office lamp") == failure(2, `lamp: "claims": is needed`)
  })
}

test "a missing file or argument exits with 2" with scenarios {
  with_examples(() => {
    expect run_command("office x") == failure(2, `"x": no such file or folder`)
    expect run_command("office").exit_code == 2
  })
}

test "a reader that goes away ends the command with 141" with scenarios {
  with_examples(() => {
    process = start_command("office lamp")
    process.close_output()
    expect process.wait_for_exit(1m) == 141
  })
}
