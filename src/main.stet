// claim-fees [--savings] [--amend FILE] OFFICE APPLICATION
//
// Reads an office's rules and an application, both in JSON, and prints the bill. With an
// amendment, the bill is for the amended application.

must only panic explicitly

import cli
import io
import json
import system
import ./amendments { Amendment, amend }
import ./claims { is_sound }
import ./fees { Application }
import ./inputs { AmendmentFile, OfficeFile, has_references }
import ./report

// Works out the fees for filing a patent application.
data Options {
  office: cli.File,       // the office's counting method and prices, in JSON
  application: cli.File,  // the claims, pages and applicants, in JSON
  savings: Bool,          // also show what dropping each claim and its dependents would save
  amend: cli.File?,       // price an amendment to the application, in JSON
}

Options is cli.Cli {
  office as "OFFICE", application as "APPLICATION", amend as "--amend FILE"
}

// The ways that a run can fail, each with its reason. The name of the file that's at fault, if
// there is one, is put before the reason when it's reported.
type Failure =
  | refused(at_fault: cli.File?, Text)
  | bad_input(at_fault: cli.File?, Text)
  | write_failed(Text)

fn read_file<T: Owned>(file: cli.File, parse: fn([u8]) -> T fails json.Error) -> T {
  // An io.Error names the file itself.
  source = io.read(file.path()) catch e { fail Failure.bad_input(none, "{e}") }
  parse(source) catch e { fail Failure.bad_input(file, "{e}") }
}

fn run(options: Options) {
  // Nothing is printed without a quote, and neither a refusal nor lost output goes unreported.
  claim before io.with_stdout(_) { fees.quote returned _ }
  claim before io.with_stdout(_) { options.amend is none or amend returned _ }
  claim never uses Stdout except [io.with_stdout]
  claim succeeds == io.with_stdout returned _
  claim (fails Failure.refused(_, _)) == (fees.quote failed or amend failed)
  claim (fails Failure.write_failed(_)) == io.with_stdout failed

  // The quote is for just what was read from the two files. The only other one is `amend`'s.
  claim fees.quote.calls.size <= if options.amend is none { 1 } else { 2 }
  claim before fees.quote(rules, filed) {
    fees.quote returned _
      or (read_file<Application>(options.application, _) returned filed
        and any read_file<OfficeFile>(file, _) returned written {
          file == options.office and written.office == rules
        })
  }

  // It's amended only when that's asked for, and by just what was read from the third file.
  claim before amend(original, edits) {
    fees.quote.calls.size == 1
      and fees.quote returned original
      and any read_file<AmendmentFile>(file, _) returned written {
        options.amend == file and written.amendment == edits
      }
  }

  // A late filing is never priced, or even refused, unless the office's file gives its late fee.
  claim before fees.quote(_, filed) {
    every read_file<OfficeFile>(_, _) returned written { written.gives_late or not filed.is_late }
  }

  // No claim loses its references unless the amendment says so. That's settled before any refusal.
  claim before fees.quote(_, _) {
    every read_file<Application>(_, _) returned filed {
      every read_file<AmendmentFile>(_, _) returned written {
        every number in written.bare_claims { not has_references(filed.claims, number) }
      }
    }
  }

  // With an amendment, a refusal blames the application just if that would be refused by itself.
  claim if fails Failure.refused(at_fault, _) {
    any read_file<Application>(_, _) returned filed {
      if options.amend is none {
        at_fault is none
      } else if is_sound(filed.claims) {
        at_fault == options.amend
      } else {
        at_fault == options.application
      }
    }
  }

  // The bill and the savings are for the amended application, if there is one.
  claim before report.bill_report(shown) {
    if options.amend is none {
      fees.quote returned shown
    } else {
      last amend returned amended and shown == amended.quote
    }
  }

  claim before report.savings_report(shown) { report.bill_report(shown) called }

  office_file = read_file(options.office, inputs.parse_office)
  application = read_file(options.application, inputs.parse_application)
  office_file.check_against(application) catch e { fail Failure.bad_input(options.office, "{e}") }
  amendment = options.amend.map(file => {
    amendment_file = read_file(file, inputs.parse_amendment)
    amendment_file.check_against(application) catch e { fail Failure.bad_input(file, "{e}") }
    amendment_file.amendment
  })

  var quote = fees.quote(office_file.office, application) catch refusal {
    at_fault: cli.File? = if options.amend is none { none } else { options.application }
    fail Failure.refused(at_fault, "{refusal}")
  }

  var changes = ""
  if amendment is some(edits) {
    amended = amend(quote, edits) catch refusal { fail Failure.refused(options.amend, "{refusal}") }
    changes = "\n" + report.amendment_report(amended)
    quote = amended.quote
  }

  var output = report.bill_report(quote) + changes
  if options.savings { output += "\n" + report.savings_report(quote) }
  io.with_stdout(print => print(output)) catch e {
    fail Failure.write_failed("the output is incomplete: {e}")
  }
}

fn report_error(exit_code: u8, at_fault: cli.File?, reason: Str) -> u8 {
  message = if at_fault is some(file) { "{file.path()}: {reason}" } else { "{reason}" }
  io.report(exit_code, "claim-fees: {system.unquoted_line(message)}")
}

fn main() -> u8 {
  // Once the arguments are read, the exit code says how the run ended.
  claim after cli.read<Options>(_, _, _, _, _) returned _ { run called }
  claim if run returned _ { result == 0 }
  claim if run failed Failure.refused(_, _) { result == 1 }
  claim if run failed Failure.bad_input(_, _) { result == 2 }
  claim if run failed Failure.write_failed(_) { result == 3 }

  // Apart from the help, all that's printed comes from `run`, and so follows a quote.
  claim never uses Stdout except [run, cli.read, cli.report]

  // Otherwise only the last of several amendments would be priced.
  options = cli.read<Options>("claim-fees", reject_repeats: true) catch e { return cli.report(e) }
  run(options) catch failure {
    return match failure {
      :refused(at_fault, reason) => report_error(1, at_fault, reason)
      :bad_input(at_fault, reason) => report_error(2, at_fault, reason)
      :write_failed(reason) => report_error(3, none, reason)
    }
  }

  0
}
