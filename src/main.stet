// claim-fees [--savings] [--amend FILE] OFFICE APPLICATION
//
// Reads an office's rules and an application, both in JSON, and prints the bill. With an
// amendment, the bill is for the amended application.

must only panic explicitly

import cli
import io
import json
import system
import ./amendments { Amended, Amendment, amend }
import ./claims { is_sound }
import ./fees { Application, Office, Quote }
import ./inputs { AmendmentFile, OfficeFile, has_references }
import ./report

// Works out the fees for filing a patent application.
data Options {
  office: cli.File,       // the office's counting method and prices, in JSON
  application: cli.File,  // the claims, pages and applicants, in JSON
  savings: Bool,          // also show what dropping each claim and its dependents would save
  amend: cli.File?,       // price an amendment to the application, in JSON
}

Options is cli.Cli {
  office as "OFFICE", application as "APPLICATION", amend as "--amend FILE"
}

// The ways that a run can fail, each with its reason. The name of the file that's at fault, if
// there is one, is put before the reason when it's reported.
type Failure =
  | refused(at_fault: cli.File?, Text)
  | bad_input(at_fault: cli.File?, Text)
  | write_failed(Text)

fn read_file<T: Owned>(file: cli.File, parse: fn([u8]) -> T fails json.Error) -> T {
  // An io.Error names the file itself.
  source = io.read(file.path()) catch e { fail Failure.bad_input(none, "{e}") }
  parse(source) catch e { fail Failure.bad_input(file, "{e}") }
}

// What the files say, once they've been checked against one another.
data Request { office: Office, application: Application, amendment: Amendment? }

fn read_request(options: Options) -> Request {
  // The request has just what was read from the files that the options name.
  claim if succeeds {
    read_file<Application>(options.application, _) returned result.application
      and any read_file<OfficeFile>(file, _) returned written {
        file == options.office and written.office == result.office
      }
  }

  claim if succeeds { (result.amendment is none) == (options.amend is none) }
  claim if succeeds and result.amendment is some(amendment) {
    any read_file<AmendmentFile>(file, _) returned written {
      options.amend == file and written.amendment == amendment
    }
  }

  // A late filing gets no further unless the office's file gives its late fee.
  claim if succeeds and result.application.is_late {
    every read_file<OfficeFile>(_, _) returned written { written.gives_late }
  }

  // No claim loses its references unless the amendment says so.
  claim if succeeds {
    every read_file<AmendmentFile>(_, _) returned written {
      every number in written.bare_claims { not has_references(result.application.claims, number) }
    }
  }

  office_file = read_file(options.office, inputs.parse_office)
  application = read_file(options.application, inputs.parse_application)
  office_file.check_against(application) catch e { fail Failure.bad_input(options.office, "{e}") }
  amendment = options.amend.map(file => {
    amendment_file = read_file(file, inputs.parse_amendment)
    amendment_file.check_against(application) catch e { fail Failure.bad_input(file, "{e}") }
    amendment_file.amendment
  })

  Request { office: office_file.office, application, amendment }
}

type Priced = as_filed(Quote) | amended(Amended)

// `options` is only for naming the file at fault.
fn price(request: Request, options: Options) -> Priced {
  // The first quote is for just what was requested. `amend` makes a second, for the amended claims.
  claim fees.quote.calls.size <= if request.amendment is none { 1 } else { 2 }
  claim before fees.quote(office, application) {
    fees.quote returned _ or (office == request.office and application == request.application)
  }

  // That first quote is amended only when that's requested, and by just the request's amendment.
  claim before amend(original, amendment) {
    fees.quote.calls.size == 1 and fees.quote returned original and request.amendment == amendment
  }

  // The answer is for the amended application, if there is one.
  claim if succeeds {
    match result {
      :as_filed(quote) => request.amendment is none and fees.quote returned quote
      :amended(amended) => request.amendment is not none and last amend returned amended
    }
  }

  // With an amendment, a refusal blames the application just if that would be refused by itself.
  claim if fails Failure.refused(at_fault, _) {
    if options.amend is none {
      at_fault is none
    } else if is_sound(request.application.claims) {
      at_fault == options.amend
    } else {
      at_fault == options.application
    }
  }

  original = fees.quote(request.office, request.application) catch refusal {
    at_fault: cli.File? = if options.amend is none { none } else { options.application }
    fail Failure.refused(at_fault, "{refusal}")
  }

  amendment = request.amendment else return :as_filed(original)
  amended = amend(original, amendment) catch e { fail Failure.refused(options.amend, "{e}") }
  :amended(amended)
}

fn tables(priced: Priced, with_savings: Bool) -> Text {
  // The bill and the savings are for the amended application, if there is one.
  claim before report.bill_report(shown) {
    match priced {
      :as_filed(quote) => shown == quote
      :amended(amended) => shown == amended.quote
    }
  }

  claim before report.savings_report(shown) { report.bill_report(shown) called }

  final_quote = match priced {
    :as_filed(quote) => quote
    :amended(amended) => amended.quote
  }

  var output = report.bill_report(final_quote)
  if priced is :amended(amended) { output += "\n" + report.amendment_report(amended) }
  if with_savings { output += "\n" + report.savings_report(final_quote) }
  output
}

fn run(options: Options) {
  // Nothing is printed without a quote, and neither a refusal nor lost output goes unreported.
  claim before io.with_stdout(_) { fees.quote returned _ }
  claim before io.with_stdout(_) { options.amend is none or amend returned _ }
  claim never uses Stdout except [io.with_stdout]
  claim succeeds == io.with_stdout returned _
  claim (fails Failure.refused(_, _)) == (fees.quote failed or amend failed)
  claim (fails Failure.write_failed(_)) == io.with_stdout failed

  // Each step gets just what the one before it returned, and no step can be bypassed. So the steps'
  // own claims hold of the whole run.
  claim before price(request, names) {
    price never called and names == options and read_request(options) returned request
  }

  claim before tables(priced, _) { price returned priced }
  claim if fails Failure.refused(at_fault, reason) {
    price failed Failure.refused(at_fault, reason)
  }

  claim never uses fees.quote except [price]
  claim never uses amend except [price]
  claim never uses report.bill_report except [tables]
  claim never uses report.savings_report except [tables]

  priced = price(read_request(options), options)
  output = tables(priced, options.savings)
  io.with_stdout(print => print(output)) catch e {
    fail Failure.write_failed("the output is incomplete: {e}")
  }
}

fn report_error(exit_code: u8, at_fault: cli.File?, reason: Str) -> u8 {
  message = if at_fault is some(file) { "{file.path()}: {reason}" } else { "{reason}" }
  io.report(exit_code, "claim-fees: {system.unquoted_line(message)}")
}

fn main() -> u8 {
  // Once the arguments are read, the exit code says how the run ended.
  claim after cli.read<Options>(_, _, _, _, _) returned _ { run called }
  claim if run returned _ { result == 0 }
  claim if run failed Failure.refused(_, _) { result == 1 }
  claim if run failed Failure.bad_input(_, _) { result == 2 }
  claim if run failed Failure.write_failed(_) { result == 3 }

  // Apart from the help, all that's printed comes from `run`, and so follows a quote.
  claim never uses Stdout except [run, cli.read, cli.report]

  // Without `reject_repeats`, a second --amend would silently replace the first.
  options = cli.read<Options>("claim-fees", reject_repeats: true) catch e { return cli.report(e) }
  run(options) catch failure {
    return match failure {
      :refused(at_fault, reason) => report_error(1, at_fault, reason)
      :bad_input(at_fault, reason) => report_error(2, at_fault, reason)
      :write_failed(reason) => report_error(3, none, reason)
    }
  }

  0
}
