import ./amendments { Amendment }
import ./fees { Application, Office }
import ./inputs { parse_amendment, parse_application, parse_office }

// One of a file's numbers, and the text on either side of it.
data Site { path: Text, before: Text, number: Text, after: Text }

// Lists a value's numbers in the order that they're written, each with its path.
fn numbers_in(node: json.Node, path: Str) -> List<(Text, Text)> {
  var found = List<(Text, Text)>()
  match node.value() {
    :number(number) => found.push((path, number))
    :list(items) => for at, item in items.list() { found += numbers_in(item, "{path}[{at}]") }
    :object(members) => for member in members {
      found += numbers_in(member.value, "{path}.{member.name}".trim_prefix("."))
    }
    else => {}
  }

  found
}

// No field's name has a digit, so each number is the first thing like it after the one before.
fn sites_in(file: Str) -> List<Site> {
  var sites = List<Site>(), end = 0
  for (path, number) in numbers_in(json.parse(file).root(), "") {
    start = end + (file[end..].find_bytes(number) else panic("it's in the file"))
    end = start + number.size
    sites.push(Site { path, before: file[..start], number, after: file[end..] })
  }

  sites
}

type Zeros = Int where 1 <= it <= 20

fn bad_forms(number: Str, zeros: Zeros) -> List<Text> {
  padded = number + (if number.has('.') { "" } else { ".00" }) + "0".repeat(zeros)
  escaped = number.bytes.map(byte => `\u` + Int(byte).hex(4)).join("")
  [padded, padded + "e0", json.quote(number), json.quote(padded), "\"{escaped}\""]
}

// Returns the path that's reported when the number is written this way, or none if it's accepted.
fn Site.fault_with<T>(self, form: Str, parse: fn(Str) -> T fails json.Error) -> Text? {
  _ = parse(@before + form + @after) catch e { return e.path }
  none
}

// Expects that the value's file is read, and that it isn't once any one number is badly written.
fn expect_slips_are_named<T: json.Json>(
  value: T,
  zeros: Zeros,
  parse: fn(Str) -> T fails json.Error,
) {
  compact = json.encode(value)
  for file in [compact, "\u{feff}\n" + json.pretty(compact)] {
    expect json.encode(parse(file)) == compact
    for site in sites_in(file) {
      for form in bad_forms(site.number, zeros) { expect site.fault_with(form, parse) == site.path }

      // Another value may be wrong in itself, as by putting tiers out of order. That comes first.
      for large in ["9007199254740993", "-9007199254740993"] {
        expect site.fault_with(json.quote(large), parse)
          == (site.fault_with(large, parse) else site.path)
      }
    }
  }
}

// A file is read again for each of its numbers, so long lists would be slow.
type ShortApplication = Application where it.claims.size <= 4
type ShortAmendment = Amendment where it.claims.size <= 4 and it.cancel.size <= 4

test "any badly written number in an office is named" (office: Office, zeros: Zeros) {
  expect_slips_are_named(office, zeros, file => parse_office(file).office)
}

test "any badly written number in an application is named" (filed: ShortApplication, zeros: Zeros) {
  expect_slips_are_named<Application>(filed, zeros, file => parse_application(file))
}

test "any badly written number in an amendment is named" (amendment: ShortAmendment, zeros: Zeros) {
  expect_slips_are_named<Amendment>(amendment, zeros, file => parse_amendment(file).amendment)
}

// Whether each string in a value, and each field's name, begins with a letter and has no quote.
fn has_only_words(node: json.Node) -> Bool {
  match node.value() {
    :text(text) => is_word(text)
    :list(items) => items.list().all(item => has_only_words(item))
    :object(members) =>
      members.list().all(member => is_word(member.name) and has_only_words(member.value))
    else => true
  }
}

fn is_word(text: Str) -> Bool {
  text.get(0) is some(first) and first.is_letter() and not text.has('"')
}

// If this fails for a field that you've added, `check_numbers` would call good files malformed. It
// has to learn which fields are numbers before the files can have that one.
test "no file has free text, which check_numbers would take for a number in quotes" (
  office: Office,
  application: ShortApplication,
  amendment: ShortAmendment,
) {
  for file in [
    json.encode(office),
    json.encode<Application>(application),
    json.encode<Amendment>(amendment),
  ] {
    expect has_only_words(json.parse(file).root())
  }
}
