// Finds a badly written number in a file. The JSON reader goes by a number's value, so it accepts
// "1.500" and 1.500 as 1.50, though the writer may have meant 1,500.
//
// This looks only at the text, and doesn't know which fields are numbers. It relies on the files
// having no free text: each string is a field's name, a method or a status. Those all begin with a
// letter and have no quote inside them, so any other string is taken for a number in quotes.
// A field such as a title would break that, and a test in written_numbers.tests fails if one is
// added.
import error
import json
import system

table Slip          | reason: error.Sentence {
  in_quotes         | "must be a number without quotes"
  too_many_decimals | "must have at most 2 digits after the point"
}

// Fails with the path of the first number that's in quotes, or has a third digit after its point.
// `source` has to have been decoded strictly, so that it has no strings but those of known fields.
pub fn check_numbers(source: [u8]) fails json.Error {
  // A parsed document costs time and memory, and has a size limit, so it's only made for the path.
  slip = first_slip(source) else return
  document = json.parse(source)
  fault = value_at_fault(document.root()).error(slip.reason)

  // A message would hide the path's names as private, but they're only those of our own fields.
  fail fault.with_logged_path(system.unquoted_line(fault.path))
}

// `source` is a whole file, or one value in it. No string has a quote inside it, so the pieces
// between the quotes are by turns outside a string and inside one.
fn first_slip(source: [u8]) -> Slip? {
  var is_quoted = false
  for piece in source.split('"') {
    if is_quoted and not begins_with_letter(piece) { return :in_quotes }
    if not is_quoted and has_third_decimal(piece) { return :too_many_decimals }
    is_quoted = not is_quoted
  }

  none
}

// The string's first character may be written as an escape.
fn begins_with_letter(string: [u8]) -> Bool {
  first = string.first() else return false
  if first != '\\' { return first.is_letter() }
  word = json.unquote("\"{string.utf8_lossy()}\"") else panic("the file has been decoded")
  word.get(0) is some(unescaped) and unescaped.is_letter()
}

const digits = ascii_set("0123456789")

// Outside a string, a point can only be a number's.
fn has_third_decimal(unquoted: [u8]) -> Bool {
  var rest = unquoted
  while rest.cut('.') is (_, some(fraction)) {
    if fraction.skip(0, digits) > 2 { return true }
    rest = fraction
  }

  false
}

// Returns the first badly written number in `node`, which has to have one. It goes down into the
// first item or member whose own text has a slip, and so on until there's nothing to go into. That
// value is the number, and it knows its path, which names the field.
fn value_at_fault(node: json.Node) -> json.Node {
  for item in node.as_list() else json.no_items {
    if first_slip(item.json()) is not none { return value_at_fault(item) }
  }

  for member in node.as_object() else json.no_members {
    if first_slip(member.value.json()) is not none { return value_at_fault(member.value) }
  }

  node
}
