// The texts of the files that the command's tests run on.

pub const example_office: Str = embed "../../examples/office.json"
pub const lamp: Str = embed "../../examples/lamp.json"
pub const lamp_amendment: Str = embed "../../examples/amendment.json"

// Its claim 6 refers to itself.
pub const refused_lamp: Text = lamp.replace("[5]", "[6]")

pub const paths_office = """
  \{"method": "every_path", "filing": 300, "excess_claims": [\{"above": 2, "price": 100}],
   "alternatives": 50}
  """

pub const with_gaps = """
  \{"claims": [\{"number": 1}, \{"number": 2, "refers_to": [1]}, \{"number": 3, "refers_to": [2]},
    \{"number": 4, "refers_to": [1, 3]}, \{"number": 6, "refers_to": [2, 3]},
    \{"number": 7, "refers_to": [1, 4, 6]}, \{"number": 9, "refers_to": [7]}],
   "pages": \{"description": 20}, "applicants": ["large"]}
  """

pub const paged_office = """
  \{"method": "each_once", "filing": 135, "excess_claims": [\{"above": 5, "price": 275}],
   "size": [\{"above": 35, "price": 17}]}
  """

// An application whose claims each build on the one before. Apart from the claims' pages, which
// `claim_pages` gives, it has 34.
pub fn chain(size: Int, claim_pages: Str) -> Text {
  var claims = `{"number": 1}`
  for number in 2..=size {
    claims += ", \{\"number\": {number}, \"refers_to\": [{number - 1}]}"
  }

  pages = `{"description": 30, "abstract": 1, "drawings": 3, ` + claim_pages + "}"
  `{"claims": [` + claims + `], "pages": ` + pages + `, "applicants": ["large"]}`
}

pub const flat_office: Str = `{"method": "each_once", "filing": 300}`

pub const two_claims = """
  \{"claims": [\{"number": 1}, \{"number": 2, "refers_to": [1]}],
   "pages": \{}, "applicants": ["large"]}
  """
