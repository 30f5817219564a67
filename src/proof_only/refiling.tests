import ../fees { Office, quote }
import ../samples { lamp, numbered, sample_office }

// The proof is about calls that return, so this runs some, on far more claims than the model draws.
test "each saving is kept when the counts outgrow an Int" {
  // The odd and the even claims are two families, and each claim refers to the last two of its own.
  claims = numbered(List.filled_by(200, at => [at - 3, at - 1].filter(number => number >= 1)))
  office = Office { ..sample_office(), method: each(:each_once, :direct_references, :every_path) }
  quoted = quote(office, Application { ..lamp(), claims, applicants: [:micro], is_late: true })
  for number in 1..=200 { expect is_saving_kept(quoted, number) }
}
