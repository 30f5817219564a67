// Inputs that several modules' tests share.
import ./claims { Claim }

// Numbers the claims from 1, given what each refers to.
pub fn numbered(references: [List<Int>]) -> List<Claim> {
  List.filled_by(references.size, at => Claim { number: at + 1, refers_to: references[at] })
}
