// Inputs that several modules' tests share.
import ./claims { Claim }

// Numbers the claims from 1, given what each refers to.
pub fn numbered(references: [List<Int>]) -> List<Claim> {
  List.filled_by(references.size, at => Claim { number: at + 1, refers_to: references[at] })
}

// Each claim after the first refers to "any one of the preceding claims".
pub fn on_any_earlier(size: Size) -> List<Claim> {
  numbered(List.filled_by(size, at => List.filled_by(at, earlier => earlier + 1)))
}
