// The command's rules for its files, beyond those of the library's types. A file has to say what
// was meant, even where a caller of the library could rely on a default.
import json { Json }
import ./amendments { Amendment }
import ./claims { Claim, ClaimNumber }
import ./fees { Application, LateFee, Office }
import ./written_numbers

// Reading is strict, since a misspelled field would otherwise leave a fee out of the bill.
fn decode<T: Json + Owned>(source: [u8]) -> T fails json.Error {
  value = json.decode_strict<T>(source)
  written_numbers.check_numbers(source)
  value
}

// A field that a file may leave out, but not when it's used with this application.
pub type Omission = late_fee | references_of(ClaimNumber)

pub Omission is Shown {
  fn text(self) -> Text {
    match self {
      :late_fee => `"late": is needed, since the application is late`
      :references_of(number) =>
        "claim {number} needs refers_to, since it replaces a claim with references. "
          + "Write [] to make it independent"
    }
  }
}

pub data OfficeFile { office: Office, gives_late: Bool }

// An Office has a fee of nothing for a `late` that's left out, and this tells the two apart.
data GivenLateFee is Json { late: LateFee? }

pub fn parse_office(source: [u8]) -> OfficeFile fails json.Error {
  office = decode<Office>(source)
  OfficeFile { office, gives_late: json.decode<GivenLateFee>(source).late is not none }
}

// Fails if the application would be spared a late fee without the file saying so.
pub fn OfficeFile.check_against(self, application: Application) fails Omission {
  claim succeeds == (@gives_late or not application.is_late)

  if application.is_late and not @gives_late { fail Omission.late_fee }
}

pub fn parse_application(source: [u8]) -> Application fails json.Error {
  decode<Application>(source)
}

pub data AmendmentFile {
  amendment: Amendment,
  bare_claims: List<ClaimNumber>,  // those that leave out `refers_to`, in the file's order
}

// An Amendment has [] for a `refers_to` that's left out, and this tells the two apart.
data GivenClaims is Json { claims: List<GivenClaim> = [] }
data GivenClaim { number: ClaimNumber, refers_to: List<Int>? }

pub fn parse_amendment(source: [u8]) -> AmendmentFile fails json.Error {
  amendment = decode<Amendment>(source)
  given = json.decode<GivenClaims>(source).claims
  bare_claims = given.filter(each => each.refers_to is none).map(each => each.number)
  AmendmentFile { amendment, bare_claims }
}

// These claims haven't been checked, so their numbers may be repeated or out of order.
pub spec fn has_references(claims: [Claim], number: Int) -> Bool {
  any each in claims { each.number == number and each.refers_to.size > 0 }
}

// Fails with the first claim that would lose its references without the file saying so.
pub fn AmendmentFile.check_against(self, application: Application) fails Omission {
  spec claims = application.claims
  claim succeeds == every number in @bare_claims { not has_references(claims, number) }
  claim if fails omission {
    omission is :references_of(first) and any at in 0..@bare_claims.size {
      @bare_claims[at] == first
        and has_references(claims, first)
        and every number in @bare_claims[..at] { not has_references(claims, number) }
    }
  }

  if @bare_claims.is_empty() { return }
  var dependent = Set<Int>()
  for done, each in application.claims {
    invariant every number: Int {
      dependent.has(number) == has_references(claims[..done], number)
    }

    if not each.refers_to.is_empty() { dependent.add(each.number) }
  }

  first = @bare_claims.first_where(number => dependent.has(number)) else return
  fail Omission.references_of(first)
}
