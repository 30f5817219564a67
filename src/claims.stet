// The claims of a patent application, and how they refer to one another.

pub module

pub type ClaimNumber = Int where it >= 1

// A claim as it's written. It stands alone if `refers_to` is empty, and builds on another claim if
// that has one number. Several numbers are alternatives, as in "the lamp of claim 2 or 3".
pub data Claim { number: ClaimNumber, refers_to: List<Int> = [] }

pub type Fault =
  | out_of_order  // Its number isn't above the one before it.
  | refers_to_itself
  | refers_to_later(Int)
  | refers_to_missing(Int)

// Names one claim that's at fault. `is_first_fault` says which, if there are several.
pub data Refusal { number: ClaimNumber, fault: Fault }

pub Refusal is Shown {
  fn text(self) -> Text {
    match @fault {
      :out_of_order => "claim {@number} is listed twice or out of order"
      :refers_to_itself => "claim {@number} refers to itself"
      :refers_to_later(other) => "claim {@number} refers to claim {other}, which comes later"
      :refers_to_missing(other) => "claim {@number} refers to claim {other}, which is missing"
    }
  }
}

// Claims that have been checked. Numbers may have gaps, so a claim is found by its position.
pub type ClaimSet {
  pub readonly numbers: List<ClaimNumber>,
  // For each claim, the positions of the claims that it refers to, each once.
  pub readonly parents: List<List<Size>>,
}
  claim @parents.size == @numbers.size
  claim every at in 1..@numbers.size { @numbers[at - 1] < @numbers[at] }
  claim every at in 0..@parents.size {
    every parent in @parents[at] { parent < at }
  }

pub spec fn is_in_order(claims: [Claim]) -> Bool {
  every at in 1..claims.size { claims[at - 1].number < claims[at].number }
}

spec fn refers_only_back(claims: [Claim]) -> Bool {
  every at in 0..claims.size {
    every target in claims[at].refers_to {
      any earlier in 0..at { claims[earlier].number == target }
    }
  }
}

pub spec fn is_sound(claims: [Claim]) -> Bool { is_in_order(claims) and refers_only_back(claims) }

// Whether `refusal` is for the first number that's out of order, or if they're all in order, for
// the first bad reference of the first claim that has one.
pub spec fn is_first_fault(refusal: Refusal, claims: [Claim]) -> Bool {
  numbers = claims.map(each => each.number)
  any at in 0..claims.size {
    refusal.number == claims[at].number
      and if is_in_order(claims) {
        refers_only_back(claims[..at])
          and is_first_bad_reference(refusal.fault, claims[at], numbers)
      } else {
        refusal.fault is :out_of_order
          and is_in_order(claims[..at])
          and at > 0
          and claims[at].number <= claims[at - 1].number
      }
  }
}

spec fn is_first_bad_reference(fault: Fault, written: Claim, numbers: [ClaimNumber]) -> Bool {
  any i in 0..written.refers_to.size {
    (every target in written.refers_to[..i] {
      target < written.number and is_among(target, numbers)
    }) and is_fault_of(fault, written.refers_to[i], written.number, numbers)
  }
}

// Whether `fault` is true of a reference to `target` from the claim with this number.
spec fn is_fault_of(fault: Fault, target: Int, number: Int, numbers: [ClaimNumber]) -> Bool {
  match fault {
    :out_of_order => false
    :refers_to_itself => target == number
    :refers_to_later(other) => other == target and target > number and is_among(target, numbers)
    :refers_to_missing(other) => other == target and not is_among(target, numbers)
  }
}

spec fn is_among(target: Int, numbers: [ClaimNumber]) -> Bool {
  any number in numbers { number == target }
}

// Whether this set has just these claims, with just their references.
pub spec fn ClaimSet.has_claims(self, claims: [Claim]) -> Bool {
  @numbers == claims.map(each => each.number)
    and every at in 0..claims.size { are_parents(@parents[at], claims[at], @numbers) }
}

pub fn ClaimSet.new(claims: [Claim]) -> ClaimSet fails Refusal {
  claim succeeds == is_sound(claims)
  claim if succeeds { result.has_claims(claims) }
  claim if fails refusal { is_first_fault(refusal, claims) }

  numbers = claims.map(each => each.number)
  for at in 1..numbers.size {
    if numbers[at] <= numbers[at - 1] { fail Refusal { number: numbers[at], fault: :out_of_order } }
  }

  var parents = List<List<Size>>()
  for at, each in claims { parents.push(find_parents(each, at, numbers)) }
  ClaimSet { numbers, parents }
}

// Whether `parents` are the positions of just the claims that `written` refers to, each once.
internal spec fn are_parents(parents: [Size], written: Claim, numbers: [ClaimNumber]) -> Bool {
  (every parent in parents {
    parent < numbers.size and written.refers_to.has(numbers[parent])
  })
    and (every target in written.refers_to {
      any parent in parents { parent < numbers.size and numbers[parent] == target }
    })
    and every i in 1..parents.size { parents[i - 1] < parents[i] }
}

fn find_parents(written: Claim, at: Size, numbers: [ClaimNumber]) -> List<Size> {
  proved require at < numbers.size, every i in 1..numbers.size { numbers[i - 1] < numbers[i] }
  proved require numbers[at] == written.number
  claim succeeds == every target in written.refers_to {
    any earlier in 0..at { numbers[earlier] == target }
  }

  claim if succeeds {
    are_parents(result, written, numbers) and every parent in result { parent < at }
  }

  claim if fails refusal {
    refusal.number == written.number and is_first_bad_reference(refusal.fault, written, numbers)
  }

  var parents = List<Size>()
  for done, target in written.refers_to {
    invariant parents.size == done
    invariant every i in 0..done {
      parents[i] < at and numbers[parents[i]] == written.refers_to[i]
    }

    number = written.number
    parent = find_number(numbers, target)
      else fail Refusal { number, fault: :refers_to_missing(target) }
    if parent == at { fail Refusal { number, fault: :refers_to_itself } }
    if parent > at { fail Refusal { number, fault: :refers_to_later(target) } }
    parents.push(parent)
  }

  // "Claim 1 or 1" offers only one alternative, and mustn't be charged as two.
  parents.sort()
  parents.dedup()
  parents
}

// `numbers` must be in rising order.
fn find_number(numbers: [ClaimNumber], wanted: Int) -> Size? {
  at = numbers.partition_point(number => number < wanted)
  if at < numbers.size and numbers[at] == wanted { at } else { none }
}

pub fn ClaimSet.size(self) -> Size {
  claim result == @numbers.size

  @numbers.size
}

pub fn ClaimSet.position(self, number: Int) -> Size? {
  claim (result is not none) == @numbers.any(each => each == number)
  claim if result is some(at) { at < @numbers.size and @numbers[at] == number }

  find_number(@numbers, number)
}

// Whether `is_kept` marks just the claims that are left when the one at `dropped` goes. A claim
// goes with any of its parents, even if it has other alternatives.
pub spec fn ClaimSet.is_left_without(self, is_kept: [Bool], dropped: Int) -> Bool {
  is_kept.size == @parents.size and every at in 0..is_kept.size {
    is_kept[at] == (at != dropped and every parent in @parents[at] { is_kept[parent] })
  }
}

// Returns, by position, which claims are left when one is dropped with all its dependents.
pub fn ClaimSet.left_without(self, dropped: Size) -> List<Bool> {
  require dropped < @size()
  claim @is_left_without(result, dropped)

  var is_kept = List.filled(dropped, true)
  is_kept.push(false)
  for at in dropped + 1..@size() { is_kept.push(@parents[at].all(parent => is_kept[parent])) }

  is_kept
}
