// Which discount the applicants get.

pub module

import ./money { Percent }

// A micro applicant is a small one too.
pub type Status = large | small | micro

// The status of each joint applicant. With no applicants, all of them would qualify for anything.
pub type Applicants = List<Status> where not it.is_empty(), "needs at least one applicant"

pub type Rate = Percent where it <= 100

// The percentage that an office takes off its fees for each kind of applicant.
pub data Discounts { small: Rate = 0, micro: Rate = 0 }

// Returns the best discount that every applicant qualifies for.
pub fn Discounts.rate_for(self, applicants: Applicants) -> Rate {
  spec are_all_small = every status in applicants { status is :small | :micro }
  spec are_all_micro = every status in applicants { status is :micro }

  // Nobody gets a discount that one of them doesn't qualify for.
  claim result == 0 or (are_all_small and result == @small) or (are_all_micro and result == @micro)

  // They don't miss one that they all qualify for.
  claim if are_all_small { result >= @small }
  claim if are_all_micro { result >= @micro }

  if applicants.has(:large) { return 0 }
  if applicants.has(:small) or @small > @micro { @small } else { @micro }
}
