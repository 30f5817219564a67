// How many claims an office charges for.

pub module

import big { Nat }
import ./claims { ClaimSet }

pub type Method =
  // Every claim counts as 1.
  | each_once
  // A claim with alternatives counts as the number of claims that it names. One that builds on a
  // single claim counts as that claim does.
  | direct_references
  // A claim counts once for each chain of references from it to an independent claim, as if every
  // alternative were written out as a claim of its own.
  | every_path

// What a claim with these parents counts as, given the counts of the claims before it.
pub spec fn counts_as(method: Method, parents: [Size], earlier: [Nat]) -> Int {
  if parents.size == 0 { return 1 }
  match method {
    :each_once => 1
    :direct_references => if parents.size == 1 {
      value_at(earlier, parents[0])
    } else {
      parents.size
    }
    :every_path => parents.sum(parent => value_at(earlier, parent))
  }
}

pub spec fn value_at(counts: [Nat], at: Int) -> Int {
  if 0 <= at < counts.size { counts[at].value() } else { 0 }
}

// Some claims, with what each of them counts as under one method. Under `every_path` a count can
// double with each claim, so 64 claims are enough to outgrow an Int.
pub type Counted {
  pub readonly claims: ClaimSet,
  pub readonly method: Method,
  pub readonly counts: List<Nat>,  // by position
}
  claim @counts.size == @claims.size()
  claim every at in 0..@counts.size {
    @counts[at].value() == counts_as(@method, @claims.parents[at], @counts[..at])
  }
  // No claim goes uncounted, under any method.
  claim every count in @counts { count.value() >= 1 }

pub fn Counted.new(take claims: ClaimSet, method: Method) -> Counted {
  claim result.claims == old claims and result.method == method

  var counts = List<Nat>()
  for parents in claims.parents { counts.push(count_one(method, parents, counts)) }

  Counted { claims, method, counts }
}

fn count_one(method: Method, parents: [Size], earlier: [Nat]) -> Nat {
  proved require every parent in parents { parent < earlier.size }
  proved require every count in earlier { count.value() >= 1 }
  claim result.value() == counts_as(method, parents, earlier), result.value() >= 1

  if parents.is_empty() { return Nat.from_u64(1) }
  match method {
    :each_once => Nat.from_u64(1)
    :direct_references => if parents.size == 1 {
      earlier[parents[0]]
    } else {
      Nat.from_u64(u64(parents.size))
    }
    :every_path => {
      var paths = Nat.zero()
      for parent in parents { paths = paths.add(earlier[parent]) }
      paths
    }
  }
}

// All that an office's prices need to know about some claims.
pub data Tally {
  claims: Size,     // how many there are, whatever they count as
  chargeable: Nat,  // the sum of their counts
  independent: Size,
  with_alternatives: Size,
}

// Whether `tally` is that of just the claims whose positions are marked in `is_kept`.
pub spec fn Counted.has_tally(self, tally: Tally, is_kept: [Bool]) -> Bool {
  all = range_list(0, @counts.size)
  is_kept.size == @counts.size
    and tally.claims == all.count(at => is_kept[at])
    and tally.chargeable.value() == all.sum(at => if is_kept[at] { @counts[at].value() } else { 0 })
    and tally.independent == all.count(at => is_kept[at] and @claims.parents[at].size == 0)
    and tally.with_alternatives == all.count(at => is_kept[at] and @claims.parents[at].size >= 2)
}

// Tallies the claims whose positions are marked in `is_kept`.
pub fn Counted.tally_of(self, is_kept: [Bool]) -> Tally {
  require is_kept.size == @counts.size
  claim @has_tally(result, is_kept)

  var tally = Tally { claims: 0, chargeable: Nat.zero(), independent: 0, with_alternatives: 0 }
  for at, parents in @claims.parents {
    invariant tally.chargeable.value()
      == range_list(0, at).sum(i => if is_kept[i] { @counts[i].value() } else { 0 })

    if not is_kept[at] { continue }
    tally.claims += 1
    tally.chargeable = tally.chargeable.add(@counts[at])
    if parents.is_empty() { tally.independent += 1 }
    if parents.size > 1 { tally.with_alternatives += 1 }
  }

  tally
}

// Whether `tally` is that of all the claims.
pub spec fn Counted.has_whole_tally(self, tally: Tally) -> Bool {
  tally.claims == @counts.size
    and tally.chargeable.value() == @counts.sum(count => count.value())
    and tally.independent == @claims.parents.count(parents => parents.size == 0)
    and tally.with_alternatives == @claims.parents.count(parents => parents.size >= 2)
}

pub fn Counted.tally(self) -> Tally {
  claim @has_whole_tally(result)

  // Only alternatives can make a claim count as more than 1.
  claim if @method is :each_once or result.with_alternatives == 0 {
    result.chargeable.value() == @counts.size
  }

  proof single_claims_count_once(self, @counts.size)
  @tally_of(List.filled(@counts.size, true))
}

proof fn single_claims_count_once(counted: Counted, size: Int) {
  require 0 <= size <= counted.counts.size
  claim if counted.method is :each_once
      or every parents in counted.claims.parents { parents.size <= 1 } {
    every at in 0..size { counted.counts[at].value() == 1 }
  }

  if size > 0 { single_claims_count_once(counted, size - 1) }
}
