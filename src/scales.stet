// Prices for claims or pages above an allowance.

pub module

import big { Nat }
import ./money { Money, Price }

pub type BlockSize = Int where it >= 1

// Charges for the items after the first `above`, up to where the next tier begins. The price is for
// each block of `per` items, and a block that's only begun costs as much as a full one.
pub data Tier { above: Size, price: Price, per: BlockSize = 1 }

// The items below the first tier are free, so with no tiers they all are.
pub type Scale = List<Tier>
  where every at in 1..it.size { it[at - 1].above < it[at].above },
    "each tier must begin above the one before it"

// What one tier of a scale charges for `count` items, in cents.
pub spec fn tier_cents(scale: [Tier], at: Int, count: Int) -> Int {
  if at < 0 or at >= scale.size { return 0 }
  tier = scale[at]
  top = if at + 1 < scale.size { min(count, scale[at + 1].above) } else { count }
  if top <= tier.above { 0 } else { (top - tier.above).ceil_div(tier.per) * tier.price.units }
}

pub spec fn scale_cents(scale: [Tier], count: Int) -> Int {
  range_list(0, scale.size).sum(at => tier_cents(scale, at, count))
}

pub fn charge(scale: Scale, count: Nat) -> Money {
  claim result.value() == scale_cents(scale, count.value())

  // Nothing is charged within the allowance.
  claim if scale.is_empty() or count.value() <= scale[0].above { result.value() == 0 }

  var fee = Money.zero()
  for at in 0..scale.size { fee = fee.plus(charge_tier(scale, at, count)) }
  fee
}

fn charge_tier(scale: [Tier], at: Size, count: Nat) -> Money {
  require at < scale.size
  claim result.value() == tier_cents(scale, at, count.value())

  tier = scale[at]
  top = if scale.get(at + 1) is some(next) { smaller(count, nat(next.above)) } else { count }
  items = top.checked_sub(nat(tier.above)) else return Money.zero()
  blocks = items.add(nat(tier.per - 1)).div_rem(nat(tier.per)) else panic("a block isn't empty")
  Money.of(tier.price).times(blocks.quotient)
}

fn smaller(a: Nat, b: Nat) -> Nat {
  if a.compare(b) <= 0 { a } else { b }
}

internal fn nat(n: Int) -> Nat {
  require n >= 0

  Nat.from_u64(u64(n))
}

// Fewer items never cost more.
pub proof fn fewer_cost_no_more(scale: [Tier], fewer: Int, more: Int) {
  require fewer <= more
  claim scale_cents(scale, fewer) <= scale_cents(scale, more)
}

// One more item costs its own tier's price if it begins a block, and otherwise nothing. So no item
// is charged by two tiers, and reaching a tier doesn't change the price of the items before it.
pub proof fn next_item_costs_its_tier(scale: Scale, at: Size, count: Int) {
  require at < scale.size, scale[at].above <= count
  require at + 1 == scale.size or count < scale[at + 1].above

  spec added = scale_cents(scale, count + 1) - scale_cents(scale, count)
  claim added
    == if (count - scale[at].above) % scale[at].per == 0 { scale[at].price.units } else { 0 }

  prove every j in 0..scale.size {
    every i in 0..j { scale[i].above < scale[j].above }
  }

  sum_differs_at(
    range_list(0, scale.size),
    at,
    other => tier_cents(scale, other, count + 1),
    other => tier_cents(scale, other, count),
  )
  next_item_may_begin_a_block(count - scale[at].above, scale[at].per, scale[at].price.units)
}

proof fn next_item_may_begin_a_block(items: Int, per: Int, price: Int) {
  require items >= 0, per >= 1
  claim (items + 1).ceil_div(per) * price
    == items.ceil_div(per) * price + if items % per == 0 { price } else { 0 }
}
