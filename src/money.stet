// Exact amounts of money. A fee is a price times a count of any size, so it has no upper limit.

pub module

import big { Nat }

pub type Hundredths = Decimal(2)

pub type Price = Hundredths where it >= 0
pub type Percent = Hundredths where it >= 0

pub data Money { cents: Nat }

pub Money is Shown {
  fn text(self) -> Text {
    // What's printed is the exact amount, with two digits for its cents.
    spec cents = @value()
    claim result.bytes
      == decimal_with_commas(cents / 100) + ['.'] + decimal(cents / 10 % 10) + decimal(cents % 10)

    digits = @cents.decimal().pad_start(3, '0')
    point = digits.size - 2
    "{digits[..point].with_commas()}.{digits[point..]}"
  }
}

// The number of cents, for claims.
pub spec fn Money.value(self) -> Int { @cents.value() }

pub fn Money.zero() -> Money { Money { cents: Nat.zero() } }

pub fn Money.of(price: Price) -> Money {
  claim result.value() == price.units

  Money { cents: Nat.from_u64(u64(price.units)) }
}

pub fn Money.is_zero(self) -> Bool {
  claim result == (@value() == 0)

  @cents.is_zero()
}

pub fn Money.plus(self, other: Money) -> Money {
  claim result.value() == @value() + other.value()

  Money { cents: @cents.add(other.cents) }
}

pub fn Money.minus(self, other: Money) -> Money {
  proved require other.value() <= @value()
  claim result.value() == @value() - other.value()

  Money { cents: @cents.checked_sub(other.cents) else panic("callers prove that it's no larger") }
}

// How much more this is than `other`, which is nothing if it's no more.
pub fn Money.excess_over(self, other: Money) -> Money {
  claim result.value() == max(@value() - other.value(), 0)

  Money { cents: @cents.checked_sub(other.cents) else Nat.zero() }
}

pub fn Money.times(self, count: Nat) -> Money { Money { cents: @cents.mul(count) } }

// That percentage of so many cents, to the nearest cent, with half a cent rounded up.
pub spec fn percent_of(cents: Int, percent: Percent) -> Int {
  (cents * percent.units + 5000) / 10_000
}

pub fn Money.percent(self, percent: Percent) -> Money {
  claim result.value() == percent_of(@value(), percent)

  // Rounding never costs either side more than half a cent.
  claim -5000 < result.value() * 10_000 - @value() * percent.units <= 5000

  scaled = @cents.mul(Nat.from_u64(u64(percent.units))).add(Nat.from_u64(5000))
  division = scaled.div_rem(Nat.from_u64(10_000)) else panic("the divisor isn't zero")
  Money { cents: division.quotient }
}
