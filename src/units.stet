// Amounts of loss, their currencies, bands of them, shares and prices.
import error
import json { Json }

pub type Money = Decimal(2)

// The limit keeps an amount to 15 digits, which any JSON reader takes without rounding.
pub type Amount = Money where 0 <= it <= 1_000_000_000_000

pub type Currency = Text
  where it.size == 3 and it.bytes.all(letter => letter is 'A'..='Z'),
    "must be three capital letters"

// The part of a loss that lies above `from`, up to `to`.
pub data Band { from: Amount, to: Amount } where from < to

// Refuses a request with 400 unless its `from` and `to` make a band.
pub fn check_band(from: Amount, to: Amount) {
  claim succeeds == (from < to)

  error.check(from < to, "`from` must be less than `to`.")
}

pub fn Band.overlaps(self, other: Band) -> Bool {
  // Bands that only meet at a boundary don't overlap.
  claim result == (max(@from, other.from) < min(@to, other.to))

  @from < other.to and other.from < @to
}

pub type Percent = Decimal(4)

// A part of one layer.
pub type Share = Percent where 0 <= it <= 100

pub type Premium = Amount where it > 0, "must be more than 0"

// `premium` is for 100% of a layer, and `brokerage` is the percentage of it that brokers keep.
pub data Price is Json { premium: Premium, brokerage: Share = 0 }

// A share of an amount. It's rounded down, so that nobody pays a cent more than they offered to.
pub fn part_of(amount: Amount, share: Share) -> Amount {
  claim result.units * 1_000_000 <= amount.units * share.units < (result.units + 1) * 1_000_000

  amount.mul_div(share.units, 1_000_000, :down) else never
}
