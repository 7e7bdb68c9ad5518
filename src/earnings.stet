// The premium that an offer earns.
import ./shares { Line }
import ./units { Money, part_of }

// `commission` is the brokers' part of `gross`, and `net` is the insurer's.
pub data Earnings { gross: Money = 0, commission: Money = 0, net: Money = 0 }

pub fn Earnings.add(edit self, other: Earnings) {
  @gross += other.gross
  @commission += other.commission
  @net += other.net
}

pub fn of(line: Line) -> Earnings {
  claim result.net + result.commission == result.gross
  claim result.net >= 0 and result.commission >= 0
  claim if line.status is :unconfirmed or line.offer.price is none { result.gross == 0 }
  claim if line.offer.price is some(agreed) {
    result.gross.units == agreed.premium.units * line.share.units / 1_000_000
      and result.commission.units == result.gross.units * agreed.brokerage.units / 1_000_000
  }

  price = line.offer.price else return Earnings {}
  gross = part_of(price.premium, line.share)
  commission = part_of(gross, price.brokerage)
  Earnings { gross, commission, net: gross - commission }
}
